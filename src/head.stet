// The disc's head. It follows the spiral as it reads, and holds its track while it's idle. Once
// it has begun a read it sees it through, even if the frame is no longer wanted.
import ./machine { Machine }

// Its times count from now, so two heads in the same situation are equal whatever the clock says.
pub type Head {
  pub readonly sector: Size = 0,  // just past the last sector that it was asked for
  pub readonly angle: Size = 0,   // which sector of each track is about to pass
  pub readonly busy: Size = 0,    // the beats until its read is done
}

pub fn Head.new() -> Head { Head {} }

// Lets the beats go by.
pub fn Head.spin(edit self, machine: Machine, beats: Size) {
  @angle = (@angle + beats) % machine.sectors_per_turn
  @busy = max(@busy - beats, 0)
}

// The beats from now until it could begin to read the sector. It has to finish its read, travel to
// the track, and wait for the sector to come round.
pub fn Head.beats_until(self, machine: Machine, sector: Size) -> Size {
  // That's the first time, once the head has arrived, that the sector is under it.
  claim (@angle + result - sector).floor_mod(machine.sectors_per_turn) == 0
  claim 0 <= result - @busy - machine.seek_beats(@sector, sector) < machine.sectors_per_turn

  arrival = @busy + machine.seek_beats(@sector, sector)
  arrival + (sector - @angle - arrival).floor_mod(machine.sectors_per_turn)
}

pub fn Head.begin_read(edit self, machine: Machine, first_sector: Size, sectors: Size) {
  require @busy == 0

  @busy = @beats_until(machine, first_sector) + sectors
  @sector = first_sector + sectors
}

test "reading on along the spiral costs nothing, but being a beat late costs a turn" {
  machine = Machine {}
  var head = Head()
  head.begin_read(machine, 0, 40)
  expect head.busy == 40 and head.beats_until(machine, 40) == 40
  head.spin(machine, 40)
  expect head.beats_until(machine, 40) == 0
  head.spin(machine, 1)
  expect head.beats_until(machine, 40) == 31
}

test "the disc keeps turning during a seek" {
  // The next track is 12 beats away.
  expect Head().beats_until(Machine {}, 32 + 12) == 12
  expect Head().beats_until(Machine {}, 32 + 11) == 32 + 11
}
