// The cabinet's measurements, and the clock that all of its parts share.
//
// The clock counts beats. A beat is the time that one sector takes to pass under the head. The
// spindle is locked to the picture, so a tick, which is one frame's time on screen, is a whole
// number of beats. Nothing is rounded while the cabinet runs, so its parts can't drift apart.

pub const max_rate = 1000
pub const max_amount = 1_000_000_000
pub const max_delay = 1_000_000
pub const max_travel_seconds = 10_000_000_000

// With the limit on travel, these ranges keep the clock's arithmetic inside 64 bits.
pub type Rate = Int where 1 <= it <= max_rate
pub type Amount = Int where 1 <= it <= max_amount
pub type Delay = Int where 0 <= it <= max_delay
pub type LimitMs = Int where 0 <= it <= max_amount

pub data Machine {
  frame_rate: Rate = 24,
  sector_bytes: Amount = 2048,
  sectors_per_turn: Rate = 32,
  sectors_per_tick: Rate = 12,
  settle_ms: Delay = 40,  // what any seek costs
  track_us: Delay = 500,  // what it costs for each track that it crosses
  buffer_sectors: Amount = 256,
}

// Whether `count` is the fewest units that cover the amount.
pub spec fn rounds_up(amount: Int, unit: Int, count: Int) -> Bool {
  count * unit >= amount > (count - 1) * unit
}

// A track is one turn of the spiral.
pub fn Machine.track_of(self, sector: Size) -> Size { sector / @sectors_per_turn }

// Whether the clock can count a seek across this many sectors.
pub fn Machine.can_cross(self, sectors: Size) -> Bool {
  i128(@track_of(sectors)) * @track_us <= max_travel_seconds * 1_000_000
}

// The beats that the head takes to get from one sector's track to another's, rounded up.
pub fn Machine.seek_beats(self, from: Size, to: Size) -> Size {
  spec crossed = (from / @sectors_per_turn - to / @sectors_per_turn).abs()
  spec exact_us = if crossed == 0 { 0 } else { @settle_ms * 1000 + crossed * @track_us }
  claim rounds_up(exact_us * (@frame_rate * @sectors_per_tick), 1_000_000, result)

  tracks = (@track_of(from) - @track_of(to)).abs()
  if tracks == 0 { return 0 }
  micros = @settle_ms * 1000 + tracks * @track_us
  beats_per_second = @frame_rate * @sectors_per_tick

  // Whole seconds go separately, since a long seek's microseconds would overflow the product.
  micros / 1_000_000 * beats_per_second
    + (micros % 1_000_000 * beats_per_second).ceil_div(1_000_000)
}

// The fewest ticks that last this long.
pub fn Machine.ticks_lasting(self, ms: Amount) -> Size {
  claim rounds_up(ms * @frame_rate, 1000, result)

  (ms * @frame_rate).ceil_div(1000)
}

// The most ticks that last no longer than this.
pub fn Machine.ticks_within(self, ms: LimitMs) -> Size {
  claim @ms_of(result) <= ms < @ms_of(result + 1)

  ms * @frame_rate / 1000
}

// How long the ticks last, rounded up so that no pause is understated.
pub fn Machine.ms_of(self, ticks: Size) -> Size {
  claim rounds_up(ticks * 1000, @frame_rate, result)

  (ticks * 1000).ceil_div(@frame_rate)
}

test "seek times, worked by hand" {
  // There are 288 beats in a second.
  machine = Machine {}
  expect machine.seek_beats(0, 31) == 0
  expect machine.seek_beats(31, 32) == 12  // 40.5 ms is 11.7 beats.
  expect machine.seek_beats(32 * 1920, 0) == 288
  expect machine.seek_beats(0, 32 * 1921) == 289
}

test "a time in ticks is rounded up, and so is its way back" {
  expect Machine {}.ticks_lasting(500) == 12 and Machine {}.ticks_lasting(501) == 13
  expect Machine {}.ms_of(0) == 0 and Machine {}.ms_of(1) == 42 and Machine {}.ms_of(24) == 1000
}

test "a limit is rounded down to ticks" {
  expect [0, 83, 84, 124, 125].map(ms => Machine {}.ticks_within(ms)) == [0, 1, 2, 2, 3]
}
