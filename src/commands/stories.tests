// The stories that the tests of the commands share, as a designer would write them.

// A tick is 100 ms or 4 beats, a turn is 2 ticks, and the head crosses a track in a tick.
pub const fork = """
  frame_rate 10
  sector_bytes 1
  sectors_per_turn 8
  sectors_per_tick 4
  settle_ms 0
  track_us 100000
  buffer_sectors 12

  scene gate
    frames 1-8 2
    choice at 5 for 300 ms
    on left hall
    then moat
  scene hall
    frames 101-140 2
  scene moat
    frames 1-4 2
  """

// As it's written, this has no pause. With c between them, a has to wait for b.
pub const detour = """
  track_us 100000
  buffer_sectors 12
  scene a place 1
  frames 1-24 4000
  then b
  scene b place 3
  frames 1-24 4000
  then c
  scene c
  frames 1-240 4000
  """

// Its choice outlasts its scene.
pub const riddle = """
  frame_rate 30
  scene riddle
    frames 101-130 12000
    choice at 125 for 2000 ms
    on left vault
    then pit
  scene pit
    frames 1-15 9000
    then riddle
  scene vault
    frames 0-44 20000 6000
  """

// A choice with two ways back to it, and one way on. `jump_ms` limits the pause on that one.
pub fn leap(
  buffer_sectors: Int,
  max_pause_ms: Int? = none,
  jump_ms: Int? = none,
  hall_place: Int? = none,
) -> Text {
  """
    track_us 6000
    buffer_sectors {buffer_sectors}
    {max_pause(max_pause_ms)}
    scene gate
      frames 1-48 12000
      choice at 37 for 500 ms
      on dive drain
      on jump hall {within(jump_ms)}
      then moat
    scene moat
      frames 1-24 12000
      then gate
    scene drain
      frames 1-48 12000
      then gate
    scene hall {pin(hall_place)}
      frames 1-72 12000
    """
}

// Two choices in a row, each with a mishap. `button_ms` limits the pause after either button.
pub fn castle(places: [(Str, Int)] = [], button_ms: Int? = none) -> Text {
  """
    track_us 6000
    buffer_sectors 72
    scene gate {pin_of("gate", places)}
      frames 1-48 12000
      choice at 37 for 500 ms
      on jump hall {within(button_ms)}
      then moat
    scene credits {pin_of("credits", places)}
      frames 1-96 12000
    scene hall {pin_of("hall", places)}
      frames 1-72 12000
      choice at 61 for 500 ms
      on duck credits {within(button_ms)}
      then armor
    scene armor {pin_of("armor", places)}
      frames 1-36 12000
      then hall
    scene moat {pin_of("moat", places)}
      frames 1-24 12000
      then gate
    """
}

// It stalls with any buffer that `fit` tries.
pub fn lone_storm(place: Int? = none) -> Text {
  """
    buffer_sectors 20
    max_stall_ms 0
    scene storm {pin(place)}
      frames 1-240 40000
    """
}

// A choice that leads to a storm, which has these lines of frames.
pub fn storm_ahead(frames: Str) -> Text {
  """
    buffer_sectors 1024
    scene gate
      frames 1-48 12000
      choice at 25 for 1000 ms
      on left storm within 250 ms
      then hall
    scene hall
      frames 1-48 12000
    scene storm
      {frames}
    """
}

fn max_pause(limit: Int?) -> Text { limit.map(ms => "max_pause_ms {ms}") else "" }
fn within(limit: Int?) -> Text { limit.map(ms => "within {ms} ms") else "" }
fn pin(place: Int?) -> Text { place.map(number => "place {number}") else "" }

fn pin_of(scene: Str, places: [(Str, Int)]) -> Text {
  pin(places.first_where(((name, _)) => name == scene)?.1)
}
