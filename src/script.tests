import ./samples { parse_lines }

const every_part = """
  # Every kind of line.
  frame_rate 10
  sector_bytes 100
  sectors_per_turn 8
  sectors_per_tick 4
  settle_ms 0
  track_us 7
  buffer_sectors 20

  scene gate  # the first
    frames 11-13 250 100
    frames 14 2000
    choice at 12 for 250 ms
    on left moat
    on right gate
    then moat
  scene moat
    frames 0 1
    then end
  scene end
    frames 1 101
  """

test "a story with every kind of line" {
  story = parse(every_part)
  expect story.machine == Machine {
    frame_rate: 10,
    sector_bytes: 100,
    sectors_per_turn: 8,
    sectors_per_tick: 4,
    settle_ms: 0,
    track_us: 7,
    buffer_sectors: 20,
  }

  gate = story.scenes[0]
  expect gate.name == "gate" and gate.first_number == 11 and gate.sectors() == 27
  expect gate.frames.map(frame => (frame.offset, frame.sectors))
    == [(0, 3), (3, 1), (4, 3), (7, 20)]
  expect story.timings[0].map(timing => timing.notice) == [15, 16, 19, 20]
  expect gate.exit == :choice(Choice {
    cue: 1,
    ticks: 3,
    buttons: [Button { name: "left", scene: 1 }, Button { name: "right", scene: 0 }],
    fallback: 1,
  })

  expect gate.branches() == [1, 0]
  expect story.scenes[1].exit == :then(2) and story.scenes[2].exit == :ending
}

test "sizes and reaction times are rounded up, on the default machine" {
  scene = parse("""
    scene a
      frames 1-4 1 2048 2049 4096
      choice at 1 for {each(959, 1000)} ms
      on x a
      then a
    """).scenes[0]

  expect scene.frames.map(frame => frame.sectors) == [1, 1, 2, 2]
  expect scene.exit is :choice(choice) and choice.ticks == 24
}

test "each line of frames begins with the first of its own sizes" {
  story = parse("sector_bytes 1\nscene a\nframes 1 9\nframes 2-4 1 2")
  expect story.scenes[0].frames.map(frame => frame.sectors) == [9, 1, 2, 1]
}

test "Windows line endings and a byte-order mark make no difference" {
  expect parse("\u{feff}" + every_part.replace("\n", "\r\n")) == parse(every_part)
}

fn complaint(lines: Str) -> Text {
  _ = parse_lines(lines) catch e { return "{e.line}: {e.message}" }
  "accepted"
}

test "mistakes in settings and headings" {
  expect complaint("# nothing") == "1: the story has no scenes"
  expect complaint("rpm 5;scene a") == "1: there's no setting called 'rpm'"
  expect complaint("settle_ms;scene a") == "1: expected a setting, or 'scene NAME'"
  expect complaint("frame_rate 0;scene a") == "1: expected a number from 1 to 1000, but found '0'"
  expect complaint("track_us 1;;track_us 1;scene a") == "3: track_us is already set"
  expect complaint("scene a b") == "1: expected 'scene NAME'"
  expect complaint("scene a;scene a") == "2: there's already a scene called 'a'"
  expect complaint("scene a@b").starts_with("1: 'a@b' can't be a name")
  expect parse([0xff]) fails Mistake { line: 1, message: "this isn't UTF-8" }
}

test "mistakes in frames" {
  expect complaint("scene a") == "1: a scene has to begin with 'frames'"
  expect complaint("scene a;frames 1") == "2: expected 'frames FIRST-LAST BYTES...'"
  expect complaint("scene a;frames 5-4 1")
    == "2: expected a number from 5 to 1000000000, but found '4'"
  expect complaint("scene a;frames 1 0")
    == "2: expected a number from 1 to 1000000000, but found '0'"
  expect complaint("scene a;frames 1 1 1") == "2: there are more sizes than frames"
  expect complaint("scene a;frames 1-2 1;frames 4 1") == "3: frame 3 has to come next"
  expect complaint("scene a;frames 1-2 1;frames 2 1") == "3: frame 3 has to come next"
  expect complaint("scene a;frames 1 524288") == "accepted"
  expect complaint("scene a;frames 1 524289")
    == "2: a frame of 524289 bytes doesn't fit in the buffer"
  expect complaint("scene a;frames 0-10000000 1") == "2: a story can have at most 10000000 frames"
}

test "a disc can't be so wide that a seek would overflow the clock" {
  slow = "frame_rate 1000;sectors_per_tick 1000;sector_bytes 1;sectors_per_turn 1;"
    + "track_us 1000000;buffer_sectors 1000000000;scene a;frames 1-5 1000000000;then b;scene b;"
  widest = parse_lines("{slow}frames 1-5 1000000000")
  expect widest.machine.seek_beats(0, 10_000_000_000) == 10_000_000_000_040_000
  expect complaint(slow + each("frames 1-5 1000000000;frames 6 1", "frames 1-10000 1000000000"))
    == "10: crossing the disc would take over 10000000000 seconds"
}

fn exit_complaint(lines: Str) -> Text { complaint("scene a;frames 1-9 1;{lines}") }

test "mistakes in the way out of a scene" {
  expect exit_complaint("on x a") == "3: expected 'frames', 'choice', 'then' or 'scene'"
  expect exit_complaint("then") == "3: expected 'then SCENE'"
  expect exit_complaint("then b") == "3: there's no scene called 'b'"
  expect exit_complaint("then a;then a") == "4: only a new scene can follow 'then'"
  expect exit_complaint("scene b;frames 1 1;then a")
    == "3: no route from the first scene leads to 'b'"
  expect exit_complaint("choice 1 5") == "3: expected 'choice at FRAME for TIME ms'"
  expect exit_complaint("choice at 10 for 5 ms")
    == "3: expected a number from 1 to 9, but found '10'"
  expect exit_complaint("choice at 9 for 5 ms;then a") == "4: expected 'on BUTTON SCENE'"
  expect exit_complaint("choice at 9 for 5 ms;on x a").starts_with("3: a choice needs")
  expect exit_complaint("choice at 9 for 5 ms;on wait a") == "4: a button can't be called 'wait'"
  expect exit_complaint("choice at 9 for 5 ms;on x a;on x a")
    == "5: this choice already has a button 'x'"
}

fn limits_of(lines: Str) -> Limits { parse_lines(lines).limits }

fn pause_limit(from: SceneId, to: SceneId, ms: LimitMs) -> Limit {
  Limit { freeze: :pause(Branch { from, to }), ms }
}

const asking = "scene a;frames 1 1;choice at 1 for 5 ms"

test "a line's own limit replaces max_pause_ms, and max_stall_ms covers every scene" {
  limits = limits_of(
    "max_stall_ms 0;max_pause_ms 50;{asking};on x a within 1000000000 ms;then b;"
      + "scene b;frames 1 1;then a within 0 ms"
  )
  expect limits.all == [
    pause_limit(0, 0, 1_000_000_000),
    pause_limit(0, 1, 50),
    pause_limit(1, 0, 0),
    Limit { freeze: :stall(0), ms: 0 },
    Limit { freeze: :stall(1), ms: 0 },
  ]
}

test "a branch takes the tightest of its lines' limits" {
  lines = "{asking};on x a within 90 ms;on y a within 70 ms;on z a;then a within 80 ms"
  expect limits_of(lines).all == [pause_limit(0, 0, 70)]
  expect limits_of("max_pause_ms 75;{lines}").all == [pause_limit(0, 0, 70)]
  expect limits_of("max_pause_ms 60;{lines}").all == [pause_limit(0, 0, 60)]
}

test "a branch's place is that of its first line, even one with no limit" {
  expect limits_of("{asking};on x b;on y a within 1 ms;then b within 2 ms;scene b;frames 1 1").all
    == [pause_limit(0, 1, 2), pause_limit(0, 0, 1)]
}

test "a story has limits only if it writes one" {
  expect limits_of("{asking};on x a;then a") == Limits { all: [], are_set: false }
  expect limits_of("{asking};on x a;then a within 1 ms").are_set
  expect limits_of("{each("max_pause_ms", "max_stall_ms")} 1;scene a;frames 1 1").are_set
}

test "a button or a scene can still be called within" {
  lines = "scene within;frames 1 1;choice at 1 for 5 ms;on within within;then within"
  expect not limits_of(lines).are_set
  expect limits_of("{lines} within 3 ms").all == [pause_limit(0, 0, 3)]
}

test "a limit that isn't a whole number in range" {
  time = each("-1", "1000000001", "1.5", "soon")
  message = "expected a number from 0 to 1000000000, but found '{time}'"
  expect exit_complaint("then a within {time} ms") == "3: {message}"
  expect complaint("{asking};on x a within {time} ms;then a") == "4: {message}"
  expect complaint("max_pause_ms {time};scene a") == "1: {message}"
  expect complaint("max_stall_ms {time};scene a") == "1: {message}"
}

test "other mistakes in limits" {
  expect exit_complaint("then a within {each("", "5", "5ms", "5 s", "5 ms 6")}")
    == "3: expected 'within TIME ms'"
  expect exit_complaint("then a in 5 ms") == "3: expected 'then SCENE'"
  expect complaint("{asking};on x within 5 ms;then a") == "4: expected 'on BUTTON SCENE'"
  expect complaint("max_pause_ms 1;max_pause_ms 2;scene a") == "2: max_pause_ms is already set"
}

// A chain of three scenes, whose headings are on lines 1, 4 and 7.
fn chain(a: Str, b: Str, c: Str) -> Text {
  "scene a {a};frames 1 1;then b;scene b {b};frames 1 1;then c;scene c {c};frames 1 1"
}

fn pins_of(lines: Str) -> Map<Size, SceneId> { parse_lines(lines).pins.by_place }

test "a heading may pin its scene, which isn't a limit" {
  expect pins_of(chain("", "", "")).is_empty()
  expect pins_of(chain("place 3", "", "place 1")) == Map.of_pairs([(2, 0), (0, 2)])
  expect not limits_of(chain("place 3", "", "")).are_set
}

test "a scene can still be called place" {
  expect pins_of("scene place;frames 1 1;then place").is_empty()
  expect pins_of("scene place place 1;frames 1 1;then place") == Map.of_pairs([(0, 0)])
  expect complaint("scene place 1;frames 1 1") == "1: expected 'scene NAME'"
}

test "a place that isn't a whole number from 1 to the number of scenes" {
  place = each("0", "4", "-1", "+1", "1.5", "last", "99999999999999999999")
  expect complaint(chain("", "place {place}", ""))
    == "4: expected a number from 1 to 3, but found '{place}'"
}

test "other mistakes in pins" {
  expect complaint(chain("", each("place", "place 1 2", "place 1 place 2"), ""))
    == "4: expected 'scene NAME place N'"
  expect complaint(chain("", "at 1", "")) == "4: expected 'scene NAME'"
  expect complaint(chain("place 2", "place 1", "place {each("2", "02")}"))
    == "7: 'a' already has place 2"
}
