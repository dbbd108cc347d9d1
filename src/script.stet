// Reads a story file. README.md describes the format.
import ./machine {
  Machine, Amount, Delay, LimitMs, Rate, max_amount, max_delay, max_rate, max_travel_seconds,
  rounds_up,
}
import ./pins { Pins }
import ./story {
  Story, Scene, SceneId, Frame, Exit, Choice, Button, Branch, Limit, Limits, are_packed,
  is_playable,
}

// One short line can name any number of frames, so a slip of the finger could fill the memory.
const max_frames = 10_000_000

// In a list of moves this stands for pressing nothing, so no button may have it as its name.
pub const no_press = "wait"

pub data Mistake { line: Size, message: Text }

data Line { number: Size, words: List<Str> }

fn Line.mistake(self, message: Text) -> Mistake { Mistake { line: @number, message } }

fn Line.whole_number(self, word: Str, low: Int, high: Int) -> Int {
  claim if succeeds {
    low <= result <= high and word.parse_digits(10) is some(n) and n == result
  }

  if word.parse_digits(10) is some(number) and low <= number <= high { return Int(number) }
  fail @mistake("expected a number from {low} to {high}, but found '{word}'")
}

fn Line.rate(self, word: Str) -> Rate { @whole_number(word, 1, max_rate) }
fn Line.amount(self, word: Str) -> Amount { @whole_number(word, 1, max_amount) }
fn Line.delay(self, word: Str) -> Delay { @whole_number(word, 0, max_delay) }
fn Line.limit(self, word: Str) -> LimitMs { @whole_number(word, 0, max_amount) }
fn Line.frame_number(self, word: Str) -> Size { @whole_number(word, 0, max_amount) }

fn Line.name(self, word: Str) -> Text {
  if word.bytes.all(byte => byte.is_letter() or byte.is_digit() or byte is '_' | '-')
      and not word.starts_with("-") {
    return word
  }

  fail @mistake("'{word}' can't be a name: use a-z, A-Z, 0-9, _ and, after the first, -")
}

// The words of an `on` or `then` line, without its limit. A button or a scene may be called
// `within`, so that word only counts after the scene's name.
fn Line.route(self) -> [Str] {
  size = if @words[0] == "on" { 3 } else { 2 }
  if @words.get(size) == "within" { @words[..size] } else { @words[..] }
}

fn Line.own_limit(self) -> LimitMs? {
  match @words[@route().size..] {
    [] => none
    [_, time, "ms"] => @limit(time)
    else => fail @mistake("expected 'within TIME ms'")
  }
}

pub fn parse(source: [u8]) -> Story fails Mistake {
  lines = split_lines(source)
  starts = List.filled_by(lines.size, at => at).filter(at => lines[at].words[0] == "scene")
  if starts.is_empty() { fail Mistake { line: 1, message: "the story has no scenes" } }

  settings = read_settings(lines[..starts[0]])
  (ids, pins) = read_headings(starts.map(at => lines[at]))
  var reader = Reader { machine: settings.machine, ids }

  var scenes = List<Scene>(), limits = List<Limit>(), sectors: Size = 0
  for id, start in starts {
    scene_lines = lines[start..(starts.get(id + 1) else lines.size)]
    scenes.push(reader.read_scene(scene_lines))
    limits += reader.read_pause_limits(scene_lines, id, settings.max_pause_ms)
    sectors += scenes[id].sectors()
    if not reader.machine.can_cross(sectors) {
      fail lines[start].mistake("crossing the disc would take over {max_travel_seconds} seconds")
    }
  }

  if settings.max_stall_ms is some(ms) {
    for id in 0..scenes.size { limits.push(Limit { freeze: :stall(id), ms }) }
  }

  are_set = not limits.is_empty() or settings.max_pause_ms is not none
  story = Story(reader.machine, scenes, Limits { all: limits, are_set }, pins)
  reachable = Set.of(story.breadth_first())
  for id, scene in story.scenes {
    if not reachable.has(id) {
      fail lines[starts[id]].mistake("no route from the first scene leads to '{scene.name}'")
    }
  }

  story
}

// Leaves out comments and blank lines.
fn split_lines(source: [u8]) -> List<Line> {
  var lines = List<Line>(), number = 0
  for bytes in (source.strip_prefix("\u{feff}") else source).split('\n') {
    number += 1
    text = bytes.cut('#').0.utf8() else fail Mistake { line: number, message: "this isn't UTF-8" }
    if not text.is_blank() { lines.push(Line { number, words: text.words().list() }) }
  }

  lines
}

data Settings { machine: Machine, max_pause_ms: LimitMs? = none, max_stall_ms: LimitMs? = none }

fn read_settings(lines: [Line]) -> Settings {
  var settings = Settings { machine: Machine {} }, seen = Set<Text>()
  for line in lines {
    [name, value] = line.words[..] else fail line.mistake("expected a setting, or 'scene NAME'")
    match name {
      "frame_rate" => settings.machine.frame_rate = line.rate(value)
      "sector_bytes" => settings.machine.sector_bytes = line.amount(value)
      "sectors_per_turn" => settings.machine.sectors_per_turn = line.rate(value)
      "sectors_per_tick" => settings.machine.sectors_per_tick = line.rate(value)
      "settle_ms" => settings.machine.settle_ms = line.delay(value)
      "track_us" => settings.machine.track_us = line.delay(value)
      "buffer_sectors" => settings.machine.buffer_sectors = line.amount(value)
      "max_pause_ms" => settings.max_pause_ms = line.limit(value)
      "max_stall_ms" => settings.max_stall_ms = line.limit(value)
      else => fail line.mistake("there's no setting called '{name}'")
    }

    if not seen.add(name) { fail line.mistake("{name} is already set") }
  }

  settings
}

// Numbers the scenes by their names, and gathers their pins.
fn read_headings(headings: [Line]) -> (Map<Text, SceneId>, Pins) {
  var ids = Map<Text, SceneId>(), pins = Pins {}
  for id, line in headings {
    pin = line.pinned_place(headings.size)
    name = line.words[1]
    if ids.has(name) { fail line.mistake("there's already a scene called '{name}'") }
    ids[line.name(name)] = id

    place = pin else continue
    if pins.by_place.get(place) is some(earlier) {
      fail line.mistake("'{headings[earlier].words[1]}' already has place {place + 1}")
    }

    pins.by_place[place] = id
  }

  (ids, pins)
}

// A scene may be called `place`, so that word only counts after the scene's name.
fn Line.pinned_place(self, scene_count: Size) -> Size? {
  match @words[..] {
    [_, _] => none
    [_, _, "place", number] => @whole_number(number, 1, scene_count) - 1
    [_, _, "place", ..] => fail @mistake("expected 'scene NAME place N'")
    else => fail @mistake("expected 'scene NAME'")
  }
}

type Reader { machine: Machine, ids: Map<Text, SceneId>, frame_count: Size = 0 }

// A scene's lines are its heading, then its frames, and then its way out.
fn Reader.read_scene(edit self, lines: [Line]) -> Scene {
  claim if succeeds { is_playable(result, @machine) }

  var scene = Scene { name: lines[0].words[1], first_number: 0, frames: [], exit: :ending }, at = 1
  while at < lines.size and lines[at].words[0] == "frames" {
    @read_frames(lines[at], edit scene)
    at += 1
  }

  if scene.frames.is_empty() { fail lines[0].mistake("a scene has to begin with 'frames'") }
  scene.exit = @read_exit(lines[at..], scene)
  scene
}

fn Reader.read_frames(edit self, line: Line, edit scene: Scene) {
  claim if are_packed(old scene.frames, @machine) { are_packed(scene.frames, @machine) }

  if line.words.size < 3 { fail line.mistake("expected 'frames FIRST-LAST BYTES...'") }
  (first_word, last_word) = line.words[1].cut('-')
  first = line.frame_number(first_word)
  count = line.whole_number(last_word else first_word, first, max_amount) - first + 1
  sizes = line.words[2..].map(word => @frame_sectors(line, word))
  if sizes.size > count { fail line.mistake("there are more sizes than frames") }

  if scene.frames.is_empty() { scene.first_number = first }
  next = scene.first_number + scene.frames.size
  if first != next { fail line.mistake("frame {next} has to come next") }
  @frame_count += count
  if @frame_count > max_frames {
    fail line.mistake("a story can have at most {max_frames} frames")
  }

  for i in 0..count {
    offset = if scene.frames.is_empty() { 0 } else { scene.sectors() }
    scene.frames.push(Frame { offset, sectors: sizes[i % sizes.size] })
  }
}

fn Reader.frame_sectors(self, line: Line, bytes: Str) -> Amount {
  // A frame gets the fewest sectors that hold it.
  claim if succeeds {
    bytes.parse_digits(10) is some(size) and rounds_up(size, @machine.sector_bytes, result)
  }

  sectors = line.amount(bytes).ceil_div(@machine.sector_bytes)
  if sectors > @machine.buffer_sectors {
    fail line.mistake("a frame of {bytes} bytes doesn't fit in the buffer")
  }

  sectors
}

fn Reader.read_exit(self, lines: [Line], scene: Scene) -> Exit {
  line = lines.first() else return :ending
  match line.words[0] {
    "then" => :then(@read_then(lines))
    "choice" => :choice(@read_choice(lines, scene))
    else => fail line.mistake("expected 'frames', 'choice', 'then' or 'scene'")
  }
}

fn Reader.read_choice(self, lines: [Line], scene: Scene) -> Choice {
  // The player gets all the time that the designer wrote, and less than a tick more.
  claim if succeeds {
    lines[0].words[4].parse_digits(10) is some(ms)
      and rounds_up(ms * @machine.frame_rate, 1000, result.ticks)
  }

  claim if succeeds { result.cue < scene.frames.size and result.ticks > 0 }

  heading = lines[0]
  [_, "at", frame, "for", time, "ms"] =
    heading.words[..] else fail heading.mistake("expected 'choice at FRAME for TIME ms'")
  last_number = scene.first_number + scene.frames.size - 1
  cue = heading.whole_number(frame, scene.first_number, last_number) - scene.first_number
  ticks = @machine.ticks_lasting(heading.amount(time))

  var buttons = List<Button>(), names = Set<Text>()
  for at in 1..lines.size {
    line = lines[at]
    if line.words[0] == "then" and not buttons.is_empty() {
      return Choice { cue, ticks, buttons, fallback: @read_then(lines[at..]) }
    }

    ["on", name, target] = line.route() else fail line.mistake("expected 'on BUTTON SCENE'")
    if name == no_press { fail line.mistake("a button can't be called '{no_press}'") }
    if not names.add(name) {
      fail line.mistake("this choice already has a button '{name}'")
    }

    buttons.push(Button { name: line.name(name), scene: @find_scene(line, target) })
  }

  fail heading.mistake("a choice needs 'on BUTTON SCENE', and 'then SCENE' for when time runs out")
}

// This has to be the scene's last line.
fn Reader.read_then(self, lines: [Line]) -> SceneId {
  [_, target] = lines[0].route() else fail lines[0].mistake("expected 'then SCENE'")
  if lines.get(1) is some(extra) { fail extra.mistake("only a new scene can follow 'then'") }
  @find_scene(lines[0], target)
}

// The lines of a scene that lead to the same scene are one branch, with the tightest of their
// limits. A line that has no limit still gives its branch a place in the order.
fn Reader.read_pause_limits(
  self,
  lines: [Line],
  from: SceneId,
  max_pause_ms: LimitMs?,
) -> List<Limit> {
  var by_target = Map<SceneId, List<LimitMs>>()
  for line in lines {
    if line.words[0] is not "on" | "then" { continue }
    route = line.route()
    edit times = by_target.get_or_insert(@find_scene(line, route[route.size - 1]), [])
    if (line.own_limit() else max_pause_ms) is some(ms) { times.push(ms) }
  }

  by_target.filter_map((to, times) => Limit {
    freeze: :pause(Branch { from, to }),
    ms: try times.min(),
  })
}

fn Reader.find_scene(self, line: Line, name: Str) -> SceneId {
  @ids.get(name) else fail line.mistake("there's no scene called '{name}'")
}
