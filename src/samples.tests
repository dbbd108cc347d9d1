// Stories and helpers for the other tests.
import random
import ./machine { Machine }
import ./pins { Pins }
import ./script
import ./story { Story, Scene, Branch, Freeze, Limit, Limits }

pub const teapot: [u8] = embed "../examples/teapot.story"

// Reads a story whose lines are separated by semicolons.
pub fn parse_lines(lines: Str) -> Story { script.parse(lines.replace(";", "\n")) }

// A tick is 100 ms or 4 beats, a turn is 2 ticks, and by default the head crosses a track in a
// tick. The scenes' lines are separated by semicolons.
pub fn small_story(buffer_sectors: Int, scenes: Str, track_us: Int = 100_000) -> Story {
  parse_lines("""
    frame_rate 10
    sector_bytes 1
    sectors_per_turn 8
    sectors_per_tick 4
    settle_ms 0
    track_us {track_us}
    buffer_sectors {buffer_sectors}
    {scenes}
    """)
}

// Scenes for a small story of 8 sectors. That buffer holds one frame, so each read misses its
// sector or just catches it, and takes a turn.
pub const starved = "scene a;frames 1-4 8;choice at 2 for 200 ms;on x b;then c;"
  + "scene b;frames 1 1;scene c;frames 1 1"

// The same story, apart from the parts that are given.
pub fn changed(
  story: Story,
  machine: Machine? = none,
  scenes: List<Scene>? = none,
  limits: Limits? = none,
  pins: Pins? = none,
) -> Story {
  Story(
    machine else story.machine,
    scenes else story.scenes,
    limits else story.limits,
    pins else story.pins,
  )
}

// A small story on a small machine, so that full buffers, freezes and loops are all common. Few of
// its times are whole ticks and few of its frames are whole sectors, so a slip in rounding shows.
pub fn random_story(seed: Int, max_scenes: Int = 5) -> Story {
  var rng = random.new(seed)
  fastest = if rng.below(4) == 0 { 1000 } else { 60 }
  frame_rate = pick(edit rng, 1, fastest)
  sector_bytes = pick(edit rng, 1, 12)
  largest = pick(edit rng, 1, 7)
  var text = """
    frame_rate {frame_rate}
    sector_bytes {sector_bytes}
    sectors_per_turn {pick(edit rng, 1, 9)}
    sectors_per_tick {pick(edit rng, 1, 6)}
    settle_ms {pick(edit rng, 0, 2000 / frame_rate)}
    track_us {pick(edit rng, 0, 600_000 / frame_rate)}
    buffer_sectors {largest + pick(edit rng, 0, 30)}

    """

  count = pick(edit rng, 1, max_scenes)
  for id in 0..count {
    length = pick(edit rng, 1, 20)
    sizes = List.filled_by(length, _ => "{pick(edit rng, 1, largest * sector_bytes)}")
    text.add("scene s{id}\nframes 1-{length} {sizes.join(" ")}\n")

    // Each scene leads to the next, among others, so that all of them can be reached.
    var targets = List.filled_by(rng.below(4), _ => rng.below(count))
    if id + 1 < count { targets.push(id + 1) }
    rng.shuffle(edit targets)
    fallback = targets.pop() else continue
    if not targets.is_empty() {
      ms = pick(edit rng, 1, 9000 / frame_rate)
      text.add("choice at {pick(edit rng, 1, length)} for {ms} ms\n")
    }

    for button, target in targets { text.add("on b{button} s{target}\n") }
    text.add("then s{fallback}\n")
  }

  script.parse(text)
}

// Three scenes that lead to each other. Each has stretches that the head reads faster than they
// play, and stretches that it can't keep up with, so the buffer fills and drains within a scene.
pub fn uneven_story(seed: Int) -> Story {
  var rng = random.new(seed), scenes = ""
  for id in 0..3 {
    var sizes = List<Text>()
    for _ in 0..pick(edit rng, 2, 4) {
      least = if rng.below(2) == 0 { 1 } else { 6 }
      sizes += List.filled_by(pick(edit rng, 1, 8), _ => "{least + rng.below(4)}")
    }

    scenes.add("scene s{id};frames 1-{sizes.size} {sizes.join(" ")};")
    scenes.add("choice at {sizes.size} for {pick(edit rng, 1, 900)} ms;")
    scenes.add("on x s{(id + 1) % 3};then s{(id + 2) % 3};")
  }

  small_story(pick(edit rng, 9, 40), scenes)
}

// A long row of rooms, a few with a mishap, which may be written in any order. If it loops, the
// last room leads back to one in the first half. Reading ahead hides a seek across some 20 scenes.
pub fn corridor(seed: Int, loops: Bool) -> Story {
  var rng = random.new(seed), scenes = List<Text>()
  count = pick(edit rng, 150, 250)
  again = if rng.below(2) == 0 { 0 } else { rng.below(count / 2) }
  for id in 0..count {
    if rng.below(8) == 0 {
      scenes.push("scene r{id};frames 1-16 1;choice at 9 for 1 ms;on go r{id + 1};then m{id}")
      scenes.push("scene m{id};frames 1-16 1;then r{id}")
    } else {
      scenes.push("scene r{id};frames 1-{pick(edit rng, 12, 20)} 1;then r{id + 1}")
    }
  }

  scenes.push("scene r{count};frames 1-16 1" + if loops { ";then r{again}" } else { "" })
  if rng.below(2) == 0 { rng.shuffle(edit scenes[1..]) }
  small_story(24, scenes.join(";"), track_us: 25_000)
}

// The same story, with that many more ticks for each choice.
pub fn with_longer_choices(story: Story, ticks: Size) -> Story {
  var scenes = copy story.scenes
  for edit scene in scenes {
    if edit scene.exit is :choice(choice) { choice.ticks += ticks }
  }

  changed(story, scenes: scenes)
}

// The same story, with limits of up to eight ticks on about half of its branches and scenes.
pub fn with_random_limits(story: Story, seed: Int) -> Story {
  var freezes = List<Freeze>(), all = List<Limit>(), rng = random.new(seed)
  for from, scene in story.scenes {
    for to in scene.branches() { freezes.push(:pause(Branch { from, to })) }
  }

  for scene in story.written_order() { freezes.push(:stall(scene)) }
  for freeze in freezes {
    ms = pick(edit rng, 0, 8000 / story.machine.frame_rate)
    if rng.below(2) == 0 { all.push(Limit { freeze, ms }) }
  }

  changed(story, limits: Limits { all, are_set: true })
}

// The same story, with anything from one to all of its scenes pinned. Some keep their own places.
pub fn with_random_pins(story: Story, seed: Int) -> Story {
  var pins = Pins {}, rng = random.new(seed + 1)
  order = if rng.below(4) == 0 { story.written_order() } else { random_order(story, seed) }
  for _ in 0..pick(edit rng, 1, order.size * pick(edit rng, 1, 2)) {
    place = rng.below(order.size)
    pins.by_place[place] = order[place]
  }

  changed(story, pins: pins)
}

pub fn random_order(story: Story, seed: Int) -> List<Size> {
  var order = story.written_order(), rng = random.new(seed)
  rng.shuffle(edit order)
  order
}

// The lines of a table, with one space between its columns.
pub fn unpadded_lines(text: Str) -> List<Text> {
  text.lines().map(line => line.words().list().join(" "))
}

fn pick(edit rng: random.Rng, low: Int, high: Int) -> Int { low + rng.below(high - low + 1) }
