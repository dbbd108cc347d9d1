import random
import ./samples { small_story, starved }
import ./story { Story }

// What's on screen, with . for a freeze, - for a hold and ! for a timeout. The player presses the
// first button once the choice has been open for `press_after` ticks.
fn film(story: Story, press_after: Int? = none) -> Text {
  disc = Disc(story, story.written_order())
  var cabinet = Cabinet(disc), seen = List<Text>(), waited = 0
  loop {
    seen.push(match cabinet.step(disc) {
      :shown(picture) => "{story.scenes[picture.scene].name}{picture.index + 1}"
      :frozen => "."
      :held => "-"
      :timed_out => "!"
      :cut => "/"
      :ended => return seen.join(" ")
    })

    if cabinet.prompt is :open(_) {
      waited += 1
      if waited == press_after { cabinet.press(disc, 0) }
    }
  }
}

test "a scene that lies next on the spiral follows with no pause" {
  story = small_story(12, "scene a;frames 1-3 4;then b;scene b;frames 1-2 4")
  expect film(story) == ". a1 a2 a3 / b1 b2"
}

test "a scene waits at its start so as not to stutter" {
  // The last frame is in by beat 18, so it can be shown on tick 5.
  expect film(small_story(20, "scene a;frames 1-3 1 1 16")) == ". . . a1 a2 a3"
}

test "a story can lead back to its first scene" {
  story = small_story(
    12,
    "scene a;frames 1 1;choice at 1 for 100 ms;on x c;then b;"
      + "scene b;frames 1 1;then a;scene c;frames 1 1",
  )

  expect film(story, 2).replace(". ", "") == "a1 ! / b1 / a1 / c1"
}

test "the timer stops while the picture waits for the disc" {
  story = small_story(8, starved)
  expect film(story) == ". . a1 . a2 . a3 ! . a4 / c1"

  // The player has 2 ticks, and this press comes in the third.
  expect film(story, 3) == ". . a1 . a2 . a3 . a4 / b1"
  expect film(story, 4) == film(story)
}

test "a choice that outlasts its scene holds the last picture" {
  story = small_story(
    12,
    "scene a;frames 1-2 1;choice at 2 for 400 ms;on x b;then c;"
      + "scene b;frames 1 1;scene c;frames 1 1",
  )

  expect film(story) == ". a1 a2 - - - ! / c1"
  expect film(story, 2) == ". a1 a2 - / b1"
}

test "reading ahead hides a seek, if the buffer has room for it" {
  // The head needs 4 ticks to cross b.
  scenes = "scene a;frames 1-24 1;choice at 24 for 100 ms;on x b;then c;"
    + "scene b;frames 1-32 1;scene c;frames 1-2 1"
  expect film(small_story(48, scenes)).ends_with("a24 ! / c1 c2")
  expect film(small_story(48, scenes), 1).contains("a24 / b1 b2 b3 b4 b5 b6 b7 b8 b9 b10 b11 b12")
  expect film(small_story(2, scenes)).contains("a24 ! / . . . . ")
}

// Plays on without pressing, until the player's time is up. Returns false if no choice comes.
fn wait_out(edit cabinet: Cabinet, disc: Disc) -> Bool {
  var cuts = 0
  while cabinet.prompt is not :open(0) {
    event = cabinet.step(disc)
    if event is :cut { cuts += 1 }
    if event is :ended or cuts > disc.story.scenes.size { return false }
  }

  true
}

test "a large first frame in the last branch is read ahead too" {
  // The three first frames take 12 of the 24 sectors.
  story = small_story(
    24,
    "scene a;frames 1 1;choice at 1 for 20000 ms;on x b;on y c;then d;"
      + "scene b;frames 1-80 1;scene c;frames 1-80 1;scene d;frames 1 10",
  )

  disc = Disc(story, story.written_order())
  var cabinet = Cabinet(disc)
  expect wait_out(edit cabinet, disc)
  expect cabinet.buffer.ahead.map(run => run.scene) == [1, 2, 3]
}

test "given time, the start of every branch is read, if they can all fit" (seed: u32) {
  story = samples.with_longer_choices(samples.random_story(seed, 9), 3000)
  disc = Disc(story, samples.random_order(story, seed))
  var cabinet = Cabinet(disc), player = random.new(seed)
  for _ in 0..8 {
    if not wait_out(edit cabinet, disc) { return }
    scene = story.scenes[cabinet.scene()]
    first_frames = scene.branches().sum(next => Int(story.scenes[next].frames[0].sectors))
    if first_frames <= story.machine.buffer_sectors {
      begun = cabinet.buffer.ahead.filter(run => run.landed() > 0).map(run => run.scene)
      expect begun.sorted() == scene.branches().sorted()
    }

    :choice(choice) = scene.exit else panic("only a choice opens a prompt")
    cabinet.press(disc, player.below(choice.buttons.size))
  }
}
