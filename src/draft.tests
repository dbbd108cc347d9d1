import ./samples
import ./script

test "a chain of scenes is put in the order that it plays" {
  story = script.parse("""
    scene one
      frames 1-10 9000
      then two
    scene four
      frames 1-10 9000
    scene three
      frames 1-10 9000
      then four
    scene two
      frames 1-10 9000
      then three
    """)

  expect tighten(story, story.written_order()) == [0, 3, 2, 1]
}

fn plain_strain(story: Story, order: [SceneId]) -> Int {
  starts = Layout(story.scene_sectors(), order).starts
  var total = 0
  for from, scene in story.scenes {
    for to in scene.branches() {
      total += (starts[to] - starts[from] - scene.sectors()).pow(2)
    }
  }

  total
}

fn check_tightening(story: Story, seed: u32) {
  shuffled = samples.random_order(story, seed)
  after = tighten(story, shuffled)
  expect after.sorted() == story.written_order() and story.pins.are_in_place(after)

  before = story.pins.put_in_place(shuffled)
  eased = plain_strain(story, before) - plain_strain(story, after)
  expect eased >= 0
  expect total_strain(story, before) - total_strain(story, after) == F64(eased)

  loose = story.pins.loose_scenes(after)
  for from in 0..loose.size {
    for to in 0..loose.size {
      var moved = copy loose
      scene = moved.remove(from)
      moved.insert(to, scene)
      expect plain_strain(story, story.pins.put_in_place(moved)) >= plain_strain(story, after)
    }
  }
}

test "tightening ends where moving any one scene wouldn't help" (seed: u32) {
  check_tightening(samples.random_story(seed, 7), seed)
}

test "around pins, tightening ends where moving any one loose scene wouldn't help" (seed: u32) {
  check_tightening(samples.with_random_pins(samples.random_story(seed, 9), seed), seed)
}

test "the branch with more weight gets the place after its scene" {
  story = samples.small_story(
    8,
    "scene a;frames 1-9 1;choice at 1 for 1 ms;on x b;then c;"
      + "scene b;frames 1-9 1;scene c;frames 1-9 1",
  )
  to = SceneId(each(1, 2))
  weights = Map.of_pairs([(Branch { from: 0, to }, 2.0)])
  expect tighten(story, story.written_order(), weights) == [0, to, 3 - to]
}
