import random
import ./draft
import ./exhaustive { plain_excess, plain_longest, plain_survey }
import ./pins { Pins }
import ./samples { teapot }
import ./script

test "the answer is an order of the scenes, with its own survey, and no worse" (seed: u32) {
  story = samples.random_story(seed)
  outcome = choose(story, effort: 20_000)
  expect outcome.best.order.sorted() == story.written_order()
  expect outcome.best.survey == survey.run(Disc(story, outcome.best.order))
  expect outcome.written == keep_order(story).best
  expect outcome.best.survey.total() < outcome.written.survey.total()
    or outcome.best.order == story.written_order()
}

// The search promises no such thing, but it would be a poor one if it missed these.
test "for some tiny stories, it finds the best of all the orders" {
  set_time_limit(120s)
  for seed in 0..12 {
    story = samples.random_story(seed, 4)
    least = best_of(
      story,
      :total_only,
      all_orders(story.written_order()).map(order => try_order(story, order)),
    )
    expect choose(story, effort: 300_000).best.survey.total() == least.survey.total()
  }
}

fn plain_score(story: Story, order: [SceneId]) -> (Int, Int) {
  found = survey.run(Disc(story, order))
  (story.limits.all.sum(limit => plain_excess(story, found, limit)), found.total())
}

test "with limits, it's better by excess and then by total, or it's the story's order" (seed: u32) {
  story = samples.with_random_limits(samples.random_story(seed, 9), seed)
  order = choose(story, effort: 50_000).best.order
  expect order == story.written_order()
    or plain_score(story, order) < plain_score(story, story.written_order())
}

test "every order of up to five scenes is listed once, as in a dictionary" {
  size = each(1..=5)
  scenes = List.filled_by(size, id => SceneId(id))
  orders = all_orders(scenes)
  expect orders.size == [1, 2, 6, 24, 120][size - 1] and Set.of(orders).size == orders.size
  expect orders.is_sorted() and orders.all(order => order.sorted() == scenes)
}

test "a small story with a limit gets the first of its best orders, whatever the effort" (
  seed: u32,
) {
  story = samples.with_random_limits(samples.random_story(seed, 5), seed)
  ranked = all_orders(story.written_order()).map(order => (plain_score(story, order), copy order))
  expect choose(story, effort: 0).best.order == ranked.sorted()[0].1
}

test "limits never give a worse score than the order that's found without them" (seed: u32) {
  free = samples.random_story(seed, 9)
  story = samples.with_random_limits(free, seed)
  expect plain_score(story, choose(story, effort: 50_000).best.order)
    <= plain_score(story, choose(free, effort: 50_000).best.order)
}

fn random_pinned_story(seed: u32, max_scenes: Int, has_limits: Bool) -> Story {
  story = samples.with_random_pins(samples.random_story(seed, max_scenes), seed)
  if has_limits { samples.with_random_limits(story, seed) } else { story }
}

fn plainly_keeps_pins(story: Story, order: [SceneId]) -> Bool {
  story.pins.by_place.all((place, scene) => order.find(scene) == place)
}

test "a small story gets the first of its best pinned orders, unless that's worse than its own" (
  seed: u32,
  has_limits: Bool,
) {
  story = random_pinned_story(seed, 5, has_limits)
  (least, first) = all_orders(story.written_order())
    .filter(order => plainly_keeps_pins(story, order))
    .map(order => (plain_score(story, order), copy order))
    .sorted()[0]
  is_worse = least > plain_score(story, story.written_order())
  expect choose(story, effort: 0).best.order == if is_worse { story.written_order() } else { first }
}

test "a search keeps its pins, unless that's worse than the story's own order" (
  seed: u32,
  has_limits: Bool,
) {
  story = random_pinned_story(seed, 9, has_limits)
  outcome = choose(story, effort: 50_000)
  own = plain_score(story, story.written_order())
  expect outcome.written == keep_order(story).best
  expect outcome.best.order.sorted() == story.written_order()
  expect plain_score(story, outcome.best.order) <= own
  if not plainly_keeps_pins(story, outcome.best.order) {
    expect outcome.best == outcome.written
    expect plain_score(story, story.pins.put_in_place(story.written_order())) > own
  }
}

test "the teapot story's seeks are all hidden" {
  set_time_limit(120s)
  outcome = choose(script.parse(teapot))
  expect outcome.written.survey.total() > 100 and outcome.best.survey.total() == 0
}

// A story has no other way to say that the player can take as long as they like.
test "a choice that lasts an hour doesn't spoil the teapot story's layout" {
  set_time_limit(120s)
  outcome = choose(script.parse(teapot.replace("for 3000 ms", "for 3600000 ms")))
  expect outcome.best.survey.total() == 0
}

test "with 160 sectors, the teapot story's winning route can do without pauses" {
  set_time_limit(480s)
  var text = teapot.replace("buffer_sectors 256", "buffer_sectors 160")
  for button in ["jump great_hall", "left stairs", "jump library", "left lair", "duck teapot"] {
    text = text.replace("on {button}", "on {button} within 0 ms")
  }

  story = script.parse(text)
  found = plain_survey(Disc(story, choose(story).best.order))
  expect story.limits.all.map(limit => plain_longest(found, limit)) == [0, 0, 0, 0, 0]
}

test "the teapot story can begin with its opening and end with its ending" {
  set_time_limit(120s)
  story = script.parse(
    teapot
      .replace("scene drawbridge", "scene drawbridge place 1")
      .replace("scene teapot", "scene teapot place 15")
  )
  best = choose(story).best
  expect [0, 14].map(place => story.scenes[best.order[place]].name) == ["drawbridge", "teapot"]
  expect story.machine.ms_of(best.survey.start_up) == 42
  expect story.machine.ms_of(best.survey.total()) <= 250
}

// As with tiny stories, the search doesn't promise this.
test "with most of the teapot story's scenes pinned, it finds the best order for the rest" {
  set_time_limit(120s)
  loose = [0, 5, 7, 9].first_items(each(0, 1, 2, 4)).map(id => SceneId(id))
  free = script.parse(teapot)
  var pins = Pins {}
  for place, scene in draft.tighten(free, free.written_order()).reversed() {
    if not loose.has(scene) { pins.by_place[place] = scene }
  }

  story = samples.changed(free, pins: pins)
  least =
    all_orders(loose).map(order => try_order(story, pins.put_in_place(order)).survey.total()).min()
  best = choose(story, effort: 3_000_000).best
  expect plainly_keeps_pins(story, best.order) and best.survey.total() == least
}

// The search doesn't promise this either. It gets no moves, as a large story has time for few.
test "a long loop is laid out with no freeze" {
  set_time_limit(120s)
  story = samples.corridor(each(0..8), true)
  expect choose(story, effort: 0).best.survey.total() == 0
}

test "any scene of a long story can be pinned anywhere, with no freeze" {
  set_time_limit(120s)
  seed = each(0..18)
  free = samples.corridor(seed, seed >= 9)
  var rng = random.new(seed)
  count = free.scenes.size
  scene = [0, free.breadth_first()[count - 1], rng.below(count)][seed % 3]
  place = [0, count - 1, rng.below(count)][seed / 3 % 3]
  pins = Pins { by_place: Map.of_pairs([(place, scene)]) }
  best = choose(samples.changed(free, pins: pins), effort: 0).best
  expect best.order[place] == scene and best.survey.total() == 0
}
