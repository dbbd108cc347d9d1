import ./exhaustive { plain_excess }
import ./samples
import ./script

const teapot: [u8] = embed "../examples/teapot.story"

test "the example's seeks are all hidden" {
  set_time_limit(120s)
  outcome = search(script.parse(teapot))
  expect outcome.scripted.survey.total() > 100 and outcome.best.survey.total() == 0
}

test "the answer is an order of the scenes, with its own survey, and no worse" (seed: u32) {
  story = samples.random_story(seed)
  outcome = search(story, effort: 20_000)
  expect outcome.best.order.sorted() == story.script_order()
  expect outcome.best.survey == survey.run(Disc(story, outcome.best.order))
  expect outcome.scripted == keep_order(story).best
  expect outcome.best.survey.total() < outcome.scripted.survey.total()
    or outcome.best.order == story.script_order()
}

// The search promises no such thing, but it would be a poor one if it missed these.
test "for some tiny stories, it finds the best of all the orders" {
  set_time_limit(120s)
  for seed in 0..12 {
    story = samples.random_story(seed, 4)
    least = best_of(story, all_orders(story.script_order()).map(order => try_order(story, order)))
    expect search(story, effort: 300_000).best.survey.total() == least.survey.total()
  }
}

// A story has no other way to say that the player can take as long as they like.
test "a choice that lasts an hour doesn't spoil the example's layout" {
  set_time_limit(120s)
  outcome = search(script.parse(teapot.replace("for 3000 ms", "for 3600000 ms")))
  expect outcome.best.survey.total() == 0
}

fn plain_score(story: Story, order: [SceneId]) -> (Int, Int) {
  found = survey.run(Disc(story, order))
  (story.limits.all.sum(limit => plain_excess(story, found, limit)), found.total())
}

test "with limits, it's better by excess and then by total, or it's the story's order" (seed: u32) {
  story = samples.with_random_limits(samples.random_story(seed, 9), seed)
  order = search(story, effort: 50_000).best.order
  expect order == story.script_order()
    or plain_score(story, order) < plain_score(story, story.script_order())
}

test "every order of up to five scenes is listed once, as in a dictionary" {
  size = each(1..=5)
  scenes = List.filled_by(size, id => SceneId(id))
  orders = all_orders(scenes)
  expect orders.size == [1, 2, 6, 24, 120][size - 1] and Set.of(orders).size == orders.size
  expect orders.is_sorted() and orders.all(order => order.sorted() == scenes)
}

test "a small story with a limit gets the first of its best orders, whatever the effort" (
  seed: u32,
) {
  story = samples.with_random_limits(samples.random_story(seed, 5), seed)
  ranked = all_orders(story.script_order()).map(order => (plain_score(story, order), copy order))
  expect search(story, effort: 0).best.order == ranked.sorted()[0].1
}
