// Chooses the order of the scenes. The same story always gets the same answer.
import parallel
import ./disc { Disc }
import ./search
import ./story { Story, SceneId }
import ./survey
import ./trial { Trial, best_of, is_true_trial, try_order }
import ./verdict { score }

// A story with a limit or a pin, and no more scenes than this, gets the best order there is.
const max_scenes_to_try_all = 5

// `best` is the order to use, which may be the written one.
pub data Outcome { written: Trial, best: Trial }

// Whether scenes may move. Other modules only pass it on, and ask this one what it means.
pub type Mode = rearrange | keep_order

// Pins don't count when no scene may move.
pub fn Mode.has_pins_to_keep(self, story: Story) -> Bool {
  self is :rearrange and story.pins.are_set()
}

pub fn Mode.misses_a_pin(self, story: Story, order: [SceneId]) -> Bool {
  @has_pins_to_keep(story) and not story.pins.are_in_place(order)
}

pub fn run(story: Story, mode: Mode) -> Outcome {
  // In either mode, each survey is that of its own order.
  claim identical(result.written.survey, survey.run(Disc(story, story.written_order())))
  claim identical(result.best.survey, survey.run(Disc(story, result.best.order)))

  match mode {
    :rearrange => choose(story)
    :keep_order => keep_order(story)
  }
}

// The order that `run` gives, for a caller that needs no figures. That saves a survey when the
// written order is kept.
pub fn order_only(story: Story, mode: Mode) -> List<SceneId> {
  claim if run(story, mode) returns outcome { result == outcome.best.order }

  match mode {
    :rearrange => choose(story).best.order
    :keep_order => story.written_order()
  }
}

fn keep_order(story: Story) -> Outcome {
  written = try_order(story, story.written_order())
  Outcome { written, best: written }
}

pub fn choose(story: Story, effort: Int = search.default_effort) -> Outcome {
  // Arranging never makes things worse than the written order.
  claim score(story, result.best.survey) <= score(story, result.written.survey)
  claim result.written.order == range_list(0, story.scenes.size)

  // Each survey is that of its own order.
  claim identical(result.written.survey, survey.run(Disc(story, result.written.order)))
  claim identical(result.best.survey, survey.run(Disc(story, result.best.order)))

  // The written order is kept unless another is better, or it has a pin out of place.
  claim result.best.order == result.written.order
    or not story.pins.are_in_place(result.written.order)
    or score(story, result.best.survey) < score(story, result.written.survey)

  // The pins are in place, unless the written order is kept because it beats what was found.
  claim story.pins.are_in_place(result.best.order)
    or (result.best.order == result.written.order
      and last should_replace(_, _, rival) returned _
      and story.pins.are_in_place(rival.order)
      and score(story, result.written.survey) < score(story, rival.survey))

  // A small story does without its pins only if every order that has them is worse.
  claim if story.scenes.size <= 5 and not story.pins.are_in_place(result.best.order) {
    every order in all_orders(story.written_order()) {
      if story.pins.are_in_place(order) {
        score(story, result.written.survey) < score(story, try_order(story, order).survey)
      }
    }
  }

  // If a small story has a limit or a pin, no order that has its pins in place is better. A layout
  // with no freeze needs no comparing, since its score is the least there is.
  claim if (story.limits.are_set or story.pins.are_set())
      and story.scenes.size <= 5
      and result.best.survey.has_freeze() {
    every order in all_orders(story.written_order()) {
      if story.pins.are_in_place(order) {
        score(story, result.best.survey) <= score(story, try_order(story, order).survey)
      }
    }
  }

  // If nothing could beat the written order, no other is drafted, listed or searched for.
  claim if story.pins.are_in_place(result.written.order)
      and not result.written.survey.has_freeze() {
    search.first_drafts never called and pinned_orders never called and search.improve never called
  }

  if try_if_unbeatable(story) is some(written) {
    Outcome { written, best: written }
  } else if should_try_all(story) {
    try_all(story)
  } else {
    improve_drafts(story, effort)
  }
}

// The written order's trial, if it has its pins in place and no freeze.
fn try_if_unbeatable(story: Story) -> Trial? {
  order = story.written_order()
  if not story.pins.are_in_place(order) { return none }
  Trial { order, survey: try survey.run_if_no_freeze(Disc(story, order)) }
}

fn should_try_all(story: Story) -> Bool {
  (story.limits.are_set or story.pins.are_set()) and story.scenes.size <= max_scenes_to_try_all
}

fn try_all(story: Story) -> Outcome {
  trials = parallel.map(pinned_orders(story), order => try_order(story, order))
  settle(story, written_trial(story, trials), best_of(story, :limits_first, trials))
}

fn improve_drafts(story: Story, effort: Int) -> Outcome {
  drafts = parallel.map(search.first_drafts(story), order => try_order(story, order))
  settle(story, written_trial(story, drafts), search.improve(story, drafts, effort))
}

// The written order has been tried with the others, unless it has a pin out of place. Looking for
// it among them saves a survey.
fn written_trial(story: Story, tried: [Trial]) -> Trial {
  proved require every trial in tried { is_true_trial(story, trial) }

  claim result.order == range_list(0, story.scenes.size)
  claim try_order(story, result.order) returns _
    and identical(result, try_order(story, result.order))

  order = story.written_order()
  tried.first_where(trial => trial.order == order) else try_order(story, order)
}

fn settle(story: Story, take written: Trial, take found: Trial) -> Outcome {
  Outcome { written, best: if should_replace(story, written, found) { found } else { written } }
}

// A pin is reason enough to move a scene, but never to leave the layout worse than it was written.
fn should_replace(story: Story, written: Trial, found: Trial) -> Bool {
  if story.pins.are_in_place(written.order) {
    score(story, found.survey) < score(story, written.survey)
  } else {
    score(story, found.survey) <= score(story, written.survey)
  }
}

fn pinned_orders(story: Story) -> List<List<SceneId>> {
  claim every order in result { story.pins.are_in_place(order) }
  claim every order in all_orders(story.written_order()) {
    if story.pins.are_in_place(order) { result.has(order) }
  }

  all_orders(story.written_order()).filter(order => story.pins.are_in_place(order))
}

// They're listed as in a dictionary, so the order that's given comes first.
fn all_orders(scenes: [SceneId]) -> List<List<SceneId>> {
  claim result.size > 0 and result[0] == scenes

  if scenes.is_empty() { return [[]] }
  var orders = List<List<SceneId>>()
  for at, first in scenes {
    invariant if at == 0 { orders.is_empty() } else { orders.size > 0 and orders[0] == scenes }

    orders += all_orders(scenes[..at] + scenes[at + 1..]).map(rest => [first] + rest)
  }

  orders
}
