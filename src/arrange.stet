// Chooses the order of the scenes. Drafts and small moves only propose orders, and the survey
// judges each one. The same story always gets the same answer.
import parallel
import random
import ./disc { Disc }
import ./draft
import ./pins { Pins }
import ./sketch
import ./story { Story, SceneId, Branch, Freeze }
import ./survey { Survey }
import ./verdict { score }

// The search stops after about this many of the cabinet's steps, which is a second or two. If a
// limit is then missed, it goes on for a little over as long again.
const default_effort = 100_000_000
const max_rounds = 400
const moves_per_round = 8
const max_redrafts = 8
const max_setback = 3  // ticks of excess

// A story with a limit or a pin, and no more scenes than this, gets the best order there is.
const max_scenes_to_try_all = 5

pub data Trial { order: List<SceneId>, survey: Survey }

pub data Outcome { written: Trial, best: Trial }

fn try_order(story: Story, order: [SceneId]) -> Trial {
  claim result.order == order and identical(result.survey, survey.run(Disc(story, order)))

  Trial { order, survey: survey.run(Disc(story, order)) }
}

// Whatever is proposed, the search only tries orders that have their pins in place.
fn try_with_pins(story: Story, proposed: [SceneId]) -> Trial {
  try_order(story, story.pins.put_in_place(proposed))
}

// It has its own order's survey, and its pins are in place.
spec fn is_true_trial(story: Story, trial: Trial) -> Bool {
  try_order(story, trial.order) returns _
    and identical(trial, try_order(story, trial.order))
    and story.pins.are_in_place(trial.order)
}

pub fn run(story: Story, keeps_order: Bool) -> Outcome {
  if keeps_order { keep_order(story) } else { search(story) }
}

fn keep_order(story: Story) -> Outcome {
  written = try_order(story, story.written_order())
  Outcome { written, best: written }
}

pub fn search(story: Story, effort: Int = default_effort) -> Outcome {
  // Arranging never makes things worse than the written order.
  claim score(story, result.best.survey) <= score(story, result.written.survey)
  claim result.written.order == range_list(0, story.scenes.size)

  // Each survey is that of its own order.
  claim identical(result.written.survey, survey.run(Disc(story, result.written.order)))
  claim identical(result.best.survey, survey.run(Disc(story, result.best.order)))

  // The written order is kept unless another is better, or it has a pin out of place.
  claim result.best.order == result.written.order
    or not story.pins.are_in_place(result.written.order)
    or score(story, result.best.survey) < score(story, result.written.survey)

  // The pins are in place, unless the written order is kept because it beats what was found.
  claim story.pins.are_in_place(result.best.order)
    or (result.best.order == result.written.order
      and last should_replace(_, _, rival) returned _
      and story.pins.are_in_place(rival.order)
      and score(story, result.written.survey) < score(story, rival.survey))

  // A small story does without its pins only if every order that has them is worse.
  claim if story.scenes.size <= 5 and not story.pins.are_in_place(result.best.order) {
    every order in all_orders(story.written_order()) {
      if story.pins.are_in_place(order) {
        score(story, result.written.survey) < score(story, try_order(story, order).survey)
      }
    }
  }

  // If a small story has a limit or a pin, no order that has its pins in place is better. A layout
  // with no freeze needs no comparing, since its score is the least there is.
  claim if (story.limits.are_set or story.pins.are_set())
      and story.scenes.size <= 5
      and result.best.survey.has_freeze() {
    every order in all_orders(story.written_order()) {
      if story.pins.are_in_place(order) {
        score(story, result.best.survey) <= score(story, try_order(story, order).survey)
      }
    }
  }

  // If nothing could beat the written order, no other is drafted, listed or searched for.
  claim if story.pins.are_in_place(result.written.order)
      and not result.written.survey.has_freeze() {
    first_drafts never called and pinned_orders never called and improve never called
  }

  written_order = story.written_order()
  if story.pins.are_in_place(written_order)
      and survey.run_if_no_freeze(Disc(story, written_order)) is some(figures) {
    kept = Trial { order: written_order, survey: figures }
    return Outcome { written: kept, best: kept }
  }

  tries_all =
    (story.limits.are_set or story.pins.are_set()) and story.scenes.size <= max_scenes_to_try_all
  orders = if tries_all { pinned_orders(story) } else { first_drafts(story) }
  trials = parallel.map(orders, order => try_order(story, order))
  written = if trials[0].order == written_order {
    trials[0]
  } else {
    try_order(story, written_order)
  }

  found = if tries_all {
    best_of(story, :limits_first, trials)
  } else {
    improve(story, trials, effort)
  }

  Outcome { written, best: if should_replace(story, written, found) { found } else { written } }
}

// A pin is reason enough to move a scene, but never to leave the layout worse than it was written.
fn should_replace(story: Story, written: Trial, found: Trial) -> Bool {
  if story.pins.are_in_place(written.order) {
    score(story, found.survey) < score(story, written.survey)
  } else {
    score(story, found.survey) <= score(story, written.survey)
  }
}

fn pinned_orders(story: Story) -> List<List<SceneId>> {
  claim every order in result { story.pins.are_in_place(order) }
  claim every order in all_orders(story.written_order()) {
    if story.pins.are_in_place(order) { result.has(order) }
  }

  all_orders(story.written_order()).filter(order => story.pins.are_in_place(order))
}

// They're listed as in a dictionary, so the order that's given comes first.
fn all_orders(scenes: [SceneId]) -> List<List<SceneId>> {
  claim result.size > 0 and result[0] == scenes

  if scenes.is_empty() { return [[]] }
  var orders = List<List<SceneId>>()
  for at, first in scenes {
    invariant if at == 0 { orders.is_empty() } else { orders.size > 0 and orders[0] == scenes }

    orders += all_orders(scenes[..at] + scenes[at + 1..]).map(rest => [first] + rest)
  }

  orders
}

// Drafts often agree, and a survey can be costly, so each is listed only once.
fn first_drafts(story: Story) -> List<List<SceneId>> {
  starts = [story.written_order(), story.breadth_first(), sketch.run(story)]
  var drafts: List<List<SceneId>> = [story.pins.put_in_place(story.written_order())]
  for order in parallel.map(starts, start => draft.tighten(story, start)) {
    drafts.push_unique(order)
  }

  drafts
}

type Aim = total_only | limits_first

fn Aim.cost(self, story: Story, survey: Survey) -> (Size, Size) {
  match self {
    :total_only => (0, survey.total())
    :limits_first => score(story, survey)
  }
}

// Among equals, the first wins.
fn best_of(story: Story, aim: Aim, trials: [Trial]) -> Trial {
  trials.min_by(trial => aim.cost(story, trial.survey)) else panic("there's always a trial")
}

// Searches as if there were no limits, and then works on those that are missed. Aiming at them from
// the start would often miss a limit that the story meets when it isn't asked to.
fn improve(story: Story, drafts: [Trial], effort: Int) -> Trial {
  proved require every trial in drafts { is_true_trial(story, trial) }

  claim is_true_trial(story, result)

  plain = refine(story, :total_only, best_of(story, :total_only, drafts), effort)
  if verdict.total_excess(story, plain.survey) == 0 { return plain }
  start = best_of(story, :limits_first, drafts + [plain])
  refine(story, :limits_first, redraft(story, start, effort / 4), effort)
}

// Drafts again, each time with more weight on the branches behind the missed limits. That works on
// all of them at once, where a large story has time for only a few of refine's moves.
fn redraft(story: Story, take start: Trial, effort: Int) -> Trial {
  proved require is_true_trial(story, start)

  claim is_true_trial(story, result)

  var best = copy start, latest = start, weights = Map<Branch, F64>(), spent = 0
  for _ in 0..max_redrafts {
    sore = behind_misses(story, latest.survey)
    if sore.is_empty() or spent > effort { break }
    for branch in sore { weights.get_or_insert(branch, 1.0) *= 2.0 }
    latest = try_with_pins(story, draft.tighten(story, latest.order, weights))
    spent += latest.survey.steps
    if score(story, latest.survey) < score(story, best.survey) { best = latest }
  }

  best
}

// Tries a few moves at a time, and takes the best unless it's worse. Taking one that's only as good
// lets it cross the many plateaus that come from counting whole ticks.
fn refine(story: Story, aim: Aim, take start: Trial, effort: Int) -> Trial {
  proved require is_true_trial(story, start)

  claim is_true_trial(story, result)

  if story.scenes.size - story.pins.by_place.size < 2 { return start }  // Nothing can move.
  var best = copy start, current = start, rng = random.new(0), spent = 0
  for _ in 0..max_rounds {
    invariant is_true_trial(story, best)

    if not best.survey.has_freeze() or spent + moves_per_round * best.survey.steps > effort {
      break
    }

    sore = sore_branches(story, aim, current.survey)
    orders =
      List.filled_by(moves_per_round, _ => propose(story.pins, current.order, sore, edit rng))
    trials = parallel.map(orders, order => try_with_pins(story, order))
    spent += trials.sum(trial => trial.survey.steps)
    winner = best_of(story, aim, trials)
    cost = aim.cost(story, winner.survey)
    least = aim.cost(story, best.survey)
    if cost <= least { best = winner }

    // While a limit is missed, it also goes on from an order that's a little worse, since the way
    // to meet one limit often leads through missing another.
    if cost <= least or (least.0 > 0 and cost.0 <= least.0 + max_setback) { current = winner }
  }

  best
}

// The branches that pause, or that lead to a scene that stalls, unless there are limits to work on.
fn sore_branches(story: Story, aim: Aim, survey: Survey) -> List<Branch> {
  if aim is :limits_first and verdict.total_excess(story, survey) > 0 {
    return behind_misses(story, survey)
  }

  survey.pauses.filter_map((branch, pause) => {
    if pause.longest > 0 or survey.stalls[branch.to] > 0 { branch } else { none }
  })
}

// A branch is listed twice if it misses its limit, or leads to a scene that does. The other
// branches of its choice are listed once, since the head may have to come back from them.
fn behind_misses(story: Story, survey: Survey) -> List<Branch> {
  missed = Set.of(verdict.misses(story, survey).map(limit => limit.freeze))
  branches = survey.pauses.keys()
  late = branches.filter(branch => missed.has(:pause(branch)) or missed.has(:stall(branch.to)))
  forks = Set.of(late.map(branch => branch.from))
  late + branches.filter(branch => forks.has(branch.from))
}

// A new order for the loose scenes. Half of the moves bring the two ends of a sore branch closer,
// and the rest are blind.
fn propose(pins: Pins, order: [SceneId], sore: [Branch], edit rng: random.Rng) -> List<SceneId> {
  loose = pins.loose_scenes(order)
  var from = rng.below(loose.size), to = rng.below(loose.size)
  if rng.below(2) == 0 and rng.choice(sore) is some(branch) {
    ends = [branch.from, branch.to].map(scene => order.find(scene) else panic("it's on the disc"))
    var mover = rng.below(2)
    if pins.by_place.has(ends[mover]) { mover = 1 - mover }

    // If both ends are pinned, what's left to change is the scenes beside them.
    spots = ends.map(place => min(pins.loose_scenes(order[..place]).size, loose.size - 1))
    from = spots[mover]
    to = (spots[1 - mover] + rng.below(5) - 2).clamp(0, loose.size - 1)
  }

  // Neighbors often belong together, so up to three scenes move as one.
  end = min(from + 1 + rng.below(3), loose.size)
  rest = loose[..from] + loose[end..]
  at = min(to, rest.size)
  rest[..at] + loose[from..end] + rest[at..]
}
