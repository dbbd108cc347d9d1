// Chooses the order of the scenes. Drafts and small moves only propose orders, and the survey
// judges each one. The same story always gets the same answer.
import parallel
import random
import ./disc { Disc }
import ./draft
import ./story { Story, SceneId, Branch }
import ./survey { Survey }
import ./verdict { score }

// The search stops after about this many of the cabinet's steps, which is a second or two.
const default_effort = 100_000_000
const max_rounds = 400
const moves_per_round = 8

// A story with a limit and no more scenes than this gets the best order there is.
const max_scenes_to_try_all = 5

pub data Trial { order: List<SceneId>, survey: Survey }

pub data Outcome { scripted: Trial, best: Trial }

fn try_order(story: Story, order: [SceneId]) -> Trial {
  claim result.order == order and identical(result.survey, survey.run(Disc(story, order)))

  Trial { order, survey: survey.run(Disc(story, order)) }
}

spec fn is_true_trial(story: Story, trial: Trial) -> Bool {
  try_order(story, trial.order) returns _ and identical(trial, try_order(story, trial.order))
}

pub fn keep_order(story: Story) -> Outcome {
  scripted = try_order(story, story.script_order())
  Outcome { scripted, best: scripted }
}

pub fn search(story: Story, effort: Int = default_effort) -> Outcome {
  // Arranging never makes things worse than the designer's own order.
  claim score(story, result.best.survey) <= score(story, result.scripted.survey)
  claim result.scripted.order == range_list(0, story.scenes.size)

  // Each survey is that of its own order.
  claim identical(result.scripted.survey, survey.run(Disc(story, result.scripted.order)))
  claim identical(result.best.survey, survey.run(Disc(story, result.best.order)))

  // The designer's order is kept unless another is better.
  claim result.best.order == result.scripted.order
    or score(story, result.best.survey) < score(story, result.scripted.survey)

  tries_all = story.limits.are_set and story.scenes.size <= max_scenes_to_try_all
  orders = if tries_all { all_orders(story.script_order()) } else { first_drafts(story) }
  trials = parallel.map(orders, order => try_order(story, order))
  scripted = trials[0]
  start = best_of(story, trials)
  refined = if tries_all { start } else { refine(story, start, effort) }
  is_better = score(story, refined.survey) < score(story, scripted.survey)
  Outcome { scripted, best: if is_better { refined } else { scripted } }
}

// They're listed as in a dictionary, so the order that's given comes first.
fn all_orders(scenes: [SceneId]) -> List<List<SceneId>> {
  claim result.size > 0 and result[0] == scenes

  if scenes.is_empty() { return [[]] }
  var orders = List<List<SceneId>>()
  for at, first in scenes {
    orders += all_orders(scenes[..at] + scenes[at + 1..]).map(rest => [first] + rest)
  }

  orders
}

fn first_drafts(story: Story) -> List<List<SceneId>> {
  [
    story.script_order(),
    draft.tighten(story, story.script_order()),
    draft.tighten(story, story.breadth_first()),
  ]
}

// Among equals, the first wins.
fn best_of(story: Story, trials: [Trial]) -> Trial {
  trials.min_by(trial => score(story, trial.survey)) else panic("there's always a trial")
}

// Tries a few moves at a time, and takes the best unless it's worse. Taking one that's only as good
// lets it cross the many plateaus that come from counting whole ticks.
fn refine(story: Story, take start: Trial, effort: Int) -> Trial {
  proved require is_true_trial(story, start)

  claim is_true_trial(story, result)

  var best = start, rng = random.new(0), spent = 0
  for _ in 0..max_rounds {
    invariant is_true_trial(story, best)

    if best.survey.total() == 0 or spent + moves_per_round * best.survey.steps > effort { break }
    sore = sore_branches(best.survey)
    orders = List.filled_by(moves_per_round, _ => propose(best.order, sore, edit rng))
    trials = parallel.map(orders, order => try_order(story, order))
    spent += trials.sum(trial => trial.survey.steps)
    winner = best_of(story, trials)
    if score(story, winner.survey) <= score(story, best.survey) { best = winner }
  }

  best
}

// The branches that pause, or that lead to a scene that stalls.
fn sore_branches(survey: Survey) -> List<Branch> {
  survey.pauses.filter_map((branch, pause) => {
    if pause.longest > 0 or survey.stalls[branch.to] > 0 { branch } else { none }
  })
}

// Half of the moves bring the two ends of a sore branch closer, and the rest are blind.
fn propose(order: [SceneId], sore: [Branch], edit rng: random.Rng) -> List<SceneId> {
  var from = rng.below(order.size), to = rng.below(order.size)
  if rng.below(2) == 0 and rng.choice(sore) is some(branch) {
    ends = [branch.from, branch.to].map(scene => order.find(scene) else panic("it's on the disc"))
    mover = rng.below(2)
    from = ends[mover]
    to = (ends[1 - mover] + rng.below(5) - 2).clamp(0, order.size - 1)
  }

  // Neighbors often belong together, so up to three scenes move as one.
  end = min(from + 1 + rng.below(3), order.size)
  rest = order[..from] + order[end..]
  at = min(to, rest.size)
  rest[..at] + order[from..end] + rest[at..]
}
