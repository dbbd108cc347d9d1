// Looks for a good order without trying them all, so it may miss the best. Drafts and small moves
// only propose orders, and the survey judges each one.
import parallel
import random
import ./draft
import ./pins { Pins }
import ./sketch
import ./story { Story, SceneId, Branch }
import ./survey { Survey }
import ./trial { Trial, Aim, best_of, is_true_trial, try_order }
import ./verdict { score }

// The search stops after about this many of the cabinet's steps, which is a second or two. If a
// limit is then missed, it goes on for a little over as long again.
pub const default_effort = 100_000_000
const max_rounds = 400
const moves_per_round = 8
const max_redrafts = 8
const max_setback = 3  // ticks of excess

// Drafts often agree, and a survey can be costly, so each is listed only once.
pub fn first_drafts(story: Story) -> List<List<SceneId>> {
  claim every order in result { story.pins.are_in_place(order) }

  starts = [story.written_order(), story.breadth_first(), sketch.run(story)]
  var drafts: List<List<SceneId>> = [story.pins.put_in_place(story.written_order())]
  for order in parallel.map(starts, start => draft.tighten(story, start)) {
    drafts.push_unique(order)
  }

  drafts
}

// Searches as if there were no limits, and then works on those that are missed. Aiming at them from
// the start would often miss a limit that the story meets when it isn't asked to.
pub fn improve(story: Story, drafts: [Trial], effort: Int) -> Trial {
  proved require every trial in drafts { is_true_trial(story, trial) }

  claim is_true_trial(story, result)

  plain = refine(story, :total_only, best_of(story, :total_only, drafts), effort)
  if verdict.total_excess(story, plain.survey) == 0 { return plain }
  start = best_of(story, :limits_first, drafts + [plain])
  refine(story, :limits_first, redraft(story, start, effort / 4), effort)
}

// Drafts again, each time with more weight on the branches behind the missed limits. That works on
// all of them at once, where a large story has time for only a few of refine's moves.
fn redraft(story: Story, take start: Trial, effort: Int) -> Trial {
  proved require is_true_trial(story, start)

  claim is_true_trial(story, result)

  var best = copy start, latest = start, weights = Map<Branch, F64>(), spent = 0
  for _ in 0..max_redrafts {
    sore = behind_misses(story, latest.survey)
    if sore.is_empty() or spent > effort { break }
    for branch in sore { weights.get_or_insert(branch, 1.0) *= 2.0 }
    latest = try_with_pins(story, draft.tighten(story, latest.order, weights))
    spent += latest.survey.steps
    if score(story, latest.survey) < score(story, best.survey) { best = latest }
  }

  best
}

// Tries a few moves at a time, and takes the best unless it's worse. Taking one that's only as good
// lets it cross the many plateaus that come from counting whole ticks.
fn refine(story: Story, aim: Aim, take start: Trial, effort: Int) -> Trial {
  proved require is_true_trial(story, start)

  claim is_true_trial(story, result)

  if story.scenes.size - story.pins.by_place.size < 2 { return start }  // Nothing can move.
  var best = copy start, current = start, rng = random.new(0), spent = 0
  for _ in 0..max_rounds {
    invariant is_true_trial(story, best)

    if not best.survey.has_freeze() or spent + moves_per_round * best.survey.steps > effort {
      break
    }

    sore = sore_branches(story, aim, current.survey)
    orders =
      List.filled_by(moves_per_round, _ => propose(story.pins, current.order, sore, edit rng))
    trials = parallel.map(orders, order => try_with_pins(story, order))
    spent += trials.sum(trial => trial.survey.steps)
    winner = best_of(story, aim, trials)
    cost = aim.cost(story, winner.survey)
    least = aim.cost(story, best.survey)
    if cost <= least { best = winner }

    // While a limit is missed, it also goes on from an order that's a little worse, since the way
    // to meet one limit often leads through missing another.
    if cost <= least or (least.excess > 0 and cost.excess <= least.excess + max_setback) {
      current = winner
    }
  }

  best
}

// Whatever is proposed, the search only tries orders that have their pins in place.
fn try_with_pins(story: Story, proposed: [SceneId]) -> Trial {
  try_order(story, story.pins.put_in_place(proposed))
}

// The branches that pause, or that lead to a scene that stalls, unless there are limits to work on.
fn sore_branches(story: Story, aim: Aim, survey: Survey) -> List<Branch> {
  if aim is :limits_first and verdict.total_excess(story, survey) > 0 {
    return behind_misses(story, survey)
  }

  survey.pauses.filter_map((branch, pause) => {
    if pause.longest > 0 or survey.stalls[branch.to] > 0 { branch } else { none }
  })
}

// A branch is listed twice if it misses its limit, or leads to a scene that does. The other
// branches of its choice are listed once, since the head may have to come back from them.
fn behind_misses(story: Story, survey: Survey) -> List<Branch> {
  missed = Set.of(verdict.misses(story, survey).map(limit => limit.freeze))
  branches = survey.pauses.keys()
  late = branches.filter(branch => missed.has(:pause(branch)) or missed.has(:stall(branch.to)))
  forks = Set.of(late.map(branch => branch.from))
  late + branches.filter(branch => forks.has(branch.from))
}

// A new order for the loose scenes. Half of the moves bring the two ends of a sore branch closer,
// and the rest are blind.
fn propose(pins: Pins, order: [SceneId], sore: [Branch], edit rng: random.Rng) -> List<SceneId> {
  loose = pins.loose_scenes(order)
  var from = rng.below(loose.size), to = rng.below(loose.size)
  if rng.below(2) == 0 and rng.choice(sore) is some(branch) {
    ends = [branch.from, branch.to].map(scene => order.find(scene) else panic("it's on the disc"))
    var mover = rng.below(2)
    if pins.by_place.has(ends[mover]) { mover = 1 - mover }

    // If both ends are pinned, what's left to change is the scenes beside them.
    spots = ends.map(place => min(pins.loose_scenes(order[..place]).size, loose.size - 1))
    from = spots[mover]
    to = (spots[1 - mover] + rng.below(5) - 2).clamp(0, loose.size - 1)
  }

  // Neighbors often belong together, so up to three scenes move as one.
  end = min(from + 1 + rng.below(3), loose.size)
  rest = loose[..from] + loose[end..]
  at = min(to, rest.size)
  rest[..at] + loose[from..end] + rest[at..]
}
