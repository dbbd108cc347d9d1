// Holds a survey's figures against the story's limits.
import ./story { Story, Limit }
import ./survey { Survey }

// A limit is met if the longest figure that's printed for it is no more than it.
pub spec fn is_met(story: Story, survey: Survey, limit: Limit) -> Bool {
  longest = match limit.freeze {
    :pause(branch) => survey.pauses.get(branch)?.longest
    :stall(scene) => survey.stalls.get(scene)
  }

  longest is some(ticks) and (ticks * 1000).ceil_div(story.machine.frame_rate) <= limit.ms
}

pub spec fn are_all_met(story: Story, survey: Survey) -> Bool {
  every limit in story.limits.all { is_met(story, survey, limit) }
}

// The ticks by which a freeze overruns what its limit allows.
fn excess(story: Story, survey: Survey, limit: Limit) -> Size {
  claim (result == 0) == is_met(story, survey, limit)

  // With that many ticks less it would meet the limit, and only just.
  claim if result > 0 {
    kept = survey.longest(limit.freeze) - result
    kept * 1000 <= limit.ms * story.machine.frame_rate < (kept + 1) * 1000
  }

  max(survey.longest(limit.freeze) - story.machine.ticks_within(limit.ms), 0)
}

pub fn total_excess(story: Story, survey: Survey) -> Size {
  story.limits.all.sum(limit => excess(story, survey, limit))
}

// What a layout is judged by, in ticks. Less excess is better, and then a smaller total.
pub data Score { excess: Size, total: Size }

Score is Ordered

pub fn score(story: Story, survey: Survey) -> Score {
  claim (result == Score { excess: 0, total: 0 }) != survey.has_freeze()

  Score { excess: total_excess(story, survey), total: survey.total() }
}

// The greatest excess comes first, and ties keep the order that the story's limits have.
pub fn misses(story: Story, survey: Survey) -> List<Limit> {
  claim result.is_empty() == are_all_met(story, survey)
  claim every limit in story.limits.all { result.has(limit) != is_met(story, survey, limit) }

  story.limits.all
    .filter(limit => excess(story, survey, limit) > 0)
    .sorted_by(limit => -excess(story, survey, limit))
}
