// An order of the scenes that has been surveyed, and how such orders are compared.
import ./disc { Disc }
import ./story { Story, SceneId }
import ./survey { Survey }
import ./verdict { Score, score }

pub data Trial { order: List<SceneId>, survey: Survey }

pub fn try_order(story: Story, order: [SceneId]) -> Trial {
  claim result.order == order and identical(result.survey, survey.run(Disc(story, order)))

  Trial { order, survey: survey.run(Disc(story, order)) }
}

// It has its own order's survey, and its pins are in place.
pub spec fn is_true_trial(story: Story, trial: Trial) -> Bool {
  try_order(story, trial.order) returns _
    and identical(trial, try_order(story, trial.order))
    and story.pins.are_in_place(trial.order)
}

pub type Aim = total_only | limits_first

pub fn Aim.cost(self, story: Story, survey: Survey) -> Score {
  match self {
    :total_only => Score { excess: 0, total: survey.total() }
    :limits_first => score(story, survey)
  }
}

// Among equals, the first wins.
pub fn best_of(story: Story, aim: Aim, trials: [Trial]) -> Trial {
  trials.min_by(trial => aim.cost(story, trial.survey)) else panic("there's always a trial")
}
