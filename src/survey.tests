import ./exhaustive { plain_survey }
import ./samples { teapot }
import ./script

test "the survey finds just the freezes that trying everything does" (seed: u32) {
  story = samples.random_story(seed)
  disc = Disc(story, samples.random_order(story, seed))
  survey = run(disc)
  expect Survey { ..survey, steps: 0 } == plain_survey(disc)
  expect run_if_no_freeze(disc) == if survey.total() == 0 { some(survey) } else { none }
  expect survey.pauses.size == story.scenes.sum(scene => scene.branches().size)
}

// Its scenes are long enough for runs to join at many checkpoints, and a small buffer makes it
// stall.
test "it does so for the teapot story too" {
  set_time_limit(120s)
  story = script.parse(teapot.replace("buffer_sectors 256", "buffer_sectors {each(40, 256)}"))
  disc = Disc(story, story.written_order())
  expect Survey { ..run(disc), steps: 0 } == plain_survey(disc)
}

test "it does so when the last picture is held for several turns of the disc" (seed: u32) {
  story = samples.with_longer_choices(samples.random_story(seed, 3), 20 + seed % 30)
  disc = Disc(story, samples.random_order(story, seed))
  expect Survey { ..run(disc), steps: 0 } == plain_survey(disc)
}

test "once the head has nothing left to read, a longer choice is no more work" (seed: u32) {
  // That's time for any tour, and a whole number of turns of any drawn disc.
  ticks = 2520
  story = samples.random_story(seed)
  order = samples.random_order(story, seed)
  long = samples.with_longer_choices(story, ticks)
  longer = samples.with_longer_choices(story, 2 * ticks)
  expect run(Disc(longer, order)) == run(Disc(long, order))
}
