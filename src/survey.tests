import ./exhaustive { plain_survey }
import ./samples
import ./script

const teapot: [u8] = embed "../examples/teapot.story"

test "the survey finds just the freezes that trying everything does" (seed: u32) {
  story = samples.random_story(seed)
  disc = Disc(story, samples.random_order(story, seed))
  survey = run(disc)
  expect Survey { ..survey, steps: 0 } == plain_survey(disc)
  expect survey.pauses.size == story.scenes.sum(scene => scene.branches().size)
}

// Its scenes are long enough for runs to join at many checkpoints, and a small buffer makes it
// stall.
test "it does so for the example too" {
  set_time_limit(120s)
  story = script.parse(teapot.replace("buffer_sectors 256", "buffer_sectors {each(40, 256)}"))
  disc = Disc(story, story.script_order())
  expect Survey { ..run(disc), steps: 0 } == plain_survey(disc)
}
