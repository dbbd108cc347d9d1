import ./exhaustive { plain_survey, plain_longest, plain_excess }
import ./samples

fn range(low: Int, high: Int) -> Text {
  if low < high { "{low}-{high}" } else { "{high}" }
}

// The plan's lines without their padding, worked out from the frames and by trying every game.
fn plain_plan(disc: Disc, written: Disc) -> List<Text> {
  scenes = disc.story.scenes
  turn = disc.story.machine.sectors_per_turn
  found = plain_survey(disc)
  var lines: List<Text> = ["scene frames sectors tracks stall ms"], first = 0
  for id in disc.layout.order {
    last = first + scenes[id].frames.sum(frame => Int(frame.sectors)) - 1
    place = "{range(first, last)} {range(first / turn, last / turn)}"
    frames = range(1, scenes[id].frames.size)
    lines.push("{scenes[id].name} {frames} {place} {ms(disc, found.stalls[id])}")
    first = last + 1
  }

  lines += ["", "from on to pause ms"]
  for from, scene in scenes {
    match scene.exit {
      :ending => {}
      :then(to) => lines.push(branch_line(disc, found, from, "(always)", to))
      :choice(choice) => {
        for button in choice.buttons {
          lines.push(branch_line(disc, found, from, button.name, button.scene))
        }

        lines.push(branch_line(disc, found, from, "(timeout)", choice.fallback))
      }
    }
  }

  lines + [
    "",
    "The first picture takes {ms(disc, found.start_up)} ms.",
    "The longest pauses and stalls add up to {total_ms(disc, found)} ms.",
    "In the story's own order, they add up to {total_ms(disc, plain_survey(written))} ms.",
  ]
}

fn branch_line(disc: Disc, found: Survey, from: SceneId, label: Str, to: SceneId) -> Text {
  pause = found.pauses[Branch { from, to }]
  times = range(ms(disc, pause.shortest), ms(disc, pause.longest))
  "{disc.story.scenes[from].name} {label} {disc.story.scenes[to].name} {times}"
}

fn ms(disc: Disc, ticks: Int) -> Int {
  rate = disc.story.machine.frame_rate
  (ticks * 1000 + rate - 1) / rate
}

fn total_ms(disc: Disc, found: Survey) -> Int {
  var ticks = 0
  for _, pause in found.pauses { ticks += pause.longest }
  for stall in found.stalls { ticks += stall }
  ms(disc, ticks)
}

test "every printed figure is what trying every game finds" (seed: u32) {
  story = samples.random_story(seed)
  disc = Disc(story, samples.random_order(story, seed))
  written = Disc(story, story.written_order())
  printed = plan(disc, survey.run(disc), survey.run(written))
  expect samples.unpadded_lines(printed) == plain_plan(disc, written)
}

fn plain_verdict(disc: Disc) -> List<Text> {
  story = disc.story
  found = plain_survey(disc)
  var lines = List<Text>()
  for excess in reverse 1..=found.total() {
    for limit in story.limits.all {
      if plain_excess(story, found, limit) != excess { continue }
      figures = "{ms(disc, plain_longest(found, limit))} ms, over its limit of {limit.ms} ms."
      lines.push(match limit.freeze {
        :pause(branch) => "s{branch.from} to s{branch.to} pauses {figures}"
        :stall(scene) => "s{scene} stalls {figures}"
      })
    }
  }

  if lines.is_empty() { ["Every limit is met."] } else { lines }
}

test "the verdict is what trying every game finds" (seed: u32) {
  story = samples.with_random_limits(samples.random_story(seed), seed)
  disc = Disc(story, samples.random_order(story, seed))
  written = Disc(story, story.written_order())
  printed = plan(disc, survey.run(disc), survey.run(written))
  expect samples.unpadded_lines(printed) == plain_plan(disc, written) + plain_verdict(disc)
}
