// The tables and the verdict that `plan` prints.
import unicode
import ./disc { Disc }
import ./story { Story, Scene, SceneId, Branch, Limit }
import ./survey { Survey }
import ./verdict

// `written` is the survey of the written order.
pub fn plan(disc: Disc, survey: Survey, written: Survey) -> Text {
  machine = disc.story.machine
  figures = """
    {layout_table(disc, survey)}
    {branch_table(disc, survey)}
    The first picture takes {machine.ms_of(survey.start_up)} ms.
    The longest pauses and stalls add up to {machine.ms_of(survey.total())} ms.
    In the story's own order, they add up to {machine.ms_of(written.total())} ms.

    """

  if disc.story.limits.are_set { figures + verdict_lines(disc.story, survey) } else { figures }
}

fn verdict_lines(story: Story, survey: Survey) -> Text {
  misses = verdict.misses(story, survey)
  if misses.is_empty() { return "Every limit is met.\n" }
  misses.map(limit => miss_line(story, survey, limit)).join("")
}

fn miss_line(story: Story, survey: Survey, limit: Limit) -> Text {
  what = match limit.freeze {
    :pause(branch) => "{story.scenes[branch.from].name} to {story.scenes[branch.to].name} pauses"
    :stall(scene) => "{story.scenes[scene].name} stalls"
  }

  ms = story.machine.ms_of(survey.longest(limit.freeze))
  "{what} {ms} ms, over its limit of {limit.ms} ms.\n"
}

fn layout_table(disc: Disc, survey: Survey) -> Text {
  story = disc.story
  var rows: List<List<Text>> = [["scene", "frames", "sectors", "tracks", "stall ms"]]
  for id in disc.layout.order {
    scene = story.scenes[id]
    first = disc.layout.starts[id]
    last = first + scene.sectors() - 1
    rows.push([
      scene.name,
      span(scene.first_number, scene.first_number + scene.frames.size - 1),
      span(first, last),
      span(story.machine.track_of(first), story.machine.track_of(last)),
      "{story.machine.ms_of(survey.stalls[id])}",
    ])
  }

  unicode.format_table(rows, [:left, :right, :right, :right, :right])
}

fn branch_table(disc: Disc, survey: Survey) -> Text {
  story = disc.story
  var rows: List<List<Text>> = [["from", "on", "to", "pause ms"]]
  for from, scene in story.scenes {
    for (label, to) in ways_out(scene) {
      pause = survey.pauses.get(Branch { from, to }) else panic("a survey takes every branch")
      rows.push([
        scene.name,
        label,
        story.scenes[to].name,
        span(story.machine.ms_of(pause.shortest), story.machine.ms_of(pause.longest)),
      ])
    }
  }

  unicode.format_table(rows, [:left, :left, :left, :right])
}

fn ways_out(scene: Scene) -> List<(Text, SceneId)> {
  match scene.exit {
    :ending => []
    :then(next) => [("(always)", next)]
    :choice(choice) => {
      choice.buttons.map(button => (button.name, button.scene)) + [("(timeout)", choice.fallback)]
    }
  }
}

pub fn span(first: Int, last: Int) -> Text {
  if first == last { "{first}" } else { "{first}-{last}" }
}
