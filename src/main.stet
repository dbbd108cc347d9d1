// The command line. This is the only module that reads or prints.
import cli
import io
import system
import ./arrange { Mode, Outcome }
import ./disc { Disc }
import ./fit
import ./replay
import ./report
import ./script
import ./story { Story }
import ./survey
import ./verdict

// Lays out a branching cartoon on a spinning disc, and finds the pause at every branch.
data Options {
  keep_order: Bool,  // leave the scenes in the story's order
  command: Command,
}

type Command =
  | plan(story: cli.FileOrDash)  // print the disc's layout, and the pause at every branch
  | play(story: cli.FileOrDash, moves: List<Text>)  // play one game; a move is BUTTON@MS or wait
  | fit(story: cli.FileOrDash)  // find a buffer that meets the story's limits, and print its plan

Options is cli.Cli { keep_order as "--keep-order", command as "COMMAND" }

fn read_story(file: cli.FileOrDash) -> Story {
  script.parse(io.reader_or_stdin(file.path()).read_all())
}

data Answer { text: Text, misses_a_limit: Bool = false, misses_a_pin: Bool = false }

fn plan(story: Story, outcome: Outcome, mode: Mode) -> Answer {
  claim result.misses_a_limit != verdict.are_all_met(story, outcome.best.survey)
  claim result.misses_a_pin != (mode is :keep_order or story.pins.are_in_place(outcome.best.order))

  best = outcome.best
  Answer {
    text: report.plan(Disc(story, best.order), best.survey, outcome.written.survey),
    misses_a_limit: not verdict.misses(story, best.survey).is_empty(),
    misses_a_pin: mode.misses_a_pin(story, best.order),
  }
}

fn fit_buffer(story: Story, mode: Mode) -> Answer {
  // A buffer is only called enough if the plan that's printed with it meets all the story's limits.
  claim before report.plan(disc, figures, _) {
    disc.story.limits == story.limits and verdict.are_all_met(disc.story, figures)
  }

  // That plan has all the story's pins in place too, unless it was told to move no scene.
  claim before report.plan(disc, _, _) {
    mode is :keep_order or story.pins.are_in_place(disc.layout.order)
  }

  if not story.limits.are_set {
    fail script.Mistake { line: 1, message: "the story has no limit to fit the buffer to" }
  }

  found = fit.run(story, mode) else {
    with_pins = if mode.has_pins_to_keep(story) { " with the pins in place" } else { "" }

    return Answer {
      text: "No buffer that was tried meets every limit{with_pins}.\n",
      misses_a_limit: true,
    }
  }

  answer = plan(found.story, found.outcome, mode)
  Answer { ..answer, text: "A buffer of {found.sectors()} sectors is enough.\n\n{answer.text}" }
}

spec fn is_pinned_or_as_written(disc: Disc) -> Bool {
  disc.story.pins.are_in_place(disc.layout.order)
    or disc.layout.order == range_list(0, disc.story.scenes.size)
}

fn run(options: Options) -> Answer {
  // A plan's figures are those of the layout that it prints, and of the written order.
  claim before report.plan(disc, found, written) {
    identical(found, survey.run(disc))
      and identical(written, survey.run(Disc(disc.story, disc.story.written_order())))
  }

  // Arranging never leaves more excess than the written order, nor as much and a larger total.
  claim before report.plan(disc, found, written) {
    excess = verdict.total_excess(disc.story, found)
    written_excess = verdict.total_excess(disc.story, written)
    excess < written_excess or (excess == written_excess and found.total() <= written.total())
  }

  // No scene is moved unless every pin is in place, in a plan or in a game.
  claim before report.plan(disc, _, _) { is_pinned_or_as_written(disc) }
  claim before replay.play(disc, _) { is_pinned_or_as_written(disc) }

  mode = if options.keep_order { Mode.keep_order } else { Mode.rearrange }
  match options.command {
    :plan(file) => {
      story = read_story(file)
      plan(story, arrange.run(story, mode), mode)
    }
    :fit(file) => fit_buffer(read_story(file), mode)
    :play(file, words) => {
      moves = words.map(word => replay.parse_move(word))
      story = read_story(file)
      order = arrange.order_only(story, mode)
      Answer {
        text: replay.play(Disc(story, order), moves),
        misses_a_pin: mode.misses_a_pin(story, order),
      }
    }
  }
}

fn complain(exit_code: u8, message: Str) -> u8 {
  io.report(exit_code, "cabinet: {system.unquoted_line(message)}")
}

fn main() -> u8 {
  options = cli.read<Options>("cabinet") catch e { return cli.report(e) }
  answer = run(options) catch failure {
    return match failure {
      script.Mistake(mistake) => complain(1, "line {mistake.line}: {mistake.message}")
      replay.BadMove(bad) => complain(2, bad.message)
      io.Error(e) => complain(2, "{e}")
    }
  }

  io.with_stdout(add => add(answer.text)) catch e { return complain(3, "output was lost: {e}") }
  if answer.misses_a_pin {
    io.print_error(
      "cabinet: the pins weren't used: each order tried with them was worse than the story's own"
    )
  }

  if answer.misses_a_limit { 4 } else { 0 }
}
