// Plays one game from a list of moves, and tells what the player saw and when.
import unicode
import ./buffer { Picture }
import ./cabinet { Cabinet }
import ./disc { Disc }
import ./machine { Amount, max_amount }
import ./report
import ./script { no_press }
import ./story { Choice, SceneId }

// What the player does at one choice. The time counts from the cue by the player's own watch, which
// doesn't stop for a freeze.
pub type Move = wait | press(button: Text, after_ms: Size)

pub data BadMove { message: Text }

pub fn parse_move(text: Str) -> Move fails BadMove {
  if text == no_press { return :wait }
  (button, time) = text.cut('@')
  if time?.parse_digits(10) is some(ms) and ms <= max_amount { return :press(button, Int(ms)) }
  fail BadMove { message: "'{text}' isn't a move: write BUTTON@MS or {no_press}" }
}

// A press that's on its way.
data Reaction { button: Size, during_tick: Size }

// The game stops at an ending, at a choice that has no move, or once it's going round in a circle.
pub fn play(disc: Disc, moves: [Move]) -> Text fails BadMove {
  // No button is pressed but the one that the latest move named.
  claim before Cabinet.press(_, _, button) {
    last react returned some(due) and due.button == button
  }

  // A player gets every tick of a choice. Only a survey may skip some.
  claim never uses Cabinet.skip_rounds

  var cabinet = Cabinet(disc), log = Timeline { disc }, used = 0
  var reaction: Reaction? = none, since_last_choice = Set.of([SceneId(0)])
  loop {
    invariant reaction is none or last react returned latest and latest == reaction

    scene = disc.story.scenes[cabinet.scene()]
    was_before_cue = cabinet.prompt is :before_cue
    event = cabinet.step(disc)
    if was_before_cue and cabinet.prompt is :open(_) and scene.exit is :choice(choice) {
      log.note("the choice opens")
      move = moves.get(used) else return log.finish("there are no more moves")
      used += 1
      reaction = react(disc, choice, move, log.now)
      since_last_choice.clear()
    }

    match event {
      :shown(picture) => log.pass(:pictures(picture))
      :frozen => log.pass(if cabinet.buffer.played == 0 { :pause } else { :stall })
      :held => log.pass(:hold)
      :timed_out => log.note("the time runs out")
      :cut => {
        if not since_last_choice.add(cabinet.scene()) {
          return log.finish("the story repeats from here, with no more choices")
        }
      }
      :ended => return log.finish("the end")
    }

    if cabinet.prompt is :open(_)
        and scene.exit is :choice(choice)
        and reaction is some(due)
        and due.during_tick < log.now {
      cabinet.press(disc, due.button)
      log.note("{choice.buttons[due.button].name} is taken")
    }
  }
}

fn react(disc: Disc, choice: Choice, move: Move, cue_tick: Size) -> Reaction? {
  // It's the button that the player named, during the tick that their moment falls in.
  claim if succeeds {
    match move {
      :wait => result is none
      :press(pressed, ms) => {
        result is some(due)
          and choice.buttons[due.button].name == pressed
          and 0 <= ms * disc.story.machine.frame_rate - (due.during_tick - cue_tick) * 1000 < 1000
      }
    }
  }

  // A press within the time that the designer wrote is never too late.
  claim if succeeds and move is :press(_, ms) and result is some(due) {
    every allowed_ms: Amount {
      if ms < allowed_ms {
        due.during_tick < cue_tick + disc.story.machine.ticks_lasting(allowed_ms)
      }
    }
  }

  :press(name, after_ms) = move else return none
  button = choice.buttons.find_where(button => button.name == name) else {
    names = choice.buttons.map(button => button.name).join(", ")
    fail BadMove { message: "'{name}' isn't one of that choice's buttons: {names}" }
  }

  Reaction { button, during_tick: cue_tick + after_ms * disc.story.machine.frame_rate / 1000 }
}

// What's on screen for a run of ticks.
type Sight = pictures(first: Picture) | pause | stall | hold

// Joins ticks that go together into one line.
type Timeline {
  disc: read Disc,
  now: Size = 0,
  sight: Sight? = none,
  since: Size = 0,  // when that sight began
  rows: List<List<Text>> = [["ms", "event"]],
}

fn Timeline.pass(edit self, sight: Sight) {
  goes_on = if @sight is some(:pictures(first)) {
    sight == :pictures(Picture { ..first, index: first.index + @now - @since })
  } else {
    @sight == sight
  }

  if not goes_on {
    @end_sight()
    (@sight, @since) = (sight, @now)
  }

  @now += 1
}

fn Timeline.end_sight(edit self) {
  sight = @sight.take() else return
  ticks = @now - @since
  ms = @disc.story.machine.ms_of(ticks)
  @add_row(@since, match sight {
    :pictures(first) => {
      scene = @disc.story.scenes[first.scene]
      number = scene.first_number + first.index
      "{scene.name} {report.span(number, number + ticks - 1)}"
    }
    :pause => "pause of {ms} ms"
    :stall => "stall of {ms} ms"
    :hold => "the last picture is held for {ms} ms"
  })
}

fn Timeline.add_row(edit self, tick: Size, text: Str) {
  @rows.push(["{@disc.story.machine.ms_of(tick)}", text])
}

fn Timeline.note(edit self, text: Str) {
  @end_sight()
  @add_row(@now, text)
}

fn Timeline.finish(edit self, reason: Str) -> Text {
  @note(reason)
  unicode.format_table(@rows, [:right, :left])
}
