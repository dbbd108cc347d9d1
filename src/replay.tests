import random
import ./model { Model }
import ./samples { small_story, starved }

// The timeline's rows, without its heading or its padding.
fn rows_of(disc: Disc, moves: [Move]) -> List<Text> {
  samples.unpadded_lines(play(disc, moves))[1..]
}

fn game(buffer_sectors: Int, scenes: Str, moves: Str) -> Text {
  story = small_story(buffer_sectors, scenes)
  rows_of(Disc(story, story.written_order()), moves.words().map(word => parse_move(word)))
    .join("; ")
}

test "a stall during a choice is added to the player's time" {
  expect game(8, starved, "x@299")
    == "0 pause of 200 ms; 200 a 1; 300 stall of 100 ms; 400 the choice opens; 400 a 2; "
      + "500 stall of 100 ms; 600 a 3; 700 x is taken; 700 stall of 100 ms; 800 a 4; 900 b 1; "
      + "1000 the end"

  expect game(8, starved, "x@300") == game(8, starved, "wait")
}

test "a press counts while the picture is frozen" {
  expect game(8, starved, "x@100").contains("500 stall of 100 ms; 600 x is taken")
}

const menu = "scene a;frames 7 1;choice at 7 for 300 ms;on again a;then b;scene b;frames 1 1"

test "each move answers one choice, and a press that's too late isn't kept for the next" {
  expect game(12, menu, "again@100 wait")
    == "0 pause of 100 ms; 100 the choice opens; 100 a 7; "
      + "200 the last picture is held for 100 ms; 300 again is taken; "
      + "300 the choice opens; 300 a 7; 400 the last picture is held for 200 ms; "
      + "600 the time runs out; 600 b 1; 700 the end"

  retry = "scene a;frames 1 1;choice at 1 for 100 ms;on x b;then a;scene b;frames 1 1"
  expect game(12, retry, "x@100 wait") == game(12, retry, "wait wait")
}

test "a game stops when the moves run out, or when it could only repeat" {
  expect game(12, menu, "")
    == "0 pause of 100 ms; 100 the choice opens; 100 there are no more moves"
  expect game(12, "scene a;frames 1-2 1;then b;scene b;frames 1 1;then a", "")
    == "0 pause of 100 ms; 100 a 1-2; 300 b 1; 400 the story repeats from here, with no more choices"
}

test "a move is a button and a time, or a wait" {
  expect parse_move("wait") == :wait and parse_move("up@25") == :press("up", 25)
  expect parse_move(each("up", "up@", "up@-1", "up@1s", "up@1000000001")) fails BadMove { .. }
}

test "a press in a choice's last millisecond is taken, at any frame rate" {
  story = script.parse("""
    frame_rate {each(1, 7, 24, 30, 60, 333, 501, 999, 1000)}
    scene a
      frames 1 1
      choice at 1 for 1000 ms
      on x a
      then a
    """)

  disc = Disc(story, [0])
  expect play(disc, [:press("x", 999)]).contains("x is taken")
  expect play(disc, [:press("x", 1000)]) == play(disc, [:wait])
}

// Something that a player saw for one tick, or that happened between two.
data Entry { tick: Int, cuts: Int, what: Text, frame: Int? }

data Game { moves: List<Move> = [], entries: List<Entry> = [], now: Int = 0, cuts: Int = 0 }

fn Game.note(edit self, what: Str, ticks: Int = 0, frame: Int? = none) {
  @entries.push(Entry { tick: @now, cuts: @cuts, what, frame })
  @now += ticks
}

// Plays the plain cabinet with a stopwatch, and makes up a move for each of the first few choices.
fn Game.play(edit self, disc: Disc, seed: Int) {
  rate = disc.story.machine.frame_rate
  var model = Model(disc), player = random.new(seed), unprompted: List<Size> = [0]
  var cue_tick = 0, button = 0, after_ms = 0
  loop {
    was_open = model.open_choice(disc) is not none
    event = model.step(disc)
    if not was_open and model.open_choice(disc) is some(choice) {
      @note("the choice opens")
      if @moves.size == 3 { return @note("there are no more moves") }
      (cue_tick, unprompted) = (@now, [])
      button = player.below(choice.buttons.size)
      after_ms = player.below((choice.ticks + 3) * 1000 / rate)  // Some come too late.
      @moves.push(:press(choice.buttons[button].name, after_ms))
    }

    scene = disc.story.scenes[model.scene]
    match event {
      :shown(picture) => @note(scene.name, 1, scene.first_number + picture.index)
      :frozen => @note(if model.shown == 0 { "pause of # ms" } else { "stall of # ms" }, 1)
      :held => @note("the last picture is held for # ms", 1)
      :timed_out => @note("the time runs out")
      :cut if unprompted.has(model.scene) =>
        return @note("the story repeats from here, with no more choices")
      :cut => {
        unprompted.push(model.scene)
        @cuts += 1
      }
      :ended => return @note("the end")
    }

    if model.open_choice(disc) is some(choice) and after_ms * rate < (@now - cue_tick) * 1000 {
      model.choose(choice.buttons[button].scene)
      @note("{choice.buttons[button].name} is taken")
    }
  }
}

fn Game.rows(self, rate: Int) -> List<Text> {
  @entries.chunks_by(entry => (entry.cuts, entry.what)).map(run => {
    first = run[0]
    var row = "{(first.tick * 1000 + rate - 1) / rate} "
    row.add(first.what.replace("#", "{(run.size * 1000 + rate - 1) / rate}"))
    if first.frame is some(number) { row.add(" {number}") }
    if run[1..].last()?.frame is some(number) { row.add("-{number}") }
    row
  })
}

test "the timeline is what a player of the plain cabinet sees" (seed: u32) {
  story = samples.random_story(seed)
  disc = Disc(story, samples.random_order(story, seed))
  var plain = Game {}
  plain.play(disc, seed)
  expect rows_of(disc, plain.moves) == plain.rows(story.machine.frame_rate)
}
