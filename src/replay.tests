import ./samples { small_story }

// The timeline on one line, without its heading.
fn game(buffer_sectors: Int, scenes: Str, moves: Str) -> Text {
  story = small_story(buffer_sectors, scenes)
  timeline = play(Disc(story, story.script_order()), moves.words().map(word => parse_move(word)))
  timeline.lines()[1..].map(line => line.words().list().join(" ")).join("; ")
}

const starved = "scene a;frames 1-4 8;choice at 2 for 200 ms;on x b;then c;"
  + "scene b;frames 1 1;scene c;frames 1 1"

test "a stall during a choice is added to the player's time" {
  expect game(8, starved, "x@299")
    == "0 pause of 200 ms; 200 a 1; 300 stall of 100 ms; 400 the choice opens; 400 a 2; "
      + "500 stall of 100 ms; 600 a 3; 700 x is taken; 700 stall of 100 ms; 800 a 4; 900 b 1; "
      + "1000 the end"

  expect game(8, starved, "x@300") == game(8, starved, "wait")
}

test "a press counts while the picture is frozen" {
  expect game(8, starved, "x@100").contains("500 stall of 100 ms; 600 x is taken")
}

const menu = "scene a;frames 7 1;choice at 7 for 300 ms;on again a;then b;scene b;frames 1 1"

test "each move answers one choice, and a press that's too late isn't kept for the next" {
  expect game(12, menu, "again@100 wait")
    == "0 pause of 100 ms; 100 the choice opens; 100 a 7; "
      + "200 the last picture is held for 100 ms; 300 again is taken; "
      + "300 the choice opens; 300 a 7; 400 the last picture is held for 200 ms; "
      + "600 the time runs out; 600 b 1; 700 the end"

  retry = "scene a;frames 1 1;choice at 1 for 100 ms;on x b;then a;scene b;frames 1 1"
  expect game(12, retry, "x@100 wait") == game(12, retry, "wait wait")
}

test "a game stops when the moves run out, or when it could only repeat" {
  expect game(12, menu, "")
    == "0 pause of 100 ms; 100 the choice opens; 100 there are no more moves"
  expect game(12, "scene a;frames 1-2 1;then b;scene b;frames 1 1;then a", "")
    == "0 pause of 100 ms; 100 a 1-2; 300 b 1; 400 the story repeats from here, with no more choices"
}

test "a move is a button and a time, or a wait" {
  expect parse_move("wait") == :wait and parse_move("up@25") == :press("up", 25)
  expect parse_move(each("up", "up@", "up@-1", "up@1s", "up@1000000001")) fails BadMove { .. }
}
