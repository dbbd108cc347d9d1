// The `play` command, from its arguments to all that it prints.
import server/scenarios { CommandResult, run_command, write_file }
import /src/main { with_tool }
import ./stories { castle, fork, leap, riddle, storm_ahead }

test "play meets the pause that plan reports, on the same layout" with scenarios {
  with_tool(() => {
    expect run_command("play fork wait --keep-order").stdout.contains("pause of 800 ms")
    expect run_command("play fork wait") == CommandResult {
      stdout: """
          ms  event
           0  pause of 100 ms
         100  gate 1-4
         500  the choice opens
         500  gate 5-7
         800  the time runs out
         800  gate 8
         900  moat 1-4
        1300  the end

        """,
    }
  })
}

test "play holds the last picture, and takes a press until the time is up" with scenarios {
  with_tool(() => {
    write_file("riddle.story", riddle)
    expect run_command("play riddle.story left@2000 left@1999 wait --keep-order") == CommandResult {
      stdout: """
          ms  event
           0  pause of 34 ms
          34  riddle 101-124
         834  the choice opens
         834  riddle 125-130
        1034  the last picture is held for 1800 ms
        2834  the time runs out
        2834  pit 1-15
        3334  riddle 101-124
        4134  the choice opens
        4134  riddle 125-130
        4334  the last picture is held for 1800 ms
        6134  left is taken
        6134  vault 0-44
        7634  the end

        """,
    }
  })
}

test "play stops the timer during a stall, and takes a press in one" with scenarios {
  story = """
    buffer_sectors 40
    scene rapids
      frames 1-6 80000
      choice at 2 for 125 ms
      on duck bank
      then rapids
    scene bank
      frames 1-12 4000
      choice at 10 for 100 ms
      on up rapids
      then bank
    """

  with_tool(() => {
    expect run_command("play - duck@300 --keep-order", input: story) == CommandResult {
      stdout: """
          ms  event
           0  pause of 167 ms
         167  rapids 1
         209  stall of 209 ms
         417  the choice opens
         417  rapids 2
         459  stall of 209 ms
         667  rapids 3
         709  stall of 42 ms
         750  duck is taken
         750  stall of 167 ms
         917  rapids 4
         959  stall of 209 ms
        1167  rapids 5
        1209  stall of 209 ms
        1417  rapids 6
        1459  pause of 84 ms
        1542  bank 1-9
        1917  the choice opens
        1917  there are no more moves

        """,
    }
  })
}

test "play stops once the story could only repeat" with scenarios {
  story = """
    scene title
      frames 1-48 12000
      then demo
    scene demo
      frames 1-96 12000
      then scores
    scene scores
      frames 1-24 4000
      then demo
    """

  with_tool(() => {
    expect run_command("play -", input: story) == CommandResult {
      stdout: """
          ms  event
           0  pause of 42 ms
          42  title 1-48
        2042  demo 1-96
        6042  scores 1-24
        7042  the story repeats from here, with no more choices

        """,
    }
  })
}

test "play refuses a button that the choice doesn't have" with scenarios {
  with_tool(() => {
    expect run_command("play - right@100", input: riddle) == CommandResult {
      exit_code: 2,
      stderr: "cabinet: 'right' isn't one of that choice's buttons: left\n",
    }
  })
}

test "a scene with a heavy opening waits" with scenarios {
  story = storm_ahead("frames 1-48 40000\nframes 49-240 4000\nframes 241-250 600000")
  with_tool(() => {
    expect run_command("play - left@0 --keep-order", input: story) == CommandResult {
      stdout: """
           ms  event
            0  pause of 42 ms
           42  gate 1-24
         1042  the choice opens
         1042  gate 25
         1084  left is taken
         1084  gate 26-48
         2042  pause of 584 ms
         2625  storm 1-243
        12750  stall of 1000 ms
        13750  storm 244
        13792  stall of 1000 ms
        14792  storm 245
        14834  stall of 959 ms
        15792  storm 246
        15834  stall of 959 ms
        16792  storm 247
        16834  stall of 1000 ms
        17834  storm 248
        17875  stall of 959 ms
        18834  storm 249
        18875  stall of 1000 ms
        19875  storm 250
        19917  the end

        """,
    }
  })
}

test "play gives no verdict" with scenarios {
  with_tool(() => {
    expect run_command("play - wait --keep-order", input: "max_pause_ms 0\n{fork}")
      == run_command("play fork wait --keep-order")
  })
}

test "play uses the layout that meets the limit" with scenarios {
  story = leap(96, jump_ms: 0)
  with_tool(() => {
    expect run_command("play - dive@480 jump@480", input: story) == CommandResult {
      stdout: """
          ms  event
           0  pause of 42 ms
          42  gate 1-36
        1542  the choice opens
        1542  gate 37-48
        2042  dive is taken
        2042  pause of 125 ms
        2167  drain 1-48
        4167  gate 1-36
        5667  the choice opens
        5667  gate 37-48
        6167  jump is taken
        6167  hall 1-72
        9167  the end

        """,
    }
  })
}

test "play begins with the first scene, wherever it's pinned" with scenarios {
  story = castle([("gate", 4), ("hall", 2)])
  with_tool(() => {
    expect run_command("play - wait jump@480 duck@480", input: story) == CommandResult {
      stdout: """
           ms  event
            0  pause of 250 ms
          250  gate 1-36
         1750  the choice opens
         1750  gate 37-48
         2250  the time runs out
         2250  pause of 125 ms
         2375  moat 1-24
         3375  gate 1-36
         4875  the choice opens
         4875  gate 37-48
         5375  jump is taken
         5375  pause of 42 ms
         5417  hall 1-60
         7917  the choice opens
         7917  hall 61-72
         8417  duck is taken
         8417  pause of 42 ms
         8459  credits 1-96
        12459  the end

        """,
    }
  })
}

test "the opening of a long chain can be pinned last" with scenarios {
  var story = "", timeline = "     ms  event\n      0  pause of 11167 ms\n"
  for id in 0..400 {
    pin = if id == 0 { " place 400" } else { "" }
    story.add("scene s{id}{pin}\nframes 1-240 24000 9000 9000\n")
    if id < 399 { story.add("then s{id + 1}\n") }
    timeline.add("{11167 + id * 10_000}".pad_start(7) + "  s{id} 1-240\n")
  }

  with_tool(() => {
    expect run_command("play -", input: story)
      == CommandResult { stdout: "{timeline}4011167  the end\n" }
  })
}
