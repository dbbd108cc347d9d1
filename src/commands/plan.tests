// The `plan` command, from its arguments to all that it prints.
import server/scenarios { CommandResult, run_command }
import /src/main { pins_unused, with_tool }
import ./stories { castle, fork, leap, storm_ahead }

test "plan prints the layout and the pauses" with scenarios {
  with_tool(() => {
    expect run_command("plan --keep-order fork") == CommandResult {
      stdout: """
        scene   frames  sectors  tracks  stall ms
        gate       1-8     0-15     0-1         0
        hall   101-140    16-95    2-11         0
        moat       1-4   96-103      12         0

        from  on         to    pause ms
        gate  left       hall    0-1600
        gate  (timeout)  moat       800

        The first picture takes 100 ms.
        The longest pauses and stalls add up to 2400 ms.
        In the story's own order, they add up to 2400 ms.

        """,
    }
  })
}

test "plan moves the short branch in front of the long one" with scenarios {
  with_tool(() => {
    expect run_command("plan -", input: fork) == CommandResult {
      stdout: """
        scene   frames  sectors  tracks  stall ms
        gate       1-8     0-15     0-1         0
        moat       1-4    16-23       2         0
        hall   101-140   24-103    3-12         0

        from  on         to    pause ms
        gate  left       hall         0
        gate  (timeout)  moat         0

        The first picture takes 100 ms.
        The longest pauses and stalls add up to 0 ms.
        In the story's own order, they add up to 2400 ms.

        """,
    }
  })
}

test "plan reports a stall, and a branch that has no choice" with scenarios {
  // The buffer holds one frame, which takes two ticks to read.
  story = "frame_rate 10\nsectors_per_turn 8\nsectors_per_tick 4\nbuffer_sectors 8\n"
    + "scene a\nframes 1-3 16384\nthen b\nscene b\nframes 1 16384"
  with_tool(() => {
    expect run_command("plan -", input: story) == CommandResult {
      stdout: """
        scene  frames  sectors  tracks  stall ms
        a         1-3     0-23     0-2       200
        b           1    24-31       3         0

        from  on        to  pause ms
        a     (always)  b        100

        The first picture takes 200 ms.
        The longest pauses and stalls add up to 300 ms.
        In the story's own order, they add up to 300 ms.

        """,
    }
  })
}

test "a scene doesn't wait for a buffer that its light opening would fill" with scenarios {
  story = storm_ahead("frames 1-240 12000\nframes 241-720 40000")
  with_tool(() => {
    expect run_command("plan -", input: story) == CommandResult {
      stdout: """
        scene  frames    sectors  tracks  stall ms
        gate     1-48      0-287     0-8         0
        hall     1-48    288-575    9-17         0
        storm   1-720  576-11615  18-362      9917

        from  on         to     pause ms
        gate  left       storm         0
        gate  (timeout)  hall          0

        The first picture takes 42 ms.
        The longest pauses and stalls add up to 9917 ms.
        In the story's own order, they add up to 9917 ms.
        Every limit is met.

        """,
    }
  })
}

test "a scene waits if that saves it from stalling" with scenarios {
  story = storm_ahead("frames 1-24 12000\nframes 25-120 40000")
  with_tool(() => {
    expect run_command("plan - --keep-order", input: story) == CommandResult {
      exit_code: 4,
      stdout: """
        scene  frames   sectors  tracks  stall ms
        gate     1-48     0-287     0-8         0
        hall     1-48   288-575    9-17         0
        storm   1-120  576-2639   18-82         0

        from  on         to     pause ms
        gate  left       storm      1417
        gate  (timeout)  hall          0

        The first picture takes 42 ms.
        The longest pauses and stalls add up to 1417 ms.
        In the story's own order, they add up to 1417 ms.
        gate to storm pauses 1417 ms, over its limit of 250 ms.

        """,
    }
  })
}

// Limits

test "a limit is met by a pause that equals it" with scenarios {
  with_tool(() => {
    figures = run_command("plan fork --keep-order").stdout
    expect run_command("plan - --keep-order", input: "max_pause_ms 1600\n{fork}")
      == CommandResult { stdout: "{figures}Every limit is met.\n" }
    expect run_command("plan - --keep-order", input: "max_pause_ms 1599\n{fork}") == CommandResult {
      exit_code: 4,
      stdout: "{figures}gate to hall pauses 1600 ms, over its limit of 1599 ms.\n",
    }
  })
}

test "plan lists each missed limit, with the greatest excess first" with scenarios {
  story = """
    track_us 6000
    buffer_sectors 64
    max_pause_ms 83
    max_stall_ms 100
    scene gate
    frames 1-48 12000
    choice at 37 for 500 ms
    on dive drain
    on jump hall within 1000 ms
    on run hall within 41 ms
    then moat
    scene moat
    frames 1-24 12000
    then gate within 2000 ms
    scene drain
    frames 1-48 12000
    then gate
    scene hall
    frames 1-72 12000
    frames 73-96 40000
    """

  with_tool(() => {
    expect run_command("plan - --keep-order", input: story) == CommandResult {
      exit_code: 4,
      stdout: """
        scene  frames   sectors  tracks  stall ms
        gate     1-48     0-287     0-8         0
        moat     1-24   288-431    9-13         0
        drain    1-48   432-719   13-22         0
        hall     1-96  720-1631   22-50       625

        from   on         to     pause ms
        gate   dive       drain     0-167
        gate   jump       hall      0-125
        gate   run        hall      0-125
        gate   (timeout)  moat    167-250
        moat   (always)   gate          0
        drain  (always)   gate          0

        The first picture takes 42 ms.
        The longest pauses and stalls add up to 1167 ms.
        In the story's own order, they add up to 1167 ms.
        hall stalls 625 ms, over its limit of 100 ms.
        gate to moat pauses 250 ms, over its limit of 83 ms.
        gate to drain pauses 167 ms, over its limit of 83 ms.
        gate to hall pauses 125 ms, over its limit of 41 ms.

        """,
    }
  })
}

test "misses by the same number of ticks go branches first, and then scenes" with scenarios {
  story = "frame_rate 10\nsectors_per_turn 8\nsectors_per_tick 4\nbuffer_sectors 8\n"
    + "max_stall_ms 0\nscene b\nframes 1-2 16384\nthen a within 99 ms\nscene a\nframes 1-2 16384"
  with_tool(() => {
    expect run_command("plan - --keep-order", input: story).stdout.ends_with("""
      b to a pauses 100 ms, over its limit of 99 ms.
      b stalls 100 ms, over its limit of 0 ms.
      a stalls 100 ms, over its limit of 0 ms.

      """)
  })
}

test "plan accepts a larger total to meet a limit" with scenarios {
  story = leap(96, jump_ms: 0)
  with_tool(() => {
    expect run_command("plan -", input: story) == CommandResult {
      stdout: """
        scene  frames    sectors  tracks  stall ms
        gate     1-48      0-287     0-8         0
        drain    1-48    288-575    9-17         0
        hall     1-72   576-1007   18-31         0
        moat     1-24  1008-1151   31-35         0

        from   on         to     pause ms
        gate   dive       drain     0-125
        gate   jump       hall          0
        gate   (timeout)  moat       0-42
        moat   (always)   gate          0
        drain  (always)   gate          0

        The first picture takes 42 ms.
        The longest pauses and stalls add up to 167 ms.
        In the story's own order, they add up to 84 ms.
        Every limit is met.

        """,
    }
  })
}

test "plan leaves the least excess if no order meets the limits" with scenarios {
  story = leap(48, max_pause_ms: 250, jump_ms: 0)
  with_tool(() => {
    expect run_command("plan -", input: story) == CommandResult {
      exit_code: 4,
      stdout: """
        scene  frames    sectors  tracks  stall ms
        gate     1-48      0-287     0-8         0
        drain    1-48    288-575    9-17         0
        hall     1-72   576-1007   18-31         0
        moat     1-24  1008-1151   31-35         0

        from   on         to     pause ms
        gate   dive       drain     0-167
        gate   jump       hall       0-42
        gate   (timeout)  moat    167-250
        moat   (always)   gate      42-84
        drain  (always)   gate          0

        The first picture takes 42 ms.
        The longest pauses and stalls add up to 542 ms.
        In the story's own order, they add up to 834 ms.
        gate to hall pauses 42 ms, over its limit of 0 ms.

        """,
    }
  })
}

// Pins

test "plan arranges the other scenes around the pins" with scenarios {
  story = castle([("gate", 1), ("moat", 5)])
  with_tool(() => {
    expect run_command("plan -", input: story) == CommandResult {
      stdout: """
        scene    frames    sectors  tracks  stall ms
        gate       1-48      0-287     0-8         0
        credits    1-96    288-863    9-26         0
        armor      1-36   864-1079   27-33         0
        hall       1-72  1080-1511   33-47         0
        moat       1-24  1512-1655   47-51         0

        from   on         to       pause ms
        gate   jump       hall         0-42
        gate   (timeout)  moat         0-84
        hall   duck       credits     0-125
        hall   (timeout)  armor      42-125
        armor  (always)   hall            0
        moat   (always)   gate            0

        The first picture takes 42 ms.
        The longest pauses and stalls add up to 375 ms.
        In the story's own order, they add up to 667 ms.

        """,
    }
  })
}

test "--keep-order leaves the scenes as they're written" with scenarios {
  story = castle([("gate", 1), ("moat", 5)])
  with_tool(() => {
    expect run_command("plan - --keep-order", input: story) == CommandResult {
      stdout: """
        scene    frames    sectors  tracks  stall ms
        gate       1-48      0-287     0-8         0
        credits    1-96    288-863    9-26         0
        hall       1-72   864-1295   27-40         0
        armor      1-36  1296-1511   40-47         0
        moat       1-24  1512-1655   47-51         0

        from   on         to       pause ms
        gate   jump       hall        0-167
        gate   (timeout)  moat      125-209
        hall   duck       credits     0-125
        hall   (timeout)  armor     125-167
        armor  (always)   hall            0
        moat   (always)   gate            0

        The first picture takes 42 ms.
        The longest pauses and stalls add up to 667 ms.
        In the story's own order, they add up to 667 ms.

        """,
    }
  })
}

test "a pin moves a scene even if that shortens no pause" with scenarios {
  story = """
    scene intro place 3
    frames 1-24 4000
    then middle
    scene middle
    frames 1-24 4000
    then place
    scene place
    frames 1-24 4000
    """
  with_tool(() => {
    expect run_command("plan -", input: story) == CommandResult {
      stdout: """
        scene   frames  sectors  tracks  stall ms
        middle    1-24     0-47     0-1         0
        place     1-24    48-95     1-2         0
        intro     1-24   96-143     3-4         0

        from    on        to      pause ms
        intro   (always)  middle         0
        middle  (always)  place          0

        The first picture takes 125 ms.
        The longest pauses and stalls add up to 0 ms.
        In the story's own order, they add up to 0 ms.

        """,
    }
  })
}

test "plan keeps a written order that pauses, if every pinned one is worse" with scenarios {
  story = leap(96, hall_place: 2)
  with_tool(() => {
    expect run_command("plan -", input: story) == CommandResult {
      stdout: """
        scene  frames   sectors  tracks  stall ms
        gate     1-48     0-287     0-8         0
        moat     1-24   288-431    9-13         0
        drain    1-48   432-719   13-22         0
        hall     1-72  720-1151   22-35         0

        from   on         to     pause ms
        gate   dive       drain      0-42
        gate   jump       hall       0-42
        gate   (timeout)  moat          0
        moat   (always)   gate          0
        drain  (always)   gate          0

        The first picture takes 42 ms.
        The longest pauses and stalls add up to 84 ms.
        In the story's own order, they add up to 84 ms.

        """,
      stderr: pins_unused,
    }
  })
}

test "pins can make a story miss its limits" with scenarios {
  story = castle([("gate", 1), ("credits", 2)], button_ms: 0)
  with_tool(() => {
    expect run_command("plan -", input: story) == CommandResult {
      exit_code: 4,
      stdout: """
        scene    frames    sectors  tracks  stall ms
        gate       1-48      0-287     0-8         0
        credits    1-96    288-863    9-26         0
        armor      1-36   864-1079   27-33         0
        hall       1-72  1080-1511   33-47         0
        moat       1-24  1512-1655   47-51         0

        from   on         to       pause ms
        gate   jump       hall         0-42
        gate   (timeout)  moat         0-84
        hall   duck       credits     0-125
        hall   (timeout)  armor      42-125
        armor  (always)   hall            0
        moat   (always)   gate            0

        The first picture takes 42 ms.
        The longest pauses and stalls add up to 375 ms.
        In the story's own order, they add up to 667 ms.
        hall to credits pauses 125 ms, over its limit of 0 ms.
        gate to hall pauses 42 ms, over its limit of 0 ms.

        """,
    }
  })
}
