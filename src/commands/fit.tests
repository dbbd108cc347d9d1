// The `fit` command, from its arguments to all that it prints.
import server/scenarios { CommandResult, run_command }
import /src/main { with_tool }
import ./stories { castle, detour, leap, lone_storm }

test "fit finds a smaller buffer, and prints its plan" with scenarios {
  story = leap(96, jump_ms: 0)
  with_tool(() => {
    expect run_command("fit -", input: story) == CommandResult {
      stdout: """
        A buffer of 72 sectors is enough.

        scene  frames   sectors  tracks  stall ms
        drain    1-48     0-287     0-8         0
        moat     1-24   288-431    9-13         0
        hall     1-72   432-863   13-26         0
        gate     1-48  864-1151   27-35         0

        from   on         to     pause ms
        gate   dive       drain     0-250
        gate   jump       hall          0
        gate   (timeout)  moat          0
        moat   (always)   gate          0
        drain  (always)   gate          0

        The first picture takes 250 ms.
        The longest pauses and stalls add up to 250 ms.
        In the story's own order, they add up to 292 ms.
        Every limit is met.

        """,
    }
  })
}

test "fit finds a larger buffer for the story's own order, whatever its pins" with scenarios {
  story = each(leap(32, max_pause_ms: 42), leap(6, max_pause_ms: 42, hall_place: 2))
  with_tool(() => {
    expect run_command("fit - --keep-order", input: story) == CommandResult {
      stdout: """
        A buffer of 90 sectors is enough.

        scene  frames   sectors  tracks  stall ms
        gate     1-48     0-287     0-8         0
        moat     1-24   288-431    9-13         0
        drain    1-48   432-719   13-22         0
        hall     1-72  720-1151   22-35         0

        from   on         to     pause ms
        gate   dive       drain      0-42
        gate   jump       hall       0-42
        gate   (timeout)  moat          0
        moat   (always)   gate          0
        drain  (always)   gate          0

        The first picture takes 42 ms.
        The longest pauses and stalls add up to 84 ms.
        In the story's own order, they add up to 84 ms.
        Every limit is met.

        """,
    }
  })
}

test "fit comes down to the largest frame if stalls have no limit" with scenarios {
  story = """
    max_pause_ms 5000
    scene gate
      frames 1-24 14000 4000
      then hall
    scene hall
      frames 1-24 4000
    """

  with_tool(() => {
    expect run_command("fit -", input: story) == CommandResult {
      stdout: """
        A buffer of 7 sectors is enough.

        scene  frames  sectors  tracks  stall ms
        gate     1-24    0-107     0-3      1834
        hall     1-24  108-155     3-4         0

        from  on        to    pause ms
        gate  (always)  hall         0

        The first picture takes 42 ms.
        The longest pauses and stalls add up to 1834 ms.
        In the story's own order, they add up to 1834 ms.
        Every limit is met.

        """,
    }
  })
}

test "fit sizes the buffer for the pinned layout" with scenarios {
  story = castle([("gate", 1), ("credits", 2)], button_ms: 0)
  with_tool(() => {
    expect run_command("fit -", input: story) == CommandResult {
      stdout: """
        A buffer of 90 sectors is enough.

        scene    frames    sectors  tracks  stall ms
        gate       1-48      0-287     0-8         0
        credits    1-96    288-863    9-26         0
        armor      1-36   864-1079   27-33         0
        hall       1-72  1080-1511   33-47         0
        moat       1-24  1512-1655   47-51         0

        from   on         to       pause ms
        gate   jump       hall            0
        gate   (timeout)  moat            0
        hall   duck       credits         0
        hall   (timeout)  armor           0
        armor  (always)   hall            0
        moat   (always)   gate            0

        The first picture takes 42 ms.
        The longest pauses and stalls add up to 0 ms.
        In the story's own order, they add up to 167 ms.
        Every limit is met.

        """,
    }
  })
}

// The written order meets this limit with 90 sectors, but one with hall second needs 102.
test "fit doesn't give up a pin to save buffer" with scenarios {
  story = leap(256, max_pause_ms: 42, hall_place: 2)
  with_tool(() => {
    expect run_command("fit -", input: story) == CommandResult {
      stdout: """
        A buffer of 102 sectors is enough.

        scene  frames   sectors  tracks  stall ms
        gate     1-48     0-287     0-8         0
        hall     1-72   288-719    9-22         0
        moat     1-24   720-863   22-26         0
        drain    1-48  864-1151   27-35         0

        from   on         to     pause ms
        gate   dive       drain         0
        gate   jump       hall          0
        gate   (timeout)  moat          0
        moat   (always)   gate          0
        drain  (always)   gate          0

        The first picture takes 42 ms.
        The longest pauses and stalls add up to 0 ms.
        In the story's own order, they add up to 0 ms.
        Every limit is met.

        """,
    }
  })
}

test "fit says when no buffer serves, and when there's no limit" with scenarios {
  with_tool(() => {
    expect run_command("fit -", input: lone_storm())
      == CommandResult { exit_code: 4, stdout: "No buffer that was tried meets every limit.\n" }
    expect run_command("fit fork") == CommandResult {
      exit_code: 1,
      stderr: "cabinet: line 1: the story has no limit to fit the buffer to\n",
    }
  })
}

test "fit says when no buffer serves with the pins in place" with scenarios {
  story = leap(6, max_pause_ms: 42, hall_place: 2)
  with_tool(() => {
    expect run_command("fit -", input: story) == CommandResult {
      exit_code: 4,
      stdout: "No buffer that was tried meets every limit with the pins in place.\n",
    }
  })
}

// The seek across c takes longer than a plays for, whatever the buffer.
test "fit accepts no buffer that meets the limits only without the pins" with scenarios {
  with_tool(() => {
    expect run_command("fit -", input: "max_pause_ms 0\n{detour}") == CommandResult {
      exit_code: 4,
      stdout: "No buffer that was tried meets every limit with the pins in place.\n",
    }
  })
}

test "with --keep-order, fit doesn't blame the pins when no buffer serves" with scenarios {
  with_tool(() => {
    expect run_command("fit - --keep-order", input: lone_storm(place: 1))
      == CommandResult { exit_code: 4, stdout: "No buffer that was tried meets every limit.\n" }
  })
}

test "a pin isn't a limit" with scenarios {
  story = each(castle([("gate", 1)]), leap(96, hall_place: 2))
  with_tool(() => {
    expect run_command("fit -", input: story) == CommandResult {
      exit_code: 1,
      stderr: "cabinet: line 1: the story has no limit to fit the buffer to\n",
    }
  })
}
