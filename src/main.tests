// These tests run the real main on a simulated machine.
import server/scenarios { CommandResult, run_command }

// A tick is 100 ms or 4 beats, a turn is 2 ticks, and the head crosses a track in a tick.
const fork = """
  frame_rate 10
  sector_bytes 1
  sectors_per_turn 8
  sectors_per_tick 4
  settle_ms 0
  track_us 100000
  buffer_sectors 12

  scene gate
    frames 1-8 2
    choice at 5 for 300 ms
    on left hall
    then moat
  scene hall
    frames 101-140 2
  scene moat
    frames 1-4 2
  """

fn with_tool(scene: fn()) {
  scenarios.run(main, autostart: false, files: [("fork", fork)], scene)
}

test "plan prints the layout and the pauses" with scenarios {
  with_tool(() => {
    expect run_command("plan --keep-order fork") == CommandResult {
      stdout: """
        scene   frames  sectors  tracks  stall ms
        gate       1-8     0-15     0-1         0
        hall   101-140    16-95    2-11         0
        moat       1-4   96-103      12         0

        from  on         to    pause ms
        gate  left       hall    0-1600
        gate  (timeout)  moat       800

        The first picture takes 100 ms.
        The longest pauses and stalls add up to 2400 ms.
        In the story's own order, they add up to 2400 ms.

        """,
    }
  })
}

test "plan moves the short branch in front of the long one" with scenarios {
  with_tool(() => {
    expect run_command("plan -", input: fork) == CommandResult {
      stdout: """
        scene   frames  sectors  tracks  stall ms
        gate       1-8     0-15     0-1         0
        moat       1-4    16-23       2         0
        hall   101-140   24-103    3-12         0

        from  on         to    pause ms
        gate  left       hall         0
        gate  (timeout)  moat         0

        The first picture takes 100 ms.
        The longest pauses and stalls add up to 0 ms.
        In the story's own order, they add up to 2400 ms.

        """,
    }
  })
}

test "plan reports a stall, and a branch that has no choice" with scenarios {
  // The buffer holds one frame, which takes two ticks to read.
  story = "frame_rate 10\nsectors_per_turn 8\nsectors_per_tick 4\nbuffer_sectors 8\n"
    + "scene a\nframes 1-3 16384\nthen b\nscene b\nframes 1 16384"
  with_tool(() => {
    expect run_command("plan -", input: story) == CommandResult {
      stdout: """
        scene  frames  sectors  tracks  stall ms
        a         1-3     0-23     0-2       200
        b           1    24-31       3         0

        from  on        to  pause ms
        a     (always)  b        100

        The first picture takes 200 ms.
        The longest pauses and stalls add up to 300 ms.
        In the story's own order, they add up to 300 ms.

        """,
    }
  })
}

test "play meets the pause that plan reports, on the same layout" with scenarios {
  with_tool(() => {
    expect run_command("play fork wait --keep-order").stdout.contains("pause of 800 ms")
    expect run_command("play fork wait") == CommandResult {
      stdout: """
          ms  event
           0  pause of 100 ms
         100  gate 1-4
         500  the choice opens
         500  gate 5-7
         800  the time runs out
         800  gate 8
         900  moat 1-4
        1300  the end

        """,
    }
  })
}

test "each way of failing has its message and exit code" with scenarios {
  with_tool(() => {
    expect run_command("plan -", input: "\nscene a") == CommandResult {
      exit_code: 1,
      stderr: "cabinet: line 2: a scene has to begin with 'frames'\n",
    }

    expect run_command("plan x")
      == CommandResult { exit_code: 2, stderr: "cabinet: \"x\": no such file or folder\n" }
    expect run_command("play fork left") == CommandResult {
      exit_code: 2,
      stderr: "cabinet: 'left' isn't a move: write BUTTON@MS or wait\n",
    }

    expect run_command("play fork up@5") == CommandResult {
      exit_code: 2,
      stderr: "cabinet: 'up' isn't one of that choice's buttons: left\n",
    }

    expect run_command("").exit_code == 2
  })
}
