// These tests run the real main on a simulated machine. They cover what the commands have in
// common, and each command has its own in commands/.
import server/scenarios { CommandResult, run_command }
import ./commands/stories { castle, detour, fork }

// The machine has one file, which is the story `fork`.
pub fn with_tool(scene: fn()) {
  scenarios.run(main, autostart: false, files: [("fork", fork)], scene)
}

test "each way of failing has its message and exit code" with scenarios {
  with_tool(() => {
    expect run_command("plan -", input: "\nscene a") == CommandResult {
      exit_code: 1,
      stderr: "cabinet: line 2: a scene has to begin with 'frames'\n",
    }

    expect run_command("plan x")
      == CommandResult { exit_code: 2, stderr: "cabinet: \"x\": no such file or folder\n" }
    expect run_command("play fork left") == CommandResult {
      exit_code: 2,
      stderr: "cabinet: 'left' isn't a move: write BUTTON@MS or wait\n",
    }

    expect run_command("play fork up@5") == CommandResult {
      exit_code: 2,
      stderr: "cabinet: 'up' isn't one of that choice's buttons: left\n",
    }

    expect run_command("").exit_code == 2
  })
}

test "a scene that can't be reached is a mistake in the story" with scenarios {
  story = """
    scene gate
      frames 1-24 12000

    # Nothing leads here.
    scene attic
      frames 1-24 12000
      then gate
    """

  with_tool(() => {
    expect run_command("plan -", input: story) == CommandResult {
      exit_code: 1,
      stderr: "cabinet: line 5: no route from the first scene leads to 'attic'\n",
    }
  })
}

test "a bad limit is a mistake in the story" with scenarios {
  story = "scene gate\nframes 1-48 12000\nthen hall within -1 ms\nscene hall\nframes 1-24 12000\n"
  with_tool(() => {
    expect run_command("plan -", input: story) == CommandResult {
      exit_code: 1,
      stderr: "cabinet: line 3: expected a number from 0 to 1000000000, but found '-1'\n",
    }
  })
}

test "a bad pin is a mistake in the story" with scenarios {
  plan = each("plan -", "plan - --keep-order")
  with_tool(() => {
    expect run_command(plan, input: castle([("credits", 5), ("armor", 5)]))
      == CommandResult { exit_code: 1, stderr: "cabinet: line 15: 'credits' already has place 5\n" }
    expect run_command(plan, input: castle([("credits", 6)])) == CommandResult {
      exit_code: 1,
      stderr: "cabinet: line 8: expected a number from 1 to 5, but found '6'\n",
    }
  })
}

test "--keep-order moves no scene to its pin" with scenarios {
  command = each("plan - --keep-order", "play - wait --keep-order")
  with_tool(() => {
    expect run_command(command, input: castle([("gate", 4), ("hall", 2)]))
      == run_command(command, input: castle())
  })
}

pub const pins_unused =
  "cabinet: the pins weren't used: each order tried with them was worse than the story's own\n"

test "pins that would make the layout worse aren't used, and it says so" with scenarios {
  command = each("plan -", "play -")
  with_tool(() => {
    as_written = run_command("{command} --keep-order", input: detour)
    expect as_written.exit_code == 0 and as_written.stderr == ""
    expect run_command(command, input: detour)
      == CommandResult { ..as_written, stderr: pins_unused }
  })
}
