// These tests run the real main on a simulated machine, and cover its input, limits and output.
// Those in end_to_end/ run it in the same way, and have a file for each kind of report.
import server/scenarios { CommandResult, run_command, start_command }

pub const two: [u8] = embed "../mazes/two.txt"
pub const two_replay: [u8] = embed "../mazes/two.replay"
pub const five: [u8] = embed "../mazes/five.txt"

pub fn with_tool(scene: fn()) {
  scenarios.run(main, autostart: false, files: [("two", two), ("five", five)], scene)
}

test "a maze comes from a file or from standard input" with scenarios {
  with_tool(() => {
    expect run_command("two") == CommandResult { stdout: two_replay.utf8_lossy() }
    expect run_command("", input: two.utf8_lossy()) == run_command("two")
  })
}

test "a drawing may have a byte-order mark, comments, tabs and any line ends" with scenarios {
  with_tool(() => {
    input = "\u{feff}// Already solved.\r\n\r\nbB\t. // The first row.\r.  O\n"
    stdout = """
      Solved in 0 tilts and 0.000 s, with motors that turn 10°/s and sensors 80 ms late.

      bB .
      .  O

      The search kept 1 arrangement in 96 bytes.

      No loop: no tilts lead from the goals back to an earlier point of the solution.

      """
    expect run_command("--loop", input) == CommandResult { exit_code: 1, stdout }
  })
}

test "input that can't be used exits with 2" with scenarios {
  with_tool(() => {
    expect run_command("x")
      == CommandResult { exit_code: 2, stderr: "tilt: \"x\": no such file or folder\n" }
    expect run_command("", input: "a . B A")
      == CommandResult { exit_code: 2, stderr: "tilt: goal B has no marble\n" }
    crowded = "aA bB cC dD eE fF gG hH\n" + ". . . . . . . .\n".repeat(32)
    stderr =
      "tilt: a maze with 8 marbles can have at most 256 cells of floor, and this one has 264\n"
    expect run_command("", input: crowded) == CommandResult { exit_code: 2, stderr }
    for option in ["--tilt 16", "--motor-speed 0", "--sensor-delay -1", "--max-arrangements 0"] {
      expect run_command("two {option}").exit_code == 2
    }
  })
}

test "one cell of floor too many is bad input" with scenarios {
  with_tool(() => {
    input = "aA bB cC dD eE fF gG hH\n" + ". . . . . . . .\n".repeat(31) + ". # # # # # # #\n"
    stderr =
      "tilt: a maze with 8 marbles can have at most 256 cells of floor, and this one has 257\n"
    expect run_command("", input) == CommandResult { exit_code: 2, stderr }
  })
}

test "a maze with too many marbles is bad input, though its goals are hopeless" with scenarios {
  with_tool(() => {
    floor = ". . . . . . . . . .\n"
    input = "a b c d e f g h . .\n. A B C D E F G H .\n" + floor.repeat(24)
    stderr =
      "tilt: a maze with 8 marbles can have at most 256 cells of floor, and this one has 260\n"
    expect run_command("", input) == CommandResult { exit_code: 2, stderr }
  })
}

test "--max-memory is a whole number, at least 100, and 4000 by default" with scenarios {
  with_tool(() => {
    help = run_command("--help").stdout
    expect help.lines().any(line => line.contains("--max-memory") and line.contains("(4000 by"))
    for limit in ["99", "0", "-100", "100.5", "1e3", "1,000", "4G"] {
      refused = run_command("--max-memory {limit}", input: "a . A\n")
      expect refused.exit_code == 2 and refused.stdout == ""
      expect refused.stderr.contains("max-memory")
    }

    for limit in [100, Int.max_value()] {
      expect run_command("two --max-memory {limit}") == run_command("two")
    }
  })
}

test "output that's lost exits with 4" with scenarios {
  with_tool(() => {
    process = start_command("two")
    process.close_output()
    expect process.wait_for_exit(1m) == 4
  })
}
