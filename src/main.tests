// These tests run the real main on a simulated machine.
import server/scenarios { CommandResult, run_command, start_command }
import ./board { Board }
import ./end_to_end/printed { printed_commands }
import ./grid { Tilt }
import ./plain
import ./samples { Sample }

pub const two: [u8] = embed "../mazes/two.txt"
pub const two_replay: [u8] = embed "../mazes/two.replay"
pub const five: [u8] = embed "../mazes/five.txt"

pub fn with_tool(scene: fn()) {
  scenarios.run(main, autostart: false, files: [("two", two), ("five", five)], scene)
}

test "a maze comes from a file or from standard input" with scenarios {
  with_tool(() => {
    expect run_command("two") == CommandResult { stdout: two_replay.utf8_lossy() }
    expect run_command("", input: two.utf8_lossy()) == run_command("two")
  })
}

test "the commands solve the maze just as they're printed" with scenarios {
  (tilt, speed, delay) = each((8, 10, 80), (15, 20, 0), (3, 200, 400))
  with_tool(() => {
    output = run_command("five --tilt {tilt} --motor-speed {speed} --sensor-delay {delay}").stdout
    ["Solved", "in", "20", "tilts", "and", seconds, ..] =
      output.words().list() else panic("{output}")
    commands = printed_commands(output)
    var board = Board.new(Maze.parse(five.utf8_lossy()), speed)
    for now in 0..(seconds.replace(".", "").to_int() else panic("{output}")) {
      (_, target) = commands.last_where(((at, _)) => at <= now) else panic("{output}")
      board.tick(target)
      expect board.fall() is none
    }

    expect board.is_at_rest() and board.cells() == board.maze.goals()
  })
}

test "a longer --sensor-delay holds a tilt for that much longer" with scenarios {
  with_tool(() => {
    starts = [50, 300].map(delay => {
      printed_commands(run_command("--sensor-delay {delay}", input: "a . A").stdout)[1].0
    })

    expect starts[1] == starts[0] + 250
  })
}

test "--draw shows the maze after each tilt" with scenarios {
  with_tool(() => {
    output = run_command("--draw", input: "a #\n. A").stdout
    expect output.contains("After tilt 1, south:\n.  #\na  A\n\nAfter tilt 2, east:\n.  #\n.  aA\n")
    expect output.contains("No marble came next to a hole.")
  })
}

// The first marble isn't a here, and the board is leveled between the two tilts.
test "an escape names its marble, and --draw doesn't number a leveling" with scenarios {
  with_tool(() => {
    stdout = """
      Solved in 2 tilts and 7.388 s, with motors that turn 10°/s and sensors 80 ms late.

      c  .  #
      .  .  O
      .  .  O
      .  C  O

      time (s)   tilt  east (°)  south (°)  gap (mm)    c
         0.000   east        15          0     17.93  1,2
         1.780  level         0          0     17.93
         3.694  south         0         15      9.99  4,2
         5.474  level         0          0      9.99

      After tilt 1, east:
      .  c  #
      .  .  O
      .  .  O
      .  C  O

      After tilt 2, south:
      .  .  #
      .  .  O
      .  .  O
      .  cC O

      Narrowest escapes, from a marble's center to a hole's rim:
         9.99 mm  marble c at 7.061 s, by the hole at row 4, column 3
         9.99 mm  marble c at 4.384 s, by the hole at row 2, column 3
         9.99 mm  marble c at 4.526 s, by the hole at row 3, column 3

      The search kept 4 arrangements in 290 bytes.

      """
    expect run_command("--tilt 15 --draw", input: "c . #\n. . O\n. . O\n. C O\n")
      == CommandResult { stdout }
  })
}

test "a maze with no solution exits with 1" with scenarios {
  with_tool(() => {
    stdout = "Unsolvable: no sequence of tilts puts every marble in its goal.\n\n"
      + "The search kept 1 arrangement in 96 bytes.\n"
    expect run_command("", input: "a O A") == CommandResult { exit_code: 1, stdout }
  })
}

test "goals that no tilt could end in are refused, with a reason for each tilt" with scenarios {
  with_tool(() => {
    stdout = """
      Unsolvable: no tilt can leave every marble in its goal.
        north: nothing stops marble d at row 4, column 4
        east: nothing stops marble b at row 2, column 2
        south: nothing stops marble d at row 4, column 4
        west: nothing stops marble b at row 2, column 2

      """
    input = ". # . . .\n. B O . d\n. # . . .\nb . . D #\n. . . O .\n"
    expect run_command(each("", "--max-arrangements 1"), input)
      == CommandResult { exit_code: 1, stdout }
  })
}

// Returns the line for a tilt that would move a marble out of its goal. If it moves any of them, it
// moves one that has no marble and no wall in front of it.
fn loose_line(maze: Maze, tilt: Tilt) -> Text? {
  goals = maze.goals()
  if plain.after_tilt(maze, goals, tilt) == goals { return none }
  loose = maze.marbles.filter(marble => {
    next = plain.next_cell(marble.goal, tilt)
    maze.tile(next) != :wall and not goals.has(next)
  })

  first = loose.min_by(marble => marble.name) else panic("some marble moved")
  "  {tilt.name}: nothing stops marble {first.name} at {first.goal}\n"
}

// The tilt is too weak to move a marble, which keeps the simulation short.
test "a maze is searched just if it starts solved, or a tilt could leave it solved" (sample: Sample)
    with scenarios {
  set_time_limit(120s)
  maze = sample.maze()
  lines = Tilt.all.filter_map(tilt => loose_line(maze, tilt))
  with_tool(() => {
    result = run_command("--tilt 1 --motor-speed 500", input: sample.drawing())
    if lines.size < 4 or maze.starts() == maze.goals() {
      expect result.stdout.contains("\nThe search kept ")
      return
    }

    stdout = "Unsolvable: no tilt can leave every marble in its goal.\n" + lines.join("")
    expect result == CommandResult { exit_code: 1, stdout }
    expect not plain.distances(maze).has(maze.goals())
  })
}

test "a goal is stopped by another, whichever marble would get there first" with scenarios {
  with_tool(() => {
    stdout = "Unsolvable: no sequence of tilts puts every marble in its goal.\n\n"
      + "The search kept 14 arrangements in 1,109 bytes.\n"
    expect run_command("", input: ". . . . #\na b B A #\n. . . . .\n")
      == CommandResult { exit_code: 1, stdout }
  })
}

test "a maze that starts solved is solved, though nothing stops its marble" with scenarios {
  with_tool(() => {
    stdout = """
      Solved in 0 tilts and 0.000 s, with motors that turn 10°/s and sensors 80 ms late.

      .  .  .
      .  aA .
      .  .  .

      The search kept 1 arrangement in 96 bytes.

      """
    expect run_command("", input: ". . .\n. aA .\n. . .\n") == CommandResult { stdout }
  })
}

test "a maze with too many marbles is bad input, though its goals are hopeless" with scenarios {
  with_tool(() => {
    floor = ". . . . . . . . . .\n"
    input = "a b c d e f g h . .\n. A B C D E F G H .\n" + floor.repeat(24)
    stderr =
      "tilt: a maze with 8 marbles can have at most 256 cells of floor, and this one has 260\n"
    expect run_command("", input) == CommandResult { exit_code: 2, stderr }
  })
}

test "a maze that may yet have a solution exits with 3" with scenarios {
  with_tool(() => {
    limited = run_command("two --max-arrangements 3")
    expect limited.exit_code == 3 and limited.stdout.starts_with("Not solved: the search reached")
    weak = run_command("--tilt 1", input: "a . A")
    expect weak.exit_code == 3 and weak.stdout.starts_with("Not solved: the grid has a solution")
    expect weak.stdout.contains("tilt 1, east: marble a stopped off its plan, at row 1, column 1\n")
  })
}

test "input that can't be used exits with 2" with scenarios {
  with_tool(() => {
    expect run_command("x")
      == CommandResult { exit_code: 2, stderr: "tilt: \"x\": no such file or folder\n" }
    expect run_command("", input: "a . B A")
      == CommandResult { exit_code: 2, stderr: "tilt: goal B has no marble\n" }
    crowded = "aA bB cC dD eE fF gG hH\n" + ". . . . . . . .\n".repeat(32)
    stderr =
      "tilt: a maze with 8 marbles can have at most 256 cells of floor, and this one has 264\n"
    expect run_command("", input: crowded) == CommandResult { exit_code: 2, stderr }
    for option in ["--tilt 16", "--motor-speed 0", "--sensor-delay -1", "--max-arrangements 0"] {
      expect run_command("two {option}").exit_code == 2
    }
  })
}

test "--max-memory is a whole number, at least 100, and 4000 by default" with scenarios {
  with_tool(() => {
    help = run_command("--help").stdout
    expect help.lines().any(line => line.contains("--max-memory") and line.contains("(4000 by"))
    for limit in ["99", "0", "-100", "100.5", "1e3", "1,000", "4G"] {
      refused = run_command("--max-memory {limit}", input: "a . A\n")
      expect refused.exit_code == 2 and refused.stdout == ""
      expect refused.stderr.contains("max-memory")
    }

    for limit in [100, Int.max_value()] {
      expect run_command("two --max-memory {limit}") == run_command("two")
    }
  })
}

test "a small maze is solved in the least memory" with scenarios {
  with_tool(() => {
    stdout = """
      Solved in 1 tilt and 2.552 s, with motors that turn 10°/s and sensors 80 ms late.

      .  .  .  .  #
      a  b  A  B  #
      .  .  .  .  .

      time (s)   tilt  east (°)  south (°)  gap (mm)    a    b
         0.000   east         8          0         -  2,3  2,4
         1.200  level         0          0         -

      No marble came next to a hole.

      The search kept 4 arrangements in 384 bytes.

      """
    expect run_command("--max-memory 100", input: ". . . . #\na b A B #\n. . . . .\n")
      == CommandResult { stdout }
  })
}

test "output that's lost exits with 4" with scenarios {
  with_tool(() => {
    process = start_command("two")
    process.close_output()
    expect process.wait_for_exit(1m) == 4
  })
}

test "a move that a full tilt would spoil is made gently, from level" with scenarios {
  with_tool(() => {
    input = "aA E .\nC . .\nB . .\nD . .\nc . .\n. . b\n. d e\n. . .\n"
    stdout = """
      Solved in 2 tilts and 7.708 s, with motors that turn 10°/s and sensors 80 ms late.

      aA E  .
      C  .  .
      B  .  .
      D  .  .
      c  .  .
      .  .  b
      .  d  e
      .  .  .

      time (s)   tilt  east (°)  south (°)  gap (mm)       a    b       c    d    e
         0.000   west       -15          0         -  parked  6,1  parked  7,1  7,2
         1.780  level         0          0         -
         3.832  north         0         -3         -  parked  3,1     2,1  4,1  1,2
         6.366  level         0          0         -

      No marble came next to a hole.

      The search kept 10 arrangements in 632 bytes.

      """
    expect run_command("--tilt 15", input) == CommandResult { stdout }
  })
}

test "each first move that fails on the board is listed" with scenarios {
  with_tool(() => {
    input = "a . .\n. # .\nb A B\n"
    stdout = """
      Not solved: the grid has a solution, but none worked on the simulated board.

      Moves that failed on the board:
        tilt 1, south: marble a stopped off its plan, at row 1, column 1
        tilt 1, north: marble b stopped off its plan, at row 3, column 1
        tilt 1, east: marble a stopped off its plan, at row 1, column 1

      The search kept 1 arrangement in 96 bytes.

      """
    expect run_command("--tilt 2", input) == CommandResult { exit_code: 3, stdout }
  })
}

test "a search may visit more than --max-arrangements before it gives up" with scenarios {
  with_tool(() => {
    input = "a .\n. A\n"
    stdout = """
      Not solved: the search reached its limit, so there may still be a solution.

      The search kept 3 arrangements in 241 bytes.

      """
    expect run_command("--max-arrangements 2", input) == CommandResult { exit_code: 3, stdout }
  })
}

test "a drawing may have a byte-order mark, comments, tabs and any line ends" with scenarios {
  with_tool(() => {
    input = "\u{feff}// Already solved.\r\n\r\nbB\t. // The first row.\r.  O\n"
    stdout = """
      Solved in 0 tilts and 0.000 s, with motors that turn 10°/s and sensors 80 ms late.

      bB .
      .  O

      The search kept 1 arrangement in 96 bytes.

      No loop: no tilts lead from the goals back to an earlier point of the solution.

      """
    expect run_command("--loop", input) == CommandResult { exit_code: 1, stdout }
  })
}

test "one cell of floor too many is bad input" with scenarios {
  with_tool(() => {
    input = "aA bB cC dD eE fF gG hH\n" + ". . . . . . . .\n".repeat(31) + ". # # # # # # #\n"
    stderr =
      "tilt: a maze with 8 marbles can have at most 256 cells of floor, and this one has 257\n"
    expect run_command("", input) == CommandResult { exit_code: 2, stderr }
  })
}
