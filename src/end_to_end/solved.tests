// The report for a maze that's solved.
import server/scenarios { CommandResult, run_command }
import ../board { Board }
import ../main { five, with_tool }
import ../maze { Maze }
import ./printed { printed_commands }

test "the commands solve the maze just as they're printed" with scenarios {
  (tilt, speed, delay) = each((8, 10, 80), (15, 20, 0), (3, 200, 400))
  with_tool(() => {
    output = run_command("five --tilt {tilt} --motor-speed {speed} --sensor-delay {delay}").stdout
    ["Solved", "in", "20", "tilts", "and", seconds, ..] =
      output.words().list() else panic("{output}")
    commands = printed_commands(output)
    var board = Board.new(Maze.parse(five.utf8_lossy()), speed)
    for now in 0..(seconds.replace(".", "").to_int() else panic("{output}")) {
      (_, target) = commands.last_where(((at, _)) => at <= now) else panic("{output}")
      board.tick(target)
      expect board.fall() is none
    }

    expect board.is_at_rest() and board.cells() == board.maze.goals()
  })
}

test "a longer --sensor-delay holds a tilt for that much longer" with scenarios {
  with_tool(() => {
    starts = [50, 300].map(delay => {
      printed_commands(run_command("--sensor-delay {delay}", input: "a . A").stdout)[1].0
    })

    expect starts[1] == starts[0] + 250
  })
}

test "a move that a full tilt would spoil is made gently, from level" with scenarios {
  with_tool(() => {
    input = "aA E .\nC . .\nB . .\nD . .\nc . .\n. . b\n. d e\n. . .\n"
    stdout = """
      Solved in 2 tilts and 7.708 s, with motors that turn 10°/s and sensors 80 ms late.

      aA E  .
      C  .  .
      B  .  .
      D  .  .
      c  .  .
      .  .  b
      .  d  e
      .  .  .

      time (s)   tilt  east (°)  south (°)  gap (mm)       a    b       c    d    e
         0.000   west       -15          0         -  parked  6,1  parked  7,1  7,2
         1.780  level         0          0         -
         3.832  north         0         -3         -  parked  3,1     2,1  4,1  1,2
         6.366  level         0          0         -

      No marble came next to a hole.

      The search kept 10 arrangements in 632 bytes.

      """
    expect run_command("--tilt 15", input) == CommandResult { stdout }
  })
}

test "--draw shows the maze after each tilt" with scenarios {
  with_tool(() => {
    output = run_command("--draw", input: "a #\n. A").stdout
    expect output.contains("After tilt 1, south:\n.  #\na  A\n\nAfter tilt 2, east:\n.  #\n.  aA\n")
    expect output.contains("No marble came next to a hole.")
  })
}

// The first marble isn't a here, and the board is leveled between the two tilts.
test "an escape names its marble, and --draw doesn't number a leveling" with scenarios {
  with_tool(() => {
    stdout = """
      Solved in 2 tilts and 7.388 s, with motors that turn 10°/s and sensors 80 ms late.

      c  .  #
      .  .  O
      .  .  O
      .  C  O

      time (s)   tilt  east (°)  south (°)  gap (mm)    c
         0.000   east        15          0     17.93  1,2
         1.780  level         0          0     17.93
         3.694  south         0         15      9.99  4,2
         5.474  level         0          0      9.99

      After tilt 1, east:
      .  c  #
      .  .  O
      .  .  O
      .  C  O

      After tilt 2, south:
      .  .  #
      .  .  O
      .  .  O
      .  cC O

      Narrowest escapes, from a marble's center to a hole's rim:
         9.99 mm  marble c at 7.061 s, by the hole at row 4, column 3
         9.99 mm  marble c at 4.384 s, by the hole at row 2, column 3
         9.99 mm  marble c at 4.526 s, by the hole at row 3, column 3

      The search kept 4 arrangements in 290 bytes.

      """
    expect run_command("--tilt 15 --draw", input: "c . #\n. . O\n. . O\n. C O\n")
      == CommandResult { stdout }
  })
}

test "a maze that starts solved is solved, though nothing stops its marble" with scenarios {
  with_tool(() => {
    stdout = """
      Solved in 0 tilts and 0.000 s, with motors that turn 10°/s and sensors 80 ms late.

      .  .  .
      .  aA .
      .  .  .

      The search kept 1 arrangement in 96 bytes.

      """
    expect run_command("", input: ". . .\n. aA .\n. . .\n") == CommandResult { stdout }
  })
}

test "a small maze is solved in the least memory" with scenarios {
  with_tool(() => {
    stdout = """
      Solved in 1 tilt and 2.552 s, with motors that turn 10°/s and sensors 80 ms late.

      .  .  .  .  #
      a  b  A  B  #
      .  .  .  .  .

      time (s)   tilt  east (°)  south (°)  gap (mm)    a    b
         0.000   east         8          0         -  2,3  2,4
         1.200  level         0          0         -

      No marble came next to a hole.

      The search kept 4 arrangements in 384 bytes.

      """
    expect run_command("--max-memory 100", input: ". . . . #\na b A B #\n. . . . .\n")
      == CommandResult { stdout }
  })
}
