// What --step does to a solution, and then to a lap.
import server/scenarios { CommandResult, run_command }
import ../board { Board }
import ../main { two_replay, with_tool }
import ../maze { Maze }
import ../motors { Command }
import ../plain
import ../samples { Sample }
import ../timer { Step }
import ./printed { lap_of, timed_commands }

// Returns whether the commands lose no marble, and leave them all at rest in their goals.
fn solves(edit board: Board, commands: [Command]) -> Bool {
  for command in commands {
    for _ in 0..command.ticks {
      board.tick(command.target)
      if board.fall() is not none { return false }
    }
  }

  board.is_at_rest() and board.cells() == board.maze.goals()
}

test "--step is a whole number from 1 to 1000, and 1 by default" with scenarios {
  with_tool(() => {
    for step in ["0", "1001", "-100", "0.5", "1e2", "100ms"] {
      refused = run_command("--step {step}", input: "a . A\n")
      expect refused.exit_code == 2 and refused.stdout == "" and refused.stderr.contains("--step")
    }

    expect run_command("two --step 1") == CommandResult { stdout: two_replay.utf8_lossy() }
  })
}

test "--step rounds each command up, and the times and escapes follow" with scenarios {
  with_tool(() => {
    stdout = """
      Solved in 8 tilts and 12.700 s, with motors that turn 10°/s and sensors 80 ms late.

      b  .  B  #  .
      .  .  #  .  O
      O  .  .  .  .
      O  .  .  #  .
      #  A  .  a  .

      time (s)   tilt  east (°)  south (°)  gap (mm)       a       b
         0.000   west        -8          0     17.93     5,2  parked
         1.300  north         0         -8      9.11     1,2  parked
         2.900   east         8          0         -     1,3     1,2
         4.100  south         0          8      9.71  parked     5,2
         5.700   west        -8          0     17.80     1,1  parked
         7.000  north         0         -8      9.11  parked     1,2
         8.600   east         8          0         -     1,2     1,3
         9.800  south         0          8      9.71     5,2  parked
        11.400  level         0          0     18.15

      Narrowest escapes, from a marble's center to a hole's rim:
         9.11 mm  marble b at 7.694 s, by the hole at row 4, column 1
         9.11 mm  marble a at 1.994 s, by the hole at row 4, column 1
         9.81 mm  marble a at 2.126 s, by the hole at row 3, column 1
         9.81 mm  marble b at 7.826 s, by the hole at row 3, column 1

      The search kept 11 arrangements in 774 bytes.

      """
    expect run_command("--step 100 two") == CommandResult { stdout }
  })
}

test "--step leaves a command that's already a whole number of steps" with scenarios {
  with_tool(() => {
    input = "b . .\n# O B\n# # #\nd . D\n"
    stdout = """
      Solved in 2 tilts and 3.157 s, with motors that turn 20°/s and sensors 150 ms late.

      b  .  .
      #  O  B
      #  #  #
      d  .  D

      time (s)   tilt  east (°)  south (°)  gap (mm)    b       d
         0.000   east        12          0     10.00  1,3     4,3
         1.043  south         0         12      9.80  2,3  parked
         2.086  level         0          0     10.00

      After tilt 1, east:
      .  .  b
      #  O  B
      #  #  #
      .  .  dD

      After tilt 2, south:
      .  .  .
      #  O  bB
      #  #  #
      .  .  dD

      Narrowest escapes, from a marble's center to a hole's rim:
         9.80 mm  marble b at 1.823 s, by the hole at row 2, column 2

      The search kept 3 arrangements in 241 bytes.

      """
    expect run_command("--step 7 --tilt 12 --motor-speed 20 --sensor-delay 150 --draw", input)
      == CommandResult { stdout }
  })
}

test "--step changes nothing for a maze that isn't solved, or needs no commands" with scenarios {
  (options, input) = each(
    ("", "a O A"),
    ("", "a . .\n. A .\n. . ."),
    ("--tilt 1", "a . A"),
    ("--max-arrangements 1", "a .\n. A"),
    ("", "a . B"),
    ("", "aA ."),
  )
  with_tool(() => {
    expect run_command("--step 100 {options}", input) == run_command(options, input)
  })
}

// Marble e gets to its goal a tilt later than it was planned to.
test "the table shows where the rounded commands leave the marbles" with scenarios {
  with_tool(() => {
    result = run_command("--tilt 12 --step 1000", input: "# # A D\nO . a dE\nc # . eB\n. . b C")
    expect result.exit_code == 0
    expect result.stdout.contains("1,4     2,3\n  11.000   east")
    expect result.stdout.contains("parked     2,4\n  14.000  level")
  })
}

// Returns whether the usual commands still solve the maze once they're rounded up.
fn check_rounding(maze: Maze, step: Step) -> Bool {
  input = maze.draw(maze.starts())
  expected = plain.rounded_up(timed_commands(run_command("--motor-speed 500", input).stdout), step)
  result = run_command("--motor-speed 500 --step {step}", input)
  var board = Board.new(maze, 500)
  is_solved = solves(edit board, expected)
  if is_solved {
    expect result.exit_code == 0 and timed_commands(result.stdout) == expected
  } else {
    expect result.exit_code == 3 and result.stdout.starts_with("Not solved: with the commands")
  }

  is_solved
}

test "the usual commands are printed rounded up, just if they then solve the maze" (
  sample: Sample,
  step: Step,
) with scenarios {
  set_time_limit(300s)
  maze = samples.with_nearby_goals(sample.maze())
  with_tool(() => { _ = check_rounding(maze, step) })
}

// A sample's few marbles hardly ever jostle enough for this.
test "they aren't printed for a crowded maze that they no longer solve" with scenarios {
  maze = Maze.parse("dD B bC #\ne aE cA gG\n. h F H\nf . # #\n")
  with_tool(() => { expect not check_rounding(maze, 1000) })
}

test "a solution that rounding spoils isn't announced" with scenarios {
  (options, input, reason) = each(
    ("", ". O cB eC\n. . d aD\n. . b E\n# . # A", "marble b fell into the hole at row 1, column 2"),
    ("--tilt 12", "bC d c\nfB eD gG\naF E A", "the marbles didn't all end in their goals"),
    ("--tilt 15", "cA aE eD\nC fF dH\ngG bB h", "the marbles hadn't come to rest by the end"),
  )
  with_tool(() => {
    unrounded = run_command(options, input)
    effort = unrounded.stdout.lines().last() else panic("nothing was printed")
    stdout = "Not solved: with the commands rounded up to steps of 100 ms, {reason}.\n\n{effort}\n"
    expect unrounded.exit_code == 0
    expect run_command("{options} --step 100 {each("", "--loop")}", input)
      == CommandResult { exit_code: 3, stdout }

    var board = Board.new(Maze.parse(input), 10)
    expect not solves(edit board, plain.rounded_up(timed_commands(unrounded.stdout), 100))
    if board.fall() is some(fall) {
      expect reason.starts_with("marble {board.maze.marbles[fall.marble].name} fell")
    }
  })
}

test "a last leveling that ends too soon gets no extra steps" with scenarios {
  input = "# a . c A C\n. . # . eD E\nO d . . b B\n"
  stdout = """
    Not solved: with the commands rounded up to steps of 100 ms, the marbles hadn't come to rest by the end.

    The search kept 16 arrangements in 716 bytes.

    """
  with_tool(() => {
    expect run_command("--step 100", input) == CommandResult { exit_code: 3, stdout }
  })
}

test "a solution that rounding spoils gets no lap" with scenarios {
  with_tool(() => {
    input = ". O cB eC\n. . d aD\n. . b E\n# . # A\n"
    stdout = """
      Not solved: with the commands rounded up to steps of 100 ms, marble b fell into the hole at row 1, column 2.

      The search kept 11 arrangements in 656 bytes.

      """
    expect run_command("--step 100 --loop", input) == CommandResult { exit_code: 3, stdout }
  })
}

test "--step rounds a lap's pause and its leveling as one command" with scenarios {
  with_tool(() => {
    stdout = """
      Solved in 8 tilts and 18.000 s, with motors that turn 10°/s and sensors 80 ms late.

      b  .  B  #  .
      .  .  #  .  O
      O  .  .  .  .
      O  .  .  #  .
      #  A  .  a  .

      time (s)   tilt  east (°)  south (°)  gap (mm)       a       b
         0.000   west        -8          0     17.93     5,2  parked
         2.000  north         0         -8      9.11     1,2  parked
         4.000   east         8          0         -     1,3     1,2
         6.000  south         0          8      9.71  parked     5,2
         8.000   west        -8          0     17.80     1,1  parked
        10.000  north         0         -8      9.11  parked     1,2
        12.000   east         8          0         -     1,2     1,3
        14.000  south         0          8      9.71     5,2  parked
        16.000  level         0          0     18.15

      Narrowest escapes, from a marble's center to a hole's rim:
         9.11 mm  marble b at 10.694 s, by the hole at row 4, column 1
         9.11 mm  marble a at 2.694 s, by the hole at row 4, column 1
         9.81 mm  marble a at 2.826 s, by the hole at row 3, column 1
         9.81 mm  marble b at 10.826 s, by the hole at row 3, column 1

      The search kept 11 arrangements in 774 bytes.

      A lap takes 20.000 s: 1 tilt back, and then the solution from tilt 2.

      time (s)   tilt  east (°)  south (°)  gap (mm)       a       b
         0.000   west        -8          0     17.93  parked     1,1
         2.000  level         0          0     17.93
         4.000  north         0         -8      9.99     1,2  parked
         6.000   east         8          0         -     1,3     1,2
         8.000  south         0          8      9.71  parked     5,2
        10.000   west        -8          0     17.80     1,1  parked
        12.000  north         0         -8      9.11  parked     1,2
        14.000   east         8          0         -     1,2     1,3
        16.000  south         0          8      9.71     5,2  parked
        18.000  level         0          0     18.15

      Narrowest escapes, from a marble's center to a hole's rim:
         9.11 mm  marble b at 12.694 s, by the hole at row 4, column 1
         9.71 mm  marble a at 16.967 s, by the hole at row 4, column 1
         9.81 mm  marble b at 12.826 s, by the hole at row 3, column 1
         9.99 mm  marble a at 4.832 s, by the hole at row 3, column 1

      The lap can be repeated forever.

      """
    expect run_command("--step 1000 --loop --pause 500 two") == CommandResult { stdout }
  })
}

test "--step rounds the levelings between a lap's tilts" with scenarios {
  with_tool(() => {
    input = "# # . .\nb . . #\n. # . B\n. a . A\n"
    stdout = """
      Solved in 5 tilts and 9.500 s, with motors that turn 10°/s and sensors 80 ms late.

      #  #  .  .
      b  .  .  #
      .  #  .  B
      .  a  .  A

      time (s)   tilt  east (°)  south (°)  gap (mm)    a       b
         0.000   east         8          0         -  4,4     2,3
         1.250  north         0         -8         -  3,4     1,3
         2.750   west        -8          0         -  3,3  parked
         4.250  level         0          0         -
         5.500  south         0          8         -  4,3     3,3
         7.000   east         8          0         -  4,4     3,4
         8.250  level         0          0         -

      No marble came next to a hole.

      The search kept 27 arrangements in 1,793 bytes.

      A lap takes 31.250 s: 10 tilts back, and then the solution from tilt 1.

      time (s)   tilt  east (°)  south (°)  gap (mm)       a       b
         0.000   west        -8          0         -     4,1     3,3
         1.500  south         0          8         -  parked     4,3
         3.000   west        -8          0         -  parked     4,2
         4.500  north         0         -8         -     2,1  parked
         6.500   west        -8          0         -  parked     4,1
         8.000  north         0         -8         -  parked     3,1
         9.500   east         8          0         -     2,3  parked
        11.500  south         0          8         -     4,3     4,1
        13.000   west        -8          0         -     4,2  parked
        14.500  north         0         -8         -  parked     2,1
        16.500  level         0          0         -
        19.750   east         8          0         -     4,4     2,3
        21.000  north         0         -8         -     3,4     1,3
        22.500   west        -8          0         -     3,3  parked
        24.000  level         0          0         -
        25.250  south         0          8         -     4,3     3,3
        26.750   east         8          0         -     4,4     3,4
        28.000  level         0          0         -

      No marble came next to a hole.

      The lap can be repeated forever.

      """
    expect run_command("--step 250 --loop", input) == CommandResult { stdout }
  })
}

test "--step leaves a solution with no way back without a loop" with scenarios {
  with_tool(() => {
    input = "C . .\nA . .\ncB . .\n. . .\n. . a\n. b .\n"
    stdout = """
      Solved in 2 tilts and 4.400 s, with motors that turn 10°/s and sensors 80 ms late.

      C  .  .
      A  .  .
      cB .  .
      .  .  .
      .  .  a
      .  b  .

      time (s)   tilt  east (°)  south (°)  gap (mm)    a    b       c
         0.000   west        -8          0         -  5,1  6,1  parked
         1.250  north         0         -8         -  2,1  3,1     1,1
         2.800  level         0          0         -

      No marble came next to a hole.

      The search kept 10 arrangements in 632 bytes.

      No loop: no tilts lead from the goals back to an earlier point of the solution.

      """
    expect run_command("--step 50 --loop", input) == CommandResult { exit_code: 1, stdout }
  })
}

test "a lap's verdict is about its rounded commands" with scenarios {
  set_time_limit(120s)
  forever = "The lap can be repeated forever."
  unknown = "The lap ran 100 times without a fault, but isn't known to last forever."
  wrong = [1, 2, 11].map(lap => "Not looped: lap {lap} went wrong on the simulated board.")
  (input, unrounded, rounded) = each<(Text, Text, Text)>(
    ("c e . # O\nh g . C E\nf # # . G\naF # # b B\ndA D # H #", forever, wrong[0]),
    ("eF cA C gE\n. B . G\n. b . dD\na . # f", forever, wrong[1]),
    ("cC O # . .\ndD . . # .\n. O . # a\n# . . # .\nbB . # A .", forever, unknown),
    ("B a b\nA cD d\n# C eE", unknown, forever),
    ("# . dE F\ne f aA bD\n. # C B\n# O c #", wrong[2], forever),
  )
  with_tool(() => {
    expect run_command("--loop", input).stdout.ends_with("\n\n{unrounded}\n")
    result = lap_of("--step 100", input)
    expect result.stdout.ends_with("{rounded}\n")
    expect result.exit_code == if wrong.has(rounded) { 3 } else { 0 }
  })
}
