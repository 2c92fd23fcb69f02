// What --loop adds to a solution.
import server/scenarios { CommandResult, run_command }
import ../main { two, with_tool }
import ../samples { Sample }
import ./printed { lap_of }

test "a lap goes back to the earliest point that it can, and on to the goals" with scenarios {
  with_tool(() => {
    input = two.utf8_lossy()
    stdout = """
      A lap takes 17.436 s: 1 tilt back, and then the solution from tilt 2.

      time (s)   tilt  east (°)  south (°)  gap (mm)       a       b
         0.000   west        -8          0     17.93  parked     1,1
         1.224  level         0          0     17.93
         4.438  north         0         -8      9.99     1,2  parked
         5.948   east         8          0         -     1,3     1,2
         7.125  south         0          8      9.71  parked     5,2
         8.660   west        -8          0     17.80     1,1  parked
         9.955  north         0         -8      9.11  parked     1,2
        11.510   east         8          0         -     1,2     1,3
        12.687  south         0          8      9.71     5,2  parked
        14.222  level         0          0     18.15

      Narrowest escapes, from a marble's center to a hole's rim:
         9.11 mm  marble b at 10.649 s, by the hole at row 4, column 1
         9.71 mm  marble a at 13.654 s, by the hole at row 4, column 1
         9.81 mm  marble b at 10.781 s, by the hole at row 3, column 1
         9.99 mm  marble a at 5.270 s, by the hole at row 3, column 1

      The lap can be repeated forever.

      """
    expect lap_of("", input) == CommandResult { stdout }
  })
}

test "a lap's tilts may level the board first, and --pause sets its two pauses" with scenarios {
  with_tool(() => {
    input = "# . . A\n. . aC #\nb . . B\nc . . .\n. . . #\n. . . O\n"
    stdout = """
      A lap takes 16.964 s: 4 tilts back, and then the solution from tilt 3.

      time (s)   tilt  east (°)  south (°)  gap (mm)       a    b    c
         0.000  south         0         12     10.00  parked  4,4  6,3
         1.276   west       -12          0     10.00     1,2  4,1  6,1
         3.018  north         0        -12         -  parked  2,1  3,1
         4.270  level         0          0         -
         5.720   east        12          0         -     1,4  2,3  3,4
         6.914  level         0          0         -
         8.482  south         0         12     10.00  parked  6,3  4,4
         9.758   west       -12          0     10.00     1,2  6,1  4,1
        11.500  north         0        -12         -  parked  3,1  2,1
        12.752  level         0          0         -
        14.202   east        12          0         -     1,4  3,4  2,3
        15.396  level         0          0         -

      Narrowest escapes, from a marble's center to a hole's rim:
        10.00 mm  marble c at 0.754 s, by the hole at row 6, column 4
        10.00 mm  marble b at 9.236 s, by the hole at row 6, column 4

      The lap can be repeated forever.

      """
    expect lap_of("--tilt 12 --motor-speed 20 --sensor-delay 150", input, "--pause 500")
      == CommandResult { stdout }
  })
}

test "--draw counts a lap's tilts through the whole lap" with scenarios {
  with_tool(() => {
    input = "b . .\n# O B\n# # #\nd . D\n"
    stdout = """
      A lap takes 127.269 s: 2 tilts back, and then the solution from tilt 1.

      time (s)   tilt  east (°)  south (°)  gap (mm)    b       d
         0.000  north         0         -8     10.00  1,3  parked
         1.080   west        -8          0     10.50  1,1     4,1
         2.388  level         0          0     18.16
        63.602   east         8          0     10.00  1,3     4,3
        64.877  south         0          8      9.81  2,3  parked
        66.055  level         0          0     10.00

      After lap tilt 1, north:
      .  .  b
      #  O  B
      #  #  #
      .  .  dD

      After lap tilt 2, west:
      b  .  .
      #  O  B
      #  #  #
      d  .  D

      After lap tilt 3, east:
      .  .  b
      #  O  B
      #  #  #
      .  .  dD

      After lap tilt 4, south:
      .  .  .
      #  O  bB
      #  #  #
      .  .  dD

      Narrowest escapes, from a marble's center to a hole's rim:
         9.81 mm  marble b at 65.827 s, by the hole at row 2, column 2

      The lap can be repeated forever.

      """
    expect lap_of("--draw", input, "--pause 60000") == CommandResult { stdout }
  })
}

test "a lap that never leaves the board as it was isn't said to last forever" with scenarios {
  with_tool(() => {
    input = "eE b # #\ncC B . d\nA D . a\n"
    stdout = """
      A lap takes 9.226 s: 1 tilt back, and then the solution from tilt 2.

      time (s)   tilt  east (°)  south (°)  gap (mm)       a    b       c    d       e
         0.000  north         0         -8         -  parked  1,2  parked  2,2  parked
         1.080  level         0          0         -
         4.613  south         0          8         -  parked  2,2  parked  3,2  parked
         5.693  level         0          0         -

      No marble came next to a hole.

      The lap ran 100 times without a fault, but isn't known to last forever.

      """
    expect lap_of("", input) == CommandResult { stdout }
  })
}

test "a lap may go wrong only after several have gone right" with scenarios {
  with_tool(() => {
    input = "a . d . . A\nf e . c gF #\nb B E D C G\n"
    stdout = "Not looped: lap 12 went wrong on the simulated board.\n"
    expect lap_of("", input) == CommandResult { exit_code: 3, stdout }
  })
}

test "with no way back, --loop exits with 1" with scenarios {
  with_tool(() => {
    input = ". . aB A\n. b . .\n. . . #\nO . # .\n"
    stdout = "No loop: no tilts lead from the goals back to an earlier point of the solution.\n"
    expect lap_of("", input) == CommandResult { exit_code: 1, stdout }
  })
}

test "a maze that starts solved has no loop" with scenarios {
  with_tool(() => {
    stdout = "No loop: no tilts lead from the goals back to an earlier point of the solution.\n"
    expect lap_of("", "aA .") == CommandResult { exit_code: 1, stdout }
  })
}

test "a search for a way back may reach --max-arrangements" with scenarios {
  with_tool(() => {
    input = ". . . # . .\n. . . . . a\n. . # . . cA\n. . . . # C\n. . . . . bB\n. . . . O #\n"
    stdout = "Not looped: the search reached its limit, so there may still be a way back.\n"
    expect lap_of("--max-arrangements 10", input) == CommandResult { exit_code: 3, stdout }
  })
}

test "--loop adds nothing for a maze that isn't solved" with scenarios {
  (options, input) = each(
    ("", "a O A"),
    ("", "a . .\n. A .\n. . ."),
    ("--tilt 1", "a . A"),
    ("--max-arrangements 1", "a .\n. A"),
    ("", "a . B"),
  )
  with_tool(() => {
    alone = run_command(options, input)
    expect alone.exit_code != 0 and run_command("--loop {options}", input) == alone
  })
}

test "--loop never changes the solution" (sample: Sample) with scenarios {
  set_time_limit(300s)
  maze = samples.with_nearby_goals(sample.maze())
  with_tool(() => {
    added = lap_of("--motor-speed 500", maze.draw(maze.starts()), "--pause 500")
    opening = ["A lap takes ", "No loop: ", "", "Not looped: lap "][added.exit_code]
    expect added.exit_code != 2 and added.stdout.starts_with(opening)
  })
}

test "--pause is from 500 to 60000, 2000 by default, and needs --loop" with scenarios {
  with_tool(() => {
    for pause in ["1000", "2000", "499 --loop", "60001 --loop", "-500 --loop", "500.5 --loop"] {
      refused = run_command("--pause {pause}", input: "a . A\n")
      expect refused.exit_code == 2 and refused.stdout == "" and refused.stderr.contains("--pause")
    }

    expect lap_of("", "a . A") == lap_of("", "a . A", "--pause 2000")
  })
}
