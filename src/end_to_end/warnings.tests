// The warning for a solution that --step takes off its plan.
import server/scenarios { CommandResult, run_command }
import ../main { with_tool }

test "a solution that rounding takes off its plan has a warning" with scenarios {
  input = ". d bC\nc . D\n. eB #\n. # .\naE A #\n"
  stdout = """
    Solved in 14 tilts and 24.800 s, with motors that turn 10°/s and sensors 80 ms late.
    Warning: with steps of 100 ms, tilt 5 leaves marble a off its plan, so this solution may depend on luck.

    .  d  bC
    c  .  D
    .  eB #
    .  #  .
    aE A  #

    time (s)   tilt  east (°)  south (°)  gap (mm)       a       b       c       d       e
       0.000   east         8          0         -     5,2  parked     2,3  parked  parked
       1.300  south         0          8         -  parked  parked  parked     2,2  parked
       3.300   west        -8          0         -     5,1     1,1     2,2     2,1     3,1
       4.800  north         0         -8         -     4,1  parked     1,2  parked  parked
       6.500   east         8          0         -     3,2     1,2     1,3     2,3     2,2
       8.500  south         0          8         -  parked  parked  parked  parked  parked
      10.400   west        -8          0         -     3,1     1,1     1,2     2,2     2,1
      11.900  south         0          8         -     5,1     3,1     2,2     3,2     4,1
      13.400   east         8          0         -     5,2  parked     2,3  parked  parked
      15.500  south         0          8         -  parked     4,1  parked  parked     5,1
      16.900   west        -8          0         -  parked  parked     2,1     3,1  parked
      18.300  north         0         -8         -  parked     3,1     1,1     2,1     4,1
      19.900   east         8          0         -  parked     3,2     1,3     2,3  parked
      22.000  south         0          8         -  parked  parked  parked  parked     5,1
      23.500  level         0          0         -

    No marble came next to a hole.

    The search kept 156 arrangements in 2,864 bytes.

    """
  with_tool(() => {
    expect run_command("--step 100", input) == CommandResult { stdout }
  })
}

test "the same solution has none with a step that keeps it on its plan" with scenarios {
  input = ". d bC\nc . D\n. eB #\n. # .\naE A #\n"
  stdout = """
    Solved in 14 tilts and 24.120 s, with motors that turn 10°/s and sensors 80 ms late.

    .  d  bC
    c  .  D
    .  eB #
    .  #  .
    aE A  #

    time (s)   tilt  east (°)  south (°)  gap (mm)       a       b       c       d       e
       0.000   east         8          0         -     5,2  parked     2,3  parked  parked
       1.240  south         0          8         -  parked  parked  parked     2,2  parked
       3.160   west        -8          0         -     5,1     1,1     2,2     2,1     3,1
       4.600  north         0         -8         -     4,1  parked     1,2  parked  parked
       6.260   east         8          0         -  parked     1,2     1,3     2,3     3,2
       8.260  south         0          8         -     5,1     2,2  parked  parked  parked
      10.160   west        -8          0         -  parked     2,1     1,1     2,2     3,1
      11.600  south         0          8         -  parked     3,1     2,1     3,2     4,1
      13.020   east         8          0         -     5,2  parked     2,3  parked  parked
      15.060  south         0          8         -  parked     4,1  parked  parked     5,1
      16.440   west        -8          0         -  parked  parked     2,1     3,1  parked
      17.800  north         0         -8         -  parked     3,1     1,1     2,1     4,1
      19.380   east         8          0         -  parked     3,2     1,3     2,3  parked
      21.420  south         0          8         -  parked  parked  parked  parked     5,1
      22.840  level         0          0         -

    No marble came next to a hole.

    The search kept 156 arrangements in 2,864 bytes.

    """
  with_tool(() => {
    expect run_command("--step 20", input) == CommandResult { stdout }
  })
}

test "the warning doesn't count a leveling as a tilt" with scenarios {
  input = ". bB G D\n. . . eE\n# . . cH\n. . . .\n. g . .\n# # . #\n# . A hC\nf aF # d\n"
  stdout = """
    Solved in 18 tilts and 44.000 s, with motors that turn 10°/s and sensors 80 ms late.
    Warning: with steps of 1000 ms, tilt 8 leaves marble b off its plan, so this solution may depend on luck.

    .  bB G  D
    .  .  .  eE
    #  .  .  cH
    .  .  .  .
    .  g  .  .
    #  #  .  #
    #  .  A  hC
    f  aF #  d

    time (s)   tilt  east (°)  south (°)  gap (mm)       a       b       c       d       e       f       g       h
       0.000  south         0          8         -  parked     4,2     5,4  parked     4,4  parked  parked  parked
       2.000   east         8          0         -  parked     4,3  parked  parked  parked  parked     5,3  parked
       4.000  south         0          8         -  parked     6,3  parked  parked  parked  parked     7,3  parked
       6.000   west        -8          0         -  parked  parked     5,1  parked     4,1  parked     7,2     7,3
       8.000  north         0         -8         -  parked     1,3  parked     7,4  parked  parked  parked     2,3
      10.000  level         0          0         -
      12.000   east         8          0         -  parked     1,4     5,4  parked     4,4  parked     7,3     2,4
      14.000  south         0          8         -  parked     2,4  parked     8,4  parked  parked  parked     3,4
      16.000   west        -8          0         -  parked     1,1     5,1  parked     4,1  parked     7,2     3,2
      19.000  south         0          8         -  parked     2,1  parked  parked  parked  parked  parked     5,2
      21.000   east         8          0         -  parked     2,4     5,3  parked     4,4  parked     7,4     5,4
      24.000  south         0          8         -  parked     3,4     7,3  parked  parked  parked  parked  parked
      26.000   west        -8          0         -  parked     3,2     7,2  parked     4,1  parked     7,3     5,1
      28.000  north         0         -8         -  parked     1,2  parked     7,4  parked  parked     1,3  parked
      30.000   west        -8          0         -  parked     1,1  parked     7,3  parked  parked     1,2  parked
      32.000  north         0         -8         -  parked  parked  parked     1,3  parked  parked  parked  parked
      34.000  level         0          0         -
      36.000   east         8          0         -  parked     1,2     7,4     1,4     4,4  parked     1,3     5,4
      38.000  north         0         -8         -     7,2  parked  parked  parked     2,4  parked  parked     3,4
      40.000   east         8          0         -     7,3  parked  parked  parked  parked     8,2  parked  parked
      42.000  level         0          0         -

    No marble came next to a hole.

    The search kept 662 arrangements in 13,672 bytes.

    """
  with_tool(() => {
    expect run_command("--step 1000", input) == CommandResult { stdout }
  })
}

test "the warning names a marble by its letter" with scenarios {
  input = "H h # .\n# . # #\nF D . f\nC # c O\nd # O .\n"
  stdout = """
    Solved in 10 tilts and 18.100 s, with motors that turn 10°/s and sensors 80 ms late.
    Warning: with steps of 100 ms, tilt 4 leaves marble c off its plan, so this solution may depend on luck.

    H  h  #  .
    #  .  #  #
    F  D  .  f
    C  #  c  O
    d  #  O  .

    time (s)   tilt  east (°)  south (°)  gap (mm)       c       d       f       h
       0.000  north         0         -8     10.00     3,3     3,1  parked  parked
       1.300   east         8          0      9.96  parked     3,2  parked  parked
       2.700  north         0         -8     10.01  parked     2,2  parked  parked
       4.100   west        -8          0     10.49     4,1  parked     3,1     1,1
       6.100  level         0          0         -
       7.500  south         0          8         -     5,1     3,2     4,1  parked
       8.800   west        -8          0         -  parked     3,1  parked  parked
      10.800  south         0          8         -  parked  parked  parked  parked
      12.300   east         8          0      9.87  parked     3,4  parked     1,2
      13.900  north         0         -8     10.00     4,1  parked     3,1  parked
      15.300   west        -8          0     10.49  parked     3,2  parked     1,1
      16.700  level         0          0         -

    Narrowest escapes, from a marble's center to a hole's rim:
       9.87 mm  marble d at 13.485 s, by the hole at row 4, column 4
       9.96 mm  marble f at 2.253 s, by the hole at row 4, column 4
      10.00 mm  marble c at 0.001 s, by the hole at row 4, column 4
      10.00 mm  marble c at 0.001 s, by the hole at row 5, column 3

    The search kept 45 arrangements in 1,124 bytes.

    """
  with_tool(() => {
    expect run_command("--step 100", input) == CommandResult { stdout }
  })
}

test "the warning leaves a lap as it is" with scenarios {
  input = "c . f . eD F C\n# . d # . A E\n# # a . . . bB\nO . . . . # .\n"
  stdout = """
    Solved in 9 tilts and 18.000 s, with motors that turn 10°/s and sensors 80 ms late.
    Warning: with steps of 100 ms, tilt 5 leaves marble f off its plan, so this solution may depend on luck.

    c  .  f  .  eD F  C
    #  .  d  #  .  A  E
    #  #  a  .  .  .  bB
    O  .  .  .  .  #  .

    time (s)   tilt  east (°)  south (°)  gap (mm)       a       b       c       d       e       f
       0.000  north         0         -8         -  parked     1,7  parked  parked  parked  parked
       1.300   west        -8          0         -  parked     1,4  parked     2,2     1,3     1,2
       3.300  north         0         -8         -     2,3  parked  parked  parked  parked  parked
       5.000   east         8          0         -  parked     1,7     1,4  parked     1,6     1,5
       6.900  south         0          8         -     4,3     4,7  parked  parked     3,6     4,4
       9.100   east         8          0         -     4,4  parked     1,7     2,3     3,7     4,5
      10.700  north         0         -8         -     3,4     3,7  parked     1,3     2,7     1,5
      12.300   east         8          0         -     3,6  parked  parked     1,5  parked     1,6
      13.900  north         0         -8         -     2,6  parked  parked  parked  parked  parked
      16.400  level         0          0         -

    No marble came next to a hole.

    The search kept 112 arrangements in 2,604 bytes.

    A lap takes 76.500 s: 29 tilts back, and then the solution from tilt 3.

    time (s)   tilt  east (°)  south (°)  gap (mm)       a       b       c       d       e       f
       0.000   west        -8          0         -     2,5     3,3     1,3     1,1     2,6     1,2
       1.600  north         0         -8         -     1,5     2,3  parked  parked     1,6  parked
       3.200   west        -8          0         -     1,4     2,2  parked  parked     1,5  parked
       5.000  south         0          8         -  parked  parked     4,3  parked     4,5  parked
       7.100   east         8          0         -     1,7     2,3     4,4     1,5  parked     1,6
       8.900  north         0         -8         -  parked     1,3     3,4  parked     2,5  parked
      10.500   west        -8          0         -     1,4     1,1     3,3     1,2  parked     1,3
      12.200  north         0         -8         -  parked  parked     2,3  parked     1,5  parked
      14.100   west        -8          0         -  parked  parked     2,2  parked  parked  parked
      16.300  level         0          0         -
      18.600  south         0          8         -  parked  parked  parked  parked     4,5     4,3
      20.100   east         8          0         -     1,7     1,5     2,3     1,6  parked     4,4
      21.900  north         0         -8         -  parked  parked     1,3  parked     2,5     3,4
      23.500   west        -8          0         -     1,4     1,2     1,1     1,3  parked     3,3
      25.300  north         0         -8         -  parked  parked  parked  parked     1,5     2,3
      27.200   west        -8          0         -  parked  parked  parked  parked  parked     2,2
      29.400  level         0          0         -
      31.700  south         0          8         -  parked  parked  parked     4,3     4,5  parked
      33.200   east         8          0         -     1,7     1,6     1,5     4,4  parked     2,3
      35.000  south         0          8         -     4,7     3,6     3,5  parked  parked     4,3
      36.700   east         8          0         -  parked     3,7     3,6  parked  parked  parked
      38.100  north         0         -8         -     2,7     1,7     1,6     3,4     1,5     1,3
      39.700   west        -8          0         -     2,5     1,4     1,3     3,3     1,2     1,1
      41.200  north         0         -8         -     1,5  parked  parked     2,3  parked  parked
      43.100  level         0          0         -
      44.500   east         8          0         -     1,7     1,6     1,5  parked     1,4     1,3
      46.000  south         0          8         -     4,7     3,6     4,5     4,3  parked     3,3
      48.100   east         8          0         -  parked     3,7  parked     4,4     1,7     3,6
      49.700  north         0         -8         -     3,7     2,7     1,5     3,4  parked     1,6
      51.300   west        -8          0         -     3,4     2,5     1,1     3,3     1,3     1,2
      53.100  north         0         -8         -  parked     1,5  parked     2,3  parked  parked
      55.100   west        -8          0         -     3,3     1,4  parked     2,2  parked  parked
      56.600  level         0          0         -
      60.500  north         0         -8         -     2,3  parked  parked  parked  parked  parked
      61.800   east         8          0         -  parked     1,7     1,4  parked     1,6     1,5
      63.400  south         0          8         -     4,3     4,7  parked  parked     3,6     4,5
      65.600   east         8          0         -     4,4  parked     1,7     2,3     3,7  parked
      67.200  north         0         -8         -     3,4     3,7  parked     1,3     2,7     1,5
      68.800   east         8          0         -     3,6  parked  parked     1,5  parked     1,6
      70.400  north         0         -8         -     2,6  parked  parked  parked  parked  parked
      72.900  level         0          0         -

    No marble came next to a hole.

    The lap can be repeated forever.

    """
  with_tool(() => {
    expect run_command("--step 100 --loop", input) == CommandResult { stdout }
  })
}
