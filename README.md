# Two Marbles, One Tilt

`tilt` is for a puzzle maker who wants a wooden maze to demonstrate its own solution. You draw the
walls, the holes and several marbles, each with its own goal. It finds the fewest tilts that roll
every marble to its goal, tries them on a simulated board with slow motors and late sensors, and
prints the commands for the board's two motors.

**A solution is checked on one exact simulated board, with no margin for a real one.** Cells and
holes are 20 mm wide, marbles are 19 mm, and each cell has a shallow dimple. Those figures are
plausible, but they weren't measured. Even a few milliseconds more on a command can change where
the marbles end, so try a solution on your own board before you rely on it.

## Solving a maze
Build the program in this folder, and give it a drawing:

    stet build -o tmp/tilt
    tmp/tilt mazes/two.txt

```text
Solved in 8 tilts and 12.267 s, with motors that turn 10°/s and sensors 80 ms late.

b  .  B  #  .
.  .  #  .  O
O  .  .  .  .
O  .  .  #  .
#  A  .  a  .

time (s)   tilt  east (°)  south (°)  gap (mm)       a       b
   0.000   west        -8          0     17.93     5,2  parked
   1.224  north         0         -8      9.11     1,2  parked
   2.779   east         8          0         -     1,3     1,2
   3.956  south         0          8      9.71  parked     5,2
   5.491   west        -8          0     17.80     1,1  parked
   6.786  north         0         -8      9.11  parked     1,2
   8.341   east         8          0         -     1,2     1,3
   9.518  south         0          8      9.71     5,2  parked
  11.053  level         0          0     18.15

Narrowest escapes, from a marble's center to a hole's rim:
   9.11 mm  marble b at 7.480 s, by the hole at row 4, column 1
   9.11 mm  marble a at 1.918 s, by the hole at row 4, column 1
   9.81 mm  marble a at 2.050 s, by the hole at row 3, column 1
   9.81 mm  marble b at 7.612 s, by the hole at row 3, column 1

The search kept 11 arrangements in 774 bytes.
```

Each row is a motor command. It says when the command is given, and how steeply the board should
slope down to the east and to the south. The gap is the nearest that any marble came to a hole
during that command. Then come the row and column where each marble stopped, or "parked" if it
ended in the cell where it began.

For an unsolvable maze, "The search kept" counts all the arrangements of the marbles that can be
reached. For a solved one, it counts what the search stored, which may be *shapes* that each stand
for many arrangements, so it doesn't tell you how large the puzzle is. The bytes leave out the
search's working space.

| Exit code | Meaning |
|-|-|
| 0 | The maze is solved. |
| 1 | The maze is unsolvable by whole tilts north, east, south and west, each held until the marbles stop. A diagonal or a timed flick might still solve it. |
| 2 | The drawing or an option is wrong. |
| 3 | The search reached a limit, no plan worked on the simulated board, or `--step` spoiled the solution. |
| 4 | The output was lost. |

## Drawing a maze
Put spaces between the cells. North is up, the board has a frame around it, and `//` starts a
comment. With no file, the drawing is read from standard input.

| Cell | Meaning |
|-|-|
| `.`, `#`, `O` | floor, a wall, a hole |
| `a` to `h` | a marble |
| `A` to `H` | that marble's goal |
| `aB` | a marble that starts on a goal |

Some tilt has to stop every marble in its goal, against a wall, the frame or another goal. If none
does, and the maze doesn't start solved, its goals are *hopeless*. It's called unsolvable at once,
with the first marble that each tilt wouldn't stop.

A side can be 255 cells long. Five marbles can have 4,096 cells of floor, six can have 1,024, seven
512 and eight 256. The mazes in mazes/drafts take well under a second, but from about 20 by 20, a
maze with several marbles may take minutes or run out of memory.

## Options
    tmp/tilt --tilt 15 --motor-speed 20 --sensor-delay 250 --draw mazes/five.txt

| Option | Default | Meaning |
|-|-|-|
| `--tilt` | 8 | A full tilt is this many degrees, from 1 to 15. Marbles need 3 to leave their dimples. |
| `--motor-speed` | 10 | A motor turns this many degrees in a second. |
| `--sensor-delay` | 80 | A marble's position arrives this many milliseconds late. |
| `--draw` | | Draw the maze after each tilt. |
| `--loop` | | Also find a lap that can be repeated after the solution. |
| `--pause` | 2000 | Each of a lap's two pauses is this many milliseconds, from 500 to 60000. It needs `--loop`. |
| `--step` | 1 | Round each command's length up to a multiple of this many milliseconds, from 1 to 1000. |
| `--max-memory` | 4000 | Give up before the whole program could take more than this many millions of bytes, which is at least 100. A run that gives up has usually taken two to four fifths of it. |
| `--max-arrangements` | none | Give up once any one search has visited more arrangements than this. It makes a large search much slower. |

### Repeating the demonstration
With `--loop`, the solution is followed by a *lap*, whose commands can be given again and again.
Try `tmp/tilt --loop mazes/two.txt`.

A solution's *points* are its start, and where each tilt but the last leaves the marbles. A lap goes
from the goals to the earliest point that tilts can reach, in the fewest tilts, and then makes the
solution's remaining tilts. After each half, it levels the board until nothing moves, and pauses.
Its times count from its own beginning, and its gaps and escapes are those of its first run.

Marbles seldom rest in quite the same spot twice, so the lap is run up to 100 times on the board
that the solution left. It *goes wrong* if it loses a marble, if a tilt ends with one outside its
planned cell, or if it doesn't end with them all at rest in their goals. The last line gives the
result, which also sets the exit code.

| It begins | Meaning | Exit code |
|-|-|-|
| `The lap can be repeated forever` | A run left the board exactly as it had been before. | 0 |
| `The lap ran 100 times` | No run went wrong, but the board never repeated, so a later one may. | 0 |
| `No loop` | No point can be reached, or the maze starts solved. | 1 |
| `Not looped: lap 12 went wrong` | That run went wrong, and no other way back is tried. A tilt that can't be made counts as lap 1. | 3 |
| `Not looped: the search reached` | A limit stopped the search for a way back. | 3 |

### Times for a coarse timer
`--step` lengthens each command to the next whole number of steps. With `--step 100`, commands of
1.224 s and 1.200 s last 1.300 s and 1.200 s. A lap's pause and its leveling count as one command.

Marbles that touch keep jostling while a tilt is held, so longer commands can end differently. The
rounded commands are run again, and the cells, gaps, escapes and a lap's result come from that run.
If it loses a marble, or doesn't end with them all at rest in their goals, you get the reason and no
solution. That happens to about one maze in 70 with `--step 100`, and another `--step` or `--tilt`
may work. If the maze is still solved, but a tilt leaves a marble in another cell than it does
without `--step`, a warning names the first such tilt and its first such marble.

## What's proved
These statements are proved for every run that doesn't panic, which means to stop at a failed
internal check. They're about the answer before it's turned into text.

- **The board.** It starts level, with each marble motionless in the middle of its cell. Every
  marble feels the same angle on every tick, and a motor never turns faster than its speed. A marble
  is lost just when its center is inside a hole's rim. No marble overlaps or passes through a wall,
  though for one that leaves its cell or meets a corner, that's a check on every tick. The fast code
  that moves all the marbles gives just what a plain version does, unless that one would panic.
- **The sensors.** A reading arrives exactly the sensors' delay late, and is right to within 0.05
  mm. The controller sees where a tilt ends by such a reading. The simulation does look at the board
  itself, to throw out a move that loses a marble or wouldn't survive leveling.
- **A solution.** On a new board of your maze, at your motor speed, its commands lose no marble, and
  end with the board level and each marble motionless in its goal. Every solution is checked by
  running it, and the proof is that the check can't be skipped or miss a tick.
- **A lap.** It begins on the board that the printed solution left, and none of its first 100 runs
  goes wrong. If it's said to last forever, no run ever does. This too is checked by running it.
- **Steps.** Every command lasts a whole number of steps, and the two statements above hold for the
  rounded commands. Rounding a solution changes no angle, cuts no command short and adds less than a
  step to each. It's marked for the warning just if a tilt in its table ends in other cells than
  before. If the solver finds no solution before rounding, the answer is the same with any step.
- **Hopeless goals.** A maze is refused without a search just when its goals are hopeless, and no
  sequence of tilts solves such a maze.
- **The compact search,** which is always the one that's used for one or two marbles, or with
  `--max-arrangements`. In those cases "Unsolvable" and "No loop" are right. Unless a limit stops
  it, it finds a shortest way that avoids any moves that failed on the board, and a shortest way
  back to the earliest point. If it has to search again for part of a way, that way's length is
  checked. The proofs assume that its table of what each tilt does follows the maze, and those for a
  way back leave out ways of about 2^48 tilts or more.
- **Either search.** Neither a move that failed on the board nor a report of running out of memory
  leads to "Unsolvable". The sets of visited arrangements and shapes never forget, repeat or invent
  an entry. By its own count, each of the compact search's 64 sets takes at most 10 bytes an
  arrangement, plus 48. When shapes find no way, they report at most 8 bytes for each arrangement
  that they counted and 4 MB more, which is checked on every such answer.

## What's only tested
- **The search by shapes gives most answers for three or more marbles, and those are only tested.**
  That covers its "Unsolvable", its "No loop", its fewest tilts, its turns with the compact search,
  and that it always reports running out of memory. It's compared with a plain search on small
  mazes, and with the proved one on about 1,500 larger cases.
- No proof says that the printed tilts are the ones that a search found, or that the cells which a
  lap is checked against are its plan's. So a printed solution or lap is proved to work, but only
  tested to take the fewest tilts, or to go back to the earliest point.
- Tests compare each search's tilts with moving the marbles a cell at a time, and check that its
  count of arrangements is exact. They also check that a whole search keeps at most 8 bytes for each
  arrangement that can be reached, and 4 MB more.
- The memory limit is tested by measuring the program's peak on about 90 mazes, on Linux with four
  cores. The time to fly and report a plan is measured on plans of up to 80,000 tilts.
- Tests check that the forces are those of a rolling ball, that marbles don't sink into each other,
  and that the simulation doesn't panic. They check that the sensors' delay is the one that you
  asked for, that old readings don't fool the controller, and that a plan can be flown.
- Tests check that `--loop` doesn't change the solution, that a lap is flown, paused and rounded as
  it should be, and that "forever" is printed whenever the board repeats. They check that `--step 1`
  changes nothing, and that rounding refuses a solution only if it fails or memory runs out.
- Reading the maze and the options, measuring the escapes, the cells in the tables, the marbles and
  tilts that a message names, the printed words and times, and the exit code are only tested.

## For a programmer
NOTES.md has the rules that must always hold, and the details that this page leaves out. Each module
in src/ begins by saying what it does, and the longer proofs are in src/proofs.

| Job | Where to start | What it uses |
|-|-|-|
| Read the input and print the answer | main | maze, answer, report |
| Try plans until one works on the board | solver | stops, planner, flight |
| Choose a search | planner | search, shape_search |
| Visit each arrangement, in the compact search | search | grid, key_set, run |
| Search by shapes, which say only which lanes hold marbles | shape_search | shapes, shape_graph, numbering, meeting, census, order_sets, group, order |
| Turn a plan into motor commands | flight | pilot, sensors, replay |
| Simulate the board, in nanometers and ticks of 1 ms | board | marbles, geometry, forces, motors, vector, whole |
| Round the commands for `--step` | rounding | timer |
| Find and check a lap | looper | way_back, lap |
| Stay within `--max-memory` | memory | |

A module's tests are beside it, and src/end_to_end has most of those that run the whole tool. The
scripts in test/ try the built program on large mazes. A change has to pass both of these:

    stet prove --thorough
    stet test --thorough --scripts

The scripts in slow/ take too long for that. Run each in an empty folder, with the built program's
path in `PROGRAM`.
