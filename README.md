# Two Marbles, One Tilt

`tilt` finds the fewest tilts that roll every marble of a wooden maze to its own goal. It tries each
one on a simulated board, with slow motors and late sensors, and prints the motor commands and the
narrowest escapes.

    stet build -o tmp/tilt
    tmp/tilt mazes/two.txt

```text
Solved in 8 tilts and 12.267 s, with motors that turn 10°/s and sensors 80 ms late.

b  .  B  #  .
.  .  #  .  O
O  .  .  .  .
O  .  .  #  .
#  A  .  a  .

time (s)   tilt  east (°)  south (°)  gap (mm)       a       b
   0.000   west        -8          0     17.93     5,2  parked
   1.224  north         0         -8      9.11     1,2  parked
   2.779   east         8          0         -     1,3     1,2
   3.956  south         0          8      9.71  parked     5,2
   5.491   west        -8          0     17.80     1,1  parked
   6.786  north         0         -8      9.11  parked     1,2
   8.341   east         8          0         -     1,2     1,3
   9.518  south         0          8      9.71     5,2  parked
  11.053  level         0          0     18.15

Narrowest escapes, from a marble's center to a hole's rim:
   9.11 mm  marble b at 7.480 s, by the hole at row 4, column 1
   9.11 mm  marble a at 1.918 s, by the hole at row 4, column 1
   9.81 mm  marble a at 2.050 s, by the hole at row 3, column 1
   9.81 mm  marble b at 7.612 s, by the hole at row 3, column 1

The search kept 11 arrangements in 774 bytes.
```

Each row is a motor command: when it's given, and how steeply the board should slope down to the
east and to the south. Then come the nearest that any marble got to a hole while it held, and the
row and column where each marble stopped.

## Drawing a maze
Put spaces between the cells. North is up, the board has a frame around it, and `//` starts a
comment. With no file, the maze is read from standard input.

| Cell | Meaning |
|-|-|
| `.`, `#`, `O` | floor, a wall, a hole |
| `a` to `h` | a marble |
| `A` to `H` | that marble's goal |
| `aB` | a marble that starts on a goal |

A goal is *stopped* for a tilt if the next cell that way is a wall, the frame or another goal. A hole
stops nothing. If none of the four tilts has every goal stopped, and the maze doesn't start solved,
its goals are hopeless. It's refused at once, with the first marble that each tilt wouldn't stop:

```text
Unsolvable: no tilt can leave every marble in its goal.
  north: nothing stops marble b at row 34, column 29
  east: nothing stops marble a at row 34, column 31
  south: nothing stops marble a at row 34, column 31
  west: nothing stops marble a at row 34, column 31
```

A side can be 255 cells long. An arrangement has to fit in 64 bits, so five marbles can have 4,096
cells of floor, six 1,024, seven 512 and eight 256. A maze with several marbles may take minutes, or
run into `--max-memory`, from about 20 by 20. Of 42 drawn boards of that size with eight marbles, six
gave up at the default limit.

## Options
    tmp/tilt --tilt 15 --motor-speed 20 --sensor-delay 250 --draw mazes/five.txt

| Option | Default | Meaning |
|-|-|-|
| `--tilt` | 8 | the angle of a full tilt, from 1 to 15 degrees. Marbles need 3 to leave their dimples |
| `--motor-speed` | 10 | how many degrees a motor turns in a second |
| `--sensor-delay` | 80 | how many milliseconds late a position arrives |
| `--max-arrangements` | none | give up once the search has visited more than this. It makes a large search much slower |
| `--max-memory` | 4000 | give up rather than let the whole program take more than this many millions of bytes, which is at least 100 |
| `--step` | 1 | round each command's length up to a multiple of this many milliseconds, from 1 to 1000 |
| `--draw` | | draw the maze after each tilt |
| `--loop` | | also find a lap that can be repeated after the solution |
| `--pause` | 2000 | how many milliseconds each of a lap's two pauses is, from 500 to 60000. It needs `--loop` |

It exits with 0 for a solution, 1 if there is none, 2 for bad input, 3 if it gave up, no plan
worked on the simulated board or rounding spoiled the solution, and 4 if output was lost. With
`--loop`, a solved maze's 0, 1 or 3 says the same of its lap.

A run gives up as soon as its next step might not fit in `--max-memory`, which is usually at two
to four fifths of the limit. That's worked out from the sizes of its own lists, and of those that
earlier searches freed (memory in src/), so it's the same on every machine. It uses at most one core
for each 25 MB of the limit. With both limits, the message names the first that's reached.

## Repeating the demonstration
With `--loop`, the solution is followed by a *lap*, whose commands can be given again and again.
`tmp/tilt --loop mazes/two.txt` adds:

```text
A lap takes 17.436 s: 1 tilt back, and then the solution from tilt 2.

time (s)   tilt  east (°)  south (°)  gap (mm)       a       b
   0.000   west        -8          0     17.93  parked     1,1
   1.224  level         0          0     17.93
   4.438  north         0         -8      9.99     1,2  parked
   …
  14.222  level         0          0     18.15

Narrowest escapes, from a marble's center to a hole's rim:
   9.11 mm  marble b at 10.649 s, by the hole at row 4, column 1
   …

The lap can be repeated forever.
```

A solution's *points* are its start, and where each tilt but the last leaves the marbles. A lap goes
from the goals to the earliest point that tilts can reach, in the fewest tilts, and then makes the
solution's remaining tilts. After each half, it levels the board until nothing moves, and pauses.
Its times count from its own beginning, and its gaps and escapes are the first lap's.

Marbles seldom rest in quite the same spot twice, so the lap is run up to 100 times on the board that
the solution left. It *goes wrong* if it loses a marble, if a tilt ends with one outside its planned
cell, or unless it ends with them all at rest in their goals. The last line is one of these:

| It begins | Meaning | Exit |
|-|-|-|
| `The lap can be repeated forever` | a lap left the board exactly as it had been before | 0 |
| `The lap ran 100 times` | none went wrong, but the board never repeated | 0 |
| `No loop` | no point can be reached, or the maze starts solved | 1 |
| `Not looped: lap 12 went wrong` | no other way back is tried. A tilt that fails in every style counts as lap 1 | 3 |
| `Not looped: the search reached` | a limit stopped it, and it won't settle for a later point | 3 |

`--max-arrangements` limits each search separately, and `--max-memory` covers the whole run. Ruling
out a point takes a search of all that the goals lead to, and several may have to be ruled out. The
drafts get their laps in 0.1 to 4 s, but with `--max-arrangements` they can take many minutes.

## Times for a coarse timer
`--step` takes the commands that would be printed without it, and lengthens each to the next whole
number of steps. With `--step 100`, commands of 1.224 s, 1.555 s and 1.200 s last 1.300 s, 1.600 s and
1.200 s. A lap's pause and its leveling are rounded as one command.

Marbles that touch keep jostling while a tilt is held, so longer commands can end differently. The
rounded commands are run again, and the cells, gaps, escapes and a lap's last line all come from
that run. If it loses a marble, or doesn't end with them all at rest in their goals, no solution is
printed, and the exit is 3:

```text
Not solved: with the commands rounded up to steps of 100 ms, marble b fell into the hole at row 1, column 2.
```

In drawn mazes of up to 16 by 16, that happened to about one in 70 with `--step 100`, and one in 25 to
30 with `--step 1000`. Another `--step` or `--tilt` may work.

If the rounded commands do solve the maze, but a tilt ends with a marble in another cell than it does
without `--step`, there's a line under "Solved in". It names the first such tilt, not counting the
levelings, and that tilt's first such marble. The exit code is the same:

```text
Warning: with steps of 100 ms, tilt 5 leaves marble a off its plan, so this solution may depend on luck.
```

## How it works
1. **Search.** A tilt north, east, south or west rolls every marble until a wall or another marble
   stops it. There are two searches, and both find the fewest tilts.
   - **By shapes** (shape_search in src/). Where a tilt leaves the marbles depends only on which
     lanes hold them, which is their *shape*, and millions of arrangements share a few thousand
     shapes. A breadth-first search finds those (shapes, shape_graph and numbering). Then searches
     from the start and from the goal, with the marbles told apart, meet within them (meeting). If
     there's no way, the arrangements that can be reached are counted exactly, from the orders that
     the marbles can have in each shape (census, order_sets and group).
   - **One arrangement at a time** (search, grid, key_set and run). It packs each into one word, and
     stores the gaps between sorted words, in about 3 bytes each. It keeps them again by their
     distance from the start, to trace the path back. Past eight bytes each in all, it forgets the
     nearest of those, and searches again for that part of the path. It's used with
     `--max-arrangements`, after a move has failed on the board, for one or two marbles, and for a
     large maze whose marbles are kept apart. If they only seldom trade places, the two searches
     take turns (solver). On four cores it visits about ten million arrangements a second.
2. **Simulation** (geometry, forces, motors and board). It uses whole nanometers and ticks of 1 ms.
   Cells and holes are 20 mm wide, marbles are 19 mm, and each cell has a shallow dimple. The
   board's figures are plausible, but weren't measured on a real one. The marbles are moved side by
   side in a vector (marbles and whole), with the same whole numbers as a result.
3. **Control** (sensors, pilot, flight and solver). The controller holds each tilt until the sensors
   show that the marbles have stopped. If swinging straight to the next tilt goes wrong, it levels
   the board first, and then tries a gentler slope. If that fails too, it searches without that
   move.
4. **Replay** (replay and report). A fresh board is run on the motor commands alone. If `--step`
   lengthens any, another is run on the rounded ones (timer).
5. **Laps** (looper, way_back and lap). Every point after one that can be reached can be too, so a
   binary search finds the earliest, with one of the searches above for each that it tries. The lap
   is flown like a solution, and then its commands alone are run until the board repeats.

The twelve mazes in mazes/drafts have 6 to 8 marbles, on boards of 16 by 16 and 24 by 24. On four
cores they take 2 to 45 ms each, under 0.2 s in all, and at most 30 MB. A search that visits each
arrangement meets 3 to 171 million in each, and takes 70 s in all and 1.5 GB.

## What's proved
These hold for every run that doesn't panic. The longer proofs are in src/proofs. The rules below
share three gaps, which only tests cover:
- The proofs are about the answer before it's turned into text. They don't cover the printed words
  and times, or the exit code.
- The searches work on a *grid*, a table of what each tilt does. Their proofs assume that it follows
  the maze.
- No proof says that the printed tilts are the ones that a search found. So a printed solution or
  lap is proved to work, but not to take the fewest tilts, or to go back to the earliest point.

**The board**
- On every tick, every marble feels the same board angle. The fast code that moves them all at once
  gives exactly what a plain version does, one marble at a time, unless that version would panic.
- After a tick, no marble overlaps a wall or has passed through one. For a marble that leaves its
  cell or meets a corner, this is checked on every tick, with a panic if it fails.
- The board reports a fall just when some marble's center is inside a hole's rim.
- A new board is level, with each marble motionless in the middle of its starting cell.
- A motor turns toward its target, and never faster than its speed.
- A sensor reading arrives exactly the delay after its timestamp, and shows each marble as it was
  then, to within 0.05 mm. The cells in which the controller sees a tilt end come from such a
  reading. That the delay is the one that was asked for is only tested. The simulation looks at the
  board itself to throw out a move that loses a marble, or that wouldn't survive leveling.

**A solution**
- Its commands lose no marble, and end with the board level and each marble motionless in its goal.
  That's on a new board of your maze, at the motor speed that you asked for. This is checked on
  every solution by running it, and the proof is that the check can't be skipped or miss a tick.

**A lap**
- It begins on the very board that the printed solution left, and none of its first 100 runs goes
  wrong. If it lasts forever, no run ever does, however many there are. This is checked on every lap
  by running it, and the proof is that the check misses no tick, and that a board which repeats
  settles every later run. That the cells it checks are the plan's is only tested.
- With one or two marbles, or with `--max-arrangements`, there's "No loop" only if no tilts lead
  back to a point. The way back that the search finds is a shortest one, and no earlier point can be
  reached. This leaves out ways of about 2^48 tilts or more. If the start is ruled out with no
  search, that rests on the proof for hopeless goals, below.

**Steps** (timer)
- Every command of a solution or a lap lasts a whole number of the steps that were asked for.
- Rounding changes none of a solution's angles. It cuts no command short, and adds less than a step
  to each. For a lap, that's only tested.
- A solution is marked for the warning just if its table has a tilt that ends in other cells than in
  the unrounded one. That those are the board's cells, which tilt and marble are named, and that the
  line is printed, are only tested.
- The rules above for a solution and a lap hold for the rounded commands.
- If the solver finds no solution before rounding, the answer is the same with any step. If it does
  find one, rounding may still turn it into "Not solved".

**Hopeless goals** (stops)
- A maze is refused without a search just when it doesn't start solved, and no tilt has every goal
  stopped. No sequence of tilts, rolling the marbles a cell at a time, solves such a maze. Which
  marbles the message names is only tested.

**The search that visits one arrangement at a time**
- Unless a limit stops it, it finds a way to the goals if there is one, and no way is shorter. Ways
  that use a move which has failed on the board don't count. If it has to search again for part of
  the way, the way's length is checked every time.
- "Unsolvable" is right whenever there are one or two marbles, or `--max-arrangements` is given.
- With either search, a move that failed on the board never leads to "Unsolvable". Nor does a search
  that reports running out of memory. That the search by shapes always reports it is only tested.

**The visited sets**
- Neither the compact set of arrangements nor the table of shapes ever forgets, repeats or invents
  an entry.
- By its own count, the compact set takes at most 10 bytes an arrangement, plus 48, and about 4 if
  the arrangements are much alike. That isn't a limit on a whole search, which has 64 such sets, a
  second copy of many arrangements and some working space.
- When the search by shapes finds that there's no way, it reports at most 8 bytes for each
  arrangement that it counted, and 4 MB more. This is checked on every such answer, and one that
  fails is left to the other search.

## What's only tested
- **The memory limit.** test/memory.py measures the whole program's peak on 70 drawn mazes, and on
  a very deep search, a very long plan, long input and long output. It also checks that three times
  a maze's peak is enough, and that the limit and the number of cores change no answer.
  test/lap_memory.py does the same with `--loop`, on 13 mazes and long output, which it also tries
  with `--step`. The room that's kept for the allocator, and for what it holds on to after a search,
  was measured on Linux, with four cores.
- **The search by shapes,** which gives most answers for three or more marbles: that its
  "Unsolvable" is right, that it finds the fewest tilts, and that its count is exact. Small mazes
  are compared with a plain search. test/searches.stet compares about 1,200 goals, on boards of up
  to 12 by 12 with up to eight marbles, with the proved search. On boards of up to 24 by 24, it
  checks that goals which were reached by random tilts are solved in no more.
- **The way back by shapes,** and so most of the answers of "No loop" for three or more marbles.
  Small mazes are compared with a plain search, and about 300 larger ones with the proved search.
- That `--loop` doesn't change the solution, that a lap is flown like one and pauses as long as it
  should, and that "forever" is printed whenever the board repeats.
- That a lap's rounded commands are those of the lap without `--step`, that a solution is only
  refused if its rounded commands fail or memory runs out, and that `--step 1` changes no answer.
- That one tilt on the grid, or of a shape, gives what moving the marbles a cell at a time does, on
  boards of up to 16 by 16 and a few larger ones.
- **The size of a whole search:** at most 8 bytes for each arrangement that can be reached, with 4 MB
  to spare, apart from the case that's proved above. test/searches.stet tries several hundred drawn
  mazes. test/sizes.py tries very deep ones, very wide ones and ones whose marbles only trade places
  near the start, both solved and unsolvable. No maze is known to break the rule. The size is the one
  that's printed, which leaves out working space: a batch of arrangements, or the searches that try
  to meet before shapes call a maze unsolvable. `--max-memory` does count those.
- That the time to fly and report a plan grows in step with its ticks, up to 80,000 tilts and 31,000
  holes (test/long_runs.py).
- That the compact search's count of arrangements is exact.
- That the two searches give the right answer when they take turns, without far more work than the
  shapes alone would need.
- That the forces are those of a rolling ball, that marbles don't sink into each other, and that the
  simulation's checks never panic.
- That a plan can be flown, with one tilt for each of its moves, that flying it on three cores gives
  the commands that one would, and that the controller isn't fooled by old readings.
- Reading the maze and the options, measuring the escapes, and printing the answer.

The scripts in slow/ have the largest searches and five more laps, which take too long for the gate.
Run each in an empty folder, with the built program's path in `PROGRAM`.
