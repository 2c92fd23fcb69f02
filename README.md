# Two Marbles, One Tilt

`tilt` finds the fewest tilts that roll every marble of a wooden maze to its own goal. It tries each
one on a simulated board, with slow motors and late sensors, and prints the motor commands and the
narrowest escapes.

    stet build -o tmp/tilt
    tmp/tilt mazes/two.txt

```text
Solved in 8 tilts and 12.267 s, with motors that turn 10°/s and sensors 80 ms late.

b  .  B  #  .
.  .  #  .  O
O  .  .  .  .
O  .  .  #  .
#  A  .  a  .

time (s)   tilt  east (°)  south (°)  gap (mm)       a       b
   0.000   west        -8          0     17.93     5,2  parked
   1.224  north         0         -8      9.11     1,2  parked
   2.779   east         8          0         -     1,3     1,2
   3.956  south         0          8      9.71  parked     5,2
   5.491   west        -8          0     17.80     1,1  parked
   6.786  north         0         -8      9.11  parked     1,2
   8.341   east         8          0         -     1,2     1,3
   9.518  south         0          8      9.71     5,2  parked
  11.053  level         0          0     18.15

Narrowest escapes, from a marble's center to a hole's rim:
   9.11 mm  marble b at 7.480 s, by the hole at row 4, column 1
   9.11 mm  marble a at 1.918 s, by the hole at row 4, column 1
   9.81 mm  marble a at 2.050 s, by the hole at row 3, column 1
   9.81 mm  marble b at 7.612 s, by the hole at row 3, column 1

The search kept 11 arrangements in 774 bytes.
```

Each row is a motor command: when it's given, and how steeply the board should slope down to the
east and to the south. Then come the nearest that any marble got to a hole while it held, and the
row and column where each marble stopped.

## Drawing a maze
Put spaces between the cells. North is up, the board has a frame around it, and `//` starts a
comment. With no file, the maze is read from standard input.

| Cell | Meaning |
|-|-|
| `.`, `#`, `O` | floor, a wall, a hole |
| `a` to `h` | a marble |
| `A` to `H` | that marble's goal |
| `aB` | a marble that starts on a goal |

A side can be 255 cells long. An arrangement has to fit in 64 bits, so five marbles can have 4,096
cells of floor, six 1,024, seven 512 and eight 256.

## Options
    tmp/tilt --tilt 15 --motor-speed 20 --sensor-delay 250 --draw mazes/five.txt

| Option | Default | Meaning |
|-|-|-|
| `--tilt` | 8 | the angle of a full tilt, from 1 to 15 degrees. Marbles need 3 to leave their dimples |
| `--motor-speed` | 10 | how many degrees a motor turns in a second |
| `--sensor-delay` | 80 | how many milliseconds late a position arrives |
| `--max-arrangements` | none | give up once the search has visited more than this. It makes a large search much slower |
| `--draw` | | draw the maze after each tilt |

It exits with 0 for a solution, 1 if there is none, 2 for bad input, 3 if it gave up or no plan
worked on the simulated board, and 4 if output was lost.

## How it works
1. **Search.** A tilt north, east, south or west rolls every marble until a wall or another marble
   stops it. There are two searches, and both find the fewest tilts.
   - **By shapes** (shape_search in src/). Where a tilt leaves the marbles depends only on which
     lanes hold them, which is their *shape*, and millions of arrangements share a few thousand
     shapes. A breadth-first search finds those (shapes, shape_graph and numbering). Then searches
     from the start and from the goal, with the marbles told apart, meet within them (meeting). If
     there's no way, the arrangements that can be reached are counted exactly, from the orders that
     the marbles can have in each shape (census, order_sets and group).
   - **One arrangement at a time** (search, grid, key_set and run). It packs each into one word, and
     stores the gaps between sorted words, in about 5 bytes each. It's used with
     `--max-arrangements`, after a move has failed on the board, for one or two marbles, and for a
     large maze whose marbles aren't seen to trade places. On four cores it visits about ten million
     arrangements a second.
2. **Simulation** (geometry, forces, motors and board). It uses whole nanometers and ticks of 1 ms.
   Cells and holes are 20 mm wide, marbles are 19 mm, and each cell has a shallow dimple. The
   marbles are moved side by side in a vector (marbles), with the same whole numbers as a result.
3. **Control** (sensors, pilot, flight and solver). The controller holds each tilt until the sensors
   show that the marbles have stopped. If swinging straight to the next tilt goes wrong, it levels
   the board first, and then tries a gentler slope. If that fails too, it searches without that
   move.
4. **Replay** (replay and report). A fresh board is run on the motor commands alone.

The twelve mazes in mazes/drafts have 6 to 8 marbles, on boards of 16 by 16 and 24 by 24. On four
cores they take 2 to 45 ms each, under 0.2 s in all, and at most 30 MB. A search that visits each
arrangement meets 3 to 171 million in each, and takes 70 s in all and 1.5 GB.

## What's proved
These hold for every run that doesn't panic.
- A solution's commands, run on the simulated board from the start, end with the board level and
  each marble still in its goal, and the board reports no fall on any tick. This is checked on every
  solution by running it, and the proof is that the check can't be skipped or miss a tick. That the
  board reports every marble that's over a hole is only tested.
- A motor turns toward its target, and never faster than its speed.
- No sensor reading arrives until the delay has passed since its timestamp. That it shows the
  marbles as they were at that time is only tested.

These are proved of the plain version of a tick, which moves one marble at a time. The program runs
the vector version, and that the two agree is only tested.
- Every marble's move is worked out from the same board angle.
- After a tick, no marble overlaps a wall, and there's no wall between where its center was and
  where it is. The plain version checks this, and would panic if a bounce didn't clear the wall or a
  step were too long. What's proved is that those checks are enough.

## What's only tested
- That both searches find a shortest solution whenever there is one, that an unsolvable maze's count
  is exact, and that the visited set is exact and compact. All are compared with plain versions.
- That the vector version of a tick gives just what the plain one does, keeps marbles out of the
  walls, and sees every fall.
- That the forces are those of a rolling ball, and that marbles don't sink into each other.
- That a plan can be flown, that flying it on three cores gives the commands that one would, and
  that the controller isn't fooled by old readings.
- Reading the maze, measuring the escapes, and printing the commands.
