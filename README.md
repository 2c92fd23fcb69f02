# Two Marbles, One Tilt

`tilt` finds the fewest tilts that roll every marble of a wooden maze to its own goal. It tries each
one on a simulated board, with slow motors and late sensors, and prints the motor commands and the
narrowest escapes.

    stet build -o tmp/tilt
    tmp/tilt mazes/two.txt

```text
Solved in 8 tilts and 12.267 s, with motors that turn 10°/s and sensors 80 ms late.

b  .  B  #  .
.  .  #  .  O
O  .  .  .  .
O  .  .  #  .
#  A  .  a  .

time (s)   tilt  east (°)  south (°)  gap (mm)       a       b
   0.000   west        -8          0     17.93     5,2  parked
   1.224  north         0         -8      9.11     1,2  parked
   2.779   east         8          0         -     1,3     1,2
   3.956  south         0          8      9.71  parked     5,2
   5.491   west        -8          0     17.80     1,1  parked
   6.786  north         0         -8      9.11  parked     1,2
   8.341   east         8          0         -     1,2     1,3
   9.518  south         0          8      9.71     5,2  parked
  11.053  level         0          0     18.15

Narrowest escapes, from a marble's center to a hole's rim:
   9.11 mm  marble b at 7.480 s, by the hole at row 4, column 1
   9.11 mm  marble a at 1.918 s, by the hole at row 4, column 1
   9.81 mm  marble a at 2.050 s, by the hole at row 3, column 1
   9.81 mm  marble b at 7.612 s, by the hole at row 3, column 1

The search kept 11 arrangements in 774 bytes.
```

Each row is a motor command: when it's given, and how steeply the board should slope down to the
east and to the south. Then come the nearest that any marble got to a hole while it held, and the
row and column where each marble stopped.

## Drawing a maze
Put spaces between the cells. North is up, the board has a frame around it, and `//` starts a
comment. With no file, the maze is read from standard input.

| Cell | Meaning |
|-|-|
| `.`, `#`, `O` | floor, a wall, a hole |
| `a` to `h` | a marble |
| `A` to `H` | that marble's goal |
| `aB` | a marble that starts on a goal |

A side can be 255 cells long. An arrangement has to fit in 64 bits, so five marbles can have 4,096
cells of floor, six 1,024, seven 512 and eight 256.

## Options
    tmp/tilt --tilt 15 --motor-speed 20 --sensor-delay 250 --draw mazes/five.txt

| Option | Default | Meaning |
|-|-|-|
| `--tilt` | 8 | the angle of a full tilt, from 1 to 15 degrees. Marbles need 3 to leave their dimples |
| `--motor-speed` | 10 | how many degrees a motor turns in a second |
| `--sensor-delay` | 80 | how many milliseconds late a position arrives |
| `--max-arrangements` | none | give up once the search has visited more than this |
| `--draw` | | draw the maze after each tilt |

It exits with 0 for a solution, 1 if there is none, 2 for bad input, 3 if it gave up or no plan
worked on the simulated board, and 4 if output was lost.

## How it works
1. **Search** (grid, run, key_set and search in src/). A tilt north, east, south or west rolls every
   marble until a wall or another marble stops it. A breadth-first search packs each arrangement
   into one word, and stores the gaps between sorted words. On four cores, mazes/unsolvable.txt's
   11 million arrangements take 1.5 s and 5 bytes each. With eight marbles, 300 million took 27 s
   and 2.7 GB in all.
2. **Simulation** (geometry, forces, motors and board). It uses whole nanometers and ticks of 1 ms.
   Cells and holes are 20 mm wide, marbles are 19 mm, and each cell has a shallow dimple.
3. **Control** (sensors, pilot and solver). The controller holds each tilt until the sensors show
   that the marbles have stopped. If swinging straight to the next tilt goes wrong, it levels the
   board first, and then tries a gentler slope. If that fails too, it searches without that move.
4. **Replay** (replay and report). A fresh board is run on the motor commands alone.

## What's proved
These hold for every run that doesn't panic.
- On each tick, every marble's move is worked out from the same board angle.
- After each tick, no marble overlaps a wall, and there's no wall between where its center was and
  where it is. The simulation checks this on every tick, and would panic if a bounce didn't clear
  the wall or a step were too long. What's proved is that those checks are enough.
- A solution's commands, run from the start, never put a marble over a hole, and end with the board
  level and each marble still in its goal. This is checked on every solution by running it, and the
  proof is that the check can't be skipped or miss a tick.
- A motor turns toward its target, and never faster than its speed.
- No sensor reading arrives until the delay has passed since its timestamp. That it shows the marbles
  as they were at that time is only tested.

## What's only tested
- That the search finds a shortest solution whenever there is one, and that the visited set is exact
  and compact. Both are compared with plain versions.
- That the forces are those of a rolling ball, and that marbles don't sink into each other.
- That a plan can be flown, and that the controller isn't fooled by old readings.
- Reading the maze, measuring the escapes, and printing the commands.
