#!/bin/sh
# Runs the built program, $PROGRAM, on a large search and on the largest board.
set -eu
mazes=$(dirname "$0")/../mazes

# A plain search in another language gave the same count. Each arrangement gets under 6 bytes.
# With a limit, each is visited. Without one, they're counted by their shapes.
for limit in --max-arrangements=20000000 ""; do
  code=0
  "$PROGRAM" $limit "$mazes/unsolvable.txt" > out || code=$?
  [ "$code" = 1 ]
  bytes=$(sed -n 's/^The search kept 10,908,168 arrangements in \(.*\) bytes\.$/\1/p' out | tr -d ,)
  [ "$bytes" -lt $((6 * 10908168)) ]
done

[ "$bytes" -lt 1000000 ]

# The compact search gave this count too, but took half a minute and nearly 4 bytes for each.
code=0
"$PROGRAM" "$mazes/late-trades.txt" > out || code=$?
[ "$code" = 1 ]
bytes=$(sed -n 's/^The search kept 222,561,381 arrangements in \(.*\) bytes\.$/\1/p' out | tr -d ,)
[ "$bytes" -lt $((2 * 222561381)) ] || { cat out; exit 1; }

# Each of this maze's shapes stands for few arrangements, so shapes wouldn't be compact.
code=0
"$PROGRAM" "$mazes/few-trades.txt" > out || code=$?
[ "$code" = 1 ]
bytes=$(sed -n 's/^The search kept 586,140 arrangements in \(.*\) bytes\.$/\1/p' out | tr -d ,)
[ "$bytes" -lt $((8 * 586140)) ] || { cat out; exit 1; }
diff - out <<END
Unsolvable: no sequence of tilts puts every marble in its goal.

The search kept 586,140 arrangements in 2,620,323 bytes.
END

# This search is very deep, but the least memory is enough for it.
code=0
"$PROGRAM" --max-memory 100 "$mazes/swapped-gears.txt" > out || code=$?
[ "$code" = 1 ] || { echo "swapped-gears.txt: exited with $code"; exit 1; }
diff - out <<END
Unsolvable: no sequence of tilts puts every marble in its goal.

The search kept 87,516 arrangements in 2,293,622 bytes.
END

# Four marbles cross an open board of 255 by 255 cells, at the gentlest tilt and the steepest.
awk 'BEGIN {
  for (row = 1; row <= 255; row++) {
    for (column = 1; column <= 255; column++) {
      word = "."
      if (row == 1 && column <= 4) word = substr("abcd", column, 1)
      if (row == 255 && column >= 252) word = substr("ABCD", column - 251, 1)
      if (row == 2 && column == 128) word = "O"
      printf "%s ", word
    }
    print ""
  }
}' > wide

for tilt in 3 15; do
  "$PROGRAM" --tilt "$tilt" --motor-speed 1 --sensor-delay 10000 wide > out
  grep -q '^Solved in 2 tilts' out
done

# This search can't finish in any memory that a test should take.
code=0
timeout 20 "$PROGRAM" --max-memory 100 "$mazes/big.txt" > out || code=$?
[ "$code" = 3 ] || { echo "big.txt: exited with $code"; exit 1; }
diff - out <<END
Not solved: the search reached its memory limit of 100 MB, so there may still be a solution.
END
