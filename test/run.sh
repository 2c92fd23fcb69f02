#!/bin/sh
# Runs the built program, $PROGRAM, on the sample mazes.
set -eu
mazes=$(dirname "$0")/../mazes

"$PROGRAM" "$mazes/two.txt" > out
diff "$mazes/two.replay" out

"$PROGRAM" < "$mazes/five.txt" > out
grep -q '^Solved in 20 tilts' out

# A search of this maze would take gigabytes.
code=0
timeout 5 "$PROGRAM" "$mazes/loose.txt" > out || code=$?
[ "$code" = 1 ] || { echo "loose.txt: exited with $code"; exit 1; }
diff - out <<END
Unsolvable: no tilt can leave every marble in its goal.
  north: nothing stops marble b at row 34, column 29
  east: nothing stops marble a at row 34, column 31
  south: nothing stops marble a at row 34, column 31
  west: nothing stops marble a at row 34, column 31
END
