#!/bin/sh
# Runs the built program, $PROGRAM, on the sample mazes.
set -eu
mazes=$(dirname "$0")/../mazes

"$PROGRAM" "$mazes/two.txt" > out
diff "$mazes/two.replay" out

"$PROGRAM" < "$mazes/five.txt" > out
grep -q '^Solved in 20 tilts' out
