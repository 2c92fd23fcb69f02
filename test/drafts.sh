#!/bin/sh
# Runs the built program, $PROGRAM, on a batch of large drafts. Each checksum is of what was printed
# by a search that visited every arrangement, and a simulation that moved one marble at a time.
set -eu
drafts=$(dirname "$0")/../mazes/drafts

# A search's size in bytes is its own affair, and so is its count if it stopped at a solution.
while read -r expected name; do
  code=0
  "$PROGRAM" "$drafts/$name.txt" > out || code=$?
  case $name in
    *unsolvable*) [ "$code" = 1 ] && sed '$s/ in .* bytes\.$//' out > answer ;;
    *) [ "$code" = 0 ] && sed '$d' out > answer ;;
  esac || { echo "$name: exited with $code"; exit 1; }
  [ "$(cksum < answer | cut -d ' ' -f 1)" = "$expected" ] || { echo "$name:"; cat out; exit 1; }
done <<END
4136626202 16-6-in-42
88163667 16-6-unsolvable-17m
2629333956 16-7-in-27
830554770 16-7-unsolvable-101m
2161966120 16-7-unsolvable-13m
3650366256 16-8-in-32
285109707 16-8-in-47
4186842744 16-8-unsolvable-68m
22984156 24-6-in-27
4027085348 24-6-in-30
2808199377 24-6-in-43
2963858210 24-6-unsolvable-3m
END

# A tilt that's too weak to move a marble is found out in well under a second.
code=0
timeout 10 "$PROGRAM" --tilt 2 "$drafts/16-8-in-47.txt" > out || code=$?
[ "$code" = 3 ] || { echo "--tilt 2: exited with $code"; exit 1; }
grep -q '^Not solved: the grid has a solution' out
