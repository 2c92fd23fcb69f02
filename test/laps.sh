#!/bin/sh
# Runs the built program, $PROGRAM, with --loop on the drafts that have solutions. For the first two,
# the search that visits every arrangement gave the same point, and as many tilts back to it.
set -eu
drafts=$(dirname "$0")/../mazes/drafts

while read -r name back point; do
  "$PROGRAM" "$drafts/$name.txt" > solution
  timeout 60 "$PROGRAM" --loop "$drafts/$name.txt" > out || { echo "$name: exited with $?"; exit 1; }
  head -n "$(wc -l < solution)" out | diff solution -
  grep -q "^A lap takes .* s: $back tilts back, and then the solution from tilt $point\.$" out \
    && [ "$(tail -n 1 out)" = "The lap can be repeated forever." ] \
    || { echo "$name:"; cat out; exit 1; }
done <<END
16-6-in-42 33 8
16-7-in-27 32 6
16-8-in-32 38 12
16-8-in-47 57 33
24-6-in-27 42 4
24-6-in-30 25 4
24-6-in-43 37 36
END
