#!/bin/sh
# Runs the built program, $PROGRAM, with --step on the drafts and on a large unsolvable maze.
set -eu
mazes=$(dirname "$0")/../mazes

# Prints each command's angles, and its milliseconds rounded up to a multiple of $1.
commands() {
  awk -v step="$1" '
    function ms(seconds) { sub(/\./, "", seconds); return seconds + 0 }
    function finish(now) {
      if (angles != "") print angles, int((now - began + step - 1) / step) * step
      angles = ""
    }
    /^Solved in/ { total = ms($6) }
    /^A lap takes/ { total = ms($4) }
    $1 ~ /^[0-9]+\.[0-9][0-9][0-9]$/ { finish(ms($1)); angles = $2 " " $3 " " $4; began = ms($1) }
    /^$/ { finish(total) }
  ' out
}

for draft in "$mazes"/drafts/16-*-in-*.txt; do
  for step in 100 1000; do
    "$PROGRAM" --loop "$draft" > out
    commands "$step" > expected
    "$PROGRAM" --loop --step "$step" "$draft" > out
    [ "$(wc -l < expected)" -gt 50 ] || { echo "$draft: too few commands were read"; exit 1; }
    commands 1 | diff expected -
  done
done

code=0
"$PROGRAM" --step 100 "$mazes/unsolvable.txt" > out || code=$?
[ "$code" = 1 ] || { echo "unsolvable.txt: exited with $code"; exit 1; }
diff - out <<END
Unsolvable: no sequence of tilts puts every marble in its goal.

The search kept 10,908,168 arrangements in 642,064 bytes.
END
