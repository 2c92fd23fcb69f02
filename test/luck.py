#!/usr/bin/env python3
# Runs the built program, $PROGRAM, on small crowded mazes, with and without --step. A solution has
# a warning just if its two tables differ, and the warning names the first difference.
import os, random, subprocess
from peaks import STEPS, check, tally, tilted, write

TILTS = {"north", "east", "south", "west"}


def solution(options):
    result = subprocess.run([os.environ["PROGRAM"], *options, "maze"], capture_output=True)
    return result.stdout.decode().splitlines() if result.returncode == 0 else None


# Lists each tilt's number, each marble and its entry. The first entry that differs between two
# tables is the first cell that does, though "parked" names none.
def entries(lines):
    tilts = [words for words in map(str.split, lines) if TILTS & set(words[1:2])]
    return [
        (tilt, marble, entry)
        for tilt, words in enumerate(tilts, 1)
        for marble, entry in zip("abcdefgh", words[5:])
    ]


for seed in range(1500):
    rng = random.Random(seed)
    side, step = rng.randint(4, 5), rng.choice([10, 100, 1000])
    cells = [(row, column) for row in range(side) for column in range(side)]
    rng.shuffle(cells)
    rows = [["#" if (row, at) in cells[:side] else "." for at in range(side)] for row in range(side)]
    starts = goals = cells[side : side + rng.randint(4, 8)]
    for _ in range(40):
        goals = tilted(rows, goals, rng.choice(STEPS))
    write("maze", rows, starts, goals)
    usual, rounded = solution(["--tilt", "12"]), solution(["--tilt", "12", "--step", str(step)])
    if not rounded:
        continue

    strays = [one for one, other in zip(entries(usual), entries(rounded)) if one != other]
    expected = [
        f"Warning: with steps of {step} ms, tilt {tilt} leaves marble {marble} off its plan, so "
        "this solution may depend on luck."
        for tilt, marble, _ in strays[:1]
    ]
    check(rounded[1 : rounded.index("")] == expected, f"seed {seed} should have {expected}")
    check(usual[1] == "", f"seed {seed} has a warning without --step")
    tally["lucky" if strays else "as planned"] += 1

check(tally["lucky"] >= 10 and tally["as planned"] >= 1000, f"too few cases were checked: {tally}")
