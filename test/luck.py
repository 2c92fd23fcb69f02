#!/usr/bin/env python3
# Runs the built program, $PROGRAM, on small crowded mazes, with and without --step. A solution has
# a warning just if the drawings of its tilts differ, and the warning names the first difference.
import os, random, subprocess
from checks import check, tally
from drawing import all_cells, walk, with_floor, write

# Only about one maze in 400 works by luck, so these were picked from 12,000.
LUCKY = [765, 1240, 1544, 1825, 2478, 3129, 3834, 4194, 4375, 4555, 4801, 5148, 6305, 6832, 7331]


# Returns the report's sections, or none if it has no solution.
def solution(options):
    command = [os.environ["PROGRAM"], "--tilt", "12", "--draw", *options, "maze"]
    result = subprocess.run(command, capture_output=True)
    return result.stdout.decode().split("\n\n") if result.returncode == 0 else None


# Lists each tilt's number, with each marble and where it's drawn.
def places(sections):
    drawings = [text.partition("\n")[2].split() for text in sections if text.startswith("After")]
    return [
        (tilt, marble, [marble in word for word in words])
        for tilt, words in enumerate(drawings, 1)
        for marble in "abcdefgh"
    ]


for seed in [*range(500), *LUCKY]:
    rng = random.Random(seed)
    side, step = rng.randint(4, 5), rng.choice([10, 100, 1000])
    cells = all_cells(side)
    rng.shuffle(cells)
    floor = cells[side:]
    rows, starts = with_floor(side, floor), floor[: rng.randint(4, 8)]
    write("maze", rows, starts, walk(rng, rows, starts, 40))
    usual, rounded = solution([]), solution(["--step", str(step)])
    if not rounded:
        continue

    strays = [one for one, other in zip(places(usual), places(rounded)) if one != other]
    expected = [
        f"Warning: with steps of {step} ms, tilt {tilt} leaves marble {marble} off its plan, so "
        "this solution may depend on luck."
        for tilt, marble, _ in strays[:1]
    ]
    check(rounded[0].splitlines()[1:] == expected, f"seed {seed} should have {expected}")
    check("Warning" not in usual[0], f"seed {seed} has a warning without --step")
    tally["lucky" if strays else "as planned"] += 1

check(tally["lucky"] >= 10 and tally["as planned"] >= 400, f"too few cases were checked: {tally}")
