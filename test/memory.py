#!/usr/bin/env python3
# Runs the built program, $PROGRAM, on drawn mazes, and on inputs that are large in other ways. Its
# peak resident memory, as the system counts it, has to stay within --max-memory.
import os, random
from checks import check, tally
from drawing import MAZES, draw_maze, gears, winding, write
from peaks import COMPACT, MB, check_limits, run


def check_searches():
    for seed in range(70):
        name = f"drawn-{seed}"
        draw_maze(name, random.Random(seed))
        check_limits(name, COMPACT if seed % 35 == 0 else [], tries_one_core=seed % 2 == 0)
    is_varied = min(tally["gave up"], tally["answered"]) >= 10 and tally["needed more"] >= 2
    check(is_varied, f"too few cases were checked: {tally}")

    # Here the two searches take turns, and so do the shapes and their census.
    check(run(MAZES / "late-trades.txt", 200).gave_up, "late-trades.txt fit in 200 MB")


def check_long_plans():
    check(run(MAZES / "gears.txt", 100).gave_up, "a plan of 150,000 tilts fit in 100 MB")

    # With two goals swapped, the search goes on for 612,612 tilts, one arrangement at a time.
    rows, starts, goals = gears("abdefg", 4)
    write("deep", rows, starts, [goals[1], goals[0], *goals[2:]])
    check(run("deep", 100, COMPACT).code == 1, "the layers didn't fit in 100 MB")


# One marble winds through the largest board, so that there are 255 drawings of 195 KB each.
def check_long_output():
    write("winding", *winding())
    result = run("winding", 100, ["--draw", "--tilt", "15"])
    check(result.code == 0 and os.path.getsize("out") > 45 * MB, "the drawings weren't printed")


# Each input has 120 MB of one kind of padding.
def check_long_input():
    expected = run(MAZES / "two.txt", 100).digest
    drawing = (MAZES / "two.txt").read_bytes()
    for before, filler in [(b"//", b"\xff "), (b"", b"\r\n"), (b"", b" \t")]:
        with open("padded", "wb") as padded:
            padded.writelines([before, *[filler * MB] * 60, b"\n", drawing])
        check(run("padded", 100).digest == expected, f"padding of {filler} changed the answer")


check_searches()
check_long_plans()
check_long_output()
check_long_input()
