#!/usr/bin/env python3
# Runs the built program, $PROGRAM, with --loop. Its peak resident memory has to stay within
# --max-memory through all of its searches, and the lap's flight and check.
import os, random
from checks import check, tally
from drawing import draw_maze, scatter_walls, winding, write
from peaks import MB, check_limits, run

# All but two of these mazes are solved in 100 MB. With its lap, each takes about 50 or more.
SEEDS = [2, 9, 11, 25, 37, 40, 43, 45, 52, 65, 102, 165]


def check_searches():
    for seed in SEEDS:
        name = f"drawn-{seed}"
        draw_maze(name, random.Random(seed))
        check(run(name, 150 if seed in (11, 43) else 100).code == 0, f"{name} wasn't solved")
        check_limits(name, ["--loop"], tries_one_core=seed % 2 == 0)
    is_varied = min(tally["gave up"], tally["answered"]) >= 3 and tally["needed more"] >= 2
    check(is_varied, f"too few cases were checked: {tally}")


# This lap takes five searches, and each takes three turns with shapes. Each turn fits the limit,
# but what they all leave in the allocator would take the program past it, if that weren't counted.
def check_many_searches():
    rng = random.Random(1579)
    rng.getrandbits(352)
    rows = scatter_walls(rng, 149, 0.3)
    write("turns", rows, [(128, 37), (99, 140), (105, 106)], [(123, 40), (81, 145), (106, 103)])
    run("turns", 120, ["--loop"])


# One marble winds through the largest board, back, and through again, with a drawing for each tilt.
def check_long_output():
    write("winding", *winding())
    options = ["--loop", "--pause", "60000", "--draw", "--tilt", "15"]
    for rounding in [[], ["--step", "1000"]]:
        result = run("winding", 100, options + rounding)
        is_whole = result.code == 0 and os.path.getsize("out") > 135 * MB
        check(is_whole, f"the drawings weren't printed with {options + rounding}")


check_many_searches()
check_searches()
check_long_output()
