#!/usr/bin/env python3
# Runs the built program, $PROGRAM, on laps that take many large searches. Its peak resident memory
# has to stay within --max-memory. Start it in an empty folder.
import pathlib, random, sys

sys.path.append(str(pathlib.Path(__file__).parent.parent / "test"))
from drawing import scatter_floor, walk, write
from peaks import check_limits


# The board has as many walls as make its search largest, and tilts seldom lead far back.
def draw_long_lap(name, rng):
    marbles, walls = rng.randint(3, 8), rng.uniform(0.2, 0.36)
    most_floor = [16_000, 5_000, 2_400, 1024, 512, 256][marbles - 3]
    floor_cells = int(min(most_floor, 1 << (64 // marbles)) * rng.uniform(0.6, 1))
    side = int((floor_cells / (1 - walls)) ** 0.5)
    rows, floor = scatter_floor(rng, side, floor_cells)
    starts = floor[:marbles]
    write(name, rows, starts, walk(rng, rows, starts, rng.choice([40, 100, 300])))


# Each of these laps takes several searches that nearly fill 100 MB. They were picked from 1,300.
def check_long_laps():
    for seed in [135, 288, 914, 1007, 1128]:
        draw_long_lap(f"long-{seed}", random.Random(seed))
        check_limits(f"long-{seed}", ["--loop"], tries_one_core=False)


check_long_laps()
