#!/usr/bin/env python3
# Runs the built program, $PROGRAM, on plans that have many tilts, or pass many holes.
import os, subprocess
from peaks import MAZES, check, gears, write


# Returns the report, and the processor time that it took. Other scripts run at the same time, so
# the clock would say little. On one core, no time is spent waiting for another.
def timed(name, options=()):
    env = {**os.environ, "STET_CORES": "1"}
    before = os.times()
    report = subprocess.check_output([os.environ["PROGRAM"], *options, name], env=env).decode()
    after = os.times()
    return report, sum(after[2:4]) - sum(before[2:4])


# Four marbles wind down a board whose lanes are parted by holes, or by walls.
def write_winding(name, side, between):
    bar = "####" + between * (side - 8) + "...."
    rows = [[bar, bar[::-1]][row // 2 % 2] if row % 2 else "." * side for row in range(side)]
    write(name, rows, [(0, at) for at in range(4)], [(side - 1, at) for at in range(4)])


def check_many_holes():
    write_winding("small", 31, "O")
    check(timed("small")[0] == (MAZES / "holes.replay").read_text(), "the small replay changed")

    write_winding("holes", 255, "O")
    write_winding("walls", 255, "#")
    (report, with_holes), (_, with_walls) = timed("holes"), timed("walls")
    check(report.startswith("Solved in 255 tilts"), "the large maze wasn't solved")
    check(with_holes < 10 * with_walls, f"holes took {with_holes:.1f} s, walls {with_walls:.1f} s")


def check_many_tilts():
    seconds = []
    for tilts in [3_000, 48_000]:
        write("gears", *gears("abcdefg", tilts))
        report, taken = timed("gears", ["--motor-speed", "1000", "--sensor-delay", "0"])
        check(report.startswith(f"Solved in {tilts:,} tilts"), f"{tilts} tilts weren't found")
        seconds.append(taken / tilts)
    check(seconds[1] < 1.7 * seconds[0], f"a tilt took {seconds[1] / seconds[0]:.1f} times as long")


check_many_holes()
check_many_tilts()
