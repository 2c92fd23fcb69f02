#!/usr/bin/env python3
# Runs the built program, $PROGRAM, on plans that have many tilts, or pass many holes. A tick of
# a long run may take hardly longer than a tick of a short one.
import os, pathlib, statistics
from checks import check
from drawing import MAZES, gears, write


# Runs the program on one core, so that it spends no time waiting for another.
def start(name, options):
    command = [os.environ["PROGRAM"], *options, name]
    to_out = (os.POSIX_SPAWN_OPEN, 1, f"{name}.out", os.O_WRONLY | os.O_CREAT | os.O_TRUNC, 0o600)
    return os.posix_spawn(command[0], command, {"STET_CORES": "1"}, file_actions=[to_out])


def report(name):
    return pathlib.Path(f"{name}.out").read_text()


# Returns the processor time for each simulated second, or none if the run hasn't ended.
def pace(name, child, flags=0):
    ended, status, usage = os.wait4(child, flags)
    if not ended:
        return None
    check(status == 0, f"{name} wasn't solved")
    return (usage.ru_utime + usage.ru_stime) / float(report(name).split(maxsplit=6)[5])


# The machine's load changes, so the small maze is run again and again while the large one runs.
def check_pace(large, small, options, allowed):
    child, paces = start(large, options), [pace(small, start(small, options))]
    while not (large_pace := pace(large, child, os.WNOHANG)):
        paces.append(pace(small, start(small, options)))
    ratio = large_pace / statistics.mean(paces)
    check(ratio < allowed, f"with {options}, a tick of {large} took {ratio:.1f} of one of {small}")


# Four marbles wind down a board whose lanes are parted by holes, or by walls.
def write_winding(name, side, between):
    bar = "####" + between * (side - 8) + "...."
    rows = [[bar, bar[::-1]][row // 2 % 2] if row % 2 else "." * side for row in range(side)]
    write(name, rows, [(0, at) for at in range(4)], [(side - 1, at) for at in range(4)])


def check_many_holes():
    # On the larger board, more of each tilt is spent beside holes, which does cost more.
    write_winding("few-holes", 31, "O")
    write_winding("many-holes", 255, "O")
    for options in [[], ["--step", "1000", "--tilt", "15"]]:
        check_pace("many-holes", "few-holes", options, 4)
        check(report("many-holes").startswith("Solved in 255 tilts"), "it's not the winding plan")
        if not options:
            check(report("few-holes") == (MAZES / "holes.replay").read_text(), "the replay changed")


# In each tilt, four marbles pass two rows of holes.
def check_long_lanes():
    for name, length in [("short-lane", 12), ("long-lane", 255)]:
        rows = ["O" * length, "." * length, "O" * length]
        write(name, rows, [(1, at) for at in range(4)], [(1, at - 4) for at in range(4)])
    check_pace("long-lane", "short-lane", ["--tilt", "3"], 2)


def check_many_tilts():
    write("few-tilts", *gears("abcdefg", 4_000))
    write("many-tilts", *gears("abcdefg", 80_000))
    options = ["--motor-speed", "1000", "--sensor-delay", "0", "--step", "2"]
    check_pace("many-tilts", "few-tilts", options, 1.5)
    check(report("many-tilts").startswith("Solved in 80,000 tilts"), "it's not the long plan")


check_many_holes()
check_long_lanes()
check_many_tilts()
