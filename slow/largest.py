#!/usr/bin/env python3
# Runs the built program, $PROGRAM, on searches and a plan that take too long for the gate. Start it
# in an empty folder.
import pathlib, sys

sys.path.append(str(pathlib.Path(__file__).parent.parent / "test"))
from checks import check
from drawing import MAZES
from peaks import COMPACT, check_size, last_report, run


def check_unsolvable(name, limit, options, reachable):
    check(run(name, limit, options).code == 1, f"{name} isn't unsolvable")
    _, count, size = last_report()
    check(count == reachable, f"{name} has {count} arrangements")
    check_size(name, size, reachable)


swapped = (MAZES / "gears.txt").read_text().translate(str.maketrans("BC", "CB"))
pathlib.Path("deep").write_text(swapped)
check_unsolvable("deep", 100, [], 4_900_896)
check_unsolvable(MAZES / "drafts/16-8-unsolvable-68m.txt", 4000, COMPACT, 68_045_132)

run(MAZES / "gears.txt", 4000)
check(last_report()[0].startswith("Solved in 150,000 tilts and 222674.513 s"), "gears.txt changed")
