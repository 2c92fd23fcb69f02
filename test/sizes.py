#!/usr/bin/env python3
# Runs the built program, $PROGRAM, on mazes whose searches are hard to keep compact. Solved or not,
# a search may keep eight bytes for each arrangement that can be reached, and 4 MB more.
import random
from checks import check
from drawing import STEPS, gears, scatter_floor, scatter_walls, tilted, walk, write
from peaks import COMPACT, check_size, last_report, run


# The maze is searched with a goal that's walled in, which counts all that can be reached, and then
# with its own goals. Returns the count, and the number of tilts.
def check_searches(name, rows, starts, goals, options):
    width = len(rows[0])
    rows = [*rows, "#" * width, "." + "#" * (width - 1)]
    pocket = (len(rows) - 1, 0)
    write(name, rows, starts, goals)
    check(run(name, 4000, options).code == 0, f"{name} wasn't solved")
    summary, _, solved_size = last_report()

    # The marble that a tilt takes farthest is no other's stop, so the goals aren't hopeless.
    for marble in range(len(goals)):
        write(name, rows, starts, [*goals[:marble], pocket, *goals[marble + 1 :]])
        check(run(name, 4000, options).code == 1, f"{name} isn't unsolvable")
        if "kept" in open("out").read():
            break
    _, reachable, size = last_report()
    check_size(f"{name}, unsolvable,", size, reachable)
    check_size(f"{name}, solved,", solved_size, reachable)
    return reachable, int(summary.split()[2].replace(",", ""))


# There's as much floor as the marbles allow, so that arrangements have few bits in common.
def draw_wide(rng, marbles, most_floor):
    side = int((most_floor / rng.uniform(0.6, 0.85)) ** 0.5) + 1
    rows, floor = scatter_floor(rng, side, most_floor - 1)
    for row, column in floor[marbles : marbles + 3]:
        rows[row][column] = "O"
    return rows, floor[:marbles], walk(rng, rows, floor[:marbles], 1000)


# A first tilt north sends all three marbles into one room, where they trade places freely. A first
# tilt east sends each into a larger room of its own. Returns the marbles' starts, and the cells
# where that tilt leaves them.
def draw_rooms(rng):
    rows = [["#"] * 66 for _ in range(155)]

    def add_room(top, left, side):
        for row, tiles in zip(rows[top:], scatter_walls(rng, side, 0.2)):
            row[left : left + side] = tiles

    add_room(0, 0, 30)
    starts = [(31 + 41 * marble, 1 + 2 * marble) for marble in range(3)]
    for top, column in starts:
        for row in rows[27:top]:
            row[column] = "."
        rows[top][column - 1 : 9] = "O" + "." * (9 - column)
        rows[top + 1][column] = "O"
        add_room(top, 26, 40)
        for stair in range(16):
            rows[top + stair + 1][8 + stair : 10 + stair] = ".."
        rows[top + 16][25:28] = "..."
    return rows, starts, [(top, 8) for top, _ in starts]


# Shapes pay off in the shared room, near the start, and not in the separate rooms beyond. A search
# that judged them only once would keep 19 bytes an arrangement, and run out of this limit.
def check_small_search_in_little_memory():
    rows, starts, (a, b, c) = draw_rooms(random.Random(9))
    write("rooms", rows, starts, [b, a, c])
    check(run("rooms", 100).code == 1, "the rooms didn't fit in 100 MB")
    _, count, size = last_report()
    check(count == 4_265_011, f"the rooms have {count} arrangements")
    check_size("rooms", size, count)


# The goals are far into the separate rooms. The last maze's are so far that finding them by shapes
# would take too much.
def check_rooms():
    for seed, walks in [*[(seed, 1) for seed in range(12)], (1, 8)]:
        rng = random.Random(seed)
        rows, starts, cells = draw_rooms(rng)
        for stair in range(34):
            cells = tilted(rows, cells, STEPS[2 - stair % 2])
        goals = [walk(rng, rows, cells, 1000) for _ in range(walks)][-1]
        check_searches(f"rooms-{seed}", rows, starts, goals, [])


# Few of these keep enough for their size to matter, so the seeds were picked from several hundred.
def check_wide_searches():
    for seed in [139, 351]:
        rng = random.Random(seed)
        marbles = rng.randint(7, 8)
        maze = draw_wide(rng, marbles, 1 << (64 // marbles))
        expected = check_searches(f"wide-{seed}", *maze, COMPACT)
        check(check_searches(f"wide-{seed}", *maze, []) == expected, "the searches differ")


# Each tilt leads to just one new arrangement.
def check_deep_searches():
    for marbles in ["abcdef", "abdefg", "acefg"]:
        _, tilts = check_searches(f"gears-{marbles}", *gears(marbles, 2000), [])
        check(tilts == 2000, f"gears-{marbles} took {tilts} tilts")


check_small_search_in_little_memory()
check_rooms()
check_deep_searches()
check_wide_searches()
