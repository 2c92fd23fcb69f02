# Draws mazes for the scripts. A board is a list of rows, and a cell is a row and a column.
#
# Several scripts picked their seeds for the mazes that they give. So a change to which random
# numbers are drawn here, or to their order, would quietly lose those mazes.
import pathlib

MAZES = pathlib.Path(__file__).parent.parent / "mazes"
STEPS = [(-1, 0), (0, 1), (1, 0), (0, -1)]


def write(name, rows, starts, goals):
    words = [list(row) for row in rows]
    for letters, cells in [("abcdefgh", starts), ("ABCDEFGH", goals)]:
        for letter, (row, column) in zip(letters, cells):
            words[row][column] = words[row][column].strip(".") + letter
    pathlib.Path(name).write_text("".join(" ".join(row) + "\n" for row in words))


def all_cells(side):
    return [(row, column) for row in range(side) for column in range(side)]


# Returns a square board that's wall apart from these cells.
def with_floor(side, floor):
    rows = [["#"] * side for _ in range(side)]
    for row, column in floor:
        rows[row][column] = "."
    return rows


# Returns a square board, each cell of which has this chance of being a wall.
def scatter_walls(rng, side, chance):
    return with_floor(side, [cell for cell in all_cells(side) if rng.random() >= chance])


# Returns a square board with just this many cells of floor, and those cells in a random order.
def scatter_floor(rng, side, count):
    floor = rng.sample(all_cells(side), count)
    return with_floor(side, floor), floor


# Returns where the marbles were if the tilt would lose one.
def tilted(rows, cells, step):
    moved = list(cells)
    leads = [row * step[0] + column * step[1] for row, column in cells]
    for marble in sorted(range(len(cells)), key=leads.__getitem__, reverse=True):
        while True:
            row, column = moved[marble][0] + step[0], moved[marble][1] + step[1]
            is_inside = 0 <= row < len(rows) and 0 <= column < len(rows[0])
            if not is_inside or rows[row][column] == "#" or (row, column) in moved:
                break
            if rows[row][column] == "O":
                return cells
            moved[marble] = (row, column)
    return moved


# Returns where this many random tilts leave the marbles.
def walk(rng, rows, cells, tilts):
    for _ in range(tilts):
        cells = tilted(rows, cells, rng.choice(STEPS))
    return cells


# Returns the largest board, and the start and the goal of one marble that winds through all of it
# in 255 tilts.
def winding():
    gaps = ["#" * 254 + ".", "." + "#" * 254]
    rows = [gaps[row // 2 % 2] if row % 2 else "." * 255 for row in range(255)]
    return rows, [(0, 0)], [(254, 0)]


# Returns the board of gears.txt, the starts of some of its marbles, and where they are after this
# many clockwise tilts. They only return to their starts after thousands of tilts, or millions.
def gears(marbles, tilts):
    lines = [line.split() for line in (MAZES / "gears.txt").read_text().splitlines()[2:]]
    rows = [[word if word in "#O" else "." for word in line] for line in lines]
    cells = {word[0]: (row, at) for row, line in enumerate(lines) for at, word in enumerate(line)}
    starts = goals = [cells[marble] for marble in marbles]
    for tilt in range(1, tilts + 1):
        goals = tilted(rows, goals, STEPS[tilt % 4])
    return rows, starts, goals


# The board is about as large as its marbles allow. The goals are where random tilts end, and in
# half of the mazes they're then shuffled, which may put them out of reach.
def draw_maze(name, rng):
    marbles, walls = rng.randint(3, 8), rng.uniform(0.05, 0.4)
    most_floor = min(1 << (64 // marbles), 10_000)
    side = int((most_floor / (1 - walls)) ** 0.5 * rng.uniform(0.6, 0.9))
    rows = scatter_walls(rng, side, walls)
    for _ in range(rng.randint(0, 3)):
        rows[rng.randrange(side)][rng.randrange(side)] = "O"
    floor = [(row, column) for row, column in all_cells(side) if rows[row][column] == "."]
    starts = rng.sample(floor, marbles)
    goals = walk(rng, rows, starts, 300)
    write(name, rows, starts, rng.sample(goals, marbles) if rng.random() < 0.5 else goals)
