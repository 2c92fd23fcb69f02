# Draws mazes, and measures the peak resident memory of the built program, $PROGRAM, on them.
import collections, hashlib, os, pathlib, random, re, sys

MAZES = pathlib.Path(__file__).parent.parent / "mazes"
MB = 1_000_000
STEPS = [(-1, 0), (0, 1), (1, 0), (0, -1)]
COMPACT = ["--max-arrangements", "1000000000000"]

Result = collections.namedtuple("Result", "code digest gave_up peak")
tally = collections.Counter()


def check(holds, problem):
    if not holds:
        sys.exit(problem)


# A child's peak is at least this script's own, so large inputs and outputs stay in files.
def run(name, limit, options=(), cores=None):
    command = [os.environ["PROGRAM"], "--max-memory", str(limit), *options, str(name)]
    env = {**os.environ, "STET_CORES": str(cores)} if cores else os.environ
    with open("out", "wb") as out:
        # Only wait4 tells the peak, and a subprocess.Popen may collect a quick child before it can.
        to_out = (os.POSIX_SPAWN_DUP2, out.fileno(), 1)
        child = os.posix_spawn(command[0], command, env, file_actions=[to_out])
    _, status, usage = os.wait4(child, 0)
    code = os.waitstatus_to_exitcode(status)
    peak = usage.ru_maxrss * (1 if sys.platform == "darwin" else 1024)
    check(peak <= limit * MB, f"{command[1:]} took {peak} bytes")

    reason = f"the search reached its memory limit of {limit} MB, so there may still be"
    not_solved = f"Not solved: {reason} a solution.\n".encode()
    not_looped = f" bytes.\n\nNot looped: {reason} a way back.\n".encode()
    digest = hashlib.sha256()
    with open("out", "rb") as out:
        gave_up = out.read(200) == not_solved
        out.seek(max(os.path.getsize("out") - 200, 0))
        gave_up |= "--loop" in options and out.read().endswith(not_looped)
        out.seek(0)
        while piece := out.read(MB):
            digest.update(piece)
    check(code in ([3] if gave_up else [0, 1]), f"{command[1:]} exited with {code}")
    return Result(code, digest.digest(), gave_up, peak)


# Returns the last run's first line, and how many arrangements its search kept in how many bytes.
def last_report():
    text = pathlib.Path("out").read_text()
    kept = re.search(r"The search kept (.*) arrangements? in (.*) bytes", text)
    return text.partition("\n")[0], *[int(figure.replace(",", "")) for figure in kept.groups()]


# This is rule 6 in NOTES.md.
def check_size(name, size, reachable):
    most = 8 * reachable + 4 * MB
    check(size <= most, f"{name} kept {size:,} bytes, where {most:,} is the most")


def write(name, rows, starts, goals):
    words = [list(row) for row in rows]
    for letters, cells in [("abcdefgh", starts), ("ABCDEFGH", goals)]:
        for letter, (row, column) in zip(letters, cells):
            words[row][column] = words[row][column].strip(".") + letter
    pathlib.Path(name).write_text("".join(" ".join(row) + "\n" for row in words))


# Returns where the marbles were if the tilt would lose one.
def tilted(rows, cells, step):
    moved = list(cells)
    leads = [row * step[0] + column * step[1] for row, column in cells]
    for marble in sorted(range(len(cells)), key=leads.__getitem__, reverse=True):
        while True:
            row, column = moved[marble][0] + step[0], moved[marble][1] + step[1]
            is_inside = 0 <= row < len(rows) and 0 <= column < len(rows[0])
            if not is_inside or rows[row][column] == "#" or (row, column) in moved:
                break
            if rows[row][column] == "O":
                return cells
            moved[marble] = (row, column)
    return moved


# Returns the board of gears.txt, the starts of some of its marbles, and where they are after this
# many clockwise tilts. They only return to their starts after thousands of tilts, or millions.
def gears(marbles, tilts):
    lines = [line.split() for line in (MAZES / "gears.txt").read_text().splitlines()[2:]]
    rows = [[word if word in "#O" else "." for word in line] for line in lines]
    cells = {word[0]: (row, at) for row, line in enumerate(lines) for at, word in enumerate(line)}
    starts = goals = [cells[marble] for marble in marbles]
    for tilt in range(1, tilts + 1):
        goals = tilted(rows, goals, STEPS[tilt % 4])
    return rows, starts, goals


# The board is about as large as its marbles allow. The goals are where random tilts end, and in
# half of the mazes they're then shuffled, which may put them out of reach.
def draw_maze(name, rng):
    marbles, walls = rng.randint(3, 8), rng.uniform(0.05, 0.4)
    most_floor = min(1 << (64 // marbles), 10_000)
    side = int((most_floor / (1 - walls)) ** 0.5 * rng.uniform(0.6, 0.9))
    rows = [["#" if rng.random() < walls else "." for _ in range(side)] for _ in range(side)]
    for _ in range(rng.randint(0, 3)):
        rows[rng.randrange(side)][rng.randrange(side)] = "O"
    cells = [(row, column) for row in range(side) for column in range(side)]
    floor = [(row, column) for row, column in cells if rows[row][column] == "."]
    starts = goals = rng.sample(floor, marbles)
    for _ in range(300):
        goals = tilted(rows, goals, rng.choice(STEPS))
    write(name, rows, starts, rng.sample(goals, marbles) if rng.random() < 0.5 else goals)


# The limit only decides whether there's an answer. There is one if it's three times what the answer
# takes, and the number of cores makes no difference.
def check_limits(name, options, tries_one_core):
    tight = run(name, 100, options)
    roomy = run(name, 250, options)
    tally["gave up" if tight.gave_up else "answered"] += 1
    check(tight.gave_up or tight.digest == roomy.digest, f"{name} depends on the limit")
    if tries_one_core:
        alone = run(name, 100, options, cores=1)
        check(alone.digest == tight.digest, f"{name} depends on the cores")
    if tight.gave_up and not roomy.gave_up:
        enough = run(name, max(100, 3 * roomy.peak // MB + 1), options)
        check(enough.digest == roomy.digest, f"{name} gave up, but only takes {roomy.peak} bytes")
        tally["needed more"] += 1
