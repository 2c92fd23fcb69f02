# Runs the built program, $PROGRAM, and checks the memory that it takes: its peak, and what its
# search says that it kept.
import collections, hashlib, os, pathlib, re, sys
from checks import check, tally

MB = 1_000_000
COMPACT = ["--max-arrangements", "1000000000000"]

Result = collections.namedtuple("Result", "code digest gave_up peak")


# A child's peak is at least this script's own, so large inputs and outputs stay in files.
def run(name, limit, options=(), cores=None):
    command = [os.environ["PROGRAM"], "--max-memory", str(limit), *options, str(name)]
    env = {**os.environ, "STET_CORES": str(cores)} if cores else os.environ
    with open("out", "wb") as out:
        # Only wait4 tells the peak, and a subprocess.Popen may collect a quick child before it can.
        to_out = (os.POSIX_SPAWN_DUP2, out.fileno(), 1)
        child = os.posix_spawn(command[0], command, env, file_actions=[to_out])
    _, status, usage = os.wait4(child, 0)
    code = os.waitstatus_to_exitcode(status)
    peak = usage.ru_maxrss * (1 if sys.platform == "darwin" else 1024)
    check(peak <= limit * MB, f"{command[1:]} took {peak} bytes")

    reason = f"the search reached its memory limit of {limit} MB, so there may still be"
    not_solved = f"Not solved: {reason} a solution.\n".encode()
    not_looped = f" bytes.\n\nNot looped: {reason} a way back.\n".encode()
    digest = hashlib.sha256()
    with open("out", "rb") as out:
        gave_up = out.read(200) == not_solved
        out.seek(max(os.path.getsize("out") - 200, 0))
        gave_up |= "--loop" in options and out.read().endswith(not_looped)
        out.seek(0)
        while piece := out.read(MB):
            digest.update(piece)
    check(code in ([3] if gave_up else [0, 1]), f"{command[1:]} exited with {code}")
    return Result(code, digest.digest(), gave_up, peak)


# Returns the last run's first line, and how many arrangements its search kept in how many bytes.
def last_report():
    text = pathlib.Path("out").read_text()
    kept = re.search(r"The search kept (.*) arrangements? in (.*) bytes", text)
    return text.partition("\n")[0], *[int(figure.replace(",", "")) for figure in kept.groups()]


# This is rule 6 in NOTES.md.
def check_size(name, size, reachable):
    most = 8 * reachable + 4 * MB
    check(size <= most, f"{name} kept {size:,} bytes, where {most:,} is the most")


# The limit only decides whether there's an answer. There is one if it's three times what the answer
# takes, and the number of cores makes no difference.
def check_limits(name, options, tries_one_core):
    tight = run(name, 100, options)
    roomy = run(name, 250, options)
    tally["gave up" if tight.gave_up else "answered"] += 1
    check(tight.gave_up or tight.digest == roomy.digest, f"{name} depends on the limit")
    if tries_one_core:
        alone = run(name, 100, options, cores=1)
        check(alone.digest == tight.digest, f"{name} depends on the cores")
    if tight.gave_up and not roomy.gave_up:
        enough = run(name, max(100, 3 * roomy.peak // MB + 1), options)
        check(enough.digest == roomy.digest, f"{name} gave up, but only takes {roomy.peak} bytes")
        tally["needed more"] += 1
