# How a script fails, and counts the cases that it has checked.
import collections, sys

tally = collections.Counter()


def check(holds, problem):
    if not holds:
        sys.exit(problem)
