#!/usr/bin/env python3
"""Checks what the built program prints for random jobs, against the spec worked in fractions."""
import re
from collections import Counter

from jobs import points_in, random_job, run, source
from model import dot, hold, minus

tried = Counter()


def velocity(motion, point):
    [named] = points_in(motion)
    if motion.startswith("slide"):
        assert named != (0, 0)
        return named
    x, y = minus(point, named)
    return (-y, x) if "counterclockwise" in motion else (y, -x)


def check_placement(board, report):
    """Returns how many arrangements hold."""
    seen, held = set(), 0
    entries = re.findall(r"(pegs .*)(?:\n +can (.*))?", report)
    for line, motion in entries:
        *holes, mount, tip = points_in(line)
        assert len({*holes, tip}) == 4, line
        assert all(hole in board.pegs for hole in holes) and (mount, tip) in board.clamps, line
        seen.add((frozenset(holes), mount, tip))
        contacts = [(hole, board.pegs[hole]) for hole in holes] + [(tip, board.clamps[mount, tip])]
        if motion:
            assert all(dot(velocity(motion, at), push) >= 0 for at, push in contacts), line
            tried[motion.split(" about ")[0].split(" in ")[0]] += 1
        else:
            assert hold(contacts), line
            held += 1

    assert len(entries) == len(seen) == board.arrangement_count()
    return held


def check(job, boards):
    result = run(job, "--all")
    reports = result.stdout.split("\n\n")
    assert len(reports) == len(boards), result.stderr
    held = [check_placement(board, report) for board, report in zip(boards, reports)]
    assert result.returncode == (0 if any(held) else 1), result.stderr
    tried["a job that holds" if any(held) else "a job that doesn't hold"] += 1
    for placement, count in zip(job["placements"], held):
        tried["a slanted placement that holds"] += count > 0 and 0 not in placement.get("turn", [0])


for seed in range(150):
    job, boards = random_job(seed)
    try:
        check(job, boards)
    except AssertionError as error:
        raise AssertionError(source(job)) from error

# The jobs have to reach each kind of answer.
assert len(tried) == 6 and min(tried.values()) >= 10, tried
