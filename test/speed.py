#!/usr/bin/env python3
"""Times the built program's search, on plates that are 100 pitches wide."""
import random

from helpers.program import timed_search


def rectangle(left, bottom, right, top):
    return [[left, bottom], [right, bottom], [right, top], [left, top]]


def random_plate(rng):
    """Its edges are along the grid or nearly so. It has many pegs, and few sets that hold."""
    x, y = rng.choice([500, 501, 502]), rng.choice([302, 500, 502, 503])
    far_corners = [
        [[x, y]],
        [[x, y - 20], [x - 20, y]],
        [[x, 151], [253, 151], [253, y]],
        [[x, y], [400, y], [400, 202], [102, 202], [102, y]],
    ]
    part = [[0, 0], [x, 0], *rng.choice(far_corners), [0, y]]
    for _ in range(rng.randint(0, 2)):
        rng.choice(part)[rng.randrange(2)] += rng.choice([-1, -0.5, 0.5, 1, 2])
    return {"pitch": 5, "part": part}


assert timed_search({"pitch": 5, "part": rectangle(0, 0, 502, 502)}) == "Found: 0"
for seed in range(24):
    timed_search(random_plate(random.Random(seed)))

# Every slide can be blocked here, but what's left of each side turns the part the same way.
halves = [(-9, -9, 249, 9), (490, -9, 510, 249), (251, 490, 510, 510), (-9, 251, 9, 510)]
job = {"pitch": 5, "part": rectangle(0, 0, 500, 500)}
assert timed_search({**job, "cutter_areas": [rectangle(*half) for half in halves]}) == "Found: 0"
