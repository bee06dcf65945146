#!/usr/bin/env python3
"""Times the built program's search on plates with hundreds of holes to be drilled."""
import math
import os
import random

from helpers.model import covers, dot, edges, minus, moved
from helpers.program import run, source, timed_search


def ring(x, y, corner_count):
    angles = [corner * math.tau / corner_count for corner in range(corner_count)]
    return [[round(x + 5 * math.cos(at), 3), round(y + 5 * math.sin(at), 3)] for at in angles]


def drilled_plate(rng):
    """Returns a job, and holes all over its part. Some nearly touch its outline."""
    part = [[0, 0], [700, 0], [855, 290], [480, 565], [-85, 415]]
    if rng.random() < 0.5:
        part.insert(4, [300, 250])
    job = {"pitch": 10, "part": part, "clamp_length": rng.choice([10, 300])}
    if rng.random() < 0.5:
        job["part"] = part = [[(4 * x + 3 * y) / 5, (4 * y - 3 * x) / 5] for x, y in part]
        job["turns"] = [[4, 3]]

    holes = []
    while len(holes) < 500:
        x, y = rng.randint(-100, 900), rng.randint(-500, 600)
        if covers(part, (x, y)) and all(distance((x, y), *edge) > 5.5 for edge in edges(part)):
            holes.append(ring(x, y, 64))
    return job, holes


def distance(point, a, b):
    along = minus(b, a)
    share = min(max(dot(minus(point, a), along) / dot(along, along), 0), 1)
    return math.dist(point, moved(a, along, share))


def whole_run(job):
    """Returns the report, and the seconds that it took."""
    before = os.times()
    report = run(job, "-n", "1").stdout
    return report, os.times().children_user - before.children_user


plate = {"pitch": 10, "part": [[0, 0], [700, 0], [855, 290], [480, 565], [-85, 415]]}
holes = [ring(150 + 25 * i, 75 + 25 * j, 180) for i in range(20) for j in range(12)]
bare_report, bare_seconds = whole_run(plate)
report, seconds = whole_run({**plate, "cutter_areas": holes})
assert report == bare_report and "Found: 2073 " in report
assert seconds < 2 * bare_seconds, f"{seconds:.1f} s with holes, and {bare_seconds:.1f} s without"

# Whatever the plate, its turn or its clamp, a hole that's inside it is in the way of nothing.
for seed in range(6):
    job, holes = drilled_plate(random.Random(seed))
    assert timed_search({**job, "cutter_areas": holes}) == timed_search(job), source(job)
