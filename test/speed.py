#!/usr/bin/env python3
"""Times the built program's search, on plates that are 100 pitches wide."""
import math
import os
import pty
import random
import resource
import subprocess

from jobs import run, source
from model import covers, dot, edges, minus, moved

# In seconds of CPU. It leaves room for a slow machine, and a search is stopped when it's used up.
FEW_SECONDS = 15


def search(job):
    """Returns the line that says how many were found.

    Output to a terminal isn't held back, so this can stop before any arrangements are counted.
    """
    with open("job.json", "w") as file:
        file.write(source(job))
    screen, terminal = pty.openpty()
    program = subprocess.Popen(
        [os.environ["PROGRAM"], "job.json", "-n", "1"],
        stdout=terminal,
        stderr=terminal,
        preexec_fn=lambda: resource.setrlimit(resource.RLIMIT_CPU, (FEW_SECONDS, FEW_SECONDS)),
    )
    os.close(terminal)
    with open(screen) as lines:
        try:
            found = next((line.strip() for line in lines if line.startswith("Found")), None)
        except OSError:  # This is how Linux says that the program has ended.
            found = None
    program.kill()
    program.wait()
    assert found, f"no answer in {FEW_SECONDS} s: {source(job)[:300]}"
    return found


def rectangle(left, bottom, right, top):
    return [[left, bottom], [right, bottom], [right, top], [left, top]]


def random_plate(rng):
    """Its edges are along the grid or nearly so. It has many pegs, and few sets that hold."""
    x, y = rng.choice([500, 501, 502]), rng.choice([302, 500, 502, 503])
    far_corners = [
        [[x, y]],
        [[x, y - 20], [x - 20, y]],
        [[x, 151], [253, 151], [253, y]],
        [[x, y], [400, y], [400, 202], [102, 202], [102, y]],
    ]
    part = [[0, 0], [x, 0], *rng.choice(far_corners), [0, y]]
    for _ in range(rng.randint(0, 2)):
        rng.choice(part)[rng.randrange(2)] += rng.choice([-1, -0.5, 0.5, 1, 2])
    return {"pitch": 5, "part": part}


def ring(x, y, corner_count):
    angles = [corner * math.tau / corner_count for corner in range(corner_count)]
    return [[round(x + 5 * math.cos(at), 3), round(y + 5 * math.sin(at), 3)] for at in angles]


def drilled_plate(rng):
    """Returns a job, and holes all over its part. Some nearly touch its outline."""
    part = [[0, 0], [700, 0], [855, 290], [480, 565], [-85, 415]]
    if rng.random() < 0.5:
        part.insert(4, [300, 250])
    job = {"pitch": 10, "part": part, "clamp_length": rng.choice([10, 300])}
    if rng.random() < 0.5:
        job["part"] = part = [[(4 * x + 3 * y) / 5, (4 * y - 3 * x) / 5] for x, y in part]
        job["turns"] = [[4, 3]]

    holes = []
    while len(holes) < 500:
        x, y = rng.randint(-100, 900), rng.randint(-500, 600)
        if covers(part, (x, y)) and all(distance((x, y), *edge) > 5.5 for edge in edges(part)):
            holes.append(ring(x, y, 64))
    return job, holes


def distance(point, a, b):
    along = minus(b, a)
    share = min(max(dot(minus(point, a), along) / dot(along, along), 0), 1)
    return math.dist(point, moved(a, along, share))


def whole_run(job):
    """Returns the report, and the seconds that it took."""
    before = os.times()
    report = run(job, "-n", "1").stdout
    return report, os.times().children_user - before.children_user


assert search({"pitch": 5, "part": rectangle(0, 0, 502, 502)}) == "Found: 0"
for seed in range(24):
    search(random_plate(random.Random(seed)))

# Every slide can be blocked here, but what's left of each side would turn the part the same way.
halves = [(-9, -9, 249, 9), (490, -9, 510, 249), (251, 490, 510, 510), (-9, 251, 9, 510)]
areas = [rectangle(*half) for half in halves]
assert search({"pitch": 5, "part": rectangle(0, 0, 500, 500), "cutter_areas": areas}) == "Found: 0"

plate = {"pitch": 10, "part": [[0, 0], [700, 0], [855, 290], [480, 565], [-85, 415]]}
holes = [ring(150 + 25 * i, 75 + 25 * j, 180) for i in range(20) for j in range(12)]
bare_report, bare_seconds = whole_run(plate)
report, seconds = whole_run({**plate, "cutter_areas": holes})
assert report == bare_report and "Found: 2073 " in report
assert seconds < 2 * bare_seconds, f"{seconds:.1f} s with holes, and {bare_seconds:.1f} s without"

# Whatever the plate, its turn or its clamp, a hole that's inside it is in the way of nothing.
for seed in range(6):
    job, holes = drilled_plate(random.Random(seed))
    assert search({**job, "cutter_areas": holes}) == search(job), source(job)
