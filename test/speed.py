#!/usr/bin/env python3
"""Times the built program's search, on plates that are 100 pitches wide."""
import os
import pty
import random
import resource
import subprocess

from jobs import source

# In seconds of CPU. Scripts get a build that's several times slower than a release, and in that the
# slowest plate here takes about 6.
TIME_LIMIT = 30


def search(job):
    """Returns the line that says how many were found.

    Output to a terminal isn't held back, so this can stop before any arrangements are counted.
    """
    with open("job.json", "w") as file:
        file.write(source(job))
    screen, terminal = pty.openpty()
    program = subprocess.Popen(
        [os.environ["PROGRAM"], "job.json", "-n", "1"],
        stdout=terminal,
        stderr=terminal,
        preexec_fn=lambda: resource.setrlimit(resource.RLIMIT_CPU, (TIME_LIMIT, TIME_LIMIT)),
    )
    os.close(terminal)
    with open(screen) as lines:
        try:
            found = next((line.strip() for line in lines if line.startswith("Found")), None)
        except OSError:  # This is how Linux says that the program has ended.
            found = None
    program.kill()
    program.wait()
    assert found, f"no answer in {TIME_LIMIT} s: {source(job)[:300]}"
    return found


def rectangle(left, bottom, right, top):
    return [[left, bottom], [right, bottom], [right, top], [left, top]]


def random_plate(rng):
    """Its edges are along the grid or nearly so. It has many pegs, and few sets that hold."""
    x, y = rng.choice([500, 501, 502]), rng.choice([302, 500, 502, 503])
    far_corners = [
        [[x, y]],
        [[x, y - 20], [x - 20, y]],
        [[x, 151], [253, 151], [253, y]],
        [[x, y], [400, y], [400, 202], [102, 202], [102, y]],
    ]
    part = [[0, 0], [x, 0], *rng.choice(far_corners), [0, y]]
    for _ in range(rng.randint(0, 2)):
        rng.choice(part)[rng.randrange(2)] += rng.choice([-1, -0.5, 0.5, 1, 2])
    return {"pitch": 5, "part": part}


if __name__ == "__main__":
    assert search({"pitch": 5, "part": rectangle(0, 0, 502, 502)}) == "Found: 0"
    for seed in range(24):
        search(random_plate(random.Random(seed)))

    # Every slide can be blocked here, but what's left of each side turns the part the same way.
    halves = [(-9, -9, 249, 9), (490, -9, 510, 249), (251, 490, 510, 510), (-9, 251, 9, 510)]
    job = {"pitch": 5, "part": rectangle(0, 0, 500, 500)}
    assert search({**job, "cutter_areas": [rectangle(*half) for half in halves]}) == "Found: 0"
