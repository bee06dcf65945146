#!/usr/bin/env python3
"""Times the built program's search, on plates that are 100 pitches wide."""
import os
import pty
import resource
import subprocess

from jobs import source

# In seconds of CPU. It leaves room for a slow machine, and a search is stopped when it's used up.
FEW_SECONDS = 15


def search(job):
    """Returns the line that says how many were found, and the seconds that it took to get there.

    Output to a terminal isn't held back, so this can stop before any arrangements are counted.
    """
    with open("job.json", "w") as file:
        file.write(source(job))
    screen, terminal = pty.openpty()
    program = subprocess.Popen(
        [os.environ["PROGRAM"], "job.json", "-n", "1"],
        stdout=terminal,
        stderr=terminal,
        preexec_fn=lambda: resource.setrlimit(resource.RLIMIT_CPU, (FEW_SECONDS, FEW_SECONDS)),
    )
    os.close(terminal)
    with open(screen) as lines:
        try:
            found = next((line.strip() for line in lines if line.startswith("Found")), None)
        except OSError:  # This is how Linux says that the program has ended.
            found = None
    os.kill(program.pid, 9)
    _, _, used = os.wait4(program.pid, 0)
    assert found, f"no answer in {FEW_SECONDS} s: {source(job)[:300]}"
    return found, used.ru_utime + used.ru_stime


def rectangle(left, bottom, right, top):
    return [[left, bottom], [right, bottom], [right, top], [left, top]]


assert search({"pitch": 5, "part": rectangle(0, 0, 502, 502)})[0] == "Found: 0"
