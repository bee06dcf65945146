"""Runs the built program, $PROGRAM, on a job."""
import json
import os
import pty
import resource
import subprocess

# In seconds of CPU. Scripts get a build that's several times slower than a release, and in that the
# slowest plate in speed.py takes about 6.
TIME_LIMIT = 30


def written(number):
    """A decimal is short, so a float prints it exactly."""
    return float(number) if 10_000 % number.denominator == 0 else str(number)


def source(job):
    return json.dumps(job, default=written)


def run(job, *options):
    command = [os.environ["PROGRAM"], "-", *options]
    return subprocess.run(command, input=source(job), text=True, capture_output=True)


def timed_search(job):
    """Returns the line that says how many were found.

    Output to a terminal isn't held back, so this can stop before any arrangements are counted.
    """
    with open("job.json", "w") as file:
        file.write(source(job))
    screen, terminal = pty.openpty()
    program = subprocess.Popen(
        [os.environ["PROGRAM"], "job.json", "-n", "1"],
        stdout=terminal,
        stderr=terminal,
        preexec_fn=lambda: resource.setrlimit(resource.RLIMIT_CPU, (TIME_LIMIT, TIME_LIMIT)),
    )
    os.close(terminal)
    with open(screen) as lines:
        try:
            found = next((line.strip() for line in lines if line.startswith("Found")), None)
        except OSError:  # This is how Linux says that the program has ended.
            found = None
    program.kill()
    program.wait()
    assert found, f"no answer in {TIME_LIMIT} s: {source(job)[:300]}"
    return found
