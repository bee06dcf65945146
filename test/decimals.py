#!/usr/bin/env python3
"""Checks --decimals for random jobs, against the exact report with its fractions divided out."""
import re
from fractions import Fraction
from pathlib import Path

from helpers.jobs import random_job, random_search
from helpers.model import Board, dot
from helpers.program import run
from helpers.reports import ends_up_inside, points_in, read_arrangement, velocity
from helpers.seeds import Tally, check_seeds

FRACTION = re.compile(r"-?\d+/\d+")

tried = Tally(
    "a tip, rounded",
    "a position, rounded",
    "a position, kept",
    "a center, rounded",
    "a center, kept",
)


def nearest_decimal(match):
    value = Fraction(match[0])
    whole, places = divmod(int(abs(value) * 10_000 + Fraction(1, 2)), 10_000)
    digits = f"{whole}.{places:04}".rstrip("0").rstrip(".")
    text = "-" + digits if value < 0 and digits != "0" else digits
    assert abs(Fraction(text) - value) <= Fraction("0.00005")
    return text


def rounded(text):
    return FRACTION.sub(nearest_decimal, text)


def is_true_of(motion, contacts):
    """The part can start the motion, and then jams just if it's said to."""
    starts = all(dot(velocity(motion, at), push) >= 0 for at, push in contacts)
    jams = any(ends_up_inside(motion, at, push) for at, push in contacts)
    return starts and jams == motion.endswith("jams")


def placement_in(title):
    [at] = points_in(title)
    turn = re.search(r"\[(\S+), (\S+)\]", title)
    return {"at": at, "turn": (int(turn[1]), int(turn[2])) if turn else (1, 0)}


def expected_report(job, exact):
    lines = exact.split("\n")
    for previous, line in zip([""] + lines, lines):
        kind, stays_exact = "a tip", False
        if line.startswith("Placement"):
            board = Board(job, placement_in(line))
            kind, stays_exact = "a position", "placements" not in job
        elif "about" in line and "/" in line:
            _, contacts = read_arrangement(board, previous)
            kind, stays_exact = "a center", not is_true_of(rounded(line), contacts)
        if "/" in line:
            tried.add(kind + (", kept" if stays_exact else ", rounded"))
        yield line if stays_exact else rounded(line)


def expected_drawing(job, exact):
    """Only the words change, and a title is kept as it is in the report."""
    words = r">(?:pegs|clamp) [^<]*<" if "placements" not in job else r">[^<]*</text>"
    return re.sub(words, lambda match: rounded(match[0]), exact)


def check(job, *options):
    """Returns the placements that were listed."""
    exact = run(job, *options, "-o", "exact.svg")
    result = run(job, *options, "-o", "rounded.svg", "--decimals")
    assert exact.returncode in (0, 1), exact.stderr
    assert (result.returncode, result.stderr) == (exact.returncode, exact.stderr)
    expected = expected_report(job, exact.stdout)
    for line, wanted in zip(result.stdout.split("\n"), expected, strict=True):
        assert line == wanted, (line, wanted)
    assert Path("rounded.svg").read_text() == expected_drawing(job, Path("exact.svg").read_text())
    return [placement_in(title) for title in re.findall(r"Placement \d+: .*", result.stdout)]


def check_search(search, seed):
    """Its first placement is then typed, so that the position is rounded."""
    if found := check(search, "-n", str(1 + seed % 5)):
        typed = {name: value for name, value in search.items() if name != "turns"}
        check({**typed, "placements": found[:1]}, "--all")


check_seeds(range(2000, 2100), random_job, lambda job, _: check(job, "--all"))
check_seeds(range(2000, 2100), random_search, check_search)
tried.check()
