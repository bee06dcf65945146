#!/usr/bin/env python3
"""Checks the placements that the built program finds for random parts, and types them back."""
import random
import re
from collections import Counter
from fractions import Fraction
from pathlib import Path

from helpers.jobs import random_search
from helpers.model import Board, search
from helpers.program import run, source
from helpers.reports import check_report

SKIPPED = "Some placements were beyond the limits, and weren't tried"

tried = Counter()


def fine_search(rng):
    """One edge is along a row, and four decimal places put most positions beyond the limits."""
    corners = [(140, 0), (171, 58), (96, 113), (-17, 83)]
    step = Fraction("0.0001")
    part = [[at and at + step * rng.randint(-90_000, 90_000) for at in xy] for xy in corners]
    return {"pitch": Fraction(25), "part": [(Fraction(0), Fraction(0)), *map(tuple, part)]}


def summary(turns, count, skips_some, limit):
    lines = ["Turns: " + " ".join(f"[{run}, {rise}]" for run, rise in turns)]
    lines.append(f"Found: {count}" + f" ({limit} shown)" * (count > limit))
    return "\n".join(lines + [SKIPPED] * skips_some) + "\n"


def check_last_word(message, drawing, is_found, skips_some):
    """The user is told that nothing holds the part only if every placement was tried."""
    words = "no arrangement holds the part"
    if skips_some:
        words = "nothing was found, but some placements weren't tried"
    if is_found:
        assert message == "" and not re.search("Nothing|No arrangement", drawing), message
    else:
        assert message == f"pegs: {words}\n", message
        assert re.findall(r">([^<]*)</text>", drawing) == [words.capitalize() + "."], drawing


def check(job, limit):
    turns, placements, skips_some = search(job)
    typed = {name: value for name, value in job.items() if name != "turns"}
    for shown, options in [(len(placements), ["--all"]), (limit, ["-n", str(limit)])]:
        result = run(job, *options, "-o", "found.svg")
        expected = summary(turns, len(placements), skips_some, shown)
        if placements:
            typed["placements"] = placements[:shown]
            expected += "\n" + run(typed, *options, "-o", "typed.svg").stdout
            assert Path("found.svg").read_text() == Path("typed.svg").read_text()
        assert result.stdout == expected, (result.stdout[:300], result.stderr, expected[:300])
        assert result.returncode == (0 if placements else 1), result.stderr
        check_last_word(result.stderr, Path("found.svg").read_text(), bool(placements), skips_some)

    # A report that's typed back is checked line by line, for the finest position.
    if placements:
        finest = max(placements, key=lambda placement: sum(placement["at"]).denominator)
        check_report({**typed, "placements": [finest]}, [Board(job, finest)], limit)
        tried["a fraction"] += "/" in source(finest)

    tried["something found" if placements else "nothing found"] += 1
    tried["found at two turns"] += len({placement["turn"] for placement in placements}) > 1
    tried["found at a listed turn"] += bool(placements) and "turns" in job
    tried["something skipped"] += skips_some
    tried["something skipped, and nothing found"] += skips_some and not placements


for seed, draw in enumerate([random_search] * 300 + [fine_search] * 30):
    job = draw(random.Random(seed))
    try:
        check(job, limit=1 + seed % 5)
    except AssertionError as error:
        raise AssertionError(source(job)) from error

# The jobs have to reach each kind of answer.
assert len(tried) == 7 and min(tried.values()) >= 10, tried
