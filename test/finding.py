#!/usr/bin/env python3
"""Checks the placements that the built program finds for random parts, and types them back."""
import random
import re
from fractions import Fraction
from pathlib import Path

from helpers.jobs import random_search
from helpers.model import search
from helpers.program import run, source
from helpers.reports import check_report
from helpers.seeds import Tally, check_seeds

SKIPPED = "Some placements were beyond the limits, and weren't tried"

tried = Tally(
    "something found",
    "nothing found",
    "a fraction",
    "found at two turns",
    "found at a listed turn",
    "something skipped",
    "something skipped, and nothing found",
)


def fine_search(seed):
    """One edge is along a row, and four decimal places put most positions beyond the limits."""
    rng = random.Random(seed)
    corners = [(140, 0), (171, 58), (96, 113), (-17, 83)]
    step = Fraction("0.0001")
    part = [[at and at + step * rng.randint(-90_000, 90_000) for at in xy] for xy in corners]
    return {"pitch": Fraction(25), "part": [(Fraction(0), Fraction(0)), *map(tuple, part)]}


def draw_search(seed):
    return random_search(seed) if seed < 300 else fine_search(seed)


def summary(turns, count, skips_some, limit):
    lines = ["Turns: " + " ".join(f"[{run}, {rise}]" for run, rise in turns)]
    lines.append(f"Found: {count}" + f" ({limit} shown)" * (count > limit))
    return "\n".join(lines + [SKIPPED] * skips_some) + "\n"


def check_last_word(message, drawing, is_found, skips_some):
    """The user is told that nothing holds the part only if every placement was tried."""
    words = "no arrangement holds the part"
    if skips_some:
        words = "nothing was found, but some placements weren't tried"
    if is_found:
        assert message == "" and not re.search("Nothing|No arrangement", drawing), message
    else:
        assert message == f"pegs: {words}\n", message
        assert re.findall(r">([^<]*)</text>", drawing) == [words.capitalize() + "."], drawing


def check(job, seed):
    limit = 1 + seed % 5
    turns, placements, skips_some = search(job)
    typed = {name: value for name, value in job.items() if name != "turns"}
    for shown, options in [(len(placements), ["--all"]), (limit, ["-n", str(limit)])]:
        result = run(job, *options, "-o", "found.svg")
        expected = summary(turns, len(placements), skips_some, shown)
        if placements:
            typed["placements"] = placements[:shown]
            expected += "\n" + run(typed, *options, "-o", "typed.svg").stdout
            assert Path("found.svg").read_text() == Path("typed.svg").read_text()
        assert result.stdout == expected, (result.stdout[:300], result.stderr, expected[:300])
        assert result.returncode == (0 if placements else 1), result.stderr
        check_last_word(result.stderr, Path("found.svg").read_text(), bool(placements), skips_some)

    # A report that's typed back is checked line by line, for the finest position.
    if placements:
        finest = max(placements, key=lambda placement: sum(placement["at"]).denominator)
        check_report({**typed, "placements": [finest]}, limit)
        tried.add("a fraction", "/" in source(finest))

    tried.add("something found" if placements else "nothing found")
    tried.add("found at two turns", len({placement["turn"] for placement in placements}) > 1)
    tried.add("found at a listed turn", bool(placements) and "turns" in job)
    tried.add("something skipped", skips_some)
    tried.add("something skipped, and nothing found", skips_some and not placements)


check_seeds(range(330), draw_search, check)
tried.check()
