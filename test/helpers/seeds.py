"""Checks a random job for each seed, and that those jobs reach every kind of case."""
from .program import source

MIN_CASES = 10


class Tally:
    """Counts the cases of each kind. Adding a kind that isn't listed is an error."""

    def __init__(self, *kinds):
        self.counts = dict.fromkeys(kinds, 0)

    def add(self, kind, is_reached=True):
        self.counts[kind] += is_reached

    def check(self):
        rare = {kind: count for kind, count in self.counts.items() if count < MIN_CASES}
        assert not rare, f"fewer than {MIN_CASES} cases of these kinds: {rare}"


def check_seeds(seeds, draw, check):
    """`draw` takes a seed and returns a job, and `check` takes that job and the seed."""
    for seed in seeds:
        job = draw(seed)
        try:
            check(job, seed)
        except Exception as error:
            raise AssertionError(f"seed {seed}: {source(job)}") from error
