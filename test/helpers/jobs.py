"""Draws random jobs."""
import math
import random
from fractions import Fraction
from itertools import combinations

from .model import boards_of, cross, edges, meet, minus, moved, placed

TURNS = [(1, 0), (1, 0), (4, 3), (6, 8), (12, 5), (7, 24)]
SEARCH_TURNS = [(1, 0), (0, 2), (4, 3), (8, 6), (-3, 4), (-5, -12)]
STAR_RAYS = [(1, 0), (1, 1), (0, 1), (-1, 1), (-1, 0), (-1, -1), (0, -1), (1, -1)]
HOOK = [(0, 0), (10, 0), (10, 9), (3, 9), (3, 5), (5, 5), (5, 7), (8, 7), (8, 2), (0, 2)]
MAX_LENGTH = 10_000_000  # A turn divides this by its length, which is 5 for [3, -4].
REACH = 25  # No corner is placed more half pitches than this from the origin.
MAX_ARRANGEMENTS = 2500  # Fractions are slow. test/large.sh has the large jobs.


def is_simple(shape):
    if any(cross(minus(b, a), minus(c, b)) == 0 for (a, b), (_, c) in edges(edges(shape))):
        return False
    return sum(meet(*one, *other) for one, other in combinations(edges(shape), 2)) == len(shape)


def scatter(rng, corner_count, reach, step):
    while True:
        steps = [rng.randint(-reach, reach) * Fraction(step) for _ in range(2 * corner_count)]
        shape = list(zip(steps[::2], steps[1::2]))
        if is_simple(shape):
            return shape


def random_part(rng):
    """Its corners are counted in half pitches."""
    kind = rng.randrange(4)
    if kind == 0:
        return [moved((0, 0), ray, Fraction(rng.choice([2, 4, 6]))) for ray in STAR_RAYS]
    if kind == 1:
        return [(Fraction(x - 4), Fraction(y - 4)) for x, y in HOOK]
    return scatter(rng, rng.randint(3, 7), 3, 2) if kind == 2 else scatter(rng, 5, 6, 1)


def random_area(rng):
    center = (rng.randint(-6, 6), rng.randint(-6, 6))
    return [moved(center, at) for at in scatter(rng, rng.randint(3, 5), rng.choice([2, 4]), 1)]


def as_typed(rng, shape):
    """The same outline, either way around, from any start, with repeats and points on its edges."""
    points = []
    for a, b in edges(shape):
        extras = [moved(a, minus(b, a), Fraction(1, 2)), b]
        points += [a] + [extra for extra in extras if rng.random() < 0.15]
    start = rng.randrange(len(points))
    return (points[start:] + points[:start])[:: rng.choice([1, -1])]


def draw_job(rng):
    """The shapes are drawn on the board and then turned back, so that a turned part meets holes."""
    run, rise = rng.choice(TURNS)
    length = math.isqrt(run * run + rise * rise)
    largest = Fraction(MAX_LENGTH * 5000 // (REACH * length * max(length, 5)), 5000)
    half = length * Fraction(rng.choice(["0.0002", "0.25", "0.7", "300", largest]))
    back = {"at": (0, 0), "turn": (run, -rise)}

    def outline(shape):
        return as_typed(rng, placed([moved((0, 0), at, half) for at in shape], back))

    job = {"pitch": 2 * half, "part": outline(random_part(rng)), "placements": []}
    if rng.random() < 0.7:
        job["clamp_length"] = half * rng.choice([Fraction(1, 2), 1, 3, 5])
    if rng.random() < 0.8:
        job["cutter_areas"] = [outline(random_area(rng)) for _ in range(rng.randint(0, 3))]
    for _ in range(rng.randint(1, 3)):
        at = tuple(half * rng.choice([-6, -2, 0, 0, 4, 10, 1]) for _ in "xy")
        turn = rng.choice([(run, rise), (-rise, run), (-run, -rise), (rise, -run), (3, -4)])
        job["placements"].append({"at": at} if turn == (1, 0) else {"at": at, "turn": turn})
    return job


def random_job(seed):
    """A job with placements, that's small enough for the model."""
    rng = random.Random(seed)
    while True:
        job = draw_job(rng)
        if sum(board.arrangement_count() for board in boards_of(job)) <= MAX_ARRANGEMENTS:
            return job


def random_search(seed):
    """The part is a few pitches wide. It may be drawn at a slant, or be near the limits."""
    rng = random.Random(seed)
    parts_of_pitch = rng.choice([1, 2, 5, 5])
    has_turns = rng.random() < 0.3
    largest = 50_000 if has_turns else 650_000  # A listed turn has to be within the limits.
    step = Fraction(rng.choice(["0.005", "0.035", "5", "1500", largest]))
    slant = {"at": (0, 0), "turn": rng.choice([(1, 0), (1, 0), (4, 3), (7, 24)])}
    part = scatter(rng, rng.randint(3, 6), 2 * parts_of_pitch, step)
    job = {"pitch": step * parts_of_pitch, "part": as_typed(rng, placed(part, slant))}
    if rng.random() < 0.4:
        job["cutter_areas"] = [[moved((0, 0), at, job["pitch"] / 5) for at in random_area(rng)]]
    if rng.random() < 0.3:
        job["clamp_length"] = step * rng.randint(1, 9)
    if has_turns:
        job["turns"] = rng.choices(SEARCH_TURNS, k=rng.randint(1, 3))
    return job
