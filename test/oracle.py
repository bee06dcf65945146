#!/usr/bin/env python3
"""Checks what the built program prints for random jobs, against the spec worked in fractions."""
import json
import math
import os
import random
import re
import subprocess
from fractions import Fraction
from itertools import combinations


def minus(a, b):
    return (a[0] - b[0], a[1] - b[1])


def dot(a, b):
    return a[0] * b[0] + a[1] * b[1]


def cross(a, b):
    return a[0] * b[1] - a[1] * b[0]


def edges(shape):
    return list(zip(shape, shape[1:] + shape[:1]))


def is_on(point, a, b):
    to_a, to_b = minus(a, point), minus(b, point)
    return cross(to_a, to_b) == 0 and dot(to_a, to_b) <= 0


def meet(a, b, c, d):
    first, second, gap = minus(b, a), minus(d, c), minus(c, a)
    area = cross(first, second)
    if area == 0:
        return is_on(a, c, d) or is_on(b, c, d) or is_on(c, a, b)
    return 0 <= cross(gap, second) / area <= 1 and 0 <= cross(gap, first) / area <= 1


def is_in_box(point, box):
    return all(cross(minus(b, a), minus(point, a)) >= 0 for a, b in edges(box))


def find_places(part, box, clamp_length):
    """Returns the push of each usable peg, and of each (mount, tip), on a board of pitch 1."""
    pegs, clamps = {}, {}
    for a, b in edges(part):
        push = (a[1] - b[1], b[0] - a[0])
        for along, across in (0, 1), (1, 0):
            low, high = sorted((a[across], b[across]))
            for level in range(math.floor(low) + 1, math.ceil(high)):
                share = (level - a[across]) / (b[across] - a[across])
                tip = tuple(start + share * (end - start) for start, end in zip(a, b))
                if is_in_box(tip, box):
                    continue
                if tip[along].denominator == 1:
                    pegs[tip] = push
                if push[along] > 0:
                    back = math.floor(tip[along] - clamp_length)
                else:
                    back = math.ceil(tip[along] + clamp_length)
                mount = (back, level) if along == 0 else (level, back)
                if sum(meet(mount, tip, *edge) for edge in edges(part) + edges(box)) == 1:
                    clamps[mount, tip] = push
    return pegs, clamps


def hold(contacts):
    rows = [(*push, cross(point, push)) for point, push in contacts]
    loads = [
        (-1) ** index * (a[2] * cross(b, c) + b[2] * cross(c, a) + c[2] * cross(a, b))
        for index, (a, b, c) in enumerate(combinations(rows, 3))
    ]
    return min(loads) > 0 or max(loads) < 0


def points_in(text):
    return [(Fraction(x), Fraction(y)) for x, y in re.findall(r"\((\S+), (\S+)\)", text)]


def velocity(motion, point):
    [named] = points_in(motion)
    if motion.startswith("slide"):
        assert named != (0, 0)
        return named
    x, y = minus(point, named)
    return (-y, x) if "counterclockwise" in motion else (y, -x)


def random_job(rng):
    """A star-shaped part, a square cutter's area, and one placement."""
    rays = [(1, 0), (1, 1), (0, 1), (-1, 1), (-1, 0), (-1, -1), (0, -1), (1, -1)]
    run, rise = rng.choice([(1, 0), (0, 1), (-1, 0), (4, 3), (-3, 4)])
    reaches = [1, 2, 3] if run * rise == 0 else [2.5, 5, 10]
    star = [(x * reach, y * reach) for x, y in rays for reach in [rng.choice(reaches)]]
    part = [b for (a, b), (_, c) in edges(edges(star)) if cross(minus(b, a), minus(c, b)) != 0]
    x, y = rng.randint(-8, 4) / 2, rng.randint(-8, 4) / 2
    return {
        "pitch": 1,
        "clamp_length": rng.choice([0.25, 1, 2.5]),
        "part": part,
        "cutter_areas": [[(x, y), (x + 2, y), (x + 2, y + 2), (x, y + 2)]],
        "placements": [{"at": (rng.randint(-3, 3), rng.randint(-3, 3)), "turn": (run, rise)}],
    }


def placed(shape, placement):
    (run, rise), (at_x, at_y) = placement["turn"], placement["at"]
    length = math.isqrt(run * run + rise * rise)
    cos, sin = Fraction(run, length), Fraction(rise, length)
    exact = [(Fraction(x), Fraction(y)) for x, y in shape]
    return [(x * cos - y * sin + at_x, x * sin + y * cos + at_y) for x, y in exact]


def check(job):
    """Returns how many arrangements hold."""
    [placement], [box] = job["placements"], job["cutter_areas"]
    part, box = placed(job["part"], placement), placed(box, placement)
    pegs, clamps = find_places(part, box, Fraction(job["clamp_length"]))
    command = [os.environ["PROGRAM"], "-", "--all"]
    result = subprocess.run(command, input=json.dumps(job), text=True, capture_output=True)

    seen, held = set(), 0
    entries = re.findall(r"(pegs .*)\n(?: +can (.*))?", result.stdout)
    for line, motion in entries:
        *holes, mount, tip = points_in(line)
        assert len({*holes, tip}) == 4, (job, line)
        assert all(hole in pegs for hole in holes) and (mount, tip) in clamps, (job, line)
        seen.add((frozenset(holes), mount, tip))
        contacts = [(hole, pegs[hole]) for hole in holes] + [(tip, clamps[mount, tip])]
        if motion:
            assert all(dot(velocity(motion, at), push) >= 0 for at, push in contacts), (job, line)
        else:
            assert hold(contacts), (job, line)
            held += 1

    possible = sum(math.comb(len(pegs) - (tip in pegs), 3) for _, tip in clamps)
    assert len(entries) == len(seen) == possible, job
    assert result.returncode == (0 if held else 1), (job, result.stderr)
    return held


held_counts = [check(random_job(random.Random(seed))) for seed in range(30)]
assert sum(count > 0 for count in held_counts) >= 10, held_counts
