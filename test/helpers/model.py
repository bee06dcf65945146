"""The spec, worked in fractions. It shares no code with the program, and not its methods either."""
import math
from collections import Counter
from fractions import Fraction
from itertools import combinations, product

HEADINGS = {(1, 0): "right", (-1, 0): "left", (0, 1): "up", (0, -1): "down"}


def minus(a, b):
    return (a[0] - b[0], a[1] - b[1])


def moved(point, direction, amount=1):
    return (point[0] + direction[0] * amount, point[1] + direction[1] * amount)


def dot(a, b):
    return a[0] * b[0] + a[1] * b[1]


def cross(a, b):
    return a[0] * b[1] - a[1] * b[0]


def edges(shape):
    return list(zip(shape, shape[1:] + shape[:1]))


def is_on(point, a, b):
    to_a, to_b = minus(a, point), minus(b, point)
    return cross(to_a, to_b) == 0 and dot(to_a, to_b) <= 0


def meet(a, b, c, d):
    first, second, gap = minus(b, a), minus(d, c), minus(c, a)
    area = cross(first, second)
    if area == 0:
        return is_on(a, c, d) or is_on(b, c, d) or is_on(c, a, b)
    return 0 <= cross(gap, second) / area <= 1 and 0 <= cross(gap, first) / area <= 1


def covers(shape, point):
    """Follows a slanted ray that passes through no corner, and counts the edges that it meets."""
    if any(is_on(point, *edge) for edge in edges(shape)):
        return True
    rays = ((1, slope) for slope in range(1, len(shape) + 2))
    ray = next(ray for ray in rays if all(cross(ray, minus(at, point)) != 0 for at in shape))
    far = moved(point, ray, max(at[0] for at in shape) - point[0] + 1)
    return sum(meet(point, far, *edge) for edge in edges(shape)) % 2 == 1


def push_on(part, a, b):
    """Finds the inner side of an edge by looking just beside it."""
    middle, push = moved(a, minus(b, a), Fraction(1, 2)), (a[1] - b[1], b[0] - a[0])
    while sum(meet(middle, moved(middle, push), *edge) for edge in edges(part)) > 1:
        push = (push[0] / 2, push[1] / 2)
    return push if covers(part, moved(middle, push)) else (-push[0], -push[1])


def corners(points):
    distinct = [a for a, b in edges(points) if a != b]
    return [b for (a, b), (_, c) in edges(edges(distinct)) if not is_on(b, a, c)]


def placed(shape, placement):
    (run, rise), (at_x, at_y) = placement.get("turn", (1, 0)), placement["at"]
    length = math.isqrt(run * run + rise * rise)
    cos, sin = Fraction(run, length), Fraction(rise, length)
    return [(x * cos - y * sin + at_x, x * sin + y * cos + at_y) for x, y in shape]


class Board:
    """One placement of a job. A place is a peg's hole, or a clamp's (mount, heading, tip).

    `pegs` and `clamps` give the push of each usable place, and `ruled_out` why the rest aren't.
    """

    def __init__(self, job, placement):
        self.pitch = job["pitch"]
        self.clamp_length = job.get("clamp_length", self.pitch)
        self.part = placed(corners(job["part"]), placement)
        self.areas = [placed(corners(area), placement) for area in job.get("cutter_areas", [])]
        self.pegs, self.clamps, self.ruled_out = {}, {}, {}
        for a, b in edges(self.part):
            push = push_on(self.part, a, b)
            for step in HEADINGS:
                if dot(step, push) > 0:
                    for tip in self.crossings(a, b, across=abs(step[0])):
                        self.try_peg(tip, push)
                        self.try_clamp(tip, step, push)

    def crossings(self, a, b, across):
        low, high = sorted((a[across] / self.pitch, b[across] / self.pitch))
        for line in range(math.ceil(low), math.floor(high) + 1):
            yield moved(a, minus(b, a), (line * self.pitch - a[across]) / (b[across] - a[across]))

    def try_peg(self, hole, push):
        if hole[0] % self.pitch or hole[1] % self.pitch:
            return
        if hole in self.part:
            self.ruled_out[hole] = "on a corner"
        elif any(covers(area, hole) for area in self.areas):
            self.ruled_out[hole] = "in the cutter's area"
        else:
            self.pegs[hole] = push

    def try_clamp(self, tip, step, push):
        nearest = moved(tip, step, -self.clamp_length)
        mount = moved(nearest, step, -(dot(nearest, step) % self.pitch))
        clamp = (mount, HEADINGS[step], tip)
        borders = [edge for area in self.areas for edge in edges(area)]
        if tip in self.part:
            self.ruled_out[clamp] = "on a corner"
        elif sum(meet(mount, tip, *edge) for edge in edges(self.part)) > 1:
            self.ruled_out[clamp] = "through the part"
        elif any(covers(area, tip) for area in self.areas) or any(
            meet(mount, tip, *border) for border in borders
        ):
            self.ruled_out[clamp] = "in the cutter's area"
        else:
            self.clamps[clamp] = push

    def squareness(self, clamp):
        """The square of the sine of the angle between a clamp and the edge that it touches."""
        mount, _, tip = clamp
        [along] = [minus(b, a) for a, b in edges(self.part) if is_on(tip, a, b)]
        body = minus(tip, mount)
        return cross(body, along) ** 2 / (dot(body, body) * dot(along, along))

    def arrangement_count(self):
        return sum(math.comb(len(self.pegs) - (tip in self.pegs), 3) for *_, tip in self.clamps)


def boards_of(job):
    return [Board(job, placement) for placement in job["placements"]]


def hold(contacts):
    """Four pushes hold a part if they can balance, with none of them idle."""
    rows = [(*push, cross(point, push)) for point, push in contacts]
    loads = [
        (-1) ** index * (a[2] * cross(b, c) + b[2] * cross(c, a) + c[2] * cross(a, b))
        for index, (a, b, c) in enumerate(combinations(rows, 3))
    ]
    return min(loads) > 0 or max(loads) < 0


def turned(point, center, sense):
    """Turns a point by a real angle, though one that's far finer than anything in a job."""
    half_tangent = Fraction(sense, 10**100)
    cos, sin = 1 - half_tangent**2, 2 * half_tangent
    x, y = minus(point, center)
    return moved(center, (x * cos - y * sin, x * sin + y * cos), 1 / (1 + half_tangent**2))


def can_be_met(bounds):
    """Can a * x + b * y + c be above 0 for each strict bound, and at least 0 for the rest?"""
    for axis in (0, 1):
        lower, upper = ([at for at in bounds if at[0][axis] * sign > 0] for sign in (1, -1))
        bounds = [at for at in bounds if at[0][axis] == 0] + [
            ([q * low[axis] - p * high[axis] for p, q in zip(low, high)], one or other)
            for (low, one), (high, other) in product(lower, upper)
        ]
    return all(c > 0 or (c == 0 and not is_strict) for (_, _, c), is_strict in bounds)


def can_move(contacts):
    """Is there a slide, or a turn about a fixed center, that drives no contact into the part?"""
    pushes = [push for _, push in contacts]
    slides = [(-y * sign, x * sign) for x, y in pushes for sign in (1, -1)]
    if any(all(dot(slide, push) >= 0 for push in pushes) for slide in slides):
        return True

    def centers(point, push, sense):
        """A center is to one side of the line of the push, or on it and not past the contact."""
        side = [sense * term for term in (-push[1], push[0], cross(point, push))]
        behind = [-push[0], -push[1], dot(point, push)]
        return [[(side, True)], [(side, False), (behind, False)]]

    return any(
        can_be_met(sum(choice, []))
        for sense in (1, -1)
        for choice in product(*(centers(*contact, sense) for contact in contacts))
    )


def turns_to_try(job):
    if "turns" in job:
        lowest = [(x // math.gcd(x, y), y // math.gcd(x, y)) for x, y in job["turns"]]
        return list(dict.fromkeys(lowest))
    slopes = {Fraction(0)}
    for a, b in edges(corners(job["part"])):
        x, y = minus(b, a)
        if x * y != 0:
            slopes.add(max(-y / x, x / y))  # Onto a row, or onto a column.
    turns = [(slope.denominator, slope.numerator) for slope in sorted(slopes)]
    return [turn for turn in turns if math.isqrt(dot(turn, turn)) ** 2 == dot(turn, turn)]


def is_within_limits(job, placement):
    divisor = math.lcm(*((at * 10_000).denominator for at in placement["at"]))
    length = math.isqrt(dot(placement["turn"], placement["turn"]))
    points = placed(sum(job.get("cutter_areas", []), job["part"]), placement)
    sizes = [job["pitch"], job.get("clamp_length", 0), *(abs(at) for at in sum(points, ()))]
    return max(sizes) * length * divisor <= 10_000_000


def holes_in(points, pitch):
    """Every hole in the box around some points."""
    spans = [range(math.ceil(min(at) / pitch), max(at) // pitch + 1) for at in zip(*points)]
    return [(column * pitch, row * pitch) for column, row in product(*spans)]


def positions_with_three_holes(part, pitch):
    """Puts one edge on the hole at (0, 0), and slides it until another edge is on a hole."""
    pairs = Counter()
    for (a, b), (c, d) in combinations(edges(part), 2):
        first, second = minus(b, a), minus(d, c)
        if cross(first, second) == 0:
            continue
        for hole in holes_in([minus(far, near) for near in (a, b) for far in (c, d)], pitch):
            gap = minus(minus(c, a), hole)
            shares = [cross(gap, along) / cross(first, second) for along in (second, first)]
            if 0 < min(shares) and max(shares) < 1:
                pairs[tuple(-at % pitch for at in moved(a, first, shares[0]))] += 1
    return [at for at, count in pairs.items() if count > 1]


def widest_hold(board):
    """Twice the area of the largest triangle of pegs that some clamp completes, or None."""
    trios = combinations(board.pegs, 3)
    ranked = [(abs(cross(minus(b, a), minus(c, a))), a, b, c) for a, b, c in trios]
    for area, *holes in sorted(ranked, reverse=True):
        pegs = [(hole, board.pegs[hole]) for hole in holes]
        if any(hold(pegs + [(tip, push)]) for (*_, tip), push in board.clamps.items()):
            return area


def search(job):
    """Returns the turns tried, the placements that hold, in order, and if any was skipped."""
    wanted = turns_to_try(job)
    turns = [turn for turn in wanted if is_within_limits(job, {"at": (0, 0), "turn": turn})]
    ranked, skips_some = [], turns != wanted
    for index, turn in enumerate(turns):
        part = placed(corners(job["part"]), {"at": (0, 0), "turn": turn})
        for x, y in positions_with_three_holes(part, job["pitch"]):
            placement = {"at": (x, y), "turn": turn}
            if not is_within_limits(job, placement):
                skips_some = True
            elif (area := widest_hold(Board(job, placement))) is not None:
                ranked.append(((-area, index, y, x), placement))
    return turns, [placement for _, placement in sorted(ranked)], skips_some
