"""Reads the built program's report, and checks it against the spec worked in fractions."""
import math
import re
from fractions import Fraction

from .model import boards_of, can_move, cross, dot, hold, minus, turned
from .program import run
from .seeds import Tally

tried = Tally(
    "a job that holds",
    "a job that doesn't hold",
    "a slanted placement that holds",
    "an order that the clamps decide",
    "jam",
    "slide",
    "turn clockwise",
    "turn counterclockwise",
    "peg on a corner",
    "peg in the cutter's area",
    "clamp on a corner",
    "clamp through the part",
    "clamp in the cutter's area",
)


def points_in(text):
    return [(Fraction(x), Fraction(y)) for x, y in re.findall(r"\((\S+), (\S+)\)", text)]


def read_clamp(text):
    [(mount, heading, tip)] = re.findall(r"clamp from (\(.*?\)) (\w+) to (\(.*?\))", text)
    return (*points_in(mount), heading, *points_in(tip))


def velocity(motion, point):
    [named] = points_in(motion)
    if "slide" in motion:
        assert named != (0, 0)
        return named
    x, y = minus(point, named)
    return (-y, x) if "counterclockwise" in motion else (y, -x)


def ends_up_inside(motion, point, push):
    """Carries the motion out a little way, and sees where the contact then is on the part."""
    [named] = points_in(motion)
    if "slide" in motion:
        return dot(named, push) < 0
    seen_at = turned(point, named, -1 if "counterclockwise" in motion else 1)
    return dot(minus(seen_at, point), push) > 0


def check_motion(motion, contacts):
    """The part can make the motion, or else it's said to jam, and there's none that it can make."""
    assert all(dot(velocity(motion, at), push) >= 0 for at, push in contacts), (motion, contacts)
    jams = any(ends_up_inside(motion, at, push) for at, push in contacts)
    assert jams == motion.startswith("start to ") == motion.endswith(", but then jams"), motion
    assert not (jams and can_move(contacts)), (motion, contacts)
    tried.add("jam" if jams else re.match(r"slide|turn \w+", motion)[0])


def sections(report):
    """Returns the lines that are under each heading, with a motion joined to its arrangement."""
    found = {}
    for line in report.replace("\n      can ", "; can ").splitlines()[2:]:
        if line.startswith("    "):
            entries.append(line.strip())
        else:
            entries = found[line.strip()] = []
    return found


def check_title(number, placement, title):
    run, rise = placement.get("turn", (1, 0))
    factor = math.gcd(run, rise)
    turn = "" if run == factor and rise == 0 else f", turned to [{run // factor}, {rise // factor}]"
    assert re.sub(r"\(.*\)", "AT", title) == f"Placement {number}: at AT{turn}", title
    assert points_in(title) == [placement["at"]], title


def check_ruled_out(board, lines):
    found = {}
    for line in lines:
        place, reason = line.split(": ")
        found[points_in(place)[0] if place.startswith("peg ") else read_clamp(place)] = reason
        tried.add(f"{place.split()[0]} {reason}")
    assert found == board.ruled_out and len(lines) == len(found), lines


def read_arrangement(board, text):
    """Returns its places, and the point and push of each."""
    holes, clamp = points_in(text.split("clamp")[0]), read_clamp(text)
    assert len(holes) == 3 and len({*holes, clamp[2]}) == 4, text
    assert all(hole in board.pegs for hole in holes) and clamp in board.clamps, text
    contacts = [(hole, board.pegs[hole]) for hole in holes] + [(clamp[2], board.clamps[clamp])]
    return frozenset([*holes, clamp]), contacts


def check_arrangements(number, board, holding, rejected):
    seen, ranks = set(), []
    for rank, line in enumerate(holding, 1):
        assert line.startswith(f"{number}.{rank}  pegs "), line
        places, contacts = read_arrangement(board, line)
        assert hold(contacts), line
        seen.add(places)
        a, b, c = (point for point, _ in contacts[:3])
        ranks.append((abs(cross(minus(b, a), minus(c, a))), board.squareness(read_clamp(line))))
    assert ranks == sorted(ranks, reverse=True), holding
    tried.add("an order that the clamps decide", len(set(ranks)) > len({area for area, _ in ranks}))

    for line in rejected:
        arrangement, motion = line.split("; can ")
        places, contacts = read_arrangement(board, arrangement)
        check_motion(motion, contacts)
        seen.add(places)
    assert len(holding) + len(rejected) == len(seen) == board.arrangement_count()


def check_placement(number, placement, board, report):
    """Returns how many arrangements hold."""
    title, places = report.splitlines()[:2]
    check_title(number, placement, title)
    assert places == f"  Places: {len(board.pegs)} for a peg, {len(board.clamps)} for a clamp"
    lists = sections(report)
    ruled_out, holding, rejected = lists.values()
    counts = {"Ruled out": ruled_out, "Holding": holding, "Rejected": rejected}
    assert list(lists) == [f"{heading}: {len(lines)}" for heading, lines in counts.items()]
    check_ruled_out(board, ruled_out)
    check_arrangements(number, board, holding, rejected)
    is_slanted = 0 not in placement.get("turn", [0])
    tried.add("a slanted placement that holds", bool(holding) and is_slanted)
    return len(holding)


def check_shortened(whole, short, limit):
    """A limit keeps the counts, and the start of each list."""
    assert short.splitlines()[:2] == whole.splitlines()[:2]
    assert list(sections(short).items()) == [
        (heading + f" ({limit} shown)" * (len(lines) > limit), lines[:limit])
        for heading, lines in sections(whole).items()
    ], short


def check_report(job, limit):
    boards = boards_of(job)
    result = run(job, "--all")
    reports = result.stdout.split("\n\n")
    assert len(reports) == len(boards), result.stderr
    held = sum(
        check_placement(index + 1, job["placements"][index], boards[index], report)
        for index, report in enumerate(reports)
    )
    shortened = run(job) if limit == 4 else run(job, "-n", str(limit))
    for whole, short in zip(reports, shortened.stdout.split("\n\n"), strict=True):
        check_shortened(whole, short, limit)
    assert result.returncode == shortened.returncode == (0 if held else 1), result.stderr
    tried.add("a job that holds" if held else "a job that doesn't hold")
