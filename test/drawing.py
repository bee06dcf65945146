#!/usr/bin/env python3
"""Checks where the built program draws everything for random jobs, against the model's board."""
import math
import re
from itertools import product

from helpers.jobs import random_job
from helpers.model import boards_of
from helpers.reports import points_in, read_clamp
from helpers.seeds import Tally, check_seeds
from helpers.sheets import check_layout, draw_sheet, words_of

SLACK = 0.3  # In pixels. The drawing rounds to a tenth, and the View is fitted to rounded corners.
MIN_HOLE_SPACING = 6

tried = Tally(
    "holes",
    "no holes",
    "a cutter's area",
    "a slanted placement",
)


def numbers(text):
    return [float(number) for number in re.findall(r"-?[\d.]+", text)]


def pixels(text):
    return list(zip(numbers(text)[::2], numbers(text)[1::2]))


def bounds(points):
    xs, ys = zip(*points)
    return min(xs), min(ys), max(xs), max(ys)


class View:
    """The one zoom and shift, with y running up, that puts the part where it was drawn."""

    def __init__(self, part, drawn):
        self.left, bottom, right, self.top = bounds(part)
        self.x, self.y, drawn_right, drawn_bottom = bounds(drawn)
        self.size = drawn_right - self.x + drawn_bottom - self.y
        self.zoom = self.size / (right - self.left + self.top - bottom)

    def pixel(self, x, y):
        return (self.x + (x - self.left) * self.zoom, self.y + (self.top - y) * self.zoom)

    def shows(self, point, pixel):
        # An error in the zoom grows with the distance from the part.
        reach = max(1, math.dist(pixel, (self.x, self.y)) / self.size)
        return math.dist(self.pixel(*point), pixel) < SLACK * reach

    def shows_shape(self, shape, drawn):
        return len(drawn) == len(shape) and any(
            all(map(self.shows, corners[start:] + corners[:start], drawn))
            for corners in (shape, shape[::-1])
            for start in range(len(shape))
        )


def check_arrow(view, arrow, point, push):
    x, y, degrees = numbers(arrow.get("transform"))
    assert view.shows(point, (x, y))
    assert abs(math.remainder(degrees - math.degrees(math.atan2(-push[1], push[0])), 360)) < 0.051


def check_holes(view, pitch, path, size):
    """Each row is a line with a dot at its start, and then one after each gap."""
    if path is None:
        assert pitch * view.zoom < MIN_HOLE_SPACING + SLACK
        tried.add("no holes")
        return

    dash, gap = numbers(path.get("stroke-dasharray"))
    assert dash == 0 and gap >= MIN_HOLE_SPACING
    drawn = set()
    for x, y, end in map(numbers, path.get("d").split("M")[1:]):
        for dot in range(int((end - x) / gap) + 1):
            pixel = (x + dot * gap, y)
            column = round((view.left + (pixel[0] - view.x) / view.zoom) / pitch)
            row = round((view.top - (y - view.y) / view.zoom) / pitch)
            assert view.shows((column * pitch, row * pitch), pixel)
            drawn.add((column, row))

    left, bottom, right, top = bounds(drawn)
    for hole in product(range(left - 1, right + 2), range(bottom - 1, top + 2)):
        is_in_view = all(1 < at < size - 1 for at in view.pixel(hole[0] * pitch, hole[1] * pitch))
        assert hole in drawn or not is_in_view
    tried.add("holes")


def check_board(board, picture, holes, clamp):
    size = float(picture.get("width"))
    outline = pixels(picture.find("*[@class='part']").get("points"))
    view = View(board.part, outline)
    assert view.shows_shape(board.part, outline)
    areas = picture.find("*[@class='cutter area']")
    for area, drawn in zip(board.areas, areas, strict=True):
        assert view.shows_shape(area, pixels(drawn.get("points")))
        tried.add("a cutter's area")

    check_holes(view, board.pitch, picture.find("*[@class='holes']/*"), size)
    pegs = picture.find("*[@class='peg']")
    for hole, circle, arrow in zip(holes, pegs[::2], pegs[1::2], strict=True):
        assert view.shows(hole, numbers(circle.get("transform")))
        check_arrow(view, arrow, hole, board.pegs[hole])

    mount, _, tip = clamp
    body, circle = picture.findall("*[@class='body']")
    start, end = pixels(body.get("d"))
    assert view.shows(mount, start) and view.shows(tip, end)
    assert view.shows(mount, numbers(circle.get("transform")))
    check_arrow(view, picture.find("*[@class='clamp']/*"), tip, board.clamps[clamp])

    # The part and the clamp are in view, and fill most of it.
    left, top, right, bottom = bounds(outline + [start])
    assert 0 < min(left, top) and max(right, bottom) < size < 1.5 * max(right - left, bottom - top)


def box_of(panel):
    x, y = numbers(panel.get("transform"))
    return x, y, x + float(panel.find("{*}svg").get("width")), y + float(panel[-1].get("y"))


def check(job, _seed):
    boards, sheet = boards_of(job), draw_sheet(job)
    panels = sheet.findall("{*}g")
    check_layout(sheet, [box_of(panel) for panel in panels])
    for panel in panels:
        title, pegs, clamp = words_of(panel)
        index = int(title.split(".")[0]) - 1
        check_board(boards[index], panel.find("{*}svg"), points_in(pegs), read_clamp(clamp))
        tried.add("a slanted placement", 0 not in job["placements"][index].get("turn", [0]))


def job_to_draw(seed):
    job = random_job(seed)
    # A long clamp shrinks the picture until its holes run together.
    if seed % 3 == 0 and job["pitch"] < 1000:
        job["clamp_length"] = 50 * job["pitch"]
    return job


check_seeds(range(1000, 1200), job_to_draw, check)
tried.check()
