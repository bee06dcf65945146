#!/usr/bin/env python3
"""Measures every word that the built program draws for random jobs, as set in DejaVu Sans."""
import random
import re
from fractions import Fraction

from helpers.seeds import Tally, check_seeds
from helpers.sheets import check_layout, draw_sheet

# The font's own figures, in 2048ths of its size. The widths are those of ' ' to '~'.
ASCENT, DESCENT = 1901, 483
WIDTHS = {
    "normal": """
        651 821 942 1716 1303 1946 1597 563 799 799 1024 1716 651 739 651 690 1303 1303 1303 1303
        1303 1303 1303 1303 1303 1303 690 690 1716 1716 1716 1087 2048 1401 1405 1430 1577 1294
        1178 1587 1540 604 604 1343 1141 1767 1532 1612 1235 1612 1423 1300 1251 1499 1401 2025
        1403 1251 1403 799 690 799 1716 1024 1024 1255 1300 1126 1300 1260 721 1300 1298 569 569
        1186 569 1995 1298 1253 1300 1300 842 1067 803 1298 1212 1675 1212 1212 1075 1303 690 1303
        1716""".split(),
    "bold": """
        713 934 1067 1716 1425 2052 1786 627 936 936 1071 1716 778 850 778 748 1425 1425 1425 1425
        1425 1425 1425 1425 1425 1425 819 819 1716 1716 1716 1188 2048 1585 1561 1503 1700 1399
        1399 1681 1714 762 762 1587 1305 2038 1714 1741 1501 1741 1577 1475 1397 1663 1585 2259
        1579 1483 1485 936 748 936 1716 1024 1024 1382 1466 1214 1466 1389 891 1466 1458 702 702
        1362 702 2134 1458 1407 1466 1466 1010 1219 979 1458 1335 1892 1321 1335 1192 1458 748 1458
        1716""".split(),
}
LEAST_SIZES = {"text": 12, ".title": 14}
MIN_GAP = 10  # In pixels, beside a line. Any less, and two numbers could read as one.

tried = Tally("long title", "long pegs", "long clamp", "no panels")


def box_of_words(text, style):
    selector = "." + text.get("class") if text.get("class") else "text"
    rule = re.search(re.escape(selector) + r" \{(.*)\}", style)[1]
    size = float(re.search(r"font-size: ([\d.]+)px", rule)[1])
    assert size >= LEAST_SIZES[selector]
    widths = WIDTHS["bold" if "bold" in rule else "normal"]
    words = " ".join("".join(text.itertext()).split())
    width = sum(int(widths[ord(letter) - 32]) for letter in words) * size / 2048
    width += sum(float(span.get("dx", 0)) for span in text)
    if width > 380:
        tried.add("long " + (words.split()[0] if selector == "text" else "title"))
    x, y = float(text.get("x", 0)), float(text.get("y"))
    return x, y - ASCENT * size / 2048, x + width + MIN_GAP, y + DESCENT * size / 2048


def boxes_in(group, style):
    """Where each line of words and each picture is, in the order that they're drawn."""
    for item in group:
        tag = item.tag.split("}")[1]
        if tag == "text":
            yield box_of_words(item, style)
        elif tag == "svg":
            x, y, width, height = (float(item.get(at, 0)) for at in ("x", "y", "width", "height"))
            yield x, y, x + width, y + height
        elif tag == "g":
            shift = re.fullmatch(r"translate\((.*),(.*)\)", item.get("transform"))
            x, y = map(float, shift.groups())
            for left, top, right, bottom in boxes_in(item, style):
                yield x + left, y + top, x + right, y + bottom


def check(job, seed):
    for notation in [], ["--decimals"]:
        sheet = draw_sheet(job, "-n", str(1 + seed % 4), *notation)
        boxes = list(boxes_in(sheet, sheet.find("{*}style").text))
        check_layout(sheet, boxes)
        tried.add("no panels", len(boxes) == 1)


def random_plate(seed):
    """Fine corners make long fractions, and a plate that's typed far away has long decimals."""
    rng = random.Random(seed)
    parts = 10 ** rng.randint(0, 3)
    corners = [(0, 0), (140, 0), (171, 58), (96, 113), (-17, 83)]

    def near(at):
        return at and at + Fraction(rng.randint(-9 * parts, 9 * parts), parts)

    pitch = Fraction(rng.choice(["25", "25.4", "12.3456"]))
    job = {"pitch": pitch, "part": [(near(x), near(y)) for x, y in corners]}
    if rng.random() < 0.3:
        job["part"][-1] = (0, job["part"][-1][1])
        job["placements"] = [{"at": [pitch * rng.randint(-300_000, 300_000) for _ in "xy"]}]
    elif rng.random() < 0.5:
        job["turns"] = [rng.choice([(4, 3), (-12, -5)])]
    return job


check_seeds(range(150), random_plate, check)
tried.check()
