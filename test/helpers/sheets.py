"""Has the built program draw a job, and checks what goes for any sheet of panels."""
import re
import xml.etree.ElementTree as xml
from itertools import combinations

from .program import run


def draw_sheet(job, *options):
    """Checks that the panels have the report's words, whole and in order, and returns the sheet."""
    report = run(job, *options, "-o", "sheet.svg").stdout
    sheet = xml.parse("sheet.svg").getroot()
    titles = dict(re.findall(r"^Placement (\d+): (.*)", report, re.MULTILINE))
    assert [words_of(panel) for panel in sheet.findall("{*}g")] == [
        [f"{number}.{rank}: {titles[number]}", pegs, clamp]
        for number, rank, pegs, clamp in re.findall(r"(\d+)\.(\d+)  (pegs .*), (clamp .*)", report)
    ]
    return sheet


def words_of(panel):
    """Its title, its pegs and its clamp."""
    return [text.text for text in panel.findall("{*}text")]


def check_layout(sheet, boxes):
    """Each (left, top, right, bottom) is on the sheet, and is left of or above the later ones."""
    width, height = float(sheet.get("width")), float(sheet.get("height"))
    for left, top, right, bottom in boxes:
        assert left >= 0 and top >= 0 and right <= width and bottom <= height, "it's off the sheet"
    for earlier, later in combinations(boxes, 2):
        assert earlier[2] <= later[0] or earlier[3] <= later[1], "two things overlap"
