# Three Pegs and a Clamp

Finds ways to hold a flat part on a pegboard with three pegs and one clamp, so that it can neither slide nor turn, even with no friction.

    stet release -o out/pegs
    out/pegs examples/bracket.json -n 1 -o out/bracket.svg

The report begins:

    Placement 1: at (0, 0)
      Places: 9 for a peg, 15 for a clamp
      Ruled out: 20 (1 shown)
        peg (0, 0): on a corner
      Holding: 70 (1 shown)
        1.1  pegs (10, 0) (70, 10) (0, 30), clamp from (40, 40) left to (24, 40)
      Rejected: 938 (1 shown)
        pegs (10, 0) (20, 0) (30, 0), clamp from (50, -10) up to (50, 0)
          can slide in direction (1, 0)

It lists four entries under each heading, or N with `-n N`, or every one with `--all`. `-o FILE` draws the listed arrangements that hold, as SVG. Positions are on the board, and a clamp runs from the hole that it's mounted in to its tip.

It exits with 0 if some arrangement holds the part, 1 if none does, 2 for a bad job or option, and 3 if the drawing can't be saved.

## The job
A job is a JSON file, or `-` for standard input. Use any one unit throughout. x runs right, and y runs up.

| Field | Meaning |
|-|-|
| `pitch` | The distance between holes. There's a hole at (0, 0). |
| `part` | The outline's corners, `[[x, y], …]`, either way around. It may not cross or touch itself. |
| `cutter_areas` | Optional. Polygons that the cutter must reach. They're given in the part's coordinates, and move with it. |
| `placements` | Each is `{"at": [x, y], "turn": [run, rise]}`. The part's origin goes to `at`, and its x axis points along `turn`, which is `[1, 0]` if left out. |
| `clamp_length` | Optional. The least distance from a clamp's hole to its tip. It's one pitch if left out. |

The arithmetic is exact, which sets three limits:
- Numbers have at most four decimal places.
- A turn is two 32-bit whole numbers whose length is also whole, such as `[0, 1]` (90°), `[4, 3]` (about 36.9°) or `[12, 5]` (about 22.6°).
- Lengths and placed coordinates go up to 10,000,000, divided by the length of the turn in its lowest terms.

Every three pegs are tried with every clamp. 100 places for each take about a second, and twice as many take 16 times as long.

## What's proved
These are proved of the part and the cutter's areas as they lie on the board:
- The contacts of an accepted arrangement block every way in which the part could start to slide or turn.
- A rejected arrangement has a motion that moves the part, and whose start none of its four contacts blocks.
- Each peg stands in a hole. Each clamp is mounted in a hole, runs along its row or column, and comes at its edge from the outer side.
- Each peg and each clamp's tip touches an edge between its corners, and pushes square to it, toward its inner side.
- No point of a clamp touches any other edge of the part, or the border of a cutter's area.
- No peg or clamp's hole is at a point that was found to be in a cutter's area.

## What's only tested
- Reading the job, refusing outlines that touch themselves, and turning and shifting the part.
- Finding which side of an outline is the inner one, and whether a point is in a cutter's area.
- That no place or arrangement is missed, that arrangements use only the places that were found, and that no two contacts share a point.
- The report's words and numbers, its order, and the drawing.
- That no number within the limits overflows. That's also checked at run time, and would stop the program.

test/oracle.py works random jobs out again in fractions, and checks each arrangement and motion that the built program prints for them.
