# Three Pegs and a Clamp

This program finds ways to hold a flat part for machining, on a board that's drilled with a regular grid of holes. You give it the part's outline, and the areas that the cutter must reach. It tells you where to put three pegs and one clamp so that the part can neither slide nor turn, even with no friction, and so that none of them is in the cutter's way.

**It treats a peg as a point, and a clamp as a line.** A listed hole has its center on the part's outline, so a real peg in that hole would overlap the part by its radius. You have to allow for that, and for the width of your clamp.

## Running a job
A *job* is a JSON file. This one is examples/bracket.json:

    {
      "pitch": 10,
      "part": [[0, 0], [70, 0], [70, 15], [45, 25], [30, 25], [20, 50], [0, 50]],
      "cutter_areas": [
        [[32, -6], [48, -6], [48, 12], [32, 12]],
        [[-6, 34], [12, 34], [12, 56], [-6, 56]]
      ],
      "placements": [
        {"at": [0, 0]},
        {"at": [2, 4], "turn": [4, 3]},
        {"at": [5, 0]}
      ]
    }

The board has a hole every 10 units. The part is a bracket with seven corners, and the cutter must reach two rectangles. Each of the three *placements* is a way to lay the bracket on the board, and the second also turns it. If you don't know where your part should lie, the program can [find the placements](#finding-placements).

Run these commands from the project's folder. The first builds the program, and the second runs the job:

    stet release -o out/pegs
    out/pegs examples/bracket.json -n 1 -o out/bracket.svg

`-n 1` lists one entry under each heading. You get four without it, and every one with `--all`. `-o` saves a drawing of the listed arrangements that hold, as SVG.

## Reading the report
The report has a section for each placement, and begins:

    Placement 1: at (0, 0)
      Places: 9 for a peg, 15 for a clamp
      Ruled out: 20 (1 shown)
        peg (0, 0): on a corner
      Holding: 70 (1 shown)
        1.1  pegs (10, 0) (70, 10) (0, 30), clamp from (40, 40) left to (24, 40)
      Rejected: 938 (1 shown)
        pegs (10, 0) (20, 0) (30, 0), clamp from (50, -10) up to (50, 0)
          can slide in direction (1, 0)

Every position is on the board, where x runs right and y runs up. An *arrangement* is three pegs and one clamp.
- **Places** counts the places on the outline that can take a peg or a clamp.
- **Ruled out** lists the ones that can't, and says why.
- **Holding** lists the arrangements that hold the part, with the best first. To set up 1.1, put pegs in the holes at (10, 0), (70, 10) and (0, 30), and lay the part against them. Then mount the clamp in the hole at (40, 40), and tighten it leftward until its tip meets the part at (24, 40). The drawing has a panel with the same number.
- **Rejected** lists the arrangements that don't hold, each with a slide or a turn that the part can really make.

The best arrangement is the one whose pegs make the largest triangle. Among equal triangles, it's the one whose clamp is nearest to square with the edge that it touches. The ranking ignores how hard the pegs are loaded, and asks for no margin from a corner or a cutter's area, so look at an arrangement before you use it.

A few rejected arrangements leave no free slide or turn, as when a square has a contact in the middle of each side. Those say that the part "can start to turn …, but then jams": nothing resists the start of that turn, so the part isn't held firmly. A part that's said to jam may still work loose along a curved path.

The program exits with 0 if some arrangement holds the part, 1 if none was found, 2 for a bad job or option, and 3 if the drawing can't be saved. If the report can't be written, it exits with 101, or with 141 for a closed pipe, as after `| head`.

## The drawing
The drawing is saved even if nothing holds the part, and then says so. It's saved after the report is written, so if that fails, its file may still hold an earlier drawing.

The program refuses to draw over the job's file, whether that's named or redirected to standard input. But a job that's piped in, as by `cat job | pegs - -o job`, isn't protected from being drawn over.

No line of the drawing wraps. All of its panels widen to fit the longest title or caption, so no number is cut off. That goes by the widths of DejaVu Sans. If you don't have that font and your viewer uses a wider one, long lines may not fit.

## Finding placements
If you leave `placements` out of the job, the program searches for them. examples/plate.json does that:

    {
      "pitch": 25,
      "part": [[0, 0], [140, 0], [171, 58], [96, 113], [-17, 83]]
    }

Run it in the same way:

    out/pegs examples/plate.json -n 1

The report begins:

    Turns: [1, 0]
    Found: 8 (1 shown)

    Placement 1: at (124/11, 0)

So eight placements hold this plate. The best has the plate's origin at x = 124/11 and y = 0, and its section reads as above. A turn is given as the direction of the part's x axis, so [1, 0] is no turn at all.

The search tries [1, 0], and every exact turn that lays an edge along a row or a column, or else the `turns` that you list. At each turn it finds every position with 0 ≤ x < pitch and 0 ≤ y < pitch at which some arrangement holds the part. **If nothing is found, the part may still be held at a turn that wasn't tried,** so list some others in `turns`.

The placement with the largest pegs' triangle comes first. Ties go to the earlier turn, then the smaller y, then the smaller x. `-n` and `--all` also say how many placements to list. Each reads as it would if you'd typed it, apart from its position under `--decimals`, and you can type it back, as `{"at": ["124/11", 0]}`.

"Some placements were beyond the limits, and weren't tried" means that a turn was skipped, and is missing from "Turns", or that a position was, where three holes touch the part. If nothing else was found, the message and the drawing then say "Nothing was found, but some placements weren't tried", since one of those may hold the part. To avoid skipping any:
- Give the corners and the pitch no more decimal places than they really have. Finer numbers make longer fractions.
- Put the part's origin near its middle, and don't make the cutter's areas or the clamp larger than they need to be.
- List `turns` with small numbers, such as `[1, 0]` and `[4, 3]`.

Searching a plate that's 100 pitches wide takes a few seconds, also where its edges lie along both rows and columns. Holes to be drilled, and other cutter's areas that are well clear of the pegs and clamps, add little to that. Each placement that's listed then has its arrangements counted, and that can take minutes if hundreds of holes touch the part there. `-n 1` counts just one. A search's time grows at least with the square of the outline's length, and 10,000 pitches take about 10 seconds even if three holes never touch it.

## Decimals
A coordinate that four decimal places can't give exactly is printed as a fraction. With `--decimals` it's the nearest decimal of four places, in the report and in the drawing's words:

    out/pegs examples/plate.json -n 1 --decimals

The first arrangement then reads:

    1.1  pegs (25, 0) (150, 0) (125, 100), clamp from (-50, 75) right to (-4.0887, 75)

A value that's halfway goes away from zero. You get the same placements, arrangements, counts and picture as without the option, and every peg and clamp is in decimals. Two things stay as fractions, since they'd be wrong if they were rounded:
- **The position of a placement that's found,** so that you can type it back. The plate is held at (124/11, 0), and not at (11.2727, 0). You needn't measure it, since the pegs locate the part. A position that you type is printed as a decimal, so one that holds can read just like one that doesn't. Keep the fraction in your job.
- **The center of a rejected arrangement's turn,** if the part couldn't make the same turn about the rounded one.

## A job's fields and limits
Name the job's file, or give `-` to read it from standard input. Use any one unit throughout.

| Field | Meaning |
|-|-|
| `pitch` | The distance between holes. There's a hole at (0, 0). |
| `part` | The outline's corners, `[[x, y], …]`, either way around. It may not cross or touch itself. |
| `cutter_areas` | Optional. Polygons that the cutter must reach. They're given in the part's coordinates, and move with it. |
| `placements` | Optional. Each is `{"at": [x, y], "turn": [run, rise]}`. The part's origin goes to `at`, and its x axis points along `turn`, which is `[1, 0]` if left out. x or y may be a fraction in quotes, such as `"-151/11"`. |
| `turns` | Optional, and not with `placements`. The turns to search, `[[run, rise], …]`. |
| `clamp_length` | Optional. The least distance from a clamp's hole to its tip. It's one pitch if left out. |

The arithmetic is exact, which sets three limits:
- Numbers have at most four decimal places, apart from the fractions in `at`.
- A turn is two 32-bit whole numbers whose length is also whole, such as `[0, 1]` (90°), `[4, 3]` (about 36.9°) or `[12, 5]` (about 22.6°).
- Lengths and placed coordinates go up to 10,000,000, divided by the length of the turn in its lowest terms. That's divided again by the least whole number that multiplies both x and y of `at` to four decimal places, which is 11 for (124/11, 0).

A placement that you type is refused if it's beyond these limits or the one below. So is a turn that you list, or [1, 0] if you list none, if it's beyond them at (0, 0).

Every three pegs are tried with every clamp. 100 places for each take about a second, and twice as many take 16 times as long. To limit memory, a placed outline may be at most 100,000 pitches long, measured along the rows and columns.

## What's proved
`stet prove` checks what follows for every job. The proofs start once the job's JSON has been decoded, and end at the lists of placements, arrangements and motions. **Printing and drawing those lists is only tested,** and that includes converting their positions back to the job's units. The proofs say nothing of a run that stops early. A name in parentheses is a lemma that exists only to prove that promise, so nothing calls it.

**The part on the board** (src/job.stet, src/placing.stet, src/geometry.stet)
- The part and each cutter's area have just the outline that the job gives, turned and shifted as the placement says (`axis_is_placed`), and neither stretched nor mirrored (`part_is_rigid`). The pitch and the clamp's length are the job's.
- No accepted outline crosses or touches itself.

**Each listed arrangement,** whether it holds or not (src/rules.stet, src/report.stet)
- Each peg stands in a hole. The clamp runs along a row or a column in the direction of its heading, from the nearest hole that leaves room for its length.
- Each peg and the clamp's tip touches an edge between its corners, and pushes square to it, into the part (`pushes_inward`).
- Apart from its tip, no point of the clamp is in the part or on its outline.
- No peg, and no point of the clamp, is in a cutter's area or on its border.
- The four contacts are at four different points, and the clamp passes over none of the three pegs (`clamp_misses_pegs`).

A point is "in" a shape if a ray from it crosses the outline an odd number of times. src/plane.stet says so without using any of the program's code.

**The verdicts** (src/holding.stet, src/arrangements.stet, src/way_out.stet, src/exact.stet)
- The contacts of an accepted arrangement block every way in which the part could start to slide or turn.
- A rejected arrangement has a motion that moves the part, and whose start none of its four contacts blocks.
- That motion is marked as jamming if even the shortest move along it would drive a contact through the edge that it touches. Otherwise it isn't.
- The direction that's worked out for a slide, and the sense and center for a turn, are exactly that motion's.

**Nothing is missed** (src/report.stet, src/survey.stet, src/ranking.stet)
- Every peg and every clamp that would meet the rules above is found, and every three pegs are judged with every clamp whose tip isn't on one of them.
- So any arrangement that meets those rules and holds the part is listed, unless the list is full of ones that rank at least as high. The largest pegs' triangles come first, and among equal ones, the clamps that are nearest to square with their edges.

**The search for placements** (src/search.stet, src/tracks.stet, src/widest.stet, src/banks.stet, src/reach.stet, src/position.stet)
- Every placement found is within the limits, and some arrangement that meets the rules above holds the part there.
- At each turn that's tried, no position that holds the part is missed, if it's within the limits and its x and y are from 0 up to the pitch.
- The search is marked as partial if it skips a turn on its list. Making that list, from your `turns` or from the part's edges, is only tested.
- It's also marked if it skips a position that might hold the part: one where three holes touch the outline between corners, on edges that aren't all parallel. That covers fractions of up to 38 digits.
- Each placement is ranked by the largest pegs' triangle that holds the part there, and the largest come first.
- A position is kept in its lowest terms, so it's the same placement whether it's found or typed.

**Rounding** (src/rounding.stet, src/way_out.stet, src/report.stet)
- Rounding moves a number by at most 0.00005, and a half goes away from zero. One that already fits four decimal places isn't changed (`keeps_decimals`).
- A turn's center is either rounded in that way or left exact. Either way, no contact blocks the start of that turn, and it's rightly marked as jamming or not.
- `--decimals` doesn't change which arrangements that hold are listed for a placement, or their order.

## What's only tested
The tests check these things, and no proof covers them:
- Decoding the JSON and the digits of a fraction, and that a good job isn't refused.
- Where the limits fall, and that a search doesn't say that it skipped something when it didn't.
- The order of placements or arrangements that tie, and that each position is found once and is from 0 up to the pitch.
- That the placements that are listed are the first ones found, and that typing one back as it's printed gives the same report.
- That `--decimals` changes no count, no placement and no other list, and which fractions it keeps.
- The counts under "Places" and each heading, that no clamp or arrangement is listed twice, and that `--all` lists every rejection.
- That a motion that jams is shown only if no slide, and no turn about a fixed center, is free.
- Which places are listed as ruled out, and with which reason.
- That each placement gets its report, the options and the exit codes.
- That the report warns of a search that's marked as partial, and that the message and the drawing then don't say that nothing holds.
- That no number within the limits overflows, and how long a search takes.

test/helpers/model.py works jobs out again in fractions. test/oracle.py compares it with the built program's whole report, for random jobs with all kinds of outlines, pitches and placements. test/drawing.py does the same for where each thing is drawn, and test/finding.py for searches, whose placements it types back. test/lettering.py measures the drawing's words. test/decimals.py compares the report and the drawing with and without `--decimals`. test/speed.py and test/drilling.py time searches, test/large.sh runs the largest jobs, and test/overwrite.sh tries to draw over a job.

## What's checked at run time
Either of these would stop the program, and not give a wrong answer:
- A number that overflows.
- A common factor that doesn't divide a fraction or a slide's direction, as that's put in its lowest terms.
