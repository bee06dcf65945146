# Reviews
Bugs 1 to 3 below have been fixed, and so have questions 6 and 7. The owner has settled the other questions as they stand.

## 2027-01-09, at ab71cc5
I found no wrong verdict, no missed placement and no panic. There are two bugs, in time and in the drawing.

### What I tried
- About 2,900 typed jobs and 1,400 searches, from a new generator of slotted, sheared and star-shaped parts, against test/model.py. Each ran with and without `--decimals`. All agreed, including 3,800 motions that jam.
- Odd JSON, numbers, fractions and turns, at and past their limits. Jobs that are empty, cut short, deeply nested, reached through a link, or the program's own output.
- Drawing to links, pipes, devices and the job itself, with a full or closed standard output, and odd options.
- Plates 100 pitches wide, discs of up to 3,600 corners, and the width of the words in 2,000 drawings.

### Bug 1: searching a plain plate takes minutes
    echo '{"pitch": 5, "part": [[0,0],[502,0],[502,502],[0,502]]}' | tmp/main -

- **Right:** `Found: 0` within seconds. README.md says "A plate that's 100 pitches wide takes a few seconds", and examples/plate.json at that size (a pitch of 1.88) takes 6.5 s to find 2,208 placements.
- **Did:** it gave that answer after 115 s, on an idle machine, and printed nothing until then. No arrangement is listed or counted in this report, so README.md's cost for "every three pegs with every clamp" doesn't warn of it.

Other plates with a square corner are slow too. These ran three or four at a time, on four cores:

| `part`, at a pitch of 5 | Found | Time |
|-|-|-|
| `[[0,0],[500,0],[500,500],[0,500]]`, with `-n 1` | 1 | 291 s |
| `[[0,0],[502,0],[502,283],[482,303],[0,303]]` | 1 | 47 s |
| `[[0,0],[501,0],[0,373]]` | 172 | 32 s |

### Bug 2: the drawing cuts off long numbers
    echo '{"pitch": 25.4, "part": [[0, 0], [146.059, 0], [149.401, 40.636],
      [100.352, 130.111], [-18.293, 104.68]]}' | tmp/main - -n 1 -o a.svg

- **Right:** the drawing shows the report's words in full: `clamp from (203.2, 25.4) left to (3528892160809/21529460750, 25.4)`. The ticket asks for the same numbers in both.
- **Did:** that line is 425 pixels long, and has 380 before the sheet ends. What fits is `… left to (3528892160809/2152946075`, which is 1639.1 and not 163.91. With more panels, it runs into the next one's words.

`--decimals` doesn't cure it. Add that option and `"turns": [[4, 3]]`, and the title `1.1: at (42818177/3271250, 211544281/13085000), turned to [4, 3]` is 533 pixels long, and is cut after `211544281/130850`. With `--decimals`, 150 of 491 random plates had a line that didn't fit. Their corners had up to three decimal places, and half listed slanted turns.

I had no browser, so I didn't view the SVG. The lengths come from its text and font sizes, with DejaVu Sans as its `sans-serif`. Another font moves the cut.

### For the owner to decide
These are as README.md or NOTES.md says, but could hurt a user.
1. **A part that's said to jam can swing well out of place.** Take `{"pitch": 10, "part": [[-40,0],[40,0],[5,35],[5,55],[55,55],[55,-15],[-55,-15],[-55,55],[-5,55],[-5,35]], "placements": [{"at": [0,0]}]}` with `--all`. `pegs (30, 10) (0, 0) (-30, 10), clamp from (-10, 70) down to (-10, 55)` "can start to turn counterclockwise about (0, -20), but then jams". If the part also slips down by 0.4 as it turns, it goes 11° and touches none of them. It's rightly rejected, but "jams" sounds nearly safe. Should the words be weaker?
2. **The first arrangement listed can be a poor one.** For `{"pitch": 25, "part": [[0,0],[130,0],[166,63],[120,97],[-16,102]]}`, 1.1 loads a peg with 27 times the clamp's push. Two of 200 such plates were above 10 times. Nor is there a margin: `[[0,0],[20,0],[20,20.0001],[0,20]]`, at (0, 0) with a pitch of 10, is held by a peg that's 0.0001 from a corner. Should the report warn of either?
3. **`--decimals` still prints fractions,** in a found position and in some turns' centers, though the ticket asks for none. These are the open questions in NOTES.md.
4. **With `--decimals`, a typed position that holds can read like one that doesn't.** Type both `["124/11", 0]` and `[11.2727, 0]` for examples/plate.json. Both are titled `at (11.2727, 0)`, with 74 arrangements that hold for one and none for the other.
5. **A pipe can lose the job, or leave a stale drawing.** `cat job | pegs - -o job` draws over the job, and exits with 0. `pegs examples/plate.json --all -o a.svg | head` leaves an earlier job's drawing in a.svg, with no message.

## 2027-01-09, a second look, at f35d7fa
The code is as it was, so all of the above stands. I found no wrong verdict, no placement missed without warning, and no panic. There's one more bug in time, which is milder than bug 1.

### What I tried
Most of this ran on the program that `stet release` builds.
- 5,000 searches against test/model.py, with numbers near the limits, and turns whose numbers have up to ten digits. All agreed.
- 40,000 small outlines with repeats, spikes and points on their edges, against a new check. Each was rightly accepted or refused.
- 250 parts with a cutter's area, each mirrored, given a quarter turn, moved and scaled. Where nothing was skipped, `Found` stayed the same.
- Gears, a rack, a comb, drilling patterns, 62,500 typed placements, and a drawing of 115,200 arrangements.
- Mixed fractions such as `"1 1/2"`, repeated fields, two jobs in one file, and odd file names.
- A job replaced during a search, a search that's killed, and two runs that draw to one file.

I couldn't view the drawing either.

### Bug 3: holes to be drilled make a search take minutes
This plate is 94 pitches wide. Its cutter's areas are round holes, all at least six pitches inside the outline. Save this as holes.py, and run `python3 holes.py 240 180 | tmp/main -`.

    import json, math, sys
    holes, n = map(int, sys.argv[1:])
    def ring(x, y):
        return [[round(x + 5 * math.cos(i * math.tau / n), 3),
                 round(y + 5 * math.sin(i * math.tau / n), 3)] for i in range(n)]
    print(json.dumps({"pitch": 10, "part": [[0,0],[700,0],[855,290],[480,565],[-85,415]],
        "cutter_areas": [ring(150 + k % 20 * 25, 75 + k // 20 * 25) for k in range(holes)]}))

- **Right:** `Found: 2073` in about the time that the bare plate takes, since no hole is near a peg or a clamp. README.md says that such a plate "takes a few seconds", and doesn't say that the cutter's areas add to that.
- **Did:** it took 10 s with no holes, 72 s with 240 holes of 64 corners each, and 177 s with 240 of 180 corners. The three reports were the same, byte for byte. A plate that's 19 pitches wide, with 240 holes of 64 corners, took under a second.

### For the owner to decide
These follow on from the five above.

6. **A search that skipped placements still ends with "no arrangement holds the part".** `{"pitch": 25, "part": [[0,0],[134.3165,0],[160.6066,55.2986],[96.9619,103.4703],[-31.4937,85.9804]]}` gives `Found: 0`, though test/model.py holds it at 8 positions, such as (2100230931/552986000, 0). Those are beyond the limits, and can't be typed either. The report warns that some weren't tried, but the message and the drawing don't, and the exit code is 1. It happened to 45 of 100 such plates with four decimal places. It also happened to 35 of 100 with three places that were drawn at (2000, 2000), and to none with two places. Should the message and the drawing say that the search was incomplete?
7. **The first arrangement's clamp can lie almost along its edge.** For `{"pitch": 25, "part": [[0,0],[129,0],[183,51],[91,101],[-23,97]]}`, 1.1 has `clamp from (25, 100) right to (69.66, 100)`. That meets the edge at 2°, from a hole that's 1.3 from the part, so a real clamp wouldn't fit, and would be loaded almost wholly from the side. 1.2 has the same pegs, and a clamp at 88°. In 33 of 398 such plates, 1.1's clamp was under 10°, and each time the same pegs held with one over 60°. Should the squarest clamp come first?
8. **README.md doesn't say that a peg is a point.** SPEC.md does. A peg's hole is centered on the outline, so a real peg that's 6 wide would reach 3 into the part. Should README.md or the help warn of that?
