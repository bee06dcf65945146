# Reviews

## 2027-01-09, at ab71cc5
I found no wrong verdict, no missed placement and no panic. There are two bugs, in time and in the drawing.

### What I tried
- About 2,900 typed jobs and 1,400 searches, from a new generator of slotted, sheared and star-shaped parts, against test/model.py. Each ran with and without `--decimals`. All agreed, including 3,800 motions that jam.
- Odd JSON, numbers, fractions and turns, at and past their limits. Jobs that are empty, cut short, deeply nested, reached through a link, or the program's own output.
- Drawing to links, pipes, devices and the job itself, with a full or closed standard output, and odd options.
- Plates 100 pitches wide, discs of up to 3,600 corners, and the width of the words in 2,000 drawings.

### Bug 1: searching a plain plate takes minutes
    echo '{"pitch": 5, "part": [[0,0],[502,0],[502,502],[0,502]]}' | tmp/main -

- **Right:** `Found: 0` within seconds. README.md says "A plate that's 100 pitches wide takes a few seconds", and examples/plate.json at that size (a pitch of 1.88) takes 6.5 s to find 2,208 placements.
- **Did:** it gave that answer after 115 s, on an idle machine, and printed nothing until then. No arrangement is listed or counted in this report, so README.md's cost for "every three pegs with every clamp" doesn't warn of it.

Other plates with a square corner are slow too. These ran three or four at a time, on four cores:

| `part`, at a pitch of 5 | Found | Time |
|-|-|-|
| `[[0,0],[500,0],[500,500],[0,500]]`, with `-n 1` | 1 | 291 s |
| `[[0,0],[502,0],[502,283],[482,303],[0,303]]` | 1 | 47 s |
| `[[0,0],[501,0],[0,373]]` | 172 | 32 s |

### Bug 2: the drawing cuts off long numbers
    echo '{"pitch": 25.4, "part": [[0, 0], [146.059, 0], [149.401, 40.636],
      [100.352, 130.111], [-18.293, 104.68]]}' | tmp/main - -n 1 -o a.svg

- **Right:** the drawing shows the report's words in full: `clamp from (203.2, 25.4) left to (3528892160809/21529460750, 25.4)`. The ticket asks for the same numbers in both.
- **Did:** that line is 425 pixels long, and has 380 before the sheet ends. What fits is `… left to (3528892160809/2152946075`, which is 1639.1 and not 163.91. With more panels, it runs into the next one's words.

`--decimals` doesn't cure it. Add that option and `"turns": [[4, 3]]`, and the title `1.1: at (42818177/3271250, 211544281/13085000), turned to [4, 3]` is 533 pixels long, and is cut after `211544281/130850`. With `--decimals`, 150 of 491 random plates had a line that didn't fit. Their corners had up to three decimal places, and half listed slanted turns.

I had no browser, so I didn't view the SVG. The lengths come from its text and font sizes, with DejaVu Sans as its `sans-serif`. Another font moves the cut.

### For the owner to decide
These are as README.md or NOTES.md says, but could hurt a user.
1. **A part that's said to jam can swing well out of place.** Take `{"pitch": 10, "part": [[-40,0],[40,0],[5,35],[5,55],[55,55],[55,-15],[-55,-15],[-55,55],[-5,55],[-5,35]], "placements": [{"at": [0,0]}]}` with `--all`. `pegs (30, 10) (0, 0) (-30, 10), clamp from (-10, 70) down to (-10, 55)` "can start to turn counterclockwise about (0, -20), but then jams". If the part also slips down by 0.4 as it turns, it goes 11° and touches none of them. It's rightly rejected, but "jams" sounds nearly safe. Should the words be weaker?
2. **The first arrangement listed can be a poor one.** For `{"pitch": 25, "part": [[0,0],[130,0],[166,63],[120,97],[-16,102]]}`, 1.1 loads a peg with 27 times the clamp's push. Two of 200 such plates were above 10 times. Nor is there a margin: `[[0,0],[20,0],[20,20.0001],[0,20]]`, at (0, 0) with a pitch of 10, is held by a peg that's 0.0001 from a corner. Should the report warn of either?
3. **`--decimals` still prints fractions,** in a found position and in some turns' centers, though the ticket asks for none. These are the open questions in NOTES.md.
4. **With `--decimals`, a typed position that holds can read like one that doesn't.** Type both `["124/11", 0]` and `[11.2727, 0]` for examples/plate.json. Both are titled `at (11.2727, 0)`, with 74 arrangements that hold for one and none for the other.
5. **A pipe can lose the job, or leave a stale drawing.** `cat job | pegs - -o job` draws over the job, and exits with 0. `pegs examples/plate.json --all -o a.svg | head` leaves an earlier job's drawing in a.svg, with no message.
