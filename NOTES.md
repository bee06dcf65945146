# Notes

## Open questions about the spec
None.

## Rules that must always hold
1. If I'm told that an arrangement holds, my part can't slide or turn in it, even with no friction.
2. If an arrangement is rejected, I'm shown a slide or a turn that my part can really make. If there's none, I'm told that the one shown jams.
3. Every peg stands in a hole and touches my part. Every clamp lies along a grid line and touches my part.
4. No peg or clamp is inside my part, in the cutter's way, or on top of another.
5. No arrangement that holds my part in one of my placements is missed.
6. Nothing is rounded: a hole that nearly touches my part doesn't touch it.
7. At the turns tried, no placement that holds my part is missed, unless I'm told that some weren't tried.
8. Every placement found really holds my part, and typing it back gives the same arrangements.
9. `--decimals` never changes which placements and arrangements I'm given, their order, or any count.
10. No decimal that I'm shown is more than 0.00005 from the true value.
11. Every number in the drawing can be read whole, and is the report's.
12. I'm never told that nothing holds my part when the search skipped some placements.

## Other rules
- An arrangement in which the part can only start to turn, and then jams, is rejected.
- An arrangement needs no margin. A peg may be 0.0001 from a corner or from the cutter's area.
- Nothing limits a job's time.
- No peg or clamp is put on a corner, whether it points out or in.
- A clamp is a line with no width, from its tip back to the hole that it's mounted in.
- Touching the border of the cutter's area counts as entering it.
- A peg or clamp that's in the way is ruled out with its own reason, and makes no rejected arrangement.
- The board has no edge, and the part has no holes.
- A point given in the middle of a straight edge isn't a corner, and can take a peg or a clamp.
- A clamp pushes square to the edge that it touches, whichever way it's tightened.
- A clamp is mounted in the nearest hole that's at least `clamp_length` behind its tip.
- A place that's ruled out is listed once, with the first of these reasons that applies: a corner, the part, the cutter's area.
- A clamp whose tip is on one of the three pegs makes no arrangement, and isn't counted.
- The same four points count again for each different clamp that can stand at one of them.
- Arrangements that hold are listed by the area of their pegs' triangle, largest first, and then by how square the clamp is to its edge. Those still tied go by their pegs' order around the part, and then their clamps'. How hard the pegs are loaded plays no part.
- A motion is shown as a straight slide or a turn about a fixed center. No curved path is looked for, so a part that's said to jam might still work loose along one.
- A position that four decimal places can't give exactly is printed as a fraction, such as 130/3, unless `--decimals` rounds it.
- `--decimals` keeps the position of a placement that's found as a fraction, for rule 8, and rounds one that's typed.
- `--decimals` rounds the center of a rejected arrangement's turn only if the part can make the same turn about the rounded one, for rule 2.
- `--decimals` rounds only what's printed, after everything has been judged. So a clamp's tip may read as up to 0.00005 off the outline, and two different clamps may read alike. Both are still listed and counted.
- An unknown field, or one bad placement or turn, refuses the whole job, before any search. So does `null` for `placements` or `turns`.
- A fraction in `at` may have any number of digits. Like a number there, it's from -10,000,000 to 10,000,000.
- A decimal in quotes, such as `"1.5"`, is refused in `at`. Other fields take one.
- "Turns:" lists the turns that were tried, and not one that was skipped.
- Listed turns that differ by a quarter turn aren't repeats, so each is searched and counted.
- The outline's length in pitches is one of the limits that refuse or skip a turn.
- An edge that no exact turn lays along the grid adds no turn, and isn't reported as skipped.
- A position that's beyond the limits is reported as skipped even if the holes that touch there are in the cutter's area.
- A cutter's area counts toward the limits even if no peg or clamp could reach it.
- If nothing is found, the drawing is still saved, and says so. It may not replace the job's file, whether that's named or redirected to standard input.
- A drawing leaves out the board's holes if they're too close together to tell apart.
- No line of a drawing wraps. All of its panels are as wide as its longest line would be, with or without `--decimals`.
