# Notes

## Open questions about the spec
None.

## Rules that must always hold
1. If I'm told that an arrangement holds, my part can't slide or turn in it, even with no friction.
2. If an arrangement is rejected, I'm shown a slide or a turn that my part can really make. If there's none, I'm told that the one shown jams.
3. Every peg stands in a hole, and every clamp lies along a grid line. Each touches my part, and none is inside it, in the cutter's way, or on top of another.
4. Nothing that holds my part is missed: no arrangement in one of my placements, and no placement at the turns tried. If a search skips some placements, I'm told so, and I'm never told that nothing holds.
5. Every placement found really holds my part, and typing it back gives the same arrangements.
6. Nothing is rounded until it has been judged. A hole that nearly touches my part doesn't touch it, and `--decimals` never changes which placements and arrangements I'm given, their order, or any count.
7. No decimal that I'm shown is more than 0.00005 from the true value.
8. Every number in the drawing can be read whole, and is the report's.

## Other rules
- The board has no edge, and the part has no holes.
- A corner takes no peg or clamp, whether it points out or in. A point given in the middle of a straight edge isn't a corner.
- A place that's ruled out makes no arrangement, not even a rejected one. It's listed once, with the first of these reasons that applies: a corner, the part, the cutter's area.
- Three pegs count once with each clamp, even where two clamps share a tip. A clamp whose tip is on one of those pegs isn't counted.
- Arrangements that hold and tie in the ranking go by their pegs' order around the part, and then their clamps'.
- Under `--decimals`, a clamp's tip may read as up to 0.00005 off the outline, and two different clamps may read alike. Both are still listed and counted.
- An unknown field, or one bad placement or turn, refuses the whole job, before any search. So does `null` for `placements` or `turns`.
- A number or a fraction in `at` is from -10,000,000 to 10,000,000, and a fraction may have any number of digits. A decimal in quotes, such as `"1.5"`, is refused there, though other fields take one.
- Listed turns that differ by a quarter turn aren't repeats, so each is searched and counted.
- An edge that no exact turn lays along the grid adds no turn, and isn't reported as skipped.
- A search skips, and reports, whatever would be beyond a limit if it were typed. That includes the limit on the outline's length, a cutter's area that no peg or clamp could reach, and a position whose holes are in the cutter's area.
- Nothing limits a job's time.
- A drawing leaves out the board's holes if they're too close together to tell apart.
- A drawing's panels are as wide as its longest line would be in either notation, so `--decimals` moves nothing.
