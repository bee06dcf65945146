# Notes

## Open questions about the spec
- **Should an arrangement be accepted if the part can only start to turn, and then jams?** It's rejected, since the determinants find a motion, and the report says that this jams. A perfectly rigid part often couldn't move at all, as when a square has a contact in the middle of each side, but a real one would have play. For these alone, the spec's "motion that its contacts fail to block" is true only of its first instant. Accepting them would take a test of curvature as well as determinants.
- **Should an arrangement need a margin?** It has none. A peg may be 0.0001 from a corner or from the cutter's area, and a hold may rest on an edge that's 0.0001 out of square, as for the part (0, 0) (20, 0) (20, 20.0001) (0, 20) at a pitch of 10. A margin would need a peg's size and a tolerance in the job.
- **How large may a job be?** An outline of more than 100,000 pitches is refused, to limit memory. Nothing limits the time, and 1,000 places each for a peg and a clamp would take hours.
- **Can a corner be a contact?** It has no single pushing direction, so no peg or clamp is put on one, whether it points out or in.
- **How large is a clamp?** Pegs are points, so a clamp is taken to be a line with no width, from its tip back to the hole that it's mounted in.
- **Does touching the cutter's area count as entering it?** Yes, since a real peg on its border would be cut.
- **Is a peg or clamp that's in the way a "rejected arrangement"?** No. There may be no motion to show for it, so it's ruled out with its own reason before arrangements are formed.

## Rules that must always hold
1. If I'm told that an arrangement holds, my part can't slide or turn in it, even with no friction.
2. If an arrangement is rejected, I'm shown a slide or a turn that my part can really make. If there's none, I'm told that the one shown jams.
3. Every peg stands in a hole and touches my part. Every clamp lies along a grid line and touches my part.
4. No peg or clamp is inside my part, in the cutter's way, or on top of another.
5. No arrangement that holds my part in one of my placements is missed.
6. Nothing is rounded: a hole that nearly touches my part doesn't touch it.

## Other rules
- The board has no edge, and the part has no holes.
- A point given in the middle of a straight edge isn't a corner, and can take a peg or a clamp.
- A clamp pushes square to the edge that it touches, whichever way it's tightened.
- A clamp is mounted in the nearest hole that's at least `clamp_length` behind its tip.
- A place that's ruled out is listed once, with the first of these reasons that applies: a corner, the part, the cutter's area.
- A clamp whose tip is on one of the three pegs makes no arrangement, and isn't counted.
- The same four points count again for each different clamp that can stand at one of them.
- Arrangements that hold are listed by the area of their pegs' triangle, largest first. How hard the pegs are loaded plays no part.
- A motion is shown as a straight slide or a turn about a fixed center. No curved path is looked for, so a part that's said to jam might still work loose along one.
- A position that four decimal places can't give exactly is printed as a fraction, such as 130/3.
- An unknown field or one bad placement refuses the whole job, before any search.
- If nothing holds, the drawing is still saved, and says so. It may not replace the job's file, whether that's named or redirected to standard input.
- A drawing leaves out the board's holes if they're too close together to tell apart.
