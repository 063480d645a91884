# Notes

## Open questions
- A piano is often parked closer to a wall than it ever comes on the way. Is that its "tightest moment"? Here it is, since it's the true minimum. Each instruction also gives its own gap, so the squeeze at the corner isn't hidden.
- May the piano go round the outside of a plan whose walls aren't closed? Here it may not, since that would answer "yes" for a hall that's merely drawn with open ends. Each move has to leave its middle in the rectangle around the walls, the start and the end.

## Rules that must always hold
1. The piano never touches a wall, at any instant of any move, even between frames, and it keeps the margin that I asked for.
2. Each numbered instruction is exactly one animated move, with the same number, direction and amount. The picture shows my walls with north up, and each letter at the corner that the instructions mean.
3. If I'm told that it goes through, the instructions take it from my starting position to my ending position.
4. The moment that's marked really is the tightest, and I'm never promised more room than there is.
5. If no route is found, I see the closest approach and the grid's size, and I'm never told that the move is impossible.
6. A mistake in my plan is pointed out, and my plan is never overwritten.

## Other rules
- Only the overhead view counts. Height, stairs and tipping the piano on end aren't modelled.
- The start and the end are rounded to 0.1 cm and 0.1°, and so is every move. A plan's numbers lie between -1,000,000 and 1,000,000, so that rounding stays far below the margin.
- Any of Unicode's line breaks ends a line of the plan, including a lone CR.
- A start or an end that's within the margin of a wall is a mistake in the plan, and gets no picture.
- An end that's turned by 180° is a different end, even for a rectangle, since the keyboard faces one way.
- A door has to lie along a wall, within 1 cm of it, with each end within 1 cm of some wall. It opens the wall whose centre line is nearest, even if that's drawn more than once, and nothing that stands beside it. If it lies along two walls and is on the centre line of neither, that's a mistake. Walls that stand back to back need a door each.
- A pivot is around the piano's middle, a lettered corner, or the middle of a straight side between two of those. Up to eight outward corners of 40° or more are lettered, the sharpest first.
- A reversal is a push more than 120° away from the previous push, or a pivot against the previous pivot.
- Gaps are rounded down to 0.1 cm, after allowing 0.000001 cm for rounding. More than 20 cm beyond the margin counts as no roomier.
- An instruction names a doorway only if it's a push that carries the piano's middle across it. Control characters and direction marks in its name are shown as U+FFFD.
- A grid's size is its step near walls and near the end. In the open, the search takes longer strides.
- The first grid that finds a route is the last one tried. A large plan tries 20 cm and 15°, or 10 cm and 10°, before the usual grids.
- The closest approach is the position with the shortest walk left from the piano's middle to the end, going through doorways and not walls. The distance that's printed is a straight line. The moves that lead there are printed and animated like any others.
- An existing SVG file is replaced, unless it's the plan.
