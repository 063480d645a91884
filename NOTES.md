# Notes

## Open questions
- A piano is often parked closer to a wall than it ever comes on the way. Is that its "tightest moment"? Here it is, since it's the true minimum. Each instruction also gives its own gap, so the squeeze at the corner isn't hidden.
- May the piano go round the outside of a plan whose walls aren't closed? Here it may not, since that would answer "yes" for a hall that's merely drawn with open ends. Its middle is kept to the rectangle around the walls, the start and the end.

## Rules that must always hold
1. The piano never touches a wall, at any instant of any move, even between frames.
2. Each numbered instruction is exactly one animated move, with the same number, direction and amount.
3. If I'm told that it goes through, the instructions take it from my starting position to my ending position.
4. The moment that's marked really is the tightest, and I'm never promised more room than there is.
5. If no route is found, I see the closest approach and the grid's size, and I'm never told that the move is impossible.
6. A mistake in my plan is pointed out, and my plan is never overwritten.
