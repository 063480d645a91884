# Notes

## Rules that must always hold
1. The piano never touches a wall, the ceiling or the top of a door, and it keeps the margin that I asked for from each. That goes for any instant of any move, even between frames or halfway through a tip.
2. Each push, pivot or tip is one numbered instruction and exactly one animated move, with the same number, direction and amount. The picture shows my walls with north up, and each letter at the corner that the instructions mean.
3. If I'm told that it goes through, the instructions take it from my starting position to my ending position.
4. The moment that's marked really is the tightest, and I'm never promised more room than there is.
5. If no route is found, I see the closest approach and the grid's size, and I'm never told that the move is impossible.
6. A mistake in my plan is pointed out, and a valid plan never crashes the program.
7. My plan is never overwritten, and no other existing file is replaced unless it's named as an SVG.
8. Whatever a door doesn't open stays whole, in the route and in the picture, and the piano never enters the wall between two doors that face each other.
9. Every move that takes the piano's middle across a door names that doorway once. `--doors` adds exactly one line each time, with that instruction's number, and never changes the route, the other lines, the picture or the exit code.

## Other rules
### Reading a plan
- Any of Unicode's line breaks ends a line of the plan, including a lone CR.
- A plan's numbers lie between -1,000,000 and 1,000,000, so that rounding stays far below the margin.
- A door's line gives a height only if its last two words are `high` and a number, so `the high door` is a name. Control characters and direction marks in a name are shown as U+FFFD.
- A height that isn't above 0, or a second `ceiling`, is a mistake even for a piano with no height.
- The route is for the rounded start and end, so a start that's given more finely can have a millimetre or two less room than is printed.
- A start or an end that's within the margin of a wall is a mistake, and gets no picture. One that's under a doorway that's too low gives the line of the nearest door, or the first of several, even if it's another of that doorway's doors that's low.
- An end that's turned by 180° is a different end, even for a rectangle, since the keyboard faces one way.

### Doors and doorways
- A door has to lie along a wall, within 1 cm of it, with each end within 1 cm of some wall. It can only open the wall whose centre line is nearest, and others that are centred within 1 cm of that. If it lies along two walls and is on the centre line of neither, that's a mistake. Walls that stand back to back need a door each.
- Only the parts of a `wall` line that lie along a door count as reaching its ends. If none reaches an end, the door opens nothing, which isn't a mistake.
- A door's wall runs the way of whatever reaches an end and is nearest to parallel with the door. A line is at a slant if it strays over 2 cm more than that across the door's width, which is about 1.5° for 80 cm.
- The top of a door is centred on the wall that it opens, wherever the door is drawn. If it opens nothing, its top is its own line, with no thickness. The space between two doors that face each other is under their doorway too, so a box that's too tall can't stand or tip there.
- Two doors that aren't quite parallel overlap if they do when seen straight on from either. Every two doors that face each other get sides, even across a real passage, where the plan draws its own, or inside one thick wall.
- Two doors are in the same wall if they, or the centre lines of the walls that they open, are parallel to within 5° and within 1 cm of being in line. Three or more doors are one doorway if each faces or overlaps the next.

### Moves
- Every push and pivot is rounded to 0.1 cm or 0.1°.
- A pivot is around the piano's middle, a lettered corner, or the middle of a straight side between two of those. Up to eight outward corners of 40° or more are lettered, the sharpest first.
- A box's middle is the middle of what it covers, on its feet or on end, and a tip leaves its angle as it was.
- A reversal is a push more than 120° away from the previous push, or a pivot against the previous pivot, whether or not there's a tip between them.
- Tips can leave a box a fraction of a millimetre from where pushes could park it at exactly the margin. Now and then, the route makes that up with a pivot of 1° or less, and another one back.

### The search
- It's at the end of each move that the piano's middle has to be in the rectangle that README.md describes. A start or an end that's exactly on a side isn't beyond it, and a box's room to turn outside goes by the longer of its two footprints. With no walls, it's the rectangle around the start and the end. A failed search gives it to the nearest centimetre.
- That rectangle doesn't always stop the piano going round walls that aren't closed. A piano that starts and ends outside an L-shaped hall cuts across the corner, and an L-shaped sofa, whose middle isn't on it, can hook round the free end of a wall.
- A grid's size is its step near walls and near the end. In the open, the search takes longer strides. More than 20 cm beyond the margin counts as no roomier.
- A large plan tries 20 cm and 15°, or 10 cm and 10°, before the usual grids, and a route that's found there may have more moves and reversals.
- On each grid, the search takes the fewest tips that it can, however long the way round is. But once half of what was left of `--limit` has gone on that, it allows two more.
- The first grid that finds a route is the last one tried, unless that route has more than two tips. Then the finer ones are tried too, and the first with the fewest is used.
- The closest approach is the position with the shortest walk left from the piano's middle to the end, going through doorways and not walls. A doorway that's too low for a box, however it can stand, is a wall. The walk is measured in squares of 4 cm, or more in a large plan, and a tenth of the turning that's left is added to it. The distance that's printed is a straight line. The moves that lead there are printed and animated like any others.

### What's printed and saved
- If any instruction pivots around the middle of the whole piano, `Its middle is at X,Y.` says where that is at the start. It follows the line that marks the corners, or the one about north if no corner is lettered, and comes before any line that marks the top corners.
- The tightest moment may be where the piano is parked.
- Rounding is allowed 0.000001 cm. A gap gains that much before it's rounded down, headrooms are compared that finely, and the piano's middle is on a door if it's that near. For `--doors`, a door has to be wider than the piano's breadth by more than that, before either is rounded down, so a line may give 0 cm to spare.
- A box passes beneath a doorway if what it covers on the floor so much as touches it.
- A move that begins on a door names it only if it leaves and comes back, so sliding along it doesn't.
- The room that `--doors` gives is never more than that move leaves between the piano and the wall that the doorway is in. That counts the doorway's sides, and any part of another wall, or of furniture, that's within 1 cm of being in line with that wall. Other moves don't count, even if part of the piano is in the doorway then.
- If the picture's name is a link, it's the name of the file that it leads to that has to end in `.svg`. That goes for /dev/stdout too, if it has been sent to a file. A device, such as /dev/null, may have any name.
