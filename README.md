# Getting the Piano Through

Will the piano get round the hall corner? `piano` is a command that helps you find out before moving day.
You give it a floor plan, and it searches for a roomy route with few reversals. It prints numbered pushes,
pivots and tips for the helpers, and saves an overhead animation of them, with the tightest moment marked.

## Run it
From the top of this project, build the program, and then give it a plan and a name for the picture:

    $ stet build -o piano
    $ ./piano examples/hall.plan route.svg
    The piano goes through in 9 moves, with 0 reversals.
    Tightest moment: 1.9 cm from the wall at 455,286.6, in move 6.

    North is up in the picture, and turns are as seen from above.
    Mark its corners first: A at 25,85; B at 175,85; C at 175,25; D at 25,25.

    1. Push it 258.8 cm east and 2.8 cm south, in one straight line. Nearest wall: 17.2 cm.
    2. Pivot it 17° anticlockwise around corner A. Nearest wall: 7.2 cm.
    3. Pivot it 53° anticlockwise around the middle of side AB. Nearest wall: 3 cm.
    …

Open route.svg in a browser to watch the moves. A few rooms take about a second.

examples/grand.plan moves a baby grand, and examples/stuck.plan shows a search that fails. You then
get the closest approach and the grids that were tried. That never means that the move is impossible.

## Write a plan
Lengths are in centimetres and angles in degrees. x runs east, y runs north, and angles run
anticlockwise. Lines may come in any order, and `#` begins a comment. This is examples/hall.plan:

    wall 0,0 460,0 460,480 0,480 0,0 thick 10
    wall 0,115 345,115 345,480 thick 10
    door 345,290 345,385 the study door
    piano 150 by 60
    start 100,55 0
    end 120,430 180

| Line | Meaning |
|-|-|
| `wall X,Y X,Y … [thick T]` | This draws straight walls from point to point. If you measured the inside of a room, leave out `thick`. A thick wall is centred on its line, and runs on past each point by half its thickness. |
| `door X,Y X,Y [NAME] [high H]` | This cuts an opening between two points, out of the wall that they lie on. Put them on its centre line. |
| `piano LENGTH by DEPTH` | The piano is a rectangle, whose length runs east at an angle of 0. |
| `piano X,Y X,Y X,Y …` | The piano has this outline at an angle of 0. It can be any shape that doesn't cross itself. |
| `piano LENGTH by DEPTH by HEIGHT` | The piano is a box, which can be [stood on end](#standing-it-on-end). It needs a `ceiling`, and every door's height. Any other piano ignores those. |
| `ceiling H` | The ceiling is this high everywhere, and walls reach it. |
| `start X,Y ANGLE`, `end X,Y ANGLE` | These say where the piano's middle is, and how far it's turned. Its middle is that of the rectangle around its outline. |

### Before you trust a route
The piano only avoids what you draw, and you get no warning about what you've left out.
- **Draw other furniture, and open door leaves, as walls.** If something stands in a door, draw it 2 cm or
  more off the wall's centre line. Otherwise it [may be taken for wall](#limits), and cut open.
- **Close the ends of a hall.** Otherwise the route may go round the outside of it.
- **If you drew the insides of two rooms, give each a `door`.** The program joins two doors that face each
  other, up to 60 cm apart, and keeps the piano out of the wall between them.
- **Close the sides of a doorway that's more than 60 cm deep,** or whose doors don't face each other.
  Join the doors with a short `wall` on either side of the opening. Otherwise a corner of the piano may
  swing into what's really solid wall.
- **Write double doors as one `door`.** Two doors that meet end to end count as two narrow doorways.
- **Draw a yard's edge if the piano has to go round the house.** The search keeps to the rectangle
  around the walls, with a little more room at a start or an end that's outside it.

## Options
| Option | Meaning |
|-|-|
| `--margin CM` | Leave at least this gap, beside the piano and overhead, even at the start and the end. It's 0.5 by default. |
| `--grid CM`, `--turn DEGREES` | Search only this grid. If you give one, the other is 5. By default it tries 5 cm and 5°, then 2 and 2, and then 1 and 1. |
| `--limit N` | Give up on a grid after this many positions. It's 3,000,000 by default. |
| `--doors` | Say how wide each doorway on the route is, and [how much room it leaves](#room-at-each-door). The route, the other lines, the picture and the exit code stay the same. |

A new picture may have any name. An ordinary file that's already there is replaced only if its name ends
in `.svg`, in capitals or not, and never if it's the plan. Otherwise that's a mistake, and nothing is
written.

The program exits with 0 if it found a route, 1 if it didn't, 2 for a mistake in the plan or the command
line, and 3 if it couldn't write its output.

## Standing it on end
If you give the piano a height, it's a box, and the search may tip it onto one end. This is
examples/tip.plan, whose corner is too tight for the piano on its feet:

    wall 0,0 500,0 500,560 410,560 410,90 0,90 0,0
    wall 410,280 500,280
    door 415,280 495,280 the study door high 198
    ceiling 240
    piano 150 by 60 by 120
    start 100,45 0
    end 455,400 90

The route stands it on end for the corner, and sets it down through the door:

    $ ./piano examples/tip.plan route.svg
    The piano goes through in 8 moves, with 0 reversals and 2 tips.
    Tightest moment: 2.1 cm from the wall at 412.8,0, in move 5.
    Least headroom: 5.9 cm, under the study door, in move 8.

    North is up in the picture, and turns are as seen from above.
    Mark its corners first: A at 25,75; B at 175,75; C at 175,15; D at 25,15.
    Mark its top corners too: E above A; F above B; G above C; H above D.

    1. Push it 263.6 cm east and 2.5 cm south, in one straight line. Nearest wall: 12.5 cm.
    2. Tip it onto end DA. Nearest wall: 12.5 cm.
    3. Push it 186 cm east. Nearest wall: 12.5 cm.
    4. Pivot it 14° anticlockwise around corner E. Nearest wall: 3.5 cm.
    …
    8. Tip it back onto its feet, through the study door. Nearest wall: 9.9 cm.

- **A tip** rolls the box 90°, without sliding, over the bottom edge of end BC or DA. It then covers HEIGHT
  by DEPTH just beyond that edge, and is LENGTH tall. It can be pushed there, and pivoted around its middle
  or the corners and sides that are on the floor. It tips back only over the same edge, and it starts and
  arrives on its feet. A tip is never a reversal.
- **Throughout a tip,** it counts as covering both footprints, and as √(LENGTH² + HEIGHT²) tall.
- **The margin is kept overhead too.** In any move, a door that's too low counts as wall, as thick as the
  wall that it opens. All the doors of a doorway have its lowest height. The least headroom is under the
  ceiling or any doorway that part of the box passes beneath. Ties go to the earliest move, then the
  ceiling, then the plan's order.
- **Tips are tried only if no grid finds a route without,** and few are preferred. A failed search says
  which grids were tried with them, or what ceiling they'd need.

In the picture, a box that's on end is purple and says so, and each doorway shows its name and height.

## Room at each door
To see which door to pad, or to take off its hinges, add `--doors`. Each doorway that an instruction names
then gets a line, after the tightest moment and any least headroom, even if the search failed:

    $ ./piano --doors examples/hall.plan route.svg
    The piano goes through in 9 moves, with 0 reversals.
    Tightest moment: 1.9 cm from the wall at 455,286.6, in move 6.
    Through the study door, in move 7: 95 cm wide, with 2.2 cm to spare on each side.
    …

- **The width** is the distance between the door's two points. A doorway of several doors has the width
  of its narrowest.
- **The room** is worked out as a mover does: the width less the piano's breadth, halved. Its breadth is the
  shorter side of the rectangle around its outline, at an angle of 0. For a box on end, it's the lesser of
  HEIGHT and DEPTH, and in a tip it's DEPTH. If the door is no wider than that, the line stops at the width.
- **If the move leaves less than that, you're given what it leaves,** on the tighter side. Above, a mover
  would expect 17.5 cm, but the piano goes through at a slant. The same goes for a piano that's off
  centre or sideways, and for a doorway that something narrows.
- **It's only about that move, and that doorway.** For the moves before and after, and for an open door
  leaf or furniture that stands clear of the doorway, go by each instruction's `Nearest wall`.

Both figures are rounded down to 0.1 cm, and the margin isn't taken off.

## How doors are read
A *door* is one `door` line of the plan. A *doorway* is what the piano goes through, and has one door or more.

**A door opens its wall, and leaves furniture whole.** A plan doesn't say what's furniture, so a door goes
by the `wall` lines that lie along it, on its wall's centre line. It opens those that reach both of its
ends, within 1 cm, such as a wall that's drawn once for each room. If none does, as when a wall is drawn in
pieces, it opens those that reach one end. All else stays whole, and so does anything that crosses the
door's wall at a slant.

**Two doors that face each other are one doorway.** They do if they're parallel to within 5°, they overlap
when seen straight on, and the middle of each is more than 1 cm and at most 60 cm from the other's line.
Their matching ends are then joined by walls of no thickness, which count as any wall does. A mistake about
one of those sides gives the first door's line.

**Doors that overlap in the same wall are one doorway too,** as when two rooms share a wall and each is
given its door. They get no sides. Doors that only meet end to end stay two doorways. Any doorway has its
doors' first name, narrowest width and lowest height.

**A move names a doorway if it takes the piano's middle onto or across one of its doors,** the door's two
ends included. A move that only leaves the door's line doesn't. In a tip, the middle counts as going in a
straight line. A move names each doorway once, in the order met, with ties in the plan's order.

## Limits
- **Stairs aren't modelled.** Only a box tips, and only onto an end, never onto its back or its front.
- **The search can miss a route,** and one that it finds isn't always the shortest or the roomiest there is.
- **A snug door in a house with a yard can use up `--limit`.** The report then says that a grid "stopped at
  the limit". A finer grid doesn't help, though the report suggests one. A higher limit or `--grid 2` can.
- **Furniture that's drawn with many sides can make a failed search take minutes,** and nothing is printed
  meanwhile. Draw a round table with a few sides, around its outside.
- **Large plans and tips take longer.** A maze of 144 rooms takes about 25 seconds. A grid that reaches the
  usual limit takes some 10 seconds and 400 MB, or up to twice that with tips. A box is only tipped after
  every grid has failed without.
- **Some furniture is taken for wall, and is cut open.** That's furniture whose line, or a side of whose
  outline, lies along the centre line of a door's wall and reaches both ends of the door, such as a wardrobe
  that covers all of it. If the wall is in pieces, reaching one end is enough, as a bolted leaf does. Draw
  such furniture 2 cm or more off the centre line, or draw a wardrobe as one `thick` wall along its own middle.
- **A wide door that faces two narrow ones may be shut** by the sides of each pair. Write it as two doors.
- **The piano's middle stays in the rectangle around the walls and doors.** If its start or its end is
  beyond a side of that, it may go out on that side alone, past the start or the end by the longest distance
  across the piano.

## How sure is it?
The search itself isn't proved. Instead, a second method checks every route before you see it. Parts of
that check and of what you're told are proved, and the rest is only tested.

### What's checked on every run
The check measures the gap to each wall, and needs the whole margin every time. It measures so often that
the piano can't touch a wall in between, or get more than 0.05 cm into the margin. For a box, it checks
every move under the ceiling, and measures a doorway that's too low for that move as it does a wall. It also
checks that each tip and pivot suits what the piano is standing on, and that a route that's said to go
through ends on its feet, within 1 mm of the end, at its exact angle. If any check fails, the program stops
and gives no route.

### What's proved
The proofs allow 0.000002 cm for rounding. These things are proved about the route:
- The picture and the instructions are made only from a route that passed the checks above, for your plan
  and your margin.
- The wall check covers all of every move, against every wall. It refuses a move only if it measures a gap
  below the margin.
- The headroom check covers every move too. A box has to keep the margin under the ceiling, and stay out
  of any doorway that has a door that's too low.
- Once a plan has been read, it's refused if its start or its end is within the margin of a wall, the
  ceiling or a doorway that's too low, and for no other reason.
- Tips are tried only if the ceiling allows them, and no grid that was tried without them got through.
  That every grid is tried first, and that the tips are few, are only tested.

These are proved about what you're told:
- The first line says that the piano goes through if a search reached the end. Otherwise it says that no
  route was found, and gives the last grid's size. Once the output is written, the exit code is 0 or 1 to
  match.
- Each move becomes one numbered step, in order. The first begins at your start, and each of the others
  where the one before it ended.
- The animation plays the steps one after another. Each is one motion, from where the step begins and by
  its own amounts, with its instruction as the caption. How a tip's roll looks is only tested.
- Each step's gap is measured against every wall, and every doorway that's too low for it. The tightest
  moment is in a step with the least gap. Gaps are rounded down to 0.1 cm, never up.
- The least headroom is no more than was measured in any step, under the ceiling or under a doorway. Which
  move it names in a tie is only tested.
- Whether it's a push, a pivot or a tip, a step names each doorway that the piano's middle was found to
  meet, once, and no others. Finding them, and their order, are only tested.
- `--doors` makes one entry for each doorway that each step names, in order, with that step's number. The
  room is the mover's figure, or the gap that was measured at the doorway if that's less. Working out the
  width and the breadth, and giving each entry its own figures, are only tested.
- `--doors` doesn't change what the search or the picture is given, or how the exit code is chosen. That
  it leaves the other lines alone is only tested.

Apart from the first line, those proofs stop at the steps and the figures. That the printed words and the
SVG's text show all of them, and show them correctly, is only tested.

These are proved about your files:
- The only file that's written is the SVG, and only after the system has said that it isn't the plan.
- An ordinary file is replaced only if its name ends in `.svg`, with links followed. The name is checked
  just before the save, so another program could still swap the file in that instant.

### What's only tested
Both the check and the proofs rely on three jobs that are only tested, so a slip in one could get past them:
- The program reads the command line and the plan. That includes which walls a door cuts, which doors are
  one doorway, and rounding the start and the end to 0.1 cm and 0.1°.
- It works out the shape of a wall and of a doorway's top, where a move puts the piano, how far its fastest
  point goes, what a tip covers, and how tall a box is in each move.
- It measures a gap or a headroom, and finds which doorways a move goes through, passes beneath or is too
  tall for.

These things are only tested too:
- Routes are found at all, even to an end that's at exactly the margin, and the program gives an answer and
  doesn't crash.
- The last 0.05 cm of the margin is kept between measurements, and the piano goes no farther out than it may.
- The words and the animation agree, and the picture has your walls, the printed letters and the tightest
  moment in the right places, with north up.
- The piano's middle is where it's said to be, and so is the tightest moment of a piano that never moves.
- A failed search gives the right closest approach, and the rest of what it says is right.
- Mistakes get the right messages, exit codes 2 and 3 are used as described, and an old SVG does get replaced.

test/replay.py follows the printed instructions and the SVG with code of its own, at several margins, and
with tips, low doors and furniture in a door. It runs each plan with `--doors` and without, and measures
the doorways itself.

## Working on it
`stet prove --thorough` proves the claims, and `stet test --thorough --scripts` runs all of the tests.
NOTES.md has the rules that must always hold, and the finer ones that this page leaves out.

src/main.stet takes a plan through four stages:
1. plan.stet reads it. doors.stet decides which walls each door opens, and doorways.stet joins the doors.
2. route.stet has search.stet try each grid, and smoothing.stet simplify what's found. Both ask
   obstructions.stet what's in a move's way. The search's tips are in tipping.stet and drift.stet.
3. audit.stet checks the route. Keep it apart from the search, with its own method and its own allowance.
4. steps.stet numbers and measures the moves, and instructions.stet and picture.stet write them out.

A module's tests are beside it, and src/samples.tests has the moves and plans that they share.
