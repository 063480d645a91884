# Getting the Piano Through

Will the piano get round the hall corner? Give `piano` a floor plan, and it searches for a roomy
route with few reversals. It prints numbered pushes, pivots and tips for the helpers, and saves an
overhead animation of them, with the tightest moment marked. Open the SVG in a browser to watch it.

Build it with `stet build -o piano`, and then:

    $ ./piano examples/hall.plan route.svg
    The piano goes through in 9 moves, with 0 reversals.
    Tightest moment: 1.9 cm from the wall at 455,286.6, in move 6.

    North is up in the picture, and turns are as seen from above.
    Mark its corners first: A at 25,85; B at 175,85; C at 175,25; D at 25,25.

    1. Push it 258.8 cm east and 2.8 cm south, in one straight line. Nearest wall: 17.2 cm.
    2. Pivot it 17° anticlockwise around corner A. Nearest wall: 7.2 cm.
    3. Pivot it 53° anticlockwise around the middle of side AB. Nearest wall: 3 cm.
    …

examples/grand.plan moves a baby grand, and examples/stuck.plan shows a search that fails. You then
get the closest approach and the grids that were tried. That never means that the move is impossible.

## The plan
Lengths are in centimetres and angles in degrees. x runs east, y runs north, and angles run
anticlockwise. Lines may come in any order, and `#` begins a comment. This is examples/hall.plan:

    wall 0,0 460,0 460,480 0,480 0,0 thick 10
    wall 0,115 345,115 345,480 thick 10
    door 345,290 345,385 the study door
    piano 150 by 60
    start 100,55 0
    end 120,430 180

| Line | Meaning |
|-|-|
| `wall X,Y X,Y … [thick T]` | Straight walls from point to point. If you measured the inside of a room, leave out `thick`. A thick wall is centred on its line, and runs on past each point by half its thickness. Draw other furniture, and open door leaves, as walls too. |
| `door X,Y X,Y [NAME] [high H]` | An opening between these two points, cut out of the wall that they lie on. Put them on its centre line. Furniture at the door stays whole, within the limit below. |
| `ceiling H` | The ceiling's height, which is the same everywhere. Walls reach it. |
| `piano LENGTH by DEPTH` | A rectangle, whose length runs east at an angle of 0. |
| `piano LENGTH by DEPTH by HEIGHT` | A box, which can be stood on end. It needs a `ceiling`, and every door's height. Any other piano ignores those. |
| `piano X,Y X,Y X,Y …` | Any outline that doesn't cross itself, as it lies at an angle of 0. |
| `start X,Y ANGLE`, `end X,Y ANGLE` | Where the piano's middle is, and how far it's turned. Its middle is that of the rectangle around its outline. |

A plan doesn't say what's furniture, so a door goes by the `wall` lines that lie along it, on its wall's
centre line. It opens those that reach both of its ends, within 1 cm, such as a wall that's drawn once for
each room. If none does, as when a wall is drawn in pieces, it opens those that reach one end. All else
stays whole, and so does anything that crosses the door's wall at a slant.

**Some furniture is still taken for wall,** and is cut open. That's furniture whose line, or a side of
whose outline, lies along that centre line and reaches both ends of the door, such as a wardrobe that covers
all of it. If the wall is in pieces, reaching one end is enough, as a bolted leaf does. Draw such furniture
2 cm or more off the centre line. A wardrobe can instead be one `thick` wall along its own middle.

If you drew the insides of two rooms, give each a `door`. Two doors are one doorway if they face each
other: they're parallel to within 5°, they overlap when seen straight on, and the middle of each is more
than 1 cm and at most 60 cm from the other's line. Their matching ends are then joined by walls of no
thickness, which count as any wall does. A mistake about one of those gives the first door's line.
Write a wide door that faces two narrow ones as two doors, or the sides of each pair may shut the other.

Doors that overlap in the same wall are one doorway too, as when two rooms share a wall and each is given
its door. They get no sides. A doorway has its doors' first name, narrowest width and lowest height. Doors
that only meet end to end stay two doorways, so **write double doors as one `door`.**

Otherwise the piano only avoids what you draw, so:
- **Close the sides of a doorway that's more than 60 cm deep,** or whose doors don't face each other.
  Join the doors with a short `wall` on either side of the opening. Otherwise a corner of the piano may
  swing into what's really solid wall.
- **Close the ends of a hall.** Otherwise the route may go round the outside of it.
- **Draw a yard's edge if the piano has to go round the house.** The piano's middle stays in the
  rectangle around the walls and doors. If its start or its end is beyond a side of that, it may go out
  on that side alone, past the start or the end by the longest distance across the piano.

## Standing it on end
Only a box tips, and only onto an end: never onto its back or its front. This is examples/tip.plan, whose
corner is too tight for the piano on its feet:

    wall 0,0 500,0 500,560 410,560 410,90 0,90 0,0
    wall 410,280 500,280
    door 415,280 495,280 the study door high 198
    ceiling 240
    piano 150 by 60 by 120
    start 100,45 0
    end 455,400 90

It gives:

    The piano goes through in 8 moves, with 0 reversals and 2 tips.
    Tightest moment: 2.1 cm from the wall at 412.8,0, in move 5.
    Least headroom: 5.9 cm, under the study door, in move 8.

    North is up in the picture, and turns are as seen from above.
    Mark its corners first: A at 25,75; B at 175,75; C at 175,15; D at 25,15.
    Mark its top corners too: E above A; F above B; G above C; H above D.

    1. Push it 263.6 cm east and 2.5 cm south, in one straight line. Nearest wall: 12.5 cm.
    2. Tip it onto end DA. Nearest wall: 12.5 cm.
    3. Push it 186 cm east. Nearest wall: 12.5 cm.
    4. Pivot it 14° anticlockwise around corner E. Nearest wall: 3.5 cm.
    …
    8. Tip it back onto its feet, through the study door. Nearest wall: 9.9 cm.

- **A tip** rolls the box 90°, without sliding, over the bottom edge of end BC or DA. It then covers HEIGHT
  by DEPTH just beyond that edge, and is LENGTH tall. It can be pushed there, and pivoted around its middle
  or the corners and sides that are on the floor. It tips back only over the same edge, and it starts and
  arrives on its feet. A tip is never a reversal.
- **Throughout a tip,** it counts as covering both footprints, and as √(LENGTH² + HEIGHT²) tall.
- **The margin is kept overhead too.** In any move, a door that's too low counts as wall, as thick as the
  wall that it opens. All the doors of a doorway have its lowest height. The least headroom is under the
  ceiling or any doorway that part of the box passes beneath. Ties go to the earliest move, then the
  ceiling, then the plan's order.
- **Tips are tried only if no grid finds a route without,** and few are preferred. A failed search says
  which grids were tried with them, or what ceiling they'd need.

In the picture, a box that's on end is purple and says so, and each doorway shows its name and height.

## Room at each door
A push, a pivot or a tip names a doorway if it takes the piano's middle onto or across one of its doors,
the door's two ends included. A move that only leaves the door's line doesn't. In a tip, the middle counts
as going in a straight line. A move names each doorway once, in the order met, with ties in the plan's order.

To see which door to pad, or to take off its hinges, add `--doors`. Each doorway that an instruction names
then gets a line, after the tightest moment and any least headroom, even if the search failed:

    $ ./piano --doors examples/hall.plan route.svg
    The piano goes through in 9 moves, with 0 reversals.
    Tightest moment: 1.9 cm from the wall at 455,286.6, in move 6.
    Through the study door, in move 7: 95 cm wide, with 2.2 cm to spare on each side.
    …

- **The width** is the distance between the door's two points. A doorway of several doors has the width
  of its narrowest.
- **The room** is worked out as a mover does: the width less the piano's breadth, halved. Its breadth is the
  shorter side of the rectangle around its outline, at an angle of 0. For a box on end, it's the lesser of
  HEIGHT and DEPTH, and in a tip it's DEPTH. If the door is no wider than that, the line stops at the width.
- **If the move leaves less than that, you're given what it leaves,** on the tighter side. Above, a mover
  would expect 17.5 cm, but the piano goes through at a slant. The same goes for a piano that's off
  centre or sideways, and for a doorway that something narrows.
- **It's only about that move, and that doorway.** For the moves before and after, and for an open door
  leaf or furniture that stands clear of the doorway, go by each instruction's `Nearest wall`.

Both figures are rounded down to 0.1 cm, and the margin isn't taken off.

## Options
| Option | Meaning |
|-|-|
| `--margin CM` | The least gap to leave, beside it and overhead, even at the start and the end. It's 0.5 by default. |
| `--grid CM`, `--turn DEGREES` | Search only this grid. If you give one, the other is 5. By default it tries 5 cm and 5°, then 2 and 2, and then 1 and 1. |
| `--limit N` | Give up on a grid after this many positions. It's 3,000,000 by default, which takes some 10 seconds and 400 MB, or up to twice that with tips. |
| `--doors` | Say how wide each doorway on the route is, and how much room it leaves. The route, the other lines, the picture and the exit code stay the same. |

A new picture may have any name. An ordinary file that's already there is replaced only if its name ends
in `.svg`, in capitals or not, and never if it's the plan. Otherwise that's a mistake, and nothing is
written.

It exits with 0 if it found a route, 1 if it didn't, 2 for a mistake in the plan or the command line,
and 3 if it couldn't write its output. A few rooms take about a second, and a maze of 144 about 25.
A box that has to tip takes longer, since every grid has to fail without tips first.

## How sure is it?
**Checked on every run.** Before anything is written, a second method checks the route. It measures the
gap to each wall, and needs the whole margin every time. It measures so often that the piano can't
touch a wall in between, or get more than 0.05 cm into the margin. For a box, it checks every move under
the ceiling, and measures a doorway that's too low for that move as it does a wall. It also checks that
each tip and pivot suits what the piano is standing on, and that a route that's said to go through ends on
its feet, within 1 mm of the end, at its exact angle. If any check fails, the program stops and gives no
route. The search itself isn't proved.

**What the proofs rely on.** These are only tested, so a slip in one could get past both the checks above
and the proofs below:
- **Reading** the command line and the plan. That includes which walls a door cuts, which doors are one
  doorway, and rounding the start and the end to 0.1 cm and 0.1°.
- **Geometry:** the shape of a wall and of a doorway's top, where a move puts the piano and how far its
  fastest point goes, what a tip covers, and how tall a box is in each move.
- **Measuring** a gap or a headroom, and finding which doorways a move goes through, passes beneath or is
  too tall for.

**Proved,** allowing 0.000002 cm for rounding:

*The route*
- The picture and the instructions are made only from a route that passed the checks above, for your plan
  and your margin.
- The wall check covers all of every move, against every wall. It refuses a move only if it measures a gap
  below the margin.
- The headroom check covers every move too. A box has to keep the margin under the ceiling, and stay out
  of any doorway that has a door that's too low.
- Once a plan has been read, it's refused if its start or its end is within the margin of a wall, the
  ceiling or a doorway that's too low, and for no other reason.
- Tips are tried only if the ceiling allows them, and no grid that was tried without them got through.
  That every grid is tried first, and that the tips are few, are only tested.

*What you're told*
- The first line says that the piano goes through if a search reached the end. Otherwise it says that no
  route was found, and gives the last grid's size. Once the output is written, the exit code is 0 or 1 to
  match.
- Each move becomes one numbered step, in order. The first begins at your start, and each of the others
  where the one before it ended.
- The animation plays the steps one after another. Each is one motion, from where the step begins and by
  its own amounts, with its instruction as the caption. How a tip's roll looks is only tested.
- Each step's gap is measured against every wall, and every doorway that's too low for it. The tightest
  moment is in a step with the least gap. Gaps are rounded down to 0.1 cm, never up.
- The least headroom is no more than was measured in any step, under the ceiling or under a doorway. Which
  move it names in a tie is only tested.
- Whether it's a push, a pivot or a tip, a step names each doorway that the piano's middle was found to
  meet, once, and no others. Finding them, and their order, are only tested.
- `--doors` makes one entry for each doorway that each step names, in order, with that step's number. The
  room is the mover's figure, or the gap that was measured at the doorway if that's less. Working out the
  width and the breadth, and giving each entry its own figures, are only tested.
- `--doors` doesn't change what the search or the picture is given, or how the exit code is chosen. That
  it leaves the other lines alone is only tested.

Apart from the first line, those proofs stop at the steps and the figures. That the printed words and the
SVG's text show all of them, and show them correctly, is only tested.

*Your files*
- The only file that's written is the SVG, and only after the system has said that it isn't the plan.
- An ordinary file is replaced only if its name ends in `.svg`, with links followed. The name is checked
  just before the save, so another program could still swap the file in that instant.

**Also only tested.**
- That routes are found at all, even to an end that's at exactly the margin, and that the program gives an
  answer and doesn't crash. A route isn't always the shortest or the roomiest there is.
- That the last 0.05 cm of the margin is kept between measurements, and how far out the piano may go.
- That the words and the animation agree, and that the picture has your walls, the printed letters and
  the tightest moment in the right places, with north up.
- Where the piano's middle is said to be, and the tightest moment of a piano that never moves.
- The closest approach, and the rest of what a failed search says.
- The messages about mistakes, exit codes 2 and 3, and that an old SVG does get replaced.

test/replay.py follows the printed instructions and the SVG with code of its own, at several margins, and
with tips, low doors and furniture in a door. It runs each plan with `--doors` and without, and measures
the doorways itself.
