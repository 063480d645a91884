# Reviews

## 2027-01-07, at 0fec7b5
**Tried.** About 500 random plans of two to six rooms, followed by test/replay.py's checks, with and
without `--doors`. They were tilted, far from the origin, or had furniture, boxes, hollow outlines and
doors that only just fit. Two failed, both with furniture in a doorway, as in bug 2. By hand: furniture at
doors, odd names and encodings, empty, doubled and cut-short plans, the largest coordinates, outlines of
300 corners, the ends of each option's range, links, pipes and a full disk. The slowest run was a failed
search for a box, at 47 seconds. No file was lost. I didn't watch the animation in a browser.

Each plan below is run as `piano PLAN o.svg`.

### Bug 1. A door cuts open furniture that's drawn by its outline, and the piano is sent into it
    wall 0,0 500,0 500,400 0,400 0,0
    wall 0,140 500,140
    door 205,140 325,140
    wall 190,140 295,140 295,200 190,200 190,140  # a wardrobe, across most of the door
    piano 150 by 60
    start 100,70 0
    end 400,70 180

- **Right answer:** no route, and exit 1. The hall is too narrow to turn in, and the wardrobe leaves 30 cm
  of the door. README.md says "Furniture that stands against the door stays whole", and rule 1 says that
  the piano never touches a wall. It does exit 1 if the wardrobe is drawn 2 cm off the wall, or as
  `wall 220,170 265,170 thick 60`.
- **What it did:** "The piano goes through in 5 moves", with a tightest moment of 4.9 cm, and exit 0.
  Move 2 leaves corner B at 222.6,167.7, which is 27.7 cm inside the wardrobe. The picture has no back on
  the wardrobe from 205,140 to 295,140. With `end 250,120 90`, it parks the piano 55 cm inside the wardrobe.
- A wardrobe that covers the whole door does the same, though that drawing could also mean a closet.

### Bug 2. Furniture that stands at a slant in a doorway vanishes
    wall 0,0 400,0 400,500 0,500 0,0
    wall 0,250 400,250 thick 10
    door 160,250 240,250 the study door
    wall 190,245 210,255 thick 40  # a crate, 62 by 40, at 27° to the wall
    piano 150 by 60
    start 200,100 90
    end 200,400 90

- **Right answer:** no route, since the crate blocks the only door, or else a mistake about the door's
  line. NOTES.md says that a door opens one wall "and nothing that stands beside it". With the crate 2 cm
  farther north (`wall 190,247 210,257 thick 40`), `--grid 5` finds no route.
- **What it did:** "1. Push it 300 cm north, through the study door. Nearest wall: 10 cm.", and exit 0.
  That's straight through the crate, which isn't in the picture. `--doors` promises 10 cm on each side.
- A post in the middle of the door, `wall 198,250 202,250 thick 20`, vanishes too.

### Bug 3. It panics if a low door takes up the whole of a thick outer wall
    wall 0,0 400,0 400,90 0,90
    wall 0,5 0,85 thick 10
    door 0,0 0,90 the front door high 198
    ceiling 220
    piano 100 by 60 by 210
    start 120,45 0
    end 300,45 0

- **Right answer:** one push of 180 cm east, and exit 0. The plan is valid, and the piano never goes near
  the door.
- **What it did:** "stopped: Index at src/walking.stet:30", and exit 101, with no picture.

### For the owner to decide
README.md or NOTES.md allows each of these, but each could hurt a user.
- **`--doors` can give more room than the piano has at that door.** It measures only the push that names
  the door. With the plan below it says "7 cm to spare on each side", for move 4, but moves 2 and 3 pass
  4.4 and 4.7 cm from the same door's frame. Helpers who choose what to pad by that line are misled.
  With the 61 cm plan farther down, it says 11.7 cm for a door whose frame move 2 misses by 0.8 cm.

      wall 0,0 500,0 500,450 0,450 0,0
      wall 0,140 500,140 thick 10
      door 200,140 285,140 the study door
      piano 150 by 60
      start 90,55 0
      end 240,330 90
- **A door that the piano goes through may get no line.** examples/tip.plan is tipped through the study
  door, and `--doors` prints nothing. Nor does it for a push that ends exactly on a door's line.
- **Doors that are 61 cm apart get no sides, and no warning.** With the plan below, the piano "goes
  through" by swinging into the solid wall. With the sides drawn, or at 60 cm, no route is found. The only
  hint is "through the doorway and the doorway".

      wall 0,0 400,0 400,110 0,110 0,0
      wall 100,171 350,171 350,400 100,400 100,171
      door 200,110 285,110
      door 200,171 285,171
      piano 150 by 60
      start 90,40 0
      end 240,300 90
- **A hall with open ends can be skipped, with no warning.** Take `wall 0,0 400,0 400,380` and
  `wall 0,90 310,90 310,380`, with a 150 by 60 piano from `-100,45 0` to `355,480 90`. It "goes through in
  3 moves" round the outside of a corner that it can't get round.
- **A door that's written twice counts twice,** as when two rooms share a wall and each is given its door.
  The push goes "through the study door and the study door", and `--doors` prints the same line twice.

## 2027-01-07, at d043fd3
**Tried,** where the review above didn't look. Its bugs are still open, since no code has changed.
- 1,000 random plans, most with boxes, with odd values of `--grid`, `--turn`, `--margin` and `--limit`,
  followed by test/replay.py's checks. All passed, though only 181 went through.
- 24 plans with a box that's parked in a corner at exactly the margin, and again with 0.1 cm more. Bug 4
  came from those.
- Six frames of four animations in Chromium, with a tip, pivots and failed searches. All looked right.
- By hand: slanted halls with 1 cm on each side, curved halls, round furniture, a house in a yard, door
  leaves, offset and doubled pairs of doors, no walls, no moves, and markup in a door's name.

### Bug 4. A box that has to be tipped often can't be parked at exactly the margin
    wall 0,0 500,0 500,620 200,620 200,280 408,280 408,92 0,92 0,0
    ceiling 240
    piano 155 by 60 by 117
    start 100,45 0
    end 469.5,450 270

- **Right answer:** it goes through, with 2 tips, and exit 0. The end is in an empty room of 300 by 340,
  0.5 cm from its east wall. That's what a user writes to put the piano against a wall, since the program
  refuses anything nearer with "It needs a gap of 0.5 cm". With `end 469.4,450 270`, it goes through in 9
  moves, after 0.2 seconds. `--grid 3` finds a route to the very same end, so there is one.
- **What it did:** "No route was found, on a grid as fine as 1 cm and 1°", and exit 1, after 14 seconds and
  650 MB. It gives "Closest approach: 468,449 at 270°, on end BC, which is 1.8 cm and 0° from the end".
  README.md lets a search fail, but here the piano has got past all that's in its way, and a coarser grid
  succeeds where the program advises a finer one.
- Of my 24 plans, 19 went through with 0.1 cm to spare, and 14 of those needed tips. Four of the 14 failed
  like this at exactly the margin. None that needed no tips did.

### Another plan for bug 2
The bolted leaf of a double door vanishes too, if it's drawn where it stands:

    wall 0,0 400,0 400,500 0,500 0,0
    wall 0,250 400,250
    door 120,250 280,250 the double doors
    wall 120,250 200,250 thick 4  # the bolted leaf
    piano 150 by 100
    start 200,100 90
    end 200,400 90

That leaves 78 cm for a piano that's 100 deep. The program says "Push it 300 cm north, through the double
doors", and `--doors` promises 30 cm on each side.

### For the owner to decide
- **A snug door in a house with a yard uses up `--limit`, and the advice points the wrong way.** With the
  plan below, no route is found. The closest approach is halfway through the door, with nothing ahead of it.
  The second line says that "a finer grid" could find one, but `--grid 0.5 --turn 0.5` fails too. What
  works is `--grid 2 --turn 10`, or `--limit 10000000`. Only the list of grids mentions the limit, and the
  picture doesn't.

      wall -300,-300 1300,-300 1300,1100 -300,1100 -300,-300
      wall 0,0 1000,0 1000,800 0,800 0,0 thick 30
      door 450,800 513,800 the back door
      piano 150 by 60
      start 480.3,-150 0
      end 500,200 0
- **Round furniture makes a failed search take minutes, in silence.** README.md gives some 10 seconds for
  a grid. Take the piano of examples/grand.plan and the plan below, which fails in 13 seconds. Add six
  tables, each a `wall` of 36 sides and radius 45, at x = 250, 550 and 850 and y = 250 and 550. It then
  gives much the same answer in 46 seconds, or in 124 if the tables are `thick 2`.

      wall 0,0 1400,0 1400,800 0,800 0,0 thick 10
      wall 1100,0 1100,800 thick 10
      door 1100,350 1100,420
      start 100,110 0
      end 1250,400 0
