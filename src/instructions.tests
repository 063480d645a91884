import ./geometry { point }
import ./moves { Move, tips_from }
import ./samples { pivot, plan_of, push, turned, two_rooms_text }
import ./search { Ending }
import ./steps { steps_of }

fn attempt(step: Int, ending: Ending) -> Attempt {
  Attempt { grid: Grid { step, turn: step }, ending, positions: 1234, moves: [], shortfall: 0.0 }
}

test "the report of a route that goes through" {
  plan = plan_of(two_rooms_text("door 200,30.04 200,100 the study door"))
  handles = plan.piano.on_feet.handles
  moves: List<Move> = [
    push(2000, 0),
    push(-5, 1000),
    pivot(handles[2], -225),
    pivot(handles[5], 900),
  ]

  route = Route { moves, has_arrived: true, attempts: [attempt(50, :arrived)] }
  expect report(plan, route, steps_of(plan, moves, 0.5), 0.5) == """
    The piano goes through in 4 moves, with 1 reversal.
    Tightest moment: 4.9 cm from the wall at 200,30, in move 1.

    North is up in the picture, and turns are as seen from above.
    Mark its corners first: A at 50,85; B at 150,85; C at 150,35; D at 50,35.

    1. Push it 200 cm east, through the study door. Nearest wall: 4.9 cm.
    2. Push it 100 cm north and 0.5 cm west, in one straight line. Nearest wall: 35 cm.
    3. Pivot it 22.5° clockwise around corner B. Nearest wall: 37.9 cm.
    4. Pivot it 90° anticlockwise around the middle of side AB. Nearest wall: 25.9 cm.

    """
}

test "the report of a failed search gives its grids and the closest approach" {
  plan = plan_of(two_rooms_text(""))
  moves: List<Move> = [push(495, 0)]
  attempts: List<Attempt> = [attempt(50, :ran_out), attempt(25, :hit_limit)]
  route = Route { moves, has_arrived: false, attempts }
  expect report(plan, route, steps_of(plan, moves, 0.5), 0.5).starts_with("""
    No route was found, on a grid as fine as 2.5 cm and 2.5°.
    There may still be a way: a finer grid, or tipping the piano up, could find one.

    The search kept 0.5 cm from the walls, with the piano's middle between 0,0 and 400,300.
      Grid of 5 cm and 5°: ran out of places to go, after 1,234 positions
      Grid of 2.5 cm and 2.5°: stopped at the limit of 1,234 positions (--limit)

    Closest approach: 149.5,60 at 0°, which is 150.5 cm and 0° from the end.
    The moves below only take it that far.
    Tightest moment: 0.5 cm from the wall at 200,
    """)
}

test "with no lettered corners, the middle follows the line about north, even if the search failed" {
  drum = List.filled_by(24, i => turned(15 * i, [point(40.0, 0.0)])).join(" ")
  plan = plan_of("piano {drum}\nstart -0.04,12.46 30\nend 500,0 0")
  moves: List<Move> = [push(1000, 0), pivot(plan.piano.on_feet.handles[0], -300)]
  route = Route { moves, has_arrived: each(true, false), attempts: [attempt(50, :ran_out)] }
  expect report(plan, route, steps_of(plan, moves, 0.5), 0.5).ends_with("""

    North is up in the picture, and turns are as seen from above.
    Its middle is at 0,12.5.

    1. Push it 100 cm east.
    2. Pivot it 30° clockwise around its middle.

    """)
}

test "a piano that stays where it is has no instructions" {
  plan = plan_of("wall 0,0 10,0\npiano 100 by 50\nstart 60,28 0\nend 60,28 0")
  route = Route { moves: [], has_arrived: true, attempts: [] }
  expect report(plan, route, [], 0.5) == """
    The piano goes through in 0 moves, with 0 reversals.
    Tightest moment: 3 cm from the wall at 10,0, where it stands.

    """
}

test "a doorway's name can't erase an instruction, or turn its numbers round" {
  name = "a{each("\u{1b}[2K", "\u{8}", "\u{0}", "\u{9b}", "\u{202e}")}b"
  plan = plan_of(two_rooms_text("door 200,10 200,110 {name}"))
  line = step_line(steps_of(plan, [push(2000, 0)], 0.5)[0])
  expect line.starts_with("1. Push it 200 cm east, through a")
  expect not line.char_list().any(char => char.is_unsafe_to_print())
}

test "a box's least headroom is given if it moves, even with no walls, and a tie goes to the first move" {
  plan = plan_of("ceiling 240.09\npiano 100 by 50 by 120\nstart 0,0 0\nend 0,0 0")
  moves: List<Move> = [push(100, 0), push(0, 100)]
  route = Route { moves, has_arrived: true, attempts: [] }
  expect report(plan, route, steps_of(plan, moves, 0.5), 0.5).lines()[1]
    == "Least headroom: 120 cm, under the ceiling, in move 1."
  expect not report(plan, Route { ..route, moves: [] }, [], 0.5).contains("headroom")
}

test "the report of a route with tips" {
  plan = plan_of(
    "wall 0,0 900,0 900,900\nceiling 240\npiano 150 by 60 by 120\nstart 300,200 0\nend 0,0 0"
  )
  handles = plan.piano.footprint(:end_bc).handles
  moves: List<Move> = [
    :tip(tips_from(plan.piano, :feet)[0]),
    pivot(handles[4], -900),
    pivot(handles[7], -900),
    pivot(handles[0], -900),
    :tip(tips_from(plan.piano, :end_bc)[0]),
  ]

  route = Route { moves, has_arrived: true, attempts: [] }
  expect report(plan, route, steps_of(plan, moves, 0.5), 0.5) == """
    The piano goes through in 5 moves, with 0 reversals and 2 tips.
    Tightest moment: 20 cm from the wall at 495,0, in move 5.
    Least headroom: 47.9 cm, under the ceiling, in move 1.

    North is up in the picture, and turns are as seen from above.
    Mark its corners first: A at 225,230; B at 375,230; C at 375,170; D at 225,170.
    Its middle is at 300,200.
    Mark its top corners too: E above A; F above B; G above C; H above D.

    1. Tip it onto end BC. Nearest wall: 170 cm.
    2. Pivot it 90° clockwise around corner F. Nearest wall: 170 cm.
    3. Pivot it 90° clockwise around the middle of side GF. Nearest wall: 200 cm.
    4. Pivot it 90° clockwise around its middle. Nearest wall: 162.9 cm.
    5. Tip it back onto its feet. Nearest wall: 20 cm.

    """
}
