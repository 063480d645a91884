import ./geometry { direction, point }
import ./moves { Move, Push, tips_from }
import ./samples { Degrees, plan_of, push, row, turned }
import ./steps { steps_of }

fn passages_of(text: Str, moves: [Move]) -> List<Passage> {
  plan = plan_of(text)
  passages(plan, steps_of(plan, moves, 0.5), 0.5)
}

// A wall along y = 0, with a door this wide around x = 0. The piano starts well south of it.
fn one_door(width: F64, piano: Str, start: Str = "0,-400 90") -> Text {
  """
    wall -500,0 500,0
    door {-width / 2.0},0 {width / 2.0},0 high 200
    piano {piano}
    start {start}
    end 0,0 0
    """
}

fn spare_going_north(text: Str) -> F64? {
  [passage] = passages_of(text, [push(0, 8000)]) else panic("expected one doorway")
  passage.spare?.round_to(6)
}

test "the room is half of what the piano's shorter side leaves of the door" {
  expect spare_going_north(one_door(80.0, "150 by 60")) == 10.0
  expect spare_going_north(one_door(80.0, "150 by 60 by 40") + "\nceiling 240") == 10.0
  expect spare_going_north(one_door(80.0, "55 by 140", "0,-400 0")) == 12.5
  expect spare_going_north(one_door(80.0, "5,5 135,5 135,35 35,35 35,75 5,75")) == 5.0
}

test "a door that's no wider than the piano's breadth has no figure for its room" {
  // It's a slim rectangle that's drawn at a slant, inside a square of 160.
  (slanted, start) = ("0.1,40 120,160.1 160.1,120 40,0.1", "0,-400 45")
  expect spare_going_north(one_door(each(80.0, 160.0, 160.0000005), slanted, start)) is none
  expect spare_going_north(one_door(160.02, slanted, start)) == 0.01
}

test "on end, a box's breadth is the lesser of its height and its depth" {
  // Each angle has it go through narrow side first.
  (sizes, angle, spare) = each(("150 by 60 by 40", 0, 20.0), ("50 by 60 by 120", 90, 10.0))
  plan = plan_of(one_door(80.0, sizes, "0,-400 {angle}") + "\nceiling 240")
  tip: Move = :tip(tips_from(plan.piano, :feet)[each(0, 1)])
  in_line = Push.nearest(-plan.start.after(tip).middle).east
  steps = steps_of(plan, [tip, push(in_line, 0), push(0, 8000)], 0.5)
  [passage] = passages(plan, steps, 0.5) else panic("expected one doorway")
  expect passage.number == 3 and passage.spare?.round_to(6) == spare
}

test "in a tip, a box's breadth is its depth, even if its length or its height is less" {
  for (width, spare) in [(80.0, some(10.0)), (60.0, none)] {
    plan = plan_of(one_door(width, "50 by 60 by 40", "0,-20 90") + "\nceiling 240")
    (up, down) = (tips_from(plan.piano, :feet)[0], tips_from(plan.piano, :end_bc)[0])
    found = passages(plan, steps_of(plan, [:tip(up), :tip(down)], 0.5), 0.5)
    expect found.map(passage => passage.spare?.round_to(6)) == [spare, spare]
  }
}

test "a doorway comes once for each push that names it, with the width of its narrowest door" {
  text = """
    wall -500,0 500,0
    wall -500,30 500,30
    wall -500,300 500,300
    door -60,300 60,300
    door -50,0 50,0
    door 45,30 -45,30 the hall door
    piano 60 by 60
    start 0,-100 0
    end 0,0 0
    """
  moves: List<Move> = [push(0, 100), push(0, 1000), push(0, 4000), push(0, -5000)]
  expect passages_of(text, moves).map(passage => "{passage.number} {passage.name} {passage.width}")
    == [
      "2 the hall door 90",
      "3 the hall door 90",
      "3 the doorway 120",
      "4 the doorway 120",
      "4 the hall door 90",
    ]
}

test "no more room is promised than is left by going through sideways, off centre or at a slant" {
  expect spare_going_north(one_door(160.0, "150 by 60", "0,-400 0")) == 5.0
  expect spare_going_north(one_door(80.0, "150 by 60", "{each(-7, 7)},-400 90")) == 3.0

  // Its diagonal of 100 cm lies nearly across the door.
  expect (spare_going_north(one_door(110.0, "80 by 60", "0,-400 36.9")) else 0.0).is_near(
    5.0,
    0.001,
  )
}

// What else is drawn around a door from -40 to 40, and the room that's left to a piano 60 cm broad.
table Neighbour      | lines: Str                               | spare: F64 {
  far_wall           | "wall -500,477 500,477"                  | 10.0
  wall_beyond        | "wall 32,1.1 32,300"                     | 10.0
  cabinet_against_it | "wall 32,0.9 32,300"                     | 2.0
  thick_side_wall    | "wall -40,0 -40,300 thick 12"            | 4.0
  staggered_door     | "wall -500,30 500,30\ndoor -33,30 47,30" | 3.0
}

test "what narrows the doorway counts, and what the piano meets elsewhere in the move doesn't" {
  neighbour = each(Neighbour.all)
  expect spare_going_north("{one_door(80.0, "150 by 60")}\n{neighbour.lines}") == neighbour.spare
}

test "beside a second leaf, the room is to that leaf's jamb, unless the leaf is too low to use" {
  text = one_door(80.0, "150 by 60 by 120", "5,-400 90") + "\nceiling 240"
  expect spare_going_north("{text}\ndoor 40,0 42,0 high 200") == 7.0
  expect spare_going_north("{text}\ndoor 40,0 42,0 high 100") == 5.0
}

test "a slanting push is nearest to a corner of a thick wall, and not to the door's end" {
  text = one_door(100.0, "20 by 20", "-300,-400 0").replace("500,0\n", "500,0 thick 40\n")

  // The middle's path is 14 cm from a corner of the piano, and 28 cm from one of the wall.
  [passage] = passages_of(text, [push(6000, 8000)]) else panic("expected one doorway")
  expect passage.spare?.round_to(6) == 14.0
}

type Offset = Int where -19 <= it <= 19

test "in a wall at any angle, the room is what the nearer jamb leaves" (
  degrees: Degrees,
  offset: Offset,
  is_thick: Bool,
) {
  text = """
    wall {turned(degrees, row(-500, 500, 0.0))} thick {if is_thick { 30 } else { 0 }}
    door {turned(degrees, row(offset - 50, offset + 50, 0.0))}
    piano 60 by 150
    start {turned(degrees, [point(0.0, -400.0)])} {degrees}
    end 0,0 0
    """
  ahead = point(0.0, 800.0).rotate(direction(F64(degrees).to_radians()))
  through: Move = :push(Push.nearest(ahead))
  [passage] = passages_of(text, [through]) else panic("expected one doorway")

  // The start and the push are each rounded to 0.1 cm.
  expect passage.width.is_near(100.0, 1e-9)
  expect passage.spare is some(spare) and spare.is_near(F64(20 - offset.abs()), 0.15)
}
