import ./moves { Move, Push, tips_from }
import ./samples { plan_of }
import ./steps { steps_of }

fn push(east: Int, north: Int) -> Move { :push(Push { east, north }) }

fn passages_of(text: Str, moves: [Move]) -> List<Passage> {
  plan = plan_of(text)
  passages(plan, steps_of(plan, moves, 0.5))
}

// A wall along y = 0, with a door this wide around x = 0. The piano starts well south of it.
fn one_door(width: F64, piano: Str, start: Str = "0,-400 90") -> Text {
  """
    wall -500,0 500,0
    door {-width / 2.0},0 {width / 2.0},0 high 200
    piano {piano}
    start {start}
    end 0,0 0
    """
}

fn spare_going_north(text: Str) -> F64? {
  [passage] = passages_of(text, [push(0, 8000)]) else panic("expected one doorway")
  passage.spare?.round_to(6)
}

test "the room is half of what the piano's shorter side leaves of the door" {
  expect spare_going_north(one_door(80.0, "150 by 60")) == 10.0
  expect spare_going_north(one_door(80.0, "150 by 60 by 40") + "\nceiling 240") == 10.0
  expect spare_going_north(one_door(80.0, "55 by 140", "0,-400 0")) == 12.5
  expect spare_going_north(one_door(80.0, "5,5 135,5 135,35 35,35 35,75 5,75")) == 5.0
}

test "a door that's no wider than the piano's breadth has no figure for its room" {
  // It's a slim rectangle that's drawn at a slant, inside a square of 160.
  (slanted, start) = ("0.1,40 120,160.1 160.1,120 40,0.1", "0,-400 45")
  expect spare_going_north(one_door(each(80.0, 160.0, 160.0000005), slanted, start)) is none
  expect spare_going_north(one_door(160.02, slanted, start)) == 0.01
}

test "on end, a box's breadth is the lesser of its height and its depth" {
  // Each angle has it go through narrow side first.
  (sizes, angle, spare) = each(("150 by 60 by 40", 0, 20.0), ("50 by 60 by 120", 90, 10.0))
  plan = plan_of(one_door(80.0, sizes, "0,-400 {angle}") + "\nceiling 240")
  tip: Move = :tip(tips_from(plan.piano, :feet)[each(0, 1)])
  in_line = Push.nearest(-plan.start.after(tip).middle).east
  steps = steps_of(plan, [tip, push(in_line, 0), push(0, 8000)], 0.5)
  [passage] = passages(plan, steps) else panic("expected one doorway")
  expect passage.number == 3 and passage.spare?.round_to(6) == spare
}

test "a doorway comes once for each push that names it, with the width of its narrowest door" {
  text = """
    wall -500,0 500,0
    wall -500,30 500,30
    wall -500,300 500,300
    door -60,300 60,300
    door -50,0 50,0
    door 45,30 -45,30 the hall door
    piano 60 by 60
    start 0,-100 0
    end 0,0 0
    """
  moves: List<Move> = [push(0, 100), push(0, 1000), push(0, 4000), push(0, -5000)]
  expect passages_of(text, moves).map(passage => "{passage.number} {passage.name} {passage.width}")
    == [
      "2 the hall door 90",
      "3 the hall door 90",
      "3 the doorway 120",
      "4 the doorway 120",
      "4 the hall door 90",
    ]
}
