import ./geometry { distance }
import ./piano { middle }

fn push(east: Int, north: Int) -> Move { :push(Push { east, north }) }

fn spin(turn: Int) -> Move { :pivot(Pivot { handle: middle, turn }) }

const origin = Pose { middle: point(0.0, 0.0), heading: 0 }

test "a pivot keeps its corner still, and a positive turn is anticlockwise" {
  upright = Piano.rectangle(150.0, 60.0)
  swing: Move = :pivot(Pivot { handle: upright.handles[1], turn: 900 })
  pose = origin.after(swing)
  expect pose.heading == 900
  expect distance(pose.outline(upright)[0], point(-75.0, 30.0)) < 1e-9
  expect distance(pose.outline(upright)[1], point(-75.0, 180.0)) < 1e-9
  expect distance(origin.outline_during(upright, swing, 1.0)[1], point(-75.0, 180.0)) < 1e-9
}

test "turns take the shorter way round" {
  expect turn_between(3500, 100) == 200 and turn_between(100, 3500) == -200
}

test "backing up and turning back are reversals, and a right-angled change of course isn't" {
  expect count_reversals([push(5, 0), spin(50), push(0, 5), spin(50), push(-5, 0)]) == 0
  expect count_reversals([push(2177, -78), push(-66, 2172)]) == 0
  expect count_reversals([push(5, 0), spin(50), push(-5, 1), spin(-50)]) == 2
}

test "tidying joins what's in line, and drops what cancels" {
  expect tidy([push(5, 0), spin(50), spin(-50), push(10, 0), push(0, 0), push(0, 5)])
    == [push(15, 0), push(0, 5)]
}

type Few = Int where -2 <= it <= 2

test "tidying doesn't change where the piano ends up" (choices: List<(Bool, Few, Few)>) {
  handles = Piano.rectangle(150.0, 60.0).handles
  moves = choices.map(((is_push, a, b)) => if is_push {
    push(a * 10, b * 10)
  } else {
    Move.pivot(Pivot { handle: handles[a.abs()], turn: b * 450 })
  })

  expect origin.after_all(tidy(moves)).heading == origin.after_all(moves).heading
  expect distance(origin.after_all(tidy(moves)).middle, origin.after_all(moves).middle) < 1e-6
}
