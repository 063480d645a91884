import ./geometry { distance }
import ./piano { middle }

fn push(east: Int, north: Int) -> Move { :push(Push { east, north }) }

fn spin(turn: Int) -> Move { :pivot(Pivot { handle: middle, turn }) }

const origin = Pose { middle: point(0.0, 0.0), heading: 0 }

test "a pivot keeps its corner still, and a positive turn is anticlockwise" {
  upright = Piano.rectangle(150.0, 60.0)
  swing: Move = :pivot(Pivot { handle: upright.on_feet.handles[1], turn: 900 })
  pose = origin.after(swing)
  expect pose.heading == 900
  expect distance(pose.outline(upright)[0], point(-75.0, 30.0)) < 1e-9
  expect distance(pose.outline(upright)[1], point(-75.0, 180.0)) < 1e-9
  expect distance(origin.outline_during(upright, swing, 1.0)[1], point(-75.0, 180.0)) < 1e-9
}

type Amount = Int where -4000 <= it <= 4000
type HandleIndex = Int where 0 <= it < 9

// The audit relies on both of these, and no proof covers them.
test "a move runs from its pose to the next one, and no corner outruns its travel" (
  heading: Heading,
  handle: HandleIndex?,
  first: Amount,
  second: Amount,
) {
  upright = Piano.rectangle(150.0, 60.0)
  from = Pose { middle: point(30.0, -70.0), heading }
  move: Move = if handle is some(index) {
    :pivot(Pivot { handle: upright.on_feet.handles[index], turn: first })
  } else {
    push(first, second)
  }

  frames = 50
  for i, corner in upright.on_feet.outline {
    path = List.filled_by(frames + 1, at => from.place_during(corner, move, F64(at) / F64(frames)))
    expect distance(path[0], from.outline(upright)[i]) < 1e-9
    expect distance(path[frames], from.after(move).outline(upright)[i]) < 1e-9
    for at in 0..frames {
      expect distance(path[at], path[at + 1]) <= move.travel(upright.on_feet) / F64(frames) + 1e-9
    }
  }
}

test "turns take the shorter way round" {
  expect turn_between(3500, 100) == 200 and turn_between(100, 3500) == -200
}

test "backing up and turning back are reversals, and a right-angled change of course isn't" {
  expect count_reversals([push(5, 0), spin(50), push(0, 5), spin(50), push(-5, 0)]) == 0
  expect count_reversals([push(2177, -78), push(-66, 2172)]) == 0
  expect count_reversals([push(5, 0), spin(50), push(-5, 1), spin(-50)]) == 2
}

test "tidying joins what's in line, and drops what cancels" {
  expect tidy([push(5, 0), spin(50), spin(-50), push(10, 0), push(0, 0), push(0, 5)])
    == [push(15, 0), push(0, 5)]
}

type Few = Int where -2 <= it <= 2

test "tidying doesn't change where the piano ends up" (choices: List<(Bool, Few, Few)>) {
  handles = Piano.rectangle(150.0, 60.0).on_feet.handles
  moves = choices.map(((is_push, a, b)) => if is_push {
    push(a * 10, b * 10)
  } else {
    Move.pivot(Pivot { handle: handles[a.abs()], turn: b * 450 })
  })

  expect origin.after_all(tidy(moves)).heading == origin.after_all(moves).heading
  expect distance(origin.after_all(tidy(moves)).middle, origin.after_all(moves).middle) < 1e-6
}
