import ./moves { Pivot, Push }
import ./piano { middle }
import ./plan { parse }

fn plan_with(wall: Str) -> Plan {
  parse("wall {wall}\npiano 80 by 60\nstart 0,0 0\nend 1000,0 0") catch _ { panic("it's valid") }
}

fn push(east: Int, north: Int) -> Move { :push(Push { east, north }) }

test "a push through a thin wall or over a small post is caught" {
  expect not is_clear(plan_with("500,-100 500,100"), [push(10_000, 0)])
  expect not is_clear(plan_with("500,0 500,0.1"), [push(10_000, 0)])
  expect not is_clear(plan_with("500,30 500,100"), [push(10_000, 0)])
  expect is_clear(plan_with("500,30.1 500,100"), [push(10_000, 0)])
}

test "a corner that grazes a wall in the middle of a pivot is caught" {
  quarter_turn: Move = :pivot(Pivot { handle: middle, turn: 900 })
  expect not is_clear(plan_with("-100,49.99 100,49.99"), [quarter_turn])
  expect is_clear(plan_with("-100,50.1 100,50.1"), [quarter_turn])
}

test "each move is checked from where the last one ended" {
  expect is_clear(plan_with("500,100 500,300"), [push(10_000, 0), push(0, 2000)])
  expect not is_clear(plan_with("500,100 500,300"), [push(0, 2000), push(10_000, 0)])
}

test "a route arrives only at the end's place and angle" {
  plan = plan_with("500,100 500,300")
  expect arrives(plan, [push(10_000, 0)])
  expect not arrives(plan, []) and not arrives(plan, [push(9998, 0)])
  expect not arrives(plan, [push(10_000, 0), :pivot(Pivot { handle: middle, turn: 1800 })])
}
