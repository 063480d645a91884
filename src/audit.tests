import ./piano { middle }
import ./samples { pivot, plan_of, push }

fn plan_with(wall: Str) -> Plan {
  plan_of("wall {wall}\npiano 80 by 60\nstart 0,0 0\nend 1000,0 0")
}

test "a push through a thin wall or over a small post is caught" {
  expect not is_clear(plan_with("500,-100 500,100"), [push(10_000, 0)], 0.1)
  expect not is_clear(plan_with("500,0 500,0.1"), [push(10_000, 0)], 0.1)
  expect not is_clear(plan_with("500,30 500,100"), [push(10_000, 0)], 0.1)
  expect is_clear(plan_with("500,30.1 500,100"), [push(10_000, 0)], 0.1)
}

test "a corner that grazes a wall in the middle of a pivot is caught" {
  quarter_turn = pivot(middle, 900)
  expect not is_clear(plan_with("-100,49.99 100,49.99"), [quarter_turn], 0.1)
  expect is_clear(plan_with("-100,50.1 100,50.1"), [quarter_turn], 0.1)
}

test "each move is checked from where the last one ended" {
  expect is_clear(plan_with("500,100 500,300"), [push(10_000, 0), push(0, 2000)], 0.1)
  expect not is_clear(plan_with("500,100 500,300"), [push(0, 2000), push(10_000, 0)], 0.1)
}

test "a push may keep exactly the margin, alongside a wall or at its end, but no less" {
  margin = each(0.1, 0.5, 7.3, 40.0)
  kind = each(0, 1)
  for (gap, expected) in [(margin, true), (margin - 0.0001, false)] {
    wall = ["300,{30.0 + gap} 700,{30.0 + gap}", "500,{30.0 + gap} 500,100"][kind]
    expect is_clear(plan_with(wall), [push(10_000, 0)], margin) == expected
  }
}

test "a corner that swings into the margin is caught, though both ends of the pivot keep it" {
  quarter_turn = pivot(middle, 900)
  expect is_clear(plan_with("-100,55 100,55"), [quarter_turn], 5.0)
  expect not is_clear(plan_with("-100,54.999 100,54.999"), [quarter_turn], 5.0)
}

test "a move that stops in the margin is caught" {
  expect is_clear(plan_with("500,-100 500,100"), [push(4550, 0)], 5.0)
  expect not is_clear(plan_with("500,-100 500,100"), [push(4551, 0)], 5.0)
}

test "a route arrives only at the end's place and angle" {
  plan = plan_with("500,100 500,300")
  expect arrives(plan, [push(10_000, 0)])
  expect not arrives(plan, []) and not arrives(plan, [push(9998, 0)])
  expect not arrives(plan, [push(10_000, 0), pivot(middle, 1800)])
}

test "a push is caught if it's under a door or a ceiling that's too low, or near such a door" {
  for (door, ceiling, east, expected) in [
    (120.5, 120.5, 10_000, true),
    (120.4, 240.0, 10_000, false),
    (240.0, 120.4, 10_000, false),
    (120.4, 240.0, 4545, true),
    (120.4, 240.0, 4546, false),
  ] {
    plan = plan_of("""
      wall 500,-100 500,100 thick 10
      door 500,-50 500,50 high {door}
      ceiling {ceiling}
      piano 80 by 60 by 120
      start 0,0 0
      end 1000,0 0
      """)
    expect keeps_headroom(plan, [push(1000, 0), push(east - 1000, 0)], 0.5) == expected
  }
}

// The box starts at the origin, and a tip onto end BC covers from -40 to 100, and is 100 tall.
fn box_plan(lines: Str) -> Plan {
  plan_of("{lines}\npiano 80 by 50 by 60\nstart 0,0 0\nend 70,0 0")
}

fn tip(from: Stance) -> Move { :tip(tips_from(box_plan("ceiling 240").piano, from)[0]) }

test "a tip is caught if it comes down on a post, or too near a wall" {
  for (wall, expected) in [
    ("70,0 71,0", false),
    ("100.4,-9 100.4,9", false),
    ("100.5,-9 100.5,9", true),
  ] {
    expect is_clear(box_plan("ceiling 240\nwall {wall}"), [tip(:feet)], 0.5) == expected
  }
}

test "a tip is caught if there's room overhead before and after it, but not halfway" {
  (top, expected) = each((100.5, true), (100.4, false))
  overhead = each(
    "ceiling {top}",
    "ceiling 240\nwall 70,-99 70,99\ndoor 70,-50 70,50 high {top}",
    "ceiling 240\nwall 0,-99 0,99 thick 400\ndoor 0,-50 0,50 high {top}",
  )
  expect keeps_headroom(box_plan(overhead), [tip(:feet)], 0.5) == expected
}

test "a box tips back only over the same edge, pivots only on the floor, and arrives on its feet" {
  plan = box_plan("ceiling 240")
  around_a = pivot(plan.piano.on_feet.handles[1], 10)
  expect can_be_made(plan, [tip(:feet), tip(:end_bc), around_a])
  for move in [tip(:feet), tip(:end_da), around_a] {
    expect not can_be_made(plan, [tip(:feet), move])
  }

  expect not can_be_made(plan_with("500,0 500,9"), [tip(:feet)])
  expect not arrives(plan, [tip(:feet)]) and arrives(plan, [tip(:feet), push(700, 0), tip(:end_bc)])
}
