import random
import ./audit
import ./geometry { distance, sides }
import ./samples { boxed, pivot, plan_of, push, two_rooms_text }

test "if several moves are equally tight, the first is marked" {
  plan = plan_of("wall 0,0 900,0\npiano 100 by 50\nstart 100,90 0\nend 300,30 0")
  steps = steps_of(plan, [push(500, 0), push(0, -600), push(1500, 0)], 0.5)
  expect tightest_moment(plan, steps, 0.5)?.step?.number == 2
}

test "with no walls, there's no tightest moment" {
  plan = plan_of("piano 100 by 50\nstart 0,0 0\nend 10,0 0")
  expect tightest_moment(plan, steps_of(plan, [push(100, 0)], 0.5), 0.5) is none
  expect tightest_moment(plan, [], 0.5) is none
}

test "a door that's too low counts in the gaps" {
  for (height, gap) in [(120.5, 65.0), (120.4, 10.0)] {
    text = two_rooms_text("door 200,0 200,300 high {height}").replace("100,60", "140,90")
    steps = steps_of(plan_of(boxed(text, 120.0, 240.0)), [push(0, 100)], 0.5)
    expect steps[0].squeeze?.gap == gap
  }
}

fn scattered_walls(edit rng: random.Rng) -> Plan {
  var text = "piano 0,0 90,0 90,30 30,30 30,70 0,70\nstart 0,0 {rng.below(360)}\nend 0,0 0"
  for (east, north) in [(1, 1), (-1, 1), (-1, -1), (1, -1)] {
    (x, y) = (east * rng.between(60, 200), north * rng.between(60, 200))
    far_end = "{x + east * rng.between(1, 90)},{y + north * rng.between(-40, 90)}"
    text.add("\nwall {x},{y} {far_end} thick {rng.below(2) * 10}")
  }

  plan_of(text)
}

fn gap_during(plan: Plan, step: Step, fraction: F64) -> F64 {
  boundary = sides(step.from.outline_during(plan.piano, step.move, fraction))
  plan.walls.map(wall => wall.gap(boundary)).min() else panic("there are walls")
}

// `tightest` skips walls that it takes to be too far away, which a test with one wall can't notice.
test "among several walls, no frame of a route is tighter than the marked moment" (seed: u32) {
  var rng = random.new(seed)
  plan = scattered_walls(edit rng)
  handles = plan.piano.on_feet.handles
  var moves = List<Move>()
  for _ in 0..4 {
    moves.push(
      if rng.chance(0.5) {
        push(rng.between(-600, 600), rng.between(-600, 600))
      } else {
        pivot(handles[rng.below(handles.size)], rng.between(-1800, 1800))
      }
    )

    if not audit.is_clear(plan, moves, 0.1) { _ = moves.pop() }
  }

  steps = steps_of(plan, moves, 0.5)
  moment = tightest_moment(plan, steps, 0.5) else panic("there are walls")
  for step in steps {
    squeeze = step.squeeze else panic("there are walls")
    expect gap_during(plan, step, squeeze.fraction).is_near(squeeze.gap, 1e-6)
    expect distance(squeeze.on_piano, squeeze.on_wall).is_near(squeeze.gap, 1e-6)
    for frame in 0..=40 {
      expect moment.squeeze.gap <= squeeze.gap <= gap_during(plan, step, F64(frame) / 40.0) + 1e-9
    }
  }
}
