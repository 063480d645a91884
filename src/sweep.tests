import random
import ./geometry { point }
import ./moves { Push, tips_from }
import ./piano { Stance, middle }
import ./walls { Wall }
import ./samples { pivot, push, segment }

const origin = Pose { middle: point(0.0, 0.0), heading: 0 }

test "a push can't jump over a wall, though both of its ends are clear" {
  leap = push(10_000, 0)
  sweep = Sweep(Piano.rectangle(80.0, 60.0), origin, leap)
  expect not sweep.clears([segment(500.0, -100.0, 500.0, 100.0)], 0.5)
  expect not sweep.clears([segment(500.0, -1.0, 500.0, 1.0)], 0.5)
  expect sweep.clears([segment(500.0, 30.5, 500.0, 100.0)], 0.5)
  expect not sweep.clears([segment(500.0, 30.4, 500.0, 100.0)], 0.5)
}

test "a pivot is tightest part of the way round, as a corner swings past" {
  quarter_turn = pivot(middle, 900)
  wall = segment(-100.0, 53.0, 100.0, 53.0)
  squeeze = tightest(Piano.rectangle(80.0, 60.0), [wall], origin, quarter_turn) else panic("a wall")
  expect squeeze.gap.is_near(3.0, 1e-9)
  expect (squeeze.fraction * 90.0).is_near(53.1301, 1e-4)
  expect distance(squeeze.on_piano, point(0.0, 50.0)) < 1e-6
  expect distance(squeeze.on_wall, point(0.0, 53.0)) < 1e-6
}

fn anywhere(edit rng: random.Rng) -> Point {
  point(F64(rng.between(-30, 30) * 5), F64(rng.between(-30, 30) * 5))
}

test "the closed form agrees with measuring many frames" (seed: u32) {
  var rng = random.new(seed)
  corners = [(0.0, 0.0), (90.0, 0.0), (90.0, 30.0), (30.0, 30.0), (30.0, 70.0), (0.0, 70.0)]
  sofa = Piano(corners.map(((x, y)) => point(x, y)))
  from = Pose { middle: point(0.0, 0.0), heading: rng.below(24) * 150 }
  handle = sofa.on_feet.handles[rng.below(sofa.on_feet.handles.size)]
  move: Move = if rng.chance(0.4) {
    :push(Push.nearest(anywhere(edit rng)))
  } else {
    pivot(handle, rng.between(-40, 40) * 100)
  }

  wall = Wall.between(anywhere(edit rng), anywhere(edit rng), 0.0, 1)
  if wall.gap(sides(from.outline(sofa))) == 0.0 { return }

  frames = 400
  var least = F64.infinity()
  for frame in 0..=frames {
    least = min(least, wall.gap(sides(from.outline_during(sofa, move, F64(frame) / F64(frames)))))
  }

  squeeze = tightest(sofa, wall.faces(), from, move) else panic("there's a wall")
  expect least - move.travel(sofa.on_feet) / F64(2 * frames) - 1e-9 <= squeeze.gap <= least + 1e-9
  at_that_moment = wall.gap(sides(from.outline_during(sofa, move, squeeze.fraction)))
  expect at_that_moment.is_near(squeeze.gap, 1e-6)
}

test "a piano that stands still is measured as it is in a push of nothing" (seed: u32) {
  var rng = random.new(seed)
  upright = Piano.rectangle(80.0, 60.0)
  pose = Pose { middle: anywhere(edit rng), heading: rng.below(24) * 150 }
  walls = List.filled_by(4, _ => Wall.between(anywhere(edit rng), anywhere(edit rng), 0.0, 1))
  faces =
    walls.filter(wall => wall.gap(sides(pose.outline(upright))) > 0.01).map(wall => wall.spine)
  expect tightest_standing(upright, faces, pose) == tightest(upright, faces, pose, push(0, 0))
}

test "a tip's gap is that of both footprints, even to a wall that's across them or wholly under one" (
  seed: u32,
) {
  var rng = random.new(seed)
  box = Piano.cuboid(100.0, 60.0, 130.0)
  for stance in Stance.all {
    from = Pose { ..origin, heading: rng.below(24) * 150, stance }
    move: Move = :tip(rng.choice(tips_from(box, stance)) else panic("a box can tip"))
    near = anywhere(edit rng)
    for far in [near + point(1.0, 0.0), anywhere(edit rng)] {
      wall = Wall.between(near, far, 0.0, 1)
      gap = min(wall.gap(sides(from.outline(box))), wall.gap(sides(from.after(move).outline(box))))
      expect (tightest(box, wall.faces(), from, move)?.gap else -1.0).is_near(gap, 1e-6)
      expect Sweep(box, from, move).clears(wall.faces(), 7.3) == keeps_margin(gap, 7.3)
    }
  }
}
