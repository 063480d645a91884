import ./samples { plan_of }

fn map_of(lines: Str) -> WalkingMap {
  WalkingMap(plan_of("{lines}\npiano 9 by 9\nstart 0,0 0\nend 300,20 0"), 0.5)
}

test "the walk goes round by the doorway, even past a slanting wall" {
  walk = map_of("wall 100,0 300,200\ndoor 240,140 280,180")
  expect walk.distance_from(point(300.0, 20.0)) == 0.0
  expect 200.0 < walk.distance_from(point(150.0, 100.0)) < 280.0
  expect walk.distance_from(point(200.0, 150.0)) < walk.distance_from(point(110.0, 30.0))
}

test "an end that's walled in still has a nearest side" {
  walk = map_of("wall 200,0 200,200")
  expect walk.distance_from(point(180.0, 20.0)) < walk.distance_from(point(100.0, 20.0))
  expect walk.distance_from(point(100.0, 20.0)).is_finite()
}

test "a doorway is a wall if it's too low however the box can stand" {
  (door, ceiling, is_open) = each((100.5, 240, true), (100.4, 240, false), (198.0, 220, false))
  plan = plan_of("""
    wall 200,0 200,200
    door 200,50 200,150 high {door}
    ceiling {ceiling}
    piano 100 by 60 by 210
    start 0,100 0
    end 300,100 0
    """)
  expect (WalkingMap(plan, 0.5).distance_from(plan.start.middle) < 400.0) == is_open
}

test "the top of a door that sticks out of one side of the plan isn't a wall at the other" {
  plan = plan_of("""
    wall 0,0 400,0
    wall 0,200 400,200
    wall 0,70 0,130 thick 40
    door 0,50 0,150 high 100
    ceiling 220
    piano 100 by 60 by 210
    start 100,100 0
    end 200,100 0
    """)
  walk = WalkingMap(plan, 0.5)
  expect walk.distance_from(point(F64(each(370..=400)), 100.0)) < 205.0
}
