import ./geometry { direction, point }
import ./samples { boxed, corner_text, plan_of, row, turned, two_rooms_text }
import ./steps { steps_of }

const usual = Settings { margin: 0.5, grid: none, limit: 1_000_000 }

test "moves on to a finer grid when a door needs it, and stops there" {
  // The piano's middle has to pass within half a centimetre of y = 62.
  route = find_route(plan_of(two_rooms_text("door 200,36 200,88")), usual)
  expect route.has_arrived
  expect route.attempts.map(attempt => attempt.grid.step) == [50, 20]
}

test "a failed search leads to the closest approach of any grid, even if a later one gave up" {
  // The first grid is too coarse to get far, and the last reaches its limit too soon.
  plan = plan_of(corner_text(80))
  route = find_route(plan, Settings { ..usual, limit: 500 })
  walk = WalkingMap(plan, 0.5)
  left =
    route.attempts.map(attempt => walk.distance_from(plan.start.after_all(attempt.moves).middle))
  least = left.min() else panic("there's always a grid")
  expect not route.has_arrived and least < left[left.size - 1] and least < left[0]
  expect walk.distance_from(plan.start.after_all(route.moves).middle) == least
}

test "a large plan starts on a coarse grid, and a chosen grid is the only one" {
  barn = plan_of("piano 150 by 60\nstart 0,0 0\nend 5000,5000 0")
  expect grids_for(barn, usual).map(grid => grid.step) == [200, 100, 50, 20, 10]
  expect grids_for(barn, Settings { ..usual, grid: Grid { step: 7, turn: 9 } }).size == 1
}

test "a piano that's already there needs no moves" {
  route = find_route(plan_of("piano 150 by 60\nstart 5,5 10\nend 5,5 370"), usual)
  expect route.has_arrived and route.moves.is_empty()
}

test "a start or an end in a wall, or within the margin of one, is the plan's mistake" {
  expect find_route(plan_of(corner_text(60)), usual) fails Mistake {
    line: 1,
    message: "at its start, the piano touches or overlaps this wall. It needs a gap of 0.5 cm (--margin)",
  }

  expect find_route(plan_of(corner_text(120) + "\nwall 270.2,200 270.2,250"), usual) fails Mistake {
    line: 6,
    message: "at its end, the piano is too close to this wall. It needs a gap of 0.5 cm (--margin)",
  }

  post_under_the_piano = corner_text(120) + "\nwall 90,60 91,60"
  expect find_route(plan_of(post_under_the_piano), usual) fails Mistake { line: 6, .. }
}

test "a piano that's right against a wall is said to touch it, whichever way rounding goes" {
  (start, wall) = each(
    ("0,0 90", "30,-50 30,-40"),
    ("0.1,0.7 0", "75.1,-5 75.1,5"),
    ("0,0 180", "-9,30 9,30"),
    ("0,0 270", "30,40 30,50"),
  )
  plan = plan_of("wall {wall}\npiano 150 by 60\nstart {start}\nend -300,0 0")
  expect find_route(plan, usual) fails Mistake {
    line: 1,
    message: "at its start, the piano touches or overlaps this wall. It needs a gap of 0.5 cm (--margin)",
  }
}

test "a box has to fit under the ceiling, with the margin" {
  box = "piano 150 by 60 by 120\nstart 0,0 0\nend 0,0 0\nceiling"
  expect find_route(plan_of("{box} 120.5"), usual).has_arrived
  expect find_route(plan_of("{box} 120.49"), usual) fails Mistake {
    line: 4,
    message: "the piano doesn't fit under this ceiling. It needs a gap of 0.5 cm (--margin)",
  }
}

test "a box goes round by a tall door, if the near one doesn't leave the margin overhead" {
  for (height, is_straight) in [(120.5, true), (120.4, false)] {
    doors = "door 200,10 200,110 high {height}\ndoor 200,190 200,290 high 198"
    route = find_route(plan_of(boxed(two_rooms_text(doors), 120.0, 125.0)), usual)
    expect route.has_arrived and (route.moves.size == 1) == is_straight
  }
}

test "a start or an end under a doorway that's too low is a mistake on that door's line" {
  // The box is small enough to stand inside the thick wall, or between the two doors.
  (x, line, problem) = each(
    (100.0, 2, "touches or overlaps"),
    (160.3, 2, "is too close to"),
    (300.0, 4, "touches or overlaps"),
    (315.0, 4, "touches or overlaps"),
    (345.0, 6, "touches or overlaps"),
    (370.3, 6, "is too close to"),
  )
  which = each("start", "end")
  plan = plan_of("""
    wall 100,0 100,200 thick 100
    door 100,50 100,150 high 100
    wall 300,0 300,200
    door 300,50 300,150 high 198
    wall 360,0 360,200
    door 360,150 360,50 high 100
    ceiling 240
    piano 20 by 20 by 120
    start {if which == "start" { x } else { 0.0 }},100 0
    end {if which == "end" { x } else { 0.0 }},100 0
    """)
  expect find_route(plan, usual) fails Mistake {
    line,
    message: "at its {which}, the piano {problem} this door, whose doorway is too low for it. "
      + "It needs a gap of 0.5 cm (--margin)",
  }
}

test "a start that's under a low door and only near a wall is that door's mistake" {
  text = two_rooms_text("door 200,34.8 200,110 high 100").replace("start 100,", "start 200,")
  expect find_route(plan_of(boxed(text, 120.0, 240.0)), usual) fails Mistake { line: 3, .. }
}

test "a box isn't tipped if any grid finds a route without" {
  // Only the second grid gets it through the door on its feet. On end it has the same depth.
  plan = plan_of(boxed(two_rooms_text("door 200,36 200,88 high 198"), 30.0, 240.0))
  route = find_route(plan, usual)
  expect route.has_arrived and route.attempts.all(attempt => not attempt.with_tips)
}

test "the rounding after a slanting tip doesn't add to that of the last push" {
  plan = plan_of("""
    wall 0,0 -430.106857,-132.318146 -247.801855,-724.909816 -151.266761,-695.211743
    wall -151.266761,-695.211743 -303.873689,-199.155168 29.698073,-96.535094 0,0
    wall -277.7041,-284.220746 -374.239195,-313.918819 thick 30
    door -282.483065,-285.690948 -369.46023,-312.448618 high 177
    wall -263.002084,-332.010397 -359.537179,-361.70847 thick 30
    door -267.781049,-333.480599 -354.758214,-360.238268 high 240
    ceiling 240
    piano 175 by 60 by 50
    start -80.7,-77.7 197.1
    end -228.9,-614.5 467.1
    """)
  route = find_route(plan, Settings { ..usual, margin: 0.1, grid: Grid { step: 50, turn: 50 } })
  expect route.has_arrived
}

test "a wardrobe that stands against the door is in the way" {
  plan = plan_of(two_rooms_text("door 200,10 200,110\nwall 220,20 220,200 thick 40  # a wardrobe"))
  expect not find_route(plan, Settings { ..usual, grid: Grid { step: 100, turn: 300 } }).has_arrived
}

test "a distant wall that's in line with a side of the piano doesn't touch it" {
  plan = plan_of("""
    piano -168.2,-162.4 168.2,162.4 168.2,-162.4
    wall 37366.5,36078 101224.5,97734
    start 0,0 0
    end 0,-100 0
    """)
  expect find_route(plan, usual).moves.size == 1
}

test "a gap of exactly the margin is enough" {
  plan =
    plan_of("wall 0,0 500,0\nwall 0,61 500,61\npiano 150 by 60\nstart 80,30.5 0\nend 400,30.5 0")
  expect find_route(plan, usual).moves.size == 1
}

type Spot = Int where 0 <= it <= 12
type MarginTenths = Int where 1 <= it <= 50

// Walls on a 10 cm lattice often end up exactly in line with the piano, or exactly at the margin.
test "among any few walls, a route keeps the margin, or else the plan is refused" (
  walls: [[Spot; 4]; 2],
  end: [Spot; 3],
  margin_tenths: MarginTenths,
) {
  var text = "piano 30 by 10\nstart 0,-10 0\nend {end[0] * 10},{end[1] * 10} {end[2] * 30}"
  for [x1, y1, x2, y2] in walls {
    if (x1, y1) != (x2, y2) { text.add("\nwall {x1 * 10},{y1 * 10} {x2 * 10},{y2 * 10}") }
  }

  plan = plan_of(text)
  margin = from_tenths(margin_tenths)
  settings = Settings { margin, grid: Grid { step: 100, turn: 300 }, limit: 5000 }
  route = find_route(plan, settings) catch _ {
    ends = [plan.start, plan.end].map(pose => sides(pose.outline(plan.piano)))
    expect ends.any(boundary => plan.walls.any(wall => wall.gap(boundary) < margin))
    return
  }

  for step in steps_of(plan, route.moves, margin) {
    if step.squeeze is some(squeeze) { expect squeeze.gap >= margin - 2e-6 }
  }
}

type BoxTenths = Int where 200 <= it <= 399
type Slant = Int where 0 <= it < 3600

// These sizes and angles leave the box adrift of the grid after each tip. The audit that ends
// `find_route` panics if that, or anything else, has cost it the margin.
test "a box that's too tall for the door lies down for it and arrives, from any angle" (
  length: BoxTenths,
  excess: BoxTenths,
  slants: [Slant; 2],
  margin_tenths: MarginTenths,
) {
  plan = plan_of("""
    wall 0,0 400,0 400,160 0,160 0,0
    wall 200,0 200,160 thick 10
    door 200,50 200,110 high 45
    ceiling 100
    piano {from_tenths(length)} by 20 by {from_tenths(260 + excess)}
    start 100,80 {from_tenths(slants[0])}
    end 300,80 {from_tenths(slants[1])}
    """)
  margin = from_tenths(margin_tenths)
  route = find_route(plan, Settings { ..usual, margin, grid: Grid { step: 100, turn: 300 } })
  expect route.has_arrived and count_tips(route.moves) == 2
  for step in steps_of(plan, route.moves, margin) {
    expect min(step.squeeze?.gap else 0.0, step.headroom?.gap else 0.0) >= margin - 2e-6
  }
}

// Which way a box is parked from the middle of its room: against a wall, in a corner, or neither.
type Side = Int where -1 <= it <= 1

// The room is 120 by 160. Sizes in hundredths leave the box adrift even if it tips along an axis.
test "in an open room, a box that has to tip can start and end as near the walls as it's allowed" (
  length: BoxTenths,
  excess: BoxTenths,
  slants: [Slant; 2],
  is_square: Bool,
  sides: [[Side; 2]; 2],
  margin_tenths: MarginTenths,
) {
  set_time_limit(120s)
  margin = from_tenths(margin_tenths)
  poses = List.filled_by(2, i => {
    heading = if is_square { slants[i] / 900 * 900 } else { slants[i] }
    facing = direction(from_tenths(heading).to_radians()).abs()
    half = (facing * from_tenths(length) + point(facing.y, facing.x) * 20.0) / 2.0
    leeway = (point(60.0, 80.0) - half).map(room => ((room - margin) * 10.0 + 1e-7).floor() / 10.0)
    middle =
      point(60.0 + 130.0 * F64(i), 80.0) + leeway.times(point(F64(sides[i][0]), F64(sides[i][1])))
    "{middle.x},{middle.y} {from_tenths(heading)}"
  })

  plan = plan_of("""
    wall 0,0 250,0 250,160 0,160 0,0
    wall 125,0 125,160 thick 10
    door 125,50 125,110 high 45
    ceiling 100
    piano {from_tenths(length)} by 20 by {F64(4600 + 3 * excess) / 100.0}
    start {poses[0]}
    end {poses[1]}
    """)
  route = find_route(plan, Settings { ..usual, margin, grid: Grid { step: 100, turn: 300 } })
  expect route.has_arrived and count_tips(route.moves) == 2
}

type Quarter = Int where 0 <= it <= 3
type Length = Int where 90 <= it <= 200
type Clearance = Int where 1 <= it <= 40

// It stands along the house, and only fits through the door end first.
test "on any side of a house, a piano has the room outside to turn and go in, or to come out" (
  quarter: Quarter,
  length: Length,
  clearance: Clearance,
  is_leaving: Bool,
) {
  degrees = quarter * 90
  parked = "{turned(degrees, [point(-100.0, F64(-225 - clearance))])} {degrees}"
  inside = "0,0 {degrees + 90}"
  plan = plan_of("""
    wall -200,-200 200,-200 200,200 -200,200 -200,-200
    door {turned(degrees, row(-40, 40, -200.0))}
    piano {length} by 50
    start {if is_leaving { inside } else { parked }}
    end {if is_leaving { parked } else { inside }}
    """)
  route = find_route(plan, Settings { ..usual, grid: Grid { step: 100, turn: 150 } })
  expect route.has_arrived
}
