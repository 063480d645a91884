import ./geometry { distance, sides }
import ./piano { middle }
import ./samples { pivot, push }

const origin = Pose { middle: point(0.0, 0.0), heading: 0 }

test "a pivot keeps its corner still, and a positive turn is anticlockwise" {
  upright = Piano.rectangle(150.0, 60.0)
  swing = pivot(upright.on_feet.handles[1], 900)
  pose = origin.after(swing)
  expect pose.heading == 900
  expect distance(pose.outline(upright)[0], point(-75.0, 30.0)) < 1e-9
  expect distance(pose.outline(upright)[1], point(-75.0, 180.0)) < 1e-9
  expect distance(origin.outline_during(upright, swing, 1.0)[1], point(-75.0, 180.0)) < 1e-9
}

type Amount = Int where -4000 <= it <= 4000
type HandleIndex = Int where 0 <= it < 9

// The audit relies on both of these, and no proof covers them.
test "a move runs from its pose to the next one, and no corner outruns its travel" (
  heading: Heading,
  handle: HandleIndex?,
  first: Amount,
  second: Amount,
) {
  upright = Piano.rectangle(150.0, 60.0)
  from = Pose { middle: point(30.0, -70.0), heading }
  move: Move = if handle is some(index) {
    pivot(upright.on_feet.handles[index], first)
  } else {
    push(first, second)
  }

  frames = 50
  for i, corner in upright.on_feet.outline {
    path = List.filled_by(frames + 1, at => from.place_during(corner, move, F64(at) / F64(frames)))
    expect distance(path[0], from.outline(upright)[i]) < 1e-9
    expect distance(path[frames], from.after(move).outline(upright)[i]) < 1e-9
    for at in 0..frames {
      expect distance(path[at], path[at + 1]) <= move.travel(upright.on_feet) / F64(frames) + 1e-9
    }
  }
}

const box = Piano.cuboid(150.0, 60.0, 120.0) catch _ { panic("it's valid") }

fn corner_place(pose: Pose, corner: Int) -> Point {
  handle = box.footprint(pose.stance).handles.first_where(each => each.landmark == :corner(corner))
  pose.place(handle?.at else panic("that corner isn't on the floor"))
}

test "a tip rolls over one edge without sliding, covers both footprints, and can be undone" (
  heading: Heading,
) {
  from = Pose { middle: point(30.0, -70.0), heading }
  for (side, hinge, tip) in [
    (1.0, [1, 2], tips_from(box, :feet)[0]),
    (-1.0, [3, 0], tips_from(box, :feet)[1]),
  ] {
    on_end = from.after(:tip(tip))
    for corner in hinge {
      expect distance(corner_place(on_end, corner), corner_place(from, corner)) < 1e-9
      top = corner_place(from, corner) + direction(radians(heading)) * (side * 120.0)
      expect distance(corner_place(on_end, corner + 4), top) < 1e-9
    }

    [back] = tips_from(box, on_end.stance) else panic("there's one way back")
    expect on_end.after(:tip(back)).stance == :feet
    expect distance(on_end.after(:tip(back)).middle, from.middle) < 1e-9
    for (pose, move) in [(from, Move.tip(tip)), (on_end, Move.tip(back))] {
      covered = pose.outline_during(box, move, 0.5)
      for (x, y) in [(-75.0, -30.0), (-75.0, 30.0), (195.0, -30.0), (195.0, 30.0)] {
        expect covered.any(corner => distance(corner, from.place(point(side * x, y))) < 1e-9)
      }

      expect (move.height(box, pose.stance) else 0.0).is_near(192.0937, 1e-4)
    }
  }
}

test "from above, a rolling box goes from one footprint to the other, and stays within the two" (
  heading: Heading,
) {
  for stance in Stance.all {
    from = Pose { middle: point(30.0, -70.0), heading, stance }
    for tip in tips_from(box, stance) {
      for (face, pose) in [
        (from.faces_during(box, tip, 0.0).0, from),
        (from.faces_during(box, tip, 1.0).1, from.after(:tip(tip))),
      ] {
        expect pose.outline(box).all(corner => face.any(drawn => distance(drawn, corner) < 1e-9))
      }

      covered = sides(from.outline_during(box, :tip(tip), 0.0))
      for frame in 0..=10 {
        (old_top, new_top) = from.faces_during(box, tip, F64(frame) / 10.0)
        expect (old_top + new_top).all(corner => covered.any(side => side.distance(corner) < 1e-9))
      }
    }
  }
}

test "a tip is never a reversal, and one that's undone at once is tidied away" {
  (up, down) = (Move.tip(tips_from(box, :feet)[0]), Move.tip(tips_from(box, :end_bc)[0]))
  other_way = Move.tip(tips_from(box, :feet)[1])
  expect count_reversals([push(-5, 0), up, push(-5, 0), down]) == 0
  expect tidy([push(5, 0), up, down, push(5, 0)]) == [push(10, 0)]
  expect tidy([down, other_way]) == [down, other_way]
}

test "turns take the shorter way round" {
  expect turn_between(3500, 100) == 200 and turn_between(100, 3500) == -200
}

test "backing up and turning back are reversals, and a right-angled change of course isn't" {
  expect count_reversals([
    push(5, 0),
    pivot(middle, 50),
    push(0, 5),
    pivot(middle, 50),
    push(-5, 0),
  ]) == 0
  expect count_reversals([push(2177, -78), push(-66, 2172)]) == 0
  expect count_reversals([push(5, 0), pivot(middle, 50), push(-5, 1), pivot(middle, -50)]) == 2
}

test "tidying joins what's in line, and drops what cancels" {
  expect tidy([
    push(5, 0),
    pivot(middle, 50),
    pivot(middle, -50),
    push(10, 0),
    push(0, 0),
    push(0, 5),
  ]) == [push(15, 0), push(0, 5)]
}

type Few = Int where -2 <= it <= 2

test "tidying doesn't change where the piano ends up" (choices: List<(Bool, Few, Few)>) {
  handles = Piano.rectangle(150.0, 60.0).on_feet.handles
  moves = choices.map(((is_push, a, b)) => if is_push {
    push(a * 10, b * 10)
  } else {
    pivot(handles[a.abs()], b * 450)
  })

  expect origin.after_all(tidy(moves)).heading == origin.after_all(moves).heading
  expect distance(origin.after_all(tidy(moves)).middle, origin.after_all(moves).middle) < 1e-6
}
