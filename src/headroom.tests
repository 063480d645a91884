import ./piano { middle }
import ./samples { boxed, pivot, plan_of, push, two_rooms_text }

// The box is 120 tall, and its east end starts 50 cm short of the doors.
fn headroom_with(doors: Str, move: Move) -> Headroom? {
  plan = plan_of(boxed(two_rooms_text(doors), 120.0, 240.0))
  headroom_in(plan, plan.start, move)
}

const under_the_ceiling = Headroom { gap: 120.0, under: "the ceiling" }

test "a doorway counts once any part of the box is beneath it, and not before" {
  door = "door 200,10 200,110 high 198"
  expect headroom_with(door, push(499, 0)) == under_the_ceiling
  expect headroom_with(door, push(501, 0)) == Headroom { gap: 78.0, under: "the doorway" }
  expect headroom_with(door, push(2000, 0))?.gap == 78.0
}

test "a corner that swings beneath a doorway counts, and so does a box that's wholly beneath it" {
  text = "wall 0,0 0,400 thick 200\ndoor 0,50 0,350 high 198\npiano 80 by 60\nend 0,0 0"
  quarter_turn = pivot(middle, 900)
  for (x, gap) in [(0.0, 78.0), (149.9, 78.0), (150.1, 120.0)] {
    plan = plan_of(boxed("{text}\nstart {x},200 0", 120.0, 240.0))
    expect headroom_in(plan, plan.start, quarter_turn)?.gap == gap
  }
}

test "ties go to the ceiling, and then to the doorway that the plan gives first" {
  expect headroom_with("door 200,10 200,110 high {each(240, 300)}", push(2000, 0))
    == under_the_ceiling
  doors = "wall 300,0 300,300\ndoor 300,10 300,110 far high 198\ndoor 200,10 200,110 near high 198"
  expect headroom_with(doors, push(2000, 0))?.under == "far"
}

test "a piano with no height has no headroom to report" {
  plan = plan_of(two_rooms_text("door 200,10 200,110 high 198\nceiling 240"))
  expect headroom_in(plan, plan.start, push(2000, 0)) is none
}
