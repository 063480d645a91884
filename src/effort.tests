import ./moves { Push }
import ./samples { plan_of, two_rooms_text }

fn effort_of(pushes: [(Int, Int)]) -> F64 {
  plan = plan_of(two_rooms_text("door 200,100 200,200"))
  moves = pushes.map(((east, north)) => Move.push(Push { east: east * 10, north: north * 10 }))
  Judge(plan, 0.5).effort(Progress { pose: plan.start }, moves)
}

test "the middle of a doorway is better than its edge, and its wall isn't allowed" {
  centred = effort_of([(0, 90), (200, 0), (0, -90)])
  expect centred < effort_of([(0, 68), (200, 0), (0, -68)]) < F64.infinity()
  expect effort_of([(200, 0)]) == F64.infinity()
}

test "fewer moves are better, and so are fewer reversals" {
  expect effort_of([(0, 90)]) < effort_of([(0, 60), (0, 30)]) < effort_of([(0, 60), (0, -30)])
}
