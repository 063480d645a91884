import ./moves { Push, tips_from }
import ./samples { plan_of, two_rooms_text }

fn effort_of(pushes: [(Int, Int)]) -> F64 {
  plan = plan_of(two_rooms_text("door 200,100 200,200"))
  moves = pushes.map(((east, north)) => Move.push(Push { east: east * 10, north: north * 10 }))
  Judge(plan, 0.5).effort(Progress { pose: plan.start }, moves)
}

test "the middle of a doorway is better than its edge, and its wall isn't allowed" {
  centred = effort_of([(0, 90), (200, 0), (0, -90)])
  expect centred < effort_of([(0, 68), (200, 0), (0, -68)]) < F64.infinity()
  expect effort_of([(200, 0)]) == F64.infinity()
}

test "fewer moves are better, and so are fewer reversals" {
  expect effort_of([(0, 90)]) < effort_of([(0, 60), (0, 30)]) < effort_of([(0, 60), (0, -30)])
}

test "a tip isn't allowed in a doorway that's too low for it, even one that's deep enough to hold it" {
  (height, is_allowed) = each((100.5, true), (100.4, false))
  plan = plan_of("""
    wall 70,-99 70,99 thick {each(0, 400)}
    door 70,-50 70,50 high {height}
    ceiling 240
    piano 80 by 50 by 60
    start 0,0 0
    end 0,0 0
    """)
  tip: Move = :tip(tips_from(plan.piano, :feet)[0])
  expect Judge(plan, 0.5).effort(Progress { pose: plan.start }, [tip]).is_finite() == is_allowed
}
