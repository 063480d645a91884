import ./moves { tips_from }
import ./samples { plan_of, push, two_rooms_text }

fn effort_of(moves: [Move]) -> F64 {
  plan = plan_of(two_rooms_text("door 200,100 200,200"))
  Judge(plan, 0.5).effort(Progress { pose: plan.start }, moves)
}

test "the middle of a doorway is better than its edge, and its wall isn't allowed" {
  centred = effort_of([push(0, 900), push(2000, 0), push(0, -900)])
  expect centred < effort_of([push(0, 680), push(2000, 0), push(0, -680)]) < F64.infinity()
  expect effort_of([push(2000, 0)]) == F64.infinity()
}

test "fewer moves are better, and so are fewer reversals" {
  expect effort_of([push(0, 900)])
    < effort_of([push(0, 600), push(0, 300)])
    < effort_of([push(0, 600), push(0, -300)])
}

test "a tip isn't allowed in a doorway that's too low for it, even one that's deep enough to hold it" {
  (height, is_allowed) = each((100.5, true), (100.4, false))
  plan = plan_of("""
    wall 70,-99 70,99 thick {each(0, 400)}
    door 70,-50 70,50 high {height}
    ceiling 240
    piano 80 by 50 by 60
    start 0,0 0
    end 0,0 0
    """)
  tip: Move = :tip(tips_from(plan.piano, :feet)[0])
  expect Judge(plan, 0.5).effort(Progress { pose: plan.start }, [tip]).is_finite() == is_allowed
}
