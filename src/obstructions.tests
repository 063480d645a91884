import ./audit
import ./effort { Judge, Progress }
import ./moves { tips_from }
import ./piano { middle }
import ./samples { pivot, plan_of, push }
import ./surroundings { Surroundings }

// The box is 60 cm tall on its feet, 80 on end and 100 in a tip. The thickest wall holds all of it.
test "the search, the smoothing and the audit agree on which moves a low door stops" {
  plan = plan_of("""
    wall -400,-400 400,-400 400,400 -400,400 -400,-400
    wall 70,-99 70,99 thick {each(0, 10, 400)}
    door 70,-90 70,90 high {each(60.5, 80.4, 80.5, 100.4, 100.5)}
    ceiling 240
    piano 80 by 50 by 60
    start {each(0, 150)},0 0
    end 0,0 0
    """)
  stance = each(Stance.all)
  from = Pose { ..plan.start, stance }
  there = Plan { ..plan, start: from }
  if not audit.keeps_headroom(there, [push(0, 0)], 0.5) { return }

  tips = tips_from(plan.piano, stance).map(tip => Move.tip(tip))
  for move in tips + [push(700, 0), push(-700, 0), pivot(middle, 900)] {
    is_allowed = audit.keeps_headroom(there, [move], 0.5)
    expect Surroundings(plan, 0.5, 80.0).allows(from, move) == is_allowed
    expect Judge(plan, 0.5).effort(Progress { pose: from }, [move]).is_finite() == is_allowed
  }
}
