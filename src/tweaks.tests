import ./audit
import ./piano { middle }
import ./plan { Plan }
import ./samples { pivot, plan_of, push, two_rooms_text }

fn tweaked(plan: Plan, moves: [Move]) -> List<Move> {
  better = tweak(Judge(plan, 0.5), plan.start, moves, plan.end)
  expect audit.is_clear(plan, better, 0.5) and audit.arrives(plan, better)
  better
}

test "a piano that scrapes through a door is moved to its middle" {
  plan = plan_of(two_rooms_text("door 200,200 200,270"))
  moves = tweaked(plan, [push(0, 1660), push(2000, 0), push(0, -1660)])
  expect moves.size == 3
  expect plan.start.after(moves[0]).middle.y.is_near(235.0, 1.0)
}

test "a needless detour and a needless turn are dropped" {
  plan = plan_of(two_rooms_text("door 200,10 200,200"))
  out = pivot(middle, 100)
  back = pivot(middle, -100)
  expect tweaked(plan, [push(0, 400), out, push(2000, 0), back, push(0, -400)]) == [push(2000, 0)]
}

test "a route that's longer than one window still ends at its goal" {
  plan = plan_of("piano 100 by 50\nstart 0,0 0\nend 300,300 0")
  zigzag = List.filled_by(20, i => if i % 2 == 0 { push(300, 0) } else { push(0, 300) })
  expect tweaked(plan, zigzag).size < 5
}
