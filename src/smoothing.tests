import ./audit
import ./moves { count_reversals }
import ./samples { corner_text, plan_of, two_rooms_text }
import ./search { Grid, search }
import ./steps { steps_of, tightest_moment }
import ./walking { WalkingMap }

fn smoothed(plan: Plan) -> List<Move> {
  rough = search(plan, WalkingMap(plan, 0.5), Grid { step: 50, turn: 50 }, 0.5, 1_000_000)
  moves = smooth(plan, rough.moves, 0.5)
  expect audit.is_clear(plan, moves, 0.5) and audit.arrives(plan, moves)
  expect least_gap(plan, moves) >= 0.5 - 1e-6
  moves
}

fn least_gap(plan: Plan, moves: [Move]) -> F64 {
  tightest_moment(plan, steps_of(plan, moves, 0.5), 0.5)?.squeeze.gap else F64.infinity()
}

test "in the open, a staircase of steps becomes one push, and one pivot if it has to turn" {
  expect smoothed(plan_of("piano 100 by 50\nstart 0,0 0\nend 812.3,301.7 0")).size == 1
  expect smoothed(plan_of("piano 100 by 50\nstart 0,0 0\nend 312.3,201.7 135")).size == 2
}

test "a corner takes a few moves, with no reversals" {
  moves = smoothed(plan_of(corner_text(120)))
  expect moves.size <= 6 and count_reversals(moves) == 0
}

test "a door with no room to spare is still passed" {
  expect smoothed(plan_of(two_rooms_text("door 200,134.5 200,185.5"))).size <= 7
}
