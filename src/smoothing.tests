import ./audit
import ./grid { Grid }
import ./moves { count_reversals, count_tips, tips_from }
import ./piano { Stance, middle }
import ./samples { boxed, corner_text, pivot, plan_of, push, two_rooms_text }
import ./search { search }
import ./steps { steps_of, tightest_moment }
import ./walking { WalkingMap }

fn smoothed(plan: Plan) -> List<Move> {
  rough = search(plan, WalkingMap(plan, 0.5), Grid { step: 50, turn: 50 }, 0.5, 1_000_000)
  moves = smooth(plan, rough.moves, 0.5)
  expect audit.is_clear(plan, moves, 0.5) and audit.arrives(plan, moves)
  expect least_gap(plan, moves) >= 0.5 - 1e-6
  moves
}

fn least_gap(plan: Plan, moves: [Move]) -> F64 {
  tightest_moment(plan, steps_of(plan, moves, 0.5), 0.5)?.squeeze.gap else F64.infinity()
}

test "in the open, a staircase of steps becomes one push, and one pivot if it has to turn" {
  expect smoothed(plan_of("piano 100 by 50\nstart 0,0 0\nend 812.3,301.7 0")).size == 1
  expect smoothed(plan_of("piano 100 by 50\nstart 0,0 0\nend 312.3,201.7 135")).size == 2
}

test "a corner takes a few moves, with no reversals" {
  moves = smoothed(plan_of(corner_text(120)))
  expect moves.size <= 6 and count_reversals(moves) == 0
}

test "a door with no room to spare is still passed" {
  expect smoothed(plan_of(two_rooms_text("door 200,134.5 200,185.5"))).size <= 7
}

fn tip(plan: Plan, from: Stance) -> Move { :tip(tips_from(plan.piano, from)[0]) }

test "tips that aren't needed are dropped" {
  plan = plan_of(boxed("piano 150 by 60\nstart 0,0 0\nend 300,0 0", 120.0, 240.0))
  expect smooth(plan, [tip(plan, :feet), push(3000, 0), tip(plan, :end_bc)], 0.5) == [push(3000, 0)]
}

test "tips that are needed are kept, and the detours around them are straightened" {
  plan = plan_of("""
    wall 0,0 800,0 800,200 0,200 0,0
    wall 400,0 400,200 thick 10
    door 400,50 400,150 high 198
    ceiling 240
    piano 100 by 60 by 210
    start 70,100 0
    end 520,100 0
    """)
  rough: List<Move> = [
    push(0, 200),
    pivot(middle, -50),
    tip(plan, :feet),
    pivot(middle, 50),
    push(4400, 0),
    tip(plan, :end_bc),
    push(106, -65),
  ]

  moves = smooth(plan, rough, 0.5)
  expect moves.size == 3 and count_tips(moves) == 2
  expect audit.can_be_made(plan, moves) and audit.arrives(plan, moves)
  expect audit.is_clear(plan, moves, 0.5) and audit.keeps_headroom(plan, moves, 0.5)
}

test "the slight pivots that park a box at the margin are dropped, if a push can do without them" {
  // The tips leave it 0.03 cm east of where whole pushes would, and the end is by the east wall.
  plan = plan_of("""
    wall 0,0 800,0 800,600 0,600 0,0
    wall 400,0 400,600 thick 10
    door 400,50 400,150 high 198
    ceiling 240
    piano 100 by 60 by 210.06
    start 70,100 0
    end 769.5,100 90
    """)
  grid = Grid { step: 100, turn: 900 }
  rough = search(plan, WalkingMap(plan, 0.5), grid, 0.5, 1_000_000, with_tips: true).moves
  moves = smooth(plan, rough, 0.5)
  expect audit.is_clear(plan, moves, 0.5) and audit.arrives(plan, moves)
  pivots = [rough, moves].map(route => route.count(move => move is :pivot(_)))
  expect pivots == [3, 1]
}
