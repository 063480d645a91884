// Turns the search's many small steps into a few simple pushes and pivots, between its tips.
import ./audit
import ./effort { Judge, Progress }
import ./moves { Move, Pose, count_tips, tidy }
import ./plan { Plan }
import ./search { eased_end }
import ./shortcuts { shortcut }
import ./tweaks { tweak }

// Smoothing stops once a round saves less effort than this.
const worthwhile_saving = 5.0

// The result keeps the margin. It arrives if `rough` does, and otherwise ends within a rounded push
// of where that does.
pub fn smooth(plan: Plan, rough: [Move], margin: F64) -> List<Move> {
  if count_tips(rough) == 0 or not audit.arrives(plan, rough) {
    return smooth_towards(plan.start.after_all(rough), plan, rough, margin)
  }

  // drift.stet explains why a route with tips can't aim at where `rough` stops.
  moves = smooth_towards(eased_end(plan, margin), plan, rough, margin)
  if audit.arrives(plan, moves) { moves } else { smooth_towards(plan.end, plan, rough, margin) }
}

fn smooth_towards(goal: Pose, plan: Plan, rough: [Move], margin: F64) -> List<Move> {
  judge = Judge(plan, margin)
  start = Progress { pose: plan.start }
  var moves = tidy(rough)
  loop {
    effort_before = judge.effort(start, moves)

    // Pivots around the middle stay on the search's grid, so they fit where rounding wouldn't.
    shorter = shortcut(judge, plan.start, moves, goal, only_middle: false)
      else shortcut(judge, plan.start, moves, goal, only_middle: true)
    if shorter is some(found) and judge.effort(start, found) < effort_before { moves = found }
    moves = tweak(judge, plan.start, moves, goal)

    if not (effort_before - judge.effort(start, moves) >= worthwhile_saving) { return moves }
  }
}
