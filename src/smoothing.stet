// Turns the search's many small steps into a few simple pushes and pivots, between its tips.
import ./audit
import ./effort { Judge, Progress }
import ./moves { Move, Pose, count_tips, tidy }
import ./plan { Plan }
import ./shortcuts { shortcut }
import ./tweaks { tweak }

// Smoothing stops once a round saves less effort than this.
const worthwhile_saving = 5.0

// Where `rough` leads. After a tip, it's off the end by a rounded push of its own, and aiming there
// could miss by two.
fn goal_of(plan: Plan, rough: [Move]) -> Pose {
  if count_tips(rough) > 0 and audit.arrives(plan, rough) {
    plan.end
  } else {
    plan.start.after_all(rough)
  }
}

// The result keeps the margin, and ends within a rounded push of the goal.
pub fn smooth(plan: Plan, rough: [Move], margin: F64) -> List<Move> {
  judge = Judge(plan, margin)
  start = Progress { pose: plan.start }
  goal = goal_of(plan, rough)
  var moves = tidy(rough)
  loop {
    effort_before = judge.effort(start, moves)

    // Pivots around the middle stay on the search's grid, so they fit where rounding wouldn't.
    shorter = shortcut(judge, plan.start, moves, goal, only_middle: false)
      else shortcut(judge, plan.start, moves, goal, only_middle: true)
    if shorter is some(found) and judge.effort(start, found) < effort_before { moves = found }
    moves = tweak(judge, plan.start, moves, goal)

    if not (effort_before - judge.effort(start, moves) >= worthwhile_saving) { return moves }
  }
}
