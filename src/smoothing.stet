// Turns the search's many small steps into a few simple pushes and pivots, between its tips.
import ./effort { Judge, Progress }
import ./moves { Move, tidy }
import ./plan { Plan }
import ./shortcuts { shortcut }
import ./tweaks { tweak }

// Smoothing stops once a round saves less effort than this.
const worthwhile_saving = 5.0

// The result keeps the margin, and ends within a rounded push of where `rough` does.
pub fn smooth(plan: Plan, rough: [Move], margin: F64) -> List<Move> {
  judge = Judge(plan, margin)
  start = Progress { pose: plan.start }
  goal = plan.start.after_all(rough)
  var moves = tidy(rough)
  loop {
    effort_before = judge.effort(start, moves)

    // Pivots around the middle stay on the search's grid, so they fit where rounding wouldn't.
    shorter = shortcut(judge, plan.start, moves, goal, only_middle: false)
      else shortcut(judge, plan.start, moves, goal, only_middle: true)
    if shorter is some(found) and judge.effort(start, found) < effort_before { moves = found }
    moves = tweak(judge, plan.start, moves, goal)

    if not (effort_before - judge.effort(start, moves) >= worthwhile_saving) { return moves }
  }
}
