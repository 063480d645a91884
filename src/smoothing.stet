// Turns the search's many small steps into a few simple pushes and pivots, between its tips.
import ./audit
import ./effort { Judge, Progress }
import ./geometry { point }
import ./moves { Move, Pose, count_tips, tidy }
import ./obstructions { Obstructions }
import ./plan { Plan }
import ./shortcuts { shortcut }
import ./sweep { Sweep }
import ./tweaks { tweak }

// Smoothing stops once a round saves less effort than this.
const worthwhile_saving = 5.0

// A push is rounded by up to 0.05 cm each way. This is a little less, so that it can't cause a tie.
const rounding_allowance = 0.049

// The plan's end, moved so that a rounded push to it errs away from any wall that's at the margin.
fn eased_end(plan: Plan, margin: F64) -> Pose {
  obstructions = Obstructions(plan, margin)
  var eased = plan.end
  for way in [point(1.0, 0.0), point(-1.0, 0.0), point(0.0, 1.0), point(0.0, -1.0)] {
    shift = way * rounding_allowance
    missed = Pose { ..plan.end, middle: plan.end.middle + shift }
    if not Sweep.standing(plan.piano, missed).clears(obstructions.faces(:on_feet), margin) {
      eased.middle -= shift
    }
  }

  eased
}

// The result keeps the margin. It arrives if `rough` does, and otherwise ends within a rounded push
// of where that does.
pub fn smooth(plan: Plan, rough: [Move], margin: F64) -> List<Move> {
  if count_tips(rough) == 0 or not audit.arrives(plan, rough) {
    return smooth_towards(plan.start.after_all(rough), plan, rough, margin)
  }

  // After a tip, `rough` is off the end by a rounded push of its own, and aiming there could miss
  // by two. The eased end is simpler to reach, but a push to it may be rounded too far away.
  moves = smooth_towards(eased_end(plan, margin), plan, rough, margin)
  if audit.arrives(plan, moves) { moves } else { smooth_towards(plan.end, plan, rough, margin) }
}

fn smooth_towards(goal: Pose, plan: Plan, rough: [Move], margin: F64) -> List<Move> {
  judge = Judge(plan, margin)
  start = Progress { pose: plan.start }
  var moves = tidy(rough)
  loop {
    effort_before = judge.effort(start, moves)

    // Pivots around the middle stay on the search's grid, so they fit where rounding wouldn't.
    shorter = shortcut(judge, plan.start, moves, goal, only_middle: false)
      else shortcut(judge, plan.start, moves, goal, only_middle: true)
    if shorter is some(found) and judge.effort(start, found) < effort_before { moves = found }
    moves = tweak(judge, plan.start, moves, goal)

    if not (effort_before - judge.effort(start, moves) >= worthwhile_saving) { return moves }
  }
}
