// How much trouble a move is for the helpers. Smoothing looks for the route that's the least.
//
// Effort is counted in the search's units, which are centimetres of pushing in the open.
import ./geometry { Area }
import ./moves { Momentum, Move, Pose }
import ./obstructions { Obstructions, Posture }
import ./piano { Piano }
import ./plan { Plan }
import ./search { comfortable_gap, reversal_cost }
import ./sweep { Sweep, keeps_margin }

const instruction_cost = 150.0
const slanting_push_cost = 25.0
const fraction_cost = 4.0  // for a number that isn't whole

// This is far more than any way round would cost.
const tip_cost = 1e6

// Passing a face costs this, over the square of the gap. That makes it worth adding moves to a
// tight corner until about two thirds of the best possible gap is reached.
const crowding_cost = 6000.0

pub type Judge { pub readonly piano: Piano, obstructions: Obstructions, area: Area, margin: F64 }

pub fn Judge.new(plan: Plan, margin: F64) -> Judge {
  Judge { piano: plan.piano, obstructions: Obstructions(plan, margin), area: plan.area(), margin }
}

// Where some moves have led, and the effort that they took.
pub data Progress { pose: Pose, momentum: Momentum = Momentum {}, effort: F64 = 0.0 }

fn awkwardness(move: Move) -> F64 {
  match move {
    :push(push) => {
      slant = if push.east != 0 and push.north != 0 { slanting_push_cost } else { 0.0 }
      slant + fraction_cost * F64([push.east, push.north].count(tenths => tenths % 10 != 0))
    }
    :pivot(pivot) => if pivot.turn % 10 != 0 { fraction_cost } else { 0.0 }
    :tip(_) => tip_cost
  }
}

// The effort of these moves if there were no walls. It's quick, so it rules most ideas out first.
fn Judge.effort_in_the_open(self, before: Progress, moves: [Move]) -> F64 {
  var momentum = before.momentum, stance = before.pose.stance, effort = 0.0
  for move in moves {
    if move.is_empty() { continue }
    effort += instruction_cost + move.travel(@piano.footprint(stance)) + awkwardness(move)
    if move is :tip(tip) { stance = tip.to }
    if momentum.is_reversed_by(move) { effort += reversal_cost }
    momentum = momentum.after(move)
  }

  effort
}

fn crowding(gap: F64) -> F64 { crowding_cost / (gap + 0.5).powi(2) }

// Makes the moves. It's none if one breaks the margin or ends outside the plan's area, or if the
// effort reaches `budget`.
pub fn Judge.try_moves(self, from: Progress, moves: [Move], budget: F64) -> Progress? {
  var progress = from
  progress.effort += @effort_in_the_open(from, moves)
  horizon = @margin + comfortable_gap
  for move in moves {
    if move.is_empty() { continue }
    if progress.effort >= budget { return none }
    next = progress.pose.after(move)
    if not @area.has(next.middle) { return none }
    if @obstructions.lands_under_lintel(progress.pose, move) { return none }

    faces = @obstructions.faces(Posture.during(move, progress.pose.stance))
    sweep = Sweep(@piano, progress.pose, move)
    for face in faces {
      approach = sweep.approach(face, horizon) else continue
      if not keeps_margin(approach.gap, @margin) { return none }
      progress.effort += crowding(approach.gap) - crowding(horizon)
    }

    progress = Progress { ..progress, pose: next, momentum: progress.momentum.after(move) }
  }

  if progress.effort < budget { progress } else { none }
}

// This is infinite if the moves aren't allowed.
pub fn Judge.effort(self, from: Progress, moves: [Move]) -> F64 {
  @try_moves(from, moves, F64.infinity())?.effort else F64.infinity()
}
