// How much room a box has overhead as it moves.
import ./doorways { Doorway }
import ./geometry { sides, tolerance }
import ./moves { Move, Pose }
import ./piano { Piano }
import ./plan { Plan }
import ./sweep { Sweep }

// `under` is the ceiling, or a doorway's name.
pub data Headroom { gap: F64, under: Text }

// The gap is rounded to the tolerance, so that rounding can't decide a tie.
fn Headroom.new(top: F64?, height: F64, under: Str) -> Headroom {
  Headroom {
    gap: ((top else panic("a box's plan gives every height")) - height).round_to(6),
    under,
  }
}

// Whether any part of the piano is beneath the doorway at any time in the move.
fn passes_beneath(piano: Piano, from: Pose, move: Move, doorway: Doorway) -> Bool {
  boundary = sides(from.outline_during(piano, move, 0.0))
  sweep = Sweep(piano, from, move)
  doorway.lintels().any(lintel => {
    lintel.gap(boundary) < tolerance
      or lintel.faces.any(face => sweep.approach(face, tolerance) is not none)
  })
}

// The least headroom in a move. Ties go to the ceiling, and then to the plan's order.
pub fn headroom_in(plan: Plan, from: Pose, move: Move) -> Headroom? {
  // A box always has one. It's no more than under the ceiling, or any doorway that it's beneath.
  spec tall = move.height(plan.piano, from.stance)
  claim (result is none) == (tall is none)
  claim if result is some(least) and tall is some(height) {
    not (Headroom(plan.ceiling?.height, height, "the ceiling").gap < least.gap)
      and every doorway in plan.doorways {
        if passes_beneath(plan.piano, from, move, doorway) {
          not (Headroom(doorway.height(), height, doorway.name()).gap < least.gap)
        }
      }
  }

  height = try move.height(plan.piano, from.stance)
  beneath = plan.doorways.filter(doorway => passes_beneath(plan.piano, from, move, doorway))
  overhead = [Headroom(plan.ceiling?.height, height, "the ceiling")]
    + beneath.map(doorway => Headroom(doorway.height(), height, doorway.name()))
  overhead.min_by(headroom => headroom.gap)
}
