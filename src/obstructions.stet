// What's in the way of each move: the walls, and the doorways that are too low for it.
//
// The search, the smoothing and the gaps that are printed all go by this. The audit doesn't, so
// that a slip here can't get past it.
import ./geometry { Segment }
import ./moves { Move, Pose }
import ./piano { Stance }
import ./plan { Plan }
import ./walls { Obstacle }

// The piano is equally tall throughout each of these, so the same things are in its way.
pub type Posture = on_feet | on_end | tipping

pub fn Posture.standing(stance: Stance) -> Posture {
  if stance is :feet { :on_feet } else { :on_end }
}

// For a move that begins in this stance.
pub fn Posture.during(move: Move, stance: Stance) -> Posture {
  if move is :tip(_) { :tipping } else { Posture.standing(stance) }
}

pub type Obstructions {
  on_feet: List<Segment>,
  on_end: List<Segment>,
  tipping: List<Segment>,
  tipping_lintels: List<Obstacle>,
}

pub fn Obstructions.new(plan: Plan, margin: F64) -> Obstructions {
  // However the piano stands or moves, it's given all that a piano of that height could bump into.
  claim every stance: Stance {
    identical(result.faces(Posture.standing(stance)), plan.faces(plan.piano.height(stance), margin))
  }

  claim every stance: Stance, move: Move {
    identical(
      result.faces(Posture.during(move, stance)),
      plan.faces(move.height(plan.piano, stance), margin),
    )
  }

  piano = plan.piano
  Obstructions {
    on_feet: plan.faces(piano.height(:feet), margin),
    on_end: plan.faces(piano.height(:end_bc), margin),
    tipping: plan.faces(piano.tipping_height(), margin),
    tipping_lintels: plan.low_lintels(piano.tipping_height(), margin),
  }
}

pub fn Obstructions.faces(self, posture: Posture) -> [Segment] {
  match posture {
    :on_feet => @on_feet
    :on_end => @on_end
    :tipping => @tipping
  }
}

// Whether this is a tip that lands under a doorway that's too low for it. One that's deep enough
// holds the whole tip, which then meets none of its faces, so keeping clear of those isn't enough.
pub fn Obstructions.lands_under_lintel(self, from: Pose, move: Move) -> Bool {
  if move is not :tip(_) { return false }
  landing = from.after(move).middle
  @tipping_lintels.any(lintel => lintel.encloses(landing))
}
