// How much room each doorway leaves, each time that an instruction names it.
import ./doorways { Doorway }
import ./geometry { tolerance }
import ./obstructions { Obstructions, Posture }
import ./piano { Piano }
import ./plan { Plan }
import ./steps { Step }
import ./sweep { Squeeze, tightest }

pub data Passage {
  number: Int,  // The instruction's.
  name: Text,
  width: F64,
  spare: F64?,  // On each side. This is none if the doorway is no wider than the piano's breadth.
}

// How near a move takes the piano to the wall that a doorway is in, or to anything in line with it.
fn squeeze_in(piano: Piano, obstructions: Obstructions, step: Step, doorway: Doorway) -> Squeeze? {
  strip = doorway.strip()
  faces = obstructions.faces(Posture.during(step.move, step.from.stance))
  tightest(piano, faces.filter_map(face => strip.clip(face)), step.from, step.move)
}

// A mover halves what the piano's breadth leaves of the door. That much is only there if it goes
// through square, centred and narrow side first, so the move's own gap counts if it's less.
fn room_to_spare(piano: Piano, obstructions: Obstructions, step: Step, doorway: Doorway) -> F64? {
  spec beyond_breadth = doorway.width() - step.move.breadth(piano, step.from.stance)
  spec measured = squeeze_in(piano, obstructions, step, doorway)?.gap
  claim (result is none) == (beyond_breadth <= tolerance)

  // It never promises more room than was measured, and only that makes it differ from the mover's.
  claim if result is some(spare) and measured is some(gap) { not (gap < spare) }
  claim if result is some(spare) and not identical(spare, beyond_breadth / 2.0) {
    identical(measured, some(spare)) and not (beyond_breadth / 2.0 < spare)
  }

  left_over = doorway.width() - step.move.breadth(piano, step.from.stance)
  if left_over <= tolerance { return none }
  squeeze = squeeze_in(piano, obstructions, step, doorway) else return left_over / 2.0
  min(left_over / 2.0, squeeze.gap)
}

pub fn passages(plan: Plan, steps: [Step], margin: F64) -> List<Passage> {
  // There's one for each doorway that each step names, in order, and with that step's number.
  claim result.map(passage => (passage.number, passage.name))
    == steps.flat_map(step => step.doorways.map(doorway => (step.number, doorway.name())))

  obstructions = Obstructions(plan, margin)
  steps.flat_map(step => step.doorways.map(doorway => Passage {
    number: step.number,
    name: doorway.name(),
    width: doorway.width(),
    spare: room_to_spare(plan.piano, obstructions, step, doorway),
  }))
}
