// How much room each doorway leaves, each time that an instruction names it.
import ./doorways { Doorway }
import ./plan { Plan }
import ./steps { Step }
import ./sweep { tolerance }

pub data Passage {
  number: Int,  // The instruction's.
  name: Text,
  width: F64,
  spare: F64?,  // On each side. This is none if the doorway is no wider than the piano's breadth.
}

fn Passage.new(plan: Plan, step: Step, doorway: Doorway) -> Passage {
  left_over = doorway.width() - plan.piano.footprint(step.from.stance).breadth()
  spare: F64? = if left_over > tolerance { left_over / 2.0 } else { none }
  Passage { number: step.number, name: doorway.name(), width: doorway.width(), spare }
}

pub fn passages(plan: Plan, steps: [Step]) -> List<Passage> {
  steps.flat_map(step => step.doorways.map(doorway => Passage(plan, step, doorway)))
}
