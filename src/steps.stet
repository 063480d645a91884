// The numbered steps of a route. The instructions and the animation are both made from this list.
import ./crossings { Trail }
import ./doorways { Doorway }
import ./headroom { Headroom, headroom_in }
import ./moves { Move, Pose, reached }
import ./obstructions { Obstructions, Posture }
import ./plan { Plan }
import ./sweep { Squeeze, tightest, tightest_standing }

pub data Step {
  number: Int,
  from: Pose,
  move: Move,
  squeeze: Squeeze?,        // This is none if there are no walls.
  headroom: Headroom?,      // This is none unless the piano is a box.
  doorways: List<Doorway>,  // Those that the piano's middle goes onto or across, in order.
}

pub fn steps_of(plan: Plan, moves: [Move], margin: F64) -> List<Step> {
  // Each move is one step, and the steps are numbered in order from 1.
  claim result.size == moves.size
  claim every i, step in result { step.number == i + 1 and identical(step.move, moves[i]) }

  // They join up: the first begins at the plan's start, and each other where the one before ended.
  claim every i, step in result {
    identical(
      step.from,
      if i == 0 { plan.start } else { result[i - 1].from.after(result[i - 1].move) },
    )
  }

  // So they begin where the audit checked them from, and the last ends where it found the piano.
  claim every i, step in result { identical(step.from, reached(plan.start, moves, i)) }
  claim if result.last() is some(last) {
    identical(last.from.after(last.move), plan.start.after_all(moves))
  }

  // Each step's gap is measured for its own move, from its own place, against all of the walls
  // and the doorways that are too low.
  claim every step in result {
    identical(
      step.squeeze,
      tightest(
        plan.piano,
        plan.faces(step.move.height(plan.piano, step.from.stance), margin),
        step.from,
        step.move,
      ),
    )
  }

  claim every step in result {
    identical(step.headroom, headroom_in(plan, step.from, step.move))
  }

  // Whatever kind of move it is, it names the doorways that its own path meets.
  claim every step in result {
    identical(step.doorways, Trail { from: step.from, move: step.move }.doorways_met(plan.doorways))
  }

  obstructions = Obstructions(plan, margin)
  var steps = List<Step>(), from = plan.start
  for i, move in moves {
    invariant identical(from, reached(plan.start, moves, i))

    faces = obstructions.faces(Posture.during(move, from.stance))
    squeeze = tightest(plan.piano, faces, from, move)
    headroom = headroom_in(plan, from, move)
    steps.push(Step {
      number: i + 1,
      from,
      move,
      squeeze,
      headroom,
      doorways: Trail { from, move }.doorways_met(plan.doorways),
    })

    from = from.after(move)
  }

  steps
}

// `step` is none if the piano never moves.
pub data TightestMoment { step: Step?, squeeze: Squeeze }

// The tightest moment of the whole route. It's none if there are no walls.
pub fn tightest_moment(plan: Plan, steps: [Step], margin: F64) -> TightestMoment? {
  // No step has a smaller gap, and there's a moment to mark if any step has a gap at all.
  claim every step in steps {
    if step.squeeze is some(squeeze) {
      result is some(moment) and not (squeeze.gap < moment.squeeze.gap)
    }
  }

  // It's the squeeze of the very step that it names.
  claim if result is some(moment) and not steps.is_empty() {
    any step in steps {
      identical(moment.step, some(step)) and identical(step.squeeze, some(moment.squeeze))
    }
  }

  if steps.is_empty() {
    obstructions = Obstructions(plan, margin)
    squeeze = try tightest_standing(plan.piano, obstructions.faces(:on_feet), plan.start)
    return TightestMoment { step: none, squeeze }
  }

  moments = steps.filter_map(step => TightestMoment { step, squeeze: try step.squeeze })
  moments.min_by(moment => moment.squeeze.gap)
}

pub data LowestMoment { number: Int, headroom: Headroom }

// The least headroom of the whole route, and the first step that has it.
pub fn lowest_moment(steps: [Step]) -> LowestMoment? {
  claim every step in steps {
    if step.headroom is some(headroom) {
      result is some(moment) and not (headroom.gap < moment.headroom.gap)
    }
  }

  claim if result is some(moment) {
    any step in steps {
      moment.number == step.number and identical(step.headroom, some(moment.headroom))
    }
  }

  moments =
    steps.filter_map(step => LowestMoment { number: step.number, headroom: try step.headroom })
  moments.min_by(moment => moment.headroom.gap)
}
