// The last check of a route, before anyone is told to follow it.
//
// It doesn't rely on sweep.stet's closed form, which the search trusts, so a slip there can't get
// through. If the piano stands some distance from every wall, then it's safe until its fastest
// point has travelled that far. So the audit measures, moves on by that much, and measures again.
import ./geometry { distance, sides }
import ./moves { Move, Pose, reached }
import ./piano { Piano }
import ./plan { Plan }
import ./walls { Wall }

// In one tick, no point of the piano travels more than 0.01 cm.
const ticks_per_cm = 100.0

// A push is rounded to 0.1 cm each way, so the last one can miss the end by 0.071 cm.
const arrival_tolerance = 0.1

// One move past one wall. Walls are taken singly, so that a distant one is hardly measured at all.
data Passage { piano: read Piano, from: Pose, move: Move, wall: read Wall, ticks: Size }

fn Passage.new(piano: Piano, from: Pose, move: Move, wall: Wall) -> Passage {
  // There are enough ticks for the fastest point to travel at most 0.01 cm in each.
  claim F64(result.ticks) >= move.travel(piano) * ticks_per_cm

  travel = (move.travel(piano) * ticks_per_cm).to_int() else panic("a move is finite")
  Passage { piano, from, move, wall, ticks: travel + 1 }
}

// For how many ticks from this one the piano is sure not to touch the wall. It's 0 if it does now.
fn Passage.room_at(self, tick: Int) -> Size {
  fraction = F64(tick) / F64(@ticks)
  gap = @wall.gap(sides(@from.outline_during(@piano, @move, fraction)))

  // Stop a tick short, so that the time between two ticks is covered too.
  (gap * ticks_per_cm - 1.0).floor().to_int_clamped(0, @ticks)
}

fn Passage.is_clear(self) -> Bool {
  // No part of the move is skipped: each tick is within the room that was measured at an earlier
  // one.
  claim if result {
    every tick in 0..=@ticks {
      any measured in 0..=tick { tick - measured < @room_at(measured) }
    }
  }

  // A move is refused only if there's a tick with no room.
  claim if not result {
    any tick in 0..=@ticks { @room_at(tick) == 0 }
  }

  var next = 0
  while next <= @ticks {
    room = @room_at(next)
    if room == 0 { return false }
    next += room
  }

  true
}

// Whether the piano touches no wall at any instant, as it makes these moves from the plan's start.
pub fn is_clear(plan: Plan, moves: [Move]) -> Bool {
  // Every move is checked against every wall, from where the moves before it left the piano.
  claim result == every i, move in moves {
    every wall in plan.walls {
      Passage(plan.piano, reached(plan.start, moves, i), move, wall).is_clear()
    }
  }

  var from = plan.start
  for i, move in moves {
    invariant identical(from, reached(plan.start, moves, i))

    for wall in plan.walls {
      if not Passage(plan.piano, from, move, wall).is_clear() { return false }
    }

    from = from.after(move)
  }

  true
}

// Whether these moves take the piano from the plan's start to within a millimetre of its end.
pub fn arrives(plan: Plan, moves: [Move]) -> Bool {
  last = plan.start.after_all(moves)
  last.heading == plan.end.heading and distance(last.middle, plan.end.middle) <= arrival_tolerance
}
