// The last check of a route, before anyone is told to follow it.
//
// It doesn't rely on sweep.stet's closed form, which the search trusts, so a slip there can't get
// through. If the piano stands some distance beyond the margin, then it's safe until its fastest
// point has travelled that far. So the audit measures, moves on by that much, and measures again.
import ./geometry { distance, sides }
import ./heights { fits_under }
import ./moves { Move, Pose, reached, tips_from, to_tenths }
import ./piano { Piano, Stance }
import ./plan { Plan }
import ./walls { Obstacle }

// In one tick, no point of the piano travels more than 0.01 cm. Gaps are counted in ticks too.
const ticks_per_cm = 100.0

// Between two measurements, the gap might be this many ticks short of the margin. With no slack,
// the audit could never move on along a wall that's exactly the margin away.
const slack = 5

// The search may fall short of the margin by geometry.stet's tolerance, and this method rounds
// differently, so it allows twice as much.
const allowance = 2e-6

// A push is rounded to 0.1 cm each way, so the last one can miss the end by 0.071 cm.
const arrival_tolerance = 0.1

// The least gap to leave, in ticks. It's more than the slack, so keeping it means touching nothing.
type Margin = Int where it > slack

fn margin_in_ticks(margin: F64) -> Margin {
  // It's the nearest whole millimetre, which is exact for any margin that the command line allows.
  claim if 0.1 <= margin <= 1000.0 {
    result % 10 == 0 and margin * 100.0 - 5.01 <= F64(result) <= margin * 100.0 + 5.01
  }

  to_tenths(margin) * 10
}

// One move past one wall. Walls are taken singly, so that a distant one is hardly measured at all.
data Encounter { piano: read Piano, from: Pose, move: Move, wall: Obstacle, ticks: Size }

fn Encounter.new(piano: Piano, from: Pose, move: Move, wall: Obstacle) -> Encounter {
  // It's the very move and wall that were given.
  claim identical(result.piano, piano) and identical(result.wall, wall)
  claim identical(result.from, from) and identical(result.move, move)

  // There are enough ticks for the fastest point to travel at most 0.01 cm in each.
  claim F64(result.ticks) >= move.travel(piano.footprint(from.stance)) * 100.0

  Encounter { piano, from, move, wall, ticks: ticks_for(move.travel(piano.footprint(from.stance))) }
}

fn ticks_for(travel: F64) -> Size {
  claim F64(result) >= travel * 100.0

  ((travel * ticks_per_cm).to_int() else panic("a move is finite")) + 1
}

// The gap between the piano and the wall at this tick, rounded down.
fn Encounter.gap_at(self, tick: Int) -> u32 {
  // It's what was measured, with no more than 0.000002 cm allowed for rounding.
  spec measured = @wall.gap(sides(@from.outline_during(@piano, @move, F64(tick) / F64(@ticks))))
  claim if 0.0 <= measured <= 1e7 {
    measured * 100.0 - 1.0 <= F64(result) <= (measured + 0.000002) * 100.0
  }

  fraction = F64(tick) / F64(@ticks)
  gap = @wall.gap(sides(@from.outline_during(@piano, @move, fraction)))
  u32(((gap + allowance) * ticks_per_cm).to_int_clamped(0, u32.max_value()))
}

// The least that the gap can be until the end of `tick`, given what it was at an earlier one.
spec fn Encounter.worst_gap(self, measured: Int, tick: Int) -> Int {
  @gap_at(measured) - (tick + 1 - measured)
}

fn Encounter.is_clear(self, margin: Margin) -> Bool {
  // No part of the move is skipped. For each tick, there's a measurement that kept the whole
  // margin, and that was too recent for the piano to have used up more than 0.05 cm of it since.
  claim if result {
    every tick in 0..=@ticks {
      any measured in 0..=tick {
        @gap_at(measured) >= margin and @worst_gap(measured, tick) >= margin - 5
      }
    }
  }

  // Whatever the margin is, the piano never has time to reach the wall.
  claim if result {
    every tick in 0..=@ticks {
      any measured in 0..=tick { @worst_gap(measured, tick) > 0 }
    }
  }

  // A move is refused only if it's found within the margin.
  claim if not result {
    any tick in 0..=@ticks { @gap_at(tick) < margin }
  }

  var next = 0
  while next <= @ticks {
    gap = @gap_at(next)
    if gap < margin { return false }
    next += gap - margin + slack
  }

  true
}

// Whether the piano keeps the margin from every wall, as it makes these moves from the plan's
// start. The margin is in centimetres, and is at least 0.1.
pub fn is_clear(plan: Plan, moves: [Move], margin: F64) -> Bool {
  // Every move is checked against every wall, from where the moves before it left the piano.
  claim result == every i, move in moves {
    every wall in plan.walls {
      Encounter(plan.piano, reached(plan.start, moves, i), move, wall.obstacle())
        .is_clear(margin_in_ticks(margin))
    }
  }

  least = margin_in_ticks(margin)
  var from = plan.start
  for i, move in moves {
    invariant identical(from, reached(plan.start, moves, i))

    for wall in plan.walls {
      if not Encounter(plan.piano, from, move, wall.obstacle()).is_clear(least) { return false }
    }

    from = from.after(move)
  }

  true
}

// Whether a move keeps the margin from the ceiling and from the top of every door.
fn has_headroom(plan: Plan, from: Pose, move: Move, margin: F64) -> Bool {
  spec tall = move.height(plan.piano, from.stance)
  claim if result { fits_under(plan.ceiling?.height, tall, margin) }

  // If any door is too low, the piano keeps away from all of that door's doorway, as from a wall.
  claim if result {
    every doorway in plan.doorways {
      if doorway.doors.any(door => not fits_under(door.height, tall, margin)) {
        every lintel in doorway.lintels() {
          Encounter(plan.piano, from, move, lintel).is_clear(margin_in_ticks(margin))
        }
      }
    }
  }

  height = move.height(plan.piano, from.stance)
  fits_under(plan.ceiling?.height, height, margin) and plan.doorways.all(doorway => {
    doorway.doors.all(door => fits_under(door.height, height, margin))
      or doorway.lintels()
        .all(lintel => Encounter(plan.piano, from, move, lintel).is_clear(margin_in_ticks(margin)))
  })
}

// Whether the piano keeps the margin overhead, as it makes these moves from the plan's start.
pub fn keeps_headroom(plan: Plan, moves: [Move], margin: F64) -> Bool {
  claim result == every i, move in moves {
    has_headroom(plan, reached(plan.start, moves, i), move, margin)
  }

  var from = plan.start
  for i, move in moves {
    invariant identical(from, reached(plan.start, moves, i))

    if not has_headroom(plan, from, move, margin) { return false }
    from = from.after(move)
  }

  true
}

// Whether the piano can tip that way from this stance, or has that handle on the floor.
fn is_possible(piano: Piano, stance: Stance, move: Move) -> Bool {
  // A box on end tips only back onto its feet, and a piano with no height never tips.
  claim if result and move is :tip(tip) {
    piano.box is not none and tip.from == stance and (tip.to is :feet) != (stance is :feet)
  }

  match move {
    :push(_) => true
    :pivot(pivot) => piano.footprint(stance).handles.has(pivot.handle)
    :tip(tip) => tips_from(piano, stance).has(tip)
  }
}

// Whether each move suits what the moves before it have left the piano standing on.
pub fn can_be_made(plan: Plan, moves: [Move]) -> Bool {
  claim result == every i, move in moves {
    is_possible(plan.piano, reached(plan.start, moves, i).stance, move)
  }

  var from = plan.start
  for i, move in moves {
    invariant identical(from, reached(plan.start, moves, i))

    if not is_possible(plan.piano, from.stance, move) { return false }
    from = from.after(move)
  }

  true
}

// Whether these moves take the piano from the plan's start to within a millimetre of its end, and
// leave it on its feet.
pub fn arrives(plan: Plan, moves: [Move]) -> Bool {
  spec stop = reached(plan.start, moves, moves.size)
  claim result
    == (stop.stance is :feet
      and stop.heading == plan.end.heading
      and distance(stop.middle, plan.end.middle) <= 0.1)

  last = plan.start.after_all(moves)
  last.stance is :feet
    and last.heading == plan.end.heading
    and distance(last.middle, plan.end.middle) <= arrival_tolerance
}
