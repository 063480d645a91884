// Where a move takes the piano's middle onto a door.
import math { tau }
import ./doorways { Doorway }
import ./geometry { Point, Segment, distance, tolerance }
import ./moves { Move, Pivot, Pose, radians }
import ./piano { middle }

// The path of the piano's middle. It's an arc in a pivot, and straight in a push or a tip.
pub data Trail { from: Pose, move: Move }

fn Trail.at(self, fraction: F64) -> Point { @from.place_during(middle.at, @move, fraction) }

fn Trail.length(self) -> F64 {
  :pivot(pivot) = @move else return distance(@at(0.0), @at(1.0))
  pivot.handle.at.length() * radians(pivot.turn).abs()
}

// The fractions of a straight path at which it crosses a door, or is nearest to an end of it.
fn chances_on_line(path: Segment, door: Segment) -> List<F64> {
  var chances: List<F64> = [path.nearest_fraction(door.from), path.nearest_fraction(door.to)]
  if path.crossing(door) is some(fraction) { chances.push(fraction) }
  chances
}

// The fractions of a pivot at which the middle is nearest to a door's line, or faces an end of it.
fn chances_on_arc(from: Pose, pivot: Pivot, door: Segment) -> List<F64> {
  center = from.place(pivot.handle.at)
  (arm, turn) = (from.middle - center, radians(pivot.turn))
  along = door.span().normalize_or_zero()
  to_line = along.perpendicular() * along.cross(door.from - center)
  half_chord = along * max(arm.length_squared() - to_line.length_squared(), 0.0).sqrt()
  [to_line + half_chord, to_line - half_chord, door.from - center, door.to - center]
    .map(toward => (arm.cross(toward).atan2(arm.dot(toward)) * turn.sign()).floor_mod(tau))
    .filter(angle => angle < turn.abs())
    .map(angle => angle / turn.abs())
}

fn Trail.is_on(self, door: Segment, fraction: F64) -> Bool {
  door.distance(@at(fraction)) <= tolerance
}

// The first fraction of the move at which the middle comes onto a door, whose ends count. If it
// begins on the door it has to leave first, and one that has left is off the door halfway back.
fn Trail.comes_onto(self, door: Segment) -> F64? {
  chances = match @move {
    :pivot(pivot) => chances_on_arc(@from, pivot, door)
    :push(_) | :tip(_) => chances_on_line(Segment { from: @at(0.0), to: @at(1.0) }, door)
  }

  (chances + [1.0])
    .filter(fraction => @is_on(door, fraction))
    .filter(fraction => not @is_on(door, 0.0) or not @is_on(door, fraction / 2.0))
    .min()
}

// How far the middle has gone when it first comes onto one of a doorway's doors.
fn Trail.distance_to(self, doorway: Doorway) -> F64? {
  claim (result is not none) == doorway.doors.any(door => @comes_onto(door.opening) is not none)

  (try doorway.doors.filter_map(door => @comes_onto(door.opening)).min()) * @length()
}

// The doorways that the middle goes onto or across, in the order met. Ties keep the given order.
pub fn Trail.doorways_met(self, doorways: [Doorway]) -> List<Doorway> {
  // Each one that it meets is there, and there are no more than that, so none is there twice.
  claim every doorway in doorways {
    if @distance_to(doorway) is not none {
      any met in result { identical(met, doorway) }
    }
  }

  claim result.size == doorways.count(doorway => @distance_to(doorway) is not none)

  // Rounding mustn't break a tie, so a doorway goes by how many were met clearly before it.
  distances = doorways.filter_map(doorway => @distance_to(doorway))
  doorways.filter(doorway => @distance_to(doorway) is not none).sorted_by(doorway => {
    distances.count(other => @distance_to(doorway) is some(own) and other < own - tolerance)
  })
}
