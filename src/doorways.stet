// Doors that face each other, as they do when two rooms are each drawn from the inside.
import ./geometry { Segment, distance }
import ./walls { Door, Wall, shortest_wall }

// Doors face each other across a wall whose depth is between these, in centimetres.
const least_depth = 1.0
const greatest_depth = 60.0
const greatest_skew_degrees = 5.0

// Rounding mustn't decide a depth, a skew or an overlap that's exactly at its limit.
const rounding = 1e-6

fn are_parallel(first: Segment, second: Segment) -> Bool {
  (a, b) = (first.span(), second.span())
  a.cross(b).abs().atan2(a.dot(b).abs()).to_degrees() <= greatest_skew_degrees + rounding
}

// Whether the middle of `other` is a wall's depth from the line through `opening`.
fn is_across_a_wall(opening: Segment, other: Segment) -> Bool {
  depth = opening.span().normalize_or_zero().cross(other.at(0.5) - opening.from).abs()
  least_depth + rounding < depth <= greatest_depth + rounding
}

// Whether any of `other` is seen by looking straight through `opening`.
fn is_in_view(opening: Segment, other: Segment) -> Bool {
  distance(opening.nearest(other.from), opening.nearest(other.to)) > rounding
}

fn face_each_other(first: Segment, second: Segment) -> Bool {
  is_across_a_wall(first, second)
    and is_across_a_wall(second, first)
    and are_parallel(first, second)
    and (is_in_view(first, second) or is_in_view(second, first))
}

// Joins each end of one door to the matching end of the other, whichever way they're written.
fn sides_between(first: Door, second: Door) -> List<Wall> {
  (near, far) = (first.opening, second.opening)
  (from, to) = if near.span().dot(far.span()) > 0.0 {
    (far.from, far.to)
  } else {
    (far.to, far.from)
  }

  [(near.from, from), (near.to, to)]
    .filter(((a, b)) => distance(a, b) > shortest_wall)
    .map(((a, b)) => Wall.between(a, b, 0.0, first.line))
}

// The walls that keep the piano out of the solid wall on either side of doors that face each other.
pub fn sides_of(doors: [Door]) -> List<Wall> {
  var walls = List<Wall>()
  for i, first in doors {
    for second in doors[i + 1..] {
      if face_each_other(first.opening, second.opening) {
        walls.append(sides_between(first, second))
      }
    }
  }

  walls
}
