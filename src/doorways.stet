// Makes one doorway of doors that face each other, as when rooms are each drawn from the inside, or
// that overlap in one wall, as when each of the rooms that share it is given its door.
import graph
import ./doors { Door, door_leeway }
import ./geometry { Segment, Strip, distance, sides, tolerance }
import ./walls { Obstacle, Wall, shortest_wall }

// Doors face each other across a wall whose depth is between these, in centimetres.
const least_depth = 1.0
const greatest_depth = 60.0
const greatest_skew_degrees = 5.0

fn are_parallel(first: Segment, second: Segment) -> Bool {
  (a, b) = (first.span(), second.span())
  a.cross(b).abs().atan2(a.dot(b).abs()).to_degrees() <= greatest_skew_degrees + tolerance
}

// How far the middle of `other` is from the line through `opening`.
fn depth_to(opening: Segment, other: Segment) -> F64 {
  opening.span().normalize_or_zero().cross(other.at(0.5) - opening.from).abs()
}

fn is_across_a_wall(opening: Segment, other: Segment) -> Bool {
  least_depth + tolerance < depth_to(opening, other) <= greatest_depth + tolerance
}

fn are_in_line(first: Segment, second: Segment) -> Bool {
  are_parallel(first, second)
    and min(depth_to(first, second), depth_to(second, first)) <= least_depth + tolerance
}

// Whether any of `other` is seen by looking straight through `opening`.
fn is_in_view(opening: Segment, other: Segment) -> Bool {
  distance(opening.nearest(other.from), opening.nearest(other.to)) > tolerance
}

fn overlap(first: Segment, second: Segment) -> Bool {
  is_in_view(first, second) or is_in_view(second, first)
}

fn face_each_other(first: Segment, second: Segment) -> Bool {
  is_across_a_wall(first, second)
    and is_across_a_wall(second, first)
    and are_parallel(first, second)
    and overlap(first, second)
}

fn overlap_in_one_wall(first: Door, second: Door) -> Bool {
  if not overlap(first.opening, second.opening) { return false }
  (ours, theirs) = ([first.opening] + first.centre_lines, [second.opening] + second.centre_lines)
  ours.any(line => theirs.any(other => are_in_line(line, other)))
}

// The opening `other`, written so that it runs the same way as `opening`.
fn aligned_with(opening: Segment, other: Segment) -> Segment {
  if opening.span().dot(other.span()) > 0.0 {
    other
  } else {
    Segment { from: other.to, to: other.from }
  }
}

// Joins each end of one door to the matching end of the other, whichever way they're written.
fn sides_between(first: Door, second: Door) -> List<Wall> {
  (near, far) = (first.opening, aligned_with(first.opening, second.opening))
  [(near.from, far.from), (near.to, far.to)]
    .filter(((a, b)) => distance(a, b) > shortest_wall)
    .map(((a, b)) => Wall.between(a, b, 0.0, first.line))
}

// The wall that's overhead, from a door to halfway to one that faces it.
fn lintel_towards(door: Door, other: Door) -> Obstacle {
  (near, far) = (door.opening, aligned_with(door.opening, other.opening))
  corners = [near.from, near.to, near.to.mix(far.to, 0.5), near.from.mix(far.from, 0.5)]
  faces = sides(corners).filter(face => face.span().length() > shortest_wall)
  Obstacle { faces, line: door.line }
}

// The positions of every two doors that are a pair, with the earlier one first.
fn pairs_of(doors: [Door], are_a_pair: fn(Door, Door) -> Bool) -> List<(Size, Size)> {
  var pairs = List<(Size, Size)>()
  for i, first in doors {
    for j in i + 1..doors.size {
      if are_a_pair(first, doors[j]) { pairs.push((i, j)) }
    }
  }

  pairs
}

fn facing_pairs(doors: [Door]) -> List<(Size, Size)> {
  pairs_of(doors, (first, second) => face_each_other(first.opening, second.opening))
}

// The walls that keep the piano out of the solid wall on either side of doors that face each other.
pub fn sides_of(doors: [Door]) -> List<Wall> {
  facing_pairs(doors).flat_map(((i, j)) => sides_between(doors[i], doors[j]))
}

// A door, with any that face or overlap it, any that face or overlap those, and so on. They're in
// the plan's order.
pub data Doorway { doors: List<Door> }

pub fn doorways_of(doors: [Door]) -> List<Doorway> {
  var joined = graph.UnionFind()
  for (i, j) in facing_pairs(doors) + pairs_of(doors, overlap_in_one_wall) {
    _ = joined.union(i, j)
  }

  var by_root = Map<Size, Doorway>()
  for i, door in doors {
    by_root.get_or_insert(joined.find(i), Doorway { doors: [] }).doors.push(door)
  }

  by_root.values()
}

pub fn Doorway.name(self) -> Text {
  @doors.first_where(door => not door.name.is_empty())?.name else "the doorway"
}

// It's as wide as its narrowest door.
pub fn Doorway.width(self) -> F64 {
  @doors.map(door => door.opening.span().length()).min() else panic("a doorway has a door")
}

// All of its doors count as being as low as the lowest.
pub fn Doorway.height(self) -> F64? {
  claim every door in @doors {
    if door.height is some(own) { result is some(lowest) and not (own < lowest) }
  }

  @doors.filter_map(door => door.height).min()
}

// All that's overhead in the doorway: the wall above each door, and between those that face.
pub fn Doorway.lintels(self) -> List<Obstacle> {
  var lintels = List<Obstacle>()
  for i, door in @doors {
    lintels.extend(door.lintels)
    for j, other in @doors {
      if i != j and face_each_other(door.opening, other.opening) {
        lintels.push(lintel_towards(door, other))
      }
    }
  }

  lintels
}

// The floor that's in line with the wall that it's in, from one face of that wall to the other.
// It's a little wider, to take in what stands against the wall.
pub fn Doorway.strip(self) -> Strip {
  lines = @doors.flat_map(door => door.lintels.flat_map(lintel => lintel.faces) + [door.opening])
  points = lines.flat_map(line => [line.from, line.to])
  across = @doors[0].opening.span().normalize_or_zero().perpendicular()
  Strip.around(points, across, door_leeway)
}
