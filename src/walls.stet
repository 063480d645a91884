// Straight pieces of wall, and the doorways that are cut out of them.
import ./geometry { Point, Segment, distance, encloses, sides, tolerance }

// A doorway counts as lying along a wall if it's no farther than this from it, in centimetres.
pub const doorway_tolerance = 1.0

// Walls run the same way at a door if their slants differ by no more than it allows at each end.
pub const slant_tolerance = 2.0 * doorway_tolerance + tolerance

// A piece that's no longer than this is only rounding, and has no direction to be thick across.
pub const shortest_wall = 1e-6

// A rectangle that's centred on `spine`, or just that line if it has no thickness. `line` is where
// the plan describes it.
pub data Wall { spine: Segment, thickness: F64, line: Int }

// `lintel` is the wall above the door.
pub data Door {
  opening: Segment,
  name: Text,
  line: Int,
  height: F64? = none,
  lintel: List<Wall> = [],
}

// What the piano has to keep away from: one segment, or all that's inside several. `line` is where
// the plan describes it.
pub data Obstacle { faces: List<Segment>, line: Int }

// The wall runs on past both ends by half its thickness, so that walls meet in square corners.
pub fn Wall.between(from: Point, to: Point, thickness: F64, line: Int) -> Wall {
  overhang = (to - from).normalize_or_zero() * (thickness / 2.0)
  Wall { spine: Segment { from: from - overhang, to: to + overhang }, thickness, line }
}

pub fn Wall.corners(self) -> List<Point> {
  aside = @spine.span().normalize_or_zero().perpendicular() * (@thickness / 2.0)
  [@spine.from - aside, @spine.to - aside, @spine.to + aside, @spine.from + aside]
}

// The segments that the piano could bump into.
pub fn Wall.faces(self) -> List<Segment> {
  if @thickness == 0.0 { [@spine] } else { sides(@corners()) }
}

pub fn Wall.obstacle(self) -> Obstacle { Obstacle { faces: @faces(), line: @line } }

pub fn Wall.gap(self, boundary: [Segment]) -> F64 { @obstacle().gap(boundary) }

pub fn Obstacle.encloses(self, place: Point) -> Bool { @faces.size > 1 and encloses(@faces, place) }

// The gap between this and a polygon. It's 0 if they overlap, even if one is inside the other.
pub fn Obstacle.gap(self, boundary: [Segment]) -> F64 {
  if encloses(boundary, @faces[0].from) or boundary.any(side => @encloses(side.from)) { return 0.0 }

  var least = F64.infinity()
  for face in @faces {
    for side in boundary { least = min(least, face.gap(side)) }
  }

  least
}

// Whether a doorway's end is in this wall, or near enough.
pub fn Wall.holds(self, end: Point) -> Bool {
  @gap([Segment { from: end, to: end }]) <= doorway_tolerance + tolerance
}

// The way from the middle of an opening to the line that this wall is centred on.
pub fn Wall.offset_from(self, opening: Segment) -> Point {
  across = @spine.span().normalize_or_zero().perpendicular()
  across * across.dot(@spine.from - opening.at(0.5))
}

// How far this wall runs aside from an opening, in centimetres, over the opening's width.
pub fn Wall.slant_to(self, opening: Segment) -> F64 {
  @spine.span().normalize_or_zero().cross(opening.span()).abs()
}

pub fn Wall.is_centred_on(self, opening: Segment) -> Bool {
  @offset_from(opening).length() <= doorway_tolerance
}

// Whether these are one wall at an opening. It may bend there, or be drawn once for each room.
pub fn Wall.is_one_with(self, other: Wall, opening: Segment) -> Bool {
  @line == other.line
    or distance(@offset_from(opening), other.offset_from(opening)) <= doorway_tolerance
}

// What's left of this wall around an opening, or none if the opening isn't in this wall.
pub fn Wall.cut(self, opening: Segment) -> List<Wall>? {
  along = @spine.span().normalize_or_zero()
  ends = [opening.from - @spine.from, opening.to - @spine.from]
  if ends.any(end => along.cross(end).abs() > @thickness / 2.0 + doorway_tolerance) { return none }

  // An opening that runs across a thick wall fits inside it too, but isn't a way through it.
  if along.dot(opening.span()).abs() <= along.cross(opening.span()).abs() { return none }

  length = distance(@spine.from, @spine.to)
  opens = min(along.dot(ends[0]), along.dot(ends[1]))
  closes = max(along.dot(ends[0]), along.dot(ends[1]))
  if closes <= 0.0 or opens >= length { return none }

  var pieces = List<Wall>()
  for (from, to) in [(0.0, opens), (closes, length)] {
    if to - from > shortest_wall {
      spine = Segment { from: @spine.from + along * from, to: @spine.from + along * to }
      pieces.push(Wall { ..self, spine })
    }
  }

  pieces
}

// This wall above an opening that's in it. It spans the whole opening, even where the wall stops
// short. It's none if the opening is too narrow to have a direction.
pub fn Wall.above(self, opening: Segment) -> Wall? {
  along = @spine.span().normalize_or_zero()
  from = @spine.from + along * along.dot(opening.from - @spine.from)
  to = @spine.from + along * along.dot(opening.to - @spine.from)
  if distance(from, to) > shortest_wall {
    Wall { ..self, spine: Segment { from, to } }
  } else {
    none
  }
}
