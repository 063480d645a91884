// Straight pieces of wall, and how far the piano is from them.
import ./geometry { Point, Segment, distance, encloses, sides }

// A piece that's no longer than this is only rounding, and has no direction to be thick across.
pub const shortest_wall = 1e-6

// A rectangle that's centred on `spine`, or just that line if it has no thickness. `line` is where
// the plan describes it.
pub data Wall { spine: Segment, thickness: F64, line: Int }

// What the piano has to keep away from: one segment, or all that's inside several. `line` is where
// the plan describes it.
pub data Obstacle { faces: List<Segment>, line: Int }

// The wall runs on past both ends by half its thickness, so that walls meet in square corners.
pub fn Wall.between(from: Point, to: Point, thickness: F64, line: Int) -> Wall {
  overhang = (to - from).normalize_or_zero() * (thickness / 2.0)
  Wall { spine: Segment { from: from - overhang, to: to + overhang }, thickness, line }
}

pub fn Wall.length(self) -> F64 { distance(@spine.from, @spine.to) }

// The unit vector along its spine.
pub fn Wall.direction(self) -> Point { @spine.span().normalize_or_zero() }

// How far a place is from the start of its spine, going only by the way that the wall runs.
pub fn Wall.how_far_along(self, place: Point) -> F64 { @direction().dot(place - @spine.from) }

// Its centre line between two such distances, which may be beyond its ends.
pub fn Wall.stretch(self, from: F64, to: F64) -> Segment {
  Segment { from: @spine.from + @direction() * from, to: @spine.from + @direction() * to }
}

pub fn Wall.corners(self) -> List<Point> {
  aside = @direction().perpendicular() * (@thickness / 2.0)
  [@spine.from - aside, @spine.to - aside, @spine.to + aside, @spine.from + aside]
}

// The segments that the piano could bump into.
pub fn Wall.faces(self) -> List<Segment> {
  if @thickness == 0.0 { [@spine] } else { sides(@corners()) }
}

pub fn Wall.obstacle(self) -> Obstacle { Obstacle { faces: @faces(), line: @line } }

pub fn Wall.gap(self, boundary: [Segment]) -> F64 { @obstacle().gap(boundary) }

pub fn Wall.distance_to(self, place: Point) -> F64 { @gap([Segment { from: place, to: place }]) }

pub fn Obstacle.encloses(self, place: Point) -> Bool { @faces.size > 1 and encloses(@faces, place) }

// The gap between this and a polygon. It's 0 if they overlap, even if one is inside the other.
pub fn Obstacle.gap(self, boundary: [Segment]) -> F64 {
  if encloses(boundary, @faces[0].from) or boundary.any(side => @encloses(side.from)) { return 0.0 }

  var least = F64.infinity()
  for face in @faces {
    for side in boundary { least = min(least, face.gap(side)) }
  }

  least
}
