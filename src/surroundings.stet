// Quick answers about the walls near the piano, for a search that asks millions of times.
import ./geometry { Area, Point, Segment, point }
import ./moves { Move, Pose }
import ./piano { Footprint, Piano, Stance }
import ./sweep { Sweep }

// The floor is divided into patches this many centimetres wide.
const patch_width = 50.0

pub type Surroundings {
  piano: Piano,
  footprint: Footprint,
  bounds: Area,  // This is the rectangle around the piano, in its own frame.
  faces: List<Segment>,
  horizon: F64,
  // The faces that matter while the piano's middle is in each patch. It's filled in as needed.
  by_patch: Map<(Int, Int), List<Segment>> = Map(),
}

// Faces that are `horizon` or more away from the piano are ignored.
pub fn Surroundings.new(
  piano: Piano,
  stance: Stance,
  faces: [Segment],
  horizon: F64,
) -> Surroundings {
  footprint = piano.footprint(stance)
  Surroundings { piano, footprint, bounds: Area.around(footprint.outline), faces, horizon }
}

// Finds the patch that this place is in, and makes sure that its faces are listed.
fn Surroundings.visit(edit self, place: Point) -> (Int, Int) {
  corner = (place / patch_width).map(F64.floor)
  column = corner.x.to_int() else panic("a plan's numbers are limited")
  row = corner.y.to_int() else panic("a plan's numbers are limited")
  if not @by_patch.has((column, row)) {
    center = (corner + point(0.5, 0.5)) * patch_width
    range = patch_width * 0.75 + @footprint.radius() + @horizon
    @by_patch[(column, row)] = @faces.filter(face => face.distance(center) < range)
  }

  (column, row)
}

// The distance from the piano's sides to the nearest face, or the horizon if that's less. `facing`
// is the direction of its heading.
pub fn Surroundings.gap(edit self, middle: Point, facing: Point) -> F64 {
  patch = @visit(middle)
  undo = point(facing.x, -facing.y)
  var least = @horizon
  for face in @by_patch[patch] {
    seen = Segment { from: (face.from - middle).rotate(undo), to: (face.to - middle).rotate(undo) }
    if @least_possible_gap(seen) >= least { continue }
    for side in @footprint.sides { least = min(least, side.gap(seen)) }
  }

  least
}

// How far the face is from the piano's rectangle, along the axis that separates them most.
fn Surroundings.least_possible_gap(self, face: Segment) -> F64 {
  apart = (face.from.min(face.to) - @bounds.high).max(@bounds.low - face.from.max(face.to))
  normal = face.span().perpendicular()
  across = (face.from.dot(normal).abs() - @bounds.high.dot(normal.abs())) / normal.length()
  max(max(apart.x, apart.y), across)
}

// Whether a move keeps the margin all the way. The margin and the move of the piano's middle
// together have to be within the horizon.
pub fn Surroundings.allows(edit self, from: Pose, move: Move, margin: F64) -> Bool {
  patch = @visit(from.middle)
  Sweep(@piano, from, move).clears(@by_patch[patch], margin)
}
