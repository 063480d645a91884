// Quick answers about the walls near the piano, for a search that asks millions of times.
import ./geometry { Area, Point, Segment, point }
import ./moves { Move, Pose }
import ./obstructions { Obstructions, Posture }
import ./piano { Piano, Stance }
import ./plan { Plan }
import ./sweep { Sweep }

// The floor is divided into squares this many centimetres wide.
const patch_width = 50.0

// The piano's middle is in this square, and it has this posture.
data Patch { column: i32, row: i32, posture: Posture }

pub type Surroundings {
  piano: Piano,
  obstructions: Obstructions,
  margin: F64,
  horizon: F64,
  // The faces that matter in each patch. It's filled in as needed.
  by_patch: Map<Patch, List<Segment>> = Map(),
}

// Faces that are `horizon` or more away from the piano are ignored, except by a tip.
pub fn Surroundings.new(plan: Plan, margin: F64, horizon: F64) -> Surroundings {
  Surroundings { piano: plan.piano, obstructions: Obstructions(plan, margin), margin, horizon }
}

// How far from the piano's middle a face can matter.
fn Surroundings.range(self, posture: Posture) -> F64 {
  match posture {
    :on_feet => @piano.on_feet.radius + @horizon
    :on_end => @piano.footprint(:end_bc).radius + @horizon
    :tipping => {
      box = @piano.box else panic("only a box tips")
      @piano.on_feet.radius + box.length + box.height + @margin
    }
  }
}

// Finds the patch that this place is in, and makes sure that its faces are listed.
fn Surroundings.visit(edit self, place: Point, posture: Posture) -> Patch {
  corner = (place / patch_width).map(F64.floor)
  column = corner.x.to_int() else panic("a plan's numbers are limited")
  row = corner.y.to_int() else panic("a plan's numbers are limited")
  patch = Patch { column: i32(column), row: i32(row), posture }
  if not @by_patch.has(patch) {
    center = (corner + point(0.5, 0.5)) * patch_width
    range = patch_width * 0.75 + @range(posture)
    @by_patch[patch] = @obstructions.faces(posture).filter(face => face.distance(center) < range)
  }

  patch
}

// The distance from the piano's sides to the nearest face, or the horizon if that's less. `facing`
// is the direction of its heading.
pub fn Surroundings.gap(edit self, stance: Stance, middle: Point, facing: Point) -> F64 {
  patch = @visit(middle, Posture.standing(stance))
  footprint = @piano.footprint(stance)
  undo = point(facing.x, -facing.y)
  var least = @horizon
  for face in @by_patch[patch] {
    seen = Segment { from: (face.from - middle).rotate(undo), to: (face.to - middle).rotate(undo) }
    if least_possible_gap(footprint.bounds, seen) >= least { continue }
    for side in footprint.sides { least = min(least, side.gap(seen)) }
  }

  least
}

// How far the face is from the piano's rectangle, along the axis that separates them most.
fn least_possible_gap(bounds: Area, face: Segment) -> F64 {
  apart = (face.from.min(face.to) - bounds.high).max(bounds.low - face.from.max(face.to))
  normal = face.span().perpendicular()
  across = (face.from.dot(normal).abs() - bounds.high.dot(normal.abs())) / normal.length()
  max(max(apart.x, apart.y), across)
}

// Whether a move keeps the margin all the way. In a push or a pivot, the margin and the move of the
// piano's middle together have to be within the horizon.
pub fn Surroundings.allows(edit self, from: Pose, move: Move) -> Bool {
  patch = @visit(from.middle, Posture.during(move, from.stance))
  Sweep(@piano, from, move).clears(@by_patch[patch], @margin)
    and not @obstructions.lands_under_lintel(from, move)
}
