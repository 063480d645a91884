// How close the piano comes to a wall during a whole move, in closed form and with no sampling.
//
// Two polygons that don't overlap are nearest at a corner of one of them. So it's enough to follow
// each of the piano's corners past the wall, and each of the wall's ends past the piano's sides.
// Each of those paths is a line or an arc. A piano that stands still has no paths, and nor has a
// tip, since it covers one rectangle throughout.
import math { tau }
import ./geometry { Area, Point, Segment, direction, distance, encloses, sides, tolerance }
import ./moves { Move, Pose, radians }
import ./piano { Piano }

pub fn keeps_margin(gap: F64, margin: F64) -> Bool {
  // The whole margin is enough, and only rounding is forgiven.
  claim if 0.1 <= margin <= 1000.0 and gap >= margin { result }
  claim if 0.1 <= margin <= 1000.0 and result { gap >= margin - 0.000002 }

  gap >= margin - tolerance
}

// The least gap, and the fraction of the move that has been made when it occurs.
pub data Approach { gap: F64, fraction: F64 }

fn Approach.consider(edit self, gap: F64, fraction: F64) {
  if gap < @gap { self = Approach { gap, fraction } }
}

data Spin { center: Point, radians: F64, turned: Point }

type Motion = slide(Point) | spin(Spin)

// How the floor seems to move, to someone who's riding on the piano.
fn Motion.inverse(self) -> Motion {
  match self {
    :slide(shift) => :slide(-shift)
    :spin(spin) => :spin(Spin { ..spin, radians: -spin.radians, turned: direction(-spin.radians) })
  }
}

fn Approach.follow(edit self, from: Point, motion: Motion, obstacle: Segment) {
  match motion {
    :slide(shift) => @follow_line(Segment { from, to: from + shift }, obstacle)
    :spin(spin) => @follow_arc(from, spin, obstacle)
  }
}

fn Approach.follow_line(edit self, path: Segment, obstacle: Segment) {
  if path.crossing(obstacle) is some(fraction) { @consider(0.0, fraction) }
  for fraction in [
    0.0,
    path.nearest_fraction(obstacle.from),
    path.nearest_fraction(obstacle.to),
    1.0,
  ] {
    @consider(obstacle.distance(path.at(fraction)), fraction)
  }
}

// An arc is nearest to a segment at one of its own ends, where it faces an end of the segment,
// where it runs parallel to the segment, or where it crosses it.
fn Approach.follow_arc(edit self, from: Point, spin: Spin, obstacle: Segment) {
  arm = from - spin.center
  radius = arm.length()
  @consider(obstacle.distance(from), 0.0)
  @consider(obstacle.distance(spin.center + arm.rotate(spin.turned)), 1.0)

  along = obstacle.span().normalize_or_zero()
  normal = along.perpendicular()
  height = (obstacle.from - spin.center).dot(normal)
  half_chord = max(radius * radius - height * height, 0.0).sqrt()
  bearings = [
    obstacle.from - spin.center,
    obstacle.to - spin.center,
    normal,
    -normal,
    normal * height + along * half_chord,
    normal * height - along * half_chord,
  ]

  for bearing in bearings {
    toward = bearing.normalize() else continue
    gap = obstacle.distance(spin.center + toward * radius)
    if gap >= @gap { continue }
    angle = (arm.cross(toward).atan2(arm.dot(toward)) * spin.radians.sign()).floor_mod(tau)
    if angle < spin.radians.abs() { @consider(gap, angle / spin.radians.abs()) }
  }
}

data Movement { of_piano: Motion, of_floor: Motion }

fn Movement.new(motion: Motion) -> Movement {
  Movement { of_piano: motion, of_floor: motion.inverse() }
}

// One move from one pose, or a piano that stands still, ready to be measured against many walls.
pub type Sweep {
  sides: List<Segment>,
  movement: Movement?,  // This is none if `sides` are around all that's ever covered.
  // The whole move stays within `reach` of `core`, and so inside `bounds`.
  core: Segment,
  reach: F64,
  bounds: Area,
}

inline fn Sweep.of(outline: [Point], movement: Movement?, core: Segment, reach: F64) -> Sweep {
  bounds = Area.around([core.from, core.to]).padded(reach)
  Sweep { sides: sides(outline), movement, core, reach, bounds }
}

pub fn Sweep.new(piano: Piano, from: Pose, move: Move) -> Sweep {
  footprint = piano.footprint(from.stance)
  match move {
    :push(push) => {
      path = Segment { from: from.middle, to: from.middle + push.shift() }
      Sweep.of(from.outline(piano), Movement(:slide(push.shift())), path, footprint.radius)
    }
    :pivot(pivot) => {
      center = from.place(pivot.handle.at)
      spin = Spin { center, radians: radians(pivot.turn), turned: direction(radians(pivot.turn)) }
      core = Segment { from: center, to: center }
      Sweep.of(from.outline(piano), Movement(:spin(spin)), core, footprint.reach(pivot.handle.at))
    }
    :tip(tip) => {
      path = Segment { from: from.middle, to: from.after(move).middle }
      reach = max(footprint.radius, piano.footprint(tip.to).radius)
      Sweep.of(from.outline_during(piano, move, 0.0), none, path, reach)
    }
  }
}

pub fn Sweep.standing(piano: Piano, pose: Pose) -> Sweep {
  core = Segment { from: pose.middle, to: pose.middle }
  Sweep.of(pose.outline(piano), none, core, piano.footprint(pose.stance).radius)
}

// The closest approach to a face, or none if it stays at least `limit` away. The piano mustn't
// overlap the face as a push or a pivot begins.
pub inline fn Sweep.approach(self, face: Segment, limit: F64) -> Approach? {
  // In a large plan nearly every face is far away, so this test is most of the work.
  apart = (face.from.min(face.to) - @bounds.high).max(@bounds.low - face.from.max(face.to))
  if apart.x >= limit or apart.y >= limit { none } else { @measure(face, limit) }
}

fn Sweep.measure(self, face: Segment, limit: F64) -> Approach? {
  if @core.gap(face) - @reach >= limit { return none }

  var closest = Approach { gap: limit, fraction: 0.0 }
  if @movement is some(movement) {
    for side in @sides {
      closest.follow(side.from, movement.of_piano, face)
      closest.follow(face.from, movement.of_floor, side)
      closest.follow(face.to, movement.of_floor, side)
    }
  } else {
    // A tip comes down on whatever is there, even a post that none of its sides would meet.
    if encloses(@sides, face.from) { closest.consider(0.0, 0.0) }
    for side in @sides { closest.consider(side.gap(face), 0.0) }
  }

  if closest.gap < limit { closest } else { none }
}

pub fn Sweep.clears(self, faces: [Segment], margin: F64) -> Bool {
  faces.all(face => @approach(face, margin - tolerance) is none)
}

// The face that the piano comes nearest to, or the first of several, and its approach to that.
fn Sweep.nearest(self, faces: [Segment]) -> (Segment, Approach)? {
  var closest = Approach { gap: F64.infinity(), fraction: 0.0 }, closest_face: Segment? = none
  for face in faces {
    if @approach(face, closest.gap) is some(closer) { (closest, closest_face) = (closer, face) }
  }

  (try closest_face, closest)
}

// The tightest moment of a move, with the two points that are nearest to each other then.
pub data Squeeze { gap: F64, fraction: F64, on_piano: Point, on_wall: Point }

// `outline` is the piano's at the moment of its closest approach to the face.
fn Squeeze.new(outline: [Point], face: Segment, closest: Approach) -> Squeeze {
  var pairs = List<(Point, Point)>()
  for side in sides(outline) {
    pairs.push((side.from, face.nearest(side.from)))
    for end in [face.from, face.to] { pairs.push((side.nearest(end), end)) }
  }

  (on_piano, on_wall) = pairs.min_by(((a, b)) => distance(a, b)) else panic("a piano has sides")
  Squeeze { gap: closest.gap, fraction: closest.fraction, on_piano, on_wall }
}

// This is none only if there are no walls.
pub fn tightest(piano: Piano, faces: [Segment], from: Pose, move: Move) -> Squeeze? {
  (face, closest) = try Sweep(piano, from, move).nearest(faces)
  Squeeze(from.outline_during(piano, move, closest.fraction), face, closest)
}

// The same, for a piano that stands still.
pub fn tightest_standing(piano: Piano, faces: [Segment], pose: Pose) -> Squeeze? {
  (face, closest) = try Sweep.standing(piano, pose).nearest(faces)
  Squeeze(pose.outline(piano), face, closest)
}
