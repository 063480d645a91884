// The piano's outline, and the named points on it that helpers can pivot it around.
import ./geometry { Area, Point, Segment, point, sides, signed_area }

// Corners are lettered from A, so a corner's number has to be below this.
const max_lettered_corners = 8

// A gentler bend than this is part of a curve, and nobody could find it as a corner.
const least_corner_degrees = 40.0

pub type Corner = Int where 0 <= it < max_lettered_corners

pub fn letter(corner: Corner) -> Char { Char(u8(65 + corner)) }

pub type Landmark = middle | corner(Corner) | side(Corner, Corner)

// `at` is measured from the piano's middle, with the piano at an angle of 0.
pub data Handle { landmark: Landmark, at: Point }

pub const middle = Handle { landmark: :middle, at: point(0.0, 0.0) }

// What the piano covers on the floor.
pub type Footprint {
  // The origin is the piano's middle, which is the middle of the rectangle around its outline.
  pub readonly outline: List<Point>,
  pub readonly sides: List<Segment>,
  pub readonly handles: List<Handle>,
  pub readonly bounds: Area,  // The rectangle around the outline.
  pub readonly radius: F64,   // From its middle to its farthest corner.
}

// What the piano stands on.
pub table Stance | text: Str {
  feet           | "its feet"
  end_bc         | "end BC"
  end_da         | "end DA"
}

// A piano that's a plain box. Only a box has a height, or can stand on end.
pub type Cuboid {
  pub readonly length: F64,
  pub readonly height: F64,
  on_bc: Footprint,
  on_da: Footprint,
}

pub type Piano { pub readonly on_feet: Footprint, pub readonly box: Cuboid? = none }

pub table OutlineProblem | message: Str {
  too_few_corners        | "the piano's outline needs at least three different corners"
  crosses_itself         | "the piano's outline crosses or touches itself"
}

// The corners may run in either direction, and the first may be repeated at the end.
pub fn Piano.new(corners: [Point]) -> Piano { Piano { on_feet: Footprint(corners, "ABCDEFGH") } }

// The corners that are lettered take these letters, in order.
fn Footprint.new(corners: [Point], letters: Str) -> Footprint {
  var distinct_corners = copy corners
  distinct_corners.dedup()
  if distinct_corners.size > 1 and distinct_corners.first() == distinct_corners.last() {
    _ = distinct_corners.pop()
  }

  if distinct_corners.size < 3 { fail OutlineProblem.too_few_corners }
  if touches_itself(sides(distinct_corners)) { fail OutlineProblem.crosses_itself }

  center = Area.around(distinct_corners).middle()
  outline = distinct_corners.map(corner => corner - center)
  Footprint {
    outline,
    sides: sides(outline),
    handles: handles_of(outline, letters),
    bounds: Area.around(outline),
    radius: farthest_from(middle.at, outline),
  }
}

// At an angle of 0 its length runs east, and corner A is at the north-west.
pub fn Piano.rectangle(length: F64, depth: F64) -> Piano {
  Piano([point(0.0, depth), point(length, depth), point(length, 0.0), point(0.0, 0.0)])
}

// Its top corners are E above A, F above B, G above C and H above D. On end, its old top faces away
// from where it stood.
pub fn Piano.cuboid(length: F64, depth: F64, height: F64) -> Piano {
  end = [point(0.0, depth), point(0.0, 0.0), point(height, 0.0), point(height, depth)]
  on_bc = Footprint(end, "BCGF")
  on_da = Footprint(end.map(corner => -corner), "DAEH")
  Piano { ..Piano.rectangle(length, depth), box: Cuboid { length, height, on_bc, on_da } }
}

pub fn Piano.footprint(self, stance: Stance) -> read Footprint {
  if stance is :feet { return @on_feet }
  box = @box else panic("only a box stands on end")
  if stance is :end_bc { box.on_bc } else { box.on_da }
}

pub fn Piano.height(self, stance: Stance) -> F64? {
  box = try @box
  if stance is :feet { box.height } else { box.length }
}

// How tall a box is at the top of a tip, when it's balanced on one edge.
pub fn Piano.tipping_height(self) -> F64? {
  box = try @box
  (box.length * box.length + box.height * box.height).sqrt()
}

// The longest distance across the piano, however it stands.
pub fn Piano.diameter(self) -> F64 {
  box = @box else return @on_feet.diameter()
  max(@on_feet.diameter(), box.on_bc.diameter())
}

fn farthest_from(place: Point, corners: [Point]) -> F64 {
  var farthest = 0.0
  for corner in corners { farthest = max(farthest, (corner - place).length_squared()) }
  farthest.sqrt()
}

// The distance from a point on the piano to its farthest corner.
pub fn Footprint.reach(self, from: Point) -> F64 { farthest_from(from, @outline) }

// The shorter side of the rectangle around the outline, at an angle of 0.
pub fn Footprint.breadth(self) -> F64 {
  extent = @bounds.extent()
  min(extent.x, extent.y)
}

fn Footprint.diameter(self) -> F64 {
  @outline.map(corner => @reach(corner)).max() else panic("a piano has corners")
}

fn touches_itself(boundary: [Segment]) -> Bool {
  touching = 1e-7
  for i, side in boundary {
    next = boundary[(i + 1) % boundary.size]
    doubles_back = min(side.distance(next.to), next.distance(side.from)) < touching
    if doubles_back { return true }
    for j in i + 2..boundary.size {
      are_neighbours = i == 0 and j == boundary.size - 1
      if not are_neighbours and side.gap(boundary[j]) < touching { return true }
    }
  }

  false
}

// The positions in the outline of its sharpest outward corners, in order.
fn lettered_corners(outline: [Point]) -> List<Int> {
  outward = signed_area(outline).sign()
  boundary = sides(outline)
  var bends = List<(Int, F64)>()
  for i, side in boundary {
    before = boundary[(i + boundary.size - 1) % boundary.size].span()
    bend = outward * before.cross(side.span()).atan2(before.dot(side.span())).to_degrees()
    if bend >= least_corner_degrees { bends.push((i, bend)) }
  }

  bends.sort_by(((_, bend)) => -bend.round())
  bends.first_items(max_lettered_corners).map(((i, _)) => i).sorted()
}

// The piano's middle, its lettered corners, and the middle of each straight side between two.
fn handles_of(outline: [Point], letters: Str) -> List<Handle> {
  corners = lettered_corners(outline)
  names: List<Corner> = letters.bytes.map(each => Int(each - 'A'))
  var handles: List<Handle> = [middle]
  for corner, i in corners {
    handles.push(Handle { landmark: :corner(names[corner]), at: outline[i] })
  }

  for corner, i in corners {
    next = (corner + 1) % corners.size
    if corners[next] == (i + 1) % outline.size {
      halfway = outline[i].mix(outline[corners[next]], 0.5)
      handles.push(Handle { landmark: :side(names[corner], names[next]), at: halfway })
    }
  }

  handles
}
