// Points, segments and polygons on the floor, in centimetres. x runs east and y runs north.
import vectors { Vec2 }

// Rounding mustn't decide a distance or an angle that's exactly at its limit, so two that differ by
// less than this count as equal. audit.stet has an allowance of its own.
pub const tolerance = 1e-6

pub type Point = Vec2<F64>

pub fn point(x: F64, y: F64) -> Point { Vec2 { x, y } }

pub fn distance(a: Point, b: Point) -> F64 { (a - b).length() }

// The unit vector at this angle, anticlockwise from east. `rotate` takes one.
pub fn direction(radians: F64) -> Point { point(radians.cos(), radians.sin()) }

pub data Segment { from: Point, to: Point }

pub fn Segment.span(self) -> Point { @to - @from }

pub fn Segment.at(self, fraction: F64) -> Point { @from + @span() * fraction }

// How far along the segment its nearest point to `target` is, from 0 to 1.
pub fn Segment.nearest_fraction(self, target: Point) -> F64 {
  along = (target - @from).dot(@span())
  at_end = @span().length_squared()
  if along <= 0.0 { 0.0 } else if along >= at_end { 1.0 } else { along / at_end }
}

pub fn Segment.nearest(self, target: Point) -> Point { @at(@nearest_fraction(target)) }

pub fn Segment.distance_squared(self, target: Point) -> F64 {
  (@nearest(target) - target).length_squared()
}

pub fn Segment.distance(self, target: Point) -> F64 { @distance_squared(target).sqrt() }

// How far along this segment it passes from one side of the line through `other` to the other side.
fn Segment.passes_line(self, other: Segment) -> F64? {
  before = other.span().cross(@from - other.from)
  after = other.span().cross(@to - other.from)

  // Rounding can put a point of the line on either side of it, so ignore slivers of about 1e-8 cm.
  // The products above grow with the length of `other`, so the allowance has to as well.
  sliver = 1e-8 * (other.span().x.abs() + other.span().y.abs())
  if min(before, after) >= -sliver or max(before, after) <= sliver { return none }
  before / (before - after)
}

// How far along this segment `other` crosses it. Segments that only touch don't cross.
pub fn Segment.crossing(self, other: Segment) -> F64? {
  fraction = try @passes_line(other)
  if other.passes_line(self) is none { none } else { fraction }
}

pub fn Segment.gap(self, other: Segment) -> F64 {
  if @crossing(other) is not none { return 0.0 }
  to_their_ends = min(@distance_squared(other.from), @distance_squared(other.to))
  to_our_ends = min(other.distance_squared(@from), other.distance_squared(@to))
  min(to_their_ends, to_our_ends).sqrt()
}

// The sides of a polygon, including the one from its last corner back to its first.
pub fn sides(polygon: [Point]) -> List<Segment> {
  List.filled_by(polygon.size, i => Segment {
    from: polygon[i],
    to: polygon[(i + 1) % polygon.size],
  })
}

// The area is positive if the corners run anticlockwise.
pub fn signed_area(polygon: [Point]) -> F64 {
  sides(polygon).sum(side => side.from.cross(side.to)) / 2.0
}

// Whether `target` is inside the polygon with these sides. On a side, it may say either.
pub fn encloses(boundary: [Segment], target: Point) -> Bool {
  to_the_east = boundary.count(side => {
    if (side.from.y > target.y) == (side.to.y > target.y) { return false }
    side.at((target.y - side.from.y) / side.span().y).x > target.x
  })

  to_the_east % 2 == 1
}

// A rectangle whose sides run along the axes.
pub data Area { low: Point, high: Point }

pub fn Area.around(points: [Point]) -> Area {
  require points.size > 0

  var area = Area { low: points[0], high: points[0] }
  for each in points {
    area = Area { low: area.low.min(each), high: area.high.max(each) }
  }

  area
}

pub fn Area.extent(self) -> Point { @high - @low }

pub fn Area.middle(self) -> Point { @low.mix(@high, 0.5) }

pub fn Area.padded(self, padding: F64) -> Area {
  Area { low: @low - point(padding, padding), high: @high + point(padding, padding) }
}

pub fn Area.has(self, target: Point) -> Bool {
  @low.x <= target.x <= @high.x and @low.y <= target.y <= @high.y
}

// An endless strip of floor. Its edges are these distances from the origin along `across`, which is
// a unit vector.
pub data Strip { across: Point, low: F64, high: F64 }

pub fn Strip.around(points: [Point], across: Point, padding: F64) -> Strip {
  levels = points.map(each => each.dot(across))
  (some(low), some(high)) = (levels.min(), levels.max()) else panic("a strip needs a point")
  Strip { across, low: low - padding, high: high + padding }
}

// The part of a segment that's in the strip, if any is.
pub fn Strip.clip(self, segment: Segment) -> Segment? {
  (first, last) = (segment.from.dot(@across), segment.to.dot(@across))
  if max(first, last) < @low or min(first, last) > @high { return none }
  if first == last { return segment }

  ends = [first, last].map(level => segment.at((level.clamp(@low, @high) - first) / (last - first)))
  Segment { from: ends[0], to: ends[1] }
}
