import random
import ./samples { segment }

test "the gap between segments that cross, touch, run alongside or share a line" {
  floor = segment(0.0, 0.0, 10.0, 0.0)
  expect floor.gap(segment(5.0, -1.0, 5.0, 1.0)) == 0.0
  expect floor.gap(segment(5.0, 0.0, 5.0, 1.0)) == 0.0
  expect floor.gap(segment(2.0, 3.0, 20.0, 3.0)) == 3.0
  expect floor.gap(segment(2.0, 0.0, 4.0, 0.0)) == 0.0
  expect floor.gap(segment(14.0, 0.0, 20.0, 0.0)) == 4.0
  expect floor.gap(segment(13.0, 4.0, 13.0, 4.0)) == 5.0
}

type Small = Int where -9 <= it <= 9

test "the gap is the least distance from any point of one segment to the other" (at: [Small; 8]) {
  first = segment(F64(at[0]), F64(at[1]), F64(at[2]), F64(at[3]))
  second = segment(F64(at[4]), F64(at[5]), F64(at[6]), F64(at[7]))
  var least = F64.infinity()
  for i in 0..=50 {
    for j in 0..=50 {
      least = min(least, distance(first.at(F64(i) / 50.0), second.at(F64(j) / 50.0)))
    }
  }

  // Samples are at most 0.51 apart.
  expect least - 0.51 <= first.gap(second) <= least + 1e-9
}

// Tenths aren't exact, so these points are only nearly in line. They reach the largest plan's edge.
test "at any scale, pieces of one line are as far apart as their ends, and a crossing is seen" (
  seed: u32,
) {
  var rng = random.new(seed)
  for _ in 0..200 {
    (east, north) = (rng.between(1, 30), rng.between(-30, 30))
    scale = Int(10).pow(rng.between(1, 5))
    var steps = List.filled_by(4, _ => rng.between(-3 * scale, 3 * scale))
    steps.sort()
    [a, b, c, d] = steps.map(step => point(F64(step * east) / 10.0, F64(step * north) / 10.0))
      else panic("there are four")
    expect Segment { from: a, to: b }.gap(Segment { from: c, to: d }).is_near(distance(b, c), 1e-7)

    aside = point(F64(-north), F64(east))
    expect Segment { from: a, to: d }.gap(Segment { from: b - aside, to: b + aside }) < 1e-7
  }
}

test "an L encloses its arms, and not its notch" {
  corners = [(0.0, 0.0), (4.0, 0.0), (4.0, 2.0), (2.0, 2.0), (2.0, 4.0), (0.0, 4.0)]
  shape = corners.map(((x, y)) => point(x, y))
  expect encloses(sides(shape), point(3.0, 1.0)) and encloses(sides(shape), point(1.0, 2.0))
  expect not encloses(sides(shape), point(3.0, 3.0))
  expect not encloses(sides(shape), point(-1.0, 2.0))
  expect signed_area(shape) == 12.0
  expect Area.around(shape).middle() == point(2.0, 2.0)
}

test "a strip keeps just the part of a segment that's in it" {
  strip = Strip.around([point(7.0, 3.0), point(-9.0, 1.0)], point(0.0, 1.0), 1.0)
  expect strip.clip(segment(0.0, -2.0, 8.0, 6.0)) == segment(2.0, 0.0, 6.0, 4.0)
  expect strip.clip(segment(8.0, 6.0, 4.0, 2.0)) == segment(6.0, 4.0, 4.0, 2.0)
  expect strip.clip(segment(-900.0, 4.0, 900.0, 4.0)) == segment(-900.0, 4.0, 900.0, 4.0)
  expect strip.clip(segment(0.0, 4.1, 5.0, 9.0)) is none
  expect strip.clip(segment(0.0, -0.1, 5.0, -0.1)) is none
}
