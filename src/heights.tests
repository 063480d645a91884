import ./piano { Piano }

type Tenths = Int where 1 <= it <= 10_000

test "the ceiling that's asked for is high enough to tip under, and 0.1 cm less isn't" (
  sizes: [Tenths; 3],
  is_whole: Bool,
) {
  // With sides of 3 to 4, the diagonal is a whole number of tenths too.
  (length, height) = if is_whole { (3 * sizes[0], 4 * sizes[0]) } else { (sizes[0], sizes[1]) }
  margin = F64(sizes[2]) / 10.0
  diagonal = Piano.cuboid(F64(length) / 10.0, 60.0, F64(height) / 10.0).tipping_height()
  ceiling = ceiling_for(diagonal else panic("it's a box"), margin)
  expect fits_under(ceiling, diagonal, margin) and not fits_under(ceiling - 0.1, diagonal, margin)
}
