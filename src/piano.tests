import ./geometry { direction }

fn outline_of(corners: [(Int, Int)]) -> List<Point> {
  corners.map(((x, y)) => point(F64(x), F64(y)))
}

test "a rectangle has a middle, four corners and four sides to pivot around" {
  upright = Piano.rectangle(150.0, 60.0)
  expect upright.handles.size == 9
  expect upright.handles[1] == Handle { landmark: :corner(0), at: point(-75.0, 30.0) }
  expect upright.handles[8] == Handle { landmark: :side(3, 0), at: point(-75.0, 0.0) }
  expect Piano.rectangle(80.0, 60.0).radius() == 50.0
}

test "the longest distance across a piano needn't pass through its middle" {
  expect Piano.rectangle(80.0, 60.0).diameter() == 100.0
  expect Piano(outline_of([(0, 0), (80, 0), (40, 30)])).diameter() == 80.0
}

test "an inward corner isn't lettered, and nor is a curve" {
  sofa = Piano(outline_of([(0, 0), (4, 0), (4, 2), (2, 2), (2, 4), (0, 4), (0, 0)]))
  expect sofa.outline.size == 6
  expect sofa.handles.count(handle => handle.landmark is :corner(_)) == 5
  expect sofa.handles.count(handle => handle.landmark is :side(_, _)) == 4

  drum = Piano(List.filled_by(24, i => direction(F64(i * 15).to_radians()) * 40.0))
  expect drum.handles == [middle]
}

test "at most eight corners are lettered" {
  star = Piano(List.filled_by(20, i => direction(F64(i * 18).to_radians()) * F64(40 + i % 2 * 20)))
  expect star.handles.count(handle => handle.landmark is :corner(_)) == 8
}

test "an outline that isn't a simple shape is refused" {
  expect Piano(outline_of([])) fails :too_few_corners
  expect Piano(outline_of([(0, 0), (5, 0), (5, 0), (0, 0)])) fails :too_few_corners
  expect Piano(outline_of([(0, 0), (5, 0), (9, 0)])) fails :crosses_itself
  expect Piano(outline_of([(0, 0), (5, 5), (5, 0), (0, 5)])) fails :crosses_itself
}
