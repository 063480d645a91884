import ./geometry { direction }

fn outline_of(corners: [(Int, Int)]) -> List<Point> {
  corners.map(((x, y)) => point(F64(x), F64(y)))
}

test "a rectangle has a middle, four corners and four sides to pivot around" {
  upright = Piano.rectangle(150.0, 60.0)
  expect upright.on_feet.handles.size == 9
  expect upright.on_feet.handles[1] == Handle { landmark: :corner(0), at: point(-75.0, 30.0) }
  expect upright.on_feet.handles[8] == Handle { landmark: :side(3, 0), at: point(-75.0, 0.0) }
  expect Piano.rectangle(80.0, 60.0).on_feet.radius == 50.0
}

fn corners_of(footprint: Footprint) -> List<Text> {
  footprint.handles.filter_map(handle => {
    :corner(corner) = handle.landmark else return none
    "{letter(corner)} {handle.at.x},{handle.at.y}"
  })
}

test "on end, a box covers its height by its depth, and is as tall as it's long" {
  box = Piano.cuboid(150.0, 60.0, 120.0)
  expect corners_of(box.footprint(:end_bc)) == ["B -60,30", "C -60,-30", "G 60,-30", "F 60,30"]
  expect corners_of(box.footprint(:end_da)) == ["D 60,-30", "A 60,30", "E -60,30", "H -60,-30"]
  expect box.footprint(:end_da).handles.has(Handle { landmark: :side(0, 4), at: point(0.0, 30.0) })
  expect Stance.all.map(stance => box.height(stance)) == [120.0, 150.0, 150.0]
}

test "the longest distance across a tall box is on end" {
  expect Piano.cuboid(50.0, 60.0, 80.0).diameter() == 100.0
}

test "the longest distance across a piano needn't pass through its middle" {
  expect Piano.rectangle(80.0, 60.0).diameter() == 100.0
  expect Piano(outline_of([(0, 0), (80, 0), (40, 30)])).diameter() == 80.0
}

test "an inward corner isn't lettered, and nor is a curve" {
  sofa = Piano(outline_of([(0, 0), (4, 0), (4, 2), (2, 2), (2, 4), (0, 4), (0, 0)]))
  expect sofa.on_feet.outline.size == 6
  expect sofa.on_feet.handles.count(handle => handle.landmark is :corner(_)) == 5
  expect sofa.on_feet.handles.count(handle => handle.landmark is :side(_, _)) == 4

  drum = Piano(List.filled_by(24, i => direction(F64(i * 15).to_radians()) * 40.0))
  expect drum.on_feet.handles == [middle]
}

test "at most eight corners are lettered" {
  star = Piano(List.filled_by(20, i => direction(F64(i * 18).to_radians()) * F64(40 + i % 2 * 20)))
  expect star.on_feet.handles.count(handle => handle.landmark is :corner(_)) == 8
}

test "an outline that isn't a simple shape is refused" {
  expect Piano(outline_of([])) fails :too_few_corners
  expect Piano(outline_of([(0, 0), (5, 0), (5, 0), (0, 0)])) fails :too_few_corners
  expect Piano(outline_of([(0, 0), (5, 0), (9, 0)])) fails :crosses_itself
  expect Piano(outline_of([(0, 0), (5, 5), (5, 0), (0, 5)])) fails :crosses_itself
}
