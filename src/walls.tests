import ./geometry { point }

pub fn wall_along_x(thickness: F64) -> Wall {
  Wall.between(point(0.0, 0.0), point(300.0, 0.0), thickness, 1)
}

fn square(x: F64, y: F64, side: F64) -> List<Segment> {
  sides([point(x, y), point(x + side, y), point(x + side, y + side), point(x, y + side)])
}

test "the gap is measured to a wall's face, and is 0 if either is inside the other" {
  expect wall_along_x(10.0).gap(square(50.0, 25.0, 40.0)) == 20.0
  expect wall_along_x(100.0).gap(square(50.0, -20.0, 40.0)) == 0.0
  expect wall_along_x(0.0).gap(square(-100.0, -200.0, 500.0)) == 0.0
}
