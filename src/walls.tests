import ./geometry { point }
import ./samples { segment }

fn wall(thickness: F64) -> Wall {
  Wall.between(point(0.0, 0.0), point(300.0, 0.0), thickness, 1)
}

fn square(x: F64, y: F64, side: F64) -> List<Segment> {
  sides([point(x, y), point(x + side, y), point(x + side, y + side), point(x, y + side)])
}

test "a doorway leaves exactly its own width, whichever way it's written" {
  for opening in [segment(100.0, 0.0, 180.0, 0.0), segment(180.0, 5.0, 100.0, 5.0)] {
    pieces = wall(10.0).cut(opening) else panic("it's in the wall")
    expect pieces.map(piece => piece.spine)
      == [segment(-5.0, 0.0, 100.0, 0.0), segment(180.0, 0.0, 305.0, 0.0)]
  }
}

test "a doorway may take the end of a wall, or all of it" {
  expect wall(0.0).cut(segment(220.0, 0.0, 300.0, 0.0))?.size == 1
  expect wall(0.0).cut(segment(-10.0, 0.0, 310.0, 0.0))?.size == 0
}

test "a doorway beside, beyond or across a wall doesn't cut it" {
  expect wall(0.0).cut(segment(100.0, 10.0, 180.0, 10.0)) is none
  expect wall(0.0).cut(segment(300.0, 0.0, 380.0, 0.0)) is none
  expect wall(100.0).cut(segment(100.0, -40.0, 101.0, 40.0)) is none
}

test "the gap is measured to a wall's face, and is 0 if either is inside the other" {
  expect wall(10.0).gap(square(50.0, 25.0, 40.0)) == 20.0
  expect wall(100.0).gap(square(50.0, -20.0, 40.0)) == 0.0
  expect wall(0.0).gap(square(-100.0, -200.0, 500.0)) == 0.0
}
