import ./samples { segment }
import ./walls { wall_along_x }

test "a door leaves exactly its own width, whichever way it's written" {
  for opening in [segment(100.0, 0.0, 180.0, 0.0), segment(180.0, 5.0, 100.0, 5.0)] {
    expect cut(wall_along_x(10.0), opening).map(piece => piece.spine)
      == [segment(-5.0, 0.0, 100.0, 0.0), segment(180.0, 0.0, 305.0, 0.0)]
  }
}

test "a door may take the end of a wall, or all of it" {
  expect cut(wall_along_x(0.0), segment(220.0, 0.0, 300.0, 0.0)).map(piece => piece.spine)
    == [segment(0.0, 0.0, 220.0, 0.0)]
  expect cut(wall_along_x(0.0), segment(-10.0, 0.0, 310.0, 0.0)).is_empty()
}

test "a door beside, beyond or across a wall doesn't lie along it, or cut it" {
  (wall, opening) = each(
    (wall_along_x(0.0), segment(100.0, 10.0, 180.0, 10.0)),
    (wall_along_x(0.0), segment(300.0, 0.0, 380.0, 0.0)),
    (wall_along_x(100.0), segment(100.0, -40.0, 101.0, 40.0)),
  )
  expect not lies_along(wall, opening) and cut(wall, opening) == [wall]
}
