import ./doors { DrawnDoor }
import ./geometry { direction, point }
import ./samples { Degrees, segment }

// A door that's 100 cm wide, with its middle here, and turned by so many degrees.
fn door_at(x: F64, y: F64, degrees: F64) -> Segment {
  half = direction(degrees.to_radians()) * 50.0
  Segment { from: point(x, y) - half, to: point(x, y) + half }
}

// Whether a door at this place and angle faces `door_at(0.0, 0.0, 0.0)`.
table Other          | x: F64 | y: F64 | degrees: F64 | is_facing: Bool {
  in_line            | 0.0    | 0.0    | 0.0          | false
  at_1_cm            | 0.0    | 1.0    | 0.0          | false
  just_over_1_cm     | 0.0    | 1.01   | 0.0          | true
  at_60_cm           | 0.0    | 60.0   | 0.0          | true
  just_over_60_cm    | 0.0    | 60.01  | 0.0          | false
  at_5_degrees       | 0.0    | 20.0   | 5.0          | true
  over_5_degrees     | 0.0    | 20.0   | 5.01         | false
  barely_overlapping | 99.99  | 20.0   | 0.0          | true
  end_to_end         | 100.0  | 20.0   | 0.0          | false
  down_the_hall      | 300.0  | 20.0   | 0.0          | false
  one_middle_too_far | 80.0   | 59.0   | -4.0         | false
  one_middle_in_line | 80.0   | 5.5    | 4.0          | false
  seen_from_only_one | 102.0  | 50.0   | -4.0         | true
}

type Place = Int where -900_000 <= it <= 900_000

test "whether doors face each other doesn't depend on where they are, or how they're written" (
  degrees: Degrees,
  place: [Place; 2],
  is_reversed: Bool,
) {
  (turn, shift) = (direction(F64(degrees).to_radians()), point(F64(place[0]), F64(place[1])))
  for other in Other.all {
    written = other.degrees + (if is_reversed { 180.0 } else { 0.0 })
    doors = [door_at(0.0, 0.0, 0.0), door_at(other.x, other.y, written)].map(door => Segment {
      from: door.from.rotate(turn) + shift,
      to: door.to.rotate(turn) + shift,
    })

    expect (other, face_each_other(doors[0], doors[1])) == (other, other.is_facing)
    expect (other, face_each_other(doors[1], doors[0])) == (other, other.is_facing)
  }
}

fn doors_of(openings: [Segment]) -> List<Door> {
  List.filled_by(
    openings.size,
    i => Door(DrawnDoor { opening: openings[i], name: "", line: i + 1 }, []),
  )
}

test "sides join the matching ends, have no thickness, and carry the first door's line" {
  far = each(segment(10.0, 30.0, 95.0, 30.0), segment(95.0, 30.0, 10.0, 30.0))
  doors = doors_of([segment(0.0, 0.0, 100.0, 0.0), segment(0.0, 300.0, 100.0, 300.0), far])
  expect sides_of(doors) == [
    Wall { spine: segment(0.0, 0.0, 10.0, 30.0), thickness: 0.0, line: 1 },
    Wall { spine: segment(100.0, 0.0, 95.0, 30.0), thickness: 0.0, line: 1 },
  ]
}

test "doors that meet at one end only have a side at the other" {
  doors = doors_of([segment(0.0, 0.0, 100.0, 0.0), segment(0.0, 0.0, 100.0, 6.0)])
  expect sides_of(doors).map(wall => wall.spine) == [segment(100.0, 0.0, 100.0, 6.0)]
}
