import ./audit
import ./doors { Depth, DrawnDoor, Thickness, walls_of_line }
import ./geometry { direction, point }
import ./moves { Push }
import ./plan { parse, rest }
import ./samples { Degrees, row, segment, turned }

// A door that's 100 cm wide, with its middle here, and turned by so many degrees.
fn door_at(x: F64, y: F64, degrees: F64) -> Segment {
  half = direction(degrees.to_radians()) * 50.0
  Segment { from: point(x, y) - half, to: point(x, y) + half }
}

// Whether a door at this place and angle faces `door_at(0.0, 0.0, 0.0)`.
table Other          | x: F64 | y: F64 | degrees: F64 | is_facing: Bool {
  in_line            | 0.0    | 0.0    | 0.0          | false
  at_1_cm            | 0.0    | 1.0    | 0.0          | false
  just_over_1_cm     | 0.0    | 1.01   | 0.0          | true
  at_60_cm           | 0.0    | 60.0   | 0.0          | true
  just_over_60_cm    | 0.0    | 60.01  | 0.0          | false
  at_5_degrees       | 0.0    | 20.0   | 5.0          | true
  over_5_degrees     | 0.0    | 20.0   | 5.01         | false
  barely_overlapping | 99.99  | 20.0   | 0.0          | true
  end_to_end         | 100.0  | 20.0   | 0.0          | false
  down_the_hall      | 300.0  | 20.0   | 0.0          | false
  one_middle_too_far | 80.0   | 59.0   | -4.0         | false
  one_middle_in_line | 80.0   | 5.5    | 4.0          | false
  seen_from_only_one | 102.0  | 50.0   | -4.0         | true
}

type Place = Int where -900_000 <= it <= 900_000

test "whether doors face each other doesn't depend on where they are, or how they're written" (
  degrees: Degrees,
  place: [Place; 2],
  is_reversed: Bool,
) {
  (turn, shift) = (direction(F64(degrees).to_radians()), point(F64(place[0]), F64(place[1])))
  for other in Other.all {
    written = other.degrees + (if is_reversed { 180.0 } else { 0.0 })
    doors = [door_at(0.0, 0.0, 0.0), door_at(other.x, other.y, written)].map(door => Segment {
      from: door.from.rotate(turn) + shift,
      to: door.to.rotate(turn) + shift,
    })

    expect (other, face_each_other(doors[0], doors[1])) == (other, other.is_facing)
    expect (other, face_each_other(doors[1], doors[0])) == (other, other.is_facing)
  }
}

fn doors_of(openings: [Segment]) -> List<Door> {
  List.filled_by(
    openings.size,
    i => Door(DrawnDoor { opening: openings[i], name: "", line: i + 1 }, []),
  )
}

test "sides join the matching ends, have no thickness, and carry the first door's line" {
  far = each(segment(10.0, 30.0, 95.0, 30.0), segment(95.0, 30.0, 10.0, 30.0))
  doors = doors_of([segment(0.0, 0.0, 100.0, 0.0), segment(0.0, 300.0, 100.0, 300.0), far])
  expect sides_of(doors) == [
    Wall { spine: segment(0.0, 0.0, 10.0, 30.0), thickness: 0.0, line: 1 },
    Wall { spine: segment(100.0, 0.0, 95.0, 30.0), thickness: 0.0, line: 1 },
  ]
}

test "doors that meet at one end only have a side at the other" {
  doors = doors_of([segment(0.0, 0.0, 100.0, 0.0), segment(0.0, 0.0, 100.0, 6.0)])
  expect sides_of(doors).map(wall => wall.spine) == [segment(100.0, 0.0, 100.0, 6.0)]
}

type WallDepth = Int where 2 <= it <= 60
type Stagger = Int where -30 <= it <= 30

// Each door is 80 cm wide, give or take, and the second may be written from either end.
test "between rooms that are drawn from the inside, a piano can pass the doors but not leave them" (
  depth: WallDepth,
  staggers: [Stagger; 2],
  is_reversed: Bool,
  degrees: Degrees,
) {
  on_floor = direction(F64(degrees).to_radians())
  (west, east) = (100 + staggers[0], 180 + staggers[1])
  (from, to) = if is_reversed { (east, west) } else { (west, east) }
  plan = parse("""
    wall {turned(degrees, row(0, 300, 0.0))}
    wall {turned(degrees, row(0, 300, F64(depth)))}
    door {turned(degrees, row(100, 180, 0.0))}
    door {turned(degrees, row(from, to, F64(depth)))}
    piano 0.5 by 0.5
    start {turned(degrees, [point(140.0, F64(depth) / 2.0)])} 0
    end 0,0 0
    """)
  for (x, y) in [(0.0, 100.0), (0.0, -100.0), (100.0, 0.0), (-100.0, 0.0)] {
    is_along_the_wall = y == 0.0
    push = Push.nearest(point(x, y).rotate(on_floor))
    expect audit.is_clear(plan, [:push(push)], 0.1) != is_along_the_wall
  }
}

type Post = Int where 0 <= it <= 6
type Aside = Int where -5 <= it <= 5

// A door between two of a row of posts, which are 40 cm apart. It may be a few millimetres aside.
data Leaf { posts: [Post; 2], aside: Aside, is_named: Bool, height: Depth }

test "doors that overlap in a wall are one doorway with no sides, and those that only meet aren't" (
  drawn: [Leaf; 3],
  thickness: Thickness,
  degrees: Degrees,
) {
  leaves = drawn.filter(leaf => leaf.posts[0] != leaf.posts[1])
  var text = "wall {turned(degrees, row(-50, 300, 0.0))} thick {thickness}\n{rest}"
  for i, leaf in leaves {
    ends = turned(degrees, row(40 * leaf.posts[0], 40 * leaf.posts[1], F64(leaf.aside) / 10.0))
    name: Text = if leaf.is_named { "door {i}" } else { "" }
    text.add("door {ends} {name} high {leaf.height}\n")
  }

  // Each leaf gets the number of the first one in its doorway.
  var first_of = List.filled_by(leaves.size, i => i)
  for bay in 0..6 {
    joined = List
      .filled_by(leaves.size, i => i)
      .filter(i => (leaves[i].posts[0] <= bay) != (leaves[i].posts[1] <= bay))
      .map(i => first_of[i])
    first = joined.min() else continue
    first_of = first_of.map(each => if joined.has(each) { first } else { each })
  }

  groups = List.filled_by(leaves.size, i => i).group_by(i => first_of[i]).values()
  plan = parse(text)
  expect plan.doorways.size == groups.size and plan.walls.all(wall => wall.line == 1)
  for at, group in groups {
    doorway = plan.doorways[at]
    named = group.first_where(i => leaves[i].is_named)
    expect doorway.name() == if named is some(i) { "door {i}" } else { "the doorway" }
    expect doorway.height() == group.map(i => F64(leaves[i].height)).min()
    expect doorway.width().round_to(6)
      == group.map(i => 40.0 * F64((leaves[i].posts[0] - leaves[i].posts[1]).abs())).min()
  }
}

// Doors that don't face each other, as they're too far apart, askew, or in different walls.
table Pair      | lines: Str | doorways: Int {
  on_both_faces | "wall 0,0 300,0 thick 80; door 100,40 180,40; door 100,-40 180,-40" | 1
  one_askew     | "wall 0,0 300,0 thick 30; door 100,0 180,0; door 100,-9 180,9" | 1
  across_a_room | "wall 0,0 300,0 300,61 0,61; door 100,0 180,0; door 100,61 180,61" | 2
  at_a_junction | "wall 0,0 300,0; wall 140,0 140,300; door 100,0 180,0; door 140,0 140,80" | 2
}

test "doors are in the same wall if they open it, wherever in its thickness they're drawn" {
  pair = each(Pair.all)
  plan = parse("{rest}{pair.lines.replace("; ", "\n")}")
  expect plan.doorways.size == pair.doorways
  expect plan.doors().all(door => walls_of_line(plan, door.line).is_empty())
}
