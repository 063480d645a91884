import ./geometry { direction, point, sides }
import ./plan { Plan, mistake_in, parse, points_in, rest }
import ./samples { Degrees, row, segment, turned }
import ./walls { wall_along_x }

test "a door leaves exactly its own width, whichever way it's written" {
  for opening in [segment(100.0, 0.0, 180.0, 0.0), segment(180.0, 5.0, 100.0, 5.0)] {
    expect cut(wall_along_x(10.0), opening).map(piece => piece.spine)
      == [segment(-5.0, 0.0, 100.0, 0.0), segment(180.0, 0.0, 305.0, 0.0)]
  }
}

test "a door may take the end of a wall, or all of it" {
  expect cut(wall_along_x(0.0), segment(220.0, 0.0, 300.0, 0.0)).map(piece => piece.spine)
    == [segment(0.0, 0.0, 220.0, 0.0)]
  expect cut(wall_along_x(0.0), segment(-10.0, 0.0, 310.0, 0.0)).is_empty()
}

test "a door beside, beyond or across a wall doesn't lie along it, or cut it" {
  (wall, opening) = each(
    (wall_along_x(0.0), segment(100.0, 10.0, 180.0, 10.0)),
    (wall_along_x(0.0), segment(300.0, 0.0, 380.0, 0.0)),
    (wall_along_x(100.0), segment(100.0, -40.0, 101.0, 40.0)),
  )
  expect not lies_along(wall, opening) and cut(wall, opening) == [wall]
}

pub type Thickness = Int where 0 <= it <= 30
pub type Depth = Int where 4 <= it <= 90
type Offset = Int where -60 <= it <= 60

pub fn walls_of_line(plan: Plan, line: Int) -> List<Wall> {
  plan.walls.filter(wall => wall.line == line)
}

test "a door opens the wall that it's in, however often that's drawn, and nothing beside it" (
  thickness: Thickness,
  depth: Depth,
  offset: Offset,
  is_north: Bool,
  degrees: Degrees,
) {
  flush = F64(thickness + depth) / (if is_north { 2.0 } else { -2.0 })
  walls = """
    wall {turned(degrees, row(100 + offset, 180 + offset, flush))} thick {depth}  # furniture
    wall {turned(degrees, row(0, 300, 0.0))} thick {thickness}
    wall {turned(degrees, row(400, 50, 0.0))} thick {thickness}  # again, for the next room
    {rest}
    """
  plan = parse("{walls}door {turned(degrees, row(100, 180, 0.0))}")
  expect walls_of_line(plan, 1) == walls_of_line(parse(walls), 1)
  expect walls_of_line(plan, 2).size == 2 and walls_of_line(plan, 3).size == 2
}

// Ways to draw a wall along y = 0, for a door from x = 100 to 180. `ends` is how many of the door's
// ends one of its lines reaches.
table Drawing     | lines: List<Text>                       | ends: Int {
  once            | ["0,0 300,0"]                           | 2
  for_each_room   | ["0,0 300,0 300,90", "300,0 0,0 0,-90"] | 2
  from_mid_door   | ["140,0 300,0 300,90 0,90 0,0 140,0"]   | 2
  in_pieces       | ["0,0 140,0", "140,0 300,0"]            | 1
  around_a_gap    | ["0,0 105,0", "175,0 300,0"]            | 1
  out_from_a_side | ["0,0 105,0", "180,-90 180,90"]         | 1
}

// The door leaves this `wall` line as it was drawn, and does to the rest what it would without it.
fn expect_left_whole(furniture: Str, drawing: Drawing, thickness: Int, degrees: Int) {
  walls = drawing.lines
    .map(line => "wall {turned(degrees, points_in(line))} thick {thickness}\n")
    .join("")
  door = "door {turned(degrees, row(100, 180, 0.0))}\n{rest}"
  for (before, after) in [(furniture, ""), ("", furniture)] {
    plan = parse("{before}\n{walls}{after}{door}")
    bare = parse("{before.replace("wall", "#")}\n{walls}{after.replace("wall", "#")}{door}")
    alone = parse("{before}\n{walls.replace("wall", "#")}{after}{rest}")
    expect plan.walls == (bare.walls + alone.walls).sorted_by(wall => wall.line)
    expect plan.doorways == bare.doorways

    way_through = parse("wall {turned(degrees, row(101, 160, 0.0))}\n{rest}").walls[0].spine
    expect bare.faces(none, 0.5).all(face => face.gap(way_through) > 0.99)
  }
}

type Spot = Int where 60 <= it <= 220

test "what's in line with a door stays whole, if it reaches fewer of its ends than its wall does" (
  drawing: Drawing,
  thicknesses: [Thickness; 2],
  spots: [Spot; 2],
  outline_depth: Depth?,
  degrees: Degrees,
) {
  (west, east) = (F64(min(spots[0], spots[1])), F64(max(spots[0], spots[1]) + 1))
  var points: List<Point> = [point(west, 0.0), point(east, 0.0)]
  if outline_depth is some(depth) {
    points.append([point(east, F64(depth)), point(west, F64(depth)), point(west, 0.0)])
  }

  reach = F64(thicknesses[1]) / 2.0 + 1.0
  if [100.0, 180.0].count(end => west - reach <= end <= east + reach) < drawing.ends {
    furniture = "wall {turned(degrees, points)} thick {thicknesses[1]}\n"
    expect_left_whole(furniture, drawing, thicknesses[0], degrees)
  }
}

type Slant = Int where 2 <= it <= 178

test "what crosses a door's wall at a slant stays whole, however far it reaches" (
  drawing: Drawing,
  thickness: Thickness,
  slant: Slant,
  arms: [Depth; 2],
  depth: Depth,
  degrees: Degrees,
) {
  points = [arms[0], -arms[1]].map(
    arm => point(140.0, 0.0) + direction(F64(slant).to_radians()) * F64(arm)
  )
  furniture = "wall {turned(degrees, points)} thick {depth}\n"
  expect_left_whole(furniture, drawing, thickness, degrees)
}

// The lines that a door from 100,0 to 180,0 opens.
table Opening        | walls: Str                                      | lines: List<Int> {
  within_1_cm        | "0,0 300,0; 101,0 179,0"                        | [1, 2]
  over_1_cm          | "0,0 300,0; 101,0 178.9,0"                      | [1]
  measured_twice     | "0,2.5 300,-2.5 thick 10; 300,0 0,0 thick 10"   | [1, 2]
  in_three_pieces    | "0,0 120,0; 120,0 160,0; 160,0 300,0"           | [1, 3]
  leaf_among_pieces  | "0,0 140,0; 140,0 300,0; 100,0 130,0 thick 4"   | [1, 2, 3]
  askew_to_the_door  | "0,-14 280,14 thick 10; 100,-4 140,0 thick 12"  | [1]
  bent_and_in_pieces | "0,-10 140,4 thick 30; 140,4 280,-10 thick 30"  | [1, 2]
  only_a_post        | "100,-90 100,90; 180,-90 180,90; 138,0 142,0 thick 9" | []
  crate_by_its_face  | "0,-5 300,-5 thick 10; 110,-15 170,15 thick 60" | []
}

test "a door opens the lines that reach both of its ends, or else those that reach one" {
  opening = each(Opening.all)
  text = "wall {opening.walls.replace("; ", "\nwall ")}\n{rest}"
  (shut, open) = (parse(text), parse("{text}door 100,0 180,0"))
  expect [1, 2, 3].filter(line => walls_of_line(open, line) != walls_of_line(shut, line))
    == opening.lines
}

test "a low door that opens nothing is still too low" {
  text = "wall {Opening.only_a_post.walls.replace("; ", "\nwall ")}\n{rest}"
  plan = parse("{text}door 100,0 180,0 high 100")
  way_through = segment(115.0, -50.0, 115.0, 50.0)
  expect plan.faces(120.0, 0.5).any(face => face.gap(way_through) == 0.0)
}

test "a door that's too low is as far away as the wall would be without it" (
  thickness: Thickness,
  is_on_face: Bool,
  place: [Offset; 2],
  degrees: Degrees,
) {
  text = """
    wall {turned(degrees, row(-200, 200, 0.0))} thick {thickness}
    wall {turned(degrees, row(300, -300, 0.0))} thick {thickness / 2}  # again, for the next room
    ceiling 240
    piano 4 by 4 by 120
    start {place[0]},{place[1]} 0
    end 0,0 0
    """
  aside = if is_on_face { F64(thickness) / 2.0 } else { 0.0 }
  plan = parse("{text}\ndoor {turned(degrees, row(-40, 40, aside))} high 120.4")
  boundary = sides(plan.start.outline(plan.piano))
  obstacles = plan.walls.map(wall => wall.obstacle()) + plan.low_lintels(120.0, 0.5)
  least = obstacles.map(obstacle => obstacle.gap(boundary)).min() else panic("there are walls")
  expect least.is_near(parse(text).walls[0].gap(boundary), 1e-6)
  expect plan.low_lintels(120.0, 0.4).is_empty()
}

test "a low door that bridges a gap between two walls closes all of it" {
  plan = parse("wall 0,0 150,0\nwall 250,0 400,0\ndoor 140,0 260,0 high 100\n{rest}")
  way_through = segment(200.0, -50.0, 200.0, 50.0)
  expect plan.faces(120.0, 0.5).any(face => face.gap(way_through) == 0.0)
}

test "a door may be on a wall's face, unless it's on something else's too" {
  wall = "wall 0,0 300,0 thick 10\ndoor 100,5 180,5\n{rest}"
  expect parse(wall).walls.size == 2
  expect parse(wall + "wall 400,0 50,0 thick 10").walls.size == 4
  expect mistake_in(wall + "wall 120,9 160,9 thick 8  # a radiator")
    == "line 2: this door could be in the wall of line 6 or of line 1. "
      + "Put it on the centre line of the wall that it opens"
}

test "a door opens all of a thick wall that curves through it" {
  plan = parse("wall 0,-14 100,0 130,4 150,4 180,0 280,-14 thick 30\ndoor 100,0 180,0\n{rest}")
  way_through = segment(140.0, -50.0, 140.0, 50.0)
  expect plan.faces(none, 0.5).all(face => face.gap(way_through) > 35.0)
}

test "a door with a digit too many is a mistake, and doesn't take the rest of its wall" {
  expect mistake_in("wall 200,0 200,300\ndoor 200,70 200,1100\n{rest}")
    == "line 2: one end of this door isn't on any wall"
}

type Along = Int where -100 <= it <= 500

// One wall, drawn in two parts, with a gap between them that a door may bridge.
const parts = [(0, 150), (250, 400)]

// How far a place is beyond the nearer part. It's negative inside one.
fn beyond_parts(at: Int, overhang: Int) -> Int {
  parts.map(((begins, ends)) => max(begins - at, at - ends) - overhang).min() else panic("two")
}

test "a door is accepted if both of its ends are on walls, and refused if one is over 1 cm off" (
  from: Along,
  to: Along,
  overhang: Thickness,
  degrees: Degrees,
) {
  var text = "door {turned(degrees, row(from, to, 0.0))}\n{rest}"
  for (begins, ends) in parts {
    text.add("wall {turned(degrees, row(begins, ends, 0.0))} thick {2 * overhang}\n")
  }

  worst = max(beyond_parts(from, overhang), beyond_parts(to, overhang))
  if worst < 0 and from != to { expect mistake_in(text) == "none" }
  if worst > 1 { expect mistake_in(text).starts_with("line 1: ") }
}
