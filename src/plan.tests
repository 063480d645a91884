import ./audit
import ./geometry { direction, sides }
import ./moves { Push }
import ./samples { Degrees, row, segment, turned }

const rest = "piano 150 by 60\nstart 100,50 0\nend 350,250 90\n"

fn mistake_in(text: Str) -> Text {
  _ = parse(text) catch mistake { return mistake.text() }
  "none"
}

test "reads walls, doors, comments and poses, in any order" {
  plan = parse("""
    door 400,100 400,180 the study door  # It may come before its wall.
    wall 0,0 400,0 400,300 thick 10

    piano 0,0 150,0 150,60 0,60
    start 100.04,50 -90
    end 350,250 22.5
    """)
  expect plan.walls.size == 3 and plan.faces(none, 0.5).size == 12
  expect plan.doorways[0].name() == "the study door"
  expect plan.piano.on_feet.outline[0] == point(-75.0, -30.0)
  expect plan.start == Pose { middle: point(100.0, 50.0), heading: 2700 }
  expect plan.end.heading == 225
  expect plan.area().has(point(405.0, 305.0)) and not plan.area().has(point(406.0, 0.0))
}

test "a file from Windows reads the same" {
  expect parse("\u{feff}" + rest.replace("\n", "\r\n")).end == parse(rest).end
}

table Slip   | line: Str               | message: Str {
  keyword    | "window 0,0 1,1"        | "expected wall, door, ceiling, piano, start or end, not `window`"
  one_point  | "wall 0,0 0,0"          | "a wall needs at least two different points"
  spaced     | "wall 0, 0 9,9"         | "expected a point such as 120,45 with no space in it, not `0,`"
  letters    | "wall 0,0 9,ten"        | "`ten` isn't a number"
  huge       | "wall 0,0 9,1e9"        | "`1e9` isn't between -1000000 and 1000000"
  negative   | "wall 0,0 9,9 thick -1" | "a wall's thickness can't be negative"
  half_door  | "door 0,0"              | "expected `door X,Y X,Y`, and then any name"
  lost_door  | "door 0,0 80,0"         | "this door doesn't lie along any wall"
  flat       | "piano 150 by 0"        | "the piano's sizes must be above 0"
  flat_box   | "piano 150 by 60 by 0"  | "the piano's sizes must be above 0"
  no_ceiling | "ceiling"               | "expected `ceiling HEIGHT`"
  no_room    | "ceiling 0"             | "the ceiling's height must be above 0"
  sunk_door  | "door 0,0 80,0 high -1" | "the door's height must be above 0"
  bow_tie    | "piano 0,0 5,5 5,0 0,5" | "the piano's outline crosses or touches itself"
  no_angle   | "start 1,1"             | "expected `start X,Y ANGLE`"
}

test "each mistake is reported with its line" {
  slip = each(Slip.all)
  text = if slip is :lost_door { "\n{slip.line}\n{rest}" } else { "\n{slip.line}\n" }
  expect mistake_in(text) == "line 2: {slip.message}"
}

test "the piano, the start and the end are each given once" {
  expect mistake_in("") == "the plan has no `piano` line"
  expect mistake_in("piano 1 by 1\nstart 0,0 0") == "the plan has no `end` line"
  expect mistake_in(rest + "end 0,0 0") == "line 4: this is the second `end` line"
}

test "the ceiling is given at most once" {
  expect mistake_in("ceiling 240\nceiling 240") == "line 2: this is the second `ceiling` line"
}

table DoorEnding | words: Str                  | door_name: Str   | height: F64? {
  bare           | ""                          | ""               | none
  only_height    | "high 198"                  | ""               | 198.0
  both           | "the study door high 150.5" | "the study door" | 150.5
  high_name      | "the high door"             | "the high door"  | none
  high_twice     | "high high 2"               | "high"           | 2.0
  numbered       | "room 101"                  | "room 101"       | none
  not_last       | "high 5 club"               | "high 5 club"    | none
}

test "a door's height comes after any name, and `high` can still be part of a name" {
  ending = each(DoorEnding.all)
  door = parse("wall 0,0 400,0\ndoor 0,0 80,0 {ending.words}\n{rest}").doors()[0]
  expect door.name == ending.door_name and door.height == ending.height
}

test "a box needs a ceiling, and the height of every door" {
  box = "wall 0,0 400,0\ndoor 0,0 80,0 high 198\n" + rest.replace("by 60", "by 60 by 120")
  expect mistake_in(box) == "the piano has a height, so the plan needs a `ceiling` line"
  expect mistake_in(box + "ceiling 240") == "none"
  expect mistake_in(box + "ceiling 240\ndoor 100,0 180,0 high 198cm")
    == "line 7: the piano has a height, so this door needs one. End its line as in `high 198`"
}

test "numbers that aren't finite are refused" {
  expect mistake_in("start 0,0 {each("nan", "inf", "1e999")}").starts_with("line 1: ")
}

test "a damaged plan is read or refused, and never panics" (position: u8, new_byte: u8?) {
  var bytes = copy ("wall 0,0 400,0 400,300 thick 10\ndoor 400,100 400,180 x\n" + rest).bytes
  index = Int(position) % bytes.size
  if new_byte is some(byte) { bytes[index] = byte } else { bytes.truncate(index) }
  _ = mistake_in(bytes.utf8_lossy())
}

type Thickness = Int where 0 <= it <= 30
type Depth = Int where 4 <= it <= 90
type Offset = Int where -60 <= it <= 60

fn walls_of_line(plan: Plan, line: Int) -> List<Wall> {
  plan.walls.filter(wall => wall.line == line)
}

test "a door opens the wall that it's in, however often that's drawn, and nothing beside it" (
  thickness: Thickness,
  depth: Depth,
  offset: Offset,
  is_north: Bool,
  degrees: Degrees,
) {
  flush = F64(thickness + depth) / (if is_north { 2.0 } else { -2.0 })
  walls = """
    wall {turned(degrees, row(100 + offset, 180 + offset, flush))} thick {depth}  # furniture
    wall {turned(degrees, row(0, 300, 0.0))} thick {thickness}
    wall {turned(degrees, row(400, 50, 0.0))} thick {thickness}  # again, for the next room
    {rest}
    """
  plan = parse("{walls}door {turned(degrees, row(100, 180, 0.0))}")
  expect walls_of_line(plan, 1) == walls_of_line(parse(walls), 1)
  expect walls_of_line(plan, 2).size == 2 and walls_of_line(plan, 3).size == 2
}

// Ways to draw a wall along y = 0, for a door from x = 100 to 180. `ends` is how many of the door's
// ends one of its lines reaches.
table Drawing     | lines: List<Text>                       | ends: Int {
  once            | ["0,0 300,0"]                           | 2
  for_each_room   | ["0,0 300,0 300,90", "300,0 0,0 0,-90"] | 2
  from_mid_door   | ["140,0 300,0 300,90 0,90 0,0 140,0"]   | 2
  in_pieces       | ["0,0 140,0", "140,0 300,0"]            | 1
  around_a_gap    | ["0,0 105,0", "175,0 300,0"]            | 1
  out_from_a_side | ["0,0 105,0", "180,-90 180,90"]         | 1
}

// The door leaves this `wall` line as it was drawn, and does to the rest what it would without it.
fn expect_left_whole(furniture: Str, drawing: Drawing, thickness: Int, degrees: Int) {
  walls = drawing.lines
    .map(line => line.words().map(word => parse_point(word) catch _ { panic("it's a point") }))
    .map(points => "wall {turned(degrees, points)} thick {thickness}\n")
    .join("")
  door = "door {turned(degrees, row(100, 180, 0.0))}\n{rest}"
  for (before, after) in [(furniture, ""), ("", furniture)] {
    plan = parse("{before}\n{walls}{after}{door}")
    bare = parse("{before.replace("wall", "#")}\n{walls}{after.replace("wall", "#")}{door}")
    alone = parse("{before}\n{walls.replace("wall", "#")}{after}{rest}")
    expect plan.walls == (bare.walls + alone.walls).sorted_by(wall => wall.line)
    expect plan.doorways == bare.doorways

    way_through = parse("wall {turned(degrees, row(101, 160, 0.0))}\n{rest}").walls[0].spine
    expect bare.faces(none, 0.5).all(face => face.gap(way_through) > 0.99)
  }
}

type Spot = Int where 60 <= it <= 220

test "what's in line with a door stays whole, if it reaches fewer of its ends than its wall does" (
  drawing: Drawing,
  thicknesses: [Thickness; 2],
  spots: [Spot; 2],
  outline_depth: Depth?,
  degrees: Degrees,
) {
  (west, east) = (F64(min(spots[0], spots[1])), F64(max(spots[0], spots[1]) + 1))
  var points: List<Point> = [point(west, 0.0), point(east, 0.0)]
  if outline_depth is some(depth) {
    points.append([point(east, F64(depth)), point(west, F64(depth)), point(west, 0.0)])
  }

  reach = F64(thicknesses[1]) / 2.0 + 1.0
  if [100.0, 180.0].count(end => west - reach <= end <= east + reach) < drawing.ends {
    furniture = "wall {turned(degrees, points)} thick {thicknesses[1]}\n"
    expect_left_whole(furniture, drawing, thicknesses[0], degrees)
  }
}

type Slant = Int where 2 <= it <= 178

test "what crosses a door's wall at a slant stays whole, however far it reaches" (
  drawing: Drawing,
  thickness: Thickness,
  slant: Slant,
  arms: [Depth; 2],
  depth: Depth,
  degrees: Degrees,
) {
  points = [arms[0], -arms[1]].map(
    arm => point(140.0, 0.0) + direction(F64(slant).to_radians()) * F64(arm)
  )
  furniture = "wall {turned(degrees, points)} thick {depth}\n"
  expect_left_whole(furniture, drawing, thickness, degrees)
}

// The lines that a door from 100,0 to 180,0 opens.
table Opening        | walls: Str                                      | lines: List<Int> {
  within_1_cm        | "0,0 300,0; 101,0 179,0"                        | [1, 2]
  over_1_cm          | "0,0 300,0; 101,0 178.9,0"                      | [1]
  measured_twice     | "0,2.5 300,-2.5 thick 10; 300,0 0,0 thick 10"   | [1, 2]
  in_three_pieces    | "0,0 120,0; 120,0 160,0; 160,0 300,0"           | [1, 3]
  leaf_among_pieces  | "0,0 140,0; 140,0 300,0; 100,0 130,0 thick 4"   | [1, 2, 3]
  askew_to_the_door  | "0,-14 280,14 thick 10; 100,-4 140,0 thick 12"  | [1]
  bent_and_in_pieces | "0,-10 140,4 thick 30; 140,4 280,-10 thick 30"  | [1, 2]
  only_a_post        | "100,-90 100,90; 180,-90 180,90; 138,0 142,0 thick 9" | []
  crate_by_its_face  | "0,-5 300,-5 thick 10; 110,-15 170,15 thick 60" | []
}

test "a door opens the lines that reach both of its ends, or else those that reach one" {
  opening = each(Opening.all)
  text = "wall {opening.walls.replace("; ", "\nwall ")}\n{rest}"
  (shut, open) = (parse(text), parse("{text}door 100,0 180,0"))
  expect [1, 2, 3].filter(line => walls_of_line(open, line) != walls_of_line(shut, line))
    == opening.lines
}

test "a low door that opens nothing is still too low" {
  text = "wall {Opening.only_a_post.walls.replace("; ", "\nwall ")}\n{rest}"
  plan = parse("{text}door 100,0 180,0 high 100")
  way_through = segment(115.0, -50.0, 115.0, 50.0)
  expect plan.faces(120.0, 0.5).any(face => face.gap(way_through) == 0.0)
}

test "a door that's too low is as far away as the wall would be without it" (
  thickness: Thickness,
  is_on_face: Bool,
  place: [Offset; 2],
  degrees: Degrees,
) {
  text = """
    wall {turned(degrees, row(-200, 200, 0.0))} thick {thickness}
    wall {turned(degrees, row(300, -300, 0.0))} thick {thickness / 2}  # again, for the next room
    ceiling 240
    piano 4 by 4 by 120
    start {place[0]},{place[1]} 0
    end 0,0 0
    """
  aside = if is_on_face { F64(thickness) / 2.0 } else { 0.0 }
  plan = parse("{text}\ndoor {turned(degrees, row(-40, 40, aside))} high 120.4")
  boundary = sides(plan.start.outline(plan.piano))
  obstacles = plan.walls.map(wall => wall.obstacle()) + plan.low_lintels(120.0, 0.5)
  least = obstacles.map(obstacle => obstacle.gap(boundary)).min() else panic("there are walls")
  expect least.is_near(parse(text).walls[0].gap(boundary), 1e-6)
  expect plan.low_lintels(120.0, 0.4).is_empty()
}

test "a low door that bridges a gap between two walls closes all of it" {
  plan = parse("wall 0,0 150,0\nwall 250,0 400,0\ndoor 140,0 260,0 high 100\n{rest}")
  way_through = segment(200.0, -50.0, 200.0, 50.0)
  expect plan.faces(120.0, 0.5).any(face => face.gap(way_through) == 0.0)
}

test "a door may be on a wall's face, unless it's on something else's too" {
  wall = "wall 0,0 300,0 thick 10\ndoor 100,5 180,5\n{rest}"
  expect parse(wall).walls.size == 2
  expect parse(wall + "wall 400,0 50,0 thick 10").walls.size == 4
  expect mistake_in(wall + "wall 120,9 160,9 thick 8  # a radiator")
    == "line 2: this door could be in the wall of line 6 or of line 1. "
      + "Put it on the centre line of the wall that it opens"
}

test "a door opens all of a thick wall that curves through it" {
  plan = parse("wall 0,-14 100,0 130,4 150,4 180,0 280,-14 thick 30\ndoor 100,0 180,0\n{rest}")
  way_through = segment(140.0, -50.0, 140.0, 50.0)
  expect plan.faces(none, 0.5).all(face => face.gap(way_through) > 35.0)
}

test "a door with a digit too many is a mistake, and doesn't take the rest of its wall" {
  expect mistake_in("wall 200,0 200,300\ndoor 200,70 200,1100\n{rest}")
    == "line 2: one end of this door isn't on any wall"
}

type Along = Int where -100 <= it <= 500

// One wall, drawn in two parts, with a gap between them that a door may bridge.
const parts = [(0, 150), (250, 400)]

// How far a place is beyond the nearer part. It's negative inside one.
fn beyond_parts(at: Int, overhang: Int) -> Int {
  parts.map(((begins, ends)) => max(begins - at, at - ends) - overhang).min() else panic("two")
}

test "a door is accepted if both of its ends are on walls, and refused if one is over 1 cm off" (
  from: Along,
  to: Along,
  overhang: Thickness,
  degrees: Degrees,
) {
  var text = "door {turned(degrees, row(from, to, 0.0))}\n{rest}"
  for (begins, ends) in parts {
    text.add("wall {turned(degrees, row(begins, ends, 0.0))} thick {2 * overhang}\n")
  }

  worst = max(beyond_parts(from, overhang), beyond_parts(to, overhang))
  if worst < 0 and from != to { expect mistake_in(text) == "none" }
  if worst > 1 { expect mistake_in(text).starts_with("line 1: ") }
}

test "a wall isn't lost after a comment that ends with a lone carriage return" {
  expect parse("{rest}# the sofa\rwall 250,0 250,300\n").walls.size == 1
}

// Unicode's list of what forces a new line.
table Break           | text: Str {
  line_feed           | "\n"
  windows             | "\r\n"
  carriage_return     | "\r"
  vertical_tab        | "\u{b}"
  form_feed           | "\u{c}"
  next_line           | "\u{85}"
  line_separator      | "\u{2028}"
  paragraph_separator | "\u{2029}"
}

test "a plan reads the same, with the same line numbers, however its lines end" (ends: [Break; 4]) {
  lines = ["# the hall", "wall 0,0 300,0", "door 100,0 180,0 the door", "wall 0,9 9,9  # a post"]
  var text = ""
  for i, line in lines { text.add(line + ends[i].text) }

  (mixed, plain) = (parse(text + rest), parse(lines.join("\n") + "\n" + rest))
  expect mixed.walls == plain.walls and mixed.doorways == plain.doorways
}

test "a wall that's too short to have a direction is a mistake, and doesn't lose its thickness" {
  expect mistake_in("wall 0,0 1e-200,0 thick 100\n{rest}")
    == "line 1: a wall needs at least two different points"
}

type Exponent = Int where -330 <= it <= 5

test "however short a wall is, it has its whole thickness or is refused" (exponent: Exponent) {
  plan = parse("wall 0,0 1e{exponent},0 thick 100\n{rest}") catch _ {
    expect exponent < -4
    return
  }

  corners = [point(-50.0, 50.0), point(50.0, -50.0)]
  expect plan.walls.any(wall => corners.all(corner => wall.distance_to(corner) <= 1.0))
}

type WallDepth = Int where 2 <= it <= 60
type Stagger = Int where -30 <= it <= 30

// Each door is 80 cm wide, give or take, and the second may be written from either end.
test "between rooms that are drawn from the inside, a piano can pass the doors but not leave them" (
  depth: WallDepth,
  staggers: [Stagger; 2],
  is_reversed: Bool,
  degrees: Degrees,
) {
  on_floor = direction(F64(degrees).to_radians())
  (west, east) = (100 + staggers[0], 180 + staggers[1])
  (from, to) = if is_reversed { (east, west) } else { (west, east) }
  plan = parse("""
    wall {turned(degrees, row(0, 300, 0.0))}
    wall {turned(degrees, row(0, 300, F64(depth)))}
    door {turned(degrees, row(100, 180, 0.0))}
    door {turned(degrees, row(from, to, F64(depth)))}
    piano 0.5 by 0.5
    start {turned(degrees, [point(140.0, F64(depth) / 2.0)])} 0
    end 0,0 0
    """)
  for (x, y) in [(0.0, 100.0), (0.0, -100.0), (100.0, 0.0), (-100.0, 0.0)] {
    is_along_the_wall = y == 0.0
    push = Push.nearest(point(x, y).rotate(on_floor))
    expect audit.is_clear(plan, [:push(push)], 0.1) != is_along_the_wall
  }
}

type Post = Int where 0 <= it <= 6
type Aside = Int where -5 <= it <= 5

// A door between two of a row of posts, which are 40 cm apart. It may be a few millimetres aside.
data Leaf { posts: [Post; 2], aside: Aside, is_named: Bool, height: Depth }

test "doors that overlap in a wall are one doorway with no sides, and those that only meet aren't" (
  drawn: [Leaf; 3],
  thickness: Thickness,
  degrees: Degrees,
) {
  leaves = drawn.filter(leaf => leaf.posts[0] != leaf.posts[1])
  var text = "wall {turned(degrees, row(-50, 300, 0.0))} thick {thickness}\n{rest}"
  for i, leaf in leaves {
    ends = turned(degrees, row(40 * leaf.posts[0], 40 * leaf.posts[1], F64(leaf.aside) / 10.0))
    name: Text = if leaf.is_named { "door {i}" } else { "" }
    text.add("door {ends} {name} high {leaf.height}\n")
  }

  // Each leaf gets the number of the first one in its doorway.
  var first_of = List.filled_by(leaves.size, i => i)
  for bay in 0..6 {
    joined = List
      .filled_by(leaves.size, i => i)
      .filter(i => (leaves[i].posts[0] <= bay) != (leaves[i].posts[1] <= bay))
      .map(i => first_of[i])
    first = joined.min() else continue
    first_of = first_of.map(each => if joined.has(each) { first } else { each })
  }

  groups = List.filled_by(leaves.size, i => i).group_by(i => first_of[i]).values()
  plan = parse(text)
  expect plan.doorways.size == groups.size and plan.walls.all(wall => wall.line == 1)
  for at, group in groups {
    doorway = plan.doorways[at]
    named = group.first_where(i => leaves[i].is_named)
    expect doorway.name() == if named is some(i) { "door {i}" } else { "the doorway" }
    expect doorway.height() == group.map(i => F64(leaves[i].height)).min()
    expect doorway.width().round_to(6)
      == group.map(i => 40.0 * F64((leaves[i].posts[0] - leaves[i].posts[1]).abs())).min()
  }
}

// Doors that don't face each other, as they're too far apart, askew, or in different walls.
table Pair      | lines: Str | doorways: Int {
  on_both_faces | "wall 0,0 300,0 thick 80; door 100,40 180,40; door 100,-40 180,-40" | 1
  one_askew     | "wall 0,0 300,0 thick 30; door 100,0 180,0; door 100,-9 180,9" | 1
  across_a_room | "wall 0,0 300,0 300,61 0,61; door 100,0 180,0; door 100,61 180,61" | 2
  at_a_junction | "wall 0,0 300,0; wall 140,0 140,300; door 100,0 180,0; door 140,0 140,80" | 2
}

test "doors are in the same wall if they open it, wherever in its thickness they're drawn" {
  pair = each(Pair.all)
  plan = parse("{rest}{pair.lines.replace("; ", "\n")}")
  expect plan.doorways.size == pair.doorways
  expect plan.doors().all(door => walls_of_line(plan, door.line).is_empty())
}

// The piano is 100 cm from corner to corner. The area's sides are west, south, east and north.
fn area_of(walls: Str, start: Str, end: Str) -> List<F64> {
  area = parse("{walls}\npiano 80 by 60\nstart {start} 0\nend {end} 0").area()
  [area.low.x, area.low.y, area.high.x, area.high.y].map(side => side.round_to(3))
}

table Journey    | start: Str | end: Str  | area: List<F64> {
  indoors        | "50,50"    | "300,200" | [-0.1, -0.1, 400.1, 300.1]
  on_the_sides   | "0,300"    | "400,0"   | [-0.1, -0.1, 400.1, 300.1]
  from_the_west  | "-0.1,50"  | "300,200" | [-100.1, -0.1, 400.1, 300.1]
  from_the_south | "50,-40"   | "300,200" | [-0.1, -140.0, 400.1, 300.1]
  from_a_corner  | "450,320"  | "300,200" | [-0.1, -0.1, 550.0, 420.0]
  both_south     | "50,-40"   | "300,-70" | [-0.1, -170.0, 400.1, 300.1]
  opposite_sides | "50,-40"   | "300,340" | [-0.1, -140.0, 400.1, 440.0]
}

test "the piano may go farther out only on the sides that its start or its end is beyond" {
  journey = each(Journey.all)
  (start, end) = each((journey.start, journey.end), (journey.end, journey.start))
  expect area_of("wall 0,0 400,0 400,300 0,300 0,0", start, end) == journey.area
}

test "a door counts towards the rectangle, and a plan with no walls gets no more room" {
  expect area_of("wall 0,0 400,0 400,300\ndoor 0,0 90,0", "50,50", "50,90")
    == [-0.1, -0.1, 400.1, 300.1]
  expect area_of("", "50,50", "300,200") == [49.9, 49.9, 300.1, 200.1]
}

test "rounding doesn't put a start in the mouth of a hall beyond it" {
  // These walls begin at 0.4 - 0.1, which is a hair over 0.3.
  hall = "wall 0.4,0 400,0 thick 0.2\nwall 0.4,90 400,90 thick 0.2"
  expect area_of(hall, "0.3,45", "300,45")[0] == 0.2
}
