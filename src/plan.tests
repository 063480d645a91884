// The lines that a plan needs besides its walls and doors.
pub const rest = "piano 150 by 60\nstart 100,50 0\nend 350,250 90\n"

pub fn mistake_in(text: Str) -> Text {
  _ = parse(text) catch mistake { return mistake.text() }
  "none"
}

pub fn points_in(text: Str) -> List<Point> {
  text.words().map(word => parse_point(word) catch _ { panic("it's a point") })
}

test "reads walls, doors, comments and poses, in any order" {
  plan = parse("""
    door 400,100 400,180 the study door  # It may come before its wall.
    wall 0,0 400,0 400,300 thick 10

    piano 0,0 150,0 150,60 0,60
    start 100.04,50 -90
    end 350,250 22.5
    """)
  expect plan.walls.size == 3 and plan.faces(none, 0.5).size == 12
  expect plan.doorways[0].name() == "the study door"
  expect plan.piano.on_feet.outline[0] == point(-75.0, -30.0)
  expect plan.start == Pose { middle: point(100.0, 50.0), heading: 2700 }
  expect plan.end.heading == 225
  expect plan.area().has(point(405.0, 305.0)) and not plan.area().has(point(406.0, 0.0))
}

test "a file from Windows reads the same" {
  expect parse("\u{feff}" + rest.replace("\n", "\r\n")).end == parse(rest).end
}

table Slip   | line: Str               | message: Str {
  keyword    | "window 0,0 1,1"        | "expected wall, door, ceiling, piano, start or end, not `window`"
  one_point  | "wall 0,0 0,0"          | "a wall needs at least two different points"
  spaced     | "wall 0, 0 9,9"         | "expected a point such as 120,45 with no space in it, not `0,`"
  letters    | "wall 0,0 9,ten"        | "`ten` isn't a number"
  huge       | "wall 0,0 9,1e9"        | "`1e9` isn't between -1000000 and 1000000"
  negative   | "wall 0,0 9,9 thick -1" | "a wall's thickness can't be negative"
  half_door  | "door 0,0"              | "expected `door X,Y X,Y`, and then any name"
  lost_door  | "door 0,0 80,0"         | "this door doesn't lie along any wall"
  flat       | "piano 150 by 0"        | "the piano's sizes must be above 0"
  flat_box   | "piano 150 by 60 by 0"  | "the piano's sizes must be above 0"
  no_ceiling | "ceiling"               | "expected `ceiling HEIGHT`"
  no_room    | "ceiling 0"             | "the ceiling's height must be above 0"
  sunk_door  | "door 0,0 80,0 high -1" | "the door's height must be above 0"
  bow_tie    | "piano 0,0 5,5 5,0 0,5" | "the piano's outline crosses or touches itself"
  no_angle   | "start 1,1"             | "expected `start X,Y ANGLE`"
}

test "each mistake is reported with its line" {
  slip = each(Slip.all)
  text = if slip is :lost_door { "\n{slip.line}\n{rest}" } else { "\n{slip.line}\n" }
  expect mistake_in(text) == "line 2: {slip.message}"
}

test "the piano, the start and the end are each given once" {
  expect mistake_in("") == "the plan has no `piano` line"
  expect mistake_in("piano 1 by 1\nstart 0,0 0") == "the plan has no `end` line"
  expect mistake_in(rest + "end 0,0 0") == "line 4: this is the second `end` line"
}

test "the ceiling is given at most once" {
  expect mistake_in("ceiling 240\nceiling 240") == "line 2: this is the second `ceiling` line"
}

table DoorEnding | words: Str                  | door_name: Str   | height: F64? {
  bare           | ""                          | ""               | none
  only_height    | "high 198"                  | ""               | 198.0
  both           | "the study door high 150.5" | "the study door" | 150.5
  high_name      | "the high door"             | "the high door"  | none
  high_twice     | "high high 2"               | "high"           | 2.0
  numbered       | "room 101"                  | "room 101"       | none
  not_last       | "high 5 club"               | "high 5 club"    | none
}

test "a door's height comes after any name, and `high` can still be part of a name" {
  ending = each(DoorEnding.all)
  door = parse("wall 0,0 400,0\ndoor 0,0 80,0 {ending.words}\n{rest}").doors()[0]
  expect door.name == ending.door_name and door.height == ending.height
}

test "a box needs a ceiling, and the height of every door" {
  box = "wall 0,0 400,0\ndoor 0,0 80,0 high 198\n" + rest.replace("by 60", "by 60 by 120")
  expect mistake_in(box) == "the piano has a height, so the plan needs a `ceiling` line"
  expect mistake_in(box + "ceiling 240") == "none"
  expect mistake_in(box + "ceiling 240\ndoor 100,0 180,0 high 198cm")
    == "line 7: the piano has a height, so this door needs one. End its line as in `high 198`"
}

test "numbers that aren't finite are refused" {
  expect mistake_in("start 0,0 {each("nan", "inf", "1e999")}").starts_with("line 1: ")
}

test "a damaged plan is read or refused, and never panics" (position: u8, new_byte: u8?) {
  var bytes = copy ("wall 0,0 400,0 400,300 thick 10\ndoor 400,100 400,180 x\n" + rest).bytes
  index = Int(position) % bytes.size
  if new_byte is some(byte) { bytes[index] = byte } else { bytes.truncate(index) }
  _ = mistake_in(bytes.utf8_lossy())
}

test "a wall isn't lost after a comment that ends with a lone carriage return" {
  expect parse("{rest}# the sofa\rwall 250,0 250,300\n").walls.size == 1
}

// Unicode's list of what forces a new line.
table Break           | text: Str {
  line_feed           | "\n"
  windows             | "\r\n"
  carriage_return     | "\r"
  vertical_tab        | "\u{b}"
  form_feed           | "\u{c}"
  next_line           | "\u{85}"
  line_separator      | "\u{2028}"
  paragraph_separator | "\u{2029}"
}

test "a plan reads the same, with the same line numbers, however its lines end" (ends: [Break; 4]) {
  lines = ["# the hall", "wall 0,0 300,0", "door 100,0 180,0 the door", "wall 0,9 9,9  # a post"]
  var text = ""
  for i, line in lines { text.add(line + ends[i].text) }

  (mixed, plain) = (parse(text + rest), parse(lines.join("\n") + "\n" + rest))
  expect mixed.walls == plain.walls and mixed.doorways == plain.doorways
}

test "a wall that's too short to have a direction is a mistake, and doesn't lose its thickness" {
  expect mistake_in("wall 0,0 1e-200,0 thick 100\n{rest}")
    == "line 1: a wall needs at least two different points"
}

type Exponent = Int where -330 <= it <= 5

test "however short a wall is, it has its whole thickness or is refused" (exponent: Exponent) {
  plan = parse("wall 0,0 1e{exponent},0 thick 100\n{rest}") catch _ {
    expect exponent < -4
    return
  }

  corners = [point(-50.0, 50.0), point(50.0, -50.0)]
  expect plan.walls.any(wall => corners.all(corner => wall.distance_to(corner) <= 1.0))
}

// The piano is 100 cm from corner to corner. The area's sides are west, south, east and north.
fn area_of(walls: Str, start: Str, end: Str) -> List<F64> {
  area = parse("{walls}\npiano 80 by 60\nstart {start} 0\nend {end} 0").area()
  [area.low.x, area.low.y, area.high.x, area.high.y].map(side => side.round_to(3))
}

table Journey    | start: Str | end: Str  | area: List<F64> {
  indoors        | "50,50"    | "300,200" | [-0.1, -0.1, 400.1, 300.1]
  on_the_sides   | "0,300"    | "400,0"   | [-0.1, -0.1, 400.1, 300.1]
  from_the_west  | "-0.1,50"  | "300,200" | [-100.1, -0.1, 400.1, 300.1]
  from_the_south | "50,-40"   | "300,200" | [-0.1, -140.0, 400.1, 300.1]
  from_a_corner  | "450,320"  | "300,200" | [-0.1, -0.1, 550.0, 420.0]
  both_south     | "50,-40"   | "300,-70" | [-0.1, -170.0, 400.1, 300.1]
  opposite_sides | "50,-40"   | "300,340" | [-0.1, -140.0, 400.1, 440.0]
}

test "the piano may go farther out only on the sides that its start or its end is beyond" {
  journey = each(Journey.all)
  (start, end) = each((journey.start, journey.end), (journey.end, journey.start))
  expect area_of("wall 0,0 400,0 400,300 0,300 0,0", start, end) == journey.area
}

test "a door counts towards the rectangle, and a plan with no walls gets no more room" {
  expect area_of("wall 0,0 400,0 400,300\ndoor 0,0 90,0", "50,50", "50,90")
    == [-0.1, -0.1, 400.1, 300.1]
  expect area_of("", "50,50", "300,200") == [49.9, 49.9, 300.1, 200.1]
}

test "rounding doesn't put a start in the mouth of a hall beyond it" {
  // These walls begin at 0.4 - 0.1, which is a hair over 0.3.
  hall = "wall 0.4,0 400,0 thick 0.2\nwall 0.4,90 400,90 thick 0.2"
  expect area_of(hall, "0.3,45", "300,45")[0] == 0.2
}
