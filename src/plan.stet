// A floor plan, and how it's read from text. README.md describes the format.
import printf
import ./doors { Door, DrawnDoor, fit_doors }
import ./doorways { Doorway, doorways_of, sides_of }
import ./geometry { Area, Point, Segment, distance, point, tolerance }
import ./heights { fits_under }
import ./mistakes { Mistake }
import ./moves { Pose, from_tenths, heading_of, to_tenths }
import ./piano { OutlineProblem, Piano }
import ./walls { Obstacle, Wall, shortest_wall }

// Ten kilometres. Up to here, rounding is far smaller than the tolerance that gaps are judged with.
const largest_number = 1_000_000.0

pub data Ceiling { height: F64, line: Int }

// If the piano is a box, there's a ceiling, and every door has a height.
pub data Plan {
  walls: List<Wall>,  // The doors are cut out of these, and the doorways' sides added.
  doorways: List<Doorway>,
  ceiling: Ceiling?,
  piano: Piano,
  start: Pose,
  end: Pose,
}

// Whether the piano is a box, and the ceiling is high enough to tip it under.
pub fn Plan.can_tip(self, margin: F64) -> Bool {
  @piano.box is not none and fits_under(@ceiling?.height, @piano.tipping_height(), margin)
}

// The doorways that are too low for a piano this tall. They count as walls.
pub fn Plan.low_lintels(self, height: F64?, margin: F64) -> List<Obstacle> {
  @doorways
    .filter(doorway => not fits_under(doorway.height(), height, margin))
    .flat_map(doorway => doorway.lintels())
}

// All that a piano this tall could bump into.
pub fn Plan.faces(self, height: F64?, margin: F64) -> List<Segment> {
  // No wall is left out, and nor is a doorway that's too low.
  claim every wall in @walls {
    every face in wall.faces() {
      any listed in result { identical(listed, face) }
    }
  }

  claim every lintel in @low_lintels(height, margin) {
    every face in lintel.faces {
      any listed in result { identical(listed, face) }
    }
  }

  @walls.flat_map(wall => wall.faces())
    + @low_lintels(height, margin).flat_map(lintel => lintel.faces)
}

pub fn Plan.doors(self) -> List<Door> { @doorways.flat_map(doorway => doorway.doors) }

// The corners of the walls, and the ends of the doors.
fn Plan.drawn_points(self) -> List<Point> {
  @walls.flat_map(wall => wall.corners())
    + @doors().flat_map(door => [door.opening.from, door.opening.to])
}

// The rectangle around the walls, the doors, and the piano's middle at its start and its end.
pub fn Plan.bounds(self) -> Area {
  points = [@start.middle, @end.middle] + @drawn_points()
  Area.around(points).padded(0.1)  // A rounded push can miss the end by up to this.
}

// Where the piano's middle may go. A start or an end that's outside the walls gets room to turn, on
// its own side alone. If it could go farther, it would walk round the outside of a hall that's
// drawn with open ends.
pub fn Plan.area(self) -> Area {
  var area = @bounds()
  points = @drawn_points()
  if points.is_empty() { return area }

  house = Area.around(points).padded(tolerance)
  room = @piano.diameter()
  for middle in [@start.middle, @end.middle] {
    if middle.x < house.low.x { area.low.x = min(area.low.x, middle.x - room) }
    if middle.y < house.low.y { area.low.y = min(area.low.y, middle.y - room) }
    if middle.x > house.high.x { area.high.x = max(area.high.x, middle.x + room) }
    if middle.y > house.high.y { area.high.y = max(area.high.y, middle.y + room) }
  }

  area
}

// A mistake in whichever line is being read.
data BadLine { message: Text }

// What the lines so far have said.
type Draft {
  walls: List<Wall> = [],
  doors: List<DrawnDoor> = [],
  ceiling: Ceiling? = none,
  piano: Piano? = none,
  start: Pose? = none,
  end: Pose? = none,
}

pub fn parse(text: Str) -> Plan {
  var draft = Draft {}
  for index, line in split_lines(text) {
    (content, _) = line.cut('#')
    draft.add_line(content.words().list(), index + 1) catch bad {
      fail Mistake { line: index + 1, message: bad.message }
    }
  }

  (walls, doors) = fit_doors(draft.walls, draft.doors)
  plan = Plan {
    walls: walls + sides_of(doors),
    doorways: doorways_of(doors),
    ceiling: draft.ceiling,
    piano: draft.piano else fail missing("piano"),
    start: draft.start else fail missing("start"),
    end: draft.end else fail missing("end"),
  }

  if plan.piano.box is not none { check_heights_are_given(draft) }
  plan
}

fn check_heights_are_given(draft: Draft) {
  if draft.ceiling is none {
    fail Mistake {
      line: none,
      message: "the piano has a height, so the plan needs a `ceiling` line",
    }
  }

  door = draft.doors.first_where(door => door.height is none) else return
  fail Mistake {
    line: door.line,
    message: "the piano has a height, so this door needs one. End its line as in `high 198`",
  }
}

// Whatever an editor may show as a new line ends one. Otherwise a comment or a door's name would
// swallow the wall after it.
fn split_lines(text: Str) -> List<Text> {
  var plain = text.replace("\r\n", "\n")
  for line_break in ["\r", "\u{b}", "\u{c}", "\u{85}", "\u{2028}", "\u{2029}"] {
    plain = plain.replace(line_break, "\n")
  }

  plain.lines().map(line => copy line)
}

fn missing(keyword: Str) -> Mistake {
  Mistake { line: none, message: "the plan has no `{keyword}` line" }
}

fn Draft.add_line(edit self, words: [Str], line: Int) {
  keyword = words.first() else return
  rest = words[1..]
  match keyword {
    "wall" => @walls.append(parse_walls(rest, line))
    "door" => @doors.push(parse_door(rest, line))
    "ceiling" if @ceiling is none => @ceiling = parse_ceiling(rest, line)
    "piano" if @piano is none => @piano = parse_piano(rest)
    "start" if @start is none => @start = parse_pose(keyword, rest)
    "end" if @end is none => @end = parse_pose(keyword, rest)
    "ceiling" | "piano" | "start" | "end" => fail BadLine {
      message: "this is the second `{keyword}` line",
    }
    else => fail BadLine {
      message: "expected wall, door, ceiling, piano, start or end, not `{keyword}`",
    }
  }
}

fn parse_number(word: Str) -> F64 {
  number = word.to_float() else fail BadLine { message: "`{word}` isn't a number" }
  if not (number.abs() <= largest_number) {
    fail BadLine { message: "`{word}` isn't between -1000000 and 1000000" }
  }

  number
}

fn parse_height(what: Str, word: Str) -> F64 {
  height = parse_number(word)
  if height <= 0.0 {
    fail BadLine { message: "the {what}'s height must be above 0" }
  }

  height
}

fn parse_point(word: Str) -> Point {
  if word.cut(',') is (x, some(y)) and not x.is_empty() and not y.is_empty() {
    return point(parse_number(x), parse_number(y))
  }

  fail BadLine { message: "expected a point such as 120,45 with no space in it, not `{word}`" }
}

fn parse_walls(words: [Str], line: Int) -> List<Wall> {
  has_thickness = words.size >= 2 and words[words.size - 2] == "thick"
  thickness = if has_thickness { parse_number(words[words.size - 1]) } else { 0.0 }
  if thickness < 0.0 {
    fail BadLine { message: "a wall's thickness can't be negative" }
  }

  var points = List<Point>()
  for word in words[..words.size - (if has_thickness { 2 } else { 0 })] {
    next = parse_point(word)
    is_repeated = points.last() is some(last) and distance(last, next) <= shortest_wall
    if not is_repeated { points.push(next) }
  }

  if points.size < 2 {
    fail BadLine { message: "a wall needs at least two different points" }
  }

  List.filled_by(points.size - 1, i => Wall.between(points[i], points[i + 1], thickness, line))
}

fn parse_door(words: [Str], line: Int) -> DrawnDoor {
  [from, to, ..] = words else fail BadLine { message: "expected `door X,Y X,Y`, and then any name" }
  opening = Segment { from: parse_point(from), to: parse_point(to) }

  // Without a number after it, `high` is part of a name, as in "the high door".
  last = words[words.size - 1]
  has_height = words[words.size - 2] == "high" and last.to_float() is not none
  height: F64? = if has_height { parse_height("door", last) } else { none }
  name = words[2..words.size - (if has_height { 2 } else { 0 })].join(" ")
  DrawnDoor { opening, name: printf.replace_control_chars(name), line, height }
}

fn parse_ceiling(words: [Str], line: Int) -> Ceiling {
  [height] = words else fail BadLine { message: "expected `ceiling HEIGHT`" }
  Ceiling { height: parse_height("ceiling", height), line }
}

fn parse_size(word: Str) -> F64 {
  size = parse_number(word)
  if size <= 0.0 {
    fail BadLine { message: "the piano's sizes must be above 0" }
  }

  size
}

fn parse_piano(words: [Str]) -> Piano {
  {
    match words {
      [length, "by", depth] => Piano.rectangle(parse_size(length), parse_size(depth))
      [length, "by", depth, "by", height] =>
        Piano.cuboid(parse_size(length), parse_size(depth), parse_size(height))
      else => Piano(words.map(parse_point))
    }
  } catch OutlineProblem(problem) {
    fail BadLine { message: problem.message }
  }
}

// Poses are rounded to tenths, as moves are, so that some list of moves joins them exactly.
fn parse_pose(keyword: Str, words: [Str]) -> Pose {
  [place, angle] = words else fail BadLine { message: "expected `{keyword} X,Y ANGLE`" }
  Pose {
    middle: parse_point(place).map(number => from_tenths(to_tenths(number))),
    heading: heading_of(to_tenths(parse_number(angle))),
  }
}
