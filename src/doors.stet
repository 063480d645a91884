// Which walls a door opens, what it leaves of them, and what's above it.
import ./geometry { Point, Segment, distance, tolerance }
import ./mistakes { Mistake }
import ./walls { Obstacle, Wall, shortest_wall }

// A door counts as being on a wall if it's no farther than this from it, in centimetres.
pub const door_leeway = 1.0

// Walls run the same way at a door if their slants differ by no more than it allows at each end.
const slant_leeway = 2.0 * door_leeway + tolerance

// What a `door` line of the plan says.
pub data DrawnDoor { opening: Segment, name: Text, line: Int, height: F64? = none }

// A door in its place among the walls.
pub type Door {
  pub readonly opening: Segment,
  pub readonly name: Text,
  pub readonly line: Int,
  pub readonly height: F64?,
  // There's one of each of these for each wall that it opens, and they span the opening.
  pub readonly centre_lines: List<Segment>,
  pub readonly lintels: List<Obstacle>,
}

// A door that opens nothing still has a top, along its own line.
pub fn Door.new(drawn: DrawnDoor, opened: [Wall]) -> Door {
  DrawnDoor { opening, name, line, height } = drawn
  own_line = [Wall { spine: opening, thickness: 0.0, line }]
  spans = (if opened.is_empty() { own_line[..] } else { opened }).filter_map(wall => Wall {
    ..wall,
    spine: try centre_line_at(wall, opening),
    line,
  })

  Door {
    opening,
    name,
    line,
    height,
    centre_lines: spans.map(span => span.spine),
    lintels: spans.map(span => span.obstacle()),
  }
}

// Returns what's left of the walls, and the doors in the order given.
pub fn fit_doors(walls: [Wall], drawn: [DrawnDoor]) -> (List<Wall>, List<Door>) {
  fits = drawn.map(door => (door, opened_by(door, walls)))
  left = walls.flat_map(wall => {
    var pieces: List<Wall> = [wall]
    for (door, opened) in fits {
      if opened.has(wall) { pieces = pieces.flat_map(piece => cut(piece, door.opening)) }
    }

    pieces
  })

  (left, fits.map(((door, opened)) => Door(door, opened)))
}

// The walls that a door opens. A plan doesn't say what's furniture, so of the `wall` lines that are
// one with the door's wall, it takes those that reach the most of its ends. There may be none.
fn opened_by(door: DrawnDoor, walls: [Wall]) -> List<Wall> {
  opening = door.opening
  alongside = walls.filter(wall => lies_along(wall, opening))
  nearest = wall_of(door, alongside, walls)
  least_slant = alongside
      .filter(wall => ends_reached([wall], opening) > 0)
      .map(wall => slant(wall, opening))
      .min()
    else return []

  // A wall may curve through its door, so it's enough for part of a line to run the right way.
  lines = alongside
    .filter(wall => are_one_wall(wall, nearest, opening))
    .group_by(wall => wall.line)
    .values()
    .filter(line => line.any(wall => slant(wall, opening) <= least_slant + slant_leeway))
  for ends in [2, 1] {
    reaching = lines.filter(line => ends_reached(line, opening) == ends)
    if not reaching.is_empty() { return reaching.flat_map(line => line) }
  }

  []
}

// The wall that a door is in. Others may lie along the door too, as furniture that stands against
// it does, and cutting those would open a way that isn't there.
fn wall_of(door: DrawnDoor, alongside: [Wall], all_walls: [Wall]) -> Wall {
  opening = door.opening
  nearest = alongside.min_by(wall => offset(wall, opening).length())
    else fail Mistake { line: door.line, message: "this door doesn't lie along any wall" }
  if ends_reached(all_walls, opening) < 2 {
    fail Mistake { line: door.line, message: "one end of this door isn't on any wall" }
  }

  is_on_centre_line = offset(nearest, opening).length() <= door_leeway
  if is_on_centre_line { return nearest }

  rival =
    alongside.first_where(wall => not are_one_wall(wall, nearest, opening)) else return nearest
  fail Mistake {
    line: door.line,
    message: "this door could be in the wall of line {nearest.line} or of line {rival.line}. "
      + "Put it on the centre line of the wall that it opens",
  }
}

fn lies_along(wall: Wall, opening: Segment) -> Bool {
  along = wall.direction()
  is_within = [opening.from, opening.to].all(
    end => along.cross(end - wall.spine.from).abs() <= wall.thickness / 2.0 + door_leeway
  )
  if not is_within { return false }

  // An opening that runs across a thick wall fits inside it too, but isn't a way through it.
  if along.dot(opening.span()).abs() <= along.cross(opening.span()).abs() { return false }

  (opens, closes) = reach_along(wall, opening)
  closes > 0.0 and opens < wall.length()
}

// How far along a wall an opening begins, and how far along it ends.
fn reach_along(wall: Wall, opening: Segment) -> (F64, F64) {
  (from, to) = (wall.how_far_along(opening.from), wall.how_far_along(opening.to))
  (min(from, to), max(from, to))
}

// What's left of a wall around an opening. That's all of it, unless the opening lies along it.
fn cut(wall: Wall, opening: Segment) -> List<Wall> {
  if not lies_along(wall, opening) { return [wall] }

  (opens, closes) = reach_along(wall, opening)
  [(0.0, opens), (closes, wall.length())]
    .filter(((from, to)) => to - from > shortest_wall)
    .map(((from, to)) => Wall { ..wall, spine: wall.stretch(from, to) })
}

// A wall's centre line across the whole of an opening, even where the wall stops short. It's none
// if the opening is too narrow to have a direction.
fn centre_line_at(wall: Wall, opening: Segment) -> Segment? {
  line = wall.stretch(wall.how_far_along(opening.from), wall.how_far_along(opening.to))
  if distance(line.from, line.to) > shortest_wall { line } else { none }
}

// How many of an opening's ends are in one of these walls, or near enough.
fn ends_reached(walls: [Wall], opening: Segment) -> Int {
  [opening.from, opening.to].count(
    end => walls.any(wall => wall.distance_to(end) <= door_leeway + tolerance)
  )
}

// The way from the middle of an opening to the line that a wall is centred on.
fn offset(wall: Wall, opening: Segment) -> Point {
  across = wall.direction().perpendicular()
  across * across.dot(wall.spine.from - opening.at(0.5))
}

// How far a wall runs aside from an opening, in centimetres, over the opening's width.
fn slant(wall: Wall, opening: Segment) -> F64 { wall.direction().cross(opening.span()).abs() }

// Whether these are one wall at an opening. It may bend there, or be drawn once for each room.
fn are_one_wall(first: Wall, second: Wall, opening: Segment) -> Bool {
  first.line == second.line
    or distance(offset(first, opening), offset(second, opening)) <= door_leeway
}
