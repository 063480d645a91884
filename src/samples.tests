// Moves, shapes and plans that the tests of several modules share.
import ./geometry { Point, Segment, direction, point }
import ./moves { Move, Pivot, Push }
import ./piano { Handle }
import ./plan { Plan, parse }

// As in the program, a push is in tenths of a centimetre, and a pivot in tenths of a degree.
pub fn push(east: Int, north: Int) -> Move { :push(Push { east, north }) }

pub fn pivot(handle: Handle, turn: Int) -> Move { :pivot(Pivot { handle, turn }) }

pub fn segment(x1: F64, y1: F64, x2: F64, y2: F64) -> Segment {
  Segment { from: point(x1, y1), to: point(x2, y2) }
}

pub type Degrees = Int where 0 <= it < 360

// How these points are written in a plan that has been turned about its origin.
pub fn turned(degrees: Int, points: [Point]) -> Text {
  facing = direction(F64(degrees).to_radians())
  points.map(each => each.rotate(facing)).map(each => "{each.x},{each.y}").join(" ")
}

// The two ends of a wall or a door that runs along this y.
pub fn row(from: Int, to: Int, y: F64) -> List<Point> { [point(F64(from), y), point(F64(to), y)] }

pub fn plan_of(text: Str) -> Plan {
  parse(text) catch mistake { panic("{mistake.text()}") }
}

// A hall that runs east and then turns north, with a piano that's 150 by 60. A rectangle that size
// gets round if the hall is wider than about 95.5.
pub fn corner_text(width: Int) -> Text {
  """
    wall 0,0 300,0 300,300
    wall 0,{width} {300 - width},{width} {300 - width},300
    piano 150 by 60
    start 90,{width / 2} 0
    end {300 - width / 2},220 90
    """
}

// Two rooms side by side, with these lines for the doors in the wall between them, at x = 200.
pub fn two_rooms_text(doors: Str) -> Text {
  """
    wall 0,0 400,0 400,300 0,300 0,0
    wall 200,0 200,300
    {doors}
    piano 100 by 50
    start 100,60 0
    end 300,60 0
    """
}

// Two rooms that were each measured from the inside, with these lines for the doors in the walls at
// y = 200 and y = 230. The piano goes straight from one to the other.
pub fn facing_rooms_text(doors: Str) -> Text {
  """
    wall 0,0 400,0 400,200 0,200 0,0
    wall 0,230 400,230 400,430 0,430 0,230
    {doors}
    piano 150 by 60
    start 200,100 90
    end 200,330 90
    """
}

pub const study_door = "wall 0,250 400,250\ndoor 160,250 240,250 the study door"

// A floor of 400 by 500, which `partition` divides into a hall and a study. It begins on line 2.
pub fn study_text(
  partition: Str = study_door,
  piano: Str = "150 by 60",
  start: Str = "200,100 90",
  end: Str = "200,400 90",
) -> Text {
  """
    wall 0,0 400,0 400,500 0,500 0,0
    {partition}
    piano {piano}
    start {start}
    end {end}
    """
}

// An L-shaped sofa that only has to turn where it stands.
pub const sofa_text = """
  wall 0,0 600,0 600,600 0,600 0,0
  piano 0,0 160,0 160,60 60,60 60,130 0,130
  start 250,300 0
  end 250,300 90
  """

// The same plan, with its piano made a box this tall, and under this ceiling.
pub fn boxed(text: Str, height: F64, ceiling: F64) -> Text {
  lines = text.lines()
    .map(line => if line.starts_with("piano") { "{line} by {height}" } else { "{line}" })
  "{lines.join("\n")}\nceiling {ceiling}"
}
