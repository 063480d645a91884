// The positions and angles that a search may visit, and how it strides over them in the open.
//
// Positions are counted from the start, and the angles include the start's and the end's.
//
// The whole grid is used near walls and near the end. In the open, the search strides over it on
// every second, fourth or eighth line, and so on. Otherwise a large room would use up the limit
// before the piano had tried the door.
import ./geometry { Point, direction }
import ./moves {
  Heading, Move, Pivot, Pose, Push, from_tenths, full_turn, heading_of, radians, turn_between,
}
import ./piano { Stance, middle }

// In tenths of a centimetre and of a degree.
pub data Grid { step: Int, turn: Int } where step >= 1, 1 <= turn <= full_turn / 4

// A box that's back on its feet is kept apart from one that has never left them.
pub table Stage | stance: Stance {
  untipped      | :feet
  on_bc         | :end_bc
  on_da         | :end_da
  set_down      | :feet
}

// Tenths of a centimetre from the start, and a position in the list of headings.
// The start is all zeros.
pub data Cell { east: i32, north: i32, heading: u16, stage: Stage = :untipped }

// A grid that has been laid over a plan.
pub type Lattice {
  pub readonly grid: Grid,
  origin: Point,
  headings: List<Heading>,
  facings: List<Point>,  // The direction of each heading.
}

pub fn Lattice.new(grid: Grid, start: Pose, end: Pose) -> Lattice {
  var headings: List<Heading> = [start.heading, end.heading]
  for heading in 0..full_turn by grid.turn { headings.push(heading) }
  headings.sort_by(heading => heading_of(heading - start.heading))
  headings.dedup()

  facings = headings.map(heading => direction(radians(heading)))
  Lattice { grid, origin: start.middle, headings, facings }
}

pub fn Lattice.pose(self, cell: Cell) -> Pose {
  offset = Push { east: cell.east, north: cell.north }
  Pose {
    middle: @origin + offset.shift(),
    heading: @headings[cell.heading],
    stance: cell.stage.stance,
  }
}

pub fn Lattice.facing(self, cell: Cell) -> Point { @facings[cell.heading] }

// The cells have to differ only in their place, or only in their heading.
pub fn Lattice.move_between(self, from: Cell, to: Cell) -> Move {
  if from.heading == to.heading {
    return :push(Push { east: to.east - from.east, north: to.north - from.north })
  }

  :pivot(Pivot {
    handle: middle,
    turn: turn_between(@headings[from.heading], @headings[to.heading]),
  })
}

// How far one step goes: a slide in tenths of a centimetre, and a turn in headings.
pub data Stride { slide: Int, turn: Int }

// The stride for a piano of this radius, which has this much room to move in.
pub fn Lattice.stride(self, room: F64, radius: F64) -> Stride {
  steps = steps_per_stride(room, from_tenths(@grid.step))
  most_turns = min(steps, max(@headings.size / 8, 1))
  Stride {
    slide: steps * @grid.step,
    turn: min(steps_per_stride(room, radius * radians(@grid.turn)), most_turns),
  }
}

// The most steps of this length that fit in half the room. It's a power of two, and at least 1.
fn steps_per_stride(room: F64, step: F64) -> Int {
  var steps = 1
  while F64(steps * 2) * step <= room / 2.0 { steps *= 2 }
  steps
}

pub fn Stride.lands_on_place(self, cell: Cell) -> Bool {
  Int(cell.east) % @slide == 0 and Int(cell.north) % @slide == 0
}

pub fn Stride.lands_on_heading(self, cell: Cell) -> Bool { Int(cell.heading) % @turn == 0 }

// The nearest multiples of `stride` below and above `at`.
pub fn multiples_around(at: Int, stride: Int) -> (Int, Int) {
  ((at - 1).floor_div(stride) * stride, (at.floor_div(stride) + 1) * stride)
}

// The cells that a turn of one stride leads to, clockwise and then anticlockwise.
pub fn Lattice.turns_from(self, cell: Cell, stride: Stride) -> [Cell; 2] {
  (below, _) =
    multiples_around(if cell.heading == 0 { @headings.size } else { cell.heading }, stride.turn)
  (_, above) = multiples_around(cell.heading, stride.turn)
  [
    Cell { ..cell, heading: u16(below) },
    Cell { ..cell, heading: if above < @headings.size { u16(above) } else { 0 } },
  ]
}
