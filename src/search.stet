// An A* search over a grid of positions and angles, which prefers roomy routes with few reversals.
//
// The grid's positions are counted from the start, and its angles include the start's and the
// end's. Each step is a real move, which is only taken if it keeps the margin all the way.
//
// The whole grid is used near walls and near the end. In the open, the search strides over it on
// every second, fourth or eighth line, and so on. Otherwise a large room would use up the limit
// before the piano had tried the door.
import ./geometry { Area, Point, direction, distance }
import ./moves {
  Heading, Momentum, Move, Pivot, Pose, Push, from_tenths, full_turn, heading_of, radians,
  turn_between,
}
import ./piano { middle }
import ./plan { Plan }
import ./surroundings { Surroundings }
import ./sweep { keeps_margin }
import ./walking { WalkingMap }

// Costs are in centimetres of pushing in the open.
pub const reversal_cost = 60.0
const change_of_course_cost = 3.0

// More room than this, beyond the margin, is no better.
pub const comfortable_gap = 20.0

// A step at the very margin costs this many times its length, on top of that length.
const crowding_cost = 3.0

// Overrating the distance to go finds a route much sooner, and smoothing makes up the difference.
const haste = 1.5

// Strides stop growing at this gap, unless the plan is so large that it needs longer ones.
const open_floor_gap = 80.0

// In tenths of a centimetre and of a degree.
pub data Grid { step: Int, turn: Int } where step >= 1, 1 <= turn <= full_turn / 4

pub type Ending = arrived | ran_out | hit_limit

pub data Attempt {
  grid: Grid,
  ending: Ending,
  positions: Int,  // How many the piano reached.
  // These lead to the end, or else to the closest approach.
  moves: List<Move>,
  shortfall: F64,  // This is only for comparing attempts. Lower is closer.
}

// Tenths of a centimetre from the start, and a position in the list of headings.
// The start is all zeros.
data Cell { east: i32, north: i32, heading: u16 }

// The cheapest known way to a cell.
data Node {
  cell: Cell,
  gap: F64,
  cost: F64 = F64.infinity(),
  parent: Int = 0,
  momentum: Momentum = Momentum {},
  is_settled: Bool = false,
}

data Candidate { estimate: F64, node: Int }

fn is_more_promising(a: Candidate, b: Candidate) -> Bool { a.estimate < b.estimate }

type Search {
  plan: read Plan,
  walk: read WalkingMap,
  grid: Grid,
  margin: F64,
  area: Area,
  radius: F64,
  headings: List<Heading>,
  facings: List<Point>,
  near: Surroundings,
  nodes: List<Node> = [],  // The first is the start.
  by_cell: Map<Cell, Int> = Map(),
  frontier: Heap<Candidate> = Heap(),
}

// The start has to keep the margin. The search gives up once it has reached `limit` positions.
pub fn search(plan: Plan, walk: WalkingMap, grid: Grid, margin: F64, limit: Int) -> Attempt {
  var state = Search(plan, walk, grid, margin)
  var closest = 0, least_shortfall = F64.infinity(), positions = 0, ending = Ending.ran_out
  while state.frontier.pop(is_more_promising) is some(Candidate { node, .. }) {
    if state.nodes[node].is_settled { continue }
    if positions >= limit {
      ending = :hit_limit
      break
    }

    state.nodes[node].is_settled = true
    positions += 1
    cell = state.nodes[node].cell
    if state.last_push(cell) is some(push) {
      moves = state.moves_to(node) + [push]
      return Attempt { grid, ending: :arrived, positions, moves, shortfall: 0.0 }
    }

    // Getting nearer matters much more than facing the right way.
    shortfall = state.walk_to_go(cell) + 0.1 * state.turn_to_go(cell)
    if shortfall < least_shortfall { (closest, least_shortfall) = (node, shortfall) }
    state.expand(node)
  }

  Attempt { grid, ending, positions, moves: state.moves_to(closest), shortfall: least_shortfall }
}

fn Search.new(plan: Plan, walk: WalkingMap, grid: Grid, margin: F64) -> Search {
  var headings: List<Heading> = [plan.start.heading, plan.end.heading]
  for heading in 0..full_turn by grid.turn { headings.push(heading) }
  headings.sort_by(heading => heading_of(heading - plan.start.heading))
  headings.dedup()

  // No move is longer than the gap that it starts with, or than the last push, of up to two steps.
  open_floor = max(open_floor_gap, plan.area().extent().length() / 100.0)
  horizon = margin + max(open_floor, 2.0 * from_tenths(grid.step) + 1.0)
  var state = Search {
    plan,
    walk,
    grid,
    margin,
    area: plan.area(),
    radius: plan.piano.on_feet.radius(),
    facings: headings.map(heading => direction(radians(heading))),
    headings,
    near: Surroundings(plan.piano, :feet, plan.faces(plan.piano.height(:feet), margin), horizon),
  }

  start = state.node_at(Cell { east: 0, north: 0, heading: 0 })
  state.nodes[start].cost = 0.0
  state.frontier.push(Candidate { estimate: 0.0, node: start }, is_more_promising)
  state
}

fn Search.pose(self, cell: Cell) -> Pose {
  offset = Push { east: cell.east, north: cell.north }
  Pose { middle: @plan.start.middle + offset.shift(), heading: @headings[cell.heading] }
}

fn Search.walk_to_go(self, cell: Cell) -> F64 { @walk.distance_from(@pose(cell).middle) }

fn Search.turn_to_go(self, cell: Cell) -> F64 {
  @radius * radians(turn_between(@headings[cell.heading], @plan.end.heading)).abs()
}

fn Search.node_at(edit self, cell: Cell) -> Int {
  if @by_cell.get(cell) is some(known) { return known }
  gap = @near.gap(@pose(cell).middle, @facings[cell.heading])
  @by_cell[cell] = @nodes.size
  @nodes.push(Node { cell, gap })
  @nodes.size - 1
}

// The push from this cell to the end, which needn't be on the grid.
fn Search.last_push(edit self, cell: Cell) -> Move? {
  pose = @pose(cell)
  if pose.heading != @plan.end.heading { return none }
  if distance(pose.middle, @plan.end.middle) > 2.0 * from_tenths(@grid.step) { return none }
  push: Move = :push(Push.nearest(@plan.end.middle - pose.middle))
  if @near.allows(pose, push, @margin) { push } else { none }
}

fn Search.move_between(self, from: Cell, to: Cell) -> Move {
  if from.heading == to.heading {
    return :push(Push { east: to.east - from.east, north: to.north - from.north })
  }

  :pivot(Pivot {
    handle: middle,
    turn: turn_between(@headings[from.heading], @headings[to.heading]),
  })
}

// The most steps of this length that fit in half the room. It's a power of two, and at least 1.
fn steps_per_stride(room: F64, step: F64) -> Int {
  var steps = 1
  while F64(steps * 2) * step <= room / 2.0 { steps *= 2 }
  steps
}

// The nearest multiples of `stride` on either side of `at`.
fn multiple_below(at: Int, stride: Int) -> Int { (at - 1).floor_div(stride) * stride }

fn multiple_above(at: Int, stride: Int) -> Int { (at.floor_div(stride) + 1) * stride }

// A piano that's between strides first turns to join them, and then slides to join them. If it
// could do anything else, it would fill in the lines that the strides leave out.
fn Search.expand(edit self, node: Int) {
  cell = @nodes[node].cell
  room = min(@nodes[node].gap - @margin, distance(@pose(cell).middle, @plan.end.middle))
  steps = steps_per_stride(room, from_tenths(@grid.step))
  stride = steps * @grid.step
  most_turns = min(steps, max(@headings.size / 8, 1))
  turn_stride = min(steps_per_stride(room, @radius * radians(@grid.turn)), most_turns)
  is_turn_in_stride = Int(cell.heading) % turn_stride == 0
  is_place_in_stride = Int(cell.east) % stride == 0 and Int(cell.north) % stride == 0

  if is_turn_in_stride {
    for east in multiple_below(cell.east, stride)..=multiple_above(cell.east, stride) by stride {
      for north in multiple_below(cell.north, stride)..=multiple_above(
        cell.north, stride,
      ) by stride {
        next = Cell { ..cell, east: i32(east), north: i32(north) }
        if next != cell and @area.has(@pose(next).middle) { @try_step(node, next) }
      }
    }
  }

  if is_place_in_stride or not is_turn_in_stride {
    below =
      multiple_below(if cell.heading == 0 { @headings.size } else { cell.heading }, turn_stride)
    above = multiple_above(cell.heading, turn_stride)
    for heading in [below, if above < @headings.size { above } else { 0 }] {
      @try_step(node, Cell { ..cell, heading: u16(heading) })
    }
  }
}

fn Search.try_step(edit self, from_node: Int, cell: Cell) {
  to_node = @node_at(cell)
  (from, to) = (@nodes[from_node], @nodes[to_node])
  if to.is_settled or not keeps_margin(to.gap, @margin) { return }

  move = @move_between(from.cell, cell)
  travel = move.travel(@near.footprint)
  crowding = max(1.0 - (to.gap - @margin) / comfortable_gap, 0.0)
  var cost = from.cost + travel * (1.0 + crowding_cost * crowding * crowding)
  if from.momentum.is_reversed_by(move) { cost += reversal_cost }
  if move != @move_between(@nodes[from.parent].cell, from.cell) { cost += change_of_course_cost }
  if cost >= to.cost { return }

  // The gap can't shrink faster than the piano travels, so a roomy step needs no closer look.
  is_roomy = (from.gap + to.gap - travel) / 2.0 >= @margin
  if not is_roomy and not @near.allows(@pose(from.cell), move, @margin) { return }

  @nodes[to_node] = Node { ..to, cost, parent: from_node, momentum: from.momentum.after(move) }
  estimate = cost + haste * (@walk_to_go(cell) + @turn_to_go(cell))
  @frontier.push(Candidate { estimate, node: to_node }, is_more_promising)
}

fn Search.moves_to(self, last: Int) -> List<Move> {
  var moves = List<Move>(), node = last
  while node != 0 {
    parent = @nodes[node].parent
    moves.push(@move_between(@nodes[parent].cell, @nodes[node].cell))
    node = parent
  }

  moves.reverse()
  moves
}
