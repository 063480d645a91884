// An A* search over a grid of positions and angles, which prefers roomy routes with few reversals.
//
// Each step is a real move, which is only taken if it keeps the margin all the way.
//
// This file is the plain search, of pushes and pivots. Its part tipping.stet adds tips for a box,
// and drift.stet deals with the fraction of a millimetre that they leave it off the grid. In a
// search without tips, what's called there does nothing, and a node's `true_pose` is its cell's.
part drift, tipping

import ./geometry { Area, Point, distance, point }
import ./grid { Cell, Grid, Lattice, Stage, Stride, multiples_around }
import ./moves {
  Momentum, Move, Pivot, Pose, Push, Tip, from_tenths, radians, tip_between, tips_from,
  turn_between,
}
import ./obstructions { Obstructions }
import ./piano { Piano, Stance, middle }
import ./plan { Plan }
import ./surroundings { Surroundings }
import ./sweep { Sweep, keeps_margin }
import ./walking { WalkingMap }

// Costs are in centimetres of pushing in the open.
pub const reversal_cost = 60.0
const change_of_course_cost = 3.0

// More room than this, beyond the margin, is no better.
pub const comfortable_gap = 20.0

// A step at the very margin costs this many times its length, on top of that length.
const crowding_cost = 3.0

// Overrating the distance to go finds a route much sooner, and smoothing makes up the difference.
const haste = 1.5

// Strides stop growing at this gap, unless the plan is so large that it needs longer ones.
const open_floor_gap = 80.0

pub type Ending = arrived | ran_out | hit_limit

pub data Attempt {
  grid: Grid,
  with_tips: Bool = false,  // Whether tips were tried.
  ending: Ending,
  positions: Int,  // How many the piano reached.
  // These lead to the end, or else to the closest approach.
  moves: List<Move>,
  shortfall: F64,  // This is only for comparing attempts. Lower is closer.
}

// The cheapest known way to a cell.
data Node {
  cell: Cell,
  gap: F64,  // This is measured at the cell.
  cost: F64 = F64.infinity(),
  parent: u32 = 0,
  drift: DriftId = no_drift,
  momentum: Momentum = Momentum {},
  is_settled: Bool = false,
}

data Candidate { estimate: F64, node: Int }

fn is_more_promising(a: Candidate, b: Candidate) -> Bool { a.estimate < b.estimate }

type Search {
  plan: read Plan,
  walk: read WalkingMap,
  lattice: Lattice,
  margin: F64,
  area: Area,
  near: Surroundings,
  nodes: List<Node> = [],  // The first is the start.
  by_cell: Map<Cell, Int> = Map(),
  frontier: Heap<Candidate> = Heap(),
  tipping: Tipping?,  // This is none unless tips are tried.
  drifts: List<Point> = [point(0.0, 0.0)],
}

// The start has to keep the margin. The search gives up once it has reached `limit` positions.
// `with_tips` is only for a box that has the ceiling to tip under.
pub fn search(
  plan: Plan,
  walk: WalkingMap,
  grid: Grid,
  margin: F64,
  limit: Int,
  with_tips: Bool = false,
) -> Attempt {
  claim result.with_tips == with_tips

  var state = Search(plan, walk, grid, margin, with_tips)
  var closest = 0, least_shortfall = F64.infinity(), positions = 0, ending = Ending.ran_out
  while state.next_node(limit - positions) is some(node) {
    if positions >= limit {
      ending = :hit_limit
      break
    }

    state.nodes[node].is_settled = true
    positions += 1
    cell = state.nodes[node].cell
    if state.last_moves(node) is some(last) {
      moves = state.moves_to(node) + last
      return Attempt { grid, with_tips, ending: :arrived, positions, moves, shortfall: 0.0 }
    }

    // Getting nearer matters much more than facing the right way.
    shortfall = state.walk_to_go(cell) + 0.1 * state.turn_to_go(cell)
    if shortfall < least_shortfall { (closest, least_shortfall) = (node, shortfall) }
    state.expand(node)
  }

  Attempt {
    grid,
    with_tips,
    ending,
    positions,
    moves: state.moves_to(closest),
    shortfall: least_shortfall,
  }
}

fn Search.new(plan: Plan, walk: WalkingMap, grid: Grid, margin: F64, with_tips: Bool) -> Search {
  // No move is longer than the gap that it starts with, or than the last push, of up to two steps.
  open_floor = max(open_floor_gap, plan.area().extent().length() / 100.0)
  horizon = margin + max(open_floor, 2.0 * from_tenths(grid.step) + 1.0)
  var state = Search {
    plan,
    walk,
    lattice: Lattice(grid, plan.start, plan.end),
    margin,
    area: plan.area(),
    near: Surroundings(plan, margin, horizon),
    tipping: if with_tips { Tipping {} } else { none },
  }

  start = state.node_at(Cell { east: 0, north: 0, heading: 0 })
  state.nodes[start].cost = 0.0
  state.frontier.push(Candidate { estimate: 0.0, node: start }, is_more_promising)
  state
}

// The most promising node that's still worth a look.
fn Search.next_node(edit self, positions_left: Int) -> Int? {
  loop {
    @resume_tips_if_due(positions_left)
    node = (try @frontier.pop(is_more_promising)).node
    if not @nodes[node].is_settled and not @is_needless(@nodes[node].cell) { return node }
  }
}

fn Search.walk_to_go(self, cell: Cell) -> F64 { @walk.distance_from(@lattice.pose(cell).middle) }

fn Search.turn_to_go(self, cell: Cell) -> F64 {
  turn = turn_between(@lattice.pose(cell).heading, @plan.end.heading)
  @plan.piano.on_feet.radius * radians(turn).abs()
}

fn Search.node_at(edit self, cell: Cell) -> Int {
  if @by_cell.get(cell) is some(known) { return known }
  gap = @near.gap(cell.stage.stance, @lattice.pose(cell).middle, @lattice.facing(cell))
  @by_cell[cell] = @nodes.size
  @nodes.push(Node { cell, gap })
  @nodes.size - 1
}

// The moves from this node to the end, which needn't be on the grid.
fn Search.last_moves(edit self, node: Int) -> List<Move>? {
  pose = @true_pose(@nodes[node])
  if pose.heading != @plan.end.heading or pose.stance is not :feet { return none }
  if distance(pose.middle, @plan.end.middle) > 2.0 * from_tenths(@lattice.grid.step) { return none }
  if @last_push(pose) is some(push) { [push] } else { @nudged_finish(@nodes[node]) }
}

// The push from here to the end, if it's allowed.
fn Search.last_push(edit self, from: Pose) -> Move? {
  push: Move = :push(Push.nearest(@plan.end.middle - from.middle))
  if @allows(from, push) { push } else { none }
}

fn Search.allows(edit self, from: Pose, move: Move) -> Bool {
  @near.allows(from, move) and @area.has(from.after(move).middle)
}

// A piano that's between strides first turns to join them, and then slides to join them. If it
// could do anything else, it would fill in the lines that the strides leave out.
fn Search.expand(edit self, node: Int) {
  cell = @nodes[node].cell
  room = min(@nodes[node].gap - @margin, distance(@lattice.pose(cell).middle, @plan.end.middle))
  stride = @lattice.stride(room, @plan.piano.footprint(cell.stage.stance).radius)
  (is_on_place, is_on_heading) = (stride.lands_on_place(cell), stride.lands_on_heading(cell))

  if is_on_heading { @try_slides(node, stride) }
  if is_on_place or not is_on_heading {
    for next in @lattice.turns_from(cell, stride) { @try_step(node, next) }
  }

  if is_on_place and is_on_heading { @offer_tips(node) }
}

fn Search.try_slides(edit self, node: Int, stride: Stride) {
  cell = @nodes[node].cell
  (least_east, most_east) = multiples_around(cell.east, stride.slide)
  (least_north, most_north) = multiples_around(cell.north, stride.slide)
  for east in least_east..=most_east by stride.slide {
    for north in least_north..=most_north by stride.slide {
      next = Cell { ..cell, east: i32(east), north: i32(north) }
      if next != cell and @area.has(@lattice.pose(next).middle) { @try_step(node, next) }
    }
  }
}

fn Search.travel_cost(self, travel: F64, gap: F64) -> F64 {
  crowding = max(1.0 - (gap - @margin) / comfortable_gap, 0.0)
  travel * (1.0 + crowding_cost * crowding * crowding)
}

// Keeps a cheaper way to a node.
inline fn Search.improve(edit self, at: Int, node: Node) {
  @nodes[at] = node
  estimate = node.cost + haste * (@walk_to_go(node.cell) + @turn_to_go(node.cell))
  @frontier.push(Candidate { estimate, node: at }, is_more_promising)
}

// Most calls return at the first test, so making this one inline saves about 4% of a search.
inline fn Search.try_step(edit self, from_node: Int, cell: Cell) {
  to_node = @node_at(cell)
  (from, to) = (@nodes[from_node], @nodes[to_node])
  if to.is_settled or not keeps_margin(to.gap, @margin) { return }

  move = @lattice.move_between(from.cell, cell)
  travel = move.travel(@plan.piano.footprint(cell.stage.stance))
  var cost = from.cost + @travel_cost(travel, to.gap)
  if from.momentum.is_reversed_by(move) { cost += reversal_cost }
  if move != @lattice.move_between(@nodes[from.parent].cell, from.cell) {
    cost += change_of_course_cost
  }

  if cost >= to.cost or @drifts_out_of_area(from, cell) { return }

  // The gap can't shrink faster than the piano travels, so a roomy step needs no closer look.
  is_roomy = (from.gap + to.gap - travel) / 2.0 - @gap_lost_to_drift(from) >= @margin
  if not is_roomy and not @near.allows(@true_pose(from), move) { return }

  momentum = from.momentum.after(move)
  @improve(to_node, Node { ..to, cost, parent: u32(from_node), drift: from.drift, momentum })
}

fn Search.moves_to(self, last: Int) -> List<Move> {
  var moves = List<Move>(), node = last
  while node != 0 {
    (from, to) = (@nodes[@nodes[node].parent], @nodes[node])
    if @tip_and_push(from, to) is some((tip, push)) {
      moves.append([push, tip])
    } else {
      moves.push(@lattice.move_between(from.cell, to.cell))
    }

    node = to.parent
  }

  moves.reverse()
  moves
}
