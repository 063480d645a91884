// An A* search over a grid of positions and angles, which prefers roomy routes with few reversals.
//
// Each step is a real move, which is only taken if it keeps the margin all the way.
//
// A tip seldom lands on the grid, so a short push follows it there. That push is rounded, which
// leaves the piano adrift of its cells by a fraction of a millimetre. Moves are checked from where
// it really is. No push can undo the drift, so if it would leave the piano within the margin at its
// end, a slight pivot trades it for another.
//
// Tips are only tried when they're needed, so the first two cost no more than the ground that they
// cover. Standing it on end again is put off until there's nothing else to try.
import ./geometry { Area, Point, distance, point }
import ./grid { Cell, Grid, Lattice, Stage, Stride, multiples_around }
import ./moves {
  Momentum, Move, Pivot, Pose, Push, Tip, from_tenths, radians, tip_between, tips_from,
  turn_between,
}
import ./piano { Stance, middle }
import ./plan { Plan }
import ./surroundings { Surroundings }
import ./sweep { keeps_margin }
import ./walking { WalkingMap }

// Costs are in centimetres of pushing in the open.
pub const reversal_cost = 60.0
const change_of_course_cost = 3.0

// More room than this, beyond the margin, is no better.
pub const comfortable_gap = 20.0

// A step at the very margin costs this many times its length, on top of that length.
const crowding_cost = 3.0

// Overrating the distance to go finds a route much sooner, and smoothing makes up the difference.
const haste = 1.5

// Strides stop growing at this gap, unless the plan is so large that it needs longer ones.
const open_floor_gap = 80.0

// The most that the piano is pivoted to change its drift, in tenths of a degree.
const largest_nudge = 10

pub type Ending = arrived | ran_out | hit_limit

pub data Attempt {
  grid: Grid,
  with_tips: Bool = false,  // Whether tips were tried.
  ending: Ending,
  positions: Int,  // How many the piano reached.
  // These lead to the end, or else to the closest approach.
  moves: List<Move>,
  shortfall: F64,  // This is only for comparing attempts. Lower is closer.
}

table stage_after(tipped_onto: Stance) -> Stage {
  :feet   => :set_down
  :end_bc => :on_bc
  :end_da => :on_da
}

// The cheapest known way to a cell.
data Node {
  cell: Cell,
  gap: F64,  // This is measured with no drift.
  cost: F64 = F64.infinity(),
  parent: u32 = 0,
  drift: u32 = 0,  // This is a position in the list of drifts.
  momentum: Momentum = Momentum {},
  is_settled: Bool = false,
}

data Candidate { estimate: F64, node: Int }

fn is_more_promising(a: Candidate, b: Candidate) -> Bool { a.estimate < b.estimate }

type Search {
  plan: read Plan,
  walk: read WalkingMap,
  lattice: Lattice,
  margin: F64,
  area: Area,
  near: Surroundings,
  with_tips: Bool,
  drifts: List<Point> = [point(0.0, 0.0)],
  nodes: List<Node> = [],  // The first is the start.
  by_cell: Map<Cell, Int> = Map(),
  frontier: Heap<Candidate> = Heap(),
  put_off: List<Int> = [],  // These nodes could be stood on end again.
  tip_again_at: Int = Int.max_value(),
}

// The start has to keep the margin. The search gives up once it has reached `limit` positions.
// `with_tips` is only for a box that has the ceiling to tip under.
pub fn search(
  plan: Plan,
  walk: WalkingMap,
  grid: Grid,
  margin: F64,
  limit: Int,
  with_tips: Bool = false,
) -> Attempt {
  claim result.with_tips == with_tips

  var state = Search(plan, walk, grid, margin, with_tips)
  var closest = 0, least_shortfall = F64.infinity(), positions = 0, ending = Ending.ran_out
  while state.next_node(limit - positions) is some(node) {
    if state.nodes[node].is_settled or state.is_needless(state.nodes[node].cell) { continue }
    if positions >= limit {
      ending = :hit_limit
      break
    }

    state.nodes[node].is_settled = true
    positions += 1
    cell = state.nodes[node].cell
    if state.last_moves(node) is some(last) {
      moves = state.moves_to(node) + last
      return Attempt { grid, with_tips, ending: :arrived, positions, moves, shortfall: 0.0 }
    }

    // Getting nearer matters much more than facing the right way.
    shortfall = state.walk_to_go(cell) + 0.1 * state.turn_to_go(cell)
    if shortfall < least_shortfall { (closest, least_shortfall) = (node, shortfall) }
    state.expand(node)
  }

  Attempt {
    grid,
    with_tips,
    ending,
    positions,
    moves: state.moves_to(closest),
    shortfall: least_shortfall,
  }
}

fn Search.new(plan: Plan, walk: WalkingMap, grid: Grid, margin: F64, with_tips: Bool) -> Search {
  // No move is longer than the gap that it starts with, or than the last push, of up to two steps.
  open_floor = max(open_floor_gap, plan.area().extent().length() / 100.0)
  horizon = margin + max(open_floor, 2.0 * from_tenths(grid.step) + 1.0)
  var state = Search {
    plan,
    walk,
    lattice: Lattice(grid, plan.start, plan.end),
    margin,
    area: plan.area(),
    near: Surroundings(plan, margin, horizon),
    with_tips,
  }

  start = state.node_at(Cell { east: 0, north: 0, heading: 0 })
  state.nodes[start].cost = 0.0
  state.frontier.push(Candidate { estimate: 0.0, node: start }, is_more_promising)
  state
}

fn Search.true_pose(self, node: Node) -> Pose {
  pose = @lattice.pose(node.cell)
  Pose { ..pose, middle: pose.middle + @drifts[node.drift] }
}

// Whether the piano has already been here without tipping.
fn Search.is_needless(self, cell: Cell) -> Bool {
  cell.stage is :set_down
    and @by_cell.get(Cell { ..cell, stage: :untipped }) is some(node)
    and @nodes[node].is_settled
}

fn Search.walk_to_go(self, cell: Cell) -> F64 { @walk.distance_from(@lattice.pose(cell).middle) }

fn Search.turn_to_go(self, cell: Cell) -> F64 {
  turn = turn_between(@lattice.pose(cell).heading, @plan.end.heading)
  @plan.piano.on_feet.radius * radians(turn).abs()
}

fn Search.node_at(edit self, cell: Cell) -> Int {
  if @by_cell.get(cell) is some(known) { return known }
  gap = @near.gap(cell.stage.stance, @lattice.pose(cell).middle, @lattice.facing(cell))
  @by_cell[cell] = @nodes.size
  @nodes.push(Node { cell, gap })
  @nodes.size - 1
}

// The moves from this node to the end, which needn't be on the grid.
fn Search.last_moves(edit self, node: Int) -> List<Move>? {
  pose = @true_pose(@nodes[node])
  if pose.heading != @plan.end.heading or pose.stance is not :feet { return none }
  if distance(pose.middle, @plan.end.middle) > 2.0 * from_tenths(@lattice.grid.step) { return none }
  if @finish(pose, []) is some(moves) { return moves }

  is_blocked_by_drift = @finish(@lattice.pose(@nodes[node].cell), []) is not none
  if not is_blocked_by_drift { return none }

  // Pivoting around a handle, and back around the middle, shifts it by no whole number of tenths.
  for size in reverse 1..=largest_nudge {
    for handle in @plan.piano.on_feet.handles {
      for turn in [size, -size] {
        out: Move = :pivot(Pivot { handle, turn })
        back: Move = :pivot(Pivot { handle: middle, turn: -turn })
        if @finish(pose, [out, back]) is some(moves) { return moves }
      }
    }
  }

  none
}

// These pivots and then a push to the end, if all of them are allowed.
fn Search.finish(edit self, from: Pose, pivots: [Move]) -> List<Move>? {
  push: Move = :push(Push.nearest(@plan.end.middle - from.after_all(pivots).middle))
  moves = pivots + [push]
  var pose = from
  for move in moves {
    if not @near.allows(pose, move) { return none }
    pose = pose.after(move)
    if not @area.has(pose.middle) { return none }
  }

  moves
}

// A piano that's between strides first turns to join them, and then slides to join them. If it
// could do anything else, it would fill in the lines that the strides leave out.
fn Search.expand(edit self, node: Int) {
  cell = @nodes[node].cell
  room = min(@nodes[node].gap - @margin, distance(@lattice.pose(cell).middle, @plan.end.middle))
  stride = @lattice.stride(room, @plan.piano.footprint(cell.stage.stance).radius)
  (is_on_place, is_on_heading) = (stride.lands_on_place(cell), stride.lands_on_heading(cell))

  if is_on_heading { @try_slides(node, stride) }
  if is_on_place or not is_on_heading {
    for next in @lattice.turns_from(cell, stride) { @try_step(node, next) }
  }

  if @with_tips and is_on_place and is_on_heading {
    if cell.stage is :set_down { @put_off.push(node) } else { @try_tips(node) }
  }
}

fn Search.try_slides(edit self, node: Int, stride: Stride) {
  cell = @nodes[node].cell
  (least_east, most_east) = multiples_around(cell.east, stride.slide)
  (least_north, most_north) = multiples_around(cell.north, stride.slide)
  for east in least_east..=most_east by stride.slide {
    for north in least_north..=most_north by stride.slide {
      next = Cell { ..cell, east: i32(east), north: i32(north) }
      if next != cell and @area.has(@lattice.pose(next).middle) { @try_step(node, next) }
    }
  }
}

fn Search.try_tips(edit self, node: Int) {
  for tip in tips_from(@plan.piano, @nodes[node].cell.stage.stance) { @try_tip(node, tip) }
}

// The next node to look at. Tips that were put off wait for at most half of what's left of the
// limit, or else a fine grid would use it all up in looking for a way to do without them.
fn Search.next_node(edit self, positions_left: Int) -> Int? {
  if @frontier.peek() is none or positions_left <= @tip_again_at {
    for node in replace(edit @put_off, []) { @try_tips(node) }
    @tip_again_at = positions_left / 2
  }

  @frontier.pop(is_more_promising)?.node
}

fn Search.travel_cost(self, travel: F64, gap: F64) -> F64 {
  crowding = max(1.0 - (gap - @margin) / comfortable_gap, 0.0)
  travel * (1.0 + crowding_cost * crowding * crowding)
}

// Keeps a cheaper way to a node.
inline fn Search.improve(edit self, at: Int, node: Node) {
  @nodes[at] = node
  estimate = node.cost + haste * (@walk_to_go(node.cell) + @turn_to_go(node.cell))
  @frontier.push(Candidate { estimate, node: at }, is_more_promising)
}

fn Search.try_step(edit self, from_node: Int, cell: Cell) {
  to_node = @node_at(cell)
  (from, to) = (@nodes[from_node], @nodes[to_node])
  if to.is_settled or not keeps_margin(to.gap, @margin) { return }

  move = @lattice.move_between(from.cell, cell)
  travel = move.travel(@plan.piano.footprint(cell.stage.stance))
  var cost = from.cost + @travel_cost(travel, to.gap)
  if from.momentum.is_reversed_by(move) { cost += reversal_cost }
  if move != @lattice.move_between(@nodes[from.parent].cell, from.cell) {
    cost += change_of_course_cost
  }

  if cost >= to.cost { return }

  drift = @drifts[from.drift]
  if cell.stage is not :untipped and not @area.has(@lattice.pose(cell).middle + drift) { return }

  // The gap can't shrink faster than the piano travels, so a roomy step needs no closer look.
  is_roomy = (from.gap + to.gap - travel) / 2.0 - drift.length() >= @margin
  if not is_roomy and not @near.allows(@true_pose(from), move) { return }

  momentum = from.momentum.after(move)
  @improve(to_node, Node { ..to, cost, parent: u32(from_node), drift: from.drift, momentum })
}

// Where a tip leaves the piano, and the push from there to a cell.
data Landing { pose: Pose, push: Move, cell: Cell }

// The push is back towards where the piano stood, since the tip has just shown there to be room.
fn Search.landing(self, from: Node, tip: Tip) -> Landing {
  pose = @true_pose(from).after(:tip(tip))
  shift = Push.nearest(pose.middle - @lattice.pose(from.cell).middle)
  cell = Cell {
    east: i32(from.cell.east + shift.east / @lattice.grid.step * @lattice.grid.step),
    north: i32(from.cell.north + shift.north / @lattice.grid.step * @lattice.grid.step),
    heading: from.cell.heading,
    stage: stage_after(tip.to),
  }

  Landing { pose, push: :push(Push.nearest(@lattice.pose(cell).middle - pose.middle)), cell }
}

fn Search.try_tip(edit self, from_node: Int, tip: Tip) {
  from = @nodes[from_node]
  Landing { pose, push, cell } = @landing(from, tip)
  (on_grid, stop) = (@lattice.pose(cell).middle, pose.after(push).middle)
  if not [pose.middle, stop, on_grid].all(place => @area.has(place)) or @is_needless(cell) {
    return
  }

  to_node = @node_at(cell)
  to = @nodes[to_node]
  if to.is_settled or not keeps_margin(to.gap, @margin) { return }

  cost = from.cost + @travel_cost(tip.shift.abs(), min(from.gap, to.gap))
  if cost >= to.cost { return }

  if not (@near.allows(@true_pose(from), :tip(tip)) and @near.allows(pose, push)) { return }

  drift = u32(@drifts.size)
  @drifts.push(stop - on_grid)
  @improve(to_node, Node { ..to, cost, parent: u32(from_node), drift, momentum: from.momentum })
}

fn Search.moves_to(self, last: Int) -> List<Move> {
  var moves = List<Move>(), node = last
  while node != 0 {
    (from, to) = (@nodes[@nodes[node].parent], @nodes[node])
    if tip_between(@plan.piano, from.cell.stage.stance, to.cell.stage.stance) is some(tip) {
      moves.append([@landing(from, tip).push, :tip(tip)])
    } else {
      moves.push(@lattice.move_between(from.cell, to.cell))
    }

    node = to.parent
  }

  moves.reverse()
  moves
}
