// An A* search over a grid of positions and angles, which prefers roomy routes with few reversals.
//
// The grid's positions are counted from the start, and its angles include the start's and the
// end's. Each step is a real move, which is only taken if it keeps the margin all the way.
//
// The whole grid is used near walls and near the end. In the open, the search strides over it on
// every second, fourth or eighth line, and so on. Otherwise a large room would use up the limit
// before the piano had tried the door.
//
// A tip seldom lands on the grid, so a short push follows it there. That push is rounded, which
// leaves the piano adrift of its cells by a fraction of a millimetre. Moves are checked from where
// it really is. No push can undo the drift, so if it would leave the piano within the margin at its
// end, a slight pivot trades it for another.
//
// Tips are only tried when they're needed, so the first two cost no more than the ground that they
// cover. Standing it on end again is put off until there's nothing else to try.
import ./geometry { Area, Point, direction, distance, point }
import ./moves {
  Heading, Momentum, Move, Pivot, Pose, Push, Tip, from_tenths, full_turn, heading_of, radians,
  tip_between, tips_from, turn_between,
}
import ./piano { Stance, middle }
import ./plan { Plan }
import ./surroundings { Surroundings }
import ./sweep { keeps_margin }
import ./walking { WalkingMap }

// Costs are in centimetres of pushing in the open.
pub const reversal_cost = 60.0
const change_of_course_cost = 3.0

// More room than this, beyond the margin, is no better.
pub const comfortable_gap = 20.0

// A step at the very margin costs this many times its length, on top of that length.
const crowding_cost = 3.0

// Overrating the distance to go finds a route much sooner, and smoothing makes up the difference.
const haste = 1.5

// Strides stop growing at this gap, unless the plan is so large that it needs longer ones.
const open_floor_gap = 80.0

// The most that the piano is pivoted to change its drift, in tenths of a degree.
const largest_nudge = 10

// In tenths of a centimetre and of a degree.
pub data Grid { step: Int, turn: Int } where step >= 1, 1 <= turn <= full_turn / 4

pub type Ending = arrived | ran_out | hit_limit

pub data Attempt {
  grid: Grid,
  with_tips: Bool = false,  // Whether tips were tried.
  ending: Ending,
  positions: Int,  // How many the piano reached.
  // These lead to the end, or else to the closest approach.
  moves: List<Move>,
  shortfall: F64,  // This is only for comparing attempts. Lower is closer.
}

// A box that's back on its feet is kept apart from one that has never left them.
table Stage | stance: Stance {
  untipped  | :feet
  on_bc     | :end_bc
  on_da     | :end_da
  set_down  | :feet
}

table stage_after(tipped_onto: Stance) -> Stage {
  :feet   => :set_down
  :end_bc => :on_bc
  :end_da => :on_da
}

// Tenths of a centimetre from the start, and a position in the list of headings.
// The start is all zeros.
data Cell { east: i32, north: i32, heading: u16, stage: Stage = :untipped }

// The cheapest known way to a cell.
data Node {
  cell: Cell,
  gap: F64,  // This is measured with no drift.
  cost: F64 = F64.infinity(),
  parent: u32 = 0,
  drift: u32 = 0,  // This is a position in the list of drifts.
  momentum: Momentum = Momentum {},
  is_settled: Bool = false,
}

data Candidate { estimate: F64, node: Int }

fn is_more_promising(a: Candidate, b: Candidate) -> Bool { a.estimate < b.estimate }

type Search {
  plan: read Plan,
  walk: read WalkingMap,
  grid: Grid,
  margin: F64,
  area: Area,
  radii: List<F64>,  // There's one for each stance that's tried.
  headings: List<Heading>,
  facings: List<Point>,
  near: Surroundings,
  drifts: List<Point> = [point(0.0, 0.0)],
  nodes: List<Node> = [],  // The first is the start.
  by_cell: Map<Cell, Int> = Map(),
  frontier: Heap<Candidate> = Heap(),
  put_off: List<Int> = [],  // These nodes could be stood on end again.
  tip_again_at: Int = Int.max_value(),
}

// The start has to keep the margin. The search gives up once it has reached `limit` positions.
// `with_tips` is only for a box that has the ceiling to tip under.
pub fn search(
  plan: Plan,
  walk: WalkingMap,
  grid: Grid,
  margin: F64,
  limit: Int,
  with_tips: Bool = false,
) -> Attempt {
  claim result.with_tips == with_tips

  var state = Search(plan, walk, grid, margin, with_tips)
  var closest = 0, least_shortfall = F64.infinity(), positions = 0, ending = Ending.ran_out
  while state.next_node(limit - positions) is some(node) {
    if state.nodes[node].is_settled or state.is_needless(state.nodes[node].cell) { continue }
    if positions >= limit {
      ending = :hit_limit
      break
    }

    state.nodes[node].is_settled = true
    positions += 1
    cell = state.nodes[node].cell
    if state.last_moves(node) is some(last) {
      moves = state.moves_to(node) + last
      return Attempt { grid, with_tips, ending: :arrived, positions, moves, shortfall: 0.0 }
    }

    // Getting nearer matters much more than facing the right way.
    shortfall = state.walk_to_go(cell) + 0.1 * state.turn_to_go(cell)
    if shortfall < least_shortfall { (closest, least_shortfall) = (node, shortfall) }
    state.expand(node, with_tips)
  }

  Attempt {
    grid,
    with_tips,
    ending,
    positions,
    moves: state.moves_to(closest),
    shortfall: least_shortfall,
  }
}

fn Search.new(plan: Plan, walk: WalkingMap, grid: Grid, margin: F64, with_tips: Bool) -> Search {
  var headings: List<Heading> = [plan.start.heading, plan.end.heading]
  for heading in 0..full_turn by grid.turn { headings.push(heading) }
  headings.sort_by(heading => heading_of(heading - plan.start.heading))
  headings.dedup()

  // No move is longer than the gap that it starts with, or than the last push, of up to two steps.
  open_floor = max(open_floor_gap, plan.area().extent().length() / 100.0)
  horizon = margin + max(open_floor, 2.0 * from_tenths(grid.step) + 1.0)
  piano = plan.piano
  stances = Stance.all.filter(stance => with_tips or stance is :feet)
  var state = Search {
    plan,
    walk,
    grid,
    margin,
    area: plan.area(),
    radii: stances.map(stance => piano.footprint(stance).radius()),
    facings: headings.map(heading => direction(radians(heading))),
    headings,
    near: Surroundings(plan, margin, horizon),
  }

  start = state.node_at(Cell { east: 0, north: 0, heading: 0 })
  state.nodes[start].cost = 0.0
  state.frontier.push(Candidate { estimate: 0.0, node: start }, is_more_promising)
  state
}

fn Search.pose(self, cell: Cell) -> Pose {
  offset = Push { east: cell.east, north: cell.north }
  Pose {
    middle: @plan.start.middle + offset.shift(),
    heading: @headings[cell.heading],
    stance: cell.stage.stance,
  }
}

fn Search.true_pose(self, node: Node) -> Pose {
  pose = @pose(node.cell)
  Pose { ..pose, middle: pose.middle + @drifts[node.drift] }
}

// Whether the piano has already been here without tipping.
fn Search.is_needless(self, cell: Cell) -> Bool {
  cell.stage is :set_down
    and @by_cell.get(Cell { ..cell, stage: :untipped }) is some(node)
    and @nodes[node].is_settled
}

fn Search.walk_to_go(self, cell: Cell) -> F64 { @walk.distance_from(@pose(cell).middle) }

fn Search.turn_to_go(self, cell: Cell) -> F64 {
  @radii[Int(Stance.feet)] * radians(turn_between(@headings[cell.heading], @plan.end.heading)).abs()
}

fn Search.node_at(edit self, cell: Cell) -> Int {
  if @by_cell.get(cell) is some(known) { return known }
  gap = @near.gap(cell.stage.stance, @pose(cell).middle, @facings[cell.heading])
  @by_cell[cell] = @nodes.size
  @nodes.push(Node { cell, gap })
  @nodes.size - 1
}

// The moves from this node to the end, which needn't be on the grid.
fn Search.last_moves(edit self, node: Int) -> List<Move>? {
  pose = @true_pose(@nodes[node])
  if pose.heading != @plan.end.heading or pose.stance is not :feet { return none }
  if distance(pose.middle, @plan.end.middle) > 2.0 * from_tenths(@grid.step) { return none }
  if @finish(pose, []) is some(moves) { return moves }

  is_blocked_by_drift = @finish(@pose(@nodes[node].cell), []) is not none
  if not is_blocked_by_drift { return none }

  // Pivoting around a handle, and back around the middle, shifts it by no whole number of tenths.
  for size in reverse 1..=largest_nudge {
    for handle in @plan.piano.on_feet.handles {
      for turn in [size, -size] {
        out: Move = :pivot(Pivot { handle, turn })
        back: Move = :pivot(Pivot { handle: middle, turn: -turn })
        if @finish(pose, [out, back]) is some(moves) { return moves }
      }
    }
  }

  none
}

// These pivots and then a push to the end, if all of them are allowed.
fn Search.finish(edit self, from: Pose, pivots: [Move]) -> List<Move>? {
  push: Move = :push(Push.nearest(@plan.end.middle - from.after_all(pivots).middle))
  moves = pivots + [push]
  var pose = from
  for move in moves {
    if not @near.allows(pose, move) { return none }
    pose = pose.after(move)
    if not @area.has(pose.middle) { return none }
  }

  moves
}

fn Search.move_between(self, from: Cell, to: Cell) -> Move {
  if from.heading == to.heading {
    return :push(Push { east: to.east - from.east, north: to.north - from.north })
  }

  :pivot(Pivot {
    handle: middle,
    turn: turn_between(@headings[from.heading], @headings[to.heading]),
  })
}

// The most steps of this length that fit in half the room. It's a power of two, and at least 1.
fn steps_per_stride(room: F64, step: F64) -> Int {
  var steps = 1
  while F64(steps * 2) * step <= room / 2.0 { steps *= 2 }
  steps
}

// The nearest multiples of `stride` on either side of `at`.
fn multiple_below(at: Int, stride: Int) -> Int { (at - 1).floor_div(stride) * stride }

fn multiple_above(at: Int, stride: Int) -> Int { (at.floor_div(stride) + 1) * stride }

// A piano that's between strides first turns to join them, and then slides to join them. If it
// could do anything else, it would fill in the lines that the strides leave out.
fn Search.expand(edit self, node: Int, with_tips: Bool) {
  cell = @nodes[node].cell
  room = min(@nodes[node].gap - @margin, distance(@pose(cell).middle, @plan.end.middle))
  steps = steps_per_stride(room, from_tenths(@grid.step))
  stride = steps * @grid.step
  most_turns = min(steps, max(@headings.size / 8, 1))
  radius = @radii[Int(cell.stage.stance)]
  turn_stride = min(steps_per_stride(room, radius * radians(@grid.turn)), most_turns)
  is_turn_in_stride = Int(cell.heading) % turn_stride == 0
  is_place_in_stride = Int(cell.east) % stride == 0 and Int(cell.north) % stride == 0

  if is_turn_in_stride {
    for east in multiple_below(cell.east, stride)..=multiple_above(cell.east, stride) by stride {
      for north in multiple_below(cell.north, stride)..=multiple_above(
        cell.north, stride,
      ) by stride {
        next = Cell { ..cell, east: i32(east), north: i32(north) }
        if next != cell and @area.has(@pose(next).middle) { @try_step(node, next) }
      }
    }
  }

  if is_place_in_stride or not is_turn_in_stride {
    below =
      multiple_below(if cell.heading == 0 { @headings.size } else { cell.heading }, turn_stride)
    above = multiple_above(cell.heading, turn_stride)
    for heading in [below, if above < @headings.size { above } else { 0 }] {
      @try_step(node, Cell { ..cell, heading: u16(heading) })
    }
  }

  if with_tips and is_place_in_stride and is_turn_in_stride {
    if cell.stage is :set_down { @put_off.push(node) } else { @try_tips(node) }
  }
}

fn Search.try_tips(edit self, node: Int) {
  for tip in tips_from(@plan.piano, @nodes[node].cell.stage.stance) { @try_tip(node, tip) }
}

// The next node to look at. Tips that were put off wait for at most half of what's left of the
// limit, or else a fine grid would use it all up in looking for a way to do without them.
fn Search.next_node(edit self, positions_left: Int) -> Int? {
  if @frontier.peek() is none or positions_left <= @tip_again_at {
    for node in replace(edit @put_off, []) { @try_tips(node) }
    @tip_again_at = positions_left / 2
  }

  @frontier.pop(is_more_promising)?.node
}

fn Search.travel_cost(self, travel: F64, gap: F64) -> F64 {
  crowding = max(1.0 - (gap - @margin) / comfortable_gap, 0.0)
  travel * (1.0 + crowding_cost * crowding * crowding)
}

// Keeps a cheaper way to a node.
inline fn Search.improve(edit self, at: Int, node: Node) {
  @nodes[at] = node
  estimate = node.cost + haste * (@walk_to_go(node.cell) + @turn_to_go(node.cell))
  @frontier.push(Candidate { estimate, node: at }, is_more_promising)
}

fn Search.try_step(edit self, from_node: Int, cell: Cell) {
  to_node = @node_at(cell)
  (from, to) = (@nodes[from_node], @nodes[to_node])
  if to.is_settled or not keeps_margin(to.gap, @margin) { return }

  move = @move_between(from.cell, cell)
  travel = move.travel(@plan.piano.footprint(cell.stage.stance))
  var cost = from.cost + @travel_cost(travel, to.gap)
  if from.momentum.is_reversed_by(move) { cost += reversal_cost }
  if move != @move_between(@nodes[from.parent].cell, from.cell) { cost += change_of_course_cost }
  if cost >= to.cost { return }

  drift = @drifts[from.drift]
  if cell.stage is not :untipped and not @area.has(@pose(cell).middle + drift) { return }

  // The gap can't shrink faster than the piano travels, so a roomy step needs no closer look.
  is_roomy = (from.gap + to.gap - travel) / 2.0 - drift.length() >= @margin
  if not is_roomy and not @near.allows(@true_pose(from), move) { return }

  momentum = from.momentum.after(move)
  @improve(to_node, Node { ..to, cost, parent: u32(from_node), drift: from.drift, momentum })
}

// Where a tip leaves the piano, and the push from there to a cell.
data Landing { pose: Pose, push: Move, cell: Cell }

// The push is back towards where the piano stood, since the tip has just shown there to be room.
fn Search.landing(self, from: Node, tip: Tip) -> Landing {
  pose = @true_pose(from).after(:tip(tip))
  shift = Push.nearest(pose.middle - @pose(from.cell).middle)
  cell = Cell {
    east: i32(from.cell.east + shift.east / @grid.step * @grid.step),
    north: i32(from.cell.north + shift.north / @grid.step * @grid.step),
    heading: from.cell.heading,
    stage: stage_after(tip.to),
  }

  Landing { pose, push: :push(Push.nearest(@pose(cell).middle - pose.middle)), cell }
}

fn Search.try_tip(edit self, from_node: Int, tip: Tip) {
  from = @nodes[from_node]
  Landing { pose, push, cell } = @landing(from, tip)
  (on_grid, stop) = (@pose(cell).middle, pose.after(push).middle)
  if not [pose.middle, stop, on_grid].all(place => @area.has(place)) or @is_needless(cell) {
    return
  }

  to_node = @node_at(cell)
  to = @nodes[to_node]
  if to.is_settled or not keeps_margin(to.gap, @margin) { return }

  cost = from.cost + @travel_cost(tip.shift.abs(), min(from.gap, to.gap))
  if cost >= to.cost { return }

  if not (@near.allows(@true_pose(from), :tip(tip)) and @near.allows(pose, push)) { return }

  drift = u32(@drifts.size)
  @drifts.push(stop - on_grid)
  @improve(to_node, Node { ..to, cost, parent: u32(from_node), drift, momentum: from.momentum })
}

fn Search.moves_to(self, last: Int) -> List<Move> {
  var moves = List<Move>(), node = last
  while node != 0 {
    (from, to) = (@nodes[@nodes[node].parent], @nodes[node])
    if tip_between(@plan.piano, from.cell.stage.stance, to.cell.stage.stance) is some(tip) {
      moves.append([@landing(from, tip).push, :tip(tip)])
    } else {
      moves.push(@move_between(from.cell, to.cell))
    }

    node = to.parent
  }

  moves.reverse()
  moves
}
