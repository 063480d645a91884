// The drift that a tip leaves, and all that's done about it.
//
// A tip seldom lands on the grid, so a short push follows it to a cell (`landing`). That push is
// rounded to 0.1 cm, which leaves the piano adrift of the cell by a fraction of a millimetre. Steps
// from cell to cell keep that drift, until the next tip replaces it. Before any tip it's zero.
//
// 1. A node's gap is measured at its cell, but moves are checked from where the piano really is
//    (`true_pose`).
// 2. No push can undo the drift, so the last one misses the end by it. If that would leave the
//    piano within the margin, two slight pivots first trade the drift for another
//    (`nudged_finish`).
// 3. Smoothing can't aim at where the search stopped, since its own last push is rounded too, and
//    the two misses could add up. It aims at the end, eased away from any wall that's at the margin
//    (`eased_end`), which often saves those pivots.
part of search

// The most that the piano is pivoted to change its drift, in tenths of a degree.
const largest_nudge = 10

// A push is rounded by up to 0.05 cm each way. This is a little less, so that it can't cause a tie.
const easing = 0.049

// Millions of nodes share a few drifts, so each holds only a position in the search's list of them.
type DriftId = u32

const no_drift: DriftId = 0

// Where a tip leaves the piano, and the push from there to a cell.
data Landing { pose: Pose, push: Move, cell: Cell }

table stage_after(tipped_onto: Stance) -> Stage {
  :feet   => :set_down
  :end_bc => :on_bc
  :end_da => :on_da
}

// The push is back towards where the piano stood, since the tip has just shown there to be room.
fn Search.landing(self, from: Node, tip: Tip) -> Landing {
  pose = @true_pose(from).after(:tip(tip))
  shift = Push.nearest(pose.middle - @lattice.pose(from.cell).middle)
  step = @lattice.grid.step
  cell = Cell {
    east: i32(from.cell.east + shift.east / step * step),
    north: i32(from.cell.north + shift.north / step * step),
    heading: from.cell.heading,
    stage: stage_after(tip.to),
  }

  Landing { pose, push: :push(Push.nearest(@lattice.pose(cell).middle - pose.middle)), cell }
}

fn Landing.stop(self) -> Point { @pose.after(@push).middle }

fn Search.stays_in_area(self, landing: Landing) -> Bool {
  places = [landing.pose.middle, landing.stop(), @lattice.pose(landing.cell).middle]
  places.all(place => @area.has(place))
}

fn Search.add_drift(edit self, landing: Landing) -> DriftId {
  @drifts.push(landing.stop() - @lattice.pose(landing.cell).middle)
  u32(@drifts.size - 1)
}

fn Search.true_pose(self, node: Node) -> Pose {
  pose = @lattice.pose(node.cell)
  Pose { ..pose, middle: pose.middle + @drifts[node.drift] }
}

// How much less the piano's gap may really be than the one that was measured at its cell.
fn Search.gap_lost_to_drift(self, node: Node) -> F64 { @drifts[node.drift].length() }

// Whether a step from this node would end outside the area, though its cell is inside.
fn Search.drifts_out_of_area(self, from: Node, to: Cell) -> Bool {
  from.drift != no_drift and not @area.has(@lattice.pose(to).middle + @drifts[from.drift])
}

// Two slight pivots and then a push to the end, if it's only the drift that blocks that push.
fn Search.nudged_finish(edit self, node: Node) -> List<Move>? {
  is_blocked_by_drift = @last_push(@lattice.pose(node.cell)) is not none
  if not is_blocked_by_drift { return none }

  from = @true_pose(node)
  for (out, back) in nudges(@plan.piano) {
    if not @allows(from, out) or not @allows(from.after(out), back) { continue }
    if @last_push(from.after(out).after(back)) is some(push) { return [out, back, push] }
  }

  none
}

// Pivoting around a handle, and back around the middle, shifts it by no whole number of tenths.
fn nudges(piano: Piano) -> List<(Move, Move)> {
  var found = List<(Move, Move)>()
  for size in reverse 1..=largest_nudge {
    for handle in piano.on_feet.handles {
      for turn in [size, -size] {
        found.push((:pivot(Pivot { handle, turn }), :pivot(Pivot { handle: middle, turn: -turn })))
      }
    }
  }

  found
}

// The plan's end, moved so that a rounded push to it errs away from any wall that's at the margin.
// That push may then be rounded too far away to count as arriving.
pub fn eased_end(plan: Plan, margin: F64) -> Pose {
  obstructions = Obstructions(plan, margin)
  faces = obstructions.faces(:on_feet)
  var eased = plan.end
  for way in [point(1.0, 0.0), point(-1.0, 0.0), point(0.0, 1.0), point(0.0, -1.0)] {
    shift = way * easing
    missed = Pose { ..plan.end, middle: plan.end.middle + shift }
    if not Sweep.standing(plan.piano, missed).clears(faces, margin) { eased.middle -= shift }
  }

  eased
}
