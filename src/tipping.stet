// When the search tips a box.
//
// Tips are only tried when they're needed, so the first two cost no more than the ground that they
// cover. Standing it on end again is put off until there's nothing else to try.
part of search

data Tipping {
  put_off: List<Int> = [],           // These nodes could be stood on end again.
  resume_at: Int = Int.max_value(),  // They wait until only this many positions are left.
}

// Tries the tips from a node, now or later, if this search has any.
fn Search.offer_tips(edit self, node: Int) {
  edit tipping = @tipping else return
  if @nodes[node].cell.stage is :set_down { tipping.put_off.push(node) } else { @try_tips(node) }
}

// Tips that were put off wait for at most half of what's left of the limit, or else a fine grid
// would use it all up in looking for a way to do without them.
fn Search.resume_tips_if_due(edit self, positions_left: Int) {
  edit tipping = @tipping else return
  if @frontier.peek() is none or positions_left <= tipping.resume_at {
    tipping.resume_at = positions_left / 2
    for node in replace(edit tipping.put_off, []) { @try_tips(node) }
  }
}

// Whether the piano has already been here without tipping.
fn Search.is_needless(self, cell: Cell) -> Bool {
  cell.stage is :set_down
    and @by_cell.get(Cell { ..cell, stage: :untipped }) is some(node)
    and @nodes[node].is_settled
}

fn Search.try_tips(edit self, node: Int) {
  for tip in tips_from(@plan.piano, @nodes[node].cell.stage.stance) { @try_tip(node, tip) }
}

fn Search.try_tip(edit self, from_node: Int, tip: Tip) {
  from = @nodes[from_node]
  landing = @landing(from, tip)
  if not @stays_in_area(landing) or @is_needless(landing.cell) { return }

  to_node = @node_at(landing.cell)
  to = @nodes[to_node]
  if to.is_settled or not keeps_margin(to.gap, @margin) { return }

  cost = from.cost + @travel_cost(tip.shift.abs(), min(from.gap, to.gap))
  if cost >= to.cost { return }

  is_allowed =
    @near.allows(@true_pose(from), :tip(tip)) and @near.allows(landing.pose, landing.push)
  if not is_allowed { return }

  drift = @add_drift(landing)
  @improve(to_node, Node { ..to, cost, parent: u32(from_node), drift, momentum: from.momentum })
}

// The tip that led from one node to the next, and the push after it. It's none if there was no tip.
fn Search.tip_and_push(self, from: Node, to: Node) -> (Move, Move)? {
  tip = try tip_between(@plan.piano, from.cell.stage.stance, to.cell.stage.stance)
  (:tip(tip), @landing(from, tip).push)
}
