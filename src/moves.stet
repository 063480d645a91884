// Where the piano is, and the pushes, pivots and tips that carry it somewhere else.
//
// Pushes and pivots are whole tenths of a centimetre or a degree. So the numbers that the helpers
// read, the ones that are animated and the ones that are checked against the walls are the same.
import ./geometry { Area, Point, direction, point }
import ./piano { Footprint, Handle, Piano, Stance }

pub const full_turn = 3600

pub fn from_tenths(tenths: Int) -> F64 { F64(tenths) / 10.0 }

pub fn to_tenths(amount: F64) -> Int {
  (amount * 10.0).round().to_int() else panic("a plan's numbers are finite and limited")
}

pub fn radians(tenths: Int) -> F64 { from_tenths(tenths).to_radians() }

// Tenths of a degree, anticlockwise.
pub type Heading = Int where 0 <= it < full_turn

pub fn heading_of(tenths: Int) -> Heading { tenths.floor_mod(full_turn) }

// The smaller of the two turns that lead from one heading to another.
pub fn turn_between(from: Heading, to: Heading) -> Int {
  claim result.abs() <= full_turn / 2
  claim heading_of(from + result) == to

  turn = heading_of(to - from)
  if turn > full_turn / 2 { turn - full_turn } else { turn }
}

pub data Pose { middle: Point, heading: Heading, stance: Stance = :feet }

// Where on the floor a point of the piano is.
pub fn Pose.place(self, on_piano: Point) -> Point {
  @middle + on_piano.rotate(direction(radians(@heading)))
}

pub fn Pose.outline(self, piano: Piano) -> List<Point> {
  facing = direction(radians(@heading))
  piano.footprint(@stance).outline.map(corner => @middle + corner.rotate(facing))
}

pub data Push { east: Int, north: Int }

// The push that comes closest to this displacement.
pub fn Push.nearest(shift: Point) -> Push {
  Push { east: to_tenths(shift.x), north: to_tenths(shift.y) }
}

pub fn Push.shift(self) -> Point { point(from_tenths(@east), from_tenths(@north)) }

// The handle stays still, and a positive turn is anticlockwise.
pub data Pivot { handle: Handle, turn: Int }

// A box rolls over the bottom edge of one end. That carries its middle `shift` centimetres along
// its length, towards end BC, and leaves its heading as it was.
pub data Tip { from: Stance, to: Stance, shift: F64 }

// The tips that a piano can make from this stance, given the room.
pub fn tips_from(piano: Piano, from: Stance) -> List<Tip> {
  box = piano.box else return []
  shift = (box.length + box.height) / 2.0
  match from {
    :feet => [Tip { from, to: :end_bc, shift }, Tip { from, to: :end_da, shift: -shift }]
    :end_bc => [Tip { from, to: :feet, shift: -shift }]
    :end_da => [Tip { from, to: :feet, shift }]
  }
}

// The tip from one stance to another, if there is one.
pub fn tip_between(piano: Piano, from: Stance, to: Stance) -> Tip? {
  tips_from(piano, from).first_where(tip => tip.to == to)
}

// The rectangle that both footprints make, measured from the middle of the first.
fn Tip.outline(self, piano: Piano) -> List<Point> {
  landed = piano.footprint(@to).outline.map(corner => corner + point(@shift, 0.0))
  Area { low, high } = Area.around(piano.footprint(@from).outline + landed)
  [point(low.x, high.y), high, point(high.x, low.y), low]
}

pub type Move = push(Push) | pivot(Pivot) | tip(Tip)

pub fn Move.is_empty(self) -> Bool {
  match self {
    :push(push) => push.east == 0 and push.north == 0
    :pivot(pivot) => pivot.turn == 0
    :tip(_) => false
  }
}

// How far the fastest point of the piano travels. For a tip, it's how far the middle does.
pub fn Move.travel(self, footprint: Footprint) -> F64 {
  match self {
    :push(push) => push.shift().length()
    :pivot(pivot) => footprint.reach(pivot.handle.at) * radians(pivot.turn).abs()
    :tip(tip) => tip.shift.abs()
  }
}

// How tall the piano counts as being, throughout a move that it begins in this stance.
pub fn Move.height(self, piano: Piano, stance: Stance) -> F64? {
  if self is :tip(_) { piano.tipping_height() } else { piano.height(stance) }
}

// How broad a mover takes the piano to be, in a move that it begins in this stance. A box tips
// along its length, so then it's the depth.
pub fn Move.breadth(self, piano: Piano, stance: Stance) -> F64 {
  footprint = piano.footprint(stance)
  if self is :tip(_) { footprint.bounds.extent().y } else { footprint.breadth() }
}

pub fn Pose.after(self, move: Move) -> Pose {
  match move {
    :push(push) => Pose { ..self, middle: @middle + push.shift() }
    :pivot(pivot) => {
      held = @place(pivot.handle.at)
      heading = heading_of(@heading + pivot.turn)
      Pose { ..self, middle: held - pivot.handle.at.rotate(direction(radians(heading))), heading }
    }
    :tip(tip) => Pose { ..self, middle: @place(point(tip.shift, 0.0)), stance: tip.to }
  }
}

// Where the first `count` moves leave the piano, if each begins where the one before it ended.
pub spec fn reached(start: Pose, moves: [Move], count: Int) -> Pose {
  if 0 < count <= moves.size {
    reached(start, moves, count - 1).after(moves[count - 1])
  } else {
    start
  }
}

pub fn Pose.after_all(self, moves: [Move]) -> Pose {
  claim identical(result, reached(self, moves, moves.size))

  var pose = self
  for i, move in moves {
    invariant identical(pose, reached(self, moves, i))

    pose = pose.after(move)
  }

  pose
}

// Where a point of the piano is when a fraction of the move has been made.
pub fn Pose.place_during(self, on_piano: Point, move: Move, fraction: F64) -> Point {
  match move {
    :push(push) => @place(on_piano) + push.shift() * fraction
    :pivot(pivot) => {
      held = @place(pivot.handle.at)
      held + (@place(on_piano) - held).rotate(direction(radians(pivot.turn) * fraction))
    }
    :tip(tip) => @place(on_piano + point(tip.shift * fraction, 0.0))
  }
}

// Throughout a tip, the piano counts as covering both of its footprints.
pub fn Pose.outline_during(self, piano: Piano, move: Move, fraction: F64) -> List<Point> {
  if move is :tip(tip) { return tip.outline(piano).map(corner => @place(corner)) }
  piano.footprint(@stance).outline.map(corner => @place_during(corner, move, fraction))
}

// The two faces of a box that are seen from above, when a fraction of a tip has been made: the one
// that was uppermost, and the one that will be.
pub fn Pose.faces_during(
  self,
  piano: Piano,
  tip: Tip,
  fraction: F64,
) -> (List<Point>, List<Point>) {
  half = piano.footprint(@stance).bounds.high
  way = tip.shift.sign()
  turned = direction((90.0 * fraction).to_radians())

  // These are measured along the floor from the middle, in the way that it rolls.
  back = half.x - 2.0 * half.x * turned.x
  front = half.x + 2.0 * (tip.shift.abs() - half.x) * turned.y
  ridge = back + front - half.x
  faces = [(ridge, front), (back, ridge)].map(((from, to)) => {
    corners = [point(from, half.y), point(to, half.y), point(to, -half.y), point(from, -half.y)]
    corners.map(corner => @place(point(way * corner.x, corner.y)))
  })

  (faces[0], faces[1])
}

// The latest push and the latest turn, which decide whether the next move is a reversal.
pub data Momentum { push: Push = Push { east: 0, north: 0 }, turn: Int = 0 }

// A reversal pushes more than 120° away from the previous push, or turns against the previous
// pivot. Going round a square corner is often a little over 90°, and isn't backing up.
pub fn Momentum.is_reversed_by(self, move: Move) -> Bool {
  match move {
    :push(push) => {
      (now, before) = (push.shift(), @push.shift())
      now.dot(before) < -0.5 * now.length() * before.length()
    }
    :pivot(pivot) => pivot.turn.sign() * @turn.sign() < 0
    :tip(_) => false
  }
}

pub fn Momentum.after(self, move: Move) -> Momentum {
  match move {
    :push(push) => Momentum { ..self, push }
    :pivot(pivot) => Momentum { ..self, turn: pivot.turn }
    :tip(_) => self
  }
}

pub fn count_reversals(moves: [Move]) -> Int {
  var momentum = Momentum {}, count = 0
  for move in moves {
    if momentum.is_reversed_by(move) { count += 1 }
    momentum = momentum.after(move)
  }

  count
}

pub fn count_tips(moves: [Move]) -> Int { moves.count(move => move is :tip(_)) }

// The one move that covers the same ground as these two, if there is one.
fn join(first: Move, second: Move) -> Move? {
  match (first, second) {
    (:push(a), :push(b)) if a.east * b.north == a.north * b.east =>
      :push(Push { east: a.east + b.east, north: a.north + b.north })
    (:pivot(a), :pivot(b)) if a.handle == b.handle => :pivot(Pivot { ..a, turn: a.turn + b.turn })
    else => none
  }
}

fn is_tipped_back(first: Move, second: Move) -> Bool {
  first is :tip(there) and second is :tip(back) and there.from == back.to
}

// Drops empty moves and tips that are undone at once, and joins pushes along one line and pivots
// around one point.
pub fn tidy(moves: [Move]) -> List<Move> {
  claim every move in result { not move.is_empty() }

  var tidied = List<Move>()
  for move in moves {
    if tidied.last() is some(last) and is_tipped_back(last, move) {
      _ = tidied.pop()
      continue
    }

    var next = move
    if tidied.last() is some(last) and join(last, move) is some(both) {
      next = both
      _ = tidied.pop()
    }

    if not next.is_empty() { tidied.push(next) }
  }

  tidied
}
