// Improves a route by small changes to its moves, keeping each one that saves effort.
//
// Shortcuts only pass through places that the search visited. Tweaks can leave them, to centre the
// piano in a doorway, straighten a push or do without a move.
import ./effort { Judge, Progress }
import ./geometry { Point }
import ./moves { Move, Pivot, Pose, Push, tidy }
import ./piano { Handle }

// Moves are tweaked this many at a time, so that the work grows in step with the route's length.
const window = 7
const window_overlap = 3

// In tenths of a centimetre or of a degree.
const nudges = [160, 40, 10, 3]

fn with_move(moves: [Move], at: Int, move: Move) -> List<Move> {
  var changed = copy moves
  changed[at] = move
  changed
}

fn nearest_ten(tenths: Int) -> Int { (tenths + 5).floor_div(10) * 10 }

fn push_variations(push: Push, nudge: Int) -> List<Push> {
  (east, north) = (push.east, push.north)
  options = [
    (0, 0),
    (east, 0),
    (0, north),
    (nearest_ten(east), nearest_ten(north)),
    (east + nudge, north),
    (east - nudge, north),
    (east, north + nudge),
    (east, north - nudge),
  ]

  options.map(((x, y)) => Push { east: x, north: y }).filter(option => option != push)
}

// Only a push can pass a tip, since the other moves depend on what the piano is standing on.
fn can_swap(first: Move, second: Move) -> Bool {
  match (first, second) {
    (:tip(_), other) | (other, :tip(_)) => other is :push(_)
    else => true
  }
}

// Changes to the move at `at`. They keep the total turn, but may end in the wrong place.
fn variations(moves: [Move], at: Int, nudge: Int, handles: [Handle]) -> List<List<Move>> {
  var found = match moves[at] {
    :push(push) => push_variations(push, nudge).map(other => with_move(moves, at, :push(other)))
    :pivot(pivot) => pivot_variations(moves, at, pivot, nudge, handles)
    :tip(_) => []
  }

  if at + 1 < moves.size and can_swap(moves[at], moves[at + 1]) {
    found.push(with_move(with_move(moves, at, moves[at + 1]), at + 1, moves[at]))
  }

  found
}

fn pivot_variations(
  moves: [Move],
  at: Int,
  pivot: Pivot,
  nudge: Int,
  handles: [Handle],
) -> List<List<Move>> {
  var found = List<List<Move>>()
  for handle in handles {
    if handle != pivot.handle {
      found.push(with_move(moves, at, :pivot(Pivot { ..pivot, handle })))
    }
  }

  // Hand some or all of the turn to another pivot.
  for other_at, move in moves {
    :pivot(other) = move else continue
    if other_at == at { continue }
    for amount in [max(nearest_ten(nudge), 10), pivot.turn] {
      given = with_move(moves, at, :pivot(Pivot { ..pivot, turn: pivot.turn - amount }))
      found.push(with_move(given, other_at, :pivot(Pivot { ..other, turn: other.turn + amount })))
    }
  }

  found
}

fn lengthened(moves: [Move], at: Int, extra: Point) -> List<Move> {
  :push(push) = moves[at] else panic("only a push is lengthened")
  with_move(moves, at, :push(Push.nearest(push.shift() + extra)))
}

// The ways to make up for a change at `changed`, which left the moves `miss` short of their goal.
// One push takes all of it, or two share it and keep their directions.
fn repairs(moves: [Move], changed: Int, miss: Point) -> List<List<Move>> {
  if Move.push(Push.nearest(miss)).is_empty() { return [copy moves] }

  var pushes = List<(Int, Point)>()
  for at, move in moves {
    if at != changed and move is :push(push) { pushes.push((at, push.shift().normalize_or_zero())) }
  }

  var found = pushes.map(((at, _)) => lengthened(moves, at, miss))
  for i, (first, u) in pushes {
    for (second, v) in pushes[i + 1..] {
      if u.cross(v).abs() < 0.1 { continue }
      share = Push.nearest(u * (miss.cross(v) / u.cross(v))).shift()
      found.push(lengthened(lengthened(moves, first, share), second, miss - share))
    }
  }

  found
}

// Keeps tweaking a few moves until nothing helps. They still lead from `from` to `goal`.
fn climb(judge: Judge, from: Progress, stretch: [Move], goal: Point) -> List<Move> {
  var best = copy stretch, least = judge.effort(from, stretch)
  for nudge in nudges {
    var has_improved = true
    while has_improved {
      has_improved = false
      for at in 0..stretch.size {
        footprint = judge.piano.footprint(from.pose.after_all(best[..at]).stance)
        for varied in variations(best, at, nudge, footprint.handles) {
          for repaired in repairs(varied, at, goal - from.pose.after_all(varied).middle) {
            progress = judge.try_moves(from, repaired, least - 0.5) else continue
            (best, least, has_improved) = (repaired, progress.effort, true)
          }
        }
      }
    }
  }

  tidy(best)
}

// A route to the same goal that takes no more effort.
pub fn tweak(judge: Judge, start: Pose, route: [Move], goal: Pose) -> List<Move> {
  beginning = Progress { pose: start }
  var moves = copy route, least = judge.effort(beginning, route), first = 0
  while first < moves.size {
    last = min(first + window, moves.size)
    from = judge.try_moves(beginning, moves[..first], F64.infinity()) else return moves

    // Aim to cancel the whole route's rounding, so that it doesn't build up from tweak to tweak.
    miss = goal.middle - start.after_all(moves).middle
    stretch = climb(judge, from, moves[first..last], start.after_all(moves[..last]).middle + miss)

    // The later moves shift by a fraction of a millimetre, so they're judged again too.
    is_at_the_end = last == moves.size
    candidate = tidy(moves[..first] + stretch + moves[last..])
    if judge.try_moves(beginning, candidate, least) is some(progress) {
      (moves, least) = (candidate, progress.effort)
    }

    if is_at_the_end { break }
    first += max(stretch.size - window_overlap, 1)
  }

  moves
}
