// Replaces stretches of a route with a single push, or with one push and one pivot or tip.
//
// It marks waypoints along the route, and finds the least effort to reach each from an earlier one.
import ./effort { Judge, Progress }
import ./moves { Move, Pivot, Pose, Push, tidy, tip_between, turn_between }
import ./piano { Piano, middle }

// A move has a waypoint for each so many centimetres, up to the most pieces.
const waypoint_spacing = 8.0
const most_pieces = 8

// A shortcut skips at most this many waypoints. Later passes join what's left.
const longest_shortcut = 48

// The first `done` of a move's `pieces`.
fn part_of(move: Move, done: Int, pieces: Int) -> Move {
  match move {
    :push(push) =>
      :push(Push { east: push.east * done / pieces, north: push.north * done / pieces })
    :pivot(pivot) => {
      whole_degrees = pivot.turn * done / pieces / 10 * 10
      :pivot(Pivot { ..pivot, turn: whole_degrees })
    }
    :tip(_) => panic("a tip is made in one piece")
  }
}

fn waypoints(judge: Judge, start: Pose, moves: [Move], goal: Pose) -> List<Pose> {
  var poses = List<Pose>(), from = start
  for move in moves {
    pieces = if move is :tip(_) {
      1
    } else {
      (move.travel(judge.piano.footprint(from.stance)) / waypoint_spacing).to_int_clamped(
        1,
        most_pieces,
      )
    }

    poses.push(from)
    for done in 1..pieces { poses.push(from.after(part_of(move, done, pieces))) }
    from = from.after(move)
  }

  poses.push(goal)
  poses
}

// The simple ways from one pose to another, ignoring walls. Either move of a pair may be empty.
fn connections(piano: Piano, from: Pose, to: Pose, only_middle: Bool) -> List<[Move; 2]> {
  if from.stance != to.stance { return connections_by_tip(piano, from, to) }

  turn = turn_between(from.heading, to.heading)
  var ways = List<[Move; 2]>()
  for handle in piano.footprint(from.stance).handles {
    if only_middle and handle != middle { continue }
    pivot: Move = :pivot(Pivot { handle, turn })
    push: Move = :push(Push.nearest(to.middle - from.after(pivot).middle))
    ways.push([pivot, push])
    if turn == 0 { break }
    ways.push([push, pivot])
  }

  ways
}

fn connections_by_tip(piano: Piano, from: Pose, to: Pose) -> List<[Move; 2]> {
  if from.heading != to.heading { return [] }
  tip: Move = :tip(tip_between(piano, from.stance, to.stance) else return [])
  push: Move = :push(Push.nearest(to.middle - from.after(tip).middle))
  [[tip, push], [push, tip]]
}

// The best known way to a waypoint: from an earlier one, by these moves.
data Arrival { progress: Progress, previous: Int, moves: [Move; 2] }

// Another route from `start` to `goal`, which may be kept to pivots around the middle. Pushes are
// rounded, so it can miss a waypoint by a fraction of a millimetre, and where that matters it may
// be none.
pub fn shortcut(
  judge: Judge,
  start: Pose,
  moves: [Move],
  goal: Pose,
  only_middle: Bool,
) -> List<Move>? {
  poses = waypoints(judge, start, moves, goal)
  var arrivals: List<Arrival?> = [none]
  for index in 1..poses.size {
    var best: Arrival? = none
    for previous in max(index - longest_shortcut, 0)..index {
      from = if previous == 0 {
        Progress { pose: start }
      } else {
        arrivals[previous]?.progress else continue
      }

      for way in connections(judge.piano, from.pose, poses[index], only_middle) {
        budget = best?.progress.effort else F64.infinity()
        progress = judge.try_moves(from, way, budget) else continue
        best = Arrival { progress, previous, moves: way }
      }
    }

    arrivals.push(best)
  }

  var backwards = List<Move>(), at = poses.size - 1
  while at > 0 {
    arrival = try arrivals[at]
    backwards.extend([arrival.moves[1], arrival.moves[0]])
    at = arrival.previous
  }

  tidy(backwards.reversed())
}
