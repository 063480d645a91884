// From a plan to a checked route: tries finer and finer grids, then smooths and audits what it
// finds.
import ./audit
import ./geometry { sides, tolerance }
import ./grid { Grid }
import ./heights { fits_under }
import ./mistakes { Mistake }
import ./moves { Move, Pose, count_tips, from_tenths, full_turn }
import ./plan { Plan }
import ./search { Attempt, search }
import ./smoothing { smooth }
import ./sweep { keeps_margin }
import ./walking { WalkingMap }

pub data Settings {
  margin: F64,  // The least gap to leave, in centimetres.
  grid: Grid?,  // If it's none, the grids are chosen to suit the plan.
  limit: Int,   // The most positions to try on each grid.
}

pub data Route {
  // If it hasn't arrived, these lead to the closest approach.
  moves: List<Move>,
  has_arrived: Bool,
  attempts: List<Attempt>,
}

const usual_grids = [
  Grid { step: 50, turn: 50 },
  Grid { step: 20, turn: 20 },
  Grid { step: 10, turn: 10 },
]

const coarser_grids = [Grid { step: 100, turn: 100 }, Grid { step: 200, turn: 150 }]

// In a large plan with many rooms, the usual first grid might use up the limit, so coarser ones go
// first.
fn grids_for(plan: Plan, settings: Settings) -> List<Grid> {
  if settings.grid is some(chosen) { return [chosen] }

  extent = plan.area().extent()
  var grids: List<Grid> = copy usual_grids[..]
  for coarser in coarser_grids {
    first = grids[0]
    positions = extent.x * extent.y / from_tenths(first.step).powi(2) * F64(full_turn / first.turn)
    if positions > F64(settings.limit) { grids.insert(0, coarser) }
  }

  grids
}

// Whether the piano, standing still, is within the margin of any wall or too low a doorway.
spec fn is_cramped(plan: Plan, pose: Pose, margin: F64) -> Bool {
  boundary = sides(pose.outline(plan.piano))
  plan.walls.any(wall => not keeps_margin(wall.gap(boundary), margin))
    or plan.low_lintels(plan.piano.height(pose.stance), margin)
      .any(lintel => not keeps_margin(lintel.gap(boundary), margin))
}

fn check_standing(plan: Plan, pose: Pose, which: Str, margin: F64) {
  claim fails == is_cramped(plan, pose, margin)

  boundary = sides(pose.outline(plan.piano))
  lintels = plan.low_lintels(plan.piano.height(pose.stance), margin)
  gaps = plan.walls.map(wall => (wall.gap(boundary), wall.line, "this wall")) + lintels.map(
    lintel => (lintel.gap(boundary), lintel.line, "this door, whose doorway is too low for it")
  )
  too_close = gaps.filter(each => not keeps_margin(each.0, margin))
  (gap, line, what) = too_close.min_by(each => each.0) else return
  problem: Text = if gap < tolerance { "touches or overlaps" } else { "is too close to" }
  fail Mistake {
    line,
    message: "at its {which}, the piano {problem} {what}. It needs a gap of {margin} cm (--margin)",
  }
}

fn check_ceiling(plan: Plan, margin: F64) {
  ceiling = plan.ceiling else return
  if fits_under(ceiling.height, plan.piano.height(:feet), margin) { return }
  fail Mistake {
    line: ceiling.line,
    message: "the piano doesn't fit under this ceiling. It needs a gap of {margin} cm (--margin)",
  }
}

// Lower is better. A route beats any closest approach, and then the fewest tips win.
fn rank(attempt: Attempt) -> (Bool, F64) {
  if attempt.ending is :arrived {
    (false, F64(count_tips(attempt.moves)))
  } else {
    (true, attempt.shortfall)
  }
}

fn try_grids(plan: Plan, settings: Settings) -> List<Attempt> {
  // Tips are tried only if there's the ceiling for them, and no grid has found a route without.
  claim if result.any(attempt => attempt.with_tips) {
    plan.can_tip(settings.margin)
      and result.all(attempt => attempt.with_tips or attempt.ending is not :arrived)
  }

  walk = WalkingMap(plan, settings.margin)
  grids = grids_for(plan, settings)
  var attempts = List<Attempt>()
  for grid in grids {
    attempt = search(plan, walk, grid, settings.margin, settings.limit)
    attempts.push(attempt)
    if attempt.ending is :arrived { return attempts }
  }

  if not plan.can_tip(settings.margin) { return attempts }
  for grid in grids {
    attempt = search(plan, walk, grid, settings.margin, settings.limit, with_tips: true)
    attempts.push(attempt)

    // It has to be stood up and set down again, but a finer grid may save any more than that.
    if attempt.ending is :arrived and count_tips(attempt.moves) <= 2 { break }
  }

  attempts
}

pub fn find_route(plan: Plan, settings: Settings) -> Route {
  claim if succeeds { audit.can_be_made(plan, result.moves) }
  claim if succeeds { audit.is_clear(plan, result.moves, settings.margin) }
  claim if succeeds { audit.keeps_headroom(plan, result.moves, settings.margin) }
  claim if succeeds and result.has_arrived { audit.arrives(plan, result.moves) }

  // A plan is refused just when its start or its end is too close to a wall, the top of a door
  // or the ceiling. That also covers a route with no moves, in which the audit has nothing to
  // check.
  claim fails
    == (is_cramped(plan, plan.start, settings.margin)
      or is_cramped(plan, plan.end, settings.margin)
      or (plan.ceiling is some(ceiling)
        and not fits_under(ceiling.height, plan.piano.height(:feet), settings.margin)))

  // There's always a grid to report, and the route has arrived just when one of them got through.
  claim if succeeds {
    result.attempts.size > 0
      and result.has_arrived == result.attempts.any(attempt => attempt.ending is :arrived)
  }

  check_ceiling(plan, settings.margin)
  check_standing(plan, plan.start, "start", settings.margin)
  check_standing(plan, plan.end, "end", settings.margin)

  attempts = try_grids(plan, settings)
  best = attempts.min_by(rank) else panic("there's always a grid")
  has_arrived = best.ending is :arrived
  moves = smooth(plan, best.moves, settings.margin)
  if not audit.can_be_made(plan, moves) { panic("the route has a move that can't be made") }
  if not audit.is_clear(plan, moves, settings.margin) { panic("the route breaks the margin") }
  if not audit.keeps_headroom(plan, moves, settings.margin) { panic("the route lacks headroom") }
  if has_arrived and not audit.arrives(plan, moves) { panic("the route misses the end") }
  Route { moves, has_arrived, attempts }
}
