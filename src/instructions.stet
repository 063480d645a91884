// What the helpers read: a verdict, the numbered instructions and the tightest moment.
import ./geometry { Point, distance }
import ./grid { Grid }
import ./heights { ceiling_for }
import ./lengths { length_text }
import ./moves { Pivot, Push, Tip, count_reversals, count_tips, from_tenths, turn_between }
import ./passages { Passage, passages }
import ./piano { Landmark, letter }
import ./plan { Plan }
import ./route { Route }
import ./search { Attempt }
import ./steps { LowestMoment, Step, TightestMoment, lowest_moment, tightest_moment }

fn amount(tenths: Int) -> Text { "{from_tenths(tenths.abs())}" }

fn push_text(push: Push) -> Text {
  across = "{amount(push.east)} cm {if push.east > 0 { "east" } else { "west" }}"
  along = "{amount(push.north)} cm {if push.north > 0 { "north" } else { "south" }}"
  if push.north == 0 { return "Push it {across}" }
  if push.east == 0 { return "Push it {along}" }
  if push.east.abs() >= push.north.abs() {
    return "Push it {across} and {along}, in one straight line"
  }

  "Push it {along} and {across}, in one straight line"
}

fn landmark_text(landmark: Landmark) -> Text {
  match landmark {
    :middle => "its middle"
    :corner(corner) => "corner {letter(corner)}"
    :side(first, second) => "the middle of side {letter(first)}{letter(second)}"
  }
}

fn pivot_text(pivot: Pivot) -> Text {
  way = if pivot.turn > 0 { "anticlockwise" } else { "clockwise" }
  "Pivot it {amount(pivot.turn)}° {way} around {landmark_text(pivot.handle.landmark)}"
}

fn tip_text(tip: Tip) -> Text {
  "Tip it {if tip.to is :feet { "back onto" } else { "onto" }} {tip.to.text}"
}

// The animation shows this same sentence while it makes the move.
pub fn instruction(step: Step) -> Text {
  action = match step.move {
    :push(push) => push_text(push)
    :pivot(pivot) => pivot_text(pivot)
    :tip(tip) => tip_text(tip)
  }

  if step.doorways.is_empty() { return "{step.number}. {action}." }
  names = step.doorways.map(doorway => doorway.name())
  "{step.number}. {action}, through {names.join(" and ")}."
}

fn place_text(place: Point) -> Text {
  // Adding 0 turns -0 into 0.
  "{place.x.round_to(1) + 0.0},{place.y.round_to(1) + 0.0}"
}

pub fn grid_text(grid: Grid) -> Text { "{amount(grid.step)} cm and {amount(grid.turn)}°" }

pub fn verdict(route: Route) -> Text {
  // It says that the piano goes through just when it does. Otherwise it gives the last grid's size.
  claim result.starts_with("The piano goes through") == route.has_arrived
  claim if not route.has_arrived and route.attempts.last() is some(last) {
    result == "No route was found, on a grid as fine as {grid_text(last.grid)}."
  }

  if route.has_arrived {
    moves = route.moves.size.with_noun("move", "moves")
    reversals = count_reversals(route.moves).with_noun("reversal", "reversals")
    tips = count_tips(route.moves)
    and_tips: Text = if tips > 0 { " and {tips.with_noun("tip", "tips")}" } else { "" }
    return "The piano goes through in {moves}, with {reversals}{and_tips}."
  }

  finest = route.attempts.last() else panic("there's always a grid")
  "No route was found, on a grid as fine as {grid_text(finest.grid)}."
}

// What might still work, after a search has failed.
pub fn caveats(plan: Plan, margin: F64) -> List<Text> {
  height = plan.piano.tipping_height()
    else return ["There may still be a way: a finer grid, or tipping the piano up, could find one."]
  var lines: List<Text> = ["There may still be a way: a finer grid could find one."]
  if not plan.can_tip(margin) {
    lines.push("Tipping it needs a ceiling of {ceiling_for(height, margin)} cm.")
  }

  lines
}

pub fn closest_approach_text(plan: Plan, route: Route) -> Text {
  last = plan.start.after_all(route.moves)
  away = distance(last.middle, plan.end.middle).round_to(1)
  turn = amount(turn_between(last.heading, plan.end.heading))
  stance: Text = if plan.piano.box is none { "" } else { "on {last.stance.text}, " }
  "Closest approach: {place_text(last.middle)} at {amount(last.heading)}°, {stance}"
    + "which is {away} cm and {turn}° from the end."
}

pub fn tightest_text(moment: TightestMoment) -> Text {
  when = if moment.step is some(step) { "in move {step.number}" } else { "where it stands" }
  "Tightest moment: {length_text(moment.squeeze.gap)} from the wall at "
    + "{place_text(moment.squeeze.on_wall)}, {when}."
}

pub fn headroom_text(moment: LowestMoment) -> Text {
  "Least headroom: {length_text(moment.headroom.gap)}, under {moment.headroom.under}, in move {moment.number}."
}

fn passage_text(passage: Passage) -> Text {
  opening = "Through {passage.name}, in move {passage.number}: {length_text(passage.width)} wide"
  spare = passage.spare else return "{opening}."
  "{opening}, with {length_text(spare)} to spare on each side."
}

fn attempt_text(plan: Plan, attempt: Attempt) -> Text {
  count = attempt.positions.with_commas()
  outcome = if attempt.ending is :hit_limit {
    "stopped at the limit of {count} positions (--limit)"
  } else {
    "ran out of places to go, after {count} positions"
  }

  tips: Text = if attempt.with_tips {
    ", with tips"
  } else if plan.piano.box is none {
    ""
  } else {
    ", without tips"
  }

  "  Grid of {grid_text(attempt.grid)}{tips}: {outcome}"
}

fn failure_lines(plan: Plan, route: Route, margin: F64) -> List<Text> {
  area = plan.area()
  corners = "{place_text(area.low.map(F64.round))} and {place_text(area.high.map(F64.round))}"
  var lines = caveats(plan, margin)
  lines.push("")
  lines.push(
    "The search kept {margin} cm from the walls, with the piano's middle between {corners}."
  )
  lines.append(route.attempts.map(attempt => attempt_text(plan, attempt)))
  lines.append(["", closest_approach_text(plan, route)])
  if not route.moves.is_empty() { lines.push("The moves below only take it that far.") }
  lines
}

// Says where the lettered corners are, so that the helpers can mark them before they begin.
fn corner_lines(plan: Plan) -> List<Text> {
  corners = plan.piano.on_feet.handles.filter_map(handle => {
    :corner(corner) = handle.landmark else return none
    "{letter(corner)} at {place_text(plan.start.place(handle.at))}"
  })

  var lines: List<Text> = ["North is up in the picture, and turns are as seen from above."]
  if not corners.is_empty() { lines.push("Mark its corners first: {corners.join("; ")}.") }
  lines
}

// On a grand or an L-shaped sofa, the middle isn't where a helper would guess.
fn middle_line(plan: Plan, steps: [Step]) -> Text? {
  is_needed = steps.any(step => step.move is :pivot(pivot) and pivot.handle.landmark is :middle)
  if is_needed { "Its middle is at {place_text(plan.start.middle)}." } else { none }
}

const top_corners_line = "Mark its top corners too: E above A; F above B; G above C; H above D."

fn step_line(step: Step) -> Text {
  squeeze = step.squeeze else return instruction(step)
  "{instruction(step)} Nearest wall: {length_text(squeeze.gap)}."
}

// The lines that follow the verdict, each with its line break.
fn details(plan: Plan, route: Route, steps: [Step], margin: F64, with_doors: Bool) -> Text {
  var lines = List<Text>()
  if not route.has_arrived { lines.append(failure_lines(plan, route, margin)) }
  if tightest_moment(plan, steps, margin) is some(moment) { lines.push(tightest_text(moment)) }
  if lowest_moment(steps) is some(moment) { lines.push(headroom_text(moment)) }
  if with_doors {
    lines.append(passages(plan, steps, margin).map(passage_text))
  }

  if not steps.is_empty() {
    lines.push("")
    lines.append(corner_lines(plan))
    if middle_line(plan, steps) is some(line) { lines.push(line) }
    if count_tips(route.moves) > 0 { lines.push(top_corners_line) }
    lines.push("")
    lines.append(steps.map(step_line))
  }

  lines.map(line => line + "\n").join("")
}

pub fn report(
  plan: Plan,
  route: Route,
  steps: [Step],
  margin: F64,
  with_doors: Bool = false,
) -> Text {
  claim result.starts_with(verdict(route))

  verdict(route) + "\n" + details(plan, route, steps, margin, with_doors)
}
