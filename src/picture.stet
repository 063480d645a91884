// Lays out the whole SVG file.
import markup
import ./animation { Animation }
import ./drawing { View, ink, number, page_width, tight_red }
import ./instructions { caveats, closest_approach_text, headroom_text, tightest_text, verdict }
import ./plan { Plan }
import ./route { Route }
import ./steps { Step, lowest_moment, tightest_moment }

const line_height = 22.0

// The lines below the title, each with its color.
fn summary(plan: Plan, route: Route, steps: [Step], margin: F64) -> List<(Text, Str)> {
  var lines = List<(Text, Str)>()
  if not route.has_arrived {
    for caveat in caveats(plan, margin) { lines.push((caveat, ink)) }
    lines.push((closest_approach_text(plan, route), ink))
  }

  if tightest_moment(plan, steps, margin) is some(moment) {
    lines.push((tightest_text(moment), tight_red))
  }

  if lowest_moment(steps) is some(moment) { lines.push((headroom_text(moment), ink)) }
  lines
}

pub fn picture(plan: Plan, route: Route, steps: [Step], margin: F64) -> Text {
  // What's animated is the plan's piano, making all of the steps.
  claim Animation.moves.calls.size == 1
  claim before Animation.moves(shown) { Animation.new(_, plan.piano, steps) returned shown }

  title = verdict(route)
  var header: List<Html> = [
    "<text x='24' y='38' font-size='22' font-weight='bold'>{title}</text>\n",
  ]
  var y = 42.0
  for (line, color) in summary(plan, route, steps, margin) {
    y += line_height
    header.push("<text x='24' y='{y}' font-size='15' fill='{color}'>{line}</text>\n")
  }

  view = View(plan, steps, y + 16.0)
  animation = Animation(view, plan.piano, steps)
  last = plan.start.after_all(route.moves)
  var below = view.floor_plan(plan), above = List<Html>()
  if tightest_moment(plan, steps, margin) is some(moment) {
    below.append(view.tightest_outline(plan.piano, moment))
    above.append([animation.tightest_flash(moment), view.on_floor(view.tightest_mark(moment))])
  }

  if not route.has_arrived { below.append(view.closest_approach(plan.piano, last)) }
  below.append(view.doorway_labels(plan))
  below.append(view.trail(plan, steps))

  last_words = if route.has_arrived {
    "It's through."
  } else {
    "This is as close as the search came."
  }

  height = number(animation.bottom())
  svg: Html = """
    <svg xmlns='http://www.w3.org/2000/svg' viewBox='0 0 {page_width} {height}'
      font-family='Helvetica, Arial, sans-serif' fill='{ink}'>
    <rect width='{page_width}' height='{height}' fill='white'/>
    {header}{view.backdrop()}
    {view.on_floor(below)}{animation.stills(plan.start, last, last_words)}{animation.moves()}
    {animation.time_bar()}{above}</svg>

    """
  svg.xml()
}
