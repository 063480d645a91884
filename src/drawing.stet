// The still parts of the overhead picture: the plan, the route across it and what's marked on it.
//
// Shapes are written in the plan's own centimetres, inside one group that scales them to pixels.
import markup
import ./doorways { Doorway }
import ./geometry { Area, Point, Segment, distance, point }
import ./lengths { length_text }
import ./moves { Pose, Tip }
import ./piano { Footprint, Piano, Stance, letter }
import ./plan { Plan }
import ./steps { Step, TightestMoment }

pub const page_width = 900.0
const tallest_floor = 620.0
const floor_padding = 80.0
const label_character_width = 8.0

pub const ink = "#26221f"
pub const route_blue = "#2b6cb0"
pub const tight_red = "#d1342c"
const end_green = "#2f855a"
const closest_orange = "#c46a00"
const on_end_purple = "#6b3fa0"
pub const brass = "#e9c46a"
const door_brown = "#6b5330"
const floor_cream = "#faf5ea"

// Where the floor is on the page. `scale` is in pixels for each centimetre.
pub data View { area: Area, scale: F64, top: F64 }

// A view that shows every wall, and everywhere that the piano goes.
pub fn View.new(plan: Plan, steps: [Step], top: F64) -> View {
  var points: List<Point> = [plan.bounds().low, plan.bounds().high]
  for pose in [plan.start, plan.end] { points.append(pose.outline(plan.piano)) }
  for step in steps {
    for eighth in 1..=8 {
      points.append(step.from.outline_during(plan.piano, step.move, F64(eighth) / 8.0))
    }
  }

  area = Area.around(points)
  scale = min((page_width - 2.0 * floor_padding) / area.extent().x, tallest_floor / area.extent().y)
  View { area, scale, top }
}

pub fn View.bottom(self) -> F64 { @top + 2.0 * floor_padding + @area.extent().y * @scale }

fn View.on_page(self, place: Point) -> Point {
  offset = (place - @area.middle()) * @scale
  point(page_width / 2.0 + offset.x, (@top + @bottom()) / 2.0 - offset.y)
}

pub fn number(value: F64) -> Text { "{value.round_to(4) + 0.0}" }

// A length on the floor that looks this many pixels long.
pub fn View.pixels(self, count: F64) -> Text { number(count / @scale) }

pub fn View.on_floor(self, shapes: [Html]) -> Html {
  origin = @on_page(point(0.0, 0.0))
  matrix = "matrix({@scale} 0 0 {-@scale} {number(origin.x)} {number(origin.y)})"
  "<g transform='{matrix}' stroke-linejoin='round'>{shapes}</g>\n"
}

fn points_text(points: [Point]) -> Text {
  points.map(each => "{number(each.x)},{number(each.y)}").join(" ")
}

// Upright lettering that's centred on a place on the floor, with a halo that keeps it legible.
fn View.label(self, place: Point, text: Str, color: Str, halo: Str = floor_cream) -> Html {
  upright = "translate({points_text([place])}) scale({1.0 / @scale} {-1.0 / @scale})"
  """
    <text transform='{upright}' y='4.5' text-anchor='middle' font-size='13' font-weight='bold'
      fill='{color}' stroke='{halo}' stroke-width='4' paint-order='stroke'>{text}</text>
    """
}

pub fn View.dot(self, place: Point, radius: F64, fill: Str, ring: Str) -> Html {
  """
    <circle cx='{number(place.x)}' cy='{number(place.y)}' r='{@pixels(radius)}' fill='{fill}'
      stroke='{ring}' stroke-width='{@pixels(2.0)}'/>
    """
}

fn View.ghost(self, outline: [Point], color: Str) -> Html {
  """
    <polygon points='{points_text(outline)}' fill='{color}' fill-opacity='0.1' stroke='{color}'
      stroke-width='{@pixels(1.5)}' stroke-dasharray='{@pixels(6.0)} {@pixels(4.0)}'/>
    """
}

fn View.dotted_line(self, points: [Point], color: Str) -> Html {
  """
    <polyline points='{points_text(points)}' fill='none' stroke='{color}' stroke-linecap='round'
      stroke-width='{@pixels(2.0)}' stroke-dasharray='{@pixels(1.0)} {@pixels(5.0)}'/>
    """
}

// The direction from a lettered corner into the piano, halfway between its two sides.
fn inward_from(footprint: Footprint, corner: Point) -> Point {
  var inward = point(0.0, 0.0)
  for side in footprint.sides {
    if side.from == corner { inward += side.span().normalize_or_zero() }
    if side.to == corner { inward -= side.span().normalize_or_zero() }
  }

  inward.normalize_or_zero()
}

// Where on the piano a corner's letter goes. It stays well short of halfway to any other lettered
// corner, or else a slim piano in a large plan would seem to have its letters swapped.
fn View.letter_place(self, footprint: Footprint, corner: Point) -> Point {
  var inset = min(16.0 / @scale, corner.length() / 2.0)
  for other in footprint.handles {
    if other.landmark is :corner(_) and other.at != corner {
      inset = min(inset, 0.4 * distance(corner, other.at))
    }
  }

  corner + inward_from(footprint, corner) * inset
}

pub fn color_of(stance: Stance) -> Str {
  if stance is :feet { ink } else { on_end_purple }
}

pub fn View.piano(self, piano: Piano, pose: Pose) -> Html {
  footprint = piano.footprint(pose.stance)
  var marks: List<Html> = [@dot(pose.middle, 2.0, brass, "none")]
  for handle in footprint.handles {
    :corner(corner) = handle.landmark else continue
    place = pose.place(@letter_place(footprint, handle.at))
    marks.push(@label(place, "{letter(corner)}", brass, "none"))
  }

  if pose.stance is not :feet {
    marks.push(@label(pose.middle + point(0.0, 11.0 / @scale), "on end", "white", on_end_purple))
  }

  fill = color_of(pose.stance)
  "<polygon class='piano' points='{points_text(pose.outline(piano))}' fill='{fill}'/>{marks}\n"
}

// The letters of the two corners that stay on the floor throughout a tip.
pub fn View.hinge_letters(self, piano: Piano, pose: Pose, tip: Tip) -> List<Html> {
  footprint = piano.footprint(pose.stance)
  footprint.handles.filter_map(handle => {
    :corner(corner) = handle.landmark else return none
    if handle.at.x * tip.shift < 0.0 { return none }
    @label(pose.place(@letter_place(footprint, handle.at)), "{letter(corner)}", brass, ink)
  })
}

pub fn View.floor_plan(self, plan: Plan) -> List<Html> {
  var shapes = List<Html>()
  for door in plan.doors() {
    shapes.push(@dotted_line([door.opening.from, door.opening.to], "#a08a68"))
  }

  for wall in plan.walls {
    width = @pixels(if wall.thickness * @scale < 2.0 { 2.5 } else { 0.5 })
    shapes.push("""
      <polygon class='wall' points='{points_text(wall.corners())}' fill='#7a6a58' stroke='#7a6a58'
        stroke-width='{width}'/>
      """)
  }

  for (pose, color) in [(plan.start, route_blue), (plan.end, end_green)] {
    shapes.push(@ghost(pose.outline(plan.piano), color))
  }

  shapes
}

// Where a doorway's label hides the least wall: in the opening if that runs up the page, and
// otherwise just above it.
fn View.label_place(self, doorway: Doorway) -> Point {
  ends = doorway.doors.flat_map(door => [door.opening.from, door.opening.to])
  area =
    Area.around(ends + doorway.lintels().flat_map(lintel => lintel.faces.map(face => face.from)))
  span = doorway.doors[0].opening.span().abs()
  y = if span.y > span.x {
    max(area.high.y - 10.0 / @scale, area.middle().y)
  } else {
    area.high.y + 12.0 / @scale
  }

  point(area.middle().x, y)
}

// Each doorway's name and height, which matter only to a box. None runs off the page if it fits.
pub fn View.doorway_labels(self, plan: Plan) -> List<Html> {
  if plan.piano.box is none { return [] }
  plan.doorways.map(doorway => {
    height = doorway.height() else panic("a box's plan gives every height")
    text = "{doorway.name()}, {number(height)} cm high"
    leeway = max(page_width - label_character_width * F64(text.char_count()), 0.0) / 2.0 / @scale
    place = @label_place(doorway)
    x = place.x.clamp(@area.middle().x - leeway, @area.middle().x + leeway)
    @label(point(x, place.y), text, door_brown)
  })
}

// The path of the piano's middle, with each move's number at its halfway point.
pub fn View.trail(self, plan: Plan, steps: [Step]) -> List<Html> {
  var lines = List<Html>(), numbers = List<Html>()
  for step in steps {
    pieces = if step.move is :push(_) { 2 } else { 24 }
    path = List.filled_by(pieces + 1, i => {
      step.from.place_during(point(0.0, 0.0), step.move, F64(i) / F64(pieces))
    })

    lines.push(@dotted_line(path, route_blue))
    numbers.push(@label(path[pieces / 2], "{step.number}", route_blue))
  }

  numbers.push(@name_above(plan.start, "start", route_blue))
  numbers.push(@name_above(plan.end, "end", end_green))
  lines + numbers
}

fn View.name_above(self, pose: Pose, text: Str, color: Str) -> Html {
  @label(pose.middle + point(0.0, 14.0 / @scale), text, color)
}

pub fn View.closest_approach(self, piano: Piano, pose: Pose) -> List<Html> {
  [
    @ghost(pose.outline(piano), closest_orange),
    @label(pose.middle - point(0.0, 20.0 / @scale), "closest approach", closest_orange),
  ]
}

pub fn View.tightest_outline(self, piano: Piano, moment: TightestMoment) -> List<Html> {
  step = moment.step else return []
  [@ghost(step.from.outline_during(piano, step.move, moment.squeeze.fraction), tight_red)]
}

// A ring around the narrowest gap, with its size on a tag on the wall's side of it.
pub fn View.tightest_mark(self, moment: TightestMoment) -> List<Html> {
  gap = Segment { from: moment.squeeze.on_piano, to: moment.squeeze.on_wall }
  tag = gap.to + gap.span().normalize_or_zero().times(point(48.0, 30.0)) / @scale
  half_tag = point(20.0 / @scale, 0.0)
  ring = @dot(gap.at(0.5), 13.0, "none", tight_red)
  [
    "<g id='tightest'>{ring}</g>",
    @red_line(gap, 3.0),
    @red_line(Segment { from: tag - half_tag, to: tag + half_tag }, 22.0),
    @label(tag, length_text(moment.squeeze.gap), "white", "none"),
  ]
}

fn View.red_line(self, line: Segment, width: F64) -> Html {
  """
    <polyline points='{points_text([line.from, line.to])}' stroke='{tight_red}'
      stroke-width='{@pixels(width)}' stroke-linecap='round'/>
    """
}

// The floor's background, a north arrow and a scale bar. These are in the page's pixels.
pub fn View.backdrop(self) -> Html {
  bar = F64(10).pow((300.0 / @scale).log10().floor())
  bar_text = if bar >= 100.0 { "{number(bar / 100.0)} m" } else { "{number(bar)} cm" }
  y = @bottom() - 14.0
  """
    <rect y='{number(@top)}' width='{page_width}' height='{number(@bottom() - @top)}' fill='{floor_cream}'/>
    <text x='{page_width - 14.0}' y='{number(@top + 22.0)}' text-anchor='end' font-size='14'>↑ N</text>
    <rect x='24' y='{number(y)}' width='{number(bar * @scale)}' height='3'/>
    <text x='{number(30.0 + bar * @scale)}' y='{number(y + 6.0)}' font-size='12'>{bar_text}</text>
    """
}
