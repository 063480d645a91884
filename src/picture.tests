import ./moves { Move, Pivot, Push, tips_from }
import ./samples { boxed, pivot, plan_of, push, two_rooms_text }
import ./steps { steps_of }

fn picture_of(door_name: Str) -> Text {
  plan = plan_of(two_rooms_text("door 200,10 200,110 {door_name}"))
  moves: List<Move> = [push(2000, 5), pivot(plan.piano.on_feet.handles[1], 225)]

  picture(plan, Route { moves, has_arrived: true, attempts: [] }, steps_of(plan, moves, 0.5), 0.5)
}

test "each move is one group, with its instruction and one motion by the same numbers" {
  [_, first, second] = picture_of("").split_text("<g id='move-").list() else panic("two moves")
  expect first.count("<animateTransform") == 1
  expect first.contains("1. Push it 200 cm east and 0.5 cm north, in one straight line")
  expect first.contains("type='translate' values='0 0;0 0;200 0.5;200 0.5'")
  expect second.contains("2. Pivot it 22.5° anticlockwise around corner A.")
  expect second.contains("type='rotate' values='0 250 85.5;0 250 85.5;22.5 250 85.5;22.5 250 85.5'")
}

test "a tip is one group, in which the box rolls over its lettered edge" {
  plan = plan_of("ceiling 240\npiano 150 by 60 by 120\nstart 0,0 0\nend 300,0 0")
  moves: List<Move> = [:tip(tips_from(plan.piano, :feet)[1])]
  route = Route { moves, has_arrived: true, attempts: [] }
  svg = picture(plan, route, steps_of(plan, moves, 0.5), 0.5)
  [_, scene] = svg.split_text("<g id='move-").list() else panic("one move")
  expect scene.contains("1. Tip it onto end DA.") and scene.count("class='roll'") == 1
  roll = scene.cut_text("</g>").0
  expect roll.contains("values='75,30 -75,30 -75,-30 75,-30;")
  expect roll.contains(";-75,30 -195,30 -195,-30 -75,-30'")
  expect ["A", "B", "C", "D"].filter(letter => roll.contains(">{letter}<")) == ["A", "D"]
}

test "a doorway's name can't add markup" {
  expect picture_of("<script>&").contains("&lt;script&gt;&amp;")
  expect not picture_of("<script>&").contains("<script>")
}

test "for a box, each doorway shows its name and its lowest height, once" {
  doors = """
    wall 220,0 220,300
    door 200,10 200,110 high 150.5
    door 220,10 220,110 <b> high 198
    door 200,200 200,280 high 204
    """
  for (text, count) in [
    (boxed(two_rooms_text(doors), 120.0, 240.0), 1),
    (two_rooms_text(doors), 0),
  ] {
    svg = picture(plan_of(text), Route { moves: [], has_arrived: true, attempts: [] }, [], 0.5)
    expect svg.count(">&lt;b&gt;, 150.5 cm high<") == count
    expect svg.count(">the doorway, 204 cm high<") == count and svg.count("cm high") == 2 * count
  }
}
