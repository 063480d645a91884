import ./moves { Move, Pivot, Push }
import ./samples { plan_of, two_rooms_text }
import ./steps { steps_of }

fn picture_of(door_name: Str) -> Text {
  plan = plan_of(two_rooms_text("door 200,10 200,110 {door_name}"))
  moves: List<Move> = [
    :push(Push { east: 2000, north: 5 }),
    :pivot(Pivot { handle: plan.piano.on_feet.handles[1], turn: 225 }),
  ]

  picture(plan, Route { moves, has_arrived: true, attempts: [] }, steps_of(plan, moves, 0.5), 0.5)
}

test "each move is one group, with its instruction and one motion by the same numbers" {
  [_, push, pivot] = picture_of("").split_text("<g id='move-").list() else panic("two moves")
  expect push.count("<animateTransform") == 1
  expect push.contains("1. Push it 200 cm east and 0.5 cm north, in one straight line")
  expect push.contains("type='translate' values='0 0;0 0;200 0.5;200 0.5'")
  expect pivot.contains("2. Pivot it 22.5° anticlockwise around corner A.")
  expect pivot.contains("type='rotate' values='0 250 85.5;0 250 85.5;22.5 250 85.5;22.5 250 85.5'")
}

test "a doorway's name can't add markup" {
  expect picture_of("<script>&").contains("&lt;script&gt;&amp;")
  expect not picture_of("<script>&").contains("<script>")
}
