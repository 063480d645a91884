import ./geometry { encloses }
import ./samples { plan_of }

type Extent = Int where 1 <= it <= 3000

test "at any scale, a letter is on the piano, and nearest to its own corner" (
  length: Extent,
  depth: Extent,
  journey: Extent,
) {
  plan = plan_of("piano {length} by {depth}\nstart 0,0 0\nend {journey},{journey} 0")
  view = View(plan, [], 0.0)
  corners = plan.piano.on_feet.outline
  for corner in corners {
    place = view.letter_place(plan.piano.on_feet, corner)
    expect encloses(plan.piano.on_feet.sides, place)
    expect corners.min_by(other => distance(other, place)) == corner
  }
}

test "the view leaves out room to turn that the route doesn't use" {
  plan = plan_of("wall 0,0 500,0 500,400\npiano 150 by 60\nstart 100,-40 0\nend 300,-40 0")
  expect View(plan, [], 0.0).area.low.y == -70.0
}

test "a box on end says so, has a color of its own, and letters the corners on the floor" {
  plan = plan_of("ceiling 240\npiano 150 by 60 by 120\nstart 0,0 0\nend 300,0 0")
  (stance, letters) = each((Stance.feet, "ABCD"), (Stance.end_bc, "BCFG"), (Stance.end_da, "ADEH"))
  svg = View(plan, [], 0.0).piano(plan.piano, Pose { ..plan.start, stance }).xml()
  for each_letter in "ABCDEFGH".chars {
    expect svg.contains(">{each_letter}<") == letters.contains("{each_letter}")
  }

  expect svg.contains(">on end<") == (stance is not :feet)
  expect svg.contains("fill='{ink}'/>") == (stance is :feet)
}
