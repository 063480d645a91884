import ./geometry { encloses }
import ./samples { plan_of }

type Extent = Int where 1 <= it <= 3000

test "at any scale, a letter is on the piano, and nearest to its own corner" (
  length: Extent,
  depth: Extent,
  journey: Extent,
) {
  plan = plan_of("piano {length} by {depth}\nstart 0,0 0\nend {journey},{journey} 0")
  view = View(plan, [], 0.0)
  corners = plan.piano.outline
  for corner in corners {
    place = view.letter_place(plan.piano, corner)
    expect encloses(plan.piano.sides, place)
    expect corners.min_by(other => distance(other, place)) == corner
  }
}

test "the view leaves out room to turn that the route doesn't use" {
  plan = plan_of("wall 0,0 500,0 500,400\npiano 150 by 60\nstart 100,-40 0\nend 300,-40 0")
  expect View(plan, [], 0.0).area.low.y == -70.0
}
