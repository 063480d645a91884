import ./geometry { encloses }
import ./samples { plan_of }

type Extent = Int where 1 <= it <= 3000

test "at any scale, a letter is on the piano, and nearest to its own corner" (
  length: Extent,
  depth: Extent,
  journey: Extent,
) {
  plan = plan_of("piano {length} by {depth}\nstart 0,0 0\nend {journey},{journey} 0")
  view = View(plan, [], 0.0)
  corners = plan.piano.outline
  for corner in corners {
    place = view.letter_place(plan.piano, corner)
    expect encloses(plan.piano.sides, place)
    expect corners.min_by(other => distance(other, place)) == corner
  }
}
