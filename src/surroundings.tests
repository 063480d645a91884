import ./geometry { direction, sides }
import ./moves { Heading, radians }
import ./plan { parse }

type Place = Int where -100 <= it <= 500

test "the quick gap is the plain one, up to the horizon" (x: Place, y: Place, heading: Heading) {
  plan = parse("""
    wall -200,-200 600,-200 600,600 thick 10
    wall -300,0 200,150 400,-300
    piano 0,0 150,0 150,60 60,60 60,120 0,120
    start 0,0 0
    end 0,0 0
    """)
  pose = Pose { middle: point(F64(x), F64(y)), heading }
  var plain = 40.0
  for face in plan.faces(none, 0.5) {
    for side in sides(pose.outline(plan.piano)) { plain = min(plain, side.gap(face)) }
  }

  var near = Surroundings(plan, 0.5, 40.0)
  expect near.gap(:feet, pose.middle, direction(radians(heading))).is_near(plain, 1e-9)
}
