import ./audit
import ./moves { count_reversals, count_tips }
import ./samples { corner_text, plan_of, two_rooms_text }

fn attempt(
  plan: Plan,
  grid: Grid = Grid { step: 100, turn: 150 },
  limit: Int = 1_000_000,
) -> Attempt {
  found = search(plan, WalkingMap(plan, 0.5), grid, 0.5, limit, plan.piano.box is not none)
  expect audit.can_be_made(plan, found.moves) and audit.keeps_headroom(plan, found.moves, 0.5)
  expect audit.is_clear(plan, found.moves, 0.5)
  expect audit.arrives(plan, found.moves) == (found.ending is :arrived)
  found
}

test "gets round a corner, without backing up" {
  found = attempt(plan_of(corner_text(120)), Grid { step: 50, turn: 50 })
  expect found.ending == :arrived and count_reversals(found.moves) == 0
}

test "reaches an end whose place and angle are off the grid" {
  expect attempt(plan_of("piano 100 by 50\nstart 0,0 7.3\nend 123.4,56.7 201.9")).ending == :arrived
}

test "doesn't go round the outside of a hall with open ends" {
  expect attempt(plan_of(corner_text(80))).ending == :ran_out
}

test "prefers a roomy door to a tight one that's a little nearer" {
  plan = plan_of(two_rooms_text("door 200,34 200,86\ndoor 200,90 200,190"))
  found = attempt(plan)
  var pose = plan.start
  for move in found.moves {
    pose = pose.after(move)
    if pose.middle.x == 200.0 { expect pose.middle.y > 90.0 }
  }
}

test "the closest approach is at the door, and not through the wall from the end" {
  plan = plan_of(two_rooms_text("door 200,220 200,260"))
  found = attempt(plan)
  expect found.ending == :ran_out
  expect plan.start.after_all(found.moves).middle.y > 200.0
}

test "stops at its limit, and says so" {
  found = attempt(plan_of(corner_text(120)), limit: 5)
  expect found.ending == :hit_limit and found.positions == 5
}

test "strides across open floor, however fine the grid is" {
  barn = plan_of("piano 150 by 60\nstart 0,0 0\nend 50000,30000 90")
  expect attempt(barn, Grid { step: 7, turn: 9 }, 20_000).ending == :arrived
}

// A wardrobe, in a corridor with a door that it has to lie down for at each of these places.
fn corridor_text(doors: [(Int, Int)], length: Int) -> Text {
  var text = "wall 0,0 {length},0 {length},100 0,100 0,0\npiano 100 by 60 by 210.33\nceiling 240"
  for (x, height) in doors {
    text.add("\nwall {x},0 {x},100\ndoor {x},10 {x},90 high {height}")
  }

  "{text}\nstart 60,50 0\nend {length - 60},50 0"
}

test "a box stays on end between two low doors, though it has the room to stand up" {
  found = attempt(plan_of(corridor_text([(400, 198), (900, 198)], 1300)))
  expect found.ending == :arrived and count_tips(found.moves) == 2
}

test "a box doesn't tip where a door is too low for that, though it can pass on its feet or on end" {
  for (height, ending) in [(233, Ending.ran_out), (234, Ending.arrived)] {
    expect attempt(plan_of(corridor_text([(200, height), (400, 198)], 800))).ending == ending
  }
}

test "a box doesn't tip inside a long, low tunnel" {
  text =
    corridor_text([(400, 198)], 800) + "\nwall 100,0 100,100 thick 500\ndoor 100,0 100,100 high 220"
  expect attempt(plan_of(text)).ending == :ran_out
}

test "a box doesn't come down on a post" {
  text = corridor_text([(400, 198)], 800) + "\nwall 250,50 251,50"
  plan = plan_of(text)
  expect plan.start.after_all(attempt(plan).moves).middle.x < 250.0
}

// It has to be on end for each corner, and on its feet for the low door between them.
const two_corners_text = """
  wall 0,0 300,0 300,510 600,510 600,600 210,600 210,90 0,90 0,0
  wall 210,340 300,340
  door 215,340 295,340 high 130
  ceiling 240
  piano 150 by 60 by 50
  start 85,45 0
  end 510,555 0
  """

test "a box is stood on end again if it has to be, even with too low a limit to rule out the rest" {
  plan = plan_of(two_corners_text)
  unhurried = attempt(plan)
  for found in [unhurried, attempt(plan, limit: unhurried.positions * 3 / 4)] {
    expect found.ending == :arrived and count_tips(found.moves) == 4
  }
}
