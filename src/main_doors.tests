// Whole runs that show what a door opens, which doors are one doorway, and which moves name it.
import server/scenarios { CommandResult, run_command, write_file }
import ./main { expect_doors, expect_mistake, expect_report, with_plan }
import ./samples { boxed, facing_rooms_text, study_text }

fn expect_no_route(text: Str) {
  with_plan(text, () => { expect run_command("--grid 5 plan out.svg").exit_code == 1 })
}

test "the bolted leaf of a double door is in the way" with scenarios {
  partition = """
    wall 0,250 400,250
    door 120,250 280,250 the double doors
    wall 120,250 200,250 thick 4  # the bolted leaf
    """
  expect_no_route(study_text(partition, piano: "150 by 100"))
}

test "a crate that stands at a slant in the only door is in the way" with scenarios {
  partition = """
    wall 0,250 400,250 thick 10
    door 160,250 240,250 the study door
    wall 190,245 210,255 thick 40  # a crate
    """
  expect_no_route(study_text(partition))
}

test "the piano isn't swung into a wardrobe whose outline is drawn against a door" with scenarios {
  expect_no_route("""
    wall 0,0 500,0 500,400 0,400 0,0
    wall 0,140 500,140
    door 205,140 325,140
    wall 190,140 295,140 295,200 190,200 190,140  # a wardrobe, across most of the door
    piano 150 by 60
    start 100,70 0
    end 400,70 180
    """)
}

test "a door between a wall and a radiator is a mistake, since it could be in either"
    with scenarios {
  partition = """
    wall 0,250 400,250 thick 10
    wall 170,259 230,259 thick 8  # a radiator
    door 160,255 240,255
    """
  expect_mistake(
    study_text(partition),
    "line 4: this door could be in the wall of line 3 or of line 2. "
      + "Put it on the centre line of the wall that it opens",
  )
}

test "the piano isn't sent through the wall between rooms that were measured from the inside"
    with scenarios {
  text = """
    wall 0,0 400,0 400,110 0,110 0,0
    wall 100,130 350,130 350,330 100,330 100,130
    door 200,110 285,110
    door 200,130 285,130
    piano 150 by 60
    start 90,40 0
    end 240,240 90
    """
  with_plan(text, () => { expect run_command("plan out.svg").exit_code == 1 })
}

// The piano starts between two doors that are this far apart, across where their sides would be.
fn corridor_text(width: Int) -> Text {
  """
    wall 0,0 600,0 600,{width} 0,{width} 0,0
    door 250,0 340,0
    door 250,{width} 340,{width}
    piano 100 by 40
    start 250,30 0
    end 500,30 0
    """
}

test "a start in the wall between two doors is a mistake, on the first door's line" with scenarios {
  with_plan(corridor_text(60), () => {
    expect run_command("plan out.svg") == CommandResult {
      exit_code: 2,
      stderr: "piano: line 2: at its start, the piano touches or overlaps this wall. "
        + "It needs a gap of 0.5 cm (--margin)\n",
    }

    write_file("plan", corridor_text(61))
    expect run_command("plan out.svg").exit_code == 0
  })
}

test "a plan may draw a doorway's sides itself" with scenarios {
  text = facing_rooms_text("door 150,200 250,200\ndoor 150,230 250,230")
  with_plan(text, () => {
    joined = run_command("plan out.svg")
    write_file("plan", "{text}\nwall 150,200 150,230\nwall 250,200 250,230")
    expect joined.exit_code == 0 and run_command("plan out.svg") == joined
  })
}

test "a push through two doors that face each other names their doorway once" with scenarios {
  text = facing_rooms_text("door 150,200 250,200\ndoor 245,230 150,230 the study door")
  report = """
    The piano goes through in 1 move, with 0 reversals.
    Tightest moment: 15 cm from the wall at 245,230, in move 1.

    North is up in the picture, and turns are as seen from above.
    Mark its corners first: A at 170,25; B at 170,175; C at 230,175; D at 230,25.

    1. Push it 230 cm north, through the study door. Nearest wall: 15 cm.

    """
  expect_report(text, report)
}

test "a door that's given for each of two rooms that share a wall is named once" with scenarios {
  text = """
    wall 0,0 400,0 400,250 0,250 0,0
    wall 0,250 400,250 400,500 0,500 0,250
    door 160,250 240,250 the study door
    door 240,250 160,250 the study door
    piano 150 by 60
    start 200,100 90
    end 200,423 90
    """
  report = """
    The piano goes through in 1 move, with 0 reversals.
    Tightest moment: 2 cm from the wall at 170,500, in move 1.
    Through the study door, in move 1: 80 cm wide, with 10 cm to spare on each side.

    North is up in the picture, and turns are as seen from above.
    Mark its corners first: A at 170,25; B at 170,175; C at 230,175; D at 230,25.

    1. Push it 323 cm north, through the study door. Nearest wall: 2 cm.

    """
  expect_doors(text, report)
}

test "doors that overlap in a wall that's drawn in pieces have one name, width and height"
    with scenarios {
  partition = """
    wall 0,250 200,250 thick 10
    wall 200,250 400,250 thick 10
    door 150,250 245,250 high 190
    door 240,250 160,250 the high door high 204
    """
  report = """
    The piano goes through in 1 move, with 0 reversals.
    Tightest moment: 2 cm from the wall at 170,500, in move 1.
    Least headroom: 70 cm, under the high door, in move 1.
    Through the high door, in move 1: 80 cm wide, with 10 cm to spare on each side.

    North is up in the picture, and turns are as seen from above.
    Mark its corners first: A at 170,25; B at 170,175; C at 230,175; D at 230,25.

    1. Push it 323 cm north, through the high door. Nearest wall: 2 cm.

    """
  expect_doors(boxed(study_text(partition, end: "200,423 90"), 120.0, 240.0), report)
}

test "a push that only leaves a door's line doesn't name it" with scenarios {
  report = """
    The piano goes through in 1 move, with 0 reversals.
    Tightest moment: 2 cm from the wall at 170,500, in move 1.

    North is up in the picture, and turns are as seen from above.
    Mark its corners first: A at 170,175; B at 170,325; C at 230,325; D at 230,175.

    1. Push it 173 cm north. Nearest wall: 2 cm.

    """
  expect_doors(study_text(start: "200,250 90", end: "200,423 90"), report)
}

test "a pivot that carries the piano through a doorway names it" with scenarios {
  text = """
    wall 0,0 700,0 700,700 0,700 0,0
    wall 0,300 700,300
    door 100,300 500,300 the arch
    piano 150 by 60
    start 300,270 0
    end 255,375 90
    """
  report = """
    The piano goes through in 1 move, with 0 reversals.
    Tightest moment: 113.4 cm from the wall at 500,300, in move 1.
    Through the arch, in move 1: 400 cm wide, with 113.4 cm to spare on each side.

    North is up in the picture, and turns are as seen from above.
    Mark its corners first: A at 225,300; B at 375,300; C at 375,240; D at 225,240.

    1. Pivot it 90° anticlockwise around corner A, through the arch. Nearest wall: 113.4 cm.

    """
  expect_doors(text, report)
}

test "a push names two doors where they meet, and one that it stops on" with scenarios {
  text = """
    wall 0,0 400,0 400,700 0,700 0,0
    wall 0,250 400,250
    door 150,250 200,250 the left leaf
    door 200,250 250,250 the right leaf
    wall 0,500 162,500 thick 10
    wall 240,500 400,500 thick 10
    door 162,500 240,500 the study door
    piano 150 by 60
    start 200,120 90
    end 200,500 90
    """
  report = """
    The piano goes through in 1 move, with 0 reversals.
    Tightest moment: 8 cm from the wall at 162,495, in move 1.
    Through the left leaf, in move 1: 50 cm wide.
    Through the right leaf, in move 1: 50 cm wide.
    Through the study door, in move 1: 78 cm wide, with 8 cm to spare on each side.

    North is up in the picture, and turns are as seen from above.
    Mark its corners first: A at 170,45; B at 170,195; C at 230,195; D at 230,45.

    1. Push it 380 cm north, through the left leaf and the right leaf and the study door. Nearest wall: 8 cm.

    """
  expect_doors(text, report)
}

const tip_example: Str = embed "../examples/tip.plan"

test "README.md's box is tipped through the study door, and is told so" with scenarios {
  with_plan(tip_example, () => {
    report = run_command("--doors plan out.svg").stdout
    expect report.contains("\n8. Tip it back onto its feet, through the study door. Nearest wall: ")
    expect report.contains("\nThrough the study door, in move 8: 80 cm wide, with 9.9 cm to spare ")
  })
}
