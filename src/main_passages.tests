// Whole runs that show the lines that --doors adds.
import server/scenarios { CommandResult, read_file, run_command }
import ./main { expect_doors, with_plan, without_doors }
import ./samples { boxed, facing_rooms_text, study_text }

test "--doors gives a door's room, even if the piano is parked more tightly" with scenarios {
  text = study_text(end: "200,423 90")
  report = """
    The piano goes through in 1 move, with 0 reversals.
    Tightest moment: 2 cm from the wall at 170,500, in move 1.
    Through the study door, in move 1: 80 cm wide, with 10 cm to spare on each side.

    North is up in the picture, and turns are as seen from above.
    Mark its corners first: A at 170,25; B at 170,175; C at 230,175; D at 230,25.

    1. Push it 323 cm north, through the study door. Nearest wall: 2 cm.

    """
  expect_doors(text, report)
}

test "--doors gives the doorways in the order that they're named, rounded down" with scenarios {
  text = """
    wall 0,0 800,0 800,300 0,300 0,0
    wall 250,0 250,300 thick 20
    wall 520,0 520,300 thick 10
    door 250,111.75 250,188.25
    door 520,105 520,195 the front door
    piano 148 by 58.2
    start 680,150 0
    end 120,150 0
    """
  report = """
    The piano goes through in 1 move, with 0 reversals.
    Tightest moment: 9.1 cm from the wall at 260,111.8, in move 1.
    Through the front door, in move 1: 90 cm wide, with 15.9 cm to spare on each side.
    Through the doorway, in move 1: 76.5 cm wide, with 9.1 cm to spare on each side.

    North is up in the picture, and turns are as seen from above.
    Mark its corners first: A at 606,179.1; B at 754,179.1; C at 754,120.9; D at 606,120.9.

    1. Push it 560 cm west, through the front door and the doorway. Nearest wall: 9.1 cm.

    """
  expect_doors(text, report)
}

test "--doors gives a doorway's narrowest door, after the least headroom" with scenarios {
  doors = "door 150,200 250,200 the hall door high 198\ndoor 245,230 155,230 high 204"
  text = boxed(facing_rooms_text(doors), 120.0, 240.0)
  report = """
    The piano goes through in 1 move, with 0 reversals.
    Tightest moment: 15 cm from the wall at 155,230, in move 1.
    Least headroom: 78 cm, under the hall door, in move 1.
    Through the hall door, in move 1: 90 cm wide, with 15 cm to spare on each side.

    North is up in the picture, and turns are as seen from above.
    Mark its corners first: A at 170,25; B at 170,175; C at 230,175; D at 230,25.

    1. Push it 230 cm north, through the hall door. Nearest wall: 15 cm.

    """
  expect_doors(text, report)
}

test "--doors goes by the piano's shorter side, even if that's its length" with scenarios {
  text = study_text(piano: "55 by 140", start: "200,100 0", end: "200,400 0")
  report = """
    The piano goes through in 1 move, with 0 reversals.
    Tightest moment: 12.5 cm from the wall at 160,250, in move 1.
    Through the study door, in move 1: 80 cm wide, with 12.5 cm to spare on each side.

    North is up in the picture, and turns are as seen from above.
    Mark its corners first: A at 172.5,170; B at 227.5,170; C at 227.5,30; D at 172.5,30.

    1. Push it 300 cm north, through the study door. Nearest wall: 12.5 cm.

    """
  expect_doors(text, report)
}

test "--doors stops at the width of a door that's no wider than the piano's breadth"
    with scenarios {
  text = study_text(piano: "0,40 120,160 160,120 40,0", start: "200,120 45", end: "200,380 45")
  report = """
    The piano goes through in 1 move, with 0 reversals.
    Tightest moment: 11.7 cm from the wall at 160,250, in move 1.
    Through the study door, in move 1: 80 cm wide.

    North is up in the picture, and turns are as seen from above.
    Mark its corners first: A at 171.7,35.1; B at 171.7,204.9; C at 228.3,204.9; D at 228.3,35.1.

    1. Push it 260 cm north, through the study door. Nearest wall: 11.7 cm.

    """
  expect_doors(text, report)
}

test "--doors adds nothing if no doorway is named" with scenarios {
  text = study_text(start: "100,100 0", end: "300,100 0")
  report = """
    The piano goes through in 1 move, with 0 reversals.
    Tightest moment: 25 cm from the wall at 400,130, in move 1.

    North is up in the picture, and turns are as seen from above.
    Mark its corners first: A at 25,130; B at 175,130; C at 175,70; D at 25,70.

    1. Push it 200 cm east. Nearest wall: 25 cm.

    """
  expect_doors(text, report)
}

test "--doors doesn't promise a mover's 10 cm to a piano that passes 5 cm from a jamb"
    with scenarios {
  with_plan(study_text(start: "195,100 90", end: "195,423 90"), () => {
    expect run_command("--doors plan out.svg").stdout.contains(
      "\nThrough the study door, in move 1: 80 cm wide, with 5 cm to spare on each side.\n"
    )
  })
}

test "a failed search gives the doors of the moves that it prints, and still exits with 1"
    with scenarios {
  text = study_text(piano: "100 by 60", end: "200,570 90")
    + "\nwall 0,500 0,640 400,640 400,500\ndoor 175,500 225,500 the hatch"
  with_plan(text, () => {
    result = run_command("--doors --grid 10 --turn 90 plan with.svg")
    expect result.exit_code == 1 and result.stdout.count("Through ") == 1
    expect result.stdout.contains(
      ".\nThrough the study door, in move 1: 80 cm wide, with 10 cm to spare on each side.\n\nNorth"
    )

    expect run_command("--grid 10 --turn 90 plan without.svg")
      == CommandResult { exit_code: 1, stdout: without_doors(result.stdout) }
    expect read_file("with.svg") == read_file("without.svg")
  })
}
