// Whole runs that show where the piano may go, and what the helpers are told.
import server/scenarios { read_file, run_command }
import ./main { expect_report, with_plan }
import ./samples { sofa_text, study_text, two_rooms_text }

test "a wider margin closes a narrow door" with scenarios {
  with_plan(two_rooms_text("door 200,30 200,90"), () => {
    expect run_command("plan out.svg --grid 10 --turn 30 --margin 5").exit_code == 0
    expect run_command("plan out.svg --grid 10 --turn 30 --margin 5.1").exit_code == 1
  })
}

test "a margin that's 0.1 cm more than the only door leaves gets a picture, but no route"
    with scenarios {
  with_plan(study_text("wall 0,250 400,250\ndoor 160,250 240,250"), () => {
    expect run_command("--margin 10.1 --grid 10 --turn 30 plan out.svg").exit_code == 1
    expect read_file("out.svg") is not none
  })
}

test "a piano on the pavement turns to face the front door" with scenarios {
  text = """
    wall 0,0 500,0 500,400 0,400 0,0
    door 200,0 270,0 the front door
    piano 150 by 60
    start 100,-40 0
    end 400,300 90
    """
  with_plan(text, () => { expect run_command("plan out.svg").exit_code == 0 })
}

test "room to turn outside an open hall doesn't lead round it, and a failed search states that room"
    with scenarios {
  text = """
    wall 0,0 400,0 400,380
    wall 0,90 310,90 310,380
    piano 150 by 60
    start -40,45 0
    end 355,280 90
    """
  with_plan(text, () => {
    result = run_command("--grid 5 plan out.svg")
    expect result.exit_code == 1
    expect result.stdout.contains("with the piano's middle between -202,0 and 400,380.\n")
  })
}

test "the helpers are told where the middle is, if they have to pivot around it" with scenarios {
  report = """
    The piano goes through in 1 move, with 0 reversals.
    Tightest moment: 146.9 cm from the wall at 0,300, in move 1.

    North is up in the picture, and turns are as seen from above.
    Mark its corners first: A at 170,235; B at 330,235; C at 330,295; D at 230,365; E at 170,365.
    Its middle is at 250,300.

    1. Pivot it 90° anticlockwise around its middle. Nearest wall: 146.9 cm.

    """
  expect_report(sofa_text, report)
}

test "a piano whose end rounds to its start makes no moves, and is measured where it stands"
    with scenarios {
  text = study_text("wall 100,0 100,10", start: "100,43 0", end: "100.04,43 360")
  report = """
    The piano goes through in 0 moves, with 0 reversals.
    Tightest moment: 3 cm from the wall at 100,10, where it stands.

    """
  expect_report(text, report)
}
