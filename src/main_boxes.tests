// Whole runs with a box: its headroom, and then its tips.
import server/scenarios { CommandResult, read_file, run_command, write_file }
import ./main { expect_doors, expect_mistake, expect_report, with_plan }
import ./samples { boxed, facing_rooms_text, study_text }

const high_doors = "door 150,200 250,200 high 198\ndoor 245,230 150,230 the study door high 204"
const box_text = boxed(facing_rooms_text(high_doors), 120.0, 240.0)

test "a door with no height is a mistake in a box's plan" with scenarios {
  with_plan(box_text.replace(" high 198", ""), () => {
    result = run_command("plan out.svg")
    expect result.exit_code == 2 and result.stdout == "" and result.stderr.contains("line 3")
  })
}

test "a piano with no height ignores the others, however low they are" with scenarios {
  flat = box_text.replace(" by 120", "")
  with_plan(
    flat.replace(" high 198", "").replace(" high 204", "").replace("ceiling 240", ""),
    () => {
      (plain, picture) = (run_command("plan out.svg"), read_file("out.svg"))
      write_file("plan", flat.replace("high 198", "high 0.1").replace("ceiling 240", "ceiling 0.1"))
      expect plain.exit_code == 0 and run_command("plan out.svg") == plain
      expect read_file("out.svg") == picture
    },
  )
}

test "a box is told its least headroom, which is under the lower of a doorway's doors"
    with scenarios {
  report = """
    The piano goes through in 1 move, with 0 reversals.
    Tightest moment: 15 cm from the wall at 245,230, in move 1.
    Least headroom: 78 cm, under the study door, in move 1.

    North is up in the picture, and turns are as seen from above.
    Mark its corners first: A at 170,25; B at 170,175; C at 230,175; D at 230,25.

    1. Push it 230 cm north, through the study door. Nearest wall: 15 cm.

    """
  expect_report(box_text, report)
}

test "with no walls, a box is told its headroom, rounded down, but no gaps" with scenarios {
  text = "ceiling 240.09\npiano 150 by 60 by 120\nstart 0,0 0\nend -30.5,200 0"
  report = """
    The piano goes through in 1 move, with 0 reversals.
    Least headroom: 120 cm, under the ceiling, in move 1.

    North is up in the picture, and turns are as seen from above.
    Mark its corners first: A at -75,30; B at 75,30; C at 75,-30; D at -75,-30.

    1. Push it 200 cm north and 30.5 cm west, in one straight line.

    """
  expect_report(text, report)
}

test "an end under a doorway that's too low is a mistake on that door's line" with scenarios {
  partition = "wall 0,250 400,250 thick 10\ndoor 160,250 240,250 the hatch high 120.4"
  expect_mistake(
    boxed(study_text(partition, end: "200,250 90"), 120.0, 240.0),
    "line 3: at its end, the piano touches or overlaps this door, whose doorway is too low for it. "
      + "It needs a gap of 0.5 cm (--margin)",
  )
}

test "a low door may take up the whole of a thick outer wall" with scenarios {
  text = """
    wall 0,0 400,0 400,90 0,90
    wall 0,5 0,85 thick 10
    door 0,0 0,90 the front door high 198
    ceiling 220
    piano 100 by 60 by 210
    start 120,45 0
    end 348,45 0
    """
  report = """
    The piano goes through in 1 move, with 0 reversals.
    Tightest moment: 2 cm from the wall at 400,75, in move 1.
    Least headroom: 10 cm, under the ceiling, in move 1.

    North is up in the picture, and turns are as seen from above.
    Mark its corners first: A at 70,75; B at 170,75; C at 170,15; D at 70,15.

    1. Push it 228 cm east. Nearest wall: 2 cm.

    """
  expect_doors(text, report)
}

fn hall_text(ceiling: F64) -> Text {
  """
    wall 0,0 500,0 500,520 410,520 410,90 0,90 0,0
    ceiling {ceiling}
    piano 150 by 60 by 120
    start 100,45 0
    end 455,300 90
    """
}

fn expect_two_tips(result: CommandResult) {
  expect result.exit_code == 0 and result.stdout.lines()[0].ends_with(" and 2 tips.")
  expect result.stdout.count(". Tip it onto end ") == 1
  expect result.stdout.count(". Tip it back onto its feet. Nearest wall: ") == 1
}

test "an upright goes round the corner on end, under a ceiling that just allows it" with scenarios {
  with_plan(hall_text(192.6), () => {
    result = run_command("plan out.svg")
    expect_two_tips(result)
    expect result.stdout.contains("\nLeast headroom: 0.5 cm, under the ceiling, in move ")
  })
}

test "a wardrobe lies down to go under a door" with scenarios {
  text = """
    wall 0,0 800,0 800,200 0,200 0,0
    wall 400,0 400,200 thick 10
    door 400,60 400,140 the bedroom door high 198
    ceiling 240
    piano 100 by 60 by 210  # a wardrobe
    start 70,100 0
    end 520,100 0
    """
  with_plan(text, () => { expect_two_tips(run_command("--grid 5 plan out.svg")) })
}

test "on end, a box needs the margin under the lower of a doorway's doors" with scenarios {
  set_time_limit(120s)
  text = """
    wall 0,0 500,0 500,100 0,100 0,0
    wall 100,120 450,120 450,450 100,450 100,120
    door 280,100 365,100 high 198
    door 280,120 365,120 the study door high 150.5
    ceiling 240
    piano 150 by 60 by 110
    start 90,50 0
    end 320,230 90
    """
  with_plan(text, () => {
    result = run_command("plan out.svg")
    expect_two_tips(result)
    expect result.stdout.contains("\nLeast headroom: 0.5 cm, under the study door, in move ")
    write_file("plan", text.replace("150.5", "150.4"))
    expect run_command("plan out.svg").exit_code == 1
  })
}

test "a box that has had to tip is parked at exactly the margin" with scenarios {
  text = """
    wall 0,0 500,0 500,620 200,620 200,280 408,280 408,92 0,92 0,0
    ceiling 240
    piano 155 by 60 by 117
    start 100,45 0
    end 469.5,450 270
    """
  with_plan(text, () => { expect_two_tips(run_command("--grid 5 plan out.svg")) })
}

test "a failed search says what ceiling a tip would need, if this one ruled tips out"
    with scenarios {
  with_plan(hall_text(192.5), () => {
    result = run_command("plan out.svg")
    expect result.exit_code == 1 and not result.stdout.contains("with tips")
    expect result.stdout.starts_with("""
      No route was found, on a grid as fine as 1 cm and 1°.
      There may still be a way: a finer grid could find one.
      Tipping it needs a ceiling of 192.6 cm.

      """)
    picture = read_file("out.svg") else ""
    expect picture.contains("a ceiling of 192.6 cm.") and not picture.contains("tipping the piano")
  })
}

test "in a hall that's too short to tip in, each grid is tried without tips and then with them"
    with scenarios {
  text = """
    wall 0,0 265,0 265,265 175,265 175,90 0,90 0,0
    ceiling 240
    piano 150 by 60 by 120
    start 85,45 0
    end 220,180 90
    """
  with_plan(text, () => {
    result = run_command("plan out.svg")
    expect result.exit_code == 1 and not result.stdout.lower_ascii().contains("tipping")
    grids =
      result.stdout.lines().filter_map(line => (try line.strip_prefix("  Grid of ")).cut(':').0)
    expect grids.join("; ")
      == "5 cm and 5°, without tips; 2 cm and 2°, without tips; 1 cm and 1°, without tips; "
        + "5 cm and 5°, with tips; 2 cm and 2°, with tips; 1 cm and 1°, with tips"
    expect result.stdout.contains("°, on its feet, which is ")
  })
}

test "the closest approach is on end, if there's no room to set it down" with scenarios {
  with_plan(hall_text(240.0).replace(",520", ",260").replace("455,300", "455,180"), () => {
    result = run_command("plan out.svg --grid 5")
    expect result.exit_code == 1 and result.stdout.contains("°, on end ")
    expect result.stdout.contains("Mark its top corners too")
      and not result.stdout.contains("Tip it back")
  })
}
