// These tests run the real main on a simulated machine.
import sim
import server/scenarios { CommandResult, read_file, run_command, write_file }
import ./geometry { point }
import ./samples { boxed, corner_text, facing_rooms_text, row, study_text, turned, two_rooms_text }

fn with_plan(text: Str, scene: fn()) {
  scenarios.run(main, autostart: false, () => {
    write_file("plan", text)
    scene()
  })
}

test "prints the instructions for a route, and saves its picture" with scenarios {
  with_plan(two_rooms_text("door 200,10 200,110"), () => {
    result = run_command("plan out.svg")
    expect result.exit_code == 0
    expect (read_file("out.svg") else "").contains("The piano goes through in 1 move")
    expect result.stdout.starts_with("The piano goes through in 1 move, with 0 reversals.\n")
    expect result.stdout.ends_with(
      "1. Push it 200 cm east, through the doorway. Nearest wall: 25 cm.\n"
    )
  })
}

test "a failed search exits with 1 and states its grid, but doesn't call the move impossible"
    with scenarios {
  with_plan(corner_text(80), () => {
    result = run_command("plan out.svg --grid 7.5 --turn 10")
    expect result.exit_code == 1
    expect result.stdout.starts_with("No route was found, on a grid as fine as 7.5 cm and 10°.\n")
    expect result.stdout.contains("Closest approach: ") and not result.stdout.contains("impossible")
  })
}

test "a wider margin closes a narrow door" with scenarios {
  with_plan(two_rooms_text("door 200,30 200,90"), () => {
    expect run_command("plan out.svg --grid 10 --turn 30 --margin 5").exit_code == 0
    expect run_command("plan out.svg --grid 10 --turn 30 --margin 5.1").exit_code == 1
  })
}

test "mistakes exit with 2" with scenarios {
  with_plan("piano 150 by 60\nwall 0,0", () => {
    expect run_command("plan out.svg") == CommandResult {
      exit_code: 2,
      stderr: "piano: line 2: a wall needs at least two different points\n",
    }

    expect run_command("absent out.svg")
      == CommandResult { exit_code: 2, stderr: "piano: \"absent\": no such file or folder\n" }
    for option in ["--margin 0", "--grid 0", "--grid 0.25", "--turn 91", "--limit 0"] {
      result = run_command("plan out.svg {option}")
      expect result.exit_code == 2 and result.stderr.contains(option.cut(' ').0)
    }
  })
}

test "the plan is never overwritten, and a picture that can't be saved exits with 3"
    with scenarios {
  text = two_rooms_text("door 200,10 200,110")
  with_plan(text, () => {
    expect run_command("plan ./plan")
      == CommandResult { exit_code: 2, stderr: "piano: the picture would overwrite the plan\n" }
    expect read_file("plan") == text
    expect run_command("plan absent/out.svg").exit_code == 3
  })
}

test "the piano isn't sent through the wall between rooms that were measured from the inside"
    with scenarios {
  text = """
    wall 0,0 400,0 400,110 0,110 0,0
    wall 100,130 350,130 350,330 100,330 100,130
    door 200,110 285,110
    door 200,130 285,130
    piano 150 by 60
    start 90,40 0
    end 240,240 90
    """
  with_plan(text, () => { expect run_command("plan out.svg").exit_code == 1 })
}

// The piano starts between two doors that are this far apart, across where their sides would be.
fn corridor_text(width: Int) -> Text {
  """
    wall 0,0 600,0 600,{width} 0,{width} 0,0
    door 250,0 340,0
    door 250,{width} 340,{width}
    piano 100 by 40
    start 250,30 0
    end 500,30 0
    """
}

test "a start in the wall between two doors is a mistake, on the first door's line" with scenarios {
  with_plan(corridor_text(60), () => {
    expect run_command("plan out.svg") == CommandResult {
      exit_code: 2,
      stderr: "piano: line 2: at its start, the piano touches or overlaps this wall. "
        + "It needs a gap of 0.5 cm (--margin)\n",
    }

    write_file("plan", corridor_text(61))
    expect run_command("plan out.svg").exit_code == 0
  })
}

test "a plan may draw a doorway's sides itself" with scenarios {
  text = facing_rooms_text("door 150,200 250,200\ndoor 150,230 250,230")
  with_plan(text, () => {
    joined = run_command("plan out.svg")
    write_file("plan", "{text}\nwall 150,200 150,230\nwall 250,200 250,230")
    expect joined.exit_code == 0 and run_command("plan out.svg") == joined
  })
}

test "a push through two doors that face each other names their doorway once" with scenarios {
  text = facing_rooms_text("door 150,200 250,200\ndoor 245,230 150,230 the study door")
  with_plan(text, () => {
    expect run_command("plan out.svg") == CommandResult {
      stdout: """
        The piano goes through in 1 move, with 0 reversals.
        Tightest moment: 15 cm from the wall at 245,230, in move 1.

        North is up in the picture, and turns are as seen from above.
        Mark its corners first: A at 170,25; B at 170,175; C at 230,175; D at 230,25.

        1. Push it 230 cm north, through the study door. Nearest wall: 15 cm.

        """,
    }
  })
}

test "a piano on the pavement turns to face the front door" with scenarios {
  text = """
    wall 0,0 500,0 500,400 0,400 0,0
    door 200,0 270,0 the front door
    piano 150 by 60
    start 100,-40 0
    end 400,300 90
    """
  with_plan(text, () => { expect run_command("plan out.svg").exit_code == 0 })
}

test "room to turn outside an open hall doesn't lead round it, and a failed search states that room"
    with scenarios {
  text = """
    wall 0,0 400,0 400,380
    wall 0,90 310,90 310,380
    piano 150 by 60
    start -40,45 0
    end 355,280 90
    """
  with_plan(text, () => {
    result = run_command("--grid 5 plan out.svg")
    expect result.exit_code == 1
    expect result.stdout.contains("with the piano's middle between -202,0 and 400,380.\n")
  })
}

const sofa_text = """
  wall 0,0 600,0 600,600 0,600 0,0
  piano 0,0 160,0 160,60 60,60 60,130 0,130
  start 250,300 0
  end 250,300 90
  """

test "`piano *.plan` leaves the second plan alone" with scenarios {
  with_plan(two_rooms_text("door 200,10 200,110"), () => {
    write_file("b.plan", sofa_text)
    expect run_command("plan b.plan") == CommandResult {
      exit_code: 2,
      stderr: "piano: the picture would overwrite b.plan, whose name doesn't end in .svg\n",
    }

    expect read_file("b.plan") == sofa_text
  })
}

table Output | path: Str        | is_svg: Bool {
  lower      | "out.svg"        | true
  capitals   | "OUT.SVG"        | true
  mixed      | "b.plan.Svg"     | true
  hidden     | ".svg"           | true
  bare       | "svg"            | false
  no_dot     | "outsvg"         | false
  backup     | "out.svg.bak"    | false
  compressed | "out.svgz"       | false
  in_folder  | "all.svg/b.plan" | false
}

test "a new file may have any name, but only one that's named as an SVG is replaced"
    with scenarios {
  output = each(Output.all)
  with_plan(sofa_text, () => {
    write_file("all.svg/other", "")
    expect run_command("plan {output.path}").exit_code == 0
    picture = read_file(output.path)

    before = each("", "precious", picture else "")
    write_file(output.path, before)
    result = run_command("plan {output.path}")
    if output.is_svg {
      expect result.exit_code == 0 and read_file(output.path) == picture
    } else {
      expect result.exit_code == 2 and result.stdout == "" and result.stderr.contains(output.path)
      expect read_file(output.path) == before
    }
  })
}

test "a file that someone else makes during the run isn't replaced either" with scenarios {
  with_plan(sofa_text, () => {
    operation = each(1..=40)
    (result, made) = sim.pause_at_file_operation(
      operation,
      1m,
      () => run_command("plan notes"),
      _ => {
        is_free = read_file("notes") is none
        if is_free { write_file("notes", "precious") }
        is_free
      },
    )

    if operation == 40 { expect made is none }  // So no operation was left out.
    if made == true {
      expect result.exit_code == 2 and read_file("notes") == "precious"
    } else {
      expect result.exit_code == 0
    }
  })
}

test "the helpers are told where the middle is, if they have to pivot around it" with scenarios {
  with_plan(sofa_text, () => {
    expect run_command("plan out.svg") == CommandResult {
      stdout: """
        The piano goes through in 1 move, with 0 reversals.
        Tightest moment: 146.9 cm from the wall at 0,300, in move 1.

        North is up in the picture, and turns are as seen from above.
        Mark its corners first: A at 170,235; B at 330,235; C at 330,295; D at 230,365; E at 170,365.
        Its middle is at 250,300.

        1. Pivot it 90° anticlockwise around its middle. Nearest wall: 146.9 cm.

        """,
    }
  })
}

const high_doors = "door 150,200 250,200 high 198\ndoor 245,230 150,230 the study door high 204"
const box_text = boxed(facing_rooms_text(high_doors), 120.0, 240.0)

test "a door with no height is a mistake in a box's plan" with scenarios {
  with_plan(box_text.replace(" high 198", ""), () => {
    result = run_command("plan out.svg")
    expect result.exit_code == 2 and result.stdout == "" and result.stderr.contains("line 3")
  })
}

test "a piano with no height ignores the others, however low they are" with scenarios {
  flat = box_text.replace(" by 120", "")
  with_plan(
    flat.replace(" high 198", "").replace(" high 204", "").replace("ceiling 240", ""),
    () => {
      (plain, picture) = (run_command("plan out.svg"), read_file("out.svg"))
      write_file("plan", flat.replace("high 198", "high 0.1").replace("ceiling 240", "ceiling 0.1"))
      expect plain.exit_code == 0 and run_command("plan out.svg") == plain
      expect read_file("out.svg") == picture
    },
  )
}

test "a box is told its least headroom, which is under the lower of a doorway's doors"
    with scenarios {
  with_plan(box_text, () => {
    expect run_command("plan out.svg") == CommandResult {
      stdout: """
        The piano goes through in 1 move, with 0 reversals.
        Tightest moment: 15 cm from the wall at 245,230, in move 1.
        Least headroom: 78 cm, under the study door, in move 1.

        North is up in the picture, and turns are as seen from above.
        Mark its corners first: A at 170,25; B at 170,175; C at 230,175; D at 230,25.

        1. Push it 230 cm north, through the study door. Nearest wall: 15 cm.

        """,
    }
  })
}

fn hall_text(ceiling: F64) -> Text {
  """
    wall 0,0 500,0 500,520 410,520 410,90 0,90 0,0
    ceiling {ceiling}
    piano 150 by 60 by 120
    start 100,45 0
    end 455,300 90
    """
}

fn expect_two_tips(result: CommandResult) {
  expect result.exit_code == 0 and result.stdout.lines()[0].ends_with(" and 2 tips.")
  expect result.stdout.count(". Tip it onto end ") == 1
  expect result.stdout.count(". Tip it back onto its feet. Nearest wall: ") == 1
}

test "an upright goes round the corner on end, under a ceiling that just allows it" with scenarios {
  with_plan(hall_text(192.6), () => {
    result = run_command("plan out.svg")
    expect_two_tips(result)
    expect result.stdout.contains("\nLeast headroom: 0.5 cm, under the ceiling, in move ")
  })
}

test "a wardrobe lies down to go under a door" with scenarios {
  text = """
    wall 0,0 800,0 800,200 0,200 0,0
    wall 400,0 400,200 thick 10
    door 400,60 400,140 the bedroom door high 198
    ceiling 240
    piano 100 by 60 by 210  # a wardrobe
    start 70,100 0
    end 520,100 0
    """
  with_plan(text, () => { expect_two_tips(run_command("--grid 5 plan out.svg")) })
}

test "on end, a box needs the margin under the lower of a doorway's doors" with scenarios {
  set_time_limit(120s)
  text = """
    wall 0,0 500,0 500,100 0,100 0,0
    wall 100,120 450,120 450,450 100,450 100,120
    door 280,100 365,100 high 198
    door 280,120 365,120 the study door high 150.5
    ceiling 240
    piano 150 by 60 by 110
    start 90,50 0
    end 320,230 90
    """
  with_plan(text, () => {
    result = run_command("plan out.svg")
    expect_two_tips(result)
    expect result.stdout.contains("\nLeast headroom: 0.5 cm, under the study door, in move ")
    write_file("plan", text.replace("150.5", "150.4"))
    expect run_command("plan out.svg").exit_code == 1
  })
}

test "a failed search says what ceiling a tip would need, if this one ruled tips out"
    with scenarios {
  with_plan(hall_text(192.5), () => {
    result = run_command("plan out.svg")
    expect result.exit_code == 1 and not result.stdout.contains("with tips")
    expect result.stdout.starts_with("""
      No route was found, on a grid as fine as 1 cm and 1°.
      There may still be a way: a finer grid could find one.
      Tipping it needs a ceiling of 192.6 cm.

      """)
    picture = read_file("out.svg") else ""
    expect picture.contains("a ceiling of 192.6 cm.") and not picture.contains("tipping the piano")
  })
}

test "in a hall that's too short to tip in, each grid is tried without tips and then with them"
    with scenarios {
  text = """
    wall 0,0 265,0 265,265 175,265 175,90 0,90 0,0
    ceiling 240
    piano 150 by 60 by 120
    start 85,45 0
    end 220,180 90
    """
  with_plan(text, () => {
    result = run_command("plan out.svg")
    expect result.exit_code == 1 and not result.stdout.lower_ascii().contains("tipping")
    grids =
      result.stdout.lines().filter_map(line => (try line.strip_prefix("  Grid of ")).cut(':').0)
    expect grids.join("; ")
      == "5 cm and 5°, without tips; 2 cm and 2°, without tips; 1 cm and 1°, without tips; "
        + "5 cm and 5°, with tips; 2 cm and 2°, with tips; 1 cm and 1°, with tips"
    expect result.stdout.contains("°, on its feet, which is ")
  })
}

test "the closest approach is on end, if there's no room to set it down" with scenarios {
  with_plan(hall_text(240.0).replace(",520", ",260").replace("455,300", "455,180"), () => {
    result = run_command("plan out.svg --grid 5")
    expect result.exit_code == 1 and result.stdout.contains("°, on end ")
    expect result.stdout.contains("Mark its top corners too")
      and not result.stdout.contains("Tip it back")
  })
}

// With --doors it prints this. Without, it prints the rest of it, and saves the same picture.
fn expect_doors(text: Str, stdout: Str) {
  with_plan(text, () => {
    expect run_command("--doors plan with.svg") == CommandResult { stdout }
    expect run_command("plan without.svg") == CommandResult { stdout: without_doors(stdout) }
    expect read_file("with.svg") == read_file("without.svg")
  })
}

fn without_doors(report: Str) -> Text {
  report.lines().filter(line => not line.starts_with("Through ")).map(line => "{line}\n").join("")
}

test "--doors gives a door's room, even if the piano is parked more tightly" with scenarios {
  text = study_text(end: "200,423 90")
  report = """
    The piano goes through in 1 move, with 0 reversals.
    Tightest moment: 2 cm from the wall at 170,500, in move 1.
    Through the study door, in move 1: 80 cm wide, with 10 cm to spare on each side.

    North is up in the picture, and turns are as seen from above.
    Mark its corners first: A at 170,25; B at 170,175; C at 230,175; D at 230,25.

    1. Push it 323 cm north, through the study door. Nearest wall: 2 cm.

    """
  expect_doors(text, report)
}

test "--doors gives the doorways in the order that they're named, rounded down" with scenarios {
  text = """
    wall 0,0 800,0 800,300 0,300 0,0
    wall 250,0 250,300 thick 20
    wall 520,0 520,300 thick 10
    door 250,111.75 250,188.25
    door 520,105 520,195 the front door
    piano 148 by 58.2
    start 680,150 0
    end 120,150 0
    """
  report = """
    The piano goes through in 1 move, with 0 reversals.
    Tightest moment: 9.1 cm from the wall at 260,111.8, in move 1.
    Through the front door, in move 1: 90 cm wide, with 15.9 cm to spare on each side.
    Through the doorway, in move 1: 76.5 cm wide, with 9.1 cm to spare on each side.

    North is up in the picture, and turns are as seen from above.
    Mark its corners first: A at 606,179.1; B at 754,179.1; C at 754,120.9; D at 606,120.9.

    1. Push it 560 cm west, through the front door and the doorway. Nearest wall: 9.1 cm.

    """
  expect_doors(text, report)
}

test "--doors gives a doorway's narrowest door, after the least headroom" with scenarios {
  doors = "door 150,200 250,200 the hall door high 198\ndoor 245,230 155,230 high 204"
  text = boxed(facing_rooms_text(doors), 120.0, 240.0)
  report = """
    The piano goes through in 1 move, with 0 reversals.
    Tightest moment: 15 cm from the wall at 155,230, in move 1.
    Least headroom: 78 cm, under the hall door, in move 1.
    Through the hall door, in move 1: 90 cm wide, with 15 cm to spare on each side.

    North is up in the picture, and turns are as seen from above.
    Mark its corners first: A at 170,25; B at 170,175; C at 230,175; D at 230,25.

    1. Push it 230 cm north, through the hall door. Nearest wall: 15 cm.

    """
  expect_doors(text, report)
}

test "--doors goes by the piano's shorter side, even if that's its length" with scenarios {
  text = study_text(piano: "55 by 140", start: "200,100 0", end: "200,400 0")
  report = """
    The piano goes through in 1 move, with 0 reversals.
    Tightest moment: 12.5 cm from the wall at 160,250, in move 1.
    Through the study door, in move 1: 80 cm wide, with 12.5 cm to spare on each side.

    North is up in the picture, and turns are as seen from above.
    Mark its corners first: A at 172.5,170; B at 227.5,170; C at 227.5,30; D at 172.5,30.

    1. Push it 300 cm north, through the study door. Nearest wall: 12.5 cm.

    """
  expect_doors(text, report)
}

test "--doors stops at the width of a door that's no wider than the piano's breadth"
    with scenarios {
  text = study_text(piano: "0,40 120,160 160,120 40,0", start: "200,120 45", end: "200,380 45")
  report = """
    The piano goes through in 1 move, with 0 reversals.
    Tightest moment: 11.7 cm from the wall at 160,250, in move 1.
    Through the study door, in move 1: 80 cm wide.

    North is up in the picture, and turns are as seen from above.
    Mark its corners first: A at 171.7,35.1; B at 171.7,204.9; C at 228.3,204.9; D at 228.3,35.1.

    1. Push it 260 cm north, through the study door. Nearest wall: 11.7 cm.

    """
  expect_doors(text, report)
}

test "--doors adds nothing if no doorway is named" with scenarios {
  text = study_text(start: "100,100 0", end: "300,100 0")
  report = """
    The piano goes through in 1 move, with 0 reversals.
    Tightest moment: 25 cm from the wall at 400,130, in move 1.

    North is up in the picture, and turns are as seen from above.
    Mark its corners first: A at 25,130; B at 175,130; C at 175,70; D at 25,70.

    1. Push it 200 cm east. Nearest wall: 25 cm.

    """
  expect_doors(text, report)
}

test "--doors doesn't promise a mover's 10 cm to a piano that passes 5 cm from a jamb"
    with scenarios {
  with_plan(study_text(start: "195,100 90", end: "195,423 90"), () => {
    expect run_command("--doors plan out.svg").stdout.contains(
      "\nThrough the study door, in move 1: 80 cm wide, with 5 cm to spare on each side.\n"
    )
  })
}

test "a failed search gives the doors of the moves that it prints, and still exits with 1"
    with scenarios {
  text = study_text(piano: "100 by 60", end: "200,570 90")
    + "\nwall 0,500 0,640 400,640 400,500\ndoor 175,500 225,500 the hatch"
  with_plan(text, () => {
    result = run_command("--doors --grid 10 --turn 90 plan with.svg")
    expect result.exit_code == 1 and result.stdout.count("Through ") == 1
    expect result.stdout.contains(
      ".\nThrough the study door, in move 1: 80 cm wide, with 10 cm to spare on each side.\n\nNorth"
    )

    expect run_command("--grid 10 --turn 90 plan without.svg")
      == CommandResult { exit_code: 1, stdout: without_doors(result.stdout) }
    expect read_file("with.svg") == read_file("without.svg")
  })
}

fn expect_no_route(text: Str) {
  with_plan(text, () => { expect run_command("--grid 5 plan out.svg").exit_code == 1 })
}

test "the bolted leaf of a double door is in the way" with scenarios {
  partition = """
    wall 0,250 400,250
    door 120,250 280,250 the double doors
    wall 120,250 200,250 thick 4  # the bolted leaf
    """
  expect_no_route(study_text(partition, piano: "150 by 100"))
}

test "a crate that stands at a slant in the only door is in the way" with scenarios {
  partition = """
    wall 0,250 400,250 thick 10
    door 160,250 240,250 the study door
    wall 190,245 210,255 thick 40  # a crate
    """
  expect_no_route(study_text(partition))
}

test "the piano isn't swung into a wardrobe whose outline is drawn against a door" with scenarios {
  expect_no_route("""
    wall 0,0 500,0 500,400 0,400 0,0
    wall 0,140 500,140
    door 205,140 325,140
    wall 190,140 295,140 295,200 190,200 190,140  # a wardrobe, across most of the door
    piano 150 by 60
    start 100,70 0
    end 400,70 180
    """)
}

test "a box that has had to tip is parked at exactly the margin" with scenarios {
  text = """
    wall 0,0 500,0 500,620 200,620 200,280 408,280 408,92 0,92 0,0
    ceiling 240
    piano 155 by 60 by 117
    start 100,45 0
    end 469.5,450 270
    """
  with_plan(text, () => { expect_two_tips(run_command("--grid 5 plan out.svg")) })
}

test "a door that's given for each of two rooms that share a wall is named once" with scenarios {
  text = """
    wall 0,0 400,0 400,250 0,250 0,0
    wall 0,250 400,250 400,500 0,500 0,250
    door 160,250 240,250 the study door
    door 240,250 160,250 the study door
    piano 150 by 60
    start 200,100 90
    end 200,423 90
    """
  report = """
    The piano goes through in 1 move, with 0 reversals.
    Tightest moment: 2 cm from the wall at 170,500, in move 1.
    Through the study door, in move 1: 80 cm wide, with 10 cm to spare on each side.

    North is up in the picture, and turns are as seen from above.
    Mark its corners first: A at 170,25; B at 170,175; C at 230,175; D at 230,25.

    1. Push it 323 cm north, through the study door. Nearest wall: 2 cm.

    """
  expect_doors(text, report)
}

test "a pivot that carries the piano through a doorway names it" with scenarios {
  text = """
    wall 0,0 700,0 700,700 0,700 0,0
    wall 0,300 700,300
    door 100,300 500,300 the arch
    piano 150 by 60
    start 300,270 0
    end 255,375 90
    """
  report = """
    The piano goes through in 1 move, with 0 reversals.
    Tightest moment: 113.4 cm from the wall at 500,300, in move 1.
    Through the arch, in move 1: 400 cm wide, with 113.4 cm to spare on each side.

    North is up in the picture, and turns are as seen from above.
    Mark its corners first: A at 225,300; B at 375,300; C at 375,240; D at 225,240.

    1. Pivot it 90° anticlockwise around corner A, through the arch. Nearest wall: 113.4 cm.

    """
  expect_doors(text, report)
}

test "a push names two doors where they meet, and one that it stops on" with scenarios {
  text = """
    wall 0,0 400,0 400,700 0,700 0,0
    wall 0,250 400,250
    door 150,250 200,250 the left leaf
    door 200,250 250,250 the right leaf
    wall 0,500 162,500 thick 10
    wall 240,500 400,500 thick 10
    door 162,500 240,500 the study door
    piano 150 by 60
    start 200,120 90
    end 200,500 90
    """
  report = """
    The piano goes through in 1 move, with 0 reversals.
    Tightest moment: 8 cm from the wall at 162,495, in move 1.
    Through the left leaf, in move 1: 50 cm wide.
    Through the right leaf, in move 1: 50 cm wide.
    Through the study door, in move 1: 78 cm wide, with 8 cm to spare on each side.

    North is up in the picture, and turns are as seen from above.
    Mark its corners first: A at 170,45; B at 170,195; C at 230,195; D at 230,45.

    1. Push it 380 cm north, through the left leaf and the right leaf and the study door. Nearest wall: 8 cm.

    """
  expect_doors(text, report)
}

const tip_example: Str = embed "../examples/tip.plan"

test "README.md's box is tipped through the study door, and is told so" with scenarios {
  with_plan(tip_example, () => {
    report = run_command("--doors plan out.svg").stdout
    expect report.contains("\n8. Tip it back onto its feet, through the study door. Nearest wall: ")
    expect report.contains("\nThrough the study door, in move 8: 80 cm wide, with 9.9 cm to spare ")
  })
}

test "a low door may take up the whole of a thick outer wall" with scenarios {
  text = """
    wall 0,0 400,0 400,90 0,90
    wall 0,5 0,85 thick 10
    door 0,0 0,90 the front door high 198
    ceiling 220
    piano 100 by 60 by 210
    start 120,45 0
    end 348,45 0
    """
  report = """
    The piano goes through in 1 move, with 0 reversals.
    Tightest moment: 2 cm from the wall at 400,75, in move 1.
    Least headroom: 10 cm, under the ceiling, in move 1.

    North is up in the picture, and turns are as seen from above.
    Mark its corners first: A at 70,75; B at 170,75; C at 170,15; D at 70,15.

    1. Push it 228 cm east. Nearest wall: 2 cm.

    """
  expect_doors(text, report)
}

type Breadth = Int where 0 <= it <= 40
type Inset = Int where 0 <= it <= 2
type Spot = Int where 0 <= it <= 4
type Height = Int where 1 <= it <= 80

// One side of a room that's 100 cm square. Its door stops so many tens of centimetres short of each
// corner, so it often takes the whole wall.
data RoomSide { thickness: Breadth, door: [Inset; 2]?, height: Height, is_on_face: Bool }

fn room_text(sides: [RoomSide], degrees: Int) -> Text {
  var text = ""
  for quarter, side in sides {
    angle = 90 * quarter + degrees
    half = F64(side.thickness) / 2.0
    text.add("wall {turned(angle, [point(half - 50.0, 50.0), point(50.0 - half, 50.0)])} ")
    text.add("thick {side.thickness}\n")
    [left, right] = side.door else continue
    y = if side.is_on_face { 50.0 + half } else { 50.0 }
    text.add("door {turned(angle, row(10 * left - 50, 50 - 10 * right, y))} high {side.height}\n")
  }

  text
}

test "whatever its doors leave of a room, a plan gets a report and a picture, or is refused" (
  sides: [RoomSide; 4],
  degrees: u8?,
  heights: [Height; 2],
  end: [Spot; 3],
) {
  text = room_text(sides, degrees else 0) + """
    ceiling {heights[0] + heights[1]}
    piano 20 by 10 by {heights[0]}
    start 0,0 0
    end {25 * end[0]},{25 * end[1]} {90 * end[2]}
    """
  floor = plan.parse(text) catch _ { return }
  settings = Settings { margin: 0.5, grid: Grid { step: 200, turn: 900 }, limit: 200 }
  route = find_route(floor, settings) catch _ { return }
  steps = steps_of(floor, route.moves, 0.5)
  report = instructions.report(floor, route, steps, 0.5, with_doors: true)
  expect picture(floor, route, steps, 0.5).contains(report.lines()[0])
}
