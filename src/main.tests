// These tests run the real main on a simulated machine. Those here are of its exit codes and its
// files. The other main_*.tests files each take one subject, and share the helpers below.
import sim
import server/scenarios { CommandResult, read_file, run_command, write_file }
import ./geometry { point }
import ./samples { corner_text, row, sofa_text, study_text, turned, two_rooms_text }

pub fn with_plan(text: Str, scene: fn()) {
  scenarios.run(main, autostart: false, () => {
    write_file("plan", text)
    scene()
  })
}

// It prints just this, and saves a picture.
pub fn expect_report(text: Str, stdout: Str) {
  with_plan(text, () => {
    expect run_command("plan out.svg") == CommandResult { stdout }
    expect read_file("out.svg") is not none
  })
}

// It only points out this mistake, and saves no picture.
pub fn expect_mistake(text: Str, message: Str) {
  with_plan(text, () => {
    expect run_command("plan out.svg")
      == CommandResult { exit_code: 2, stderr: "piano: {message}\n" }
    expect read_file("out.svg") is none
  })
}

// With --doors it prints this. Without, it prints the rest of it, and saves the same picture.
pub fn expect_doors(text: Str, stdout: Str) {
  with_plan(text, () => {
    expect run_command("--doors plan with.svg") == CommandResult { stdout }
    expect run_command("plan without.svg") == CommandResult { stdout: without_doors(stdout) }
    expect read_file("with.svg") is some(svg) and read_file("without.svg") == svg
  })
}

pub fn without_doors(report: Str) -> Text {
  report.lines().filter(line => not line.starts_with("Through ")).map(line => "{line}\n").join("")
}

test "prints the instructions for a route, and saves its picture" with scenarios {
  with_plan(two_rooms_text("door 200,10 200,110"), () => {
    result = run_command("plan out.svg")
    expect result.exit_code == 0
    expect (read_file("out.svg") else "").contains("The piano goes through in 1 move")
    expect result.stdout.starts_with("The piano goes through in 1 move, with 0 reversals.\n")
    expect result.stdout.ends_with(
      "1. Push it 200 cm east, through the doorway. Nearest wall: 25 cm.\n"
    )
  })
}

test "a failed search exits with 1 and states its grid, but doesn't call the move impossible"
    with scenarios {
  with_plan(corner_text(80), () => {
    result = run_command("plan out.svg --grid 7.5 --turn 10")
    expect result.exit_code == 1
    expect result.stdout.starts_with("No route was found, on a grid as fine as 7.5 cm and 10°.\n")
    expect result.stdout.contains("Closest approach: ") and not result.stdout.contains("impossible")
  })
}

test "mistakes exit with 2" with scenarios {
  with_plan("piano 150 by 60\nwall 0,0", () => {
    expect run_command("plan out.svg") == CommandResult {
      exit_code: 2,
      stderr: "piano: line 2: a wall needs at least two different points\n",
    }

    expect run_command("absent out.svg")
      == CommandResult { exit_code: 2, stderr: "piano: \"absent\": no such file or folder\n" }
    for option in ["--margin 0", "--grid 0", "--grid 0.25", "--turn 91", "--limit 0"] {
      result = run_command("plan out.svg {option}")
      expect result.exit_code == 2 and result.stderr.contains(option.cut(' ').0)
    }
  })
}

test "the plan is never overwritten, and a picture that can't be saved exits with 3"
    with scenarios {
  text = two_rooms_text("door 200,10 200,110")
  with_plan(text, () => {
    expect run_command("plan ./plan")
      == CommandResult { exit_code: 2, stderr: "piano: the picture would overwrite the plan\n" }
    expect read_file("plan") == text
    expect run_command("plan absent/out.svg").exit_code == 3
  })
}

test "a picture that can't be saved is reported, and no instructions are printed" with scenarios {
  with_plan(study_text("", start: "100,100 0", end: "300,100 0"), () => {
    result = run_command("plan absent/out.svg")
    expect result.exit_code == 3 and result.stdout == ""
    expect result.stderr.contains("the picture wasn't saved")
      and read_file("absent/out.svg") is none
  })
}

test "`piano *.plan` leaves the second plan alone" with scenarios {
  with_plan(two_rooms_text("door 200,10 200,110"), () => {
    write_file("b.plan", sofa_text)
    expect run_command("plan b.plan") == CommandResult {
      exit_code: 2,
      stderr: "piano: the picture would overwrite b.plan, whose name doesn't end in .svg\n",
    }

    expect read_file("b.plan") == sofa_text
  })
}

table Output | path: Str        | is_svg: Bool {
  lower      | "out.svg"        | true
  capitals   | "OUT.SVG"        | true
  mixed      | "b.plan.Svg"     | true
  hidden     | ".svg"           | true
  bare       | "svg"            | false
  no_dot     | "outsvg"         | false
  backup     | "out.svg.bak"    | false
  compressed | "out.svgz"       | false
  in_folder  | "all.svg/b.plan" | false
}

test "a new file may have any name, but only one that's named as an SVG is replaced"
    with scenarios {
  output = each(Output.all)
  with_plan(sofa_text, () => {
    write_file("all.svg/other", "")
    expect run_command("plan {output.path}").exit_code == 0
    picture = read_file(output.path)

    before = each("", "precious", picture else "")
    write_file(output.path, before)
    result = run_command("plan {output.path}")
    if output.is_svg {
      expect result.exit_code == 0 and read_file(output.path) == picture
    } else {
      expect result.exit_code == 2 and result.stdout == "" and result.stderr.contains(output.path)
      expect read_file(output.path) == before
    }
  })
}

test "a file that someone else makes during the run isn't replaced either" with scenarios {
  with_plan(sofa_text, () => {
    operation = each(1..=40)
    (result, made) = sim.pause_at_file_operation(
      operation,
      1m,
      () => run_command("plan notes"),
      _ => {
        is_free = read_file("notes") is none
        if is_free { write_file("notes", "precious") }
        is_free
      },
    )

    if operation == 40 { expect made is none }  // So no operation was left out.
    if made == true {
      expect result.exit_code == 2 and read_file("notes") == "precious"
    } else {
      expect result.exit_code == 0
    }
  })
}

type Breadth = Int where 0 <= it <= 40
type Inset = Int where 0 <= it <= 2
type Spot = Int where 0 <= it <= 4
type Height = Int where 1 <= it <= 80

// One side of a room that's 100 cm square. Its door stops so many tens of centimetres short of each
// corner, so it often takes the whole wall.
data RoomSide { thickness: Breadth, door: [Inset; 2]?, height: Height, is_on_face: Bool }

fn room_text(sides: [RoomSide], degrees: Int) -> Text {
  var text = ""
  for quarter, side in sides {
    angle = 90 * quarter + degrees
    half = F64(side.thickness) / 2.0
    text.add("wall {turned(angle, [point(half - 50.0, 50.0), point(50.0 - half, 50.0)])} ")
    text.add("thick {side.thickness}\n")
    [left, right] = side.door else continue
    y = if side.is_on_face { 50.0 + half } else { 50.0 }
    text.add("door {turned(angle, row(10 * left - 50, 50 - 10 * right, y))} high {side.height}\n")
  }

  text
}

test "whatever its doors leave of a room, a plan gets a report and a picture, or is refused" (
  sides: [RoomSide; 4],
  degrees: u8?,
  heights: [Height; 2],
  end: [Spot; 3],
) {
  text = room_text(sides, degrees else 0) + """
    ceiling {heights[0] + heights[1]}
    piano 20 by 10 by {heights[0]}
    start 0,0 0
    end {25 * end[0]},{25 * end[1]} {90 * end[2]}
    """
  floor = plan.parse(text) catch _ { return }
  settings = Settings { margin: 0.5, grid: Grid { step: 200, turn: 900 }, limit: 200 }
  route = find_route(floor, settings) catch _ { return }
  steps = steps_of(floor, route.moves, 0.5)
  report = instructions.report(floor, route, steps, 0.5, with_doors: true)
  expect picture(floor, route, steps, 0.5).contains(report.lines()[0])
}
