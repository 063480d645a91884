// These tests run the real main on a simulated machine.
import server/scenarios { CommandResult, read_file, run_command, write_file }
import ./samples { corner_text, two_rooms_text }

fn with_plan(text: Str, scene: fn()) {
  scenarios.run(main, autostart: false, () => {
    write_file("plan", text)
    scene()
  })
}

test "prints the instructions for a route, and saves its picture" with scenarios {
  with_plan(two_rooms_text("door 200,10 200,110"), () => {
    result = run_command("plan out.svg")
    expect result.exit_code == 0
    expect (read_file("out.svg") else "").contains("The piano goes through in 1 move")
    expect result.stdout.starts_with("The piano goes through in 1 move, with 0 reversals.\n")
    expect result.stdout.ends_with(
      "1. Push it 200 cm east, through the doorway. Nearest wall: 25 cm.\n"
    )
  })
}

test "a failed search exits with 1 and states its grid, but doesn't call the move impossible"
    with scenarios {
  with_plan(corner_text(80), () => {
    result = run_command("plan out.svg --grid 7.5 --turn 10")
    expect result.exit_code == 1
    expect result.stdout.starts_with("No route was found, on a grid as fine as 7.5 cm and 10°.\n")
    expect result.stdout.contains("Closest approach: ") and not result.stdout.contains("impossible")
  })
}

test "a wider margin closes a narrow door" with scenarios {
  with_plan(two_rooms_text("door 200,30 200,90"), () => {
    expect run_command("plan out.svg --grid 10 --turn 30 --margin 5").exit_code == 0
    expect run_command("plan out.svg --grid 10 --turn 30 --margin 5.1").exit_code == 1
  })
}

test "mistakes exit with 2" with scenarios {
  with_plan("piano 150 by 60\nwall 0,0", () => {
    expect run_command("plan out.svg") == CommandResult {
      exit_code: 2,
      stderr: "piano: line 2: a wall needs at least two different points\n",
    }

    expect run_command("absent out.svg")
      == CommandResult { exit_code: 2, stderr: "piano: \"absent\": no such file or folder\n" }
    for option in ["--margin 0", "--grid 0", "--grid 0.25", "--turn 91", "--limit 0"] {
      result = run_command("plan out.svg {option}")
      expect result.exit_code == 2 and result.stderr.contains(option.cut(' ').0)
    }
  })
}

test "the plan is never overwritten, and a picture that can't be saved exits with 3"
    with scenarios {
  text = two_rooms_text("door 200,10 200,110")
  with_plan(text, () => {
    expect run_command("plan ./plan")
      == CommandResult { exit_code: 2, stderr: "piano: the picture would overwrite the plan\n" }
    expect read_file("plan") == text
    expect run_command("plan absent/out.svg").exit_code == 3
  })
}
