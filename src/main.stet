// piano PLAN SVG
//
// Exits with 0 if a route was found, 1 if none was, 2 for a mistake in the command line or the
// plan, and 3 if output was lost.
import cli
import io
import system
import ./grid { Grid }
import ./instructions
import ./picture { picture }
import ./plan
import ./route { Settings, find_route }
import ./steps { steps_of }

// Apart from --help and errors, only `run` writes anything, and its claims say what it may write.
claim never uses files except [run]
claim never uses Stdout except [run, cli.read, cli.report]

type Tenths = Decimal(1)
type Length = Tenths where 0.1 <= it <= 1000, "must be from 0.1 to 1000"
type Turn = Tenths where 0.1 <= it <= 90, "must be from 0.1 to 90"
type Limit = Int where it >= 1, "must be at least 1"

// Finds the pushes and pivots that get a piano through a floor plan. It prints them as
// numbered instructions, and saves an animation of them in the file SVG.
data Options {
  plan: cli.File,
  svg: cli.File,
  margin: Length = 0.5,      // keep at least this far from every wall
  grid: Length?,             // search only a grid with this step, in place of 5, 2 and then 1 cm
  turn: Turn?,               // search only a grid with this turn, in place of 5, 2 and then 1°
  limit: Limit = 3_000_000,  // give up on a grid after this many positions
  doors: Bool,               // say how wide each doorway is, and how much room the route leaves
}

Options is cli.Cli {
  plan as "PLAN",
  svg as "SVG",
  margin as "--margin CM",
  grid as "--grid CM",
  turn as "--turn DEGREES"
}

fn settings_of(options: Options) -> Settings {
  usual = 50
  grid: Grid? = if options.grid is none and options.turn is none {
    none
  } else {
    Grid { step: options.grid?.units else usual, turn: options.turn?.units else usual }
  }

  Settings { margin: F64(options.margin.units) / 10.0, grid, limit: options.limit }
}

type Failure = bad_input(Text) | lost_output(Text)

// Fails if saving here would replace an ordinary file that isn't named as an SVG. A save follows
// links, so it's the name at the end of them that counts.
fn check_replaceable(path: Path) {
  if io.stat(path)?.kind != :file { return }
  real_name = io.real_path(path)
  if real_name.lower_ascii().ends_with(".svg") { return }

  given = path.display()
  name = if real_name.ends_with(given) { given } else { "{given} ({real_name})" }
  fail Failure.bad_input("the picture would overwrite {name}, whose name doesn't end in .svg")
}

// A search can take minutes, so a file may have appeared here since it began.
fn save_picture(path: Path, svg: Str) {
  io.save_new(path, svg) catch io.Error { reason: :exists, .. } {
    check_replaceable(path)
    io.save(path, svg)
  }
}

// Returns whether the piano gets through.
fn run(options: Options) -> Bool {
  // The only file that's changed is the SVG, and only once it's known not to be the plan.
  claim never uses files except [files.read, io.save, io.save_new]
  claim before io.save(path, _, _) {
    path == options.svg.path() and io.is_same_file(options.plan.path(), path) returned false
  }

  claim before io.save_new(path, _, _) {
    path == options.svg.path() and io.is_same_file(options.plan.path(), path) returned false
  }

  // An ordinary file is only replaced if its own name, and not just a link's, ends in .svg.
  claim before io.save(path, _, _) {
    last io.stat(path) returned found
      and (found?.kind != :file
        or (last io.real_path(path) returned name and name.lower_ascii().ends_with(".svg")))
  }

  // A file that's in the way is pointed out before any search.
  claim before find_route(_, _) { check_replaceable(options.svg.path()) returned _ }

  // The route is for the plan in the user's file, and for the margin that they asked for.
  claim before find_route(floor, settings) {
    identical(settings.margin, F64(options.margin.units) / 10.0)
      and any io.read_text(path, _) returned text {
        path == options.plan.path() and plan.parse(text) returned floor
      }
  }

  // --doors has no say in the search.
  claim before find_route(_, settings) {
    identical(settings, settings_of(Options { ..options, doors: false }))
  }

  // The picture and the instructions are both made from the steps of the route that was audited.
  claim before picture(floor, route, steps, margin) {
    identical(margin, F64(options.margin.units) / 10.0)
      and find_route(floor, _) returned route
      and steps_of(floor, route.moves, margin) returned steps
  }

  claim before instructions.report(floor, route, steps, margin, with_doors) {
    with_doors == options.doors and picture(floor, route, steps, margin) called
  }

  // Those are what's saved and printed, and the answer is that route's.
  claim before io.save(_, bytes, _) {
    any picture(_, _, _, _) returned svg { bytes == svg.bytes }
  }

  claim before io.save_new(_, bytes, _) {
    any picture(_, _, _, _) returned svg { bytes == svg.bytes }
  }

  claim before io.write_stdout(bytes) {
    any instructions.report(_, _, _, _, _) returned text { bytes == text.bytes }
  }

  claim if succeeds {
    (io.save returned _ or io.save_new returned _)
      and io.write_stdout returned _
      and any find_route(_, _) returned route { result == route.has_arrived }
  }

  text = io.read_text(options.plan.path()) catch e { fail Failure.bad_input("{e}") }
  is_the_plan = io.is_same_file(options.plan.path(), options.svg.path()) catch e {
    fail Failure.lost_output("{e}")
  }

  if is_the_plan {
    fail Failure.bad_input("the picture would overwrite the plan")
  }

  check_replaceable(options.svg.path()) catch io.Error(e) { fail Failure.lost_output("{e}") }

  settings = settings_of(options)
  floor = plan.parse(text) catch mistake { fail Failure.bad_input("{mistake}") }
  route = find_route(floor, settings) catch mistake { fail Failure.bad_input("{mistake}") }
  steps = steps_of(floor, route.moves, settings.margin)

  save_picture(
    options.svg.path(),
    picture(floor, route, steps, settings.margin),
  ) catch io.Error(e) {
    fail Failure.lost_output("the picture wasn't saved: {e}")
  }

  report = instructions.report(floor, route, steps, settings.margin, options.doors)
  io.write_stdout(report) catch e {
    fail Failure.lost_output("the instructions are incomplete: {e}")
  }

  route.has_arrived
}

fn report_error(exit_code: u8, message: Str) -> u8 {
  io.report(exit_code, "piano: {system.unquoted_line(message)}")
}

fn main() -> u8 {
  // Once there's an answer, the exit code is that answer.
  claim if run returned true { result == 0 }
  claim if run returned false { result == 1 }

  options = cli.read<Options>("piano") catch e { return cli.report(e) }
  has_arrived = run(options) catch failure {
    return match failure {
      :bad_input(message) => report_error(2, message)
      :lost_output(message) => report_error(3, message)
    }
  }

  if has_arrived { 0 } else { 1 }
}
