// The command line. Only this module touches files.
import cli
import io
import system
import ./alarms
import ./geometry { Meters, max_length }
import ./grid { Grid }
import ./heatmap
import ./misplaced
import ./plan { Plan }
import ./plan_text
import ./racks
import ./report
import ./warming

// Maps rack-inlet temperatures from a few probes.
type Command =
  | fill(plan: cli.File, FillOptions)  // write a plan's grid, and list the cells that are too hot
  | compare(before: cli.File, after: cli.File, CompareOptions)  // list the cells that warmed

data FillOptions {
  cell: CellSize,  // the side of a cell
  threshold: F64,  // list the cells above this temperature
  out: cli.File,   // where to write the grid
  racks: Bool,     // list the racks whose inlets are too hot, in place of the cells
}

data CompareOptions {
  rise: Margin = 0.0,  // list the cells that warmed by more than this
}

Command is cli.Cli
CompareOptions is cli.Cli { rise as "-r --rise DEGREES" }

FillOptions is cli.Cli {
  cell as "-c --cell METERS", threshold as "-t --threshold DEGREES", out as "-o --out GRID"
}

type CellSize = Meters
  where 0.001 <= it <= Meters.units(max_length), "has to be from 0.001 to 2147483.647"

type Margin = F64 where it >= 0.0, "can't be negative"

// What's in an input file is wrong, as opposed to the file being out of reach.
type Refused { message: Text }

fn fill(plan_path: Path, options: FillOptions) {
  // The grid goes only to --out, and only once that's known not to be the plan.
  claim never uses files except [files.read, io.is_same_file, io.save]
  claim before io.save(path, _, _) {
    path == options.out.path() and io.is_same_file(plan_path, path) returned false
  }

  // All that's saved is the grid of an accepted plan, so a refused one leaves the old file alone.
  // That plan's dead probes have been named by then, and with --racks it has an aisle.
  claim before io.save(_, bytes, _) {
    any name_dead_probes(plan) returned _ {
      was_read(plan, plan_path)
        and bytes == heatmap.fill(plan, options.cell.units).encode()
        and not (options.racks and plan.aisles.is_empty())
    }
  }

  // Either list is of the grid that was saved, at the threshold that was given.
  claim before report.write_alarms(shown, alarmed, _) {
    was_saved(shown) and alarmed == alarms.cells_above(shown, options.threshold)
  }

  claim before report.write_racks(plan, shown, hot, _) {
    was_read(plan, plan_path)
      and was_saved(shown)
      and hot == racks.survey(plan, shown, options.threshold).hot
  }

  out = options.out.path()
  if io.is_same_file(plan_path, out) { fail Refused { message: "the grid would replace the plan" } }
  check_apart_from_streams(out)

  text = io.read_text(plan_path)
  plan = plan_text.parse(text) catch e { fail Refused { message: "{e}" } }
  if options.racks and plan.aisles.is_empty() {
    fail Refused { message: "--racks needs a plan that marks at least one aisle" }
  }

  filled = heatmap.fill(plan, options.cell.units) catch e { fail Refused { message: "{e}" } }
  name_dead_probes(plan)
  io.save(out, filled.encode())
  if options.racks {
    list_racks(plan, filled, options.threshold)
  } else {
    listed = alarms.cells_above(filled, options.threshold)
    io.with_stdout(write => report.write_alarms(filled, listed, write))
  }
}

// It's the plan that the file held, and the file didn't stop in the middle of a line.
spec fn was_read(plan: Plan, plan_path: Path) -> Bool {
  any io.read_text(path, _) returned contents {
    path == plan_path
      and plan_text.has_whole_lines(contents)
      and identical(plan, plan_text.parse(contents))
  }
}

spec fn was_saved(filled: Grid) -> Bool {
  any io.save(_, bytes, _) returned _ { bytes == filled.encode() }
}

fn name_dead_probes(plan: Plan) {
  for probe in plan.probes {
    if probe.state is :dead(some(stand_in)) { warn(report.dead_warning(probe, stand_in)) }
  }
}

fn list_racks(plan: Plan, filled: Grid, threshold: F64) {
  proved require heatmap.fits(plan, filled)

  survey = racks.survey(plan, filled, threshold)

  // These come first, since the run ends early if the list's reader stops, as `head` does.
  for probe in misplaced.stray_probes(plan) { warn(report.stray_warning(plan.probes[probe])) }
  for lost in misplaced.lost_cells(plan, filled) {
    warn(report.lost_cell_warning(plan.probes[lost.probe], plan.aisles[lost.aisle]))
  }

  for rack in survey.unchecked { warn(report.unchecked_warning(plan.racks[rack])) }

  io.with_stdout(write => report.write_racks(plan, filled, survey.hot, write))
}

fn check_apart_from_streams(out: Path) {
  message = match (collides(out, "/dev/stdout"), collides(out, "/dev/stderr")) {
    (false, false) => return
    (true, false) => "the grid and the list would both go to standard output"
    (false, true) => "the grid and the warnings would both go to standard error"
    (true, true) =>
      "the grid and the list would both go to standard output, which is also standard error"
  }

  fail Refused { message }
}

// A file or a pipe can't take both the grid and a stream. A device such as /dev/null keeps neither.
fn collides(out: Path, stream: Path) -> Bool {
  io.is_same_file(out, stream) and io.stat(out)?.kind != :char_device
}

fn compare(before_path: Path, after_path: Path, options: CompareOptions) {
  claim never uses files except [files.read]

  // The list is of the rise from the first file to the second, at the margin that was given.
  claim before report.write_warming(earlier, later, warmed, _) {
    warmed == warming.warmed_cells(earlier, later, options.rise)
      and (any io.read(path, _) returned file {
        path == before_path and grid.decode(file) == earlier
      })
      and (any io.read(path, _) returned file { path == after_path and grid.decode(file) == later })
  }

  before = read_grid(before_path, "first")
  after = read_grid(after_path, "second")
  listed = warming.warmed_cells(before, after, options.rise) catch _ {
    fail Refused { message: "the grids don't match: {before.layout}, and {after.layout}" }
  }

  io.with_stdout(write => report.write_warming(before, after, listed, write))
  left_out = warming.count_blocked_in_one(before, after)
  if left_out > 0 { warn(report.left_out_warning(left_out)) }
}

fn read_grid(path: Path, which: Str) -> Grid {
  file = io.read(path)
  grid.decode(file) catch damage {
    fail Refused { message: "can't use the {which} grid: {damage.message}" }
  }
}

fn warn(message: Str) { Log.line("heatmap: {system.unquoted_line(message)}") }

fn run(command: Command) {
  match command {
    :fill(plan, options) => fill(plan.path(), options)
    :compare(before, after, options) => compare(before.path(), after.path(), options)
  }
}

fn main() -> u8 {
  command = cli.read<Command>("heatmap") catch e { return cli.report(e) }
  run(command) catch e {
    return match e {
      Refused(refused) => io.report(1, "heatmap: {system.unquoted_line(refused.message)}")
      io.Error(reason) => io.report(2, "heatmap: {reason}")
    }
  }

  0
}
