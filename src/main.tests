// What the tests in commands/ share. They run the real main on a simulated machine.
import server/scenarios { CommandResult, read_file_bytes, run_command, write_file }

// Three open cells, and a rack at the end.
pub const morning = "floor 4 1\nrack A01 3 0 1 1\nprobe a 0.5 0.5 20\nprobe b 2.5 0.5 30\n"
pub const evening = "floor 4 1\nrack A01 3 0 1 1\nprobe a 0.5 0.5 19\nprobe b 2.5 0.5 32.5\n"

pub const example_hall: Str = embed "../examples/morning.plan"

pub const alarm_heading = "column,row,x,y,temperature\n"
pub const rack_heading = "rack,aisle,column,row,x,y,temperature\n"

pub fn with_tool(scene: fn()) {
  scenarios.run(main, autostart: false, files: [("morning", morning), ("evening", evening)], scene)
}

// Runs `fill` on a plan's text. If that lists the racks, it also checks that the grid is the one
// that's saved without --racks.
pub fn run_fill(plan: Str, options: Str, out: Str = "grid") -> CommandResult {
  write_file("hall", plan)
  outcome = run_command("fill hall {options} --out {out}")
  if outcome.exit_code == 0 and options.contains("--racks") {
    expect run_command("fill hall {options.replace("--racks", "")} --out plain").exit_code == 0
    expect read_file_bytes(out) == read_file_bytes("plain")
  }

  outcome
}

pub fn failure(exit_code: u8, message: Str) -> CommandResult {
  CommandResult { exit_code, stderr: "heatmap: {message}\n" }
}

// These four return the lines that standard error gets.
pub fn dead(probe: Str, stand_in: Str) -> Text {
  "heatmap: probe {probe} is dead, and takes the reading of {stand_in}\n"
}

pub fn stray(probe: Str) -> Text {
  "heatmap: probe {probe} is on an aisle's edge but in no aisle, so the rack list doesn't use it\n"
}

pub fn lost(probe: Str, aisle: Str) -> Text {
  "heatmap: probe {probe} isn't in aisle {aisle} but takes one of its cells, "
    + "so a rack may be missed; try a smaller cell\n"
}

pub fn unchecked(rack: Str) -> Text {
  "heatmap: rack {rack} is unchecked: it faces no aisle, or the cells are too coarse\n"
}
