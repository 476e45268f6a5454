// Writes lists of cells and racks as CSV, and words the warnings. Each line of a list has a cell's
// column and row, and its center in meters.
import half { F16 }
import parallel
import ./geometry { Layout, Meters }
import ./grid { Grid }
import ./plan { Plan }
import ./probe { Probe, StandIn }
import ./racks { HotRack }
import ./warming
import ./zones { Zone }

// Three decimals tell any two half floats apart, from 2 degrees up.
const decimals = 3

const lines_per_piece = 2048
const lines_per_batch = 32 * lines_per_piece

pub fn write_alarms<E>(grid: Grid, listed: [Size], write: fn([u8]) fails E) {
  write("column,row,x,y,temperature\n")
  write_lines(listed, write, (edit text, at) => {
    add_place(edit text, grid.layout, at)
    text.add(",{degrees(grid.cells[at])}\n")
  })
}

pub fn write_racks<E>(plan: Plan, grid: Grid, listed: [HotRack], write: fn([u8]) fails E) {
  write("rack,aisle,column,row,x,y,temperature\n")
  for HotRack { rack, inlet } in listed {
    var text = "{csv_name(plan.racks[rack])},{csv_name(plan.aisles[inlet.aisle])},"
    add_place(edit text, grid.layout, inlet.cell)
    text.add(",{degrees(grid.cells[inlet.cell])}\n")
    write(text)
  }
}

pub fn write_warming<E>(before: Grid, after: Grid, listed: [Size], write: fn([u8]) fails E) {
  write("column,row,x,y,before,after,rise\n")
  write_lines(listed, write, (edit text, at) => {
    (earlier, later) = (before.cells[at], after.cells[at])
    add_place(edit text, after.layout, at)
    text.add(
      ",{degrees(earlier)},{degrees(later)},{warming.rise(earlier, later).to_fixed(decimals)}\n"
    )
  })
}

pub fn dead_warning(probe: Probe, stand_in: StandIn) -> Text {
  "probe {probe.name} is dead, and takes the reading of {stand_in.name}"
}

pub fn stray_warning(probe: Probe) -> Text {
  "probe {probe.name} is on an aisle's edge but in no aisle, so the rack list doesn't use it"
}

pub fn lost_cell_warning(probe: Probe, aisle: Zone) -> Text {
  "probe {probe.name} isn't in aisle {aisle.name} but takes one of its cells, "
    + "so a rack may be missed; try a smaller cell"
}

// It gives the rack's corner too, since racks may share a name.
pub fn unchecked_warning(rack: Zone) -> Text {
  corner = "{Meters.units(rack.area.x)} {Meters.units(rack.area.y)}"
  "rack {rack.name} at {corner} is unchecked: it faces no aisle, or the cells are too coarse"
}

pub fn left_out_warning(count: Int) -> Text {
  "cells left out as only one grid blocks them: {count}"
}

// Formatting a long list takes longer than interpolating it, so all cores share each batch.
fn write_lines<E>(listed: [Size], write: fn([u8]) fails E, add_line: pure fn(edit Text, Size)) {
  for batch in listed.chunks(lines_per_batch) {
    pieces = parallel.map(batch.chunks(lines_per_piece).list(), piece => {
      var text = ""
      for at in piece { add_line(edit text, at) }
      text
    })

    for piece in pieces { write(piece) }
  }
}

fn add_place(edit text: Text, layout: Layout, at: Size) {
  center = layout.center_of(at)
  text.add("{at % layout.columns},{at / layout.columns},")
  text.add("{Meters.units(center.x)},{Meters.units(center.y)}")
}

// A name is one word, so it has no line end.
fn csv_name(zone: Zone) -> Text {
  if not (zone.name.has(',') or zone.name.has('"')) { return zone.name }
  "\"" + zone.name.replace("\"", "\"\"") + "\""
}

fn degrees(cell: F16) -> Text { cell.to_f32().to_fixed(decimals) }
