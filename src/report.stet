// Writes lists of cells as CSV. Each line begins with the cell's column and row, and its center in
// meters.
import half { F16 }
import ./geometry { Layout, Meters }
import ./grid { Grid }
import ./warming

// Three decimals tell any two half floats apart, from 2 degrees up.
const decimals = 3

pub fn write_alarms<E>(grid: Grid, listed: [Size], write: fn([u8]) fails E) {
  write("column,row,x,y,temperature\n")
  for at in listed {
    write("{place(grid.layout, at)},{degrees(grid.cells[at])}\n")
  }
}

pub fn write_warming<E>(before: Grid, after: Grid, listed: [Size], write: fn([u8]) fails E) {
  write("column,row,x,y,before,after,rise\n")
  for at in listed {
    (earlier, later) = (before.cells[at], after.cells[at])
    rise = warming.rise(earlier, later).to_fixed(decimals)
    write("{place(after.layout, at)},{degrees(earlier)},{degrees(later)},{rise}\n")
  }
}

fn degrees(cell: F16) -> Text { cell.to_f32().to_fixed(decimals) }

fn place(layout: Layout, at: Size) -> Text {
  center = layout.center_of(at)
  "{at % layout.columns},{at / layout.columns},{Meters.units(center.x)},{Meters.units(center.y)}"
}
