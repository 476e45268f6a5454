// Writes lists of cells as CSV. Each line begins with the cell's column and row, and its center in
// meters.
import ./geometry { Layout, Meters }
import ./grid { Grid }

// Three decimals tell any two half floats apart, from 2 degrees up.
const decimals = 3

pub fn write_alarms<E>(grid: Grid, listed: [Size], write: fn([u8]) fails E) {
  write("column,row,x,y,temperature\n")
  for at in listed {
    write("{place(grid.layout, at)},{grid.cells[at].to_f32().to_fixed(decimals)}\n")
  }
}

fn place(layout: Layout, at: Size) -> Text {
  center = layout.center_of(at)
  "{at % layout.columns},{at / layout.columns},{Meters.units(center.x)},{Meters.units(center.y)}"
}
