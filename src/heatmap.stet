// Turns a floor plan into a grid.
import half { F16 }
import ./geometry { Extent, Layout, Point }
import ./grid { Grid, no_value }
import ./plan { Floor, Plan, Probe }
import ./weighting { Field }

pub data SharedCell { first: Text, second: Text, column: Int, row: Int }
pub type Refused = shared_cell(SharedCell) | too_many_cells

Refused is Shown {
  fn text(self) -> Text {
    match self {
      :shared_cell(SharedCell { first, second, column, row }) =>
        "probes {first} and {second} are both in the cell at column {column}, row {row}"
      :too_many_cells => "the grid would have more cells than memory can hold"
    }
  }
}

pub fn fill(plan: Plan, cell_size: Extent) -> Grid fails Refused {
  layout = Layout.covering(plan.floor.width, plan.floor.depth, cell_size) else fail :too_many_cells
  probe_cells = plan.probes.map(probe => layout.cell_at(probe.square))
  if first_repeat(probe_cells) is some((first, second)) {
    fail :shared_cell(SharedCell {
      first: plan.probes[first].name,
      second: plan.probes[second].name,
      column: probe_cells[first] % layout.columns,
      row: probe_cells[first] / layout.columns,
    })
  }

  field = Field.new(plan.probes, cell_size)
  var cells = List.filled(layout.cell_count(), field.lowest)
  cells.parallel_chunks(layout.columns, (start, edit row_cells) => {
    row = start / layout.columns
    mark_blocked(plan.floor, cell_size, row, edit row_cells)
    field.fill_row(row, edit row_cells)
  })

  // This comes last, since a cell with a probe isn't blocked even if its center is under a rack.
  for at, probe in plan.probes { cells[probe_cells[at]] = probe.rounded_reading() }
  Grid { layout, cells }
}

// Returns the positions of the first number that repeats, and of its repeat.
fn first_repeat(numbers: [Size]) -> (Size, Size)? {
  var seen = Map<Size, Size>()
  for at, number in numbers {
    if seen.get(number) is some(earlier) { return (earlier, at) }
    seen[number] = at
  }

  none
}

// Marks the cells of a row whose centers aren't on open floor.
fn mark_blocked(floor: Floor, cell_size: Extent, row: Size, edit cells: [F16]) {
  center_y = row * cell_size + cell_size / 2
  on_floor = if center_y < floor.depth { centers_before(floor.width, cell_size) } else { 0 }
  cells[on_floor..].fill(no_value)
  for obstacle in floor.obstacles {
    if obstacle.y <= center_y < obstacle.y + obstacle.depth {
      first = centers_before(obstacle.x, cell_size)
      end = centers_before(obstacle.x + obstacle.width, cell_size)
      cells[first..end].fill(no_value)
    }
  }
}

// Counts the cells of a row whose centers come before x.
fn centers_before(x: Size, cell_size: Extent) -> Size { (x + (cell_size - 1) / 2) / cell_size }
