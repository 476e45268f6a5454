// Finds the cells that are too hot.
import ./grid { Grid, no_value }

// Returns the numbers of the cells above the threshold, in order. It goes by the rounded values, so
// that the list agrees with the grid file.
pub fn cells_above(grid: Grid, threshold: F64) -> List<Size> {
  var found = List<Size>()
  for at, cell in grid.cells {
    if cell != no_value and F64(cell.to_f32()) > threshold { found.push(at) }
  }

  found
}
