// Finds the cells that are too hot.
import ./grid { Grid, is_increasing, no_value }

// Returns the numbers of the cells above the threshold, in order. It goes by the rounded values, so
// that the list agrees with the grid file.
pub fn cells_above(grid: Grid, threshold: F64) -> List<Size> {
  // A cell is listed exactly when it has a value, and that's above the threshold.
  claim every at in result { at < grid.cells.size }
  claim every at, cell in grid.cells {
    result.has(at) == (cell != no_value and F64(cell.to_f32()) > threshold)
  }

  // No cell is listed twice, or out of order.
  claim is_increasing(result)

  var found = List<Size>()
  for at, cell in grid.cells {
    if cell != no_value and F64(cell.to_f32()) > threshold { found.push(at) }
  }

  found
}
