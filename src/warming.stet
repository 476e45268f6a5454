// Compares two grids of one floor.
import half { F16 }
import ./grid { Grid, is_increasing, no_value }

pub type Mismatch {}

// Returns the numbers of the cells that warmed by more than the margin, in order.
pub fn warmed_cells(before: Grid, after: Grid, margin: F64) -> List<Size> fails Mismatch {
  claim fails == (before.layout != after.layout)

  // A cell is listed exactly when both grids have a value for it, and that rose by over the margin.
  claim if succeeds {
    every at in result { at < before.cells.size }
  }

  claim if succeeds {
    every at, earlier in before.cells {
      result.has(at)
        == (earlier != no_value
          and after.cells[at] != no_value
          and F64(after.cells[at].to_f32()) - F64(earlier.to_f32()) > margin)
    }
  }

  // No cell is listed twice, or out of order.
  claim if succeeds { is_increasing(result) }

  if before.layout != after.layout { fail Mismatch {} }
  var found = List<Size>()
  for at, earlier in before.cells {
    later = after.cells[at]
    if earlier != no_value and later != no_value and rise(earlier, later) > margin {
      found.push(at)
    }
  }

  found
}

// Counts the cells that can't be compared because just one grid blocks them, as when a rack moved.
pub fn count_blocked_in_one(before: Grid, after: Grid) -> Int {
  require before.layout == after.layout

  claim result == range_list(0, before.cells.size).count(
    at => (before.cells[at] == no_value and after.cells[at] != no_value)
      or (before.cells[at] != no_value and after.cells[at] == no_value)
  )

  var count = 0
  for at, earlier in before.cells {
    count += Int((earlier == no_value) != (after.cells[at] == no_value))
  }

  count
}

// An F64 holds the difference of any two half floats exactly.
pub fn rise(earlier: F16, later: F16) -> F64 { F64(later.to_f32()) - F64(earlier.to_f32()) }
