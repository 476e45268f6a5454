// Finds the cells that are too hot.
import half { F16 }
import ./geometry { Extent }
import ./grid { Grid, is_increasing, no_value }
import ./heatmap
import ./plan { Plan }
import ./probe { Reading }

// Returns the numbers of the cells above the threshold, in order. It goes by the rounded values, so
// that the list agrees with the grid file. The threshold is rounded too, or else a reading that
// equals it could round to above it.
pub fn cells_above(grid: Grid, threshold: F64) -> List<Size> {
  // A cell is listed exactly when it has a value, and that's above the rounded threshold.
  claim every at in result { at < grid.cells.size }
  claim every at, cell in grid.cells { result.has(at) == is_too_hot(cell, threshold) }

  // No cell is listed twice, or out of order.
  claim is_increasing(result)

  limit = round_threshold(threshold)
  var found = List<Size>()
  for at, cell in grid.cells {
    if is_above(cell, limit) { found.push(at) }
  }

  found
}

pub spec fn is_too_hot(cell: F16, threshold: F64) -> Bool {
  cell != no_value
    and if -65_504.0 <= threshold <= 65_504.0 {
      cell.to_f32() > F16.from_f64(threshold).to_f32()
    } else {
      F64(cell.to_f32()) > threshold
    }
}

// The limit is a threshold that `round_threshold` has rounded.
pub fn is_above(cell: F16, limit: F64) -> Bool { cell != no_value and F64(cell.to_f32()) > limit }

// A threshold beyond any reading is left alone, or -65,505 would round up and hide -65,504.
pub fn round_threshold(threshold: F64) -> F64 {
  claim every cell: F16 { is_above(cell, result) == is_too_hot(cell, threshold) }

  reading = Reading.of(threshold) else return threshold
  F64(F16.from_f64(reading).to_f32())
}

// A threshold raises no alarm unless some probe reads higher, as half floats tell readings apart.
pub proof fn raises_no_false_alarm(plan: Plan, cell_size: Extent, threshold: Reading) {
  require every probe in plan.probes {
    probe.rounded_reading().to_f32() <= F16.from_f64(threshold).to_f32()
  }

  claim if heatmap.fill(plan, cell_size) returns filled {
    cells_above(filled, threshold).is_empty()
  }

  if heatmap.fill(plan, cell_size) returns filled {
    prove every cell in filled.cells {
      cell == no_value or cell.to_f32() <= F16.from_f64(threshold).to_f32()
    }

    listed = cells_above(filled, threshold)
    prove if listed.size > 0 { listed.has(listed[0]) }
  }
}
