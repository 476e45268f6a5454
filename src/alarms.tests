import half { F16 }
import ./geometry { Layout }

fn sample() -> Grid {
  Grid {
    layout: Layout { columns: 2, rows: 2, cell_size: 100 },
    cells: [F16.from_f32(27.015625), no_value, F16.from_f32(27.0), F16.from_f32(-65_504.0)],
  }
}

test "a cell at the threshold isn't above it" { expect cells_above(sample(), 27.0) == [0] }

test "the threshold isn't rounded" {
  expect cells_above(sample(), 26.999_999_999) == [0, 2]
  expect cells_above(sample(), 27.015) == [0]
}

test "no threshold is low enough to list a blocked cell" {
  expect cells_above(sample(), -F64.infinity()) == [0, 2, 3]
}
