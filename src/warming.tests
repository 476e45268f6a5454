import ./geometry { Layout }

fn row_of(values: [F32?]) -> Grid {
  Grid {
    layout: Layout { columns: values.size, rows: 1, cell_size: 100 },
    cells: values.map(value => value.map(degrees => F16.from_f32(degrees)) else no_value),
  }
}

test "only a rise of more than the margin is listed" {
  before = row_of([20.0, 20.0, 20.0, 20.0])
  after = row_of([19.0, 20.0, 20.5, 20.515625])
  expect warmed_cells(before, after, 0.0) == [2, 3]
  expect warmed_cells(before, after, 0.5) == [3]
}

test "the smallest and largest rises are seen" {
  before = row_of([0.0, -65_504.0, -0.0])
  after = row_of([6e-8, 65_504.0, 0.0])
  expect warmed_cells(before, after, 0.0) == [0, 1]
  expect rise(before.cells[1], after.cells[1]) == 131_008.0
}

test "a cell that's blocked in either grid isn't listed" {
  before = row_of([none, none, 20.0, 20.0])
  after = row_of([none, 30.0, none, 30.0])
  expect warmed_cells(before, after, 0.0) == [3]
  expect count_blocked_in_one(before, after) == 2
}

test "grids with as many cells, but in other places, are refused" {
  before = row_of([20.0, 20.0])
  layout = each(
    Layout { columns: 1, rows: 2, cell_size: 100 },
    Layout { columns: 2, rows: 1, cell_size: 200 },
  )

  expect warmed_cells(before, Grid { layout, cells: before.cells }, 0.0) fails Mismatch {}
}
