import ./geometry { Point }
import ./probe { Reading }

fn probe_at(x: Int, y: Int, reading: Reading) -> Probe {
  Probe { name: "p", position: Point { x, y }, square: Point { x, y }, state: :live(reading) }
}

fn row_of(probes: [Probe], cell_size: Extent, row: Size, columns: Size) -> List<F32> {
  var cells = List.filled(columns, F16.from_bits(0))
  Field.new(probes, cell_size).fill_row(row, edit cells)
  cells.map(cell => cell.to_f32())
}

test "weights, worked by hand" {
  // The first cell is 0.5 and 1.5 cells from the probes, so their weights are as 9 to 1.
  expect row_of([probe_at(0, 50, 20.0), probe_at(200, 50, 30.0)], 100, 0, 2) == [21.0, 29.0]
}

test "distances stay precise far from the corner" {
  probes = [probe_at(0, 2_000_000_000, 20.0), probe_at(0, 2_000_000_002, 32.0)]

  // The squares of the distances are 0.5 and 2.5, so the weights are as 5 to 1.
  expect row_of(probes, 1, 2_000_000_000, 1) == [22.0]
}

test "a reading halfway between two half floats rounds the same way in every cell" {
  probes = List.filled_by(7, i => probe_at(i * 1300, 0, 20.0078125))
  expect row_of(probes, 100, 3, 100).all(cell => cell == 20.0)
}

test "the largest readings don't overflow" {
  reading: Reading = each(65_504.0, -65_504.0)
  probes = List.filled_by(50, i => probe_at(i * 100, 0, reading))
  expect row_of(probes, 100, 0, 50).all(cell => F64(cell) == reading)
}

test "marked cells are left alone, in whole runs and in parts of one" {
  is_marked = List.filled_by(100, column => 20 <= column < 70)
  var cells = is_marked.map(marked => if marked { no_value } else { F16.from_bits(0) })
  Field.new([probe_at(0, 0, 25.0)], 100).fill_row(0, edit cells)
  expect cells == is_marked.map(marked => if marked { no_value } else { F16.from_f32(25.0) })
}

test "a cell's value doesn't depend on where the filling begins" {
  // Such large readings of both signs nearly cancel, which shows up any change in the rounding.
  probes = [probe_at(4133, 17, 65_000.0), probe_at(4133, 83, -65_000.1), probe_at(90, 3, 1.0)]
  (first, end) = (each(0..=40), each(40, 64, 65, 100))
  var cells = List.filled(end - first, F16.from_bits(0))
  Field.new(probes, 100).fill_row(0, edit cells, first)
  expect cells.map(cell => cell.to_f32()) == row_of(probes, 100, 0, 100)[first..end]
}
