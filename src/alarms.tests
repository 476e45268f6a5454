import ./geometry { Layout }
import ./plan_text

fn sample() -> Grid {
  Grid {
    layout: Layout { columns: 2, rows: 2, cell_size: 100 },
    cells: [F16.from_f32(27.015625), no_value, F16.from_f32(27.0), F16.from_f32(-65_504.0)],
  }
}

test "a cell at the threshold isn't above it" { expect cells_above(sample(), 27.0) == [0] }

test "the threshold isn't rounded" {
  expect cells_above(sample(), 26.999_999_999) == [0, 2]
  expect cells_above(sample(), 27.015) == [0]
}

test "no threshold is low enough to list a blocked cell" {
  expect cells_above(sample(), -F64.infinity()) == [0, 2, 3]
}

// Puts the probes in a row, with an open cell after each.
fn alarms_for(readings: [Reading], threshold: F64) -> List<Size> {
  var text = "floor {2 * readings.size} 1\n"
  for index, reading in readings { text.add("probe p{index} {2 * index}.5 0.5 {reading}\n") }
  cells_above(heatmap.fill(plan_text.parse(text), 1000), threshold)
}

test "if no probe reads above the threshold, no cell is listed" (
  readings: [Reading; 3],
  margin: F64,
) {
  hottest = readings.max() else panic("there are three")
  expect alarms_for(readings, hottest) == []
  if margin > 0.0 { expect alarms_for(readings, hottest + margin) == [] }
}

test "each reading in tenths is quiet at its own threshold, and listed at the one below" {
  for tenths in 180..=950 {
    reading = Reading(F64(tenths) / 10.0)
    expect alarms_for([reading, reading], reading) == []
    expect alarms_for([reading, reading], F64(tenths - 1) / 10.0) == [0, 1, 2, 3]
  }
}
