import ./geometry { Layout }
import ./plan_text

fn sample() -> Grid {
  Grid {
    layout: Layout { columns: 2, rows: 2, cell_size: 100 },
    cells: [F16.from_f32(27.015625), no_value, F16.from_f32(27.0), F16.from_f32(-65_504.0)],
  }
}

test "a cell at the threshold isn't above it" { expect cells_above(sample(), 27.0) == [0] }

test "the threshold is rounded as a reading is: once, with ties to even" {
  expect cells_above(sample(), 26.99) == [0, 2]
  expect cells_above(sample(), each(26.999_999_999, 27.007_812_5)) == [0]
  expect cells_above(sample(), each(27.007_812_51, 27.015)) == []
}

test "a threshold beyond any reading isn't rounded" {
  expect alarms_for([-65_504.0], each(-65_504.001, -65_505.0, -65_520.0, -1e300)) == [0, 1]
  expect alarms_for([-65_504.0], -65_504.0) == []
  expect alarms_for([65_504.0], each(65_504.0, 65_505.0, 65_520.0, 1e300)) == []
}

test "no threshold is low enough to list a blocked cell" {
  expect cells_above(sample(), -F64.infinity()) == [0, 2, 3]
}

// Puts the probes in a row, with an open cell after each.
fn alarms_for(readings: [Reading], threshold: F64) -> List<Size> {
  var text = "floor {2 * readings.size} 1\n"
  for index, reading in readings { text.add("probe p{index} {2 * index}.5 0.5 {reading}\n") }
  cells_above(heatmap.fill(plan_text.parse(text), 1000), threshold)
}

test "if no probe reads above the threshold, no cell is listed" (
  readings: [Reading; 3],
  margin: F64,
) {
  hottest = readings.max() else panic("there are three")
  expect alarms_for(readings, hottest) == []
  if margin > 0.0 { expect alarms_for(readings, hottest + margin) == [] }
}

test "each reading in tenths is quiet at its own threshold, and listed at the one below" {
  for tenths in 180..=950 {
    reading = Reading(F64(tenths) / 10.0)
    expect alarms_for([reading, reading], reading) == []
    expect alarms_for([reading, reading], F64(tenths - 1) / 10.0) == [0, 1, 2, 3]
  }
}

// `raises_no_false_alarm` compares rounded values, so it takes this to reach the readings as
// written.
test "rounding keeps temperatures in order, at every step between two half floats" {
  sign = each(1.0, -1.0)
  for bits in 0..0x7bff {
    low = F64(F16.from_bits(u16(bits)).to_f32())
    high = F64(F16.from_bits(u16(bits + 1)).to_f32())
    tie = (low + high) / 2.0
    rising = [low, F64.from_bits(tie.bits() - 1), tie, F64.from_bits(tie.bits() + 1), high]
    even = if bits % 2 == 0 { low } else { high }
    expect rising.map(degrees => sign * round_threshold(sign * degrees))
      == [low, low, even, high, high]
  }
}
