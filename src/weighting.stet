// Inverse distance weighting. A cell's value is the mean of a field's readings, each weighted by
// one over the square of the distance from the cell's center to its probe.
import half { F16 }
import ./geometry { Extent }
import ./grid { no_value }
import ./probe { Probe }

// How many neighboring cells are worked out side by side.
const lanes = 32

// A place along one axis, in cells. The whole part is kept out of the float, so that short
// distances stay precise however far they are from the floor's corner.
type Coordinate { cell: Int, past_center: F32 }

type Source { x: Coordinate, y: Coordinate, reading: F32 }

pub type Field { sources: List<Source>, pub readonly lowest: F16, pub readonly highest: F16 }
  claim @lowest.to_f32() <= @highest.to_f32()

pub spec fn Field.spans(self, cell: F16) -> Bool {
  @lowest.to_f32() <= cell.to_f32() <= @highest.to_f32()
}

// The cell has the field's value for its place, which depends on nothing else.
pub spec fn Field.gives(self, column: Int, row: Size, cell: F16) -> Bool {
  cell != no_value and @spans(cell) and cell == @value_at(column, row)
}

pub spec fn Field.value_at(self, column: Int, row: Size) -> F16 {
  opaque

  @round_into_range(weighted_means(@sources, column - column % lanes, row)[column % lanes])
}

pub spec fn Field.is_filled(self, column: Int, row: Size, before: F16, after: F16) -> Bool {
  if before == no_value { after == no_value } else { @gives(column, row, after) }
}

pub fn Field.new(probes: [Probe], cell_size: Extent) -> Field {
  require probes.size > 0
  proved require every probe in probes { probe.has_reading() }

  // The limits are the coldest and the hottest of the rounded readings.
  claim any probe in probes { result.lowest == probe.rounded_reading() }
  claim any probe in probes { result.highest == probe.rounded_reading() }
  claim every probe in probes { result.spans(probe.rounded_reading()) }

  var lowest = probes[0].rounded_reading(), highest = lowest
  for probe in probes {
    reading = probe.rounded_reading()
    if reading.to_f32() < lowest.to_f32() { lowest = reading }
    if reading.to_f32() > highest.to_f32() { highest = reading }
  }

  sources = probes.map(probe => Source {
    x: Coordinate.new(probe.position.x, cell_size),
    y: Coordinate.new(probe.position.y, cell_size),
    reading: F32(probe.reading()),
  })

  Field { sources, lowest, highest }
}

// Gives a temperature to each cell that isn't marked `no_value`, in a row from `first_column` on.
// A probe at the very center of a cell has an infinite weight there, so the caller has to set each
// probe's own cell.
pub simd fn Field.fill_row(self, row: Size, edit cells: [F16], first_column: Size = 0) {
  claim every at, cell in cells { @is_filled(first_column + at, row, (old cells)[at], cell) }

  var start = 0
  while start < cells.size {
    column = first_column + start
    end = min(start + lanes - column % lanes, cells.size)
    @fill_run(column, row, edit cells[start..end])
    start = end
  }
}

// A column always gets the same lane, so its rounding doesn't depend on where an aisle begins.
inline fn Field.fill_run(self, first_column: Size, row: Size, edit run: [F16]) {
  require first_column % lanes + run.size <= lanes

  claim every at, cell in run { @is_filled(first_column + at, row, (old run)[at], cell) }

  if run.all(cell => cell == no_value) { return }
  first_lane = first_column % lanes
  means = weighted_means(@sources, first_column - first_lane, row)
  for at, edit cell in run {
    if cell != no_value { cell = @round_into_range(means[first_lane + at]) }
  }
}

// An exact mean is always in range, but the rounding errors of a long sum could push it just out.
inline fn Field.round_into_range(self, mean: F32) -> F16 {
  claim @spans(result)

  rounded = F16.from_f32(mean)
  if rounded.to_f32() > @highest.to_f32() { return @highest }
  if rounded.to_f32() >= @lowest.to_f32() { rounded } else { @lowest }
}

inline fn weighted_means(sources: [Source], first_column: Size, row: Size) -> [F32; lanes] {
  var weights = [F32(0); lanes], totals = [F32(0); lanes]
  for source in sources {
    first_across = source.x.distance_to(first_column)
    down = source.y.distance_to(row)
    for lane in 0..lanes {
      across = first_across + F32(lane)
      weight = 1.0 / (across * across + down * down)
      weights[lane] += weight
      totals[lane] += weight * source.reading
    }
  }

  for lane in 0..lanes { totals[lane] /= weights[lane] }
  totals
}

fn Coordinate.new(millimeters: Int, cell_size: Extent) -> Coordinate {
  Coordinate {
    cell: millimeters / cell_size,
    past_center: F32(F64(millimeters % cell_size) / F64(cell_size) - 0.5),
  }
}

// Returns the signed distance to the center of a cell.
inline fn Coordinate.distance_to(self, cell: Size) -> F32 { F32(cell - @cell) - @past_center }
