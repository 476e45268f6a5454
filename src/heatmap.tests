import ./geometry { Point, Rectangle }
import ./plan { Reading }
import ./plan_text

fn picture(plan: Str, cell_size: Extent) -> Text {
  filled = fill(plan_text.parse(plan), cell_size)
  var rows = List<Text>()
  for row in filled.cells.chunks(filled.layout.columns) {
    rows.push(
      row.map(cell => if cell == no_value { "--" } else { cell.to_f32().to_fixed(0) }).join(" ")
    )
  }

  rows.join(" / ")
}

test "a cell is blocked by what's at its center" {
  expect picture("floor 4 2\nrack r 0.5 0 2 1\nprobe p 3 1 20", 1000) == "-- -- 20 20 / 20 20 20 20"
  expect picture("floor 4 2\nrack r 0.501 0 2 1\nprobe p 3 1 20", 1000)
    == "20 -- -- 20 / 20 20 20 20"
  expect picture("floor 2.5 1.4\nprobe p 0 0 20", 1000) == "20 20 -- / -- -- --"
}

test "a probe on a rack's face keeps its reading, though its cell is mostly rack" {
  expect picture("floor 2 1\nrack r 0.2 0 1.8 1\nprobe p 0.2 0.5 31", 1000) == "31 --"
}

test "a probe on a line between a rack's cell and an open one is in the open one" {
  expect picture("floor 3 1\nrack r 1 0 1 1\nprobe a 1 0.5 20\nprobe b 2 0.5 30", 1000)
    == "20 -- 30"
}

test "a probe at the very center of a cell" {
  expect picture("floor 3 1\nprobe a 0.5 0.5 20\nprobe b 2.5 0.5 30", 1000) == "20 25 30"
}

test "a reading is rounded once, and not by way of an F32" {
  filled = fill(plan_text.parse("floor 9 1\nprobe p 0 0 20.00781251"), 1000)
  expect filled.cells.all(cell => cell.to_f32() == 20.015625)
}

test "two probes in one cell are refused, even if they agree" {
  plan = plan_text.parse("floor 4 2\nprobe a 2 1 20\nprobe b 0 0 20\nprobe c 2.999 1.5 20")
  expect fill(plan, 1000) fails :shared_cell(SharedCell {
    first: "a",
    second: "c",
    column: 2,
    row: 1,
  })

  expect fill(plan, 500).cells.size == 32
}

test "a grid that couldn't be addressed is refused" {
  expect fill(plan_text.parse("floor 2000000 2000000\nprobe a 0 0 20"), 1) fails :too_many_cells
}

// Generated floors are a few millimeters across, so that edges, centers and probes often coincide.
type Small = Int where 0 <= it <= 70
type SmallExtent = Int where 1 <= it <= 70
type CellSize = Int where 1 <= it <= 9

type Sketch {
  width: SmallExtent,
  depth: SmallExtent,
  racks: List<(Small, Small, Small, Small)>,
  probes: List<(Small, Small, Reading)>,
}

// Folds the racks and probes onto the floor, and leaves out the probes that are then buried.
fn Sketch.plan(self) -> Plan? {
  obstacles = @racks.first_items(4).map(((x, y, width, depth)) => Rectangle {
    x: x % @width,
    y: y % @depth,
    width: 1 + width % (@width - x % @width),
    depth: 1 + depth % (@depth - y % @depth),
  })

  floor = Floor { width: @width, depth: @depth, obstacles }
  probes = @probes.first_items(8).filter_map(((x, y, reading)) => {
    position = Point { x: x % (@width + 1), y: y % (@depth + 1) }
    Probe { name: "p", position, square: try floor.open_square_at(position), reading }
  })

  if probes.is_empty() { none } else { Plan(floor, probes) }
}

// The model takes each cell by itself, in F64, straight from the rules.
fn model_probes_in(plan: Plan, size: Int, column: Int, row: Int) -> List<Probe> {
  plan.probes.filter(
    probe => column * size <= probe.square.x < (column + 1) * size
      and row * size <= probe.square.y < (row + 1) * size
  )
}

fn model_mean_at(plan: Plan, x: F64, y: F64) -> F64? {
  if x >= F64(plan.floor.width) or y >= F64(plan.floor.depth) { return none }
  for rack in plan.floor.obstacles {
    if F64(rack.x) <= x < F64(rack.x + rack.width) and F64(rack.y) <= y < F64(rack.y + rack.depth) {
      return none
    }
  }

  var weights = 0.0, total = 0.0
  for probe in plan.probes {
    weight = (x - F64(probe.position.x)).hypot(y - F64(probe.position.y)).pow(-2.0)
    weights += weight
    total += weight * probe.reading
  }

  total / weights
}

test "matches a plain model" (sketch: Sketch, size: CellSize) {
  plan = sketch.plan() else return
  columns = (sketch.width + size - 1) / size
  rows = (sketch.depth + size - 1) / size
  residents =
    List.filled_by(columns * rows, at => model_probes_in(plan, size, at % columns, at / columns))
  if residents.any(probes => probes.size > 1) {
    expect fill(plan, size) fails :shared_cell(_)
    return
  }

  filled = fill(plan, size)
  expect filled.layout == Layout { columns, rows, cell_size: size }

  // The F32 sums may be off by a few millionths of the largest reading, before they're rounded.
  slack = 1e-5 * (plan.probes.map(probe => probe.reading.abs()).max() else panic("it has a probe"))
  rounded = plan.probes.map(probe => F16.from_f64(probe.reading).to_f32())
  for at, cell in filled.cells {
    (x, y) = ((F64(at % columns) + 0.5) * F64(size), (F64(at / columns) + 0.5) * F64(size))
    if residents[at] is [probe] {
      expect cell == F16.from_f64(probe.reading)
    } else if model_mean_at(plan, x, y) is some(mean) {
      value = cell.to_f32()
      expect F16.from_f64(mean - slack).to_f32() <= value <= F16.from_f64(mean + slack).to_f32()
      expect rounded.any(low => low <= value) and rounded.any(high => value <= high)
    } else {
      expect cell.bits() == 0x7e00
    }
  }
}
