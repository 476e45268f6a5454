import ./halls { Model, ModelArea, ModelProbe }
import ./plan_text
import ./probe { Reading }

fn picture(plan: Str, cell_size: Extent) -> Text {
  filled = fill(plan_text.parse(plan), cell_size)
  var rows = List<Text>()
  for row in filled.cells.chunks(filled.layout.columns) {
    rows.push(
      row.map(cell => if cell == no_value { "--" } else { cell.to_f32().to_fixed(0) }).join(" ")
    )
  }

  rows.join(" / ")
}

test "a cell is blocked by what's at its center" {
  expect picture("floor 4 2\nrack r 0.5 0 2 1\nprobe p 3 1 20\n", 1000)
    == "-- -- 20 20 / 20 20 20 20"
  expect picture("floor 4 2\nrack r 0.501 0 2 1\nprobe p 3 1 20\n", 1000)
    == "20 -- -- 20 / 20 20 20 20"
  expect picture("floor 2.5 1.4\nprobe p 0 0 20\n", 1000) == "20 20 -- / -- -- --"
}

test "a probe on a rack's face keeps its reading, though its cell is mostly rack" {
  expect picture("floor 2 1\nrack r 0.2 0 1.8 1\nprobe p 0.2 0.5 31\n", 1000) == "31 --"
}

test "a probe on a line between a rack's cell and an open one is in the open one" {
  expect picture("floor 3 1\nrack r 1 0 1 1\nprobe a 1 0.5 20\nprobe b 2 0.5 30\n", 1000)
    == "20 -- 30"
}

test "a probe at the very center of a cell" {
  expect picture("floor 3 1\nprobe a 0.5 0.5 20\nprobe b 2.5 0.5 30\n", 1000) == "20 25 30"
}

test "a reading is rounded once, and not by way of an F32" {
  filled = fill(plan_text.parse("floor 9 1\nprobe p 0 0 20.00781251\n"), 1000)
  expect filled.cells.all(cell => cell.to_f32() == 20.015625)
}

test "a reading of -0 keeps its sign" {
  expect fill(plan_text.parse("floor 1 1\nprobe p 0 0 -0\n"), 1000).cells == [F16.from_bits(0x8000)]
}

test "two probes in one cell are refused, even if they agree" {
  plan = plan_text.parse("floor 4 2\nprobe a 2 1 20\nprobe b 0 0 20\nprobe c 2.999 1.5 20\n")
  expect fill(plan, 1000) fails :shared_cell(SharedCell {
    first: "a",
    second: "c",
    column: 2,
    row: 1,
  })

  expect fill(plan, 500).cells.size == 32
}

test "a grid that couldn't be addressed is refused" {
  plan = plan_text.parse("floor 2147483.647 2147483.647\nprobe a 0 0 20\n")
  expect fill(plan, 1) fails :too_many_cells(4_611_686_014_132_420_609)
}

// test/largest.py fills a grid that's exactly at the limit.
test "one cell past the limit is refused, and cells that hang over the edge count" {
  expect fill(plan_text.parse("floor 100000.001 0.001\nprobe a 0 0 20\n"), 1) fails :too_many_cells(
    100_000_001
  )
  expect fill(plan_text.parse("floor 100.001 99.999\nprobe a 0 0 20\n"), 10) fails :too_many_cells(
    100_010_000
  )
}

test "a probe's cell goes with the probe, wherever its center is" {
  plan = "floor 4 1\naisle cold 0.4 0 2.3 1\nprobe out 0.1 0.5 40\nprobe in 1.5 0.5 20\n"
  expect picture(plan, 1000) == "40 20 20 25"
}

// Generated floors are a few millimeters across, so that edges, centers and probes often coincide.
type Small = Int where 0 <= it <= 70
type SmallExtent = Int where 1 <= it <= 70
type CellSize = Int where 1 <= it <= 9

type Sketch {
  width: SmallExtent,
  depth: SmallExtent,
  racks: List<(Small, Small, Small, Small)>,
  aisles: List<(Small, Small, Small, Small)>,
  probes: List<(Small, Small, Reading)>,
}

fn Sketch.fold(self, areas: [(Small, Small, Small, Small)]) -> List<ModelArea> {
  areas.first_items(4).map(((x, y, width, depth)) => ModelArea {
    x: x % @width,
    y: y % @depth,
    width: 1 + width % (@width - x % @width),
    depth: 1 + depth % (@depth - y % @depth),
  })
}

// Folds the racks, aisles and probes onto the floor.
fn Sketch.model(self) -> Model {
  probes = @probes.first_items(8)
    .map(((x, y, reading)) => ModelProbe { x: x % (@width + 1), y: y % (@depth + 1), reading })

  Model { width: @width, depth: @depth, racks: @fold(@racks), aisles: @fold(@aisles), probes }
}

fn mean_at(probes: [ModelProbe], x: F64, y: F64) -> F64 {
  var weights = 0.0, total = 0.0
  for probe in probes {
    weight = (x - F64(probe.x)).hypot(y - F64(probe.y)).pow(-2.0)
    weights += weight
    total += weight * probe.reading
  }

  total / weights
}

fn check_against(take model: Model, size: CellSize) {
  // A buried probe is refused. The rest of the plan is then tried without any.
  if model.probes.find_where(probe => model.cell_of(probe, size) is none) is some(buried) {
    expect plan_text.parse(model.text()) fails :at_line(buried + 2, :buried_probe)
    model.probes = model.probes.filter(probe => model.cell_of(probe, size) is not none)
  }

  // So are aisles that overlap, and then those that have no probe.
  var apart = List<ModelArea>()
  for aisle in model.aisles {
    if not apart.any(other => other.overlaps(aisle)) { apart.push(aisle) }
  }

  if apart != model.aisles {
    expect plan_text.parse(model.text()) fails :overlapping_aisles(_, _)
  }

  model.aisles = apart
  with_probes = apart.filter(aisle => not model.probes_in(aisle).is_empty())
  if with_probes != apart { expect plan_text.parse(model.text()) fails :empty_aisle(_) }
  model.aisles = with_probes

  if model.probes.is_empty() {
    expect plan_text.parse(model.text()) fails :no_probes
    return
  }

  plan = plan_text.parse(model.text())
  homes = model.probes.filter_map(probe => model.cell_of(probe, size))
  if Set.of(homes).size < homes.size {
    expect fill(plan, size) fails :shared_cell(_)
    return
  }

  filled = fill(plan, size)
  columns = (model.width + size - 1) / size
  rows = (model.depth + size - 1) / size
  expect filled.layout == Layout { columns, rows, cell_size: size }

  for at, cell in filled.cells {
    (x, y) = ((F64(at % columns) + 0.5) * F64(size), (F64(at / columns) + 0.5) * F64(size))
    if homes.find((at % columns, at / columns)) is some(index) {
      expect cell == F16.from_f64(model.probes[index].reading)
    } else if model.is_open(x, y) {
      check_mean(cell.to_f32(), model.probes_for(x, y), x, y)
    } else {
      expect cell.bits() == 0x7e00
    }
  }
}

fn check_mean(value: F32, probes: [ModelProbe], x: F64, y: F64) {
  // The F32 sums may be off by a few millionths of the largest reading, before they're rounded.
  slack = 1e-5 * (probes.map(probe => probe.reading.abs()).max() else panic("it has a probe"))
  mean = mean_at(probes, x, y)
  expect F16.from_f64(mean - slack).to_f32() <= value <= F16.from_f64(mean + slack).to_f32()

  rounded = probes.map(probe => F16.from_f64(probe.reading).to_f32())
  expect rounded.any(low => low <= value) and rounded.any(high => value <= high)
}

test "matches a plain model" (sketch: Sketch, size: CellSize) {
  check_against(sketch.model(), size)
}

// Generated probes seldom land where racks and the lines between cells meet.
test "matches the model for each way that racks can surround a probe" {
  covered = each(0..16)
  (x, y) = (each(5..=7), each(5..=7))
  racks = [0, 1, 2, 3]
    .filter(corner => ((covered >> corner) & 1) == 1)
    .map(corner => ModelArea { x: x - corner % 2 * 2, y: y - corner / 2 * 2, width: 2, depth: 2 })

  probes: List<ModelProbe> = [
    ModelProbe { x, y, reading: 31.0 },
    ModelProbe { x: 0, y: 12, reading: 18.0 },
  ]

  check_against(Model { width: 12, depth: 12, racks, probes }, each(1, 2, 3))
}

test "matches the model for each way that two aisles can meet near a probe" {
  (x, y, size) = (each(4..=7), each(5..=6), each(1..=4))
  aisles: List<ModelArea> = [
    ModelArea { x: 0, y: 0, width: x, depth: y },
    ModelArea { x, y: 0, width: 12 - x, depth: y },
  ]

  probes: List<ModelProbe> = [
    ModelProbe { x: 6, y: 5, reading: 31.0 },
    ModelProbe { x: 0, y: 0, reading: 18.0 },
    ModelProbe { x: 12, y: 0, reading: 22.0 },
    ModelProbe { x: 0, y: 12, reading: 40.0 },
  ]

  racks = [ModelArea { x: 5, y: 5, width: 2, depth: 2 }].first_items(each(0, 1))
  check_against(Model { width: 12, depth: 12, racks, aisles, probes }, size)
}

test "no reading from outside an aisle changes its cells" (inside: [Reading; 2], outside: Reading) {
  probes = "probe a 33.2 1 {inside[0]}\nprobe b 60 1.7 {inside[1]}\n"
  alone = fill(plan_text.parse("floor 70 3\n{probes}"), 1000)
  others = "aisle cold 30 1 37 1\nprobe above 40 2 {outside}\nprobe past 67 1.5 {outside}\n"
  fenced = fill(plan_text.parse("floor 70 3\n{probes}{others}"), 1000)
  expect fenced.cells[100..137] == alone.cells[100..137]
}
