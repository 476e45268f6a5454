import half { F16 }
import random
import ./geometry { Extent }
import ./halls { Model, ModelArea, random_hall }
import ./heatmap
import ./plan_text

// Gives each hot rack as its name, aisle, column and row, and then those that are unchecked.
fn summary(text: Str, threshold: F64) -> Text {
  plan = plan_text.parse(text)
  grid = heatmap.fill(plan, 1000)
  found = survey(plan, grid, threshold)
  hot = found.hot.map(HotRack { rack, inlet } => {
    place = "{inlet.cell % grid.layout.columns},{inlet.cell / grid.layout.columns}"
    "{plan.racks[rack].name} {plan.aisles[inlet.aisle].name} {place}"
  })

  (hot + found.unchecked.map(rack => "{plan.racks[rack].name}?")).join("; ")
}

test "a rack between two aisles is listed once, by the hotter" {
  hall = "floor 3 1\naisle west 0 0 1 1\nrack R 1 0 1 1\naisle east 2 0 1 1\n"
  expect summary("{hall}probe a 0 0 30\nprobe b 3 0 31\n", 27.0) == "R east 2,0"
  expect summary("{hall}probe a 0 0 31\nprobe b 3 0 31\n", 27.0) == "R west 0,0"
  expect summary("{hall}probe a 0 0 31\nprobe b 3 0 31\n", 31.0) == ""
}

test "an exhaust probe in no aisle neither lists a rack nor checks it" {
  hall = "floor 5 1\naisle cold 0 0 1 1\nrack R 1 0 1 1\nrack S 3 0 1 1\n"
  expect summary("{hall}probe inlet 1 0.5 22\nprobe exhaust 2 0.5 38\n", 27.0) == "S?"
}

test "a rack that's too small for the cells is checked only by a probe within 0.1 m" {
  hall = "floor 2 1\naisle cold 0 0 2 1\nrack R 0.6 0.6 0.2 0.2\n"
  for place in ["0.6 0.7", "0.6 0.6", "0.8 0.8", "0.599 0.7", "0.8 0.801", "0.5 0.5", "0.9 0.9"] {
    expect summary("{hall}probe p {place} 30\n", 27.0) == "R cold 0,0"
  }

  for place in ["0.499 0.7", "0.901 0.7", "0.7 0.499", "0.7 0.901"] {
    expect summary("{hall}probe p {place} 30\n", 27.0) == "R?"
  }
}

test "one probe counts for each rack that it's near" {
  hall = "floor 2 1\naisle cold 0 0 2 0.4\nrack R 0 0.4 0.7 0.6\nrack S 0.7 0.4 1.3 0.6\n"
  expect summary("{hall}probe p 0.65 0.35 30\n", 27.0) == "R cold 0,0; S cold 0,0"
}

test "an aisle that touches a rack at a corner checks it, and one a millimeter off doesn't" {
  hall = "floor 3 3\nrack R 1 1 1 1\n"
  expect summary("{hall}aisle cold 0 0 1 1\nprobe p 0.95 0.95 30\n", 27.0) == "R cold 0,0"
  expect summary("{hall}aisle cold 2 2 1 1\nprobe p 2.05 2.05 30\n", 27.0) == "R cold 2,2"
  for (aisle, probe) in [
    ("0 1 0.999 1", "0.95 1.5"),
    ("2.001 1 0.999 1", "2.05 1.5"),
    ("1 0 1 0.999", "1.5 0.95"),
    ("1 2.001 1 0.999", "1.5 2.05"),
  ] {
    expect summary("{hall}aisle cold {aisle}\nprobe p {probe} 30\n", 27.0) == "R?"
  }
}

test "an aisle that's drawn across a wall still counts" {
  hall = "floor 2 1\nblocked wall 0.9 0 0.1 1\nrack R 1 0 1 1\nprobe p 0.5 0.5 30\n"
  expect summary("{hall}aisle cold 0 0 0.9 1\n", 27.0) == "R?"
  expect summary("{hall}aisle cold 0 0 {each("1", "1.2")} 1\n", 27.0) == "R cold 0,0"
}

test "a probe's cell whose center is under one rack isn't an inlet of the next" {
  hall = "floor 2 1\naisle cold 0 0 2 1\nrack R 0.2 0 0.8 1\nrack S 1 0 1 1\n"
  expect summary("{hall}probe p 0.2 0.5 30\n", 27.0) == "R cold 0,0; S?"
}

test "0 and -0 are equally hot" {
  aisles = "aisle a 0 0 1 1\naisle b 2 0 1 1\nprobe p 0 0 -0\nprobe q 2 0 0\n"
  racks = "rack R 1 0 1 1\nrack S 3 0 1 1\n"
  expect summary("floor 4 1\n{aisles}{racks}", -1.0) == "R a 0,0; S b 2,0"
}

// Returns a cell's aisle if it meets either test for one of the rack's inlet cells.
fn inlet_aisle(model: Model, size: Int, rack: ModelArea, column: Int, row: Int) -> Int? {
  side = F64(size)
  (x, y) = ((F64(column) + 0.5) * side, (F64(row) + 0.5) * side)
  neighbors = [(x - side, y), (x + side, y), (x, y - side), (x, y + side)]
  is_beside = model.is_open(x, y) and neighbors.any(center => rack.has(center.0, center.1))

  probe = model.probes.first_where(probe => model.cell_of(probe, size) == (column, row)) else {
    return if is_beside { model.aisles.find_where(aisle => aisle.has(x, y)) } else { none }
  }

  if not (is_beside or rack.has_nearby(probe)) { return none }
  model.aisles.find_where(aisle => model.probes_in(aisle).has(probe))
}

// Tries every cell for every rack. Only the temperatures come from the program.
fn model_survey(model: Model, grid: Grid, threshold: F64) -> Survey {
  var expected = Survey { hot: [], unchecked: [] }
  for index, rack in model.racks {
    var best: Inlet? = none, highest = -F32.infinity()
    for cell, value in grid.cells {
      (column, row) = (cell % grid.layout.columns, cell / grid.layout.columns)
      aisle = inlet_aisle(model, grid.layout.cell_size, rack, column, row) else continue
      if not model.aisles[aisle].touches(rack) { continue }
      if value.to_f32() > highest {
        best = Inlet { cell, aisle }
        highest = value.to_f32()
      }
    }

    if best is none { expected.unchecked.push(index) }
    if best is some(inlet) and highest > F16.from_f64(threshold).to_f32() {
      place = expected.hot.count(other => grid.cells[other.inlet.cell].to_f32() >= highest)
      expected.hot.insert(place, HotRack { rack: index, inlet })
    }
  }

  expected
}

test "matches a plain model on crowded halls" {
  // Unscaled, every probe is near every rack. At 50, many are just 0.1 m off, and at 101 just past.
  scale = each(1, 50, 101)
  var rng = random.new(1), hot = 0, cool = 0, unchecked = 0
  for _ in 0..1500 {
    unscaled_size = rng.between(1, 4)
    size = Extent(unscaled_size * scale)
    model = random_hall(edit rng, unscaled_size).scaled(scale)
    if model.probes.is_empty() { continue }

    plan = plan_text.parse(model.text())
    grid = heatmap.fill(plan, size)
    threshold = [-1.0, 0.0, 27.2][rng.below(3)]
    found = survey(plan, grid, threshold)
    expect found == model_survey(model, grid, threshold)

    hot += found.hot.size
    unchecked += found.unchecked.size
    cool += model.racks.size - found.hot.size - found.unchecked.size
  }

  // The halls do have racks of each kind.
  expect hot > 500 and cool > 500 and unchecked > 500
}
