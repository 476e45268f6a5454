// A plain model of a hall, for tests to compare the program with.
import random
import ./probe { Reading }

pub data ModelArea { x: Int, y: Int, width: Int, depth: Int }
pub data ModelProbe { x: Int, y: Int, reading: Reading, is_dead: Bool = false }

// The model takes each cell by itself, in F64, straight from the rules. It reaches the program only
// as a plan's text, so the two share no code.
pub data Model {
  width: Int,
  depth: Int,
  racks: List<ModelArea>,
  blocked: List<ModelArea> = [],
  aisles: List<ModelArea> = [],
  probes: List<ModelProbe>,
}

fn meters(millimeters: Int) -> Text { "{millimeters / 1000}.{(millimeters % 1000).zero_pad(3)}" }

// Plain formatting would drop the sign of -0.
fn degrees(reading: F64) -> Text {
  if reading.bits() == (-0.0).bits() { "-0" } else { "{reading}" }
}

// The probes begin on line 2, before the racks that they have to avoid.
pub fn Model.text(self) -> Text {
  var text = "floor {meters(@width)} {meters(@depth)}\n"
  for index, probe in @probes {
    reading = if probe.is_dead { "dead" } else { degrees(probe.reading) }
    text.add("probe p{index} {meters(probe.x)} {meters(probe.y)} {reading}\n")
  }

  for index, aisle in @aisles { text.add("aisle a{index} {aisle.text()}\n") }
  for area in @blocked { text.add("blocked r {area.text()}\n") }
  for rack in @racks { text.add("rack r {rack.text()}\n") }
  text
}

fn ModelArea.text(self) -> Text {
  "{meters(@x)} {meters(@y)} {meters(@width)} {meters(@depth)}"
}

pub fn ModelArea.has(self, x: F64, y: F64) -> Bool {
  F64(@x) <= x < F64(@x + @width) and F64(@y) <= y < F64(@y + @depth)
}

fn ModelArea.has_on_edge(self, probe: ModelProbe) -> Bool {
  (right, far) = (@x + @width, @y + @depth)
  ([@x, right].has(probe.x) and @y <= probe.y <= far)
    or ([@y, far].has(probe.y) and @x <= probe.x <= right)
}

// The area's nearest point is within 0.1 m of the probe, both ways.
pub fn ModelArea.has_nearby(self, probe: ModelProbe) -> Bool {
  (x, y) = (probe.x.clamp(@x, @x + @width), probe.y.clamp(@y, @y + @depth))
  (probe.x - x).abs() <= 100 and (probe.y - y).abs() <= 100
}

pub fn ModelArea.overlaps(self, other: ModelArea) -> Bool {
  for y in @y..@y + @depth {
    for x in @x..@x + @width {
      if other.has(F64(x) + 0.5, F64(y) + 0.5) { return true }
    }
  }

  false
}

// Two areas that touch or overlap both have the point at the later of their starts.
pub fn ModelArea.touches(self, other: ModelArea) -> Bool {
  (x, y) = (max(@x, other.x), max(@y, other.y))
  [self, other].all(area => x <= area.x + area.width and y <= area.y + area.depth)
}

pub fn Model.is_open(self, x: F64, y: F64) -> Bool {
  0.0 <= x < F64(@width)
    and 0.0 <= y < F64(@depth)
    and not (@racks + @blocked).any(area => area.has(x, y))
}

// Nudges a probe onto open floor, and returns where that leaves it, or none if it's buried.
pub fn Model.nudge(self, probe: ModelProbe) -> (F64, F64)? {
  for y in [F64(probe.y) + 0.25, F64(probe.y) - 0.25] {
    for x in [F64(probe.x) + 0.25, F64(probe.x) - 0.25] {
      if @is_open(x, y) { return (x, y) }
    }
  }

  none
}

pub fn Model.cell_of(self, probe: ModelProbe, size: Int) -> (Int, Int)? {
  (x, y) = try @nudge(probe)
  (cells_before(x, size), cells_before(y, size))
}

pub fn Model.probes_in(self, aisle: ModelArea) -> List<ModelProbe> {
  @probes.filter(probe => @nudge(probe) is some((x, y)) and aisle.has(x, y))
}

// Returns the probes that count for a cell with this center.
pub fn Model.probes_for(self, x: F64, y: F64) -> List<ModelProbe> {
  aisle = @aisles.first_where(aisle => aisle.has(x, y)) else return @probes
  @probes_in(aisle)
}

// Returns the number of the probe whose reading a dead one takes.
pub fn Model.stand_in_for(self, dead: ModelProbe) -> Int? {
  (x, y) = try @nudge(dead)
  live = @probes_for(x, y).filter(probe => not probe.is_dead)
  by_distance =
    live.sorted_by(probe => F64((probe.x - dead.x).pow(2) + (probe.y - dead.y).pow(2)).sqrt())
  @probes.find(try by_distance.first())
}

pub fn Model.is_stray(self, probe: ModelProbe) -> Bool {
  @aisles.any(aisle => aisle.has_on_edge(probe))
    and not @aisles.any(aisle => @probes_in(aisle).has(probe))
}

// Returns the number of each probe that takes a cell from an aisle, with that aisle's number.
pub fn Model.lost_cells(self, size: Int) -> List<(Int, Int)> {
  var losses = List<(Int, Int)>()
  for index, probe in @probes {
    (column, row) = @cell_of(probe, size) else panic("no probe is buried")
    (x, y) = ((F64(column) + 0.5) * F64(size), (F64(row) + 0.5) * F64(size))
    for number, aisle in @aisles {
      if @is_open(x, y) and aisle.has(x, y) and not @probes_in(aisle).has(probe) {
        losses.push((index, number))
      }
    }
  }

  losses
}

fn cells_before(length: F64, size: Int) -> Int {
  (length / F64(size)).floor().to_int() else panic("the floor is small")
}

// Returns the same hall with each millimeter stretched to `scale` of them.
pub fn Model.scaled(self, scale: Int) -> Model {
  Model {
    width: @width * scale,
    depth: @depth * scale,
    racks: @racks.map(area => area.scaled(scale)),
    blocked: @blocked.map(area => area.scaled(scale)),
    aisles: @aisles.map(area => area.scaled(scale)),
    probes: @probes.map(probe => ModelProbe { ..probe, x: probe.x * scale, y: probe.y * scale }),
  }
}

fn ModelArea.scaled(self, scale: Int) -> ModelArea {
  ModelArea { x: @x * scale, y: @y * scale, width: @width * scale, depth: @depth * scale }
}

// So few readings often tie, with each other and with the threshold.
const readings: List<Reading> = [-0.0, 0.0, 20.0, 27.2, 27.21, 27.22, 31.0]

fn random_area(edit rng: random.Rng, model: Model, longest: Int) -> ModelArea {
  (x, y) = (rng.below(model.width), rng.below(model.depth))
  width = rng.between(1, min(longest, model.width - x))
  ModelArea { x, y, width, depth: rng.between(1, min(longest, model.depth - y)) }
}

// Returns a crowded hall of a few millimeters, without whatever would get it refused.
pub fn random_hall(edit rng: random.Rng, size: Int) -> Model {
  var model = Model { width: rng.between(4, 16), depth: rng.between(4, 16), racks: [], probes: [] }
  for _ in 0..6 { model.racks.push(random_area(edit rng, model, 5)) }
  model.blocked.push(random_area(edit rng, model, 5))
  for _ in 0..rng.between(1, 12) {
    reading = readings[rng.below(readings.size)]
    probe = ModelProbe { x: rng.between(0, model.width), y: rng.between(0, model.depth), reading }
    cell = model.cell_of(probe, size) else continue
    if model.probes.all(other => model.cell_of(other, size) != cell) { model.probes.push(probe) }
  }

  for _ in 0..12 {
    aisle = random_area(edit rng, model, 16)
    if model.probes_in(aisle).is_empty() { continue }
    if not model.aisles.any(other => other.overlaps(aisle)) { model.aisles.push(aisle) }
  }

  model
}
