// Turns a floor plan into a grid.
part proofs/heatmap

import half { F16 }
import ./geometry { Extent, Layout, Point, Rectangle, centers_before }
import ./grid { Grid, no_value }
import ./plan { Floor, Plan }
import ./probe { Probe }
import ./repeats
import ./stand_ins { as_written }
import ./weighting { Field }
import ./zones { Zone }

// A slip in the cell size could otherwise ask for all of the machine's memory.
const max_filled_cells = 100_000_000

pub data SharedCell { first: Text, second: Text, column: Int, row: Int }
pub type Refused = shared_cell(SharedCell) | too_many_cells(Int)

Refused is Shown {
  fn text(self) -> Text {
    match self {
      :shared_cell(SharedCell { first, second, column, row }) =>
        "probes {first} and {second} are both in the cell at column {column}, row {row}"
      :too_many_cells(count) =>
        "the grid would have {count} cells, and the limit is {max_filled_cells}; use a larger cell"
    }
  }
}

// An aisle's area, and the field of just its own probes.
type AisleField { area: Rectangle, field: Field }

pub fn fill(plan: Plan, cell_size: Extent) -> Grid fails Refused {
  // A plan is refused just when two probes share a cell, or it needs over 100,000,000 cells.
  claim fails
    == (has_shared_cell(plan.probes, cell_size)
      or plan.floor.width.ceil_div(cell_size) * plan.floor.depth.ceil_div(cell_size) > 100_000_000)
  claim if succeeds {
    Layout.covering(plan.floor.width, plan.floor.depth, cell_size) == result.layout
  }

  // A probe's cell holds its reading, rounded to half precision.
  claim if succeeds {
    every probe in plan.probes {
      result.cells[result.layout.cell_at(probe.square)] == F16.from_f64(probe.reading())
    }
  }

  // That cell has the probe's position inside it or on its edge, so a reading is never misplaced.
  claim if succeeds {
    every probe in plan.probes {
      is_in_or_on_cell(result.layout, result.layout.cell_at(probe.square), probe.position)
    }
  }

  // By their positions alone, two probes in one place or inside one cell are never accepted.
  claim if succeeds {
    every second in 0..plan.probes.size {
      every first in 0..second {
        not must_share_cell(plan.probes[first].position, plan.probes[second].position, cell_size)
      }
    }
  }

  // No cell is colder than all of the probes, or hotter than all of them.
  claim if succeeds {
    every cell in result.cells { cell == no_value or is_between_readings(cell, plan.probes) }
  }

  // A cell with no probe is weighted from its aisle's probes, or from all of them if it's in none.
  claim if succeeds {
    every at, cell in result.cells {
      has_probe(plan, result.layout, at)
        or is_interpolated(
          plan.floor,
          Field.new(plan.probes, cell_size),
          aisle_fields(plan, cell_size),
          result.layout,
          at,
          cell,
        )
    }
  }

  // Every cell is one that a grid file can hold, so `grid.reads_back` applies.
  claim if succeeds {
    every cell in result.cells { grid.is_valid(cell) }
  }

  // A cell has no value just when it has no probe, and its center isn't on open floor.
  claim if succeeds {
    every at, cell in result.cells {
      (cell == no_value)
        == (not plan.floor.is_open(result.layout.center_of(at))
          and every probe in plan.probes { result.layout.cell_at(probe.square) != at })
    }
  }

  // The rack list relies on this.
  claim if succeeds { fits(plan, result) }

  cell_count = geometry.cells_to_cover(plan.floor.width, plan.floor.depth, cell_size)
  if cell_count > max_filled_cells { fail :too_many_cells(cell_count) }

  layout = Layout.covering(plan.floor.width, plan.floor.depth, cell_size)
  probe_cells = plan.probes.map(probe => layout.cell_at(probe.square))
  if repeats.first_repeat(probe_cells) is some((first, second)) {
    fail :shared_cell(SharedCell {
      first: plan.probes[first].name,
      second: plan.probes[second].name,
      column: probe_cells[first] % layout.columns,
      row: probe_cells[first] / layout.columns,
    })
  }

  prove every second in 0..plan.probes.size {
    every first in 0..second {
      not must_share_cell(plan.probes[first].position, plan.probes[second].position, cell_size)
    }
  }

  field = Field.new(plan.probes, cell_size)
  var cells = interpolate(plan.floor, field, aisle_fields(plan, cell_size), layout)
  prove every at, cell in cells {
    (cell == no_value) == (not plan.floor.is_open(layout.center_of(at)))
  }

  prove every at, cell in cells { cell == no_value or is_between_readings(cell, plan.probes) } by {
    if cell != no_value { interpolates_between_readings(plan, layout, at, cell) }
  }

  // This comes last, since a cell with a probe isn't blocked even if its center is under a rack.
  set_probe_cells(plan.probes, probe_cells, edit cells)
  prove every at, cell in cells {
    (cell == no_value) == (not plan.floor.is_open(layout.center_of(at)) and not probe_cells.has(at))
  }

  prove every at in 0..cells.size {
    probe_cells.has(at) == any probe in plan.probes { layout.cell_at(probe.square) == at }
  }

  Grid { layout, cells }
}

// The grid covers the plan's floor, gives each probe its own cell, and has a temperature just there
// and on open floor.
pub spec fn fits(plan: Plan, filled: Grid) -> Bool {
  layout = filled.layout
  plan.floor.width <= layout.columns * layout.cell_size
    and plan.floor.depth <= layout.rows * layout.cell_size
    and repeats.are_distinct(plan.probes.map(probe => layout.cell_at(probe.square)))
    and every at, cell in filled.cells {
      grid.is_valid(cell)
        and (cell != no_value)
          == (plan.floor.is_open(layout.center_of(at)) or has_probe(plan, layout, at))
    }
}

pub spec fn has_probe(plan: Plan, layout: Layout, at: Size) -> Bool {
  any probe in plan.probes { layout.cell_at(probe.square) == at }
}

// A cell with a probe is in that probe's aisle. Any other that has a value goes by its center.
pub spec fn is_in_aisle(plan: Plan, layout: Layout, at: Size, aisle: Zone) -> Bool {
  if has_probe(plan, layout, at) {
    any probe in plan.probes {
      layout.cell_at(probe.square) == at and aisle.area.covers(probe.square)
    }
  } else {
    plan.floor.is_open(layout.center_of(at)) and aisle.area.covers(layout.center_of(at))
  }
}

spec fn has_shared_cell(probes: [Probe], cell_size: Extent) -> Bool {
  any second in 0..probes.size {
    any first in 0..second {
      probes[first].square.x / cell_size == probes[second].square.x / cell_size
        and probes[first].square.y / cell_size == probes[second].square.y / cell_size
    }
  }
}

// The position is inside the cell, or on its edge.
spec fn is_in_or_on_cell(layout: Layout, cell: Size, position: Point) -> Bool {
  0 <= position.x - cell % layout.columns * layout.cell_size <= layout.cell_size
    and 0 <= position.y - cell / layout.columns * layout.cell_size <= layout.cell_size
}

spec fn must_share_cell(a: Point, b: Point, cell_size: Extent) -> Bool {
  a == b
    or (are_between_same_lines(a.x, b.x, cell_size) and are_between_same_lines(a.y, b.y, cell_size))
}

spec fn are_between_same_lines(a: Int, b: Int, cell_size: Extent) -> Bool {
  a / cell_size == b / cell_size and a % cell_size != 0 and b % cell_size != 0
}

spec fn is_between_readings(cell: F16, probes: [Probe]) -> Bool {
  (any probe in probes { probe.rounded_reading().to_f32() <= cell.to_f32() })
    and (any probe in probes { probe.rounded_reading().to_f32() >= cell.to_f32() })
}

fn set_probe_cells(probes: [Probe], probe_cells: [Size], edit cells: [F16]) {
  proved require probe_cells.size == probes.size and repeats.are_distinct(probe_cells)
  proved require every probe in probes { probe.has_reading() }
  proved require every at in probe_cells { at < cells.size }

  claim every index, probe in probes { cells[probe_cells[index]] == probe.rounded_reading() }
  claim every at, cell in cells {
    if probe_cells.has(at) { cell != no_value } else { cell == (old cells)[at] }
  }

  for index, probe in probes { cells[probe_cells[index]] = probe.rounded_reading() }
}

fn aisle_fields(plan: Plan, cell_size: Extent) -> List<AisleField> {
  claim result.size == plan.aisles.size and are_apart(result)
  claim every index, aisle in plan.aisles {
    result[index].area == aisle.area
      and identical(result[index].field, Field.new(plan.probes_in(aisle), cell_size))
  }

  plan.aisles.map(aisle => AisleField {
    area: aisle.area,
    field: Field.new(plan.probes_in(aisle), cell_size),
  })
}

// Returns each cell's value as if no probe were in it.
fn interpolate(floor: Floor, field: Field, aisles: [AisleField], layout: Layout) -> List<F16> {
  proved require geometry.cells_to_cover(floor.width, floor.depth, layout.cell_size)
    <= max_filled_cells
  proved require Layout.covering(floor.width, floor.depth, layout.cell_size) == layout
  proved require are_apart(aisles)
  claim result.size == layout.cell_count()
  claim every at, cell in result { is_interpolated(floor, field, aisles, layout, at, cell) }

  // The cells begin unmarked. Saying so here and in each row keeps the proof quick.
  prove field.lowest != no_value
  var cells = List.filled(layout.cell_count(), field.lowest)
  cells.parallel_chunks(layout.columns, (start, edit row_cells) => {
    row = start / layout.columns
    prove every cell in row_cells { cell != no_value }  // No other row has touched these.
    interpolate_row(floor, field, aisles, layout, row, edit row_cells)

    // What holds by column and row also holds by the cell's number.
    prove start == row * layout.columns
  })

  cells
}

spec fn is_interpolated(
  floor: Floor,
  field: Field,
  aisles: [AisleField],
  layout: Layout,
  at: Size,
  cell: F16,
) -> Bool {
  at < layout.cell_count()
    and is_value_for(floor, field, aisles, layout, at % layout.columns, at / layout.columns, cell)
}

fn interpolate_row(
  floor: Floor,
  field: Field,
  aisles: [AisleField],
  layout: Layout,
  row: Size,
  edit cells: [F16],
) {
  require row < layout.rows, cells.size == layout.columns
  proved require are_apart(aisles)

  claim every column, cell in cells {
    (old cells)[column] == no_value or is_value_for(floor, field, aisles, layout, column, row, cell)
  }

  mark_blocked(floor, layout, row, edit cells)
  field.fill_row(row, edit cells)
  refill_aisles(aisles, layout, row, edit cells)
}

spec fn is_value_for(
  floor: Floor,
  field: Field,
  aisles: [AisleField],
  layout: Layout,
  column: Size,
  row: Size,
  cell: F16,
) -> Bool {
  center = layout.center(column, row)
  if not floor.is_open(center) { return cell == no_value }

  cell != no_value
    and (every aisle in aisles {
      if aisle.area.covers(center) { aisle.field.gives(column, row, cell) }
    })
    and ((any aisle in aisles { aisle.area.covers(center) }) or field.gives(column, row, cell))
}

spec fn are_apart(aisles: [AisleField]) -> Bool {
  every second in 0..aisles.size {
    every first in 0..second { not aisles[first].area.overlaps(aisles[second].area) }
  }
}

// Marks the cells of a row whose centers aren't on open floor.
fn mark_blocked(floor: Floor, layout: Layout, row: Size, edit cells: [F16]) {
  require row < layout.rows, cells.size == layout.columns

  claim every column, cell in cells {
    cell == if floor.is_open(layout.center(column, row)) { (old cells)[column] } else { no_value }
  }

  center_y = layout.center(0, row).y
  on_floor = if center_y < floor.depth { centers_before(floor.width, layout.cell_size) } else { 0 }
  cells[on_floor..].fill(no_value)
  for obstacle in floor.obstacles {
    if obstacle.y <= center_y < obstacle.y + obstacle.depth {
      first = centers_before(obstacle.x, layout.cell_size)
      end = centers_before(obstacle.x + obstacle.width, layout.cell_size)
      cells[first..end].fill(no_value)
    }
  }
}

// Gives the open cells of a row whose centers are in an aisle the values of that aisle's field.
fn refill_aisles(aisles: [AisleField], layout: Layout, row: Size, edit cells: [F16]) {
  require row < layout.rows, cells.size == layout.columns
  proved require are_apart(aisles)

  claim every column, cell in cells {
    is_refilled(aisles, layout, column, row, (old cells)[column], cell)
  }

  center_y = layout.center(0, row).y
  for index, aisle in aisles {
    invariant every column, cell in cells {
      is_refilled(aisles[..index], layout, column, row, (old cells)[column], cell)
    }

    if aisle.area.y <= center_y < aisle.area.y + aisle.area.depth {
      first = centers_before(aisle.area.x, layout.cell_size)
      end = centers_before(aisle.area.x + aisle.area.width, layout.cell_size)
      aisle.field.fill_row(row, edit cells[first..end], first)
    }
  }
}

spec fn is_refilled(
  aisles: [AisleField],
  layout: Layout,
  column: Size,
  row: Size,
  before: F16,
  after: F16,
) -> Bool {
  (every aisle in aisles {
    if aisle.area.covers(layout.center(column, row)) {
      aisle.field.is_filled(column, row, before, after)
    }
  })
    and ((any aisle in aisles { aisle.area.covers(layout.center(column, row)) }) or after == before)
}
