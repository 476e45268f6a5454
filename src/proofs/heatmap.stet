// What follows for dead probes and aisles from the claims on `fill`.
part of heatmap

// A dead probe's cell holds the rounded reading of the live probe that it names, and that one is in
// its aisle, if it has one.
pub proof fn shows_live_reading(plan: Plan, cell_size: Extent, dead: Size) {
  require dead < plan.probes.size, plan.probes[dead].state is :dead(_)

  claim if fill(plan, cell_size) returns filled {
    any live in plan.probes {
      live.state is :live(reading)
        and plan.probes[dead].state is :dead(some(stand_in))
        and stand_in.name == live.name
        and filled.cells[filled.layout.cell_at(plan.probes[dead].square)] == F16.from_f64(reading)
        and every aisle in plan.aisles {
          if aisle.area.covers(plan.probes[dead].square) { aisle.area.covers(live.square) }
        }
    }
  }
}

// No cell of an aisle is colder than all of that aisle's probes, or hotter than all of them.
pub proof fn keeps_aisle_in_range(plan: Plan, aisle: Zone, cell_size: Extent, at: Size) {
  require plan.aisles.has(aisle)

  claim if fill(plan, cell_size) returns filled
      and at < filled.cells.size
      and is_in_aisle(plan, filled.layout, at, aisle) {
    is_between_readings(filled.cells[at], plan.probes_in(aisle))
  }

  comes_from_aisle(plan, aisle, cell_size, at)
}

// An aisle's cells are the same whatever the probes outside it read, and wherever they stand.
// That holds with dead probes too, since `as_written` leaves out the readings that they took.
pub proof fn ignores_outside_readings(a: Plan, b: Plan, aisle: Zone, cell_size: Extent, at: Size) {
  require a.floor == b.floor, a.aisles.has(aisle), b.aisles.has(aisle)
  require identical(a.probes_in(aisle).map(as_written), b.probes_in(aisle).map(as_written))

  claim if fill(a, cell_size) returns first
      and fill(b, cell_size) returns second
      and at < first.cells.size
      and is_in_aisle(a, first.layout, at, aisle)
      and is_in_aisle(b, second.layout, at, aisle) {
    first.cells[at] == second.cells[at]
  }

  plan.takes_nothing_from_outside(a, b, aisle)
  comes_from_aisle(a, aisle, cell_size, at)
  comes_from_aisle(b, aisle, cell_size, at)
}

proof fn comes_from_aisle(plan: Plan, aisle: Zone, cell_size: Extent, at: Size) {
  require plan.aisles.has(aisle)

  claim if fill(plan, cell_size) returns filled
      and at < filled.cells.size
      and is_in_aisle(plan, filled.layout, at, aisle) {
    comes_from(plan.probes_in(aisle), filled.layout, at, filled.cells[at])
  }

  if fill(plan, cell_size) returns filled
      and at < filled.cells.size
      and is_in_aisle(plan, filled.layout, at, aisle) {
    probes = plan.probes_in(aisle)
    prove probes.size > 0

    if not has_probe(plan, filled.layout, at) and plan.aisles.find(aisle) is some(index) {
      prove aisle_fields(plan, cell_size)[index].field
        .gives(at % filled.layout.columns, at / filled.layout.columns, filled.cells[at])
    }
  }
}

// These probes alone decide the cell's value.
spec fn comes_from(probes: [Probe], layout: Layout, at: Size, cell: F16) -> Bool {
  probes.size > 0
    and (every probe in probes { is_on_grid(layout, probe.square) })
    and if any probe in probes { layout.cell_at(probe.square) == at } {
      every probe in probes {
        if layout.cell_at(probe.square) == at { cell == probe.rounded_reading() }
      }
    } else {
      Field.new(probes, layout.cell_size).gives(at % layout.columns, at / layout.columns, cell)
    }
}

spec fn is_on_grid(layout: Layout, square: Point) -> Bool {
  0 <= square.x < layout.columns * layout.cell_size
    and 0 <= square.y < layout.rows * layout.cell_size
}

proof fn interpolates_between_readings(plan: Plan, layout: Layout, at: Size, cell: F16) {
  require cell != no_value
  require is_interpolated(
    plan.floor,
    Field.new(plan.probes, layout.cell_size),
    aisle_fields(plan, layout.cell_size),
    layout,
    at,
    cell,
  )

  claim is_between_readings(cell, plan.probes)

  center = layout.center_of(at)
  if plan.aisles.find_where(aisle => aisle.area.covers(center)) is some(index) {
    prove aisle_fields(plan, layout.cell_size)[index].field.spans(cell)
    prove is_between_readings(cell, plan.probes_in(plan.aisles[index]))
  }
}
