// Finds the racks that run hot, by the aisle cells at their inlets.
import ./alarms
import ./geometry { Rectangle }
import ./grid { Grid, no_value }
import ./plan { Plan }

// Racks and aisles go by their positions in the plan, since racks may share a name.
pub data Inlet { cell: Size, aisle: Size }
pub data HotRack { rack: Size, inlet: Inlet }

pub data Survey {
  hot: List<HotRack>,     // Each has its hottest inlet cell, and the hottest rack comes first.
  unchecked: List<Size>,  // The racks that have no inlet cell.
}

// The grid has to be the plan's own.
pub fn survey(plan: Plan, grid: Grid, threshold: F64) -> Survey {
  var probe_in_cell = Map<Size, Size>()
  for index, probe in plan.probes { probe_in_cell[grid.layout.cell_at(probe.square)] = index }

  limit = alarms.round_threshold(threshold)
  var hot = List<HotRack>(), unchecked = List<Size>()
  for index, rack in plan.racks {
    match hottest(inlets(plan, grid, probe_in_cell, rack.area), grid) {
      some(inlet) => if alarms.is_above(grid.cells[inlet.cell], limit) {
        hot.push(HotRack { rack: index, inlet })
      }
      none => unchecked.push(index)
    }
  }

  // The sort is stable, so equals keep the plan's order.
  hot.sort_with((a, b) => a.inlet.temperature(grid) > b.inlet.temperature(grid))
  Survey { hot, unchecked }
}

// Returns a rack's inlet cells. One that qualifies in both ways is there twice.
fn inlets(plan: Plan, grid: Grid, probe_in_cell: Map<Size, Size>, rack: Rectangle) -> List<Inlet> {
  var found = List<Inlet>()
  for cell in grid.layout.cells_around(rack) {
    if open_aisle_of(plan, grid, probe_in_cell, cell) is some(aisle) {
      found.push(Inlet { cell, aisle })
    }
  }

  // No probe is buried in a rack, so one that the rack reaches is on its edge.
  for probe in plan.probes {
    if rack.reaches(probe.position) and plan.aisle_at(probe.square) is some(aisle) {
      found.push(Inlet { cell: grid.layout.cell_at(probe.square), aisle })
    }
  }

  found
}

// Returns a cell's aisle, unless it's in none or its center isn't on open floor.
fn open_aisle_of(plan: Plan, grid: Grid, probe_in_cell: Map<Size, Size>, cell: Size) -> Size? {
  center = grid.layout.center_of(cell)
  if probe_in_cell.get(cell) is some(index) {
    return if plan.floor.is_open(center) { plan.aisle_at(plan.probes[index].square) } else { none }
  }

  // With no probe, a cell has a value just if its center is open. That saves looking at every rack.
  if grid.cells[cell] != no_value { plan.aisle_at(center) } else { none }
}

// Of equally hot cells, the one with the lowest number has the lowest row, and then column.
fn hottest(candidates: [Inlet], grid: Grid) -> Inlet? {
  var best = try candidates.first()
  for inlet in candidates {
    (own, highest) = (inlet.temperature(grid), best.temperature(grid))
    if own > highest or (own == highest and inlet.cell < best.cell) { best = inlet }
  }

  best
}

fn Inlet.temperature(self, grid: Grid) -> F32 { grid.cells[@cell].to_f32() }
