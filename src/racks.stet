// Finds the racks that run hot, by the aisle cells at their inlets.
part proofs/racks

import half { F16 }
import ./alarms
import ./geometry { Extent, Layout, Point, Rectangle }
import ./grid { Grid, no_value }
import ./heatmap
import ./plan { Plan }
import ./probe { Probe, Reading }

// A probe may hang this many millimeters off a rack, in X and in Y, and still count for it.
const probe_margin = 100

// Racks and aisles go by their positions in the plan, since racks may share a name.
pub data Inlet { cell: Size, aisle: Size }
pub data HotRack { rack: Size, inlet: Inlet }

pub data Survey {
  hot: List<HotRack>,     // Each has its hottest inlet cell, and the hottest rack comes first.
  unchecked: List<Size>,  // The racks that have no inlet cell.
}

pub fn survey(plan: Plan, grid: Grid, threshold: F64) -> Survey {
  proved require heatmap.fits(plan, grid)

  // Each listed rack comes with its hottest inlet cell, and that's above the threshold.
  claim every listed in result.hot { is_hot(plan, grid, threshold, listed) }

  // Every rack that has an inlet cell above the threshold is listed.
  claim every index, rack in plan.racks {
    every inlet: Inlet {
      if is_inlet(plan, grid.layout, rack.area, inlet)
          and alarms.is_too_hot(grid.cells[inlet.cell], threshold) {
        any listed in result.hot { listed.rack == index }
      }
    }
  }

  // Each is listed once. The hottest comes first, and equals keep the plan's order.
  claim every second in 0..result.hot.size {
    every first in 0..second {
      is_listed_before(result.hot[first], result.hot[second], grid)
    }
  }

  // A rack is unchecked exactly when it has no inlet cell.
  claim every index in result.unchecked { index < plan.racks.size }
  claim every index, rack in plan.racks {
    result.unchecked.has(index)
      == every inlet: Inlet { not is_inlet(plan, grid.layout, rack.area, inlet) }
  }

  // However the cells fall, a rack is never judged from an aisle that doesn't touch it.
  claim every listed in result.hot {
    has_no_gap(plan.aisles[listed.inlet.aisle].area, plan.racks[listed.rack].area)
  }

  claim every index, rack in plan.racks {
    result.unchecked.has(index) or any aisle in plan.aisles { has_no_gap(aisle.area, rack.area) }
  }

  probe_in_cell = probes_by_cell(plan, grid.layout)
  limit = alarms.round_threshold(threshold)
  var hot = List<HotRack>(), unchecked = List<Size>()
  for index, rack in plan.racks {
    invariant every listed in hot {
      listed.rack < index and is_hot(plan, grid, threshold, listed)
    }

    invariant every earlier in 0..index {
      every inlet: Inlet {
        if is_inlet(plan, grid.layout, plan.racks[earlier].area, inlet)
            and alarms.is_too_hot(grid.cells[inlet.cell], threshold) {
          any listed in hot { listed.rack == earlier }
        }
      }
    }

    match hottest_inlet(plan, grid, probe_in_cell, rack.area) {
      some(inlet) => if alarms.is_above(grid.cells[inlet.cell], limit) {
        hot.push(HotRack { rack: index, inlet })
      }
      none => unchecked.push(index)
    }
  }

  sort_hottest_first(edit hot, grid)
  Survey { hot, unchecked }
}

// It's a cell of that aisle, and the aisle touches the rack. Either the cell is open and beside the
// rack, or its probe is near the rack.
pub spec fn is_inlet(plan: Plan, layout: Layout, rack: Rectangle, inlet: Inlet) -> Bool {
  inlet.cell < layout.cell_count()
    and inlet.aisle < plan.aisles.size
    and heatmap.is_in_aisle(plan, layout, inlet.cell, plan.aisles[inlet.aisle])
    and has_no_gap(plan.aisles[inlet.aisle].area, rack)
    and ((plan.floor.is_open(layout.center_of(inlet.cell)) and layout.is_beside(inlet.cell, rack))
      or any probe in plan.probes {
        layout.cell_at(probe.square) == inlet.cell and is_near(probe.position, rack)
      })
}

// It's at most 0.1 m from the rack in X, and at most 0.1 m in Y.
spec fn is_near(position: Point, rack: Rectangle) -> Bool {
  gap(position.x, 0, rack.x, rack.width) <= 100 and gap(position.y, 0, rack.y, rack.depth) <= 100
}

// They touch or overlap, and a corner is enough.
spec fn has_no_gap(a: Rectangle, b: Rectangle) -> Bool {
  gap(a.x, a.width, b.x, b.width) == 0 and gap(a.y, a.depth, b.y, b.depth) == 0
}

// The distance between two stretches of one axis.
spec fn gap(start: Int, length: Int, other_start: Int, other_length: Int) -> Int {
  max(0, max(start, other_start) - min(start + length, other_start + other_length))
}

spec fn is_hot(plan: Plan, grid: Grid, threshold: F64, listed: HotRack) -> Bool {
  listed.rack < plan.racks.size
    and is_hottest_inlet(plan, grid, plan.racks[listed.rack].area, listed.inlet)
    and alarms.is_too_hot(grid.cells[listed.inlet.cell], threshold)
}

spec fn is_hottest_inlet(plan: Plan, grid: Grid, rack: Rectangle, inlet: Inlet) -> Bool {
  is_inlet(plan, grid.layout, rack, inlet) and every other: Inlet {
    if is_inlet(plan, grid.layout, rack, other) { is_preferred(inlet, other, grid) }
  }
}

spec fn is_preferred(a: Inlet, b: Inlet, grid: Grid) -> Bool {
  (first, second) = (grid.cells[a.cell].to_f32(), grid.cells[b.cell].to_f32())
  first > second or (first == second and a.cell <= b.cell)
}

spec fn is_listed_before(a: HotRack, b: HotRack, grid: Grid) -> Bool {
  (first, second) = (grid.cells[a.inlet.cell].to_f32(), grid.cells[b.inlet.cell].to_f32())
  a.rack != b.rack and (first > second or (first == second and a.rack < b.rack))
}

// The sort is stable, so equals keep the plan's order.
fn sort_hottest_first(edit hot: [HotRack], grid: Grid) {
  proved require every listed in hot {
    listed.inlet.cell < grid.cells.size and grid.cells[listed.inlet.cell].to_f32().is_finite()
  }

  proved require every second in 0..hot.size {
    every first in 0..second { hot[first].rack < hot[second].rack }
  }

  claim every listed: HotRack { hot.has(listed) == (old hot).has(listed) }
  claim every second in 0..hot.size {
    every first in 0..second { is_listed_before(hot[first], hot[second], grid) }
  }

  hot.sort_by(listed => -listed.inlet.temperature(grid))
}

fn probes_by_cell(plan: Plan, layout: Layout) -> Map<Size, Size> {
  claim finds_probes(result, plan, layout)

  var found = Map<Size, Size>()
  for index, probe in plan.probes { found[layout.cell_at(probe.square)] = index }
  found
}

fn hottest_inlet(
  plan: Plan,
  grid: Grid,
  probe_in_cell: Map<Size, Size>,
  rack: Rectangle,
) -> Inlet? {
  proved require heatmap.fits(plan, grid) and finds_probes(probe_in_cell, plan, grid.layout)
  proved require plan.floor.obstacles.has(rack)

  claim if result is some(inlet) {
    is_hottest_inlet(plan, grid, rack, inlet) and grid.cells[inlet.cell].to_f32().is_finite()
  } else {
    every inlet: Inlet { not is_inlet(plan, grid.layout, rack, inlet) }
  }

  hottest(inlets(plan, grid, probe_in_cell, rack), grid)
}

// Returns a rack's inlet cells. One that qualifies in both ways is there twice.
fn inlets(plan: Plan, grid: Grid, probe_in_cell: Map<Size, Size>, rack: Rectangle) -> List<Inlet> {
  proved require heatmap.fits(plan, grid) and finds_probes(probe_in_cell, plan, grid.layout)
  proved require plan.floor.obstacles.has(rack)

  claim every inlet: Inlet {
    result.has(inlet) == is_inlet(plan, grid.layout, rack, inlet)
  }

  var found = List<Inlet>()
  around = grid.layout.cells_around(rack)
  for done, cell in around {
    invariant every inlet: Inlet {
      found.has(inlet)
        == (around[..done].has(inlet.cell) and is_open_aisle_cell(plan, grid.layout, inlet))
    }

    if open_aisle_of(plan, grid, probe_in_cell, cell) is some(aisle) {
      found.push(Inlet { cell, aisle })
    }
  }

  spec beside = found
  prove every inlet: Inlet {
    beside.has(inlet)
      == (is_open_aisle_cell(plan, grid.layout, inlet) and grid.layout.is_beside(inlet.cell, rack))
  }

  for done, probe in plan.probes {
    invariant every inlet: Inlet {
      found.has(inlet)
        == (beside.has(inlet) or any earlier in plan.probes[..done] {
          gives_inlet(plan, grid.layout, rack, earlier, inlet)
        })
    }

    if rack.has_nearby(probe.position, probe_margin)
        and plan.aisle_at(probe.square) is some(aisle) {
      found.push(Inlet { cell: grid.layout.cell_at(probe.square), aisle })
    }
  }

  prove every inlet: Inlet {
    every probe in plan.probes {
      if inlet.aisle < plan.aisles.size and grid.layout.cell_at(probe.square) == inlet.cell {
        heatmap.is_in_aisle(plan, grid.layout, inlet.cell, plan.aisles[inlet.aisle])
          == plan.aisles[inlet.aisle].area.covers(probe.square)
      }
    }
  }

  // A cell or a probe's margin can span a wall, so being near the rack isn't enough.
  found.filter(inlet => plan.aisles[inlet.aisle].area.touches(rack))
}

// Returns a cell's aisle, unless it's in none or its center isn't on open floor.
fn open_aisle_of(plan: Plan, grid: Grid, probe_in_cell: Map<Size, Size>, cell: Size) -> Size? {
  proved require heatmap.fits(plan, grid) and finds_probes(probe_in_cell, plan, grid.layout)
  proved require cell < grid.cells.size

  claim if result is some(index) { index < plan.aisles.size }
  claim every index, aisle in plan.aisles {
    (result == index)
      == (plan.floor.is_open(grid.layout.center_of(cell))
        and heatmap.is_in_aisle(plan, grid.layout, cell, aisle))
  }

  center = grid.layout.center_of(cell)
  if probe_in_cell.get(cell) is some(index) {
    return if plan.floor.is_open(center) { plan.aisle_at(plan.probes[index].square) } else { none }
  }

  // With no probe, a cell has a value just if its center is open. That saves looking at every rack.
  if grid.cells[cell] != no_value { plan.aisle_at(center) } else { none }
}

// Of equally hot cells, the one with the lowest number has the lowest row, and then column.
fn hottest(candidates: [Inlet], grid: Grid) -> Inlet? {
  proved require every inlet in candidates {
    inlet.cell < grid.cells.size and grid.cells[inlet.cell].to_f32().is_finite()
  }

  claim if result is some(best) {
    candidates.has(best) and every inlet in candidates { is_preferred(best, inlet, grid) }
  } else {
    candidates.is_empty()
  }

  var best = try candidates.first()
  for inlet in candidates {
    (own, highest) = (inlet.temperature(grid), best.temperature(grid))
    if own > highest or (own == highest and inlet.cell < best.cell) { best = inlet }
  }

  best
}

fn Inlet.temperature(self, grid: Grid) -> F32 { grid.cells[@cell].to_f32() }
