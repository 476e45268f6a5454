// Finds the racks that run hot, by the aisle cells at their inlets.
part proofs/racks

import half { F16 }
import ./alarms
import ./geometry { Extent, Rectangle }
import ./grid { Grid }
import ./heatmap
import ./inlets { Inlet, finds_probes, has_no_gap, is_inlet, is_near }
import ./plan { Plan }
import ./probe { Reading }

// Racks go by their numbers in the plan, since they may share a name.
pub data HotRack { rack: Size, inlet: Inlet }

pub data Survey {
  hot: List<HotRack>,     // Each has its hottest inlet cell, and the hottest rack comes first.
  unchecked: List<Size>,  // The racks that have no inlet cell.
}

pub fn survey(plan: Plan, grid: Grid, threshold: F64) -> Survey {
  proved require heatmap.fits(plan, grid)

  // Each listed rack comes with its hottest inlet cell, and that's above the threshold.
  claim every listed in result.hot { is_hot(plan, grid, threshold, listed) }

  // Every rack that has an inlet cell above the threshold is listed.
  claim every index, rack in plan.racks {
    every inlet: Inlet {
      if is_inlet(plan, grid.layout, rack.area, inlet)
          and alarms.is_too_hot(grid.cells[inlet.cell], threshold) {
        any listed in result.hot { listed.rack == index }
      }
    }
  }

  // Each is listed once. The hottest comes first, and equals keep the plan's order.
  claim every second in 0..result.hot.size {
    every first in 0..second {
      is_listed_before(result.hot[first], result.hot[second], grid)
    }
  }

  // A rack is unchecked exactly when it has no inlet cell.
  claim every index in result.unchecked { index < plan.racks.size }
  claim every index, rack in plan.racks {
    result.unchecked.has(index)
      == every inlet: Inlet { not is_inlet(plan, grid.layout, rack.area, inlet) }
  }

  // However the cells fall, a rack is never judged from an aisle that doesn't touch it.
  claim every listed in result.hot {
    has_no_gap(plan.aisles[listed.inlet.aisle].area, plan.racks[listed.rack].area)
  }

  claim every index, rack in plan.racks {
    result.unchecked.has(index) or any aisle in plan.aisles { has_no_gap(aisle.area, rack.area) }
  }

  probe_in_cell = inlets.probes_by_cell(plan, grid.layout)
  limit = alarms.round_threshold(threshold)
  var hot = List<HotRack>(), unchecked = List<Size>()
  for index, rack in plan.racks {
    invariant every listed in hot {
      listed.rack < index and is_hot(plan, grid, threshold, listed)
    }

    invariant every earlier in 0..index {
      every inlet: Inlet {
        if is_inlet(plan, grid.layout, plan.racks[earlier].area, inlet)
            and alarms.is_too_hot(grid.cells[inlet.cell], threshold) {
          any listed in hot { listed.rack == earlier }
        }
      }
    }

    match hottest_inlet(plan, grid, probe_in_cell, rack.area) {
      some(inlet) => if alarms.is_above(grid.cells[inlet.cell], limit) {
        hot.push(HotRack { rack: index, inlet })
      }
      none => unchecked.push(index)
    }
  }

  sort_hottest_first(edit hot, grid)
  Survey { hot, unchecked }
}

spec fn is_hot(plan: Plan, grid: Grid, threshold: F64, listed: HotRack) -> Bool {
  listed.rack < plan.racks.size
    and is_hottest_inlet(plan, grid, plan.racks[listed.rack].area, listed.inlet)
    and alarms.is_too_hot(grid.cells[listed.inlet.cell], threshold)
}

spec fn is_hottest_inlet(plan: Plan, grid: Grid, rack: Rectangle, inlet: Inlet) -> Bool {
  is_inlet(plan, grid.layout, rack, inlet) and every other: Inlet {
    if is_inlet(plan, grid.layout, rack, other) { is_preferred(inlet, other, grid) }
  }
}

spec fn is_preferred(a: Inlet, b: Inlet, grid: Grid) -> Bool {
  (first, second) = (grid.cells[a.cell].to_f32(), grid.cells[b.cell].to_f32())
  first > second or (first == second and a.cell <= b.cell)
}

spec fn is_listed_before(a: HotRack, b: HotRack, grid: Grid) -> Bool {
  (first, second) = (grid.cells[a.inlet.cell].to_f32(), grid.cells[b.inlet.cell].to_f32())
  a.rack != b.rack and (first > second or (first == second and a.rack < b.rack))
}

// The sort is stable, so equals keep the plan's order.
fn sort_hottest_first(edit hot: [HotRack], grid: Grid) {
  proved require every listed in hot {
    listed.inlet.cell < grid.cells.size and grid.cells[listed.inlet.cell].to_f32().is_finite()
  }

  proved require every second in 0..hot.size {
    every first in 0..second { hot[first].rack < hot[second].rack }
  }

  claim every listed: HotRack { hot.has(listed) == (old hot).has(listed) }
  claim every second in 0..hot.size {
    every first in 0..second { is_listed_before(hot[first], hot[second], grid) }
  }

  hot.sort_by(listed => -listed.inlet.temperature(grid))
}

fn hottest_inlet(
  plan: Plan,
  grid: Grid,
  probe_in_cell: Map<Size, Size>,
  rack: Rectangle,
) -> Inlet? {
  proved require heatmap.fits(plan, grid) and finds_probes(probe_in_cell, plan, grid.layout)
  proved require plan.floor.obstacles.has(rack)

  claim if result is some(inlet) {
    is_hottest_inlet(plan, grid, rack, inlet) and grid.cells[inlet.cell].to_f32().is_finite()
  } else {
    every inlet: Inlet { not is_inlet(plan, grid.layout, rack, inlet) }
  }

  hottest(inlets.of_rack(plan, grid, probe_in_cell, rack), grid)
}

// Of equally hot cells, the one with the lowest number has the lowest row, and then column.
fn hottest(candidates: [Inlet], grid: Grid) -> Inlet? {
  proved require every inlet in candidates {
    inlet.cell < grid.cells.size and grid.cells[inlet.cell].to_f32().is_finite()
  }

  claim if result is some(best) {
    candidates.has(best) and every inlet in candidates { is_preferred(best, inlet, grid) }
  } else {
    candidates.is_empty()
  }

  var best = try candidates.first()
  for inlet in candidates {
    (own, highest) = (inlet.temperature(grid), best.temperature(grid))
    if own > highest or (own == highest and inlet.cell < best.cell) { best = inlet }
  }

  best
}
