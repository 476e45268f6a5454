// Finds the probes that can mislead a reader of the rack list: those that only look as if they're
// in an aisle, and those that take a cell from an aisle that they aren't in. Probes and aisles go
// by their numbers in the plan.
import ./geometry { Layout, Point, Rectangle }
import ./grid { Grid }
import ./heatmap
import ./plan { Plan }
import ./probe { Probe }

pub data LostCell { probe: Size, aisle: Size }  // The probe's cell would otherwise be the aisle's.

// Returns the probes that look as if they count for an aisle, but don't.
pub fn stray_probes(plan: Plan) -> List<Size> {
  // They're exactly those that are on an aisle's edge but in no aisle, once each and in order.
  claim every index in result { index < plan.probes.size }
  claim every index, probe in plan.probes { result.has(index) == is_on_edge_only(plan, probe) }
  claim every second in 0..result.size {
    every first in 0..second { result[first] < result[second] }
  }

  var found = List<Size>()
  for index, probe in plan.probes {
    if is_stray(plan, probe) { found.push(index) }
  }

  found
}

fn is_stray(plan: Plan, probe: Probe) -> Bool {
  plan.aisle_at(probe.square) is none
    and plan.aisles.any(aisle => aisle.area.encloses(probe.position))
}

spec fn is_on_edge_only(plan: Plan, probe: Probe) -> Bool {
  (any aisle in plan.aisles { is_on_edge(probe.position, aisle.area) })
    and every aisle in plan.aisles { not aisle.area.covers(probe.square) }
}

spec fn is_on_edge(position: Point, area: Rectangle) -> Bool {
  (across, down) = (position.x - area.x, position.y - area.y)
  ((across == 0 or across == area.width) and 0 <= down <= area.depth)
    or ((down == 0 or down == area.depth) and 0 <= across <= area.width)
}

// A cell goes with its probe, so a probe outside an aisle can take one of that aisle's inlet cells.
pub fn lost_cells(plan: Plan, grid: Grid) -> List<LostCell> {
  proved require heatmap.fits(plan, grid)

  // Each is there once, in the plan's order of probes.
  claim every lost: LostCell { result.has(lost) == is_lost(plan, grid.layout, lost) }
  claim every second in 0..result.size {
    every first in 0..second { result[first].probe < result[second].probe }
  }

  var found = List<LostCell>()
  for index, probe in plan.probes {
    invariant every lost: LostCell {
      found.has(lost) == (lost.probe < index and is_lost(plan, grid.layout, lost))
    }

    center = grid.layout.center_of(grid.layout.cell_at(probe.square))
    aisle = plan.aisle_at(center) else continue
    if not probe.is_in(plan.aisles[aisle]) and plan.floor.is_open(center) {
      found.push(LostCell { probe: index, aisle })
    }
  }

  found
}

// The center of the probe's cell is on open floor in the aisle, and the probe isn't in the aisle.
spec fn is_lost(plan: Plan, layout: Layout, lost: LostCell) -> Bool {
  if lost.probe >= plan.probes.size or lost.aisle >= plan.aisles.size { return false }

  (square, area) = (plan.probes[lost.probe].square, plan.aisles[lost.aisle].area)
  center = layout.center_of(layout.cell_at(square))
  plan.floor.is_open(center) and area.covers(center) and not area.covers(square)
}

// A cell whose center is on an aisle's open floor belongs to that aisle, or is reported as lost.
pub proof fn loses_no_cell_silently(plan: Plan, grid: Grid, cell: Size, aisle: Size) {
  require heatmap.fits(plan, grid), cell < grid.cells.size, aisle < plan.aisles.size
  require plan.floor.is_open(grid.layout.center_of(cell))
  require plan.aisles[aisle].area.covers(grid.layout.center_of(cell))

  claim heatmap.is_in_aisle(plan, grid.layout, cell, plan.aisles[aisle])
    or any lost in lost_cells(plan, grid) {
      lost.aisle == aisle and grid.layout.cell_at(plan.probes[lost.probe].square) == cell
    }

  if plan.probes.find_where(probe => grid.layout.cell_at(probe.square) == cell) is some(probe) {
    prove plan.probes[probe].is_in(plan.aisles[aisle])
      or lost_cells(plan, grid).has(LostCell { probe, aisle })
  }
}
