// Finds a rack's inlet cells, which are the aisle cells that it's judged by.
part proofs/inlets

import ./geometry { Layout, Point, Rectangle }
import ./grid { Grid, no_value }
import ./heatmap
import ./plan { Plan }
import ./probe { Probe }

// A probe may hang this many millimeters off a rack, in X and in Y, and still count for it.
const probe_margin = 100

// The aisle goes by its number in the plan.
pub data Inlet { cell: Size, aisle: Size }

pub fn Inlet.temperature(self, grid: Grid) -> F32 { grid.cells[@cell].to_f32() }

// It's a cell of that aisle, and the aisle touches the rack. Either the cell is open and beside the
// rack, or its probe is near the rack.
pub spec fn is_inlet(plan: Plan, layout: Layout, rack: Rectangle, inlet: Inlet) -> Bool {
  inlet.cell < layout.cell_count()
    and inlet.aisle < plan.aisles.size
    and heatmap.is_in_aisle(plan, layout, inlet.cell, plan.aisles[inlet.aisle])
    and has_no_gap(plan.aisles[inlet.aisle].area, rack)
    and ((plan.floor.is_open(layout.center_of(inlet.cell)) and layout.is_beside(inlet.cell, rack))
      or any probe in plan.probes {
        layout.cell_at(probe.square) == inlet.cell and is_near(probe.position, rack)
      })
}

// It's at most 0.1 m from the rack in X, and at most 0.1 m in Y.
pub spec fn is_near(position: Point, rack: Rectangle) -> Bool {
  gap(position.x, 0, rack.x, rack.width) <= 100 and gap(position.y, 0, rack.y, rack.depth) <= 100
}

// They touch or overlap, and a corner is enough.
pub spec fn has_no_gap(a: Rectangle, b: Rectangle) -> Bool {
  gap(a.x, a.width, b.x, b.width) == 0 and gap(a.y, a.depth, b.y, b.depth) == 0
}

// The distance between two stretches of one axis.
spec fn gap(start: Int, length: Int, other_start: Int, other_length: Int) -> Int {
  max(0, max(start, other_start) - min(start + length, other_start + other_length))
}

// Returns the number of the probe in each cell that has one. It's made once, for all of the racks.
pub fn probes_by_cell(plan: Plan, layout: Layout) -> Map<Size, Size> {
  claim finds_probes(result, plan, layout)

  var found = Map<Size, Size>()
  for index, probe in plan.probes { found[layout.cell_at(probe.square)] = index }
  found
}

pub spec fn finds_probes(probe_in_cell: Map<Size, Size>, plan: Plan, layout: Layout) -> Bool {
  (every probe in plan.probes { probe_in_cell.has(layout.cell_at(probe.square)) })
    and every cell, index in probe_in_cell {
      index < plan.probes.size and layout.cell_at(plan.probes[index].square) == cell
    }
}

// Returns a rack's inlet cells. One that qualifies in both ways is there twice.
pub fn of_rack(
  plan: Plan,
  grid: Grid,
  probe_in_cell: Map<Size, Size>,
  rack: Rectangle,
) -> List<Inlet> {
  proved require heatmap.fits(plan, grid) and finds_probes(probe_in_cell, plan, grid.layout)
  proved require plan.floor.obstacles.has(rack)

  claim every inlet: Inlet {
    result.has(inlet) == is_inlet(plan, grid.layout, rack, inlet)
  }

  open_cells_beside(plan, grid, probe_in_cell, rack) + cells_of_near_probes(plan, grid, rack)
}

// Returns the aisle that has a square millimeter, if the rack may be judged from that aisle. A cell
// or a probe's margin can span a wall, so being near the rack isn't enough.
fn touching_aisle_at(plan: Plan, rack: Rectangle, square: Point) -> Size? {
  claim if result is some(index) { index < plan.aisles.size }
  claim every index, aisle in plan.aisles {
    (result == index) == (aisle.area.covers(square) and has_no_gap(aisle.area, rack))
  }

  index = try plan.aisle_at(square)
  if plan.aisles[index].area.touches(rack) { index } else { none }
}

// The first test: the cell's center is on open floor, and a neighbor's is under the rack.
fn open_cells_beside(
  plan: Plan,
  grid: Grid,
  probe_in_cell: Map<Size, Size>,
  rack: Rectangle,
) -> List<Inlet> {
  proved require heatmap.fits(plan, grid) and finds_probes(probe_in_cell, plan, grid.layout)
  proved require plan.floor.obstacles.has(rack)

  claim every inlet: Inlet {
    result.has(inlet)
      == (is_open_aisle_cell(plan, grid.layout, rack, inlet)
        and grid.layout.is_beside(inlet.cell, rack))
  }

  var found = List<Inlet>()
  around = grid.layout.cells_around(rack)
  for done, cell in around {
    invariant every inlet: Inlet {
      found.has(inlet)
        == (around[..done].has(inlet.cell) and is_open_aisle_cell(plan, grid.layout, rack, inlet))
    }

    square = deciding_square(plan, grid, probe_in_cell, cell) else continue
    if touching_aisle_at(plan, rack, square) is some(aisle) { found.push(Inlet { cell, aisle }) }
  }

  found
}

// Returns the square millimeter that decides a cell's aisle, unless its center isn't on open floor.
fn deciding_square(plan: Plan, grid: Grid, probe_in_cell: Map<Size, Size>, cell: Size) -> Point? {
  proved require heatmap.fits(plan, grid) and finds_probes(probe_in_cell, plan, grid.layout)
  proved require cell < grid.cells.size

  claim (result is not none) == plan.floor.is_open(grid.layout.center_of(cell))
  claim if result is some(square) {
    every aisle in plan.aisles {
      aisle.area.covers(square) == heatmap.is_in_aisle(plan, grid.layout, cell, aisle)
    }
  }

  center = grid.layout.center_of(cell)
  if probe_in_cell.get(cell) is some(index) {
    return if plan.floor.is_open(center) { plan.probes[index].square } else { none }
  }

  // With no probe, a cell has a value just if its center is open. That saves looking at every rack.
  if grid.cells[cell] != no_value { center } else { none }
}

// The second test: the cell's probe is within the margin of the rack.
fn cells_of_near_probes(plan: Plan, grid: Grid, rack: Rectangle) -> List<Inlet> {
  proved require heatmap.fits(plan, grid)

  claim every inlet: Inlet {
    result.has(inlet)
      == any probe in plan.probes { gives_inlet(plan, grid.layout, rack, probe, inlet) }
  }

  var found = List<Inlet>()
  for done, probe in plan.probes {
    invariant every inlet: Inlet {
      found.has(inlet) == any earlier in plan.probes[..done] {
        gives_inlet(plan, grid.layout, rack, earlier, inlet)
      }
    }

    if rack.has_nearby(probe.position, probe_margin)
        and touching_aisle_at(plan, rack, probe.square) is some(aisle) {
      found.push(Inlet { cell: grid.layout.cell_at(probe.square), aisle })
    }
  }

  found
}
