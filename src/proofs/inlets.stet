// The terms that only the proofs of the two tests use.
part of inlets

spec fn is_open_aisle_cell(plan: Plan, layout: Layout, rack: Rectangle, inlet: Inlet) -> Bool {
  inlet.cell < layout.cell_count()
    and inlet.aisle < plan.aisles.size
    and has_no_gap(plan.aisles[inlet.aisle].area, rack)
    and plan.floor.is_open(layout.center_of(inlet.cell))
    and heatmap.is_in_aisle(plan, layout, inlet.cell, plan.aisles[inlet.aisle])
}

spec fn gives_inlet(
  plan: Plan,
  layout: Layout,
  rack: Rectangle,
  probe: Probe,
  inlet: Inlet,
) -> Bool {
  is_near(probe.position, rack)
    and layout.cell_at(probe.square) == inlet.cell
    and inlet.aisle < plan.aisles.size
    and has_no_gap(plan.aisles[inlet.aisle].area, rack)
    and plan.aisles[inlet.aisle].area.covers(probe.square)
}
