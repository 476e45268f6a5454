// What the rack list means for the probes' readings.
part of racks

// If an aisle's probe reads too hot, each rack within 0.1 m of it that the aisle touches is listed,
// at any cell size.
pub proof fn misses_no_hot_probe(
  plan: Plan,
  cell_size: Extent,
  threshold: Reading,
  rack: Size,
  probe: Size,
  aisle: Size,
) {
  require rack < plan.racks.size, probe < plan.probes.size, aisle < plan.aisles.size
  require is_near(plan.probes[probe].position, plan.racks[rack].area)
  require has_no_gap(plan.aisles[aisle].area, plan.racks[rack].area)
  require plan.aisles[aisle].area.covers(plan.probes[probe].square)
  require plan.probes[probe].rounded_reading().to_f32() > F16.from_f64(threshold).to_f32()

  claim if heatmap.fill(plan, cell_size) returns filled {
    any listed in survey(plan, filled, threshold).hot { listed.rack == rack }
  }

  if heatmap.fill(plan, cell_size) returns filled {
    inlet = Inlet { cell: filled.layout.cell_at(plan.probes[probe].square), aisle }
    prove is_inlet(plan, filled.layout, plan.racks[rack].area, inlet)
    prove alarms.is_too_hot(filled.cells[inlet.cell], threshold)
  }
}

// No rack is listed unless a probe reads too hot in the aisle that's listed with it.
pub proof fn lists_no_rack_of_cool_aisle(
  plan: Plan,
  cell_size: Extent,
  threshold: Reading,
  aisle: Size,
) {
  require aisle < plan.aisles.size
  require every probe in plan.probes_in(plan.aisles[aisle]) {
    probe.rounded_reading().to_f32() <= F16.from_f64(threshold).to_f32()
  }

  claim if heatmap.fill(plan, cell_size) returns filled {
    every listed in survey(plan, filled, threshold).hot { listed.inlet.aisle != aisle }
  }

  if heatmap.fill(plan, cell_size) returns filled {
    prove every listed in survey(plan, filled, threshold).hot { listed.inlet.aisle != aisle } by {
      heatmap.keeps_aisle_in_range(plan, plan.aisles[aisle], cell_size, listed.inlet.cell)
    }
  }
}
