// What follows for a plan from the rule for stand-ins.
part of plan

// What the plan says of an aisle's own probes decides the readings that its dead ones take.
pub proof fn takes_nothing_from_outside(a: Plan, b: Plan, aisle: Zone) {
  require a.aisles.has(aisle), b.aisles.has(aisle)
  require identical(a.probes_in(aisle).map(as_written), b.probes_in(aisle).map(as_written))

  claim identical(a.probes_in(aisle), b.probes_in(aisle))

  fills_in_aisle_alone(a, aisle)
  fills_in_aisle_alone(b, aisle)  // The argument needs this of both plans.
  fills_in_one_way(a.probes_in(aisle), b.probes_in(aisle))
}

// An aisle's probes follow the rule as if there were no others.
proof fn fills_in_aisle_alone(plan: Plan, aisle: Zone) {
  require plan.aisles.has(aisle)

  claim are_filled_in(plan.probes_in(aisle), [])

  own = plan.probes_in(aisle)
  prove every probe in own {
    every index, other in plan.probes {
      if is_stand_in(index, probe, plan.probes, plan.aisles) {
        any at, same in own { identical(same, other) and is_stand_in(at, probe, own, []) }
      }
    }
  } by {
    stands_in_within_aisle(plan, aisle, probe, index)
  }
}

proof fn stands_in_within_aisle(plan: Plan, aisle: Zone, dead: Probe, index: Size) {
  require plan.aisles.has(aisle), aisle.area.covers(dead.square)

  claim if is_stand_in(index, dead, plan.probes, plan.aisles) {
    any at, same in plan.probes_in(aisle) {
      identical(same, plan.probes[index]) and is_stand_in(at, dead, plan.probes_in(aisle), [])
    }
  }

  if is_stand_in(index, dead, plan.probes, plan.aisles) {
    own = plan.probes_in(aisle)
    earlier = plan.probes[..index].filter(probe => aisle.area.covers(probe.square))
    later = plan.probes[index..].filter(probe => aisle.area.covers(probe.square))
    filter_join(
      plan.probes[..index],
      plan.probes[index..],
      probe => aisle.area.covers(probe.square),
    )
    prove identical(plan.probes, plan.probes[..index] + plan.probes[index..])
    prove identical(own, earlier + later)
    prove later.size > 0 and identical(later[0], plan.probes[index])

    // Aisles don't overlap, so the dead probe is in no other.
    home = plan.aisle_at(dead.square)
    prove home is some(number) and plan.aisles[number] == aisle
    prove every other in plan.aisles {
      if other.area.covers(dead.square) { other == aisle }
    }

    least = squared_gap(plan.probes[index].position, dead.position)
    prove every at, probe in plan.probes {
      if probe.state is :live(_) and aisle.area.covers(probe.square) {
        may_stand_in(plan.probes[at], dead, plan.aisles)
      }
    }

    prove every probe in earlier {
      probe.state is :dead(_) or least < squared_gap(probe.position, dead.position)
    }

    prove every probe in later {
      probe.state is :dead(_) or least <= squared_gap(probe.position, dead.position)
    }

    prove is_stand_in(earlier.size, dead, own, [])
  }
}

proof fn fills_in_one_way(a: [Probe], b: [Probe]) {
  require are_filled_in(a, []), are_filled_in(b, [])
  require identical(a.map(as_written), b.map(as_written))

  claim identical(a, b)
}
