// Finds the live probe that stands in for a dead one.
import ./geometry { Point, squared_gap }
import ./probe { Probe, StandIn }
import ./zones { Zone, are_separate }

// Gives each dead probe its stand-in.
pub fn fill_in(probes: [Probe], aisles: [Zone]) -> List<Probe> {
  proved require are_separate(aisles) and can_fill_in(probes, aisles)

  // Nothing that the plan says of a probe is changed, so a live one keeps its own reading.
  claim result.size == probes.size
  claim every index, probe in probes { identical(as_written(result[index]), as_written(probe)) }
  claim are_filled_in(result, aisles)

  filled = probes.map(probe => with_stand_in(probe, probes, aisles))
  prove every probe in filled { is_filled_in(probe, probes, aisles) }
  prove every at, probe in probes {
    filled[at].name == probe.name
      and filled[at].position == probe.position
      and filled[at].square == probe.square
      and if probe.state is :live(_) {
        identical(filled[at], probe)
      } else {
        filled[at].state is :dead(_)
      }
  }

  prove every probe in filled {
    every index in 0..probes.size {
      if is_stand_in(index, probe, probes, aisles) { is_stand_in(index, probe, filled, aisles) }
    }
  }

  filled
}

// The hall has a live probe, and so does each aisle.
pub spec fn can_fill_in(probes: [Probe], aisles: [Zone]) -> Bool {
  (any probe in probes { probe.state is :live(_) }) and every aisle in aisles {
    any probe in probes { probe.state is :live(_) and aisle.area.covers(probe.square) }
  }
}

// Each dead probe has the name and the reading of its stand-in.
pub spec fn are_filled_in(probes: [Probe], aisles: [Zone]) -> Bool {
  every probe in probes { is_filled_in(probe, probes, aisles) }
}

spec fn is_filled_in(probe: Probe, probes: [Probe], aisles: [Zone]) -> Bool {
  probe.state is :live(_) or any index, other in probes {
    is_stand_in(index, probe, probes, aisles)
      and probe.state is :dead(some(stand_in))
      and other.state is :live(reading)
      and stand_in.name == other.name
      and identical(stand_in.reading, reading)
  }
}

// It leaves out a dead probe's stand-in.
pub spec fn as_written(probe: Probe) -> Probe {
  if probe.state is :live(_) { probe } else { Probe { ..probe, state: :dead(none) } }
}

// Of the probes that may stand in, it's the nearest, and the first of equals.
pub spec fn is_stand_in(index: Int, dead: Probe, probes: [Probe], aisles: [Zone]) -> Bool {
  0 <= index < probes.size
    and may_stand_in(probes[index], dead, aisles)
    and every at, other in probes {
      if may_stand_in(other, dead, aisles) {
        squared_gap(probes[index].position, dead.position)
            < squared_gap(other.position, dead.position)
          or (squared_gap(probes[index].position, dead.position)
              == squared_gap(other.position, dead.position)
            and index <= at)
      }
    }
}

pub spec fn may_stand_in(probe: Probe, dead: Probe, aisles: [Zone]) -> Bool {
  probe.state is :live(_) and every aisle in aisles {
    if aisle.area.covers(dead.square) { aisle.area.covers(probe.square) }
  }
}

fn with_stand_in(probe: Probe, probes: [Probe], aisles: [Zone]) -> Probe {
  proved require are_separate(aisles) and can_fill_in(probes, aisles)

  claim identical(as_written(result), as_written(probe))
  claim is_filled_in(result, probes, aisles)

  if probe.is_live() { return probe }

  index =
    find_stand_in(probe, probes, aisles) else panic("the hall and each aisle have a live probe")
  stand_in = StandIn { name: probes[index].name, reading: probes[index].reading() }
  Probe { ..probe, state: :dead(stand_in) }
}

// Returns the number of the nearest live probe, or of the first of those that are equally near.
// No reading from outside an aisle may change its cells, so a probe in one looks only there.
fn find_stand_in(dead: Probe, probes: [Probe], aisles: [Zone]) -> Size? {
  proved require are_separate(aisles)

  claim if result is some(index) {
    is_stand_in(index, dead, probes, aisles)
  } else {
    every probe in probes { not may_stand_in(probe, dead, aisles) }
  }

  home = aisles.first_where(aisle => dead.is_in(aisle))
  var nearest: Size? = none, least = 0
  for index, probe in probes {
    invariant if nearest is some(best) {
      is_stand_in(best, dead, probes[..index], aisles)
        and least == squared_gap(probes[best].position, dead.position)
    } else {
      every earlier in probes[..index] { not may_stand_in(earlier, dead, aisles) }
    }

    if home is some(aisle) and not probe.is_in(aisle) { continue }

    // The distance is tested first, since that's quicker when live and dead probes are mixed.
    distance = probe.position.squared_distance_to(dead.position)
    if (nearest is none or distance < least) and probe.is_live() {
      nearest = index
      least = distance
    }
  }

  nearest
}
