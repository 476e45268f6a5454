// Finds the live probe that stands in for a dead one.
import ./geometry { Point, squared_gap }
import ./probe { Probe, Reading }
import ./zones { Zone, are_separate }

// A probe that has its place on the floor, but has no reading if it's dead.
pub data PlacedProbe { name: Text, position: Point, square: Point, reading: Reading? }

pub fn PlacedProbe.is_live(self) -> Bool { @reading is not none }

pub fn PlacedProbe.is_in(self, aisle: Zone) -> Bool { aisle.area.covers(@square) }

// Gives each dead probe the reading of its stand-in.
pub fn fill_in(probes: [PlacedProbe], aisles: [Zone]) -> List<Probe> {
  proved require are_separate(aisles) and can_fill_in(probes, aisles)

  // Nothing that the plan says of a probe is changed, so a live one keeps its own reading.
  claim result.size == probes.size
  claim every index, probe in probes { identical(as_written(result[index]), probe) }
  claim are_filled_in(result, aisles)

  probes.map(probe => with_reading(probe, probes, aisles))
}

// The hall has a live probe, and so does each aisle.
pub spec fn can_fill_in(probes: [PlacedProbe], aisles: [Zone]) -> Bool {
  (any probe in probes { probe.reading is not none }) and every aisle in aisles {
    any probe in probes {
      probe.reading is not none and aisle.area.covers(probe.square)
    }
  }
}

// Each dead probe has the name and the reading of its stand-in.
pub spec fn are_filled_in(probes: [Probe], aisles: [Zone]) -> Bool {
  every probe in probes {
    probe.stand_in is none or any index, other in probes {
      is_stand_in(index, as_written(probe), probes.map(as_written), aisles)
        and probe.stand_in == other.name
        and identical(probe.reading, other.reading)
    }
  }
}

// It leaves out the reading that a dead probe took.
pub spec fn as_written(probe: Probe) -> PlacedProbe {
  PlacedProbe {
    name: probe.name,
    position: probe.position,
    square: probe.square,
    reading: if probe.stand_in is none { probe.reading } else { none },
  }
}

// Of the probes that may stand in, it's the nearest, and the first of equals.
pub spec fn is_stand_in(
  index: Int,
  dead: PlacedProbe,
  probes: [PlacedProbe],
  aisles: [Zone],
) -> Bool {
  0 <= index < probes.size
    and may_stand_in(probes[index], dead, aisles)
    and every at, other in probes {
      if may_stand_in(other, dead, aisles) {
        squared_gap(probes[index].position, dead.position)
            < squared_gap(other.position, dead.position)
          or (squared_gap(probes[index].position, dead.position)
              == squared_gap(other.position, dead.position)
            and index <= at)
      }
    }
}

pub spec fn may_stand_in(probe: PlacedProbe, dead: PlacedProbe, aisles: [Zone]) -> Bool {
  probe.reading is not none and every aisle in aisles {
    if aisle.area.covers(dead.square) { aisle.area.covers(probe.square) }
  }
}

fn with_reading(probe: PlacedProbe, probes: [PlacedProbe], aisles: [Zone]) -> Probe {
  proved require are_separate(aisles) and can_fill_in(probes, aisles)

  claim identical(as_written(result), probe)
  claim result.stand_in is none or any index, other in probes {
    is_stand_in(index, probe, probes, aisles)
      and result.stand_in == other.name
      and other.reading is some(reading)
      and identical(result.reading, reading)
  }

  PlacedProbe { name, position, square, .. } = probe
  if probe.reading is some(reading) { return Probe { name, position, square, reading } }

  index =
    find_stand_in(probe, probes, aisles) else panic("the hall and each aisle have a live probe")
  reading = probes[index].reading else panic("a stand-in is live")
  Probe { name, position, square, reading, stand_in: probes[index].name }
}

// Returns the number of the nearest live probe, or of the first of those that are equally near.
// No reading from outside an aisle may change its cells, so a probe in one looks only there.
fn find_stand_in(dead: PlacedProbe, probes: [PlacedProbe], aisles: [Zone]) -> Size? {
  proved require are_separate(aisles)

  claim if result is some(index) {
    is_stand_in(index, dead, probes, aisles)
  } else {
    every probe in probes { not may_stand_in(probe, dead, aisles) }
  }

  home = aisles.first_where(aisle => dead.is_in(aisle))
  var nearest: Size? = none, least = 0
  for index, probe in probes {
    invariant if nearest is some(best) {
      is_stand_in(best, dead, probes[..index], aisles)
        and least == squared_gap(probes[best].position, dead.position)
    } else {
      every earlier in probes[..index] { not may_stand_in(earlier, dead, aisles) }
    }

    if not probe.is_live() { continue }
    if home is some(aisle) and not probe.is_in(aisle) { continue }

    distance = probe.position.squared_distance_to(dead.position)
    if nearest is none or distance < least {
      nearest = index
      least = distance
    }
  }

  nearest
}
