// Finds the live probe that stands in for a dead one.
import ./geometry { Point }
import ./plan { Probe, Reading, Zone }

// A probe that has its place on the floor, but has no reading if it's dead.
pub data PlacedProbe { name: Text, position: Point, square: Point, reading: Reading? }

pub fn PlacedProbe.is_live(self) -> Bool { @reading is not none }

pub fn PlacedProbe.is_in(self, aisle: Zone) -> Bool { aisle.area.covers(@square) }

// Gives each dead probe the reading of its stand-in.
pub fn fill_in(probes: [PlacedProbe], aisles: [Zone]) -> List<Probe> {
  probes.map(probe => with_reading(probe, probes, aisles))
}

fn with_reading(probe: PlacedProbe, probes: [PlacedProbe], aisles: [Zone]) -> Probe {
  PlacedProbe { name, position, square, .. } = probe
  if probe.reading is some(reading) { return Probe { name, position, square, reading } }

  index =
    find_stand_in(probe, probes, aisles) else panic("the hall and each aisle have a live probe")
  reading = probes[index].reading else panic("a stand-in is live")
  Probe { name, position, square, reading, stand_in: probes[index].name }
}

// Returns the number of the nearest live probe, or of the first of those that are equally near.
// No reading from outside an aisle may change its cells, so a probe in one looks only there.
fn find_stand_in(dead: PlacedProbe, probes: [PlacedProbe], aisles: [Zone]) -> Size? {
  home = aisles.first_where(aisle => dead.is_in(aisle))
  var nearest: Size? = none, least = 0
  for index, probe in probes {
    if not probe.is_live() { continue }
    if home is some(aisle) and not probe.is_in(aisle) { continue }

    distance = probe.position.squared_distance_to(dead.position)
    if nearest is none or distance < least {
      nearest = index
      least = distance
    }
  }

  nearest
}
