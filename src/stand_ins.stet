// Finds the live probe that stands in for a dead one.
import ./geometry { Point }
import ./plan { Reading, Zone }

// A probe that has its place on the floor, but has no reading if it's dead.
pub data PlacedProbe { name: Text, position: Point, square: Point, reading: Reading? }

pub fn PlacedProbe.is_live(self) -> Bool { @reading is not none }

// Returns the number of the nearest live probe, or of the first of those that are equally near.
// No reading from outside an aisle may change its cells, so a probe in one looks only there.
fn find_stand_in(dead: PlacedProbe, probes: [PlacedProbe], aisles: [Zone]) -> Size? {
  home = aisles.first_where(aisle => aisle.area.covers(dead.square))
  var nearest: Size? = none, least = 0
  for index, probe in probes {
    if not probe.is_live() { continue }
    if home is some(aisle) and not aisle.area.covers(probe.square) { continue }

    distance = probe.position.squared_distance_to(dead.position)
    if nearest is none or distance < least {
      nearest = index
      least = distance
    }
  }

  nearest
}
