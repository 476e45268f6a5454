// The named parts of a floor, which are its racks and its aisles.
import ./geometry { Rectangle }

pub data Zone { name: Text, area: Rectangle }

// No two of them overlap or have one name.
pub spec fn are_separate(aisles: [Zone]) -> Bool {
  every second in 0..aisles.size {
    every first in 0..second {
      aisles[first].name != aisles[second].name
        and not aisles[first].area.overlaps(aisles[second].area)
    }
  }
}
