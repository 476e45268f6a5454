// A floor plan: the floor, what blocks it, its cold aisles, and the probes with their latest
// readings.
part proofs/plan

import ./geometry { Extent, Point, Rectangle, squared_gap }
import ./probe { Probe }
import ./repeats
import ./stand_ins { are_filled_in, as_written, is_stand_in, may_stand_in }
import ./zones { Zone, are_separate }

pub data Floor { width: Extent, depth: Extent, obstacles: List<Rectangle> = [] }
  where every obstacle in obstacles { obstacle.is_within(width, depth) }

pub type Plan {
  pub readonly floor: Floor,
  pub readonly racks: List<Zone>,  // The floor's obstacles that aren't just blocked areas.
  pub readonly aisles: List<Zone>,
  pub readonly probes: List<Probe>,
} where probes.size > 0 and every probe in probes { floor.has(probe.square) }
  // Each probe's square is the one that its position gives.
  claim every probe in @probes { @floor.is_square_for(probe.position, probe.square) }
  // No two probes have one name.
  claim repeats.are_distinct(@probes.map(probe => probe.name))
  // Each rack blocks the floor.
  claim every rack in @racks { @floor.obstacles.has(rack.area) }
  // No two aisles overlap or have one name, and each has a probe.
  claim are_sound_aisles(@aisles, @probes)
  // Each dead probe has the reading of the nearest live one, within its aisle if it's in one.
  claim every probe in @probes { probe.has_reading() }
  claim are_filled_in(@probes, @aisles)

pub spec fn are_sound_aisles(aisles: [Zone], probes: [Probe]) -> Bool {
  are_separate(aisles) and every aisle in aisles {
    any probe in probes { aisle.area.covers(probe.square) }
  }
}

pub fn Plan.new(
  take floor: Floor,
  take racks: List<Zone>,
  take aisles: List<Zone>,
  take probes: List<Probe>,
) -> Plan {
  proved require every probe in probes { floor.is_square_for(probe.position, probe.square) }
  proved require repeats.are_distinct(probes.map(probe => probe.name))
  proved require every rack in racks { floor.obstacles.has(rack.area) }
  proved require are_sound_aisles(aisles, probes)
  proved require are_filled_in(probes, aisles)
  claim result.floor == floor and identical(result.probes, probes)
  claim result.racks == racks and result.aisles == aisles

  Plan { floor, racks, aisles, probes }  // allow(slow-guard): it looks at each probe once in a run
}

// Returns the number of the aisle that has a square millimeter.
pub fn Plan.aisle_at(self, square: Point) -> Size? {
  claim if result is some(index) { index < @aisles.size }
  claim every index, aisle in @aisles { (result == index) == aisle.area.covers(square) }

  @aisles.find_where(aisle => aisle.area.covers(square))
}

pub fn Plan.probes_in(self, aisle: Zone) -> List<Probe> {
  // They're just the probes whose squares the aisle has.
  claim identical(result, @probes.filter(probe => aisle.area.covers(probe.square)))
  claim every probe in result {
    aisle.area.covers(probe.square) and any other in @probes { identical(probe, other) }
  }

  claim every probe in @probes {
    if aisle.area.covers(probe.square) {
      any other in result { identical(probe, other) }
    }
  }

  claim never panics

  @probes.filter(probe => probe.is_in(aisle))
}

pub fn Floor.has(self, square: Point) -> Bool { 0 <= square.x < @width and 0 <= square.y < @depth }

pub fn Floor.is_open(self, square: Point) -> Bool {
  // A square is open exactly when it's inside the walls, and no obstacle is over it.
  claim result
    == (0 <= square.x < @width and 0 <= square.y < @depth and every obstacle in @obstacles {
      square.x < obstacle.x
        or square.x - obstacle.x >= obstacle.width
        or square.y < obstacle.y
        or square.y - obstacle.y >= obstacle.depth
    })

  @has(square) and not @obstacles.any(obstacle => obstacle.covers(square))
}

// Returns the first open one of the four square millimeters that meet at a position. So a probe on
// a rack's face or on a wall belongs to the aisle, whichever way it faces.
pub fn Floor.open_square_at(self, position: Point) -> Point? {
  require position.x >= 0, position.y >= 0

  // There's no square only if none of those that meet at the position is open.
  claim if result is some(square) {
    @is_square_for(position, square)
  } else {
    every square: Point { not (has_corner_at(square, position) and @is_open(square)) }
  }

  for (back_x, back_y) in [(0, 0), (1, 0), (0, 1), (1, 1)] {
    square = Point { x: position.x - back_x, y: position.y - back_y }
    if @is_open(square) { return square }
  }

  none
}

// Of the open squares that meet at a position, it's the one with the highest y, and then x.
pub spec fn Floor.is_square_for(self, position: Point, square: Point) -> Bool {
  has_corner_at(square, position) and @is_open(square) and every other: Point {
    if has_corner_at(other, position) and @is_open(other) {
      other.y < square.y or (other.y == square.y and other.x <= square.x)
    }
  }
}

pub spec fn has_corner_at(square: Point, position: Point) -> Bool {
  square.x <= position.x <= square.x + 1 and square.y <= position.y <= square.y + 1
}
