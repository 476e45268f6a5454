// Reads a floor plan. Each line is one of these, with lengths in meters, and # begins a comment.
//
//   floor WIDTH DEPTH               once, before the others
//   rack NAME X Y WIDTH DEPTH
//   blocked NAME X Y WIDTH DEPTH    a pillar, a cooler or anything else that isn't a rack
//   aisle NAME X Y WIDTH DEPTH      a cold aisle
//   probe NAME X Y READING          the reading is a number, or the word dead
import ./geometry { Extent, Offset, Point, Rectangle }
import ./plan { Floor, Plan }
import ./probe { Probe, Reading, State }
import ./repeats
import ./stand_ins
import ./zones { Zone, are_separate }

pub table Mistake | message: Str {
  unknown_line    | "expected floor, rack, blocked, aisle or probe"
  floor_not_first | "the plan has to begin with: floor WIDTH DEPTH"
  second_floor    | "the plan already has a floor"
  bad_obstacle    | "expected NAME X Y WIDTH DEPTH after rack or blocked"
  bad_aisle       | "expected: aisle NAME X Y WIDTH DEPTH"
  bad_probe       | "expected: probe NAME X Y READING"
  bad_length      | "a length has to be from 0 to 2147483.647 meters, with at most three decimals"
  zero_size       | "a width or a depth can't be 0"
  bad_reading     | "a reading has to be a number from -65504 to 65504, or dead in lower case"
  off_floor       | "this reaches past the edge of the floor"
  buried_probe    | "this probe is on blocked floor; put it in the aisle or on the rack's face"
}

pub data RepeatedName { name: Text, first_line: Int, second_line: Int }
pub data AisleLine { number: Int, aisle: Zone }

pub type Refused =
  | at_line(Int, Mistake)
  | repeated_name(RepeatedName)
  | repeated_aisle(first: AisleLine, second: AisleLine)
  | overlapping_aisles(first: AisleLine, second: AisleLine)
  | empty_aisle(AisleLine)
  | dead_aisle(AisleLine)
  | no_probes
  | all_dead
  | cut_short

Refused is Shown {
  fn text(self) -> Text {
    match self {
      :at_line(number, mistake) => "line {number}: {mistake.message}"
      :repeated_name(RepeatedName { name, first_line, second_line }) =>
        "line {second_line}: there's already a probe named {name}, on line {first_line}"
      :repeated_aisle(first, AisleLine { number, aisle }) =>
        "line {number}: there's already an aisle named {aisle.name}, on line {first.number}"
      :overlapping_aisles(first, AisleLine { number, aisle }) =>
        "line {number}: aisle {aisle.name} overlaps {first.aisle.name}, on line {first.number}"
      :empty_aisle(AisleLine { number, aisle }) => "line {number}: aisle {aisle.name} has no probes"
      :dead_aisle(AisleLine { number, aisle }) =>
        "line {number}: aisle {aisle.name} has only dead probes, and none outside it may stand in"
      :no_probes => "the plan has no probes"
      :all_dead => "all of the plan's probes are dead"
      :cut_short =>
        "the plan seems to be cut short; if it's whole, add a line end after its last line"
    }
  }
}

// Until all of the racks are known, the probe's square is just the one that begins at its position.
type ProbeLine { number: Int, probe: Probe }

type Draft {
  floor: Floor? = none,
  racks: List<Zone> = [],
  aisles: List<AisleLine> = [],
  probes: List<ProbeLine> = [],
}
  claim every rack in @racks { @floor is some(floor) and floor.obstacles.has(rack.area) }

pub fn parse(text: Str) -> Plan fails Refused {
  claim if succeeds { has_whole_lines(text) }

  // A plan may be read while it's being written, and half of a line can still make sense.
  if not (text.ends_with("\n") or text.ends_with("\r")) { fail :cut_short }

  var draft = Draft {}

  // `lines` doesn't split at a lone CR, so a comment would run on over the line after one.
  with_line_feeds = text.replace("\r\n", "\n").replace("\r", "\n")
  for index, line in with_line_feeds.lines() {
    words = line.cut('#').0.words().list()
    if words.is_empty() { continue }
    draft.add(index + 1, words) catch mistake { fail :at_line(index + 1, mistake) }
  }

  floor = draft.floor else fail :no_probes
  if repeats.first_repeat(draft.probes.map(line => line.probe.name)) is some((first, second)) {
    fail :repeated_name(RepeatedName {
      name: draft.probes[first].probe.name,
      first_line: draft.probes[first].number,
      second_line: draft.probes[second].number,
    })
  }

  probes = draft.probes.map(line => place(line, floor))
  check_probes_and_aisles(probes, draft.aisles)

  aisles = draft.aisles.map(line => line.aisle)
  Plan(floor, draft.racks, aisles, stand_ins.fill_in(probes, aisles))
}

// The text doesn't stop in the middle of a line.
pub spec fn has_whole_lines(text: [u8]) -> Bool { text.last() is some('\n' | '\r') }

fn Draft.add(edit self, number: Int, words: [Str]) fails Mistake {
  edit floor = @floor else {
    ["floor", width, depth] = words else fail :floor_not_first
    @floor = Floor { width: read_extent(width), depth: read_extent(depth) }
    return
  }

  match words[0] {
    "floor" => fail :second_floor
    "rack" => {
      rack = read_zone(words, floor, :bad_obstacle)
      floor.obstacles.push(rack.area)
      @racks.push(rack)
    }
    "blocked" => floor.obstacles.push(read_zone(words, floor, :bad_obstacle).area)
    "aisle" => @aisles.push(AisleLine { number, aisle: read_zone(words, floor, :bad_aisle) })
    "probe" => @probes.push(ProbeLine { number, probe: read_probe(words, floor) })
    else => fail :unknown_line
  }
}

fn read_zone(words: [Str], floor: Floor, wrong_form: Mistake) -> Zone fails Mistake {
  [_, name, x, y, width, depth] = words else fail wrong_form
  area = Rectangle {
    x: read_offset(x),
    y: read_offset(y),
    width: read_extent(width),
    depth: read_extent(depth),
  }

  if not area.is_within(floor.width, floor.depth) { fail :off_floor }
  Zone { name, area }
}

fn read_probe(words: [Str], floor: Floor) -> Probe fails Mistake {
  [_, name, x, y, degrees] = words else fail :bad_probe
  position = Point { x: read_offset(x), y: read_offset(y) }
  if position.x > floor.width or position.y > floor.depth { fail :off_floor }
  state = read_state(degrees) else fail :bad_reading
  Probe { name, position, square: position, state }
}

fn place(line: ProbeLine, floor: Floor) -> Probe fails Refused {
  // A probe keeps the name, the position and the reading that its line gives.
  claim if succeeds {
    identical(result, Probe { ..line.probe, square: result.square })
      and floor.is_square_for(line.probe.position, result.square)
  }

  square = floor.open_square_at(line.probe.position) else fail :at_line(line.number, :buried_probe)
  Probe { ..line.probe, square }
}

// A hall with no live probe has none in its aisles either, so the order here decides the message.
fn check_probes_and_aisles(probes: [Probe], aisles: [AisleLine]) fails Refused {
  // No change to the aisles would get a map from dead probes, so this comes before their faults.
  if not probes.is_empty() and not probes.any(probe => probe.is_live()) { fail :all_dead }

  // With no probes at all, an aisle's fault comes first, since its message gives a line to look at.
  check_aisles(aisles, probes)
  if probes.is_empty() { fail :no_probes }
}

fn check_aisles(lines: [AisleLine], probes: [Probe]) fails Refused {
  claim succeeds
    == (are_separate(lines.map(line => line.aisle)) and every line in lines {
      any probe in probes { probe.is_live() and line.aisle.area.covers(probe.square) }
    })

  if repeats.first_repeat(lines.map(line => line.aisle.name)) is some((first, second)) {
    fail :repeated_aisle(lines[first], lines[second])
  }

  for index, line in lines {
    if lines[..index].first_where(other => other.aisle.area.overlaps(line.aisle.area))
        is some(first) {
      fail :overlapping_aisles(first, line)
    }
  }

  for line in lines {
    if probes.any(probe => probe.is_in(line.aisle) and probe.is_live()) { continue }
    if probes.any(probe => probe.is_in(line.aisle)) { fail :dead_aisle(line) }
    fail :empty_aisle(line)
  }
}

fn read_state(word: Str) -> State? {
  if word == "dead" { return :dead(none) }
  :live(try Reading.of(try word.to_float()))
}

fn read_offset(word: Str) -> Offset fails Mistake {
  geometry.read_length(word) else fail :bad_length
}

fn read_extent(word: Str) -> Extent fails Mistake {
  Extent.of(read_offset(word)) else fail :zero_size
}
