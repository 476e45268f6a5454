// A temperature probe: where it is, and what it reads.
import half { F16 }
import ./geometry { Point }
import ./zones { Zone }

// A temperature that a half float can hold.
pub type Reading = F64 where -65_504.0 <= it <= 65_504.0

pub data Probe {
  name: Text,
  position: Point,
  // The square millimeter of open floor beside it, which decides its cell and aisle.
  square: Point,
  state: State,
}

// A dead probe's line gives no stand-in, but every dead probe in a Plan has one.
pub type State = live(Reading) | dead(StandIn?)

// The live probe whose reading a dead one takes.
pub data StandIn { name: Text, reading: Reading }

pub fn Probe.is_live(self) -> Bool { @state is :live(_) }

pub fn Probe.is_in(self, aisle: Zone) -> Bool { aisle.area.covers(@square) }

pub spec fn Probe.has_reading(self) -> Bool { @state is not :dead(none) }

// Returns its own reading, or its stand-in's if it's dead.
pub fn Probe.reading(self) -> Reading {
  proved require @has_reading()

  claim if @state is :live(own) { identical(result, own) }
  claim if @state is :dead(some(stand_in)) { identical(result, stand_in.reading) }
  claim never panics

  match @state {
    :live(own) => own
    :dead(some(stand_in)) => stand_in.reading
    :dead(none) => panic("a dead probe has a stand-in by now")
  }
}

pub fn Probe.rounded_reading(self) -> F16 {
  proved require @has_reading()

  claim result.to_f32().is_finite()

  prove F32(@reading()).abs() <= 65_504.0
  F16.from_f64(@reading())
}
