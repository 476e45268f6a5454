// A temperature probe: where it is, and what it reads.
import half { F16 }
import ./geometry { Point }
import ./zones { Zone }

// A temperature that a half float can hold.
pub type Reading = F64 where -65_504.0 <= it <= 65_504.0

pub data Probe {
  name: Text,
  position: Point,
  // The square millimeter of open floor beside it, which decides its cell and aisle.
  square: Point,
  reading: Reading,
  stand_in: Text? = none,  // If it's dead, the name of the live probe whose reading it has.
}

pub fn Probe.is_in(self, aisle: Zone) -> Bool { aisle.area.covers(@square) }

pub fn Probe.rounded_reading(self) -> F16 {
  claim result.to_f32().is_finite()

  prove F32(@reading).abs() <= 65_504.0
  F16.from_f64(@reading)
}
