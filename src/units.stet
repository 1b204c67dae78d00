// The simulation counts in whole numbers, so that whether two bikes touch has an exact answer.
// Callers see meters and meters per second.

pub type Millimeters = Int

// Tenths of a second. Signal plans are written in these, and the simulation takes one step in each.
pub type Tenths = Size

// The time that riders leave between them is measured more finely than in steps.
pub type Milliseconds = Int
pub const step_time = 100

// Millimeters in a tenth of a second, up to the 45 km/h of the fastest electric bikes.
pub type Speed = Int where 0 <= it <= 1250

pub fn to_meters(length: Millimeters) -> F64 { F64(length) / 1000.0 }

pub fn to_millimeters(meters: F64) -> Millimeters {
  (meters * 1000.0).round().to_int() else panic("coordinates have a limited range")
}

pub fn to_meters_per_second(speed: Speed) -> F64 { to_meters(speed * 10) }

pub fn to_speed(meters_per_second: F64) -> Speed { to_millimeters(meters_per_second / 10.0) }

// Returns the first of two places along a path, either of which may be missing.
pub fn nearer(a: Millimeters?, b: Millimeters?) -> Millimeters? {
  if a is some(first) and b is some(second) { min(first, second) } else { a else b }
}
