// Angles are whole nanoarcseconds. That makes the mount's rules exact, so they can be proved, and
// it's fine enough that rounding the sky's rate costs under 0.01 arcseconds a year.

pub const arcsecond = 1_000_000_000
pub const degree = 3600 * arcsecond
pub const quarter_turn = 90 * degree
pub const half_turn = 180 * degree
pub const turn = 360 * degree

// A direction around a circle, such as an azimuth or a right ascension.
pub type Bearing = Int where 0 <= it < turn

// An angle from an equator, such as a latitude or a declination. North is positive.
pub type Latitude = Int where -quarter_turn <= it <= quarter_turn

// An angle that's measured either way from zero, such as a longitude or an hour angle.
pub type Signed = Int where -half_turn <= it <= half_turn

pub fn bearing(angle: Int) -> Bearing { angle.floor_mod(turn) }

// Returns the same direction, measured the short way around.
pub fn signed(angle: Int) -> Signed {
  claim (result - angle).floor_mod(turn) == 0

  around = bearing(angle)
  if around < half_turn { around } else { around - turn }
}

// Returns none if the number isn't finite, or is too large to be an angle.
pub fn from_degrees(degrees: F64) -> Int? { (degrees * F64(degree)).round().to_int() }

pub fn to_degrees(angle: Int) -> F64 { F64(angle) / F64(degree) }

pub fn to_radians(angle: Int) -> F64 { to_degrees(angle).to_radians() }

// This is for what an inverse trigonometric function returns.
pub fn from_radians(radians: F64) -> Int {
  from_degrees(radians.to_degrees()) else panic("it's finite, and under a turn")
}

expect bearing(-degree) == 359 * degree
expect signed(181 * degree) == -179 * degree
expect from_degrees(-0.5) == -degree / 2
expect from_degrees(F64.nan()) is none
