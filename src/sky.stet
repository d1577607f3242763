// How the sky turns over a site. There's no precession, nutation or refraction, so coordinates are
// those of the date.
import ./angle { Bearing, Latitude, Signed }

// Longitude is positive to the east.
pub data Site { latitude: Latitude, longitude: Signed }

// A place in the sky as a site sees it. The hour angle is positive west of the meridian.
pub data Pointing { hour_angle: Signed, declination: Latitude }

// The sky turns 15.04106864 arcseconds in a second.
pub const turn_per_tick = 1_504_106_864

const j2000: Moment = Moment.from_seconds(946_728_000)

// Returns the local mean sidereal time, which is the right ascension that's on the meridian.
pub fn Site.sidereal_time(self, at: Moment) -> Bearing {
  days = (at - j2000).float_seconds() / 86_400.0
  greenwich = (280.46061837 + 360.98564736629 * days).floor_mod(360.0)
  angle.bearing((angle.from_degrees(greenwich) else panic("it's under a turn")) + @longitude)
}

pub type Visibility = below_horizon | sets_after(ticks: Size) | never_sets

// Says whether a star is up, and for how many more whole ticks.
pub fn Site.visibility(self, star: Pointing) -> Visibility {
  latitude = angle.to_radians(@latitude)
  declination = angle.to_radians(star.declination)

  // The sine of the star's altitude is `middle + swing * cos(hour angle)`.
  middle = latitude.sin() * declination.sin()
  swing = latitude.cos() * declination.cos()
  if middle >= swing { return :never_sets }
  if middle <= -swing { return :below_horizon }

  sets_at = angle.from_radians((-middle / swing).acos())
  if star.hour_angle.abs() > sets_at { return :below_horizon }
  :sets_after((sets_at - star.hour_angle) / turn_per_tick)
}
