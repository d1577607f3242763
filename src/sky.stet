// How the sky turns over a site. There's no precession, nutation or refraction, so coordinates are
// those of the date.
import ./angle { Bearing, Latitude, Signed }

// Longitude is positive to the east.
pub data Site { latitude: Latitude, longitude: Signed }

// The sky turns 15.04106864 arcseconds in a second.
pub const turn_per_tick = 1_504_106_864

const j2000: Moment = Moment.from_seconds(946_728_000)

// Returns the local mean sidereal time, which is the right ascension that's on the meridian.
pub fn Site.sidereal_time(self, at: Moment) -> Bearing {
  days = (at - j2000).float_seconds() / 86_400.0
  greenwich = (280.46061837 + 360.98564736629 * days).floor_mod(360.0)
  angle.bearing((angle.from_degrees(greenwich) else panic("it's under a turn")) + @longitude)
}
