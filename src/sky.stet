// How the sky turns over a site. There's no precession, nutation or refraction, so coordinates are
// those of the date.
import ./angle { Bearing, Latitude, Signed, quarter_turn }

// Longitude is positive to the east.
pub data Site { latitude: Latitude, longitude: Signed }

// A place in the sky as a site sees it. The hour angle is positive west of the meridian.
pub data Pointing { hour_angle: Signed, declination: Latitude }

// The sky turns 15.04106864 arcseconds in a second.
pub const turn_per_tick = 1_504_106_864

const j2000: Moment = Moment.from_seconds(946_728_000)

// Returns the local mean sidereal time, which is the right ascension that's on the meridian.
pub fn Site.sidereal_time(self, at: Moment) -> Bearing {
  days = (at - j2000).float_seconds() / 86_400.0
  greenwich = (280.46061837 + 360.98564736629 * days).floor_mod(360.0)
  angle.bearing((angle.from_degrees(greenwich) else panic("it's under a turn")) + @longitude)
}

pub type Visibility = below_horizon | sets_after(ticks: Size) | never_sets

// Says whether a star is up, and for how many more whole ticks.
pub fn Site.visibility(self, star: Pointing) -> Visibility {
  // A star circles the pole that's above the horizon. It never sets if it's no further from that
  // pole than the horizon is.
  spec from_pole = min(
    if @latitude >= 0 { quarter_turn - star.declination } else { angle.half_turn },
    if @latitude <= 0 { quarter_turn + star.declination } else { angle.half_turn },
  )
  claim (result is :never_sets) == (from_pole <= @latitude.abs())

  // These are exact, so that rounding can't decide for a star that only touches the horizon.
  if (@latitude + star.declination).abs() >= quarter_turn { return :never_sets }
  if (@latitude - star.declination).abs() >= quarter_turn { return :below_horizon }

  latitude = angle.to_radians(@latitude)
  declination = angle.to_radians(star.declination)

  // The sine of the star's altitude is `middle + swing * cos(hour angle)`.
  middle = latitude.sin() * declination.sin()
  swing = latitude.cos() * declination.cos()

  // Rounding can take the cosine past 1, for a star that barely rises or barely sets.
  sets_at = angle.from_radians((-middle / swing).clamp(-1.0, 1.0).acos())
  if star.hour_angle.abs() > sets_at { return :below_horizon }
  :sets_after((sets_at - star.hour_angle) / turn_per_tick)
}
