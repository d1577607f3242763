import time
import ./ticks

const greenwich: Site = Site { latitude: 51 * angle.degree, longitude: 0 }

fn at(text: Str) -> Moment { time.parse(text) else panic("not a time") }

// These are examples 12.a and 12.b of Meeus, Astronomical Algorithms.
test "sidereal time matches the textbook" {
  midnight = greenwich.sidereal_time(at("1987-04-10T00:00:00Z"))
  evening = greenwich.sidereal_time(at("1987-04-10T19:21:00Z"))
  expect angle.to_degrees(midnight).is_near(197.693195, 0.00001)
  expect angle.to_degrees(evening).is_near(128.737873, 0.00001)
}

test "sidereal time is later to the east" {
  east = Site { ..greenwich, longitude: 30 * angle.degree }
  expect east.sidereal_time(j2000) == greenwich.sidereal_time(j2000) + 30 * angle.degree
}

test "a year of ticks keeps up with the calendar" {
  count = 365 * 864_000
  counted = greenwich.sidereal_time(j2000) + count * turn_per_tick
  error = angle.signed(counted - greenwich.sidereal_time(j2000 + ticks.to_duration(count)))
  expect error.abs() < angle.degree / 360_000
}

fn star(hour_degrees: Int, dec_degrees: Int) -> Pointing {
  Pointing { hour_angle: hour_degrees * angle.degree, declination: dec_degrees * angle.degree }
}

test "a star on the equator sets six sidereal hours after the meridian" {
  expect greenwich.visibility(star(0, 0)) == :sets_after(215_410)
  expect greenwich.visibility(star(each(-91, 91, 180), 0)) == :below_horizon
}

test "some stars never set, and some never rise" {
  expect greenwich.visibility(star(180, 40)) == :never_sets
  expect greenwich.visibility(star(180, 38)) == :below_horizon
  expect greenwich.visibility(star(0, -40)) == :below_horizon

  south_pole = Site { latitude: -90 * angle.degree, longitude: 0 }
  expect south_pole.visibility(star(180, -1)) == :never_sets
  expect south_pole.visibility(star(0, 1)) == :below_horizon
}

test "a star that only touches the horizon neither sets nor rises" {
  hemisphere = each(1, -1)
  latitude = each(1..90)
  site = Site { latitude: hemisphere * latitude * angle.degree, longitude: 0 }
  expect site.visibility(star(180, hemisphere * (90 - latitude))) == :never_sets
  expect site.visibility(star(0, hemisphere * (latitude - 90))) == :below_horizon
}

test "a star that barely crosses the horizon sets as it crosses the meridian" {
  site = Site { latitude: each(1..90) * angle.degree, longitude: 0 }
  high = Pointing { hour_angle: 0, declination: quarter_turn - site.latitude - 1 }
  low = Pointing { hour_angle: 0, declination: site.latitude - quarter_turn + 1 }
  expect site.visibility(high) == :sets_after(430_820)
  expect site.visibility(low) == :sets_after(0)
}
