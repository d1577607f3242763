import time
import ./ticks

const greenwich: Site = Site { latitude: 51 * angle.degree, longitude: 0 }

fn at(text: Str) -> Moment { time.parse(text) else panic("not a time") }

// These are examples 12.a and 12.b of Meeus, Astronomical Algorithms.
test "sidereal time matches the textbook" {
  midnight = greenwich.sidereal_time(at("1987-04-10T00:00:00Z"))
  evening = greenwich.sidereal_time(at("1987-04-10T19:21:00Z"))
  expect angle.to_degrees(midnight).is_near(197.693195, 0.00001)
  expect angle.to_degrees(evening).is_near(128.737873, 0.00001)
}

test "sidereal time is later to the east" {
  east = Site { ..greenwich, longitude: 30 * angle.degree }
  expect east.sidereal_time(j2000) == greenwich.sidereal_time(j2000) + 30 * angle.degree
}

test "a year of ticks keeps up with the calendar" {
  count = 365 * 864_000
  counted = greenwich.sidereal_time(j2000) + count * turn_per_tick
  error = angle.signed(counted - greenwich.sidereal_time(j2000 + ticks.to_duration(count)))
  expect error.abs() < angle.degree / 360_000
}
