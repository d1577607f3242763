import ./angle { degree }

fn mount_at(latitude_degrees: Int) -> Mount {
  Mount(Site { latitude: latitude_degrees * degree, longitude: 0 })
}

fn star(hour_degrees: Int, dec_degrees: Int) -> Pointing {
  Pointing { hour_angle: hour_degrees * degree, declination: dec_degrees * degree }
}

fn Mount.run(edit self, ticks: Int) {
  for _ in 0..ticks { @tick() }
}

fn side_chosen(latitude_degrees: Int, wanted: Pointing) -> Side {
  var mount = mount_at(latitude_degrees)
  mount.follow(wanted, none)
  mount.run(mount.ticks_to_arrive())
  mount.side
}

test "the side is the one that tracks for longest" {
  hemisphere = each(1, -1)
  latitude = 32 * hemisphere
  expect side_chosen(latitude, star(-40, 0)) == :west
  expect side_chosen(latitude, star(40, 0)) == :east

  // A star just short of the meridian needs no flip, unless it's so high that the pier's in the
  // way.
  expect side_chosen(latitude, star(-10, -10 * hemisphere)) == :east
  expect side_chosen(latitude, star(-10, latitude)) == :west
  expect side_chosen(latitude, star(-4, latitude)) == :east
}

test "a slew ends on the star, when it was predicted to" (
  latitude: Latitude,
  first: Pointing,
  interrupted_after: u8,
  second: Pointing,
) {
  var mount = Mount(Site { latitude, longitude: 0 })
  mount.follow(first, none)
  mount.run(4 * Int(interrupted_after))
  mount.follow(second, none)

  ticks = mount.ticks_to_arrive()
  expect ticks <= 1300
  for _ in 0..ticks {
    expect not mount.is_tracking()
    mount.tick()
  }

  expect mount.is_tracking()
  expect mount.pointing().declination == second.declination
  expect mount.pointing().hour_angle == angle.signed(second.hour_angle + ticks * turn_per_tick)
}

test "the flip comes when it was predicted to, and ends on the same star" {
  // These pass overhead, far to the south, and below the pole.
  (wanted, side, degrees_to_flip) = each(
    (star(-20, 32), Side.west, 25),
    (star(-20, -20), Side.west, 35),
    (star(160, 80), Side.east, 35),
  )

  var mount = mount_at(32)
  mount.follow(wanted, none)
  ticks = degrees_to_flip * degree / turn_per_tick
  expect mount.ticks_to_flip() == ticks
  mount.run(ticks)
  expect mount.is_tracking() and mount.side == side and mount.ticks_to_flip() == 0

  mount.tick()
  expect mount.is_slewing()
  flip_ticks = mount.ticks_to_arrive()
  mount.run(flip_ticks)
  expect mount.is_tracking() and mount.side != side
  expect mount.pointing() == Pointing {
    hour_angle: angle.signed(wanted.hour_angle + (ticks + 1 + flip_ticks) * turn_per_tick),
    declination: wanted.declination,
  }
}

test "tracking stops when the star sets, and no flip is predicted after that" {
  var mount = mount_at(32)
  mount.follow(star(80, 0), 1000)
  expect mount.ticks_to_flip() is none
  mount.run(1000)
  expect mount.is_tracking() and mount.ticks_to_set() == 0

  pose = mount.pose
  mount.run(5)
  expect mount.task == :rest and mount.pose == pose
}

test "a shift can't back the tube into the keep-out zone" {
  // This star has only just come within reach of the east side.
  declination = -10 * each(1, -1)
  var mount = mount_at(-32 * declination.sign())
  mount.follow(star(-15, declination), none)
  mount.run(mount.ticks_to_arrive())
  before = copy mount
  expect not mount.shift_to(Pointing { ..star(0, declination), hour_angle: -15 * degree - 1 }, none)
  expect mount == before
  expect mount.shift_to(star(-15, declination), none)
  expect mount.is_tracking() and mount.side == :east and mount.pose.hour_axis == -105 * degree
}

test "a slew can be stopped, and the mount parked" {
  var mount = mount_at(32)
  mount.follow(star(40, 0), none)
  mount.run(100)
  mount.stop()
  mount.run(100)
  expect mount.pose == Pose { hour_axis: -30 * degree, dec_axis: 30 * degree }

  mount.park()
  mount.run(100)
  expect mount.pose == pier.parked
}
