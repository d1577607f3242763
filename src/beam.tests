import ./angle { degree }
import ./mount { Mount }
import ./sky { Pointing, Site }

test "the tube looks where the textbook says that its star is" (site: Site, star: Pointing) {
  var mount = Mount(site)
  mount.follow(star, none)
  beam = of_pose(mount.pier, mount.goal())

  latitude = angle.to_radians(site.latitude)
  hour = angle.to_radians(star.hour_angle)
  dec = angle.to_radians(star.declination)
  expected = vec3(
    -dec.cos() * hour.sin(),
    dec.sin() * latitude.cos() - dec.cos() * hour.cos() * latitude.sin(),
    dec.sin() * latitude.sin() + dec.cos() * hour.cos() * latitude.cos(),
  )
  expect (beam.direction - expected).length() < 1e-9
}

test "the tube hangs on the side that the mount names" {
  var mount = Mount(Site { latitude: each(32, -32) * degree, longitude: 0 })
  mount.follow(Pointing { hour_angle: each(-30, 30) * degree, declination: 0 }, none)
  :follow(target) = mount.task else panic("it has a target")
  expect (of_pose(mount.pier, target.pose).origin.x > pivot.x) == (target.side is :east)
}

// The zone is drawn in angles, so these tests compare it with solid parts. The tube is 1.6 m long
// and 0.44 m across, and the pier is a post 0.4 m across below the pivot.
fn gap_to_pier(pier: Pier, pose: Pose) -> F64 {
  beam = of_pose(pier, pose)
  var nearest = F64.infinity()
  for step in -16..=16 {
    point = beam.origin - pivot + beam.direction * (F64(step) * 0.05)
    nearest = min(nearest, vec3(point.x, point.y, max(point.z, 0.0)).length())
  }

  nearest - 0.22 - 0.2
}

test "outside the zone, the tube is at least 5 cm from the pier" {
  pier = Pier { latitude: each(-90, -60, -32, -10, 0, 5, 20, 32, 45, 75) * degree }
  for hour_degrees in -180..=180 by 5 {
    for dec_degrees in -180..=180 by 2 {
      pose = Pose { hour_axis: hour_degrees * degree, dec_axis: dec_degrees * degree }
      if pier.allows(pose) { expect gap_to_pier(pier, pose) > 0.05 }
    }
  }
}

test "a tube that tracked on through the zenith would hit the pier" {
  pose = Pose { hour_axis: 110 * degree, dec_axis: -58 * degree }
  expect gap_to_pier(Pier { latitude: 32 * degree }, pose) < 0.0
}

expect azimuth(vec3(-1.0, 0.0, 0.0)) == 270 * degree
expect altitude(vec3(0.0, 2.0, 2.0)) == 45 * degree
