import ./pier { Pier, Pose }

fn looking_north(east_of_center: F64) -> Beam {
  Beam {
    origin: vec3(east_of_center, 0.0, 0.7),
    direction: vec3(0.0, 1.0, 0.0),
    arm: vec3(1.0, 0.0, 0.0),
  }
}

// The share of a disk of radius 1 that's beyond a chord, this far from its center.
fn segment(distance: F64) -> F64 {
  (distance.acos() - distance * (1.0 - distance * distance).sqrt()) / pi
}

test "the line of sight meets the dome to one side of the star's azimuth" {
  expect (crossing(looking_north(1.44)) - vec3(1.44, 1.92, 0.7)).length() < 1e-12
}

test "the slit's edge cuts a segment off the aperture" {
  inside_edge = F64(each(-20..=20)) / 100.0
  blocked = Dome.facing(0).blocked_share(looking_north(0.5 - inside_edge), 1.0)
  expect blocked.is_near(segment(inside_edge / 0.2), 0.005)
}

test "a shutter that's partly open cuts off two segments" {
  expect Dome.facing(0).blocked_share(looking_north(0.0), 0.2).is_near(2.0 * segment(0.5), 0.005)
}

// Turns the tube about its line of sight, which changes nothing about the light.
fn rolled(sight: Beam, degrees: Int) -> Beam {
  roll = angle.to_radians(degrees * degree)
  Beam { ..sight, arm: sight.arm * roll.cos() + sight.direction.cross(sight.arm) * roll.sin() }
}

test "the share that's blocked is as accurate with the tube turned" {
  blocked = Dome.facing(0).blocked_share(rolled(looking_north(0.0), 12), 0.075)
  expect blocked.is_near(2.0 * segment(0.1875), 0.005)
}

type Percent = Int where 0 <= it <= 100

test "the share that's blocked is right to 0.005, wherever the leaves cut the aperture" (
  off_center: Percent,
  open_by: Percent,
) {
  east = F64(off_center) / 500.0
  opening = F64(open_by) / 200.0
  east_leaf = segment(min((opening / 2.0 - east) / 0.2, 1.0))
  west_leaf = segment(min((opening / 2.0 + east) / 0.2, 1.0))
  for degrees in 0..360 by 15 {
    blocked = Dome.facing(0).blocked_share(rolled(looking_north(east), degrees), opening)

    // A poll rounds it to three places, which may add 0.0005.
    expect blocked.is_near(east_leaf + west_leaf, 0.0045)
  }
}

test "nothing gets through a closed shutter, the back of the dome or the wall" {
  sight = looking_north(0.0)
  expect Dome.facing(0).blocked_share(sight, 0.0) == 1.0
  expect Dome.facing(180 * degree).blocked_share(sight, 1.0) == 1.0
  expect Dome.facing(0).blocked_share(Beam { ..sight, direction: vec3(0.0, 0.8, -0.6) }, 1.0) == 1.0
}

test "a slit that faces the crossing blocks nothing, anywhere above the horizon" {
  latitude = each(-90, -32, 0, 32, 65) * degree
  for hour_degrees in -105..=105 by 5 {
    for dec_degrees in -180..=180 by 5 {
      pose = Pose { hour_axis: hour_degrees * degree, dec_axis: dec_degrees * degree }
      sight = beam.of_pose(Pier { latitude }, pose)
      if sight.direction.z < 0.0 { continue }
      expect Dome.facing(beam.azimuth(crossing(sight))).blocked_share(sight, 1.0) == 0.0
    }
  }
}

test "the dome takes the short way, through north" {
  var dome = Dome.facing(350 * degree)
  for _ in 0..25 { dome.turn_toward(10 * degree) }
  expect dome.azimuth == 0
  for _ in 0..25 { dome.turn_toward(10 * degree) }
  expect dome.azimuth == 10 * degree
}
