// The dome, a hemisphere that turns to keep its slit in front of the telescope. The tube is off
// center, so the slit's azimuth can be far from the star's.
import math { pi }
import vectors { Vec2, vec2, vec3 }
import ./angle { Bearing, degree }
import ./beam { Beam, Vector }

// These are in meters. The slit runs from the top of the wall to a little past the zenith.
pub const radius = 2.5
pub const slit_width = 1.0
const slit_overrun = 0.5

// How far beyond the top, toward the slit's end, the line of sight has to be for the dome to have
// its back to it. No light is blocked there yet, and a slit that's left to turn is never more than
// a few cm behind.
const back_margin = 0.1

// The dome turns at 4 degrees a second.
const slit_turn_per_tick = 4 * degree / 10

pub type Dome { pub readonly azimuth: Bearing }

pub fn Dome.facing(azimuth: Bearing) -> Dome { Dome { azimuth } }

// Turns for one tick, the short way around.
pub fn Dome.turn_toward(edit self, wanted: Bearing) {
  claim angle.signed(wanted - @azimuth).abs()
    == max(angle.signed(wanted - old @azimuth).abs() - slit_turn_per_tick, 0)

  step = angle.signed(wanted - @azimuth).clamp(-slit_turn_per_tick, slit_turn_per_tick)
  @azimuth = angle.bearing(@azimuth + step)
}

// Returns where the line of sight meets the dome's sphere.
pub fn crossing(sight: Beam) -> Vector { exit_point(sight.origin, sight.direction) }

pub fn Dome.has_back_to(self, sight: Beam) -> Bool {
  crossing(sight).dot(@forward()) < -back_margin
}

fn Dome.forward(self) -> Vector {
  azimuth = angle.to_radians(@azimuth)
  vec3(azimuth.sin(), azimuth.cos(), 0.0)
}

// The origin is inside the sphere, so the ray leaves it exactly once.
fn exit_point(origin: Vector, direction: Vector) -> Vector {
  along = origin.dot(direction)
  distance = (along * along + radius * radius - origin.length_squared()).sqrt() - along
  origin + direction * distance
}

// Points that cover the aperture evenly, in a sunflower's spiral. It takes this many to get the
// blocked share right to 0.005 at every angle.
pub const ray_count = 5000

const ray_offsets: List<Vec2<F64>> = List.filled_by(ray_count, index => {
  from_center = beam.aperture / 2.0 * ((F64(index) + 0.5) / F64(ray_count)).sqrt()
  around = F64(index) * pi * (3.0 - F64(5).sqrt())
  vec2(around.cos(), around.sin()) * from_center
})

// Returns the share of the light that the building stops, from 0 to 1. The shutter's two leaves
// part from the slit's middle, and `opening` is the share of its width that they've uncovered.
pub fn Dome.blocked_share(self, sight: Beam, opening: F64) -> F64 {
  F64(@blocked_rays(sight, opening)) / F64(ray_count)
}

pub fn Dome.blocked_rays(self, sight: Beam, opening: F64) -> Int {
  forward = @forward()
  sideways = vec3(forward.y, -forward.x, 0.0)
  across = sight.direction.cross(sight.arm)
  passing = ray_offsets.count(offset => {
    point = exit_point(sight.origin + sight.arm * offset.x + across * offset.y, sight.direction)
    point.z > 0.0
      and point.dot(forward) > -slit_overrun
      and point.dot(sideways).abs() < opening * slit_width / 2.0
  })

  ray_count - passing
}
