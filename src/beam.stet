// Where the tube is in the building, and which way it looks. Distances are in meters from the
// center of the dome's sphere, with x to the east, y to the north and z up.
import vectors { Vec3, vec3 }
import ./angle { Bearing }
import ./pier { Pier, Pose }

pub type Vector = Vec3<F64>

// Where the mount's two axes cross, on top of the pier.
pub const pivot: Vector = vec3(0.2, -0.3, 0.4)

// From the pivot to the middle of the tube.
pub const arm_length = 0.6

pub const aperture = 0.4

// The light that the telescope would collect. `direction` and `arm` are unit vectors, at right
// angles to each other.
pub data Beam { origin: Vector, direction: Vector, arm: Vector }

pub fn of_pose(pier: Pier, pose: Pose) -> Beam {
  // `pole` is the one above the horizon, and `meridian` is the highest point of the equator.
  latitude = angle.to_radians(pier.latitude.abs())
  poleward = if pier.latitude < 0 { -1.0 } else { 1.0 }
  pole = vec3(0.0, poleward * latitude.cos(), latitude.sin())
  meridian = vec3(0.0, -poleward * latitude.sin(), latitude.cos())
  west = vec3(-1.0, 0.0, 0.0)

  hour_axis = angle.to_radians(pose.hour_axis)
  dec_axis = angle.to_radians(pose.dec_axis)
  arm = meridian * hour_axis.cos() + west * hour_axis.sin()
  ahead = west * hour_axis.cos() - meridian * hour_axis.sin()
  direction = pole * dec_axis.cos() + ahead * dec_axis.sin()
  Beam { origin: pivot + arm * arm_length, direction, arm }
}

// Azimuth is measured from the north, toward the east.
pub fn azimuth(toward: Vector) -> Bearing {
  angle.bearing(angle.from_radians(toward.x.atan2(toward.y)))
}

pub fn altitude(toward: Vector) -> Int {
  angle.from_radians(toward.z.atan2(toward.x.hypot(toward.y)))
}
