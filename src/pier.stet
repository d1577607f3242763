// The keep-out zone around the pier of a German equatorial mount, and how to move without entering
// it. The tube hangs to one side of the hour axis, so once that axis has turned more than 90
// degrees, the tube is lower than the counterweight and its back end swings toward the pier.
import ./angle { Latitude, Signed, degree, half_turn, quarter_turn }

// Where the mount's two axes stand. Neither can turn past its half turn, so cables never wrap.
pub data Pose {
  hour_axis: Signed,  // This is 0 with the counterweight down, and tracking increases it.
  dec_axis: Signed,   // This is 0 with the tube toward the pole.
}

pub const parked: Pose = Pose { hour_axis: 0, dec_axis: 0 }

// Each axis slews at 3 degrees a second.
pub const slew_per_tick = 3 * degree / 10

// How far the hour axis may turn. A tube that's near the vertical lies along the pier, and has less
// room than one that slants past it.
const upright_limit = 95 * degree
const slanted_limit = 105 * degree
const upright_within = 30 * degree

pub data Pier { latitude: Latitude }

// This is the zone as README.md defines it. It's only for claims, and shares nothing with the code.
pub spec fn Pier.keeps_out(self, hour_axis: Int, dec_axis: Int) -> Bool {
  past_vertical = (if hour_axis > 0 { dec_axis } else { -dec_axis }) + 90 * degree - @latitude.abs()
  is_upright =
    past_vertical.abs() < 30 * degree or (past_vertical.abs() - 180 * degree).abs() < 30 * degree
  hour_axis.abs() > 105 * degree or (hour_axis.abs() > 95 * degree and is_upright)
}

// The two motors needn't keep in step, so this asks about the whole rectangle between the poses.
pub spec fn Pier.is_clear_between(self, from: Pose, to: Pose) -> Bool {
  every hour_axis in min(from.hour_axis, to.hour_axis)..=max(from.hour_axis, to.hour_axis) {
    every dec_axis in min(from.dec_axis, to.dec_axis)..=max(from.dec_axis, to.dec_axis) {
      not @keeps_out(hour_axis, dec_axis)
    }
  }
}

// Returns the furthest that tracking may take the hour axis, with the other axis at `dec_axis`.
pub fn Pier.tracking_limit(self, dec_axis: Signed) -> Signed {
  vertical = @latitude.abs() - quarter_turn
  off_vertical = (dec_axis - vertical).floor_mod(half_turn)
  is_upright = min(off_vertical, half_turn - off_vertical) < upright_within
  if is_upright { upright_limit } else { slanted_limit }
}

pub fn Pier.allows(self, pose: Pose) -> Bool {
  claim result == not @keeps_out(pose.hour_axis, pose.dec_axis)

  // The mount is its own mirror image, so the limit in the other direction is the mirrored one.
  -@tracking_limit(-pose.dec_axis) <= pose.hour_axis <= @tracking_limit(pose.dec_axis)
}

// Whether a short move may be made with both axes at once. No part of the zone is narrow enough to
// lie between the corners of such a move.
pub fn Pier.allows_move(self, from: Pose, to: Pose) -> Bool {
  require (to.dec_axis - from.dec_axis).abs() <= slew_per_tick
  claim result == @is_clear_between(from, to)

  @allows(from)
    and @allows(to)
    and @allows(Pose { ..from, dec_axis: to.dec_axis })
    and @allows(Pose { ..to, dec_axis: from.dec_axis })
}

// Returns the pose one tick further along the way to `goal`. A straight line could cut a corner of
// the zone, so the declination axis only turns while the hour axis is where any tilt is safe.
pub fn Pier.step_toward(self, from: Pose, goal: Pose) -> Pose {
  proved require @allows(from) and @allows(goal)
  claim @allows(result) and @is_clear_between(from, result)
  claim (result.hour_axis - from.hour_axis).abs() <= slew_per_tick
  claim (result.dec_axis - from.dec_axis).abs() <= slew_per_tick

  if from.dec_axis == goal.dec_axis {
    return Pose { ..from, hour_axis: turn_axis(from.hour_axis, goal.hour_axis) }
  }

  may_tilt = from.hour_axis.abs() <= upright_limit
  Pose {
    hour_axis: turn_axis(from.hour_axis, goal.hour_axis.clamp(-upright_limit, upright_limit)),
    dec_axis: if may_tilt { turn_axis(from.dec_axis, goal.dec_axis) } else { from.dec_axis },
  }
}

// An upper limit on the angle that `step_toward` has left to turn through. Backing off and tilting
// may each waste part of a step.
pub spec fn way_left(from: Pose, goal: Pose) -> Int {
  if from.dec_axis == goal.dec_axis { return (goal.hour_axis - from.hour_axis).abs() }

  waypoint = goal.hour_axis.clamp(-upright_limit, upright_limit)
  overhang = from.hour_axis.abs() - upright_limit
  backing_off = if overhang > 0 { overhang + slew_per_tick } else { 0 }
  tilting = (goal.dec_axis - from.dec_axis).abs()
  max((waypoint - from.hour_axis).abs(), backing_off + tilting)
    + slew_per_tick
    + (goal.hour_axis - waypoint).abs()
}

fn turn_axis(from: Signed, goal: Signed) -> Signed {
  goal.clamp(from - slew_per_tick, from + slew_per_tick)
}
