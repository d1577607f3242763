// Writes the lines that the server sends. Each is a word or two, and then NAME=VALUE fields.
import time
import ./angle
import ./beam
import ./command { Command }
import ./dome
import ./exposure { Exposure }
import ./jam { Jam }
import ./mount { Mount }
import ./observatory { ClientId, Observatory, Refusal }
import ./pier
import ./shutter { Shutter }
import ./ticks

// Returns the reply to a command that has just been carried out.
pub fn accepted(observatory: Observatory, client: ClientId, command: Command) -> Text {
  match command {
    :poll => poll(observatory, client)
    :goto(_) | :park => "ok {forecast(observatory.mount)}"
    :open | :close => "ok shutter_left={seconds(observatory.shutter.ticks_left())}"
    :expose(length) => "ok exposure_left={seconds(length)}"
    :control | :release | :offset(_) | :stop | :abort | :rain(_) | :jam(_, _) | :unjam(_) => "ok"
  }
}

// An exposure that's too long is told how long it could have been.
pub fn refused(observatory: Observatory, command: Command, refusal: Refusal) -> Text {
  if command is not :expose(_) { return "error {refusal.name}" }
  match refusal {
    :flip_needed => "error flip_needed flip_in={seconds(observatory.mount.ticks_to_flip())}"
    :star_sets => "error star_sets sets_in={seconds(observatory.mount.ticks_to_set())}"
    else => "error {refusal.name}"
  }
}

fn poll(observatory: Observatory, client: ClientId) -> Text {
  [
    "ok time={time.format_ms(observatory.time())}",
    "lst={hours(observatory.sidereal_time)}",
    "control={control(observatory, client)}",
    "mount={activity(observatory.mount)}",
    position(observatory),
    forecast(observatory.mount),
    building(observatory),
    "exposure={exposure_state(observatory.exposure)}",
    "exposure_left={seconds(observatory.exposure.ticks_left())}",
    "dome_jam={jam_state(observatory.dome_jam)}",
    "mount_jam={jam_state(observatory.mount_jam)}",
    "exposure_blocked={lost_share(observatory)}",
  ].join(" ")
}

fn control(observatory: Observatory, client: ClientId) -> Str {
  if observatory.controller is none { return "free" }
  if observatory.is_controlled_by(client) { "yours" } else { "taken" }
}

fn activity(mount: Mount) -> Str {
  if mount.is_slewing() { return "slewing" }
  match mount.task {
    :follow(_) => "tracking"
    :park | :rest => if mount.pose == pier.parked { "parked" } else { "stopped" }
  }
}

fn position(observatory: Observatory) -> Text {
  mount = observatory.mount
  star = observatory.position()
  direction = observatory.sight().direction
  [
    "ra={hours(star.right_ascension)}",
    "dec={degrees(star.declination)}",
    "alt={degrees(beam.altitude(direction))}",
    "az={azimuth(beam.azimuth(direction))}",
    "hour_axis={degrees(mount.pose.hour_axis)}",
    "dec_axis={degrees(mount.pose.dec_axis)}",
  ].join(" ")
}

// The side is the one that the mount is making for, so it goes with the times beside it.
fn forecast(mount: Mount) -> Text {
  side = if mount.task is :follow(target) { target.side } else { mount.side }
  [
    "side={side.name}",
    "slew_left={seconds(mount.ticks_to_arrive())}",
    "flip_in={seconds(mount.ticks_to_flip())}",
    "sets_in={seconds(mount.ticks_to_set())}",
  ].join(" ")
}

fn building(observatory: Observatory) -> Text {
  sight = observatory.sight()
  crossing = dome.crossing(sight)
  shutter = observatory.shutter
  [
    "dome_az={azimuth(observatory.dome.azimuth)}",
    "dome_left={seconds(observatory.dome_ticks_left())}",
    "crossing_az={azimuth(beam.azimuth(crossing))}",
    "crossing_alt={degrees(beam.altitude(crossing))}",
    "shutter={shutter_state(shutter)}",
    "shutter_left={seconds(shutter.ticks_left())}",
    "closed_by={shutter.closed_by?.name else "none"}",
    "rain={if observatory.is_raining { "on" } else { "off" }}",
    "blocked={observatory.dome.blocked_share(sight, shutter.opening()).to_fixed(3)}",
  ].join(" ")
}

fn shutter_state(shutter: Shutter) -> Str {
  is_moving = shutter.ticks_left() > 0
  if shutter.is_told_to_open() {
    return if is_moving { "opening" } else { "open" }
  }

  if is_moving { "closing" } else { "closed" }
}

fn exposure_state(exposure: Exposure) -> Text {
  match exposure {
    :not_started => "none"
    :running(_) => "running"
    :done => "done"
    :aborted => "aborted"
    :interrupted(reason) => "interrupted_by_{reason.name}"
    :interrupted_by_jam => "interrupted_by_jam"
  }
}

fn lost_share(observatory: Observatory) -> Text {
  if observatory.exposure is :not_started { "none" } else { observatory.loss.share().to_fixed(3) }
}

fn jam_state(jam: Jam) -> Text {
  match jam {
    :off => "off"
    :waiting(ticks_left) => seconds(ticks_left)
    :on => "on"
  }
}

// Rounds before it wraps, so that the last instant of a day is 0 and not 24.
fn hours(bearing: Int) -> Text {
  (angle.to_degrees(angle.bearing(bearing)) / 15.0).round_to(6).floor_mod(24.0).to_fixed(6)
}

fn azimuth(bearing: Int) -> Text {
  angle.to_degrees(bearing).round_to(5).floor_mod(360.0).to_fixed(5)
}

// Adding zero drops the sign of an angle that was rounded up to it.
fn degrees(value: Int) -> Text { (angle.to_degrees(value).round_to(5) + 0.0).to_fixed(5) }

fn seconds(count: Int?) -> Text {
  ticks.to_duration(count else return "none").float_seconds().to_fixed(1)
}

expect hours(angle.turn - 1) == "0.000000"
expect degrees(-1) == "0.00000"
expect seconds(13) == "1.3"
