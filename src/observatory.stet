// The observatory and its rules. Nothing here reads a clock, so the same ticks and commands always
// give the same night.
//
// This file has its state, and what always holds of it. The parts in observatory/ say what time
// does, what commands do and where the slit has to be. Each has a spec beside it, for its claims.
import vectors { vec3 }
import ./angle { Bearing }
import ./beam { Beam }
import ./command { Command, Offset, Star }
import ./dome { Dome }
import ./exposure { Exposure, Loss }
import ./jam { Jam, Part }
import ./mount { Mount }
import ./pier
import ./shutter { CloseReason, Shutter }
import ./sky { Pointing, Site }
import ./ticks

part observatory/time, observatory/time_spec
part observatory/commands, observatory/commands_spec
part observatory/slit, observatory/slit_spec

pub type ClientId = distinct Int

// The client that's in control, and how long it has been silent.
pub data Controller { client: ClientId, silent_ticks: Size = 0 }

pub type Refusal =
  | not_in_control
  | control_taken
  | mount_jammed
  | past_pole
  | below_horizon
  | raining
  | exposing
  | not_tracking
  | shutter_not_open
  | dome_jammed
  | dome_turning
  | flip_needed
  | star_sets

pub type Observatory {
  pub readonly site: Site,
  started: Moment,
  max_silent_ticks: Size,
  elapsed_ticks: Int = 0,
  pub readonly sidereal_time: Bearing,
  pub readonly controller: Controller? = none,
  pub readonly mount: Mount,
  goto_star: Star? = none,  // from the latest accepted `goto`, without any offset
  pub readonly dome: Dome,
  is_catch_up_remembered: Bool = false,  // Only observatory/slit.stet sets this, and it says why.
  pub readonly shutter: Shutter = Shutter(),
  pub readonly exposure: Exposure = :not_started,
  pub readonly loss: Loss = Loss {},  // of the latest exposure
  pub readonly is_raining: Bool = false,
  pub readonly dome_jam: Jam = :off,
  pub readonly mount_jam: Jam = :off,
}
  // The keep-out zone is the one for this site.
  claim @mount.pier.latitude == @site.latitude

  // Only `goto` gives the mount a star, so an offset always has one to be added to.
  claim if @mount.task is :follow(_) { @goto_star is not none }
  claim every method except [obey, go_to] { @goto_star == old @goto_star }

  // Nobody stays in control through a longer silence than is allowed.
  claim if @controller is some(controller) { controller.silent_ticks <= @max_silent_ticks }

  // The shutter is closing or closed whenever it's raining, or nobody is in control.
  claim if @is_raining or @controller is none { not @shutter.is_told_to_open() }

  // A running exposure has an open shutter, and a star that can be tracked until its end.
  claim if @exposure is :running(ticks_left) {
    @shutter.is_open() and @mount.is_tracking() and @mount.can_track_for(ticks_left)
  }

  // A jammed part never moves. The mount is left with no task, so freeing it doesn't move it
  // either.
  claim if @mount_jam is :on { @mount.task is :rest }
  claim every method {
    (old @dome_jam is not :on or @dome == old @dome)
      and (old @mount_jam is not :on or @mount == old @mount)
  }

  // A dome that's freed has to catch up again.
  claim if @dome_jam is :on { not @is_catch_up_remembered }

  // The shutter never reopens by itself. The claims on `obey` say which command opens it.
  claim every method except [obey, open_shutter] {
    if not old @shutter.is_told_to_open() {
      not @shutter.is_told_to_open() and @shutter.travel <= old @shutter.travel
    }
  }

  // Only time finishes an exposure.
  claim every method except [tick, advance_to] { @exposure is not :done or old @exposure is :done }

  // The settings never change, and no client can move the clock.
  claim every method {
    @site == old @site and @started == old @started and @max_silent_ticks == old @max_silent_ticks
  }

  claim every method except [tick, advance_to] {
    @elapsed_ticks == old @elapsed_ticks and @sidereal_time == old @sidereal_time
  }

pub fn Observatory.new(site: Site, started: Moment, max_silent_ticks: Size) -> Observatory {
  claim result.site == site and result.started == started
  claim result.max_silent_ticks == max_silent_ticks

  // It starts parked and shut, in dry weather, with nobody in control.
  claim result.mount.pose == pier.parked and result.mount.task is :rest
  claim result.shutter.travel == 0 and not result.is_raining and result.controller is none
  claim result.dome_jam is :off and result.mount_jam is :off and result.exposure is :not_started

  sidereal_time = site.sidereal_time(started)
  mount = Mount(site)
  dome = Dome.facing(slit_azimuth_for(mount))
  Observatory { site, started, max_silent_ticks, sidereal_time, mount, dome }
}

pub fn Observatory.time(self) -> Moment { @started + ticks.to_duration(@elapsed_ticks) }

pub fn Observatory.is_controlled_by(self, client: ClientId) -> Bool {
  claim result == (@controller?.client == client)

  @controller is some(controller) and controller.client == client
}

// The star that the mount is on or making for.
spec fn Observatory.star(self) -> Star? {
  aim = try @mount.aim()
  Star {
    right_ascension: (@sidereal_time - aim.hour_angle).floor_mod(angle.turn),
    declination: aim.declination,
  }
}

// Returns the coordinates that the tube points at now.
pub fn Observatory.position(self) -> Star {
  claim if @mount.is_tracking() { @star() == result }

  pointing = @mount.pointing()
  right_ascension = angle.bearing(@sidereal_time - pointing.hour_angle)
  Star { right_ascension, declination: pointing.declination }
}

// Returns the line of sight that the tube has now, even partway through a slew.
pub fn Observatory.sight(self) -> Beam { beam.of_pose(@mount.pier, @mount.pose) }

// Time and commands both make the changes below.

fn Observatory.lose_control(edit self, reason: CloseReason) {
  @close_shutter(reason)
  @controller = none
}

fn Observatory.close_shutter(edit self, reason: CloseReason) {
  if @exposure.is_running() { @exposure = :interrupted(reason) }
  @shutter.close(reason)
}

fn Observatory.set_jam(edit self, part: Part, jam: Jam) {
  match part {
    :dome => {
      if jam is :on { @forget_catch_up() }
      @dome_jam = jam
    }
    :mount => {
      if jam is :on {
        if @exposure.is_running() { @exposure = :interrupted_by_jam }
        @mount.stop()
      }

      @mount_jam = jam
    }
  }
}
