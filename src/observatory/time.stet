// What time does to the observatory. The terms in its claims are defined in time_spec.stet.
part of observatory

// Runs the simulation until that many ticks have passed since it started.
pub fn Observatory.advance_to(edit self, elapsed_ticks: Int) {
  claim @elapsed_ticks == max(elapsed_ticks, old @elapsed_ticks)
  claim @has_run_since(old self)

  // No tick is skipped, so what `tick` claims of the dome and of slews goes for each of them.
  claim Observatory.tick.calls.size == @elapsed_ticks - old @elapsed_ticks

  while @elapsed_ticks < elapsed_ticks {
    // What holds for the ticks so far, and for the next one, holds for them together.
    invariant @has_run_since(old self)

    // The prover can do without these two steps, but only by a long search.
    spec before = self
    @tick()
    prove @has_run_since(old self) by { runs_join(old self, before, self) }
  }
}

fn Observatory.tick(edit self) {
  claim (old @mount).pier.is_clear_between(old @mount.pose, @mount.pose)
  claim @elapsed_ticks == old @elapsed_ticks + 1 and @has_run_since(old self)

  // A slew never stalls.
  claim if old @mount.is_slewing() { @mount.max_slew_ticks() < old @mount.max_slew_ticks() }

  // A mount that has reached its star stays on it, until the pier or the horizon is in the way, or
  // it jams.
  claim if old @mount.is_tracking() and old @mount.can_track_for(1) {
    @mount.is_tracking() or @mount_jam is :on
  }

  // A waiting jam lets the mount work to the end of its last tick.
  spec moved = ticked(old @mount)
  claim @mount.pose == moved.pose and @mount.side == moved.side
  claim @mount_jam is :on or @mount == moved

  // Every tick counts toward the controller's silence, and time gives control to nobody.
  claim if @controller is some(now) {
    old @controller is some(was)
      and now.client == was.client
      and now.silent_ticks == was.silent_ticks + 1
  }

  // A controller isn't dropped before its time is up.
  claim if old @controller is some(was) and was.silent_ticks < old @max_silent_ticks {
    @controller is not none
  }

  // Unless it's jammed, the slit gets 0.4 degrees nearer to the line of sight, or reaches it.
  // During a slew, that's the line that the tube is making for.
  claim if old @dome_jam is not :on {
    slit_error(moved, @dome) == max(slit_error(moved, old @dome) - 4 * angle.degree / 10, 0)
  }

  claim @has_dome_caught_up() == @counts_as_caught_up(old @has_dome_caught_up())

  // A closing shutter gets nearer to shut with every tick.
  claim if not old @shutter.is_told_to_open() { @shutter.travel == max(old @shutter.travel - 1, 0) }

  // No flip or slew ever disturbs an exposure, and only silence or a jammed mount cuts one short.
  claim if old @exposure is :running(ticks_left) {
    @mount.pose.hour_axis == old @mount.pose.hour_axis + sky.turn_per_tick
      and @mount.pose.dec_axis == old @mount.pose.dec_axis
      and (@exposure.ticks_left() == ticks_left - 1 or @controller is none or @mount_jam is :on)
  }

  // Nobody is told that an exposure is done unless it ran to its last tick, on a mount that worked.
  claim if @exposure is :done and old @exposure is not :done {
    old @exposure is :running(1) and old @mount_jam is not :on
  }

  // An exposure loses the rays that are blocked, on each tick that the slit is out of place.
  claim if old @exposure is :running(_) {
    @loss.blocked_rays - old @loss.blocked_rays
      == if slit_error(moved, @dome) == 0 {
        0
      } else {
        @dome.blocked_rays(sight_from(@mount, @mount.pose), @shutter.opening())
      }
  }

  @remember_catch_up()
  @elapsed_ticks += 1
  @sidereal_time = angle.bearing(@sidereal_time + sky.turn_per_tick)
  was_exposing = @exposure.is_running()
  @exposure = @exposure.after_tick()
  @mount.tick()
  if @dome_jam is not :on { @dome.turn_toward(slit_azimuth_for(@mount)) }
  @shutter.tick()
  if was_exposing { @count_loss() }
  @count_silence()

  // These come last, so that a part works for the whole of its time before it jams.
  @set_jam(:dome, @dome_jam.after_tick())
  @set_jam(:mount, @mount_jam.after_tick())

  prove @has_counted_silence(old self, 1)
  prove @has_moved_shutter(old self, 1)
  prove @has_timed_exposure(old self, 1)
  prove @has_driven_mount(old self, 1)
}

fn Observatory.count_loss(edit self) {
  @loss.ticks += 1

  // Tracing rays costs far more than the rest of a tick. An exposure has an open shutter and a star
  // that's up, so a slit that's in place blocks none of them.
  if @is_dome_in_place() { return }
  @loss.blocked_rays += @dome.blocked_rays(@sight(), @shutter.opening())
}

fn Observatory.count_silence(edit self) {
  controller = @controller else return
  if controller.silent_ticks == @max_silent_ticks { return @lose_control(:silence) }
  @controller = Controller { ..controller, silent_ticks: controller.silent_ticks + 1 }
}
