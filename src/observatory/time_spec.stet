// What's claimed of time. None of this is built, and it's written apart from the code that it
// checks.
part of observatory

// --- Any stretch of time ---

// Whether this is what time alone makes of `was`, however many ticks have passed.
spec fn Observatory.has_run_since(self, was: Observatory) -> Bool {
  passed = @elapsed_ticks - was.elapsed_ticks
  @is_raining == was.is_raining
    and @max_silent_ticks == was.max_silent_ticks
    and @sidereal_time == (was.sidereal_time + passed * sky.turn_per_tick).floor_mod(angle.turn)
    and has_counted_down(was.dome_jam, @dome_jam, passed)
    and has_counted_down(was.mount_jam, @mount_jam, passed)
    // The loop in `advance_to` needs this repeat.
    and (was.dome_jam is not :on or @dome == was.dome)
    and @has_driven_mount(was, passed)
    and (@star() is none or @star() == was.star())
    and @has_counted_silence(was, passed)
    and @has_moved_shutter(was, passed)
    and @has_timed_exposure(was, passed)
}

// A waiting jam begins when its time is up, and no sooner. Time neither jams nor frees otherwise.
spec fn has_counted_down(was: Jam, now: Jam, passed: Int) -> Bool {
  :waiting(delay) = was else return now == was
  if passed < delay { now is :waiting(left) and left == delay - passed } else { now is :on }
}

// The mount keeps to its task until it jams. One that was stopped or parked stays still even then.
spec fn Observatory.has_driven_mount(self, was: Observatory, passed: Int) -> Bool {
  if @mount_jam is not :on or was.mount.task is :rest {
    return @mount.has_kept_to_task(was.mount, passed)
  }

  was_parked = was.mount.task is :park and was.mount.pose == pier.parked
  @mount.task is :rest and (not was_parked or @mount.pose == pier.parked)
}

// Every tick counts toward the controller's silence, and it's dropped just when that passes the
// limit. Time gives control to nobody.
spec fn Observatory.has_counted_silence(self, was: Observatory, passed: Int) -> Bool {
  earlier = was.controller else return @controller is none
  silent_ticks = earlier.silent_ticks + passed
  if silent_ticks > was.max_silent_ticks { return @controller is none }
  @controller is some(now) and now.client == earlier.client and now.silent_ticks == silent_ticks
}

// The shutter moves a step with every tick, and turns back only when its controller is dropped.
spec fn Observatory.has_moved_shutter(self, was: Observatory, passed: Int) -> Bool {
  from = was.shutter.travel
  if was.shutter.closed_by is not none {
    return @shutter.closed_by == was.shutter.closed_by and @shutter.travel == max(from - passed, 0)
  }

  earlier = was.controller else return false
  dropped_after = was.max_silent_ticks - earlier.silent_ticks + 1
  if passed < dropped_after {
    return @shutter.closed_by is none and @shutter.travel == min(from + passed, shutter.full_travel)
  }

  widest = min(from + dropped_after, shutter.full_travel)
  @shutter.closed_by == :silence and @shutter.travel == max(widest - (passed - dropped_after), 0)
}

// No flip or slew ever disturbs an exposure, and only the controller's silence or the mount's jam
// cuts one short. One that has ended never resumes, and its loss stands.
spec fn Observatory.has_timed_exposure(self, was: Observatory, passed: Int) -> Bool {
  :running(length) = was.exposure else return @exposure == was.exposure and @loss == was.loss
  working = if was.mount_jam is :waiting(delay) { min(delay, length) } else { length }
  if passed <= working and @controller is not none and not @has_only_tracked(was, passed) {
    return false
  }

  earlier = was.controller else return false
  dropped_after = was.max_silent_ticks - earlier.silent_ticks + 1
  ends_after = min(working, dropped_after)
  if @loss.ticks != was.loss.ticks + min(passed, ends_after) { return false }
  if passed < ends_after {
    return @exposure is :running(left) and left == length - passed
  }

  if ends_after == length { return @exposure is :done }
  if ends_after == dropped_after {
    @exposure is :interrupted(:silence)
  } else {
    @exposure is :interrupted_by_jam
  }
}

spec fn Observatory.has_only_tracked(self, was: Observatory, passed: Int) -> Bool {
  @mount.pose.dec_axis == was.mount.pose.dec_axis
    and @mount.pose.hour_axis == was.mount.pose.hour_axis + passed * sky.turn_per_tick
}

proof fn runs_join(first: Observatory, second: Observatory, third: Observatory) {
  require first.elapsed_ticks <= second.elapsed_ticks, second.has_run_since(first)
  require third.elapsed_ticks == second.elapsed_ticks + 1, third.has_run_since(second)
  claim third.has_run_since(first)
}

// --- One tick ---

// The mount works to the end of the tick, even if a waiting jam begins then. A slew never stalls. A
// mount that has reached its star stays on it, until the pier or the horizon is in the way, or it
// jams.
spec fn Observatory.has_stepped_mount(self, was: Observatory) -> Bool {
  moved = ticked(was.mount)
  could_track = was.mount.is_tracking() and was.mount.can_track_for(1)
  @mount.pose == moved.pose
    and @mount.side == moved.side
    and (@mount_jam is :on or @mount == moved)
    and (not was.mount.is_slewing() or @mount.max_slew_ticks() < was.mount.max_slew_ticks())
    and (not could_track or @mount.is_tracking() or @mount_jam is :on)
}

// Unless it's jammed, the slit gets 0.4 degrees nearer to the line of sight, or reaches it. During
// a slew, that's the line that the tube is making for.
spec fn Observatory.has_turned_slit(self, was: Observatory) -> Bool {
  if was.dome_jam is :on { return true }
  moved = ticked(was.mount)
  slit_error(moved, @dome) == max(slit_error(moved, was.dome) - 4 * angle.degree / 10, 0)
}

// An exposure loses the rays that are blocked, on each tick that the slit is out of place.
spec fn Observatory.has_counted_loss(self, was: Observatory) -> Bool {
  if was.exposure is not :running(_) { return true }
  lost = @loss.blocked_rays - was.loss.blocked_rays
  if slit_error(ticked(was.mount), @dome) == 0 { return lost == 0 }
  lost == @dome.blocked_rays(sight_from(@mount, @mount.pose), @shutter.opening())
}

// These are the harms that must never happen. They're stated apart from the rules above on purpose,
// so that a mistake in a rule can't excuse one. Don't change them to follow a rule.
spec fn Observatory.is_unharmed_by_tick(self, was: Observatory) -> Bool {
  has_entered_zone = not was.mount.pier.is_clear_between(was.mount.pose, @mount.pose)
  has_disturbed_exposure = was.exposure is :running(_) and not @has_only_tracked(was, 1)
  is_falsely_done = @exposure is :done
    and was.exposure is not :done
    and (was.exposure is not :running(1) or was.mount_jam is :on)
  not (has_entered_zone or has_disturbed_exposure or is_falsely_done)
}

// What a tick makes of a mount that doesn't jam.
spec fn ticked(mount: Mount) -> Mount {
  var later = copy mount
  later.tick()
  later
}
