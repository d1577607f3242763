// What's claimed of commands. None of this is built, and it's written apart from the code that it
// checks.
part of observatory

spec fn Observatory.can_carry_out(self, command: Command) -> Bool {
  match command {
    :goto(star) => not @exposure.is_running()
      and @mount_jam is not :on
      and @visibility_of(star) is not :below_horizon
    :offset(offset) => @objection_to(offset) is none
    :park => not @exposure.is_running() and @mount_jam is not :on
    :open => not @is_raining
    :expose(length) => @is_ready() and @mount.can_track_for(length)
    :poll | :control | :release | :stop | :close | :abort | :rain(_) | :jam(_, _) | :unjam(_) =>
      true
  }
}

spec fn Observatory.is_ready(self) -> Bool {
  not @exposure.is_running() and @shutter.is_open() and @has_dome_caught_up()
}

spec fn Observatory.gives_cause_for(
  self,
  refusal: Refusal,
  client: ClientId,
  command: Command,
) -> Bool {
  match (command, refusal) {
    (_, :not_in_control) => not @is_controlled_by(client)
    (:control, :control_taken) => @controller is some(other) and other.client != client
    (:goto(_) | :park, :mount_jammed) => @mount_jam is :on and @is_controlled_by(client)
    (:goto(star), :below_horizon) =>
      @visibility_of(star) is :below_horizon and @mount_jam is not :on
    (:offset(offset), _) => @is_controlled_by(client) and @objection_to(offset) == refusal
    (:open, :raining) => @is_raining
    (:goto(_) | :park | :expose(_), :exposing) => @exposure is :running(_)
    (:expose(_), :not_tracking) => not @mount.is_tracking()
    (:expose(_), :shutter_not_open) => not @shutter.is_open()
    (:expose(_), :dome_jammed) => @dome_jam is :on
    (:expose(_), :dome_turning) =>
      slit_error(@mount, @dome) > 0 and @dome_jam is not :on and not @has_dome_caught_up()
    (:expose(length), :flip_needed) => @mount.ticks_to_flip() is some(left) and left < length
    (:expose(length), :star_sets) => @mount.ticks_to_set() is some(left) and left < length
    else => false
  }
}

// The first reason that the controller can't have this offset, if there is one.
spec fn Observatory.objection_to(self, offset: Offset) -> Refusal? {
  if not @mount.is_tracking() { return :not_tracking }
  star = @star_plus(offset) else return :past_pole
  visibility = @visibility_of(star)
  if visibility is :below_horizon { return :below_horizon }
  pose = @mount.pose_on(@pointing_of(star))
  if not @mount.pier.is_clear_between(@mount.pose, pose) { return :flip_needed }

  // Of a flip and a setting that would both cut the exposure short, the earlier is given.
  left = @exposure.ticks_left()
  up_for = if visibility is :sets_after(count) { min(count, left) } else { left }
  if @mount.pier.keeps_out(pose.hour_axis + up_for * sky.turn_per_tick, pose.dec_axis) {
    return :flip_needed
  }

  if up_for < left { return :star_sets }
  if @has_dome_caught_up() and @meters_beyond_top() > 0.1 { :dome_turning } else { none }
}

spec fn mount_obeyed(command: Command, was: Mount, now: Mount) -> Bool {
  match command {
    :goto(_) => now.task is :follow(_)
    :offset(_) => now.is_tracking() and now.side == was.side
    :park => now.task is :park
    :stop | :jam(:mount, none) => now.task is :rest and now.side == was.side
    else => now == was
  }
}

spec fn shutter_obeyed(command: Command, was: Shutter, now: Shutter) -> Bool {
  if command is :open { return now.closed_by is none }
  now.closed_by == (was.closed_by else reason_to_close(command))
}

spec fn camera_obeyed(command: Command, was: Exposure, now: Exposure) -> Bool {
  if command is :expose(length) { return now == :running(length) }
  if was is not :running(_) { return now == was }
  if reason_to_close(command) is some(reason) { return now == :interrupted(reason) }
  if command is :jam(:mount, none) { return now is :interrupted_by_jam }
  if command is :abort | :stop { now is :aborted } else { now == was }
}

spec fn jam_obeyed(command: Command, part: Part, was: Jam, now: Jam) -> Bool {
  match command {
    :jam(named, delay) if named == part and was is not :on => {
      if delay is some(count) { now == :waiting(count) } else { now is :on }
    }
    :unjam(named) if named == part => now is :off
    else => now == was
  }
}

spec fn reason_to_close(command: Command) -> CloseReason? {
  match command {
    :close => CloseReason.command
    :release => CloseReason.release
    :rain(true) => CloseReason.rain
    else => none
  }
}

// The coordinates that `goto` gave plus an offset, unless that's past a pole.
spec fn Observatory.star_plus(self, offset: Offset) -> Star? {
  star = try @goto_star
  declination = star.declination + offset.declination
  if declination.abs() > 90 * angle.degree { return none }
  right_ascension = (star.right_ascension + offset.right_ascension).floor_mod(360 * angle.degree)
  Star { right_ascension, declination }
}

spec fn Observatory.has_aimed_at(self, star: Star) -> Bool {
  @star() == star and match @visibility_of(star) {
    :sets_after(count) => @mount.ticks_to_set() == count
    else => @mount.ticks_to_set() is none
  }
}

spec fn Observatory.pointing_of(self, star: Star) -> Pointing {
  hour_angle = angle.signed(@sidereal_time - star.right_ascension)
  Pointing { hour_angle, declination: star.declination }
}

spec fn Observatory.visibility_of(self, star: Star) -> sky.Visibility {
  @site.visibility(@pointing_of(star))
}
