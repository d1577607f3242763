// What's claimed of commands. None of this is built, and it's written apart from the code that it
// checks.
part of observatory

// --- Which commands are refused, and why ---

// A watcher can make it rain, jam or free a part, and take control while it's free.
spec fn Observatory.accepts(self, client: ClientId, command: Command) -> Bool {
  if @is_controlled_by(client) { return @can_carry_out(command) }
  match command {
    :poll | :rain(_) | :jam(_, _) | :unjam(_) => true
    :control => @controller is none
    else => false
  }
}

spec fn Observatory.can_carry_out(self, command: Command) -> Bool {
  match command {
    :goto(star) => not @exposure.is_running()
      and @mount_jam is not :on
      and @visibility_of(star) is not :below_horizon
    :offset(offset) => @objection_to(offset) is none
    :park => not @exposure.is_running() and @mount_jam is not :on
    :open => not @is_raining
    :expose(length) => @is_ready() and @mount.can_track_for(length)
    :poll | :control | :release | :stop | :close | :abort | :rain(_) | :jam(_, _) | :unjam(_) =>
      true
  }
}

spec fn Observatory.is_ready(self) -> Bool {
  not @exposure.is_running() and @shutter.is_open() and @has_dome_caught_up()
}

spec fn Observatory.gives_cause_for(
  self,
  refusal: Refusal,
  client: ClientId,
  command: Command,
) -> Bool {
  if not @is_controlled_by(client) {
    return if command is :control { refusal is :control_taken } else { refusal is :not_in_control }
  }

  match (command, refusal) {
    (:goto(_) | :park, :mount_jammed) => @mount_jam is :on
    (:goto(star), :below_horizon) =>
      @visibility_of(star) is :below_horizon and @mount_jam is not :on
    (:offset(offset), _) => @objection_to(offset) == refusal
    (:open, :raining) => @is_raining
    (:goto(_) | :park | :expose(_), :exposing) => @exposure is :running(_)
    (:expose(_), :not_tracking) => not @mount.is_tracking()
    (:expose(_), :shutter_not_open) => not @shutter.is_open()
    (:expose(_), :dome_jammed) => @dome_jam is :on
    (:expose(_), :dome_turning) =>
      slit_error(@mount, @dome) > 0 and @dome_jam is not :on and not @has_dome_caught_up()
    (:expose(length), :flip_needed) => @mount.ticks_to_flip() is some(left) and left < length
    (:expose(length), :star_sets) => @mount.ticks_to_set() is some(left) and left < length
    else => false
  }
}

// The first reason that the controller can't have this offset, if there is one.
spec fn Observatory.objection_to(self, offset: Offset) -> Refusal? {
  if not @mount.is_tracking() { return :not_tracking }
  star = @star_plus(offset) else return :past_pole
  visibility = @visibility_of(star)
  if visibility is :below_horizon { return :below_horizon }
  pose = @mount.pose_on(@pointing_of(star))
  if not @mount.pier.is_clear_between(@mount.pose, pose) { return :flip_needed }

  // Of a flip and a setting that would both cut the exposure short, the earlier is given.
  left = @exposure.ticks_left()
  up_for = if visibility is :sets_after(count) { min(count, left) } else { left }
  if @mount.pier.keeps_out(pose.hour_axis + up_for * sky.turn_per_tick, pose.dec_axis) {
    return :flip_needed
  }

  if up_for < left { return :star_sets }
  if @has_dome_caught_up() and @meters_beyond_top() > 0.1 { :dome_turning } else { none }
}

// --- What a command does ---

// Every command from the controller breaks its silence, and only `release` gives up control. Nobody
// else can take control away, or break the controller's silence for it.
spec fn Observatory.controller_after(self, client: ClientId, command: Command) -> Controller? {
  heard = Controller { client, silent_ticks: 0 }
  if @is_controlled_by(client) {
    return if command is :release { none } else { heard }
  }

  if @controller is none and command is :control { heard } else { @controller }
}

// Whether this is what an accepted command makes of `was`.
spec fn Observatory.has_carried_out(self, was: Observatory, command: Command) -> Bool {
  if command is :poll | :control {
    return self == Observatory { ..was, controller: @controller }
  }

  if command is :rain(false) {
    return self == Observatory { ..was, controller: @controller, is_raining: false }
  }

  // After any `goto`, the dome has to catch up again.
  stays_caught_up = was.has_dome_caught_up() and command is not :goto(_)
  mount_obeyed(command, was.mount, @mount)
    and @has_kept_aim(was, command)
    and @dome == was.dome
    and @has_dome_caught_up() == @counts_as_caught_up(stays_caught_up)
    and shutter_obeyed(command, was.shutter, @shutter)
    and camera_obeyed(command, was.exposure, @exposure)
    and @loss == (if command is :expose(_) { Loss { ticks: 0, blocked_rays: 0 } } else { was.loss })
    and jam_obeyed(command, :dome, was.dome_jam, @dome_jam)
    and jam_obeyed(command, :mount, was.mount_jam, @mount_jam)
    and @is_raining == (was.is_raining or command is :rain(true))
}

// The mount makes for the very coordinates that `goto` gave, and is told when they'll set. An
// offset is added to those coordinates, whatever offsets came before, and the tube is there.
spec fn Observatory.has_kept_aim(self, was: Observatory, command: Command) -> Bool {
  if command is :goto(star) { return @goto_star == star and @has_aimed_at(star) }
  if @goto_star != was.goto_star { return false }
  :offset(offset) = command else return true
  @star_plus(offset) is some(star) and @has_aimed_at(star) and @position() == star
}

// Only time moves the tube, but for an offset.
spec fn mount_obeyed(command: Command, was: Mount, now: Mount) -> Bool {
  if command is not :offset(_) and now.pose != was.pose { return false }
  match command {
    :goto(_) => now.task is :follow(_)
    :offset(_) => now.is_tracking() and now.side == was.side
    :park => now.task is :park
    :stop | :jam(:mount, none) => now.task is :rest and now.side == was.side
    else => now == was
  }
}

// Only time moves the shutter, and it keeps its first reason for closing.
spec fn shutter_obeyed(command: Command, was: Shutter, now: Shutter) -> Bool {
  if now.travel != was.travel { return false }
  if command is :open { return now.closed_by is none }
  now.closed_by == (was.closed_by else reason_to_close(command))
}

spec fn camera_obeyed(command: Command, was: Exposure, now: Exposure) -> Bool {
  if command is :expose(length) { return now == :running(length) }
  if was is not :running(_) { return now == was }
  if reason_to_close(command) is some(reason) { return now == :interrupted(reason) }
  if command is :jam(:mount, none) { return now is :interrupted_by_jam }
  if command is :abort | :stop { now is :aborted } else { now == was }
}

spec fn jam_obeyed(command: Command, part: Part, was: Jam, now: Jam) -> Bool {
  match command {
    :jam(named, delay) if named == part and was is not :on => {
      if delay is some(count) { now == :waiting(count) } else { now is :on }
    }
    :unjam(named) if named == part => now is :off
    else => now == was
  }
}

spec fn reason_to_close(command: Command) -> CloseReason? {
  match command {
    :close => CloseReason.command
    :release => CloseReason.release
    :rain(true) => CloseReason.rain
    else => none
  }
}

// These are the harms that must never happen. They're stated apart from the rules above on purpose,
// so that a mistake in a rule can't excuse one. Don't change them to follow a rule.
spec fn Observatory.is_unharmed_by_command(
  self,
  was: Observatory,
  client: ClientId,
  command: Command,
) -> Bool {
  is_controller = was.is_controlled_by(client)
  has_entered_zone = not @mount.pier.is_clear_between(was.mount.pose, @mount.pose)
  has_watcher_steered =
    not is_controller and command is not :jam(:mount, none) and @mount != was.mount
  has_opened_wrongly = @shutter.is_told_to_open()
    and not was.shutter.is_told_to_open()
    and not (command is :open and is_controller and not was.is_raining)
  not (has_entered_zone or has_watcher_steered or has_opened_wrongly)
}

// --- Stars ---

// The coordinates that `goto` gave plus an offset, unless that's past a pole.
spec fn Observatory.star_plus(self, offset: Offset) -> Star? {
  star = try @goto_star
  declination = star.declination + offset.declination
  if declination.abs() > 90 * angle.degree { return none }
  right_ascension = (star.right_ascension + offset.right_ascension).floor_mod(360 * angle.degree)
  Star { right_ascension, declination }
}

spec fn Observatory.has_aimed_at(self, star: Star) -> Bool {
  @star() == star and match @visibility_of(star) {
    :sets_after(count) => @mount.ticks_to_set() == count
    else => @mount.ticks_to_set() is none
  }
}

spec fn Observatory.pointing_of(self, star: Star) -> Pointing {
  hour_angle = angle.signed(@sidereal_time - star.right_ascension)
  Pointing { hour_angle, declination: star.declination }
}

spec fn Observatory.visibility_of(self, star: Star) -> sky.Visibility {
  @site.visibility(@pointing_of(star))
}
