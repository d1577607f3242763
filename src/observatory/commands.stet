// What clients do to the observatory. The terms in its claims are defined in commands_spec.stet.
part of observatory

// Carries out a command. Even one that's refused shows that its client is alive, so the caller has
// to keep the change that a failure leaves.
pub fn Observatory.obey(edit self, client: ClientId, command: Command) fails Refusal {
  // A watcher can make it rain, jam or free a part, and take control while it's free. Nothing else
  // that it sends has any effect.
  claim if not old @is_controlled_by(client) {
    match command {
      :poll => succeeds and self == old self
      :rain(true) | :jam(_, _) | :unjam(_) => succeeds and @controller == old @controller
      :rain(false) => succeeds and self == Observatory { ..old self, is_raining: false }
      :control if old @controller is none => {
        succeeds and self == Observatory { ..old self, controller: Controller { client } }
      }
      :control => fails :control_taken and self == old self
      else => fails :not_in_control and self == old self
    }
  }

  // Only time moves the dome, and the tube too, but for an offset. Only the controller says where.
  claim @dome == old @dome
  claim @mount.pose == old @mount.pose or (succeeds and command is :offset(_))
  claim @mount.pier.is_clear_between(old @mount.pose, @mount.pose)
  claim if not old @is_controlled_by(client) and command is not :jam(:mount, none) {
    @mount == old @mount
  }

  // Nobody else can take control away, or break the controller's silence for it.
  claim if old @controller is some(was) and was.client != client { @controller == was }

  // Every command from the controller breaks its silence, and only `release` gives up control.
  claim if old @is_controlled_by(client) {
    if command is :release {
      @controller is none
    } else {
      @controller == Controller { client, silent_ticks: 0 }
    }
  }

  // The controller is refused only for cause, and a refusal changes nothing but its silence.
  claim if old @is_controlled_by(client) { succeeds == (old self).can_carry_out(command) }
  claim if fails { self == Observatory { ..old self, controller: @controller } }

  // The reason that a refusal gives is true.
  claim if fails refusal { (old self).gives_cause_for(refusal, client, command) }

  // A command that's accepted does its job, and leaves the other parts alone.
  claim if succeeds {
    mount_obeyed(command, old @mount, @mount)
      and shutter_obeyed(command, old @shutter, @shutter)
      and camera_obeyed(command, old @exposure, @exposure)
      and jam_obeyed(command, :dome, old @dome_jam, @dome_jam)
      and jam_obeyed(command, :mount, old @mount_jam, @mount_jam)
      and @loss
        == if command is :expose(_) { Loss { ticks: 0, blocked_rays: 0 } } else { old @loss }
  }

  // The mount makes for the very coordinates that `goto` gave, and is told when they'll set.
  claim if succeeds and command is :goto(star) { @has_aimed_at(star) }

  // An offset is added to those coordinates, whatever offsets came before, and the tube is there.
  claim @goto_star == if succeeds and command is :goto(star) { some(star) } else { old @goto_star }
  claim if succeeds and command is :offset(offset) {
    @star_plus(offset) is some(star) and @has_aimed_at(star) and @position() == star
  }

  // The shutter opens when the controller asks in dry weather, and at no other time.
  claim @shutter.travel == old @shutter.travel
  claim if not old @shutter.is_told_to_open() {
    @shutter.is_told_to_open()
      == (command is :open and old @is_controlled_by(client) and not old @is_raining)
  }

  // An exposure starts exactly when everything's ready, and it would end before a flip or the
  // horizon.
  claim if command is :expose(length) {
    succeeds
        == (old @is_controlled_by(client) and old @is_ready() and old @mount.can_track_for(length))
      and @exposure == if succeeds { :running(length) } else { old @exposure }
  }

  // After any accepted `goto`, the dome has to catch up again.
  spec is_sent_anew = succeeds and command is :goto(_)
  claim @has_dome_caught_up()
    == @counts_as_caught_up(old @has_dome_caught_up() and not is_sent_anew)

  // The weather is what the latest `rain` said.
  claim @is_raining == if command is :rain(is_raining) { is_raining } else { old @is_raining }

  if @is_controlled_by(client) {
    @controller = Controller { client }
  } else if command.needs_control() {
    fail Refusal.not_in_control
  }

  match command {
    :poll => {}
    :control => @take_control(client)
    :release => @lose_control(:release)
    :goto(star) => @go_to(star)
    :offset(offset) => @apply_offset(offset)
    :park => @park()
    :stop => @stop()
    :expose(length) => @expose(length)
    :abort => @abort_exposure()
    :open => @open_shutter()
    :close => @close_shutter(:command)
    :rain(is_raining) => @set_rain(is_raining)
    :jam(part, delay) => @set_jam(part, @jam_of(part).after_order(delay))
    :unjam(part) => @set_jam(part, :off)
  }
}

fn Observatory.take_control(edit self, client: ClientId) fails Refusal {
  if @controller is some(other) and other.client != client { fail Refusal.control_taken }
  @controller = Controller { client }
}

fn Observatory.go_to(edit self, star: Star) fails Refusal {
  if @slew_refusal() is some(refusal) { fail refusal }
  (pointing, ticks_to_set) = @locate(star)
  @mount.follow(pointing, ticks_to_set)
  @goto_star = star
  @forget_catch_up()
}

fn Observatory.slew_refusal(self) -> Refusal? {
  if @exposure.is_running() { return :exposing }
  if @mount_jam is :on { return :mount_jammed }
  none
}

fn Observatory.apply_offset(edit self, offset: Offset) fails Refusal {
  if not @mount.is_tracking() { fail Refusal.not_tracking }
  star = @goto_star else panic("only `goto` starts the mount tracking")
  (pointing, ticks_to_set) = @locate(star.shifted_by(offset) else fail Refusal.past_pole)
  var shifted = copy @mount
  if not shifted.shift_to(pointing, ticks_to_set) { fail Refusal.flip_needed }

  // A running exposure was promised the time that it has left.
  if @exposure is :running(left) and overrun_refusal(shifted, left) is some(refusal) {
    fail refusal
  }

  if @is_dome_held_back() { fail Refusal.dome_turning }
  @remember_catch_up()
  @mount = shifted
}

// Returns where a star is now, and how many ticks it has left if it ever sets.
fn Observatory.locate(self, star: Star) -> (Pointing, Size?) fails Refusal {
  hour_angle = angle.signed(@sidereal_time - star.right_ascension)
  pointing = Pointing { hour_angle, declination: star.declination }
  match @site.visibility(pointing) {
    :below_horizon => fail Refusal.below_horizon
    :sets_after(ticks_to_set) => (pointing, ticks_to_set)
    :never_sets => (pointing, none)
  }
}

fn Observatory.park(edit self) fails Refusal {
  if @slew_refusal() is some(refusal) { fail refusal }
  @mount.park()
}

fn Observatory.stop(edit self) {
  @abort_exposure()
  @mount.stop()
}

fn Observatory.expose(edit self, length: exposure.Length) fails Refusal {
  if @exposure_refusal(length) is some(refusal) { fail refusal }
  @exposure = :running(length)
  @loss = Loss {}
}

fn Observatory.exposure_refusal(self, length: exposure.Length) -> Refusal? {
  if @exposure.is_running() { return :exposing }
  if not @mount.is_tracking() { return :not_tracking }
  if not @shutter.is_open() { return :shutter_not_open }
  if @dome_jam is :on { return :dome_jammed }
  if not @has_dome_caught_up() { return :dome_turning }
  overrun_refusal(@mount, length)
}

// Says why the mount can't track for that long, if it can't.
fn overrun_refusal(mount: Mount, length: exposure.Length) -> Refusal? {
  if mount.ticks_to_flip() is some(available) and length > available { return :flip_needed }
  if mount.ticks_to_set() is some(available) and length > available { return :star_sets }
  none
}

fn Observatory.abort_exposure(edit self) {
  if @exposure.is_running() { @exposure = :aborted }
}

fn Observatory.open_shutter(edit self) fails Refusal {
  proved require @controller is not none

  if @is_raining { fail Refusal.raining }
  @shutter.open()
}

fn Observatory.set_rain(edit self, is_raining: Bool) {
  if is_raining { @close_shutter(:rain) }
  @is_raining = is_raining
}

fn Observatory.jam_of(self, part: Part) -> Jam {
  match part {
    :dome => @dome_jam
    :mount => @mount_jam
  }
}

pub fn Observatory.disconnect(edit self, client: ClientId) {
  // A watcher's leaving changes nothing.
  claim if not old @is_controlled_by(client) { self == old self }

  // The controller's leaving frees control, and so closes the shutter, but the mount carries on.
  claim if old @is_controlled_by(client) { @controller is none }
  claim @mount == old @mount and @dome == old @dome and @is_raining == old @is_raining
  claim @shutter.travel == old @shutter.travel
  claim @dome_jam == old @dome_jam and @mount_jam == old @mount_jam and @loss == old @loss
  claim @has_dome_caught_up() == old @has_dome_caught_up()

  // The next client learns what happened, and never takes a cut exposure for a whole one.
  claim if old @is_controlled_by(client) {
    @shutter.closed_by == (old @shutter.closed_by else CloseReason.disconnect)
      and @exposure
        == if old @exposure is :running(_) { :interrupted(:disconnect) } else { old @exposure }
  }

  if @is_controlled_by(client) { @lose_control(:disconnect) }
}
