// What clients do to the observatory. The terms in its claims are defined in commands_spec.stet.
part of observatory

// Carries out a command. Even one that's refused shows that its client is alive, so the caller has
// to keep the change that a failure leaves.
pub fn Observatory.obey(edit self, client: ClientId, command: Command) fails Refusal {
  // A command is refused only for cause, and the reason that's given is true.
  claim succeeds == (old self).accepts(client, command)
  claim if fails refusal { (old self).gives_cause_for(refusal, client, command) }

  // One that's accepted does its job and no more. A refusal only breaks the controller's silence.
  claim if succeeds { @has_carried_out(old self, command) }
  claim if fails { self == Observatory { ..old self, controller: @controller } }
  claim @controller == (old self).controller_after(client, command)
  claim @is_unharmed_by_command(old self, client, command)

  if @is_controlled_by(client) {
    @controller = Controller { client }
  } else if command.needs_control() {
    fail Refusal.not_in_control
  }

  match command {
    :poll => {}
    :control => @take_control(client)
    :release => @lose_control(:release)
    :goto(star) => @go_to(star)
    :offset(offset) => @apply_offset(offset)
    :park => @park()
    :stop => @stop()
    :expose(length) => @expose(length)
    :abort => @abort_exposure()
    :open => @open_shutter()
    :close => @close_shutter(:command)
    :rain(is_raining) => @set_rain(is_raining)
    :jam(part, delay) => @set_jam(part, @jam_of(part).after_order(delay))
    :unjam(part) => @set_jam(part, :off)
  }
}

fn Observatory.take_control(edit self, client: ClientId) fails Refusal {
  if @controller is some(other) and other.client != client { fail Refusal.control_taken }
  @controller = Controller { client }
}

fn Observatory.go_to(edit self, star: Star) fails Refusal {
  if @slew_refusal() is some(refusal) { fail refusal }
  (pointing, ticks_to_set) = @locate(star)
  @mount.follow(pointing, ticks_to_set)
  @goto_star = star
  @forget_catch_up()
}

fn Observatory.slew_refusal(self) -> Refusal? {
  if @exposure.is_running() { return :exposing }
  if @mount_jam is :on { return :mount_jammed }
  none
}

fn Observatory.apply_offset(edit self, offset: Offset) fails Refusal {
  if not @mount.is_tracking() { fail Refusal.not_tracking }
  star = @goto_star else panic("only `goto` starts the mount tracking")
  (pointing, ticks_to_set) = @locate(star.shifted_by(offset) else fail Refusal.past_pole)
  var shifted = copy @mount
  if not shifted.shift_to(pointing, ticks_to_set) { fail Refusal.flip_needed }

  // A running exposure was promised the time that it has left.
  if @exposure is :running(left) and overrun_refusal(shifted, left) is some(refusal) {
    fail refusal
  }

  if @is_dome_held_back() { fail Refusal.dome_turning }
  @remember_catch_up()
  @mount = shifted
}

// Returns where a star is now, and how many ticks it has left if it ever sets.
fn Observatory.locate(self, star: Star) -> (Pointing, Size?) fails Refusal {
  hour_angle = angle.signed(@sidereal_time - star.right_ascension)
  pointing = Pointing { hour_angle, declination: star.declination }
  match @site.visibility(pointing) {
    :below_horizon => fail Refusal.below_horizon
    :sets_after(ticks_to_set) => (pointing, ticks_to_set)
    :never_sets => (pointing, none)
  }
}

fn Observatory.park(edit self) fails Refusal {
  if @slew_refusal() is some(refusal) { fail refusal }
  @mount.park()
}

fn Observatory.stop(edit self) {
  @abort_exposure()
  @mount.stop()
}

fn Observatory.expose(edit self, length: exposure.Length) fails Refusal {
  if @exposure_refusal(length) is some(refusal) { fail refusal }
  @exposure = :running(length)
  @loss = Loss {}
}

fn Observatory.exposure_refusal(self, length: exposure.Length) -> Refusal? {
  if @exposure.is_running() { return :exposing }
  if not @mount.is_tracking() { return :not_tracking }
  if not @shutter.is_open() { return :shutter_not_open }
  if @dome_jam is :on { return :dome_jammed }
  if not @has_dome_caught_up() { return :dome_turning }
  overrun_refusal(@mount, length)
}

// Says why the mount can't track for that long, if it can't.
fn overrun_refusal(mount: Mount, length: exposure.Length) -> Refusal? {
  if mount.ticks_to_flip() is some(available) and length > available { return :flip_needed }
  if mount.ticks_to_set() is some(available) and length > available { return :star_sets }
  none
}

fn Observatory.abort_exposure(edit self) {
  if @exposure.is_running() { @exposure = :aborted }
}

fn Observatory.open_shutter(edit self) fails Refusal {
  proved require @controller is not none

  if @is_raining { fail Refusal.raining }
  @shutter.open()
}

fn Observatory.set_rain(edit self, is_raining: Bool) {
  if is_raining { @close_shutter(:rain) }
  @is_raining = is_raining
}

fn Observatory.jam_of(self, part: Part) -> Jam {
  match part {
    :dome => @dome_jam
    :mount => @mount_jam
  }
}

pub fn Observatory.disconnect(edit self, client: ClientId) {
  // A watcher's leaving changes nothing.
  claim if not old @is_controlled_by(client) { self == old self }

  // The controller's leaving frees control, and so closes the shutter, but the mount carries on.
  claim if old @is_controlled_by(client) { @controller is none }
  claim @mount == old @mount and @dome == old @dome and @is_raining == old @is_raining
  claim @shutter.travel == old @shutter.travel
  claim @dome_jam == old @dome_jam and @mount_jam == old @mount_jam and @loss == old @loss
  claim @has_dome_caught_up() == old @has_dome_caught_up()

  // The next client learns what happened, and never takes a cut exposure for a whole one.
  claim if old @is_controlled_by(client) {
    @shutter.closed_by == (old @shutter.closed_by else CloseReason.disconnect)
      and @exposure
        == if old @exposure is :running(_) { :interrupted(:disconnect) } else { old @exposure }
  }

  if @is_controlled_by(client) { @lose_control(:disconnect) }
}
