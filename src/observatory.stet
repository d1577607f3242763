// The observatory and its rules. Nothing here reads a clock, so the same ticks and commands always
// give the same night.
import ./angle { Bearing }
import ./beam
import ./command { Command, Offset, Star }
import ./dome { Dome }
import ./exposure { Exposure, Loss }
import ./jam { Jam, Part }
import ./mount { Mount }
import ./pier
import ./shutter { CloseReason, Shutter }
import ./sky { Pointing, Site }
import ./ticks

pub type ClientId = distinct Int

// The client that's in control, and how long it has been silent.
pub data Controller { client: ClientId, silent_ticks: Size = 0 }

pub type Refusal =
  | not_in_control
  | control_taken
  | mount_jammed
  | past_pole
  | below_horizon
  | raining
  | exposing
  | not_tracking
  | shutter_not_open
  | dome_jammed
  | dome_turning
  | flip_needed
  | star_sets

pub type Observatory {
  pub readonly site: Site,
  started: Moment,
  max_silent_ticks: Size,
  elapsed_ticks: Int = 0,
  pub readonly sidereal_time: Bearing,
  pub readonly controller: Controller? = none,
  pub readonly mount: Mount,
  goto_star: Star? = none,  // from the latest accepted `goto`, without any offset
  pub readonly dome: Dome,
  had_dome_caught_up: Bool = false,  // before the latest tick or offset, with no goto or jam since
  pub readonly shutter: Shutter = Shutter(),
  pub readonly exposure: Exposure = :not_started,
  pub readonly loss: Loss = Loss {},  // of the latest exposure
  pub readonly is_raining: Bool = false,
  pub readonly dome_jam: Jam = :off,
  pub readonly mount_jam: Jam = :off,
}
  // The keep-out zone is the one for this site.
  claim @mount.pier.latitude == @site.latitude

  // Only `goto` gives the mount a star, so an offset always has one to be added to.
  claim if @mount.task is :follow(_) { @goto_star is not none }
  claim every method except [obey, go_to] { @goto_star == old @goto_star }

  // Nobody stays in control through a longer silence than is allowed.
  claim if @controller is some(controller) { controller.silent_ticks <= @max_silent_ticks }

  // The shutter is closing or closed whenever it's raining, or nobody is in control.
  claim if @is_raining or @controller is none { not @shutter.is_told_to_open() }

  // A running exposure has an open shutter, and a star that can be tracked until its end.
  claim if @exposure is :running(ticks_left) {
    @shutter.is_open() and @mount.is_tracking() and @mount.can_track_for(ticks_left)
  }

  // A jammed part never moves. The mount is left with no task, so freeing it doesn't move it
  // either.
  claim if @mount_jam is :on { @mount.task is :rest }
  claim every method {
    (old @dome_jam is not :on or @dome == old @dome)
      and (old @mount_jam is not :on or @mount == old @mount)
  }

  // A dome that's freed has to catch up again.
  claim if @dome_jam is :on { not @had_dome_caught_up }

  // The shutter never reopens by itself. `obey` says which command opens it.
  claim every method except [obey] {
    if not old @shutter.is_told_to_open() {
      not @shutter.is_told_to_open() and @shutter.travel <= old @shutter.travel
    }
  }

  // Only time finishes an exposure.
  claim every method except [tick, advance_to] { @exposure is not :done or old @exposure is :done }

  // The settings never change, and no client can move the clock.
  claim every method {
    @site == old @site and @started == old @started and @max_silent_ticks == old @max_silent_ticks
  }

  claim every method except [tick, advance_to] {
    @elapsed_ticks == old @elapsed_ticks and @sidereal_time == old @sidereal_time
  }

pub fn Observatory.new(site: Site, started: Moment, max_silent_ticks: Size) -> Observatory {
  claim result.site == site and result.started == started
  claim result.max_silent_ticks == max_silent_ticks

  // It starts parked and shut, in dry weather, with nobody in control.
  claim result.mount.pose == pier.parked and result.mount.task is :rest
  claim result.shutter.travel == 0 and not result.is_raining and result.controller is none
  claim result.dome_jam is :off and result.mount_jam is :off and result.exposure is :not_started

  sidereal_time = site.sidereal_time(started)
  mount = Mount(site)
  dome = Dome.facing(slit_azimuth_for(mount))
  Observatory { site, started, max_silent_ticks, sidereal_time, mount, dome }
}

// The dome makes for where the slew will end, and doesn't chase the tube on its way there.
fn slit_azimuth_for(mount: Mount) -> Bearing {
  beam.azimuth(dome.crossing(beam.of_pose(mount.pier, mount.goal())))
}

// How far a dome's slit is from where this mount needs it.
spec fn slit_error(mount: Mount, of: Dome) -> Int {
  sight = beam.of_pose(mount.pier, if mount.is_slewing() { mount.goal() } else { mount.pose })
  angle.signed(beam.azimuth(dome.crossing(sight)) - of.azimuth).abs()
}

fn Observatory.is_dome_in_place(self) -> Bool {
  claim result == (slit_error(@mount, @dome) == 0)

  @dome.azimuth == slit_azimuth_for(@mount)
}

// Whether the dome is ready for an exposure. Offsets and tracking can leave the slit behind, but
// never far enough to block any light, so they don't undo this.
fn Observatory.has_dome_caught_up(self) -> Bool {
  @mount.is_tracking() and @dome_jam is not :on and (@had_dome_caught_up or @is_dome_in_place())
}

// With the slit facing away, an offset can change which way round is shorter. One on every tick
// could keep the dome rocking there, until tracking took the tube behind the slit's end.
fn Observatory.is_dome_held_back(self) -> Bool {
  @has_dome_caught_up() and @dome.has_back_to(beam.of_pose(@mount.pier, @mount.pose))
}

// Half a turn of the dome takes 45 seconds, so this leaves room for its goal to jump many times.
const max_dome_ticks = 6000

// Predicts how long the dome has left, by running it on a copy. Its goal moves with the sky, and
// jumps if the mount flips or the star sets. A jammed dome has no prediction.
pub fn Observatory.dome_ticks_left(self) -> Int? {
  claim (result is none) == (@dome_jam is :on)
  claim if result is some(count) { (count == 0) == (slit_error(@mount, @dome) == 0) }

  if @dome_jam is :on { return none }

  // Only these two are copied, so that a waiting jam gives no warning.
  var mount = copy @mount, slit = copy @dome, count = 0
  while slit.azimuth != slit_azimuth_for(mount) {
    invariant if count == 0 {
      mount == @mount and slit == @dome
    } else {
      count > 0 and not @is_dome_in_place()
    }

    // Every poll runs this while the other clients wait, so it mustn't go on forever.
    if count >= max_dome_ticks { panic("the dome catches up within ten minutes") }
    mount.tick()
    slit.turn_toward(slit_azimuth_for(mount))
    count += 1
  }

  count
}

pub fn Observatory.time(self) -> Moment { @started + ticks.to_duration(@elapsed_ticks) }

pub fn Observatory.is_controlled_by(self, client: ClientId) -> Bool {
  claim result == (@controller?.client == client)

  @controller is some(controller) and controller.client == client
}

// The star that the mount is on or making for.
spec fn Observatory.star(self) -> Star? {
  aim = try @mount.aim()
  Star {
    right_ascension: (@sidereal_time - aim.hour_angle).floor_mod(angle.turn),
    declination: aim.declination,
  }
}

// Returns the coordinates that the tube points at now.
pub fn Observatory.position(self) -> Star {
  claim if @mount.is_tracking() { @star() == result }

  pointing = @mount.pointing()
  right_ascension = angle.bearing(@sidereal_time - pointing.hour_angle)
  Star { right_ascension, declination: pointing.declination }
}

// Runs the simulation until that many ticks have passed since it started.
pub fn Observatory.advance_to(edit self, elapsed_ticks: Int) {
  claim @elapsed_ticks == max(elapsed_ticks, old @elapsed_ticks)
  claim @has_run_since(old self)

  // No tick is skipped, so what `tick` claims of the dome and of slews goes for each of them.
  claim Observatory.tick.calls.size == @elapsed_ticks - old @elapsed_ticks

  while @elapsed_ticks < elapsed_ticks {
    // What holds for the ticks so far, and for the next one, holds for them together.
    invariant @has_run_since(old self)

    // The prover can do without these two steps, but only by a long search.
    spec before = self
    @tick()
    prove @has_run_since(old self) by { runs_join(old self, before, self) }
  }
}

proof fn runs_join(first: Observatory, second: Observatory, third: Observatory) {
  require first.elapsed_ticks <= second.elapsed_ticks, second.has_run_since(first)
  require third.elapsed_ticks == second.elapsed_ticks + 1, third.has_run_since(second)
  claim third.has_run_since(first)
}

// Whether this is what time alone makes of `was`, however many ticks have passed.
spec fn Observatory.has_run_since(self, was: Observatory) -> Bool {
  passed = @elapsed_ticks - was.elapsed_ticks
  @is_raining == was.is_raining
    and @max_silent_ticks == was.max_silent_ticks
    and @sidereal_time == (was.sidereal_time + passed * sky.turn_per_tick).floor_mod(angle.turn)
    and has_counted_down(was.dome_jam, @dome_jam, passed)
    and has_counted_down(was.mount_jam, @mount_jam, passed)
    and (was.dome_jam is not :on or @dome == was.dome)
    and @has_driven_mount(was, passed)
    and (@star() is none or @star() == was.star())
    and @has_counted_silence(was, passed)
    and @has_moved_shutter(was, passed)
    and @has_timed_exposure(was, passed)
}

// A waiting jam begins when its time is up, and no sooner. Time neither jams nor frees otherwise.
spec fn has_counted_down(was: Jam, now: Jam, passed: Int) -> Bool {
  :waiting(delay) = was else return now == was
  if passed < delay { now is :waiting(left) and left == delay - passed } else { now is :on }
}

// The mount keeps to its task until it jams. One that was stopped or parked stays still even then.
spec fn Observatory.has_driven_mount(self, was: Observatory, passed: Int) -> Bool {
  if @mount_jam is not :on or was.mount.task is :rest {
    return @mount.has_kept_to_task(was.mount, passed)
  }

  was_parked = was.mount.task is :park and was.mount.pose == pier.parked
  @mount.task is :rest and (not was_parked or @mount.pose == pier.parked)
}

// Every tick counts toward the controller's silence, and it's dropped just when that passes the
// limit. Time gives control to nobody.
spec fn Observatory.has_counted_silence(self, was: Observatory, passed: Int) -> Bool {
  earlier = was.controller else return @controller is none
  silent_ticks = earlier.silent_ticks + passed
  if silent_ticks > was.max_silent_ticks { return @controller is none }
  @controller is some(now) and now.client == earlier.client and now.silent_ticks == silent_ticks
}

// The shutter moves a step with every tick, and turns back only when its controller is dropped.
spec fn Observatory.has_moved_shutter(self, was: Observatory, passed: Int) -> Bool {
  from = was.shutter.travel
  if was.shutter.closed_by is not none {
    return @shutter.closed_by == was.shutter.closed_by and @shutter.travel == max(from - passed, 0)
  }

  earlier = was.controller else return false
  dropped_after = was.max_silent_ticks - earlier.silent_ticks + 1
  if passed < dropped_after {
    return @shutter.closed_by is none and @shutter.travel == min(from + passed, shutter.full_travel)
  }

  widest = min(from + dropped_after, shutter.full_travel)
  @shutter.closed_by == :silence and @shutter.travel == max(widest - (passed - dropped_after), 0)
}

// No flip or slew ever disturbs an exposure, and only the controller's silence or the mount's jam
// cuts one short. One that has ended never resumes, and its loss stands.
spec fn Observatory.has_timed_exposure(self, was: Observatory, passed: Int) -> Bool {
  :running(length) = was.exposure else return @exposure == was.exposure and @loss == was.loss
  working = if was.mount_jam is :waiting(delay) { min(delay, length) } else { length }
  has_only_tracked = @mount.pose.dec_axis == was.mount.pose.dec_axis
    and @mount.pose.hour_axis == was.mount.pose.hour_axis + passed * sky.turn_per_tick
  if passed <= working and @controller is not none and not has_only_tracked { return false }

  earlier = was.controller else return false
  dropped_after = was.max_silent_ticks - earlier.silent_ticks + 1
  ends_after = min(working, dropped_after)
  if @loss.ticks != was.loss.ticks + min(passed, ends_after) { return false }
  if passed < ends_after {
    return @exposure is :running(left) and left == length - passed
  }

  if ends_after == length { return @exposure is :done }
  if ends_after == dropped_after {
    @exposure is :interrupted(:silence)
  } else {
    @exposure is :interrupted_by_jam
  }
}

// What a tick makes of a mount that doesn't jam.
spec fn ticked(mount: Mount) -> Mount {
  var later = copy mount
  later.tick()
  later
}

fn Observatory.tick(edit self) {
  claim (old @mount).pier.is_clear_between(old @mount.pose, @mount.pose)
  claim @elapsed_ticks == old @elapsed_ticks + 1 and @has_run_since(old self)

  // A slew never stalls.
  claim if old @mount.is_slewing() { @mount.max_slew_ticks() < old @mount.max_slew_ticks() }

  // A mount that has reached its star stays on it, until the pier or the horizon is in the way, or
  // it jams.
  claim if old @mount.is_tracking() and old @mount.can_track_for(1) {
    @mount.is_tracking() or @mount_jam is :on
  }

  // A waiting jam lets the mount work to the end of its last tick.
  spec moved = ticked(old @mount)
  claim @mount.pose == moved.pose and @mount.side == moved.side
  claim @mount_jam is :on or @mount == moved

  // Every tick counts toward the controller's silence, and time gives control to nobody.
  claim if @controller is some(now) {
    old @controller is some(was)
      and now.client == was.client
      and now.silent_ticks == was.silent_ticks + 1
  }

  // A controller isn't dropped before its time is up.
  claim if old @controller is some(was) and was.silent_ticks < old @max_silent_ticks {
    @controller is not none
  }

  // Unless it's jammed, the slit gets 0.4 degrees nearer to the line of sight, or reaches it.
  // During a slew, that's the line that the tube is making for.
  claim if old @dome_jam is not :on {
    slit_error(moved, @dome) == max(slit_error(moved, old @dome) - 4 * angle.degree / 10, 0)
  }

  // A working dome has caught up once its slit is in place for a tracking mount. However far it
  // then falls behind, that lasts until the mount stops tracking, as in a flip, or the dome jams.
  claim @has_dome_caught_up()
    == (@mount.is_tracking()
      and @dome_jam is not :on
      and (slit_error(@mount, @dome) == 0 or old @has_dome_caught_up()))

  // A closing shutter gets nearer to shut with every tick.
  claim if not old @shutter.is_told_to_open() { @shutter.travel == max(old @shutter.travel - 1, 0) }

  // No flip or slew ever disturbs an exposure, and only silence or a jammed mount cuts one short.
  claim if old @exposure is :running(ticks_left) {
    @mount.pose.hour_axis == old @mount.pose.hour_axis + sky.turn_per_tick
      and @mount.pose.dec_axis == old @mount.pose.dec_axis
      and (@exposure.ticks_left() == ticks_left - 1 or @controller is none or @mount_jam is :on)
  }

  // Nobody is told that an exposure is done unless it ran to its last tick, on a mount that worked.
  claim if @exposure is :done and old @exposure is not :done {
    old @exposure is :running(1) and old @mount_jam is not :on
  }

  // An exposure loses the rays that are blocked, on each tick that the slit is out of place.
  claim if old @exposure is :running(_) {
    @loss.blocked_rays - old @loss.blocked_rays
      == if slit_error(moved, @dome) == 0 {
        0
      } else {
        @dome.blocked_rays(beam.of_pose(@mount.pier, @mount.pose), @shutter.opening())
      }
  }

  @had_dome_caught_up = @has_dome_caught_up()
  @elapsed_ticks += 1
  @sidereal_time = angle.bearing(@sidereal_time + sky.turn_per_tick)
  was_exposing = @exposure.is_running()
  @exposure = @exposure.after_tick()
  @mount.tick()
  if @dome_jam is not :on { @dome.turn_toward(slit_azimuth_for(@mount)) }
  @shutter.tick()
  if was_exposing { @count_loss() }
  @count_silence()

  // These come last, so that a part works for the whole of its time before it jams.
  @set_jam(:dome, @dome_jam.after_tick())
  @set_jam(:mount, @mount_jam.after_tick())
}

fn Observatory.count_loss(edit self) {
  @loss.ticks += 1

  // Tracing rays costs far more than the rest of a tick. An exposure has an open shutter and a star
  // that's up, so a slit that's in place blocks none of them.
  if @is_dome_in_place() { return }
  @loss.blocked_rays += @dome.blocked_rays(
    beam.of_pose(@mount.pier, @mount.pose),
    @shutter.opening(),
  )
}

fn Observatory.count_silence(edit self) {
  controller = @controller else return
  if controller.silent_ticks == @max_silent_ticks { return @lose_control(:silence) }
  @controller = Controller { ..controller, silent_ticks: controller.silent_ticks + 1 }
}

fn Observatory.lose_control(edit self, reason: CloseReason) {
  @close_shutter(reason)
  @controller = none
}

fn Observatory.close_shutter(edit self, reason: CloseReason) {
  if @exposure.is_running() { @exposure = :interrupted(reason) }
  @shutter.close(reason)
}

pub fn Observatory.disconnect(edit self, client: ClientId) {
  // A watcher's leaving changes nothing.
  claim if not old @is_controlled_by(client) { self == old self }

  // The controller's leaving frees control, and so closes the shutter, but the mount carries on.
  claim if old @is_controlled_by(client) { @controller is none }
  claim @mount == old @mount and @dome == old @dome and @is_raining == old @is_raining
  claim @shutter.travel == old @shutter.travel
  claim @dome_jam == old @dome_jam and @mount_jam == old @mount_jam and @loss == old @loss
  claim @has_dome_caught_up() == old @has_dome_caught_up()

  // The next client learns what happened, and never takes a cut exposure for a whole one.
  claim if old @is_controlled_by(client) {
    @shutter.closed_by == (old @shutter.closed_by else CloseReason.disconnect)
      and @exposure
        == if old @exposure is :running(_) { :interrupted(:disconnect) } else { old @exposure }
  }

  if @is_controlled_by(client) { @lose_control(:disconnect) }
}

// Carries out a command. Even one that's refused shows that its client is alive, so the caller has
// to keep the change that a failure leaves.
pub fn Observatory.obey(edit self, client: ClientId, command: Command) fails Refusal {
  // A watcher can make it rain, jam or free a part, and take control while it's free. Nothing else
  // that it sends has any effect.
  claim if not old @is_controlled_by(client) {
    match command {
      :poll => succeeds and self == old self
      :rain(true) | :jam(_, _) | :unjam(_) => succeeds and @controller == old @controller
      :rain(false) => succeeds and self == Observatory { ..old self, is_raining: false }
      :control if old @controller is none => {
        succeeds and self == Observatory { ..old self, controller: Controller { client } }
      }
      :control => fails :control_taken and self == old self
      else => fails :not_in_control and self == old self
    }
  }

  // Only time moves the dome, and the tube too, but for an offset. Only the controller says where.
  claim @dome == old @dome
  claim @mount.pose == old @mount.pose or (succeeds and command is :offset(_))
  claim @mount.pier.is_clear_between(old @mount.pose, @mount.pose)
  claim if not old @is_controlled_by(client) and command is not :jam(:mount, none) {
    @mount == old @mount
  }

  // Nobody else can take control away, or break the controller's silence for it.
  claim if old @controller is some(was) and was.client != client { @controller == was }

  // Every command from the controller breaks its silence, and only `release` gives up control.
  claim if old @is_controlled_by(client) {
    if command is :release {
      @controller is none
    } else {
      @controller == Controller { client, silent_ticks: 0 }
    }
  }

  // The controller is refused only for cause, and a refusal changes nothing but its silence.
  claim if old @is_controlled_by(client) { succeeds == (old self).can_carry_out(command) }
  claim if fails { self == Observatory { ..old self, controller: @controller } }

  // The reason that a refusal gives is true.
  claim if fails refusal { (old self).gives_cause_for(refusal, client, command) }

  // A command that's accepted does its job, and leaves the other parts alone.
  claim if succeeds {
    mount_obeyed(command, old @mount, @mount)
      and shutter_obeyed(command, old @shutter, @shutter)
      and camera_obeyed(command, old @exposure, @exposure)
      and jam_obeyed(command, :dome, old @dome_jam, @dome_jam)
      and jam_obeyed(command, :mount, old @mount_jam, @mount_jam)
      and @loss
        == if command is :expose(_) { Loss { ticks: 0, blocked_rays: 0 } } else { old @loss }
  }

  // The mount makes for the very coordinates that `goto` gave, and is told when they'll set.
  claim if succeeds and command is :goto(star) { @has_aimed_at(star) }

  // An offset is added to those coordinates, whatever offsets came before, and the tube is there.
  claim @goto_star == if succeeds and command is :goto(star) { some(star) } else { old @goto_star }
  claim if succeeds and command is :offset(offset) {
    @star_plus(offset) is some(star) and @has_aimed_at(star) and @position() == star
  }

  // The shutter opens when the controller asks in dry weather, and at no other time.
  claim @shutter.travel == old @shutter.travel
  claim if not old @shutter.is_told_to_open() {
    @shutter.is_told_to_open()
      == (command is :open and old @is_controlled_by(client) and not old @is_raining)
  }

  // An exposure starts exactly when everything's ready, and it would end before a flip or the
  // horizon.
  claim if command is :expose(length) {
    succeeds
        == (old @is_controlled_by(client) and old @is_ready() and old @mount.can_track_for(length))
      and @exposure == if succeeds { :running(length) } else { old @exposure }
  }

  // A dome that has caught up stays so through offsets, and any other command that leaves the mount
  // tracking and the dome free. But after any accepted `goto`, its slit has to be in place again.
  spec is_sent_anew = succeeds and command is :goto(_)
  claim @has_dome_caught_up()
    == (@mount.is_tracking()
      and @dome_jam is not :on
      and (slit_error(@mount, @dome) == 0 or (old @has_dome_caught_up() and not is_sent_anew)))

  // The weather is what the latest `rain` said.
  claim @is_raining == if command is :rain(is_raining) { is_raining } else { old @is_raining }

  if @is_controlled_by(client) {
    @controller = Controller { client }
  } else if command.needs_control() {
    fail Refusal.not_in_control
  }

  match command {
    :poll => {}
    :control => @take_control(client)
    :release => @lose_control(:release)
    :goto(star) => @go_to(star)
    :offset(offset) => @apply_offset(offset)
    :park => {
      if @exposure.is_running() { fail Refusal.exposing }
      if @mount_jam is :on { fail Refusal.mount_jammed }
      @mount.park()
    }
    :stop => {
      @abort_exposure()
      @mount.stop()
    }
    :expose(length) => {
      if @exposure_refusal(length) is some(refusal) { fail refusal }
      @exposure = :running(length)
      @loss = Loss {}
    }
    :abort => @abort_exposure()
    :open => {
      if @is_raining { fail Refusal.raining }
      @shutter.open()
    }
    :close => @close_shutter(:command)
    :rain(is_raining) => {
      if is_raining { @close_shutter(:rain) }
      @is_raining = is_raining
    }
    :jam(part, delay) => @set_jam(part, @jam_of(part).after_order(delay))
    :unjam(part) => @set_jam(part, :off)
  }
}

fn Observatory.jam_of(self, part: Part) -> Jam {
  match part {
    :dome => @dome_jam
    :mount => @mount_jam
  }
}

fn Observatory.set_jam(edit self, part: Part, jam: Jam) {
  match part {
    :dome => {
      if jam is :on { @had_dome_caught_up = false }
      @dome_jam = jam
    }
    :mount => {
      if jam is :on {
        if @exposure.is_running() { @exposure = :interrupted_by_jam }
        @mount.stop()
      }

      @mount_jam = jam
    }
  }
}

fn Observatory.take_control(edit self, client: ClientId) fails Refusal {
  if @controller is some(other) and other.client != client { fail Refusal.control_taken }
  @controller = Controller { client }
}

fn Observatory.go_to(edit self, star: Star) fails Refusal {
  if @exposure.is_running() { fail Refusal.exposing }
  if @mount_jam is :on { fail Refusal.mount_jammed }
  (pointing, ticks_to_set) = @locate(star)
  @mount.follow(pointing, ticks_to_set)
  @goto_star = star
  @had_dome_caught_up = false
}

fn Observatory.apply_offset(edit self, offset: Offset) fails Refusal {
  if not @mount.is_tracking() { fail Refusal.not_tracking }
  star = @goto_star else panic("only `goto` starts the mount tracking")
  (pointing, ticks_to_set) = @locate(star.shifted_by(offset) else fail Refusal.past_pole)
  var shifted = copy @mount
  if not shifted.shift_to(pointing, ticks_to_set) { fail Refusal.flip_needed }

  // A running exposure was promised the time that it has left.
  if @exposure is :running(left) and overrun_refusal(shifted, left) is some(refusal) {
    fail refusal
  }

  if @is_dome_held_back() { fail Refusal.dome_turning }
  @had_dome_caught_up = @has_dome_caught_up()
  @mount = shifted
}

// Returns where a star is now, and how many ticks it has left if it ever sets.
fn Observatory.locate(self, star: Star) -> (Pointing, Size?) fails Refusal {
  hour_angle = angle.signed(@sidereal_time - star.right_ascension)
  pointing = Pointing { hour_angle, declination: star.declination }
  match @site.visibility(pointing) {
    :below_horizon => fail Refusal.below_horizon
    :sets_after(ticks_to_set) => (pointing, ticks_to_set)
    :never_sets => (pointing, none)
  }
}

spec fn Observatory.can_carry_out(self, command: Command) -> Bool {
  match command {
    :goto(star) => not @exposure.is_running()
      and @mount_jam is not :on
      and @visibility_of(star) is not :below_horizon
    :offset(offset) => @objection_to(offset) is none
    :park => not @exposure.is_running() and @mount_jam is not :on
    :open => not @is_raining
    :expose(length) => @is_ready() and @mount.can_track_for(length)
    :poll | :control | :release | :stop | :close | :abort | :rain(_) | :jam(_, _) | :unjam(_) =>
      true
  }
}

spec fn Observatory.gives_cause_for(
  self,
  refusal: Refusal,
  client: ClientId,
  command: Command,
) -> Bool {
  match (command, refusal) {
    (_, :not_in_control) => not @is_controlled_by(client)
    (:control, :control_taken) => @controller is some(other) and other.client != client
    (:goto(_) | :park, :mount_jammed) => @mount_jam is :on and @is_controlled_by(client)
    (:goto(star), :below_horizon) =>
      @visibility_of(star) is :below_horizon and @mount_jam is not :on
    (:offset(offset), _) => @is_controlled_by(client) and @objection_to(offset) == refusal
    (:open, :raining) => @is_raining
    (:goto(_) | :park | :expose(_), :exposing) => @exposure is :running(_)
    (:expose(_), :not_tracking) => not @mount.is_tracking()
    (:expose(_), :shutter_not_open) => not @shutter.is_open()
    (:expose(_), :dome_jammed) => @dome_jam is :on
    (:expose(_), :dome_turning) =>
      slit_error(@mount, @dome) > 0 and @dome_jam is not :on and not @has_dome_caught_up()
    (:expose(length), :flip_needed) => @mount.ticks_to_flip() is some(left) and left < length
    (:expose(length), :star_sets) => @mount.ticks_to_set() is some(left) and left < length
    else => false
  }
}

// The first reason that the controller can't have this offset, if there is one.
spec fn Observatory.objection_to(self, offset: Offset) -> Refusal? {
  if not @mount.is_tracking() { return :not_tracking }
  star = @star_plus(offset) else return :past_pole
  visibility = @visibility_of(star)
  if visibility is :below_horizon { return :below_horizon }
  pose = @mount.pose_on(@pointing_of(star))
  if not @mount.pier.is_clear_between(@mount.pose, pose) { return :flip_needed }

  // Of a flip and a setting that would both cut the exposure short, the earlier is given.
  left = @exposure.ticks_left()
  up_for = if visibility is :sets_after(count) { min(count, left) } else { left }
  if @mount.pier.keeps_out(pose.hour_axis + up_for * sky.turn_per_tick, pose.dec_axis) {
    return :flip_needed
  }

  if up_for < left { return :star_sets }
  if @is_dome_held_back() { :dome_turning } else { none }
}

// The coordinates that `goto` gave plus an offset, unless that's past a pole.
spec fn Observatory.star_plus(self, offset: Offset) -> Star? {
  star = try @goto_star
  declination = star.declination + offset.declination
  if declination.abs() > 90 * angle.degree { return none }
  right_ascension = (star.right_ascension + offset.right_ascension).floor_mod(360 * angle.degree)
  Star { right_ascension, declination }
}

spec fn Observatory.has_aimed_at(self, star: Star) -> Bool {
  @star() == star and match @visibility_of(star) {
    :sets_after(count) => @mount.ticks_to_set() == count
    else => @mount.ticks_to_set() is none
  }
}

spec fn Observatory.pointing_of(self, star: Star) -> Pointing {
  hour_angle = angle.signed(@sidereal_time - star.right_ascension)
  Pointing { hour_angle, declination: star.declination }
}

spec fn Observatory.visibility_of(self, star: Star) -> sky.Visibility {
  @site.visibility(@pointing_of(star))
}

spec fn mount_obeyed(command: Command, was: Mount, now: Mount) -> Bool {
  match command {
    :goto(_) => now.task is :follow(_)
    :offset(_) => now.is_tracking() and now.side == was.side
    :park => now.task is :park
    :stop | :jam(:mount, none) => now.task is :rest and now.side == was.side
    else => now == was
  }
}

spec fn shutter_obeyed(command: Command, was: Shutter, now: Shutter) -> Bool {
  if command is :open { return now.closed_by is none }
  now.closed_by == (was.closed_by else reason_to_close(command))
}

spec fn camera_obeyed(command: Command, was: Exposure, now: Exposure) -> Bool {
  if command is :expose(length) { return now == :running(length) }
  if was is not :running(_) { return now == was }
  if reason_to_close(command) is some(reason) { return now == :interrupted(reason) }
  if command is :jam(:mount, none) { return now is :interrupted_by_jam }
  if command is :abort | :stop { now is :aborted } else { now == was }
}

spec fn jam_obeyed(command: Command, part: Part, was: Jam, now: Jam) -> Bool {
  match command {
    :jam(named, delay) if named == part and was is not :on => {
      if delay is some(count) { now == :waiting(count) } else { now is :on }
    }
    :unjam(named) if named == part => now is :off
    else => now == was
  }
}

spec fn reason_to_close(command: Command) -> CloseReason? {
  match command {
    :close => CloseReason.command
    :release => CloseReason.release
    :rain(true) => CloseReason.rain
    else => none
  }
}

spec fn Observatory.is_ready(self) -> Bool {
  not @exposure.is_running()
    and @mount.is_tracking()
    and @shutter.is_open()
    and @dome_jam is not :on
    and @has_dome_caught_up()
}

fn Observatory.exposure_refusal(self, length: exposure.Length) -> Refusal? {
  if @exposure.is_running() { return :exposing }
  if not @mount.is_tracking() { return :not_tracking }
  if not @shutter.is_open() { return :shutter_not_open }
  if @dome_jam is :on { return :dome_jammed }
  if not @has_dome_caught_up() { return :dome_turning }
  overrun_refusal(@mount, length)
}

// Says why the mount can't track for that long, if it can't.
fn overrun_refusal(mount: Mount, length: exposure.Length) -> Refusal? {
  if mount.ticks_to_flip() is some(available) and length > available { return :flip_needed }
  if mount.ticks_to_set() is some(available) and length > available { return :star_sets }
  none
}

fn Observatory.abort_exposure(edit self) {
  if @exposure.is_running() { @exposure = :aborted }
}
