// What time does to the observatory. The terms in its claims are defined in time_spec.stet.
part of observatory

// Runs the simulation until that many ticks have passed since it started.
pub fn Observatory.advance_to(edit self, elapsed_ticks: Int) {
  claim @elapsed_ticks == max(elapsed_ticks, old @elapsed_ticks)
  claim @has_run_since(old self)

  // No tick is skipped, so what `tick` claims of the dome and of slews goes for each of them.
  claim Observatory.tick.calls.size == @elapsed_ticks - old @elapsed_ticks

  while @elapsed_ticks < elapsed_ticks {
    // What holds for the ticks so far, and for the next one, holds for them together.
    invariant @has_run_since(old self)

    // The prover can do without these two steps, but only by a long search.
    spec before = self
    @tick()
    prove @has_run_since(old self) by { runs_join(old self, before, self) }
  }
}

fn Observatory.tick(edit self) {
  claim @elapsed_ticks == old @elapsed_ticks + 1 and @has_run_since(old self)
  claim @has_stepped_mount(old self)
  claim @has_turned_slit(old self)
  claim @has_dome_caught_up() == @counts_as_caught_up(old @has_dome_caught_up())
  claim @has_counted_loss(old self)
  claim @is_unharmed_by_tick(old self)

  @remember_catch_up()
  @elapsed_ticks += 1
  @sidereal_time = angle.bearing(@sidereal_time + sky.turn_per_tick)
  was_exposing = @exposure.is_running()
  @exposure = @exposure.after_tick()
  @mount.tick()
  if @dome_jam is not :on { @dome.turn_toward(slit_azimuth_for(@mount)) }
  @shutter.tick()
  if was_exposing { @count_loss() }
  @count_silence()

  // The prover can do without these steps, but only by a long search.
  prove @has_moved_shutter(old self, 1)
  prove @loss.ticks == old @loss.ticks + if was_exposing { 1 } else { 0 }
  prove was_exposing or (@exposure == old @exposure and @loss == old @loss)

  // These come last, so that a part works for the whole of its time before it jams.
  @set_jam(:dome, @dome_jam.after_tick())
  @set_jam(:mount, @mount_jam.after_tick())
}

fn Observatory.count_loss(edit self) {
  @loss.ticks += 1

  // Tracing rays costs far more than the rest of a tick. An exposure has an open shutter and a star
  // that's up, so a slit that's in place blocks none of them.
  if @is_dome_in_place() { return }
  @loss.blocked_rays += @dome.blocked_rays(@sight(), @shutter.opening())
}

fn Observatory.count_silence(edit self) {
  controller = @controller else return
  if controller.silent_ticks == @max_silent_ticks { return @lose_control(:silence) }
  @controller = Controller { ..controller, silent_ticks: controller.silent_ticks + 1 }
}
