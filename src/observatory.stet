// The observatory and its rules. Nothing here reads a clock, so the same ticks and commands always
// give the same night.
import ./angle { Bearing }
import ./sky { Site }
import ./ticks

pub type Observatory {
  pub readonly site: Site,
  started: Moment,
  elapsed_ticks: Int = 0,
  pub readonly sidereal_time: Bearing,
}

pub fn Observatory.new(site: Site, started: Moment) -> Observatory {
  Observatory { site, started, sidereal_time: site.sidereal_time(started) }
}

pub fn Observatory.time(self) -> Moment { @started + ticks.to_duration(@elapsed_ticks) }

// Runs the simulation until that many ticks have passed since it started.
pub fn Observatory.advance_to(edit self, elapsed_ticks: Int) {
  while @elapsed_ticks < elapsed_ticks { @tick() }
}

fn Observatory.tick(edit self) {
  @elapsed_ticks += 1
  @sidereal_time = angle.bearing(@sidereal_time + sky.turn_per_tick)
}
