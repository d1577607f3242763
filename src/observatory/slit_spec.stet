// What's claimed of the slit, in terms that time's claims and the commands' share.
part of observatory

// The line of sight from one of a mount's poses. Claims use this in place of `Observatory.sight`.
spec fn sight_from(mount: Mount, pose: pier.Pose) -> Beam { beam.of_pose(mount.pier, pose) }

// How far a dome's slit is from where this mount needs it.
spec fn slit_error(mount: Mount, of: Dome) -> Int {
  sight = sight_from(mount, if mount.is_slewing() { mount.goal() } else { mount.pose })
  angle.signed(beam.azimuth(dome.crossing(sight)) - of.azimuth).abs()
}

// What `has_dome_caught_up` has to say after a tick or a command, given what it said before.
spec fn Observatory.counts_as_caught_up(self, was_caught_up: Bool) -> Bool {
  @mount.is_tracking()
    and @dome_jam is not :on
    and (was_caught_up or slit_error(@mount, @dome) == 0)
}

// How far beyond the top the line of sight meets the dome, away from the slit.
spec fn Observatory.meters_beyond_top(self) -> F64 {
  azimuth = angle.to_radians(@dome.azimuth)
  toward_slit = vec3(azimuth.sin(), azimuth.cos(), 0.0)
  -dome.crossing(sight_from(@mount, @mount.pose)).dot(toward_slit)
}
