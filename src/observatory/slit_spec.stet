// What's claimed of the slit, in terms that time's claims and the commands' share.
part of observatory

// The line of sight from one of a mount's poses. Claims use this in place of `Observatory.sight`.
spec fn sight_from(mount: Mount, pose: pier.Pose) -> Beam { beam.of_pose(mount.pier, pose) }

// How far a dome's slit is from where this mount needs it.
spec fn slit_error(mount: Mount, of: Dome) -> Int {
  sight = sight_from(mount, if mount.is_slewing() { mount.goal() } else { mount.pose })
  angle.signed(beam.azimuth(dome.crossing(sight)) - of.azimuth).abs()
}
