// What's claimed of the slit, in terms that time's claims and the commands' share.
part of observatory

// How far a dome's slit is from where this mount needs it.
spec fn slit_error(mount: Mount, of: Dome) -> Int {
  sight = beam.of_pose(mount.pier, if mount.is_slewing() { mount.goal() } else { mount.pose })
  angle.signed(beam.azimuth(dome.crossing(sight)) - of.azimuth).abs()
}
