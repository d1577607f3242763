// Where the dome's slit has to be, and whether it's there.
part of observatory

// The dome makes for where the slew will end, and doesn't chase the tube on its way there.
fn slit_azimuth_for(mount: Mount) -> Bearing {
  beam.azimuth(dome.crossing(beam.of_pose(mount.pier, mount.goal())))
}

fn Observatory.is_dome_in_place(self) -> Bool {
  claim result == (slit_error(@mount, @dome) == 0)

  @dome.azimuth == slit_azimuth_for(@mount)
}

// Whether the dome is ready for an exposure. It catches up when it's free to turn and its slit is
// in place for a tracking mount. Tracking and offsets can then leave the slit behind, but never far
// enough to block any light, so it stays caught up until a `goto`, a flip or a jam of the dome.
//
// Once the tube has moved, nothing shows that the slit was ever in place. So a tick or an offset
// remembers the answer before it moves the tube, and a `goto` or a jam forgets it. A flip needs no
// such step, since the mount isn't tracking, and the next tick remembers that answer instead.
fn Observatory.has_dome_caught_up(self) -> Bool {
  @mount.is_tracking() and @dome_jam is not :on and (@is_catch_up_remembered or @is_dome_in_place())
}

fn Observatory.remember_catch_up(edit self) {
  // This repeats the code to help the prover, which otherwise follows each of its paths in `tick`.
  claim self == Observatory { ..old self, is_catch_up_remembered: old @has_dome_caught_up() }

  @is_catch_up_remembered = @has_dome_caught_up()
}

fn Observatory.forget_catch_up(edit self) { @is_catch_up_remembered = false }

// With the slit facing away, an offset can change which way round is shorter. One on every tick
// could keep the dome rocking there, until tracking took the tube behind the slit's end.
fn Observatory.is_dome_held_back(self) -> Bool {
  @has_dome_caught_up() and @dome.has_back_to(@sight())
}

// Half a turn of the dome takes 45 seconds, so this leaves room for its goal to jump many times.
const max_dome_ticks = 6000

// Predicts how long the dome has left, by running it on a copy. Its goal moves with the sky, and
// jumps if the mount flips or the star sets. A jammed dome has no prediction.
pub fn Observatory.dome_ticks_left(self) -> Int? {
  claim (result is none) == (@dome_jam is :on)
  claim if result is some(count) { (count == 0) == (slit_error(@mount, @dome) == 0) }

  if @dome_jam is :on { return none }

  // Only these two are copied, so that a waiting jam gives no warning.
  var mount = copy @mount, slit = copy @dome, count = 0
  while slit.azimuth != slit_azimuth_for(mount) {
    invariant if count == 0 {
      mount == @mount and slit == @dome
    } else {
      count > 0 and not @is_dome_in_place()
    }

    // Every poll runs this while the other clients wait, so it mustn't go on forever.
    if count >= max_dome_ticks { panic("the dome catches up within ten minutes") }
    mount.tick()
    slit.turn_toward(slit_azimuth_for(mount))
    count += 1
  }

  count
}
