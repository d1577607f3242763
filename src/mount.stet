// The mount, which chooses a side of the pier, slews, tracks, and flips when it runs out of room.
import ./angle { Latitude, half_turn, quarter_turn }
import ./pier { Pier, Pose }
import ./sky { Pointing, Site, turn_per_tick }

// Every star can be reached in two poses. Each is named for the side of the pier that the tube is
// on when a star that's high in the sky crosses the meridian.
pub type Side = east | west

fn Side.other(self) -> Side {
  if self is :east { :west } else { :east }
}

// The star that's being followed. Its pose moves with the sky, and the mount chases that.
pub data Target { side: Side, pose: Pose, ticks_to_set: Size? }

pub type Task = rest | park | follow(Target)

pub type Mount {
  pub readonly pier: Pier,
  pub readonly pose: Pose = pier.parked,
  pub readonly task: Task = :rest,
  pub readonly side: Side = :east,  // The sides meet at the pole, so the pose can't always say.
}
  claim @pier.allows(@pose) and @pier.allows(@goal())

  // A target's pose is on the side that it names.
  claim if @task is :follow(target) {
    if target.side is :east { target.pose.dec_axis >= 0 } else { target.pose.dec_axis <= 0 }
  }

  // The tube is on the side that the mount names, which is its target's once it has arrived.
  claim if @side is :east { @pose.dec_axis >= 0 } else { @pose.dec_axis <= 0 }
  claim if @task is :follow(target) and @pose == target.pose { @side == target.side }

  // A slew or a flip ends before its star can need another flip.
  claim if @is_slewing() {
    @goal().hour_axis + @max_slew_ticks() * turn_per_tick <= quarter_turn
  }

  // No move takes the tube through the keep-out zone.
  claim every method {
    @pier == old @pier and @pier.is_clear_between(old @pose, @pose)
  }

  // A tube that hasn't moved keeps its side, unless it's already where `follow` or `park` wants it.
  claim every method {
    if @pose == old @pose and (@task is :rest or @is_slewing()) { @side == old @side }
  }

pub fn Mount.new(site: Site) -> Mount { Mount { pier: Pier { latitude: site.latitude } } }

// Returns the pose that the mount is making for.
pub fn Mount.goal(self) -> Pose { goal_of(@task, @pose) }

fn goal_of(task: Task, pose: Pose) -> Pose {
  match task {
    :rest => pose
    :park => pier.parked
    :follow(target) => target.pose
  }
}

// At the pole, the mount keeps the side that it `was` on, unless this is where its task ends.
fn side_of(task: Task, pose: Pose, was: Side) -> Side {
  match task {
    :follow(target) if pose == target.pose => target.side
    :park if pose == pier.parked => :east
    _ if pose.dec_axis > 0 => :east
    _ if pose.dec_axis < 0 => :west
    else => was
  }
}

pub fn Mount.is_slewing(self) -> Bool { @pose != @goal() }

pub fn Mount.is_tracking(self) -> Bool {
  claim result == (@task is :follow(target) and @pose == target.pose)

  @task is :follow(_) and not @is_slewing()
}

// An upper limit on how long the slew has left, even if its star is moving away.
pub spec fn Mount.max_slew_ticks(self) -> Int {
  claim 0 <= result <= 1300 and (result > 0) == @is_slewing()

  pier.way_left(@pose, @goal()).ceil_div(pier.slew_per_tick - turn_per_tick)
}

// The place in the sky that the mount is on or making for. It shares nothing with `pose_for`.
pub spec fn Mount.aim(self) -> Pointing? {
  :follow(target) = @task else return none
  ahead = if target.side is :east { quarter_turn } else { -quarter_turn }
  poleward = quarter_turn - target.pose.dec_axis.abs()
  Pointing {
    hour_angle: angle.signed(target.pose.hour_axis + ahead),
    declination: if @pier.latitude >= 0 { poleward } else { -poleward },
  }
}

// Starts for a star, on the side of the pier that can track it for longest without a flip.
pub fn Mount.follow(edit self, star: Pointing, ticks_to_set: Size?) {
  claim @task is :follow(target) and target.pose == pose_for(@pier, star, target.side)
  claim @aim() == Pointing { ..star, hour_angle: angle.signed(star.hour_angle) }
  claim @ticks_to_set() == ticks_to_set
  claim every side: Side {
    if @pier.allows(pose_for(@pier, star, side)) {
      @goal().hour_axis <= pose_for(@pier, star, side).hour_axis
    }
  }

  // The two poses are half a turn apart on the hour axis. The earlier has further to run, and if
  // it's in the zone, the later one has the counterweight down.
  earlier: Side = if pose_for(@pier, star, :east).hour_axis < 0 { :east } else { :west }
  side = if @pier.allows(pose_for(@pier, star, earlier)) { earlier } else { earlier.other() }
  @task = :follow(Target { side, pose: pose_for(@pier, star, side), ticks_to_set })
  @side = side_of(@task, @pose, @side)
}

// The pose that points at a star from the side that the mount is on.
pub spec fn Mount.pose_on(self, star: Pointing) -> Pose { pose_for(@pier, star, @side) }

// Moves a tracking mount at once to a place beside its star, and follows that from the same side of
// the pier. Returns false, and stays as it was, if the keep-out zone is in the way.
pub fn Mount.shift_to(edit self, star: Pointing, ticks_to_set: Size?) -> Bool {
  proved require @is_tracking()
  claim result == @pier.is_clear_between(old @pose, (old self).pose_on(star))
  claim @is_tracking() and @side == old @side
  claim if result {
    @pose == (old self).pose_on(star) and @ticks_to_set() == ticks_to_set
  } else {
    self == old self
  }

  claim if result {
    @aim() == Pointing { ..star, hour_angle: angle.signed(star.hour_angle) }
  }

  pose = pose_for(@pier, star, @side)
  if not @pier.allows_move(@pose, pose) { return false }
  @pose = pose
  @task = :follow(Target { side: @side, pose, ticks_to_set })
  true
}

pub fn Mount.park(edit self) { @task = :park }

pub fn Mount.stop(edit self) { @task = :rest }

pub fn Mount.tick(edit self) {
  claim @has_kept_to_task(old self, 1)

  // A slew never stalls.
  claim if old @is_slewing() { @max_slew_ticks() < old @max_slew_ticks() }

  // Tracking goes on undisturbed for as long as the star is up and the pier is clear.
  claim if old @is_tracking() and old @can_track_for(1) {
    @is_tracking()
      and @side == old @side
      and @pose.dec_axis == old @pose.dec_axis
      and @pose.hour_axis == old @pose.hour_axis + turn_per_tick
  }

  task: Task = match @task {
    :rest => :rest
    :park => :park
    :follow(target) => if target.ticks_to_set == 0 { :rest } else { :follow(target.next(@pier)) }
  }

  pose = @pier.step_toward(@pose, goal_of(task, @pose))
  self = Mount { pier: @pier, pose, task, side: side_of(task, pose, @side) }
}

// Whether the mount still has the task that it had that many ticks ago. If it was stopped or
// parked, it hasn't moved. If it had a star, it keeps to it on either side of the pier until it
// sets.
pub spec fn Mount.has_kept_to_task(self, was: Mount, ticks: Int) -> Bool {
  match was.task {
    :rest => self == was
    :park => @task is :park and (was.pose != pier.parked or @pose == pier.parked)
    :follow(target) if target.ticks_to_set is some(left) and left < ticks => @task is :rest
    :follow(target) => {
      :follow(later) = @task else return false
      was.aim() is some(from)
        and @aim() is some(to)
        and to.declination == from.declination
        and (from.hour_angle + ticks * turn_per_tick - to.hour_angle).floor_mod(angle.turn) == 0
        and if target.ticks_to_set is some(left) {
          later.ticks_to_set is some(still_left) and still_left == left - ticks
        } else {
          later.ticks_to_set is none
        }
    }
  }
}

// Whether the star stays up, and on this side of the pier, for that many ticks.
pub spec fn Mount.can_track_for(self, ticks: Int) -> Bool {
  :follow(target) = @task else return false
  not @pier.keeps_out(target.pose.hour_axis + ticks * turn_per_tick, target.pose.dec_axis)
    and (target.ticks_to_set else ticks) >= ticks
}

// Returns the target a tick later, on the other side of the pier if this one has run out of room.
fn Target.next(self, pier: Pier) -> Target {
  ticks_to_set: Size? = @ticks_to_set.map(ticks => ticks - 1)
  hour_axis = @pose.hour_axis + turn_per_tick
  if hour_axis <= pier.tracking_limit(@pose.dec_axis) {
    return Target { side: @side, pose: Pose { ..@pose, hour_axis }, ticks_to_set }
  }

  flipped = Pose { hour_axis: hour_axis - half_turn, dec_axis: -@pose.dec_axis }
  Target { side: @side.other(), pose: flipped, ticks_to_set }
}

// Returns how many more ticks the mount can track before it has to flip. That's none if there's no
// star, or if it sets first.
pub fn Mount.ticks_to_flip(self) -> Int? {
  claim if result is some(count) { @can_track_for(count) and not @can_track_for(count + 1) }
  claim (result is none)
    == (@task is not :follow(_) or (@ticks_to_set() is some(count) and @can_track_for(count)))

  :follow(target) = @task else return none
  ticks = (@pier.tracking_limit(target.pose.dec_axis) - target.pose.hour_axis) / turn_per_tick
  if target.ticks_to_set is some(ticks_to_set) and ticks_to_set <= ticks { none } else { ticks }
}

pub fn Mount.ticks_to_set(self) -> Size? {
  :follow(target) = @task else return none
  target.ticks_to_set
}

// Predicts how long the slew has left, by running it on a copy.
pub fn Mount.ticks_to_arrive(self) -> Int {
  // Every poll runs this while the other clients wait. No slew or flip takes over 130 seconds.
  claim terminates
  claim result <= 1300 and (result > 0) == @is_slewing()

  var future = copy self, ticks = 0
  while future.is_slewing() {
    invariant ticks + future.max_slew_ticks() <= 1300
    invariant ticks > 0 or future == self
    decreases future.max_slew_ticks()

    future.tick()
    ticks += 1
  }

  ticks
}

// Returns where the tube points.
pub fn Mount.pointing(self) -> Pointing {
  claim if @is_tracking() { @aim() == result }

  Pointing {
    hour_angle: angle.signed(@pose.hour_axis + hour_offset(@side)),
    declination: toward_pole(@pier, quarter_turn - @pose.dec_axis.abs()),
  }
}

fn pose_for(pier: Pier, star: Pointing, side: Side) -> Pose {
  from_pole = quarter_turn - toward_pole(pier, star.declination)
  Pose {
    hour_axis: angle.signed(star.hour_angle - hour_offset(side)),
    dec_axis: if side is :east { from_pole } else { -from_pole },
  }
}

fn hour_offset(side: Side) -> Int {
  if side is :east { quarter_turn } else { -quarter_turn }
}

// A southern mount is the mirror image of a northern one.
fn toward_pole(pier: Pier, declination: Latitude) -> Latitude {
  if pier.latitude < 0 { -declination } else { declination }
}
