import ./angle { Latitude, degree }

const owner: ClientId = ClientId(1)
const stranger: ClientId = ClientId(2)
const hour = 36_000  // in ticks

fn opened_at(latitude: Latitude, max_silent_ticks: Size = 100 * hour) -> Observatory {
  var observatory = Observatory(Site { latitude, longitude: 0 }, Moment.epoch(), max_silent_ticks)
  observatory.obey(owner, :control)
  observatory.obey(owner, :open)
  observatory
}

type Arcseconds = Int where -300 <= it <= 300

fn offset_by(east: Arcseconds, north: Arcseconds) -> Offset {
  Offset { right_ascension: east * angle.arcsecond, declination: north * angle.arcsecond }
}

fn Observatory.run(edit self, count: Int) { @advance_to(@elapsed_ticks + count) }

fn Observatory.star_at(self, hour_angle: Int, declination: Latitude) -> Star {
  Star { right_ascension: angle.bearing(@sidereal_time - hour_angle), declination }
}

fn Observatory.settle_on(edit self, star: Star) {
  @obey(owner, :goto(star))
  @run(1300)
}

fn Observatory.blocked(self) -> F64 { @dome.blocked_share(@sight(), @shutter.opening()) }

fn Observatory.is_on(self, star: Star) -> Bool {
  @star_at(@mount.pointing().hour_angle, @mount.pointing().declination) == star
}

test "the longest exposure that's accepted ends on the tick before the flip" {
  var observatory = opened_at(32 * degree)
  observatory.settle_on(observatory.star_at(-6 * degree, 32 * degree))
  longest = observatory.mount.ticks_to_flip() else panic("it has to flip")
  expect observatory.obey(owner, :expose(longest + 1)) fails :flip_needed

  observatory.obey(owner, :expose(longest))
  observatory.run(longest)
  expect observatory.exposure == :done and observatory.mount.is_tracking()
  expect observatory.obey(owner, :expose(1)) fails :flip_needed
  observatory.run(1)
  expect observatory.mount.is_slewing()
}

test "an offset may use up all of an exposure's time to spare, and no more" {
  (hour_angle, declination, refusal) =
    each((-6, 32, Refusal.flip_needed), (85, 0, Refusal.star_sets))
  var observatory = opened_at(32 * degree)
  observatory.settle_on(observatory.star_at(hour_angle * degree, declination * degree))
  longest = observatory.mount.ticks_to_flip()
    else observatory.mount.ticks_to_set()
    else panic("it flips or sets")
  observatory.obey(owner, :expose(longest - 5))

  too_far = Offset { right_ascension: -6 * sky.turn_per_tick, declination: 0 }
  expect observatory.obey(owner, :offset(too_far)) fails given and given == refusal
  observatory.obey(owner, :offset(Offset { ..too_far, right_ascension: -5 * sky.turn_per_tick }))
  observatory.run(longest - 5)
  expect observatory.exposure == :done and observatory.mount.is_tracking()
  observatory.run(1)
  expect not observatory.mount.is_tracking()
}

test "a whole night has one flip, keeps the light clear, and ends at the horizon" {
  set_time_limit(120s)
  (latitude, declination) = each((32, 32), (32, -20), (-30, -50), (0, 10))
  var observatory = opened_at(latitude * degree), flips = 0
  star = observatory.star_at(-60 * degree, declination * degree)
  observatory.settle_on(star)
  while observatory.mount.task is :follow(_) {
    if observatory.mount.is_slewing() {
      flips += 1
      observatory.run(1300)
    }

    expect observatory.is_on(star) and observatory.blocked() == 0.0
    observatory.run(300)
  }

  expect flips == 1
  expect beam.altitude(observatory.sight().direction).abs() < degree / 1000
}

// Returns the sine of a star's altitude from the tube's geometry, which `visibility` doesn't use.
fn height_of(site: Site, hour_angle: Int, declination: Latitude) -> F64 {
  var mount = Mount(site)
  mount.follow(Pointing { hour_angle: angle.signed(hour_angle), declination }, none)
  beam.of_pose(mount.pier, mount.goal()).direction.z
}

test "at any site, a star sets on the tick that takes the tube below the horizon" {
  site = Site { latitude: each(-90, -65, -32, -1, 0, 10, 32, 89, 90) * degree, longitude: 0 }
  rounding = 1e-12
  for hour_angle in -angle.half_turn..angle.half_turn by 15 * degree {
    for declination in -angle.quarter_turn..=angle.quarter_turn by 5 * degree {
      match site.visibility(Pointing { hour_angle, declination }) {
        :below_horizon => expect height_of(site, hour_angle, declination) < rounding
        :never_sets => expect height_of(site, angle.half_turn, declination) > -rounding
        :sets_after(count) => {
          last = hour_angle + count * sky.turn_per_tick
          expect height_of(site, hour_angle, declination) > -rounding
          expect last <= angle.half_turn and height_of(site, last, declination) > -rounding
          expect height_of(site, last + sky.turn_per_tick, declination) < rounding
        }
      }
    }
  }
}

test "partway through a slew, the line of sight is where the tube has got to" {
  var observatory = opened_at(32 * degree)
  observatory.obey(owner, :goto(observatory.star_at(40 * degree, 0)))
  observatory.run(100)
  reached = pier.Pose { hour_axis: -30 * degree, dec_axis: 30 * degree }
  expect observatory.sight() == beam.of_pose(pier.Pier { latitude: 32 * degree }, reached)
}

test "the dome is in place when it was predicted to be" {
  var observatory = opened_at(each(32, -32) * degree)
  observatory.settle_on(observatory.star_at(each(-40, 40) * degree, 0))
  observatory.obey(owner, :park)
  observatory.run((observatory.dome_ticks_left() else panic("it isn't jammed")) - 1)
  parked = opened_at(observatory.site.latitude)
  expect observatory.dome != parked.dome
  observatory.run(1)
  expect observatory.dome == parked.dome
}

// Returns the place in the sky that's seen through the very top of the dome, by homing in on it.
fn through_the_top(site: Site) -> Pointing {
  latitude = angle.to_radians(site.latitude)
  var mount = Mount(site), star = Pointing { hour_angle: 30 * degree, declination: site.latitude }
  for _ in 0..40 {
    mount.follow(star, none)
    way = vec3(0.0, 0.0, dome.radius) - beam.of_pose(mount.pier, mount.goal()).origin
    to_pole = way.y * latitude.cos() + way.z * latitude.sin()
    to_meridian = way.z * latitude.cos() - way.y * latitude.sin()
    star = Pointing {
      hour_angle: angle.from_radians((-way.x).atan2(to_meridian)),
      declination: angle.from_radians((to_pole / way.length()).asin()),
    }
  }

  star
}

// Runs a copy with no commands, and returns how long it takes for `is_done` to come true.
fn Observatory.ticks_until(self, is_done: fn(Observatory) -> Bool) -> Int {
  var later = copy self
  while not is_done(later) { later.run(1) }
  later.elapsed_ticks - @elapsed_ticks
}

fn Observatory.expect_true_countdowns(self) {
  expect @mount.ticks_to_arrive() == @ticks_until(later => later.mount.pose == later.mount.goal())
  expect @shutter.ticks_left() == @ticks_until(later => later.shutter.is_open())
  expect @dome_ticks_left() == @ticks_until(later => {
    crossing = dome.crossing(beam.of_pose(later.mount.pier, later.mount.goal()))
    later.dome.azimuth == beam.azimuth(crossing)
  })
}

// A star is seldom drawn at the horizon or the top of the dome, so those are cases of their own.
type Destination =
  | anywhere(Pointing)
  | about_to_set(declination: Latitude, ticks_left: u8)
  | near_the_top(ticks_early: u8)

fn Observatory.star_for(self, destination: Destination) -> Star {
  match destination {
    :anywhere(place) => @star_at(place.hour_angle, place.declination)
    :about_to_set(declination, ticks_left) => {
      :sets_after(count) = @site.visibility(Pointing { hour_angle: 0, declination })
        else return @star_at(0, declination)
      @star_at((count - Int(ticks_left)) * sky.turn_per_tick, declination)
    }
    :near_the_top(ticks_early) => {
      top = through_the_top(@site)
      @star_at(top.hour_angle - Int(ticks_early) * sky.turn_per_tick, top.declination)
    }
  }
}

test "the mount, the dome and the shutter each arrive when a poll says that they will" (
  latitude: Latitude,
  first: Destination,
  second: Destination,
  polled_after: u8,
) {
  var observatory = opened_at(latitude)
  for destination in [first, second] {
    observatory.obey(owner, :goto(observatory.star_for(destination))) catch :below_horizon {}
    observatory.expect_true_countdowns()
    observatory.run(2 * Int(polled_after))
    observatory.expect_true_countdowns()
  }
}

test "the countdowns come true during a flip" {
  hemisphere = each(1, -1)
  var observatory = opened_at(32 * hemisphere * degree)
  observatory.settle_on(observatory.star_at(-6 * degree, each(10, 40) * hemisphere * degree))
  observatory.run((observatory.mount.ticks_to_flip() else panic("it has to flip")) + 1)
  expect observatory.mount.is_slewing()
  observatory.expect_true_countdowns()
}

test "a waiting jam gives no warning, and then does just what an immediate one would" (
  latitude: Latitude,
  destination: Destination,
  part: Part,
  wait: u8,
) {
  var immediate = opened_at(latitude)
  immediate.obey(owner, :goto(immediate.star_for(destination))) catch :below_horizon {}
  delay = 4 * Int(wait) + 1
  var timed = copy immediate
  timed.obey(stranger, :jam(part, delay))
  for ticks in [0, delay - 1] {
    timed.run(ticks)
    immediate.run(ticks)
    expect timed.mount == immediate.mount and timed.dome == immediate.dome
    expect timed.dome_ticks_left() == immediate.dome_ticks_left()
    expect timed.exposure_refusal(600) == immediate.exposure_refusal(600)
  }

  timed.run(1)
  immediate.run(1)
  immediate.obey(stranger, :jam(part, none))
  expect timed == immediate
}

test "a silence that runs out on the tick that the mount jams gets the blame" {
  var observatory = opened_at(32 * degree, max_silent_ticks: 2000)
  observatory.settle_on(observatory.star_at(30 * degree, 0))
  observatory.obey(owner, :expose(hour))
  observatory.obey(stranger, :jam(:mount, 2001))
  observatory.run(2001)
  expect observatory.exposure == :interrupted(:silence) and observatory.mount_jam == :on
}

test "no light is lost at the top of the dome, where the slit can't turn fast enough" {
  var observatory = opened_at(32 * degree), most_behind = 0
  top = through_the_top(observatory.site)
  observatory.settle_on(observatory.star_at(top.hour_angle - degree, top.declination))
  observatory.obey(owner, :expose(2400))
  for _ in 0..2400 {
    observatory.run(1)
    most_behind = max(most_behind, observatory.dome_ticks_left() else panic("it isn't jammed"))
    expect observatory.blocked() == 0.0
  }

  expect most_behind > 400 and observatory.loss.share() == 0.0
}

test "no light is lost when offsets throw the line of sight across the top of the dome" {
  var observatory = opened_at(32 * degree)
  top = through_the_top(observatory.site)
  observatory.settle_on(observatory.star_at(top.hour_angle - degree, top.declination))
  observatory.obey(owner, :expose(2400))
  for count in 0..240 {
    shift = if count % 2 == 0 { 300 } else { -300 }
    observatory.obey(owner, :offset(offset_by(shift, shift)))
    expect observatory.blocked() == 0.0
    observatory.run(10)
  }

  expect observatory.exposure == :done and observatory.loss.share() == 0.0
}

// Returns the offset after which a tick leaves the slit furthest from that azimuth.
fn Observatory.offset_away_from(self, azimuth: Bearing) -> Offset {
  corners = [offset_by(300, 300), offset_by(300, -300), offset_by(-300, 300), offset_by(-300, -300)]
  corners.max_by(offset => {
    var later = copy self
    later.obey(owner, :offset(offset)) catch _ {}
    later.run(1)
    angle.signed(later.dome.azimuth - azimuth).abs()
  }) else panic("there are four")
}

// On every tick of an hour's tracking, sends the offset that keeps the slit furthest from where the
// star will need it `ticks_ahead` later. The light has to stay clear. Returns each refusal's tick
// and reason.
fn Observatory.hold_dome_back(edit self, ticks_ahead: Int) -> List<(Int, Refusal)> {
  var ahead = copy @mount, refusals = List<(Int, Refusal)>()
  for _ in 0..ticks_ahead { ahead.tick() }
  for count in 0..hour {
    if not @mount.is_tracking() { break }
    offset = @offset_away_from(slit_azimuth_for(ahead))
    @obey(owner, :offset(offset)) catch refusal { refusals.push((count, refusal)) }
    if count % 100 == 0 { expect @blocked() == 0.0 }
    @run(1)
    ahead.tick()
  }

  refusals
}

test "offsets can't keep the dome's back to a star that has passed over its top" {
  set_time_limit(120s)
  var observatory = opened_at(32 * degree)
  top = through_the_top(observatory.site)
  observatory.settle_on(observatory.star_at(top.hour_angle - degree, top.declination))
  observatory.obey(owner, :expose(hour))
  refusals = observatory.hold_dome_back(ticks_ahead: 300)
  expect observatory.exposure == :done and observatory.loss.share() == 0.0

  // It takes ten minutes of this to be refused, and under a minute for the dome to get free.
  (first, _) = refusals.first() else panic("none was refused")
  expect refusals.all(((count, refusal)) => refusal is :dome_turning and 6000 < count < first + 600)
}

test "at any site, the worst offsets can't put a dome that has caught up in the light's way" (
  latitude: Latitude,
  misses_by: Arcseconds,
  ticks_ahead: u8,
) {
  set_time_limit(120s)
  var observatory = opened_at(latitude)
  top = through_the_top(observatory.site)
  declination = Latitude.of(top.declination + misses_by * angle.arcsecond) else return
  observatory.settle_on(observatory.star_at(top.hour_angle - degree, declination))
  _ = observatory.hold_dome_back(2 * Int(ticks_ahead))  // Any refusal is fine.
}

test "an exposure's loss is the mean of what a poll at each of its ticks would call blocked" {
  set_time_limit(120s)
  (latitude, hour_angle, declination) = each((32, 5, 10), (-60, 0, -30), (80, 70, 0))
  var observatory = opened_at(latitude * degree), total = 0.0
  observatory.settle_on(observatory.star_at(hour_angle * degree, declination * degree))
  observatory.obey(owner, :expose(hour))
  observatory.obey(stranger, :jam(:dome, 100))
  for count in 1..=hour {
    observatory.run(1)
    total += observatory.blocked()
    expect observatory.loss.share().is_near(total / F64(count), 1e-9)
    if count == hour - 1000 { observatory.obey(stranger, :unjam(:dome)) }
  }

  expect observatory.exposure == :done and total > 100.0
}

fn degrees(value: F64) -> Int { angle.from_degrees(value) else panic("it's an angle") }

data Correction { east: Arcseconds, north: Arcseconds, ticks_after: u8 }

fn Correction.offset(self) -> Offset { offset_by(@east, @north) }

// After each correction, the tube has to be on the star plus the latest offset that was accepted.
fn Observatory.expect_true_guiding(edit self, star: Star, corrections: [Correction]) {
  expect @mount.is_tracking()
  if each(true, false) { @obey(owner, :expose(100)) }

  for correction in corrections {
    offset = correction.offset()
    before = copy self
    @obey(owner, :offset(offset)) catch _ {
      expect @mount == before.mount and @exposure == before.exposure
      continue
    }

    wanted = Star {
      right_ascension: (star.right_ascension + offset.right_ascension).floor_mod(angle.turn),
      declination: star.declination + offset.declination,
    }

    expect @mount.is_tracking() and @mount.side == before.mount.side
    for _ in 0..correction.ticks_after {
      was_exposing = @exposure.is_running()
      @run(1)
      if was_exposing { expect @mount.is_tracking() }
      if @mount.is_tracking() { expect @is_on(wanted) and @sight().direction.z > -1e-12 }
    }
  }

  expect @loss.share() == 0.0
}

// The mount is sent to a star at the hour angle `sent_at`, which chooses its side, and tracks it to
// `guided_at`. An offset of `beyond` is then refused, which shows that the edge is within reach.
table Edge | sent_at: F64 | guided_at: F64 | declination: F64 | beyond: (Int, Int)
    | refusal: Refusal {
  flip        | -5.1   | 4.95   | 32.0  | (-300, 0)    | :flip_needed
  zone_corner | -5.1   | 4.95   | 2.01  | (-300, -300) | :flip_needed
  zone_behind | -14.99 | -14.95 | 1.99  | (300, 0)     | :flip_needed
  horizon     | 89.4   | 89.95  | 0.0   | (-300, 0)    | :below_horizon
  pole        | 0.0    | 0.5    | 89.95 | (0, 300)     | :past_pole
}

test "beside any edge, the tube is on the star plus the latest accepted offset" (
  corrections: List<Correction>,
) {
  edge = each(Edge.all)
  hemisphere = each(1, -1)
  declination = hemisphere * degrees(edge.declination)
  var observatory = opened_at(32 * hemisphere * degree)

  // The long slew comes first, since the star would leave the edge behind during it.
  observatory.settle_on(observatory.star_at(degrees(edge.sent_at), declination))
  star = observatory.star_at(degrees(edge.sent_at), declination)
  observatory.obey(owner, :goto(star))
  observatory.run(degrees(edge.guided_at - edge.sent_at) / sky.turn_per_tick)

  (east, north) = edge.beyond
  too_far = offset_by(east, hemisphere * north)
  expect observatory.obey(owner, :offset(too_far)) fails given and given == edge.refusal
  observatory.expect_true_guiding(star, corrections)
}

test "far from any edge, the tube is on the star plus the latest accepted offset" (
  corrections: List<Correction>,
) {
  (hour_angle, declination) = each((4.4, 32.0), (4.4, 2.01), (-15.5, 1.99))
  hemisphere = each(1, -1)
  var observatory = opened_at(32 * hemisphere * degree)
  star = observatory.star_at(degrees(hour_angle), hemisphere * degrees(declination))
  observatory.settle_on(star)
  observatory.expect_true_guiding(star, corrections)
}

// While the mount tracks, the dome is no reason to refuse an exposure, and lets all the light in.
fn Observatory.expect_dome_ready(self) {
  if @mount.is_tracking() {
    expect @exposure_refusal(1) != :dome_turning and @blocked() == 0.0
  }
}

test "once the dome has caught up, an exposure may start amid any offsets, and loses no light" (
  latitude: Latitude,
  destination: Destination,
  corrections: List<Correction>,
) {
  set_time_limit(120s)
  var observatory = opened_at(latitude)

  // The slew takes up to 1300 ticks, and a star that's near the top has to be there afterward.
  star = observatory.star_for(destination)
  right_ascension = angle.bearing(star.right_ascension + 1300 * sky.turn_per_tick)
  observatory.obey(owner, :goto(Star { ..star, right_ascension })) catch :below_horizon { return }
  observatory.run(1300)
  observatory.run(observatory.dome_ticks_left() else panic("it isn't jammed"))

  for correction in corrections {
    if not observatory.mount.is_tracking() { return }
    observatory.obey(owner, :offset(correction.offset())) catch refusal {
      expect refusal != :dome_turning
    }

    observatory.expect_dome_ready()
    length = Int(correction.ticks_after) + 1
    observatory.obey(owner, :expose(length)) catch :flip_needed | :star_sets { continue }
    observatory.run(length)
    expect observatory.exposure == :done and observatory.loss.blocked_rays == 0
    observatory.expect_dome_ready()
  }
}

type Step =
  | pass(seconds: u8)
  | point(hour_degrees: i8, declination: Latitude)
  | guide(Offset)
  | expose(minutes: u8)
  | reopen
  | jam(part: Part, seconds: u8)
  | unjam(Part)
  | send(is_owner: Bool, command: Command)
  | hang_up(is_owner: Bool)

fn Observatory.take_step(edit self, step: Step) {
  match step {
    :pass(seconds) => @run(10 * Int(seconds))
    :point(hour_degrees, declination) => {
      @settle_on(@star_at(Int(hour_degrees) * degree, declination))
    }
    :guide(offset) => @obey(owner, :offset(offset))
    :expose(minutes) => @obey(owner, :expose(600 * Int(minutes) + 1))
    :reopen => {
      @obey(owner, :control)
      @obey(owner, :open)
    }
    :jam(part, seconds) => @obey(stranger, :jam(part, jam.Delay.of(10 * Int(seconds))))
    :unjam(part) => @obey(stranger, :unjam(part))
    :send(is_owner, command) => @obey(if is_owner { owner } else { stranger }, command)
    :hang_up(is_owner) => @disconnect(if is_owner { owner } else { stranger })
  }
}

test "whatever clients do, only a jammed dome costs an exposure light, and it ends up shut" (
  latitude: Latitude,
  steps: List<Step>,
) {
  set_time_limit(120s)
  var observatory = opened_at(latitude, max_silent_ticks: 3000), has_dome_jammed = false
  for step in steps {
    was_exposing = observatory.exposure.is_running()
    observatory.take_step(step) catch _ {}  // A refusal is fine.
    is_exposing = observatory.exposure.is_running()
    if is_exposing and not was_exposing { has_dome_jammed = false }
    if was_exposing and observatory.dome_jam is :on { has_dome_jammed = true }
    if is_exposing { expect observatory.sight().direction.z > -1e-6 }
    if not has_dome_jammed {
      expect observatory.loss.share() == 0.0
      if is_exposing { expect observatory.blocked() == 0.0 }
    }
  }

  observatory.run(3001 + 200)
  expect observatory.blocked() == 1.0 and not observatory.exposure.is_running()
}
