// Exchanges that need exact times, which a scene in main.tests can't give, since each of its
// commands takes about a tick. Times are the observatory's, from its start.
import time
import ./angle { degree }
import ./helpers { field, night, number }
import ./observatory { Observatory }
import ./sky { Site }
import ./state { Shared }
import ./ticks

const owner: ClientId = ClientId(1)
const watcher: ClientId = ClientId(2)

fn at_default_site() -> Observatory {
  start = time.parse(night) else panic("it's a time")
  Observatory(Site { latitude: 32 * degree, longitude: -1116 * degree / 10 }, start, 864_000)
}

with Shared = state.new(at_default_site(), 1)

fn ask(client: ClientId, line: Str) -> Text { answer(client, command.parse(line)) }

fn poll() -> Text { ask(watcher, "poll") }

fn send(client: ClientId, line: Str) { expect ask(client, line).starts_with("ok") }

fn skip_to(elapsed: Duration) {
  state.at_present(observatory => observatory.advance_to(ticks.covering(elapsed)))
}

fn start_observing(star: Str = "5 10") {
  for line in ["control", "open", "goto {star}"] { send(owner, line) }
}

fn expect_polled(fields: Str) {
  reply = poll()
  for wanted in fields.words() {
    (name, _) = wanted.cut('=')
    expect "{name}={field(reply, name)}" == wanted
  }
}

fn expect_angle(name: Str, degrees: F64) { expect number(poll(), name).is_near(degrees, 0.01) }

fn expect_share(name: Str, share: F64) { expect number(poll(), name).is_near(share, 0.005) }

fn expect_exposure_to_start(seconds: Int) {
  expect ask(owner, "expose {seconds}") == "ok exposure_left={seconds}.0"
}

// --- The mount ---

// Each star is 54 minutes short of the meridian, and only the second crosses it near the zenith.
test "a star has an hour on each side of the meridian below the pole, and 20 minutes above it" {
  (star, flip_in) = each(("18.9 60", 47514.9), ("6.9 60", 4432.9))
  send(owner, "control")
  expect ask(owner, "goto {star}").starts_with("ok side=west ")
  expect number(poll(), "flip_in").is_near(flip_in, 0.5)
}

test "the mount flips with nobody in control" {
  start_observing("6.5 32")
  skip_to(100s)
  send(owner, "release")
  skip_to(3020s)
  expect_polled("mount=slewing side=east")
  skip_to(3100s)
  expect_polled("control=free mount=tracking ra=6.500000 dec=32.00000 side=east dome_left=0.0")
  expect_polled("shutter=closed closed_by=release blocked=1.000")
}

test "parking from the west ends on the east" {
  start_observing("8 -10.5")
  skip_to(100s)
  send(owner, "park")
  skip_to(120s)
  expect_polled("mount=slewing side=west dec_axis=-40.50000 slew_left=13.5")
  skip_to(140s)
  expect_polled("mount=parked side=east hour_axis=0.00000 dec_axis=0.00000")
}

// --- The shutter ---

test "a shutter turns back from where it is" {
  for line in ["control", "open"] { send(owner, line) }
  skip_to(5s)
  expect ask(owner, "close") == "ok shutter_left=5.0"
  skip_to(7s)
  expect ask(owner, "open") == "ok shutter_left=17.0"
  skip_to(24s)
  expect_polled("shutter=open closed_by=none")
}

test "the first reason for closing the shutter stands" {
  for line in ["control", "open"] { send(owner, line) }
  skip_to(30s)
  send(owner, "rain on")
  skip_to(35s)
  expect ask(owner, "rain off") == "ok"
  expect ask(owner, "close") == "ok shutter_left=15.0"
  expect ask(owner, "release") == "ok"
  skip_to(50s)
  expect_polled("control=free shutter=closed closed_by=rain rain=off")
}

// --- Exposures ---

test "an exposure is the first reason to refuse a goto, until it's aborted" {
  start_observing()
  skip_to(100s)
  expect_exposure_to_start(10)
  expect ask(owner, "goto 18 0") == "error exposing"
  expect ask(owner, "abort") == "ok"
  skip_to(110s)
  expect ask(owner, "goto 18 0") == "error below_horizon"
  expect_polled("exposure=aborted exposure_left=0.0 exposure_blocked=0.000")
}

test "an exposure is refused for the dome before it's refused for the horizon" {
  start_observing()
  skip_to(30s)
  expect ask(owner, "expose 86400") == "error dome_turning"
  skip_to(100s)
  expect ask(owner, "expose 86400") == "error star_sets sets_in=19369.9"
}

// --- The dome catching up ---

test "an exposure may start in the same tick as an offset" {
  start_observing()
  skip_to(100s)
  expect ask(owner, "offset 10 0") == "ok"
  expect_polled("dome_left=0.1 blocked=0.000")
  expect_exposure_to_start(10)
  skip_to(111s)
  expect_polled("exposure=done exposure_blocked=0.000")
}

test "an exposure may start just after an offset across the top of the dome" {
  start_observing("4.1497 41.970")
  skip_to(120s)
  send(owner, "offset 0 150")
  skip_to(195s)
  expect ask(owner, "offset 0 -150") == "ok"
  expect_exposure_to_start(100)
  expect_polled("blocked=0.000")
  expect number(poll(), "dome_left").is_near(56.4, 0.5)
  skip_to(296s)
  expect_polled("exposure=done exposure_blocked=0.000")
}

test "an exposure may start while tracking outruns the slit at the top of the dome" {
  start_observing("4.1497 41.970")
  skip_to(210s)
  expect_polled("blocked=0.000")
  expect number(poll(), "dome_left").is_near(34.8, 0.5)
  expect_exposure_to_start(100)
  skip_to(311s)
  expect_polled("exposure=done exposure_blocked=0.000")
}

test "an exposure waits for the dome after a slew or a jam, even with an offset since" {
  start_observing()
  skip_to(30s)
  expect ask(owner, "offset 10 0") == "ok"
  expect ask(owner, "expose 10") == "error dome_turning"
  skip_to(100s)
  send(owner, "jam dome")
  skip_to(3700s)
  for line in ["unjam dome", "offset 5 5"] { expect ask(owner, line) == "ok" }
  expect ask(owner, "expose 10") == "error dome_turning"
  skip_to(3720s)
  expect ask(owner, "offset 10 0") == "ok"
  expect_exposure_to_start(10)
}

test "after a new goto, an exposure waits for the dome even once the light is clear" {
  start_observing()
  skip_to(100s)
  send(owner, "goto 5 70")
  for elapsed in [125s, 130s] {
    skip_to(elapsed)
    expect ask(owner, "expose 10") == "error dome_turning"
  }

  expect_polled("blocked=0.000")
  skip_to(140s)
  expect ask(owner, "offset 0 10") == "ok"
  expect_exposure_to_start(10)
}

test "a goto or a jam that moves nothing makes an exposure wait only if the slit is behind" {
  lines: List<Str> = each(["goto 4.1497 41.970"], ["jam dome", "unjam dome"])
  start_observing("4.1497 41.970")
  skip_to(120s)
  for line in lines + ["offset 10 0", "expose 1", "offset 0 0"] { send(owner, line) }

  skip_to(210s)
  for line in lines { send(owner, line) }
  for elapsed in [210s, 240s] {
    skip_to(elapsed)
    expect ask(owner, "expose 10") == "error dome_turning"
  }

  skip_to(250s)
  expect_exposure_to_start(10)
}

test "a dome that's behind stays ready through whatever isn't a goto, a flip or its own jam" {
  start_observing("4.1497 41.970")
  skip_to(205s)
  expect ask(owner, "goto 18 0") == "error below_horizon"
  for line in ["unjam dome", "unjam mount", "jam dome 5.1", "control"] { send(owner, line) }
  skip_to(210s)
  expect_exposure_to_start(1)

  skip_to(212s)
  send(owner, "unjam dome")
  expect ask(owner, "expose 1") == "error dome_turning"
}

// A flip takes a minute, which is longer than the dome needs.
test "a dither and an exposure may come on the very tick that a flip ends" {
  start_observing("6.5 32")
  skip_to(3020s)
  expect ask(owner, "expose 10") == "error not_tracking"
  skip_to(
    3020s + (Duration.from_float_seconds(number(poll(), "slew_left")) else panic("it's a minute"))
  )
  send(owner, "offset 10 0")
  expect_exposure_to_start(10)
}

// --- Offsets ---

test "an offset shifts the position, and the dome and the setting time go with it" {
  start_observing()
  skip_to(100s)
  expect number(poll(), "sets_in").is_near(19369.9, 0.3)
  expect ask(owner, "offset 150 -36") == "ok"
  expect_polled("mount=tracking slew_left=0.0")
  skip_to(101s)
  expect_polled("mount=tracking side=east ra=5.002778 dec=9.99000 dec_axis=80.01000 dome_left=0.0")
  expect number(poll(), "sets_in").is_near(19377.3, 0.3)
}

test "an offset replaces the one before, even within a tick" {
  start_observing()
  skip_to(100s)
  for line in ["offset 150 -36", "offset -54 7.2"] { expect ask(owner, line) == "ok" }
  skip_to(101s)
  expect_polled("ra=4.999000 dec=10.00200")
  send(owner, "offset 0 0")
  skip_to(102s)
  expect_polled("ra=5.000000 dec=10.00000")
}

test "an exposure goes on through an offset" {
  start_observing()
  skip_to(100s)
  send(owner, "expose 600")
  skip_to(200s)
  expect ask(owner, "offset 300 300") == "ok"
  skip_to(201s)
  expect_polled("ra=5.005556 dec=10.08333 exposure=running exposure_left=499.0")
  skip_to(700s)
  expect_polled("exposure=done exposure_blocked=0.000")
}

test "an offset outlasts a flip and a controller, but not a goto" {
  start_observing("6.5 32")
  skip_to(100s)
  for line in ["offset -54 36", "release"] { send(owner, line) }
  send(watcher, "control")
  skip_to(101s)
  expect_polled("side=west ra=6.499000 dec=32.01000")
  skip_to(3200s)
  expect_polled("mount=tracking side=east ra=6.499000 dec=32.01000")
  send(watcher, "goto 6.5 32")
  skip_to(3201s)
  expect_polled("ra=6.500000 dec=32.00000")
}

test "a goto that's refused doesn't change what an offset is added to" {
  start_observing()
  skip_to(100s)
  expect ask(owner, "goto 18 0") == "error below_horizon"
  send(owner, "offset -54 36")
  expect_polled("ra=4.999000 dec=10.01000")
}

test "an offset wraps at 24 hours, and may reach the pole but not pass it" {
  start_observing("0 89.9375")
  skip_to(100s)
  expect ask(owner, "offset -54 0") == "ok"
  expect ask(owner, "offset 0 226") == "error past_pole"
  skip_to(101s)
  expect_polled("ra=23.999000 dec=89.93750")
  expect ask(owner, "offset 0 225") == "ok"
  skip_to(102s)
  expect_polled("mount=tracking dec=90.00000")
}

// --- Refused offsets ---

test "an offset needs control, and a mount that's tracking" {
  start_observing()
  skip_to(10s)
  expect ask(owner, "offset 1 1") == "error not_tracking"
  expect ask(watcher, "offset 1 1") == "error not_in_control"
  skip_to(100s)
  expect_polled("ra=5.000000 dec=10.00000")
  (client, line) = each((watcher, "jam mount"), (owner, "stop"), (owner, "park"))
  send(client, line)
  for elapsed in [100s, 200s] {
    skip_to(elapsed)
    expect ask(owner, "offset 1 1") == "error not_tracking"
  }
}

test "an offset to below the horizon is refused" {
  start_observing("6 -57.95")
  skip_to(100s)
  expect ask(owner, "offset 0 -300") == "error below_horizon"
  skip_to(101s)
  expect_polled("mount=tracking dec=-57.95000")
}

// Here the zone begins at 95 degrees for declinations between 2 and 62, and at 105 for the rest.
test "an offset that would take the tube into the keep-out zone is refused" {
  (star, elapsed, refused, accepted) = each(
    ("6.5 32", 2996s, "-300 0", "300 0"),      // just before a flip
    ("7.5 1.99", 7800s, "0 36.1", "0 36"),     // 20 minutes before one
    ("6.5 1.99", 100s, "0 36.1", "0 36"),      // at the other end of the hour axis
    ("6.5 2.01", 2996s, "-300 -72", "0 -72"),  // across the zone's corner
  )
  start_observing(star)
  skip_to(elapsed)
  before = poll()
  expect ask(owner, "offset {refused}") == "error flip_needed"
  expect poll() == before

  side = field(poll(), "side")
  send(owner, "offset {accepted}")
  skip_to(elapsed + 100ms)
  expect_polled("mount=tracking side={side}")
}

test "an offset can get flip_needed when no flip is coming" {
  start_observing("6.7 2")
  skip_to(100s)
  expect_polled("flip_in=none")
  expect ask(owner, "offset 0 1") == "error flip_needed"
}

test "even an offset back to the star can be refused" {
  start_observing("7.5 2.01")
  skip_to(100s)
  send(owner, "offset 0 -60")
  skip_to(7000s)
  expect ask(owner, "offset 0 0") == "error flip_needed"
}

test "an offset is refused if it would bring a flip or the horizon into a running exposure" {
  (star, seconds, line, refusal) = each(
    ("6.5 32", 2890, "offset -300 0", "flip_needed"),
    ("7.5 1.99", 7000, "offset 0 37", "flip_needed"),
    ("0.5 0", 1680, "offset -300 0", "star_sets"),
    ("0 58.01", 22000, "offset 0 -300", "star_sets"),  // This star itself never sets.
  )
  start_observing(star)
  skip_to(100s)
  send(owner, "offset 1 1")
  skip_to(101s)
  send(owner, "expose {seconds}")
  before = poll()
  expect ask(owner, line) == "error {refusal}"
  expect poll() == before

  // Once the exposure is over, there's nothing to refuse it for.
  send(owner, "abort")
  expect ask(owner, line) == "ok"
}

test "a dome that faces away refuses no offset while it's jammed, or has yet to catch up" {
  send(watcher, "jam dome")
  start_observing()
  skip_to(100s)
  expect_polled("blocked=1.000")
  for line in ["offset 10 0", "unjam dome", "offset 0 10"] { expect ask(owner, line) == "ok" }
}

// --- Jams ---

test "a jam replaces one that's waiting, leaves one that has begun, and outlasts its client" {
  start_observing()
  send(watcher, "jam dome 50")
  skip_to(10s)
  send(watcher, "jam dome 100")
  send(watcher, "jam mount")
  state.at_present(observatory => observatory.disconnect(watcher))
  skip_to(60s)
  expect ask(owner, "poll").contains("dome_jam=50.0 mount_jam=on")

  send(owner, "jam mount 5")
  send(owner, "unjam dome")
  for elapsed in [61s, 200s] {
    skip_to(elapsed)
    expect ask(owner, "poll").contains("dome_jam=off mount_jam=on")
  }
}

test "the longest wait for a jam counts down like any other" {
  send(watcher, "jam dome 1152921504606")
  skip_to(1500ms)
  expect_polled("dome_jam=1152921504604.5")
}

// --- A jammed dome ---

fn jam_the_dome_in_an_exposure(seconds: Int) {
  start_observing()
  skip_to(100s)
  expect poll().ends_with("dome_jam=off mount_jam=off exposure_blocked=none")
  send(owner, "expose {seconds}")
  expect ask(watcher, "jam dome") == "ok"
}

test "an exposure goes on while the tube drifts behind a jammed dome" {
  jam_the_dome_in_an_exposure(3600)
  for elapsed in [100s, 1900s, 3700s] {
    skip_to(elapsed)
    expect_polled("dome_jam=on dome_left=none mount=tracking")
    expect_angle("dome_az", 165.24)
    if elapsed == 1900s { expect_polled("blocked=0.000 exposure_blocked=0.000") }
  }

  expect_polled("exposure=done")
  expect_share("blocked", 0.560)
  expect_share("exposure_blocked", 0.106)
  lost = field(poll(), "exposure_blocked")
  expect ask(owner, "expose 10") == "error dome_jammed"
  skip_to(4000s)
  expect field(poll(), "exposure_blocked") == lost
}

test "a dome that's freed catches up by itself" {
  jam_the_dome_in_an_exposure(3600)
  skip_to(3100s)
  expect ask(watcher, "unjam dome") == "ok"
  expect_share("blocked", 0.302)
  expect_share("exposure_blocked", 0.041)
  expect_polled("dome_jam=off dome_left=6.0")

  skip_to(3110s)
  expect_polled("blocked=0.000 exposure=running")
  skip_to(3700s)
  expect_polled("exposure=done")
  expect_share("exposure_blocked", 0.034)
  send(owner, "expose 10")
  expect_polled("exposure_blocked=0.000")
}

test "rain closes the shutter of a jammed dome" {
  jam_the_dome_in_an_exposure(600)
  skip_to(200s)
  send(watcher, "rain on")
  skip_to(220s)
  expect_polled("shutter=closed closed_by=rain exposure=interrupted_by_rain exposure_blocked=0.000")
  expect ask(owner, "expose 10") == "error shutter_not_open"
}

test "however an exposure is cut short, it keeps the share that it had lost by then" {
  jam_the_dome_in_an_exposure(3600)
  skip_to(3100s)
  lost = field(poll(), "exposure_blocked")
  send(owner, each("abort", "stop", "close", "release", "rain on", "jam mount"))
  skip_to(3700s)
  expect field(poll(), "exposure_blocked") == lost and lost != "0.000"
}

test "a jammed dome refuses an exposure even with its slit in place, but isn't the first reason" {
  jam_the_dome_in_an_exposure(10)
  expect ask(owner, "expose 10") == "error exposing"
  send(owner, "abort")
  for line in ["expose 10", "expose 86400"] { expect ask(owner, line) == "error dome_jammed" }
  send(owner, "goto 6 10")
  expect ask(owner, "expose 10") == "error not_tracking"
}

// --- A jammed mount ---

test "a mount that jams in a slew halts, and waits for an order once it's freed" {
  start_observing()
  is_timed = each(true, false)
  if is_timed {
    expect ask(watcher, "jam mount 10") == "ok"
    expect_polled("slew_left=26.7 mount_jam=10.0")
  }

  skip_to(10s)
  if not is_timed { expect ask(watcher, "jam mount") == "ok" }
  halted = "mount=stopped hour_axis=-30.00000 dec_axis=30.00000 sets_in=none"
  expect_polled("{halted} mount_jam=on")
  for line in ["goto 5 10", "goto 18 -60", "park"] {
    expect ask(owner, line) == "error mount_jammed"
  }

  expect ask(watcher, "park") == "error not_in_control"
  expect ask(owner, "expose 10") == "error not_tracking"
  skip_to(20s)
  expect ask(watcher, "unjam mount") == "ok"
  skip_to(100s)
  expect_polled("{halted} mount_jam=off")
  send(owner, "goto 5 10")
}

test "a mount that jams in a flip halts, and the dome turns to face it" {
  start_observing()
  send(owner, "goto 6.5 32")
  send(watcher, "jam mount 3010.2")
  skip_to(3100s)
  expect_polled("mount=stopped side=west dome_left=0.0 blocked=0.000")
  expect_angle("hour_axis", 54.80)
  expect_angle("dec_axis", -17.80)
}

test "a jammed mount gives up its parking, and still takes a stop" {
  start_observing()
  skip_to(10s)
  send(owner, "park")
  skip_to(15s)
  send(watcher, "jam mount")
  if each(true, false) { expect ask(owner, "stop") == "ok" }
  send(watcher, "unjam mount")
  skip_to(100s)
  expect_polled("mount=stopped hour_axis=-15.00000 dec_axis=15.00000 shutter=open")
}

test "a mount that jams in its parking place is still parked, but refuses to park" {
  send(owner, "control")
  expect ask(owner, "jam mount") == "ok"
  expect ask(owner, "park") == "error mount_jammed"
  expect_polled("mount=parked mount_jam=on")
  skip_to(1s)
  expect ask(owner, "unjam mount") == "ok"
  expect ask(owner, "park") == "ok side=east slew_left=0.0 flip_in=none sets_in=none"
}

test "an exposure that finishes just as the mount jams is done" {
  start_observing()
  skip_to(100s)
  send(watcher, "jam mount 60")
  send(owner, "expose 60")
  skip_to(160s)
  expect_polled("exposure=done mount=stopped")
  expect_angle("hour_axis", -74.35)
}

test "an exposure that the mount's jam will cut short is accepted, and then says so" {
  start_observing()
  skip_to(100s)
  send(watcher, "jam mount 59.9")
  send(owner, "expose 60")
  skip_to(160s)
  expect_polled("exposure=interrupted_by_jam shutter=open closed_by=none")
  expect ask(owner, "expose 10") == "error not_tracking"
}
