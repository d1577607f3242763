// These tests run the real main on a simulated network and clock, so a wait takes no time and a
// race can be repeated.
import tasks
import time
import server/scenarios { checkpoint, close, move_clock, send_sigterm, wait, write_bytes }
import ./helpers { field, night, number }

fn with_server(flags: [Str] = [], scenario: fn()) {
  settings: List<Str> = ["--listen", "127.0.0.1:8090", "--start", night]
  scenarios.run(main, settings: settings + flags, scenario)
}

// Sends a line on the named connection, which stays open, and returns the reply.
fn ask(connection: Str, line: Str) -> Text {
  write_bytes(connection, "{line}\n", 1s).bytes().utf8_lossy().trim()
}

fn poll() -> Text { ask("watcher", "poll") }

// Has the client "a" take control and open the shutter.
fn open_up() {
  expect ask("a", "control") == "ok"
  expect ask("a", "open") == "ok shutter_left=20.0"
  wait(20s)
  expect field(poll(), "shutter") == "open"
}

fn start_exposing() {
  open_up()
  _ = ask("a", "goto 1 60")
  wait(25s)
  expect ask("a", "expose 600") == "ok exposure_left=600.0"
}

// --- Options and polls ---

test "the observatory's clock starts where it's told, and runs at its own speed" with scenarios {
  with_server(["--speed", "60"], () => {
    expect field(ask("a", "poll"), "time").starts_with("2027-01-08T06:16:")
    wait(30s)
    move_clock(-5h)  // The machine's date has no effect.
    reply = ask("a", "poll")
    expect field(reply, "time").starts_with("2027-01-08T06:46:")
    now = time.parse(field(reply, "time")) else panic("not a time")
    solar_hours = (now - (time.parse(night) else panic("not a time"))).float_seconds() / 3600.0
    expect number(reply, "lst").is_near(5.9986 + solar_hours * 1.002738, 0.0001)
  })
}

test "the site is where it's told, and the clock starts now unless it's told" with scenarios {
  settings: List<Str> = ["--listen", "127.0.0.1:8090", "--latitude=-30.25", "--longitude=149"]
  scenarios.run(main, settings: settings, () => {
    reply = ask("a", "poll")
    expect reply.contains("dec=-90.00000 alt=30.25000 az=180.00000")

    now = time.parse(field(reply, "time")) else panic("not a time")
    expect (Clock.now() - now).float_seconds().abs() < 1.0
    solar_hours = (now - (time.parse(night) else panic("not a time"))).float_seconds() / 3600.0
    lst = 5.9986 + solar_hours * 1.002738 + (149.0 + 111.6) / 15.0
    expect number(reply, "lst").is_near(lst.floor_mod(24.0), 0.001)
  })
}

// The angles were worked out apart from the program, from the hardware in README.md.
test "a poll of the parked telescope gives every field" with scenarios {
  with_server(() => {
    reply = ask("a", "poll")
    expect reply
      == [
        "ok time={field(reply, "time")} lst={field(reply, "lst")} control=free mount=parked",
        "ra={field(reply, "ra")} dec=90.00000 alt=32.00000 az=0.00000",
        "hour_axis=0.00000 dec_axis=0.00000 side=east slew_left=0.0 flip_in=none sets_in=none",
        "dome_az=8.64733 dome_left=0.0 crossing_az=8.64733 crossing_alt=57.85358",
        "shutter=closed shutter_left=0.0 closed_by=startup rain=off blocked=1.000",
        "exposure=none exposure_left=0.0 dome_jam=off mount_jam=off exposure_blocked=none",
      ].join(" ")
  })
}

// --- Lines that are written wrongly ---

test "a line that's written wrongly doesn't break the silence, or close the connection"
    with scenarios {
  line = each("", "poll now", "goto 25 0", "expose 0", "offset 301 0", "rain")
  with_server(() => {
    open_up()
    expect ask("a", "poll").starts_with("ok ")
    wait(29s)
    expect ask("a", line) == "error bad_arguments"
    expect field(poll(), "shutter") == "open"
    wait(1s)
    expect field(poll(), "closed_by") == "silence"

    reply = write_bytes("a", "open\n", 1s)
    expect reply.bytes() == "error not_in_control\n" and not reply.is_closed()
  })
}

test "a jam that's written wrongly changes nothing, and leaves the connection open" with scenarios {
  with_server(() => {
    expect ask("b", "jam dome 1000") == "ok"
    for line in [
      "jam", "jam shutter", "jam dome 0", "jam dome -1", "jam dome 5 5", "unjam", "unjam dome 5",
      "unjam shutter",
    ] {
      reply = write_bytes("b", "{line}\n", 1s)
      expect reply.bytes() == "error bad_arguments\n" and not reply.is_closed()
      expect number(ask("b", "poll"), "dome_jam") > 990.0 and field(poll(), "mount_jam") == "off"
    }
  })
}

test "an offset that's written wrongly changes nothing, and leaves the connection open"
    with scenarios {
  with_server(["--silence", "24h"], () => {
    open_up()
    _ = ask("a", "goto 5 10")
    wait(80s)
    for line in [
      "offset", "offset 5", "offset 1 2 3", "offset 300.1 0", "offset 0 -301", "offset nan 0",
      "offset 00:00:05 0",
    ] {
      reply = write_bytes("a", "{line}\n", 1s)
      expect reply.bytes() == "error bad_arguments\n" and not reply.is_closed()
      expect ask("a", "poll").contains("mount=tracking ra=5.000000 dec=10.00000")
    }

    expect ask("a", "offset +0.5 -300") == "ok"
    expect ask("a", "poll").contains("mount=tracking ra=5.000009 dec=9.91667")
  })
}

test "a degree sign in Latin-1 is a bad argument, and doesn't cost the exposure" with scenarios {
  with_server(() => {
    start_exposing()
    reply = write_bytes("a", concat(["goto 5.5 20", [0xb0], "\n"]), 1s)
    expect reply.bytes() == "error bad_arguments\n" and not reply.is_closed()
    expect field(poll(), "exposure") == "running"
  })
}

test "a line that isn't a command closes the connection" with scenarios {
  with_server(() => {
    unknown = write_bytes("a", "hello\npoll\n", 1s)
    expect unknown.bytes() == "error unknown_command\n" and unknown.is_closed()

    long = write_bytes("b", "poll{" ".repeat(300)}\n", 1s)
    expect long.bytes() == "error line_too_long\n" and long.is_closed()
  })
}

// --- Idle connections and shutdown ---

test "a connection is closed once it's been idle for a minute longer than the silence limit"
    with scenarios {
  silence = each(1s, 30s, 5m)
  last_sent = each("", "poll\n", "control\n", "pol")
  with_server(["--silence", "{silence}", "--speed", each("1", "10")], () => {
    expect not write_bytes("a", last_sent, 100ms).is_closed()
    wait(silence + 59s)
    expect not write_bytes("a", "", 500ms).is_closed()
    end = write_bytes("a", "", 1s)
    expect end.is_closed() and end.bytes() == "error idle\n"
  })
}

test "an idle watcher is told why it's closed, and one that keeps polling can still make it rain"
    with scenarios {
  with_server(["--silence", "1s"], () => {
    expect ask("b", "poll").starts_with("ok ")
    for _ in 0..2 {
      expect ask("c", "poll").starts_with("ok ")
      wait(30s)
    }

    expect ask("c", "poll").starts_with("ok ")
    end = write_bytes("b", "", 1s)
    expect end.is_closed() and end.bytes() == "error idle\n"
    wait(4s)
    expect ask("c", "rain on") == "ok"
  })
}

type Sent = command | part_of_a_line | bad_arguments | unknown_command | long_line

// Returns the bytes, and the reply to them.
table Sent.exchange(self) -> (Text, Text) {
  :command         => ("control\n", "ok\n")
  :part_of_a_line  => (" ", "")
  :bad_arguments   => ("poll now\n", "error bad_arguments\n")
  :unknown_command => ("hello\n", "error unknown_command\n")
  :long_line       => ("x".repeat(300), "error line_too_long\n")
}

type PauseSeconds = Int where 0 <= it <= 100

test "whatever a client sends and however it pauses, it's never closed without the true reason" (
  steps: List<(Sent, PauseSeconds)>,
) with scenarios {
  with_server(() => {
    for (sent, pause) in steps.first_items(20) {
      (bytes, wanted) = sent.exchange()
      reply = write_bytes("a", bytes, 100ms)
      expect reply.bytes() == wanted
      expect reply.is_closed() == (sent is :unknown_command | :long_line)
      if reply.is_closed() { return }

      heard = write_bytes("a", "", Duration.from_seconds(pause))
      expect heard.is_closed() == (pause >= 90)
      expect heard.bytes() == if heard.is_closed() { "error idle\n" } else { "" }
      if heard.is_closed() { return }
    }
  })
}

// The real server has room for too many connections for a scene to fill it.
fn serve_one_connection() -> u8 {
  site = Site { latitude: 0, longitude: 0 }
  with Shared = state.new(Observatory(site, Clock.now(), 300), 1) {
    _ = listener.serve(
      "127.0.0.1",
      8090,
      listener.Options { ..talk.options(30s), max_connections: 1 },
      _ => {},
      connection => talk.handle_connection(edit connection),
      talk.send_goodbye,
    )
  }

  0
}

test "a connection that's closed short of the idle limit isn't told that it's idle" with scenarios {
  is_shutdown = each(false, true)
  last_sent = each("", "pol")
  scenarios.run(serve_one_connection, () => {
    expect not write_bytes("unused", last_sent, 10s).is_closed()
    if is_shutdown { send_sigterm() } else { expect ask("newcomer", "control") == "ok" }

    end = write_bytes("unused", "", 5s)
    expect end.is_closed() and end.bytes() == if is_shutdown { "" } else { "error server_full\n" }
  })
}

test "a shutdown doesn't wait for an idle client" with scenarios {
  with_server(() => {
    expect ask("a", "poll").starts_with("ok ")
    since = checkpoint()
    send_sigterm()
    expect since.exit_codes() == [0]
    expect checkpoint().at - since.at < 1000
  })
}

// --- Control ---

test "of clients that ask at once, just one gets control" with scenarios {
  with_server(() => {
    replies = simulate(only: [], () => tasks.map_index(3, i => ask("client-{i}", "control")))
    expect replies.sorted() == ["error control_taken", "error control_taken", "ok"]
  })
}

test "only the controller may move the telescope" with scenarios {
  with_server(() => {
    expect ask("a", "control") == "ok"
    for line in [
      "goto 6 30", "offset 1 1", "park", "stop", "release", "open", "close", "expose 1", "abort",
    ] {
      expect ask("b", line) == "error not_in_control"
    }

    expect field(ask("b", "poll"), "control") == "taken"
    close("b")
    expect field(ask("a", "poll"), "control") == "yours"
  })
}

test "watchers that come and go at once don't disturb an exposure" with scenarios {
  with_server(["--silence", "5m"], () => {
    start_exposing()
    lines = [
      "poll", "control", "release", "stop", "abort", "close", "rain off", "park now", "hello",
    ]
    _ = simulate(only: [], () => tasks.map_index(lines.size, i => {
      _ = ask("watcher-{i}", lines[i])
      close("watcher-{i}")
    }))

    wait(1s)
    reply = ask("a", "poll")
    expect reply.contains("control=yours mount=tracking ra=1.000000 dec=60.00000")
    expect reply.contains("closed_by=none rain=off blocked=0.000 exposure=running")
  })
}

test "control ends with a release, a disconnection or a silence" with scenarios {
  with_server(() => {
    expect ask("a", "control") == "ok"
    expect ask("a", "release") == "ok"
    expect ask("b", "control") == "ok"
    close("b")
    wait(100ms)
    expect ask("a", "control") == "ok"

    // A refused command is a sign of life too.
    wait(29s)
    expect ask("a", "goto 18 0") == "error below_horizon"
    wait(29s)
    expect ask("c", "control") == "error control_taken"
    wait(1s)
    expect ask("a", "park") == "error not_in_control"
    expect ask("c", "control") == "ok"
  })
}

test "a controller that leaves closes the shutter at once" with scenarios {
  with_server(() => {
    open_up()
    close("a")
    wait(100ms)
    expect field(poll(), "closed_by") == "disconnect"

    wait(20s)
    open_up()
    expect ask("a", "release") == "ok"
    expect field(poll(), "closed_by") == "release"
  })
}

test "a controller that the server hangs up on loses the shutter at once" with scenarios {
  line = each("hello", "x".repeat(257))
  with_server(() => {
    start_exposing()
    expect write_bytes("a", "{line}\n", 1s).is_closed()
    expect field(poll(), "control") == "free"
    expect field(poll(), "shutter") == "closing"
    expect field(poll(), "exposure") == "interrupted_by_disconnect"
  })
}

// --- Silence ---

test "a silent controller loses the shutter, however much others poll" with scenarios {
  with_server(["--speed", each("1", "10")], () => {
    open_up()
    expect ask("a", "poll").starts_with("ok ")
    wait(29s)
    expect field(poll(), "shutter") == "open"
    _ = write_bytes("a", "pol", 100ms)  // Part of a line doesn't count.
    wait(1s)
    expect field(poll(), "closed_by") == "silence"

    expect field(ask("a", "l"), "control") == "free"
    expect ask("a", "control") == "ok"
    wait(20s)
    expect field(poll(), "shutter") == "closed"
  })
}

test "a silence limit that isn't a whole number of ticks is given in full" with scenarios {
  with_server(["--silence", "1.25s"], () => {
    wait(each(0ms, 20ms, 40ms, 60ms, 80ms))  // One of these is late in a tick.
    expect ask("a", "control") == "ok"
    wait(1130ms)  // `ask` itself takes a little over 100 ms.
    expect ask("a", "open") == "ok shutter_left=20.0"
  })
}

type SilenceMs = Int where 1000 <= it <= 3000

test "a controller may be silent for its whole limit, and not for two ticks more" (
  limit_ms: SilenceMs,
  starts_after_ms: u8,
) with scenarios {
  limit = Duration.from_ms(limit_ms)
  speed = each(1, 3)
  with_server(["--silence", "{limit}", "--speed", "{speed}"], () => {
    wait(Duration.from_ms(starts_after_ms))
    expect ask("a", "control") == "ok"
    wait(limit - 110ms)  // `ask` itself takes from 100 to 110 ms.
    expect ask("a", "abort") == "ok"
    wait(limit - 100ms + 200ms / speed)
    expect ask("a", "abort") == "error not_in_control"
  })
}

test "an offset that's refused still breaks the silence" with scenarios {
  with_server(() => {
    expect ask("a", "control") == "ok"
    wait(29s)
    expect ask("a", "offset 1 1") == "error not_tracking"
    wait(29s)
    expect field(ask("a", "poll"), "control") == "yours"
  })
}

test "a controller that keeps polling keeps its connection and its exposure" with scenarios {
  with_server(() => {
    start_exposing()
    for _ in 0..21 {
      wait(29s)
      expect field(ask("a", "poll"), "control") == "yours"
    }

    expect field(ask("a", "poll"), "exposure") == "done"
  })
}

// --- The mount ---

test "the controller slews to a star, and anyone can watch" with scenarios {
  with_server(["--silence", "5m"], () => {
    expect poll().contains("dec=90.00000 alt=32.00000 az=0.00000")
    expect ask("a", "control") == "ok"
    expect ask("a", "goto 18 0") == "error below_horizon"
    expect ask("a", "goto 25 0") == "error bad_arguments"

    // This is two hours short of the meridian, and may go an hour past it.
    plan = ask("a", "goto 08:00:00 -10:30:00")
    expect field(plan, "side") == "west"
    expect field(plan, "slew_left") == "33.5"
    expect number(plan, "flip_in").is_near(3.0014 * 3590.17, 2.0)
    expect field(poll(), "mount") == "slewing"

    wait(34s)
    expect poll().contains("mount=tracking ra=8.000000 dec=-10.50000")
    expect field(poll(), "dec_axis") == "-100.50000"
    expect number(poll(), "hour_axis").is_near(60.12, 0.01)
    expect ask("a", "stop") == "ok"
    expect field(poll(), "mount") == "stopped"
    expect ask("a", "park") == "ok side=west slew_left=33.5 flip_in=none sets_in=none"
    wait(34s)
    expect field(poll(), "mount") == "parked"
  })
}

test "a slew halts partway if its star sets first" with scenarios {
  with_server(() => {
    expect ask("a", "control") == "ok"
    expect ask("a", "goto 0.0005 0") == "ok side=east slew_left=6.8 flip_in=none sets_in=6.7"
    wait(7s)
    expect field(poll(), "mount") == "stopped"
    expect field(poll(), "dec") == "69.90000"
    expect ask("a", "expose 1") == "error not_tracking"
  })
}

test "a mount that's stopped on the pole keeps its side and its coordinates" with scenarios {
  with_server(() => {
    expect ask("a", "control") == "ok"
    expect field(ask("a", "goto 9 90"), "side") == "west"
    wait(20s)
    expect ask("a", "stop") == "ok"
    expect field(poll(), "side") == "west"
    expect number(ask("a", "poll"), "ra").is_near(9.0, 0.001)
  })
}

// --- The shutter ---

test "the light comes in as the shutter opens" with scenarios {
  with_server(() => {
    expect ask("a", "poll").contains("closed_by=startup rain=off blocked=1.000")
    expect ask("a", "control") == "ok"
    _ = ask("a", "open")
    wait(4s)
    expect field(poll(), "shutter") == "opening"
    expect 0.2 < number(ask("a", "poll"), "blocked") < 0.5
    wait(16s)
    expect field(poll(), "blocked") == "0.000"
    expect ask("a", "close") == "ok shutter_left=20.0"
  })
}

test "rain closes the shutter, and it stays closed until it's told to open" with scenarios {
  with_server(["--silence", "1h"], () => {
    open_up()
    expect ask("weather", "rain on") == "ok"
    expect field(poll(), "shutter") == "closing"
    expect ask("a", "open") == "error raining"
    expect ask("weather", "rain off") == "ok"
    wait(2m)
    expect ask("a", "poll").contains("shutter=closed shutter_left=0.0 closed_by=rain rain=off")
    open_up()
  })
}

test "rain wins a race with an order to open" with scenarios {
  with_server(() => {
    expect ask("a", "control") == "ok"
    requests = [("a", "open"), ("weather", "rain on")]
    _ = simulate(only: [], () => tasks.map(requests, ((client, line)) => ask(client, line)))
    wait(1s)
    expect field(poll(), "shutter") == "closed"
  })
}

// --- Exposures ---

test "an exposure waits for the mount, the shutter and the dome, and then counts down"
    with scenarios {
  with_server(["--silence", "5m"], () => {
    expect ask("a", "control") == "ok"
    expect ask("a", "expose 10") == "error not_tracking"
    _ = ask("a", "goto 5.5 20")
    expect ask("a", "expose 10") == "error not_tracking"
    wait(28s)
    expect ask("a", "expose 10") == "error shutter_not_open"
    _ = ask("a", "open")
    wait(20s)

    // This is a short way for the tube, and a long way for the slit.
    _ = ask("a", "goto 5.5 45")
    wait(9s)
    expect ask("a", "expose 10") == "error dome_turning"
    wait(20s)
    expect ask("a", "expose 10") == "ok exposure_left=10.0"
    for line in ["expose 1", "goto 6 0", "park"] { expect ask("a", line) == "error exposing" }

    wait(5s)
    expect 4.0 < number(ask("a", "poll"), "exposure_left") < 5.0
    wait(5s)
    expect ask("a", "poll").ends_with(
      "blocked=0.000 exposure=done exposure_left=0.0 dome_jam=off mount_jam=off exposure_blocked=0.000"
    )
  })
}

test "an exposure that would span a flip is refused, and fits once the star is sent again"
    with scenarios {
  with_server(["--silence", "5m", "--speed", "10"], () => {
    open_up()
    expect field(ask("a", "goto 6.5 32"), "side") == "west"
    wait(10s)
    expect ask("a", "expose 3600").starts_with("error flip_needed flip_in=26")

    // The other side comes within reach 20 minutes before the meridian.
    wait(30s)
    expect field(ask("a", "goto 6.5 32"), "side") == "east"
    wait(10s)
    expect ask("a", "expose 36000").starts_with("error star_sets sets_in=28")
    expect ask("a", "expose 3600") == "ok exposure_left=3600.0"
  })
}

test "an exposure that's cut short says why" with scenarios {
  (line, outcome) = each(
    ("abort", "aborted"),
    ("stop", "aborted"),
    ("close", "interrupted_by_command"),
    ("release", "interrupted_by_release"),
    ("rain on", "interrupted_by_rain"),
    ("jam mount", "interrupted_by_jam"),
    ("poll", "interrupted_by_silence"),
  )

  with_server(() => {
    start_exposing()
    expect ask("a", line).starts_with("ok")
    wait(31s)
    expect field(poll(), "exposure") == outcome
  })
}

// --- The dome ---

test "the dome turns to the line of sight, and not to the star's azimuth" with scenarios {
  with_server(["--silence", "5m"], () => {
    expect ask("a", "control") == "ok"
    _ = ask("a", "goto 5.5 20")
    expect number(ask("a", "poll"), "dome_left") > 30.0

    wait(1m)
    reply = ask("a", "poll")
    expect field(reply, "dome_left") == "0.0"
    expect field(reply, "dome_az") == field(reply, "crossing_az")
    expect number(reply, "az") - number(reply, "dome_az") > 30.0
  })
}

test "a client that waits out dome_left can start its exposure" with scenarios {
  with_server(["--silence", "5m"], () => {
    open_up()

    // This star's light passes near the top of the dome, where its azimuth changes quickly.
    _ = ask("a", "goto 7 40")
    dome_left = number(ask("a", "poll"), "dome_left")
    wait(Duration.from_float_seconds(dome_left) else panic("it's under a minute"))
    expect ask("a", "expose 10") == "ok exposure_left=10.0"
  })
}

// --- Offsets ---

test "of offsets that race with other clients, only the controller's counts" with scenarios {
  with_server(() => {
    start_exposing()
    requests = [("a", "offset 54 36"), ("b", "offset -54 -36"), ("c", "jam dome"), ("d", "poll")]
    replies = simulate(only: [], () => tasks.map(requests, ((client, line)) => ask(client, line)))
    expect replies[..3] == ["ok", "error not_in_control", "ok"]
    expect field(replies[3], "mount") == "tracking"
    expect ask("a", "poll").contains("mount=tracking ra=1.001000 dec=60.01000")
    expect field(poll(), "exposure") == "running"
  })
}

// --- Jams ---

test "jams outlast connections and controllers, and don't keep the shutter open" with scenarios {
  with_server(() => {
    start_exposing()
    expect ask("a", "jam mount 5") == "ok"
    expect ask("b", "jam dome") == "ok"
    close("a")
    close("b")
    wait(21s)
    expect ask("c", "control") == "ok"
    expect ask("c", "park") == "error mount_jammed"
    reply = ask("c", "poll")
    expect reply.contains("shutter=closed shutter_left=0.0 closed_by=disconnect")
    expect reply.contains("dome_jam=on mount_jam=on")
  })
}

test "a jam wins a race with an order to move, and with a later jam" with scenarios {
  with_server(() => {
    expect ask("a", "control") == "ok"
    requests = [("a", "goto 5 10"), ("b", "jam mount"), ("c", "jam mount 60"), ("d", "unjam dome")]
    _ = simulate(only: [], () => tasks.map(requests, ((client, line)) => ask(client, line)))
    expect field(poll(), "mount_jam") == "on"
    halted_at = field(poll(), "dec_axis")
    expect ask("b", "unjam mount") == "ok"
    wait(10s)
    expect field(poll(), "dec_axis") == halted_at and field(poll(), "sets_in") == "none"
  })
}
