// A check of the built server, for what a simulation can't show: real sockets, a real clock and
// load. It runs at the highest speed, where an hour takes 3.6 seconds. Each scene has a fresh
// server, whose sidereal time starts at 6 hours.
import exec
import net
import settings
import tasks
import unix

// Sends `count` copies of a command without waiting, and returns the replies.
fn ask(client: net.Conn, line: Str, count: Int = 1) -> Text {
  client.add("{line}\n".repeat(count).bytes)
  var replies = ""
  while replies.count("\n") < count {
    replies.add((client.next() else panic("the server hung up")).utf8_lossy())
  }

  replies
}

// Repeats a command until its reply has `wanted` in it.
fn ask_until(client: net.Conn, line: Str, wanted: Str) {
  deadline = Clock.monotonic() + 30s
  while not ask(client, line).contains(wanted) {
    if Clock.monotonic() > deadline { panic("{line} never gave {wanted}") }
    _ = tasks.sleep(10ms)
  }
}

// Returns a client that's in control, and has told the shutter to open.
fn open_up(port: net.Port) -> net.Conn {
  client = net.connect("127.0.0.1", port)
  for line in ["control", "open"] { ask_until(client, line, "ok") }
  client
}

fn observe_through_a_flip(port: net.Port) {
  client = open_up(port)

  // This star never sets, and is 2.5 hours short of the meridian when the server starts.
  ask_until(client, "goto 8.5 60", "side=west")
  ask_until(client, "expose 14400", "error flip_needed")
  ask_until(client, "poll", "side=east slew_left=0.0")
  ask_until(client, "expose 600", "ok")
  ask_until(client, "poll", "blocked=0.000 exposure=done")
  ask_until(client, "poll", "mount=tracking ra=8.500000 dec=60.00000")
}

fn hang_up_with_the_shutter_open(port: net.Port) {
  ask_until(open_up(port), "poll", "shutter=open ")  // Nothing keeps this client, so it hangs up.
  ask_until(net.connect("127.0.0.1", port), "poll", "closed shutter_left=0.0 closed_by=disconnect")
}

// This is the most work that a tick can be, since every one of them traces the light.
fn expose_behind_a_jammed_dome(port: net.Port) {
  client = open_up(port)
  for line in ["goto 5 10", "expose 5000"] { ask_until(client, line, "ok") }
  started = Clock.monotonic()
  ask_until(client, "jam dome", "ok")

  // Nobody polls meanwhile. A server that fell behind would have to catch up before it replied.
  _ = tasks.sleep(5100ms)
  reply = ask(client, "poll")
  if Clock.monotonic() - started > 6s { panic("the server didn't keep up") }
  if not reply.contains("exposure=done") or reply.contains("exposure_blocked=0.000") {
    panic("the exposure went wrong: {reply}")
  }
}

// These lines are as long as any can be, and would take the tube far away if they added up.
fn guide_as_fast_as_possible(port: net.Port) {
  client = open_up(port)

  // This star has passed the meridian, so no flip is near.
  for line in ["goto 5.5 80", "expose 3600"] { ask_until(client, line, "ok") }
  line = "offset 300 -300.{"0".repeat(240)}"
  for _ in 0..20 {
    if ask(client, line, 500) != "ok\n".repeat(500) { panic("an offset was refused") }
  }

  ask_until(client, "poll", "mount=tracking ra=5.505556 dec=79.91667")
  ask_until(client, "poll", "exposure=done")
}

fn poll_in_a_crowd(port: net.Port) {
  // The mount goes on tracking once this client has left.
  ask_until(open_up(port), "goto 5.5 80", "ok")
  _ = tasks.map_index(200, _ => {
    replies = ask(net.connect("127.0.0.1", port), "poll{" ".repeat(250)}", 50)
    if replies.count("ok time=") != 50 { panic("a poll went wrong") }
  })
}

// Waiting for the reply to `release` means that a client never races its own old connection.
fn reconnect_at_once(port: net.Port) {
  for _ in 0..1000 {
    client = net.connect("127.0.0.1", port)
    for line in ["control", "release"] {
      if ask(client, line) != "ok\n" { panic("{line} was refused") }
    }
  }
}

// The polls wait unread while the server is suspended, so they don't break the silence.
fn poll_through_a_pause(server: exec.Child, port: net.Port) {
  client = open_up(port)
  for line in ["goto 8.5 80", "expose 9000"] { ask_until(client, line, "ok") }
  if Exec.signal(server, :stop, false) is not :done { panic("the server wasn't suspended") }
  for _ in 0..6 {
    _ = tasks.sleep(500ms)
    client.add("poll\n".bytes)
  }

  if Exec.signal(server, :cont, false) is not :done { panic("the server wasn't resumed") }
  replies = ask(client, "poll")
  (first, _) = replies.cut('\n')
  if not first.contains("control=free") or not first.contains("exposure=interrupted_by_silence") {
    panic("the pause didn't count: {first}")
  }
}

fn expect_no_start(port: net.Port, options: [Text], exit_code: Int, cause: Str) {
  run = exec.run(server_command(port, options), timeout: 10s)
  errors = run.error.utf8_lossy()
  if run.code() != exit_code or not errors.contains(cause) or not run.unchecked_output.is_empty() {
    panic("it should have exited with {exit_code} for {cause}: {errors}")
  }
}

fn start_with_bad_options(port: net.Port) {
  for (name, value) in [("--speed", "1001"), ("--latitude", "90.1"), ("--silence", "500ms")] {
    expect_no_start(port, [name, value], exit_code: 2, cause: name)
  }
}

fn start_a_second_server(port: net.Port) {
  expect_no_start(port, [], exit_code: 1, cause: "already in use")
}

fn server_command(port: net.Port, options: [Text]) -> exec.Command {
  program = Env.get("PROGRAM") else panic("PROGRAM isn't set")
  usual: List<Text> = ["--listen", "127.0.0.1:{port}", "--start", "2027-01-08T06:16:00Z"]
  exec.any_program(program, usual + options)
}

// Gives a scene a server of its own, which then has to stop cleanly.
fn with_server<E>(port: net.Port, silence: Duration = 30s, scene: fn(exec.Child) fails E) {
  command = server_command(port, ["--speed", "1000", "--silence", "{silence}"])
  :started(server) = exec.start(command, exec.Start { output: :pipe, error: :inherit })
    else panic("the server didn't start")
  if Exec.stream(server, :output)?.next() is none { panic("the server didn't start") }
  scene(server)

  // On Windows, :term is a kill.
  stopped = exec.stop(server, :term, 10s)
  if stopped is not :exited(0) and Process.system() is not :windows {
    panic("the server didn't stop cleanly")
  }
}

fn main() {
  port = settings.port("PORT") else panic("PORT isn't set")
  start_with_bad_options(port)
  with_server(port, _ => start_a_second_server(port))
  with_server(port, _ => observe_through_a_flip(port))
  with_server(port, _ => hang_up_with_the_shutter_open(port))
  with_server(port, _ => expose_behind_a_jammed_dome(port))
  with_server(port, _ => guide_as_fast_as_possible(port))
  with_server(port, _ => reconnect_at_once(port))
  with_server(port, _ => poll_in_a_crowd(port))
  if Process.system() is not :windows {
    with_server(port, silence: 2s, server => poll_through_a_pause(server, port))
  }
}
