import cli
import net
import tasks
import server/listener
import ./angle
import ./observatory { Observatory }
import ./sky { Site }
import ./state { Shared }
import ./talk
import ./ticks

type DegreesNorth = F64 where -90.0 <= it <= 90.0
type DegreesEast = F64 where -180.0 <= it <= 180.0
type Silence = Duration where 1s <= it <= 24h

// Simulates a telescope and its dome, for testing observing software in daylight.
data Options is cli.Cli {
  listen: net.Address,              // where clients connect
  latitude: DegreesNorth = 32.0,    // the site's latitude, in degrees north
  longitude: DegreesEast = -111.6,  // the site's longitude, in degrees east
  start: Moment?,                   // the observatory's time at startup, if it isn't now
  speed: ticks.Speed = 1,           // how many times faster than real time it runs
  silence: Silence = 30s,           // how long the controlling client may be silent, in real time
}

fn Options.site(self) -> Site {
  Site {
    latitude: angle.from_degrees(@latitude) else panic("its type limits it"),
    longitude: angle.from_degrees(@longitude) else panic("its type limits it"),
  }
}

// The exit code is 2 for a bad option, and 1 for any other failure.
fn main() {
  options = cli.read<Options>("observatory")
  address = options.listen
  max_silent_ticks = ticks.covering(options.silence * options.speed)
  observatory = Observatory(options.site(), options.start else Clock.now(), max_silent_ticks)
  with Shared = state.new(observatory, options.speed) {
    has_listened = listener.serve(
      address.host,
      address.port,
      talk.options(options.silence),
      port => Console.line("listening on {address.line_with_port(port)}"),
      connection => talk.handle_connection(edit connection),
      talk.send_goodbye,
      background: state.keep_time,
    )
    if not has_listened { tasks.quit(1) }
  }
}
