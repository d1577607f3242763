// The one observatory that all connections share, kept in step with the real clock.
import shared_state { SharedState }
import tasks
import ./observatory { ClientId, Observatory }
import ./ticks { Speed }

pub shared port Shared = SharedState<State>

pub type State {
  observatory: Observatory,
  started: MonotonicTime,
  speed: Speed,
  client_count: Int = 0,
}

pub fn new(observatory: Observatory, speed: Speed) -> SharedState<State> {
  shared_state.new(State { observatory, started: Clock.monotonic(), speed })
}

// Brings the observatory up to the present and then runs `action`, with nothing in between.
pub fn at_present<R: Owned>(action: pure fn(edit Observatory) -> R) -> R {
  shared_state.change(Shared, (state, _) => {
    state.observatory.advance_to(ticks.in_real_time(Clock.monotonic() - state.started, state.speed))
    action(edit state.observatory)
  })
}

// A connected client. However its connection ends, the observatory is told.
pub unique type Client { pub readonly id: ClientId } cleanup disconnect(id)

pub fn connect() -> Client {
  id = shared_state.change(Shared, (state, _) => {
    state.client_count += 1
    ClientId(state.client_count)
  })

  Client { id }
}

fn disconnect(id: ClientId) { at_present(observatory => observatory.disconnect(id)) }

// Keeps the simulation going between commands, so that none of them has much catching up to do.
// At the highest speed, each of these steps takes about 8 ms of an exposure behind a jammed dome.
pub fn keep_time() {
  while tasks.sleep(100ms) is :woke {
    at_present(_ => {})
  }
}
