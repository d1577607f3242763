// Handles one connection: it reads each line, parses it, and sends the reply.
import net
import tasks
import server/listener
import ./command { Command }
import ./observatory { ClientId }
import ./report
import ./state

const max_line_size = 256

// An idle connection outlasts the silence limit, so that its client can learn what it has lost.
pub fn options(max_silence: Duration) -> listener.Options {
  listener.Options {
    idle_timeout: max_silence + 60s,
    shutdown_timeout: 4s,
    files_per_connection: 0,
    limits: tasks.Limits { cpu: :per_slice(10s), memory: (1 << 20) + 16 * max_line_size },
  }
}

pub fn handle_connection(edit connection: listener.Connection) {
  client = state.connect()
  loop {
    connection.mark_idle()  // A shutdown doesn't wait for a connection that is between requests.
    line = connection.read_line(max_line_size)
    request = command.parse(line) catch problem {
      connection.send("error {problem.name}\n")

      // This closes the connection, since the client may be speaking some other protocol.
      if problem is :unknown_command { return }
      continue
    }

    connection.send("{answer(client.id, request)}\n")
  }
}

fn answer(client: ClientId, request: Command) -> Text {
  state.at_present(observatory => {
    observatory.obey(client, request) catch refusal {
      return report.refused(observatory, request, refusal)
    }

    report.accepted(observatory, client, request)
  })
}

// The listener calls this whenever a connection ends, unless handle_connection returned normally.
pub fn send_goodbye(socket: net.Conn, reason: listener.EndReason) {
  match reason {
    :full => _ = Net.write(socket, "error server_full\n")
    :too_long => _ = Net.write(socket, "error line_too_long\n")
    :idle => _ = Net.write(socket, "error idle\n")
    :draining | :stopped(_) | :closed | :aborted => {}
  }
}
