// Handles one connection: it reads each line, parses it, and sends the reply.
import net
import shared_state
import tasks
import server/config
import server/listener
import ./broker { Shared }
import ./protocol { Command, Refusal, max_line_size }

pub const options: listener.Options = listener.Options {
  shutdown_timeout: 4s,
  files_per_connection: 0,
  limits: tasks.Limits { cpu: :per_slice(10s), memory: 16 << 20 },
}

pub fn handle_connection(edit connection: listener.Connection) {
  loop {
    connection.mark_idle()  // A shutdown doesn't wait for a connection that is between requests.
    line = connection.read_line(max_line_size)
    reply = run_command(protocol.parse_command(line)) catch refusal {
      // The client may be speaking some other protocol.
      if refusal is :bad_command { return connection.send(refusal.line()) }
      refusal.line()
    }

    connection.send(reply)
  }
}

fn run_command(command: Command) -> Text {
  if not config.has_memory_for_growth() { fail Refusal.full }
  match command {
    :reading(sensor, reading) => {
      shared_state.change(Shared, (state, _) => state.publish(sensor, reading))
      "ok\n"
    }
  }
}

// The listener calls this whenever a connection ends, unless handle_connection returned normally.
pub fn send_goodbye(socket: net.Conn, reason: listener.EndReason) {
  match reason {
    :full => _ = Net.write(socket, Refusal.full.line())
    :too_long => _ = Net.write(socket, Refusal.bad_command.line())
    :draining | :idle | :stopped(_) | :closed | :aborted => {}
  }
}
