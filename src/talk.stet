// The start and the end of each connection, and what the two kinds of session have in common.
import net
import server/auth_throttle
import server/config
import server/listener
import ./broker
import ./home_session { serve_home }
import ./memory
import ./protocol { Refusal, max_line_size }
import ./seats { Seats }
import ./shutdown
import ./subscriber_session { serve_subscriber }

// A connection has no limit of its own on memory, since a home's task makes the lines for all of
// its subscribers, however many they are.
pub const options: listener.Options = listener.Options {
  shutdown_timeout: shutdown.listener_timeout,
  write_timeout: 10m,  // A thin connection can take minutes to show any progress.
  files_per_connection: 0,
  memory_per_connection: memory.per_connection,
}

pub fn handle_connection(edit connection: listener.Connection, tokens: config.Tokens) {
  // Only a connection that has given a home's token can speak for that home's sensors.
  claim before broker.Broker.publish(_, _, home, _, _) { is_signed_in(home) }
  claim before broker.Broker.declare_outage(_, _, home, _) { is_signed_in(home) }
  claim before broker.Broker.postpone_outage(_, home, _) { is_signed_in(home) }
  claim before broker.Broker.erase(_, _, home, _) { is_signed_in(home) }

  // Every subscriber has a seat, and no home needs one.
  claim before broker.Broker.join(_) { Seats.admit returned true }
  claim before serve_home(_, _) { Seats.admit never called }

  connection.mark_idle()
  line = connection.read_line(max_line_size)

  // A refusal that gets this far is the connection's last line.
  {
    match protocol.parse_command(line) {
      :publish(token) => serve_home(edit connection, sign_in(connection, token, tokens))
      :subscribe(..) => {
        if not Seats.admit(connection.socket) { fail Refusal.full }
        serve_subscriber(edit connection, line)
      }
      :reading(..) | :outage(_) | :erase(_) => fail Refusal.bad_command
    }
  } catch Refusal(refusal) {
    connection.send(refusal.line())
  }
}

spec fn is_signed_in(home: Str) -> Bool {
  any auth_throttle.verify_token_text returned outcome {
    outcome is :valid(owner) and owner == home
  }
}

// Returns the name of the home that the token belongs to.
fn sign_in(connection: listener.Connection, token: Str, tokens: config.Tokens) -> Text {
  match auth_throttle.verify_token_text(connection.socket, token, tokens) {
    :valid(home) => home
    :invalid => fail Refusal.bad_token
    :try_later => fail Refusal.try_later
  }
}

// A client may be quiet between lines for as long as it likes. TCP keepalive drops a dead one.
pub fn allow_silence(edit connection: listener.Connection) {
  connection.idle_timeout = forever
  connection.read_timeout = options.idle_timeout
}

// Returns the reply to a refused line. It fails if the line isn't a command, which ends the
// connection, since the client may be speaking some other protocol. So do a shutdown, and a
// past that has been forgotten or erased.
pub fn reply_to(refusal: Refusal) -> Text {
  if refusal is :bad_command | :shutting_down | :too_slow { fail refusal }
  refusal.line()
}

// The listener calls this whenever a connection ends, unless handle_connection returned normally.
pub fn send_goodbye(socket: net.Conn, reason: listener.EndReason) {
  match reason {
    :full => _ = Net.write(socket, Refusal.full.line())
    :too_long => _ = Net.write(socket, Refusal.bad_command.line())
    :draining | :idle | :stopped(_) | :closed | :aborted => {}
  }
}
