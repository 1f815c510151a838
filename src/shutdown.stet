// What happens at SIGTERM: the broker stops, and each subscriber is sent its drawings' endings.
import runtime
import shared_state
import tasks
import server/config
import server/listener
import ./audiences { FeedKey }
import ./broker { Broker, Shared }
import ./protocol { event_line }
import ./subscriber_session { send_output }
import ./subscribers { SubscriberId }

// README.md promises an exit within 7 s. These three limits overlap, and don't add up. The latest
// that any of them ends is 6 s after the signal, which leaves a second to close the connections.

// The listener's `shutdown_timeout`. It keeps the last 0.6 s for itself, so a home or a past that's
// still under way is canceled 3.4 s after the signal.
pub const listener_timeout = 4s

// The endings are sent uncanceled, so that limit doesn't apply. They have this long from the
// signal, however late they begin.
const time_to_finish = 6s

// Within that time, a subscriber is dropped sooner if its connection takes nothing for this long.
const longest_last_stall = 3s

const batch_size = 64 << 10

// The listener wouldn't tell an idle subscriber of a shutdown until the busy ones had ended.
pub fn stop_at_sigterm() {
  claim before Broker.stop(_, _) { Signal.wait_for_term returned :stop }

  if Signal.wait_for_term() is :stop {
    shared_state.change(Shared, (state, tx) => state.stop(edit tx))
  }
}

pub fn finish_drawings(edit connection: listener.Connection, id: SubscriberId) {
  // A shutdown cancels a connection that was idle, after which its sends couldn't wait.
  since_signal = Duration.from_ms(runtime.read(:since_sigterm_ms) else 0)
  connection.write_timeout = longest_last_stall
  tasks.uncanceled(time_to_finish - since_signal, () => send_endings(edit connection, id))
}

fn send_endings(edit connection: listener.Connection, id: SubscriberId) {
  // An ending would leave a hole unless all that was in the outbox has been sent.
  claim before ending_lines(_) { send_output(_, id, _) returned _ }

  send_output(edit connection, id)
  var lines = ""
  for key in shared_state.read(Shared, state => state.feeds_of(id)) {
    if not tasks.yield_now() { fail listener.EndReason.aborted }
    lines.add(ending_lines(key))
    if lines.size >= batch_size { connection.send(replace(edit lines, "")) }
  }

  connection.send(lines)
  connection.mark_idle()  // Otherwise the listener takes the reply to be cut short, and resets.
}

// An ending can take a hundred times as long to work out as to send. So it's kept for the feed's
// other subscribers, if there's the memory.
fn ending_lines(key: FeedKey) -> Text {
  if shared_state.read(Shared, state => state.kept_ending(key)) is some(kept) { return kept }
  (name, feed) = key
  events = shared_state.read(Shared, state => state.ending(name, feed))
  lines = events.map(event => event_line(name, event)).join("")
  if config.has_memory_for_growth(lines.size) {
    shared_state.change(Shared, (state, _) => state.keep_ending(key, lines))
  }

  lines
}
