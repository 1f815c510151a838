// A subscriber's connection: its subscriptions, its pasts, and the events from its outbox.
import shared_state
import tasks
import server/listener
import ./broker { Shared }
import ./memory
import ./past { Past }
import ./protocol { Command, Refusal, event_line, max_line_size }
import ./shutdown
import ./subscribers { SubscriberId }
import ./talk { allow_silence, reply_to }

// However the connection ends, even in a panic, this is dropped and its subscriptions end.
unique type Subscriber { id: SubscriberId } cleanup leave(id)

fn leave(id: SubscriberId) {
  // In a shutdown, tidying up would only take time from the other subscribers.
  if listener.is_stopping() { return }
  for key in shared_state.change(Shared, (state, _) => state.leave(id)) {
    _ = tasks.yield_now()
    if listener.is_stopping() { return }
    shared_state.change(Shared, (state, _) => state.close_if_unwanted(key))
  }
}

pub fn serve_subscriber(edit connection: listener.Connection, first_line: [u8]) {
  // Nothing that a subscriber does can stop the broker.
  claim before broker.Broker.stop(_, _) { listener.Connection.read_line_or failed :draining }

  allow_silence(edit connection)
  subscriber = Subscriber { id: shared_state.change(Shared, (state, _) => state.join()) }
  id = subscriber.id
  answer_subscriber(edit connection, first_line, id)
  while not shared_state.read(Shared, state => state.has_stopped) {
    send_output(edit connection, id)
    input = connection.read_line_or(
      max_line_size,
      subscribers.output_for(id),
      () => shared_state.read(Shared, state => state.has_stopped or state.has_output(id)),
    ) catch :draining {
      // The listener may hear of the shutdown first.
      shared_state.change(Shared, (state, tx) => state.stop(edit tx))
      break
    }

    if input is some(line) { answer_subscriber(edit connection, line, id) }
  }

  shutdown.finish_drawings(edit connection, id)
}

// Sends what's in the outbox. `lost` is a sensor whose past couldn't be finished. Its present would
// leave a hole, so its lines are left out, and the subscriber is then cut off.
pub fn send_output(edit connection: listener.Connection, id: SubscriberId, lost: Str? = none) {
  // What's taken from the outbox is sent, and a subscriber that has lost a line is cut off.
  claim before listener.Connection.send(_, bytes) {
    last broker.Broker.take_output(_, taken_for) returned output
      and taken_for == id
      and if lost is some(name) {
        bytes == protocol.without_events_of(name, output.text)
      } else {
        bytes == output.text
      }
  }

  claim if succeeds or fails :too_slow { listener.Connection.send.calls.size == 1 }
  claim if succeeds {
    lost is none and last broker.Broker.take_output returned output and not output.is_last
  }

  output = shared_state.change(Shared, (state, _) => state.take_output(id))
  if lost is some(name) {
    connection.send(protocol.without_events_of(name, output.text))
    fail Refusal.too_slow
  }

  connection.send(output.text)
  connection.mark_idle()
  if output.is_last { fail Refusal.too_slow }
}

fn answer_subscriber(edit connection: listener.Connection, line: [u8], id: SubscriberId) {
  run_subscriber_command(edit connection, protocol.parse_command(line), id) catch Refusal(refusal) {
    connection.send(reply_to(refusal))
  }
}

fn run_subscriber_command(
  edit connection: listener.Connection,
  command: Command,
  id: SubscriberId,
) {
  // A subscriber whose past is cut off is first sent what's waiting of its other sensors.
  claim if fails :too_slow { send_output(_, id, _) failed :too_slow }
  claim before send_output(_, _, lost) { command is :subscribe(name, _, _) and lost == name }

  :subscribe(name, tolerance, from) = command else fail Refusal.bad_command
  if not memory.admits_subscription(id) { fail Refusal.full }
  if from is some(time) {
    past =
      shared_state.change(Shared, (state, _) => state.subscribe_from(id, name, tolerance, time))
    send_past(edit connection, id, name, past) catch Refusal.too_slow {
      send_output(edit connection, id, lost: name)
    }
  } else {
    first = shared_state.change(Shared, (state, _) => state.subscribe(id, name, tolerance))
    connection.send("ok {name}\n{event_line(name, first)}")
  }
}

// Meanwhile, the present waits in the outbox. The first batch is drawn before any wait, since the
// sensor's next reading may make it forget its oldest.
fn send_past(edit connection: listener.Connection, id: SubscriberId, name: Str, take past: Past) {
  claim broker.Broker.take_output never called

  var lines = "ok {name}\n"
  if past.starts_with_outage { lines.add(event_line(name, :outage)) }
  loop {
    (advanced, events) = shared_state.read(Shared, state => state.draw(id, name, copy past))
    past = advanced
    for event in events { lines.add(event_line(name, event)) }
    if past.is_complete() { break }
    connection.send(replace(edit lines, ""))
    if not tasks.yield_now() { fail listener.EndReason.aborted }
  }

  connection.send("{lines}live {name}\n")
}
