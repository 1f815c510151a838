// Handles one connection: it reads each line, parses it, and sends the reply.
import net
import runtime
import shared_state
import tasks
import server/auth_throttle
import server/config
import server/listener
import ./broker { Shared }
import ./changes { change_sensor, change_sensor_if_room, has_waited_for }
import ./outbox { max_outbox_size }
import ./past { Past }
import ./protocol { Command, Refusal, event_line, full_name, max_line_size }
import ./reading { Reading }
import ./seats { Seats }
import ./subscribers { SubscriberId }

// At a shutdown, the endings have this long from the signal, unless their subscriber stalls.
const time_to_finish = 6s
const longest_last_stall = 3s

const batch_size = 64 << 10

// A connection has no limit of its own on memory, since a home's task makes the lines for all of
// its subscribers, however many they are.
pub const options: listener.Options = listener.Options {
  shutdown_timeout: 4s,
  write_timeout: 10m,  // A thin connection can take minutes to show any progress.
  files_per_connection: 0,
  memory_per_connection: 4 * max_outbox_size,  // `room_to_grow` allows for the worst case.
}

pub fn handle_connection(edit connection: listener.Connection, tokens: config.Tokens) {
  // Only a connection that has given a home's token can speak for that home's sensors.
  claim before broker.Broker.publish(_, _, home, _, _) { is_signed_in(home) }
  claim before broker.Broker.declare_outage(_, _, home, _) { is_signed_in(home) }
  claim before broker.Broker.postpone_outage(_, home, _) { is_signed_in(home) }
  claim before broker.Broker.erase(_, _, home, _) { is_signed_in(home) }

  // Every subscriber has a seat, and no home needs one.
  claim before broker.Broker.join(_) { Seats.admit returned true }
  claim before serve_home(_, _) { Seats.admit never called }

  connection.mark_idle()
  line = connection.read_line(max_line_size)

  // A refusal that gets this far is the connection's last line.
  {
    match protocol.parse_command(line) {
      :publish(token) => serve_home(edit connection, sign_in(connection, token, tokens))
      :subscribe(..) => {
        if not Seats.admit(connection.socket) { fail Refusal.full }
        serve_subscriber(edit connection, line)
      }
      :reading(..) | :outage(_) | :erase(_) => fail Refusal.bad_command
    }
  } catch Refusal(refusal) {
    connection.send(refusal.line())
  }
}

spec fn is_signed_in(home: Str) -> Bool {
  any auth_throttle.verify_token_text returned outcome {
    outcome is :valid(owner) and owner == home
  }
}

// Returns the name of the home that the token belongs to.
fn sign_in(connection: listener.Connection, token: Str, tokens: config.Tokens) -> Text {
  match auth_throttle.verify_token_text(connection.socket, token, tokens) {
    :valid(home) => home
    :invalid => fail Refusal.bad_token
    :try_later => fail Refusal.try_later
  }
}

fn serve_home(edit connection: listener.Connection, home: Str) {
  allow_silence(edit connection)
  connection.send("ok {home}\n")
  loop {
    connection.mark_idle()  // A shutdown doesn't wait for a connection that is between requests.
    line = connection.read_line(max_line_size)
    connection.send(answer_home(line, home))
  }
}

fn answer_home(line: [u8], home: Str) -> Text {
  // A home isn't told that a reading was lost until its sensor's outage is declared or owed.
  claim before Refusal.line(refusal) {
    if refusal is :bad_value | :bad_time | :in_the_future | :full {
      protocol.sensor_of_reading(line) is some(sensor) and is_marked(home, sensor)
    }
  }

  // Nothing else that a home says puts a sensor out, unless it asks for that.
  claim before broker.Broker.declare_outage(_, _, _, sensor) {
    (last protocol.parse_command returned :outage(named) and named == sensor)
      or (protocol.sensor_of_reading(line) == sensor and has_lost_reading())
  }

  claim before broker.Broker.postpone_outage(_, _, sensor) {
    (last protocol.parse_command returned :outage(named) and named == sensor)
      or (protocol.sensor_of_reading(line) == sensor and has_lost_reading())
  }

  claim before broker.Broker.erase(_, _, _, sensor) {
    last protocol.parse_command returned :erase(named) and named == sensor
  }

  claim before subscribers.Subscribers.deliver(_, _, name, _) { has_waited_for(name) }

  run_home_command(protocol.parse_command(line), home) catch refusal {
    if refusal.loses_reading() {
      sensor = protocol.sensor_of_reading(line) else panic("only a reading can be lost")

      // In a shutdown, which refuses the outage, every drawing ends at one anyway.
      declare_outage(home, sensor) catch _ { postpone_outage(home, sensor) }
    }

    reply_to(refusal)
  }
}

spec fn is_marked(home: Str, sensor: Text) -> Bool {
  (changes.change_sensor returned _ and broker.Broker.declare_outage(_, _, home, sensor) returned _)
    or broker.Broker.postpone_outage(_, home, sensor) returned _
}

spec fn is_erased(home: Str, sensor: Text) -> Bool {
  changes.change_sensor returned _ and broker.Broker.erase(_, _, home, sensor) returned _
}

spec fn has_lost_reading() -> Bool {
  protocol.parse_command failed :bad_value | :bad_time
    or run_home_command failed :in_the_future | :full
}

fn run_home_command(command: Command, home: Str) -> Text {
  // A reading is taken only while there's memory for it, and is refused as `full` only if there
  // isn't.
  claim before broker.Broker.publish(_, _, _, _, _) {
    last config.has_memory_for_growth returned true
  }

  claim if fails :full { config.has_memory_for_growth returned false }

  claim never fails :bad_value | :bad_time

  // An outage is refused only in a shutdown.
  claim if fails and command is :outage(_) { fails :shutting_down }

  // An outage that gets `ok` is declared or owed, and an erasure that does has been carried out.
  claim if succeeds and command is :outage(sensor) { is_marked(home, sensor) }
  claim if succeeds and command is :erase(sensor) { is_erased(home, sensor) }

  match command {
    :reading(sensor, reading) => publish(home, sensor, reading)
    :outage(sensor) => declare_outage(home, sensor) catch :no_room_for_events {
      postpone_outage(home, sensor)
    }
    :erase(sensor) => erase(home, sensor)
    :publish(_) | :subscribe(..) => fail Refusal.bad_command
  }

  "ok\n"
}

fn publish(home: Str, sensor: Str, reading: Reading) {
  name = full_name(home, sensor)
  var has_to_forget = change_sensor(name, refuse_if_full: true, (state, tx) => {
    state.publish(edit tx, home, sensor, reading)
    state.has_to_forget()
  })

  while has_to_forget {
    has_to_forget = shared_state.change(Shared, (state, _) => {
      state.forget_early(name)
      state.has_to_forget()
    })
  }
}

fn declare_outage(home: Str, sensor: Str) {
  claim if succeeds { is_marked(home, sensor) } else { fails :shutting_down | :no_room_for_events }

  name = full_name(home, sensor)
  change_sensor_if_room(name, (state, tx) => state.declare_outage(edit tx, home, sensor))
}

fn postpone_outage(home: Str, sensor: Str) {
  shared_state.change(Shared, (state, _) => state.postpone_outage(home, sensor))
}

// Unlike an outage, an erasure can't be postponed, since its `ok` says that the readings are gone.
fn erase(home: Str, sensor: Str) {
  claim if succeeds { is_erased(home, sensor) } else { fails :shutting_down | :no_room_for_events }

  name = full_name(home, sensor)
  change_sensor_if_room(name, (state, tx) => state.erase(edit tx, home, sensor))
}

// However the connection ends, even in a panic, this is dropped and its subscriptions end.
unique type Subscriber { id: SubscriberId } cleanup leave(id)

fn leave(id: SubscriberId) {
  // In a shutdown, tidying up would only take time from the other subscribers.
  if listener.is_stopping() { return }
  for key in shared_state.change(Shared, (state, _) => state.leave(id)) {
    _ = tasks.yield_now()
    if listener.is_stopping() { return }
    shared_state.change(Shared, (state, _) => state.close_if_unwanted(key))
  }
}

fn serve_subscriber(edit connection: listener.Connection, first_line: [u8]) {
  // Nothing that a subscriber does can stop the broker.
  claim before broker.Broker.stop(_, _) { listener.Connection.read_line_or failed :draining }

  allow_silence(edit connection)
  subscriber = Subscriber { id: shared_state.change(Shared, (state, _) => state.join()) }
  id = subscriber.id
  answer_subscriber(edit connection, first_line, id)
  while not shared_state.read(Shared, state => state.has_stopped) {
    send_output(edit connection, id)
    input = connection.read_line_or(
      max_line_size,
      subscribers.output_for(id),
      () => shared_state.read(Shared, state => state.has_stopped or state.has_output(id)),
    ) catch :draining {
      // The listener may hear of the shutdown first.
      shared_state.change(Shared, (state, tx) => state.stop(edit tx))
      break
    }

    if input is some(line) { answer_subscriber(edit connection, line, id) }
  }

  // A shutdown cancels a connection that was idle, after which its sends couldn't wait.
  since_signal = Duration.from_ms(runtime.read(:since_sigterm_ms) else 0)
  connection.write_timeout = longest_last_stall
  tasks.uncanceled(time_to_finish - since_signal, () => finish_drawings(edit connection, id))
}

fn finish_drawings(edit connection: listener.Connection, id: SubscriberId) {
  // An ending would leave a hole unless all that was in the outbox has been sent.
  claim before broker.ending_lines(_) { send_output(_, id) returned _ }

  send_output(edit connection, id)
  var lines = ""
  for key in shared_state.read(Shared, state => state.feeds_of(id)) {
    if not tasks.yield_now() { fail listener.EndReason.aborted }
    lines.add(broker.ending_lines(key))
    if lines.size >= batch_size { connection.send(replace(edit lines, "")) }
  }

  connection.send(lines)
  connection.mark_idle()  // Otherwise the listener takes the reply to be cut short, and resets.
}

fn send_output(edit connection: listener.Connection, id: SubscriberId) {
  // What's taken from the outbox is sent, and a subscriber that has lost a line is cut off.
  claim before listener.Connection.send(_, bytes) {
    last broker.Broker.take_output(_, taken_for) returned output
      and taken_for == id
      and bytes == output.text
  }

  claim if succeeds {
    listener.Connection.send.calls.size == 1
      and last broker.Broker.take_output returned output
      and not output.is_last
  }

  output = shared_state.change(Shared, (state, _) => state.take_output(id))
  connection.send(output.text)
  connection.mark_idle()
  if output.is_last { fail Refusal.too_slow }
}

// The rest of `lost`'s past is gone, so its present would leave a hole.
fn send_other_output(edit connection: listener.Connection, id: SubscriberId, lost: Str) {
  claim before listener.Connection.send(_, bytes) {
    last broker.Broker.take_output(_, taken_for) returned output
      and taken_for == id
      and bytes == protocol.without_events_of(lost, output.text)
  }

  claim if succeeds { listener.Connection.send.calls.size == 1 }

  output = shared_state.change(Shared, (state, _) => state.take_output(id))
  connection.send(protocol.without_events_of(lost, output.text))
}

fn answer_subscriber(edit connection: listener.Connection, line: [u8], id: SubscriberId) {
  run_subscriber_command(edit connection, protocol.parse_command(line), id) catch Refusal(refusal) {
    connection.send(reply_to(refusal))
  }
}

fn run_subscriber_command(
  edit connection: listener.Connection,
  command: Command,
  id: SubscriberId,
) {
  // A subscriber whose past is cut off is first sent what's waiting of its other sensors.
  claim if fails :too_slow { send_other_output(_, id, _) returned _ }

  :subscribe(name, tolerance, from) = command else fail Refusal.bad_command

  // Otherwise, subscribers that were let in could later take the memory that readings need.
  room_to_grow = shared_state.read(Shared, state => state.room_to_grow(id))
  if not config.has_memory_for_growth(room_to_grow) { fail Refusal.full }
  if from is some(time) {
    past =
      shared_state.change(Shared, (state, _) => state.subscribe_from(id, name, tolerance, time))
    send_past(edit connection, id, name, past) catch Refusal.too_slow {
      send_other_output(edit connection, id, name)
      fail Refusal.too_slow
    }
  } else {
    first = shared_state.change(Shared, (state, _) => state.subscribe(id, name, tolerance))
    connection.send("ok {name}\n{event_line(name, first)}")
  }
}

// Meanwhile, the present waits in the outbox. The first batch is drawn before any wait, since the
// sensor's next reading may make it forget its oldest.
fn send_past(edit connection: listener.Connection, id: SubscriberId, name: Str, take past: Past) {
  claim broker.Broker.take_output never called

  var lines = "ok {name}\n"
  if past.starts_with_outage { lines.add(event_line(name, :outage)) }
  loop {
    (advanced, events) = shared_state.read(Shared, state => state.draw(id, name, copy past))
    past = advanced
    for event in events { lines.add(event_line(name, event)) }
    if past.is_complete() { break }
    connection.send(replace(edit lines, ""))
    if not tasks.yield_now() { fail listener.EndReason.aborted }
  }

  connection.send("{lines}live {name}\n")
}

// A client may be quiet between lines for as long as it likes. TCP keepalive drops a dead one.
fn allow_silence(edit connection: listener.Connection) {
  connection.idle_timeout = forever
  connection.read_timeout = options.idle_timeout
}

// Returns the reply to a refused line. It fails if the line isn't a command, which ends the
// connection, since the client may be speaking some other protocol. So do a shutdown, and a
// past that has been forgotten or erased.
fn reply_to(refusal: Refusal) -> Text {
  if refusal is :bad_command | :shutting_down | :too_slow { fail refusal }
  refusal.line()
}

// The listener calls this whenever a connection ends, unless handle_connection returned normally.
pub fn send_goodbye(socket: net.Conn, reason: listener.EndReason) {
  match reason {
    :full => _ = Net.write(socket, Refusal.full.line())
    :too_long => _ = Net.write(socket, Refusal.bad_command.line())
    :draining | :idle | :stopped(_) | :closed | :aborted => {}
  }
}
