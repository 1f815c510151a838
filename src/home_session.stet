// A connection that's signed in as a home: its readings, outages and erasures.
import shared_state
import server/config
import server/listener
import ./broker { Shared }
import ./changes { change_sensor, change_sensor_if_room, has_waited }
import ./protocol { Command, Refusal, full_name, max_line_size }
import ./reading { Reading }
import ./subscribers
import ./talk { allow_silence, reply_to }

pub fn serve_home(edit connection: listener.Connection, home: Str) {
  allow_silence(edit connection)
  connection.send("ok {home}\n")
  loop {
    connection.mark_idle()  // A shutdown doesn't wait for a connection that is between requests.
    line = connection.read_line(max_line_size)
    connection.send(answer_home(line, home))
  }
}

fn answer_home(line: [u8], home: Str) -> Text {
  // A home isn't told that a reading was lost until its sensor's outage is declared or owed.
  claim before Refusal.line(refusal) {
    if refusal is :bad_value | :bad_time | :in_the_future | :full {
      protocol.sensor_of_reading(line) is some(sensor) and is_marked(home, sensor)
    }
  }

  // Nothing else that a home says puts a sensor out, unless it asks for that.
  claim before broker.Broker.declare_outage(_, _, _, sensor) {
    (last protocol.parse_command returned :outage(named) and named == sensor)
      or (protocol.sensor_of_reading(line) == sensor and has_lost_reading())
  }

  claim before broker.Broker.postpone_outage(_, _, sensor) {
    (last protocol.parse_command returned :outage(named) and named == sensor)
      or (protocol.sensor_of_reading(line) == sensor and has_lost_reading())
  }

  claim before broker.Broker.erase(_, _, _, sensor) {
    last protocol.parse_command returned :erase(named) and named == sensor
  }

  // No event is queued without the wait for subscribers.
  claim before subscribers.Subscribers.deliver(_, _, _, _) { has_waited() }

  run_home_command(protocol.parse_command(line), home) catch refusal {
    if refusal.loses_reading() {
      sensor = protocol.sensor_of_reading(line) else panic("only a reading can be lost")

      // In a shutdown, which refuses the outage, every drawing ends at one anyway.
      declare_outage(home, sensor) catch _ { postpone_outage(home, sensor) }
    }

    reply_to(refusal)
  }
}

spec fn is_marked(home: Str, sensor: Text) -> Bool {
  (changes.change_sensor returned _ and broker.Broker.declare_outage(_, _, home, sensor) returned _)
    or broker.Broker.postpone_outage(_, home, sensor) returned _
}

spec fn is_erased(home: Str, sensor: Text) -> Bool {
  changes.change_sensor returned _ and broker.Broker.erase(_, _, home, sensor) returned _
}

spec fn has_lost_reading() -> Bool {
  protocol.parse_command failed :bad_value | :bad_time
    or run_home_command failed :in_the_future | :full
}

fn run_home_command(command: Command, home: Str) -> Text {
  // A reading is taken only while there's memory for it, and is refused as `full` only if there
  // isn't.
  claim before broker.Broker.publish(_, _, _, _, _) {
    last config.has_memory_for_growth returned true
  }

  claim if fails :full { config.has_memory_for_growth returned false }

  claim never fails :bad_value | :bad_time

  // An outage is refused only in a shutdown.
  claim if fails and command is :outage(_) { fails :shutting_down }

  // An outage that gets `ok` is declared or owed, and an erasure that does has been carried out.
  claim if succeeds and command is :outage(sensor) { is_marked(home, sensor) }
  claim if succeeds and command is :erase(sensor) { is_erased(home, sensor) }

  match command {
    :reading(sensor, reading) => publish(home, sensor, reading)
    :outage(sensor) => declare_outage(home, sensor) catch :no_room_for_events {
      postpone_outage(home, sensor)
    }
    :erase(sensor) => erase(home, sensor)
    :publish(_) | :subscribe(..) => fail Refusal.bad_command
  }

  "ok\n"
}

fn publish(home: Str, sensor: Str, reading: Reading) {
  name = full_name(home, sensor)
  var has_to_forget = change_sensor(name, is_reading: true, (state, tx) => {
    state.publish(edit tx, home, sensor, reading)
    state.has_to_forget()
  })

  while has_to_forget {
    has_to_forget = shared_state.change(Shared, (state, _) => {
      state.forget_early(name)
      state.has_to_forget()
    })
  }
}

fn declare_outage(home: Str, sensor: Str) {
  claim if succeeds { is_marked(home, sensor) } else { fails :shutting_down | :no_room_for_events }

  name = full_name(home, sensor)
  change_sensor_if_room(name, (state, tx) => state.declare_outage(edit tx, home, sensor))
}

fn postpone_outage(home: Str, sensor: Str) {
  shared_state.change(Shared, (state, _) => state.postpone_outage(home, sensor))
}

// Unlike an outage, an erasure can't be postponed, since its `ok` says that the readings are gone.
fn erase(home: Str, sensor: Str) {
  claim if succeeds { is_erased(home, sensor) } else { fails :shutting_down | :no_room_for_events }

  name = full_name(home, sensor)
  change_sensor_if_room(name, (state, tx) => state.erase(edit tx, home, sensor))
}
