// The one way to make a change that may send a sensor's events.
import clock
import shared_state { Tx }
import tasks
import server/listener
import ./broker { Broker, Shared }
import ./memory
import ./protocol { Refusal }

// Every other task runs, and every socket is looked at, during a sleep of this long.
const turn_length = 5ms

// Many homes can fill an outbox before its subscriber's task has run, however quickly that
// subscriber reads. So this first waits until the sensor's subscribers have room, or have stalled.
pub fn change_sensor<R: Owned, E>(
  name: Str,
  change: pure fn(edit Broker, edit Tx) -> R fails E allowing clock.Rerunnable,
  is_reading: Bool = false,
) -> R {
  while shared_state.read(Shared, state => state.turn_to_await(name)) is some(turn) {
    if tasks.sleep(turn_length) is not :woke { fail Refusal.shutting_down }
    shared_state.change(Shared, (state, _) => state.end_turn(turn))
  }

  // This comes after the wait, in which others may have taken the memory.
  if is_reading and not memory.admits_reading() { fail Refusal.full }
  shared_state.change(Shared, change)
}

// That it was the right sensor's subscribers is only tested, in scenes/slow_subscribers.tests.
pub spec fn has_waited() -> Bool { broker.Broker.turn_to_await returned none }

// This is for an outage or an erasure, which is tried however full the broker is. If the points
// that it releases don't fit, the change panics and is undone.
pub fn change_sensor_if_room<E: Copy>(
  name: Str,
  change: pure fn(edit Broker, edit Tx) fails E allowing clock.Rerunnable,
) {
  tasks.isolated(() => change_sensor(name, change)) catch tasks.StopReport(_) {
    if listener.is_stopping() { fail Refusal.shutting_down }
    fail Refusal.no_room_for_events
  }
}
