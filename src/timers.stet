// The task that looks for silences, of sensors and of feeds.
import shared_state
import tasks
import ./broker { Shared }
import ./changes { change_sensor, has_waited }
import ./subscribers

const tick_interval = 1s

// Runs until the server stops. A panic costs one sensor one tick, and doesn't end the process.
pub fn keep_time() {
  while tasks.sleep(tick_interval) is :woke {
    for name in shared_state.read(Shared, state => state.due_sensors()) {
      tasks.isolated(() => tick(name)) catch why { Log.line("the timers of {name} failed: {why}") }
    }
  }
}

fn tick(name: Str) {
  claim before subscribers.Subscribers.deliver(_, _, _, _) { has_waited() }

  change_sensor(name, (state, tx) => state.tick(edit tx, name))
}
