// The state that all connections share. A change runs on a draft, so if it fails or panics, the
// state stays as it was and the other connections carry on.
import shared_state { SharedState, Table, Visitor }
import ./protocol { Refusal, full_name }
import ./reading { Reading }

const max_sensors_per_home = 1000

// Readings have to come in time order, so one from the far future would shut out all that follow.
const max_clock_lead = 5m

pub shared port Shared = SharedState<Broker>

pub type Broker {
  latest: Table<Text, Reading> = Table(),
  sensor_counts: Table<Text, Int> = Table(),  // by home
}

fn Broker.visit_tables(edit self, edit visitor: Visitor) {
  @latest.visit(edit visitor)
  @sensor_counts.visit(edit visitor)
}

pub fn new() -> SharedState<Broker> { shared_state.new(Broker {}, Broker.visit_tables) }

pub fn Broker.publish(edit self, home: Str, sensor_name: Str, reading: Reading) {
  if reading.time > (Clock.now() + max_clock_lead).ms() { fail Refusal.in_the_future }
  name = full_name(home, sensor_name)
  if not @latest.has(name) { @count_new_sensor(home) }
  if @latest.get(name) is some(latest) and reading.time <= latest.time { fail Refusal.out_of_order }
  @latest.put(name, reading)
}

fn Broker.count_new_sensor(edit self, home: Str) {
  edit count = @sensor_counts.get_or_insert(home, 0)
  if count >= max_sensors_per_home { fail Refusal.too_many_sensors }
  count += 1
}
