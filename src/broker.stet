// The state that all connections share: the sensors, and who is sent their points. A change runs on
// a draft, so if it fails or panics, the state stays as it was and the other connections carry on.
import shared_state { SharedState, Table, Tx, Visitor }
import tasks
import ./feed { Event }
import ./outbox { Outbox, Output }
import ./protocol { Refusal, event_line, full_name }
import ./reading { Reading, Tolerance }
import ./sensor { Sensor, Timing, Update }

const max_sensors_per_home = 1000
const max_tolerances_per_sensor = 1000
const max_subscriptions_per_connection = 1000

// Readings have to come in time order, so one from the far future would shut out all that follow.
const max_clock_lead = 5m

const tick_interval = 1s
const output_added = tasks.Notify.new()

pub shared port Shared = SharedState<Broker>

pub type SubscriberId = distinct Int

// Sensors are keyed by their full names. A change copies each row that it edits, so what a reading
// only looks at is kept out of the rows that it changes.
pub type Broker {
  timing: Timing,
  sensors: Table<Text, Sensor> = Table(),
  sensor_counts: Table<Text, Int> = Table(),  // by home, of the sensors that have published
  audiences: Table<(Text, Tolerance), Set<SubscriberId>> = Table(),  // one for each feed
  subscriptions: Table<SubscriberId, Map<Text, Tolerance>> = Table(),
  outboxes: Table<SubscriberId, Outbox> = Table(),
  last_id: SubscriberId = 0,
}

fn Broker.visit_tables(edit self, edit visitor: Visitor) {
  @sensors.visit(edit visitor)
  @sensor_counts.visit(edit visitor)
  @audiences.visit(edit visitor)
  @subscriptions.visit(edit visitor)
  @outboxes.visit_with_rows(edit visitor, Outbox.visit_tables)
}

pub fn new(timing: Timing) -> SharedState<Broker> {
  shared_state.new(Broker { timing }, Broker.visit_tables)
}

// Is woken when a subscriber's outbox gets a line.
pub fn output_for(id: SubscriberId) -> tasks.Notify { output_added.derive(Int(id)) }

pub fn Broker.publish(edit self, edit tx: Tx, home: Str, sensor_name: Str, reading: Reading) {
  if reading.time > (Clock.now() + max_clock_lead).ms() { fail Refusal.in_the_future }
  name = full_name(home, sensor_name)
  if @sensors.get(name)?.latest is none { @count_new_sensor(home) }
  edit sensor = @sensors.get_or_insert(name, Sensor(@timing))
  if not sensor.is_in_order(reading) { fail Refusal.out_of_order }
  updates = sensor.publish(reading, Clock.monotonic())
  @deliver(edit tx, name, updates)
}

fn Broker.count_new_sensor(edit self, home: Str) {
  edit count = @sensor_counts.get_or_insert(home, 0)
  if count >= max_sensors_per_home { fail Refusal.too_many_sensors }
  count += 1
}

pub fn Broker.declare_outage(edit self, edit tx: Tx, home: Str, sensor_name: Str) {
  @interrupt(edit tx, full_name(home, sensor_name))
}

fn Broker.interrupt(edit self, edit tx: Tx, name: Str) {
  edit sensor = @sensors.get_to_edit(name) else return
  updates = sensor.interrupt()
  @deliver(edit tx, name, updates)
}

fn Broker.due_sensors(self) -> List<Text> {
  now = Clock.monotonic()
  @sensors.keys_where((_, sensor) => sensor.is_due(now))
}

fn Broker.tick(edit self, edit tx: Tx, name: Str) {
  updates = @sensors.at_to_edit(name).tick(Clock.monotonic())
  @deliver(edit tx, name, updates)
}

// Runs until the server stops. A panic costs one sensor one tick, and doesn't end the process.
pub fn keep_time() {
  while tasks.sleep(tick_interval) is :woke {
    for name in shared_state.read(Shared, state => state.due_sensors()) {
      tasks.isolated(
        () => shared_state.change(Shared, (state, tx) => state.tick(edit tx, name))
      ) catch why {
        Log.line("the timers of {name} failed: {why}")
      }
    }
  }
}

fn Broker.deliver(edit self, edit tx: Tx, name: Str, updates: [Update]) {
  for update in updates {
    lines = update.events.map(event => event_line(name, event))
    for id in @audiences.at((name, update.tolerance)) {
      for line in lines { @outboxes.at_to_edit(id).add(line) }
      tx.wake_all(output_for(id))
    }
  }
}

pub fn Broker.join(edit self) -> SubscriberId {
  @last_id += 1
  @subscriptions.put(@last_id, Map())
  @outboxes.put(@last_id, Outbox())
  @last_id
}

// Returns the event that the subscriber's drawing starts with. The rest go to its outbox.
pub fn Broker.subscribe(edit self, id: SubscriberId, name: Str, tolerance: Tolerance) -> Event {
  edit subscriptions = @subscriptions.at_to_edit(id)

  // Two feeds of one sensor would mix their points.
  if subscriptions.has(name) { fail Refusal.already_subscribed }
  if subscriptions.size >= max_subscriptions_per_connection { fail Refusal.too_many_subscriptions }
  edit sensor = @sensors.get_or_insert(name, Sensor(@timing))
  first = sensor.open_feed(tolerance, Clock.monotonic())
  if sensor.feed_count() > max_tolerances_per_sensor { fail Refusal.too_many_tolerances }
  subscriptions[name] = tolerance
  @audiences.get_or_insert((name, tolerance), Set()).add(id)
  first
}

// For a shutdown, which is an outage of every sensor that the subscriber follows.
pub fn Broker.finish_drawings(edit self, edit tx: Tx, id: SubscriberId) {
  for name in @subscriptions.at(id).keys() { @interrupt(edit tx, name) }
}

pub fn Broker.leave(edit self, id: SubscriberId) {
  // An interrupted cleanup runs again, so the subscriber may have left already.
  subscriptions = @subscriptions.get(id) else return
  for name, tolerance in subscriptions {
    edit audience = @audiences.at_to_edit((name, tolerance))
    audience.swap_remove(id)
    if not audience.is_empty() { continue }
    @audiences.remove((name, tolerance))
    edit sensor = @sensors.at_to_edit(name)
    sensor.close_feed(tolerance)
    if sensor.is_unused() { @sensors.remove(name) }
  }

  @subscriptions.remove(id)
  @outboxes.remove(id)
}

pub fn Broker.has_output(self, id: SubscriberId) -> Bool { @outboxes.at(id).has_output() }

pub fn Broker.take_output(edit self, id: SubscriberId) -> Output {
  @outboxes.at_to_edit(id).take_output()
}
