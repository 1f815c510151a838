// The state that all connections share: the sensors, and who is sent their points. A change runs on
// a draft, so if it fails or panics, the state stays as it was and the other connections carry on.
part eras

import shared_state { SharedState, Table, Tx, Visitor }
import ./audiences { FeedKey }
import ./feed { Event }
import ./memory { Usage }
import ./outbox { Output }
import ./past { Past, continues }
import ./protocol { Refusal, full_name }
import ./reading { Reading, Time, Tolerance }
import ./sensor { FeedId, Sensor, Timing, only_feed_changes, only_marks_due_outage }
import ./shares { Shares }
import ./subscribers { SubscriberId, Subscribers, all_untouched, is_output_of, is_untouched }

const max_sensors_per_home = 1000
const max_tolerances_per_sensor = 1000

// Readings have to come in time order, so one from the far future would shut out all that follow.
const max_clock_lead = 5m

pub shared port Shared = SharedState<Broker>

pub type Broker {
  timing: Timing,
  max_tolerances: Size = max_tolerances_per_sensor,  // A test lowers it, to reach it in few steps.

  sensors: Table<Text, Sensor> = Table(),     // by their full names
  sensor_counts: Table<Text, Int> = Table(),  // by home, of the sensors that hold a reading
  subscribers: Subscribers = Subscribers(),
  shares: Shares,
  memory_limit: Size,
  pub readonly has_stopped: Bool = false,
  endings: Table<FeedKey, Text> = Table(),  // lines that are kept during a shutdown
}
  // Each subscriber's outbox has been given all that its feed has sent since it joined, in order.
  claim every id: SubscriberId {
    every name: Text { is_in_step(@sensors, @subscribers, id, name) }
  }

  claim every name: Text {
    if @sensors.get(name) is some(sensor) { sensor.timing == @timing }
  }

  // A subscription lasts until its subscriber leaves, and only a sensor's first reading can
  // move it to another feed.
  claim every method except [leave] { keeps_subscriptions(old self, self, may_move: true) }
  claim every method except [leave, publish, rewind_for, move_newcomers] {
    keeps_subscriptions(old self, self, may_move: false)
  }

  // Only `publish` and `erase` change what was published.
  claim every method except [publish, erase] {
    every name: Text { @readings_of(name) == (old self).readings_of(name) }
  }

  // Only a reading, the want of memory for one, or an erasure makes a sensor forget.
  claim every method except [publish, forget_early, erase] {
    every name: Text {
      if (old self).sensors.get(name) is some(before) and @sensors.get(name) is some(after) {
        after.history.forgotten == before.history.forgotten
      }
    }
  }

  // Once the broker has stopped, each drawing's ending is worked out from its feed. So nothing may
  // be accepted or sent after that.
  claim every method except [stop] { @has_stopped == old @has_stopped }
  claim every method {
    if old @has_stopped { stands_still(old self, self) }
  }

  // A change copies each sensor that it edits, with everyone's feeds, and nobody can send or be
  // sent anything until it's over. So work on several sensors takes a change for each.
  claim every method { differ_in_one_at_most((old self).sensors, @sensors) }

spec fn stands_still(before: Broker, after: Broker) -> Bool {
  every name: Text {
    after.readings_of(name) == before.readings_of(name) and every id: SubscriberId {
      after.subscribers.queued(id, name).size <= before.subscribers.queued(id, name).size
    }
  }
}

spec fn differ_in_one_at_most(before: Table<Text, Sensor>, after: Table<Text, Sensor>) -> Bool {
  every name: Text {
    every other: Text {
      name == other
        or identical(after.get(name), before.get(name))
        or identical(after.get(other), before.get(other))
    }
  }
}

spec fn is_in_step(
  sensors: Table<Text, Sensor>,
  subscribers: Subscribers,
  id: SubscriberId,
  name: Text,
) -> Bool {
  if subscribers.feed_of(id, name) is some(feed) {
    sensors.get(name) is some(sensor)
      and sensor.has_feed(feed)
      and sensor.all_sent(feed) == subscribers.earlier(id, name) + subscribers.queued(id, name)
  }
}

spec fn keeps_subscriptions(before: Broker, after: Broker, may_move: Bool) -> Bool {
  every id: SubscriberId {
    every name: Text {
      if before.subscribers.feed_of(id, name) is some(feed) {
        (after.subscribers.feed_of(id, name) == feed
            and after.subscribers.earlier(id, name) == before.subscribers.earlier(id, name))
          or (may_move and is_moved(before, after, id, name, feed))
      }
    }
  }
}

// No other subscription, feed or sensor has changed, though if nobody followed this sensor, an
// outage that was already due at `now` may have been marked.
spec fn affects_only(
  before: Broker,
  after: Broker,
  id: SubscriberId,
  name: Text,
  feed: FeedId,
  now: MonotonicTime,
) -> Bool {
  every other_name: Text {
    (every other: SubscriberId {
      (other == id and other_name == name)
        or is_untouched(before.subscribers, after.subscribers, other, other_name)
    })
      and if before.sensors.get(other_name) is some(sensor) {
        after.sensors.get(other_name) is some(later)
          and if other_name == name {
            only_feed_changes(sensor, later, feed)
              or only_marks_due_outage(sensor, later, feed, now)
          } else {
            identical(later, sensor)
          }
      }
  }
}

spec fn Broker.readings_of(self, name: Text) -> [Reading] {
  if @sensors.get(name) is some(sensor) { sensor.readings } else { [] }
}

fn Broker.visit_tables(edit self, edit visitor: Visitor) {
  @sensors.visit(edit visitor)
  @sensor_counts.visit(edit visitor)
  @subscribers.visit_tables(edit visitor)
  @shares.visit_tables(edit visitor)
  @endings.visit(edit visitor)
}

pub fn new(timing: Timing, memory_limit: Size) -> SharedState<Broker> {
  shares = Shares(memory.history_budget(memory_limit, timing.history))
  shared_state.new(Broker { timing, shares, memory_limit }, Broker.visit_tables)
}

pub fn Broker.publish(edit self, edit tx: Tx, home: Str, sensor_name: Str, reading: Reading) {
  // Only this home's sensor gets the reading.
  claim every name: Text {
    @readings_of(name)
      == (old self).readings_of(name)
        + if succeeds and name == full_name(home, sensor_name) { [reading] } else { [] }
  }

  // It forgets nothing that's within `history` of its newest reading.
  claim every name: Text {
    if (old @sensors).get(name) is some(before) and @sensors.get(name) is some(after) {
      every i in before.history.forgotten..after.history.forgotten {
        not after.is_recent(after.readings[i])
      }
    }
  }

  // A first reading isn't skipped for anyone on a shared feed who has had only `outage`.
  spec earlier = (old self).readings_of(full_name(home, sensor_name))
  claim if succeeds and earlier.is_empty() {
    every id: SubscriberId { not @would_miss(id, full_name(home, sensor_name), reading) }
  }

  // Neither of these refusals is given without its cause.
  claim if fails :out_of_order {
    any other in earlier { other.time >= reading.time }
  }

  claim if fails :too_many_sensors { earlier.is_empty() }

  // A reading that has been parsed isn't refused for its form, and memory is the caller's concern.
  claim never fails :bad_value | :bad_time | :full

  if @has_stopped { fail Refusal.shutting_down }
  if reading.time > (Clock.now() + max_clock_lead).ms() { fail Refusal.in_the_future }
  name = full_name(home, sensor_name)
  if @sensors.get(name)?.latest is none {
    @count_new_sensor(home)
    @rewind_for(name, reading)
  }

  edit sensor = @sensors.get_or_insert(name, Sensor(@timing))
  if not sensor.is_in_order(reading) { fail Refusal.out_of_order }
  memory_before = sensor.history.memory()
  updates = sensor.publish(reading, Clock.monotonic())
  @shares.resize(memory_before, sensor.history.memory())
  @subscribers.deliver(edit tx, name, updates)
}

pub fn Broker.has_to_forget(self) -> Bool { @shares.is_used_up() }

// Has one sensor forget some of its oldest readings, to make up for a reading of `grown`.
pub fn Broker.forget_early(edit self, grown: Str) {
  require @has_to_forget()

  // Only a sensor that holds more than an equal share is touched.
  claim every name: Text {
    identical(@sensors.get(name), (old @sensors).get(name))
      or ((old @sensors).get(name) is some(sensor) and (old @shares).is_over_share(sensor))
  }

  edit sensor = @sensors.at_to_edit(@shares.choose(@sensors, grown))
  memory_before = sensor.history.memory()
  sensor.forget_early()
  @shares.resize(memory_before, sensor.history.memory())
}

fn Broker.count_new_sensor(edit self, home: Str) {
  edit count = @sensor_counts.get_or_insert(home, 0)
  if count >= max_sensors_per_home { fail Refusal.too_many_sensors }
  count += 1
}

pub fn Broker.declare_outage(edit self, edit tx: Tx, home: Str, sensor_name: Str) {
  claim fails == old @has_stopped
  claim if fails { fails :shutting_down }
  claim if succeeds and @sensors.get(full_name(home, sensor_name)) is some(sensor) {
    sensor.is_out()
  }

  claim every name: Text {
    name == full_name(home, sensor_name) or identical(@sensors.get(name), (old @sensors).get(name))
  }

  if @has_stopped { fail Refusal.shutting_down }
  name = full_name(home, sensor_name)
  edit sensor = @sensors.get_to_edit(name) else return
  updates = sensor.interrupt()
  @subscribers.deliver(edit tx, name, updates)
}

pub fn Broker.erase(edit self, edit tx: Tx, home: Str, sensor_name: Str) {
  spec erased = full_name(home, sensor_name)
  claim fails == old @has_stopped
  claim if fails { fails :shutting_down }
  claim if succeeds { @readings_of(erased).is_empty() }
  claim if fails or (old self).readings_of(erased).is_empty() { identical(self, old self) }

  // Nothing changes of any other sensor, or of what anyone is sent of it.
  claim every name: Text {
    name == erased
      or (identical(@sensors.get(name), (old @sensors).get(name))
        and every id: SubscriberId { is_untouched(old @subscribers, @subscribers, id, name) })
  }

  if @has_stopped { fail Refusal.shutting_down }
  name = full_name(home, sensor_name)
  if @sensors.get(name)?.latest is none { return }
  @sensor_counts.at_to_edit(home) -= 1
  edit sensor = @sensors.at_to_edit(name)
  @shares.resize(sensor.history.memory(), 0)
  updates = sensor.erase()
  if sensor.is_unused() { @sensors.remove(name) }
  @subscribers.deliver(edit tx, name, updates)
}

// For when there isn't the memory to queue an outage's lines.
pub fn Broker.postpone_outage(edit self, home: Str, sensor_name: Str) {
  claim if @sensors.get(full_name(home, sensor_name)) is some(sensor) {
    sensor.owes_outage or sensor.is_out()
  }

  claim every name: Text {
    name == full_name(home, sensor_name) or identical(@sensors.get(name), (old @sensors).get(name))
  }

  edit sensor = @sensors.get_to_edit(full_name(home, sensor_name)) else return
  sensor.postpone_outage()
}

// There may not be the memory to list every sensor. So one that nobody follows is left until its
// next reading or subscription, which is the first that anyone could know of its outage.
pub fn Broker.due_sensors(self) -> List<Text> {
  now = Clock.monotonic()
  @sensors.keys_where((_, sensor) => sensor.feed_count() > 0 and sensor.is_due(now))
}

pub fn Broker.tick(edit self, edit tx: Tx, name: Str) {
  if @has_stopped { return }
  edit sensor = @sensors.get_to_edit(name) else return  // It has been erased since it was due.
  updates = sensor.tick(Clock.monotonic())
  @subscribers.deliver(edit tx, name, updates)
}

pub fn Broker.turn_to_await(self, name: Str) -> Size? { @subscribers.turn_to_await(name) }

pub fn Broker.end_turn(edit self, turn: Size) { @subscribers.end_turn(turn) }

// The outbox of a subscriber that's asking for a subscription is counted as if it had one.
pub fn Broker.usage(self, asker: SubscriberId? = none) -> Usage {
  Usage {
    limit: @memory_limit,
    outboxes: @subscribers.outbox_count(asker),
    feeds: @subscribers.audiences.feeds_at_worst(),
    sensors: @sensors.size(),
    unused_history: @shares.budget - @shares.used,
  }
}

pub fn Broker.join(edit self) -> SubscriberId { @subscribers.join() }

// Returns the event that the subscriber's drawing starts with. The rest go to its outbox.
pub fn Broker.subscribe(edit self, id: SubscriberId, name: Str, tolerance: Tolerance) -> Event {
  claim if succeeds {
    @subscribers.feed_of(id, name) is some(joined)
      and joined == FeedId { tolerance, era: joined.era }
      and result == (@subscribers.earlier(id, name).last() else :outage)
      and @subscribers.queued(id, name).is_empty()
  }

  // That's never an erased reading, and it's `outage` only if the sensor is out.
  claim if succeeds and result is :point(first) { @readings_of(name).has(first) }
  claim if succeeds {
    @sensors.get(name) is some(after) and (result is :outage) == after.is_out()
  }

  feed = if @sensors.get(name) is some(sensor) {
    sensor.shared_feed(tolerance, sensor.latest)
  } else {
    FeedId { tolerance }
  }

  @follow(id, name, feed)
}

// Returns the past, for the caller to draw. The present goes to the subscriber's outbox, from a
// feed of its own, which starts at the reading where the past ends.
pub fn Broker.subscribe_from(
  edit self,
  id: SubscriberId,
  name: Str,
  tolerance: Tolerance,
  from: Time,
) -> Past {
  // The past meets the present, and the outbox will get just what the past doesn't end with.
  spec own = FeedId { tolerance, owner: id }
  claim if succeeds {
    @subscribers.feed_of(id, name) == own
      and @subscribers.queued(id, name).is_empty()
      and @sensors.get(name) is some(sensor)
      and result.meets(sensor, own)
      and result.sent().is_empty()
      and @subscribers.earlier(id, name).size == if sensor.is_out() { 0 } else { 1 }
  }

  claim last Clock.monotonic returned now and affects_only(old self, self, id, name, own, now)

  _ = @follow(id, name, FeedId { tolerance, owner: id })
  Past(@sensors.at(name), tolerance, from)
}

// Returns the past with one more batch drawn, and that batch's events.
pub fn Broker.draw(self, id: SubscriberId, name: Str, take past: Past) -> (Past, List<Event>) {
  claim if succeeds and @sensors.get(name) is some(sensor) {
    continues(old past, result.0, sensor)
      and result.0.sent() == (old past).sent() + result.1
      and not sensor.is_erased_under(FeedId { tolerance: (old past).tolerance(), owner: id })
  }

  claim if fails and @sensors.get(name) is some(sensor) {
    (old past).next < sensor.history.forgotten
      or sensor.is_erased_under(FeedId { tolerance: (old past).tolerance(), owner: id })
  }

  // After an erasure, the past's indexes would be those of other readings.
  sensor = @sensors.at(name)
  if sensor.is_erased_under(FeedId { tolerance: past.tolerance(), owner: id }) {
    fail Refusal.too_slow
  }

  events = past.draw(sensor)
  (past, events)
}

fn Broker.follow(edit self, id: SubscriberId, name: Str, feed: FeedId) -> Event {
  claim if succeeds {
    @subscribers.feed_of(id, name) == feed
      and result == (@subscribers.earlier(id, name).last() else :outage)
      and @subscribers.queued(id, name).is_empty()
  }

  claim if succeeds and result is :point(first) { @readings_of(name).has(first) }

  // A feed that has an owner is new, and starts at the newest reading.
  claim if succeeds and feed.owner is not none {
    @sensors.get(name) is some(sensor)
      and sensor.first_index(feed) == sensor.readings.size - (if sensor.is_out() { 0 } else { 1 })
      and @subscribers.earlier(id, name).size == if sensor.is_out() { 0 } else { 1 }
  }

  claim last Clock.monotonic returned now and affects_only(old self, self, id, name, feed, now)

  now = Clock.monotonic()
  if @subscribers.refusal(id, name) is some(refusal) { fail refusal }
  if @would_go_over_tolerances(name, feed) { fail Refusal.too_many_tolerances }
  edit sensor = @sensors.get_or_insert(name, Sensor(@timing))
  if feed.owner is not none and sensor.has_feed(feed) { panic("its owner hasn't subscribed yet") }

  // A sensor that nobody follows isn't ticked, so it may have an outage that's still to be marked.
  if sensor.feed_count() == 0 { sensor.mark_due_outage(now) }
  first = sensor.open_feed(feed, now)
  @subscribers.subscribe(id, name, feed, first, proof_only(sensor.all_sent(feed)))
  first
}

pub fn Broker.stop(edit self, edit tx: Tx) {
  claim @has_stopped

  if not @has_stopped { @subscribers.wake_all(edit tx) }
  @has_stopped = true
}

pub fn Broker.feeds_of(self, id: SubscriberId) -> List<FeedKey> { @subscribers.feeds_of(id) }

// The events that end a drawing at a shutdown. They follow those in the outbox, and don't go
// through it, so that each subscriber can take them at its own pace.
pub fn Broker.ending(self, name: Str, feed: FeedId) -> List<Event> {
  require @has_stopped

  @sensors.at(name).ending(feed)
}

pub fn Broker.kept_ending(self, key: FeedKey) -> Text? { copy @endings.get(key) }

pub fn Broker.keep_ending(edit self, key: FeedKey, lines: Str) {
  if @subscribers.audiences.at(key).size() > 1 { @endings.put(key, lines) }
}

// Returns the feeds that nobody follows any more, each of which is for `close_if_unwanted`.
pub fn Broker.leave(edit self, id: SubscriberId) -> List<FeedKey> {
  claim every name: Text { @subscribers.feed_of(id, name) is none }
  claim every other: SubscriberId {
    every name: Text {
      other == id or is_untouched(old @subscribers, @subscribers, other, name)
    }
  }

  @subscribers.leave(id)
}

// Since `leave` named the feed, someone else may have joined it, or even closed it.
pub fn Broker.close_if_unwanted(edit self, key: FeedKey) {
  claim all_untouched(old @subscribers, @subscribers)
  claim every name: Text {
    name == key.0 or identical(@sensors.get(name), (old @sensors).get(name))
  }

  claim if @sensors.get(key.0) is some(after) {
    (old @sensors).get(key.0) is some(before) and every id: FeedId {
      not after.has_feed(id) or after.starts_after(id) == before.starts_after(id)
    }
  }

  if not @subscribers.remove_empty_audience(key) { return }
  (name, feed) = key
  edit sensor = @sensors.at_to_edit(name)
  sensor.close_feed(feed)
  if sensor.is_unused() { @sensors.remove(name) }
}

pub fn Broker.has_output(self, id: SubscriberId) -> Bool { @subscribers.has_output(id) }

pub fn Broker.take_output(edit self, id: SubscriberId) -> Output {
  claim is_output_of(id, old @subscribers, @subscribers, result)

  @subscribers.take_output(id)
}
