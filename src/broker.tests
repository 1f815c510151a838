import tasks
import ./drawing { check_drawing, events_in, moving_forward }
import ./reading { Value }

fn new_broker(history_budget: Size = 1 << 30) -> Broker {
  Broker {
    timing: Timing { outage_after: 1m, max_silence: 20s, history: 72h },
    shares: Shares(history_budget),
    memory_limit: 1 << 32,
  }
}

fn Broker.leave_and_close(edit self, id: SubscriberId) {
  for key in @leave(id) { @close_if_unwanted(key) }
}

fn Broker.publish_tilt(edit self, times: [Time], value: Value = 0) {
  var tx = Tx.for_test()
  for time in times { @publish(edit tx, "ark", "tilt", Reading { time, value }) }
}

fn Broker.follow_tilt(edit self, tolerance: Tolerance, first: Event) -> SubscriberId {
  id = @join()
  expect @subscribe(id, "ark/tilt", tolerance) == first
  id
}

fn Broker.take_tilt(edit self, id: SubscriberId) -> List<Event> {
  events_in(@take_output(id).text, "ark/tilt")
}

fn point(time: Time) -> Event { :point(Reading { time, value: 0 }) }

test "a subscriber that leaves takes its feeds with it, and nobody else's" {
  var broker = new_broker()
  broker.publish_tilt([1])
  ann = broker.follow_tilt(1, point(1))
  bob = broker.follow_tilt(1, point(1))
  _ = broker.subscribe(ann, "nobody/depth", 2)

  for _ in 0..2 { broker.leave_and_close(ann) }
  broker.publish_tilt([2])
  broker.publish_tilt([3], value: 9)
  expect broker.take_output(bob).text == "point ark/tilt 2 0\n"

  broker.leave_and_close(bob)
  expect broker.sensors.keys() == ["ark/tilt"]
  expect broker.sensors.at("ark/tilt").feed_count() == 0
}

test "a feed that's waiting to be closed can be given readings, joined, and left again" {
  var broker = new_broker(), tx = Tx.for_test()
  ann = broker.follow_tilt(1, :outage)
  expect broker.leave(ann) == [("ark/tilt", FeedId { tolerance: 1 })]
  broker.publish_tilt([1])

  bob = broker.follow_tilt(1, point(1))
  broker.close_if_unwanted(("ark/tilt", FeedId { tolerance: 1 }))
  broker.declare_outage(edit tx, "ark", "tilt")
  expect broker.take_output(bob).text == "outage ark/tilt\n"

  broker.leave_and_close(bob)
  broker.close_if_unwanted(("ark/tilt", FeedId { tolerance: 1 }))
  expect broker.sensors.at("ark/tilt").feed_count() == 0
}

test "a sensor with too many tolerances can still be had at one of them" {
  var broker = new_broker()
  for tolerance in 0..1000 {
    _ = broker.subscribe(broker.join(), "ark/tilt", Tolerance(tolerance))
  }

  expect broker.subscribe(broker.join(), "ark/tilt", 999) == :outage
  expect broker.subscribe(broker.join(), "ark/tilt", 1000) fails :too_many_tolerances
}

test "each subscription with a time counts as one of the sensor's tolerances, until it ends" {
  var broker = new_broker()
  _ = broker.subscribe(broker.join(), "ark/tilt", 1)
  ids = List.filled_by(999, _ => broker.join())
  for id in ids { _ = broker.subscribe_from(id, "ark/tilt", 1, 0) }

  expect broker.subscribe_from(broker.join(), "ark/tilt", 1, 0) fails :too_many_tolerances
  expect broker.subscribe(broker.join(), "ark/tilt", 2) fails :too_many_tolerances
  expect broker.subscribe(broker.join(), "ark/tilt", 1) == :outage
  broker.leave_and_close(ids[0])
  expect broker.subscribe_from(broker.join(), "ark/tilt", 1, 0) succeeds
}

test "nothing is kept of an erased sensor once nobody follows it, though its tick was due" {
  var broker = new_broker(), tx = Tx.for_test()
  ann = broker.join()
  is_followed = each(true, false)
  if is_followed { _ = broker.subscribe(ann, "ark/tilt", 1) }
  broker.publish_run("tilt", 3)
  _ = tasks.sleep(2m)
  expect broker.due_sensors() == if is_followed { ["ark/tilt"] } else { [] }

  for sensor in ["tilt", "tilt", "unknown"] { broker.erase(edit tx, "ark", sensor) }
  broker.leave_and_close(ann)
  broker.tick(edit tx, "ark/tilt")
  expect broker.sensors.is_empty() and broker.sensor_counts.at("ark") == 0
}

test "when an erased sensor goes back in time, only those who have had a later point skip any" {
  var broker = new_broker(), tx = Tx.for_test()
  broker.publish_tilt([5])
  veteran = broker.follow_tilt(1, point(5))
  broker.declare_outage(edit tx, "ark", "tilt")
  before = broker.follow_tilt(each(1, 2), :outage)
  broker.erase(edit tx, "ark", "tilt")
  between = broker.follow_tilt(each(1, 3), :outage)
  broker.publish_tilt([4, 5])
  after = broker.follow_tilt(4, point(5))
  broker.publish_tilt([6, 7])
  broker.declare_outage(edit tx, "ark", "tilt")

  expect broker.take_tilt(veteran) == [:outage, point(6), point(7), :outage]
  for id in [before, between] { expect broker.take_tilt(id) == [point(4), point(7), :outage] }
  expect broker.take_tilt(after) == [point(7), :outage]
  for id in [veteran, before, between, after] { broker.leave_and_close(id) }
  expect broker.sensors.at("ark/tilt").feed_count() == 0
}

test "a newcomer shares a feed that outlasted an erasure, unless it's skipping readings" {
  var broker = new_broker(), tx = Tx.for_test()
  broker.publish_tilt([5])
  _ = broker.follow_tilt(1, point(5))
  broker.erase(edit tx, "ark", "tilt")
  (first_time, shown, feed_count) = each((6, 6, 1), (5, 6, 1), (4, 5, 2))
  broker.publish_tilt([first_time, first_time + 1])
  for _ in 0..2 { _ = broker.follow_tilt(1, point(shown)) }
  expect broker.sensors.at("ark/tilt").feed_count() == feed_count
}

test "a past is cut off by an erasure, however much has been published since" {
  var broker = new_broker(), tx = Tx.for_test()
  broker.publish_run("tilt", each(513, 2000))
  ann = broker.join()
  (past, _) = broker.draw(ann, "ark/tilt", broker.subscribe_from(ann, "ark/tilt", 0, 0))
  broker.erase(edit tx, "ark", "tilt")
  broker.publish_run("tilt", each(0, 1, 3000))
  expect broker.draw(ann, "ark/tilt", past) fails :too_slow
}

test "an erased sensor may go back in time while its only feed is waiting to be closed" {
  var broker = new_broker(), tx = Tx.for_test()
  broker.publish_tilt([5])
  unwanted = broker.leave(broker.follow_tilt(1, point(5)))
  broker.erase(edit tx, "ark", "tilt")
  broker.publish_tilt([1])
  ann = broker.follow_tilt(1, point(1))
  for key in unwanted { broker.close_if_unwanted(key) }
  broker.declare_outage(edit tx, "ark", "tilt")
  expect broker.take_tilt(ann) == [:outage]
}

test "a reading may be five minutes ahead of the broker's clock, and no more" {
  var broker = new_broker()
  time = Clock.now().ms() + 300_000
  expect broker.publish_tilt([time + 1]) fails :in_the_future
  expect broker.publish_tilt([time]) succeeds
}

test "a sensor counts toward its home's limit when it publishes, and not when it's subscribed to" {
  var broker = new_broker(), tx = Tx.for_test()
  for i in 0..=1000 { _ = broker.subscribe(broker.join(), "ark/{i}", 1) }

  reading = Reading { time: 1, value: 0 }
  for i in 0..1000 { broker.publish(edit tx, "ark", "{i}", reading) }
  expect broker.publish(edit tx, "ark", "1000", reading) fails :too_many_sensors
}

test "once the broker has stopped, no command or timer changes a drawing's ending" {
  var broker = new_broker(), tx = Tx.for_test()
  ann = broker.follow_tilt(1, :outage)
  broker.publish_tilt([1, 2])
  broker.stop(edit tx)

  expect broker.publish_tilt([3], value: 9) fails :shutting_down
  expect broker.declare_outage(edit tx, "ark", "tilt") fails :shutting_down
  expect broker.erase(edit tx, "ark", "tilt") fails :shutting_down
  _ = tasks.sleep(2m)
  broker.tick(edit tx, "ark/tilt")
  expect broker.take_output(ann).text == "point ark/tilt 1 0\n"
  expect broker.ending("ark/tilt", FeedId { tolerance: 1 }) == [point(2), :outage]
}

test "a postponed outage is marked once, by whatever comes next, and before any reading" {
  var broker = new_broker(), tx = Tx.for_test()
  ann = broker.follow_tilt(1, :outage)
  broker.publish_tilt([1, 2])
  for sensor in ["tilt", "tilt", "unknown"] { broker.postpone_outage("ark", sensor) }
  expect broker.due_sensors() == ["ark/tilt"]

  if each(true, false) { broker.tick(edit tx, "ark/tilt") }
  if each(true, false) { broker.declare_outage(edit tx, "ark", "tilt") }
  broker.publish_tilt([3, 4])
  expect broker.take_output(ann).text
    == "point ark/tilt 1 0\npoint ark/tilt 2 0\noutage ark/tilt\npoint ark/tilt 3 0\n"
}

test "a first subscriber finds its sensor out only if an outage was already due" {
  var broker = new_broker()
  broker.publish_tilt([1])
  (silence, is_owed) = (each(0s, 1m, 1m + 1ms), each(false, true))
  if is_owed { broker.postpone_outage("ark", "tilt") }
  _ = tasks.sleep(silence)
  expect broker.admits(broker.join(), 1, has_time: each(false, true))
  expect broker.sensors.at("ark/tilt").is_out() == (is_owed or silence > 1m)
}

type Level = Int where -3 <= it <= 3
type Width = Int where 0 <= it <= 2
type Age = Int where 0 <= it <= 10
type Step = readings(List<Level>) | gap | outage | erase(Age) | wait | subscribe(Width) | leave

// A subscriber, whose drawing has to begin at `history[from]`.
type Watcher { id: SubscriberId, tolerance: Tolerance, first: Event, from: Int }

fn end_drawing(edit history: List<Event>) {
  if history.last() != Event.outage { history.push(:outage) }
}

test "subscribers that come and go are each sent a true drawing" (steps: List<Step>) {
  var broker = new_broker(), tx = Tx.for_test(), watchers = List<Watcher>()
  var history: List<Event> = [:outage], time = 0, silent_for = 0s
  for step in steps {
    match step {
      :readings(levels) => {
        for level in levels {
          time += 1
          reading = Reading { time, value: Value(level) }
          if history.last() is some(:point(last)) and time - last.time > 60_000 {
            end_drawing(edit history)
          }

          history.push(:point(reading))
          broker.publish_tilt([time], reading.value)
          silent_for = 0s
        }
      }
      :gap => time += 60_000
      :outage => {
        end_drawing(edit history)
        broker.declare_outage(edit tx, "ark", "tilt")
      }
      :erase(age) => {
        end_drawing(edit history)
        broker.erase(edit tx, "ark", "tilt")
        time = max(time - age, 0)
      }
      :wait => {
        _ = tasks.sleep(35s)
        silent_for += 35s
        if silent_for > 1m { end_drawing(edit history) }
        for name in broker.due_sensors() { broker.tick(edit tx, name) }
      }
      :subscribe(width) => {
        id = broker.join()
        first = broker.subscribe(id, "ark/tilt", Tolerance(width))
        expect (first is :outage) == (history.last() == Event.outage)
        from =
          history.find_last_where(event => event == first) else panic("that was never published")
        expect not history[from + 1..].has(:outage)
        watchers.push(Watcher { id, tolerance: Tolerance(width), first, from })
      }
      :leave => if not watchers.is_empty() { broker.leave_and_close(watchers.remove(0).id) }
    }
  }

  end_drawing(edit history)
  broker.stop(edit tx)
  for watcher in watchers {
    queued = events_in(broker.take_output(watcher.id).text, "ark/tilt")
    (name, feed) = broker.feeds_of(watcher.id)[0]
    sent = [watcher.first] + queued + broker.ending(name, feed)
    check_drawing(moving_forward(history[watcher.from..]), sent, watcher.tolerance)
  }
}

type Limit = Int where 1 <= it <= 4
type Move = reading | outage | erase(Age) | subscribe(Width) | subscribe_from(Width) | leave(Age)

fn Broker.feed_count(self) -> Int { @sensors.get("ark/tilt")?.feed_count() else 0 }

// How many feeds there'd be if the sensor were erased now, and went back to the start of time.
fn Broker.feeds_at_worst(self) -> Int {
  var rewound = copy self, tx = Tx.for_test()
  rewound.erase(edit tx, "ark", "tilt")
  rewound.publish_tilt([0])
  rewound.feed_count()
}

fn Broker.admits(edit self, id: SubscriberId, tolerance: Tolerance, has_time: Bool) -> Bool {
  {
    if has_time {
      _ = @subscribe_from(id, "ark/tilt", tolerance, 0)
    } else {
      _ = @subscribe(id, "ark/tilt", tolerance)
    }
  } catch :too_many_tolerances {
    return false
  }

  true
}

test "just the subscriptions that could go over the limit are refused, and the rest have memory" (
  limit: Limit,
  moves: List<Move>,
) {
  var broker = Broker { ..new_broker(), max_tolerances: limit }, tx = Tx.for_test()
  var ids = List<SubscriberId>(), time = 0
  asker = broker.join()
  for move in moves {
    match move {
      :reading => {
        time += 1
        broker.publish_tilt([time])
      }
      :outage => broker.declare_outage(edit tx, "ark", "tilt")
      :erase(age) => {
        broker.erase(edit tx, "ark", "tilt")
        time = max(time - age, 0)
      }
      :subscribe(width) | :subscribe_from(width) => {
        id = broker.join()
        var unlimited = Broker { ..broker, max_tolerances: 1000 }
        expect unlimited.admits(id, Tolerance(width), move is :subscribe_from(_))
        is_admitted = broker.admits(id, Tolerance(width), move is :subscribe_from(_))
        expect is_admitted == (unlimited.feeds_at_worst() <= limit)
        if is_admitted { ids.push(id) }
      }
      :leave(at) => if not ids.is_empty() { broker.leave_and_close(ids.remove(at % ids.size)) }
    }

    expect broker.feed_count() <= broker.feeds_at_worst() <= limit

    // By NOTES.md, that's 3.5 MiB for each outbox and 8 KiB for each feed, besides the history.
    unused_history = broker.shares.budget - broker.memory_of("tilt")
    expect broker.usage(asker).room_for_subscription()
      == (ids.size + 1) * 3584 * 1024 + broker.feeds_at_worst() * 8 * 1024 + unused_history
  }
}

fn Broker.memory_of(self, sensor: Str) -> Int {
  @sensors.get("ark/{sensor}")?.history.memory() else 0
}

// Publishes readings `gap` ms apart, and checks who forgets early to make up for each.
fn Broker.publish_run(edit self, sensor: Str, count: Int, gap: Int = 1) {
  var tx = Tx.for_test()
  for _ in 0..count {
    time = (@sensors.get("ark/{sensor}")?.latest?.time else 0) + gap
    @publish(edit tx, "ark", sensor, Reading { time, value: 0 })
    while @has_to_forget() {
      names = @sensors.keys()
      before = names.map(name => @sensors.at(name).history.memory())
      expect before.sum() > @shares.budget
      @forget_early("ark/{sensor}")
      for i, name in names {
        expect @sensors.at(name).history.memory() == before[i]
          or before[i] * names.size > @shares.budget
      }
    }
  }
}

test "a sensor that has stopped gives up memory to a newcomer, and a small one gives up none" {
  var broker = new_broker(100_000)
  broker.publish_run("small", 100)
  broker.publish_run("stopped", 6000)
  expect broker.memory_of("stopped") > 95_000

  broker.publish_run("newcomer", 6000)
  expect 47_000 < broker.memory_of(each("stopped", "newcomer")) < 50_000
  expect broker.sensors.at("ark/small").history.forgotten == 0
}

test "an erased sensor's memory goes to the others, even if it was about to give some up" {
  var broker = new_broker(100_000), tx = Tx.for_test()
  broker.publish_run("stopped", 6000)
  broker.publish_run("newcomer", 1000)
  if each(true, false) { _ = broker.subscribe(broker.join(), "ark/stopped", 1) }
  broker.erase(edit tx, "ark", "stopped")

  broker.publish_run("newcomer", 3900)
  expect broker.sensors.at("ark/newcomer").history.forgotten == 0
  broker.publish_run("newcomer", 1000)
  expect 95_000 < broker.memory_of("newcomer") <= 100_000
}

test "memory is shared among more sensors than are noted as donors at once" {
  var broker = new_broker(460_000)
  for sensor in 0..300 { broker.publish_run("{sensor}", 25) }
  for sensor in 300..330 { broker.publish_run("{sensor}", 15) }
  for sensor in 300..330 {
    expect broker.sensors.at("ark/{sensor}").history.forgotten == 0
  }
}

type Number = Int where 0 <= it <= 4
type Count = Int where 0 <= it <= 60
type Budget = Size where it <= 5000
data Run { sensor: Number, count: Count, is_after_days: Bool, erased: Number? }

test "the histories keep within their budget, whoever publishes" (budget: Budget, runs: List<Run>) {
  var broker = new_broker(budget), tx = Tx.for_test()
  for run in runs {
    if run.is_after_days { broker.publish_run("{run.sensor}", 1, 300_000_000) }
    broker.publish_run("{run.sensor}", run.count)
    if run.erased is some(sensor) { broker.erase(edit tx, "ark", "{sensor}") }
    used = [0, 1, 2, 3, 4].sum(sensor => broker.memory_of("{sensor}"))
    expect used <= budget and broker.usage().unused_history == budget - used
    expect broker.shares.holders == [0, 1, 2, 3, 4].count(i => broker.memory_of("{i}") > 0)
  }
}
