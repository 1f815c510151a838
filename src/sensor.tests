fn at(time: Int) -> Reading { Reading { time, value: 0 } }

// A sensor with a feed at tolerance 1, which has sent the reading at time 0.
fn watched_sensor(timing: Timing, now: MonotonicTime) -> Sensor {
  var sensor = Sensor(timing)
  _ = sensor.publish(at(0), now)
  expect sensor.open_feed(FeedId { tolerance: 1 }, now) == :point(at(0))
  sensor
}

fn sends(take events: List<Event>) -> List<Update> {
  [Update { feed: FeedId { tolerance: 1 }, events }]
}

test "a gap is an outage only if it's longer than the limit, however small or large that is" {
  (outage_after, longest_gap) =
    each((1500us, 1), (1m, 60_000), (24h * 365 * 4000, 126_144_000_000_000))
  now = Clock.monotonic()
  var sensor = watched_sensor(Timing { outage_after, max_silence: 5m, history: 72h }, now)
  expect sensor.publish(at(longest_gap), now).is_empty()
  expect sensor.publish(at(2 * longest_gap + 1), now)
    == sends([:point(at(longest_gap)), :outage]) + sends([:point(at(2 * longest_gap + 1))])
}

test "a sensor is out once its silence is over the limit, whether a tick or a reading finds that" {
  start = Clock.monotonic()
  var sensor = watched_sensor(Timing { outage_after: 1m, max_silence: 5m, history: 72h }, start)
  expect not sensor.is_due(start + 1m) and sensor.tick(start + 1m).is_empty()

  late = start + 1m + 1us
  ticked = if each(true, false) { sensor.tick(late) } else { [] }
  expect ticked + sensor.publish(at(1), late) == sends([:outage]) + sends([:point(at(1))])
}

test "a feed catches up as soon as its silence reaches the limit" {
  start = Clock.monotonic()
  var sensor = watched_sensor(Timing { outage_after: 1h, max_silence: 5m, history: 72h }, start)
  expect sensor.publish(at(1), start + 1m).is_empty()
  expect not sensor.is_due(start + 5m - 1us)
  expect sensor.is_due(start + 5m) and sensor.tick(start + 5m) == sends([:point(at(1))])
}

test "a sensor remembers its readings and outages with nobody subscribed" {
  now = Clock.monotonic()
  var sensor = Sensor(Timing { outage_after: 1m, max_silence: 5m, history: 2m })
  for time in [0, 1, 2] { _ = sensor.publish(at(time), now) }
  _ = sensor.interrupt()
  for time in [3, 120_001] { _ = sensor.publish(at(time), now) }

  history = sensor.history
  expect history.forgotten == 1 and history.end() == 4
  expect [1, 2, 3].map(index => history.at(index))
    == [Entry(at(1), false), Entry(at(2), true), Entry(at(3), true)]
}

const usual = Timing { outage_after: 1m, max_silence: 5m, history: 72h }

test "an erased sensor goes out once, even if it owed an outage, and keeps no reading" {
  now = Clock.monotonic()
  var sensor = watched_sensor(usual, now)
  for time in 1..=3 { _ = sensor.publish(at(time), now) }
  if each(true, false) { sensor.postpone_outage() }

  expect sensor.erase() == sends([:point(at(3)), :outage])
  expect sensor.latest is none and sensor.history.memory() == 0 and sensor.is_in_order(at(0))
  expect sensor.erase().is_empty() and not sensor.is_due(now + 1h)
  expect sensor.publish(at(4), now) == sends([:point(at(4))])
}

test "a feed that outlasts erasures goes on from the first reading that's later than its last" {
  now = Clock.monotonic()
  var sensor = watched_sensor(usual, now)
  _ = sensor.publish(at(5), now)
  for last in [2, 5] {
    _ = sensor.erase()
    for time in 0..=last { expect sensor.publish(at(time), now).is_empty() }
    expect sensor.ending(FeedId { tolerance: 1 }).is_empty()
  }

  if each(true, false) { expect sensor.interrupt().is_empty() }
  expect sensor.publish(at(6), now) == sends([:point(at(6))])
}
