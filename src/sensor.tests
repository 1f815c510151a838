fn at(time: Int) -> Reading { Reading { time, value: 0 } }

// A sensor with a feed at tolerance 1, which has sent the reading at time 0.
fn watched_sensor(timing: Timing, now: MonotonicTime) -> Sensor {
  var sensor = Sensor(timing)
  _ = sensor.publish(at(0), now)
  expect sensor.open_feed(1, now) == :point(at(0))
  sensor
}

fn sends(take events: List<Event>) -> List<Update> { [Update { tolerance: 1, events }] }

test "a gap is an outage only if it's longer than the limit, however small or large that is" {
  (outage_after, longest_gap) =
    each((1500us, 1), (1m, 60_000), (24h * 365 * 4000, 126_144_000_000_000))
  now = Clock.monotonic()
  var sensor = watched_sensor(Timing { outage_after, max_silence: 5m }, now)
  expect sensor.publish(at(longest_gap), now).is_empty()
  expect sensor.publish(at(2 * longest_gap + 1), now)
    == sends([:point(at(longest_gap)), :outage]) + sends([:point(at(2 * longest_gap + 1))])
}
