import ./drawing { check_drawing }
import ./reading { Reading, Value }
import ./sensor { Span, Timing }

fn new_sensor(history: Span) -> Sensor {
  Sensor(Timing { outage_after: 1m, max_silence: 5m, history })
}

// Publishes a reading for each millisecond from `first` up to `end`, each of which is a corner.
fn publish_corners(edit sensor: Sensor, first: Int, end: Int) {
  for time in first..end { _ = sensor.publish(corner(time), Clock.monotonic()) }
}

fn corner(time: Int) -> Reading { Reading { time, value: Value(time % 2) } }

fn corners(first: Int, end: Int) -> List<Event> {
  List.filled_by(end - first, i => Event.point(corner(first + i)))
}

fn Past.draw_rest(edit self, sensor: Sensor) -> List<Event> {
  var events = List<Event>()
  while not @is_complete() { events.append(@draw(sensor)) }
  events
}

test "a past stops where the sensor was when it was asked for, whatever happens next" {
  end = each(1, batch_size, batch_size + 1, 2000)
  var sensor = new_sensor(72h)
  publish_corners(edit sensor, 0, end)
  var past = Past(sensor, 0, 0)
  _ = sensor.interrupt()
  publish_corners(edit sensor, end, end + 100)
  expect past.draw_rest(sensor) == corners(0, end)
}

test "a past is cut off just when a reading that it has yet to draw is forgotten" {
  var sensor = new_sensor(72h)
  publish_corners(edit sensor, 0, batch_size + 50)
  var past = Past(sensor, 0, 0)
  expect past.draw(sensor) == corners(0, batch_size - 1)

  while sensor.history.forgotten < batch_size { sensor.forget_early() }
  expect sensor.history.forgotten == batch_size
  if each(true, false) {
    expect past.draw(sensor) == corners(batch_size - 1, batch_size + 50)
  } else {
    sensor.forget_early()
    expect past.draw(sensor) fails :too_slow
  }
}

test "a past that lacks only its newest reading needs nothing from the history" {
  var sensor = new_sensor(1h)
  publish_corners(edit sensor, 0, batch_size + 1)
  var past = Past(sensor, 0, 0)
  first = past.draw(sensor)
  publish_corners(edit sensor, 9_000_000, 9_000_001)
  expect first + past.draw_rest(sensor) == corners(0, batch_size + 1)
}

test "a past starts exactly at the edge of what's kept, though more may not be forgotten yet" {
  var sensor = new_sensor(each(1000ms, 1000500us))
  for end in 1..1050 {
    publish_corners(edit sensor, end - 1, end)
    oldest = max(end - 1001, 0)
    for from in max(oldest - 1, 0)..=oldest {
      past = Past(sensor, 0, from)
      expect past.next == oldest and past.starts_with_outage == (from < oldest)
    }
  }
}

test "a past starts after what was forgotten early" {
  var sensor = new_sensor(72h)
  publish_corners(edit sensor, 0, 10)
  for _ in 0..3 { sensor.forget_early() }
  var past = Past(sensor, 0, 2)
  expect past.starts_with_outage and past.draw_rest(sensor) == corners(3, 10)
}

type Level = Int where -3 <= it <= 3
type Width = Int where 0 <= it <= 2
type Short = Int where 0 <= it <= 60
type Step = readings(List<Level>) | gap | outage

test "a past is what a subscriber alone would have had from its first reading on" (
  steps: List<Step>,
  width: Width,
  span: Short,
  back: Short,
) {
  // `heard` is all that the sensor is told, and the outages that a gap stands for.
  var heard = List<Event>(), time = 0
  for step in steps {
    if step is :readings(levels) {
      for level in levels {
        time += 2
        heard.push(:point(Reading { time, value: Value(level) }))
      }
    } else if heard.last() is some(:point(_)) {
      heard.push(:outage)
      if step is :gap { time += 10 }
    }
  }

  newest = heard.filter_map(event => time_of(event)).last() else 0
  from = max(time - back, 0)
  kept = List
    .filled_by(heard.size, i => i)
    .filter(i => time_of(heard[i]) is some(at) and at >= newest - span)
  start = kept.last_where(i => time_of(heard[i]) is some(at) and at <= from)
  first = start else kept.first() else heard.size

  now = Clock.monotonic()
  id = FeedId { tolerance: Tolerance(width) }
  var sensor = new_sensor(Duration.from_ms(span)), alone = List<Event>()
  for i, event in heard {
    updates = if event is :point(reading) {
      sensor.publish(reading, now)
    } else {
      sensor.interrupt()
    }

    for update in updates { alone.extend(update.events) }
    if i == first { alone.push(sensor.open_feed(id, now)) }
  }

  var past = Past(sensor, id.tolerance, from)
  sent = past.draw_rest(sensor)
  expect past.starts_with_outage == (start is none)
  check_drawing(heard[first..], sent, id.tolerance)

  // Only then is the subscriber who's alone brought up to the newest reading.
  if sensor.has_feed(id) { alone.append(sensor.ending(id)) }
  if not sensor.is_out() { _ = alone.pop() }
  expect sent == alone
}

fn time_of(event: Event) -> Int? {
  if event is :point(reading) { reading.time } else { none }
}
