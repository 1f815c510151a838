import random
import ./drawing { check_drawing, is_within }
import ./reading { Number, Value }

fn point(time: Int, value: Value) -> Event { :point(Reading { time, value }) }

fn add_all(edit feed: Feed, first_time: Int, values: [Value]) -> List<Event> {
  var events = List<Event>()
  for at, value in values {
    events.append(feed.add(Reading { time: first_time + at, value }))
  }

  events
}

test "the first reading is sent at once, and each corner when it has been passed" {
  var feed = Feed(0.1)
  expect add_all(edit feed, 0, [0, 1, 2, 3, 3, 3, 2]) == [point(0, 0), point(3, 3), point(5, 3)]
  expect feed.last_event() == point(5, 3)
  expect feed.catch_up() == [point(6, 2)]
  expect feed.catch_up().is_empty()
}

test "catching up takes two lines when one would miss a reading" {
  var feed = Feed(1)
  expect add_all(edit feed, 0, [0, -1, 1]) == [point(0, 0)]
  expect feed.catch_up() == [point(1, -1), point(2, 1)]
}

test "an outage is marked once, with a point on each side" {
  var feed = Feed(1)
  expect feed.interrupt().is_empty() and feed.last_event() == :outage
  _ = add_all(edit feed, 0, [5, 5, 5])
  expect feed.interrupt() == [point(2, 5), :outage]
  expect feed.interrupt().is_empty() and feed.last_event() == :outage
  expect add_all(edit feed, 3, [5, 5]) == [point(3, 5)]
}

// The numbers are small, so that lines often touch a tolerance exactly.
type Gap = Int where 1 <= it <= 3
type Level = Int where -4 <= it <= 4
type Step = readings(List<(Gap, Level)>) | extreme(u32, Value) | silence | outage

test "any run of readings, silences and outages is drawn by the rules" (
  steps: List<Step>,
  other: Tolerance,
) {
  tolerance: Tolerance = each(0, 1, 2, other)
  var feed = Feed(tolerance), heard = List<Event>(), sent = List<Event>(), time = 0
  for step in steps {
    match step {
      :readings(readings) => {
        for (gap, level) in readings {
          time += gap
          heard.push(point(time, Value(level)))
          sent.append(feed.add(Reading { time, value: Value(level) }))
        }
      }
      :extreme(gap, value) => {
        time += Int(gap) + 1
        heard.push(point(time, value))
        sent.append(feed.add(Reading { time, value }))
      }
      :silence => sent.append(feed.catch_up())
      :outage => {
        if heard.last() is some(:point(_)) { heard.push(:outage) }
        sent.append(feed.interrupt())
      }
    }
  }

  check_drawing(heard, sent + feed.catch_up(), tolerance)
}

test "nothing is sent while one line covers every unsent reading" (levels: List<Level>) {
  tolerance: Tolerance = each(1, 3)
  var feed = Feed(tolerance), readings = List<Reading>()
  for time, level in levels {
    reading = Reading { time, value: Value(level) }
    before = feed.last_event()
    events = feed.add(reading)
    if before is :point(start) {
      unsent = readings[start.time + 1..]
      if unsent.all(other => is_within(start, reading, other, tolerance)) {
        expect events.is_empty()
      }
    }

    readings.push(reading)
  }
}

// Returns how many points it takes to draw a home that settles by 300 mm, with 2 mm of noise.
fn points_for_settling(reading_count: Int, tolerance: Tolerance) -> Int {
  var rng = random.new(1), feed = Feed(tolerance), heard = List<Event>(), sent = List<Event>()
  for second in 0..reading_count {
    depth = 1500.0 - 300.0 * (F64(second) / -4000.0).exp() + 4.0 * rng.float() - 2.0
    value = Number.from_float(depth, :half_even) else panic("the depth is a small number")
    heard.push(point(second * 1000, value))
    sent.append(feed.add(Reading { time: second * 1000, value }))
  }

  sent.append(feed.catch_up())
  check_drawing(heard, sent, tolerance)
  sent.size
}

test "a long, noisy settling takes far fewer points at a wider tolerance" {
  expect points_for_settling(20_000, 1) < 12_000
  expect points_for_settling(20_000, 3) < 200
  expect points_for_settling(20_000, 20) < 10
}
