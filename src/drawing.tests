// A subscriber's check of what it was sent. It's written from SPEC.md, and uses none of the
// broker's own geometry.
import ./feed { Event }
import ./reading { Number, Reading, Tolerance }

// Returns the events that the lines give for one sensor.
pub fn events_in(lines: Str, name: Str) -> List<Event> {
  var events = List<Event>()
  for line in lines.lines() {
    match line.words().list() {
      ["point", sensor, time, value] if sensor == name => {
        events.push(:point(Reading {
          time: time.to_int() else panic("bad time"),
          value: Number.read(value) else panic("bad value"),
        }))
      }
      ["outage", sensor] if sensor == name => events.push(:outage)
      else => {}
    }
  }

  events
}

// What a subscriber may be drawn of `heard`, whose times can go back after an erasure.
pub fn moving_forward(heard: [Event]) -> List<Event> {
  var kept = List<Event>(), latest = -1
  for event in heard {
    if event is :point(reading) {
      if reading.time <= latest { continue }
      latest = reading.time
    }

    if kept.last() != event { kept.push(event) }
  }

  kept
}

// `heard` has every reading and outage, in order. `sent` has to be the same list, less some
// readings, each of which is within `tolerance` of the line that passes over it.
pub fn check_drawing(heard: [Event], sent: [Event], tolerance: Tolerance) {
  var at = 0, pen: Reading? = none
  for event in sent {
    var skipped = List<Reading>()
    while heard[at] != event {
      :point(reading) = heard[at] else panic("an outage wasn't sent")
      skipped.push(reading)
      at += 1
    }

    at += 1
    for reading in skipped {
      from = pen else panic("no line starts before {reading}")
      :point(to) = event else panic("no line ends after {reading}")
      expect is_within(from, to, reading, tolerance)
    }

    pen = if event is :point(point) { point } else { none }
  }

  expect at == heard.size
}

pub fn is_within(from: Reading, to: Reading, reading: Reading, tolerance: Tolerance) -> Bool {
  before = i128(reading.time - from.time)
  after = i128(to.time - reading.time)
  drawn = after * from.value.units + before * to.value.units
  (drawn - (before + after) * reading.value.units).abs() <= (before + after) * tolerance.units
}
