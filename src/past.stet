// The part of a drawing that's made from a sensor's history. It's drawn a batch at a time, at the
// subscriber's pace, and holds on to none of the history in between.
must only panic explicitly

import ./feed { Event, Feed }
import ./history { Entry, History }
import ./protocol { Refusal }
import ./reading { Time, Tolerance }
import ./sensor { Sensor }

// Nobody else is served while a batch is drawn, and its lines have to take less than an outbox.
const batch_size = 512

pub type Past {
  feed: Feed,
  pub readonly starts_with_outage: Bool,  // No reading is kept from the time that was asked for.
  pub readonly next: Size,  // the index of the next reading to draw
  end: Size,  // how many readings the sensor had when the past was asked for
  newest: Entry?,  // the last of those, which wasn't in the history yet
  drawn_until: Int = -1,
}

pub fn Past.new(sensor: Sensor, tolerance: Tolerance, from: Time) -> Past {
  feed = Feed(tolerance)
  latest = sensor.latest
    else return Past { feed, starts_with_outage: true, next: 0, end: 0, newest: none }

  end = Size.of(sensor.history.end() + 1) else panic("readings come one at a time")
  oldest = sensor.history.find(sensor.timing.oldest_time(latest))
  first_later = if latest.time <= from { end } else { sensor.history.find(from + 1) }
  Past {
    feed,
    starts_with_outage: first_later <= oldest,
    next: max(first_later - 1, oldest),
    end,
    newest: Entry(latest, sensor.is_out()),
  }
}

pub fn Past.is_complete(self) -> Bool { @next == @end }

// Draws the next batch from the sensor's history as it is now, and returns what to send.
pub fn Past.draw(edit self, history: History) -> List<Event> {
  if @next < min(history.forgotten, @end - 1) { fail Refusal.too_slow }
  var events = List<Event>()
  for _ in 0..min(batch_size, @end - @next) { events.append(@draw_next(history)) }

  events
}

fn Past.draw_next(edit self, history: History) -> List<Event> {
  is_newest = @next == @end - 1
  entry = if is_newest { @newest else panic("there's a reading") } else { history.at(@next) }
  if entry.time() <= @drawn_until { panic("readings are in order") }
  @drawn_until = entry.time()
  @next += 1
  var events = @feed.add(entry.reading())
  if entry.is_before_outage() {
    events.append(@feed.interrupt())
  } else if is_newest {
    events.append(@feed.catch_up())
  }

  events
}
