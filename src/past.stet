// The part of a drawing that's made from a sensor's history. It's drawn a batch at a time, at the
// subscriber's pace, and holds on to none of the history in between.
must only panic explicitly

import ./feed { Event, Feed }
import ./history { Entry }
import ./promises {
  is_drawn, lines_are_within, lines_avoid_gaps, lines_avoid_outages, outages_are_real,
  points_are_in_order, points_are_real,
}
import ./protocol { Refusal }
import ./reading { Time, Tolerance }
import ./sensor {
  FeedId, Sensor, feed_has_its_readings, grows, promises_are_kept, promises_outlast_erasures,
}

// Nobody else is served while a batch is drawn, and its lines have to take less than an outbox.
const batch_size = 512

pub type Past {
  feed: Feed,
  pub readonly starts_with_outage: Bool,  // No reading is kept from the time that was asked for.
  pub readonly next: Size,  // the index of the next reading to draw
  end: Size,  // how many readings the sensor had when the past was asked for
  newest: Entry?,  // the last of those, which wasn't in the history yet
  drawn_until: Int = -1,
}
  claim @next <= @end and (@newest is none) == (@end == 0)
  claim @drawn_until == @feed.latest_time()

  // A complete past has been brought up to its newest reading, and is out only if the sensor was.
  claim if @is_complete() { @feed.is_caught_up() and @feed.last_event() == @last_event() }

// The events after any first `outage`, which is only there to say that the start is missing.
pub spec fn Past.sent(self) -> [Event] { @feed.sent }

pub fn Past.tolerance(self) -> Tolerance { @feed.tolerance }

// The index of the reading that the drawing starts at.
pub spec fn Past.start(self) -> Int { @next - @feed.readings.size }

// What the past ends with, and so what the present has to start from.
spec fn Past.last_event(self) -> Event {
  if @newest is some(entry) and not entry.is_before_outage() {
    :point(entry.reading())
  } else {
    :outage
  }
}

// From its start on, the feed has been given the sensor's readings and outages, and no others.
pub spec fn Past.is_of(self, sensor: Sensor) -> Bool {
  0 <= @start()
    and @end <= sensor.readings.size
    and @feed.readings == sensor.readings[@start()..@next]
    and (every outage in @feed.outages { sensor.outages.has(outage) })
    and if @newest is some(newest) {
      @start() < @end
        and newest.reading() == sensor.readings[@end - 1]
        and (not newest.is_before_outage() or sensor.outages.has(newest.time()))
        and every outage in sensor.outages {
          outage < sensor.readings[@start()].time
            or outage > @drawn_until
            or outage >= newest.time()
            or @feed.outages.has(outage)
        }
    }
}

// The feed `id` was opened just as this past was asked for.
pub spec fn Past.meets(self, sensor: Sensor, id: FeedId) -> Bool {
  @is_of(sensor)
    and sensor.has_feed(id)
    and not sensor.is_erased_under(id)
    and id.tolerance == @tolerance()
    and sensor.first_index(id) == @end - (if @last_event() is :outage { 0 } else { 1 })
}

spec fn is_kept(sensor: Sensor, index: Int) -> Bool {
  sensor.history.forgotten <= index < sensor.readings.size
    and sensor.is_recent(sensor.readings[index])
}

pub fn Past.new(sensor: Sensor, tolerance: Tolerance, from: Time) -> Past {
  claim result.is_of(sensor) and result.sent().is_empty() and result.tolerance() == tolerance
  claim result.end == sensor.readings.size and (result.last_event() is :outage) == sensor.is_out()

  // It starts at the latest kept reading at or before `from`, or else at the oldest that's kept.
  claim sensor.readings.is_empty() or is_kept(sensor, result.start())
  claim if not result.starts_with_outage {
    not sensor.readings.is_empty() and sensor.readings[result.start()].time <= from
  }

  claim every i, reading in sensor.readings {
    if is_kept(sensor, i) {
      if result.starts_with_outage {
        result.start() <= i and from < reading.time
      } else {
        i <= result.start() or from < reading.time
      }
    }
  }

  feed = Feed(tolerance)
  latest = sensor.latest
    else return Past { feed, starts_with_outage: true, next: 0, end: 0, newest: none }

  end = Size.of(sensor.history.end() + 1) else panic("readings come one at a time")
  oldest = sensor.history.find(sensor.timing.oldest_time(latest))
  first_later = if latest.time <= from { end } else { sensor.history.find(from + 1) }
  Past {
    feed,
    starts_with_outage: first_later <= oldest,
    next: max(first_later - 1, oldest),
    end,
    newest: Entry(latest, sensor.is_out()),
  }
}

pub fn Past.is_complete(self) -> Bool { @next == @end }

// Draws the next batch, and returns what to send.
pub fn Past.draw(edit self, sensor: Sensor) -> List<Event> {
  claim if succeeds {
    @sent() == (old self).sent() + result and (@is_complete() or @next > old @next)
  }

  claim continues(old self, self, sensor)

  // It's cut off just when a reading that it needs has been forgotten, and before any line over it.
  claim fails == (old @next < sensor.history.forgotten and old @next < @end - 1)
  claim if fails { fails :too_slow and @sent() == (old self).sent() }

  if @next < min(sensor.history.forgotten, @end - 1) { fail Refusal.too_slow }
  var events = List<Event>()
  stop = min(@next + batch_size, @end)
  while @next < stop { events.append(@draw_next(sensor)) }
  events
}

pub spec fn continues(before: Past, after: Past, sensor: Sensor) -> Bool {
  after.start() == before.start()
    and after.end == before.end
    and after.newest == before.newest
    and after.tolerance() == before.tolerance()
    and if before.is_of(sensor) { after.is_of(sensor) }
}

fn Past.draw_next(edit self, sensor: Sensor) -> List<Event> {
  proved require @next < @end and (@next >= sensor.history.forgotten or @next == @end - 1)
  claim continues(old self, self, sensor)
  claim @sent() == (old self).sent() + result and @next == old @next + 1

  is_newest = @next == @end - 1
  if not is_newest and @next >= sensor.history.end() { panic("this is the past's own sensor") }
  entry = if is_newest { @newest else panic("there's a reading") } else { sensor.history.at(@next) }
  if entry.time() <= @drawn_until { panic("readings are in order") }
  @drawn_until = entry.time()
  @next += 1
  var events = @feed.add(entry.reading())
  if entry.is_before_outage() {
    events.append(@feed.interrupt())
  } else if is_newest {
    events.append(@feed.catch_up())
  }

  events
}

// A past stays true of its sensor, whatever is published or forgotten between two batches.
pub proof fn stays_true(past: Past, before: Sensor, after: Sensor, id: FeedId) {
  require past.meets(before, id), grows(before, after), after.has_feed(id)
  claim past.meets(after, id)
}

// A past keeps every promise, however much of it has been drawn when it's cut off.
pub proof fn past_keeps_promises(past: Past, sensor: Sensor) {
  require past.is_of(sensor)
  claim keeps_promises(past.sent(), sensor, past.tolerance())
}

spec fn keeps_promises(sent: [Event], sensor: Sensor, tolerance: Tolerance) -> Bool {
  lines_are_within(sent, sensor.readings, tolerance)
    and points_are_real(sent, sensor.readings)
    and points_are_in_order(sent)
    and lines_avoid_outages(sent, sensor.outages)
    and outages_are_real(sent, sensor.outages)
    and lines_avoid_gaps(sent, sensor.readings, sensor.timing.outage_after)
}

// So do the past and the present together, and no reading is missed where they meet. The present's
// first point isn't sent again if the past ends with it.
pub proof fn whole_keeps_promises(past: Past, sensor: Sensor, id: FeedId) {
  require past.meets(sensor, id), past.is_complete()

  spec present = sensor.sent(id)
  spec whole = past.sent()
    + if past.last_event() is :outage { present } else { present[min(1, present.size)..] }
  claim keeps_promises(whole, sensor, id.tolerance)
  claim if sensor.is_caught_up(id) {
    every i in past.start()..sensor.readings.size { is_drawn(whole, sensor.readings[i]) }
  }

  past_keeps_promises(past, sensor)
  promises_are_kept(sensor, id)
  feed_has_its_readings(sensor, id)
}

// Nor does the present go back over the past's times once the sensor has been erased.
pub proof fn past_stays_behind(past: Past, erased: Sensor, later: Sensor, id: FeedId) {
  require past.is_of(erased), later.starts_after(id) >= erased.latest_time()
  claim points_are_in_order(past.sent() + later.sent(id))

  past_keeps_promises(past, erased)
  promises_outlast_erasures(later, id)
  promises_are_kept(later, id)
}
