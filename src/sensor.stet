// One sensor, with a feed for each tolerance that somebody has subscribed at.
must only panic explicitly

import ./feed { Event, Feed }
import ./reading { Reading, Tolerance }

// What to send to everyone who subscribes at one tolerance.
pub data Update { tolerance: Tolerance, events: List<Event> }

pub data Timing {
  outage_after: Duration,  // the longest that a sensor may go without a reading
  max_silence: Duration,   // the longest that a feed with unsent readings goes without a point
}

type TimedFeed { feed: Feed, sent_at: MonotonicTime }

pub type Sensor {
  pub readonly latest: Reading? = none,
  heard_at: MonotonicTime? = none,  // when `latest` arrived, or none during an outage
  feeds: Map<Tolerance, TimedFeed> = Map(),
}
  claim every tolerance, timed in @feeds { timed.feed.tolerance == tolerance }

  // So no feed is ever given a reading out of order.
  claim every _, timed in @feeds { timed.feed.latest_time() <= (@latest?.time else -1) }

// All that the feed at this tolerance has sent.
pub spec fn Sensor.sent(self, tolerance: Tolerance) -> [Event] { sent_by(@feeds, tolerance) }

spec fn sent_by(feeds: Map<Tolerance, TimedFeed>, tolerance: Tolerance) -> [Event] {
  if feeds.get(tolerance) is some(timed) { timed.feed.sent } else { [] }
}

// The events that `updates` have for one tolerance, in order.
pub spec fn events_for(updates: [Update], tolerance: Tolerance) -> [Event] {
  updates.flat_map(update => if update.tolerance == tolerance { update.events } else { [] })
}

// The updates are exactly what each feed sent between `before` and `after`.
pub spec fn reports(updates: [Update], before: Sensor, after: Sensor) -> Bool {
  feeds_report(updates, before.feeds, after.feeds)
}

spec fn feeds_report(
  updates: [Update],
  before: Map<Tolerance, TimedFeed>,
  after: Map<Tolerance, TimedFeed>,
) -> Bool {
  (every update in updates { before.has(update.tolerance) }) and every tolerance: Tolerance {
    after.has(tolerance) == before.has(tolerance)
      and sent_by(after, tolerance) == sent_by(before, tolerance) + events_for(updates, tolerance)
  }
}

pub fn Sensor.new() -> Sensor { Sensor {} }

pub fn Sensor.is_in_order(self, reading: Reading) -> Bool {
  if @latest is some(latest) { reading.time > latest.time } else { true }
}

pub fn Sensor.publish(
  edit self,
  reading: Reading,
  now: MonotonicTime,
  timing: Timing,
) -> List<Update> {
  require @is_in_order(reading)
  claim @latest == reading
  claim reports(result, old self, self)

  // Every feed is given the reading.
  claim every tolerance, timed in old @feeds {
    @feeds.get(tolerance) is some(after) and after.feed.readings == timed.feed.readings + [reading]
  }

  // A sensor that sends a backlog all at once is never silent for long, so its own times count too.
  follows_gap =
    @latest is some(latest) and Duration.from_ms(reading.time - latest.time) > timing.outage_after
  var updates = if follows_gap { @interrupt() } else { List<Update>() }
  @latest = reading
  @heard_at = now
  for tolerance, edit timed in @feeds {
    invariant feeds_report(updates, old @feeds, @feeds)

    events = timed.feed.add(reading)
    if events.is_empty() { continue }
    updates.push(Update { tolerance, events })
    timed.sent_at = now
  }

  updates
}

// Declares an outage, which lasts until the next reading.
pub fn Sensor.interrupt(edit self) -> List<Update> {
  claim @latest == old @latest
  claim reports(result, old self, self)

  // Every feed is told of the outage.
  claim every tolerance, timed in old @feeds {
    @feeds.get(tolerance) is some(after)
      and after.feed.readings == timed.feed.readings
      and after.feed.outages == timed.feed.outages + [timed.feed.latest_time()]
  }

  @heard_at = none
  var updates = List<Update>()
  for tolerance, edit timed in @feeds {
    invariant feeds_report(updates, old @feeds, @feeds)

    events = timed.feed.interrupt()
    if not events.is_empty() { updates.push(Update { tolerance, events }) }
  }

  updates
}

fn Sensor.has_gone_silent(self, now: MonotonicTime, timing: Timing) -> Bool {
  @heard_at is some(heard_at) and now - heard_at > timing.outage_after
}

fn TimedFeed.is_overdue(self, now: MonotonicTime, timing: Timing) -> Bool {
  @feed.has_unsent() and now - @sent_at >= timing.max_silence
}

// Whether `tick` has anything to do.
pub fn Sensor.is_due(self, now: MonotonicTime, timing: Timing) -> Bool {
  @has_gone_silent(now, timing) or @feeds.any((_, timed) => timed.is_overdue(now, timing))
}

// Does what the passing of time calls for.
pub fn Sensor.tick(edit self, now: MonotonicTime, timing: Timing) -> List<Update> {
  claim reports(result, old self, self)

  if @has_gone_silent(now, timing) { return @interrupt() }
  var updates = List<Update>()
  for tolerance, edit timed in @feeds {
    invariant feeds_report(updates, old @feeds, @feeds)

    if not timed.is_overdue(now, timing) { continue }
    updates.push(Update { tolerance, events: timed.feed.catch_up() })
    timed.sent_at = now
  }

  updates
}

// Starts a feed unless there's one at this tolerance, and returns a new subscriber's first event.
pub fn Sensor.open_feed(edit self, tolerance: Tolerance, now: MonotonicTime) -> Event {
  if @feeds.get(tolerance) is some(timed) { return timed.feed.last_event() }
  var feed = Feed(tolerance)
  if @heard_at is not none and @latest is some(latest) { _ = feed.add(latest) }
  first = feed.last_event()
  @feeds[tolerance] = TimedFeed { feed, sent_at: now }
  first
}

pub fn Sensor.close_feed(edit self, tolerance: Tolerance) { @feeds.swap_remove(tolerance) }

pub fn Sensor.feed_count(self) -> Size { @feeds.size }

// Whether forgetting this sensor would lose nothing.
pub fn Sensor.is_unused(self) -> Bool { @latest is none and @feeds.is_empty() }
