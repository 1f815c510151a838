// One sensor, with a feed for each tolerance that somebody has subscribed at.
must only panic explicitly

import ./feed { Event, Feed }
import ./history { Entry, History }
import ./promises {
  is_drawn, is_gap, lines_are_within, lines_avoid_gaps, lines_avoid_outages, outages_are_real,
  points_are_in_order, points_are_needed, points_are_real,
}
import ./reading { Reading, Tolerance }
import ./subscribers { SubscriberId }

// Subscribers at the same tolerance share a feed, apart from one that has an owner. eras.stet
// explains the era.
pub data FeedId { tolerance: Tolerance, owner: SubscriberId? = none, era: Size = 0 }

// What to send to everyone who follows one feed.
pub data Update { feed: FeedId, events: List<Event> }

pub type Span = Duration where it >= 0s

pub data Timing {
  outage_after: Duration,  // the longest that a sensor may go without a reading
  max_silence: Duration,   // the longest that a feed with unsent readings goes without a point
  history: Span,           // how far back from its newest reading a sensor remembers
}

// The earliest time that a reading may have, and still be kept.
pub fn Timing.oldest_time(self, newest: Reading) -> Int { newest.time - @history.ms() }

// A feed that outlasts an erasure starts again, but only from a reading that's later than all that
// were erased. Otherwise its points would go back in time.
type TimedFeed {
  feed: Feed,
  sent_at: MonotonicTime,
  starts_after: Int = -1,
  sent_before: ProofOnly<List<Event>> = proof_only([]),  // up to the last erasure
}
  claim @starts_after >= -1
  claim points_are_in_order(@sent_before) and (@sent_before.last() else :outage) is :outage
  claim every event in @sent_before {
    if event is :point(point) { point.time <= @starts_after }
  }

  claim every reading in @feed.readings { reading.time > @starts_after }

fn TimedFeed.skips(self, reading: Reading) -> Bool { reading.time <= @starts_after }

pub type Sensor {
  pub readonly timing: Timing,
  pub readonly latest: Reading? = none,
  heard_at: MonotonicTime? = none,         // when `latest` arrived, or none during an outage
  pub readonly owes_outage: Bool = false,  // One has been postponed until the next tick or reading.
  feeds: Map<FeedId, TimedFeed> = Map(),
  pub readonly history: History = History(),

  // Every reading since the last erasure, and for each outage, the time of the last one before it.
  pub readonly readings: ProofOnly<List<Reading>> = proof_only([]),
  pub readonly outages: ProofOnly<List<Int>> = proof_only([]),
}
  claim every id, timed in @feeds { timed.feed.tolerance == id.tolerance }

  // One timing holds for the sensor's whole history.
  claim every method { @timing == old @timing }

  // Only marking an outage settles one that's owed, and no reading gets in ahead of that.
  claim if @owes_outage { not @is_out() }
  claim every method except [erase] {
    if old @owes_outage {
      if @owes_outage { @readings == old @readings } else { @outages.has((old self).latest_time()) }
    }
  }

  claim @latest == @readings.last()
  claim every j in 0..@readings.size {
    every i in 0..j { @readings[i].time < @readings[j].time }
  }

  // Every gap in the readings' times is an outage.
  claim every j in 1..@readings.size {
    if is_gap(@readings[j - 1], @readings[j], @timing.outage_after) {
      @outages.has(@readings[j - 1].time)
    }
  }

  // The history has been given every reading but the newest, and exactly the outages after them.
  claim @history.added.size == max(@readings.size - 1, 0)
  claim every i, entry in @history.added {
    entry.reading() == @readings[i] and entry.is_before_outage() == @outages.has(entry.time())
  }

  // Until an erasure, what has happened stays as it was, and an open feed misses none of the rest.
  claim every method except [erase] { grows(old self, self) }
  claim every method except [publish, accept, forget_early, erase] {
    @history.forgotten == old @history.forgotten
  }

  claim every outage in @outages { outage <= @latest_time() }
  claim every outage in @outages {
    every j in 1..@readings.size {
      outage <= @readings[j - 1].time or @readings[j].time <= outage
    }
  }

  claim if @is_out() and @latest is some(latest) { @outages.has(latest.time) }
  claim if not @is_out() { @latest is not none and not @outages.has(@latest_time()) }
  claim every _, timed in @feeds { follows(timed.feed, @readings, @outages) }
  claim every _, timed in @feeds {
    (timed.feed.last_event() is :outage) == (@is_out() or @latest_time() <= timed.starts_after)
  }

  // A feed that has outlasted an erasure has skipped only what it had to.
  claim every _, timed in @feeds { misses_none(timed, @readings) }

spec fn misses_none(timed: TimedFeed, readings: [Reading]) -> Bool {
  skipped = readings.size - timed.feed.readings.size
  timed.starts_after < 0 or skipped <= 0 or readings[skipped - 1].time <= timed.starts_after
}

// The latest time of any reading that was erased while the feed was open, or else -1.
pub spec fn Sensor.starts_after(self, id: FeedId) -> Int { @feeds.get(id)?.starts_after else -1 }

// The time of the latest reading, or one that's before any reading's.
pub spec fn Sensor.latest_time(self) -> Int { @latest?.time else -1 }

// A sensor that has never published is out too.
pub fn Sensor.is_out(self) -> Bool { @heard_at is none }

pub spec fn grows(before: Sensor, after: Sensor) -> Bool {
  before.readings.is_prefix_of(after.readings)
    and (every outage in before.outages { after.outages.has(outage) })
    and (every outage in after.outages {
      before.outages.has(outage) or outage >= before.latest_time()
    })
    and every id: FeedId {
      if before.has_feed(id) and after.has_feed(id) {
        after.starts_after(id) == before.starts_after(id)
          and (before.is_erased_under(id) or after.first_index(id) == before.first_index(id))
      }
    }
}

// How many readings the sensor had accepted before the first that a feed was given.
pub spec fn Sensor.first_index(self, id: FeedId) -> Int {
  if @feeds.get(id) is some(timed) { @readings.size - timed.feed.readings.size } else { 0 }
}

pub spec fn Sensor.is_caught_up(self, id: FeedId) -> Bool {
  @feeds.get(id) is some(timed) and timed.feed.is_caught_up()
}

// Whether a reading is at most `history` before the newest.
pub spec fn Sensor.is_recent(self, reading: Reading) -> Bool {
  (@latest_time() - reading.time) * 1000 <= @timing.history.micros()
}

// From its first reading on, the feed has been given every reading and outage, and no others.
spec fn follows(feed: Feed, readings: [Reading], outages: [Int]) -> Bool {
  feed.readings.size <= readings.size
    and feed.readings == readings[readings.size - feed.readings.size..]
    and every outage in outages {
      feed.readings.is_empty() or outage < feed.readings[0].time or feed.outages.has(outage)
    }
    and every outage in feed.outages { outage < 0 or outages.has(outage) }
}

// A feed keeps its promises about what it was given. This says that they hold of all the sensor's
// readings and outages, whenever the feed was opened.
pub proof fn promises_are_kept(sensor: Sensor, id: FeedId) {
  claim lines_are_within(sensor.sent(id), sensor.readings, id.tolerance)
  claim points_are_real(sensor.sent(id), sensor.readings)
  claim points_are_in_order(sensor.sent(id))
  claim lines_avoid_outages(sensor.sent(id), sensor.outages)
  claim outages_are_real(sensor.sent(id), sensor.outages)
  claim lines_avoid_gaps(sensor.sent(id), sensor.readings, sensor.timing.outage_after)
}

// A feed's drawing starts at the first reading that it was given, and leaves none of the rest out.
pub proof fn feed_has_its_readings(sensor: Sensor, id: FeedId) {
  require sensor.has_feed(id)

  spec first = sensor.first_index(id)
  claim 0 <= first <= sensor.readings.size
  claim if first == sensor.readings.size {
    sensor.sent(id).is_empty()
  } else {
    sensor.sent(id).size > 0 and sensor.sent(id)[0] == :point(sensor.readings[first])
  }

  claim if sensor.is_caught_up(id) {
    every i in first..sensor.readings.size { is_drawn(sensor.sent(id), sensor.readings[i]) }
  }
}

// The promises hold too for a subscriber that joins late or is cut off, and so gets only
// `from..to`.
pub proof fn promises_are_kept_in_part(sensor: Sensor, id: FeedId, from: Int, to: Int) {
  require 0 <= from <= to <= sensor.sent(id).size

  spec part = sensor.sent(id)[from..to]
  claim lines_are_within(part, sensor.readings, id.tolerance)
  claim points_are_real(part, sensor.readings)
  claim points_are_in_order(part)
  claim lines_avoid_outages(part, sensor.outages)
  claim lines_avoid_gaps(part, sensor.readings, sensor.timing.outage_after)

  promises_are_kept(sensor, id)
}

// However often its sensor is erased, a feed's points stay in time order, and no line joins two
// from either side of an erasure. It's given every new reading that's later than the erased ones.
pub proof fn promises_outlast_erasures(sensor: Sensor, id: FeedId) {
  spec whole = sensor.all_sent(id)
  spec split = whole.size - sensor.sent(id).size
  claim points_are_in_order(whole)
  claim split >= 0
    and whole[split..] == sensor.sent(id)
    and (split == 0 or whole[split - 1] is :outage)
  claim if sensor.is_erased_under(id) {
    every i, reading in sensor.readings {
      (i >= sensor.first_index(id)) == (reading.time > sensor.starts_after(id))
    }
  }
}

// What one feed has sent since the last erasure.
pub spec fn Sensor.sent(self, id: FeedId) -> [Event] {
  if @feeds.get(id) is some(timed) { timed.feed.sent } else { [] }
}

pub spec fn Sensor.all_sent(self, id: FeedId) -> [Event] { sent_by(@feeds, id) }

spec fn sent_by(feeds: Map<FeedId, TimedFeed>, id: FeedId) -> [Event] {
  if feeds.get(id) is some(timed) { timed.sent_before + timed.feed.sent } else { [] }
}

// The events that `updates` have for one feed, in order.
pub spec fn events_for(updates: [Update], id: FeedId) -> [Event] {
  updates.flat_map(update => if update.feed == id { update.events } else { [] })
}

// The updates are exactly what each feed sent between `before` and `after`.
pub spec fn reports(updates: [Update], before: Sensor, after: Sensor) -> Bool {
  feeds_report(updates, before.feeds, after.feeds)
}

spec fn feeds_report(
  updates: [Update],
  before: Map<FeedId, TimedFeed>,
  after: Map<FeedId, TimedFeed>,
) -> Bool {
  (every update in updates { before.has(update.feed) }) and every id: FeedId {
    after.has(id) == before.has(id)
      and sent_by(after, id) == sent_by(before, id) + events_for(updates, id)
  }
}

pub fn Sensor.new(timing: Timing) -> Sensor { Sensor { timing } }

pub fn Sensor.is_in_order(self, reading: Reading) -> Bool {
  claim result == every earlier in @readings { earlier.time < reading.time }

  if @latest is some(latest) { reading.time > latest.time } else { true }
}

spec fn Sensor.is_late(self, reading: Reading, now: MonotonicTime) -> Bool {
  @needs_outage(now) or (@latest is some(latest) and is_gap(latest, reading, @timing.outage_after))
}

// An outage is owed, or no reading has arrived for longer than `outage_after` and that isn't an
// outage yet.
spec fn Sensor.needs_outage(self, now: MonotonicTime) -> Bool {
  @owes_outage
    or (@heard_at is some(heard_at) and (now - heard_at).micros() > @timing.outage_after.micros())
}

pub fn Sensor.publish(edit self, reading: Reading, now: MonotonicTime) -> List<Update> {
  require @is_in_order(reading)
  claim @latest == reading and @readings == old @readings + [reading] and @heard_at == now
  claim reports(result, old self, self)

  // Only what's too old is forgotten.
  claim every i in old @history.forgotten..@history.forgotten { not @is_recent(@readings[i]) }

  // Every feed is given the reading, unless it has to skip it.
  claim every id, before in old @feeds {
    @feeds.get(id) is some(after) and takes_reading(before, after, reading, now)
  }

  // Unless there's an outage, a feed sends only what it has to.
  claim if not (old self).is_late(reading, now) {
    every id, before in old @feeds {
      @feeds.get(id) is some(after) and sends_sparingly(before, after.feed, reading)
    }
  }

  // An outage comes first if one is owed or the reading is late by either clock, and only then.
  claim @outages
    == if (old self).is_late(reading, now) {
      old @outages + [(old self).latest_time()]
    } else {
      old @outages
    }

  // A sensor that sends a backlog all at once is never silent for long, so its own times count too.
  follows_gap =
    @latest is some(latest) and Duration.from_ms(reading.time - latest.time) > @timing.outage_after

  // The reading may come before any tick has marked an outage that's due.
  if not follows_gap and not @is_outage_due(now) { return @accept(reading, now) }
  updates = @interrupt()
  updates + @accept(reading, now)
}

fn Sensor.accept(edit self, reading: Reading, now: MonotonicTime) -> List<Update> {
  proved require reading.time > @latest_time() and not @owes_outage
  proved require if @latest is some(latest) and is_gap(latest, reading, @timing.outage_after) {
    @outages.has(latest.time)
  }

  claim @latest == reading and @readings == old @readings + [reading] and @outages == old @outages
  claim reports(result, old self, self) and @heard_at == now
  claim every i in old @history.forgotten..@history.forgotten { not @is_recent(@readings[i]) }
  claim every id, before in old @feeds {
    @feeds.get(id) is some(after)
      and takes_reading(before, after, reading, now)
      and sends_sparingly(before, after.feed, reading)
  }

  was_out = @is_out()
  var updates = List<Update>()
  for id, edit timed in @feeds {
    invariant feeds_report(updates, old @feeds, @feeds)
    invariant every key, after in @feeds {
      after.feed.tolerance == key.tolerance
        and if _rest.has(key) {
          identical(after, (old @feeds)[key])
        } else {
          follows(after.feed, @readings + [reading], @outages)
            and misses_none(after, @readings + [reading])
            and (after.feed.last_event() is :outage) == after.skips(reading)
            and takes_reading((old @feeds)[key], after, reading, now)
            and sends_sparingly((old @feeds)[key], after.feed, reading)
        }
    }

    if timed.skips(reading) { continue }
    spec before = timed.feed
    events = timed.feed.add(reading)
    prove timed.sent_before + timed.feed.sent == (timed.sent_before + before.sent) + events
    proof follows_reading(before, timed.feed, @readings, @outages, reading)
    if events.is_empty() { continue }
    timed.sent_at = now
    updates.push(Update { feed: id, events })
  }

  if @latest is some(latest) {
    @history.add(Entry(latest, was_out), @timing.oldest_time(reading))
  }

  @latest = reading
  @heard_at = now
  @readings = proof_only(@readings + [reading])
  updates
}

spec fn takes_reading(
  before: TimedFeed,
  after: TimedFeed,
  reading: Reading,
  now: MonotonicTime,
) -> Bool {
  after.feed.readings
      == before.feed.readings + (if reading.time > before.starts_after { [reading] } else { [] })
    and after.starts_after == before.starts_after
    and times_silence(before, after, now)
}

// The first reading after an outage is sent at once. Any other causes only points that are needed.
spec fn sends_sparingly(timed: TimedFeed, after: Feed, reading: Reading) -> Bool {
  before = timed.feed
  if reading.time <= timed.starts_after {
    after.sent == before.sent
  } else if before.last_event() is :outage {
    after.sent == before.sent + [:point(reading)]
  } else {
    points_are_needed(after.sent, before.sent.size, reading, after.readings, after.tolerance)
  }
}

proof fn follows_reading(
  before: Feed,
  after: Feed,
  readings: [Reading],
  outages: [Int],
  reading: Reading,
) {
  require follows(before, readings, outages), every outage in outages { outage < reading.time }
  require after.readings == before.readings + [reading] and after.outages == before.outages
  claim follows(after, readings + [reading], outages)
}

// Declares an outage, which lasts until the next reading.
pub fn Sensor.interrupt(edit self) -> List<Update> {
  claim @readings == old @readings and @outages == old @outages + [@latest_time()] and @is_out()
  claim reports(result, old self, self)

  // Every feed is told of the outage.
  claim every id, timed in old @feeds {
    @feeds.get(id) is some(after)
      and after.feed.readings == timed.feed.readings
      and after.starts_after == timed.starts_after
      and after.feed.outages == timed.feed.outages + [timed.feed.latest_time()]
      and after.feed.is_caught_up()
      and after.feed.last_event() is :outage
  }

  @outages = proof_only(@outages + [@latest_time()])
  @heard_at = none
  @owes_outage = false
  var updates = List<Update>()
  for id, edit timed in @feeds {
    invariant feeds_report(updates, old @feeds, @feeds)

    events = timed.feed.interrupt()
    if not events.is_empty() { updates.push(Update { feed: id, events }) }
  }

  updates
}

// Declares an outage, and then drops every reading. The feeds stay open.
pub fn Sensor.erase(edit self) -> List<Update> {
  claim @readings.is_empty() and @latest is none and @history.added.is_empty() and @is_out()
  claim reports(result, old self, self)
  claim if old @latest is none { identical(self, old self) }

  // Each feed sends what an outage would have had it send.
  claim if old @latest is not none { result == updates_of_outage(old self) }

  // From here on, it skips just the readings that aren't later than one that has been erased.
  claim every id, _ in old @feeds {
    @starts_after(id) == max((old self).starts_after(id), (old self).latest_time())
  }

  newest = @latest else return []
  updates = @interrupt()
  for _, edit timed in @feeds {
    timed = TimedFeed {
      ..timed,
      feed: Feed(timed.feed.tolerance),
      starts_after: max(timed.starts_after, newest.time),
      sent_before: proof_only(timed.sent_before + timed.feed.sent),
    }
  }

  @latest = none
  @history = History()
  @readings = proof_only([])
  @outages = proof_only([])
  updates
}

spec fn updates_of_outage(sensor: Sensor) -> [Update] {
  var interrupted = sensor
  interrupted.interrupt()
}

// Leaves an outage for the next tick or reading to mark. Unlike `interrupt`, it takes no memory.
pub fn Sensor.postpone_outage(edit self) {
  claim @owes_outage or @is_out()
  claim identical(self, Sensor { ..old self, owes_outage: @owes_outage })

  @owes_outage = not @is_out()
}

pub fn Sensor.forget_early(edit self) {
  claim identical(self, Sensor { ..old self, history: @history })

  @history.forget_early()
}

// What one feed would send if there were an outage now. The feed itself is left as it is.
pub fn Sensor.ending(self, id: FeedId) -> List<Event> {
  require @has_feed(id)

  // The drawing keeps its promises to the end, and then has every reading that the feed was given.
  spec whole = @sent(id) + result
  claim lines_are_within(whole, @readings, id.tolerance)
  claim points_are_real(whole, @readings) and points_are_in_order(whole)
  claim lines_avoid_outages(whole, @outages)
  claim lines_avoid_gaps(whole, @readings, @timing.outage_after)
  claim every reading in @feeds[id].feed.readings { is_drawn(whole, reading) }
  claim (whole.last() else :outage) is :outage

  var feed = copy @feeds[id].feed
  events = feed.interrupt()

  // Without this step, the proof needs a long search.
  proof avoids_outages(feed, @outages)
  events
}

// An outage from before a feed's first reading is from before all of its lines.
proof fn avoids_outages(feed: Feed, outages: [Int]) {
  require every outage in outages {
    feed.outages.has(outage) or every reading in feed.readings { outage < reading.time }
  }

  claim lines_avoid_outages(feed.sent, outages)
}

fn Sensor.is_outage_due(self, now: MonotonicTime) -> Bool {
  @owes_outage or (@heard_at is some(heard_at) and now - heard_at > @timing.outage_after)
}

fn TimedFeed.is_overdue(self, now: MonotonicTime, timing: Timing) -> Bool {
  @feed.has_unsent() and now - @sent_at >= timing.max_silence
}

// Whether `tick` has anything to do.
pub fn Sensor.is_due(self, now: MonotonicTime) -> Bool {
  @is_outage_due(now) or @feeds.any((_, timed) => timed.is_overdue(now, @timing))
}

// This is `tick` for a sensor that has no feeds, and so nothing to send.
pub fn Sensor.mark_due_outage(edit self, now: MonotonicTime) {
  require @feed_count() == 0
  claim @feed_count() == 0 and @readings == old @readings
  claim if (old self).needs_outage(now) {
    @is_out() and @outages == old @outages + [@latest_time()]
  } else {
    identical(self, old self)
  }

  if @is_outage_due(now) { _ = @interrupt() }
}

// Does what the passing of time calls for.
pub fn Sensor.tick(edit self, now: MonotonicTime) -> List<Update> {
  claim reports(result, old self, self) and @readings == old @readings

  // A sensor that owes an outage or has been silent for too long is out, and no other is.
  claim if (old self).needs_outage(now) {
    @is_out() and @outages == old @outages + [@latest_time()]
  } else {
    @heard_at == old @heard_at and @outages == old @outages
  }

  // Otherwise, each feed that has been silent for too long catches up, and no other does.
  claim if not (old self).needs_outage(now) {
    every id, before in old @feeds {
      @feeds.get(id) is some(after) and is_ticked(before, after, now, @timing)
    }
  }

  // So nothing is missed by ticking only the sensors that are due, once each.
  claim if not (old self).is_due(now) { result.is_empty() and not (old self).needs_outage(now) }
  claim not @is_due(now)

  if @is_outage_due(now) { return @interrupt() }
  var updates = List<Update>()
  for id, edit timed in @feeds {
    invariant feeds_report(updates, old @feeds, @feeds)
    invariant (old self).is_due(now) or updates.is_empty()
    invariant every key, after in @feeds {
      after.feed.tolerance == key.tolerance
        and if _rest.has(key) {
          identical(after, (old @feeds)[key])
        } else {
          follows(after.feed, @readings, @outages)
            and (after.feed.last_event() is :outage)
              == (@is_out() or @latest_time() <= after.starts_after)
            and is_ticked((old @feeds)[key], after, now, @timing)
            and not after.is_overdue(now, @timing)
        }
    }

    if not timed.is_overdue(now, @timing) { continue }
    events = timed.feed.catch_up()
    timed.sent_at = now
    updates.push(Update { feed: id, events })
  }

  updates
}

spec fn is_ticked(before: TimedFeed, after: TimedFeed, now: MonotonicTime, timing: Timing) -> Bool {
  after.feed.readings == before.feed.readings
    and after.starts_after == before.starts_after
    and times_silence(before, after, now)
    and if (now - before.sent_at).micros() >= timing.max_silence.micros() {
      after.feed.is_caught_up()
    } else {
      after.feed.sent == before.feed.sent
    }
}

// A feed's silence starts again when it sends something, and only then.
spec fn times_silence(before: TimedFeed, after: TimedFeed, now: MonotonicTime) -> Bool {
  after.sent_at == if after.feed.sent == before.feed.sent { before.sent_at } else { now }
}

// Starts a feed unless it's open already, and returns a new subscriber's first event.
pub fn Sensor.open_feed(edit self, id: FeedId, now: MonotonicTime) -> Event {
  claim @has_feed(id) and only_feed_changes(old self, self, id)

  // The drawing begins with the feed's last event, so the next one follows on from it.
  claim result == (@all_sent(id).last() else :outage)

  // That's a real reading from since the last outage, unless the sensor or just this feed is out.
  claim (result is :outage) == (@is_out() or @latest_time() <= @starts_after(id))
  claim if result is :point(first) {
    @readings.has(first) and every outage in @outages { outage < first.time }
  }

  // A feed that others share is left alone. A new one starts now, at the newest reading.
  claim if (old self).has_feed(id) {
    identical(self, old self)
  } else {
    @feeds[id].sent_at == now
      and @starts_after(id) == -1
      and @all_sent(id) == @sent(id)
      and @first_index(id) == @readings.size - (if @is_out() { 0 } else { 1 })
      and if result is :point(first) { first == @latest and @sent(id) == [result] }
  }

  if @feeds.get(id) is some(timed) { return timed.feed.last_event() }
  var feed = Feed(id.tolerance)
  if not @is_out() and @latest is some(latest) { _ = feed.add(latest) }
  first = feed.last_event()
  @feeds[id] = TimedFeed { feed, sent_at: now }
  first
}

pub fn Sensor.close_feed(edit self, id: FeedId) {
  claim not @has_feed(id) and only_feed_changes(old self, self, id)

  @feeds.swap_remove(id)
}

pub spec fn only_feed_changes(before: Sensor, after: Sensor, id: FeedId) -> Bool {
  after.readings == before.readings
    and after.outages == before.outages
    and after.heard_at == before.heard_at
    and every other: FeedId {
      other == id or identical(after.feeds.get(other), before.feeds.get(other))
    }
}

// A sensor that had no feeds has marked an outage that was due, and has opened no feed but `id`.
pub spec fn only_marks_due_outage(
  before: Sensor,
  after: Sensor,
  id: FeedId,
  now: MonotonicTime,
) -> Bool {
  before.feeds.is_empty()
    and before.needs_outage(now)
    and after.is_out()
    and after.readings == before.readings
    and after.outages == before.outages + [before.latest_time()]
    and every other: FeedId { other == id or not after.has_feed(other) }
}

pub fn Sensor.has_feed(self, id: FeedId) -> Bool { @feeds.has(id) }

// The feed for a newcomer without a time, who has to be drawn any readings from `first` on.
pub fn Sensor.shared_feed(self, tolerance: Tolerance, first: Reading?) -> FeedId {
  claim result.tolerance == tolerance and result.owner is none
  claim if first is some(reading) { reading.time > @starts_after(result) }

  // Unless an erasure has got in the way, it's the one feed at that tolerance.
  claim result.era == 0 or any id, _ in @feeds { id.era > 0 or @is_erased_under(id) }

  var id = FeedId { tolerance }
  for open, timed in @feeds {
    invariant every key, seen in @feeds {
      if key.tolerance == tolerance and key.owner is none and not _rest.has(key) {
        key.era < id.era
          or (key.era == id.era and not (first is some(reading) and seen.skips(reading)))
      }
    }

    if open.tolerance != tolerance or open.owner is not none { continue }
    era = if first is some(reading) and timed.skips(reading) { open.era + 1 } else { open.era }
    id.era = max(id.era, Size.of(era) else panic("eras come one at a time"))
  }

  id
}

pub fn Sensor.shared_feeds_that_skip(self, reading: Reading) -> List<FeedId> {
  claim every id: FeedId {
    result.has(id) == (id.owner is none and reading.time <= @starts_after(id))
  }

  @feeds.keys().filter(id => id.owner is none and @feeds[id].skips(reading))
}

// Whether the sensor has been erased since this feed was opened.
pub fn Sensor.is_erased_under(self, id: FeedId) -> Bool {
  @feeds.get(id) is some(timed) and timed.starts_after >= 0
}

pub fn Sensor.feed_count(self) -> Size { @feeds.size }

// Whether forgetting this sensor would lose nothing.
pub fn Sensor.is_unused(self) -> Bool {
  claim result == (@readings.is_empty() and @feeds.is_empty())

  @latest is none and @feeds.is_empty()
}
