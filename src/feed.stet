// One sensor's readings at one tolerance: it decides which of them are sent.
must only panic explicitly

import ./promises {
  draws, is_drawn, lines_are_within, lines_avoid_outages, misses_a_reading, outages_are_real,
  points_are_in_order, points_are_needed, points_are_real,
}
import ./reading { Reading, Tolerance }
import ./segment { Segment, all_near }

// A subscriber draws a line between two points unless an outage comes between them.
pub type Event = point(Reading) | outage

pub type Feed {
  pub readonly tolerance: Tolerance,
  segment: Segment? = none,  // none before the first reading, and during an outage

  // All that the feed has been given, and all that its methods have returned.
  pub readonly readings: ProofOnly<List<Reading>> = proof_only([]),
  pub readonly outages: ProofOnly<List<Int>> = proof_only([]),
  pub readonly sent: ProofOnly<List<Event>> = proof_only([]),
}
  claim lines_are_within(@sent, @readings, @tolerance)
  claim points_are_real(@sent, @readings)
  claim points_are_in_order(@sent)
  claim lines_avoid_outages(@sent, @outages)
  claim outages_are_real(@sent, @outages)

  // No reading is lost: it has been drawn, or is waiting to be.
  claim every reading in @readings { is_drawn(@sent, reading) or is_unsent(@segment, reading) }

  // The drawing starts at the first reading.
  claim if @readings.is_empty() {
    @sent.is_empty()
  } else {
    @sent.size > 0 and @sent[0] == :point(@readings[0])
  }

  // The rest tie the segment to that history.
  claim every reading in @readings { reading.time <= @latest_time() }
  claim every outage in @outages { outage <= @latest_time() }
  claim if @segment is none { @sent.is_empty() or @sent[@sent.size - 1] is :outage }
  claim if @segment is some(segment) {
    segment.tolerance == @tolerance
      and segment.latest().time == @latest_time()
      and @sent.size > 0
      and @sent[@sent.size - 1] == :point(segment.start)
  }
  claim if @segment is some(segment) {
    every outage in @outages { outage < segment.start.time }
  }
  claim if @segment is some(segment) {
    every reading in @readings {
      reading.time <= segment.start.time or is_unsent(@segment, reading)
    }
  }
  claim if @segment is some(segment) {
    every reading in segment.covered + segment.lookahead { @readings.has(reading) }
  }

// The time of the latest reading, or one that's before any reading's.
pub spec fn Feed.latest_time(self) -> Int {
  if @readings.is_empty() { -1 } else { @readings[@readings.size - 1].time }
}

pub spec fn Feed.unsent(self) -> [Reading] {
  if @segment is some(segment) { segment.unsent() } else { [] }
}

pub spec fn Feed.is_caught_up(self) -> Bool {
  every reading in @readings { is_drawn(@sent, reading) }
}

spec fn is_unsent(segment: Segment?, reading: Reading) -> Bool {
  segment is some(open) and (open.covered.has(reading) or open.lookahead.has(reading))
}

pub fn Feed.new(tolerance: Tolerance) -> Feed {
  claim result.tolerance == tolerance and result.readings.is_empty() and result.sent.is_empty()
  claim result.outages.is_empty()

  Feed { tolerance }
}

// What a new subscriber is sent first, so that the feed's next event follows on from it.
pub fn Feed.last_event(self) -> Event {
  claim if @sent.is_empty() { result is :outage } else { result == @sent[@sent.size - 1] }

  if @segment is some(segment) { :point(segment.start) } else { :outage }
}

pub fn Feed.has_unsent(self) -> Bool {
  claim result or @is_caught_up()

  @segment is some(segment) and segment.has_unsent()
}

fn Feed.is_closed(self) -> Bool { @segment is some(segment) and segment.is_closed() }

// Takes the next reading, and returns what to send.
pub fn Feed.add(edit self, reading: Reading) -> List<Event> {
  proved require reading.time > @latest_time()
  claim @readings == old @readings + [reading] and @sent == old @sent + result
  claim @outages == old @outages and @tolerance == old @tolerance
  claim not result.has(:outage) and @last_event() is :point(_)
  claim terminates

  // The first reading after an outage is sent at once.
  claim if (old self).last_event() is :outage { result == [:point(reading)] }

  // Nothing is sent while one line covers all that the subscriber hasn't seen.
  claim if (old self).last_event() is :point(start)
      and all_near(start, reading, (old self).unsent(), @tolerance) {
    result.is_empty()
  }

  // That goes for each point of several, and no point is held back once it's due.
  claim points_are_needed(@sent, (old @sent).size, reading, @readings, @tolerance)
  claim not @is_closed()

  if @segment is none { return [@start_drawing(reading)] }
  @extend_segment(reading)
  var events = List<Event>()
  while @is_closed() {
    decreases @unsent().size

    proof closed_misses(self)
    events.push(@send_end())
  }

  events
}

// Returns the points that bring the drawing up to the latest reading.
pub fn Feed.catch_up(edit self) -> List<Event> {
  claim @readings == old @readings and @sent == old @sent + result
  claim @outages == old @outages and @tolerance == old @tolerance
  claim not result.has(:outage) and not @has_unsent()
  claim terminates
  claim @is_caught_up()
  claim result.is_empty() == not (old self).has_unsent()
  claim (@last_event() is :outage) == ((old self).last_event() is :outage)

  var events = List<Event>()
  while @has_unsent() {
    decreases @unsent().size

    events.push(@send_end())
  }

  events
}

// Finishes the drawing at the latest reading, and marks an outage after it.
pub fn Feed.interrupt(edit self) -> List<Event> {
  claim @readings == old @readings and @sent == old @sent + result
  claim @outages == old @outages + [@latest_time()] and @tolerance == old @tolerance
  claim @last_event() is :outage and @is_caught_up() and not @has_unsent()

  var events = @catch_up()
  if @segment is not none {
    events.push(:outage)
    @sent = proof_only(@sent + [:outage])
    @segment = none
  }

  @outages = proof_only(@outages + [(old self).latest_time()])
  events
}

fn Feed.start_drawing(edit self, reading: Reading) -> Event {
  proved require @segment is none and reading.time > @latest_time()
  claim @readings == old @readings + [reading] and @sent == old @sent + [result]
  claim @outages == old @outages and @tolerance == old @tolerance and result == :point(reading)

  @readings = proof_only(@readings + [reading])
  @sent = proof_only(@sent + [:point(reading)])
  @segment = Segment(reading, @tolerance)
  :point(reading)
}

fn Feed.extend_segment(edit self, reading: Reading) {
  proved require @segment is not none and reading.time > @latest_time()
  claim @readings == old @readings + [reading] and @sent == old @sent
  claim @outages == old @outages and @tolerance == old @tolerance
  claim if (old self).last_event() is :point(start)
      and all_near(start, reading, (old self).unsent(), @tolerance) {
    not @is_closed()
  }

  edit segment = @segment else panic("a drawing has been started")
  segment.add(reading)
  @readings = proof_only(@readings + [reading])
}

// Sends the end of the segment, and starts the next one there.
fn Feed.send_end(edit self) -> Event {
  proved require @has_unsent()
  claim @readings == old @readings and @sent == old @sent + [result]
  claim @outages == old @outages and @tolerance == old @tolerance and result is :point(_)
  claim @unsent().size < (old self).unsent().size

  segment = @segment else panic("a drawing has been started")
  event: Event = :point(segment.end)
  proof stays_drawn(@sent, event, @readings)
  @sent = proof_only(@sent + [event])
  prove every reading in segment.covered { draws(@sent, @sent.size - 1, reading) }
  @segment = segment.next()
  event
}

proof fn closed_misses(feed: Feed) {
  require feed.is_closed()
  claim feed.last_event() is :point(start)
    and feed.readings.last() is some(newest)
    and misses_a_reading(start, newest, feed.readings, feed.tolerance)
}

proof fn stays_drawn(sent: [Event], event: Event, readings: [Reading]) {
  claim every reading in readings {
    if is_drawn(sent, reading) { is_drawn(sent + [event], reading) }
  }
}
