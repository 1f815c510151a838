// One sensor, with a feed for each tolerance that somebody has subscribed at.
import ./feed { Event, Feed }
import ./reading { Reading, Tolerance }

// What to send to everyone who subscribes at one tolerance.
pub data Update { tolerance: Tolerance, events: List<Event> }

pub type Sensor { pub readonly latest: Reading? = none, feeds: Map<Tolerance, Feed> = Map() }

pub fn Sensor.new() -> Sensor { Sensor {} }

pub fn Sensor.is_in_order(self, reading: Reading) -> Bool {
  if @latest is some(latest) { reading.time > latest.time } else { true }
}

pub fn Sensor.publish(edit self, reading: Reading) -> List<Update> {
  require @is_in_order(reading)

  @latest = reading
  var updates = List<Update>()
  for tolerance, edit feed in @feeds {
    events = feed.add(reading)
    if not events.is_empty() { updates.push(Update { tolerance, events }) }
  }

  updates
}

// Starts a feed unless there's one at this tolerance, and returns a new subscriber's first event.
pub fn Sensor.open_feed(edit self, tolerance: Tolerance) -> Event {
  if @feeds.get(tolerance) is some(feed) { return feed.last_event() }
  var feed = Feed(tolerance)
  if @latest is some(latest) { _ = feed.add(latest) }
  first = feed.last_event()
  @feeds[tolerance] = feed
  first
}

pub fn Sensor.close_feed(edit self, tolerance: Tolerance) { @feeds.swap_remove(tolerance) }

// Whether forgetting this sensor would lose nothing.
pub fn Sensor.is_unused(self) -> Bool { @latest is none and @feeds.is_empty() }
