// One sensor's readings at one tolerance: it decides which of them are sent.
import ./reading { Reading, Tolerance }
import ./segment { Segment }

// A subscriber draws a line between two points unless an outage comes between them.
pub type Event = point(Reading) | outage

pub type Feed {
  pub readonly tolerance: Tolerance,
  segment: Segment? = none,  // none before the first reading, and during an outage
}

pub fn Feed.new(tolerance: Tolerance) -> Feed { Feed { tolerance } }

// What a new subscriber is sent first, so that the feed's next event follows on from it.
pub fn Feed.last_event(self) -> Event {
  if @segment is some(segment) { :point(segment.start) } else { :outage }
}

pub fn Feed.has_unsent(self) -> Bool { @segment is some(segment) and segment.has_unsent() }

// Takes the next reading, and returns what to send.
pub fn Feed.add(edit self, reading: Reading) -> List<Event> {
  edit segment = @segment else {
    @segment = Segment(reading, @tolerance)
    return [:point(reading)]
  }

  var events = List<Event>()
  segment.add(reading)
  while segment.is_closed() {
    events.push(:point(segment.end))
    segment = segment.next()
  }

  events
}

// Returns the points that bring the drawing up to the latest reading.
pub fn Feed.catch_up(edit self) -> List<Event> {
  edit segment = @segment else return []
  var events = List<Event>()
  while segment.has_unsent() {
    events.push(:point(segment.end))
    segment = segment.next()
  }

  events
}

// Finishes the drawing at the latest reading, and marks an outage after it.
pub fn Feed.interrupt(edit self) -> List<Event> {
  if @segment is none { return [] }
  var events = @catch_up()
  events.push(:outage)
  @segment = none
  events
}
