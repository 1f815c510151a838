// The line that a subscriber will draw next, and the range of slopes that it may still have.
//
// The textbook "swinging door" sends the last reading before the range closes. The line to that
// reading may lie outside the range, and miss an earlier one by up to twice the tolerance. So a
// reading becomes a segment's end only if its own line is in the range.
import ./reading { Reading, Tolerance }

// Noise can keep the range open without any reading falling in it. This bounds how many readings
// are then kept, and looked at again once the segment is sent.
pub const max_lookahead = 256

// An exact fraction, in millionths of a unit per millisecond.
type Slope { rise: Int, run: Int }

fn Slope.is_at_most(self, other: Slope) -> Bool {
  i128(@rise) * other.run <= i128(other.rise) * @run
}

// The slope from `start` to the spot that's `offset` millionths above `reading`.
fn slope_to(start: Reading, reading: Reading, offset: Int) -> Slope {
  Slope { rise: reading.value.units + offset - start.value.units, run: reading.time - start.time }
}

type SlopeRange { low: Slope, high: Slope }

// The lines from `start` that pass within `tolerance` of `reading`.
fn slopes_near(start: Reading, reading: Reading, tolerance: Tolerance) -> SlopeRange {
  SlopeRange {
    low: slope_to(start, reading, -tolerance.units),
    high: slope_to(start, reading, tolerance.units),
  }
}

fn SlopeRange.has(self, slope: Slope) -> Bool { @low.is_at_most(slope) and slope.is_at_most(@high) }

fn SlopeRange.is_empty(self) -> Bool { not @low.is_at_most(@high) }

fn SlopeRange.intersection(self, other: SlopeRange) -> SlopeRange {
  SlopeRange {
    low: if @low.is_at_most(other.low) { other.low } else { @low },
    high: if @high.is_at_most(other.high) { @high } else { other.high },
  }
}

pub type Segment {
  pub readonly tolerance: Tolerance,
  pub readonly start: Reading,    // the last point that was sent
  pub readonly end: Reading,      // the latest reading that a line from `start` can end at
  lookahead: List<Reading> = [],  // the readings after `end`
  // the lines that pass near every reading after `start`, if there's one
  slopes: SlopeRange? = none,
}

pub fn Segment.new(start: Reading, tolerance: Tolerance) -> Segment {
  Segment { tolerance, start, end: start }
}

pub fn Segment.latest(self) -> Reading { @lookahead.last() else @end }

pub fn Segment.has_unsent(self) -> Bool { @slopes is not none }

// Whether it's time to send `end`.
pub fn Segment.is_closed(self) -> Bool {
  @slopes is some(slopes) and (slopes.is_empty() or @lookahead.size >= max_lookahead)
}

pub fn Segment.add(edit self, reading: Reading) {
  require reading.time > @latest().time

  near = slopes_near(@start, reading, @tolerance)
  slopes = if @slopes is some(earlier) { earlier.intersection(near) } else { near }
  if slopes.has(slope_to(@start, reading, 0)) {
    @end = reading
    @lookahead.clear()
  } else {
    @lookahead.push(reading)
  }

  @slopes = slopes
}

// The segment that follows once `end` has been sent. It may be closed already.
pub fn Segment.next(self) -> Segment {
  var next = Segment(@end, @tolerance)
  for reading in @lookahead { next.add(reading) }
  next
}
