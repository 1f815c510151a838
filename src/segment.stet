// The line that a subscriber will draw next, and the range of slopes that it may still have.
//
// The textbook "swinging door" sends the last reading before the range closes. The line to that
// reading may lie outside the range, and miss an earlier one by up to twice the tolerance. So a
// reading becomes a segment's end only if its own line is in the range.
must only panic explicitly

import ./reading { Reading, Tolerance, Value, passes_near }

// Noise can keep the range open without any reading falling in it. This bounds how many readings
// are then kept, and looked at again once the segment is sent.
pub const max_lookahead = 256

// An exact fraction, in millionths of a unit per millisecond.
type Slope { rise: Int, run: Int } where run > 0

fn Slope.is_at_most(self, other: Slope) -> Bool {
  i128(@rise) * other.run <= i128(other.rise) * @run
}

// The slope from `start` to the spot that's `offset` above `reading`.
fn slope_to(start: Reading, reading: Reading, offset: Value) -> Slope {
  require start.time < reading.time

  Slope { rise: (reading.value + offset - start.value).units, run: reading.time - start.time }
}

type SlopeRange { low: Slope, high: Slope }

// The lines from `start` that pass within `tolerance` of `reading`.
fn slopes_near(start: Reading, reading: Reading, tolerance: Tolerance) -> SlopeRange {
  require start.time < reading.time

  SlopeRange {
    low: slope_to(start, reading, -tolerance),
    high: slope_to(start, reading, tolerance),
  }
}

fn SlopeRange.has(self, slope: Slope) -> Bool { @low.is_at_most(slope) and slope.is_at_most(@high) }

fn SlopeRange.is_empty(self) -> Bool { not @low.is_at_most(@high) }

fn SlopeRange.intersection(self, other: SlopeRange) -> SlopeRange {
  claim every slope: Slope { result.has(slope) == (@has(slope) and other.has(slope)) }

  SlopeRange {
    low: if @low.is_at_most(other.low) { other.low } else { @low },
    high: if @high.is_at_most(other.high) { @high } else { other.high },
  }
}

pub type Segment {
  pub readonly tolerance: Tolerance,
  pub readonly start: Reading,  // the last point that was sent
  pub readonly end: Reading,  // the latest reading that a line from `start` can end at
  pub readonly lookahead: List<Reading> = [],  // the readings after `end`
  slopes: SlopeRange? = none,  // the lines that pass near every reading after `start`, if any
  pub readonly covered: ProofOnly<List<Reading>> = proof_only([]),  // after `start`, up to `end`
}
  claim if @slopes is none {
    @end == @start and @covered.is_empty() and @lookahead.is_empty()
  } else {
    @covered.has(@end)
  }

  claim every reading in @covered { @start.time < reading.time <= @end.time }
  claim every reading in @covered { reading.time < @end.time or reading == @end }
  claim every reading in @lookahead { @end.time < reading.time }
  claim every j in 0..@lookahead.size {
    every i in 0..j { @lookahead[i].time < @lookahead[j].time }
  }

  // The line to `end` can always be sent.
  claim every reading in @covered { passes_near(@start, @end, reading, @tolerance) }

  // And `end` is only behind if the line to the latest reading can't be.
  claim if @lookahead.last() is some(latest) {
    not all_near(@start, latest, @covered + @lookahead, @tolerance)
  }

  // The range has exactly the lines that pass near every unsent reading.
  claim if @slopes is some(slopes) {
    every to: Reading {
      if to.time > @start.time {
        slopes.has(slope_to(@start, to, 0))
          == all_near(@start, to, @covered + @lookahead, @tolerance)
      }
    }
  }

pub spec fn all_near(
  from: Reading,
  to: Reading,
  readings: [Reading],
  tolerance: Tolerance,
) -> Bool {
  every reading in readings { passes_near(from, to, reading, tolerance) }
}

pub spec fn Segment.unsent(self) -> [Reading] { @covered + @lookahead }

pub fn Segment.new(start: Reading, tolerance: Tolerance) -> Segment {
  Segment { tolerance, start, end: start }
}

pub fn Segment.latest(self) -> Reading { @lookahead.last() else @end }

pub fn Segment.has_unsent(self) -> Bool { @slopes is not none }

// Whether it's time to send `end`.
pub fn Segment.is_closed(self) -> Bool {
  claim if result { not @lookahead.is_empty() }

  @slopes is some(slopes) and (slopes.is_empty() or @lookahead.size >= max_lookahead)
}

pub fn Segment.add(edit self, reading: Reading) {
  require reading.time > @latest().time
  claim @start == old @start and @tolerance == old @tolerance
  claim @unsent() == (old self).unsent() + [reading] and @latest() == reading
  claim if all_near(@start, reading, (old self).unsent(), @tolerance) { not @is_closed() }

  near = slopes_near(@start, reading, @tolerance)
  slopes = if @slopes is some(earlier) { earlier.intersection(near) } else { near }

  // Narrowing by one more reading keeps the range exact.
  spec unsent = @covered + @lookahead + [reading]
  prove every to: Reading {
    if to.time > @start.time {
      slopes.has(slope_to(@start, to, 0)) == all_near(@start, to, unsent, @tolerance)
    }
  } by {
    slope = slope_to(@start, to, 0)
    if @slopes is some(earlier) {
      prove slopes.has(slope) == (earlier.has(slope) and near.has(slope))
    }
  }

  if slopes.has(slope_to(@start, reading, 0)) {
    @covered = proof_only(@covered + @lookahead + [reading])
    @end = reading
    @lookahead.clear()
  } else {
    @lookahead.push(reading)
  }

  @slopes = slopes
}

// The segment that follows once `end` has been sent. It may be closed already.
pub fn Segment.next(self) -> Segment {
  claim result.start == @end and result.tolerance == @tolerance
  claim result.unsent() == @lookahead and result.latest() == @latest()

  var next = Segment(@end, @tolerance)
  for reading in @lookahead { next.add(reading) }
  next
}
