// What a subscriber is promised about the events that it's sent, in SPEC.md's terms. A line is
// drawn wherever one point directly follows another.
import ./feed { Event }
import ./reading { Reading, Tolerance, passes_near }

pub spec fn points_are_real(sent: [Event], readings: [Reading]) -> Bool {
  every event in sent {
    if event is :point(point) { readings.has(point) }
  }
}

pub spec fn points_are_in_order(sent: [Event]) -> Bool {
  every j in 0..sent.size {
    every i in 0..j {
      if sent[i] is :point(earlier) and sent[j] is :point(later) { earlier.time < later.time }
    }
  }
}

pub spec fn lines_are_within(sent: [Event], readings: [Reading], tolerance: Tolerance) -> Bool {
  every i in 1..sent.size {
    if sent[i - 1] is :point(from) and sent[i] is :point(to) {
      every reading in readings {
        if from.time < reading.time < to.time { passes_near(from, to, reading, tolerance) }
      }
    }
  }
}

// Each point from `sent[first]` on was needed, since the line from the point before it to `newest`
// would have missed a reading.
pub spec fn points_are_needed(
  sent: [Event],
  first: Int,
  newest: Reading,
  readings: [Reading],
  tolerance: Tolerance,
) -> Bool {
  every i in max(first, 1)..sent.size {
    if sent[i - 1] is :point(from) { misses_a_reading(from, newest, readings, tolerance) }
  }
}

pub spec fn misses_a_reading(
  from: Reading,
  to: Reading,
  readings: [Reading],
  tolerance: Tolerance,
) -> Bool {
  any reading in readings {
    from.time < reading.time < to.time and not passes_near(from, to, reading, tolerance)
  }
}

// Each of `outages` is the time of the last reading before an outage.
pub spec fn lines_avoid_outages(sent: [Event], outages: [Int]) -> Bool {
  every i in 1..sent.size {
    if sent[i - 1] is :point(from) and sent[i] is :point(to) {
      every outage in outages { outage < from.time or to.time <= outage }
    }
  }
}

// Each outage that's marked is one of `outages`, and directly follows the last reading before it.
pub spec fn outages_are_real(sent: [Event], outages: [Int]) -> Bool {
  every i in 0..sent.size {
    if sent[i] is :outage {
      i > 0 and sent[i - 1] is :point(last) and outages.has(last.time)
    }
  }
}

// No line passes over two readings in a row that are further apart than `longest`.
pub spec fn lines_avoid_gaps(sent: [Event], readings: [Reading], longest: Duration) -> Bool {
  every i in 1..sent.size {
    if sent[i - 1] is :point(from) and sent[i] is :point(to) {
      every j in 1..readings.size {
        if from.time <= readings[j - 1].time and readings[j].time <= to.time {
          not is_gap(readings[j - 1], readings[j], longest)
        }
      }
    }
  }
}

pub spec fn is_gap(earlier: Reading, later: Reading, longest: Duration) -> Bool {
  (later.time - earlier.time) * 1000 > longest.micros()
}

// The reading is one of the points, or a line passes over it.
pub spec fn is_drawn(sent: [Event], reading: Reading) -> Bool {
  any i in 0..sent.size { draws(sent, i, reading) }
}

pub spec fn draws(sent: [Event], i: Int, reading: Reading) -> Bool {
  0 <= i < sent.size
    and sent[i] is :point(to)
    and (to == reading
      or (i > 0 and sent[i - 1] is :point(from) and from.time < reading.time < to.time))
}
