import ./reading { Value }

// A segment of readings that are a millisecond apart, starting at time 0.
fn segment_of(values: [Value], tolerance: Tolerance) -> Segment {
  var segment = Segment(Reading { time: 0, value: values[0] }, tolerance)
  for time in 1..values.size { segment.add(Reading { time, value: values[time] }) }
  segment
}

test "a steady slope stays open, even with no tolerance" {
  segment = segment_of([0, 0.1, 0.2, 0.3], 0)
  expect segment.end.time == 3 and not segment.is_closed()
}

test "a line may miss a reading by the tolerance, and no more" {
  sign = each(1, -1)
  expect segment_of([0, Value(sign), 0], 1).end.time == 2
  expect segment_of([0, Value(sign), 0], 0.999999).end.time == 1
}

test "a jump closes the range, and the next segment starts just before it" {
  segment = segment_of([0, 0, 0, 9], 1)
  expect segment.is_closed()
  expect segment.next().start.time == 2 and segment.next().end.time == 3
}

test "a reading whose own line misses an earlier one isn't an end, though the range is open" {
  segment = segment_of([0, -1, 1], 1)
  expect segment.end.time == 1 and not segment.is_closed()
  expect segment_of([0, -1, 1, 0], 1).end.time == 3
}

test "noise that never falls in the range closes the segment once the lookahead is full" {
  var segment = segment_of([0, -1], 1)
  for time in 2..2 + 256 {
    expect not segment.is_closed()
    segment.add(Reading { time, value: if time % 2 == 0 { 1 } else { -1 } })
  }

  expect segment.is_closed() and segment.end.time == 1
}

test "the largest values and times are compared exactly" {
  var segment = Segment(Reading { time: 0, value: -1_000_000_000 }, 0)
  segment.add(Reading { time: 126_701_150_399_999, value: 0 })
  segment.add(Reading { time: 253_402_300_799_998, value: 1_000_000_000 })
  expect not segment.is_closed()
  segment.add(Reading { time: 253_402_300_799_999, value: 1_000_000_000 })
  expect segment.is_closed()
}
