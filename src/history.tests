test "an entry has exactly what it was given" (reading: Reading, is_before_outage: Bool) {
  entry = Entry(reading, is_before_outage)
  expect entry.reading() == reading and entry.is_before_outage() == is_before_outage
}

fn entry_at(time: Int) -> Entry { Entry(Reading { time, value: 0 }, false) }

test "a history has every reading in its span, and at most a hundredth more" {
  span = each(0, 10, 990, 20_000)
  var history = History()
  for index in 0..5000 {
    oldest_time = 10 * (index + 1) - span
    history.add(entry_at(10 * index), oldest_time)
    first = max(oldest_time / 10, 0)
    expect history.end() == index + 1 and history.find(oldest_time) == first
    expect 0 <= first - history.forgotten <= (history.end() - history.forgotten) / 100
    if first <= index { expect history.at(first) == entry_at(10 * first) }
  }
}

test "a jump in time leaves nothing" {
  var history = History()
  for time in 0..1000 { history.add(entry_at(time), 0) }
  history.add(entry_at(1000), 1001)
  expect history.forgotten == 1001 and history.end() == 1001 and history.find(0) == 1001
}
