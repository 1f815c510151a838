// The figures here are those that NOTES.md gives.

test "a reading leaves 1.125 MiB for each outbox and 24 bytes for each sensor, below 75%" {
  usage = Usage { limit: 100 << 20, outboxes: 8, feeds: 50, sensors: 1000, unused_history: 1 << 20 }
  expect usage.room_for_reading() == (9 << 20) + 24_000 - (5 << 20)
  expect Usage { ..usage, outboxes: 4 }.room_for_reading() == 0
}

expect history_budget(100 << 20, 1ms) == 25 << 20
expect history_budget(100 << 20, 0s) == 0
