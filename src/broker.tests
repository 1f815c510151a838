test "a subscriber that leaves takes its feeds with it, and nobody else's" {
  var broker = Broker { timing: Timing { outage_after: 1m, max_silence: 5m } }, tx = Tx.for_test()
  broker.publish(edit tx, "ark", "tilt", Reading { time: 1, value: 0 })
  ann = broker.join()
  bob = broker.join()
  for id in [ann, bob] { _ = broker.subscribe(id, "ark/tilt", 1) }
  _ = broker.subscribe(ann, "nobody/depth", 2)

  for _ in 0..2 { broker.leave(ann) }
  broker.publish(edit tx, "ark", "tilt", Reading { time: 2, value: 0 })
  broker.publish(edit tx, "ark", "tilt", Reading { time: 3, value: 9 })
  expect broker.take_output(bob).text == "point ark/tilt 2 0\n"

  broker.leave(bob)
  expect broker.sensors.keys() == ["ark/tilt"]
  expect broker.audiences.is_empty()
  expect broker.subscriptions.is_empty() and broker.outboxes.is_empty()
}

test "a sensor with too many tolerances can still be had at one of them" {
  var broker = Broker { timing: Timing { outage_after: 1m, max_silence: 5m } }
  for tolerance in 0..1000 {
    _ = broker.subscribe(broker.join(), "ark/tilt", Tolerance(tolerance))
  }

  expect broker.subscribe(broker.join(), "ark/tilt", 999) == :outage
  expect broker.subscribe(broker.join(), "ark/tilt", 1000) fails :too_many_tolerances
}
