test "a feed is unwanted once its last subscriber leaves, and nothing of them is kept" {
  var subscribers = Subscribers()
  ann = subscribers.join()
  bob = subscribers.join()
  for id in [ann, bob] { subscribers.subscribe(id, "ark/tilt", 1, proof_only([])) }
  subscribers.subscribe(ann, "nobody/depth", 2, proof_only([]))

  expect subscribers.leave(ann) == [("nobody/depth", 2)]
  expect subscribers.leave(ann).is_empty()
  expect subscribers.leave(bob) == [("ark/tilt", 1)]
  expect subscribers.remove_empty_audience(("nobody/depth", 2))
  expect subscribers.remove_empty_audience(("ark/tilt", 1))
  expect subscribers.audiences.is_empty()
  expect subscribers.subscriptions.is_empty() and subscribers.mailboxes.is_empty()
}
