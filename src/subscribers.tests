import ./reading { Tolerance }

fn shared_feed(tolerance: Tolerance) -> FeedId { FeedId { tolerance } }

test "a feed is unwanted once its last subscriber leaves, and nothing of them is kept" {
  var subscribers = Subscribers()
  ann = subscribers.join()
  bob = subscribers.join()
  for id in [ann, bob] {
    subscribers.subscribe(id, "ark/tilt", shared_feed(1), :outage, proof_only([]))
  }

  subscribers.subscribe(ann, "nobody/depth", shared_feed(2), :outage, proof_only([]))

  expect subscribers.leave(ann) == [("nobody/depth", shared_feed(2))]
  expect subscribers.leave(ann).is_empty()
  expect subscribers.leave(bob) == [("ark/tilt", shared_feed(1))]
  expect subscribers.remove_empty_audience(("nobody/depth", shared_feed(2)))
  expect subscribers.remove_empty_audience(("ark/tilt", shared_feed(1)))
  expect subscribers.audiences.feeds_at_worst() == 0
  expect subscribers.subscriptions.is_empty() and subscribers.mailboxes.is_empty()
}

type Client = ann | bob | cy
type Step = subscribe(Client, is_tilt: Bool) | reconnect(Client)

test "memory is kept for each outbox that could grow, and for no other" (steps: List<Step>) {
  var subscribers = Subscribers(), followers = Set<Client>(), followed = Set<Text>()
  var ids = Client.all.map(_ => subscribers.join())
  for step in steps {
    match step {
      :subscribe(client, is_tilt) => {
        id = ids[Int(client)]
        name = if is_tilt { "ark/tilt" } else { "ark/depth" }
        if subscribers.refusal(id, name) is none {
          subscribers.subscribe(id, name, shared_feed(1), :outage, proof_only([]))
        }

        followers.add(client)
        followed.add(name)
      }
      :reconnect(client) => {
        for _ in 0..2 { _ = subscribers.leave(ids[Int(client)]) }
        ids[Int(client)] = subscribers.join()
        followers.swap_remove(client)
      }
    }

    for asker in Client.all {
      outboxes = Client.all.count(client => client == asker or followers.has(client))
      expect subscribers.outbox_count(ids[Int(asker)]) == outboxes
    }

    expect subscribers.outbox_count(none) == followers.size
    expect subscribers.audiences.feeds_at_worst() == followed.size
  }
}
