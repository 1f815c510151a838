// Which feed a subscriber without FROM is on, when its sensor is erased and goes back in time.
//
// Subscribers at one tolerance share a feed, and a feed's points never go back in time. So a feed
// that outlasts an erasure skips readings until one is later than all that were erased. That's
// right for its *veterans*, who have been sent points. Its *newcomers* joined during the outage,
// have had only `outage`, and are owed every new reading.
//
// So an erased sensor's first reading *rewinds* it. If a shared feed is going to skip that reading,
// its newcomers move to a feed at the same tolerance in a later *era*, which doesn't skip it. Those
// who subscribe after that join the latest era's feed too, as `Sensor.shared_feed` chooses. The
// earlier one carries on for its veterans, or is closed if it has none.
//
// An audience that has both kinds is *split*, since a rewind would make two feeds of it. A reading
// can't be refused for that, so a split counts as a feed from the start, both toward its sensor's
// tolerances and in the memory that's set aside. It ends when the feed sends a point, which makes
// veterans of them all, or when either kind have all left.
//
// For example, Ann is sent a point at 6000 by the feed of era 0. The sensor is erased, and Bob
// subscribes at Ann's tolerance, which splits the audience. A reading at 1000 moves Bob to era 1,
// where he's sent it. Ann is sent nothing until there's a reading after 6000.
part of broker

// Whether one more subscriber of this feed would take its sensor over the limit on tolerances.
fn Broker.would_go_over_tolerances(self, name: Str, feed: FeedId) -> Bool {
  sensor = @sensors.get(name) else return false
  audiences = @subscribers.audiences
  opens_feed = not sensor.has_feed(feed)
  splits_audience =
    not opens_feed and sensor.is_out() and audiences.at((name, feed)).has_only_veterans()
  (opens_feed or splits_audience)
    and sensor.feed_count() + audiences.splits_of(name) >= @max_tolerances
}

// Call this before a sensor that has no readings is given `first`.
fn Broker.rewind_for(edit self, name: Str, first: Reading) {
  proved require @readings_of(name).is_empty()
  claim is_rewinding(old self, self, name)
  claim every id: SubscriberId { not @would_miss(id, name, first) }

  skipping = @sensors.get(name)?.shared_feeds_that_skip(first) else []
  for at, feed in skipping {
    invariant is_rewinding(old self, self, name)
    invariant every id: SubscriberId {
      if @would_miss(id, name, first) {
        @subscribers.feed_of(id, name) is some(own) and skipping[at..].has(own)
      }
    }

    @move_newcomers(name, feed, first)
    @close_if_unwanted((name, feed))
  }
}

fn Broker.move_newcomers(edit self, name: Str, feed: FeedId, first: Reading) {
  proved require @readings_of(name).is_empty() and feed.owner is none
  claim is_rewinding(old self, self, name)
  claim every id: SubscriberId {
    if @would_miss(id, name, first) {
      (old self).would_miss(id, name, first)
        and @subscribers.feed_of(id, name) == (old self).subscribers.feed_of(id, name)
        and @subscribers.feed_of(id, name) != feed
    }
  }

  // The feed is out, so anyone who has been sent nothing since joining it is a newcomer.
  prove every id: SubscriberId {
    if @subscribers.feed_of(id, name) == feed and @subscribers.queued(id, name).is_empty() {
      @subscribers.is_newcomer(id, name)
    }
  }

  if @subscribers.audiences.at((name, feed)).newcomers.is_empty() { return }
  edit sensor = @sensors.at_to_edit(name)
  other = sensor.shared_feed(feed.tolerance, first)
  _ = sensor.open_feed(other, Clock.monotonic())
  @subscribers.move_newcomers(name, feed, other, proof_only(sensor.all_sent(other)))
}

// The subscriber has had only a shared feed's first event, and that feed skips this reading.
spec fn Broker.would_miss(self, id: SubscriberId, name: Text, reading: Reading) -> Bool {
  @subscribers.feed_of(id, name) is some(feed)
    and feed.owner is none
    and @subscribers.queued(id, name).is_empty()
    and @sensors.get(name) is some(sensor)
    and reading.time <= sensor.starts_after(feed)
}

// All that has changed is which feeds of one sensor, which has no readings, its newcomers are on.
spec fn is_rewinding(before: Broker, after: Broker, name: Text) -> Bool {
  after.readings_of(name).is_empty()
    and after.has_stopped == before.has_stopped
    and keeps_subscriptions(before, after, may_move: true)
    and every other: Text {
      (other == name or identical(after.sensors.get(other), before.sensors.get(other)))
        and every id: SubscriberId {
          after.subscribers.queued(id, other) == before.subscribers.queued(id, other)
        }
    }
}

// A subscriber that had had only `outage` has joined another feed at its tolerance, which was out.
spec fn is_moved(
  before: Broker,
  after: Broker,
  id: SubscriberId,
  name: Text,
  feed: FeedId,
) -> Bool {
  before.sensors.get(name) is some(sensor)
    and sensor.readings.is_empty()
    and feed.owner is none
    and before.subscribers.queued(id, name).is_empty()
    and after.subscribers.feed_of(id, name) is some(other)
    and other.tolerance == feed.tolerance
    and (after.subscribers.earlier(id, name).last() else :outage) is :outage
}
