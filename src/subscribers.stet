// Who subscribes to what, and the lines that each of them has yet to be sent.
import shared_state { Table, Tx, Visitor }
import tasks
import ./feed { Event }
import ./mailbox { Mailbox }
import ./outbox { Output, hands_over, max_outbox_size }
import ./protocol { Refusal, event_line }
import ./segment { max_lookahead }
import ./sensor { FeedId, Update, events_for }

const max_subscriptions_per_connection = 1000

// A full outbox, and as much again that's being sent, with some to spare. Readings leave this free
// for each subscriber, even once its outbox has filled. test/silence.py checks that it's enough.
const memory_per_stall = 9 * max_outbox_size / 4

// What a subscriber has to find free, so that it can't later get a reading refused: over twice the
// above, and a full lookahead for each feed. test/memory.py checks that these are enough.
const memory_per_outbox = 7 * max_outbox_size
const memory_per_feed = 32 * max_lookahead

const output_added = tasks.Notify.new()

pub type SubscriberId = distinct Int

// A sensor's full name, and one of its feeds.
pub type FeedKey = (Text, FeedId)

// `earlier` is what the feed had sent before the subscriber joined it, and `joined_at` is its size.
type Subscription { feed: FeedId, joined_at: Size, earlier: ProofOnly<List<Event>> }
  claim @joined_at == @earlier.size

// A change copies each row that it edits, so what a reading only looks at is kept out of the rows
// that it changes.
pub type Subscribers {
  audiences: Table<FeedKey, Set<SubscriberId>> = Table(),
  subscriptions: Table<SubscriberId, Map<Text, Subscription>> = Table(),
  mailboxes: Table<SubscriberId, Mailbox> = Table(),

  // The newcomers of each feed that's out, and has sent points to the rest of its audience. If its
  // sensor is erased and goes back in time, they'll need a feed of their own.
  splits: Table<FeedKey, Set<SubscriberId>> = Table(),

  crowded: Set<SubscriberId> = Set(),
  turn: Size = 0,             // how many the subscribers have been given to take their lines
  outboxes_in_use: Size = 0,  // how many subscribers have a subscription
  last_id: SubscriberId = 0,
}
  claim every id: SubscriberId { @mailboxes.has(id) == @subscriptions.has(id) }
  claim every id: SubscriberId { id <= @last_id or not @subscriptions.has(id) }
  claim lists_crowded(@crowded, @mailboxes)

  // A feed's audience is exactly those who subscribe to it.
  claim every id: SubscriberId {
    every name: Text {
      every feed: FeedId {
        listens(@audiences, id, name, feed) == (@feed_of(id, name) == feed)
      }
    }
  }

  // Nobody is sent a sensor that they didn't ask for.
  claim every id: SubscriberId {
    every name: Text {
      @feed_of(id, name) is not none or @queued(id, name).is_empty()
    }
  }

spec fn lists_crowded(crowded: Set<SubscriberId>, mailboxes: Table<SubscriberId, Mailbox>) -> Bool {
  every id: SubscriberId {
    crowded.has(id) == (mailboxes.get(id) is some(mailbox) and mailbox.outbox.is_crowded())
  }
}

spec fn listens(
  audiences: Table<FeedKey, Set<SubscriberId>>,
  id: SubscriberId,
  name: Text,
  feed: FeedId,
) -> Bool {
  audiences.get((name, feed)) is some(audience) and audience.has(id)
}

spec fn Subscribers.subscription(self, id: SubscriberId, name: Text) -> Subscription? {
  (try @subscriptions.get(id)).get(name)
}

pub spec fn Subscribers.feed_of(self, id: SubscriberId, name: Text) -> FeedId? {
  @subscription(id, name)?.feed
}

// What the feed had sent before the subscriber joined it.
pub spec fn Subscribers.earlier(self, id: SubscriberId, name: Text) -> [Event] {
  if @subscription(id, name) is some(subscription) { subscription.earlier } else { [] }
}

// The events of one sensor that have been added to the subscriber's outbox.
pub spec fn Subscribers.queued(self, id: SubscriberId, name: Text) -> [Event] {
  queued_in(@mailboxes, id, name)
}

spec fn queued_in(
  mailboxes: Table<SubscriberId, Mailbox>,
  id: SubscriberId,
  name: Text,
) -> [Event] {
  if mailboxes.get(id) is some(mailbox) { mailbox.events(name) } else { [] }
}

// The subscription, or the lack of one, is as it was, and has been sent nothing more.
pub spec fn is_untouched(
  before: Subscribers,
  after: Subscribers,
  id: SubscriberId,
  name: Text,
) -> Bool {
  after.feed_of(id, name) == before.feed_of(id, name)
    and after.earlier(id, name) == before.earlier(id, name)
    and after.queued(id, name) == before.queued(id, name)
}

pub spec fn all_untouched(before: Subscribers, after: Subscribers) -> Bool {
  every id: SubscriberId {
    every name: Text { is_untouched(before, after, id, name) }
  }
}

pub fn Subscribers.new() -> Subscribers {
  claim every id: SubscriberId {
    every name: Text { result.feed_of(id, name) is none }
  }

  Subscribers {}
}

pub fn Subscribers.visit_tables(edit self, edit visitor: Visitor) {
  claim all_untouched(old self, self)

  @audiences.visit(edit visitor)
  @subscriptions.visit(edit visitor)
  @splits.visit(edit visitor)
  @mailboxes.visit_with_rows(edit visitor, Mailbox.visit_tables)
}

// Is woken when a subscriber's outbox gets a line.
pub fn output_for(id: SubscriberId) -> tasks.Notify { output_added.derive(Int(id)) }

// How much more memory the subscribers could come to take without asking for anything, if this one
// were given a subscription.
pub fn Subscribers.room_to_grow(self, id: SubscriberId) -> Int {
  outboxes = @outboxes_in_use + if @subscriptions.at(id).is_empty() { 1 } else { 0 }
  outboxes * memory_per_outbox + (@audiences.size() + @splits.size()) * memory_per_feed
}

pub fn Subscribers.room_to_stall(self) -> Int { @outboxes_in_use * memory_per_stall }

pub fn Subscribers.wake_all(self, edit tx: Tx) {
  for id in @mailboxes.keys() { tx.wake_all(output_for(id)) }
}

pub fn Subscribers.join(edit self) -> SubscriberId {
  claim all_untouched(old self, self)

  // Two connections with one outbox would each get only some of its lines.
  claim not (old @mailboxes).has(result) and @mailboxes.has(result)

  @last_id += 1
  @subscriptions.put(@last_id, Map())
  @mailboxes.put(@last_id, Mailbox())
  @last_id
}

pub fn Subscribers.refusal(self, id: SubscriberId, name: Str) -> Refusal? {
  claim (result is some(:already_subscribed)) == (@feed_of(id, name) is not none)

  subscriptions = @subscriptions.at(id)

  // Two feeds of one sensor would mix their points.
  if subscriptions.has(name) { return :already_subscribed }
  if subscriptions.size >= max_subscriptions_per_connection { return :too_many_subscriptions }
  none
}

pub fn Subscribers.subscribe(
  edit self,
  id: SubscriberId,
  name: Str,
  feed: FeedId,
  joined_at: Size,
  earlier: ProofOnly<List<Event>>,
) {
  proved require @feed_of(id, name) is none and joined_at == earlier.size
  claim @feed_of(id, name) == feed
  claim @earlier(id, name) == earlier and @queued(id, name).is_empty()
  claim every other: SubscriberId {
    every sensor: Text {
      (other == id and sensor == name) or is_untouched(old self, self, other, sensor)
    }
  }

  if @subscriptions.at(id).is_empty() { @outboxes_in_use += 1 }
  @subscriptions.at_to_edit(id)[name] = Subscription { feed, joined_at, earlier }
  @audiences.get_or_insert((name, feed), Set()).add(id)
}

// Whether anyone joined a feed before the last of the `sent_count` events that it has sent.
pub fn Subscribers.has_veterans(self, key: FeedKey, sent_count: Size) -> Bool {
  if @splits.has(key) { return true }

  // Otherwise, all of the audience are alike in that, if the feed is out.
  for id in @audiences.at(key) { return @subscriptions.at(id)[key.0].joined_at < sent_count }
  false
}

pub fn Subscribers.is_split(self, key: FeedKey) -> Bool { @splits.has(key) }

// How many more feeds a sensor's subscribers could come to need, besides these.
pub fn Subscribers.split_count(self, name: Str, feeds: [FeedId]) -> Int {
  if @splits.is_empty() { 0 } else { feeds.count(feed => @splits.has((name, feed))) }
}

pub fn Subscribers.add_to_split(edit self, key: FeedKey, id: SubscriberId) {
  claim identical(self, Subscribers { ..old self, splits: @splits })

  @splits.get_or_insert(key, Set()).add(id)
}

// For when a subscriber has left an audience. It's no longer split if those who remain are alike.
fn remove_from_split(
  edit splits: Table<FeedKey, Set<SubscriberId>>,
  key: FeedKey,
  id: SubscriberId,
  audience_size: Size,
) {
  edit newcomers = splits.get_to_edit(key) else return
  newcomers.swap_remove(id)
  if newcomers.is_empty() or newcomers.size == audience_size { splits.remove(key) }
}

// Those who joined a feed after the last of the `sent_count` events that it has sent.
pub fn Subscribers.newcomers(self, name: Str, feed: FeedId, sent_count: Size) -> Set<SubscriberId> {
  claim every id: SubscriberId {
    result.has(id) == (@feed_of(id, name) == feed and @earlier(id, name).size == sent_count)
  }

  audience = @audiences.at((name, feed))
  var found = Set<SubscriberId>()
  for id in audience {
    invariant every other: SubscriberId {
      found.has(other)
        == (audience.has(other)
          and not _rest.has(other)
          and @earlier(other, name).size == sent_count)
    }

    if @subscriptions.at(id)[name].joined_at == sent_count { found.add(id) }
  }

  found
}

// Has some subscribers follow another of a sensor's feeds, in place of their own.
pub fn Subscribers.transfer(
  edit self,
  ids: Set<SubscriberId>,
  name: Str,
  feed: FeedId,
  joined_at: Size,
  earlier: ProofOnly<List<Event>>,
) {
  proved require joined_at == earlier.size
  claim identical(@mailboxes, old @mailboxes)
  claim every id: SubscriberId {
    every sensor: Text {
      if ids.has(id) and sensor == name {
        @feed_of(id, name) == feed and @earlier(id, name) == earlier
      } else {
        is_untouched(old self, self, id, sensor)
      }
    }
  }

  for id in ids {
    invariant every other: SubscriberId {
      every sensor: Text {
        if ids.has(other) and not _rest.has(other) and sensor == name {
          @feed_of(other, name) == feed and @earlier(other, name) == earlier
        } else {
          is_untouched(old self, self, other, sensor)
        }
      }
    }

    @replace_subscription(id, name, Subscription { feed, joined_at, earlier })
  }
}

fn Subscribers.replace_subscription(edit self, id: SubscriberId, name: Str, new: Subscription) {
  claim identical(@mailboxes, old @mailboxes)
  claim @feed_of(id, name) == new.feed and @earlier(id, name) == new.earlier
  claim every other: SubscriberId {
    every sensor: Text {
      (other == id and sensor == name) or is_untouched(old self, self, other, sensor)
    }
  }

  edit subscription = @subscriptions.at_to_edit(id)[name]
  edit audience = @audiences.at_to_edit((name, subscription.feed))
  audience.swap_remove(id)
  remove_from_split(edit @splits, (name, subscription.feed), id, audience.size)
  @audiences.get_or_insert((name, new.feed), Set()).add(id)
  subscription = new
}

pub fn Subscribers.is_shared(self, key: FeedKey) -> Bool { @audiences.at(key).size > 1 }

pub fn Subscribers.feeds_of(self, id: SubscriberId) -> List<FeedKey> {
  @subscriptions.at(id).map((name, subscription) => (name, subscription.feed))
}

// Returns the feeds that nobody follows any more. Each keeps its empty audience until it's closed.
pub fn Subscribers.leave(edit self, id: SubscriberId) -> List<FeedKey> {
  claim every other: SubscriberId {
    every name: Text {
      if other == id {
        @feed_of(id, name) is none
      } else {
        is_untouched(old self, self, other, name)
      }
    }
  }

  // An interrupted cleanup runs again, so the subscriber may have left already.
  subscriptions = @subscriptions.get(id) else return []
  var unwanted = List<FeedKey>()
  for name, subscription in subscriptions {
    invariant every other: SubscriberId {
      every sensor: Text {
        every feed: FeedId {
          listens(@audiences, other, sensor, feed)
            == ((old self).feed_of(other, sensor) == feed and (other != id or _rest.has(sensor)))
        }
      }
    }

    feed = subscription.feed
    edit audience = @audiences.at_to_edit((name, feed))
    audience.swap_remove(id)
    remove_from_split(edit @splits, (name, feed), id, audience.size)
    if audience.is_empty() { unwanted.push((name, feed)) }
  }

  if not subscriptions.is_empty() { @outboxes_in_use -= 1 }
  @subscriptions.remove(id)
  @mailboxes.remove(id)
  @crowded.swap_remove(id)
  unwanted
}

// Returns whether it did, and so whether the feed has to be closed.
pub fn Subscribers.remove_empty_audience(edit self, key: FeedKey) -> Bool {
  claim all_untouched(old self, self)
  claim if result {
    every id: SubscriberId { @feed_of(id, key.0) != key.1 }
  }

  is_empty = @audiences.get(key) is some(audience) and audience.is_empty()
  if is_empty { @audiences.remove(key) }
  is_empty
}

pub fn Subscribers.deliver(edit self, edit tx: Tx, name: Str, updates: [Update]) {
  claim identical(@subscriptions, old @subscriptions)

  // Each of the sensor's subscribers gets the events of its own feed, and nobody gets more.
  claim every id: SubscriberId {
    every sensor: Text {
      @queued(id, sensor)
        == (old self).queued(id, sensor)
          + if sensor == name and @feed_of(id, name) is some(feed) {
            events_for(updates, feed)
          } else {
            []
          }
    }
  }

  for at, update in updates {
    invariant lists_crowded(@crowded, @mailboxes)
    invariant every id: SubscriberId { @mailboxes.has(id) == (old @mailboxes).has(id) }
    invariant every id: SubscriberId {
      every sensor: Text {
        queued_in(@mailboxes, id, sensor)
          == (old self).queued(id, sensor)
            + if sensor == name and (old self).feed_of(id, name) is some(feed) {
              events_for(updates[..at], feed)
            } else {
              []
            }
      }
    }

    key: FeedKey = (name, update.feed)
    @splits.remove(key)  // Its newcomers are getting a point.
    audience = @audiences.at(key)
    send_to_all(edit @mailboxes, edit @crowded, edit tx, audience, name, update.events)
  }
}

fn send_to_all(
  edit mailboxes: Table<SubscriberId, Mailbox>,
  edit crowded: Set<SubscriberId>,
  edit tx: Tx,
  audience: Set<SubscriberId>,
  name: Str,
  events: [Event],
) {
  proved require lists_crowded(crowded, mailboxes)
  claim lists_crowded(crowded, mailboxes)
  claim every id: SubscriberId { mailboxes.has(id) == (old mailboxes).has(id) }
  claim every id: SubscriberId {
    every sensor: Text {
      queued_in(mailboxes, id, sensor)
        == queued_in(old mailboxes, id, sensor)
          + if sensor == name and audience.has(id) { events } else { [] }
    }
  }

  lines = events.map(event => event_line(name, event))
  for id in audience {
    invariant lists_crowded(crowded, mailboxes)
    invariant every other: SubscriberId { mailboxes.has(other) == (old mailboxes).has(other) }
    invariant every other: SubscriberId {
      every sensor: Text {
        queued_in(mailboxes, other, sensor)
          == queued_in(old mailboxes, other, sensor)
            + if sensor == name and audience.has(other) and not _rest.has(other) {
              events
            } else {
              []
            }
      }
    }

    edit mailbox = mailboxes.at_to_edit(id)
    mailbox.add(name, events, lines)
    if mailbox.outbox.is_crowded() { crowded.add(id) }
    tx.wake_all(output_for(id))
  }
}

// The turn that a change to this sensor has to wait out, if any.
pub fn Subscribers.turn_to_await(self, name: Str) -> Size? {
  // It waits for the sensor's own subscribers alone, and not for one that has stalled.
  claim (result is not none) == any id: SubscriberId {
    @feed_of(id, name) is not none and @mailboxes.at(id).outbox.is_crowded()
  }

  for id in @crowded {
    if @subscriptions.at(id).has(name) { return @turn }
  }

  none
}

// A turn counts once, however many have waited it out. It counts for every subscriber, so that
// those who stall together are waited for just once.
pub fn Subscribers.end_turn(edit self, turn: Size) {
  claim all_untouched(old self, self)

  if turn != @turn { return }
  @turn += 1
  for id in @mailboxes.keys_where((_, mailbox) => mailbox.outbox.has_output()) {
    invariant all_untouched(old self, self)

    edit mailbox = @mailboxes.at_to_edit(id)
    mailbox.miss_turn()
    if mailbox.outbox.is_stalled() { @crowded.swap_remove(id) }
  }
}

pub fn Subscribers.has_output(self, id: SubscriberId) -> Bool {
  @mailboxes.at(id).outbox.has_output()
}

pub spec fn is_output_of(
  id: SubscriberId,
  before: Subscribers,
  after: Subscribers,
  output: Output,
) -> Bool {
  before.mailboxes.get(id) is some(full)
    and after.mailboxes.get(id) is some(emptied)
    and hands_over(full.outbox, emptied.outbox, output)
}

pub fn Subscribers.take_output(edit self, id: SubscriberId) -> Output {
  claim is_output_of(id, old self, self, result) and all_untouched(old self, self)

  @crowded.swap_remove(id)
  @mailboxes.at_to_edit(id).take_output()
}
