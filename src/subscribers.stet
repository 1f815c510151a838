// Who subscribes to what, and the lines that each of them has yet to be sent.
import shared_state { Table, Tx, Visitor }
import tasks
import ./audiences { Audiences, FeedKey, Role }
import ./feed { Event }
import ./mailbox { Mailbox }
import ./outbox { Output, hands_over }
import ./protocol { Refusal, event_line }
import ./sensor { FeedId, Update, events_for }

const max_subscriptions_per_connection = 1000

const output_added = tasks.Notify.new()

pub type SubscriberId = distinct Int

// `earlier` is what the feed had sent before the subscriber joined it.
type Subscription { feed: FeedId, earlier: ProofOnly<List<Event>> }

// A change copies each row that it edits, so what a reading only looks at is kept out of the rows
// that it changes.
pub type Subscribers {
  pub readonly audiences: Audiences = Audiences(),
  subscriptions: Table<SubscriberId, Map<Text, Subscription>> = Table(),
  mailboxes: Table<SubscriberId, Mailbox> = Table(),
  crowded: Set<SubscriberId> = Set(),
  turn: Size = 0,             // how many the subscribers have been given to take their lines
  outboxes_in_use: Size = 0,  // how many subscribers have a subscription
  last_id: SubscriberId = 0,
}
  claim every id: SubscriberId { @mailboxes.has(id) == @subscriptions.has(id) }
  claim every id: SubscriberId { id <= @last_id or not @subscriptions.has(id) }
  claim lists_crowded(@crowded, @mailboxes)

  // A feed's audience is exactly those who subscribe to it, and its newcomers are exactly those who
  // have had only `outage` from it.
  claim every id: SubscriberId {
    every name: Text {
      every feed: FeedId { @audiences.role((name, feed), id) == @role(id, name, feed) }
    }
  }

  // Nobody is sent a sensor that they didn't ask for.
  claim every id: SubscriberId {
    every name: Text {
      @feed_of(id, name) is not none or @queued(id, name).is_empty()
    }
  }

spec fn lists_crowded(crowded: Set<SubscriberId>, mailboxes: Table<SubscriberId, Mailbox>) -> Bool {
  every id: SubscriberId {
    crowded.has(id) == (mailboxes.get(id) is some(mailbox) and mailbox.outbox.is_crowded())
  }
}

spec fn Subscribers.role(self, id: SubscriberId, name: Text, feed: FeedId) -> Role? {
  if @feed_of(id, name) != feed { return none }
  if @is_newcomer(id, name) { :newcomer } else { :veteran }
}

pub spec fn Subscribers.is_newcomer(self, id: SubscriberId, name: Text) -> Bool {
  (@earlier(id, name).last() else :outage) is :outage and @queued(id, name).is_empty()
}

spec fn Subscribers.subscription(self, id: SubscriberId, name: Text) -> Subscription? {
  (try @subscriptions.get(id)).get(name)
}

pub spec fn Subscribers.feed_of(self, id: SubscriberId, name: Text) -> FeedId? {
  @subscription(id, name)?.feed
}

// What the feed had sent before the subscriber joined it.
pub spec fn Subscribers.earlier(self, id: SubscriberId, name: Text) -> [Event] {
  if @subscription(id, name) is some(subscription) { subscription.earlier } else { [] }
}

// The events of one sensor that have been added to the subscriber's outbox.
pub spec fn Subscribers.queued(self, id: SubscriberId, name: Text) -> [Event] {
  queued_in(@mailboxes, id, name)
}

spec fn queued_in(
  mailboxes: Table<SubscriberId, Mailbox>,
  id: SubscriberId,
  name: Text,
) -> [Event] {
  if mailboxes.get(id) is some(mailbox) { mailbox.events(name) } else { [] }
}

// The subscription, or the lack of one, is as it was, and has been sent nothing more.
pub spec fn is_untouched(
  before: Subscribers,
  after: Subscribers,
  id: SubscriberId,
  name: Text,
) -> Bool {
  after.feed_of(id, name) == before.feed_of(id, name)
    and after.earlier(id, name) == before.earlier(id, name)
    and after.queued(id, name) == before.queued(id, name)
}

pub spec fn all_untouched(before: Subscribers, after: Subscribers) -> Bool {
  every id: SubscriberId {
    every name: Text { is_untouched(before, after, id, name) }
  }
}

pub fn Subscribers.new() -> Subscribers {
  claim every id: SubscriberId {
    every name: Text { result.feed_of(id, name) is none }
  }

  Subscribers {}
}

pub fn Subscribers.visit_tables(edit self, edit visitor: Visitor) {
  claim all_untouched(old self, self)

  @audiences.visit_tables(edit visitor)
  @subscriptions.visit(edit visitor)
  @mailboxes.visit_with_rows(edit visitor, Mailbox.visit_tables)
}

// Is woken when a subscriber's outbox gets a line.
pub fn output_for(id: SubscriberId) -> tasks.Notify { output_added.derive(Int(id)) }

// How many subscribers would have a subscription, if `asker` were given one.
pub fn Subscribers.outbox_count(self, asker: SubscriberId?) -> Int {
  @outboxes_in_use + if asker is some(id) and @subscriptions.at(id).is_empty() { 1 } else { 0 }
}

pub fn Subscribers.wake_all(self, edit tx: Tx) {
  for id in @mailboxes.keys() { tx.wake_all(output_for(id)) }
}

pub fn Subscribers.join(edit self) -> SubscriberId {
  claim all_untouched(old self, self)

  // Two connections with one outbox would each get only some of its lines.
  claim not (old @mailboxes).has(result) and @mailboxes.has(result)

  @last_id += 1
  @subscriptions.put(@last_id, Map())
  @mailboxes.put(@last_id, Mailbox())
  @last_id
}

pub fn Subscribers.refusal(self, id: SubscriberId, name: Str) -> Refusal? {
  claim (result is some(:already_subscribed)) == (@feed_of(id, name) is not none)

  subscriptions = @subscriptions.at(id)

  // Two feeds of one sensor would mix their points.
  if subscriptions.has(name) { return :already_subscribed }
  if subscriptions.size >= max_subscriptions_per_connection { return :too_many_subscriptions }
  none
}

pub fn Subscribers.subscribe(
  edit self,
  id: SubscriberId,
  name: Str,
  feed: FeedId,
  first: Event,
  earlier: ProofOnly<List<Event>>,
) {
  proved require @feed_of(id, name) is none and first == (earlier.last() else :outage)
  claim @feed_of(id, name) == feed
  claim @earlier(id, name) == earlier and @queued(id, name).is_empty()
  claim every other: SubscriberId {
    every sensor: Text {
      (other == id and sensor == name) or is_untouched(old self, self, other, sensor)
    }
  }

  if @subscriptions.at(id).is_empty() { @outboxes_in_use += 1 }
  @subscriptions.at_to_edit(id)[name] = Subscription { feed, earlier }
  @audiences.add((name, feed), id, if first is :outage { :newcomer } else { :veteran })
}

// Has a feed's newcomers follow another of its sensor's feeds instead, which has to be out too.
pub fn Subscribers.move_newcomers(
  edit self,
  name: Str,
  from: FeedId,
  to: FeedId,
  earlier: ProofOnly<List<Event>>,
) {
  proved require (earlier.last() else :outage) is :outage
  claim identical(@mailboxes, old @mailboxes)
  claim every id: SubscriberId {
    every sensor: Text {
      if sensor == name and (old self).role(id, name, from) == :newcomer {
        @feed_of(id, name) == to and @earlier(id, name) == earlier
      } else {
        is_untouched(old self, self, id, sensor)
      }
    }
  }

  ids = copy @audiences.at((name, from)).newcomers
  for id in ids {
    invariant identical(@mailboxes, old @mailboxes)
    invariant every other: SubscriberId {
      every sensor: Text {
        if ids.has(other) and not _rest.has(other) and sensor == name {
          @feed_of(other, name) == to and @earlier(other, name) == earlier
        } else {
          is_untouched(old self, self, other, sensor)
        }
      }
    }

    @move_newcomer(id, name, Subscription { feed: to, earlier })
  }
}

fn Subscribers.move_newcomer(edit self, id: SubscriberId, name: Str, new: Subscription) {
  proved require @is_newcomer(id, name) and (new.earlier.last() else :outage) is :outage
  claim identical(@mailboxes, old @mailboxes)
  claim @feed_of(id, name) == new.feed and @earlier(id, name) == new.earlier
  claim every other: SubscriberId {
    every sensor: Text {
      (other == id and sensor == name) or is_untouched(old self, self, other, sensor)
    }
  }

  edit subscription = @subscriptions.at_to_edit(id)[name]
  _ = @audiences.remove((name, subscription.feed), id)
  @audiences.add((name, new.feed), id, :newcomer)
  subscription = new
}

pub fn Subscribers.feeds_of(self, id: SubscriberId) -> List<FeedKey> {
  @subscriptions.at(id).map((name, subscription) => (name, subscription.feed))
}

// Returns the feeds that nobody follows any more. Each keeps its empty audience until it's closed.
pub fn Subscribers.leave(edit self, id: SubscriberId) -> List<FeedKey> {
  claim every other: SubscriberId {
    every name: Text {
      if other == id {
        @feed_of(id, name) is none
      } else {
        is_untouched(old self, self, other, name)
      }
    }
  }

  // An interrupted cleanup runs again, so the subscriber may have left already.
  subscriptions = @subscriptions.get(id) else return []
  var unwanted = List<FeedKey>()
  for name, subscription in subscriptions {
    invariant every other: SubscriberId {
      every sensor: Text {
        every feed: FeedId {
          @audiences.role((sensor, feed), other)
            == if other != id or _rest.has(sensor) {
              (old self).role(other, sensor, feed)
            } else {
              none
            }
        }
      }
    }

    key: FeedKey = (name, subscription.feed)
    if @audiences.remove(key, id) { unwanted.push(key) }
  }

  if not subscriptions.is_empty() { @outboxes_in_use -= 1 }
  @subscriptions.remove(id)
  @mailboxes.remove(id)
  @crowded.swap_remove(id)
  unwanted
}

// Returns whether it did, and so whether the feed has to be closed.
pub fn Subscribers.remove_empty_audience(edit self, key: FeedKey) -> Bool {
  claim all_untouched(old self, self)
  claim if result {
    every id: SubscriberId { @feed_of(id, key.0) != key.1 }
  }

  @audiences.remove_if_empty(key)
}

pub fn Subscribers.deliver(edit self, edit tx: Tx, name: Str, updates: [Update]) {
  claim identical(@subscriptions, old @subscriptions)

  // Each of the sensor's subscribers gets the events of its own feed, and nobody gets more.
  claim every id: SubscriberId {
    every sensor: Text {
      @queued(id, sensor)
        == (old self).queued(id, sensor)
          + if sensor == name and @feed_of(id, name) is some(feed) {
            events_for(updates, feed)
          } else {
            []
          }
    }
  }

  for at, update in updates {
    invariant identical(@subscriptions, old @subscriptions)
    invariant every id: SubscriberId {
      every sensor: Text {
        @queued(id, sensor)
          == (old self).queued(id, sensor)
            + if sensor == name and (old self).feed_of(id, name) is some(feed) {
              events_for(updates[..at], feed)
            } else {
              []
            }
      }
    }

    @deliver_update(edit tx, name, update)
  }
}

fn Subscribers.deliver_update(edit self, edit tx: Tx, name: Str, update: Update) {
  claim identical(@subscriptions, old @subscriptions)
  claim every id: SubscriberId {
    every sensor: Text {
      @queued(id, sensor)
        == (old self).queued(id, sensor)
          + if sensor == name and @feed_of(id, name) == update.feed { update.events } else { [] }
    }
  }

  if update.events.is_empty() { return }
  key: FeedKey = (name, update.feed)
  audience = @audiences.at(key)
  send_to_all(edit @mailboxes, edit @crowded, edit tx, audience.veterans, name, update.events)
  if audience.newcomers.is_empty() { return }
  send_to_all(edit @mailboxes, edit @crowded, edit tx, audience.newcomers, name, update.events)
  @audiences.promote_newcomers(key)
}

fn send_to_all(
  edit mailboxes: Table<SubscriberId, Mailbox>,
  edit crowded: Set<SubscriberId>,
  edit tx: Tx,
  audience: Set<SubscriberId>,
  name: Str,
  events: [Event],
) {
  proved require lists_crowded(crowded, mailboxes)
  claim lists_crowded(crowded, mailboxes)
  claim every id: SubscriberId { mailboxes.has(id) == (old mailboxes).has(id) }
  claim every id: SubscriberId {
    every sensor: Text {
      queued_in(mailboxes, id, sensor)
        == queued_in(old mailboxes, id, sensor)
          + if sensor == name and audience.has(id) { events } else { [] }
    }
  }

  if audience.is_empty() { return }
  lines = events.map(event => event_line(name, event))
  for id in audience {
    invariant lists_crowded(crowded, mailboxes)
    invariant every other: SubscriberId { mailboxes.has(other) == (old mailboxes).has(other) }
    invariant every other: SubscriberId {
      every sensor: Text {
        queued_in(mailboxes, other, sensor)
          == queued_in(old mailboxes, other, sensor)
            + if sensor == name and audience.has(other) and not _rest.has(other) {
              events
            } else {
              []
            }
      }
    }

    edit mailbox = mailboxes.at_to_edit(id)
    mailbox.add(name, events, lines)
    if mailbox.outbox.is_crowded() { crowded.add(id) }
    tx.wake_all(output_for(id))
  }
}

// The turn that a change to this sensor has to wait out, if any.
pub fn Subscribers.turn_to_await(self, name: Str) -> Size? {
  // It waits for the sensor's own subscribers alone, and not for one that has stalled.
  claim (result is not none) == any id: SubscriberId {
    @feed_of(id, name) is not none and @mailboxes.at(id).outbox.is_crowded()
  }

  for id in @crowded {
    if @subscriptions.at(id).has(name) { return @turn }
  }

  none
}

// A turn counts once, however many have waited it out. It counts for every subscriber, so that
// those who stall together are waited for just once.
pub fn Subscribers.end_turn(edit self, turn: Size) {
  claim all_untouched(old self, self)

  if turn != @turn { return }
  @turn += 1
  for id in @mailboxes.keys_where((_, mailbox) => mailbox.outbox.has_output()) {
    invariant all_untouched(old self, self)

    edit mailbox = @mailboxes.at_to_edit(id)
    mailbox.miss_turn()
    if mailbox.outbox.is_stalled() { @crowded.swap_remove(id) }
  }
}

pub fn Subscribers.has_output(self, id: SubscriberId) -> Bool {
  @mailboxes.at(id).outbox.has_output()
}

pub spec fn is_output_of(
  id: SubscriberId,
  before: Subscribers,
  after: Subscribers,
  output: Output,
) -> Bool {
  before.mailboxes.get(id) is some(full)
    and after.mailboxes.get(id) is some(emptied)
    and hands_over(full.outbox, emptied.outbox, output)
}

pub fn Subscribers.take_output(edit self, id: SubscriberId) -> Output {
  claim is_output_of(id, old self, self, result) and all_untouched(old self, self)

  @crowded.swap_remove(id)
  @mailboxes.at_to_edit(id).take_output()
}
