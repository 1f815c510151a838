// Who subscribes to what, and the lines that each of them has yet to be sent.
import shared_state { Table, Tx, Visitor }
import tasks
import ./mailbox { Mailbox }
import ./outbox { Output }
import ./protocol { Refusal, event_line }
import ./reading { Tolerance }
import ./sensor { Update }

const max_subscriptions_per_connection = 1000
const output_added = tasks.Notify.new()

pub type SubscriberId = distinct Int

// A sensor's full name, and a tolerance.
pub type FeedKey = (Text, Tolerance)

// A change copies each row that it edits, so what a reading only looks at is kept out of the rows
// that it changes.
pub type Subscribers {
  audiences: Table<FeedKey, Set<SubscriberId>> = Table(),
  subscriptions: Table<SubscriberId, Map<Text, Tolerance>> = Table(),
  mailboxes: Table<SubscriberId, Mailbox> = Table(),
  last_id: SubscriberId = 0,
}

pub fn Subscribers.new() -> Subscribers { Subscribers {} }

pub fn Subscribers.visit_tables(edit self, edit visitor: Visitor) {
  @audiences.visit(edit visitor)
  @subscriptions.visit(edit visitor)
  @mailboxes.visit_with_rows(edit visitor, Mailbox.visit_tables)
}

// Is woken when a subscriber's outbox gets a line.
pub fn output_for(id: SubscriberId) -> tasks.Notify { output_added.derive(Int(id)) }

pub fn Subscribers.join(edit self) -> SubscriberId {
  @last_id += 1
  @subscriptions.put(@last_id, Map())
  @mailboxes.put(@last_id, Mailbox())
  @last_id
}

pub fn Subscribers.refusal(self, id: SubscriberId, name: Str) -> Refusal? {
  subscriptions = @subscriptions.at(id)

  // Two feeds of one sensor would mix their points.
  if subscriptions.has(name) { return :already_subscribed }
  if subscriptions.size >= max_subscriptions_per_connection { return :too_many_subscriptions }
  none
}

pub fn Subscribers.subscribe(edit self, id: SubscriberId, name: Str, tolerance: Tolerance) {
  @subscriptions.at_to_edit(id)[name] = tolerance
  @audiences.get_or_insert((name, tolerance), Set()).add(id)
}

pub fn Subscribers.sensors_of(self, id: SubscriberId) -> List<Text> { @subscriptions.at(id).keys() }

// Returns the feeds that nobody follows any more.
pub fn Subscribers.leave(edit self, id: SubscriberId) -> List<FeedKey> {
  // An interrupted cleanup runs again, so the subscriber may have left already.
  subscriptions = @subscriptions.get(id) else return []
  var unwanted = List<FeedKey>()
  for name, tolerance in subscriptions {
    edit audience = @audiences.at_to_edit((name, tolerance))
    audience.swap_remove(id)
    if not audience.is_empty() { continue }
    @audiences.remove((name, tolerance))
    unwanted.push((name, tolerance))
  }

  @subscriptions.remove(id)
  @mailboxes.remove(id)
  unwanted
}

pub fn Subscribers.deliver(edit self, edit tx: Tx, name: Str, updates: [Update]) {
  for update in updates {
    lines = update.events.map(event => event_line(name, event))
    for id in @audiences.at((name, update.tolerance)) {
      @mailboxes.at_to_edit(id).add(name, update.events, lines)
      tx.wake_all(output_for(id))
    }
  }
}

pub fn Subscribers.has_output(self, id: SubscriberId) -> Bool {
  @mailboxes.at(id).outbox.has_output()
}

pub fn Subscribers.take_output(edit self, id: SubscriberId) -> Output {
  @mailboxes.at_to_edit(id).take_output()
}
