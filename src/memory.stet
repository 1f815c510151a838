// How the memory limit is shared out.
//
// The server library draws two lines. `has_memory_for_growth` turns false when the broker's data
// takes 70% of the limit, and a change that adds rows panics at 75%. Each use keeps within those in
// its own way:
//
// - The histories have up to a quarter of the limit. history.stet counts what each one takes, and
//   shares.stet has sensors forget once that's used up.
// - A subscription is refused unless every outbox, feed and history could grow in full below 70%.
// - A reading is refused at 70%, and sooner unless every outbox could fill below 75%.
// - An outage, an erasure or a timer asks for nothing, and uses what readings have left.
import shared_state
import server/config
import ./broker { Shared }
import ./outbox { max_outbox_size }
import ./segment { max_lookahead }
import ./sensor { Span }
import ./subscribers { SubscriberId }

// An outbox is counted in three ways, which answer three questions.

// What must a reading leave free for it? A stalled subscriber holds a full outbox, and as much
// again that's being sent, and this has some to spare. test/silence.py checks that it's enough.
const per_stalled_outbox = 9 * max_outbox_size / 4

// What must a subscription find free for it? Readings go on leaving the above even once the outbox
// has filled, so this is over twice as much. test/memory.py checks that it's enough.
const per_admitted_outbox = 7 * max_outbox_size

// How many connections are there room for? The listener divides half of the limit by this, for
// homes and subscribers alike. It sets nothing aside, and holds no connection to it.
pub const per_connection = 4 * max_outbox_size

// A full lookahead. test/memory.py checks that it's enough.
const per_feed = 32 * max_lookahead

// A large table grows by an eighth at a time, and this is that much of a sensor's row, with some to
// spare. test/silence.py checks that it's enough.
const growth_per_sensor = 24

// A sensor's newest reading isn't in its history, so with no span there's nothing to keep room for.
pub fn history_budget(limit: Size, span: Span) -> Size {
  if span == 0s { 0 } else { limit / 4 }
}

// What a broker has that can grow without asking.
pub data Usage {
  limit: Size,
  outboxes: Int,  // of the connections that have a subscription
  feeds: Int,     // including those that splits could come to need
  sensors: Int,
  unused_history: Int,
}

// What a subscription has to find free below 70%, so that it can't later get a reading refused.
pub fn Usage.room_for_subscription(self) -> Int {
  @outboxes * per_admitted_outbox + @feeds * per_feed + @unused_history
}

// What a reading has to find free below 70%. Outages and timers may yet fill every outbox, even if
// this reading makes the table of sensors grow, but they can use the memory up to 75% too.
fn Usage.room_for_reading(self) -> Int {
  headroom = @limit / 20
  max(@outboxes * per_stalled_outbox + @sensors * growth_per_sensor - headroom, 0)
}

pub fn admits_subscription(id: SubscriberId) -> Bool {
  usage = shared_state.read(Shared, state => state.usage(asker: id))
  config.has_memory_for_growth(usage.room_for_subscription())
}

pub fn admits_reading() -> Bool {
  usage = shared_state.read(Shared, state => state.usage())
  config.has_memory_for_growth(usage.room_for_reading())
}
