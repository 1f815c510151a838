// A subscriber's outbox, and the events that its lines stand for.
import shared_state { Visitor }
import ./feed { Event }
import ./outbox { Outbox, Output, hands_over }
import ./protocol { event_line }

data Notice { name: Text, event: Event }

pub type Mailbox {
  pub readonly outbox: Outbox = Outbox(),
  notices: ProofOnly<List<Notice>> = proof_only([]),
}
  claim @outbox.added.size == @notices.size
  claim every i, notice in @notices { @outbox.added[i] == event_line(notice.name, notice.event) }

// The events of one sensor that have been added, in order.
pub spec fn Mailbox.events(self, name: Text) -> [Event] { events_named(@notices, name) }

spec fn events_named(notices: [Notice], name: Text) -> [Event] {
  notices.flat_map(notice => if notice.name == name { [notice.event] } else { [] })
}

pub fn Mailbox.new() -> Mailbox {
  claim every name: Text { result.events(name).is_empty() }

  Mailbox {}
}

pub fn Mailbox.visit_tables(edit self, edit visitor: Visitor) {
  claim @notices == old @notices

  @outbox.visit_tables(edit visitor)
}

// The caller passes the events' lines, so that they're printed once for all subscribers.
pub fn Mailbox.add(edit self, name: Str, events: [Event], lines: [Text]) {
  proved require lines.size == events.size
  proved require every i, event in events { lines[i] == event_line(name, event) }
  claim every other: Text {
    @events(other) == (old self).events(other) + if other == name { events } else { [] }
  }

  claim if (old @outbox).is_crowded() { @outbox.is_crowded() }

  for at, line in lines {
    invariant if (old @outbox).is_crowded() { @outbox.is_crowded() }

    @outbox.add(line)
    @notices = proof_only(@notices + [Notice { name, event: events[at] }])
  }
}

pub fn Mailbox.miss_turn(edit self) {
  claim @notices == old @notices

  @outbox.miss_turn()
}

pub fn Mailbox.take_output(edit self) -> Output {
  claim hands_over(old @outbox, @outbox, result) and @notices == old @notices

  @outbox.take_output()
}
