// The state that all connections share. A change runs on a draft, so if it fails or panics, the
// state stays as it was and the other connections carry on.
import shared_state { SharedState, Table, Visitor }
import ./protocol { Refusal }
import ./reading { Reading }

pub shared port Shared = SharedState<Broker>

pub type Broker { latest: Table<Text, Reading> = Table() }

fn Broker.visit_tables(edit self, edit visitor: Visitor) { @latest.visit(edit visitor) }

pub fn new() -> SharedState<Broker> { shared_state.new(Broker {}, Broker.visit_tables) }

pub fn Broker.publish(edit self, name: Str, reading: Reading) {
  if @latest.get(name) is some(latest) and reading.time <= latest.time { fail Refusal.out_of_order }
  @latest.put(name, reading)
}
