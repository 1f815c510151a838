// The lines that one subscriber has yet to be sent. Only its own task writes to its socket, so a
// slow subscriber delays nobody else.
import shared_state { Queue, Visitor }

const batch_size = 16 << 10

pub type Outbox { lines: Queue<Text> = Queue() }

pub fn Outbox.new() -> Outbox { Outbox {} }

pub fn Outbox.visit_tables(edit self, edit visitor: Visitor) { @lines.visit(edit visitor) }

pub fn Outbox.is_empty(self) -> Bool { @lines.is_empty() }

pub fn Outbox.add(edit self, line: Str) { @lines.push_back(line) }

// Removes and returns the oldest lines, about `batch_size` bytes of them at most.
pub fn Outbox.take_batch(edit self) -> Text {
  var batch = ""
  while batch.size < batch_size and @lines.pop_front() is some(line) { batch.add(line) }
  batch
}
