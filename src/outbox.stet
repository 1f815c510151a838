// The lines that one subscriber has yet to be sent. Only its own task writes to its socket, so a
// slow subscriber delays nobody else.
import shared_state { Queue, Visitor }

pub const max_outbox_size = 512 << 10

pub type Outbox { lines: Queue<Text> = Queue(), size: Size = 0, has_overflowed: Bool = false }

// If `is_last` is set, the lines after these were dropped, so the connection has to end.
pub data Output { text: Text, is_last: Bool }

pub fn Outbox.new() -> Outbox { Outbox {} }

pub fn Outbox.visit_tables(edit self, edit visitor: Visitor) { @lines.visit(edit visitor) }

pub fn Outbox.has_output(self) -> Bool { @has_overflowed or not @lines.is_empty() }

// Once a line is dropped, so is every later one, or the subscriber would draw across the hole.
pub fn Outbox.add(edit self, line: Str) {
  if @size + line.size > max_outbox_size { @has_overflowed = true }
  if @has_overflowed { return }
  @lines.push_back(line)
  @size += line.size
}

pub fn Outbox.take_output(edit self) -> Output {
  var text = ""
  while @lines.pop_front() is some(line) { text.add(line) }
  @size = 0
  Output { text, is_last: @has_overflowed }
}
