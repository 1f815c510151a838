// The lines that one subscriber has yet to be sent. Only its own task writes to its socket. A slow
// subscriber delays its sensors' changes, and so their other subscribers, only while its outbox is
// crowded, which ends once it has missed five turns.
must only panic explicitly

import shared_state { Queue, Visitor }

pub const max_outbox_size = 512 << 10

// One change adds at most a full lookahead of points, an outage and one more point. With the
// longest lines, that's 44 KB.
const max_release_size = 64 << 10

// A subscriber's task takes its lines as soon as it runs. So one that leaves them for this many
// turns is waiting for its own connection, or sending a past.
const max_missed_turns = 5

// A queue takes up to 80 bytes for each item, so lines are joined into chunks of about this size.
// Each change to an outbox copies its last chunk.
const chunk_size = 2048

pub type Outbox {
  chunks: Queue<Text> = Queue(),
  last_chunk: Text = "",
  size: Size = 0,
  missed_turns: Size = 0,
  pub readonly has_overflowed: Bool = false,

  // Every line that has been added, those that have been taken, and those that the chunks hold.
  pub readonly added: ProofOnly<List<Text>> = proof_only([]),
  pub readonly taken: ProofOnly<List<Text>> = proof_only([]),
  pub readonly waiting: ProofOnly<List<Text>> = proof_only([]),
  chunk_list: ProofOnly<List<Text>> = proof_only([]),
}
  // There's no hole: lines leave whole, once and in order, and only the last ones can be lost.
  claim (@taken + @waiting).is_prefix_of(@added)
  claim @has_overflowed or @taken + @waiting == @added

  // Only a subscriber that has had its turns is cut off.
  claim if @has_overflowed { @is_stalled() }

  claim holds(@chunks, @chunk_list) and joined(@chunk_list) + @last_chunk.bytes == joined(@waiting)
  claim @size == joined(@waiting).size and @size <= max_outbox_size

spec fn holds(queue: Queue<Text>, chunks: [Text]) -> Bool {
  queue.size() == chunks.size and every i: Int { queue.get(i) == chunks.get(i) }
}

pub spec fn joined(lines: [Text]) -> [u8] { lines.flat_map(line => line.bytes) }

// If `is_last` is set, the lines after these were dropped, so the connection has to end.
pub data Output { text: Text, is_last: Bool }

// The output has all that was waiting, and says whether anything after that was dropped.
pub spec fn hands_over(before: Outbox, after: Outbox, output: Output) -> Bool {
  output.text == joined(before.waiting)
    and output.is_last == before.has_overflowed
    and after.taken == before.taken + before.waiting
    and after.waiting.is_empty()
    and after.added == before.added
    and after.has_overflowed == before.has_overflowed
}

pub fn Outbox.new() -> Outbox {
  claim result.added.is_empty() and not result.has_overflowed

  Outbox {}
}

pub fn Outbox.visit_tables(edit self, edit visitor: Visitor) {
  claim @added == old @added and @taken == old @taken and @waiting == old @waiting
  claim @has_overflowed == old @has_overflowed

  @chunks.visit(edit visitor)
}

pub fn Outbox.has_output(self) -> Bool {
  claim result == (@has_overflowed or not joined(@waiting).is_empty())

  @has_overflowed or @size > 0
}

pub fn Outbox.is_stalled(self) -> Bool { @missed_turns >= max_missed_turns }

// Whether a change has to wait, since its lines might not fit, and the subscriber isn't to blame.
pub fn Outbox.is_crowded(self) -> Bool {
  @size > max_outbox_size - max_release_size and not @is_stalled()
}

pub fn Outbox.miss_turn(edit self) {
  claim identical(self, Outbox { ..old self, missed_turns: @missed_turns })

  if not @is_stalled() { @missed_turns += 1 }
}

// Once a line is dropped, so is every later one, or the subscriber would draw across the hole.
pub fn Outbox.add(edit self, line: Str) {
  claim @added == old @added + [line] and @taken == old @taken

  // Only a subscriber that's over 512 KiB behind is cut off.
  claim @has_overflowed
    == (old @has_overflowed or joined(old @waiting).size + line.size > 512 * 1024)

  if @size + line.size > max_outbox_size {
    if not @is_stalled() { panic("a change waits while an outbox is crowded") }
    @has_overflowed = true
  }

  @added = proof_only(@added + [line])
  if @has_overflowed { return }
  @last_chunk.add(line)
  @size += line.size
  @waiting = proof_only(@waiting + [line])
  if @last_chunk.size >= chunk_size {
    @last_chunk.shrink_to_fit()
    @chunk_list = proof_only(@chunk_list + [@last_chunk])
    @chunks.push_back(replace(edit @last_chunk, ""))
  }
}

pub fn Outbox.take_output(edit self) -> Output {
  claim hands_over(old self, self, result)

  var text = ""
  text.reserve(@size)
  spec var done = 0
  loop {
    invariant 0 <= done <= @chunk_list.size and holds(@chunks, @chunk_list[done..])
    invariant text == joined(@chunk_list[..done])

    text.add(pop_chunk(edit @chunks, proof_only(@chunk_list[done..])) else break)
    spec done += 1
  }

  text.add(replace(edit @last_chunk, ""))
  if not @has_overflowed { @missed_turns = 0 }
  @size = 0
  @chunk_list = proof_only([])
  @taken = proof_only(@taken + @waiting)
  @waiting = proof_only([])
  Output { text, is_last: @has_overflowed }
}

// This is `pop_front`, which has no claims of its own.
fn pop_chunk(edit queue: Queue<Text>, chunks: ProofOnly<List<Text>>) -> Text? {
  proved require holds(queue, chunks)
  claim result == chunks.get(0)
  claim holds(queue, if chunks.is_empty() { [] } else { chunks[1..] })

  spec before = queue
  chunk = try queue.pop_front()

  // Every item moves up by one, and a queue's indexes wrap around.
  prove every i: Int { queue.get(i) == chunks[1..].get(i) } by {
    holds_at(before, chunks, if i == Int.max_value() { Int.min_value() } else { i + 1 })
  }

  chunk
}

proof fn holds_at(queue: Queue<Text>, chunks: [Text], i: Int) {
  require holds(queue, chunks)
  claim queue.get(i) == chunks.get(i)
}
