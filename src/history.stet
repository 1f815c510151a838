// The readings that a sensor remembers from before its newest, and the outages between them. A
// reading's index counts all of the sensor's readings, so it stays the same as others are
// forgotten.
must only panic explicitly

import ./reading { Reading, Time, Value }
import ./rope { Rope }

// Forgetting takes as long for one reading as for many, so a hundredth of them go at a time.
const portions = 100

// The most that a history takes, with some to spare. test/history.py checks that these are enough.
const memory_per_reading = 20
const memory_per_history = 1024

// A reading, and whether an outage follows it. That shares the time's word, which saves a third.
pub type Entry { stamp: Stamp, value: Value }

type Stamp = Int where 0 <= it <= 2 * 253_402_300_799_999 + 1

pub fn Entry.new(reading: Reading, is_before_outage: Bool) -> Entry {
  claim result.reading() == reading and result.is_before_outage() == is_before_outage

  Entry { stamp: 2 * reading.time + if is_before_outage { 1 } else { 0 }, value: reading.value }
}

pub fn Entry.time(self) -> Time { @stamp / 2 }

pub fn Entry.reading(self) -> Reading { Reading { time: @time(), value: @value } }

pub fn Entry.is_before_outage(self) -> Bool { @stamp % 2 == 1 }

pub type History {
  pub readonly forgotten: Size = 0,  // the index of the oldest reading that it still has
  entries: Rope<Entry> = Rope(),
  pub readonly added: ProofOnly<List<Entry>> = proof_only([]),
}
  // Only the oldest are ever forgotten.
  claim @forgotten <= @added.size and @entries.items() == @added[@forgotten..]

  claim every j in 0..@added.size {
    every i in 0..j { @added[i].time() < @added[j].time() }
  }

pub fn History.new() -> History {
  claim result.added.is_empty()

  History {}
}

// The index that the next reading will have.
pub fn History.end(self) -> Size {
  claim result == @added.size

  Size.of(@forgotten + @entries.size()) else panic("readings come one at a time")
}

pub fn History.memory(self) -> Size {
  count = @entries.size()
  if count == 0 { return 0 }
  Size.of(memory_per_history + i128(count) * memory_per_reading) else panic("it's all in memory")
}

pub fn History.at(self, index: Int) -> Entry {
  require @forgotten <= index < @end()
  claim result == @added[index]

  @entries.at(index - @forgotten)
}

// The index of the first reading that it still has from `time` on, or else `end()`.
pub fn History.find(self, time: Int) -> Size {
  claim @forgotten <= result <= @added.size
  claim every i in @forgotten..@added.size { (i < result) == (@added[i].time() < time) }

  var low: Size = @forgotten, high: Size = @end()
  while low < high {
    middle = (low + high) / 2
    if @at(middle).time() < time { low = middle + 1 } else { high = middle }
  }

  low
}

// Adds a reading, and forgets those from before `oldest_time` if there's a portion of them.
pub fn History.add(edit self, entry: Entry, oldest_time: Int) {
  proved require every earlier in @added { earlier.time() < entry.time() }
  claim @added == old @added + [entry] and @forgotten >= old @forgotten
  claim every i in old @forgotten..@forgotten { @added[i].time() < oldest_time }

  @entries.push(entry)
  @added = proof_only(@added + [entry])
  if @entries.at(@entries.size() / portions).time() < oldest_time {
    @forget_until(@find(oldest_time))
  }
}

pub fn History.forget_early(edit self) {
  claim @added == old @added and (@forgotten > old @forgotten or @forgotten == @added.size)

  count = @entries.size()
  @forget_until(@end() - (count - count.ceil_div(portions)))
}

fn History.forget_until(edit self, index: Size) {
  proved require @forgotten <= index <= @added.size
  claim @forgotten == index and @added == old @added

  @entries.drop_first(index - @forgotten)
  @forgotten = index
}
