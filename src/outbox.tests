import ./protocol { event_line, full_name }
import ./reading { Reading }
import ./segment { max_lookahead }

test "an outbox holds as much as its limit, again and again" {
  var outbox = Outbox()
  line = "x".repeat(max_outbox_size)
  for _ in 0..2 {
    outbox.add(line)
    expect outbox.take_output() == Output { text: line, is_last: false }
    expect not outbox.has_output()
  }
}

test "nothing follows a dropped line, even if it would fit" {
  var outbox = Outbox()
  outbox.add("first")
  for _ in 0..max_missed_turns { outbox.miss_turn() }
  outbox.add("x".repeat(max_outbox_size))
  outbox.add("second")
  expect outbox.take_output() == Output { text: "first", is_last: true }
  outbox.add("third")
  expect outbox.take_output() == Output { text: "", is_last: true }
}

type LineSize = Int where 1 <= it <= 3000

test "lines of any sizes leave whole and in order" (batches: List<List<LineSize>>) {
  var outbox = Outbox()
  for sizes in batches {
    lines = List.filled_by(sizes.size, i => "{i}\n".pad_start(sizes[i], 'x'))
    var taken = ""
    for line in lines {
      if outbox.is_crowded() { taken.add(outbox.take_output().text) }
      outbox.add(line)
    }

    expect outbox.has_output() == not lines.is_empty()
    rest = outbox.take_output()
    expect taken + rest.text == lines.join("") and not rest.is_last
  }
}

test "a crowded outbox is waited for until it has missed its turns, and again once it's emptied" {
  var outbox = Outbox()
  for _ in 0..2 {
    outbox.add("x".repeat(max_outbox_size - max_release_size))
    expect not outbox.is_crowded()
    outbox.add("x")
    for _ in 0..max_missed_turns {
      expect outbox.is_crowded()
      outbox.miss_turn()
    }

    expect not outbox.is_crowded() and not outbox.take_output().is_last
  }
}

test "the most that one change releases fits in an outbox that isn't crowded" {
  longest = Reading { time: 253_402_300_799_999, value: -999_999_999.999999 }
  line = event_line(full_name("h".repeat(64), "s".repeat(64)), :point(longest))
  expect (max_lookahead + 2) * line.size <= max_release_size
}
