test "an outbox holds as much as its limit, again and again" {
  var outbox = Outbox()
  line = "x".repeat(max_outbox_size)
  for _ in 0..2 {
    outbox.add(line)
    expect outbox.take_output() == Output { text: line, is_last: false }
    expect not outbox.has_output()
  }
}

test "nothing follows a dropped line, even if it would fit" {
  var outbox = Outbox()
  outbox.add("first")
  outbox.add("x".repeat(max_outbox_size))
  outbox.add("second")
  expect outbox.take_output() == Output { text: "first", is_last: true }
  outbox.add("third")
  expect outbox.take_output() == Output { text: "", is_last: true }
}

type LineSize = Int where 1 <= it <= 3000

test "lines of any sizes leave whole and in order" (batches: List<List<LineSize>>) {
  var outbox = Outbox()
  for sizes in batches {
    lines = List.filled_by(sizes.size, i => "{i}\n".pad_start(sizes[i], 'x'))
    for line in lines { outbox.add(line) }
    expect outbox.has_output() == not lines.is_empty()
    expect outbox.take_output() == Output { text: lines.join(""), is_last: false }
  }
}
