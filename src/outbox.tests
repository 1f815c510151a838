test "an outbox holds as much as its limit, again and again" {
  var outbox = Outbox()
  line = "x".repeat(max_outbox_size)
  for _ in 0..2 {
    outbox.add(line)
    expect outbox.take_output() == Output { text: line, is_last: false }
    expect not outbox.has_output()
  }
}

test "nothing follows a dropped line, even if it would fit" {
  var outbox = Outbox()
  outbox.add("first")
  outbox.add("x".repeat(max_outbox_size))
  outbox.add("second")
  expect outbox.take_output() == Output { text: "first", is_last: true }
  outbox.add("third")
  expect outbox.take_output() == Output { text: "", is_last: true }
}
