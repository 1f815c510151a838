test "a reading is read exactly" {
  expect parse_command("reading tilt 1500 -0.000125")
    == :reading("tilt", Reading { time: 1500, value: -0.000125 })
  expect parse_command("reading depth 253402300799999 1000000000")
    == :reading("depth", Reading { time: 253_402_300_799_999, value: 1_000_000_000 })
}

test "a value that can't be kept exactly is refused, and never rounded" {
  value =
    each("0.0000001", "1000000000.000001", "-1000000001", "NaN", "1,5", "99999999999999999999")
  expect parse_command("reading tilt 1 {value}") fails :bad_value
}

test "a time is a whole number of milliseconds" {
  expect parse_command("reading tilt {each("-1", "1.5", "253402300800000")} 0") fails :bad_time
}

test "a name is short and plain" {
  expect parse_command("reading {each("a/b", "é", "a\0", "x".repeat(65))} 1 0") fails :bad_name
}

test "anything else isn't a command" {
  expect parse_command(each("", "reading tilt 1", "reading tilt 1 2 3", "hello")) fails :bad_command
}

test "no line makes the parser panic" (line: List<u8>) {
  _ = parse_command(line) catch _ { return }
}
