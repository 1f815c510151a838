test "a reading is read exactly" {
  expect parse_command("reading tilt 1500 -0.000125")
    == :reading("tilt", Reading { time: 1500, value: -0.000125 })
  expect parse_command("reading depth 253402300799999 1000000000")
    == :reading("depth", Reading { time: 253_402_300_799_999, value: 1_000_000_000 })
}

test "a value that can't be kept exactly is refused, and never rounded" {
  value =
    each("0.0000001", "1000000000.000001", "-1000000001", "NaN", "1,5", "99999999999999999999")
  expect parse_command("reading tilt 1 {value}") fails :bad_value
}

test "a time is a whole number of milliseconds" {
  expect parse_command("reading tilt {each("-1", "1.5", "253402300800000")} 0") fails :bad_time
}

test "a name is short and plain" {
  expect parse_command("reading {each("a/b", "é", "a\0", "x".repeat(65))} 1 0") fails :bad_name
}

test "a subscription names a home's sensor and a tolerance" {
  expect parse_command("subscribe ark/tilt 0.050") == :subscribe("ark/tilt", 0.05, none)
  expect parse_command("subscribe {each("ark", "ark/", "/tilt", "a/b/c")} 1") fails :bad_name
  expect parse_command("subscribe ark/tilt {each("-0.1", "0.0000001", "x")}") fails :bad_tolerance
}

test "a subscription may end with a time, which is checked last" {
  expect parse_command("subscribe ark/tilt 1 1500") == :subscribe("ark/tilt", 1, 1500)
  expect parse_command(
    "subscribe ark/tilt 1 {each("-1", "1.5", "253402300800000")}"
  ) fails :bad_from
  expect parse_command("subscribe ark/tilt x x") fails :bad_tolerance
  expect parse_command("subscribe ark/tilt 1 2 3") fails :bad_command
}

test "a point's line has exactly the reading's time and value" (reading: Reading) {
  ["point", "ark/tilt", time, value] =
    event_line("ark/tilt", :point(reading)).words().list() else panic("that isn't a point")
  expect parse_reading(time, value) == reading
}

test "anything else isn't a command" {
  expect parse_command(each("", "reading tilt 1", "reading tilt 1 2 3", "hello")) fails :bad_command
}

test "no line makes the parser panic" (line: List<u8>) {
  _ = parse_command(line) catch _ { return }
}
