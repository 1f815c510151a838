// How the scenes play the broker's homes and subscribers.
import server/scenarios { write_bytes, write_bytes_until }
import ../main { with_server }

with scenarios

// Sends text on the named connection, which stays open, and returns what arrives within a second.
pub fn send(connection: Str, text: Str) -> Text {
  write_bytes(connection, text, 1s).bytes().utf8_lossy()
}

// Sends text, and returns all that arrives before the broker closes the connection, as it has to.
pub fn send_last(connection: Str, text: Str) -> Text {
  reply = write_bytes_until(connection, text, 10s, _ => false)
  expect reply.is_closed()
  reply.bytes().utf8_lossy()
}

pub fn sign_in(connection: Str, home: Str) {
  expect send(connection, "publish secret-token-of-the-{home}\n") == "ok {home}\n"
}

pub fn receive(connection: Str) -> Text { send(connection, "") }

// Most tests are about the ark's depth. This leaves that name out of each of its events, and puts
// commas between them.
fn abridged(lines: Str) -> Text {
  expect lines.is_empty() or lines.ends_with("\n")
  expect lines.lines().all(line => line.words().get(1) == "ark/depth")
  lines.trim_suffix("\n").replace(" ark/depth", "").replace("\n", ", ")
}

pub fn next_events(connection: Str) -> Text { abridged(receive(connection)) }

pub fn last_events(connection: Str) -> Text { abridged(send_last(connection, "")) }

// Subscribes to the ark's depth, with a tolerance and perhaps a time, and returns the first events.
pub fn subscribe(connection: Str, words: Str) -> Text {
  reply = send(connection, "subscribe ark/depth {words}\n")
  abridged(reply.strip_prefix("ok ark/depth\n") else panic("the subscription was refused"))
}

// Publishes the ark's depth, from times and values with commas between them.
pub fn publish(readings: Str) {
  lines = readings.split(',').map(reading => "reading depth {reading.trim()}\n")
  expect send("ark", lines.join("")) == "ok\n".repeat(lines.size)
}

// Starts the broker with a subscriber of the ark's depth, which has yet to be sent reading 2000.
pub fn with_level_depth(scenario: fn()) {
  with_server(() => {
    expect send("owner", "subscribe ark/depth 5\n") == "ok ark/depth\noutage ark/depth\n"
    expect send("ark", "reading depth 1000 1200\nreading depth 2000 1200\n") == "ok\nok\n"
    expect next_events("owner") == "point 1000 1200"
    scenario()
  })
}

pub const six_readings = "1000 1200, 2000 1212, 3000 1219, 4000 1230, 5000 1229, 6000 1231"
pub const past_of_six = "point 1000 1200, point 4000 1230, point 6000 1231, live"

pub fn with_six_readings(options: [Str] = [], scenario: fn()) {
  with_server(options, () => {
    publish(six_readings)
    scenario()
  })
}

pub const long_name = "x".repeat(64)

pub fn numbered_long_name(number: Int) -> Text { "{number}".pad_start(64, 'x') }

// Publishes a corner for each millisecond, and returns their points' lines at tolerance 0.
pub fn publish_corners(first: Int, end: Int, sensor: Str = long_name) -> Text {
  times = List.filled_by(end - first, i => first + i)
  commands = times.map(time => "reading {sensor} {time} {time % 2}\n").join("")
  expect send("ark", commands) == "ok\n".repeat(times.size)
  times.map(time => "point ark/{sensor} {time} {time % 2}\n").join("")
}

// Asks for the whole past of `long_name`, and stops reading as soon as the reply has begun.
pub fn ask_and_stall(connection: Str) -> Text {
  write_bytes(connection, "subscribe ark/{long_name} 0 0\n", 0s).bytes().utf8_lossy()
}

// Readings that leave the range open at tolerance 1, though each of them will have to be a point.
pub fn zigzag(time: Int) -> Int {
  if time == 0 { 0 } else if time % 2 == 0 { 1 } else { -1 }
}

// Has each subscriber follow `count` sensors with long names, and leaves each with `unsent` points
// still to come. Returns the lines that a shutdown then owes it.
pub fn leave_unsent(subscribers: [Str], count: Int, unsent: Int) -> Text {
  sensors = List.filled_by(count, numbered_long_name)
  for subscriber in subscribers {
    _ = send(subscriber, sensors.map(sensor => "subscribe ark/{sensor} 1\n").join(""))
  }

  var commands = "", owed = ""
  for sensor in sensors {
    for time in 0..=unsent {
      commands.add("reading {sensor} {time} {zigzag(time)}\n")
      if time > 0 { owed.add("point ark/{sensor} {time} {zigzag(time)}\n") }
    }

    owed.add("outage ark/{sensor}\n")
  }

  expect send("ark", commands) == "ok\n".repeat(count * (unsent + 1))
  for subscriber in subscribers { _ = receive(subscriber) }
  owed
}

// Returns all that a subscriber is sent before it's cut off, which has to be whole lines. `begun`
// is what it has read already.
pub fn receive_until_too_slow(connection: Str, begun: Str = "") -> Text {
  received = begun + send_last(connection, "")
  expect received.ends_with("\nerror too_slow\n")
  received.trim_suffix("error too_slow\n")
}
