// What each client is sent at SIGTERM.
import tasks
import server/scenarios { checkpoint, send_sigterm, wait, write_bytes }
import ../main { with_server }
import ./clients {
  ask_and_stall, last_events, leave_unsent, long_name, next_events, numbered_long_name, past_of_six,
  publish, publish_corners, receive, send, send_last, subscribe, with_level_depth,
  with_six_readings,
}

with scenarios

// Sends SIGTERM, and returns the result of what a client does a while later.
fn in_shutdown<T>(pause: Duration, client: fn() -> T) -> T {
  (_, result) = tasks.all(
    () => send_sigterm(),
    () => {
      wait(pause)
      client()
    },
  )

  result
}

test "a shutdown finishes each drawing, and doesn't wait for idle clients" {
  with_server(() => {
    publish("0 0")
    for name in ["1", "2", "2.0"] { _ = subscribe(name, name) }
    publish("1 0.1, 2 0.2")
    since = checkpoint()
    send_sigterm()
    expect since.exit_codes() == [0]
    expect checkpoint().at - since.at < 1000
    for name in ["1", "2", "2.0"] { expect last_events(name) == "point 2 0.2, outage" }
  })
}

test "a shutdown finishes all of a subscriber's drawings" {
  with_server(() => {
    _ = send("owner", "subscribe ark/tilt 1\nsubscribe ark/depth 1\n")
    _ = send("ark", "reading tilt 0 0\nreading depth 0 9\nreading tilt 1 0\nreading depth 1 9\n")
    _ = receive("owner")
    send_sigterm()
    expect send_last("owner", "")
      == "point ark/tilt 1 0\noutage ark/tilt\npoint ark/depth 1 9\noutage ark/depth\n"
  })
}

test "a shutdown finishes the drawing of a subscriber that's partway through a line" {
  with_server(() => {
    publish("0 0")
    _ = subscribe("owner", "1")
    publish("1 0")
    expect send("owner", "subscribe ark/de") == ""
    send_sigterm()
    expect last_events("owner") == "point 1 0, outage"
  })
}

test "a subscriber that's behind at a shutdown, but reads on, gets its whole drawing" {
  with_server(() => {
    _ = send("owner", "subscribe ark/{long_name} 0\n")
    lines = publish_corners(0, 3000)
    received = in_shutdown(1s, () => send_last("owner", ""))
    expect received == lines + "outage ark/{long_name}\n"
  })
}

test "a shutdown sends a quick subscriber all that it's owed, even if no outbox could hold that" {
  with_server(() => {
    owed = leave_unsent(["owner"], 700, 10)
    expect owed.size > 512 << 10
    received = in_shutdown(0s, () => send_last("owner", ""))
    expect received == owed
  })
}

test "a shutdown waits for a thin connection that wasn't behind when it began" {
  with_server(() => {
    owed = leave_unsent(["owner"], 100, 10)
    received = in_shutdown(1s, () => send_last("owner", ""))
    expect received == owed
  })
}

// Has a subscriber fall so far behind that the broker's send to it waits.
fn stall(subscriber: Str) {
  name = numbered_long_name(1000)  // `leave_unsent` doesn't use this one.
  _ = send(subscriber, "subscribe ark/{name} 0\n")
  _ = publish_corners(0, 1000, name)
}

test "a subscriber that has stopped reading doesn't hold up another's last points" {
  with_server(() => {
    stall("stalled")
    owed = leave_unsent(["owner"], 1, 1)
    received = in_shutdown(0s, () => receive("owner"))
    expect received == owed
  })
}

test "a shutdown doesn't wait long for subscribers that never read" {
  with_server(() => {
    _ = leave_unsent(["owner"], 100, 10)
    if each(true, false) { stall("stalled") }
    since = checkpoint()
    send_sigterm()
    expect since.exit_codes() == [0]
    expect checkpoint().at - since.at < 7000
  })
}

type Neighbor = idle | stalled | subscriber_in_mid_line | home_in_mid_line

// The last of these counts is more than the connection can take without waiting.
type SensorCount = Int where it == 1 or it == 10 or it == 100
type Pause = Int where 0 <= it <= 2500

test "at a shutdown, how soon a subscriber has its whole drawing depends only on its own pace" (
  neighbor: Neighbor,
  count: SensorCount,
  pause_ms: Pause,
) {
  with_server(() => {
    owed = leave_unsent(["owner"], count, 10)
    match neighbor {
      :idle => _ = subscribe("neighbor", "1")
      :stalled => stall("neighbor")
      :subscriber_in_mid_line => _ = send("neighbor", "subscribe ark/depth 1\nsubscr")
      :home_in_mid_line => _ = send("ark", "reading til")
    }

    reply = in_shutdown(Duration.from_ms(pause_ms), () => write_bytes("owner", "", 200ms))
    expect reply.bytes().size == owed.size and reply.bytes() == owed.bytes
  })
}

test "a drawing from the past has long silences, and an ending at a shutdown" {
  with_six_readings(["--max-silence", "20s"], () => {
    wait(30s)
    expect subscribe("owner", "5 1000") == past_of_six
    publish("7000 1231")
    wait(17s)
    expect receive("owner") == ""
    wait(3s)
    expect next_events("owner") == "point 7000 1231"

    publish("8000 1231")
    send_sigterm()
    expect last_events("owner") == "point 8000 1231, outage"
  })
}

test "a shutdown finishes a past that's under way, if its subscriber reads on within 3 s" {
  with_server(() => {
    past = publish_corners(0, 3000)
    begun = ask_and_stall("owner")
    wait(1s)
    present = publish_corners(3000, 3002)
    rest = in_shutdown(each(0s, 2900ms), () => send_last("owner", ""))
    name = "ark/{long_name}"
    expect begun + rest == "ok {name}\n{past}live {name}\n{present}outage {name}\n"
  })
}

test "a shutdown doesn't wait long for a subscriber that never reads its past" {
  with_server(() => {
    _ = publish_corners(0, 3000)
    _ = ask_and_stall("owner")
    wait(1s)
    since = checkpoint()
    send_sigterm()
    expect since.exit_codes() == [0]
    expect checkpoint().at - since.at < 7000
  })
}

test "a home is told that a reading came too late for a shutdown's drawings" {
  with_server(() => {
    _ = subscribe("owner", "1")
    publish("0 0, 1 0")
    _ = receive("owner")
    expect send("ark", "reading depth 2") == ""
    reply = in_shutdown(1s, () => send_last("ark", " 9\nreading depth 3 9\n"))
    expect reply == "error shutting_down\n"
    expect last_events("owner") == "point 1 0, outage"
  })
}

test "a malformed reading in a shutdown gets its own error, and leaves the ending alone" {
  with_level_depth(() => {
    expect send("ark", "reading depth 3000") == ""
    reply = in_shutdown(1s, () => send_last("ark", " nan\nreading depth 4000 1200\n"))
    expect reply == "error bad_value\nerror shutting_down\n"
    expect last_events("owner") == "point 2000 1200, outage"
  })
}

test "a home is told that an erasure came too late for a shutdown" {
  with_level_depth(() => {
    expect send("ark", "erase dep") == ""
    reply = in_shutdown(1s, () => send_last("ark", "th\n"))
    expect reply == "error shutting_down\n"
    expect last_events("owner") == "point 2000 1200, outage"
  })
}
