// Subscribers that stop reading.
import tasks
import server/scenarios { wait, write_bytes_until }
import ../main { with_server }
import ./clients {
  leave_unsent, long_name, numbered_long_name, publish_corners, receive, receive_until_too_slow,
  send, sign_in,
}

with scenarios

test "a subscriber that stops reading holds nobody up, and is cut off with no hole in its drawing" {
  with_server(() => {
    for name in ["stalled", "quick"] { _ = send(name, "subscribe ark/{long_name} 0\n") }

    // The outage sends the last corner of each batch.
    var all_lines = ""
    for first in 0..9000 by 500 {
      lines = publish_corners(first, first + 500) + "outage ark/{long_name}\n"
      expect send("ark", "outage {long_name}\n") == "ok\n"
      expect receive("quick") == lines
      all_lines.add(lines)
    }

    received = receive_until_too_slow("stalled")
    expect all_lines.starts_with(received) and received.size > 500_000
  })
}

test "a subscriber that stops reading for minutes, but isn't too far behind, misses nothing" {
  with_server(() => {
    _ = send("owner", "subscribe ark/{long_name} 0\n")
    lines = publish_corners(0, 3000)
    wait(9m)
    expect receive("owner") == lines + "outage ark/{long_name}\n"
  })
}

type Burst = jumps | gaps | outages | erasures | losses | silence

// What a home sends to release the points that one of its sensors has left unsent, and the reply.
fn Burst.exchange(self, sensor: Str) -> (Text, Text) {
  match self {
    :jumps => ("reading {sensor} 256 9\n", "ok\n")
    :gaps => ("reading {sensor} 100000 0\n", "ok\n")
    :outages => ("outage {sensor}\n", "ok\n")
    :erasures => ("erase {sensor}\n", "ok\n")
    :losses => ("reading {sensor} 256 nan\n", "error bad_value\n")
    :silence => ("", "")
  }
}

test "whatever releases more than an outbox holds, only a subscriber that has stalled is cut off" {
  set_time_limit(120s)
  with_server(["--outage-after", "30s"], () => {
    burst = each(Burst.all)
    home_count = each(1, 10)
    for i in 0..home_count { sign_in("ark-{i}", "ark") }
    subscribers: List<Str> = if each(true, false) { ["stalled", "quick"] } else { ["quick"] }
    _ = leave_unsent(subscribers, 60, 255)

    var commands = List<Text>.filled(home_count, ""), replies = List<Text>.filled(home_count, "")
    for i in 0..60 {
      (command, reply) = burst.exchange(numbered_long_name(i))
      commands[i % home_count].add(command)
      replies[i % home_count].add(reply)
    }

    (reply, _) = tasks.all(
      () => write_bytes_until("quick", "", 70s, _ => false),
      () => {
        expect tasks.map_index(home_count, i => send("ark-{i}", commands[i])) == replies
      },
    )

    received = reply.bytes().utf8_lossy()
    expect not reply.is_closed() and received.count("outage ") >= 60
    expect received.count(" 255 -1\n") == 60 and received.count("point ") >= 60 * 255
    if subscribers.has("stalled") {
      expect received.starts_with(receive_until_too_slow("stalled"))
    }
  })
}
