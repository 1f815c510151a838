// These tests, and those in scenes/, run the real main on a simulated network and clock, so a wait
// takes no time and a race can be repeated.
import net
import runtime
import sim
import tasks
import server/scenarios {
  checkpoint, close, move_clock, run_command, send_sigterm, wait, write_bytes, write_bytes_until,
}
import ./drawing { check_drawing, events_in, moving_forward }
import ./feed { Event }
import ./reading { Reading, Tolerance, Value }
import ./scenes/clients {
  leave_unsent, long_name, next_events, numbered_long_name, publish, publish_corners, receive,
  receive_until_too_slow, send, send_last, sign_in, subscribe, with_level_depth, with_six_readings,
  zigzag,
}

with scenarios

const tokens = "HOME_TOKENS="
  + ["ark", "bark", "tern"].map(home => "{home}:secret-token-of-the-{home}").join(",")

// Starts the broker, and signs the home `ark` in on a connection of that name.
pub fn with_server(options: [Str] = [], scenario: fn()) {
  scenarios.run(main, settings: ["--listen", "127.0.0.1:8090", tokens] + options, () => {
    sign_in("ark", "ark")
    scenario()
  })
}

test "each subscriber gets the points that its own tolerance needs" {
  with_server(() => {
    publish("0 0")
    expect subscribe("engineer", "0.01") == "point 0 0"
    expect subscribe("owner", "1") == "point 0 0"

    publish("1 0.25, 2 0.5, 3 0.25, 4 0, 5 0, 6 -7")
    expect next_events("engineer") == "point 2 0.5, point 4 0, point 5 0"
    expect next_events("owner") == "point 5 0"
  })
}

test "a late subscriber starts where the next line will" {
  with_server(() => {
    expect subscribe("early", "1") == "outage"
    publish("0 0, 1 0, 2 0")
    expect subscribe("same", "1.0") == "point 0 0"
    expect subscribe("other", "2") == "point 2 0"

    publish("3 0, 4 50")
    expect next_events("early") == "point 0 0, point 3 0"
    expect next_events(each("same", "other")) == "point 3 0"
  })
}

test "a subscriber may follow several sensors, but each only once, and can't publish" {
  with_server(() => {
    _ = subscribe("owner", "1")
    expect send("owner", "subscribe ark/depth 2\n") == "error already_subscribed\n"
    expect send("owner", "subscribe ark/tilt 2\n") == "ok ark/tilt\noutage ark/tilt\n"
    _ = send("ark", "reading tilt 1 1500\nreading heat 1 20\nreading depth 1 0.5\n")
    expect receive("owner") == "point ark/tilt 1 1500\npoint ark/depth 1 0.5\n"
    expect send_last("owner", "reading depth 2 0\n") == "error bad_command\n"
  })
}

test "a subscriber that reconnects starts afresh" {
  with_server(() => {
    _ = subscribe("owner", "1")
    publish("0 0, 1 0, 2 0")
    close("owner")
    publish("3 0")
    expect subscribe("owner", "1") == "point 3 0"
  })
}

test "an outage that a home declares is marked once, even in a straight line" {
  with_server(() => {
    publish("0 5")
    _ = subscribe("owner", "1")
    publish("1 5, 2 5")
    expect send("ark", "outage depth\noutage depth\noutage unknown\n") == "ok\nok\nok\n"
    expect next_events("owner") == "point 2 5, outage"
    expect subscribe("late", each("1", "2")) == "outage"

    expect send("ark", "reading depth 2 5\n") == "error out_of_order\n"
    publish("3 5, 4 5")
    for name in ["owner", "late"] { expect next_events(name) == "point 3 5" }
  })
}

test "a sensor that falls silent is out after a minute, whether or not it's connected" {
  with_server(() => {
    publish("0 5")
    _ = subscribe("owner", "1")
    wait(50s)
    publish("1 5")
    if each(true, false) { close("ark") }
    wait(58s)
    expect receive("owner") == ""
    wait(2s)
    expect next_events("owner") == "point 1 5, outage"
    wait(5m)
    expect receive("owner") == ""
  })
}

test "sensors that fall silent together are all out within a second" {
  with_server(() => {
    wait(each(0ms, 1s))
    _ = send("owner", List.filled_by(50, i => "subscribe ark/{i} 1\n").join(""))
    _ = send("ark", List.filled_by(50, i => "reading {i} 0 5\n").join(""))
    wait(61s)

    // This can't wait for a later tick.
    lines = write_bytes("owner", "", 10ms).bytes().utf8_lossy()
    for i in 0..50 { expect lines.contains("outage ark/{i}\n") }
  })
}

test "a silence that begins and ends between two looks at the clock is an outage" {
  with_server(["--outage-after", "300ms"], () => {
    _ = subscribe("owner", "1")
    for time in 0..4 {
      publish("{time} 5")
      wait(300ms)
    }

    wait(1s)
    expect receive("owner")
      == List.filled_by(4, time => "point ark/depth {time} 5\noutage ark/depth\n").join("")
  })
}

test "a refused reading isn't a sign of life" {
  with_server(() => {
    publish("0 5")
    _ = subscribe("owner", "1")
    wait(40s)
    expect send("ark", "reading depth 0 5\n") == "error out_of_order\n"
    wait(22s)
    expect next_events("owner") == "outage"
  })
}

test "no line is drawn over a lurch that was refused for its value" {
  with_level_depth(() => {
    expect send("ark", "reading depth 3000 1450.0000001\n") == "error bad_value\n"
    expect next_events("owner") == "point 2000 1200, outage"

    expect send("ark", "reading depth 4000 1200\nreading depth 5000 1200\noutage depth\n")
      == "ok\nok\nok\n"
    expect next_events("owner") == "point 4000 1200, point 5000 1200, outage"
  })
}

test "several lost readings are one outage, and leave their times free" {
  with_level_depth(() => {
    lines = "reading depth 3000.5 1200\nreading depth 99999999999999 1200\nreading depth 3000 nan\n"
    expect send("ark", lines) == "error bad_time\nerror in_the_future\nerror bad_value\n"
    expect next_events("owner") == "point 2000 1200, outage"
    expect send("late", "subscribe ark/depth 1\n") == "ok ark/depth\noutage ark/depth\n"

    expect send("ark", "reading depth 3000 1201\n") == "ok\n"
    for name in ["owner", "late"] { expect next_events(name) == "point 3000 1201" }
  })
}

test "a reading that's out of order isn't an outage" {
  with_level_depth(() => {
    expect send("ark", "reading depth 2000 1450\n") == "error out_of_order\n"
    expect send("ark", "reading depth 3000 1200\noutage depth\n") == "ok\nok\n"
    expect next_events("owner") == "point 3000 1200, outage"
  })
}

test "only a sensor's own home can put it out with a refused reading" {
  with_level_depth(() => {
    expect send("ark", "reading tilt 3000 nan\nreading ark/depth 3000 nan\n")
      == "error bad_value\nerror bad_name\n"

    sign_in("tern", "tern")
    _ = send("neighbor", "subscribe ark/depth 5\n")
    for name in ["tern", "neighbor"] {
      expect send(name, "reading depth 3000 nan\n") == "error bad_value\n"
    }

    expect send_last("stranger", "reading depth 3000 nan\n") == "error bad_value\n"
    expect send("ark", "reading depth 3000 1200\noutage depth\n") == "ok\nok\n"
    for name in ["owner", "neighbor"] { expect next_events(name) == "point 3000 1200, outage" }
  })
}

test "a lost reading doesn't count as a new sensor" {
  with_level_depth(() => {
    (words, refusal) = each(Loss.not_a_number, Loss.future_time).words(1000)
    lines = List.filled_by(1000, i => "reading s{i + 1} {words}\n").join("")
    expect send("ark", lines) == "error {refusal}\n".repeat(1000)
    expect send("ark", "reading tilt 1000 0.4\n") == "ok\n"
  })
}

test "a reading that's lost on one of a home's connections is marked among another's readings" {
  with_level_depth(() => {
    sign_in("ark-2", "ark")
    _ = simulate(
      only: [],
      () => tasks.all(
        () => send("ark", "reading depth 3000 1200\n"),
        () => send("ark-2", "reading depth 2500 nan\n"),
      ),
    )

    loss_first = "point ark/depth 2000 1200\noutage ark/depth\npoint ark/depth 3000 1200\n"
    loss_last = "point ark/depth 3000 1200\noutage ark/depth\n"
    received = receive("owner")
    expect received == loss_first or received == loss_last
  })
}

test "a gap of over a minute in a backlog is an outage" {
  with_server(() => {
    publish("0 5")
    _ = subscribe("owner", "1")
    _ = send("ark", "reading depth 60000 5\nreading depth 120001 5\n")
    expect next_events("owner") == "point 60000 5, outage, point 120001 5"
  })
}

test "a quick reconnection, a change of date and another home's word aren't outages" {
  with_server(() => {
    publish("0 5")
    _ = subscribe("owner", "1")
    close("ark")
    move_clock(1h)
    sign_in("tern", "tern")
    expect send("tern", "outage depth\noutage ark/depth\n") == "ok\nerror bad_name\n"
    wait(10s)
    sign_in("ark", "ark")
    publish("1 5")
    expect receive("owner") == ""
  })
}

test "after a long silence, a subscriber gets the newest reading, once" {
  with_server(["--max-silence", "20s", "--outage-after", "1h"], () => {
    publish("0 0")
    _ = subscribe("owner", "1")
    publish("1 0.1, 2 0.2")
    wait(17s)
    expect receive("owner") == ""
    wait(3s)
    expect next_events("owner") == "point 2 0.2"
    wait(2m)
    expect receive("owner") == ""

    publish("3 0.3")
    wait(1s)
    expect next_events("owner") == "point 3 0.3"
    publish("4 0.4")
    wait(17s)
    expect receive("owner") == ""
  })
}

test "a long silence is five minutes by default" {
  with_server(["--outage-after", "1h"], () => {
    publish("0 0")
    _ = subscribe("owner", "1")
    publish("1 0")
    wait(298s)
    expect receive("owner") == ""
    wait(2s)
    expect next_events("owner") == "point 1 0"
  })
}

test "a home and a subscriber may both be quiet for days" {
  with_server(() => {
    _ = subscribe("owner", "1")
    wait(72h)
    publish("0 0")
    expect next_events("owner") == "point 0 0"
  })
}

test "each tolerance's silence is counted from its own last point" {
  with_server(["--max-silence", "20s"], () => {
    publish("0 0")
    _ = subscribe("engineer", "0.01")
    _ = subscribe("owner", "5")
    wait(15s)
    publish("1 1, 2 0")
    expect next_events("engineer") == "point 1 1"
    wait(7s)
    expect next_events("owner") == "point 2 0"
    expect receive("engineer") == ""
  })
}

test "a subscriber that stops reading holds nobody up, and is cut off with no hole in its drawing" {
  with_server(() => {
    for name in ["stalled", "quick"] { _ = send(name, "subscribe ark/{long_name} 0\n") }

    // The outage sends the last corner of each batch.
    var all_lines = ""
    for first in 0..9000 by 500 {
      lines = publish_corners(first, first + 500) + "outage ark/{long_name}\n"
      expect send("ark", "outage {long_name}\n") == "ok\n"
      expect receive("quick") == lines
      all_lines.add(lines)
    }

    received = receive_until_too_slow("stalled")
    expect all_lines.starts_with(received) and received.size > 500_000
  })
}

test "a subscriber that stops reading for minutes, but isn't too far behind, misses nothing" {
  with_server(() => {
    _ = send("owner", "subscribe ark/{long_name} 0\n")
    lines = publish_corners(0, 3000)
    wait(9m)
    expect receive("owner") == lines + "outage ark/{long_name}\n"
  })
}

type Burst = jumps | gaps | outages | erasures | losses | silence

// What a home sends to release the points that one of its sensors has left unsent, and the reply.
fn Burst.exchange(self, sensor: Str) -> (Text, Text) {
  match self {
    :jumps => ("reading {sensor} 256 9\n", "ok\n")
    :gaps => ("reading {sensor} 100000 0\n", "ok\n")
    :outages => ("outage {sensor}\n", "ok\n")
    :erasures => ("erase {sensor}\n", "ok\n")
    :losses => ("reading {sensor} 256 nan\n", "error bad_value\n")
    :silence => ("", "")
  }
}

test "whatever releases more than an outbox holds, only a subscriber that has stalled is cut off" {
  set_time_limit(120s)
  with_server(["--outage-after", "30s"], () => {
    burst = each(Burst.all)
    home_count = each(1, 10)
    for i in 0..home_count { sign_in("ark-{i}", "ark") }
    subscribers: List<Str> = if each(true, false) { ["stalled", "quick"] } else { ["quick"] }
    _ = leave_unsent(subscribers, 60, 255)

    var commands = List<Text>.filled(home_count, ""), replies = List<Text>.filled(home_count, "")
    for i in 0..60 {
      (command, reply) = burst.exchange(numbered_long_name(i))
      commands[i % home_count].add(command)
      replies[i % home_count].add(reply)
    }

    (reply, _) = tasks.all(
      () => write_bytes_until("quick", "", 70s, _ => false),
      () => {
        expect tasks.map_index(home_count, i => send("ark-{i}", commands[i])) == replies
      },
    )

    received = reply.bytes().utf8_lossy()
    expect not reply.is_closed() and received.count("outage ") >= 60
    expect received.count(" 255 -1\n") == 60 and received.count("point ") >= 60 * 255
    if subscribers.has("stalled") {
      expect received.starts_with(receive_until_too_slow("stalled"))
    }
  })
}

test "one connection's subscriptions can't fill the broker" {
  with_server(() => {
    lines = List.filled_by(1001, i => "subscribe ark/{i} 1\n").join("")
    expect send("owner", lines).ends_with("outage ark/999\nerror too_many_subscriptions\n")
    expect subscribe("other", "1") == "outage"
  })
}

test "subscribers that join while two homes publish each get true drawings of both" {
  with_server(() => {
    sign_in("tern", "tern")
    var commands: List<Text> = ["", ""], heard = "outage tilt\n"
    for time, value in [0, 1, 3, 2, 2, -2, 0, 1, 7, 7, 6, 7] {
      commands[time / 6].add("reading tilt {time} {value}\n")
      heard.add("point tilt {time} {value}\n")
    }

    history = events_in(heard + "outage tilt\n", "tilt")
    tolerances: [Tolerance; 3] = [1, 1, 2]
    replies = simulate(only: [], () => tasks.map_index(5, i => {
      if i < 3 {
        return send(
          "owner-{i}",
          "subscribe ark/tilt {tolerances[i]}\nsubscribe tern/tilt {tolerances[i]}\n",
        )
      }

      home = if i == 3 { "ark" } else { "tern" }
      send(home, commands[0]) + send(home, commands[1])
    }))

    for home in ["ark", "tern"] { _ = send(home, "outage tilt\n") }
    for i, tolerance in tolerances {
      lines = replies[i] + receive("owner-{i}")
      for name in ["ark/tilt", "tern/tilt"] {
        sent = events_in(lines, name)
        from = history.find(sent[0]) else panic("that was never published")
        check_drawing(history[from..], sent, tolerance)
      }
    }
  })
}

type Gauge = tilt | depth
type Client = ann | bob | cy
type Level = Int where -3 <= it <= 3
type Width = Int where 0 <= it <= 2
type Age = Int where -1 <= it <= 10

// Ways to have a reading refused, by NOTES.md's rules. A loss is an outage, and a slip isn't.
type Loss = too_precise | too_large | not_a_number | split_time | negative_time | future_time
type Slip = sent_again | full_name | wrong_home | not_signed_in | missing_value

// Returns the reading's time and value, and the refusal.
fn Loss.words(self, time: Int) -> (Text, Text) {
  match self {
    :too_precise => ("{time} 1.0000001", "bad_value")
    :too_large => ("{time} 1000000001", "bad_value")
    :not_a_number => ("{time} nan", "bad_value")
    :split_time => ("{time}.5 0", "bad_time")
    :negative_time => ("-1 nan", "bad_time")
    :future_time => ("99999999999999 0", "in_the_future")
  }
}

// Makes a slip about one of the ark's sensors, which has to have had a reading since time 0.
fn Slip.make(self, sensor: Str) {
  match self {
    :sent_again => expect send("ark", "reading {sensor} 0 9\n") == "error out_of_order\n"
    :full_name => expect send("ark", "reading ark/{sensor} 1 nan\n") == "error bad_name\n"
    :wrong_home => {
      sign_in("other", "tern")
      expect send("other", "reading {sensor} 1 nan\n") == "error bad_value\n"
      close("other")
    }
    :not_signed_in => {
      expect send_last("other", "reading {sensor} 1 nan\n") == "error bad_value\n"
      close("other")
    }
    :missing_value => {
      sign_in("other", "ark")
      expect send_last("other", "reading {sensor} 1\n") == "error bad_command\n"
      close("other")
    }
  }
}

test "every kind of loss is an outage, which the next reading ends" {
  with_level_depth(() => {
    (words, refusal) = each(Loss.all).words(3000)
    expect send("ark", "reading depth {words}\n") == "error {refusal}\n"
    expect next_events("owner") == "point 2000 1200, outage"
    expect send("ark", "reading depth 3000 1200\n") == "ok\n"
    expect next_events("owner") == "point 3000 1200"
  })
}

test "no kind of slip is an outage" {
  with_level_depth(() => {
    each(Slip.all).make("depth")
    expect send("ark", "reading depth 3000 1200\noutage depth\n") == "ok\nok\n"
    expect next_events("owner") == "point 3000 1200, outage"
  })
}

type Step =
  | readings(Gauge, Level, Level, Level)
  | gap(Gauge)
  | outage(Gauge)
  | erase(Gauge, Age)
  | loss(Gauge, Loss)
  | slip(Gauge, Slip)
  | pause
  | subscribe(Client, Gauge, Width)
  | subscribe_from(Client, Gauge, Width, Age)
  | reconnect(Client)

type Steps = List<Step> where it.size <= 24

// All that has happened to a sensor, by NOTES.md's rules. The events before `kept` were erased.
type Timeline { events: List<Event> = [:outage], kept: Int = 0, time: Int = 0, pauses: Int = 0 }

fn Timeline.end_drawing(edit self) {
  if @events.last() != Event.outage { @events.push(:outage) }
}

// A subscription, which was made when its sensor's timeline had `joined_at` events. One with a time
// has to begin at the event `start`.
type Watch {
  client: Client,
  gauge: Gauge,
  tolerance: Tolerance,
  joined_at: Int,
  start: Int? = none,
}

test "whatever homes and subscribers do, each subscription is a true drawing" (steps: Steps) {
  with_server(["--max-silence", "20s"], () => {
    var timelines = [Timeline {}, Timeline {}], received: List<Text> = ["", "", ""]
    var watches = List<Watch>()
    for step in steps {
      match step {
        :readings(gauge, first, second, third) => {
          edit timeline = timelines[Int(gauge)]
          timeline.pauses = 0
          for level in [first, second, third] {
            timeline.time += 1
            if timeline.events.last() is some(:point(last)) and timeline.time - last.time > 60_000 {
              timeline.end_drawing()
            }

            timeline.events.push(:point(Reading { time: timeline.time, value: Value(level) }))
            expect send("ark", "reading {gauge.name} {timeline.time} {level}\n") == "ok\n"
          }
        }
        :gap(gauge) => timelines[Int(gauge)].time += 60_000
        :outage(gauge) => {
          timelines[Int(gauge)].end_drawing()
          expect send("ark", "outage {gauge.name}\n") == "ok\n"
        }
        :erase(gauge, age) => {
          edit timeline = timelines[Int(gauge)]
          timeline.end_drawing()
          timeline.kept = timeline.events.size - 1
          timeline.time = max(timeline.time - age, 0)
          expect send("ark", "erase {gauge.name}\n") == "ok\n"
        }
        :loss(gauge, loss) => {
          edit timeline = timelines[Int(gauge)]
          timeline.end_drawing()
          (words, refusal) = loss.words(timeline.time + 1)
          expect send("ark", "reading {gauge.name} {words}\n") == "error {refusal}\n"
        }
        :slip(gauge, slip) => {
          Timeline { events, kept, .. } = timelines[Int(gauge)]
          if events[kept..].size > 1 { slip.make(gauge.name) }
        }
        :pause => {
          // One is a long silence, and two are an outage. All other steps take under 10 s together.
          wait(35s)
          for edit timeline in timelines {
            timeline.pauses += 1
            if timeline.pauses >= 2 { timeline.end_drawing() }
          }
        }
        :subscribe(client, gauge, width) => {
          received[Int(client)].add(send(client.name, "subscribe ark/{gauge.name} {width}\n"))
          if watches.any(watch => watch.client == client and watch.gauge == gauge) { continue }
          joined_at = timelines[Int(gauge)].events.size
          watches.push(Watch { client, gauge, tolerance: Tolerance(width), joined_at })
        }
        :subscribe_from(client, gauge, width, age) => {
          Timeline { events, kept, time, .. } = timelines[Int(gauge)]
          from = max(time - age, 0)
          received[Int(client)].add(
            send(client.name, "subscribe ark/{gauge.name} {width} {from}\n")
          )
          if watches.any(watch => watch.client == client and watch.gauge == gauge) { continue }
          expect received[Int(client)].contains("live ark/{gauge.name}\n")
          found = events[kept..].find_last_where(event => event is :point(at) and at.time <= from)
          start = kept + (found else 0)
          watches.push(Watch {
            client,
            gauge,
            tolerance: Tolerance(width),
            joined_at: events.size,
            start,
          })
        }
        :reconnect(client) => if watches.any(watch => watch.client == client) {
          close(client.name)
          received[Int(client)].clear()
          watches.retain(watch => watch.client != client)
        }
      }
    }

    send_sigterm()
    for edit timeline in timelines { timeline.end_drawing() }
    for client in Client.all {
      if not watches.any(watch => watch.client == client) { continue }
      lines = received[Int(client)] + send_last(client.name, "")
      for gauge in Gauge.all {
        sent = events_in(lines, "ark/{gauge.name}")
        watch = watches.first_where(watch => watch.client == client and watch.gauge == gauge) else {
          expect sent.is_empty()
          continue
        }

        events = timelines[Int(gauge)].events
        expect lines.count("live ark/{gauge.name}\n") == if watch.start is none { 0 } else { 1 }
        if watch.start is some(start) {
          expect sent[0] == events[start]
          check_drawing(moving_forward(events[start..]), sent, watch.tolerance)
          continue
        }

        expect (sent[0] is :outage) == (events[watch.joined_at - 1] is :outage)
        from = events[..watch.joined_at].find_last_where(event => event == sent[0])
          else panic("that was never published")
        check_drawing(moving_forward(events[from..]), sent, watch.tolerance)
      }
    }
  })
}

test "a sensor that fell silent with nobody following it is out for its first subscriber" {
  with_six_readings(() => {
    wait(61s)
    (words, drawing) = each(("5", "outage"), ("5 6000", "point 6000 1231, outage, live"))
    expect subscribe("owner", words) == drawing
    expect receive("owner") == ""
  })
}

type Cause = outage | erase | loss | silence

// A zigzag, whose points are still unsent when something puts the sensor out.
data Stretch { size: StretchSize, cause: Cause, is_memory_short: Bool, is_retried_early: Bool }

type StretchSize = Int where 1 <= it <= 80
type Stretches = List<Stretch> where it.size <= 4

test "however short memory is, a home is answered and no line crosses an outage" (
  stretches: Stretches,
) {
  sim.allow_panics(1000)
  with_server(() => {
    var received = send("owner", "subscribe ark/{long_name} 1\n"), time = 0
    var heard: List<Event> = [:outage]
    for Stretch { size, cause, is_memory_short, is_retried_early } in stretches {
      var commands = ""
      for step in 0..size {
        time += 1
        commands.add("reading {long_name} {time} {zigzag(step)}\n")
        heard.push(:point(Reading { time, value: Value(zigzag(step)) }))
      }

      expect send("ark", commands) == "ok\n".repeat(size)
      runtime.simulate_memory_shortage(is_memory_short)
      match cause {
        :outage => expect send("ark", "outage {long_name}\n") == "ok\n"
        :loss => expect send("ark", "reading {long_name} {time + 1} nan\n") == "error bad_value\n"
        :silence => wait(62s)
        :erase => {
          reply = send("ark", "erase {long_name}\n")
          if reply != "ok\n" {
            expect reply == "error full\n" and is_memory_short
            runtime.simulate_memory_shortage(false)

            // It has changed nothing.
            expect send("ark", "reading {long_name} {time} 0\n") == "error out_of_order\n"
            expect send("ark", "erase {long_name}\n") == "ok\n"
          }
        }
      }

      heard.push(:outage)
      if is_memory_short and is_retried_early {
        runtime.simulate_memory_shortage(true)
        expect send("ark", "reading {long_name} {time + 1} 0\n") == "error full\n"
      }

      runtime.simulate_memory_shortage(false)
      received.add(receive("owner"))
    }

    wait(1s)
    check_drawing(heard, events_in(received + receive("owner"), "ark/{long_name}"), 1)
  })
}

test "each sensor's readings have to come in time order" {
  with_server(() => {
    expect send("ark", "reading tilt 2000 1\nreading depth 1000 1\n") == "ok\nok\n"
    expect send("ark", "reading tilt {each(1999, 2000)} 2\n") == "error out_of_order\n"
    expect send("ark", "reading tilt 2001 2\n") == "ok\n"

    sign_in("tern", "tern")
    expect send("tern", "reading tilt 1000 1\n") == "ok\n"
  })
}

test "of several readings for the same moment, only one is taken" {
  with_server(() => {
    for i in 0..3 { sign_in("ark-{i}", "ark") }
    replies =
      simulate(only: [], () => tasks.map_index(3, i => send("ark-{i}", "reading tilt 5 {i}\n")))
    expect replies.sorted() == ["error out_of_order\n", "error out_of_order\n", "ok\n"]
  })
}

test "a reading from the future is refused, and doesn't shut out the next" {
  with_server(() => {
    now = checkpoint().at
    expect send("ark", "reading tilt {now + 301_000} 1\n") == "error in_the_future\n"
    expect send("ark", "reading tilt {now} 1\nreading tilt {now + 299_000} 1\n") == "ok\nok\n"
  })
}

test "a bad number leaves the connection open, and a line that isn't a command closes it" {
  with_server(() => {
    expect send("ark", "reading tilt 1 NaN\n") == "error bad_value\n"
    line = each("hello", "x".repeat(600), "publish secret-token-of-the-tern")
    expect send_last("ark", "{line}\nreading tilt 1 0\n") == "error bad_command\n"
  })
}

test "a line may have 512 bytes, and no more" {
  with_server(() => {
    expect send("ark", "reading tilt 1 0".pad_end(512) + "\n") == "ok\n"
    expect send_last("ark", "reading tilt 2 0".pad_end(513) + "\n") == "error bad_command\n"
  })
}

test "a line that's cut off isn't a reading" {
  with_server(() => {
    expect send("ark", "reading tilt 1 12") == ""
    close("ark")
    sign_in("ark", "ark")
    expect send("ark", "reading tilt 1 12.5\n") == "ok\n"
  })
}

test "a client that stops partway through a line is dropped after a minute" {
  with_server(() => {
    _ = subscribe("owner", "1")
    client = each("ark", "owner")
    expect send(client, "rea") == ""
    wait(55s)
    expect not write_bytes(client, "", 1s).is_closed()
    expect send_last(client, "") == ""
  })
}

test "a public address that keeps guessing is told to wait, but a real token still works there" {
  with_server(() => {
    public = net.PeerKey { network: 7, subnet: 7, is_public: true }

    // The libraries ask three times for each connection's address.
    for _ in 0..3 * 41 { Net.peer_key.answer_next(public) }
    replies = tasks.map_index(40, i => send_last("guesser-{i}", "publish guess\n"))
    expect replies.count(reply => reply == "error bad_token\n") == 30
    expect replies.count(reply => reply == "error try_later\n") == 10
    sign_in("tern", "tern")
  })
}

test "nobody can publish without a home's token" {
  with_server(() => {
    expect send_last("stranger", "reading tilt 1 0\n") == "error bad_command\n"
    expect send_last("guesser", "publish ark\nreading tilt 1 0\n") == "error bad_token\n"
    expect send("ark", "reading tilt 1 0\n") == "ok\n"
  })
}

test "one home's sensors can't fill the broker" {
  with_server(() => {
    lines = List.filled_by(1001, i => "reading sensor-{i} 1 0\n").join("")
    expect send("ark", lines) == "ok\n".repeat(1000) + "error too_many_sensors\n"
    expect send("ark", "reading sensor-0 2 0\n") == "ok\n"

    sign_in("tern", "tern")
    expect send("tern", "reading tilt 1 0\n") == "ok\n"
  })
}

test "the broker doesn't start with a home that no subscriber could name" {
  scenarios.run(
    main,
    autostart: false,
    settings: ["HOME_TOKENS=a/b:secret-token-of-a-home"],
    () => { expect run_command("--listen 127.0.0.1:8090").exit_code == 2 },
  )
}

test "the broker doesn't start with a period of zero" {
  scenarios.run(main, autostart: false, settings: [tokens], () => {
    option = each("--max-silence", "--outage-after")
    expect run_command("--listen 127.0.0.1:8090 {option} 0s").exit_code == 2
  })
}

test "the broker doesn't start with a negative history" {
  scenarios.run(main, autostart: false, settings: [tokens], () => {
    expect run_command("--listen 127.0.0.1:8090 --history=-1s").exit_code == 2
  })
}
