// These tests, and those in scenes/, run the real main on a simulated network and clock, so a wait
// takes no time and a race can be repeated.
import net
import tasks
import server/scenarios {
  checkpoint, close, run_command, send_sigterm, wait, write_bytes, write_bytes_until,
}
import ./drawing { check_drawing, events_in, moving_forward }
import ./feed { Event }
import ./reading { Reading, Tolerance, Value }
import ./scenes/clients {
  leave_unsent, long_name, next_events, numbered_long_name, publish, publish_corners, receive,
  receive_until_too_slow, send, send_last, sign_in, subscribe,
}
import ./scenes/outages { Loss, Slip }

with scenarios

const tokens = "HOME_TOKENS="
  + ["ark", "bark", "tern"].map(home => "{home}:secret-token-of-the-{home}").join(",")

// Starts the broker, and signs the home `ark` in on a connection of that name.
pub fn with_server(options: [Str] = [], scenario: fn()) {
  scenarios.run(main, settings: ["--listen", "127.0.0.1:8090", tokens] + options, () => {
    sign_in("ark", "ark")
    scenario()
  })
}

test "each subscriber gets the points that its own tolerance needs" {
  with_server(() => {
    publish("0 0")
    expect subscribe("engineer", "0.01") == "point 0 0"
    expect subscribe("owner", "1") == "point 0 0"

    publish("1 0.25, 2 0.5, 3 0.25, 4 0, 5 0, 6 -7")
    expect next_events("engineer") == "point 2 0.5, point 4 0, point 5 0"
    expect next_events("owner") == "point 5 0"
  })
}

test "a late subscriber starts where the next line will" {
  with_server(() => {
    expect subscribe("early", "1") == "outage"
    publish("0 0, 1 0, 2 0")
    expect subscribe("same", "1.0") == "point 0 0"
    expect subscribe("other", "2") == "point 2 0"

    publish("3 0, 4 50")
    expect next_events("early") == "point 0 0, point 3 0"
    expect next_events(each("same", "other")) == "point 3 0"
  })
}

test "a subscriber may follow several sensors, but each only once, and can't publish" {
  with_server(() => {
    _ = subscribe("owner", "1")
    expect send("owner", "subscribe ark/depth 2\n") == "error already_subscribed\n"
    expect send("owner", "subscribe ark/tilt 2\n") == "ok ark/tilt\noutage ark/tilt\n"
    _ = send("ark", "reading tilt 1 1500\nreading heat 1 20\nreading depth 1 0.5\n")
    expect receive("owner") == "point ark/tilt 1 1500\npoint ark/depth 1 0.5\n"
    expect send_last("owner", "reading depth 2 0\n") == "error bad_command\n"
  })
}

test "a subscriber that reconnects starts afresh" {
  with_server(() => {
    _ = subscribe("owner", "1")
    publish("0 0, 1 0, 2 0")
    close("owner")
    publish("3 0")
    expect subscribe("owner", "1") == "point 3 0"
  })
}

test "a subscriber that stops reading holds nobody up, and is cut off with no hole in its drawing" {
  with_server(() => {
    for name in ["stalled", "quick"] { _ = send(name, "subscribe ark/{long_name} 0\n") }

    // The outage sends the last corner of each batch.
    var all_lines = ""
    for first in 0..9000 by 500 {
      lines = publish_corners(first, first + 500) + "outage ark/{long_name}\n"
      expect send("ark", "outage {long_name}\n") == "ok\n"
      expect receive("quick") == lines
      all_lines.add(lines)
    }

    received = receive_until_too_slow("stalled")
    expect all_lines.starts_with(received) and received.size > 500_000
  })
}

test "a subscriber that stops reading for minutes, but isn't too far behind, misses nothing" {
  with_server(() => {
    _ = send("owner", "subscribe ark/{long_name} 0\n")
    lines = publish_corners(0, 3000)
    wait(9m)
    expect receive("owner") == lines + "outage ark/{long_name}\n"
  })
}

type Burst = jumps | gaps | outages | erasures | losses | silence

// What a home sends to release the points that one of its sensors has left unsent, and the reply.
fn Burst.exchange(self, sensor: Str) -> (Text, Text) {
  match self {
    :jumps => ("reading {sensor} 256 9\n", "ok\n")
    :gaps => ("reading {sensor} 100000 0\n", "ok\n")
    :outages => ("outage {sensor}\n", "ok\n")
    :erasures => ("erase {sensor}\n", "ok\n")
    :losses => ("reading {sensor} 256 nan\n", "error bad_value\n")
    :silence => ("", "")
  }
}

test "whatever releases more than an outbox holds, only a subscriber that has stalled is cut off" {
  set_time_limit(120s)
  with_server(["--outage-after", "30s"], () => {
    burst = each(Burst.all)
    home_count = each(1, 10)
    for i in 0..home_count { sign_in("ark-{i}", "ark") }
    subscribers: List<Str> = if each(true, false) { ["stalled", "quick"] } else { ["quick"] }
    _ = leave_unsent(subscribers, 60, 255)

    var commands = List<Text>.filled(home_count, ""), replies = List<Text>.filled(home_count, "")
    for i in 0..60 {
      (command, reply) = burst.exchange(numbered_long_name(i))
      commands[i % home_count].add(command)
      replies[i % home_count].add(reply)
    }

    (reply, _) = tasks.all(
      () => write_bytes_until("quick", "", 70s, _ => false),
      () => {
        expect tasks.map_index(home_count, i => send("ark-{i}", commands[i])) == replies
      },
    )

    received = reply.bytes().utf8_lossy()
    expect not reply.is_closed() and received.count("outage ") >= 60
    expect received.count(" 255 -1\n") == 60 and received.count("point ") >= 60 * 255
    if subscribers.has("stalled") {
      expect received.starts_with(receive_until_too_slow("stalled"))
    }
  })
}

test "one connection's subscriptions can't fill the broker" {
  with_server(() => {
    lines = List.filled_by(1001, i => "subscribe ark/{i} 1\n").join("")
    expect send("owner", lines).ends_with("outage ark/999\nerror too_many_subscriptions\n")
    expect subscribe("other", "1") == "outage"
  })
}

test "subscribers that join while two homes publish each get true drawings of both" {
  with_server(() => {
    sign_in("tern", "tern")
    var commands: List<Text> = ["", ""], heard = "outage tilt\n"
    for time, value in [0, 1, 3, 2, 2, -2, 0, 1, 7, 7, 6, 7] {
      commands[time / 6].add("reading tilt {time} {value}\n")
      heard.add("point tilt {time} {value}\n")
    }

    history = events_in(heard + "outage tilt\n", "tilt")
    tolerances: [Tolerance; 3] = [1, 1, 2]
    replies = simulate(only: [], () => tasks.map_index(5, i => {
      if i < 3 {
        return send(
          "owner-{i}",
          "subscribe ark/tilt {tolerances[i]}\nsubscribe tern/tilt {tolerances[i]}\n",
        )
      }

      home = if i == 3 { "ark" } else { "tern" }
      send(home, commands[0]) + send(home, commands[1])
    }))

    for home in ["ark", "tern"] { _ = send(home, "outage tilt\n") }
    for i, tolerance in tolerances {
      lines = replies[i] + receive("owner-{i}")
      for name in ["ark/tilt", "tern/tilt"] {
        sent = events_in(lines, name)
        from = history.find(sent[0]) else panic("that was never published")
        check_drawing(history[from..], sent, tolerance)
      }
    }
  })
}

type Gauge = tilt | depth
type Client = ann | bob | cy
type Level = Int where -3 <= it <= 3
type Width = Int where 0 <= it <= 2
type Age = Int where -1 <= it <= 10

type Step =
  | readings(Gauge, Level, Level, Level)
  | gap(Gauge)
  | outage(Gauge)
  | erase(Gauge, Age)
  | loss(Gauge, Loss)
  | slip(Gauge, Slip)
  | pause
  | subscribe(Client, Gauge, Width)
  | subscribe_from(Client, Gauge, Width, Age)
  | reconnect(Client)

type Steps = List<Step> where it.size <= 24

// All that has happened to a sensor, by NOTES.md's rules. The events before `kept` were erased.
type Timeline { events: List<Event> = [:outage], kept: Int = 0, time: Int = 0, pauses: Int = 0 }

fn Timeline.end_drawing(edit self) {
  if @events.last() != Event.outage { @events.push(:outage) }
}

// A subscription, which was made when its sensor's timeline had `joined_at` events. One with a time
// has to begin at the event `start`.
type Watch {
  client: Client,
  gauge: Gauge,
  tolerance: Tolerance,
  joined_at: Int,
  start: Int? = none,
}

test "whatever homes and subscribers do, each subscription is a true drawing" (steps: Steps) {
  with_server(["--max-silence", "20s"], () => {
    var timelines = [Timeline {}, Timeline {}], received: List<Text> = ["", "", ""]
    var watches = List<Watch>()
    for step in steps {
      match step {
        :readings(gauge, first, second, third) => {
          edit timeline = timelines[Int(gauge)]
          timeline.pauses = 0
          for level in [first, second, third] {
            timeline.time += 1
            if timeline.events.last() is some(:point(last)) and timeline.time - last.time > 60_000 {
              timeline.end_drawing()
            }

            timeline.events.push(:point(Reading { time: timeline.time, value: Value(level) }))
            expect send("ark", "reading {gauge.name} {timeline.time} {level}\n") == "ok\n"
          }
        }
        :gap(gauge) => timelines[Int(gauge)].time += 60_000
        :outage(gauge) => {
          timelines[Int(gauge)].end_drawing()
          expect send("ark", "outage {gauge.name}\n") == "ok\n"
        }
        :erase(gauge, age) => {
          edit timeline = timelines[Int(gauge)]
          timeline.end_drawing()
          timeline.kept = timeline.events.size - 1
          timeline.time = max(timeline.time - age, 0)
          expect send("ark", "erase {gauge.name}\n") == "ok\n"
        }
        :loss(gauge, loss) => {
          edit timeline = timelines[Int(gauge)]
          timeline.end_drawing()
          (words, refusal) = loss.words(timeline.time + 1)
          expect send("ark", "reading {gauge.name} {words}\n") == "error {refusal}\n"
        }
        :slip(gauge, slip) => {
          Timeline { events, kept, .. } = timelines[Int(gauge)]
          if events[kept..].size > 1 { slip.make(gauge.name) }
        }
        :pause => {
          // One is a long silence, and two are an outage. All other steps take under 10 s together.
          wait(35s)
          for edit timeline in timelines {
            timeline.pauses += 1
            if timeline.pauses >= 2 { timeline.end_drawing() }
          }
        }
        :subscribe(client, gauge, width) => {
          received[Int(client)].add(send(client.name, "subscribe ark/{gauge.name} {width}\n"))
          if watches.any(watch => watch.client == client and watch.gauge == gauge) { continue }
          joined_at = timelines[Int(gauge)].events.size
          watches.push(Watch { client, gauge, tolerance: Tolerance(width), joined_at })
        }
        :subscribe_from(client, gauge, width, age) => {
          Timeline { events, kept, time, .. } = timelines[Int(gauge)]
          from = max(time - age, 0)
          received[Int(client)].add(
            send(client.name, "subscribe ark/{gauge.name} {width} {from}\n")
          )
          if watches.any(watch => watch.client == client and watch.gauge == gauge) { continue }
          expect received[Int(client)].contains("live ark/{gauge.name}\n")
          found = events[kept..].find_last_where(event => event is :point(at) and at.time <= from)
          start = kept + (found else 0)
          watches.push(Watch {
            client,
            gauge,
            tolerance: Tolerance(width),
            joined_at: events.size,
            start,
          })
        }
        :reconnect(client) => if watches.any(watch => watch.client == client) {
          close(client.name)
          received[Int(client)].clear()
          watches.retain(watch => watch.client != client)
        }
      }
    }

    send_sigterm()
    for edit timeline in timelines { timeline.end_drawing() }
    for client in Client.all {
      if not watches.any(watch => watch.client == client) { continue }
      lines = received[Int(client)] + send_last(client.name, "")
      for gauge in Gauge.all {
        sent = events_in(lines, "ark/{gauge.name}")
        watch = watches.first_where(watch => watch.client == client and watch.gauge == gauge) else {
          expect sent.is_empty()
          continue
        }

        events = timelines[Int(gauge)].events
        expect lines.count("live ark/{gauge.name}\n") == if watch.start is none { 0 } else { 1 }
        if watch.start is some(start) {
          expect sent[0] == events[start]
          check_drawing(moving_forward(events[start..]), sent, watch.tolerance)
          continue
        }

        expect (sent[0] is :outage) == (events[watch.joined_at - 1] is :outage)
        from = events[..watch.joined_at].find_last_where(event => event == sent[0])
          else panic("that was never published")
        check_drawing(moving_forward(events[from..]), sent, watch.tolerance)
      }
    }
  })
}

test "each sensor's readings have to come in time order" {
  with_server(() => {
    expect send("ark", "reading tilt 2000 1\nreading depth 1000 1\n") == "ok\nok\n"
    expect send("ark", "reading tilt {each(1999, 2000)} 2\n") == "error out_of_order\n"
    expect send("ark", "reading tilt 2001 2\n") == "ok\n"

    sign_in("tern", "tern")
    expect send("tern", "reading tilt 1000 1\n") == "ok\n"
  })
}

test "of several readings for the same moment, only one is taken" {
  with_server(() => {
    for i in 0..3 { sign_in("ark-{i}", "ark") }
    replies =
      simulate(only: [], () => tasks.map_index(3, i => send("ark-{i}", "reading tilt 5 {i}\n")))
    expect replies.sorted() == ["error out_of_order\n", "error out_of_order\n", "ok\n"]
  })
}

test "a reading from the future is refused, and doesn't shut out the next" {
  with_server(() => {
    now = checkpoint().at
    expect send("ark", "reading tilt {now + 301_000} 1\n") == "error in_the_future\n"
    expect send("ark", "reading tilt {now} 1\nreading tilt {now + 299_000} 1\n") == "ok\nok\n"
  })
}

test "a bad number leaves the connection open, and a line that isn't a command closes it" {
  with_server(() => {
    expect send("ark", "reading tilt 1 NaN\n") == "error bad_value\n"
    line = each("hello", "x".repeat(600), "publish secret-token-of-the-tern")
    expect send_last("ark", "{line}\nreading tilt 1 0\n") == "error bad_command\n"
  })
}

test "a line may have 512 bytes, and no more" {
  with_server(() => {
    expect send("ark", "reading tilt 1 0".pad_end(512) + "\n") == "ok\n"
    expect send_last("ark", "reading tilt 2 0".pad_end(513) + "\n") == "error bad_command\n"
  })
}

test "a line that's cut off isn't a reading" {
  with_server(() => {
    expect send("ark", "reading tilt 1 12") == ""
    close("ark")
    sign_in("ark", "ark")
    expect send("ark", "reading tilt 1 12.5\n") == "ok\n"
  })
}

test "a client that stops partway through a line is dropped after a minute" {
  with_server(() => {
    _ = subscribe("owner", "1")
    client = each("ark", "owner")
    expect send(client, "rea") == ""
    wait(55s)
    expect not write_bytes(client, "", 1s).is_closed()
    expect send_last(client, "") == ""
  })
}

test "a public address that keeps guessing is told to wait, but a real token still works there" {
  with_server(() => {
    public = net.PeerKey { network: 7, subnet: 7, is_public: true }

    // The libraries ask three times for each connection's address.
    for _ in 0..3 * 41 { Net.peer_key.answer_next(public) }
    replies = tasks.map_index(40, i => send_last("guesser-{i}", "publish guess\n"))
    expect replies.count(reply => reply == "error bad_token\n") == 30
    expect replies.count(reply => reply == "error try_later\n") == 10
    sign_in("tern", "tern")
  })
}

test "nobody can publish without a home's token" {
  with_server(() => {
    expect send_last("stranger", "reading tilt 1 0\n") == "error bad_command\n"
    expect send_last("guesser", "publish ark\nreading tilt 1 0\n") == "error bad_token\n"
    expect send("ark", "reading tilt 1 0\n") == "ok\n"
  })
}

test "one home's sensors can't fill the broker" {
  with_server(() => {
    lines = List.filled_by(1001, i => "reading sensor-{i} 1 0\n").join("")
    expect send("ark", lines) == "ok\n".repeat(1000) + "error too_many_sensors\n"
    expect send("ark", "reading sensor-0 2 0\n") == "ok\n"

    sign_in("tern", "tern")
    expect send("tern", "reading tilt 1 0\n") == "ok\n"
  })
}

test "the broker doesn't start with a home that no subscriber could name" {
  scenarios.run(
    main,
    autostart: false,
    settings: ["HOME_TOKENS=a/b:secret-token-of-a-home"],
    () => { expect run_command("--listen 127.0.0.1:8090").exit_code == 2 },
  )
}

test "the broker doesn't start with a period of zero" {
  scenarios.run(main, autostart: false, settings: [tokens], () => {
    option = each("--max-silence", "--outage-after")
    expect run_command("--listen 127.0.0.1:8090 {option} 0s").exit_code == 2
  })
}

test "the broker doesn't start with a negative history" {
  scenarios.run(main, autostart: false, settings: [tokens], () => {
    expect run_command("--listen 127.0.0.1:8090 --history=-1s").exit_code == 2
  })
}
