// What subscribers are sent, on chosen readings and on generated ones.
import tasks
import server/scenarios { close, send_sigterm, wait }
import ../drawing { check_drawing, events_in, moving_forward }
import ../feed { Event }
import ../main { with_server }
import ../reading { Reading, Tolerance, Value }
import ./clients { next_events, publish, receive, send, send_last, sign_in, subscribe }
import ./outages { Loss, Slip }

with scenarios

test "each subscriber gets the points that its own tolerance needs" {
  with_server(() => {
    publish("0 0")
    expect subscribe("engineer", "0.01") == "point 0 0"
    expect subscribe("owner", "1") == "point 0 0"

    publish("1 0.25, 2 0.5, 3 0.25, 4 0, 5 0, 6 -7")
    expect next_events("engineer") == "point 2 0.5, point 4 0, point 5 0"
    expect next_events("owner") == "point 5 0"
  })
}

test "a point has its reading's value, without trailing zeros" {
  with_server(() => {
    expect subscribe("engineer", "0") == "outage"
    publish("1000 1200.500000, 2000 -0.250, 3000 100.000")
    expect send("ark", "outage depth\n") == "ok\n"
    expect next_events("engineer") == "point 1000 1200.5, point 2000 -0.25, point 3000 100, outage"
  })
}

test "a late subscriber starts where the next line will" {
  with_server(() => {
    expect subscribe("early", "1") == "outage"
    publish("0 0, 1 0, 2 0")
    expect subscribe("same", "1.0") == "point 0 0"
    expect subscribe("other", "2") == "point 2 0"

    publish("3 0, 4 50")
    expect next_events("early") == "point 0 0, point 3 0"
    expect next_events(each("same", "other")) == "point 3 0"
  })
}

test "a subscriber may follow several sensors, but each only once, and can't publish" {
  with_server(() => {
    _ = subscribe("owner", "1")
    expect send("owner", "subscribe ark/depth 2\n") == "error already_subscribed\n"
    expect send("owner", "subscribe ark/tilt 2\n") == "ok ark/tilt\noutage ark/tilt\n"
    _ = send("ark", "reading tilt 1 1500\nreading heat 1 20\nreading depth 1 0.5\n")
    expect receive("owner") == "point ark/tilt 1 1500\npoint ark/depth 1 0.5\n"
    expect send_last("owner", "reading depth 2 0\n") == "error bad_command\n"
  })
}

test "a subscriber that reconnects starts afresh" {
  with_server(() => {
    _ = subscribe("owner", "1")
    publish("0 0, 1 0, 2 0")
    close("owner")
    publish("3 0")
    expect subscribe("owner", "1") == "point 3 0"
  })
}

test "subscribers that join while two homes publish each get true drawings of both" {
  with_server(() => {
    sign_in("tern", "tern")
    var commands: List<Text> = ["", ""], heard = "outage tilt\n"
    for time, value in [0, 1, 3, 2, 2, -2, 0, 1, 7, 7, 6, 7] {
      commands[time / 6].add("reading tilt {time} {value}\n")
      heard.add("point tilt {time} {value}\n")
    }

    history = events_in(heard + "outage tilt\n", "tilt")
    tolerances: [Tolerance; 3] = [1, 1, 2]
    replies = simulate(only: [], () => tasks.map_index(5, i => {
      if i < 3 {
        return send(
          "owner-{i}",
          "subscribe ark/tilt {tolerances[i]}\nsubscribe tern/tilt {tolerances[i]}\n",
        )
      }

      home = if i == 3 { "ark" } else { "tern" }
      send(home, commands[0]) + send(home, commands[1])
    }))

    for home in ["ark", "tern"] { _ = send(home, "outage tilt\n") }
    for i, tolerance in tolerances {
      lines = replies[i] + receive("owner-{i}")
      for name in ["ark/tilt", "tern/tilt"] {
        sent = events_in(lines, name)
        from = history.find(sent[0]) else panic("that was never published")
        check_drawing(history[from..], sent, tolerance)
      }
    }
  })
}

type Gauge = tilt | depth
type Client = ann | bob | cy
type Level = Int where -3 <= it <= 3
type Width = Int where 0 <= it <= 2
type Age = Int where -1 <= it <= 10

type Step =
  | readings(Gauge, Level, Level, Level)
  | gap(Gauge)
  | outage(Gauge)
  | erase(Gauge, Age)
  | loss(Gauge, Loss)
  | slip(Gauge, Slip)
  | pause
  | subscribe(Client, Gauge, Width)
  | subscribe_from(Client, Gauge, Width, Age)
  | reconnect(Client)

type Steps = List<Step> where it.size <= 24

// All that has happened to a sensor, by NOTES.md's rules. The events before `kept` were erased.
type Timeline { events: List<Event> = [:outage], kept: Int = 0, time: Int = 0, pauses: Int = 0 }

fn Timeline.end_drawing(edit self) {
  if @events.last() != Event.outage { @events.push(:outage) }
}

// A subscription, which was made when its sensor's timeline had `joined_at` events. One with a time
// has to begin at the event `start`.
type Watch {
  client: Client,
  gauge: Gauge,
  tolerance: Tolerance,
  joined_at: Int,
  start: Int? = none,
}

test "whatever homes and subscribers do, each subscription is a true drawing" (steps: Steps) {
  with_server(["--max-silence", "20s"], () => {
    var timelines = [Timeline {}, Timeline {}], received: List<Text> = ["", "", ""]
    var watches = List<Watch>()
    for step in steps {
      match step {
        :readings(gauge, first, second, third) => {
          edit timeline = timelines[Int(gauge)]
          timeline.pauses = 0
          for level in [first, second, third] {
            timeline.time += 1
            if timeline.events.last() is some(:point(last)) and timeline.time - last.time > 60_000 {
              timeline.end_drawing()
            }

            timeline.events.push(:point(Reading { time: timeline.time, value: Value(level) }))
            expect send("ark", "reading {gauge.name} {timeline.time} {level}\n") == "ok\n"
          }
        }
        :gap(gauge) => timelines[Int(gauge)].time += 60_000
        :outage(gauge) => {
          timelines[Int(gauge)].end_drawing()
          expect send("ark", "outage {gauge.name}\n") == "ok\n"
        }
        :erase(gauge, age) => {
          edit timeline = timelines[Int(gauge)]
          timeline.end_drawing()
          timeline.kept = timeline.events.size - 1
          timeline.time = max(timeline.time - age, 0)
          expect send("ark", "erase {gauge.name}\n") == "ok\n"
        }
        :loss(gauge, loss) => {
          edit timeline = timelines[Int(gauge)]
          timeline.end_drawing()
          (words, refusal) = loss.words(timeline.time + 1)
          expect send("ark", "reading {gauge.name} {words}\n") == "error {refusal}\n"
        }
        :slip(gauge, slip) => {
          Timeline { events, kept, .. } = timelines[Int(gauge)]
          if events[kept..].size > 1 { slip.make(gauge.name) }
        }
        :pause => {
          // One is a long silence, and two are an outage. All other steps take under 10 s together.
          wait(35s)
          for edit timeline in timelines {
            timeline.pauses += 1
            if timeline.pauses >= 2 { timeline.end_drawing() }
          }
        }
        :subscribe(client, gauge, width) => {
          received[Int(client)].add(send(client.name, "subscribe ark/{gauge.name} {width}\n"))
          if watches.any(watch => watch.client == client and watch.gauge == gauge) { continue }
          joined_at = timelines[Int(gauge)].events.size
          watches.push(Watch { client, gauge, tolerance: Tolerance(width), joined_at })
        }
        :subscribe_from(client, gauge, width, age) => {
          Timeline { events, kept, time, .. } = timelines[Int(gauge)]
          from = max(time - age, 0)
          received[Int(client)].add(
            send(client.name, "subscribe ark/{gauge.name} {width} {from}\n")
          )
          if watches.any(watch => watch.client == client and watch.gauge == gauge) { continue }
          expect received[Int(client)].contains("live ark/{gauge.name}\n")
          found = events[kept..].find_last_where(event => event is :point(at) and at.time <= from)
          start = kept + (found else 0)
          watches.push(Watch {
            client,
            gauge,
            tolerance: Tolerance(width),
            joined_at: events.size,
            start,
          })
        }
        :reconnect(client) => if watches.any(watch => watch.client == client) {
          close(client.name)
          received[Int(client)].clear()
          watches.retain(watch => watch.client != client)
        }
      }
    }

    send_sigterm()
    for edit timeline in timelines { timeline.end_drawing() }
    for client in Client.all {
      if not watches.any(watch => watch.client == client) { continue }
      lines = received[Int(client)] + send_last(client.name, "")
      for gauge in Gauge.all {
        sent = events_in(lines, "ark/{gauge.name}")
        watch = watches.first_where(watch => watch.client == client and watch.gauge == gauge) else {
          expect sent.is_empty()
          continue
        }

        events = timelines[Int(gauge)].events
        expect lines.count("live ark/{gauge.name}\n") == if watch.start is none { 0 } else { 1 }
        if watch.start is some(start) {
          expect sent[0] == events[start]
          check_drawing(moving_forward(events[start..]), sent, watch.tolerance)
          continue
        }

        expect (sent[0] is :outage) == (events[watch.joined_at - 1] is :outage)
        from = events[..watch.joined_at].find_last_where(event => event == sent[0])
          else panic("that was never published")
        check_drawing(moving_forward(events[from..]), sent, watch.tolerance)
      }
    }
  })
}
