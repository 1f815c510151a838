// Subscriptions with FROM.
import tasks
import server/scenarios { wait }
import ../drawing { check_drawing, events_in }
import ../main { with_server }
import ../reading { Tolerance }
import ./clients {
  ask_and_stall, long_name, next_events, past_of_six, publish, publish_corners, receive,
  receive_until_too_slow, send, send_last, sign_in, six_readings, subscribe, with_six_readings,
}

with scenarios

test "a past is drawn up to the newest reading, and the drawing goes on from there" {
  with_six_readings(() => {
    expect subscribe("owner", "5 1000") == past_of_six
    publish("7000 1231, 8000 1231")
    expect send("ark", "outage depth\n") == "ok\n"
    expect next_events("owner") == "point 8000 1231, outage"
  })
}

test "a past starts at the latest reading at or before its time, or else with an outage" {
  with_six_readings(() => {
    for words in ["5 4000", "5 4999"] {
      expect subscribe(words, words) == "point 4000 1230, point 6000 1231, live"
    }

    expect subscribe("early", "5 999") == "outage, {past_of_six}"
    expect subscribe("future", "5 99999999999999") == "point 6000 1231, live"
    expect subscribe("coarse", "50 1000") == "point 1000 1200, point 6000 1231, live"
  })
}

test "a past has the outages that nobody was subscribed for, once each" {
  with_six_readings(() => {
    expect send("ark", "reading depth 7000 nan\n") == "error bad_value\n"
    publish("8000 1240, 70000 1240")
    expect send("ark", "outage depth\n") == "ok\n"
    expect subscribe("owner", "5 6500")
      == "point 6000 1231, outage, point 8000 1240, outage, point 70000 1240, outage, live"

    expect send("ark", "outage depth\nreading depth 71000 1241\n") == "ok\nok\n"
    expect next_events("owner") == "point 71000 1241"
  })
}

test "a past has an outage where the sensor fell silent" {
  with_six_readings(() => {
    wait(2m)
    publish("7000 1231")
    expect subscribe("owner", "5 6000") == "point 6000 1231, outage, point 7000 1231, live"
  })
}

test "asking for the past changes nothing that others at that tolerance are sent" {
  with_server(() => {
    expect subscribe("first", "5") == "outage"
    publish(six_readings)
    expect next_events("first") == "point 1000 1200, point 4000 1230"
    expect subscribe("second", "5 4000") == "point 4000 1230, point 6000 1231, live"
    expect receive("first") == ""
    expect subscribe("third", "5") == "point 4000 1230"

    expect send("ark", "reading depth 7000 1238\noutage depth\n") == "ok\nok\n"
    for name in ["first", "second", "third"] {
      expect next_events(name) == "point 7000 1238, outage"
    }
  })
}

test "a newcomer without a time doesn't share the feed of one that gave a time" {
  with_six_readings(() => {
    _ = subscribe("first", "5 1000")
    publish("7000 1231")
    expect subscribe("second", "5") == "point 7000 1231"
  })
}

test "only readings within --history of the newest are drawn" {
  with_six_readings(["--history", "2s"], () => {
    expect subscribe("kept", "5 4000") == "point 4000 1230, point 6000 1231, live"
    expect subscribe("early", "5 3999") == "outage, point 4000 1230, point 6000 1231, live"
  })
}

test "a history of 0s has only the newest reading" {
  with_six_readings(["--history", "0s"], () => {
    expect subscribe("owner", "5 4000") == "outage, point 6000 1231, live"
  })
}

test "the history is three days by default" {
  with_six_readings(() => {
    publish("259205000 0")
    expect subscribe("owner", "5 0")
      == "outage, point 5000 1229, point 6000 1231, outage, point 259205000 0, live"
  })
}

test "a subscription with a time is refused as any other is, or for its time" {
  with_six_readings(() => {
    expect send("owner", "subscribe ark/tilt 1 0\n")
      == "ok ark/tilt\noutage ark/tilt\nlive ark/tilt\n"
    expect send("owner", "subscribe ark/tilt 2 0\n") == "error already_subscribed\n"
    for from in ["soon", "-1"] {
      expect send("owner", "subscribe ark/depth 5 {from}\n") == "error bad_time\n"
    }

    expect subscribe("owner", "5 6000") == "point 6000 1231, live"
  })
}

test "a malformed time in a subscription is no outage, whoever sends it" {
  with_six_readings(() => {
    expect send_last("stranger", "subscribe ark/depth 5 soon\n") == "error bad_time\n"
    expect send("ark", "subscribe ark/depth 5 soon\n") == "error bad_time\n"
    publish("7000 1231")
    expect subscribe("owner", "5 6000") == "point 6000 1231, point 7000 1231, live"
  })
}

test "a past that no outbox could hold waits for its subscriber, and the present waits behind it" {
  with_server(["--outage-after", "1h"], () => {
    past = publish_corners(0, 8000)
    begun = ask_and_stall("owner")
    wait(3m)
    expect past.size - begun.size > 512 << 10

    present = publish_corners(8000, 8002)
    expect send("ark", "outage {long_name}\n") == "ok\n"
    name = "ark/{long_name}"
    expect begun + receive("owner") == "ok {name}\n{past}live {name}\n{present}outage {name}\n"
  })
}

test "a subscriber is cut off, with no hole, if too much of the present waits behind its past" {
  with_server(() => {
    past = publish_corners(0, 3000)
    begun = ask_and_stall("owner")
    wait(1s)
    whole = "ok ark/{long_name}\n{past}live ark/{long_name}\n" + publish_corners(3000, 10_000)
    received = receive_until_too_slow("owner", begun)
    expect whole.starts_with(received) and received.size > past.size + 500_000
  })
}

test "a subscriber is cut off before any readings that are forgotten while it's stalled" {
  with_server(["--history", "10s"], () => {
    past = publish_corners(0, 5000)
    begun = ask_and_stall("owner")
    wait(1s)
    _ = publish_corners(14_000, 14_001)
    received = receive_until_too_slow("owner", begun)
    expect "ok ark/{long_name}\n{past}".starts_with(received)
    expect not received.contains(" 3999 ")
  })
}

test "a subscriber isn't cut off when readings that it's been drawn are forgotten" {
  with_server(["--history", "10s"], () => {
    past = publish_corners(0, 5000)
    begun = ask_and_stall("owner")
    wait(1s)
    _ = publish_corners(10_400, 10_401)
    expect begun + receive("owner") == "ok ark/{long_name}\n{past}live ark/{long_name}\n"
  })
}

test "subscribers that ask for two pasts while both homes publish miss nothing at the joins" {
  with_server(() => {
    sign_in("tern", "tern")
    var commands: List<Text> = ["", "", ""], heard = ""
    for time, value in [0, 1, 3, 2, 2, -2, 0, 1, 7, 7, 6, 7] {
      commands[time / 4].add("reading tilt {time} {value}\n")
      heard.add("point tilt {time} {value}\n")
      if time == 7 {
        commands[1].add("outage tilt\n")
        heard.add("outage tilt\n")
      }
    }

    for home in ["ark", "tern"] { _ = send(home, commands[0]) }
    tolerances: [Tolerance; 3] = [1, 1, 2]
    replies = simulate(only: [], () => tasks.map_index(5, i => {
      if i < 3 {
        words = "{tolerances[i]} 0"
        return send("owner-{i}", "subscribe ark/tilt {words}\nsubscribe tern/tilt {words}\n")
      }

      home = if i == 3 { "ark" } else { "tern" }
      send(home, commands[1]) + send(home, commands[2])
    }))

    for home in ["ark", "tern"] { _ = send(home, "outage tilt\n") }
    for i, tolerance in tolerances {
      lines = replies[i] + receive("owner-{i}")
      for name in ["ark/tilt", "tern/tilt"] {
        expect lines.count("live {name}\n") == 1
        check_drawing(events_in(heard + "outage tilt\n", "tilt"), events_in(lines, name), tolerance)
      }
    }
  })
}
