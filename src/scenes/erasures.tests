// What an erasure does to a sensor, and to its subscribers.
import tasks
import server/scenarios { send_sigterm, wait }
import ../main { with_server }
import ./clients {
  ask_and_stall, last_events, long_name, next_events, past_of_six, publish, publish_corners,
  receive, receive_until_too_slow, send, send_last, sign_in, six_readings, subscribe,
  with_six_readings,
}

with scenarios

fn erase_depth() { expect send("ark", "erase depth\n") == "ok\n" }

test "an erased sensor is like one that has never published" {
  with_six_readings(() => {
    erase_depth()
    expect subscribe("present", "5") == "outage"
    expect subscribe("past", "5 1000") == "outage, live"
  })
}

test "a corrected log can be published once the false one is erased" {
  with_six_readings(() => {
    expect send("ark", "reading depth 1000 120\n") == "error out_of_order\n"
    erase_depth()
    publish("1000 120, 2000 121, 3000 122")
    expect send("ark", "reading depth 3000 122\n") == "error out_of_order\n"
    expect subscribe("early", "5 1000") == "point 1000 120, point 3000 122, live"
    expect subscribe("late", "5 6000") == "point 3000 122, live"
  })
}

test "a subscriber sees an erased sensor go out once, and follows it on from there" {
  with_server(() => {
    expect subscribe("owner", "5") == "outage"
    publish(six_readings)
    expect next_events("owner") == "point 1000 1200, point 4000 1230"
    erase_depth()
    expect next_events("owner") == "point 6000 1231, outage"
    erase_depth()
    expect receive("owner") == ""

    publish("7000 123")
    expect next_events("owner") == "point 7000 123"
    expect subscribe("late", "5 1000") == "outage, point 7000 123, live"
  })
}

test "only a sensor's own home can erase it, and only by its name" {
  with_six_readings(() => {
    sign_in("tern", "tern")
    expect send("tern", "reading depth 1000 900\nerase depth\nerase ark/depth\n")
      == "ok\nok\nerror bad_name\n"
    expect send("ark", "reading tilt 1000 3\nerase tilt\nerase nothing\n") == "ok\nok\nok\n"
    expect subscribe("owner", "5 1000") == past_of_six
    for name in ["owner", "stranger"] {
      expect send_last(name, "erase depth\n") == "error bad_command\n"
    }

    expect send_last("ark", each("erase\n", "erase depth now\n")) == "error bad_command\n"
    expect subscribe("other", "5 1000") == past_of_six
  })
}

test "an erased sensor doesn't count toward its home's limit, until it publishes again" {
  with_server(() => {
    lines = List.filled_by(1000, i => "reading s{i + 1} 1000 1\n").join("")
    expect send("ark", lines) == "ok\n".repeat(1000)
    if each(false, true) {
      _ = send("owner", "subscribe ark/s1 1\nsubscribe ark/nothing 1\n")
    }

    extra = "reading extra 1000 1\n"
    refused = "error too_many_sensors\n"
    expect send("ark", "{extra}erase nothing\n{extra}") == "{refused}ok\n{refused}"
    expect send("ark", "erase s1\n{extra}") == "ok\nok\n"
    expect send("ark", "reading s1 2000 1\n") == refused
    expect send("ark", "erase s1\nreading s1 2000 1\n") == "ok\n{refused}"
  })
}

test "a corrected log takes no subscriber back in time, and is sent whole to those who come for it" {
  with_six_readings(() => {
    expect subscribe("present", "5") == "point 6000 1231"
    expect send("ark", "outage depth\n") == "ok\n"
    expect next_events("present") == "outage"
    expect subscribe("past", "5 6000") == "point 6000 1231, outage, live"
    expect subscribe("during the outage", "5") == "outage"
    erase_depth()
    expect subscribe("erased", "5") == "outage"
    expect subscribe("erased past", "5 0") == "outage, live"

    publish("1000 120, 6000 123")
    for name in ["present", "past"] { expect receive(name) == "" }
    publish("7000 123, 8000 123")
    for name in ["present", "past"] { expect next_events(name) == "point 7000 123" }
    for name in ["during the outage", "erased", "erased past"] {
      expect next_events(name) == "point 1000 120"
    }

    send_sigterm()
    for name in ["present", "past", "during the outage", "erased", "erased past"] {
      expect last_events(name) == "point 8000 123, outage"
    }
  })
}

test "subscribers from before, between and after two erasures go on from their own last points" {
  with_server(() => {
    publish("6000 10")
    expect subscribe("before", "5") == "point 6000 10"
    erase_depth()
    expect subscribe("between", "5") == "outage"
    publish("3000 20")
    erase_depth()
    expect subscribe("after", "5") == "outage"
    publish("1000 30, 4000 30, 7000 30")
    expect send("ark", "outage depth\n") == "ok\n"

    expect next_events("before") == "outage, point 7000 30, outage"
    expect next_events("between") == "point 3000 20, outage, point 4000 30, point 7000 30, outage"
    expect next_events("after") == "point 1000 30, point 7000 30, outage"
  })
}

test "a long silence sends a newcomer the corrected readings, and a veteran none that it skips" {
  with_server(["--max-silence", "2s"], () => {
    publish("6000 10")
    expect subscribe("veteran", "5") == "point 6000 10"
    erase_depth()
    expect subscribe("newcomer", "5") == "outage"
    publish("1000 30, 2000 30")
    wait(4s)

    expect next_events("veteran") == "outage"
    expect next_events("newcomer") == "point 1000 30, point 2000 30"
  })
}

test "subscribers that join while a log is corrected each get a drawing from before it or after" {
  with_six_readings(() => {
    expect subscribe("veteran", "5") == "point 6000 1231"
    sign_in("ark-2", "ark")
    requests = ["5", "5", "5 1000"]
    replies = simulate(only: [], () => tasks.map_index(5, i => {
      if i < 3 { return subscribe("owner-{i}", requests[i]) }
      if i == 3 { return send("ark-2", "reading tilt 1 0\nerase tilt\n") }
      erase_depth()
      publish("1000 120")
      ""
    }))

    publish("7000 120")
    expect send("ark", "outage depth\n") == "ok\n"
    expect next_events("veteran") == "outage, point 7000 120, outage"
    for i, request in requests {
      whole = "{replies[i]}, {next_events("owner-{i}")}"
      starts: [Str; 3] = if request == "5" {
        ["point 6000 1231, outage", "outage, point 1000 120", "point 1000 120"]
      } else {
        ["{past_of_six}, outage", "outage, live, point 1000 120", "point 1000 120, live"]
      }

      expect starts.any(start => whole == "{start}, point 7000 120, outage")
    }
  })
}

test "a subscriber whose past is erased under it is cut off, and gets none of the new readings" {
  with_server(() => {
    past = publish_corners(0, 3000)
    begun = ask_and_stall("owner")
    wait(1s)
    expect send("ark", "erase {long_name}\n") == "ok\n"
    if each(true, false) { _ = publish_corners(4000, 8000) }
    received = receive_until_too_slow("owner", begun)
    expect "ok ark/{long_name}\n{past}".starts_with(received)
  })
}

// The sensor whose past is cut off, and others whose names are easily taken for its name.
type Source = own | shorter_name | longer_home | other_home

fn Source.names(self) -> (Text, Text) {
  match self {
    :own => ("ark", long_name)
    :shorter_name => ("ark", long_name[1..])
    :longer_home => ("bark", long_name)
    :other_home => ("tern", "ark")
  }
}

type Sources = List<Source> where it.size <= 5

test "however a past is cut off, the events of every other sensor are still sent" (
  earlier: Sources,
  later: Sources,
  is_erased: Bool,
) {
  with_server(["--history", "10s"], () => {
    for home in ["bark", "tern"] { sign_in(home, home) }
    for source in Source.all[1..] {
      (home, sensor) = source.names()
      _ = send("owner", "subscribe {home}/{sensor} 0\n")
    }

    past = "ok ark/{long_name}\n" + publish_corners(0, 1600)
    begun = ask_and_stall("owner")
    wait(1s)

    var waiting = "", time = 1600
    for sources in [earlier, later] {
      for source in sources {
        (home, sensor) = source.names()
        time += 1
        expect send(home, "reading {sensor} {time} 5\noutage {sensor}\n") == "ok\nok\n"
        if source is :own { continue }
        waiting.add("point {home}/{sensor} {time} 5\noutage {home}/{sensor}\n")
      }

      time += 20_000
      cut = if is_erased { "erase {long_name}\n" } else { "reading {long_name} {time} 5\n" }
      expect send("ark", cut) == "ok\n"
    }

    start = receive_until_too_slow("owner", begun).strip_suffix(waiting)
    expect start is some(lines) and past.starts_with(lines) and lines.ends_with("\n")
  })
}
