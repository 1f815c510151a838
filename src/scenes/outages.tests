// What puts a sensor out: its home's word, a gap, or a reading that's lost.
import runtime
import sim
import tasks
import server/scenarios { close, move_clock, wait }
import ../drawing { check_drawing, events_in }
import ../feed { Event }
import ../main { with_server }
import ../reading { Reading, Value }
import ./clients {
  long_name, next_events, publish, receive, send, send_last, sign_in, subscribe, with_level_depth,
  zigzag,
}

with scenarios

test "an outage that a home declares is marked once, even in a straight line" {
  with_server(() => {
    publish("0 5")
    _ = subscribe("owner", "1")
    publish("1 5, 2 5")
    expect send("ark", "outage depth\noutage depth\noutage unknown\n") == "ok\nok\nok\n"
    expect next_events("owner") == "point 2 5, outage"
    expect subscribe("late", each("1", "2")) == "outage"

    expect send("ark", "reading depth 2 5\n") == "error out_of_order\n"
    publish("3 5, 4 5")
    for name in ["owner", "late"] { expect next_events(name) == "point 3 5" }
  })
}

test "an outage that's sent again with its log is a new one, after the newest reading" {
  with_server(() => {
    expect subscribe("owner", "5") == "outage"
    log = "reading depth 1000 0\noutage depth\nreading depth 2000 0\nreading depth 3000 0\n"
    expect send("ark", log) == "ok\n".repeat(4)
    expect send("ark", log) == "error out_of_order\nok\nerror out_of_order\nerror out_of_order\n"
    publish("4000 0")
    expect next_events("owner")
      == "point 1000 0, outage, point 2000 0, point 3000 0, outage, point 4000 0"
  })
}

test "a gap of over a minute in a backlog is an outage" {
  with_server(() => {
    publish("0 5")
    _ = subscribe("owner", "1")
    _ = send("ark", "reading depth 60000 5\nreading depth 120001 5\n")
    expect next_events("owner") == "point 60000 5, outage, point 120001 5"
  })
}

test "a quick reconnection, a change of date and another home's word aren't outages" {
  with_server(() => {
    publish("0 5")
    _ = subscribe("owner", "1")
    close("ark")
    move_clock(1h)
    sign_in("tern", "tern")
    expect send("tern", "outage depth\noutage ark/depth\n") == "ok\nerror bad_name\n"
    wait(10s)
    sign_in("ark", "ark")
    publish("1 5")
    expect receive("owner") == ""
  })
}

// Ways to have a reading refused, by NOTES.md's rules. A loss is an outage, and a slip isn't.
pub type Loss = too_precise | too_large | not_a_number | split_time | negative_time | future_time
pub type Slip = sent_again | full_name | wrong_home | not_signed_in | missing_value

// Returns the reading's time and value, and the refusal.
pub fn Loss.words(self, time: Int) -> (Text, Text) {
  match self {
    :too_precise => ("{time} 1.0000001", "bad_value")
    :too_large => ("{time} 1000000001", "bad_value")
    :not_a_number => ("{time} nan", "bad_value")
    :split_time => ("{time}.5 0", "bad_time")
    :negative_time => ("-1 nan", "bad_time")
    :future_time => ("99999999999999 0", "in_the_future")
  }
}

// Makes a slip about one of the ark's sensors, which has to have had a reading since time 0.
pub fn Slip.make(self, sensor: Str) {
  match self {
    :sent_again => expect send("ark", "reading {sensor} 0 9\n") == "error out_of_order\n"
    :full_name => expect send("ark", "reading ark/{sensor} 1 nan\n") == "error bad_name\n"
    :wrong_home => {
      sign_in("other", "tern")
      expect send("other", "reading {sensor} 1 nan\n") == "error bad_value\n"
      close("other")
    }
    :not_signed_in => {
      expect send_last("other", "reading {sensor} 1 nan\n") == "error bad_value\n"
      close("other")
    }
    :missing_value => {
      sign_in("other", "ark")
      expect send_last("other", "reading {sensor} 1\n") == "error bad_command\n"
      close("other")
    }
  }
}

test "no line is drawn over a lurch that was refused for its value" {
  with_level_depth(() => {
    expect send("ark", "reading depth 3000 1450.0000001\n") == "error bad_value\n"
    expect next_events("owner") == "point 2000 1200, outage"

    expect send("ark", "reading depth 4000 1200\nreading depth 5000 1200\noutage depth\n")
      == "ok\nok\nok\n"
    expect next_events("owner") == "point 4000 1200, point 5000 1200, outage"
  })
}

test "several lost readings are one outage, and leave their times free" {
  with_level_depth(() => {
    lines = "reading depth 3000.5 1200\nreading depth 99999999999999 1200\nreading depth 3000 nan\n"
    expect send("ark", lines) == "error bad_time\nerror in_the_future\nerror bad_value\n"
    expect next_events("owner") == "point 2000 1200, outage"
    expect send("late", "subscribe ark/depth 1\n") == "ok ark/depth\noutage ark/depth\n"

    expect send("ark", "reading depth 3000 1201\n") == "ok\n"
    for name in ["owner", "late"] { expect next_events(name) == "point 3000 1201" }
  })
}

test "every kind of loss is an outage, which the next reading ends" {
  with_level_depth(() => {
    (words, refusal) = each(Loss.all).words(3000)
    expect send("ark", "reading depth {words}\n") == "error {refusal}\n"
    expect next_events("owner") == "point 2000 1200, outage"
    expect send("ark", "reading depth 3000 1200\n") == "ok\n"
    expect next_events("owner") == "point 3000 1200"
  })
}

test "a reading that's out of order isn't an outage" {
  with_level_depth(() => {
    expect send("ark", "reading depth 2000 1450\n") == "error out_of_order\n"
    expect send("ark", "reading depth 3000 1200\noutage depth\n") == "ok\nok\n"
    expect next_events("owner") == "point 3000 1200, outage"
  })
}

test "a reading that's both malformed and out of order is lost" {
  with_server(() => {
    expect subscribe("owner", "5") == "outage"
    publish("1000 0, 2000 0")
    expect send("ark", "reading depth 1000 nan\n") == "error bad_value\n"
    expect next_events("owner") == "point 1000 0, point 2000 0, outage"
  })
}

test "no kind of slip is an outage" {
  with_level_depth(() => {
    each(Slip.all).make("depth")
    expect send("ark", "reading depth 3000 1200\noutage depth\n") == "ok\nok\n"
    expect next_events("owner") == "point 3000 1200, outage"
  })
}

test "only a sensor's own home can put it out with a refused reading" {
  with_level_depth(() => {
    expect send("ark", "reading tilt 3000 nan\nreading ark/depth 3000 nan\n")
      == "error bad_value\nerror bad_name\n"

    sign_in("tern", "tern")
    _ = send("neighbor", "subscribe ark/depth 5\n")
    for name in ["tern", "neighbor"] {
      expect send(name, "reading depth 3000 nan\n") == "error bad_value\n"
    }

    expect send_last("stranger", "reading depth 3000 nan\n") == "error bad_value\n"
    expect send("ark", "reading depth 3000 1200\noutage depth\n") == "ok\nok\n"
    for name in ["owner", "neighbor"] { expect next_events(name) == "point 3000 1200, outage" }
  })
}

test "a lost reading doesn't count as a new sensor" {
  with_level_depth(() => {
    (words, refusal) = each(Loss.not_a_number, Loss.future_time).words(1000)
    lines = List.filled_by(1000, i => "reading s{i + 1} {words}\n").join("")
    expect send("ark", lines) == "error {refusal}\n".repeat(1000)
    expect send("ark", "reading tilt 1000 0.4\n") == "ok\n"
  })
}

test "a reading that's lost on one of a home's connections is marked among another's readings" {
  with_level_depth(() => {
    sign_in("ark-2", "ark")
    _ = simulate(
      only: [],
      () => tasks.all(
        () => send("ark", "reading depth 3000 1200\n"),
        () => send("ark-2", "reading depth 2500 nan\n"),
      ),
    )

    loss_first = "point ark/depth 2000 1200\noutage ark/depth\npoint ark/depth 3000 1200\n"
    loss_last = "point ark/depth 3000 1200\noutage ark/depth\n"
    received = receive("owner")
    expect received == loss_first or received == loss_last
  })
}

type Cause = outage | erase | loss | silence

// A zigzag, whose points are still unsent when something puts the sensor out.
data Stretch { size: StretchSize, cause: Cause, is_memory_short: Bool, is_retried_early: Bool }

type StretchSize = Int where 1 <= it <= 80
type Stretches = List<Stretch> where it.size <= 4

test "however short memory is, a home is answered and no line crosses an outage" (
  stretches: Stretches,
) {
  sim.allow_panics(1000)
  with_server(() => {
    var received = send("owner", "subscribe ark/{long_name} 1\n"), time = 0
    var heard: List<Event> = [:outage]
    for Stretch { size, cause, is_memory_short, is_retried_early } in stretches {
      var commands = ""
      for step in 0..size {
        time += 1
        commands.add("reading {long_name} {time} {zigzag(step)}\n")
        heard.push(:point(Reading { time, value: Value(zigzag(step)) }))
      }

      expect send("ark", commands) == "ok\n".repeat(size)
      runtime.simulate_memory_shortage(is_memory_short)
      match cause {
        :outage => expect send("ark", "outage {long_name}\n") == "ok\n"
        :loss => expect send("ark", "reading {long_name} {time + 1} nan\n") == "error bad_value\n"
        :silence => wait(62s)
        :erase => {
          reply = send("ark", "erase {long_name}\n")
          if reply != "ok\n" {
            expect reply == "error full\n" and is_memory_short
            runtime.simulate_memory_shortage(false)

            // It has changed nothing.
            expect send("ark", "reading {long_name} {time} 0\n") == "error out_of_order\n"
            expect send("ark", "erase {long_name}\n") == "ok\n"
          }
        }
      }

      heard.push(:outage)
      if is_memory_short and is_retried_early {
        runtime.simulate_memory_shortage(true)
        expect send("ark", "reading {long_name} {time + 1} 0\n") == "error full\n"
      }

      runtime.simulate_memory_shortage(false)
      received.add(receive("owner"))
    }

    wait(1s)
    check_drawing(heard, events_in(received + receive("owner"), "ark/{long_name}"), 1)
  })
}
