// The timers, for a sensor's silence and for a subscriber's.
import server/scenarios { close, wait, write_bytes }
import ../main { with_server }
import ./clients { next_events, publish, receive, send, subscribe, with_six_readings }

with scenarios

test "a sensor that falls silent is out after a minute, whether or not it's connected" {
  with_server(() => {
    publish("0 5")
    _ = subscribe("owner", "1")
    wait(50s)
    publish("1 5")
    if each(true, false) { close("ark") }
    wait(58s)
    expect receive("owner") == ""
    wait(2s)
    expect next_events("owner") == "point 1 5, outage"
    wait(5m)
    expect receive("owner") == ""
  })
}

test "sensors that fall silent together are all out within a second" {
  with_server(() => {
    wait(each(0ms, 1s))
    _ = send("owner", List.filled_by(50, i => "subscribe ark/{i} 1\n").join(""))
    _ = send("ark", List.filled_by(50, i => "reading {i} 0 5\n").join(""))
    wait(61s)

    // This can't wait for a later tick.
    lines = write_bytes("owner", "", 10ms).bytes().utf8_lossy()
    for i in 0..50 { expect lines.contains("outage ark/{i}\n") }
  })
}

test "a silence that begins and ends between two looks at the clock is an outage" {
  with_server(["--outage-after", "300ms"], () => {
    _ = subscribe("owner", "1")
    for time in 0..4 {
      publish("{time} 5")
      wait(300ms)
    }

    wait(1s)
    expect receive("owner")
      == List.filled_by(4, time => "point ark/depth {time} 5\noutage ark/depth\n").join("")
  })
}

test "a refused reading isn't a sign of life" {
  with_server(() => {
    publish("0 5")
    _ = subscribe("owner", "1")
    wait(40s)
    expect send("ark", "reading depth 0 5\n") == "error out_of_order\n"
    wait(22s)
    expect next_events("owner") == "outage"
  })
}

test "a sensor that fell silent with nobody following it is out for its first subscriber" {
  with_six_readings(() => {
    wait(61s)
    (words, drawing) = each(("5", "outage"), ("5 6000", "point 6000 1231, outage, live"))
    expect subscribe("owner", words) == drawing
    expect receive("owner") == ""
  })
}

test "after a long silence, a subscriber gets the newest reading, once" {
  with_server(["--max-silence", "20s", "--outage-after", "1h"], () => {
    publish("0 0")
    _ = subscribe("owner", "1")
    publish("1 0.1, 2 0.2")
    wait(17s)
    expect receive("owner") == ""
    wait(3s)
    expect next_events("owner") == "point 2 0.2"
    wait(2m)
    expect receive("owner") == ""

    publish("3 0.3")
    wait(1s)
    expect next_events("owner") == "point 3 0.3"
    publish("4 0.4")
    wait(17s)
    expect receive("owner") == ""
  })
}

test "a long silence is five minutes by default" {
  with_server(["--outage-after", "1h"], () => {
    publish("0 0")
    _ = subscribe("owner", "1")
    publish("1 0")
    wait(298s)
    expect receive("owner") == ""
    wait(2s)
    expect next_events("owner") == "point 1 0"
  })
}

test "a home and a subscriber may both be quiet for days" {
  with_server(() => {
    _ = subscribe("owner", "1")
    wait(72h)
    publish("0 0")
    expect next_events("owner") == "point 0 0"
  })
}

test "each tolerance's silence is counted from its own last point" {
  with_server(["--max-silence", "20s"], () => {
    publish("0 0")
    _ = subscribe("engineer", "0.01")
    _ = subscribe("owner", "5")
    wait(15s)
    publish("1 1, 2 0")
    expect next_events("engineer") == "point 1 1"
    wait(7s)
    expect next_events("owner") == "point 2 0"
    expect receive("engineer") == ""
  })
}
