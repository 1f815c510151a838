// These tests run the real main on a simulated network and clock, so a wait takes no time and a
// race can be repeated.
import tasks
import server/scenarios { write_bytes }

with scenarios

fn with_server(scenario: fn()) {
  scenarios.run(main, settings: ["--listen", "127.0.0.1:8090"], scenario)
}

// Sends text on the named connection, which stays open, and returns what arrives within a second.
fn send(connection: Str, text: Str) -> Text {
  write_bytes(connection, text, 1s).bytes().utf8_lossy()
}

test "each sensor's readings have to come in time order" {
  with_server(() => {
    expect send("home", "reading tilt 2000 1\nreading depth 1000 1\n") == "ok\nok\n"
    expect send("home", "reading tilt {each(1999, 2000)} 2\n") == "error out_of_order\n"
    expect send("home", "reading tilt 2001 2\n") == "ok\n"
  })
}

test "of several readings for the same moment, only one is taken" {
  with_server(() => {
    replies =
      simulate(only: [], () => tasks.map_index(3, i => send("home-{i}", "reading tilt 5 {i}\n")))
    expect replies.sorted() == ["error out_of_order\n", "error out_of_order\n", "ok\n"]
  })
}

test "a bad number leaves the connection open, and a line that isn't a command closes it" {
  with_server(() => {
    expect send("home", "reading tilt 1 NaN\n") == "error bad_value\n"
    reply = write_bytes("home", "{each("hello", "x".repeat(600))}\nreading tilt 1 0\n", 1s)
    expect reply.bytes() == "error bad_command\n"
    expect reply.is_closed()
  })
}
