// Lines that are refused, and the limits on each client.
import net
import tasks
import server/scenarios { checkpoint, close, wait, write_bytes }
import ../main { with_server }
import ./clients { send, send_last, sign_in, subscribe }

with scenarios

test "each sensor's readings have to come in time order" {
  with_server(() => {
    expect send("ark", "reading tilt 2000 1\nreading depth 1000 1\n") == "ok\nok\n"
    expect send("ark", "reading tilt {each(1999, 2000)} 2\n") == "error out_of_order\n"
    expect send("ark", "reading tilt 2001 2\n") == "ok\n"

    sign_in("tern", "tern")
    expect send("tern", "reading tilt 1000 1\n") == "ok\n"
  })
}

test "of several readings for the same moment, only one is taken" {
  with_server(() => {
    for i in 0..3 { sign_in("ark-{i}", "ark") }
    replies =
      simulate(only: [], () => tasks.map_index(3, i => send("ark-{i}", "reading tilt 5 {i}\n")))
    expect replies.sorted() == ["error out_of_order\n", "error out_of_order\n", "ok\n"]
  })
}

test "a reading from the future is refused, and doesn't shut out the next" {
  with_server(() => {
    now = checkpoint().at
    expect send("ark", "reading tilt {now + 301_000} 1\n") == "error in_the_future\n"
    expect send("ark", "reading tilt {now} 1\nreading tilt {now + 299_000} 1\n") == "ok\nok\n"
  })
}

test "a bad number leaves the connection open, and a line that isn't a command closes it" {
  with_server(() => {
    expect send("ark", "reading tilt 1 NaN\n") == "error bad_value\n"
    line = each("hello", "x".repeat(600), "publish secret-token-of-the-tern")
    expect send_last("ark", "{line}\nreading tilt 1 0\n") == "error bad_command\n"
  })
}

test "a line may have 512 bytes, and no more" {
  with_server(() => {
    expect send("ark", "reading tilt 1 0".pad_end(512) + "\n") == "ok\n"
    expect send_last("ark", "reading tilt 2 0".pad_end(513) + "\n") == "error bad_command\n"
  })
}

test "a line that's cut off isn't a reading" {
  with_server(() => {
    expect send("ark", "reading tilt 1 12") == ""
    close("ark")
    sign_in("ark", "ark")
    expect send("ark", "reading tilt 1 12.5\n") == "ok\n"
  })
}

test "a client that stops partway through a line is dropped after a minute" {
  with_server(() => {
    _ = subscribe("owner", "1")
    client = each("ark", "owner")
    expect send(client, "rea") == ""
    wait(55s)
    expect not write_bytes(client, "", 1s).is_closed()
    expect send_last(client, "") == ""
  })
}

test "a public address that keeps guessing is told to wait, but a real token still works there" {
  with_server(() => {
    public = net.PeerKey { network: 7, subnet: 7, is_public: true }

    // The libraries ask three times for each connection's address.
    for _ in 0..3 * 41 { Net.peer_key.answer_next(public) }
    replies = tasks.map_index(40, i => send_last("guesser-{i}", "publish guess\n"))
    expect replies.count(reply => reply == "error bad_token\n") == 30
    expect replies.count(reply => reply == "error try_later\n") == 10
    sign_in("tern", "tern")
  })
}

test "nobody can publish without a home's token" {
  with_server(() => {
    expect send_last("stranger", "reading tilt 1 0\n") == "error bad_command\n"
    expect send_last("guesser", "publish ark\nreading tilt 1 0\n") == "error bad_token\n"
    expect send("ark", "reading tilt 1 0\n") == "ok\n"
  })
}

test "one home's sensors can't fill the broker" {
  with_server(() => {
    lines = List.filled_by(1001, i => "reading sensor-{i} 1 0\n").join("")
    expect send("ark", lines) == "ok\n".repeat(1000) + "error too_many_sensors\n"
    expect send("ark", "reading sensor-0 2 0\n") == "ok\n"

    sign_in("tern", "tern")
    expect send("tern", "reading tilt 1 0\n") == "ok\n"
  })
}

test "one connection's subscriptions can't fill the broker" {
  with_server(() => {
    lines = List.filled_by(1001, i => "subscribe ark/{i} 1\n").join("")
    expect send("owner", lines).ends_with("outage ark/999\nerror too_many_subscriptions\n")
    expect subscribe("other", "1") == "outage"
  })
}
