#!/usr/bin/env python3
"""Checks long pasts on real sockets: their pace, their memory, and that they hold nobody up."""
import socket
import time

from clients import Client, run, run_checks, running_broker, sign_in, subscribe, zigzag

SIX = [(1000, 1200), (2000, 1212), (3000, 1219), (4000, 1230), (5000, 1229), (6000, 1231)]


def ask_for_past(name, tolerance, start):
    client = Client()
    client.send([f"subscribe {name} {tolerance} {start}"])
    client.expect(f"ok {name}")
    return client


def publish_corners(home, sensor, seconds):
    run(home, (f"reading {sensor} {1000 * second} {(second + 1) % 2}" for second in seconds))


def corner(name, second):
    return f"point {name} {1000 * second} {(second + 1) % 2}"


def seconds_to_answer(home, command):
    started = time.monotonic()
    run(home, [command])
    return time.monotonic() - started


def a_long_past_waits_for_its_subscriber():
    with running_broker(["ark"]):
        ark = sign_in("ark")
        publish_corners(ark, "depth", range(1, 200_001))
        owner = ask_for_past("ark/depth", 0, 1000)
        for command in ["reading depth 200001000 0", "outage depth"]:
            time.sleep(1.5)
            assert seconds_to_answer(ark, command) < 1

        for second in range(1, 200_001):
            owner.expect(corner("ark/depth", second))
        for line in ["live ark/depth", "point ark/depth 200001000 0", "outage ark/depth"]:
            owner.expect(line)
        owner.send(["subscribe ark/depth 0"])
        owner.expect("error already_subscribed")


def a_past_is_finished_for_a_subscriber_that_has_stopped_sending():
    with running_broker(["ark"]):
        run(sign_in("ark"), (f"reading depth {at} {at % 2}" for at in range(3000)))
        owner = Client()
        owner.send(["subscribe ark/depth 0 0"])
        owner.socket.shutdown(socket.SHUT_WR)
        points = "".join(f"point ark/depth {at} {at % 2}\n" for at in range(3000))
        assert owner.lines.read() == f"ok ark/depth\n{points}live ark/depth\n"


def a_busy_home_fills_the_history():
    """That costs a small sensor nothing, and cuts off a subscriber that's stalled in a large one."""
    with running_broker(["ark", "tern"], ["--outage-after", "1h"], STET_MEMORY="128M"):
        ark, tern, large = sign_in("ark"), sign_in("tern"), "s" * 64
        run(ark, (f"reading depth {at} {value}" for at, value in SIX))
        publish_corners(ark, large, range(250_000))
        stalled = ask_for_past(f"ark/{large}", 0, 0)
        run(tern, (f"reading {i} {100 * at} {at % 7}" for at in range(300_000) for i in range(10)))

        owner = ask_for_past("ark/depth", 5, 1000)
        for at, value in [SIX[0], SIX[3], SIX[5]]:
            owner.expect(f"point ark/depth {at} {value}")
        owner.expect("live ark/depth")

        *points, last = stalled.lines.read().splitlines()
        assert last == "error too_slow"
        assert points == [corner(f"ark/{large}", second) for second in range(len(points))]

        # Each of the eleven large sensors is left with about an eleventh of 32 MiB.
        for name, step, count in [(f"ark/{large}", 1000, 250_000), ("tern/0", 100, 300_000)]:
            late = ask_for_past(name, 100, 0)
            late.expect(f"outage {name}")
            kept = count - int(late.lines.readline().split()[2]) // step
            assert 135_000 < kept < 170_000, kept


def an_erased_past_costs_no_other_events():
    with running_broker(["ark", "bark"]):
        ark = sign_in("ark")
        run(ark, (f"reading depth {1000 * second} {second % 2}" for second in range(259_200)))
        owner = subscribe(["bark/tilt"], 0)
        owner.send(["subscribe ark/depth 0 0"])
        time.sleep(1)
        run(sign_in("bark"), ["reading tilt 1000 3", "outage tilt"])
        run(ark, ["reading depth 259200000 7", "erase depth"])

        owner.expect("ok ark/depth")
        lines = owner.lines.read().splitlines()
        assert lines[-3:] == ["point bark/tilt 1000 3", "outage bark/tilt", "error too_slow"]
        assert lines[:-3] == [f"point ark/depth {1000 * i} {i % 2}" for i in range(len(lines) - 3)]


def a_crowd_asks_for_the_past():
    """These readings are slow to draw, and at this tolerance no socket fills up."""
    with running_broker(["ark"]):
        ark = sign_in("ark")
        run(ark, (f"reading depth {at} {value}" for at, value in zigzag(259_200)))
        for count, tolerance in [(1, 1), (200, 100)]:
            crowd = [Client() for _ in range(count)]
            for client in crowd:
                client.send([f"subscribe ark/depth {tolerance} 0"])
            waits = [seconds_to_answer(ark, "outage tilt") for _ in range(20)]
            print(f"with {count} pasts under way, a home waits up to {max(waits):.3f} s")
            assert max(waits) < 1
            for client in crowd:
                assert "live ark/depth\n" in client.lines
                client.close()


def a_shutdown_finishes_a_past():
    with running_broker(["ark"]) as server:
        name = "ark/" + "s" * 64
        publish_corners(sign_in("ark"), "s" * 64, range(100_000))
        owner, stalled = ask_for_past(name, 0, 0), ask_for_past(name, 0, 0)
        server.terminate()
        time.sleep(1)
        points = [corner(name, second) for second in range(100_000)]
        assert owner.lines.read().splitlines() == points + [f"live {name}", f"outage {name}"]
        assert server.wait(6) == 0
        stalled.close()


run_checks(
    a_long_past_waits_for_its_subscriber,
    a_past_is_finished_for_a_subscriber_that_has_stopped_sending,
    a_busy_home_fills_the_history,
    an_erased_past_costs_no_other_events,
    a_crowd_asks_for_the_past,
    a_shutdown_finishes_a_past,
)
