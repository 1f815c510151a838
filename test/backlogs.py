#!/usr/bin/env python3
"""Checks that a quick subscriber gets everything when many homes send their backlogs at once."""
import random
from collections import defaultdict

from clients import (
    QuickSubscriber, check_drawing, millionths, running_broker, sign_in, subscribe,
)

TIMES = range(1000, 3_601_000, 1000)


def send_backlogs(backlogs):
    """Each home sends its readings and an outage in one write, and every line has to get `ok`."""
    homes = [sign_in(name) for name in backlogs]
    writes = [
        "".join(f"reading depth {at} {value}\n" for at, value in readings) + "outage depth\n"
        for readings in backlogs.values()
    ]
    for home, text in zip(homes, writes):
        home.socket.sendall(text.encode())
    for home, text in zip(homes, writes):
        replies = "ok\n" * text.count("\n")
        assert home.lines.read(len(replies)) == replies


def drawings_in(lines):
    """Each home's points, and None for an outage."""
    drawings = defaultdict(list)
    for line in lines:
        kind, name, *numbers = line.split()
        assert kind in ["point", "outage"], line
        event = (int(numbers[0]), millionths(numbers[1])) if numbers else None
        drawings[name.removesuffix("/depth")].append(event)
    return drawings


def a_shared_link_comes_back(backlogs, tolerance, has_stalled_subscriber=False):
    names = [f"{home}/depth" for home in backlogs]
    with running_broker(backlogs) as server:
        quick = QuickSubscriber(names, tolerance)
        if has_stalled_subscriber:
            stalled = subscribe(names, tolerance, receive_buffer=4096)
        send_backlogs(backlogs)
        if has_stalled_subscriber:
            *stalled_lines, last = stalled.lines.readlines()
            assert last == "error too_slow\n"

        # Every sensor is out already, so this only closes the connection.
        server.terminate()
        drawings = drawings_in(quick.text().splitlines())

    for home, readings in backlogs.items():
        assert drawings[home][-1] is None
        check_drawing(readings, drawings[home][:-1], tolerance)
    if has_stalled_subscriber:
        for home, start in drawings_in(stalled_lines).items():
            assert start == drawings[home][:len(start)]


corners = {f"home-{i}": [(at, str(1201 - at // 1000 % 2)) for at in TIMES] for i in range(50)}
a_shared_link_comes_back(corners, "0")
a_shared_link_comes_back(corners, "0", has_stalled_subscriber=True)

rng = random.Random(1)
noise = {f"home-{i}": [(at, str(rng.randint(1198, 1202))) for at in TIMES] for i in range(200)}
a_shared_link_comes_back(noise, "1")
