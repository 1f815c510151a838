#!/usr/bin/env python3
"""Checks the endings that a crowd of quick subscribers is sent at SIGTERM."""
from clients import QuickSubscriber, run, running_broker, sign_in, zigzag

READINGS = zigzag(256)


def thirty_subscribers_get_their_endings():
    sensors = range(1000)
    names = [f"ark/{sensor}" for sensor in sensors]
    with running_broker(["ark"], ["--outage-after", "1h"]) as server:
        crowd = [QuickSubscriber(names, 1) for _ in range(30)]
        run(sign_in("ark"), (f"reading {i} {at} {value}" for i in sensors for at, value in READINGS))
        server.terminate()
        assert server.wait(7) == 0

    whole = "".join(f"point {name} 0 0\n" for name in names) + "".join(map(ending, names))
    assert [subscriber.text() == whole for subscriber in crowd] == [True] * 30


def ending(name):
    points = "".join(f"point {name} {at} {value}\n" for at, value in READINGS[1:])
    return f"{points}outage {name}\n"


thirty_subscribers_get_their_endings()
