#!/usr/bin/env python3
"""Checks the endings that crowds of subscribers are sent at SIGTERM."""
import random
import time
from functools import cache

from clients import (
    ARK_NAMES, OTHERS, QuickSubscriber, crowd_of_tolerances, fill_memory, run, running_broker,
    sign_in, zigzag,
)

READINGS = zigzag(256)


@cache
def ending(name):
    points = "".join(f"point {name} {at} {value}\n" for at, value in READINGS[1:])
    return f"{points}outage {name}\n"


def a_crowd_is_shut_down(description, crowd, is_too_large=False, is_full=False):
    """Each of the crowd is some sensors and a tolerance, at which every reading is a point."""
    sensors = sorted({sensor for followed, _ in crowd for sensor in followed})
    options = ["--outage-after", "1h", "--history", "0s"]
    memory = "256M" if is_full else "8G"
    with running_broker(["ark"] + OTHERS, options, STET_MEMORY=memory) as server:
        subscribers = [
            QuickSubscriber([f"ark/{i}" for i in followed], tolerance) for followed, tolerance in crowd
        ]
        run(sign_in("ark"), (f"reading {i} {at} {value}" for i in sensors for at, value in READINGS))
        if is_full:
            fill_memory(most_homes=1000).close()
        started = time.monotonic()
        server.terminate()
        assert server.wait(7) == 0
        print(f"{description}: {time.monotonic() - started:.1f} s")

    for subscriber, (followed, _) in zip(subscribers, crowd):
        starts = "".join(f"point ark/{sensor} 0 0\n" for sensor in sorted(followed))
        whole = starts + "".join(ending(f"ark/{sensor}") for sensor in followed)
        text = subscriber.text()
        assert whole.startswith(text) and (text == whole or is_too_large), description


def a_crowd_of_tolerances_is_shut_down():
    with running_broker(["ark"]) as server:
        subscribers = crowd_of_tolerances()
        server.terminate()
        starts = "".join(f"point {name} 1 0\n" for name in ARK_NAMES)
        endings = "".join(f"point {name} 2 0\noutage {name}\n" for name in ARK_NAMES)
        for subscriber in subscribers:
            assert subscriber.lines.read() == starts + endings
        assert server.wait(10) == 0


a_crowd_of_tolerances_is_shut_down()
rng, thousand = random.Random(1), range(1000)
a_crowd_is_shut_down("thirty alike", [(thousand, "1")] * 30)
a_crowd_is_shut_down("thirty in a full broker", [(thousand, "1")] * 30, is_full=True)
a_crowd_is_shut_down(
    "each with its own sensors, in its own order",
    [(rng.sample(thousand, 500), rng.choice(["1", "1.000001"])) for _ in range(60)],
)
a_crowd_is_shut_down("many of a few sensors", [(range(50), "1")] * 600)
a_crowd_is_shut_down(
    "too many tolerances",
    [(range(100), f"1.{step:06}") for step in range(600)],
    is_too_large=True,
)
