#!/usr/bin/env python3
"""Checks what becomes of readings once the homes' own sensors have filled the memory."""
from contextlib import contextmanager

from clients import run, running_broker, sign_in, subscribe

OTHERS = [f"home-{number}" for number in range(600)]


@contextmanager
def small_broker():
    with running_broker(["ark"] + OTHERS, ["--outage-after", "1h"], STET_MEMORY="128M") as server:
        yield
        assert server.poll() is None


def fill_memory():
    """The other homes add sensors until one of them has all of its readings refused."""
    accepted = 0
    for name in OTHERS:
        home = sign_in(name)
        home.send(f"reading {sensor:064} 1000 0" for sensor in range(1000))
        replies = [home.lines.readline() for _ in range(1000)]
        assert set(replies) <= {"ok\n", "error full\n"}, set(replies)
        accepted += replies.count("ok\n")
        if "ok\n" not in replies:
            print(f"full after {accepted} sensors")
            assert accepted > 350_000, "the broker has room for more than that"
            return home  # It stays connected, since the memory that it holds counts too.
        home.close()
    raise AssertionError("no reading was refused as full")


def a_reading_is_lost_for_lack_of_memory():
    with small_broker():
        subscriber, ark = subscribe(["ark/depth"], 5), sign_in("ark")
        run(ark, ["reading depth 1000 1200", "reading depth 2000 1200"])
        subscriber.expect("point ark/depth 1000 1200")
        last_home = fill_memory()

        ark.send(["reading depth 3000 1450"])
        ark.expect("error full")
        subscriber.expect("point ark/depth 2000 1200")
        subscriber.expect("outage ark/depth")
        for home in [ark, last_home]:
            run(home, ["outage depth"])


a_reading_is_lost_for_lack_of_memory()
