#!/usr/bin/env python3
"""Checks what becomes of readings once the homes' own sensors have filled the memory."""
from contextlib import contextmanager

from clients import (
    OTHERS, Client, answer, check_drawing, fill_memory, finds_room, points_until_outage, retry, run,
    running_broker, sign_in, subscribe, zigzag,
)


@contextmanager
def small_broker(history="72h"):
    homes, options = ["ark"] + OTHERS, ["--outage-after", "1h", "--history", history]
    with running_broker(homes, options, STET_MEMORY="128M") as server:
        yield
        assert server.poll() is None


def a_reading_is_lost_for_lack_of_memory():
    with small_broker():
        subscriber, ark = subscribe(["ark/depth"], 5), sign_in("ark")
        run(ark, ["reading depth 1000 1200", "reading depth 2000 1200"])
        subscriber.expect("point ark/depth 1000 1200")
        last_home = fill_memory(at_least=325_000)

        ark.send(["reading depth 3000 1450"])
        ark.expect("error full")
        subscriber.expect("point ark/depth 2000 1200")
        subscriber.expect("outage ark/depth")
        for home in [ark, last_home]:
            run(home, ["outage depth"])


def erasing_makes_room():
    with small_broker():
        ark = sign_in("ark")
        run(ark, (f"reading depth {at} 0" for at in range(500_000)))
        last_home = fill_memory(at_least=300_000)
        ark.send(["reading depth 0 0"])
        ark.expect("error full")
        run(ark, ["erase depth", "reading depth 0 0"])
        run(last_home, (f"reading {sensor:064} 2000 0" for sensor in range(1000)))


def outages_fill_the_outboxes(stalled_count, sensor_count, history):
    """Each outage releases a full lookahead of points, which stalled subscribers leave queued."""
    sensors = range(sensor_count)
    names = [f"ark/{sensor}" for sensor in sensors]
    with small_broker(history=history):
        stalled = [subscribe(names, 1) for _ in range(stalled_count)]
        watcher, ark = subscribe(names[-1:], 1), sign_in("ark")
        readings = zigzag(256)
        run(ark, [f"reading {i} {at} {value}" for at, value in readings for i in sensors])
        last_home = fill_memory(at_least=250_000)

        # An outage also frees its feed's lookahead, so a good reading might now be accepted.
        for sensor in sensors:
            ark.send([f"reading {sensor} 256 nan"])
            ark.expect("error bad_value")

        check_drawing(readings, points_until_outage(watcher, names[-1]), "1")
        for subscriber in stalled:
            subscriber.close()
        run(last_home, ["outage depth"])


def a_home_ends_its_drawings_in_a_full_broker(verb, replies):
    """Twenty stalled subscribers are owed a full lookahead of each sensor."""
    names, readings = [f"ark/{sensor}" for sensor in range(100)], zigzag(256)
    with small_broker(history="0s"):
        stalled = [subscribe(names, 1) for _ in range(20)]
        watcher, ark = subscribe(["ark/99"], 1), sign_in("ark")
        run(ark, [f"reading {i} {at} {value}" for at, value in readings for i in range(100)])
        fill_memory(at_least=250_000).close()
        answers = [answer(ark, f"{verb} {sensor}") for sensor in range(100)]
        assert set(answers) <= replies, set(answers)

        for subscriber in stalled:
            subscriber.close()
        for sensor, reply in enumerate(answers):
            if reply != "ok\n":
                retry(lambda: finds_room(ark, f"{verb} {sensor}"))
        if verb == "erase":
            check_nothing_is_kept("ark/99")

        retry(lambda: finds_room(ark, "reading 99 300 0"))
        check_drawing(readings, points_until_outage(watcher, "ark/99"), "1")
        watcher.expect("point ark/99 300 0")


def check_nothing_is_kept(name):
    client = Client()
    retry(lambda: finds_room(client, f"subscribe {name} 1 0", f"ok {name}"))
    client.expect(f"outage {name}")
    client.expect(f"live {name}")


a_reading_is_lost_for_lack_of_memory()
erasing_makes_room()
a_home_ends_its_drawings_in_a_full_broker("outage", {"ok\n"})
a_home_ends_its_drawings_in_a_full_broker("erase", {"ok\n", "error full\n"})
for crowd in [(3, 1000, "72h"), (20, 100, "0s"), (14, 100, "72h")]:
    outages_fill_the_outboxes(*crowd)
