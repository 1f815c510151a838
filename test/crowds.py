#!/usr/bin/env python3
"""Checks that what other subscribers do can't cost a client its service.

These need the built broker, since they're about the memory that one change takes.
"""
from itertools import product

from clients import (
    ARK_NAMES, Client, answer, check_drawing, crowd_of_tolerances, points_until_outage, publish,
    retry, run, run_checks, running_broker, sign_in, subscribe, zigzag,
)


def first_event(name, tolerance):
    client = Client()
    client.send([f"subscribe {name} {tolerance}"])
    client.expect(f"ok {name}")
    event = client.lines.readline()
    client.close()
    return event


def a_subscriber_leaves_a_crowd():
    with running_broker(["ark"]):
        subscribers = crowd_of_tolerances()
        subscribers[0].close()

        # Only once its feeds are closed does a newcomer at its tolerance get the newest reading.
        names = [ARK_NAMES[0], ARK_NAMES[-1]]
        retry(lambda: all(first_event(name, 1) == f"point {name} 2 0\n" for name in names))


def a_home_is_watched_by_a_crowd():
    """Each way to release the longest run of the longest lines, to each kind of crowd."""
    home, sensor = "h" * 64, "s" * 64
    name, unsent = f"{home}/{sensor}", zigzag(256)
    causes = {
        "an outage": unsent,
        "a jump": unsent + [(256, "9")],
        "a full lookahead": zigzag(300),
        "a gap": unsent + [(100_000, "0")],
    }
    crowds = {
        "one tolerance": ["1"] * 1000,
        "the most tolerances": [f"1.{step:06}" for step in range(1000)],
    }
    for (cause, readings), (crowd, tolerances) in product(causes.items(), crowds.items()):
        print(f"{cause}, at {crowd}")
        with running_broker([home]):
            subscribers = [subscribe([name], tolerance) for tolerance in tolerances]
            publish(sign_in(home), sensor, readings)
            for subscriber, tolerance in list(zip(subscribers, tolerances))[::111]:
                points = points_until_outage(subscriber, name)
                if cause == "a gap":
                    points += points_until_outage(subscriber, name)
                check_drawing(readings, points, tolerance)


def a_log_is_corrected_before_a_crowd():
    """The erasure releases a full lookahead at 900 tolerances, and newcomers take the other 100."""
    name, tolerances = "ark/depth", [f"1.{step:06}" for step in range(900)]
    false_log, true_log = zigzag(256), [(at, "7") for at in range(300)]
    with running_broker(["ark"]):
        ark = sign_in("ark")
        veterans = [subscribe([name], tolerance) for tolerance in tolerances]
        run(ark, [f"reading depth {at} {value}" for at, value in false_log] + ["erase depth"])
        newcomers = [subscribe([name], tolerance) for tolerance in tolerances[::9]]
        publish(ark, "depth", true_log)
        for veteran, tolerance in list(zip(veterans, tolerances))[::111]:
            check_drawing(false_log, points_until_outage(veteran, name), tolerance)
            check_drawing(true_log[256:], points_until_outage(veteran, name), tolerance)
        for newcomer in newcomers:
            assert points_until_outage(newcomer, name) == [(0, 7_000_000), (299, 7_000_000)]


def newcomers_count_as_a_tolerance():
    """They'd need a feed of their own if the erased sensor went back in time."""
    name = "ark/depth"
    with running_broker(["ark"], STET_MEMORY="8G"):
        ark, veterans = sign_in("ark"), [Client() for _ in range(999)]
        run(ark, ["reading depth 6000 1231"])
        for tolerance, veteran in enumerate(veterans):
            assert answer(veteran, f"subscribe {name} {tolerance}") == f"ok {name}\n"
        run(ark, ["erase depth"])
        newcomers = [subscribe([name], 5) for _ in range(2)]
        assert answer(Client(), f"subscribe {name} 6") == "error too_many_tolerances\n"

        run(ark, ["reading depth 1000 120"])
        for newcomer in newcomers:
            newcomer.expect(f"point {name} 1000 120")
        for veteran in veterans:
            veteran.expect(f"point {name} 6000 1231")
            veteran.expect(f"outage {name}")
            assert answer(veteran, f"subscribe {name} 0") == "error already_subscribed\n"


run_checks(
    a_subscriber_leaves_a_crowd,
    a_home_is_watched_by_a_crowd,
    a_log_is_corrected_before_a_crowd,
    newcomers_count_as_a_tolerance,
)
