#!/usr/bin/env python3
"""Runs the built broker on real sockets, under load and at its limits."""
import math
import random
from concurrent.futures import ThreadPoolExecutor

from clients import (
    check_drawing, points_until_outage, publish, run_checks, running_broker, sign_in, subscribe,
)

HOMES = ["ark", "tern", "coot", "grebe"]
START = 1_700_000_000_000


def settling(seed, count):
    """A depth in millimeters, once a second: 300 mm of settling, a 4 mm swell and some noise."""
    rng = random.Random(seed)
    depths = (
        1500 - 300 * math.exp(-second / 20_000) + 4 * math.sin(second / 50) + rng.uniform(-0.4, 0.4)
        for second in range(count)
    )
    return [(START + 1000 * second, f"{depth:.2f}") for second, depth in enumerate(depths)]


def a_day_of_four_homes():
    pool = ThreadPoolExecutor(16)
    readings = {home: settling(home, 86_400) for home in HOMES}
    drawings = {
        (home, tolerance): pool.submit(
            points_until_outage, subscribe([f"{home}/depth"], tolerance), f"{home}/depth"
        )
        for home in HOMES
        for tolerance in ["1", "10", "50"]
    }
    stalled = subscribe([f"{home}/depth" for home in HOMES], "0")
    list(pool.map(lambda home: publish(sign_in(home), "depth", readings[home]), HOMES))

    for (home, tolerance), drawing in drawings.items():
        points = drawing.result()
        check_drawing(readings[home], points, tolerance)
        print(f"{home} at {tolerance} mm: {len(points)} points")
        assert len(points) < {"1": 2000, "10": 20, "50": 6}[tolerance], (tolerance, len(points))
    assert stalled.lines.readlines()[-1] == "error too_slow\n"


def the_most_tolerances():
    tolerances = [f"{1 + step / 100:.2f}" for step in range(1000)]
    subscribers = [subscribe(["ark/tilt"], tolerance) for tolerance in tolerances]
    readings = settling(0, 1000)
    publish(sign_in("ark"), "tilt", readings)
    for tolerance, subscriber in zip(tolerances, subscribers):
        check_drawing(readings, points_until_outage(subscriber, "ark/tilt"), tolerance)
        subscriber.close()


def the_most_subscriptions():
    sensors = [str(number).zfill(64) for number in range(1000)]
    names = [f"swan/{sensor}" for sensor in sensors]
    subscriber, home = subscribe(names, "1000000000"), sign_in("swan")
    readings = [(0, "-1000000000"), (1, "999999999.999999"), (2, "1000000000")]
    for sensor in sensors:
        publish(home, sensor, readings)
    for name in names:
        check_drawing(readings, points_until_outage(subscriber, name), "1000000000")


def a_shutdown(server):
    subscriber, home = subscribe(["grebe/tilt"], "1"), sign_in("grebe")
    home.send(["reading tilt 1 0", "reading tilt 2 0.5"])
    home.expect("ok")
    home.expect("ok")
    server.terminate()
    for line in ["point grebe/tilt 1 0", "point grebe/tilt 2 0.5", "outage grebe/tilt"]:
        subscriber.expect(line)
    assert subscriber.lines.read() == ""
    assert server.wait(10) == 0


with running_broker(HOMES + ["swan"]) as server:
    # The many connections come first, since the listener paces new ones after a heavy load.
    run_checks(the_most_tolerances, the_most_subscriptions, a_day_of_four_homes)
    a_shutdown(server)
