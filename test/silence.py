#!/usr/bin/env python3
"""Checks that a broker that's nearly full carries on when all of its sensors fall silent."""
import time

from clients import add_sensors, answer, run, running_broker, sign_in, subscribe

OTHERS = [f"home-{number}" for number in range(340)]


def many_sensors_fall_silent(outage_after=5, seconds=10):
    names = [f"home-0/{sensor:064}" for sensor in range(100)]
    options = ["--outage-after", f"{outage_after}s"]
    with running_broker(["ark"] + OTHERS, options, STET_MEMORY="128M"):
        owner, watcher, ark = subscribe(["ark/depth"], 5), subscribe(names, 5), sign_in("ark")
        for home in OTHERS:
            add_sensors(home, 64)

        # The readings are level, so only the ends of each run of them are points.
        expected, latest = [], None
        for at in range(1000, 1000 * (seconds + 1), 1000):
            reply = answer(ark, f"reading depth {at} 0")
            assert reply in ["ok\n", "error full\n"], reply
            if reply == "error full\n":
                expected += ending(expected, latest)
            elif latest is None:
                expected.append(f"point ark/depth {at} 0")
            latest = at if reply == "ok\n" else None
            time.sleep(1)

        run(ark, ["outage depth"])
        for line in expected + ending(expected, latest):
            owner.expect(line)
        for name in names:
            watcher.expect(f"point {name} 1000 0")
        assert {watcher.lines.readline() for _ in names} == {f"outage {name}\n" for name in names}


def ending(sent, latest):
    """The lines that an outage adds to the ark's level drawing."""
    if latest is None:
        return []
    point = f"point ark/depth {latest} 0"
    return [point, "outage ark/depth"][sent[-1] == point:]


many_sensors_fall_silent()
