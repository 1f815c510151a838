#!/usr/bin/env python3
"""Checks that a broker that's full, or nearly so, carries on when its sensors fall silent."""
import time

from clients import (
    OTHERS, Client, add_sensors, answer, check_drawing, fill_memory, points_until_outage, run,
    running_broker, sign_in, subscribe, zigzag,
)


def many_sensors_fall_silent(outage_after=5, seconds=10):
    names = [f"home-0/{sensor:064}" for sensor in range(100)]
    options = ["--outage-after", f"{outage_after}s"]
    with running_broker(["ark"] + OTHERS, options, STET_MEMORY="128M"):
        owner, watcher, ark = subscribe(["ark/depth"], 5), subscribe(names, 5), sign_in("ark")
        for home in map(sign_in, OTHERS[:340]):
            add_sensors(home, 64)
            home.close()

        # The readings are level, so only the ends of each run of them are points.
        expected, latest = [], None
        for at in range(1000, 1000 * (seconds + 1), 1000):
            reply = answer(ark, f"reading depth {at} 0")
            assert reply in ["ok\n", "error full\n"], reply
            if reply == "error full\n":
                expected += ending(expected, latest)
            elif latest is None:
                expected.append(f"point ark/depth {at} 0")
            latest = at if reply == "ok\n" else None
            time.sleep(1)

        run(ark, ["outage depth"])
        for line in expected + ending(expected, latest):
            owner.expect(line)
        for name in names:
            watcher.expect(f"point {name} 1000 0")
        assert {watcher.lines.readline() for _ in names} == {f"outage {name}\n" for name in names}


def ending(sent, latest):
    """The lines that an outage adds to the ark's level drawing."""
    if latest is None:
        return []
    point = f"point ark/depth {latest} 0"
    return [point, "outage ark/depth"][sent[-1] == point:]


def every_drawing_ends(megabytes, name_size, stalled_count):
    """The homes fill the broker, and then the timers fill the stalled subscribers' outboxes."""
    sensors, readings = [f"{sensor:064}" for sensor in range(100)], zigzag(256)
    names = [f"ark/{sensor}" for sensor in sensors]
    options = ["--outage-after", "2s", "--history", "0s"]
    with running_broker(["ark"] + OTHERS, options, STET_MEMORY=f"{megabytes}M"):
        stalled = [subscribe(names, 1) for _ in range(stalled_count)]
        watchers, ark = {name: subscribe([name], 1) for name in names[::99]}, sign_in("ark")
        run(ark, [f"reading {sensor} {at} {value}" for sensor in sensors for at, value in readings])
        fill_memory(name_size).close()

        for name, watcher in watchers.items():
            check_drawing(readings, points_until_outage(watcher, name), "1")
        assert answer(Client(), "subscribe ark/depth 1") in ["ok ark/depth\n", "error full\n"]
        run(ark, [f"erase {sensor}" for sensor in sensors])
        for subscriber in stalled:
            assert subscriber.lines.readlines()[-1] == "error too_slow\n"


many_sensors_fall_silent()

# The table of sensors grows in steps, and these limits fall at each place in one.
for megabytes in range(48, 56):
    every_drawing_ends(megabytes, name_size=3, stalled_count=0)
for crowd in [(48, 3, 6), (48, 64, 0), (128, 3, 22), (128, 64, 22)]:
    every_drawing_ends(*crowd)
