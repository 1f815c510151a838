#!/usr/bin/env python3
"""Checks the memory that the sensors' histories really take."""
import random
import time

from clients import Client, run, running_broker, sign_in

LIMIT = 128 << 20


def resident(server):
    with open(f"/proc/{server.pid}/statm") as numbers:
        return int(numbers.read().split()[1]) * 4096


def three_days_of_one_sensor():
    with running_broker(["ark"]) as server:
        ark = sign_in("ark")
        run(ark, (f"reading depth {at} 0" for at in range(0, 1_000_000, 1000)))
        before = resident(server)
        run(ark, (f"reading depth {1000 * second} 0" for second in range(1000, 3 * 259_200)))
        print(f"three days take {resident(server) - before} bytes")
        assert resident(server) - before < 5_200_000


def histories_stay_within_a_quarter(home_count, sensor_count):
    """The sensors take turns at random, until they've published a half more than fits."""
    names, rng = [f"home-{number}" for number in range(home_count)], random.Random(1)
    with running_broker(names, ["--outage-after", "1h"], STET_MEMORY="128M") as server:
        homes = [sign_in(name) for name in names]
        for home in homes:
            run(home, (f"reading {sensor} 0 0" for sensor in range(sensor_count)))
        before, started = resident(server), time.monotonic()
        for first in range(1, 2_500_000, 1000):
            times = range(first, first + 1000)
            run(rng.choice(homes), (f"reading {rng.randrange(sensor_count)} {at} 0" for at in times))
        used, seconds = resident(server) - before, time.monotonic() - started
        print(f"{home_count * sensor_count} sensors take {used} bytes, after {seconds:.1f} s")
        assert used < LIMIT // 4


def stalled_pasts_hold_nothing_that_is_forgotten():
    with running_broker(["ark"], ["--history", "200s"]) as server:
        ark, sensor, stalled = sign_in("ark"), "s" * 64, []
        for first in range(0, 5_000_000, 1_000_000):
            run(ark, (f"reading {sensor} {first + at} {at % 2}" for at in range(200_000)))
            if first == 0:
                before = resident(server)
            stalled.append(Client())
            stalled[-1].send([f"subscribe ark/{sensor} 0 0"])
            stalled[-1].expect(f"ok ark/{sensor}")
            time.sleep(0.3)
        used = resident(server) - before
        print(f"five stalled pasts take {used} bytes")
        assert used < 8_000_000, "the four forgotten histories would take 14 MB"


def erased_sensors_hold_nothing():
    """Each has a stalled past, and then a great many are published once and erased."""
    with running_broker(["ark"]) as server:
        ark, stalled = sign_in("ark"), []
        for number in range(5):
            sensor = f"{number:064}"
            run(ark, (f"reading {sensor} {at} {at % 2}" for at in range(200_000)))
            if number == 0:
                before = resident(server)
            stalled.append(Client())
            stalled[-1].send([f"subscribe ark/{sensor} 0 0"])
            stalled[-1].expect(f"ok ark/{sensor}")
            run(ark, [f"erase {sensor}"])
        run(ark, (line for i in range(200_000) for line in [f"reading {i} 0 0", f"erase {i}"]))
        used = resident(server) - before
        print(f"the erased sensors take {used} bytes")
        assert used < 8_000_000, "the last four histories would take 14 MB, and the names 50 MB"


three_days_of_one_sensor()
erased_sensors_hold_nothing()
stalled_pasts_hold_nothing_that_is_forgotten()
for home_count, sensor_count in [(1, 1), (1, 1000), (10, 1000)]:
    histories_stay_within_a_quarter(home_count, sensor_count)
