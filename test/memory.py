#!/usr/bin/env python3
"""Checks that subscribers can't use up the memory that a home's readings need."""
from clients import Client, run, running_broker, sign_in, zigzag


def join_until_full(subscriptions_of):
    """Adds subscribers that then stop reading, until one is refused as `full`."""
    subscribers = []
    while True:
        client = Client()
        subscribers.append(client)
        for name, tolerance in subscriptions_of(len(subscribers)):
            client.send([f"subscribe {name} {tolerance}"])
            reply = client.lines.readline()
            if reply == "error full\n":
                return subscribers
            assert reply == f"ok {name}\n", reply
            client.expect(f"outage {name}")


with running_broker(["a"], STET_MEMORY="128M"):
    home = sign_in("a")
    crowd = join_until_full(lambda n: [(f"a/{sensor}", f"1.{n:06}") for sensor in range(1000)])
    run(home, [f"reading {i} {at} {value}" for at, value in zigzag(256) for i in range(1000)])
