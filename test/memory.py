#!/usr/bin/env python3
"""Checks that subscribers can't use up the memory that a home's readings need."""
from clients import Client, run, running_broker, sign_in, zigzag


def join_until_full(subscriptions_of):
    """Adds subscribers that then stop reading, until one is refused as `full`."""
    subscribers = []
    while True:
        client = Client()
        subscribers.append(client)
        for name, tolerance in subscriptions_of(len(subscribers)):
            client.send([f"subscribe {name} {tolerance}"])
            reply = client.lines.readline()
            if reply == "error full\n":
                return subscribers
            assert reply == f"ok {name}\n", reply
            client.expect(f"outage {name}")


def own_feeds(number):
    return [(f"a/{sensor}", f"1.{number:06}") for sensor in range(1000)]


def one_busy_feed(_):
    return [("a/b", "0")]


def unknown_sensors(number):
    return [(f"{number:064}/{sensor:064}", "0") for sensor in range(999)]


# Each of these crowds joins until the broker is full, in one of the ways that there are to grow.
CROWDS = {
    "outboxes": one_busy_feed,
    "outboxes and names": lambda number: one_busy_feed(number) + unknown_sensors(number),
    "feeds": own_feeds,
    "feeds and outboxes": lambda number: one_busy_feed(number) + own_feeds(number)[:999],
    "a little of each": lambda number: (
        one_busy_feed(number) + own_feeds(number)[:200] + unknown_sensors(number)[:200]
    ),
}

# The longest lookahead in every feed, and then enough of the shortest lines to fill every outbox.
COMMANDS = [f"reading {i} {at} {value}" for at, value in zigzag(257) for i in range(999)] + [
    command for at in range(150_000) for command in [f"reading b {at} 0", "outage b"]
]


def a_crowd_leaves_room(description, history, fewest, more_readings=0):
    with running_broker(["a"], ["--history", history], STET_MEMORY="128M"):
        home = sign_in("a")
        crowd = join_until_full(CROWDS[description])
        print(f"{description}, with a history of {history}: {len(crowd) - 1} subscribers")
        assert len(crowd) > fewest, "the broker has room for more than that"
        run(home, COMMANDS)
        run(home, (f"reading b {150_000 + at} 0" for at in range(more_readings)))


for description in CROWDS:
    a_crowd_leaves_room(description, "0s", fewest=6)

# The crowds that come nearest to the limit also have to leave room for a full history.
for description in ["outboxes", "outboxes and names", "feeds and outboxes"]:
    a_crowd_leaves_room(description, "72h", fewest=4, more_readings=1_300_000)
