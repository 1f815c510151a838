#!/usr/bin/env python3
"""Checks the limit on connections, and that subscribers leave a tenth of them for the homes."""
from concurrent.futures import ThreadPoolExecutor
from contextlib import suppress
from itertools import product

from clients import Client, finds_room, retry, run, running_broker, sign_in, token

LIMITS = [
    {"STET_MEMORY": "40M"},
    {"STET_MEMORY": "76M"},
    {"STET_MEMORY": "128M"},
    {"max_files": 64},
    {"max_files": 200},
]

# What each subscriber sends again and again after its first line, whatever it's told, and whether
# it may stay.
HABITS = {
    "quiet": (None, True),
    "subscribing": ("subscribe ark/depth 5", True),
    "a bad command": ("hello", False),
    "a long line": ("x" * 600, False),
}


def connect_with(line):
    """Returns a new connection that has sent this line, and the first line of the reply."""
    client = Client()
    client.send([line])
    return client, client.lines.readline()


def every_connection_is_taken():
    """A newcomer is told so, and those who are in carry on."""
    with running_broker(["ark"], STET_MEMORY="128M"):
        homes = [sign_in("ark") for _ in range(32)]
        assert Client().lines.read() == "error full\n"
        run(homes[0], ["reading depth 1 0"])


def forty_subscribers_and_four_homes():
    with running_broker(["ark"], STET_MEMORY="128M"):
        inside = [connect_with("subscribe ark/depth 5") for _ in range(28)]
        for _ in range(12):
            client, reply = connect_with("subscribe ark/depth 5")
            assert reply == "error full\n" and not is_open(client)
            client.close()

        homes = [sign_in("ark") for _ in range(4)]
        run(homes[0], ["reading depth 1000 1200"])
        for client, reply in inside:
            if reply == "ok ark/depth\n":
                client.expect("outage ark/depth")
                client.expect("point ark/depth 1000 1200")
            else:
                assert reply == "error full\n"
            assert is_open(client)
        for home in homes:
            run(home, ["outage tilt"])

        # Each newcomer takes the place of one that had a subscription, and gets one too.
        newcomers = []
        for client, reply in inside:
            if reply == "ok ark/depth\n":
                client.close()
                newcomers.append(retry(subscribe_if_there_is_room, seconds=5))


def subscribe_if_there_is_room():
    client = Client()
    if finds_room(client, "subscribe ark/depth 5", "ok ark/depth"):
        return client
    client.close()
    return None


def is_open(subscriber):
    try:
        subscriber.send(["subscribe nameless 5"])
        return subscriber.lines.readline() == "error bad_name\n"
    except ConnectionError:
        return False


def homes_that_fit(before_each=lambda: None):
    homes = []
    while True:
        before_each()
        home, reply = connect_with(f"publish {token('ark')}")
        if reply == "error full\n":
            return len(homes)
        assert reply == "ok ark\n", reply
        homes.append(home)


def homes_come_after_a_crowd(limit, habit, stays):
    with running_broker(["ark"], **limit):
        room = homes_that_fit()

    with running_broker(["ark"], **limit):
        crowd = []

        def carry_on():
            for subscriber in crowd if habit else []:
                with suppress(ConnectionError):
                    subscriber.send([habit])

        for _ in range(room + 10):
            crowd.append(connect_with("subscribe ark/depth 5")[0])
            carry_on()

        # Subscribers that stay get all of their share. Those that are cut off give theirs back.
        left, kept = homes_that_fit(carry_on), room - room * 9 // 10
        assert left == kept if stays else left >= kept, (room, left)


def subscribers_race_for_the_last_seat():
    with running_broker(["ark"], STET_MEMORY="128M"):
        inside = [connect_with("subscribe ark/depth 5") for _ in range(27)]
        racers = [Client() for _ in range(5)]
        list(ThreadPoolExecutor(5).map(lambda racer: racer.send(["subscribe a/b 5"]), racers))
        for racer in racers:
            racer.expect("error full")  # The winner's subscription is refused for lack of memory.
        assert sum(map(is_open, racers)) == 1
        assert all(is_open(client) for client, reply in inside if reply == "error full\n")
        assert homes_that_fit() == 4


every_connection_is_taken()
forty_subscribers_and_four_homes()
subscribers_race_for_the_last_seat()
for limit, (description, (habit, stays)) in product(LIMITS, HABITS.items()):
    print(f"{limit}, {description}")
    homes_come_after_a_crowd(limit, habit, stays)
