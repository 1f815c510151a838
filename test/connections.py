#!/usr/bin/env python3
"""Checks that subscribers leave a tenth of the broker's connections for the homes."""
from clients import Client, run, running_broker, sign_in


def ask(line):
    """Returns a new connection that has sent this line, and the first line of the reply."""
    client = Client()
    client.send([line])
    return client, client.lines.readline()


def forty_subscribers_and_four_homes():
    with running_broker(["ark"], STET_MEMORY="128M"):
        inside = [ask("subscribe ark/depth 5") for _ in range(28)]
        for _ in range(12):
            client, reply = ask("subscribe ark/depth 5")
            assert reply == "error full\n" and not is_open(client)
            client.close()

        homes = [sign_in("ark") for _ in range(4)]
        run(homes[0], ["reading depth 1000 1200"])
        for client, reply in inside:
            if reply == "ok ark/depth\n":
                client.expect("outage ark/depth")
                client.expect("point ark/depth 1000 1200")
            else:
                assert reply == "error full\n"
            assert is_open(client)
        for home in homes:
            run(home, ["outage tilt"])


def is_open(subscriber):
    try:
        subscriber.send(["subscribe nameless 5"])
        return subscriber.lines.readline() == "error bad_name\n"
    except ConnectionError:
        return False


forty_subscribers_and_four_homes()
