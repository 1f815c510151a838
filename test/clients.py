"""Starts the built broker for a script, and plays its homes and subscribers on real sockets.

PROGRAM is the broker's path, and PORT is a free port. Every drawing is checked in whole numbers.
"""
import os
import resource
import socket
import subprocess
import sys
import tempfile
import time
from contextlib import contextmanager
from decimal import Decimal
from itertools import islice

PORT = int(os.environ["PORT"])

# The homes whose sensors fill a broker's memory.
OTHERS = [f"home-{number}" for number in range(1000)]

ARK_NAMES = [f"ark/{sensor}" for sensor in range(1000)]


def run_checks(*checks):
    for check in checks:
        started = time.monotonic()
        check()
        print(f"{check.__name__}: {time.monotonic() - started:.1f} s")


def retry(attempt, seconds=20):
    """Calls `attempt` until its result is true, and returns that."""
    deadline = time.monotonic() + seconds
    while not (result := attempt()):
        assert time.monotonic() < deadline, f"it hasn't succeeded in {seconds} s"
        time.sleep(0.05)
    return result


@contextmanager
def running_broker(homes, options=(), max_files=None, **settings):
    """Fails at the end if a panic or a limit has stopped a task, or the log is over 1 MB."""
    _, most_files = resource.getrlimit(resource.RLIMIT_NOFILE)
    resource.setrlimit(resource.RLIMIT_NOFILE, (min(most_files, 4096), most_files))
    tokens = ",".join(f"{home}:{token(home)}" for home in homes)
    log_file = tempfile.TemporaryFile("w+")

    def limit_files():
        resource.setrlimit(resource.RLIMIT_NOFILE, (max_files, max_files))

    server = subprocess.Popen(
        [os.environ["PROGRAM"], "--listen", f"127.0.0.1:{PORT}", *options],
        env={**os.environ, "HOME_TOKENS": tokens, **settings},
        stdout=subprocess.PIPE,
        stderr=log_file,
        preexec_fn=limit_files if max_files else None,
    )
    try:
        assert server.stdout.readline().startswith(b"listening")
        yield server
    finally:
        server.kill()
        server.wait()
        log_file.seek(0)
        log = log_file.read()
        sys.stderr.write(log[:10_000])
    assert "task stopped" not in log and len(log) < 1 << 20


def token(home):
    return f"secret-token-of-the-{home}"


def millionths(text):
    return int(Decimal(text) * 1_000_000)


class Client:
    def __init__(self, receive_buffer=None):
        self.socket = socket.socket()
        if receive_buffer:
            self.socket.setsockopt(socket.SOL_SOCKET, socket.SO_RCVBUF, receive_buffer)
        self.socket.settimeout(60)
        self.socket.connect(("127.0.0.1", PORT))
        self.lines = self.socket.makefile()

    def send(self, commands):
        self.socket.sendall("".join(command + "\n" for command in commands).encode())

    def expect(self, expected):
        line = self.lines.readline()
        assert line == expected + "\n", (line, expected)

    def close(self):
        self.lines.close()
        self.socket.close()


def sign_in(home):
    client = Client()
    client.send([f"publish {token(home)}"])
    client.expect(f"ok {home}")
    return client


def subscribe(names, tolerance, receive_buffer=None):
    client = Client(receive_buffer)
    client.send(f"subscribe {name} {tolerance}" for name in names)
    for name in names:
        client.expect(f"ok {name}")
        client.expect(f"outage {name}")
    return client


class QuickSubscriber:
    """Has `cat` read its events into a file, until the broker closes the connection."""

    def __init__(self, names, tolerance):
        client = subscribe(names, tolerance, receive_buffer=4 << 20)
        client.socket.setblocking(True)
        self.file = tempfile.TemporaryFile("w+")
        self.cat = subprocess.Popen(
            ["cat"], stdin=client.socket, stdout=self.file, stderr=subprocess.DEVNULL
        )
        client.close()

    def text(self):
        self.cat.wait(60)
        with self.file:
            self.file.seek(0)
            return self.file.read()


def publish(client, sensor, readings):
    """Publishes the readings, and then an outage."""
    run(client, [f"reading {sensor} {at} {value}" for at, value in readings] + [f"outage {sensor}"])


def run(client, commands):
    """Sends a home's commands in batches. Each has to be accepted."""
    commands = iter(commands)
    while batch := list(islice(commands, 1000)):
        client.send(batch)
        replies = client.lines.read(3 * len(batch))
        assert replies == "ok\n" * len(batch), replies.replace("ok\n", "")


def answer(client, command):
    client.send([command])
    return client.lines.readline()


def finds_room(client, command, accepted="ok"):
    """Returns whether the command was accepted. It may be refused only as `full`."""
    reply = answer(client, command)
    assert reply in [accepted + "\n", "error full\n"], reply
    return reply != "error full\n"


def add_sensors(home, name_size):
    """Publishes one reading for each of 1,000 sensors, and returns how many were accepted."""
    home.send(f"reading {sensor:0{name_size}} 1000 0" for sensor in range(1000))
    replies = [home.lines.readline() for _ in range(1000)]
    assert set(replies) <= {"ok\n", "error full\n"}, set(replies)
    return replies.count("ok\n")


def fill_memory(name_size=64, at_least=0, most_homes=600):
    """The other homes add sensors until one has all of its readings refused, and that's returned."""
    accepted = 0
    for name in OTHERS[:most_homes]:
        home = sign_in(name)
        added = add_sensors(home, name_size)
        if added == 0:
            print(f"full after {accepted} sensors")
            assert accepted >= at_least, "the broker has room for more than that"
            return home  # It stays connected, since the memory that it holds counts too.
        accepted += added
        home.close()
    raise AssertionError("it never filled up")


def crowd_of_tolerances():
    """120 subscribers that follow all of the ark's sensors, and haven't been sent reading 2."""
    subscribers = [subscribe(ARK_NAMES, tolerance) for tolerance in range(1, 121)]
    run(sign_in("ark"), [f"reading {sensor} {at} 0" for at in (1, 2) for sensor in range(1000)])
    return subscribers


def zigzag(count):
    """Readings that leave the range open at a tolerance of 1, though each has to be a point."""
    return [(at, str((-1) ** at if at else 0)) for at in range(count)]


def points_until_outage(client, name):
    points = []
    while (words := client.lines.readline().split()) != ["outage", name]:
        assert words[:2] == ["point", name], words
        points.append((int(words[2]), millionths(words[3])))
    return points


def check_drawing(readings, points, tolerance):
    exact = [(at, millionths(value)) for at, value in readings]
    position = {reading: index for index, reading in enumerate(exact)}
    indexes = [position[point] for point in points]
    assert indexes[0] == 0 and indexes[-1] == len(exact) - 1
    limit = millionths(tolerance)
    for first, last in zip(indexes, indexes[1:]):
        assert first < last
        (t0, v0), (t1, v1) = exact[first], exact[last]
        for at, value in exact[first:last]:
            assert abs(v0 * (t1 - at) + v1 * (at - t0) - value * (t1 - t0)) <= limit * (t1 - t0)
