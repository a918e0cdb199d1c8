#!/usr/bin/env python3
"""Checks the built server on real sockets and a real disk."""
import contextlib
import os
import random
import selectors
import subprocess
import time
from concurrent.futures import ThreadPoolExecutor

from harness import (
    MIB, Client, ask_operator, connections_let_in, refusal, server, small_server, write,
)


def shares(callers, total=80 * MIB):
    """Runs (address, connections) pairs together, and returns the fraction that each receives."""
    selector, clients = selectors.DefaultSelector(), []
    version = Client().version("huge")
    for number, (address, connections) in enumerate(callers):
        for _ in range(connections):
            clients.append(Client(address))
            selector.register(clients[-1].socket, selectors.EVENT_READ, number)
    for place, client in enumerate(clients):
        client.send(f"GET {version} {place << 30} {1 << 30} huge")

    # The first stretch isn't measured, since not everyone had started.
    for goal in (total // 8, total):
        received = [0] * len(callers)
        while sum(received) < goal:
            for key, _ in selector.select():
                data = key.fileobj.recv(MIB)
                assert data, "the server hung up"
                received[key.data] += len(data)
    for client in clients:
        client.close()
    return [count / sum(received) for count in received]


def assert_shares(callers, expected):
    found = shares(callers)
    assert all(abs(a - b) < 0.03 for a, b in zip(found, expected)), (found, expected)


@contextlib.contextmanager
def downloading(client):
    """Has the client fetch all that it's given, in a process of its own."""
    client.send(f"GET {client.version('huge')} 0 {1 << 40} huge")
    client.socket.setblocking(True)  # cat expects that.
    reader = subprocess.Popen(["cat"], stdin=client.socket, stdout=subprocess.DEVNULL)
    try:
        yield
    finally:
        reader.kill()
        reader.wait()
        client.close()


@contextlib.contextmanager
def cores_kept_awake():
    """Spins on whatever time is spare, since a busy host is slow to wake a virtual core."""
    def at_lowest_priority():
        os.sched_setscheduler(0, os.SCHED_IDLE, os.sched_param(0))

    command = ["timeout", "60", "sh", "-c", "while :; do :; done"]
    cores = os.sched_getaffinity(0)
    spinners = [subprocess.Popen(command, preexec_fn=at_lowest_priority) for _ in cores]
    try:
        yield
    finally:
        for spinner in spinners:
            spinner.terminate()
        for spinner in spinners:
            spinner.wait()


def hundreds_of_connections_gain_nothing():
    with server("--rate", 20 * MIB):
        assert_shares([("127.0.1.1", 1), ("127.0.1.2", 500), ("127.0.2.1", 1)], [0.25, 0.25, 0.5])


def one_caller_cannot_take_every_place():
    with small_server():
        held = connections_let_in("127.0.1.1", 300)
        assert 100 <= len(held) < 300
        for i in range(2, 12):
            for address in [f"127.0.1.{i}", f"127.0.{i}.1"]:
                held.append(Client(address))
                assert held[-1].get("huge", 0, 1) == b"\0"


def nor_can_its_connections_that_are_closing():
    """The server waits for a refused connection to stop sending before it closes it."""
    with small_server():
        held = []
        for _ in range(300):
            # The listener resets some of a flood that it refuses, at times before connect returns.
            with contextlib.suppress(ConnectionResetError):
                held.append(Client("127.0.1.1"))
            for client in held:
                with contextlib.suppress(OSError):
                    client.send("nonsense")
        newcomers = [connections_let_in(f"127.0.{i}.1", 1) for i in range(2, 22)]
        assert all(newcomers)


def a_connection_that_ends_frees_its_place():
    with small_server():
        for client in connections_let_in("127.0.1.1", 300):
            client.close()
        deadline = time.monotonic() + 30
        while len(connections_let_in("127.0.1.1", 100)) < 100:
            assert time.monotonic() < deadline


def in_any_crowd_only_many_callers_can_keep_one_out():
    """Connections alone never do, and a few networks can't keep another out with their callers."""
    for seed in range(12):
        rng, held = random.Random(seed), {}
        networks, hosts, greed = 1 + seed % 3, [3, 254][seed % 2], [1, 300][seed // 6]
        crowd = [(rng.randrange(networks), rng.randint(1, hosts)) for _ in range(400)]
        with small_server():
            for network, host in crowd + [(network, 1) for network in range(3, 7)]:
                wanted = rng.choice([1, greed, rng.randint(1, 40)])
                clients = connections_let_in(f"127.1.{network}.{host}", wanted)
                if clients or (network, host) in held:
                    held.setdefault((network, host), []).extend(clients)
                else:
                    assert len(held) >= 25, (seed, f"{len(held)} callers kept one out")
                    assert any(network == other for other, _ in held), (seed, "a network is out")


def parallel_ranges_and_resumes_are_not_repetition():
    contents = os.urandom(24 * MIB + 123)
    write("image", contents)
    rng = random.Random(1)
    cuts = sorted({0, len(contents), *(rng.randrange(len(contents)) for _ in range(40))})
    spans = list(zip(cuts, cuts[1:]))
    rng.shuffle(spans)

    def fetch_with_two_breaks(span):
        start, end = span
        for _ in range(2):
            if start < end:
                with contextlib.closing(Client("127.0.1.1")) as client:
                    piece = next(client.pieces("image", start, end - start))
                assert piece == contents[start : start + len(piece)]
                start += len(piece)
        if start < end:
            assert Client("127.0.1.1").get("image", start, end - start) == contents[start:end]

    with server("--rate", 200 * MIB, "--slow-after", 1), ThreadPoolExecutor(8) as pool:
        list(pool.map(fetch_with_two_breaks, spans))
        assert ask_operator("WHY 127.0.1.1") == [
            ["CALLER", "127.0.1.1/32", "normal", "repeated=0", "threshold=1"]
        ]


def a_repeater_is_slowed_with_evidence():
    write("index", size=MIB)
    with server("--rate", 20 * MIB):
        repeater = Client("127.0.3.1")
        for _ in range(66):
            repeater.get("index", 0, MIB)
        assert ask_operator("SLOWED") == []
        repeater.get("index", 0, MIB)
        [summary, part] = ask_operator("WHY 127.0.3.1")
        assert ask_operator("SLOWED") == [summary] and summary[2] == "slowed"
        assert part[2:4] == [f"repeated={64 * MIB}", f"sent={67 * MIB}"] and part[-1] == "name=index"
        assert_shares([("127.0.1.1", 1), ("127.0.3.1", 30)], [8 / 9, 1 / 9])


def a_flood_of_counts_fits_in_memory_and_hides_nothing():
    with server("--rate", 2_000_000_000, STET_MEMORY="32M"):
        client = Client()
        for _ in range(70):
            client.get("huge", 0, MIB)
        version = client.version("huge")
        for first in range(1, 300_000, 500):
            parts = range(first, first + 500)
            client.send("\n".join(f"GET {version} {part * MIB} 1 huge" for part in parts))
            for _ in parts:
                assert client.reply()[0] == "DATA" and client.input.read(1) == b"\0"
        assert [line[3] for line in ask_operator("SLOWED")] == [f"repeated={67 * MIB}"]


def the_rate_is_kept():
    with server("--rate", 20 * MIB):
        began = time.monotonic()
        Client().get("huge", 0, 21 * MIB)
        assert time.monotonic() - began >= 1


def a_fast_server_leaves_a_gap_after_each_piece():
    """A prompt caller's replies should come one piece apart, which is under half a millisecond.

    The rival is slowed to make its pieces small. Full ones would need a rate that a development
    build can't keep up with, and then it would leave no gaps.

    A busy machine makes some of them late, and a stalled rival makes some early. But a server that
    sends its pieces in a row gives hardly any at that interval, so most of them have to be.
    """
    rate = 20_000_000
    piece_time = 8192 / rate
    with server("--rate", rate, "--retries", 0, "--slow-after", 1):
        me, rival = Client("127.0.1.1"), Client("127.0.2.1")
        for _ in range(2):
            rival.get("huge", 0, MIB)
        with downloading(rival), cores_kept_awake():
            deadline, on_time = time.monotonic() + 30, 0
            while on_time <= 250:
                assert time.monotonic() < deadline, f"{on_time} of 500 came one piece apart"
                times = [me.version("huge") and time.monotonic() for _ in range(501)]
                on_time = sum(0.75 < (b - a) / piece_time < 1.25 for a, b in zip(times, times[1:]))


def short_replies_and_refusals_pay_for_their_turns():
    """Sixteen go with each of a rival's pieces, so 160 have to wait for at least eight of those."""
    with server("--rate", MIB), downloading(Client("127.0.2.1")):
        time.sleep(0.5)  # The rival uses up the burst.
        for request in ["STAT huge", "STAT nothing", "GET stale 0 1 huge"]:
            flooder, began = Client("127.0.1.1"), time.monotonic()
            flooder.send("\n".join([request] * 160))
            assert all(flooder.input.readline() for _ in range(160))
            assert time.monotonic() - began >= 8 * 65_536 / MIB, request


def a_range_never_mixes_versions():
    # The file is far larger than a socket's buffers, so most of it is read after the change.
    size = 128 * MIB
    with server("--rate", 2_000_000_000):
        write("moving", size=size)
        pieces = Client().pieces("moving", 0, size)
        next(pieces)
        write("new", b"\1" * size)
        os.rename("files/new", "files/moving")
        assert all(1 not in piece for piece in pieces)

        pieces = Client().pieces("moving", 0, size)
        next(pieces)
        with open("files/moving", "r+b") as file:
            file.seek(size - 1)
            file.write(b"\2")
        assert refusal(lambda: list(pieces)) == "changed"


def a_change_that_keeps_the_time_is_noticed():
    def version_once_backdated():
        os.utime("files/synced", (0, 0))
        return Client().version("synced")

    with server("--rate", MIB):
        write("synced", b"old")
        first = version_once_backdated()
        write("new", b"new")
        os.rename("files/new", "files/synced")
        replaced = version_once_backdated()
        write("synced", b"longer")
        assert len({first, replaced, version_once_backdated()}) == 3


def outside_links_and_pipes_are_not_served():
    open("secret", "w").close()
    os.symlink("../secret", "files/link")
    os.symlink("..", "files/up")
    os.mkfifo("files/pipe")
    with server("--rate", MIB):
        for name in ["link", "up/secret", "pipe", os.path.abspath("secret"), "x" * 4195]:
            assert refusal(lambda: Client().version(name)) == "not_found", name


def a_missing_root_is_unavailable():
    with server("--rate", MIB):
        os.rename("files", "away")
        assert refusal(lambda: Client().version("huge")) == "unavailable"
        os.rename("away", "files")
        assert Client().get("huge", 0, 1) == b"\0"


def the_largest_offsets_and_names_work():
    name = "/".join(["d" * 250] * 15)
    os.makedirs(f"files/{name}")
    write(f"{name}/end", b"deep")
    with server("--rate", MIB):
        assert Client().get(f"{name}/end", 0, 4) == b"deep"
        assert Client().get("huge", (1 << 40) - 3, 3) == bytes(3)
        assert refusal(lambda: Client().get("huge", 2**64 - 1, 2**64 - 1)) == "bad_range"


os.mkdir("files")
write("huge", size=1 << 40)  # It's sparse, and takes no room.
for check in [
    hundreds_of_connections_gain_nothing,
    one_caller_cannot_take_every_place,
    nor_can_its_connections_that_are_closing,
    a_connection_that_ends_frees_its_place,
    in_any_crowd_only_many_callers_can_keep_one_out,
    parallel_ranges_and_resumes_are_not_repetition,
    a_repeater_is_slowed_with_evidence,
    a_flood_of_counts_fits_in_memory_and_hides_nothing,
    the_rate_is_kept,
    a_fast_server_leaves_a_gap_after_each_piece,
    short_replies_and_refusals_pay_for_their_turns,
    a_range_never_mixes_versions,
    a_change_that_keeps_the_time_is_noticed,
    outside_links_and_pipes_are_not_served,
    a_missing_root_is_unavailable,
    the_largest_offsets_and_names_work,
]:
    print(check.__name__, flush=True)
    check()
