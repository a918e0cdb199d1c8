#!/usr/bin/env python3
"""Checks who is let in, and who is put out, when the built server is crowded.

Newcomers come at 20 a second, so the checks run side by side, each with its own server.
"""
import collections
import contextlib
import itertools
import os
import random
import resource
import select
import threading
import time
from concurrent.futures import ProcessPoolExecutor, ThreadPoolExecutor

from harness import MIB, Client, ask_operator, connections_let_in, refusal, server, small_server, write

PLACES = 1269
GREEDY = [f"127.1.{i}.1" for i in range(24)]
NEWCOMERS = [f"127.{2 + i // 250}.{i % 250}.1" for i in range(1500)]


def mirror(*flags):
    return server("--rate", 20 * MIB, *flags, descriptors=4096)


def greedy_callers():
    """The last to come take their first few places from the others."""
    callers = [connections_let_in(address, 48) for address in GREEDY]
    callers = [survivors(clients) for clients in callers]
    assert sum(map(len, callers)) == 946
    return callers


def welcome(addresses, before_crowding=0):
    """Returns a connection from each address, once they've all been answered in time."""
    def arrive(address):
        began, client = time.monotonic(), Client(address)
        assert refusal(lambda: client.version("huge")) is None, f"{address} was kept out"
        assert time.monotonic() - began < 5
        return client

    with ThreadPoolExecutor(100) as pool:
        arrivals = []
        for number, address in enumerate(addresses):
            time.sleep(0.002 if number < before_crowding else 0.05)
            arrivals.append(pool.submit(arrive, address))
        return [arrival.result() for arrival in arrivals]


def has_input(client):
    poller = select.poll()
    poller.register(client.socket, select.POLLIN)
    return bool(poller.poll(0))


def survivors(clients):
    """Returns the idle connections that still work. The others must have been told why not."""
    working = []
    for client in clients:
        if has_input(client):
            assert client.input.read() == b"ERR full\n"
        else:
            assert client.version("huge")
            working.append(client)
    return working


@contextlib.contextmanager
def sending_a_byte_now_and_then(clients):
    is_over = threading.Event()

    def send():
        while not is_over.wait(0.2):
            for client in clients:
                with contextlib.suppress(OSError):
                    client.socket.send(b"x")

    threading.Thread(target=send).start()
    try:
        yield
    finally:
        is_over.set()


def idle_spare_connections_keep_nobody_out():
    with mirror():
        callers = greedy_callers()
        newcomers = welcome(NEWCOMERS[:1000], before_crowding=200)
        held = [len(survivors(clients)) for clients in callers]
        assert min(held) >= 1 and 1000 + sum(held) >= PLACES - PLACES // 16, held
        assert survivors(newcomers) == newcomers


def nor_do_stalled_ones():
    with mirror():
        callers = greedy_callers()
        version = callers[0][0].version("huge")
        for place, client in enumerate(itertools.chain(*callers)):
            client.send(f"GET {version} {place << 30} {1 << 30} huge")
        newcomers = welcome(NEWCOMERS[:1000], before_crowding=200)
        assert survivors(newcomers) == newcomers


def a_second_connection_takes_one_from_whoever_has_most():
    with mirror():
        callers = greedy_callers()
        newcomers = welcome(NEWCOMERS[:100], before_crowding=100) + welcome(NEWCOMERS[:1])
        left = [survivors(clients) for clients in callers]
        [loser] = [i for i in range(24) if left[i] != callers[i]]
        assert len(left[loser]) + 1 == len(callers[loser]) == max(map(len, callers))

        assert connections_let_in(GREEDY[loser], 1) == []
        assert all(survivors(clients) == clients for clients in [*left, newcomers])


def one_caller_cannot_keep_its_own_network_out():
    with mirror("--network", "127.0.0.0/8"):
        held = connections_let_in(GREEDY[0], PLACES)
        newcomers = welcome(NEWCOMERS[:900], before_crowding=450)
        assert survivors(held) and survivors(newcomers) == newcomers


def nobody_loses_their_only_connection(are_silent=False):
    with mirror():
        if are_silent:
            held = [Client(address) for address in NEWCOMERS[:PLACES]]
            time.sleep(6)  # A listener takes a connection for unused after five seconds.
        else:
            held = welcome(NEWCOMERS[:PLACES], before_crowding=PLACES)
        assert connections_let_in(NEWCOMERS[PLACES], 1) == []
        assert survivors(held) == held


def not_even_one_that_has_yet_to_ask():
    nobody_loses_their_only_connection(are_silent=True)


def in_any_crowd_only_spare_connections_are_lost_and_they_keep_nobody_out():
    for seed in range(6):
        rng, held = random.Random(seed), collections.defaultdict(list)
        networks, hosts = [(250, 1), (3, 100), (30, 3)][seed % 3]
        with small_server():
            for _ in range(250):
                address = f"127.1.{rng.randrange(networks)}.{rng.randint(1, hosts)}"
                for _ in range(rng.choice([1, 1, 2, rng.randint(1, 40)])):
                    mine, most = len(held[address]), max(map(len, held.values()))
                    clients = connections_let_in(address, 1)
                    assert clients or mine >= 8 or most < mine + 2, (seed, mine, most)
                    for others in held.values():
                        for client in filter(has_input, others[:]):
                            assert clients and len(others) == most >= mine + 2, (seed, mine, most)
                            assert client.input.read() == b"ERR full\n"
                            client.close()
                            others.remove(client)
                    held[address] += clients
                    if not clients:
                        break


def being_put_out_uses_no_retries():
    contents = os.urandom(48 * MIB)
    write("image", contents)
    copy = bytearray(len(contents))

    def fetch(client, ranges):
        """Keeps four requests ahead of its reading. Returns the ranges that didn't come."""
        requests = (f"GET {version} {start} {end - start} image" for start, end in ranges)
        for done, (start, end) in enumerate(ranges):
            for request in itertools.islice(requests, 1 if done else 4):
                client.send(request)
            while start < end:
                line = client.input.readline()
                if line == b"ERR full\n":
                    assert client.input.read() == b""
                    return [(start, end), *ranges[done + 1 :]]
                word, offset, size, _ = line.split()
                assert (word, int(offset)) == (b"DATA", start)
                copy[start : start + int(size)] = client.input.read(int(size))
                start += int(size)
        return []

    flags = ["--rate", 8 * MIB, "--retries", 0, "--slow-after", 1]
    with server(*flags, descriptors=4096), ThreadPoolExecutor(48) as pool:
        clients = connections_let_in(GREEDY[0], 48)
        version = clients[0].version("image")
        room = PLACES - PLACES // 16 - 48
        crowd = welcome(NEWCOMERS[:room], before_crowding=room)

        ranges = [(start, start + MIB // 8) for start in range(0, len(contents), MIB // 8)]
        fetches = pool.map(fetch, clients, [ranges[8 * i : 8 * i + 8] for i in range(48)])
        crowd += welcome(NEWCOMERS[room : room + 30])
        missing = list(fetches)
        working = survivors(client for client, rest in zip(clients, missing) if not rest)
        assert len(working) == 18 and any(missing)

        assert fetch(working[0], list(itertools.chain(*missing))) == [] and copy == contents
        assert ask_operator(f"WHY {GREEDY[0]}")[0][2:4] == ["normal", "repeated=0"]


def connections_that_were_put_out_cannot_linger_by_sending():
    with mirror():
        talkers = list(itertools.chain(*greedy_callers()))
        crowd = welcome(NEWCOMERS[:240], before_crowding=240)
        with sending_a_byte_now_and_then(talkers):
            crowd += welcome(NEWCOMERS[240:440])


def nor_can_those_that_were_refused(addresses=NEWCOMERS[:150], line="STAT huge"):
    """Each of these callers holds too few for the listener to stop it."""
    with mirror():
        crowd = welcome(NEWCOMERS[:470] * 2, before_crowding=940)
        crowd += welcome(NEWCOMERS[470:720], before_crowding=250)
        talkers = []
        with sending_a_byte_now_and_then(talkers):
            for address in addresses:
                time.sleep(0.05)
                client = Client(address)
                client.send(line)
                assert refusal(client.reply)
                talkers.append(client)
            crowd += welcome(NEWCOMERS[1000:1020], before_crowding=20)


def nor_those_that_sent_a_bad_line():
    for line in ["nonsense", "x" * 5000]:
        nor_can_those_that_were_refused(NEWCOMERS[720:870], line)


CHECKS = [
    idle_spare_connections_keep_nobody_out,
    nor_do_stalled_ones,
    a_second_connection_takes_one_from_whoever_has_most,
    one_caller_cannot_keep_its_own_network_out,
    nobody_loses_their_only_connection,
    not_even_one_that_has_yet_to_ask,
    in_any_crowd_only_spare_connections_are_lost_and_they_keep_nobody_out,
    being_put_out_uses_no_retries,
    connections_that_were_put_out_cannot_linger_by_sending,
    nor_can_those_that_were_refused,
    nor_those_that_sent_a_bad_line,
]


def run(check):
    try:
        check()
    except AssertionError as error:
        print(f"FAILED: {check.__name__}: {error}", flush=True)
        raise
    print(f"ok: {check.__name__}", flush=True)


if __name__ == "__main__":
    _, most = resource.getrlimit(resource.RLIMIT_NOFILE)
    resource.setrlimit(resource.RLIMIT_NOFILE, (most, most))
    os.mkdir("files")
    write("huge", size=1 << 40)  # It's sparse, and takes no room.
    with ProcessPoolExecutor(len(CHECKS)) as pool:
        list(pool.map(run, CHECKS))
