"""Callers that keep the server busy, each in a process of its own, and what they get."""
import collections
import contextlib
import itertools
import multiprocessing
import os
import selectors
import time

from harness import MIB, Client, write

Speed = collections.namedtuple("Speed", "bytes replies")  # in a second

LIST_END, NOT_FOUND = b"END\n", b"ERR not_found\n"


@contextlib.contextmanager
def asking(address, requests, ending=None, connections=1, ahead=30, seconds=120):
    """Keeps requests sent ahead on each connection, and yields its counts of bytes and replies.

    Each reply has to finish with `ending`. Without one, the requests are sent once.
    """
    def keep_asking():
        selector, lines = selectors.DefaultSelector(), (f"{r}\n" for r in itertools.cycle(requests))
        tails = {client.socket: b"" for client in clients}
        for socket in tails:
            socket.sendall("".join(itertools.islice(lines, ahead if ending else 1)).encode())
            selector.register(socket, selectors.EVENT_READ)
        while time.monotonic() < deadline:
            for key, _ in selector.select(1):
                socket = key.fileobj
                assert (data := socket.recv(MIB // 4)), "the server hung up"
                counts[0] += len(data)
                if ending:
                    data = tails[socket] + data
                    tails[socket] = data[1 - len(ending):] if len(ending) > 1 else b""
                    counts[1] += (replies := data.count(ending))
                    socket.sendall("".join(itertools.islice(lines, replies)).encode())

    context = multiprocessing.get_context("fork")
    counts, deadline = context.RawArray("q", 2), time.monotonic() + seconds
    clients = [Client(address) for _ in range(connections)]
    process = context.Process(target=keep_asking)
    process.start()
    for client in clients:
        client.close()
    try:
        yield counts
        assert process.is_alive()
    finally:
        process.kill()
        process.join()


def downloading(address, name="huge"):
    return asking(address, [f"GET {Client().version(name)} 0 {1 << 40} {name}"])


def listing(address, folder, connections=1, ahead=30):
    return asking(address, [f"LIST {folder}"], LIST_END, connections, ahead)


@contextlib.contextmanager
def together(callers):
    with contextlib.ExitStack() as stack:
        yield [stack.enter_context(caller) for caller in callers]


def speeds(callers, seconds):
    """Runs the callers together, and returns each one's speed once they've all begun."""
    with together(callers) as counts:
        time.sleep(0.3)
        began, before = time.monotonic(), [list(count) for count in counts]
        time.sleep(seconds)
        taken = time.monotonic() - began
        return [
            Speed(*((new - old) / taken for new, old in zip(count, was)))
            for count, was in zip(counts, before)
        ]


def networks(count, first=2):
    return [f"127.0.{i}.1" for i in range(first, first + count)]


def make_linked_mirror():
    os.makedirs("files/v1")
    write("huge", size=1 << 40)  # It's sparse, and takes no room.
    os.symlink("v1", "files/latest")
    os.symlink(".", "files/ubuntu")


def make_folders_to_list(small_folders=5000):
    """Makes `big`, `dangling` and `pool/N`, and lets them get old, as most folders are."""
    for folder in ["big", "dangling", *(f"pool/{i}" for i in range(small_folders))]:
        os.makedirs(f"files/{folder}")
    for i in range(30_000):
        write(f"big/package-{i:05}.tar.gz")
    for i in range(20_000):
        os.symlink("nothing", f"files/dangling/{i}")
    for i, name in itertools.product(range(small_folders), "abc"):
        write(f"pool/{i}/{name}")
    write("huge", size=1 << 40)
    time.sleep(2)


def slow_down(address):
    """It takes a server with --slow-after 1."""
    client = Client(address)
    for _ in range(4):
        client.get("huge", 0, MIB)
