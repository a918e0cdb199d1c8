"""A large folder, the ordinary syncs that run in it, and rivals that keep the mirror busy."""
import contextlib
import itertools
import os
import time

from harness import Client, names_in, refusal, server, syncing, write
from load import LIST_END, asking, networks, slow_down, together

ME = "127.0.1.1"
PATIENCE = 1200  # in seconds


def fill(folder, names):
    os.makedirs(f"files/{folder}", exist_ok=True)
    for name in names:
        write(f"{folder}/{name}")
    return names


def packages(count):
    return [f"package-{i:05}.tar.gz" for i in range(count)]


def replace(name):
    open("draft", "w").close()
    os.rename("draft", f"files/{name}")


def replacing(names):
    steps = itertools.count()
    return lambda: replace(f"pool/{names[next(steps) * 7919 % len(names)]}")


def adding_and_removing():
    def change():
        write(f"pool/new-{(number := next(numbers))}")
        if number:
            os.remove(f"files/pool/new-{number - 1}")

    numbers = itertools.count()
    return change


@contextlib.contextmanager
def syncing_throughout(change, per_second=None, seconds=PATIENCE):
    """Fails if the block takes so long that the sync has stopped."""
    def change_and_pause():
        change()
        if per_second:
            time.sleep(1 / per_second)

    deadline = time.monotonic() + seconds
    with syncing(change_and_pause, seconds):
        yield
        assert time.monotonic() < deadline, "it didn't finish while the sync was running"


@contextlib.contextmanager
def busy_mirror(rivals, is_slowed=False, **settings):
    """Yields a client, while each rival keeps listing `big`. The log goes to the file `log`."""
    flags = ["--rate", 100_000_000, *["--slow-after", 1] * is_slowed]
    with open("log", "w") as log, server(*flags, crashes=True, log=log, **settings):
        if is_slowed:
            write("huge", size=1 << 40)
            slow_down(ME)
        listers = [asking(a, ["LIST big"], LIST_END, seconds=PATIENCE) for a in networks(rivals)]
        with together(listers):
            client = Client(ME)
            client.socket.settimeout(PATIENCE)
            yield client


def expect_whole(client, names, count):
    """Lists `pool` that many times. Names that begin with new- may come too, but only once."""
    for _ in range(count):
        listed = names_in(client.list("pool"))
        assert listed == sorted(set(listed))
        assert [name for name in listed if not name.startswith("new-")] == names
    assert "pool" not in open("log").read()


def expect_unavailable_once_moved_away(client):
    client.send("LIST pool")
    lines = client.lines()
    next(lines)
    os.rename("files/pool", "away")
    assert refusal(lambda: list(lines)) == "unavailable"


def expect_no_link_lost_while_the_root_is_swapped(rivals, big, count):
    def point_the_root():
        os.symlink(f"files/{next(tops)}", "draft")
        os.rename("draft", "root")

    def check_listing():
        assert names_in(client.list("pub")) == ["f", *links]

    links, tops = [f"l{i}" for i in range(5)], itertools.cycle("ab")
    for top in "ab":
        fill(f"{top}/big", packages(big))
        fill(f"{top}/pub", ["f"])
        for name in links:
            os.symlink("f", f"files/{top}/pub/{name}")
    point_the_root()
    with busy_mirror(rivals, root="root") as client, syncing_throughout(point_the_root):
        assert {refusal(check_listing) for _ in range(count)} <= {None, "unavailable"}
