#!/usr/bin/env python3
"""Checks the limit on a folder's entries while the sync runs."""
import collections
import os
import tempfile

from harness import refusal, write
from pool import busy_mirror, expect_whole, fill, packages, replacing, syncing_throughout

SPARE = [f"new-{i}" for i in range(2000)]


def in_reading_order():
    """Returns the spare names as the disk orders them, and leaves only the first half there."""
    for name in SPARE:
        write(f"pool/{name}")
    ordered = [name for name in os.listdir("files/pool") if name.startswith("new-")]
    for name in ordered[1000:]:
        os.remove(f"files/pool/{name}")
    return ordered


def remove_and_add(old, new):
    os.remove(old)
    open(new, "w").close()


def going_round(move, names):
    """The first half of the names are there. Each step moves the oldest to the next that isn't."""
    def change():
        move(f"files/pool/{queue[0]}", f"files/pool/{queue[len(queue) // 2]}")
        queue.rotate(-1)

    queue = collections.deque(names)
    return change


def syncs(names):
    """Yields changes that never add to the number of entries, and how many to make in a second.

    Moving names from the start of the disk's order to its end makes every reading too long.
    """
    yield replacing(names), None
    yield going_round(remove_and_add, in_reading_order()), None
    yield going_round(os.rename, in_reading_order()), 100
    ordered = in_reading_order()
    yield going_round(os.rename, [ordered[0], ordered[-1]]), None


with tempfile.TemporaryDirectory() as folder:
    os.chdir(folder)
    names = fill("pool", packages(99_000))
    print("a full folder is listed, whatever comes and goes", flush=True)
    for change, per_second in syncs(names):
        with busy_mirror(0) as client, syncing_throughout(change, per_second):
            expect_whole(client, names, 2)

    print("one in which more entries than that stay is still refused", flush=True)
    fill("pool", [f".{i}" for i in range(1001)])
    for change, per_second in syncs(names):
        with busy_mirror(0) as client, syncing_throughout(change, per_second):
            assert refusal(lambda: client.list("pool")) == "unavailable"
        assert "over 100000 entries" in open("log").read()

    print("even if it's only one over, and has its files replaced", flush=True)
    for name in set(SPARE) & set(os.listdir("files/pool")):
        os.remove(f"files/pool/{name}")
    with busy_mirror(0) as client, syncing_throughout(replacing(names)):
        assert refusal(lambda: client.list("pool")) == "unavailable"
