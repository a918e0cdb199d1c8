#!/usr/bin/env python3
"""Measures the shares of callers whose requests are much work to look up, at full speed.

It takes some minutes, and needs three cores free:

    stet build && PROGRAM=tmp/main slow/lookups.py [CHECK…]
"""
import os
import sys
import tempfile
import time

sys.path.insert(0, os.path.join(os.path.dirname(os.path.abspath(__file__)), "../test"))
from harness import Client, server, write
from load import (
    LIST_END, NOT_FOUND, asking, downloading, listing, make_folders_to_list, make_linked_mirror,
    networks, slow_down, speeds, together,
)

ME, MB, SECONDS = "127.0.1.1", 1_000_000, 4
failures = []


def report(has_passed, measured):
    print(f"  {'ok' if has_passed else 'FAILED'}: {measured}", flush=True)
    if not has_passed:
        failures.append(measured)


def long_names_leave_a_download_its_share():
    make_linked_mirror()
    deep, around = "a/" * 2000 + "b", "ubuntu/" * 39
    requests = [f"STAT latest/{deep}", f"LIST latest/{deep}", f"STAT {deep}", f"STAT {around}gone"]
    requests.append(f"GET 0123456789abcdef 0 1 latest/{deep}")
    for request in requests:
        for callers, connections, due in [(1, 1, 45), (1, 30, 45), (3, 1, 22), (3, 30, 22)]:
            with server("--rate", 100 * MB, crashes=True):
                assert Client().version(f"{around}huge") == Client().version("huge")
                rivals = [asking(a, [request], NOT_FOUND, connections) for a in networks(callers)]
                mine, *theirs = speeds([downloading(ME), *rivals], SECONDS)
                report(
                    mine.bytes >= due * MB and all(speed.replies for speed in theirs),
                    f"{mine.bytes / MB:.1f} MB/s beside {callers} x {connections} of "
                    f"{request[:32]}, which got {theirs[0].replies:.0f} a second",
                )


WALK = [f"LIST pool/{i}" for i in range(5000)]


def time_walk(limit):
    """Returns how long the walk takes, or about the limit if that's less."""
    client, began, ends, tail = Client(ME), time.monotonic(), 0, b""
    client.send("\n".join(WALK))
    while ends < len(WALK) and time.monotonic() - began < limit:
        data = tail + client.socket.recv(1 << 16)
        ends, tail = ends + data.count(LIST_END), data[-3:]
    return time.monotonic() - began


def a_walker_gets_its_share_beside_other_listers():
    make_folders_to_list()
    with server("--rate", 100 * MB):
        alone = sorted(time_walk(60) for _ in range(3))[1]
        [lister_alone] = speeds([listing("127.0.2.1", "big")], SECONDS)
    for folder, callers, connections, most in [
        ("big", 1, 1, 5), ("big", 1, 2, 5), ("big", 1, 30, 5), ("dangling", 1, 2, 5), ("big", 10, 2, 30)
    ]:
        rivals = [listing(address, folder, connections) for address in networks(callers)]
        with server("--rate", 100 * MB, crashes=True), together(rivals):
            time.sleep(0.3)
            times = time_walk(2 * most * alone) / alone
            report(times <= most, f"{times:.1f} x {alone:.2f} s beside {callers} x {connections} of {folder}")
    with server("--rate", 100 * MB, crashes=True):
        walker = asking(ME, WALK, LIST_END, ahead=len(WALK))
        _, lister = speeds([walker, listing("127.0.2.1", "big")], SECONDS)
        part = lister.bytes / lister_alone.bytes
        report(part >= 1 / 4, f"the lister got {part:.2f} of {lister_alone.bytes / MB:.1f} MB/s")


def so_does_a_lister_beside_a_flood_of_quick_requests():
    make_folders_to_list(small_folders=1)
    with server("--rate", 100 * MB, crashes=True):
        [alone] = speeds([listing(ME, "big")], SECONDS)
        for request in ["STAT huge", "STAT gone", "LIST pool/0"]:
            flood = asking("127.0.2.1", [request], b"\n" if "STAT" in request else LIST_END, 16)
            part = speeds([listing(ME, "big"), flood], SECONDS)[0].bytes / alone.bytes
            report(part >= 0.4, f"{part:.2f} of {alone.bytes / MB:.1f} MB/s beside {request}")


def a_slowed_lister_gets_an_eighth_and_what_is_unused():
    make_folders_to_list(small_folders=0)
    slowed = "127.0.2.1"
    for connections in [1, 30]:
        with server("--rate", 125 * MB, "--slow-after", 1, crashes=True):
            slow_down(slowed)
            theirs, mine = speeds([listing(slowed, "big", connections), listing(ME, "big")], SECONDS)
            times = mine.bytes / max(theirs.bytes, 1)
            report(4 <= times <= 16, f"1/{times:.1f} of {mine.bytes / MB:.1f} MB/s on {connections}")
        alone = []
        for address, count in [(ME, 1), (slowed, connections)]:
            with server("--rate", 125 * MB, "--slow-after", 1, crashes=True):
                slow_down(slowed)
                alone += speeds([listing(address, "big", count)], SECONDS)
        part = alone[1].bytes / alone[0].bytes
        report(part >= 1 / 2, f"{part:.2f} of {alone[0].bytes / MB:.1f} MB/s alone on {connections}")


def one_connection_lists_as_much_as_sixteen():
    """Sixteen get a fifth of the rate, less a little for the least that a reply costs."""
    make_linked_mirror()
    for size in [70, 200]:
        os.mkdir(f"files/{size}")
        for i in range(size):
            write(f"{size}/package-{i:05}.tar.gz")
        time.sleep(2)
        due = 1.4 * MB
        for connections in [16, 1]:
            with server("--rate", 10 * MB, crashes=True):
                rivals = [downloading(address) for address in networks(4)]
                mine, *theirs = speeds([listing(ME, size, connections), *rivals], SECONDS)
            least = min(speed.bytes for speed in theirs)
            report(
                mine.bytes >= due and least >= 1.8 * MB,
                f"{mine.replies:.0f} listings of {size} a second on {connections}, "
                f"beside {least / MB:.2f} MB/s",
            )
            due = 0.9 * mine.bytes


os.environ["PROGRAM"] = os.path.abspath(os.environ["PROGRAM"])
for check in [
    long_names_leave_a_download_its_share,
    a_walker_gets_its_share_beside_other_listers,
    so_does_a_lister_beside_a_flood_of_quick_requests,
    a_slowed_lister_gets_an_eighth_and_what_is_unused,
    one_connection_lists_as_much_as_sixteen,
]:
    if check.__name__ in sys.argv or len(sys.argv) == 1:
        print(check.__name__, flush=True)
        with tempfile.TemporaryDirectory() as folder:
            os.chdir(folder)
            check()
sys.exit(len(failures) > 0)
