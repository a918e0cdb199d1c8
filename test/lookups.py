#!/usr/bin/env python3
"""Checks that the built server shares out the time that it takes to look things up.

The rates are low and the margins wide, so that it passes on a busy machine. slow/lookups.py has the
exact figures.
"""
import itertools
import os
import random
import subprocess
import tempfile

from harness import server
from load import (
    LIST_END, asking, downloading, listing, make_folders_to_list, make_linked_mirror, networks,
    slow_down, speeds,
)

ME, MB = "127.0.1.1", 1_000_000


def whatever_names_others_ask_for_a_download_gets_its_share():
    """The names go through links and deep folders, leave the root, and end nowhere."""
    make_linked_mirror()
    os.symlink("..", "files/up")
    os.symlink(os.path.abspath("files"), "files/absolute")
    os.symlink("loop", "files/loop")
    deep = "d/" * 900
    subprocess.run(["mkdir", "-p", f"files/{deep}"], check=True)
    os.symlink(".", f"files/{deep}here")
    beginnings = ["latest/", "ubuntu/" * 39, "up/files/", "absolute/", "up/", "loop/"]
    beginnings += [f"{deep}here/", f"absolute/{deep}here/"]
    rng = random.Random(1)
    for beginning in beginnings:
        name = beginning + "a/" * rng.randint(900, (4000 - len(beginning)) // 2) + "b"
        request = rng.choice(["STAT", "LIST", "GET v 0 1"]) + f" {name}"
        callers, connections = rng.randint(1, 3), rng.choice([1, 30])
        with server("--rate", 20 * MB, crashes=True, log=subprocess.DEVNULL):
            rivals = [asking(a, [request], b"\n", connections) for a in networks(callers)]
            mine, *_ = speeds([downloading(ME), *rivals], 1.5)
            assert mine.bytes >= 0.8 * 20 * MB / (1 + callers), (request[:40], callers, mine)
    subprocess.run(["rm", "-r", "files/d"], check=True)  # It's too deep for Python.


def whatever_others_list_the_time_goes_by_network_and_class():
    """A rival's part is measured against a twin's, since the machine's speed comes and goes.

    The walker and the twin are in networks of their own, and list on one connection each.
    """
    make_folders_to_list(small_folders=100)
    walk = [f"LIST pool/{i}" for i in range(100)]
    rng = random.Random(1)
    for folder, is_slowed in itertools.product(["big", "dangling", "pool/0"], [False, True]):
        addresses = [f"127.0.3.{i}" for i in range(1, rng.choice([2, 4]))]
        connections = rng.choice([2, 30])
        with server("--rate", 100 * MB, "--slow-after", 1, crashes=True):
            for address in addresses * is_slowed:
                slow_down(address)
            walker, twin, *rivals = speeds([
                asking(ME, walk, LIST_END, ahead=1000),
                listing("127.0.2.1", "big"),
                *(listing(address, folder, connections) for address in addresses),
            ], 2)

        # A small folder is about as much work as 6 entries of the big one, which have 45 bytes each.
        case = (folder, is_slowed, len(addresses), connections, walker, twin, rivals)
        assert 1 / 4 < walker.replies * 6 * 45 / twin.bytes < 4, case
        theirs = sum(rival.bytes for rival in rivals) / (walker if folder == "pool/0" else twin).bytes
        assert theirs < (1 / 3 if is_slowed else 2), case


def a_name_that_is_slow_in_one_step_leaves_a_walker_its_share():
    """The walker keeps leaving the line for lookups, to send its replies between a download's."""
    make_folders_to_list(small_folders=100)
    os.symlink("..", "files/up")
    walk = [f"LIST pool/{i}" for i in range(100)]

    def walk_beside(rival):
        walker = asking(ME, walk, LIST_END, ahead=1000)
        return speeds([walker, downloading("127.0.2.1"), rival], 1.5)[0].replies

    for depth, connections in [(2000, 1), (300, 1), (2000, 200)]:
        request = "STAT up/" + "a/" * depth + "b"
        with server("--rate", 100 * MB, crashes=True, log=subprocess.DEVNULL):
            usual = walk_beside(listing("127.0.3.1", "big"))
            mine = walk_beside(asking("127.0.3.1", [request], b"\n", connections, ahead=2))
        assert mine > usual / 4, (depth, connections, mine, usual)


for check in [
    whatever_names_others_ask_for_a_download_gets_its_share,
    whatever_others_list_the_time_goes_by_network_and_class,
    a_name_that_is_slow_in_one_step_leaves_a_walker_its_share,
]:
    print(check.__name__, flush=True)
    with tempfile.TemporaryDirectory() as folder:
        os.chdir(folder)
        check()
