#!/usr/bin/env python3
"""Checks that the built server shares out the time that it takes to look things up.

The rates are low and the margins wide, so that it passes on a busy machine. slow/lookups.py has the
exact figures.
"""
import os
import random
import subprocess
import tempfile

from harness import server
from load import asking, downloading, make_linked_mirror, networks, speeds

ME, MB = "127.0.1.1", 1_000_000


def whatever_names_others_ask_for_a_download_gets_its_share():
    """The names go through links and deep folders, leave the root, and end nowhere."""
    make_linked_mirror()
    os.symlink("..", "files/up")
    os.symlink(os.path.abspath("files"), "files/absolute")
    os.symlink("loop", "files/loop")
    deep = "d/" * 900
    subprocess.run(["mkdir", "-p", f"files/{deep}"], check=True)
    os.symlink(".", f"files/{deep}here")
    beginnings = ["latest/", "ubuntu/" * 39, "up/files/", "absolute/", "up/", "loop/"]
    beginnings += [f"{deep}here/", f"absolute/{deep}here/"]
    rng = random.Random(1)
    for beginning in beginnings:
        name = beginning + "a/" * rng.randint(900, (4000 - len(beginning)) // 2) + "b"
        request = rng.choice(["STAT", "LIST", "GET v 0 1"]) + f" {name}"
        callers, connections = rng.randint(1, 3), rng.choice([1, 30])
        with server("--rate", 20 * MB, crashes=True, log=subprocess.DEVNULL):
            rivals = [asking(a, [request], b"\n", connections) for a in networks(callers)]
            mine, *_ = speeds([downloading(ME), *rivals], 1.5)
            assert mine.bytes >= 0.8 * 20 * MB / (1 + callers), (request[:40], callers, mine)
    subprocess.run(["rm", "-r", "files/d"], check=True)  # It's too deep for Python.


for check in [
    whatever_names_others_ask_for_a_download_gets_its_share,
]:
    print(check.__name__, flush=True)
    with tempfile.TemporaryDirectory() as folder:
        os.chdir(folder)
        check()
