#!/usr/bin/env python3
"""Checks that one connection is enough for a caller that sends its requests ahead."""
import os
import random

from harness import server, write
from load import LIST_END, asking, downloading, make_linked_mirror, networks, speeds

ME, MB = "127.0.1.1", 1_000_000


def whatever_it_sends_ahead_one_connection_gets_what_sixteen_do():
    """The two callers ask at the same time, and the link is what limits them."""
    make_linked_mirror()
    for size in [3, 70, 300]:
        os.mkdir(f"files/{size}")
        for i in range(size):
            write(f"{size}/package-{i:05}.tar.gz")
    around = "ubuntu/" * 39
    requests = [(f"LIST {size}", LIST_END) for size in [3, 70, 300]]
    requests += [("STAT huge", b"\n"), (f"STAT {around}huge", b"\n"), (f"LIST {around}gone", b"\n")]
    rng = random.Random(1)
    for request, ending in requests:
        rivals = rng.choice([networks(1, first=3), networks(4, first=3), ["127.0.1.2", "127.0.2.2"]])
        with server("--rate", 2 * MB, crashes=True):
            one, sixteen, *_ = speeds([
                asking(ME, [request], ending),
                asking("127.0.2.1", [request], ending, connections=16),
                *map(downloading, rivals),
            ], 3)
        assert one.bytes >= 0.8 * sixteen.bytes > 0, (request[:20], rivals, one, sixteen)


whatever_it_sends_ahead_one_connection_gets_what_sixteen_do()
