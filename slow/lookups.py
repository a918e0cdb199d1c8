#!/usr/bin/env python3
"""Measures the shares of callers whose requests are much work to look up, at full speed.

It takes some minutes, and needs three cores free:

    stet build && PROGRAM=tmp/main slow/lookups.py [CHECK…]
"""
import os
import sys
import tempfile

sys.path.insert(0, os.path.join(os.path.dirname(os.path.abspath(__file__)), "../test"))
from harness import Client, server
from load import NOT_FOUND, asking, downloading, make_linked_mirror, networks, speeds

ME, MB, SECONDS = "127.0.1.1", 1_000_000, 4
failures = []


def report(has_passed, measured):
    print(f"  {'ok' if has_passed else 'FAILED'}: {measured}", flush=True)
    if not has_passed:
        failures.append(measured)


def long_names_leave_a_download_its_share():
    make_linked_mirror()
    deep, around = "a/" * 2000 + "b", "ubuntu/" * 39
    requests = [f"STAT latest/{deep}", f"LIST latest/{deep}", f"STAT {deep}", f"STAT {around}gone"]
    requests.append(f"GET 0123456789abcdef 0 1 latest/{deep}")
    for request in requests:
        for callers, connections, due in [(1, 1, 45), (1, 30, 45), (3, 1, 22), (3, 30, 22)]:
            with server("--rate", 100 * MB, crashes=True):
                assert Client().version(f"{around}huge") == Client().version("huge")
                rivals = [asking(a, [request], NOT_FOUND, connections) for a in networks(callers)]
                mine, *theirs = speeds([downloading(ME), *rivals], SECONDS)
                report(
                    mine.bytes >= due * MB and all(speed.replies for speed in theirs),
                    f"{mine.bytes / MB:.1f} MB/s beside {callers} x {connections} of "
                    f"{request[:32]}, which got {theirs[0].replies:.0f} a second",
                )


os.environ["PROGRAM"] = os.path.abspath(os.environ["PROGRAM"])
for check in [
    long_names_leave_a_download_its_share,
]:
    if check.__name__ in sys.argv or len(sys.argv) == 1:
        print(check.__name__, flush=True)
        with tempfile.TemporaryDirectory() as folder:
            os.chdir(folder)
            check()
sys.exit(len(failures) > 0)
