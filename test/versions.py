#!/usr/bin/env python3
"""Checks that the built server tells files apart on a real disk, which reuses its inodes."""
import os
import tempfile

from harness import MIB, Client, ask_operator, refusal, server, write

PINNED = (1_700_000_000, 1_700_000_000)


def publish(name, contents):
    write(".tmp", contents)
    os.utime("files/.tmp", PINNED)
    os.rename("files/.tmp", f"files/{name}")


def a_resume_is_refused_though_the_size_and_time_are_the_same():
    with server("--rate", 1000 * MIB):
        client = Client()
        for _ in range(20):
            publish("index", b"A" * 200_000)
            first = client.version("index")
            assert client.get("index", 0, 100_000) == b"A" * 100_000
            publish("index", b"B" * 200_000)
            publish("index", b"C" * 200_000)
            client.send(f"GET {first} 100000 10 index")
            assert refusal(client.reply) == "changed"
        last = client.version("index")
        assert last != first and client.list("/") == [f"FILE 200000 {last} index"]
    with server("--rate", 1000 * MIB):
        assert Client().version("index") == last
        assert Client().list("/") == [f"FILE 200000 {last} index"]


def fetching_each_release_once_is_not_repetition():
    with server("--rate", 1000 * MIB):
        client, versions = Client(), set()
        for number in range(20):
            contents = bytes([number]) * 16 * MIB
            publish("release", contents)
            versions.add(client.version("release"))
            assert client.get("release", 0, 16 * MIB) == contents
        assert len(versions) == 20
        assert [line[2:4] for line in ask_operator("WHY 127.0.0.1")] == [["normal", "repeated=0"]]


def a_range_that_has_begun_outlasts_a_hard_link_and_a_replacement():
    contents = os.urandom(16 * MIB)
    publish("release", contents)
    with server("--rate", 8_000_000):
        pieces = Client().pieces("release", 0, 16 * MIB)
        first = next(pieces)
        os.link("files/release", "files/kept")
        publish("release", bytes(16 * MIB))
        assert first + b"".join(pieces) == contents


for check in [
    a_resume_is_refused_though_the_size_and_time_are_the_same,
    fetching_each_release_once_is_not_repetition,
    a_range_that_has_begun_outlasts_a_hard_link_and_a_replacement,
]:
    print(check.__name__, flush=True)
    with tempfile.TemporaryDirectory() as folder:
        os.chdir(folder)
        os.mkdir("files")
        check()
