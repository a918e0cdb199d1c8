#!/usr/bin/env python3
"""Checks that the built server tells files apart on a real disk, which reuses its inodes."""
import os
import random
import shutil
import tempfile
import time

from harness import MIB, Client, ask_operator, refusal, server, write

PINNED = (1_700_000_000, 1_700_000_000)
TICK = 0.01  # of the disk's clock, within which older kernels can't tell two files apart


def publish(name, contents):
    write(".tmp", contents)
    os.utime("files/.tmp", PINNED)
    os.rename("files/.tmp", f"files/{name}")


def a_resume_is_refused_though_the_size_and_time_are_the_same():
    with server("--rate", 1000 * MIB):
        client = Client()
        for _ in range(20):
            publish("index", b"A" * 200_000)
            first = client.version("index")
            assert client.get("index", 0, 100_000) == b"A" * 100_000
            publish("index", b"B" * 200_000)
            publish("index", b"C" * 200_000)
            client.send(f"GET {first} 100000 10 index")
            assert refusal(client.reply) == "changed"
        last = client.version("index")
        assert last != first and client.list("/") == [f"FILE 200000 {last} index"]
    with server("--rate", 1000 * MIB):
        assert Client().version("index") == last
        assert Client().list("/") == [f"FILE 200000 {last} index"]


def fetching_each_release_once_is_not_repetition():
    with server("--rate", 1000 * MIB):
        client, versions = Client(), set()
        for number in range(20):
            contents = bytes([number]) * 16 * MIB
            publish("release", contents)
            versions.add(client.version("release"))
            assert client.get("release", 0, 16 * MIB) == contents
        assert len(versions) == 20
        assert [line[2:4] for line in ask_operator("WHY 127.0.0.1")] == [["normal", "repeated=0"]]


def a_range_that_has_begun_outlasts_a_hard_link_and_a_replacement():
    contents = os.urandom(16 * MIB)
    publish("release", contents)
    with server("--rate", 8_000_000):
        pieces = Client().pieces("release", 0, 16 * MIB)
        first = next(pieces)
        os.link("files/release", "files/kept")
        publish("release", bytes(16 * MIB))
        assert first + b"".join(pieces) == contents


def a_version_means_one_content_however_the_sync_replaces_the_file():
    """Every release has the same size and time. A file that's left alone keeps its version."""
    def stage(path, contents):
        os.makedirs(os.path.dirname(f"files/{path}"), exist_ok=True)
        write(path, contents)
        os.utime(f"files/{path}", PINNED)

    def by_rename(contents):
        publish("pub/index", contents)

    def by_removing_it_first(contents):
        os.remove("files/pub/index")
        stage("pub/index", contents)

    def by_copying_over_it(contents):
        stage("pub/index", contents)

    def with_its_folder(contents):
        shutil.rmtree("files/pub")
        stage(".new/index", contents)
        os.rename("files/.new", "files/pub")

    def by_a_link_to_a_new_file(contents):
        shutil.rmtree("files/pub")
        stage("pub/real", contents)
        os.symlink("real", "files/pub/index")

    ways = [by_rename, by_removing_it_first, by_copying_over_it, with_its_folder]
    ways.append(by_a_link_to_a_new_file)
    rng, contents_of = random.Random(1), {}
    stage("pub/index", bytes(8))
    stage("alone", bytes(8))
    with server("--rate", 1000 * MIB):
        client = Client()
        untouched = client.version("alone")
        for _ in range(200):
            time.sleep(TICK)
            for way in rng.choices(ways, k=rng.randint(1, 3)):
                way(contents := rng.randbytes(8))
            version = client.version("pub/index")
            assert client.get("pub/index", 0, 8) == contents
            assert contents_of.setdefault(version, contents) == contents, way.__name__
            assert client.version("alone") == untouched


for check in [
    a_resume_is_refused_though_the_size_and_time_are_the_same,
    fetching_each_release_once_is_not_repetition,
    a_range_that_has_begun_outlasts_a_hard_link_and_a_replacement,
    a_version_means_one_content_however_the_sync_replaces_the_file,
]:
    print(check.__name__, flush=True)
    with tempfile.TemporaryDirectory() as folder:
        os.chdir(folder)
        os.mkdir("files")
        check()
