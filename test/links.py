#!/usr/bin/env python3
"""Checks how the built server follows symbolic links on a real disk."""
import os
import tempfile

from harness import MIB, Client, ask_operator, refusal, server

RELEASE_NAMES = [
    "dists/bookworm/Release", "dists/stable/Release", "core/Release", "debian/debian/core/Release"
]


def put(path, contents=b"x"):
    os.makedirs(os.path.dirname(path), exist_ok=True)
    with open(path, "wb") as file:
        file.write(contents)


def link(path, target):
    """Makes a link, or points it elsewhere in one step."""
    os.makedirs(os.path.dirname(path) or ".", exist_ok=True)
    os.symlink(target, "draft")
    os.rename("draft", path)


def debian_mirror(*flags, root="pub"):
    put("pub/dists/bookworm/Release", b"b" * 1000)
    put("pub/dists/trixie/Release", b"t" * 1000)
    link("pub/dists/stable", "bookworm")
    link("pub/core/Release", "../dists/stable/Release")
    link("pub/debian", ".")
    return server("--rate", 1000 * MIB, *flags, root=root)


def every_name_of_a_file_shares_one_allowance():
    with debian_mirror("--slow-after", 1000):
        client = Client()
        [version] = {client.version(name) for name in RELEASE_NAMES}
        for name in RELEASE_NAMES:
            client.send(f"STAT {name}")
            assert client.reply() == ["FILE", "1000", version]
            assert client.get(name, 0, 1000) == b"b" * 1000
        [summary, part] = ask_operator("WHY 127.0.0.1")
        assert summary[2:4] == ["slowed", "repeated=1000"]
        assert part[3:5] == ["sent=4000", "allowed=3000"]
        assert part[-1] == "name=dists/bookworm/Release"


def hard_links_are_counted_apart():
    with debian_mirror("--retries", 0, "--slow-after", 1):
        os.link("pub/dists/bookworm/Release", "pub/twin")
        for name in ["dists/stable/Release", "twin"]:
            Client().get(name, 0, 1000)
        assert ask_operator("SLOWED") == []


def pointing_a_link_elsewhere_changes_its_version():
    with debian_mirror():
        client = Client()
        version = client.version("dists/stable/Release")
        link("pub/dists/stable", "trixie")
        client.send(f"GET {version} 0 1000 dists/stable/Release")
        assert refusal(client.reply) == "changed"
        client.send(f"GET {version} 0 1000 dists/bookworm/Release")
        assert client.reply()[0] == "DATA" and client.input.read(1000) == b"b" * 1000
        assert client.get("dists/stable/Release", 0, 1000) == b"t" * 1000


def links_to_what_is_hidden_outside_or_missing_are_not_found():
    put("pub-old/f")
    put("pub/.partial/f")
    os.mkfifo("pub/pipe")
    links = {
        "old": "../pub-old/f", "partial": ".partial/f", ".latest": "core/Release", "gone": "nothing",
        "ping": "pong", "pong": "ping", "tap": "pipe", "zeros": "/dev/zero",
    }
    for name, target in links.items():
        link(f"pub/{name}", target)
    others = ["dists/stable/../bookworm/Release", "debian", "debian//core/Release", "core/Release/"]
    with debian_mirror():
        for name in [*links, *others, "debian/" * 599]:
            assert refusal(lambda: Client().version(name)) == "not_found", name


def links_may_be_absolute_or_leave_and_come_back_and_the_root_may_be_one():
    release = "dists/bookworm/Release"
    link(".mirrors/current", "../pub")
    link("elsewhere/back", f"../pub/{release}")
    targets = [os.path.abspath(f"{root}/{release}") for root in ["pub", ".mirrors/current"]]
    targets += [f"../pub/{release}", "../elsewhere/back"]
    with debian_mirror(root=".mirrors/current"):
        for target in targets:
            link("pub/latest", target)
            assert Client().get("latest", 0, 1000) == b"b" * 1000, target


for check in [
    every_name_of_a_file_shares_one_allowance,
    hard_links_are_counted_apart,
    pointing_a_link_elsewhere_changes_its_version,
    links_to_what_is_hidden_outside_or_missing_are_not_found,
    links_may_be_absolute_or_leave_and_come_back_and_the_root_may_be_one,
]:
    print(check.__name__, flush=True)
    with tempfile.TemporaryDirectory() as folder:
        os.chdir(folder)
        check()
