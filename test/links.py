#!/usr/bin/env python3
"""Checks how the built server follows symbolic links on a real disk."""
import itertools
import multiprocessing
import os
import random
import subprocess
import tempfile
import time

from harness import MIB, Client, ask_operator, refusal, server

RELEASE_NAMES = [
    "dists/bookworm/Release", "dists/stable/Release", "core/Release", "debian/debian/core/Release"
]


def put(path, contents=b"x"):
    os.makedirs(os.path.dirname(path), exist_ok=True)
    with open(path, "wb") as file:
        file.write(contents)


def link(path, target):
    """Makes a link, or points it elsewhere in one step."""
    os.makedirs(os.path.dirname(path) or ".", exist_ok=True)
    os.symlink(target, "draft")
    os.rename("draft", path)


def debian_mirror(*flags, root="pub", log=None):
    put("pub/dists/bookworm/Release", b"b" * 1000)
    put("pub/dists/trixie/Release", b"t" * 1000)
    link("pub/dists/stable", "bookworm")
    link("pub/core/Release", "../dists/stable/Release")
    link("pub/debian", ".")
    return server("--rate", 1000 * MIB, *flags, root=root, log=log)


def every_name_of_a_file_shares_one_allowance():
    with debian_mirror("--slow-after", 1000):
        client = Client()
        [version] = {client.version(name) for name in RELEASE_NAMES}
        for name in RELEASE_NAMES:
            client.send(f"STAT {name}")
            assert client.reply() == ["FILE", "1000", version]
            assert client.get(name, 0, 1000) == b"b" * 1000
        [summary, part] = ask_operator("WHY 127.0.0.1")
        assert summary[2:4] == ["slowed", "repeated=1000"]
        assert part[3:5] == ["sent=4000", "allowed=3000"]
        assert part[-1] == "name=dists/bookworm/Release"


def so_does_every_spelling_of_its_name():
    """Stet's file names take a private character for each byte of U+FFFD, as well as itself."""
    put("pub/\ufffd")
    with debian_mirror("--retries", 0, "--slow-after", 1):
        for name in ["\ufffd", "\U0010feef\U0010febf\U0010febd"]:
            Client().get(name, 0, 1)
        assert [line[3] for line in ask_operator("SLOWED")] == ["repeated=1"]


def hard_links_are_counted_apart():
    with debian_mirror("--retries", 0, "--slow-after", 1):
        os.link("pub/dists/bookworm/Release", "pub/twin")
        for name in ["dists/stable/Release", "twin"]:
            Client().get(name, 0, 1000)
        assert ask_operator("SLOWED") == []


def pointing_a_link_elsewhere_changes_its_version():
    with debian_mirror():
        client = Client()
        version = client.version("dists/stable/Release")
        link("pub/dists/stable", "trixie")
        client.send(f"GET {version} 0 1000 dists/stable/Release")
        assert refusal(client.reply) == "changed"
        client.send(f"GET {version} 0 1000 dists/bookworm/Release")
        assert client.reply()[0] == "DATA" and client.input.read(1000) == b"b" * 1000
        assert client.get("dists/stable/Release", 0, 1000) == b"t" * 1000


def links_to_what_is_hidden_outside_or_missing_are_not_found():
    put("pub-old/f")
    put("pub/.partial/f")
    os.mkfifo("pub/pipe")
    links = {
        "old": "../pub-old/f", "partial": ".partial/f", ".latest": "core/Release", "gone": "nothing",
        "ping": "pong", "pong": "ping", "tap": "pipe", "zeros": "/dev/zero",
    }
    for name, target in links.items():
        link(f"pub/{name}", target)
    others = ["dists/stable/../bookworm/Release", "debian", "debian//core/Release", "core/Release/"]
    with debian_mirror():
        for name in [*links, *others, "debian/" * 599]:
            assert refusal(lambda: Client().version(name)) == "not_found", name
        assert Client().list("/") == Client().list("debian/debian") == [
            "FOLDER core", "FOLDER debian", "FOLDER dists"
        ]


def links_may_be_absolute_or_leave_and_come_back_and_the_root_may_be_one():
    release = "dists/bookworm/Release"
    link(".mirrors/current", "../pub")
    link("elsewhere/back", f"../pub/{release}")
    targets = [os.path.abspath(f"{root}/{release}") for root in ["pub", ".mirrors/current"]]
    targets += [f"../pub/{release}", "../elsewhere/back"]
    with debian_mirror(root=".mirrors/current"):
        for target in targets:
            link("pub/latest", target)
            assert Client().get("latest", 0, 1000) == b"b" * 1000, target


def a_name_with_links_has_the_systems_limits():
    """They count the root's own link, and its own bytes."""
    release = "dists/bookworm/Release"
    link("current", "pub")
    link("pub/deep", folder := "/".join(["d" * 250] * 15 + ["e" * 100]))
    os.makedirs(f"pub/{folder}")
    inside = os.open(f"pub/{folder}", os.O_RDONLY)
    longest = 4095 - len(os.path.realpath(f"pub/{folder}") + "/")
    for size in [longest, longest + 1]:
        os.close(os.open("f" * size, os.O_CREAT, dir_fd=inside))
    with debian_mirror(root="current"):
        client = Client()
        assert client.version("debian/" * 39 + release) == client.version(release)
        assert client.version("deep/" + "f" * longest)
        assert refusal(lambda: client.version("debian/" * 40 + release)) == "not_found"
        assert refusal(lambda: client.version("deep/" + "f" * (longest + 1))) == "not_found"


def a_links_target_may_be_spelled_in_any_way_that_the_system_takes():
    rng, parts = random.Random(1), ["dists", "stable", "Release", "core", "pub", "no", ".", "..", ""]
    with debian_mirror(log=subprocess.DEVNULL):
        client = Client()
        for _ in range(3000):
            link("pub/dists/x", "./" + "/".join(rng.choices(parts, k=rng.randint(1, 5))))
            is_inside = f"{os.path.realpath('pub/dists/x')}/".startswith(os.path.realpath("pub") + "/")
            found = [not refusal(lambda: ask("dists/x")) for ask in [client.version, client.list]]
            due = [is_inside and test("pub/dists/x") for test in [os.path.isfile, os.path.isdir]]
            assert found == due, os.readlink("pub/dists/x")


def any_tangle_of_links_is_served_as_the_system_resolves_it():
    folders = ["pub", "pub/a", "pub/a/b", "pub/.h", "pub-old"]
    files = [f"{folder}/{name}" for folder in folders for name in ["f", ".g"]]
    links = [f"{folder}/{name}" for folder in folders for name in ["x", "y", ".z"]]
    parts = ["a", "b", "f", "x", "y", ".z"]
    names = ["/".join(name) for size in (1, 2, 3) for name in itertools.product(parts, repeat=size)]
    for path in files:
        put(path, path.encode().ljust(20))

    def real_name(name):
        real = os.path.relpath(os.path.realpath(f"pub/{name}"))
        is_served = os.path.isfile(f"pub/{name}") and real.startswith("pub/")
        return real[4:] if is_served and "/." not in f"/{name}/{real}" else None

    def real_folder(name):
        real = os.path.relpath(os.path.realpath(f"pub/{name}")) + "/"
        is_served = os.path.isdir(f"pub/{name}") and real.startswith("pub/")
        return real[4:] if is_served and "/." not in f"/{name}/{real}" else None

    def lines_of(folder):
        for entry in sorted(os.listdir(f"pub/{folder}")):
            name = os.path.join(folder, entry)
            if real := real_name(name):
                yield f"FILE 20 {client.version(real)} {entry}"
            elif real_folder(name) is not None:
                yield f"FOLDER {entry}"

    for seed in range(30):
        rng, fetched = random.Random(seed), set()
        for path in links:
            target = rng.choice(folders * 2 + files + links + [".", "nothing"])
            spell = rng.choice([os.path.abspath, lambda to: os.path.relpath(to, f"{path}/..")])
            link(path, spell(target))
        with server("--rate", 1000 * MIB, "--retries", 0, root="pub", log=subprocess.DEVNULL):
            client = Client()
            for name in names:
                if real := real_name(name):
                    assert client.get(name, 0, 20).strip() == f"pub/{real}".encode(), (seed, name)
                    assert client.get(real, 0, 20)
                    fetched.add(f"name={real}")
                else:
                    assert refusal(lambda: client.version(name)) == "not_found", (seed, name)
            for folder in ["", *(name for name in names if name.count("/") < 2)]:
                if real_folder(folder) is None:
                    assert refusal(lambda: client.list(folder)) == "not_found", (seed, folder)
                else:
                    assert client.list(f"{folder}/") == list(lines_of(folder)), (seed, folder)
            assert {part[-1] for part in ask_operator("WHY 127.0.0.1")[1:]} == fetched, seed


def outcomes_during(change, name, pause, ask=lambda client, name: client.get(name, 0, 1)):
    """Returns every reply to asking for the name, while the change is made again and again."""
    def keep_changing():
        while time.monotonic() < deadline:
            change()
            time.sleep(pause)

    deadline, outcomes = time.monotonic() + 2, set()
    changer = multiprocessing.get_context("fork").Process(target=keep_changing)
    with server("--rate", 1000 * MIB, root="pub", log=subprocess.DEVNULL):
        client = Client()
        changer.start()
        while time.monotonic() < deadline:
            outcomes.add(refusal(lambda: outcomes.add(ask(client, name))))
        changer.join()
    assert changer.exitcode == 0
    return outcomes - {None, "changed"}


def changing_a_link_during_a_request_lets_nothing_out():
    for folder, byte in [("pub/real", b"i"), ("pub/.hidden", b"h"), ("outside", b"o")]:
        put(f"{folder}/f", byte)
    link("pub/latest", "real/f")

    def swap_the_folder_for_links():
        os.rename("pub/real", "aside")
        for target in ["../outside", ".hidden"]:
            link("pub/real", target)
        os.remove("pub/real")
        os.rename("aside", "pub/real")

    assert outcomes_during(swap_the_folder_for_links, "latest", 0.0002) == {b"i", "not_found"}

    def listed(client, folder):
        return " ".join(line.split()[1] for line in client.list(folder))

    for folder in ["pub/.hidden", "outside"]:
        put(f"{folder}/f", b"secret")
    sizes = outcomes_during(swap_the_folder_for_links, "real", 0.0002, listed)
    assert "1" in sizes and sizes <= {"1", "", "not_found", "unavailable"}, sizes


def nor_does_it_make_a_file_look_missing():
    for root in "ab":
        put(f"{root}/only in {root}", root.encode())
        link(f"{root}/latest", f"only in {root}")
    link("pub", "a")
    roots = itertools.cycle("ba")
    assert outcomes_during(lambda: link("pub", next(roots)), "latest", 0.01) == {b"a", b"b"}


for check in [
    every_name_of_a_file_shares_one_allowance,
    so_does_every_spelling_of_its_name,
    hard_links_are_counted_apart,
    pointing_a_link_elsewhere_changes_its_version,
    links_to_what_is_hidden_outside_or_missing_are_not_found,
    links_may_be_absolute_or_leave_and_come_back_and_the_root_may_be_one,
    a_name_with_links_has_the_systems_limits,
    a_links_target_may_be_spelled_in_any_way_that_the_system_takes,
    any_tangle_of_links_is_served_as_the_system_resolves_it,
    changing_a_link_during_a_request_lets_nothing_out,
    nor_does_it_make_a_file_look_missing,
]:
    print(check.__name__, flush=True)
    with tempfile.TemporaryDirectory() as folder:
        os.chdir(folder)
        check()
