#!/usr/bin/env python3
"""Checks the built server's listings on real sockets and a real disk."""
import contextlib
import itertools
import os
import select
import shutil
import subprocess
import tempfile
import time

from harness import (
    MIB, TOKEN, Client, ask_operator, connections_let_in, names_in, refusal, server, syncing, write,
)


def mirror(*flags, rate=1000 * MIB, **settings):
    os.makedirs("files/empty", exist_ok=True)
    os.makedirs("files/pub/d")
    for name, size in {"B": 3, "a b": 0, "a.iso": 1000, "d-1": 1, "é": 2, "d/x": 5}.items():
        write(f"pub/{name}", b"x" * size)
    return server("--rate", rate, *flags, **settings)


def fill(folder, names):
    os.makedirs(f"files/{folder}", exist_ok=True)
    for name in names:
        os.close(os.open(f"files/{folder}/{name}", os.O_CREAT))
    return names


def files_and_folders_are_sorted_together():
    with mirror():
        client = Client()
        assert client.list("/") == ["FOLDER empty", "FOLDER pub"] and client.list("empty") == []

        def file(size, name):
            return f"FILE {size} {client.version(f'pub/{name}')} {name}"

        assert client.list("pub") == client.list("pub/") == [
            file(3, "B"), file(0, "a b"), file(1000, "a.iso"), "FOLDER d", file(1, "d-1"), file(2, "é")
        ]
        assert client.list("pub/d") == [f"FILE 5 {client.version('pub/d/x')} x"]
        assert client.get("pub/d/x", 0, 5) == b"xxxxx"


def what_is_not_a_folder_is_not_found():
    with mirror():
        client = Client()
        fill(".partial", ["f"])
        os.mkfifo("files/pipe")
        others = ["//", ".", "..", "pub/.", "pub/d/..", "pub//d", "pub/B/", ".partial", "pipe", "a\0"]
        for folder in ["gone", "pub/B", "/pub", "pub//", *others, "x" * 4195]:
            assert refusal(lambda: client.list(folder)) == "not_found", folder
        assert refusal(lambda: client.version("pub")) == "not_found"

        client.send("LIST")
        assert client.input.read() == b"ERR bad_request\n"
        operator = Client(to="operators")
        operator.send(f"AUTH {TOKEN}\nLIST /")
        assert operator.input.read() == b"OK\nERR bad_request\n"


def a_listing_can_be_sent_ahead():
    with mirror():
        client = Client()
        x, b = client.version("pub/d/x"), client.version("pub/B")
        client.send("LIST pub/d\nSTAT pub/B\nLIST empty")
        assert [client.reply() for _ in range(4)] == [
            ["FILE", "5", x, "x"], ["END"], ["FILE", "3", b], ["END"]
        ]


def a_name_is_shown_whole_or_not_at_all():
    shown = fill("empty", [" a ", '"q"\t\\', "END", "x" * 255, "\u2028", "\ufffd", "😀"])
    fill("empty", ["a\nb", "a\rb", "a\r", os.fsdecode(b"\xff"), "\U0010feff", ".partial"])
    os.mkdir("files/empty/c\nd")
    os.mkdir("files/empty/.git")
    os.mkfifo("files/empty/pipe")
    with mirror():
        client = Client()
        assert client.list("empty") == [
            f"FILE 0 {client.version(f'empty/{name}')} {name}" for name in shown
        ]


def a_large_folder_is_listed_and_is_never_repetition():
    names = fill("empty", [f"package-{i:05}.tar.gz" for i in range(30_000)])
    with mirror("--slow-after", 1000):
        client = Client()
        for _ in range(5):
            assert names_in(client.list("empty")) == names
        assert [line[2:4] for line in ask_operator("WHY 127.0.0.1")] == [["normal", "repeated=0"]]


def a_file_that_is_being_replaced_is_listed_once_as_one_of_its_versions():
    with mirror():
        client, size_of, sizes = Client(), {}, itertools.cycle([2000, 1000])

        def replace():
            write("pub/.draft", bytes(next(sizes)))
            os.rename("files/pub/.draft", "files/pub/a.iso")

        with syncing(replace):
            for _ in range(200):
                lines = client.list("pub")
                assert names_in(lines) == ["B", "a b", "a.iso", "d", "d-1", "é"]
                _, size, version, _ = lines[2].split()
                assert size in ("1000", "2000") and size_of.setdefault(version, size) == size
        assert client.list("pub")[2].split()[2] == client.version("pub/a.iso")


def a_large_listing_misses_nothing_while_the_sync_runs():
    names = fill("empty", [f"{i:05}".ljust(200, "x") for i in range(10_000)])
    counter = itertools.count(1)

    def replace_add_and_remove():
        i = next(counter)
        write("empty/.draft")
        os.rename("files/empty/.draft", f"files/empty/{names[i * 7919 % len(names)]}")
        write(f"empty/{i % 10_000:05}+")
        with contextlib.suppress(FileNotFoundError):
            os.remove(f"files/empty/{(i - 100) % 10_000:05}+")

    with mirror(), syncing(replace_add_and_remove):
        for _ in range(3):
            listed = names_in(Client().list("empty"))
            assert listed == sorted(set(listed)) and [n for n in listed if "+" not in n] == names


def nor_while_the_root_is_swapped_and_the_old_one_removed():
    """A root that's removed just as it's being resolved is missing, and so is unavailable."""
    names, releases = [f"{i:03}" for i in range(200)], itertools.count()

    def release():
        number = next(releases)
        fill(f"{number}/pub", names)
        os.symlink("000", f"files/{number}/pub/latest")
        os.symlink(f"files/{number}", "draft")
        os.rename("draft", "current")
        if number:
            shutil.rmtree(f"files/{number - 1}")

    release()
    with server("--rate", 1000 * MIB, root="current", log=subprocess.DEVNULL), syncing(release):
        client, listings = Client(), []
        refusals = {refusal(lambda: listings.append(client.list("pub"))) for _ in range(300)}
    assert all(names_in(lines) == names + ["latest"] for lines in listings)
    assert refusals <= {None, "unavailable"} and len(listings) >= 290


def nor_while_a_link_is_pointed_elsewhere_and_its_old_target_removed():
    releases = itertools.count()

    def release():
        number = next(releases)
        write(f"{number}")
        os.symlink(f"../{number}", "draft")
        os.rename("draft", "files/empty/latest")
        if number:
            os.remove(f"files/{number - 1}")

    with mirror():
        client = Client()
        release()
        with syncing(release):
            assert all(names_in(client.list("empty")) == ["latest"] for _ in range(5000))


def the_longest_names_fit_in_a_small_servers_memory():
    """The smaller server has no extra room for any listing, and the larger has some for three."""
    names = fill("empty", [f"{i:05}".ljust(255, "x") for i in range(30_000)])
    for memory in ["32M", "128M"]:
        with server("--rate", 1000 * MIB, STET_MEMORY=memory):
            assert names_in(Client().list("empty")) == names


def cpu_ticks(process):
    return sum(map(int, open(f"/proc/{process.pid}/stat").read().split()[13:15]))


def wait_until_idle(process):
    deadline, used = time.monotonic() + 60, None
    while used != (used := cpu_ticks(process)):
        assert time.monotonic() < deadline
        time.sleep(1)


def so_does_a_listing_on_every_connection():
    """The rate is so low that they all have to wait with their names."""
    fill("empty", [f"{i:05}".ljust(255, "x") for i in range(10_000)])
    with server("--rate", 1000, crashes=True, STET_MEMORY="128M") as process:
        clients = [Client(f"127.0.{i}.1") for i in range(1, 201)]
        for client in clients:
            client.send("LIST empty")
        wait_until_idle(process)

        peak = open(f"/proc/{process.pid}/status").read().split("VmHWM:")[1].split()[0]
        assert 20 * MIB < int(peak) * 1024 < 72 * MIB, peak
        for client in clients:
            client.socket.setblocking(False)
            with contextlib.suppress(BlockingIOError):
                assert client.socket.recv(5) == b"FILE "


def others_cannot_take_all_of_the_extra_room():
    """The server has room for three. Without it, this listing is about four times the work."""
    def work_to_list():
        before = cpu_ticks(process)
        assert len(Client("127.0.1.1").list("empty")) == 30_000
        return cpu_ticks(process) - before

    fill("empty", [f"{i:05}".ljust(255, "x") for i in range(30_000)])
    time.sleep(2)
    for addresses in [["127.0.1.2"] * 4, [f"127.0.2.{i}" for i in range(1, 5)]]:
        with server("--rate", 1000 * MIB, crashes=True, STET_MEMORY="128M") as process:
            alone = work_to_list()
            stalled = [Client(address) for address in addresses]
            for client in stalled:
                client.send("LIST empty")
            wait_until_idle(process)
            assert (crowded := work_to_list()) < 2 * alone, (addresses, crowded, alone)


def a_folder_of_over_100_000_entries_is_unavailable():
    fill("empty", [f".{i}" for i in range(100_000)])
    with mirror():
        client = Client()
        assert client.list("empty") == []
        write("empty/one more")
        assert refusal(lambda: client.list("empty")) == "unavailable"
        assert client.get("pub/B", 0, 3) == b"xxx"


def ask_for_much_work(address, connections):
    """The folder's entries are all hidden, so its listings cost next to nothing in turns."""
    clients = [Client(address) for _ in range(connections)]
    for client in clients:
        client.send("\n".join(["LIST hidden"] * 100))
    return clients


def count_ends(clients):
    """Returns how many empty listings have arrived since the last call."""
    ready = select.select([client.socket for client in clients], [], [], 0)[0]
    return sum(socket.recv(MIB).count(b"\n") for socket in ready)


def listings_leave_time_for_downloads():
    fill("hidden", [f".{i}" for i in range(30_000)])
    with mirror(rate=20 * MIB, crashes=True):
        write("huge", size=1 << 40)
        _listers = [ask_for_much_work(f"127.0.{i}.1", 20) for i in range(2, 12)]
        began = time.monotonic()
        Client().get("huge", 0, 40 * MIB)
        assert time.monotonic() - began < 2 * 2


def more_connections_get_no_more_of_the_disk():
    """Nor do more callers, from another network. This counts listings, and not time."""
    fill("hidden", [f".{i}" for i in range(3000)])
    for addresses, connections in [(["127.0.1.2"], 50), ([f"127.0.2.{i}" for i in range(1, 51)], 1)]:
        with server("--rate", 1000 * MIB, crashes=True):
            rivals = [c for address in addresses for c in ask_for_much_work(address, connections)]
            me = Client("127.0.1.1")
            me.send("\n".join(["LIST hidden"] * 100))
            assert list(me.lines()) == []
            count_ends(rivals)
            assert all(list(me.lines()) == [] for _ in range(99))
            assert 50 < count_ends(rivals) < 300


def a_listing_that_waits_for_the_disk_can_be_put_out():
    """Links that dangle are slow to look up and have no lines, so nobody asks for a turn."""
    os.makedirs("files/dangling")
    for i in range(20_000):
        os.symlink("nothing", f"files/dangling/{i}")
    write("huge")
    with server("--rate", MIB, crashes=True, STET_MEMORY="128M"):
        held = [c for i in (1, 2, 3) for c in connections_let_in(f"127.0.1.{i}", 300)]
        held = [c for c in held if not select.select([c.socket], [], [], 0)[0]]
        for client in held:
            client.send("LIST dangling")
        time.sleep(0.5)
        newcomers = connections_let_in("127.0.1.4", 8)
        assert len(newcomers) == 8 and newcomers[0].list("/")[0] == "FOLDER dangling"
        answered = select.select([c.socket for c in held], [], [], 2)[0]
        assert answered and all(socket.recv(100) == b"ERR full\n" for socket in answered)


def a_missing_root_is_unavailable():
    with mirror():
        os.rename("files", "away")
        for folder in ["/", "pub"]:
            assert refusal(lambda: Client().list(folder)) == "unavailable"


for check in [
    files_and_folders_are_sorted_together,
    what_is_not_a_folder_is_not_found,
    a_listing_can_be_sent_ahead,
    a_name_is_shown_whole_or_not_at_all,
    a_large_folder_is_listed_and_is_never_repetition,
    a_file_that_is_being_replaced_is_listed_once_as_one_of_its_versions,
    a_large_listing_misses_nothing_while_the_sync_runs,
    nor_while_the_root_is_swapped_and_the_old_one_removed,
    nor_while_a_link_is_pointed_elsewhere_and_its_old_target_removed,
    the_longest_names_fit_in_a_small_servers_memory,
    so_does_a_listing_on_every_connection,
    others_cannot_take_all_of_the_extra_room,
    a_folder_of_over_100_000_entries_is_unavailable,
    listings_leave_time_for_downloads,
    more_connections_get_no_more_of_the_disk,
    a_listing_that_waits_for_the_disk_can_be_put_out,
    a_missing_root_is_unavailable,
]:
    print(check.__name__, flush=True)
    with tempfile.TemporaryDirectory() as folder:
        os.chdir(folder)
        check()
