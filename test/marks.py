#!/usr/bin/env python3
"""Checks marks and pardons on real sockets and a real disk."""
import contextlib
import itertools
import os
import random
import resource
import selectors
import shutil
import subprocess
import threading
import time

from harness import MIB, TOKEN, Client, connections_let_in, refusal, server, write


def mirror(rate=100 * MIB, **settings):
    return server("--rate", rate, "--slow-after", 1000, "--state", "state", **settings)


def sign_in():
    client = Client(to="operators")
    client.send(f"AUTH {TOKEN}")
    assert client.input.readline() == b"OK\n"
    return client


def tell(request):
    """Returns the one line of the answer."""
    client = sign_in()
    client.send(request)
    return client.input.readline().decode().strip()


def ask(request):
    """Returns the lines before END."""
    client = sign_in()
    client.send(request)
    return list(iter(lambda: next(client.input).decode().strip(), "END"))


def fetch(address, times):
    client = Client(address)
    for _ in range(times):
        assert len(client.get("f", 0, 1000)) == 1000


def standing(address):
    """Returns the caller's class and repetition, and its worst part's counts if it has one."""
    lines = [line.split() for line in ask(f"WHY {address}")]
    return " ".join(lines[0][2:4] + (lines[-1][3:5] if lines[-1][0] == "PART" else []))


def marked_blocks():
    return [line.split()[1] for line in ask("MARKS")]


def logged():
    with open("log") as log:
        return log.read()


def a_marked_lab_is_allowed_more():
    with open("log", "w") as log, mirror(log=log):
        assert tell("MARK 127.0.8.1 10 forever lab NAT") == "OK"
        fetch("127.0.8.1", 30)
        assert standing("127.0.8.1") == "normal repeated=0"
        fetch("127.0.8.1", 1)
        assert standing("127.0.8.1") == "slowed repeated=1000 sent=31000 allowed=30000"
        evidence = ask("WHY 127.0.8.1")
        assert evidence[1] == 'MARK 127.0.8.1/32 machines=10 until=never by=olga reason="lab NAT"'
        assert len(evidence) == 3 and "\n".join(evidence) in logged()

        fetch("127.0.8.2", 4)
        assert standing("127.0.8.2") == "slowed repeated=1000 sent=4000 allowed=3000"
        assert [line.split()[0] for line in ask("WHY 127.0.8.2")] == ["CALLER", "PART"]


def allowances_rise_and_fall():
    with mirror():
        fetch("127.0.8.1", 8)
        for request, expected in [
            ("UNMARK 127.0.8.1", "slowed repeated=5000 sent=8000 allowed=3000"),
            ("MARK 127.0.8.1 2 forever x", "slowed repeated=2000 sent=8000 allowed=6000"),
            ("UNMARK 127.0.8.1", "slowed repeated=2000 sent=5000 allowed=3000"),
            ("MARK 127.0.8.1 2 forever x", "normal repeated=0"),
        ]:
            tell(request)
            assert standing("127.0.8.1") == expected

        assert tell("MARK 127.0.9.1 10 2s exam") == "OK"
        made = time.monotonic()
        fetch("127.0.9.1", 20)
        time.sleep(made + 4 - time.monotonic())
        assert marked_blocks() == ["127.0.8.1/32"] and standing("127.0.9.1") == "normal repeated=0"
        fetch("127.0.9.1", 1)
        assert standing("127.0.9.1") == "slowed repeated=1000 sent=4000 allowed=3000"


def the_narrowest_mark_applies():
    with mirror():
        assert tell("MARK 127.0.8.0/24 10 forever dorms") == "OK"
        for address in ["127.0.8.7", "127.0.8.8"]:
            fetch(address, 30)
            assert standing(address) == "normal repeated=0"
        assert tell("MARK 127.0.8.7 1 forever server") == "OK"
        assert tell("MARK 127.0.0.0/16 50 forever campus") == "OK"
        assert marked_blocks() == ["127.0.0.0/16", "127.0.8.0/24", "127.0.8.7/32"]
        assert [tell("UNMARK 127.0.8.0/24") for _ in range(2)] == ["OK", "ERR not_found"]
        for address, left in [("127.0.8.7", 0), ("127.0.8.8", 120)]:
            fetch(address, left)
            assert standing(address) == "normal repeated=0"
            fetch(address, 1)
            assert standing(address).startswith("slowed repeated=1000 ")


def a_pardon_restores_a_share_and_a_mark_adds_nothing_to_it():
    selector, places = selectors.DefaultSelector(), itertools.count()

    def download(address):
        """This mustn't wait for a reply, or the other sockets would fill up unmeasured."""
        client = Client(address)
        client.send(f"GET {version} {next(places) << 30} {1 << 30} huge")
        selector.register(client.socket, selectors.EVENT_READ, (address, client))

    def assert_share(expected):
        for goal in (4_000_000, 16_000_000):  # The first half second isn't measured.
            received = {"127.0.8.1": 0, "127.0.9.1": 0}
            while sum(received.values()) < goal:
                for key, _ in selector.select():
                    data = key.fileobj.recv(MIB)
                    assert data, "the server hung up"
                    received[key.data[0]] += len(data)
        assert abs(received["127.0.8.1"] / goal - expected) < 0.03, received

    with open("log", "w") as log, mirror(rate=8_000_000, log=log):
        fetch("127.0.8.1", 4)
        [slowed], version = ask("SLOWED"), Client().version("huge")
        download("127.0.8.1")
        download("127.0.9.1")
        assert_share(1 / 9)
        assert tell("PARDON 127.0.8.0/24 broken cron job") == "OK" and ask("SLOWED") == []
        assert f'PARDONED 127.0.8.0/24 by=olga reason="broken cron job"\n{slowed}\n' in logged()
        assert_share(1 / 2)

        assert tell("MARK 127.0.8.1 1000 forever lab") == "OK"
        assert_share(1 / 2)
        for _ in range(29):
            download("127.0.8.1")
        assert_share(1 / 2)
        for key in selector.get_map().values():
            key.data[1].close()

        assert tell("UNMARK 127.0.8.1") == "OK"
        fetch("127.0.8.1", 4)
        assert ask("SLOWED") == [slowed] and logged().count(slowed) == 3


def marks_outlast_a_kill():
    with mirror(crashes=True):
        assert tell("MARK 127.0.8.1 2 forever a") == tell("MARK 127.0.8.2 3 30d b c") == "OK"
        before = ask("MARKS")
        assert tell("MARK 127.0.8.3 4 2s d") == "OK"
    time.sleep(3)
    with mirror():
        assert ask("MARKS") == before
        for address, allowed in [("127.0.8.1", 6), ("127.0.8.2", 9), ("127.0.8.3", 3)]:
            fetch(address, allowed + 1)
            assert standing(address).startswith("slowed repeated=1000 ")


def a_kill_at_any_moment_loses_no_change_that_was_answered():
    rng, answered, under_way = random.Random(1), set(), set()
    for _ in range(25):
        with mirror(crashes=True) as process, contextlib.suppress(ConnectionError):
            found = set(ask("MARKS"))
            assert found in (answered, under_way)
            answered, operator = found, sign_in()
            threading.Timer(rng.uniform(0, 0.1), process.kill).start()
            while True:
                block = f"10.0.{rng.randrange(8)}.0/24"
                line = f"MARK {block} machines=2 until=never by=olga reason=x"
                under_way = answered ^ {line}
                operator.send(f"UNMARK {block}" if line in answered else f"MARK {block} 2 forever x")
                if not (reply := operator.input.readline()):
                    break
                assert reply == b"OK\n"
                answered = under_way


def blocks_are_read_as_callers_are_and_bad_lines_are_refused():
    with mirror():
        for address, machines in [("2001:db8::5", 4), ("127.0.8.1/32", 2), ("::ffff:127.0.8.1", 4)]:
            assert tell(f"MARK {address} {machines} forever x") == "OK"
        for rest in [
            "::1 0 1h x", "::1 10001 1h x", "::1 1 0s x", "::1 1 1h", "::1 1 1h " + "x" * 201,
            "127.0.8.1/24 1 1h x", "2001:db8::/80 1 1h x",
        ]:
            client = sign_in()
            client.send(f"MARK {rest}")
            assert client.input.read() == b"ERR bad_request\n", rest
        assert ask("MARKS") == [
            f"MARK {block} machines=4 until=never by=olga reason=x"
            for block in ["127.0.8.1/32", "2001:db8::/64"]
        ]


def the_most_and_largest_marks_fit():
    with mirror(crashes=True):
        operator = sign_in()
        for i in range(1000):
            operator.socket.sendall(b"MARK 2001:db8:%x::/48 10000 3650d %b\n" % (i, b"\xff" * 200))
            assert operator.reply() == ["OK"]
        operator.send("MARK 127.0.8.1 2 forever new\nMARK 2001:db8:7::/48 2 forever again")
        assert refusal(operator.reply) == "full" and operator.reply() == ["OK"]
        before = ask("MARKS")
        assert len(before) == 1000 and before[0].endswith('reason="' + r"\x{ff}" * 200 + '"')
    with mirror():
        assert ask("MARKS") == before


def a_change_that_cannot_be_written_is_refused():
    def assert_refused():
        assert tell("MARK 127.0.8.1 9 forever x") == tell("UNMARK 127.0.8.1") == "ERR unavailable"
        assert ask("MARKS") + ask("WHY 127.0.8.1") == before

    with mirror(log=subprocess.DEVNULL, crashes=True) as process:
        assert tell("MARK 127.0.8.1 2 forever lab") == "OK"
        fetch("127.0.8.1", 8)
        before = ask("MARKS") + ask("WHY 127.0.8.1")
        os.rename("state", "away")
        assert_refused()
        os.rename("away", "state")
        resource.prlimit(process.pid, resource.RLIMIT_FSIZE, (10, 10))
        assert_refused()
    with mirror():
        assert ask("MARKS") == before[:1]


def a_crowded_server_can_still_save():
    with mirror(descriptors=256):
        held = [connections_let_in(f"127.0.{i}.1", 1) for i in range(1, 120)]
        assert not held[-1]
        for client in itertools.chain(*held):
            client.send(f"GET {client.version('huge')} 0 {1 << 30} huge")
        assert tell("MARK 127.0.8.1 2 forever lab") == "OK"
        for client in itertools.chain(*held):
            client.close()


def a_bad_state_folder_stops_the_start():
    def exit_code(state, root="files"):
        flags = ["--listen", "127.0.0.1:0", "--rate", "1", "--root", root, "--state", state]
        return subprocess.run([os.environ["PROGRAM"], *flags], timeout=20).returncode

    with mirror():
        assert ask("MARKS") == [] and tell("MARK ::1 2 forever x") == "OK"
        os.symlink("../state/marks", "files/peek")
        assert refusal(lambda: Client().version("peek")) == "not_found"
    with open("state/marks", "w") as saved:
        saved.write("other bytes")
    assert exit_code("state") == 1 and os.listdir("state") == ["marks"]
    with open("state/marks") as saved:
        assert saved.read() == "other bytes"
    assert exit_code("nowhere") == 1 and not os.path.exists("nowhere")

    os.mkdir("files/inner")
    os.symlink("files/inner", "link")
    os.symlink("files", "root_link")
    assert exit_code("link") == exit_code("files") == exit_code("files/inner", "root_link") == 2
    assert os.listdir("files/inner") == []


os.mkdir("files")
write("f", size=1000)
write("huge", size=1 << 40)
for check in [
    a_marked_lab_is_allowed_more,
    allowances_rise_and_fall,
    the_narrowest_mark_applies,
    a_pardon_restores_a_share_and_a_mark_adds_nothing_to_it,
    marks_outlast_a_kill,
    a_kill_at_any_moment_loses_no_change_that_was_answered,
    blocks_are_read_as_callers_are_and_bad_lines_are_refused,
    the_most_and_largest_marks_fit,
    a_change_that_cannot_be_written_is_refused,
    a_crowded_server_can_still_save,
    a_bad_state_folder_stops_the_start,
]:
    print(check.__name__, flush=True)
    os.mkdir("state")
    check()
    shutil.rmtree("state")
