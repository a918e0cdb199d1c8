"""Starts the built server, and calls it as a client would.

Each caller connects from its own address in 127.0.0.0/8, which Linux treats as local.
"""
import contextlib
import hashlib
import multiprocessing
import os
import resource
import signal
import socket
import subprocess
import time

TOKEN = os.urandom(16).hex()
MIB = 1 << 20

ports = {}  # those of the server that this process is running


class Refused(Exception):
    pass


class Client:
    def __init__(self, source="127.0.0.1", to="callers"):
        self.socket = socket.create_connection(("127.0.0.1", ports[to]), 60, (source, 0))
        self.input = self.socket.makefile("rb")

    def close(self):
        self.input.close()
        self.socket.close()

    def send(self, line):
        self.socket.sendall(f"{line}\n".encode())

    def reply(self):
        words = self.input.readline().decode().split()
        if words[0] == "ERR":
            raise Refused(words[1])
        return words

    def version(self, name):
        self.send(f"STAT {name}")
        return self.reply()[2]

    def pieces(self, name, offset, length):
        """Asks for a range, and yields its pieces as they're checked."""
        self.send(f"GET {self.version(name)} {offset} {length} {name}")
        end = offset + length
        while offset < end:
            word, start, size, checksum = self.reply()
            piece = self.input.read(int(size))
            assert (word, int(start)) == ("DATA", offset)
            assert hashlib.sha256(piece).hexdigest() == checksum
            offset += len(piece)
            yield piece

    def get(self, name, offset, length):
        return b"".join(self.pieces(name, offset, length))

    def lines(self):
        """Yields the lines of a listing that has been asked for, up to its END."""
        while (line := self.input.readline().decode()) != "END\n":
            if line.startswith("ERR "):
                raise Refused(line[4:-1])
            assert line.startswith(("FILE ", "FOLDER ")) and line.endswith("\n"), line
            yield line[:-1]

    def list(self, folder):
        self.send(f"LIST {folder}")
        return list(self.lines())


@contextlib.contextmanager
def server(*flags, root="files", descriptors=None, log=None, crashes=False, **settings):
    """Yields the process. If it `crashes`, it's ended by SIGKILL and not SIGTERM."""
    def limit_descriptors():
        if descriptors:
            resource.setrlimit(resource.RLIMIT_NOFILE, (descriptors, descriptors))

    command = [os.environ["PROGRAM"], "--root", root, "--listen", "127.0.0.1:0"]
    command += ["--operator", "127.0.0.1:0", *map(str, flags)]
    environment = {**os.environ, **settings, "OPERATORS": f"olga:{TOKEN}"}
    process = subprocess.Popen(
        command, env=environment, stdout=subprocess.PIPE, stderr=log, preexec_fn=limit_descriptors
    )
    try:
        for _ in range(2):
            line = process.stdout.readline().decode()
            assert line.startswith("listening")
            ports["operators" if "operators" in line else "callers"] = int(line.split(":")[-1])
        yield process
        process.send_signal(signal.SIGKILL if crashes else signal.SIGTERM)
        assert process.wait(20) == (-signal.SIGKILL if crashes else 0)
    finally:
        process.kill()


def ask_operator(request):
    client = Client(to="operators")
    client.send(f"AUTH {TOKEN}\n{request}")
    assert client.reply() == ["OK"]
    return list(iter(client.reply, ["END"]))


def write(name, contents=b"", size=None):
    with open(f"files/{name}", "wb") as file:
        file.write(contents)
        file.truncate(size)


def refusal(action):
    try:
        action()
    except Refused as reason:
        return str(reason)


def names_in(lines):
    return [line.split(" ", 3 if line.startswith("FILE ") else 1)[-1] for line in lines]


@contextlib.contextmanager
def syncing(change, seconds=60):
    """Makes the change again and again, in a process of its own."""
    def keep_changing():
        while not stop.is_set() and time.monotonic() < deadline:
            change()

    context = multiprocessing.get_context("fork")
    stop, deadline = context.Event(), time.monotonic() + seconds
    changer = context.Process(target=keep_changing)
    changer.start()
    try:
        yield
    finally:
        stop.set()
        changer.join()
    assert changer.exitcode == 0


def connections_let_in(address, wanted):
    """Opens connections until one is refused, and returns those that were answered."""
    clients = []
    for _ in range(wanted):
        client = Client(address)
        if reason := refusal(lambda: client.version("huge")):
            assert reason == "full"
            client.close()
            break
        clients.append(client)
    return clients


def small_server():
    """Its memory has room for a little over 200 connections."""
    return server("--rate", MIB, STET_MEMORY="128M")
