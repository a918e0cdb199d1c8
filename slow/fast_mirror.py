#!/usr/bin/env python3
"""Checks that a fast server answers a prompt caller between its rival's pieces.

It measures fractions of a millisecond, and so needs a quiet machine:

    stet build && slow/fast_mirror.py tmp/main
"""
import socket
import subprocess
import sys
import tempfile
import time

RATE = 250_000_000
SECONDS = 3


def connect(port, source):
    return socket.create_connection(("127.0.0.1", port), 60, (source, 0))


def replies_per_piece(port):
    me, rival = connect(port, "127.0.1.1"), connect(port, "127.0.2.1")
    replies = me.makefile("rb")

    def stat():
        me.sendall(b"STAT huge\n")
        return replies.readline().decode().split()[2]

    rival.sendall(f"GET {stat()} 0 {1 << 40} huge\n".encode())
    rival.setblocking(True)  # cat expects that.
    reader = subprocess.Popen(["cat"], stdin=rival, stdout=subprocess.DEVNULL)
    try:
        count, end = 0, time.monotonic() + SECONDS
        while time.monotonic() < end:
            stat()
            count += 1
        return count / (SECONDS * RATE / 65_536)
    finally:
        reader.kill()


with tempfile.TemporaryDirectory() as root:
    with open(f"{root}/huge", "wb") as file:
        file.truncate(1 << 40)  # It's sparse, and takes no room.
    command = [sys.argv[1], "--root", root, "--listen", "127.0.0.1:0", "--rate", str(RATE)]
    server = subprocess.Popen(command, stdout=subprocess.PIPE)
    try:
        ratio = replies_per_piece(int(server.stdout.readline().split(b":")[-1]))
    finally:
        server.kill()

print(f"{ratio:.2f} replies for each piece")
assert ratio >= 0.8
