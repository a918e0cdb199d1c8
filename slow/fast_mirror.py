#!/usr/bin/env python3
"""Checks that a fast server answers a prompt caller between its rival's pieces.

It counts every stall against the server, and so needs a core each for it and its two callers:

    stet build && slow/fast_mirror.py tmp/main
"""
import os
import socket
import subprocess
import sys
import tempfile
import time

RATE = 250_000_000
SECONDS = 3
SIZE = 32 << 20
RETRIES = 100  # The rival fetches the file again and again, and mustn't be slowed for it.


def connect(port, source):
    return socket.create_connection(("127.0.0.1", port), 60, (source, 0))


def stolen_seconds():
    """Returns the CPU time that a virtual machine's host has taken from it so far."""
    with open("/proc/stat") as stat:
        return int(stat.readline().split()[8]) / os.sysconf("SC_CLK_TCK")


def replies_per_piece(port):
    me, rival = connect(port, "127.0.1.1"), connect(port, "127.0.2.1")
    replies = me.makefile("rb")

    def stat():
        me.sendall(b"STAT image\n")
        return replies.readline().decode().split()[2]

    rival.sendall(f"GET {stat()} 0 {SIZE} image\n".encode() * RETRIES)
    rival.setblocking(True)  # cat expects that.
    reader = subprocess.Popen(["cat"], stdin=rival, stdout=subprocess.DEVNULL)
    try:
        count, end = 0, time.monotonic() + SECONDS
        while time.monotonic() < end:
            stat()
            count += 1
        return count / (SECONDS * RATE / 65_536)
    finally:
        reader.kill()


def measure():
    with tempfile.TemporaryDirectory() as root:
        # The file has to be in the page cache, or the server stalls as the kernel reads ahead.
        with open(f"{root}/image", "wb") as file:
            file.write(bytes(SIZE))
        command = [sys.argv[1], "--root", root, "--listen", "127.0.0.1:0", "--rate", str(RATE)]
        command += ["--retries", str(RETRIES)]
        server = subprocess.Popen(command, stdout=subprocess.PIPE)
        try:
            return replies_per_piece(int(server.stdout.readline().split(b":")[-1]))
        finally:
            server.kill()


# A miss is measured again only if the host took enough time away to explain it.
for _ in range(15):
    stolen_before = stolen_seconds()
    ratio = measure()
    stolen = stolen_seconds() - stolen_before
    print(f"{ratio:.2f} replies for each piece, and the host took {stolen:.1f} s", flush=True)
    if ratio >= 0.8:
        sys.exit()
    assert stolen >= (0.8 - ratio) * SECONDS
sys.exit("The host was too busy to tell.")
