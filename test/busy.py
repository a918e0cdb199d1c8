#!/usr/bin/env python3
"""Measures what one caller gets from the built server while 39 others download large files.

Each check takes some seconds of real time, so they run side by side, each with its own server.
"""
import asyncio
import contextlib
import itertools
import os
import time
from concurrent.futures import ProcessPoolExecutor

RATE = 10_000_000
KIB, MIB, GIB = 1 << 10, 1 << 20, 1 << 30
ME = "127.0.1.1"
ELSEWHERE = [f"127.0.{i}.1" for i in range(2, 41)]
NEIGHBORS = [f"127.0.1.{i}" for i in range(2, 41)]


class Caller:
    """Counts the bytes of files that all of one address's connections receive."""

    def __init__(self, port, address):
        self.port, self.address = port, address
        self.received = 0
        self.connections = []

    async def connect(self):
        streams = await asyncio.open_connection("127.0.0.1", self.port, local_addr=(self.address, 0))
        self.connections.append(Connection(self, *streams))
        return self.connections[-1]


class Connection:
    def __init__(self, caller, reader, writer):
        self.caller, self.reader, self.writer = caller, reader, writer

    async def version(self, name):
        self.writer.write(f"STAT {name}\n".encode())
        return (await self.reader.readline()).decode().split()[2]

    async def get(self, version, offset, length, name="huge"):
        self.writer.write(f"GET {version} {offset} {length} {name}\n".encode())
        while length > 0:
            word, _, size, _ = (await self.reader.readline()).split()
            assert word == b"DATA"
            await self.reader.readexactly(int(size))
            self.caller.received += int(size)
            length -= int(size)


class Mirror:
    def __init__(self, port):
        self.me = Caller(port, ME)
        self.rivals, self.tasks = [], []
        self.fresh_offsets = itertools.count(MIB, 4 * KIB)

    def start(self, work):
        self.tasks.append(asyncio.create_task(work))

    async def start_rivals(self, addresses):
        self.rivals = [Caller(self.me.port, address) for address in addresses]
        for rival in self.rivals:
            self.start((await rival.connect()).get(self.version, 0, GIB))
        while not all(rival.received for rival in self.rivals):
            await asyncio.sleep(0.1)

    async def fetch_small_ranges(self, pause=0):
        connection = await self.me.connect()
        for offset in self.fresh_offsets:
            await connection.get(self.version, offset, 4 * KIB)
            await asyncio.sleep(pause)

    async def speeds(self):
        """Returns my kB/s and each rival's, over the next five seconds."""
        callers = [self.me, *self.rivals]
        began, before = time.monotonic(), [caller.received for caller in callers]
        await asyncio.sleep(5)
        seconds = time.monotonic() - began
        return [(caller.received - old) / seconds / 1000 for caller, old in zip(callers, before)]


@contextlib.asynccontextmanager
async def serve(*flags):
    command = [os.environ["PROGRAM"], "--root", "files", "--listen", "127.0.0.1:0"]
    process = await asyncio.create_subprocess_exec(
        *command, "--rate", str(RATE), *flags, stdout=asyncio.subprocess.PIPE
    )
    try:
        mirror = Mirror(int((await process.stdout.readline()).split(b":")[-1]))
        mirror.version = await (await mirror.me.connect()).version("huge")
        yield mirror
        for task in mirror.tasks:
            assert task.cancel(), task.exception()
    finally:
        process.kill()
        await process.wait()


async def small_ranges_get_a_share(rivals, connections):
    async with serve() as mirror:
        await mirror.start_rivals(rivals)
        for _ in range(connections):
            mirror.start(mirror.fetch_small_ranges())
        await asyncio.sleep(1)
        mine, *theirs = await mirror.speeds()
        return 200 <= mine <= 275 and min(theirs) >= 225, f"{mine:.0f} kB/s, {min(theirs):.0f} kB/s"


async def small_files_come_quickly():
    async with serve() as mirror:
        await mirror.start_rivals(ELSEWHERE)
        connection, began = await mirror.me.connect(), time.monotonic()
        for name in map(str, range(48)):
            await connection.get(await connection.version(name), 0, 8 * KIB, name)
        seconds = time.monotonic() - began
        return seconds <= 3.5, f"{seconds:.1f} s"


async def a_slowed_caller_gets_an_eighth(connections):
    async with serve("--slow-after", "1") as mirror:
        connection = await mirror.me.connect()
        for _ in range(4):
            await connection.get(mirror.version, 0, MIB)
        await mirror.start_rivals(ELSEWHERE)
        for _ in range(connections):
            mirror.start(mirror.fetch_small_ranges())
        await asyncio.sleep(1)
        mine, *_ = await mirror.speeds()
        return 20 <= mine <= 45, f"{mine:.0f} kB/s"


async def silence_saves_nothing_up():
    async with serve() as mirror:
        await mirror.start_rivals(ELSEWHERE)
        connections = [await mirror.me.connect() for _ in range(16)]
        await connections[0].get(mirror.version, 0, 4 * KIB)
        await asyncio.sleep(10)
        for place, connection in enumerate(connections, 1):
            mirror.start(connection.get(mirror.version, place * GIB, GIB))
        mine, *_ = await mirror.speeds()
        return 5 * mine <= 1450, f"{5 * mine:.0f} kB"


async def nobody_waits_for_an_occasional_caller():
    async with serve() as mirror:
        await mirror.start_rivals(ELSEWHERE)
        mirror.start(mirror.fetch_small_ranges(pause=1))
        _, *theirs = await mirror.speeds()
        return 1000 * sum(theirs) >= 0.95 * RATE, f"{sum(theirs):.0f} kB/s"


CHECKS = {
    "small ranges, 1 connection": lambda: small_ranges_get_a_share(ELSEWHERE, 1),
    "small ranges, 16 connections": lambda: small_ranges_get_a_share(ELSEWHERE, 16),
    "among neighbors, 1 connection": lambda: small_ranges_get_a_share(NEIGHBORS, 1),
    "among neighbors, 16 connections": lambda: small_ranges_get_a_share(NEIGHBORS, 16),
    "48 small files": small_files_come_quickly,
    "slowed, 1 connection": lambda: a_slowed_caller_gets_an_eighth(1),
    "slowed, 16 connections": lambda: a_slowed_caller_gets_an_eighth(16),
    "after a silence": silence_saves_nothing_up,
    "beside an occasional caller": nobody_waits_for_an_occasional_caller,
}


def run(name):
    has_passed, measured = asyncio.run(asyncio.wait_for(CHECKS[name](), 50))
    print(f"{'ok' if has_passed else 'FAILED'}: {name}: {measured}", flush=True)
    return has_passed


if __name__ == "__main__":
    os.mkdir("files")
    for name, size in [("huge", 1 << 40), *((i, 8 * KIB) for i in range(48))]:
        with open(f"files/{name}", "wb") as file:
            file.truncate(size)  # It's sparse, and takes no room.
    with ProcessPoolExecutor(len(CHECKS)) as pool:
        assert all(list(pool.map(run, CHECKS)))
