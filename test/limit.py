#!/usr/bin/env python3
"""Checks the limit on a folder's entries while the sync runs."""
import itertools
import os
import tempfile

from harness import write
from pool import busy_mirror, expect_whole, fill, packages, syncing_throughout


def the_limit_is_on_what_a_folder_holds_at_one_time():
    """It's always full, or one short."""
    def remove_and_add():
        os.remove(f"files/pool/new-{(number := next(numbers))}")
        write(f"pool/new-{number + 1000}")

    names, numbers = fill("pool", packages(99_000)), itertools.count()
    fill("pool", [f"new-{i}" for i in range(1000)])
    with busy_mirror(0) as client, syncing_throughout(remove_and_add):
        expect_whole(client, names, 2)


with tempfile.TemporaryDirectory() as folder:
    os.chdir(folder)
    the_limit_is_on_what_a_folder_holds_at_one_time()
