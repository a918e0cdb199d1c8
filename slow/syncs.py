#!/usr/bin/env python3
"""Lists the largest folders on a busy mirror while the sync runs.

It takes about ten minutes. test/syncs.py has smaller cases.

    stet build && PROGRAM=tmp/main slow/syncs.py [CHECK…]
"""
import os
import sys
import tempfile

sys.path.insert(0, os.path.join(os.path.dirname(os.path.abspath(__file__)), "../test"))
from pool import (
    adding_and_removing, busy_mirror, expect_no_link_lost_while_the_root_is_swapped,
    expect_unavailable_once_moved_away, expect_whole, fill, packages, replacing, syncing_throughout,
)


def make_folders(size):
    fill("big", packages(30_000))
    return fill("pool", packages(size))


def replacing_files_leaves_the_largest_folder_whole():
    names = make_folders(90_000)
    for rivals, per_second, count in [(10, 5, 8), (20, 2, 4), (0, 25, 10), (0, None, 10)]:
        with busy_mirror(rivals) as client, syncing_throughout(replacing(names), per_second):
            expect_whole(client, names, count)


def and_a_smaller_one_even_for_a_slowed_caller():
    names = make_folders(30_000)
    for rivals, is_slowed in [(20, False), (3, True)]:
        with busy_mirror(rivals, is_slowed) as client, syncing_throughout(replacing(names), 5):
            expect_whole(client, names, 12)


def so_does_adding_and_removing_them():
    names = make_folders(90_000)
    with busy_mirror(10) as client, syncing_throughout(adding_and_removing(), 5):
        expect_whole(client, names, 5)


def a_folder_that_is_moved_away_is_unavailable():
    make_folders(90_000)
    with busy_mirror(10) as client:
        expect_unavailable_once_moved_away(client)


def swapping_the_root_loses_no_link():
    expect_no_link_lost_while_the_root_is_swapped(rivals=10, big=30_000, count=1000)


os.environ["PROGRAM"] = os.path.abspath(os.environ["PROGRAM"])
for check in [
    replacing_files_leaves_the_largest_folder_whole,
    and_a_smaller_one_even_for_a_slowed_caller,
    so_does_adding_and_removing_them,
    a_folder_that_is_moved_away_is_unavailable,
    swapping_the_root_loses_no_link,
]:
    if check.__name__ in sys.argv or len(sys.argv) == 1:
        print(check.__name__, flush=True)
        with tempfile.TemporaryDirectory() as folder:
            os.chdir(folder)
            check()
