#!/usr/bin/env python3
"""Checks that an ordinary sync never keeps a folder from being listed.

slow/syncs.py has larger folders and more rivals.
"""
import itertools
import os
import stat
import tempfile

from harness import write
from pool import (
    adding_and_removing, busy_mirror, expect_no_link_lost_while_the_root_is_swapped,
    expect_unavailable_once_moved_away, expect_whole, fill, packages, replace, replacing,
    syncing_throughout,
)


def a_slowed_caller_on_a_busy_mirror_gets_the_whole_folder():
    fill("big", packages(3000))
    names = fill("pool", packages(10_000))
    for change in [replacing(names), adding_and_removing()]:
        with busy_mirror(10, is_slowed=True) as client, syncing_throughout(change, 4):
            expect_whole(client, names, 1)


def but_not_one_that_is_moved_away():
    fill("big", packages(3000))
    fill("pool", packages(10_000))
    with busy_mirror(10) as client:
        expect_unavailable_once_moved_away(client)


def swapping_the_root_of_a_busy_mirror_loses_no_link():
    expect_no_link_lost_while_the_root_is_swapped(rivals=3, big=3000, count=100)


def a_file_that_keeps_coming_and_going_spoils_no_listing():
    def add_and_remove():
        write("pool/new-lock")
        os.remove("files/pool/new-lock")

    names = fill("pool", ["a", "z"])
    with busy_mirror(0) as client, syncing_throughout(add_and_remove):
        expect_whole(client, names, 300)


def nor_does_any_file_that_is_changed_with_no_pause_whatever_leads_to_it():
    """These changes come between the server's calls on the disk, as a simulation's can't."""
    def change():
        os.mknod("draft", 0o600 | kind)
        os.rename("draft", f"files/{path}")
        if is_removed:
            os.remove(f"files/{path}")

    names = fill("pool", ["a", "z"])
    paths, kinds = ["pool/new-file", ".hidden", "other"], [stat.S_IFREG, stat.S_IFIFO]
    for i, path in enumerate(paths):
        os.symlink(f"../{path}", f"files/pool/new-link-{i}")
        os.symlink(f"../{path}/x", f"files/pool/through-{i}")
    with busy_mirror(0) as client:
        for path, kind, is_removed in itertools.product(paths, kinds, [False, True]):
            with syncing_throughout(change):
                expect_whole(client, names, 50)


def a_listing_does_not_chase_the_names_that_the_sync_adds():
    """The server is too small to give it extra room, so they fill many windows."""
    def drop_the_oldest_for_a_new_one():
        number = next(numbers)
        os.rename(f"files/pool/{dated(number)}", f"files/pool/{dated(number + 5000)}")

    def dated(number):
        return f"new-{number:09}".ljust(200, "x")

    names, numbers = fill("pool", ["a", "z"]), itertools.count()
    fill("pool", map(dated, range(5000)))
    with busy_mirror(0, STET_MEMORY="32M") as client:
        with syncing_throughout(drop_the_oldest_for_a_new_one, seconds=30):
            expect_whole(client, names, 1)


def a_sync_that_puts_back_its_folders_times_is_an_ordinary_one():
    """That looks like a move, which matters where a link is absolute."""
    def replace_and_pin():
        for name, folder in [("index", "files"), ("pool/a", "files/pool")]:
            replace(name)
            os.utime(folder, (0, 0))

    names = fill("real", ["a", "z"])
    os.symlink(os.path.abspath("files/real"), "files/pool")
    os.symlink(os.path.abspath("files/nothing"), "files/real/dangles")
    with busy_mirror(0) as client, syncing_throughout(replace_and_pin):
        expect_whole(client, names, 50)


for check in [
    a_slowed_caller_on_a_busy_mirror_gets_the_whole_folder,
    but_not_one_that_is_moved_away,
    swapping_the_root_of_a_busy_mirror_loses_no_link,
    a_file_that_keeps_coming_and_going_spoils_no_listing,
    nor_does_any_file_that_is_changed_with_no_pause_whatever_leads_to_it,
    a_listing_does_not_chase_the_names_that_the_sync_adds,
    a_sync_that_puts_back_its_folders_times_is_an_ordinary_one,
]:
    print(check.__name__, flush=True)
    with tempfile.TemporaryDirectory() as folder:
        os.chdir(folder)
        check()
