#!/usr/bin/env python3
"""Checks that a listing which ends in END is whole, however fast the sync swaps things."""
import ctypes
import itertools
import os
import random
import shutil
import subprocess
import tempfile
import time

from harness import MIB, Client, names_in, refusal, server, syncing

NAMES = ["f", "l0", "l1", "l2", "l3", "l4"]


def put(path):
    os.makedirs(os.path.dirname(path), exist_ok=True)
    open(path, "w").close()


def link(path, target):
    """Makes a link, or points it elsewhere in one step."""
    os.symlink(target, "draft")
    os.rename("draft", path)


def exchange(first, second, libc=ctypes.CDLL(None)):
    here, atomically = -100, 2
    assert libc.renameat2(here, first.encode(), here, second.encode(), atomically) == 0


def make_tree(top, target="f"):
    put(f"{top}/pub/f")
    for name in NAMES[1:]:
        os.symlink(target, f"{top}/pub/{name}")


def count_whole(change, pause, count, names=NAMES, folder="pub"):
    """Lists the folder while the change is repeated. Each has to be whole, or unavailable."""
    def change_and_pause():
        change()
        if pause:
            time.sleep(pause)

    def check_listing():
        assert (listed := names_in(client.list(folder))) == names, (change.__name__, listed)

    with server("--rate", 1000 * MIB, root="root", log=subprocess.DEVNULL):
        with syncing(change_and_pause):
            client = Client()
            refusals = [refusal(check_listing) for _ in range(count)]
    assert set(refusals) <= {None, "unavailable"}, (change.__name__, set(refusals))
    return refusals.count(None)


def swapping_the_root_loses_no_link():
    for top in "ab":
        make_tree(top)
    link("root", "a")
    tops = itertools.cycle("ba")
    count_whole(lambda: link("root", next(tops)), 0, 3000)
    assert count_whole(lambda: link("root", next(tops)), 0.1, 3000) >= 2970


def exchanging_a_file_with_a_folder_loses_neither():
    put("root/pub/x")
    os.mkdir("spare")
    count_whole(lambda: exchange("root/pub/x", "spare"), 0, 3000, ["x"])


def an_ordinary_sync_beside_links_that_lead_nowhere_is_never_unavailable():
    def replace():
        put("root/pub/.z")
        os.rename("root/pub/.z", "root/pub/z")

    put("root/pub/f")
    replace()
    link("root/pub/dangles", "nothing")
    link("root/pub/loops", "loops")
    assert count_whole(replace, 0.1, 200, ["f", "z"]) == 200

    put("root/.hidden/f")
    os.mkfifo("root/pub/pipe")
    for i, target in enumerate(["/nothing", "../..", "../.hidden", "pipe", "f/x", "../../root/no"]):
        link(f"root/pub/{i}", target)
    assert count_whole(replace, 0, 200, ["f", "z"]) == 200

    def replace_and_pin_the_folders_time():
        replace()
        os.utime("root/pub", (0, 0))

    assert count_whole(replace_and_pin_the_folders_time, 0, 200, ["f", "z"]) == 200


def no_way_of_swapping_loses_an_entry_whatever_its_links_go_through():
    """Every name belongs throughout. Only the tree that isn't being served is ever incomplete."""
    def point_the_root():
        link("root", next(tops))

    def exchange_the_folder():
        exchange("a/pub", "b/pub")

    def exchange_the_trees():
        exchange("a", "b")

    def rebuild_and_point_the_root():
        top = next(tops)
        rebuild(top)
        link("root", top)

    def rebuild_and_exchange_the_folder():
        rebuild("b")
        exchange_the_folder()

    def point_a_link_and_remove_its_target():
        new = next(tops)
        put(f"a/{new}/f")
        link("a/latest", new)
        shutil.rmtree(f"a/{'b' if new == 'a' else 'a'}")

    def rebuild(top):
        for name in NAMES:
            os.remove(f"{top}/pub/{name}")
        make_tree(top, target_in(top))

    def target_in(top):
        return target.format(here=os.getcwd(), top=top)

    changes = [point_the_root, exchange_the_folder, exchange_the_trees, rebuild_and_point_the_root]
    changes += [rebuild_and_exchange_the_folder, point_a_link_and_remove_its_target]
    targets = ["f", "../latest/f", "../../root/latest/f", "{here}/root/latest/f"]
    cases = [*itertools.product(changes, targets), (point_the_root, "{here}/{top}/latest/f")]
    rng = random.Random(1)
    for (change, target), pause in itertools.product(cases, [0, 0.05]):
        os.chdir(tempfile.mkdtemp(dir=folder))
        for top in "ab":
            make_tree(top, target_in(top))
            put(f"{top}/{top}/f")
            link(f"{top}/latest", top)
            link(f"{top}/alias", "pub")
        link("root", "a")
        tops = itertools.cycle("ba")
        whole = count_whole(change, pause, 400, folder=rng.choice(["pub", "alias"]))
        assert whole >= 396 or not pause, (change.__name__, target, whole)


for check in [
    swapping_the_root_loses_no_link,
    exchanging_a_file_with_a_folder_loses_neither,
    an_ordinary_sync_beside_links_that_lead_nowhere_is_never_unavailable,
    no_way_of_swapping_loses_an_entry_whatever_its_links_go_through,
]:
    print(check.__name__, flush=True)
    with tempfile.TemporaryDirectory() as folder:
        os.chdir(folder)
        check()
