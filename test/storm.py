#!/usr/bin/env python3
"""Several processes change a few names at random, while a tool keeps asking what has changed."""
import contextlib
import ctypes
import itertools
import multiprocessing
import os
import random
import shutil
import sys
import time

from support import Tool, carry, watcher, write

SECONDS = float(sys.argv[1]) if len(sys.argv) > 1 else 10
AT_FDCWD, RENAME_EXCHANGE = -100, 2
libc = ctypes.CDLL(None)


def any_path():
    top = "outside" if random.random() < 0.05 else "tree"
    return "/".join([top] + random.choices("abc", k=random.randint(1, 3)))


def overwrite_in_secret(path):
    before = os.stat(path)
    with open(path, "r+b") as file:
        file.write(os.urandom(before.st_size))
    os.utime(path, ns=(before.st_atime_ns, before.st_mtime_ns))


def save(path):
    write(f"{path}.{os.getpid()}", str(random.random()))
    os.rename(f"{path}.{os.getpid()}", path)


def swap(path):
    libc.renameat2(AT_FDCWD, path.encode(), AT_FDCWD, any_path().encode(), RENAME_EXCHANGE)


def move(path):
    os.rename(path, any_path())


def link(path):
    """It may loop or lead anywhere in the script's own folders."""
    os.symlink(random.choice([".", "a", "b", "a/b", os.path.abspath(any_path())]), path)


EVERYTHING = [os.mkdir, os.mkdir, write, save, move, move, swap, os.remove, shutil.rmtree]


def change(commands, count):
    random.seed()
    for _ in range(count):
        try:
            random.choice(commands)(any_path())
        except OSError:
            pass


def contents(path):
    with open("tree/" + path, "rb") as file:
        return file.read()


def update_after_a_change(tool):
    name = f"done-{random.random()}"
    write("tree/" + name)
    tool.update(*random.choice([[], [], ["--recheck"]]))
    assert name in tool.listing, "a change that was made before the question is missing"
    os.remove("tree/" + name)


def race(tools, commands, count, update=update_after_a_change):
    """Every answer applies cleanly, and the one after the storm leaves each listing exact."""
    workers = [multiprocessing.Process(target=change, args=(commands, count)) for _ in range(3)]
    for worker in workers:
        worker.start()
    while any(worker.is_alive() for worker in workers):
        for tool in tools:
            update(tool)
    for tool in tools:
        tool.update()
        tool.check()


def back_up(tool):
    """A backup that copies only what's added or edited ends up with the right contents."""
    files = [path for path, entry in tool.listing.items() if entry["kind"] == "file"]
    backup = dict.fromkeys(tool.listing) | {path: contents(path) for path in files}
    change([os.mkdir, write, overwrite_in_secret, save, move, move, swap, os.remove], 60)
    answer = tool.update()
    tool.check()

    backup = carry(backup, answer)
    copied = {entry["path"] for entry in answer["added"] + answer["edited"]}
    for path, entry in tool.listing.items():
        if entry["kind"] == "file" and path not in copied:
            assert backup[path] == contents(path), (path, answer)


if __name__ == "__main__":
    os.mkdir("tree")
    os.mkdir("outside")
    with watcher():
        tool = Tool()
        end = time.monotonic() + SECONDS
        while time.monotonic() < end:
            race([tool], EVERYTHING, 1000)
            for _ in range(20):
                back_up(tool)

        # Folders often move between the watcher's looks at them, and come back. A swap is up to six
        # events, so a burst fits in the system's queue even if the watcher gets no turn.
        for path in itertools.product("abc", repeat=3):
            with contextlib.suppress(OSError):
                os.makedirs(os.path.join("tree", *path))
        for _ in range(150):
            race([tool], [swap], 800)

        # A link may take a folder's place just as the watcher follows the path to it.
        for _ in range(60):
            race([tool], EVERYTHING + [os.mkdir, link], 800)
            race([tool], [swap], 800)
