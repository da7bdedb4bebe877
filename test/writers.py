#!/usr/bin/env python3
"""Programs hold files and pipes open and write to them, while their names come and go."""
import contextlib
import os
import random

from support import Tool, link_open_file, paused, watcher

held = []  # the open descriptors


def any_path():
    return os.path.join(random.choice(["tree", "tree/d"]), random.choice("abc"))


def create():
    held.append(os.open(any_path(), os.O_CREAT | os.O_EXCL | os.O_WRONLY))


def create_unnamed():
    held.append(os.open(random.choice(["tree", "."]), os.O_TMPFILE | os.O_WRONLY))


def create_pipe():
    path = any_path()
    os.mkfifo(path)
    held.append(os.open(path, os.O_RDWR))


def name():
    link_open_file(random.choice(held), any_path())


def write():
    os.write(random.choice(held), b"x")


def close():
    os.close(held.pop(random.randrange(len(held))))


def move():
    os.rename(any_path(), any_path())


def remove():
    os.remove(any_path())


COMMANDS = [create, create_unnamed, create_pipe, move, remove] + [name, close] * 3 + [write] * 4

os.makedirs("tree/d")
with watcher() as process:
    tool = Tool()
    for _ in range(2000):
        with paused(process) if random.random() < 0.5 else contextlib.nullcontext():
            for _ in range(random.randint(1, 8)):
                with contextlib.suppress(FileNotFoundError, FileExistsError):
                    random.choice(COMMANDS if held else [create, remove])()
        tool.update()
        tool.check()
