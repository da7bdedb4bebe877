#!/usr/bin/env python3
"""The storm again, followed by tools that each ask about one folder, and one that asks about all."""
import multiprocessing
import os
import shutil
import sys
import time

from storm import EVERYTHING, back_up, change
from support import Tool, excluding, watcher

SECONDS = float(sys.argv[1]) if len(sys.argv) > 1 else 4


def race(tools):
    """Every answer applies cleanly inside its folder, and the last leaves the listing exact."""
    workers = [multiprocessing.Process(target=change, args=(EVERYTHING, 500)) for _ in range(3)]
    for worker in workers:
        worker.start()
    while any(worker.is_alive() for worker in workers):
        for tool in tools:
            tool.update()
            assert all(path.startswith(tool.prefix) for path in tool.listing), tool.listing
    for tool in tools:
        tool.update()
        tool.check()


if __name__ == "__main__":
    for patterns in [], ["/a/a/b", "/b/c/"]:
        os.mkdir("tree")
        os.mkdir("outside")
        with watcher(*excluding(patterns)):
            tools = [Tool(patterns, under) for under in (None, "a", "b", "a/a", "b/c")]
            end = time.monotonic() + SECONDS
            while time.monotonic() < end:
                race(tools)
                for tool in tools * 4:
                    tool.update()
                    back_up(tool)
        shutil.rmtree("tree")
        shutil.rmtree("outside")
