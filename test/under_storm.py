#!/usr/bin/env python3
"""The storm again, followed by tools that each ask about one folder, and one that asks about all."""
import os
import shutil
import sys
import time

from storm import EVERYTHING, back_up, race
from support import Tool, excluding, watcher

SECONDS = float(sys.argv[1]) if len(sys.argv) > 1 else 4


def update_inside_its_folder(tool):
    tool.update()
    assert all(path.startswith(tool.prefix) for path in tool.listing), tool.listing


if __name__ == "__main__":
    for patterns in [], ["/a/a/b", "/b/c/"]:
        os.mkdir("tree")
        os.mkdir("outside")
        with watcher(*excluding(patterns)):
            tools = [Tool(patterns, under) for under in (None, "a", "b", "a/a", "b/c")]
            end = time.monotonic() + SECONDS
            while time.monotonic() < end:
                race(tools, EVERYTHING, 500, update_inside_its_folder)
                for tool in tools * 4:
                    tool.update()
                    back_up(tool)
        shutil.rmtree("tree")
        shutil.rmtree("outside")
