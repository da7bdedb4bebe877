#!/usr/bin/env python3
"""The storm again, with patterns under which many moves change what's excluded."""
import os
import shutil
import sys
import time

from storm import EVERYTHING, back_up, link, race, swap
from support import Tool, excluding, watch_count, watcher

SECONDS = float(sys.argv[1]) if len(sys.argv) > 1 else 2
POLICIES = ["/a/a", "/b/a/ /c/b", "b/ !/b", "a !a/", "b/**/a", "*/a !/a/a/ !c/**/a", "**/a/a c/ *.*/"]


def check_watches(tool, process):
    folders = sum(entry["kind"] == "folder" for entry in tool.listing.values())
    assert watch_count(process) == 2 + folders, (tool.patterns, tool.listing)


if __name__ == "__main__":
    for policy in POLICIES:
        os.mkdir("tree")
        os.mkdir("outside")
        with watcher(*excluding(policy.split())) as process:
            tool = Tool(policy.split())
            end = time.monotonic() + SECONDS
            while time.monotonic() < end:
                for commands in EVERYTHING, [swap]:
                    race([tool], commands, 800)
                    check_watches(tool, process)
                for _ in range(20):
                    back_up(tool)
            race([tool], EVERYTHING + [os.mkdir, link], 800)
            check_watches(tool, process)
        shutil.rmtree("tree")
        shutil.rmtree("outside")
