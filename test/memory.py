#!/usr/bin/env python3
"""Builds whose files come and go between bookmarks. slow/memory.py has them at full size."""
import os
import shutil
import time

from support import ask, small_tree, summary, watcher, write


def resident_mb(process):
    with open(f"/proc/{process.pid}/status") as status:
        return next(int(line.split()[1]) for line in status if line.startswith("VmRSS")) / 1024


def build(files, pause):
    os.mkdir("tree/build")
    for number in range(files):
        os.mknod(f"tree/build/{number}")
    time.sleep(pause)
    shutil.rmtree("tree/build")
    write("tree/a")
    assert ask("bookmark")["answer"] == "bookmark"


def memory_after(counts, files, pause):
    """Returns the watcher's memory after each count of builds."""
    with small_tree(), watcher("--journal-limit", "30000") as process:
        start, sizes = ask("bookmark")["bookmark"], []
        for count in range(1, max(counts) + 1):
            build(files, pause)
            if count in counts:
                sizes.append(resident_mb(process))
        assert summary(ask("changes", start)) == "edited a"
        print(sizes)
        return sizes


if __name__ == "__main__":
    early, late = memory_after([10, 60], files=5000, pause=0.05)
    assert late < early + 10
