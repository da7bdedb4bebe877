#!/usr/bin/env python3
"""Starting and recovering on large trees that are being written to."""
import pathlib
import shutil
import sys
import time

sys.path.insert(0, str(pathlib.Path(__file__).parent / "../test"))
from loads import steady_writes, two_dds
from support import ask, fill, paused, watcher


def count_listed():
    answer = ask("list")
    assert answer["answer"] == "listing", answer
    return len(answer["entries"])


def starts_beside_two_dds(entries):
    with two_dds("tree"):
        with watcher():
            assert count_listed() == entries + 2
        with watcher("--exclude", "*.img"):
            assert count_listed() == entries


def recovers_beside_a_steady_writer(entries):
    with steady_writes("tree"), watcher() as process:
        start = ask("bookmark")["bookmark"]
        with paused(process):
            time.sleep(2)
        assert ask("changes", start)["answer"] == "rescan"
        answer = ask("list")
        assert len(answer.get("entries", [])) == entries + 2, answer.get("reason")
        assert ask("changes", answer["bookmark"])["answer"] == "changes"


for folders, files, job in [
    (200, 1000, starts_beside_two_dds),
    (1000, 1000, recovers_beside_a_steady_writer),
    (1, 1_000_000, recovers_beside_a_steady_writer),
]:
    fill("tree", folders, files)
    job(folders * (files + 1))
    shutil.rmtree("tree")
