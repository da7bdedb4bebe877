#!/usr/bin/env python3
"""A large tree, with folders of 100 files. To try another size, pass the number of folders."""
import contextlib
import os
import sys
import time

from support import Tool, ask, counts, fill, watcher

FOLDERS = int(sys.argv[1]) if len(sys.argv) > 1 else 1000


@contextlib.contextmanager
def timed(job):
    start = time.monotonic()
    yield
    print(f"{job}: {time.monotonic() - start:.3f} s")


fill("tree/big", FOLDERS, 100)
entries = 1 + FOLDERS * 101

with contextlib.ExitStack() as stack:
    with timed(f"starting on {entries} entries"):
        process = stack.enter_context(watcher("--journal-limit", str(entries)))
    with timed("list"):
        tool = Tool()
    tool.check()
    with timed("list, of a folder that has it all"):
        assert len(ask("list", "--under", "big")["entries"]) == entries - 1
    with timed("list, of a small folder"):
        assert len(ask("list", "--under", "big/0")["entries"]) == 100

    with timed("changes, with a recheck"):
        answer = ask("changes", tool.bookmark, "--recheck")
    assert counts(answer) == [0, 0, 0, 0] and answer["bookmark"] == tool.bookmark

    os.rename("tree/big", "tree/moved")
    with timed("changes, after one move"):
        answer = ask("changes", tool.bookmark)
    assert counts(answer) == [0, 1, 0, 0]
    for under, expected in ("big", [entries - 1, 0, 0, 0]), ("moved/0", [0, 0, 100, 0]):
        with timed(f"changes under {under}, after one move"):
            answer = ask("changes", tool.bookmark, "--under", under)
        assert counts(answer) == expected
    after_move = answer["bookmark"]

    # The pause after each batch keeps a watcher that's short of CPU time from an overflow.
    for folder in range(FOLDERS):
        for file in range(100):
            os.rename(f"tree/moved/{folder}/{file}", f"tree/moved/{folder}/{file}.old")
        if folder % 50 == 0:
            ask("bookmark")
    with timed("changes, after renaming every file"):
        answer = tool.update()
    assert counts(answer) == [0, 1 + FOLDERS * 100, 0, 0], counts(answer)
    tool.check()
    for under, renamed in ("moved", FOLDERS * 100), ("moved/0", 100):
        with timed(f"changes under {under}, after renaming every file"):
            answer = ask("changes", after_move, "--under", under)
        assert counts(answer) == [0, renamed, 0, 0]

    os.rename("tree/moved", "gone")
    with timed("changes, after everything has left"):
        answer = tool.update()
    assert counts(answer) == [entries, 0, 0, 0]

    with open(f"/proc/{process.pid}/status") as status:
        print(*(line for line in status if line.startswith("VmHWM")), end="")
