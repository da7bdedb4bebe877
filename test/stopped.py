#!/usr/bin/env python3
"""Questions to a watcher that gets no turn."""
import time

from support import Tool, ask, changes_after, paused, small_tree, watcher, write


def questions_time_out():
    with small_tree(), watcher() as process:
        tool = Tool()
        with paused(process):
            write("tree/a", "two\n")
            for question, refusal in [(["changes", tool.bookmark], "rescan"), (["list"], "error")]:
                start = time.monotonic()
                answer = ask(*question, "--timeout", "1")
                assert 1 <= time.monotonic() - start <= 3
                assert answer["answer"] == refusal and "timed out" in answer["reason"], answer
        assert changes_after(tool, "") == "edited a"


questions_time_out()
