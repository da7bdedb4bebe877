#!/usr/bin/env python3
"""Questions to a watcher that gets no turn."""
import os
import socket
import time

from support import Tool, ask, changes_after, paused, small_tree, watcher, write


def questions_time_out():
    with small_tree(), watcher() as process:
        tool = Tool()
        with paused(process):
            write("tree/a", "two\n")
            for question, refusal in [(["changes", tool.bookmark], "rescan"), (["list"], "error")]:
                start = time.monotonic()
                answer = ask(*question, "--timeout", "1")
                assert 1 <= time.monotonic() - start <= 3
                assert answer["answer"] == refusal and "timed out" in answer["reason"], answer
        assert changes_after(tool, "") == "edited a"


def abandoned_question_takes_no_room():
    """A bookmark between the two writes would make two records of them."""
    with small_tree(), watcher("--journal-limit", "1") as process:
        tool = Tool()
        with paused(process):
            write("tree/a", "two\n")
            assert ask("bookmark", "--timeout", "1")["answer"] == "error"
        time.sleep(1)
        assert changes_after(tool, "echo three >> a") == "edited a"


def no_room_for_another_client():
    """Abandoned questions fill a stopped watcher's queue. One try at connecting takes 10 s."""
    with socket.socket(socket.AF_UNIX) as listener, socket.socket(socket.AF_UNIX) as earlier:
        os.remove("state/socket")
        listener.bind("state/socket")
        listener.listen(0)
        earlier.connect("state/socket")
        for seconds in 1, 11:
            start = time.monotonic()
            answer = ask("list", "--timeout", str(seconds))
            assert seconds <= time.monotonic() - start <= seconds + 2
            assert "timed out" in answer["reason"], answer


questions_time_out()
abandoned_question_takes_no_room()
no_room_for_another_client()
