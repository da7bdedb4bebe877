#!/usr/bin/env python3
"""Odd entries, tiny journals, and things that go wrong around a running watcher."""
import os
import socket
import subprocess

from support import (
    PROGRAM, Tool, ask, changes_after, listed, run, shell, summary, tree_of, watcher, watching,
)


def rescan_reason(bookmark):
    answer = ask("changes", bookmark)
    assert answer["answer"] == "rescan", answer
    return answer["reason"]


def a_socket_gives_way_to_a_pipe():
    with watching("a") as (tool, _), socket.socket(socket.AF_UNIX) as bound:
        from_start = Tool()
        bound.bind("tree/s")
        assert changes_after(tool, "") == "added s" and tool.listing["s"]["kind"] == "socket"
        assert changes_after(tool, "rm s; mkfifo s") == "removed s, added s"
        assert tool.listing["s"]["kind"] == "pipe"
        assert changes_after(from_start, "") == "added s"


def only_the_time_of_modification_counts():
    with watching("a") as (tool, _):
        start = tool.bookmark
        assert changes_after(tool, "touch -a -c -h a; ln a ../x; rm ../x") == ""
        assert tool.bookmark == start
        assert changes_after(tool, "touch -c -h -d '1969-12-31 23:59:59 UTC' a") == "edited a"
        assert tool.listing["a"]["modified"] == "-1000000000"


def a_journal_with_no_room():
    with watching("a", "--journal-limit", "0") as (tool, _):
        start = tool.bookmark
        assert changes_after(tool, "") == "" and tool.bookmark == start
        shell("echo two >> a")
        assert "trimmed" in rescan_reason(start)
        assert changes_after(Tool(), "") == ""


def a_save_by_renaming_takes_two_records():
    with watching("a", "--journal-limit", "2") as (tool, _):
        assert changes_after(tool, "echo two > t; mv t a") == "edited a"
    with watching("a", "--journal-limit", "1") as (tool, _):
        shell("echo two > t; mv t a")
        assert "trimmed" in rescan_reason(tool.bookmark)


def the_socket_is_removed():
    with tree_of("a"):
        with watcher():
            start = ask("bookmark")["bookmark"]
            os.remove("state/socket")
            assert rescan_reason(start) and ask("list")["answer"] == "error"
            code, message = run("watch", "tree", "--state", "state")
            assert code == 1 and "another watcher" in message, message
        with watcher():
            assert listed() == ["a"] and rescan_reason(start)


def the_tree_itself_is_closed_off():
    with watching("a") as (tool, _):
        os.chmod("tree", 0)
        assert rescan_reason(tool.bookmark) and ask("list")["answer"] == "error"
        os.chmod("tree", 0o755)
        assert listed() == ["a"] and rescan_reason(tool.bookmark)


def a_byte_order_mark_spoils_the_first_pattern():
    with open("rules", "wb") as rules:
        rules.write(b"\357\273\277build/\n*.o\n")
    with watching("a b.o build/x", "--exclude-from", "rules"):
        assert listed() == ["a", "build", "build/x"]


def an_answer_that_was_lost_can_be_asked_for_again():
    with watching("a") as (tool, _), open("/dev/full", "wb") as full:
        shell("echo two >> a")
        command = [PROGRAM, "changes", tool.bookmark, "--state", "state"]
        result = subprocess.run(command, stdout=full, stderr=subprocess.PIPE, text=True)
        assert result.returncode == 1 and "the answer was lost" in result.stderr, result
        assert summary(tool.update()) == "edited a"


a_socket_gives_way_to_a_pipe()
only_the_time_of_modification_counts()
a_journal_with_no_room()
a_save_by_renaming_takes_two_records()
the_socket_is_removed()
the_tree_itself_is_closed_off()
a_byte_order_mark_spoils_the_first_pattern()
an_answer_that_was_lost_can_be_asked_for_again()
