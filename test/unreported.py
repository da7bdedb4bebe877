#!/usr/bin/env python3
"""Writes that Linux doesn't report as writes."""
import ctypes
import mmap
import os
import pathlib
import platform
import struct

from support import Tool, ask, changes_after, small_tree, summary, watcher, write

LIMITS = (pathlib.Path(__file__).parent / "../README.md").read_text().split("## Limits")[1]


def write_by_io_submit(file):
    setup, submit, get_events = {"x86_64": (206, 209, 208), "aarch64": (0, 2, 4)}[platform.machine()]
    call, context = ctypes.CDLL(None).syscall, ctypes.c_ulong()
    data, event = ctypes.create_string_buffer(4096), ctypes.create_string_buffer(32)
    pwrite = struct.pack("16xHxxIQQq16x", 1, file, ctypes.addressof(data), 4096, 8192)
    assert call(setup, 1, ctypes.byref(context)) == 0
    assert call(submit, context, 1, (ctypes.c_char_p * 1)(pwrite)) == 1
    assert call(get_events, context, 1, 1, event, None) == 1


def is_reported_or_listed(change, words):
    """Changes a file that stays open. `words` are those by which Limits may warn of that."""
    with small_tree(), watcher(), open("tree/db", "r+b", buffering=0) as file:
        tool = Tool()
        change(file.fileno())
        if summary(ask("changes", tool.bookmark)) != "edited db":
            assert words and words in LIMITS, f"{change.__name__} is missed, with no warning"
        assert summary(tool.update("--recheck")) == "edited db"
        tool.check()
        return tool.listing["db"]


def write_through_a_memory_map():
    with small_tree(), watcher():
        with open("tree/db", "r+b", buffering=0) as file, mmap.mmap(file.fileno(), 0) as memory:
            memory[0] = 1
            os.pwrite(file.fileno(), b"x", 1)
            tool = Tool()
            memory[0] = 2  # The page is dirty already, so the time stays as it was.
        assert changes_after(tool, "") == "edited db"


def close_without_a_write():
    with small_tree(), watcher():
        os.link("tree/a", "tree/b")
        tool = Tool()
        before = dict(tool.listing)
        assert changes_after(tool, "cat a > /dev/null; : >> tmp; rm tmp") == ""
        assert changes_after(tool, ": >> a") == "edited a, edited b"
        assert tool.listing == before


def write_through_a_new_link():
    with small_tree(), watcher():
        tool = Tool()
        before = tool.bookmark
        os.link("tree/a", "elsewhere")
        write("elsewhere", "two\n")
        os.remove("elsewhere")
        answer = tool.update("--recheck")
        assert summary(answer) == "edited a" and tool.listing["a"]["size"] == 8, answer
        assert ask("changes", before) == answer
        assert Tool().listing == tool.listing

        again = tool.update("--recheck")
        assert summary(again) == "" and again["bookmark"] == answer["bookmark"], again


def recheck_takes_no_room():
    with small_tree():
        for number in range(1000):
            write(f"tree/{number}")
        with watcher("--journal-limit", "2"):
            tool = Tool()
            os.rename("tree/a", "tree/c")
            assert summary(tool.update("--recheck")) == "moved a c"


write_through_a_memory_map()
close_without_a_write()
write_through_a_new_link()
recheck_takes_no_room()
assert is_reported_or_listed(write_by_io_submit, "`io_submit`")["size"] == 12288
