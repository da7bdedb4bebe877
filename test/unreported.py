#!/usr/bin/env python3
"""Writes that Linux doesn't report as writes."""
import mmap
import os

from support import Tool, changes_after, small_tree, watcher


def write_through_a_memory_map():
    with small_tree(), watcher():
        with open("tree/db", "r+b", buffering=0) as file, mmap.mmap(file.fileno(), 0) as memory:
            memory[0] = 1
            os.pwrite(file.fileno(), b"x", 1)
            tool = Tool()
            memory[0] = 2  # The page is dirty already, so the time stays as it was.
        assert changes_after(tool, "") == "edited db"


def close_without_a_write():
    with small_tree(), watcher():
        os.link("tree/a", "tree/b")
        tool = Tool()
        before = dict(tool.listing)
        assert changes_after(tool, "cat a > /dev/null; : >> tmp; rm tmp") == ""
        assert changes_after(tool, ": >> a") == "edited a, edited b"
        assert tool.listing == before


write_through_a_memory_map()
close_without_a_write()
