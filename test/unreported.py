#!/usr/bin/env python3
"""Writes that Linux doesn't report as writes."""
import ctypes
import mmap
import os
import pathlib
import platform
import struct
import time

from support import Tool, ask, changes_after, small_tree, summary, watcher, write

README = (pathlib.Path(__file__).parent / "../README.md").read_text()
SECTION = README.split("### Changes that Linux doesn't report")[1].split("\n#")[0]
LIMITS = [line for line in SECTION.splitlines() if line.startswith("- ")]


def write_by_io_submit(file):
    setup, submit, get_events = {"x86_64": (206, 209, 208), "aarch64": (0, 2, 4)}[platform.machine()]
    call, context = ctypes.CDLL(None).syscall, ctypes.c_ulong()
    data, event = ctypes.create_string_buffer(4096), ctypes.create_string_buffer(32)
    pwrite = struct.pack("16xHxxIQQq16x", 1, file, ctypes.addressof(data), 4096, 8192)
    assert call(setup, 1, ctypes.byref(context)) == 0
    assert call(submit, context, 1, (ctypes.c_char_p * 1)(pwrite)) == 1
    assert call(get_events, context, 1, 1, event, None) == 1


def write_by_splice(file):
    out, into = os.pipe()
    os.write(into, b"x")
    os.splice(out, file, 1)


def write_to_a_map(file):
    with mmap.mmap(file, 0) as memory:
        memory[0] = 1


# Each way to change an open file, with the words by which Limits may warn of it.
BY_DESCRIPTOR = {
    "write": (lambda file: os.write(file, b"x"), None),
    "pwritev": (lambda file: os.pwritev(file, [b"x", b"y"], 9000), None),
    "fallocate": (lambda file: os.posix_fallocate(file, 0, 9000), None),
    "sendfile": (lambda file: os.sendfile(file, os.open("tree/a", os.O_RDONLY), 0, 4), None),
    "copy_file_range": (lambda file: os.copy_file_range(os.open("tree/a", os.O_RDONLY), file, 4), None),
    "splice": (write_by_splice, "`splice`"),
    "io_submit": (write_by_io_submit, "`io_submit`"),
    "mmap": (write_to_a_map, "memory map"),
}

# These take a descriptor or a path. The words are for a path that's a new hard link.
BY_ANY_NAME = {
    "truncate": (lambda file: os.truncate(file, 1), "size"),
    "chmod": (lambda file: os.chmod(file, 0o400), "mode"),
    "utime": (lambda file: os.utime(file, (1, 1)), "time"),
}
if os.geteuid() == 0:
    BY_ANY_NAME["chown"] = (lambda file: os.chown(file, 1, 1), "owner")


def through_a_new_link(change):
    os.link("tree/db", "elsewhere")
    change("elsewhere")
    os.remove("elsewhere")


def is_reported_or_listed(name, change, words):
    """Changes a file that stays open. If that's missed, one line of Limits has all the words."""
    with small_tree(), watcher(), open("tree/db", "r+b", buffering=0) as file:
        tool = Tool()
        time.sleep(0.02)  # A file's time goes by ticks.
        change(file.fileno())
        if summary(ask("changes", tool.bookmark)) != "edited db":
            is_listed = words and any(all(word in line for word in words) for line in LIMITS)
            assert is_listed, f"{name} is missed, with no warning"
        assert summary(tool.update("--recheck")) == "edited db"
        tool.check()
        return tool.listing["db"]


def every_way_to_change_a_file():
    for name, (change, word) in BY_ANY_NAME.items():
        is_reported_or_listed(name, change, None)
        linked = lambda _: through_a_new_link(change)
        is_reported_or_listed(f"{name} through a new link", linked, ["new hard link", word])
    for name, (change, word) in BY_DESCRIPTOR.items():
        entry = is_reported_or_listed(name, change, word and [word])
        assert name != "io_submit" or entry["size"] == 12288


def write_through_a_memory_map():
    with small_tree(), watcher():
        with open("tree/db", "r+b", buffering=0) as file, mmap.mmap(file.fileno(), 0) as memory:
            memory[0] = 1
            os.pwrite(file.fileno(), b"x", 1)
            tool = Tool()
            memory[0] = 2  # The page is dirty already, so the time stays as it was.
        assert changes_after(tool, "") == "edited db"


def close_without_a_write():
    with small_tree(), watcher():
        os.link("tree/a", "tree/b")
        tool = Tool()
        before = dict(tool.listing)
        assert changes_after(tool, "cat a > /dev/null; : >> tmp; rm tmp") == ""
        assert changes_after(tool, ": >> a") == "edited a, edited b"
        assert tool.listing == before


def write_through_a_new_link():
    with small_tree(), watcher():
        tool = Tool()
        before = tool.bookmark
        os.link("tree/a", "elsewhere")
        write("elsewhere", "two\n")
        os.remove("elsewhere")
        answer = tool.update("--recheck")
        assert summary(answer) == "edited a" and tool.listing["a"]["size"] == 8, answer
        assert ask("changes", before) == answer
        assert Tool().listing == tool.listing

        again = tool.update("--recheck")
        assert summary(again) == "" and again["bookmark"] == answer["bookmark"], again


def recheck_takes_no_room():
    with small_tree():
        for number in range(1000):
            write(f"tree/{number}")
        with watcher("--journal-limit", "2"):
            tool = Tool()
            os.rename("tree/a", "tree/c")
            assert summary(tool.update("--recheck")) == "moved a c"


write_through_a_memory_map()
close_without_a_write()
write_through_a_new_link()
recheck_takes_no_room()
every_way_to_change_a_file()
