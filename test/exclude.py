#!/usr/bin/env python3
"""Entries that are excluded by patterns."""
import contextlib
import os
import subprocess
import time

from support import (
    Tool, changes_after, counts, listed, paused, run, shell, summary, tree_of, watch_count,
    watching, write,
)


def names_at_any_depth():
    files = "a.c a.o .o A.O keep.o build/keep.o src/b.o src/build"
    with watching(files, patterns="*.o build/ !keep.o"):
        assert listed() == "A.O a.c keep.o src src/build".split()
    with watching(files, patterns="!keep.o *.o build/"):
        assert listed() == "A.O a.c src src/build".split()


def whole_paths():
    files = "* log cache/f doc/1.md doc/12.md doc/é.md x/log x/cache/f x/doc/1.md x/y/z/cache/f"
    with watching(files, patterns=r"/log x/**/cache doc/?.md \*") as (tool, _):
        assert listed() == (
            "cache cache/f doc doc/12.md x x/doc x/doc/1.md x/log x/y x/y/z".split()
        )
        tool.check()


def a_build_costs_nothing():
    with watching("a", "--journal-limit", "1", patterns="build/ *.o") as (tool, process):
        start, watches = tool.bookmark, watch_count(process)
        write("tree/b.o")
        outputs = [f"tree/build/{folder}/{file}" for folder in range(500) for file in range(100)]
        for path in outputs:
            os.makedirs(os.path.dirname(path), exist_ok=True)
            write(path)
        for options in [], ["--recheck"]:
            assert summary(tool.update(*options)) == "" and tool.bookmark == start
        assert watch_count(process) == watches == 2

        with paused(process):
            for path in outputs:
                os.utime(path)
            shell("echo two >> a")
        assert changes_after(tool, "") == "edited a"


def a_move_changes_what_is_excluded(pause):
    with watching("lib/a lib/gen/x", patterns="/src/gen/") as (tool, process):
        from_start = Tool(tool.patterns)
        with pause(process):
            shell("mv lib src")
        assert changes_after(tool, "") == "removed lib/gen, removed lib/gen/x, moved lib src"
        with pause(process):
            shell("echo two >> src/gen/x; mv src pkg")
        assert changes_after(tool, "") == "moved src pkg, added pkg/gen, added pkg/gen/x"
        assert tool.listing["pkg/gen/x"]["size"] == 8
        assert changes_after(from_start, "") == "moved lib pkg, edited pkg/gen/x"
        assert from_start.listing == Tool().listing
        assert changes_after(tool, "echo three >> pkg/gen/x") == "edited pkg/gen/x"


def moves_to_and_from_excluded_names(pause):
    with watching("a b d/f old/g old/h.tmp", patterns="*.tmp old/") as (tool, process):
        with pause(process):
            shell("echo two > a.tmp; mv a.tmp a; mv b b.tmp; mv old new; mv d old")
        expected = "removed b, removed d, removed d/f, added new, added new/g, edited a"
        assert changes_after(tool, "") == expected


def only_folders(pause):
    with watching("a out skip/f", patterns="out/ skip/") as (tool, process):
        with pause(process):
            shell("rm out; mkdir out; touch out/f")
        assert changes_after(tool, "") == "removed out"
        with pause(process):
            shell("rm -r out; ln -s skip out; ln a skip/b; echo two >> skip/b")
        assert summary(tool.update("--recheck")) == "added out, edited a"
        assert tool.listing["out"]["kind"] == "link" and tool.listing["a"]["size"] == 8


def a_folder_moved_into_an_excluded_one_loses_its_watches():
    with watching("skip/f d/e/f", patterns="skip/") as (tool, process):
        shell("mv d skip/d")
        deadline = time.monotonic() + 30
        while watch_count(process) > 2:
            assert time.monotonic() < deadline
            time.sleep(0.01)
        assert changes_after(tool, "mv skip/d/e e") == (
            "removed d, removed d/e, removed d/e/f, added e, added e/f"
        )


def a_move_can_change_much():
    files = " ".join(f"a/{folder}/{file}.{'co'[file % 2]}" for folder in range(500) for file in range(100))
    with watching(files, patterns="b/**/*.o") as (tool, _):
        for script, expected in ("mv a b", [25000, 1, 0, 0]), ("mv b a", [0, 1, 25000, 0]):
            shell(script)
            assert counts(tool.update()) == expected
            tool.check()


def patterns_from_a_file():
    write("rules", "#a\n\n*.o\n")
    with watching("#a a.o keep.o", "--exclude-from", "rules", patterns="!keep.o"):
        assert listed() == "#a keep.o".split()
        os.truncate("rules", 0)
        assert listed("--recheck") == "#a keep.o".split()


def odd_bytes_from_a_pipe():
    os.mkfifo("pipe")
    with subprocess.Popen(["sh", "-c", r"printf 'a\377\nc \nd\r\n' > pipe"]):
        files = "a\udcff a\udcfe b\udcfe c d x\udcff"
        with watching(files, "--exclude-from", "pipe", patterns="b\udcfe x?"):
            assert listed() == "a\U0010fefe c d".split()


def refusals():
    with tree_of(""):
        watch = ["watch", "tree", "--state", "unused"]
        for pattern in "", "/", "!", "a//b", "../a", "*.[ch]", "a\\":
            code, message = run(*watch, "--exclude", pattern)
            assert code == 2 and f"'{pattern}'" in message, (pattern, message)
        write("wrong", "*.[ch]\n")
        code, message = run(*watch, "--exclude-from", "wrong")
        assert code == 2 and "*.[ch]" in message, message
        assert run("list", "--state", "unused", "--exclude", "a")[0] == 2
        assert run(*watch, "--exclude-from", "missing")[0] == 1

        inside = ["watch", "tree", "--state", "tree/s"]
        assert run(*inside, "--exclude", "/s/") == run(*inside) and run(*inside)[0] == 1
        assert os.listdir("tree") == [] and not os.path.exists("unused")


names_at_any_depth()
whole_paths()
a_build_costs_nothing()
for pause in contextlib.nullcontext, paused:
    a_move_changes_what_is_excluded(pause)
    moves_to_and_from_excluded_names(pause)
    only_folders(pause)
a_folder_moved_into_an_excluded_one_loses_its_watches()
a_move_can_change_much()
patterns_from_a_file()
odd_bytes_from_a_pipe()
refusals()
