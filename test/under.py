#!/usr/bin/env python3
"""Questions about one folder."""
import contextlib
import os

from support import Tool, ask, changes_after, listed, paused, run, shell, summary, watching, write

FILES = "docs/a docs/sub/b docs2/c src/docs/d top"
os.umask(0o022)


def a_listing():
    with watching(FILES) as (tool, _):
        start = tool.bookmark
        whole = {entry["path"]: entry for entry in ask("list")["entries"]}
        entries = [whole[path] for path in ("docs/a", "docs/sub", "docs/sub/b")]
        for path in "docs", "docs/":
            assert ask("list", "--under", path) == {
                "answer": "listing", "bookmark": start, "entries": entries,
            }
        assert listed("--under", "docs/sub") == ["docs/sub/b"]


def changes_inside_and_outside():
    with watching(FILES) as (tool, _):
        start = tool.bookmark
        shell("echo two >> docs/a; rm docs/sub/b top; touch docs/n; echo two >> docs2/c")
        shell("chmod 700 docs")
        narrow, whole = ask("changes", start, "--under", "docs"), ask("changes", start)
        assert summary(narrow) == "removed docs/sub/b, added docs/n, edited docs/a"
        assert summary(whole) == (
            "removed docs/sub/b, removed top, added docs/n, edited docs, edited docs/a, edited docs2/c"
        )
        assert narrow["bookmark"] == whole["bookmark"]


def bookmarks_belong_to_the_whole_tree():
    with watching(FILES) as (tool, _):
        start = tool.bookmark
        shell("mv docs/sub docs/part; mv docs2 other")
        first = ask("changes", start, "--under", "docs")
        assert summary(first) == "moved docs/sub docs/part"
        shell("echo two >> top")
        second = ask("changes", first["bookmark"], "--under", "docs")
        assert summary(second) == "" and second["bookmark"] != first["bookmark"]
        whole = ask("changes", first["bookmark"])
        assert summary(whole) == "edited top" and whole["bookmark"] == second["bookmark"]


def no_folder_is_there():
    with watching(FILES):
        shell("ln -s docs link")
        for path in "missing", "top", "link", "link/sub", "doc", "d*":
            assert listed("--under", path) == [], path
    with watching(FILES, patterns="sub/"):
        assert listed("--under", "docs/sub") == []


def an_unreadable_folder():
    with watching(FILES) as (tool, _):
        start = tool.bookmark
        shell("chmod 0 docs")
        for path in "docs", "docs/sub", "docs/missing":
            for question, refusal in (["changes", start], "rescan"), (["list"], "error"):
                answer = ask(*question, "--under", path)
                assert answer["answer"] == refusal and "unreadable" in answer["reason"], answer
        assert listed("--under", "missing") == []
        whole = ask("changes", start)
        assert whole["removed"] == ["docs", "docs/a", "docs/sub", "docs/sub/b"]
        assert [(e["path"], e["kind"]) for e in whole["added"]] == [("docs", "unreadable_folder")]

        shell("chmod 755 docs")
        again = ask("changes", start, "--under", "docs")
        assert again["removed"] == again["moved"] == again["added"] == [], again
        assert summary(ask("changes", whole["bookmark"], "--under", "docs")) == (
            "added docs/a, added docs/sub, added docs/sub/b"
        )

        shell("chmod 0 docs/sub")
        inside = ask("changes", start, "--under", "docs")
        assert inside["removed"] == ["docs/sub", "docs/sub/b"]
        assert [(e["path"], e["kind"]) for e in inside["added"]] == [("docs/sub", "unreadable_folder")]
        shell("chmod 755 docs/sub")


def odd_names():
    with watching(FILES):
        for name in "\udcff", "\U0010feff":
            os.mkdir(f"tree/{name}")
            write(f"tree/{name}/e")
        assert listed("--under", "\udcff") == ["\U0010feff/e"]
        assert listed("--under", "\U0010feff") == ["\U0010fef4\U0010fe8f\U0010febb\U0010febf/e"]


def a_recheck_covers_the_whole_tree():
    with watching(FILES) as (tool, _):
        start = tool.bookmark
        shell("ln docs/a ../x; ln top ../y; echo two >> ../x; echo two >> ../y")
        answer = ask("changes", start, "--under", "docs", "--recheck")
        assert summary(answer) == "edited docs/a" and answer["edited"][0]["size"] == 8
        assert summary(ask("changes", start)) == "edited docs/a, edited top"


def refusals():
    def exit_code(*words):
        return run(*words, "--state", "state")[0]

    with watching(FILES) as (tool, _):
        start = tool.bookmark
        for path in "", "/", "/docs", ".", "./docs", "docs/../src", "docs//sub", "docs//":
            assert exit_code("list", "--under", path) == 2, path
            assert exit_code("changes", start, "--under", path) == 2, path
        assert exit_code("list", "--under", "docs", "--under", "src") == 2
        assert exit_code("bookmark", "--under", "docs") == 2
        assert exit_code("watch", "tree", "--under", "docs") == 2
        assert ask("changes", "nonsense", "--under", "docs")["answer"] == "rescan"

        # Linux allows no longer argument, and JSON spells each of these bytes with six.
        longest = "\1" * (128 * 1024 - 1)
        assert ask("changes", longest, "--under", longest)["answer"] == "rescan"
        assert listed("--under", "a/" * (64 * 1024 - 1)) == []


def moves_in_and_out(pause):
    with watching(FILES) as (_, process):
        tool = Tool(under="docs")
        for script, expected in [
            ("mv docs/sub sub", "removed docs/sub, removed docs/sub/b"),
            ("mv sub docs/in", "added docs/in, added docs/in/b"),
            ("mv top docs/a", "edited docs/a"),
            ("mv docs/in out; mv out/b docs/b", "removed docs/in, moved docs/in/b docs/b"),
            ("mv docs old", "removed docs/a, removed docs/b"),
            ("mv docs2 docs", "added docs/c"),
            ("mv old/a old/c; mv docs docs2; mv old docs", "added docs/b, edited docs/c"),
        ]:
            with pause(process):
                shell(script)
            assert changes_after(tool, "") == expected, script


a_listing()
changes_inside_and_outside()
bookmarks_belong_to_the_whole_tree()
no_folder_is_there()
an_unreadable_folder()
odd_names()
a_recheck_covers_the_whole_tree()
refusals()
for pause in contextlib.nullcontext, paused:
    moves_in_and_out(pause)
