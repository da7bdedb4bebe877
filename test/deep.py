#!/usr/bin/env python3
"""Folders whose paths are too long to watch."""
import os

from support import Tool, ask, changes_after, small_tree, summary, watcher

NAME = "d" * 200


def nested(depth, top=NAME):
    """Returns the paths of folders that are each inside the one before."""
    return [top + f"/{NAME}" * level for level in range(depth)]


def nest(names):
    """Makes each folder inside the one before, and a file in the last."""
    folder = os.open("tree", os.O_RDONLY)
    for name in names:
        os.mkdir(name, dir_fd=folder)
        folder = os.open(name, os.O_RDONLY, dir_fd=folder)
    os.mknod("file", dir_fd=folder)


def kinds(tool):
    return {path: entry["kind"] for path, entry in tool.listing.items()}


def one_deep_folder():
    files = {"a": "file", "db": "file"}
    with small_tree(), watcher():
        tool = Tool()
        nest([NAME] * 25)
        added = [f"added {path}" for path in nested(21)]
        assert changes_after(tool, "echo two >> a") == ", ".join(added + ["edited a"])
        deep = files | dict.fromkeys(nested(20), "folder") | {nested(21)[-1]: "unreadable_folder"}
        assert kinds(tool) == deep and summary(tool.update("--recheck")) == ""

        file = nested(6, "near")[-1] + "/file"
        changes_after(tool, f"mv {nested(20)[-1]} near")
        near = dict.fromkeys(nested(19) + nested(6, "near"), "folder")
        assert kinds(tool) == files | near | {file: "file"}
        assert changes_after(tool, f"echo more >> {file}") == f"edited {file}"

        changes_after(tool, f"mv near {nested(20)[-1]}")
        assert kinds(tool) == deep

    with small_tree():
        nest([NAME] * 25)
        with watcher():
            assert kinds(Tool()) == deep


def asking_about_a_deep_folder():
    with small_tree(), watcher():
        start = ask("bookmark")["bookmark"]
        nest([NAME] * 21)
        *_, readable, too_deep = nested(21)
        assert ask("list", "--under", too_deep)["answer"] == "error"
        assert ask("changes", start, "--under", too_deep)["answer"] == "rescan"
        assert kinds(Tool(under=readable)) == {too_deep: "unreadable_folder"}


def any_length_near_the_limit():
    """The tree's path may be spelled in any way, and one with a link or .. is longer than it looks."""
    os.makedirs("a-long-way-round")
    os.symlink("a-long-way-round/../tree", "link")
    os.symlink(os.path.abspath("tree"), "abs")
    for spelling in ["tree", "tree/", "link", "abs", f"../{os.path.basename(os.getcwd())}/tree"]:
        with small_tree(), watcher(tree=spelling):
            tool = Tool()
            nest(["top"] + [NAME] * 19 + ["\udcff" * 100, "é" * 50])
            top = "top"
            for size in [*range(4, 100), *range(100, 0, -3)]:
                os.rename(f"tree/{top}", f"tree/{'t' * size}")
                top = "t" * size
                tool.update()
                assert tool.listing == Tool().listing and summary(tool.update("--recheck")) == ""
                if spelling in ("tree", "tree/", "link"):
                    tool.check()


one_deep_folder()
asking_about_a_deep_folder()
any_length_near_the_limit()
