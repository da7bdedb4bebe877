#!/usr/bin/env python3
"""What only a real kernel shows: its events, its limits, odd names and odd clients."""
import json
import mmap
import os
import socket

from support import Tool, ask, changes_after, link_open_file, paused, run, walk, watcher, write


def net_effects():
    tool = Tool()
    for script, expected in [
        ("mkdir d; echo 1 > d/x; echo 1 > a", "added a, added d, added d/x"),
        ("mv a b; mv b c; mv c d/c; mv d/c e; mv e f", "moved a f"),
        ("echo 1 > d/t; mv d/t t; rm t", ""),
        ("echo 2 > t; mv t f", "edited f"),
        ("touch -r f ../time; echo 3 > f; touch -r ../time f", "edited f"),
        ("touch -m d", ""),
        ("cat f > /dev/null", ""),
        (": >> f", "edited f"),
        ("mv d e; echo 2 >> e/x", "moved d e, edited e/x"),
        ("rm f; echo 3 > g; touch -r ../time g", "removed f, added g"),  # It may get f's inode.
        ("ln g h", "added h"),
        ("mv h ../h; echo 4 >> ../h", "removed h, edited g"),
        ("ln -s / l; ln -s loop loop; mkfifo p", "added l, added loop, added p"),
        ("mv e ../e; echo 1 > ../e/y", "removed e, removed e/x"),
        ("mv ../e e", "added e, added e/x, added e/y"),
        ("printf 1 > \"$(printf 'e/\\377\\n\"')\"", 'added e/\U0010feff\n"'),
    ]:
        actual = changes_after(tool, script)
        assert actual == expected, (script, actual)

    with open("tree/e/x", "r+b") as file, mmap.mmap(file.fileno(), 0) as memory:
        os.utime("tree/e/x", (0, 0))
        tool.update()
        memory[0:1] = b"9"
    assert changes_after(tool, "") == "edited e/x"


def writes_through_a_name_that_is_gone():
    """Linux reports none of these writes."""
    tool = Tool()
    with open("tree/first", "ab", buffering=0) as file:
        assert changes_after(tool, "ln first second") == "added first, added second"
        assert changes_after(tool, "rm first") == "removed first"
        file.write(b"more")
        assert changes_after(tool, "") == "edited second"

    with open(os.open("tree", os.O_TMPFILE | os.O_WRONLY), "ab", buffering=0) as file:
        link_open_file(file.fileno(), "tree/draft")
        assert changes_after(tool, "mv draft final") == "added final"
        file.write(b"more")
        assert changes_after(tool, "") == "edited final"


def write_to_a_pipe():
    """It sets the pipe's time, and newer kernels don't report it."""
    os.mkfifo("tree/pipe")
    with open("tree/pipe", "r+b", buffering=0) as pipe:
        os.utime("tree/pipe", (0, 0))
        tool = Tool()
        pipe.write(b"x")
        assert changes_after(tool, "") == "edited pipe"


def odd_folder_names():
    tool = Tool()
    for name in ["a\\b", "...", " ", "-x", "\t", "é", "\udcff" * 255]:
        os.mkdir(f"tree/{name}")
        tool.update()
        write(f"tree/{name}/{name}")
    tool.update()
    tool.check()


def asking_leaves_the_tree_alone():
    before = (walk(), os.stat("tree").st_ctime_ns)
    ask("changes", ask("list")["bookmark"])
    assert (walk(), os.stat("tree").st_ctime_ns) == before
    assert sorted(os.listdir("state")) == ["lock", "socket"]


def users_files_are_kept():
    os.makedirs("p/marker-x")
    os.chmod("p", 0o700)
    assert run("watch", "p/marker-x", "--state", "p")[0] == 1
    assert os.listdir("p") == ["marker-x"]

    write("state/marker-genes.csv")
    write("state/marker-0123456789abcdef", "")
    with watcher():
        assert sorted(os.listdir("state")) == ["lock", "marker-genes.csv", "socket"]


def state_folder_moved_into_the_tree():
    with watcher():
        bookmark = ask("bookmark")["bookmark"]
        os.rename("state", "tree/state")
        os.symlink("tree/state", "state")
        os.utime("tree/state", (0, 0))
        assert ask("changes", bookmark)["answer"] == "rescan"
        assert "inside the tree" in ask("list")["reason"]
        assert os.stat("tree/state").st_mtime == 0


def overflow(process):
    files = "tree/even", "tree/odd"  # Linux merges events that are the same.
    for file in files:
        write(file)
    bookmark = ask("bookmark")["bookmark"]
    with open("/proc/sys/fs/inotify/max_queued_events") as setting:
        room = int(setting.read())
    with paused(process):
        for number in range(room + 1):
            os.utime(files[number % 2])
        write("tree/unreported")

    assert ask("changes", bookmark)["answer"] == "rescan"
    Tool().check()
    assert ask("changes", bookmark)["answer"] == "rescan"


def path_too_long_to_watch():
    tool = Tool()
    changes_after(tool, "mkdir -p deep/" + ("n" * 200 + "/") * 25)
    Tool().check()
    changes_after(tool, "rm -r deep")


def tree_replaced():
    bookmark = ask("bookmark")["bookmark"]
    os.rename("tree", "old")
    os.mkdir("tree")
    assert ask("changes", bookmark)["answer"] == "rescan"
    assert ask("list")["entries"] == []


def odd_clients():
    def connect(message):
        client = socket.socket(socket.AF_UNIX)
        client.connect("state/socket")
        client.sendall(message)
        return client

    for number in range(5000):
        write(f"tree/{number}")
    with connect(b'"book') as slow, connect(b'"list"\n'), connect(b"\xff\n") as wrong:
        connect(b'"list"\n').close()
        assert ask("bookmark")["answer"] == "bookmark"
        assert json.load(wrong.makefile())["answer"] == "error"
        slow.sendall(b'mark"\n')
        assert json.load(slow.makefile())["answer"] == "bookmark"


os.mkdir("tree")
os.symlink("tree", "link")
with watcher(tree="link") as process:
    net_effects()
    writes_through_a_name_that_is_gone()
    write_to_a_pipe()
    odd_folder_names()
    asking_leaves_the_tree_alone()
    overflow(process)
    path_too_long_to_watch()
    tree_replaced()
    odd_clients()
users_files_are_kept()
state_folder_moved_into_the_tree()
