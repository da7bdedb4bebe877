#!/usr/bin/env python3
"""What goes on in a large folder just after it has left the tree costs no bookmark."""
import contextlib
import shutil
import subprocess

from loads import two_dds
from support import ask, fill, watcher


@contextlib.contextmanager
def expecting(removed, added=0):
    subprocess.run(["mkdir", "tree/.trash"], check=True)
    with watcher("--exclude", ".trash/", "--journal-limit", str(max(removed + added, 1_000_000))):
        start = ask("bookmark")["bookmark"]
        yield
        answer = ask("changes", start)
        assert answer["answer"] == "changes", answer
        assert (len(answer["removed"]), len(answer["added"])) == (removed, added)
    shutil.rmtree("tree")


def shell(script):
    print(script, flush=True)
    subprocess.run(["sh", "-ec", script], cwd="tree", check=True)


for away in ".trash/big", "../out":
    fill("tree/big", 800, 1000)
    with expecting(removed=800_801):
        shell(f"mv big {away}; rm -rf {away}")
