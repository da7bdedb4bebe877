#!/usr/bin/env python3
"""What goes on in a large folder just after it has left the tree costs no bookmark."""
import contextlib
import shutil
import subprocess

from loads import two_dds
from support import ask, fill, watcher


@contextlib.contextmanager
def expecting(removed, added=0):
    subprocess.run(["mkdir", "tree/.trash"], check=True)
    with watcher("--exclude", ".trash/", "--journal-limit", str(max(removed + added, 1_000_000))):
        start = ask("bookmark")["bookmark"]
        yield
        answer = ask("changes", start)
        assert answer["answer"] == "changes", answer
        assert (len(answer["removed"]), len(answer["added"])) == (removed, added)
    shutil.rmtree("tree")


def shell(script):
    print(script, flush=True)
    subprocess.run(["sh", "-ec", script], cwd="tree", check=True)


for away in ".trash/big", "../out":
    fill("tree/big", 800, 1000)
    with expecting(removed=800_801):
        shell(f"mv big {away}; rm -rf {away}")

# Two at once
fill("tree/a", 400, 1000)
fill("tree/b", 400, 1000)
with expecting(removed=800_802):
    shell("mv a .trash/a; rm -rf .trash/a & sleep 0.05; mv b .trash/b; rm -rf .trash/b; wait")

# One that's replaced by a new one, which has to be walked
fill("tree/big", 400, 1000)
fill("new", 400, 1000)
with expecting(removed=400_401, added=400_401):
    shell("mv big .trash/big; mv ../new new; rm -rf .trash/big")

# One that's being written to
fill("tree/big", 800, 1000)
with two_dds("tree/big"), expecting(removed=800_803):
    shell("mv big .trash/big; sleep 3; mv .trash/big ../busy")
