#!/usr/bin/env python3
"""What goes on in a large folder just after it has left the tree costs no bookmark."""
import os
import pathlib
import shutil
import sys

sys.path.insert(0, str(pathlib.Path(__file__).parent / "../test"))
from loads import two_dds
from support import ask, fill, shell, watcher


def keeps_its_bookmark(script, removed, added=0):
    print(script, flush=True)
    os.mkdir("tree/.trash")
    with watcher("--exclude", ".trash/", "--journal-limit", str(max(removed + added, 1_000_000))):
        start = ask("bookmark")["bookmark"]
        shell(script)
        answer = ask("changes", start)
        assert answer["answer"] == "changes", answer
        assert (len(answer["removed"]), len(answer["added"])) == (removed, added)
    shutil.rmtree("tree")


for away in ".trash/big", "../out":
    fill("tree/big", 800, 1000)
    keeps_its_bookmark(f"mv big {away}; rm -rf {away}", removed=800_801)

# Two at once
fill("tree/a", 400, 1000)
fill("tree/b", 400, 1000)
keeps_its_bookmark(
    "mv a .trash/a; rm -rf .trash/a & sleep 0.05; mv b .trash/b; rm -rf .trash/b; wait",
    removed=800_802,
)

# One that's replaced by a new one, which has to be walked
fill("tree/big", 400, 1000)
fill("new", 400, 1000)
keeps_its_bookmark(
    "mv big .trash/big; mv ../new new; rm -rf .trash/big", removed=400_401, added=400_401,
)

# One that's being written to
fill("tree/big", 800, 1000)
with two_dds("tree/big"):
    keeps_its_bookmark("mv big .trash/big; sleep 3; mv .trash/big ../busy", removed=800_803)
