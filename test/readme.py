#!/usr/bin/env python3
"""README.md's examples, run in order in one shell, print just what it shows."""
import os
import pathlib
import re
import shutil
import subprocess
import sys

from support import PROGRAM

README = (pathlib.Path(__file__).parent / "../README.md").read_text()


def blocks(language):
    return "".join(re.findall(rf"^```{language}\n(.*?)^```", README, re.DOTALL | re.MULTILINE))


if not shutil.which("jq"):
    pathlib.Path(os.environ["SKIP_FILE"]).write_text("the examples need jq")
    sys.exit()

os.mkdir("bin")
os.symlink(PROGRAM, "bin/since")
os.environ["PATH"] = f"{os.path.abspath('bin')}:{os.environ['PATH']}"

# If the shell hangs, timeout ends its watcher too.
result = subprocess.run(["timeout", "60", "sh", "-c", blocks("sh")], stdout=subprocess.PIPE, text=True)
assert (result.returncode, result.stdout) == (0, blocks("text")), result.stdout
