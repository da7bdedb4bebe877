#!/usr/bin/env python3
"""400 builds of 20,000 files that come and go. It takes about four minutes."""
import pathlib
import sys

sys.path.insert(0, str(pathlib.Path(__file__).parent / "../test"))
from memory import memory_after

assert max(memory_after([100, 400], files=20_000, pause=0.1)) < 40
