"""Writers that keep a tree busy. They need idle cores, which scripts in test/ don't have."""
import contextlib
import multiprocessing
import os
import signal
import subprocess
import time

LONGEST = 600  # A writer ends by itself after this many seconds.


@contextlib.contextmanager
def two_dds(folder):
    """They write as fast as they can, and go along if the folder moves."""
    loop = "while dd if=/dev/zero of=$0 bs=4k count=100000 conv=notrunc status=none; do :; done"
    writers = [
        subprocess.Popen(["timeout", str(LONGEST), "sh", "-c", loop, name], cwd=folder)
        for name in ("a.img", "b.img")
    ]
    try:
        time.sleep(1)
        yield
    finally:
        for writer in writers:
            writer.send_signal(signal.SIGTERM)
            writer.wait()


def write_by_turns(files, per_second):
    start = time.monotonic()
    for count in range(per_second * LONGEST):
        os.pwrite(files[count % 2], b"x", 0)
        if count % 100 == 0:
            time.sleep(max(0, start + count / per_second - time.monotonic()))


@contextlib.contextmanager
def steady_writes(folder, per_second=50_000):
    files = [os.open(f"{folder}/{name}", os.O_WRONLY | os.O_CREAT) for name in ("a.img", "b.img")]
    writer = multiprocessing.Process(target=write_by_turns, args=(files, per_second))
    writer.start()
    try:
        yield
    finally:
        writer.kill()
        writer.join()
        for file in files:
            os.close(file)
