"""Runs the built program, $PROGRAM, on the folder "tree", and plays a tool that uses it."""
import contextlib
import ctypes
import json
import os
import re
import shutil
import signal
import stat
import subprocess

PROGRAM = os.environ["PROGRAM"]
KINDS = {
    stat.S_IFREG: "file",
    stat.S_IFDIR: "folder",
    stat.S_IFLNK: "link",
    stat.S_IFIFO: "pipe",
    stat.S_IFSOCK: "socket",
}


def obey_modes():
    """Takes from root's next program its power to override modes."""
    drop_from_bounding_set, override, read_and_search = 24, 1, 2
    if os.geteuid() == 0:
        for power in override, read_and_search:
            assert ctypes.CDLL(None).prctl(drop_from_bounding_set, power, 0, 0, 0) == 0


@contextlib.contextmanager
def watcher(*options, tree="tree", prepare=None):
    command = [PROGRAM, "watch", tree, "--state", "state", *options]
    process = subprocess.Popen(command, stderr=subprocess.PIPE, text=True, preexec_fn=prepare)
    try:
        line = process.stderr.readline()
        assert "watching" in line, line
        yield process
    finally:
        process.kill()
        process.wait()
        print(process.stderr.read(), end="")


@contextlib.contextmanager
def tree_of(files):
    """Makes the tree, with a file of one line at each of the paths."""
    os.mkdir("tree")
    for path in files.split():
        os.makedirs(os.path.dirname(f"tree/{path}"), exist_ok=True)
        write(f"tree/{path}", "one\n")
    yield
    shutil.rmtree("tree")


@contextlib.contextmanager
def small_tree():
    with tree_of("a"):
        write("tree/db", "\0" * 8192)
        yield


@contextlib.contextmanager
def watching(files, *options, patterns=""):
    """Gives a tool that has just listed a new tree, and its watcher, which has to obey modes."""
    patterns = patterns.split()
    with tree_of(files), watcher(*excluding(patterns), *options, prepare=obey_modes) as process:
        yield Tool(patterns), process


@contextlib.contextmanager
def paused(process):
    """The watcher gets no turn meanwhile, so the events are out of date when it reads them."""
    process.send_signal(signal.SIGSTOP)
    os.waitpid(process.pid, os.WUNTRACED)
    yield
    process.send_signal(signal.SIGCONT)


def shell(script):
    subprocess.run(["sh", "-ec", script], cwd="tree", check=True)


def run(*words):
    """Returns the exit code and standard error of a command that ends by itself."""
    result = subprocess.run([PROGRAM, *words], capture_output=True, text=True, timeout=60)
    return result.returncode, result.stderr


def ask(*question):
    result = subprocess.run([PROGRAM, *question, "--state", "state"], capture_output=True)
    answer = json.loads(result.stdout)
    assert result.returncode == {"rescan": 3, "error": 1}.get(answer["answer"], 0), result
    return answer


def listed(*options):
    return [entry["path"] for entry in ask("list", *options)["entries"]]


def details(entry):
    return {key: value for key, value in entry.items() if key != "path"}


def carry(by_path, answer):
    """Makes an answer's removals and moves in a dict whose keys are paths."""
    removed = set(answer["removed"])
    moves = {move["from"]: move["to"] for move in answer["moved"]}
    assert removed <= by_path.keys() and moves.keys() <= by_path.keys() - removed

    result = {}
    for path, value in by_path.items():
        if path in removed:
            continue
        above = path
        while above and above not in moves:
            above = os.path.dirname(above)
        target = moves[above] + path[len(above):] if above else path
        assert target not in result, target
        result[target] = value
    return result


class Tool:
    """Keeps a listing up to date, of the whole tree or of the folder `under`."""

    def __init__(self, patterns=(), under=None):
        self.patterns = patterns
        self.prefix, self.narrow = (under + "/", ["--under", under]) if under else ("", [])
        answer = ask("list", *self.narrow)
        assert answer["answer"] == "listing", answer
        self.bookmark = answer["bookmark"]
        self.listing = {entry["path"]: details(entry) for entry in answer["entries"]}

    def update(self, *options):
        answer = ask("changes", self.bookmark, *self.narrow, *options)
        assert answer["answer"] == "changes", answer
        self.bookmark = answer["bookmark"]
        self.listing = carry(self.listing, answer)
        for change in "edited", "added":
            for entry in answer[change]:
                assert (entry["path"] in self.listing) == (change == "edited"), entry
                self.listing[entry["path"]] = details(entry)
        return answer

    def check(self):
        actual = {p: entry for p, entry in walk(self.patterns).items() if p.startswith(self.prefix)}
        if self.listing != actual:
            paths = sorted(self.listing.keys() | actual.keys())
            pairs = [(path, self.listing.get(path), actual.get(path)) for path in paths]
            raise AssertionError([pair for pair in pairs if pair[1] != pair[2]][:5])


def changes_after(tool, script):
    shell(script)
    answer = tool.update()
    tool.check()
    return summary(answer)


def summary(answer):
    words = [f"removed {path}" for path in answer["removed"]]
    words += [f"moved {move['from']} {move['to']}" for move in answer["moved"]]
    words += [f"{key} {entry['path']}" for key in ("added", "edited") for entry in answer[key]]
    return ", ".join(words)


def counts(answer):
    return [len(answer[key]) for key in ("removed", "moved", "added", "edited")]


def statuses(folder):
    """It goes by a handle, since an entry's own path may be too long."""
    handle = os.open(folder, os.O_RDONLY)
    try:
        return [(name, os.lstat(name, dir_fd=handle)) for name in os.listdir(handle)]
    finally:
        os.close(handle)


def matches(pattern, path, is_folder):
    if pattern.endswith("/"):
        return is_folder and matches(pattern[:-1], path, True)
    wildcards = {"**/": "([^/]+/)*", "*": "[^/]*", "?": "[^/]"}
    whole = pattern.lstrip("/") if "/" in pattern else "**/" + pattern
    pieces = re.findall(r"(?<![^/])\*\*/|\\.|.", whole, re.DOTALL)
    return re.fullmatch("".join(wildcards.get(p) or re.escape(p[-1]) for p in pieces), path)


def is_excluded(patterns, path, is_folder):
    found = [p for p in patterns if matches(p.removeprefix("!"), path, is_folder)]
    return bool(found) and not found[-1].startswith("!")


def excluding(patterns):
    return [word for pattern in patterns for word in ("--exclude", pattern)]


def watch_count(process):
    """It includes the tree's top and the state folder."""
    count = 0
    for descriptor in os.listdir(f"/proc/{process.pid}/fdinfo"):
        with contextlib.suppress(FileNotFoundError):  # A client's connection may be closing.
            with open(f"/proc/{process.pid}/fdinfo/{descriptor}") as lines:
                count += sum(line.startswith("inotify wd:") for line in lines)
    return count


def walk(patterns=()):
    listing, left = {}, [("tree", "")]
    while left:
        on_disk, folder = left.pop()
        for found, status in statuses(on_disk):
            path = f"{on_disk}/{found}"
            # Python spells a byte that isn't UTF-8 as U+DC00 plus the byte.
            name = "".join(
                chr(ord(c) - 0xDC00 + 0x10FE00) if "\udc80" <= c <= "\udcff" else c
                for c in found
            )
            if is_excluded(patterns, folder + name, stat.S_ISDIR(status.st_mode)):
                continue
            entry = listing[folder + name] = {
                "kind": KINDS[stat.S_IFMT(status.st_mode)],
                "mode": stat.S_IMODE(status.st_mode),
                "user": status.st_uid,
                "group": status.st_gid,
                "device": status.st_dev,
                "inode": status.st_ino,
            }
            if entry["kind"] == "folder" and len(os.fsencode(path)) > 4093:
                entry["kind"] = "unreadable_folder"
            elif entry["kind"] == "folder":
                left.append((path, folder + name + "/"))
            else:
                entry.update(size=status.st_size, modified=str(status.st_mtime_ns))
    return listing


def fill(path, folders, files):
    for folder in range(folders):
        os.makedirs(f"{path}/{folder}")
        for file in range(files):
            os.mknod(f"{path}/{folder}/{file}")


def write(path, text="x"):
    with open(path, "a") as file:
        file.write(text)


def link_open_file(descriptor, path):
    """Given a src_dir_fd, Python calls linkat, which can follow the link in /proc."""
    os.link(f"/proc/self/fd/{descriptor}", path, src_dir_fd=descriptor)
