# Reviews

## 2027-01-07, after `--under` (268f9dc)
Three bugs, none in `--under` itself. All were seen with `stet build`'s program, on ext4, with 4 cores and the default queue of 16,384 events.

### Bugs
**1. The watcher can't start, or recover, on a large tree that's being written to.**
- Input: a tree of 200 folders with 1,000 empty files each. For `f` = `a.img` and `b.img`, keep running `dd if=/dev/zero of=tree/$f bs=4k count=100000 conv=notrunc`. Meanwhile run `since watch tree --state state`.
- Right answer: it walks the tree and watches it. The load isn't too much for it: a watcher that was started before the writers keeps up with them, and answers `changes` and `list --recheck`. README.md lets lost events cost a bookmark, and says to call `list` then.
- It did: print `since: the queue of events overflowed` and exit after 0.3 s, 3 times of 3, and also with `--exclude '*.img'`.
- With a million files, in 1,000 folders or in one, 20,000 small writes a second to four files in the top folder were enough every time. With one folder, 10,000 were enough once in four tries.
- Recovery fails too. With the million files in one folder and 20,000 writes a second, stop a running watcher for 2 s, so that it loses track. Then every `list` gave `{"answer":"error","reason":"the queue of events overflowed"}`, until the writer ended. So a tool is told to rescan, and can't.

**2. Under load, a plain rename is sometimes reported as a removal and an addition.**
- Input: `tree/p0` and `tree/p1` each hold 60,000 folders, `0.old` and so on, each with a file `f`. Take a bookmark. Two processes, one in each, rename every `N.old` to `N.new` as fast as they can. Meanwhile move eight folders into the tree from outside, 0.15 s apart, each with 50 folders of 1,000 files. Ask `changes` 3 s after it's all over, and ask nothing before.
- Right answer: 120,000 moves, and nothing removed (SPEC.md, and rule 4 in NOTES.md). None of NOTES.md's exceptions applies: the folders had long been watched, nothing was swapped, and no question was under way.
- It did: in 3 runs of 25, give 119,999 moves, with one folder and its file removed under the old name and added under the new. With files in place of folders, it happened in 3 runs of 75, once with a single renamer. A million renames with no folders arriving were right, 4 times of 4.
- Such an answer still leads to the right listing, but a backup copies the whole folder again.

**3. A change of mode through a new hard link is missed, and Limits doesn't say so.**
- Input: with a file `tree/a` that has one name, take a bookmark, and run `cp -al tree snap; chmod a-w snap/a`, as for a read-only snapshot.
- Right answer: `edited`: `a`. Rule 1 in NOTES.md excepts only what README.md's Limits lists, and for hard links that's only writes. The owner may prefer to widen that line.
- It did: name nothing, until a question had `--recheck`.

### For the owner to decide
These are as the ticket, README.md or NOTES.md has them, but could hurt a user. Each was tried.
- **With `--under`, a folder that can't be read looks just like one that was emptied.** After `chmod 0 tree/docs`, `changes B --under docs` has all of its contents as `removed`, and `list --under docs` is empty, both with exit code 0. Without `--under` an `unreadable_folder` entry gives warning, and an unreadable top gets a rescan. A backup of `docs` would delete its copies. The ticket forbids both naming the folder and an extra rescan, and README.md doesn't mention the case.
- **A snapshot made by `cp -al` hides writes.** After it, `echo two >> snap/b` changes `tree/b`, and isn't reported without `--recheck`.
- **A file that stays mapped, as a database's may, can be missed even by `--recheck`.** A recheck found the first write through the map. It missed a second to the same page, which wasn't reported until the file was closed.
- **A file with very many names can hold up every question for minutes.** With 40,000 names, a `touch` of 8,000 of them took 0.1 s, and the next `changes` took 55 s.
- **An `--exclude-from` file with Windows line ends excludes nothing, with no warning.** A byte order mark, or a space at the end of a line, spoils that one pattern in the same way.

### Also tried, with nothing wrong
- About 900 random histories against a plain walk and a backup of the contents, with the watcher often stopped meanwhile. They had moves, swaps, links, hard links (with rechecks), open files, patterns, and six tools with and without `--under`.
- Every one-byte name, names that aren't UTF-8 or look like options, and each of them as PATH. Nonsense bookmarks, the longest arguments, extreme times, sizes and owners, and journal limits of 0 and 1.
- The tree or a folder above it replaced, moved away and back, or reached through a link that's changed. The state folder removed, replaced, or linked into the tree.
- Unreadable folders on the real kernel, by root without its power to override modes.
- 400 clients at once beside one that never reads, a timeout, a watcher killed during an answer, and a full output.

A state folder with a name of 101 bytes, or one given as `@state`, is refused at the start with a message about the socket. Mounts, network disks and other users weren't tried.
