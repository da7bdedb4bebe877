# Reviews

## 2027-01-07, after `--under` (268f9dc)
Three bugs, none in `--under` itself. All were seen with `stet build`'s program, on ext4, with 4 cores and the default queue of 16,384 events.

### Bugs
**1. The watcher can't start, or recover, on a large tree that's being written to.**
- Input: a tree of 200 folders with 1,000 empty files each. For `f` = `a.img` and `b.img`, keep running `dd if=/dev/zero of=tree/$f bs=4k count=100000 conv=notrunc`. Meanwhile run `since watch tree --state state`.
- Right answer: it walks the tree and watches it. The load isn't too much for it: a watcher that was started before the writers keeps up with them, and answers `changes` and `list --recheck`. README.md lets lost events cost a bookmark, and says to call `list` then.
- It did: print `since: the queue of events overflowed` and exit after 0.3 s, 3 times of 3, and also with `--exclude '*.img'`.
- With a million files, in 1,000 folders or in one, 20,000 small writes a second to four files in the top folder were enough every time. With one folder, 10,000 were enough once in four tries.
- Recovery fails too. With the million files in one folder and 20,000 writes a second, stop a running watcher for 2 s, so that it loses track. Then every `list` gave `{"answer":"error","reason":"the queue of events overflowed"}`, until the writer ended. So a tool is told to rescan, and can't.

**2. Under load, a plain rename is sometimes reported as a removal and an addition.**
- Input: `tree/p0` and `tree/p1` each hold 60,000 folders, `0.old` and so on, each with a file `f`. Take a bookmark. Two processes, one in each, rename every `N.old` to `N.new` as fast as they can. Meanwhile move eight folders into the tree from outside, 0.15 s apart, each with 50 folders of 1,000 files. Ask `changes` 3 s after it's all over, and ask nothing before.
- Right answer: 120,000 moves, and nothing removed (SPEC.md, and rule 4 in NOTES.md). None of NOTES.md's exceptions applies: the folders had long been watched, nothing was swapped, and no question was under way.
- It did: in 3 runs of 25, give 119,999 moves, with one folder and its file removed under the old name and added under the new. With files in place of folders, it happened in 3 runs of 75, once with a single renamer. A million renames with no folders arriving were right, 4 times of 4.
- Such an answer still leads to the right listing, but a backup copies the whole folder again.

**3. A change of mode through a new hard link is missed, and Limits doesn't say so.**
- Input: with a file `tree/a` that has one name, take a bookmark, and run `cp -al tree snap; chmod a-w snap/a`, as for a read-only snapshot.
- Right answer: `edited`: `a`. Rule 1 in NOTES.md excepts only what README.md's Limits lists, and for hard links that's only writes. The owner may prefer to widen that line.
- It did: name nothing, until a question had `--recheck`.

### For the owner to decide
These are as the ticket, README.md or NOTES.md has them, but could hurt a user. Each was tried.
- **With `--under`, a folder that can't be read looks just like one that was emptied.** After `chmod 0 tree/docs`, `changes B --under docs` has all of its contents as `removed`, and `list --under docs` is empty, both with exit code 0. Without `--under` an `unreadable_folder` entry gives warning, and an unreadable top gets a rescan. A backup of `docs` would delete its copies. The ticket forbids both naming the folder and an extra rescan, and README.md doesn't mention the case.
- **A snapshot made by `cp -al` hides writes.** After it, `echo two >> snap/b` changes `tree/b`, and isn't reported without `--recheck`.
- **A file that stays mapped, as a database's may, can be missed even by `--recheck`.** A recheck found the first write through the map. It missed a second to the same page, which wasn't reported until the file was closed.
- **A file with very many names can hold up every question for minutes.** With 40,000 names, a `touch` of 8,000 of them took 0.1 s, and the next `changes` took 55 s.
- **An `--exclude-from` file with Windows line ends excludes nothing, with no warning.** A byte order mark, or a space at the end of a line, spoils that one pattern in the same way.

### Also tried, with nothing wrong
- About 900 random histories against a plain walk and a backup of the contents, with the watcher often stopped meanwhile. They had moves, swaps, links, hard links (with rechecks), open files, patterns, and six tools with and without `--under`.
- Every one-byte name, names that aren't UTF-8 or look like options, and each of them as PATH. Nonsense bookmarks, the longest arguments, extreme times, sizes and owners, and journal limits of 0 and 1.
- The tree or a folder above it replaced, moved away and back, or reached through a link that's changed. The state folder removed, replaced, or linked into the tree.
- Unreadable folders on the real kernel, by root without its power to override modes.
- 400 clients at once beside one that never reads, a timeout, a watcher killed during an answer, and a full output.

A state folder with a name of 101 bytes, or one given as `@state`, is refused at the start with a message about the socket. Mounts, network disks and other users weren't tried.

## 2027-01-07, a second look (d6f86cb)
Four more bugs. All were seen with `stet build`'s program, with 4 cores and the default queue of 16,384 events, on ext4 unless tmpfs is named. The three above weren't tried again.

### Bugs
**1. A write by Linux's asynchronous I/O is missed, with no rescan, and Limits doesn't say so.** Databases and virtual machines often write this way, and keep the file open for months.
- Input: with a file `tree/db` of 8,192 bytes, take a bookmark. Open the file for writing, and write 4,096 bytes at offset 8,192 by `io_submit` with `IOCB_CMD_PWRITE`. Wait for it by `io_getevents`, call `fsync`, and keep the file open. A second later, ask `changes`.
- Right answer: `edited`: `db`, with size 12,288. Rules 1 and 2 in NOTES.md except only what README.md's Limits lists, and this is an ordinary write, on a local disk, to a file with one name and no memory map. The owner may prefer to add it to Limits, and to the advice on when to use `--recheck`.
- It did: name nothing and give the same bookmark, with `O_DIRECT` or without. `list` gave the old size and time. A recheck found the write, and the close was reported.

**2. Files that came and went leave memory behind at each bookmark, far beyond the journal's limit.**
- Input: on tmpfs, with a file `tree/log`, run `since watch tree --state state --journal-limit 30000`. Then repeat, as a build might: make `tree/build` with 20,000 empty files, wait 0.1 s, remove that folder, add a byte to `log`, and take a bookmark.
- Right answer: memory stays level, since each round leaves one record. SPEC.md trims the journal to a size limit, and NOTES.md says that the limit bounds the memory too. A journal with 29,000 records of plain edits took 8 MB in all.
- It did: grow by 2.7 MB a round, with no sign of stopping: 284 MB resident after 100 rounds, and 1,098 MB after 400. That's for a tree of one file, and about 400 records. At that rate, it would pass 24 GB with under a third of the limit used.
- Without the edit it stayed at 14 MB, and without the short-lived files at 3 MB.

**3. Emptying an excluded trash folder costs every tool its bookmark.**
- Input: `tree/big` has 800 folders of 1,000 empty files, and `tree/.trash` is empty. Watch with `--exclude .trash/`, and take a bookmark. Run `mv tree/big tree/.trash/big; rm -rf tree/.trash/big`, with nothing else going on in the tree. Then ask `changes`.
- Right answer: 800,801 paths in `removed`, which the default journal has room for. By rule 11, nothing that happens inside an excluded folder costs a bookmark, and README.md says that its contents have no events. That's the answer if the `rm` comes 3 s after the `mv`, or if `tree/big` is removed where it is.
- It did: log `lost track … the queue of events overflowed`, and demand a rescan, 3 times of 3.
- On tmpfs, 300,000 files were enough, and 100,000 weren't. There it also happened after a rename to an excluded name, and after a move out of the tree. On ext4, 300,000 weren't enough.

**4. On a busy tree, a question can itself cost every tool its bookmark.** Both inputs are extreme. In each, one process makes one-byte writes to two files in the top folder, by turns.
- Input: the tree has a chain of 2,000 folders, `0/a/a/…`, and about 50,000 writes a second. Ask `changes B`, and then `changes B --recheck`.
- Right answer: the two files, both times. By rule 9, neither a deep folder nor a recheck costs a bookmark.
- It did: answer the first, and on the recheck lose track with `the queue of events overflowed`, 4 times of 4. With 20,000 writes a second, or chains of 500, it was right.
- A plain `changes` did the same, 3 times of 4, at about 100,000 writes a second, on a tmpfs tree of a million files that each had a second name outside it (`cp -al tree snap` before the start). Without the second names it kept up with that load, even through a recheck.

### For the owner to decide
Each was tried.
- **The journal fills sooner than an answer's size suggests.** With `--journal-limit 1000`, appending to 600 files gives 600 edits, but `sed -i` on the same 600 demands a rescan. NOTES.md calls a record one entry that changed, and such a save one edit. Making 1,500 files and removing them again also demands a rescan, though nothing differs from the bookmark.
- **If the socket is removed, as by a cleaner of old files, the watcher runs on and nobody can reach it.** Questions get "connection refused", and a new `watch` gets "another watcher is using state", until the old one is killed.

### Also tried, with nothing wrong
- About 37,000 questions, a tenth with `--recheck`, while two processes kept moving folders into each other and into new ones. Before each, a file was written with its size and time kept, and it was in that answer every time.
- About 19,000 questions while files were being saved by renaming, also with the temporary names excluded. No saved file was ever missing, or listed at half its size.
- A listing of 2.3 GB, which took 13 s, with a peak of 7.4 GB in the watcher. A watcher stopped for over 10 minutes with two questions waiting under `--timeout 3600`. Losing track 1,200 times, which leaked nothing. A hangup under `nohup`.
- A folder above the tree that can be entered but not read, by root without its power to override modes. A tree of `.` or `..`. A chain of 2,100 folders with only 256 descriptors. Two watchers, each with its state folder in the other's tree.
- A state folder with the user's own `lock` and `socket` files, with `lock` linked into the tree, or reached through a dangling link or `..`. Nothing was overwritten, or made in the tree.
- The largest times and sizes on tmpfs, the largest `--timeout`, and a tree and a state folder whose names aren't UTF-8.

Mounts, network disks and other users still weren't tried.
