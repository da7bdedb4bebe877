# Notes

## Rules that must always hold
Comments in src/ refer to these by number. "Limits" is the section of README.md.

1. If I apply an answer to the listing at its bookmark, I get the current listing, with whatever I finished changing before I asked. The exception is a change that Linux doesn't report, as Limits lists.
2. After a question with `--recheck`, my listing matches the disk, whatever Linux failed to report. The exception is a file's contents: a recheck compares only entries, so it misses an unreported write or close that left the size and the time as they were.
3. If my bookmark can't be honored, I'm told to rescan. I never get part of an answer.
4. I'm told only the net effect: five renames are one move, and a file that came and went between two bookmarks is in no answer, whether that spans its life or comes before or after it. Limits and the other rules give the moves that may be reported as more.
5. The journal never outgrows its limit, and my bookmark isn't dropped while there's room for it. Neither a deep folder, a recheck nor a timeout costs me one, short of the heavy loads that Limits gives.
6. The watcher never changes my tree, which may be read-only.
7. A file that was closed after being open for writing since my bookmark is reported, if it's still there. The exception is a close that Linux doesn't tie to a file that the watcher knows: one through a name that's gone, excluded or not in a watched folder, or through a new name that was removed before the watcher looked at it.
8. An excluded entry is outside the tree, in every rule but the one on where the state folder may be. So my listing is just what a walk would find if it skipped the excluded entries, however things were moved. A file that was excluded for a while since my bookmark, and is included now, is reported as added or edited, if it could have been written unseen.
9. Nothing that happens inside an excluded folder is reported, or costs me a bookmark, even just after something was moved there, unless it changes an included entry too, or the watcher is stopped or starved meanwhile. The pauses that Limits gives count as being starved.
10. With `--under`, the rules above hold of what's inside that folder, whatever moved in or out. An answer names no path outside the folder, even as one end of a move, and never shows the folder as empty now because it can't be read.
11. Other tools are told just what they would be if I had asked without `--under`.
12. The journal's limit bounds its memory too, since a name has at most 255 bytes. Files that came and went between two bookmarks leave no memory behind that builds up from one bookmark to the next.

## Other rules
### Bookmarks and questions
- A bookmark can be used any number of times, by any number of tools. If nothing has changed, the next one is the same.
- `changes` gives changes or a rescan, even if the bookmark is nonsense or no watcher answers.
- A change that's made during a question is in that answer or the next. An entry that's moving at that moment may be removed in one and added in the next.
- If an earlier change stays out of reach for 10 s, that question is refused, and the bookmarks stay good.
- A question that times out before the watcher has read it is dropped. One that it has read is carried out, with any recheck, and its bookmark counts in the journal like any other.
- 256 clients are served at once, and more wait, as they all do while a recheck runs. One that's silent for 10 minutes is dropped.

### What counts as a change
- A file is edited if it was written to, even with the same bytes, or if its entry differs. A write or a close counts under each of the file's names. Reading is no edit. Extended attributes and link counts aren't in an entry, so changing them isn't an edit.
- An entry that takes the place of a removed one of the same kind is an edit, as when an editor saves by renaming. If the kinds differ, it's a removal and an addition.
- Changing what's in a folder doesn't edit the folder, and nor does setting its time.
- When a folder becomes unreadable, it and its contents are removed, and an `unreadable_folder` is added. That happens at once if a move takes it over the limit on a path's length, and one that a move brings within the limit becomes readable.
- A move's `from` and `to` can be the same, if its folder moved away and it was put back.

### Moves that the watcher can't follow
- A file that moves into a folder made an instant before, or by swapping two names in one step, is reported as moved and edited, or as removed and added. One that's quickly renamed back and forth may be reported as edited, and so may one that it displaced. Such an edit counts under the file's other names too.
- While the watcher can't tell where a folder is, as after such a move, it goes by the path that the events give. What would be excluded there may be reported as edited, or as removed and added.
- A move that only a recheck finds may be reported as a removal and an addition.
- An entry that goes into an excluded folder and comes back before the watcher has let it go, about 0.1 s after hearing of it, may be reported as moved, as if it had been outside the tree. A file is then edited too.

### Starting and losing track
- A start removes the markers that a killed watcher left: empty files in the state folder that are named `marker-` and 16 lowercase hex digits. It leaves every other file there.
- After losing track, the watcher logs why, and walks the tree again at the next `bookmark` or `list`.
- If events are lost during a walk, before its first bookmark, a recheck makes up for them. A loss during that recheck is a failure.
- If the state folder comes to be inside the tree while the watcher runs, or the tree inside it, the watcher loses track, and refuses every question until they're apart again.
- A move that takes a mount from an excluded path to an included one, or the other way, demands a rescan, as one into or out of the tree does.

### Patterns and `--under`
- A line of `--exclude-from`'s file ends at a line feed, and all that's before that is its pattern. A second `--exclude-from` is a wrong command line.
- A pattern is split at each `/` before anything else, so `a\/b` is wrong. A last part that's `**` is the same as `*`.
- `--under` means whichever folder has that path, at the bookmark and now, and the answer is the net effect on it as if it were a tree of its own. So an entry that left and came back is reported as if it had stayed inside. If another folder comes to have the path, its contents are added, or are edits where they take the place of entries of their kind.
- The word after `--under` is its PATH, even if it begins with a dash.
- A watcher that's too old to know of `--under` answers such a question with an error, and never with the whole tree.
