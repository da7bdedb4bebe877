# Notes

## Open questions
- Rule 11 excepts a watcher that's stopped or starved. Does that cover its own pauses, which README.md's Limits gives? I took it to. It matters only if a folder is moved to an excluded path while another job of about a million entries is under way, and has over about 150,000 events a second before it's unwatched. Closing that gap takes a larger `fs.inotify.max_queued_events`, or a thread that only reads events, which Stet's watches don't allow.

## Rules that must always hold
1. If I apply an answer to the listing at its bookmark, I get the current listing. The exception is a change that Linux doesn't report, as README.md's Limits lists, until a question has `--recheck`.
2. Whatever I finished changing before I asked is in the answer, with the same exception.
3. If my bookmark can't be honored, I'm told to rescan. I never get part of an answer.
4. I'm told only the net effect: five renames are one move, and a file that came and went isn't mentioned.
5. The journal never outgrows its limit, and my bookmark isn't dropped while there's room for it.
6. The watcher never changes my tree.
7. A file that was closed after being open for writing since my bookmark is reported, if it's still there. The exception is a close that Linux doesn't tie to a file that the watcher knows: one through a name that's gone, excluded or not in a watched folder, or through a new name that was removed before the watcher looked at it.
8. After a question with `--recheck`, my listing matches the disk, whatever Linux failed to report. The exception is a file's contents: a recheck compares only entries, so it misses an unreported write or close that left the size and the time as they were.
9. Neither a deep folder, a recheck nor a timeout costs me a bookmark that the journal has room for.
10. An excluded entry is outside the tree, in every rule but the one on where the state folder may be. Applying an answer to my listing gives just what a walk would find if it skipped the excluded entries, however things were moved.
11. Nothing that happens inside an excluded folder is reported, or costs me a bookmark, even just after something was moved there, unless it changes an included entry too, or the watcher is stopped or starved meanwhile.
12. A file that was excluded for a while since my bookmark, and is included now, is reported as added or edited, if it could have been written unseen.
13. An answer with `--under` names no path outside that folder, even as one end of a move.
14. Other tools are told just what they would be if I had asked without `--under`.
15. With `--under`, the rules above hold of what's inside that folder. So applying an answer to `list --under` at its bookmark gives the current `list --under`, whatever moved in or out.
16. An answer with `--under` never shows a folder as empty now because it can't be read.
17. Files that came and went between two bookmarks leave no memory behind that builds up from one bookmark to the next.

## Other rules
- The journal's limit counts records, and a record is one entry that changed between one bookmark and the next. A name has at most 255 bytes, so that bounds the memory too.
- A short-lived file is in no list of the answer that spans its life, nor of the answers before and after.
- The marker goes in the state folder, which is apart from the tree. So the tree is never written to, and may be read-only.
- A client believes whoever listens in the state folder.
- A file with very many names may be slow.
- The journal is only in memory. Changes made while no watcher runs are unseen, so a saved one couldn't honor a bookmark anyway.
- If the state folder comes to be inside the tree while the watcher runs, or the tree inside it, the watcher loses track, and refuses every question until they're apart again.
- A start removes the markers that a killed watcher left: empty files in the state folder that are named `marker-` and 16 lowercase hex digits. It leaves every other file there.
- `changes` gives changes or a rescan, even if the bookmark is nonsense or no watcher answers.
- A bookmark can be used any number of times, by any number of tools. If nothing has changed, the next one is the same.
- A file is edited if it was written to, even with the same bytes, or if its entry differs. Closing a file that was open for writing counts as a write to it, under each of its names, even if nothing was written. Reading is no edit. Extended attributes and link counts aren't in an entry, so changing them isn't an edit.
- An entry that takes the place of a removed one of the same kind is an edit, as when an editor saves by renaming. If the kinds differ, it's a removal and an addition.
- Changing what's in a folder doesn't edit the folder, and nor does setting its time.
- When a folder becomes unreadable, it and its contents are removed, and an `unreadable_folder` is added.
- A folder that a move takes over the limit on a path's length becomes unreadable at once, and one that a move brings within it becomes readable.
- A file that moves where the watcher can't follow it, as into a folder made an instant before, or by swapping two names in one step, is reported as moved and edited, or as removed and added. One that's quickly renamed back and forth may be reported as edited, and so may one that it displaced. Such an edit counts under the file's other names too.
- A move's `from` and `to` can be the same, if its folder moved away and it was put back.
- A change that's made during a question is in that answer or the next. An entry that's moving at that moment may be removed in one and added in the next.
- If an earlier change stays out of reach for 10 s, that question is refused, and the bookmarks stay good.
- A move that only a recheck finds may be reported as a removal and an addition. Other clients wait while a recheck runs.
- A question that times out before the watcher has read it is dropped. One that it has read is carried out, with any recheck, and its bookmark counts in the journal like any other.
- After losing track, the watcher logs why, and walks the tree again at the next `bookmark` or `list`.
- If events are lost during a walk, before its first bookmark, a recheck follows in place of a failure. A loss during that recheck is a failure.
- 256 clients are served at once, and more wait. One that's silent for 10 minutes is dropped.
- A line of `--exclude-from`'s file ends at a line feed. Spaces and a carriage return are part of its pattern. A second `--exclude-from` is a wrong command line.
- A pattern is split at each `/` before anything else, so `a\/b` is wrong. A last part that's `**` is the same as `*`.
- An entry that goes into an excluded folder and comes back before the watcher has let it go, about 0.1 s after hearing of it, may be reported as moved, as if it had been outside the tree. A file is then edited too.
- A folder that's moved into one that has no watch yet, and is written to while a long walk is under way, may be reported as removed and added. The watcher can't tell it from one that has left the tree.
- While the watcher can't tell where a folder is, as after a swap or a move into a folder made an instant before, it goes by the path that the events give. What would be excluded there may be reported as edited, or as removed and added.
- A move that takes a mount from an excluded path to an included one, or the other way, demands a rescan, as one into or out of the tree does.
- With `--under`, the answer is the net effect on the folder as if it were a tree of its own. A move out of it is a removal, and a move into it is an addition, each with everything inside. An entry that moves in to the place of one of its kind that has left or been removed is an edit. One that left and came back is reported as if it had stayed inside.
- `--under` means whichever folder has that path, at the bookmark and now. If the folder or one above it moves away, its contents are removed, and those of a folder that comes to have the path are added, or are edits as above.
- The word after `--under` is its PATH, even if it begins with a dash.
- A watcher that's too old to know of `--under` answers such a question with an error, and never with the whole tree.
