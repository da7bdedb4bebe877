# Notes

## Open questions
- The spec doesn't say what the journal's size limit counts. Here it counts records, and a record is one entry that changed between one bookmark and the next. A name has at most 255 bytes, so that bounds the memory too.
- The spec says that a short-lived file "appears in neither list of changes". That's read as: it's in no list of the answer that spans its life, nor of the answers before and after.
- The spec doesn't say where the marker file goes. It goes in the watcher's own state folder, so the watched tree is never written to and may be read-only.

## Rules that must always hold
1. If I apply an answer to the listing at its bookmark, I get the current listing.
2. Whatever I finished changing before I asked is in the answer.
3. If my bookmark can't be honored, I'm told to rescan. I never get part of an answer.
4. I'm told only the net effect: five renames are one move, and a file that came and went isn't mentioned.
5. The journal never outgrows its limit, and my bookmark isn't dropped while there's room for it.
6. The watcher never changes my tree.
