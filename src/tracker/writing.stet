// Notes the writes to files, under each of their names, and keeps track of the files that can be
// written to with no event.
part of tracker

data Unreported {
  silent: Set<Inode> = Set(),  // pipes, devices and the files that have had several names
  unclosed: Set<Id> = Set(),   // the new files that no writer has closed yet
}

// `known` is the entry that the picture has at that place.
fn Tracker.note_write_at(edit self, place: Place, known: Id?) {
  if known is some(id) { @note_write_to(@inode_of(id)) }
  @marks.add(place, Mark { round: @round, was_written: known is none })
}

fn Tracker.note_close_at(edit self, place: Place, known: Id?) {
  @note_write_at(place, known)  // It's all that's reported of a write through a memory map.
  if known is some(id) { @unreported.unclosed.swap_remove(id) }
  @marks.note_closed(place)
}

// A write through one of a file's names is a write to all of them.
fn Tracker.note_write_to(edit self, inode: Inode) {
  for name in @picture.names_of(inode) { @picture.note_write(name) }
}

fn Tracker.inode_of(self, id: Id) -> Inode { @picture.node(id).details.inode_key() }

// A write to a pipe or a device sets its time, and newer kernels don't report it.
fn Tracker.note_if_silent(edit self, details: Details, links: Int, round: Int) {
  inode = details.inode_key()
  if links > 1 or details.kind is :pipe | :device {
    if not @unreported.silent.add(inode) { return }
    for id in @picture.names_of(inode) { @mark_own_place(id, round) }
  } else if @unreported.silent.has(inode) and @picture.names_of(inode).is_empty() {
    @unreported.silent.swap_remove(inode)  // The number has passed to another file.
  }
}

// Applies what the events said about a name's writers, now that its entry is known.
fn Tracker.note_writers(edit self, id: Id, mark: Mark) {
  if mark.is_unclosed and @picture.node(id).details.kind is :file { @unreported.unclosed.add(id) }
  if mark.was_written { @note_write_to(@inode_of(id)) }
}

// A change is reported only under the name that it was made by, which may be outside the tree, or
// gone. So a file that has had several names is looked at for every question. So is a new one that
// no writer has closed, since it may have been linked into place by a program that has it open.
fn Tracker.mark_unreported(edit self) {
  for inode in @unreported.silent.keys() {
    @events.pace()
    names = @picture.names_of(inode)
    if names.is_empty() { @unreported.silent.swap_remove(inode) }
    for id in names { @mark_own_place(id, @round) }
  }

  for id in @unreported.unclosed.keys() {
    @events.pace()
    if @picture.has(id) {
      @mark_own_place(id, @round)
    } else {
      @unreported.unclosed.swap_remove(id)
    }
  }
}

// Waiting until most of them are gone spreads the cost.
fn Tracker.forget_unclosed_if_gone(edit self) {
  if @unreported.unclosed.size > 2 * @picture.journal.nodes.size {
    @unreported.unclosed.retain(id => @picture.has(id))
  }
}
