// What each event does to the picture, and which names it marks.
part of tracker

fn Tracker.apply_events(edit self) {
  var disturbed = Set<Id>()
  for event in @events.take_events() {
    @events.pace()
    folder = @folders.with_watch(event.id) else continue  // It has left the tree.
    if event.name.is_empty() { disturbed.add(folder) }
    @apply(folder, event)
  }

  // A watch is set by path, and so is access checked. If a folder on that path moved or was closed
  // off meanwhile, even for a moment, the outcome may have been another entry's.
  if disturbed.is_empty() { return }
  for id in copy @reached_by_path {
    @events.pace()
    if @picture.has(id)
        and (disturbed.has(top) or @picture.ancestry(id).any(above => disturbed.has(above))) {
      @mark_own_place(id, @round)
    }
  }
}

fn Tracker.apply(edit self, folder: Id, event: Change) {
  if event.name.is_empty() {
    // It's about the folder itself. An unmount is reported in no other way.
    return @mark_own_place(folder, @round)
  }

  place = Place { folder, name: system.decode_file_name(event.name) }
  if @excludes(place, event.is_folder) {
    if event.kind is :moved_here { @drop_departure(event.move_id) }
    return
  }

  known = @picture.at(place)
  match event.kind {
    :written => @note_write_at(place, known)
    :closed_after_write => @note_close_at(place, known)
    :metadata_changed => @marks.add(place, Mark { round: @round })
    :created => @mark_afresh(place, Mark { round: @round, is_unclosed: true })
    :removed => {
      if known is some(id) { @let_go([id]) }
      _ = @marks.remove(place)
    }
    :moved_away => {
      if known is some(id) { @picture.detach(id) }
      mark = @marks.remove(place) else Mark { round: @round }
      @departures.add(event.move_id, known, place, mark)

      // If two names were swapped in one step, there's still something here.
      @marks.add(place, Mark { round: @round })
    }
    :moved_here => @arrive(place, event.move_id)
    :watch_ended | :events_lost | :unreadable => panic("such an event has no name")
  }
}

fn Tracker.arrive(edit self, place: Place, move_id: Int) {
  may_be_taken = @picture.at(place) is not none or @marks.has(place)
  displaced = @picture.at(place).map(id => @inode_of(id))
  if @picture.at(place) is some(replaced) {
    // A folder that was only swapped out can be known again by its watch.
    if @picture.is_folder(replaced) { @picture.detach(replaced) } else { @let_go([replaced]) }
  }

  departure = @departures.complete(move_id) else return @mark_afresh(place, Mark { round: @round })
  came_from = if may_be_taken { departure.from } else { none }
  @mark_afresh(place, Mark { ..departure.mark, doubted_in: none, came_from, displaced })

  // A swap of two names is reported just like a move onto the other name and straight back. If it
  // was a swap, each file is really at the other's name, and a write there would be missed.
  may_be_swap = departure.mark.came_from == place
  if may_be_swap and departure.mark.displaced is some(inode) { @note_write_to(inode) }

  // If the entry can't be put here, the mark finds what was. After a swap, it may not even be of
  // the kind that the event gave.
  id = departure.id else return
  if not @picture.is_detached(id) or @excludes_as(id, place) { return }
  if not @picture.attach(id, place) { return }
  if may_be_swap { @note_write_to(@inode_of(id)) }
  @rescope(id, @round)
  @note_placed(id, @round)
}

// Marks a name that has passed to another entry, which explains any doubt about it.
fn Tracker.mark_afresh(edit self, place: Place, mark: Mark) {
  earlier = @marks.remove(place) else mark
  @marks.add(place, Mark { ..mark, round: min(earlier.round, mark.round) })
}
