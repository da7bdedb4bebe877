// Finds the folders that a move has taken across the limit on a path's length, in either direction.
// No event names them, since it's a folder above them that moved.
part of tracker

// Call this whenever an entry that may be a folder has been put at a place.
fn Tracker.note_placed(edit self, id: Id, round: Int) {
  if @picture.node(id).details.kind.has_contents() { return }
  @extend_reach_above(id)
  if @picture.is_folder(id) and @reach_of(id) > 0 and @picture.path(id) is some(path) {
    @mark_across_limit(id, disk.size_in_bytes(path), round)
  }
}

// An unreadable folder may have any depth inside it, or may be unreadable only for its own.
fn Tracker.reach_of(self, id: Id) -> Int {
  if @picture.node(id).details.kind is :unreadable_folder { return @root.room }
  @folders.reach_of(id)
}

fn Tracker.extend_reach_above(edit self, id: Id) {
  var at = id, bytes = @reach_of(id)
  while at != top and not @picture.is_detached(at) {
    place = @picture.node(at).place
    bytes += 1 + disk.size_in_bytes(place.name)
    if not @folders.extend_reach(place.folder, bytes) { return }
    at = place.folder
  }
}

// Marks the unreadable folders inside one that has moved, and those that are now over the limit.
fn Tracker.mark_across_limit(edit self, moved: Id, path_bytes: Int, round: Int) {
  var left: List<(Id, Int)> = [(moved, path_bytes)]
  while left.pop() is some((folder, bytes)) {
    if bytes + @reach_of(folder) <= @root.room { continue }
    if bytes > @root.room or not @picture.is_folder(folder) {
      @mark_own_place(folder, round)
      continue
    }

    for id in @picture.inside(folder) {
      @events.pace()
      Node { place, details, .. } = @picture.node(id)
      if not details.kind.has_contents() {
        left.push((id, bytes + 1 + disk.size_in_bytes(place.name)))
      }
    }
  }
}
