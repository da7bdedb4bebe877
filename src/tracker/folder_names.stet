// Lists folders on the disk, and marks the names that the picture lacks.
part of tracker

// Takes in a new folder. It's listed after its watch is set, so no name can arrive unseen.
fn Tracker.enter(edit self, folder: Id, watch: Int, opened: io.Folder, round: Int) {
  @folders.add(folder, watch, @scope_at_place(folder))
  @reached_by_path.push(folder)
  var progress = Progress { job: :first_listing }
  is_done = not @ends_batch(edit progress)
    and @mark_listing(folder, opened, round, edit progress, (edit _) => false)
  if not is_done { @folders.want_listing(folder, round) }
}

// If a folder is to be listed again, and can be opened, this lists it and returns true. A sync has
// to come before its names are looked at, or a rename would be taken for a new entry.
fn Tracker.list_again(edit self, folder: Id, edit progress: Progress) -> Bool {
  claim @mounts == old @mounts
  claim progress.steps >= old progress.steps

  round = @folders.unlisted.get(folder) else return false
  @events.pace()
  path = @picture.path(folder) else return false
  opened = @open_folder(folder, path, round) else return false

  // An event that's followed meanwhile may ask for another listing.
  @folders.begin_listing(folder)
  is_done = @mark_listing(folder, opened, round, edit progress, (edit tracker) => {
    tracker.follow_in_walk()
    true
  })

  if not is_done { @folders.want_listing(folder, round) }
  true
}

// `after_batch` gives the events their turn, or returns false to stop. This returns false if the
// listing was cut short, and the folder is still in the picture.
fn Tracker.mark_listing<E>(
  edit self,
  folder: Id,
  opened: io.Folder,
  round: Int,
  edit progress: Progress,
  after_batch: fn(edit Tracker) -> Bool fails E,
) -> Bool {
  claim progress.steps >= old progress.steps

  is_whole = disk.for_each_entry(opened, entry => {
    @mark_listed(folder, entry, round)
    @take_step(edit progress)
    not @ends_batch(edit progress) or (after_batch(edit self) and not @folders.is_dropped(folder))
  })

  is_whole or @folders.is_dropped(folder)
}

// Marks a name from a folder's listing, if it's included and the picture lacks it. Going by the
// listing's kind spares an excluded folder even a look, which a dead mount would fail or hold up.
fn Tracker.mark_listed(edit self, folder: Id, entry: unix.Entry, round: Int) {
  place = Place { folder, name: system.decode_file_name(entry.name) }
  if entry.kind is not :unknown and @excludes(place, entry.kind is :folder) { return }
  if @picture.at(place) is none { @marks.add(place, Mark { round }) }
}
