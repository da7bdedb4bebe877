// Looks at the marked names on the disk, and makes the picture agree.
part of tracker

// How many times `examine_marks` goes over the marks, if events keep adding to them.
const max_passes = 16

data Walk {
  left: List<Id> = [],  // the folders that this pass has yet to reach
  progress: Progress = Progress { job: :walk },
  has_found_folders: Bool = false,
}

// Looks at every marked name that can be reached, and at all that's in the new folders among them.
// Returns true if there were any of those.
fn Tracker.examine_marks(edit self) -> Bool {
  // What was seen may have been another disk's, so it's kept only if the mounts are as they were.
  claim if succeeds {
    after disk.look(_, _, _, _, _) returned _ {
      any mounts.within(_, _) returned table { table == old @mounts }
    }
  }

  @drop_leaving(:drop)

  // Events that are followed during a pass may mark names that it has left behind, such as that of
  // a file which was just saved. The last pass follows none, so no answer lacks such a file.
  var walk = Walk {}
  for pass in 1..=max_passes {
    began_in = @round
    walk.progress.begin(if pass < max_passes { :walk } else { :undisturbed })
    walk.left = @marks.folders()
    while walk.left.pop() is some(folder) { @examine_folder(folder, edit walk) }

    if @round == began_in { break }
  }

  walk.progress.begin(:undisturbed)
  for folder in @folders.unlisted.keys() {
    invariant if disk.look returned _ { walk.progress.steps > 0 }

    _ = @list_again(folder, edit walk.progress)
  }

  if walk.progress.steps > 0 { @check_mounts() }
  walk.has_found_folders
}

// The backlog can't hold all of a busy tree's events during a long walk, so they're followed
// between batches. Those go from the last mark to the first, since new marks go at the end.
fn Tracker.examine_folder(edit self, folder: Id, edit walk: Walk) {
  claim @mounts == old @mounts
  claim walk.progress.steps >= old walk.progress.steps
  claim if disk.look returned _ { walk.progress.steps > old walk.progress.steps }

  if walk.progress.job is :walk and @list_again(folder, edit walk.progress) {
    @follow_in_walk()
    walk.progress.begin(:walk)
  }

  oldest = @marks.oldest_in(folder) else return
  var end = @marks.count_in(folder)
  while end > 0 {
    if @ends_batch(edit walk.progress) { @follow_in_walk() }
    if @marks.count_in(folder) == 0 { return }
    path = @picture.path(folder) else return
    opened = @open_folder(folder, path, oldest) else return
    start = max(end - @pace.batch, 0)
    for name, mark in @marks.take_between(folder, start, end) {
      if @folders.is_dropped(folder) { return }  // An earlier name led to its removal.
      @take_step(edit walk.progress)
      if @examine(opened, path, Place { folder, name }, mark) is some(found) {
        walk.left.push(found)
        walk.has_found_folders = true
      }
    }

    end = start
  }
}

// Looks at one name, in a folder that was opened at `path`. Returns what `settle` does.
fn Tracker.examine(edit self, opened: io.Folder, path: Str, place: Place, mark: Mark) -> Id? {
  full_path = @root.locate(join_path(path, place.name))
  seen = disk.look(@events, opened, place.name, full_path, is_folder => @excludes(place, is_folder))
  if seen is :leaf(details, links) { @note_if_silent(details, links, mark.round) }
  found = @settle(place, mark, seen)
  @drop_stray_watch(seen)
  @drop_leaving(:undisturbed)
  found
}

// A look may have watched a folder that the picture didn't take. That one may be excluded, or come
// to be, and its events would then fill the system's queue.
fn Tracker.drop_stray_watch(self, seen: Sighting) {
  if seen is :folder(_, watch, _) | :astray(watch) and @folders.with_watch(watch) is none {
    @events.unwatch(watch)
  }
}

// If the folder isn't at its path on the disk, this marks its name and returns none.
fn Tracker.open_folder(edit self, folder: Id, path: Str, round: Int) -> io.Folder? {
  expected = if folder == top { @root.details } else { @picture.node(folder).details }
  opened = @root.open_folder(path, expected)
  if opened is none { @mark_own_place(folder, round) }
  opened
}

fn join_path(folder: Str, name: Str) -> Text {
  if folder.is_empty() { name } else { "{folder}/{name}" }
}

// Makes the picture agree with what was seen at a place, or else marks the place again. Returns the
// folder that has arrived there, if any, since there may be marks inside it, and the next round has
// to confirm it.
fn Tracker.settle(edit self, place: Place, mark: Mark, seen: Sighting) -> Id? {
  if seen is :unsteady | :astray(_) {
    @marks.add(place, mark)
    return none
  }

  known = @picture.at(place)
  if known is some(id) and @details_if_same(id, seen) is some(details) {
    @picture.update(id, details)
    @note_writers(id, mark)
    if details.kind is :folder | :unreadable_folder { @reached_by_path.push(id) }
    return none
  }

  is_surprise = known is not none or seen is :nothing or @is_known_elsewhere(seen)
  if is_surprise and not mark.believes_disk(@round) {
    @marks.add(place, Mark { ..mark, doubted_in: mark.doubted_in else @round })
    return none
  }

  if known is some(id) { @picture.detach(id) }
  match seen {
    :nothing | :unsteady | :astray(_) => {}
    :leaf(details, _) => {
      id = @place_leaf(place, details)
      @note_writers(id, mark)
      if details.kind is :unreadable_folder {
        @reached_by_path.push(id)
        @note_placed(id, mark.round)
        return id
      }
    }
    :folder(details, watch, opened) => {
      if @folders.with_watch(watch) is some(id) { return @bring_back(id, place, mark, details) }
      id = @picture.add(place, details)
      @enter(id, watch, opened, mark.round)
      @note_placed(id, mark.round)
      return id
    }
  }

  none
}

// A folder needs the same watch too, since a new one may be given the inode of one that was
// removed.
fn Tracker.details_if_same(self, id: Id, seen: Sighting) -> Details? {
  found = match seen {
    :leaf(details, _) => details
    :folder(details, watch, _) if @folders.with_watch(watch) == id => details
    else => return none
  }

  if found.is_same_inode(@picture.node(id).details) { found } else { none }
}

fn Tracker.is_known_elsewhere(self, seen: Sighting) -> Bool {
  seen is :folder(_, watch, _)
    and @folders.with_watch(watch) is some(id)
    and not @picture.is_detached(id)
}

// A file that's just like one that went missing is taken to be that one. Nothing would have
// reported a write to it while it was out of sight, so it counts as edited too.
fn Tracker.place_leaf(edit self, place: Place, details: Details) -> Id {
  if @picture.detached_like(details) is some(id) and @picture.attach(id, place) {
    @note_write_to(details.inode_key())
    id
  } else {
    @picture.add(place, details)
  }
}

// Moves a folder that has been watched all along to where it was found. No event says so if it was
// moved into a folder that had no watch yet.
fn Tracker.bring_back(edit self, id: Id, place: Place, mark: Mark, details: Details) -> Id? {
  if @is_at_two_paths(id, place, details) { fail Gap.folder_twice }
  if id == top {
    // The watch was led astray by a link, or the top has moved, which the next question finds.
    @marks.add(place, mark)
    return none
  }

  @mark_own_place(id, mark.round)
  if not details.is_same_inode(@picture.node(id).details) {
    // Names were swapped and swapped back while a watch was set, now or earlier, so it landed on
    // the wrong folder. Both are looked at afresh.
    @marks.add(place, mark)
    @let_go([id])
    return none
  }

  @picture.detach(id)
  if not @picture.attach(id, place) {
    @marks.add(place, mark)
    return none
  }

  @picture.update(id, details)
  @reached_by_path.push(id)
  @rescope(id, mark.round)
  @note_placed(id, mark.round)
  id
}

// Seeing a folder at its old path too isn't enough, since it may have moved back between the two
// looks. But one mount shows a folder at only one path, and no rename crosses from one to another.
fn Tracker.is_at_two_paths(self, id: Id, place: Place, details: Details) -> Bool {
  @picture.path(id) is some(old_path)
    and @picture.path(place.folder) is some(parent)
    and @root.open_folder(old_path, details) is not none
    and mounts.separate(@root.path, old_path, join_path(parent, place.name))
}
