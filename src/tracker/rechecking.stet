// Compares the whole tree with the disk, for the changes that Linux doesn't report.
part of tracker

// Marks every included name that's in the picture or on the disk, so the next `catch_up` finds
// whatever differs. Returns false if a folder kept out of reach for all of `patience`.
pub fn Tracker.recheck(edit self, patience: Duration) -> Bool {
  var left = @folders.ids(), progress = Progress { job: :recheck }
  var give_up_at: MonotonicTime? = none
  loop {
    var out_of_reach = List<Id>()
    for folder in left {
      if not @mark_contents(folder, edit progress) { out_of_reach.push(folder) }
      @step_in_recheck(edit progress)
    }

    if out_of_reach.is_empty() { return true }
    deadline = give_up_at else (Clock.monotonic() + patience)
    if out_of_reach.size == left.size and Clock.monotonic() >= deadline { return false }

    // This finds where they've moved to, or that they're gone.
    if not @come_up_to_date(patience) { return false }
    (left, give_up_at) = (out_of_reach, deadline)
  }
}

// Returns false if the folder is still in the picture, but can't be listed where that has it.
fn Tracker.mark_contents(edit self, folder: Id, edit progress: Progress) -> Bool {
  if @folders.is_dropped(folder) { return true }

  // These are marked even if it can't be opened, or marks further down might wait for good on a
  // folder that was closed off. Any step may remove entries from the picture, even this folder.
  for id in @picture.inside(folder) {
    if @picture.has(id) { @mark_own_place(id, @round) }
    @step_in_recheck(edit progress)
  }

  if @folders.is_dropped(folder) { return true }
  path = @picture.path(folder) else return false
  opened = @open_folder(folder, path, @round) else return false

  // A sync comes between listing a name and looking at it, so a rename isn't taken for a new entry.
  @mark_listing(folder, opened, @round, edit progress, (edit tracker) => {
    tracker.follow_in_recheck()
    true
  })
}

fn Tracker.step_in_recheck(edit self, edit progress: Progress) {
  @take_step(edit progress)
  if @ends_batch(edit progress) { @follow_in_recheck() }
}
