// Takes entries out of the picture. A folder that has left the tree still has its watches, and what
// goes on in it could fill the system's queue. So those go first, and its entries a few at a time.
part of tracker

// Unwatches entries and all that's inside them, and frees their names. A few are dropped at once,
// but more are only detached, and stay in the picture until `drop_leaving`.
fn Tracker.let_go(edit self, ids: [Id]) {
  entries = @stop_watching(ids)
  if entries.size <= @pace.batch {
    for id in ids { @forget(@picture.remove(id)) }
  } else {
    for id in ids { @picture.detach(id) }
    @leaving.append(entries)
  }
}

// Returns the entries and all that's inside them, each after its folder.
fn Tracker.stop_watching(edit self, ids: [Id]) -> List<Id> {
  var entries = copy ids, done = 0
  while entries.get(done) is some(id) {
    done += 1
    @events.pace()
    if not @picture.is_folder(id) { continue }
    if @folders.unwatch(id) is some(watch) { @events.unwatch(watch) }
    entries.append(@picture.inside(id))
  }

  entries
}

// The job is `:drop`, after which the marks have to be examined, or else `:undisturbed`.
fn Tracker.drop_leaving(edit self, job: Job) {
  var progress = Progress { job }
  while @leaving.pop() is some(id) {
    @take_step(edit progress)
    if @picture.has(id) { @forget(@picture.remove(id)) }
    if @ends_batch(edit progress) { @follow_backlog() }
  }
}

// Drops what was kept about the folders that have been removed from the picture.
fn Tracker.forget(edit self, dropped: [Id]) {
  for folder in dropped {
    @folders.drop(folder)
    _ = @marks.take_folder(folder)
  }
}

// Gives up on the detached entries, apart from those whose move may yet be completed.
fn Tracker.forget_detached(edit self, job: Job) {
  on_the_move = @departures.still_on_the_move()
  @let_go(@picture.detached.difference(on_the_move).keys())
  @drop_leaving(job)
  @forget_unclosed_if_gone()
}
