// Brings the picture up to date for a question, and notices when it can't be trusted any more.
part of tracker

// How many more rounds an answer waits for a moment at which nothing is on the move.
const calm_rounds = 16

// Brings the picture up to date with every change that finished before this call, and returns a
// bookmark for it. Returns none if entries kept moving out of reach for all of `patience`.
pub fn Tracker.catch_up(edit self, patience: Duration) -> Size? {
  claim if succeeds { Feed.sync returned _ }
  claim if succeeds and result is some(bookmark) { @picture.is_at(bookmark) }

  claim if succeeds and result is not none and old @picture.journal.next == 0 {
    Tracker.finish_first_walk returned true
  }

  has_bookmark = @picture.journal.next > 0
  is_current = if has_bookmark { @come_up_to_date(patience) } else { @finish_first_walk(patience) }
  if is_current { @picture.bookmark() } else { none }
}

// The first walk pauses whenever the picture's tables grow, which on a busy tree may be for too
// long. So the feed forgives a loss of events until the walk ends, and then a recheck, which has no
// such pauses, makes up for it. If this returns false, the next question tries again.
fn Tracker.finish_first_walk(edit self, patience: Duration) -> Bool {
  claim if succeeds { Feed.sync returned _ }
  claim if succeeds and result {
    (Feed.stop_forgiving returned _)
      and after Feed.stop_forgiving(_) returned true { Tracker.recheck returned true }
  }

  // Only a round after the walk shows whether events were lost during it.
  is_current = @come_up_to_date(patience, min_rounds: 1)
  has_lost_events = @events.stop_forgiving()
  if has_lost_events { @recheck(patience) and @come_up_to_date(patience) } else { is_current }
}

// Looks at the marks, round after round, until none is left that's as old as this call. Returns
// false if one kept out of reach for all of `patience`.
fn Tracker.come_up_to_date(edit self, patience: Duration, min_rounds: Int = 0) -> Bool {
  claim if succeeds { Feed.sync returned _ }

  @next_round()
  asked = @round
  if @events.watch(@root.path) != @folders.watch_of(top) { fail Gap.top_replaced }
  @check_mounts()
  @mark_unreported()

  var give_up_at: MonotonicTime? = none, rounds = 0
  loop {
    has_found_folders = @examine_marks()
    oldest = @oldest_mark()
    if oldest is none and not has_found_folders and rounds >= min_rounds { break }
    if rounds >= calm_rounds {
      if not (oldest is some(round) and round <= asked) { break }
      deadline = give_up_at else (Clock.monotonic() + patience)
      if Clock.monotonic() >= deadline { return false }
      give_up_at = deadline
    }

    @next_round()
    rounds += 1
  }

  @departures.give_up_on_all()
  @forget_detached(:undisturbed)
  true
}

fn Tracker.check_mounts(self) {
  claim if succeeds {
    any mounts.within(_, _) returned table { table == @mounts }
  }

  if mounts.within(@root.path, @patterns) != @mounts { fail Gap.remounted }
}

// A mark inside a detached folder doesn't count, since it may never be in the tree again. A
// folder that's to be listed again counts as a mark.
fn Tracker.oldest_mark(self) -> Int? {
  in_tree = @marks.folders().filter(folder => @picture.path(folder) is not none)
  unlisted = @folders.unlisted.filter_map((folder, round) => @picture.path(folder).map(_ => round))
  (in_tree.filter_map(folder => @marks.oldest_in(folder)) + unlisted).min()
}
