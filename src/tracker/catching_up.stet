// Brings the picture up to date for a question, and notices when it can't be trusted any more.
part of tracker

// How many more rounds an answer waits for a moment at which nothing is on the move.
const calm_rounds = 16

// Brings the picture up to date with every change that finished before this call, and returns a
// bookmark for it. Returns none if entries kept moving out of reach for all of `patience`.
pub fn Tracker.catch_up(edit self, patience: Duration) -> Size? {
  claim if succeeds { Feed.sync returned _ }
  claim if succeeds and result is some(bookmark) { @picture.is_at(bookmark) }

  // Once there's a bookmark, any loss of events is a gap. An earlier one is made up for first.
  claim if succeeds and result is not none {
    (Feed.stop_forgiving returned _)
      and (after Feed.stop_forgiving(_) returned true { Tracker.recheck returned true })
      and if old @is_recheck_due { Tracker.recheck returned true }
  }

  var is_current = @come_up_to_date(patience)

  // The first walk pauses whenever the picture's tables grow, which on a busy tree may be for too
  // long. A recheck has no such pauses.
  if @events.stop_forgiving() or @is_recheck_due {
    is_current = @recheck(patience) and @come_up_to_date(patience)
    @is_recheck_due = not is_current
  }

  if is_current { @picture.bookmark() } else { none }
}

fn Tracker.come_up_to_date(edit self, patience: Duration) -> Bool {
  claim if succeeds { Feed.sync returned _ }

  @next_round()
  asked = @round
  if @events.watch(@root.path) != @folders.watch_of(top) { fail Gap.top_replaced }
  @check_mounts()
  @mark_unreported()

  var give_up_at: MonotonicTime? = none, rounds = 0
  loop {
    has_found_folders = @examine_marks()
    oldest = @oldest_mark()

    // Only another round shows whether events were lost during the first walk.
    was_first_walk = rounds == 0 and @events.losses is :forgivable
    if oldest is none and not has_found_folders and not was_first_walk { break }
    if rounds >= calm_rounds {
      if not (oldest is some(round) and round <= asked) { break }
      deadline = give_up_at else (Clock.monotonic() + patience)
      if Clock.monotonic() >= deadline { return false }
      give_up_at = deadline
    }

    @next_round()
    rounds += 1
  }

  @departures.give_up_on_all()
  @forget_detached(follows_events: false)
  true
}

fn Tracker.check_mounts(self) {
  claim if succeeds {
    any mounts.within(_, _) returned table { table == @mounts }
  }

  if mounts.within(@root.path, @patterns) != @mounts { fail Gap.remounted }
}

// A mark inside a detached folder doesn't count, since it may never be in the tree again. A
// folder that's to be listed again counts as a mark.
fn Tracker.oldest_mark(self) -> Int? {
  in_tree = @marks.folders().filter(folder => @picture.path(folder) is not none)
  unlisted = @folders.unlisted.filter_map((folder, round) => @picture.path(folder).map(_ => round))
  (in_tree.filter_map(folder => @marks.oldest_in(folder)) + unlisted).min()
}
