// How a long job keeps up with the events.
part of tracker

// Tests make these sizes small.
data Pace {
  batch: Int = 1024,          // how many entries a walk or a drop takes in one go
  recheck_batch: Int = 4096,  // how many a recheck does
  long_backlog: Int = 1024,   // how many events have to be waiting for the tracker to be behind
  listed_in_round: Int = 0,   // how many names of new folders have been listed in this round
}

fn Tracker.is_behind(self) -> Bool { @events.backlog.size >= @pace.long_backlog }

fn Tracker.may_list_more(self) -> Bool { @pace.listed_in_round <= @pace.batch or not @is_behind() }

// Follows the events in the middle of a long job. The job may yet find where a detached folder
// went, so this gives up only on those that the events came from.
fn Tracker.follow_backlog(edit self) {
  heard = Set.of(@events.backlog.map(event => event.id))
  @next_round()
  if @picture.is_settled() { return }

  var busy = Set<Id>()
  for watch in heard {
    folder = @folders.with_watch(watch) else continue
    if @picture.ancestry(folder).last() is some(outermost) and @picture.is_detached(outermost) {
      busy.add(outermost)
    }
  }

  on_the_move = @departures.still_on_the_move()
  @let_go(busy.difference(on_the_move).keys())
}
