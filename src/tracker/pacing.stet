// How a long job keeps up with the events. There are two levels to that.
//
// *Reading* moves them from the system's small queue to the feed's backlog. Every long loop does
// it, by `Feed.pace` or `take_step`. It changes nothing but the backlog, so it's safe anywhere.
//
// *Following* applies the backlog, which can't hold all of a busy tree's events either. A job does
// it when `ends_batch` says so, by the function that's named below. Afterward a new round has
// begun, any name may have been marked or unmarked, and any entry may have been moved, detached or
// dropped, even the folder that the job is in. So look them up again.
part of tracker

type Job =
  | walk           // looks at marks, or lists a folder again, and calls `follow_in_walk`
  | drop           // drops what has left, and calls `follow_backlog`
  | recheck        // marks the whole tree, and calls `follow_in_recheck`
  | first_listing  // lists a new folder in the middle of a look, so it can't follow, and stops
  | undisturbed    // a walk or a drop that only reads, since its caller relies on the picture

data Progress {
  job: Job,
  steps: Size = 0,        // how many entries it has dealt with
  batch_began: Size = 0,  // how many it had when this batch began
}

// Starts a new batch, of this job.
fn Progress.begin(edit self, job: Job) { (@job, @batch_began) = (job, @steps) }

// Tests make these sizes small.
data Pace {
  batch: Int = 1024,          // how many entries a walk or a drop takes in one go
  recheck_batch: Int = 4096,  // how many a recheck does
  long_backlog: Int = 1024,   // how many events have to be waiting for the tracker to be behind
  listed_in_round: Int = 0,   // how many names of new folders have been listed in this round
}

// Call this for each entry of a long job.
fn Tracker.take_step(edit self, edit progress: Progress) {
  @events.pace()
  progress.steps += 1
  if progress.job is :first_listing { @pace.listed_in_round += 1 }
}

// Returns true if it's time for the job to give the events their turn.
fn Tracker.ends_batch(self, edit progress: Progress) -> Bool {
  in_batch = progress.steps - progress.batch_began
  is_due = match progress.job {
    :walk => in_batch >= @pace.batch and @is_behind()
    :drop => @leaving.size % @pace.batch == 0 and @is_behind()
    :recheck => in_batch >= @pace.recheck_batch
    :first_listing => @pace.listed_in_round > @pace.batch and @is_behind()
    :undisturbed => false
  }

  if is_due { progress.begin(progress.job) }
  is_due
}

fn Tracker.is_behind(self) -> Bool { @events.backlog.size >= @pace.long_backlog }

// A walk mustn't go on inside a folder that has left, so this drops those too.
fn Tracker.follow_in_walk(edit self) {
  @follow_backlog()
  @drop_leaving(:drop)
}

// This looks at the recheck's marks too, or they would pile up.
fn Tracker.follow_in_recheck(edit self) {
  @next_round()
  @keep_up()
}

// The job may yet find where a detached folder went, so this gives up only on those that the events
// came from.
fn Tracker.follow_backlog(edit self) {
  heard = Set.of(@events.backlog.map(event => event.id))
  @next_round()
  if @picture.is_settled() { return }

  var busy = Set<Id>()
  for watch in heard {
    folder = @folders.with_watch(watch) else continue
    if @picture.ancestry(folder).last() is some(outermost) and @picture.is_detached(outermost) {
      busy.add(outermost)
    }
  }

  on_the_move = @departures.still_on_the_move()
  @let_go(busy.difference(on_the_move).keys())
}
