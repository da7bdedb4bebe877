// What has left the tree is unwatched and dropped.
import system { Disks, FakeDisk }
import unix { FakeWatch, FileInfo, Watch }
import ../shell
import ./fakes { Flood, Overflow }
import ./histories { Policy, Steps, patterns_for, quiet_tree }

with Fs, Disk, Disks, FileInfo, FileControl = FakeDisk.new(), Watch = FakeWatch.new()

test "a folder that has left the tree isn't watched any more" {
  var tool = Tool.start("mkdir d; mkdir d/e")
  shell.run("mv d ../outside/d")
  _ = tool.ask()
  expect Watch.remove.calls.size == 2 and tool.tracker.folders.ids() == [top]
}

// A tree with 100 entries in lib/big, which has that many folders.
fn Tool.with_big_folder(folders: Int) -> Tool {
  var setup = "mkdir .trash; mkdir busy; mkdir lib; mkdir lib/big"
  for folder in 0..folders {
    setup.add("; mkdir lib/big/{folder}")
    for file in 1..100 / folders { setup.add("; write lib/big/{folder}/{file}") }
  }

  Tool.excluding(".trash/ old/ /src/big/", setup)
}

test "however a folder leaves, it's unwatched first, and the queue is read while it's dropped" {
  set_time_limit(120s)
  folders = each(1, 10)
  var tool = Tool.with_big_folder(folders)
  entries = tool.tracker.picture.journal.nodes.size
  tool.hurry(tool.tracker.pace.batch, steps_between_reads: 32)
  shell.run(
    each("mv lib/big .trash/big", "mv lib/big ../outside/a", "mv lib/big old", "mv lib src")
  )

  // The loss stops it at one of its reads, so this sees how far it had got by then.
  reads = each(2, 4, 6)
  with Watch = Overflow { reads_before: reads } {
    _ = tool.tracker.catch_up(1s) catch Gap(_) {}
  }

  dropped = entries - tool.tracker.picture.journal.nodes.size
  expect dropped <= 32 * reads
  expect dropped == 0 or Watch.remove.calls.size == 1 + folders
}

type LongJob = walk | walk_for_question | drop | drop_renamed | recheck

test "a busy folder that has left is soon unwatched, whatever long job is under way" {
  set_time_limit(120s)
  var tool = Tool.with_big_folder(each(1, 10))
  job = each(LongJob.all)
  tool.hurry(2, steps_between_reads: 2)
  if job is not :recheck {
    shell.run("mv lib/big {if job is :drop_renamed { "old" } else { "../outside/big" }}")
    tool.tracker.next_round()
    _ = tasks.sleep(departure_grace)
  }

  if job is :walk | :walk_for_question {
    _ = tool.ask()
    shell.run("mv ../outside/big big")
  }

  var flood = Flood { watch: tool.watch_of("busy") }
  shell.run("mv busy .trash/busy")
  tool.tracker.next_round()
  with Watch = edit flood {
    match job {
      :walk | :drop | :drop_renamed => tool.tracker.keep_up()
      :walk_for_question => _ = tool.ask()
      :recheck => expect tool.tracker.recheck(1s)
    }
  }

  // The search for a folder's watches only reads the events. Here that's 50 reads, and 25 more
  // while they're followed.
  searching = if job is :drop { 750ms } else { 0ms }
  expect not flood.is_heard and 10ms * flood.reads_heard <= 2 * departure_grace + searching
  tool.expect_exact_at_rest()
}

test "a listing matches the disk, though folders are dropped a few entries at a time" (
  policy: Policy?,
  has_links: Bool,
  batch: SmallBatch,
  steps: Steps,
) {
  var tool = Tool.start(quiet_tree(has_links), patterns: patterns_for(policy, []))
  tool.hurry(batch)
  tool.expect_exact_through(steps, pause_after_keeping_up: departure_grace)
}
