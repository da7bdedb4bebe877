// Long jobs read the system's queue, and follow the events, before too many pile up.
import system { Disks, FakeDisk }
import unix { FakeWatch, FileInfo, Watch }
import ../shell
import ./fakes { Flood, Meddler, Writers }
import ./histories { Commands, Policy, patterns_for, quiet_tree, script_of }

with Fs, Disk, Disks, FileInfo, FileControl = FakeDisk.new(), Watch = FakeWatch.new()

test "the system's queue is emptied while a long backlog is worked through" {
  var tool = Tool.start("")
  for number in 0..2500 {
    Watch.emit(tool.watch_of(""), :removed, false, 0, "{number}")
  }

  tool.tracker.events.sync()
  reads = Watch.read.calls.size
  tool.tracker.apply_events()
  expect Watch.read.calls.size == reads + 2
}

table Shape | folders: Int | files: Int {
  flat      | 1            | 2000
  bushy     | 20           | 100
}

type Cause = start | move_in | recheck

test "no long job leaves the system's queue unread, whatever the tree's shape" {
  set_time_limit(120s)
  (shape, cause) = (each(Shape.all), each(Cause.all))
  shell.set_up("")
  for folder in 0..shape.folders {
    io.make_folders("outside/big/{folder}", durable: false)
    for file in 0..shape.files { Fs.files["outside/big/{folder}/{file}"] = [] }
  }

  if cause is not :move_in { shell.run("mv ../outside/big big") }
  var tracker = Tracker.start("tree", "state", 1000)
  if cause is not :start { expect tracker.catch_up(1s) is not none }
  if cause is :move_in { shell.run("mv ../outside/big big") }
  with FileInfo, Watch = Writers { patience: 1500 } {
    if cause is :recheck { expect tracker.recheck(1s) }
    expect tracker.catch_up(1s) is not none
  }

  expect tracker.picture.journal.nodes.size == 1 + shape.folders * (1 + shape.files)
}

test "a listing matches the disk, though events are followed in the middle of a walk" (
  policy: Policy?,
  has_links: Bool,
  batch: SmallBatch,
  before: Commands,
  during: Commands,
  swaps: List<Bool>,
) {
  var tool = Tool.start(quiet_tree(has_links), patterns: patterns_for(policy, []))
  tool.hurry(batch)
  shell.run(script_of(before))
  tool.expect_exact_despite(Meddler.of(during, swaps))
}

test "a walk follows the events that arrive meanwhile, even within one folder" {
  var tool = Tool.start("mkdir ../outside/d; write a; write b")
  for file in 0..40 { shell.run("write ../outside/d/{file}") }
  shell.run("mv ../outside/d d")
  tool.tracker.next_round()
  tool.hurry(8)
  with Watch = Meddler { scripts: List.filled(100, Text("write a; write b")) } {
    _ = tool.tracker.examine_marks()
  }

  expect tool.tracker.picture.journal.nodes.size == 43
  expect tool.tracker.events.backlog.size <= 4 * 10  // A script has four events.
}

test "a file that's saved behind a walk is in the picture when that ends" {
  var tool = Tool.start("mkdir ../outside/d; write a")
  for file in 0..8 { shell.run("write ../outside/d/{file}") }
  shell.run("mv ../outside/d d")
  tool.tracker.next_round()
  tool.hurry(2)
  scripts = [Text("save a")] + List.filled(each(8..14), Text(""))
  with Watch = Meddler { scripts } { _ = tool.tracker.examine_marks() }
  expect tool.tracker.picture.at(Place { folder: top, name: "a" }) is not none
}

test "a walk stops listing new folders while events pile up, however small each is" {
  var tool = Tool.start("mkdir ../outside/big; mkdir busy")
  for folder in 0..16 {
    shell.run("mkdir ../outside/big/{folder}")
    for file in 0..15 { shell.run("write ../outside/big/{folder}/{file}") }
  }

  var flood = Flood { watch: tool.watch_of("busy") }
  shell.run("mv ../outside/big big; mv busy ../outside/busy")
  tool.tracker.next_round()
  tool.hurry(16, steps_between_reads: 2)
  listings = FileInfo.read_names.calls.size
  with Watch = edit flood { tool.tracker.keep_up() }

  // Listing them all takes 120 reads.
  expect flood.reads_heard <= 60

  // Nor does it read names that it won't use. A whole listing takes two calls, and it may cut a few
  // short.
  expect FileInfo.read_names.calls.size - listings <= 2 * 17 + 4
  tool.expect_exact_at_rest()
}
