// A recheck finds what Linux didn't report.
import system { Disks, FakeDisk }
import unix { FakeWatch, FileInfo, Watch }
import ../changes
import ../client_model { summary }
import ../shell
import ./fakes { Meddler }
import ./histories {
  Command, Commands, Step, ending_in_a_question, quiet_tree, script_of, some_tree,
}

with Fs, Disk, Disks, FileInfo, FileControl = FakeDisk.new(), Watch = FakeWatch.new()

type DeafChange = run(Command) | miss_events
type DeafSteps = List<Step<DeafChange>> where it.size <= 32

test "after a recheck the listing matches the disk, whatever wasn't reported" (
  has_links: Bool,
  steps: DeafSteps,
  batch: Batch,
) {
  var tool = Tool.start(quiet_tree(has_links))
  for step in ending_in_a_question(steps + [Step.change(DeafChange.miss_events)]) {
    match step {
      :change(:run(command)) => shell.run(command.script())
      :change(:miss_events) => tool.miss_events()
      :turn(:ask) => {
        _ = tool.recheck(batch)
        tool.expect_exact()
      }
      :turn(turn) => tool.take_turn(turn)
    }
  }

  bookmark = tool.bookmark
  expect tool.recheck() == "" and tool.bookmark == bookmark
}

test "a recheck misses nothing, though the tree changes while it runs" (
  unreported: Commands,
  during: Commands,
  swaps: List<Bool>,
  batch: Batch,
) {
  var tool = Tool.start(some_tree)
  shell.run(script_of(unreported))
  tool.miss_events()
  with Watch = Meddler.of(during, swaps) { _ = tool.recheck(batch) }

  tool.expect_exact_at_rest()
}

test "a recheck finds that a folder was closed off, though the one above it has moved" {
  var tool = Tool.start(some_tree), progress = Progress { job: :recheck }
  (outer, inner) = (tool.id_of("a"), tool.id_of("a/a"))
  shell.run("chmod 600 a/a")
  tool.miss_events()

  // The outer folder is out of reach when its turn comes, but the move is known by the inner one's.
  shell.run(each("mv a c", "swap a b"))
  expect not tool.tracker.mark_contents(outer, edit progress)
  tool.keep_up()
  _ = tool.tracker.mark_contents(inner, edit progress)
  tool.expect_exact_at_rest()
}

test "a rename during a recheck is one move, and takes one record" {
  shell.set_up("mkdir d; write d/a; write b")
  var tracker = Tracker.start("tree", "state", 1)
  bookmark = tracker.catch_up(1s) else panic("the tree is quiet")
  (from, to) = each(("d", "e"), ("d/a", "c"), ("b", "d/c"))
  scripts = [Text("mv {from} {to}")] + List.filled(each(0..8), Text(""))
  tracker.pace.recheck_batch = 1
  with Watch = Meddler { scripts } { expect tracker.recheck(1s) }
  expect tracker.catch_up(1s) is not none
  expect changes.since(tracker.picture, bookmark).map(answer => summary(answer))
    == "moved {from} {to}"
}

test "a recheck isn't finished while a folder can't be listed" {
  var tool = Tool.start("write a")
  shell.run("write b")
  tool.miss_events()
  FileInfo.read_names.answer_next(:failed(:denied))
  expect not tool.tracker.recheck(0s)
  FileInfo.read_names.answer_next(:failed(:denied))
  expect tool.recheck() == "added b"
  FileInfo.read_names.answer_next(:failed(:other))
  expect tool.tracker.recheck(1s) fails io.Error { reason: :other, .. }
}
