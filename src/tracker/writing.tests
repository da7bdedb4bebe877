// Every write is an edit, whichever of a file's names it's made through.
import system { Disks, FakeDisk }
import unix { FakeWatch, FileInfo, Watch }
import ../shell
import ./histories { PairVerb, Step, ending_in_a_question }

with Fs, Disk, Disks, FileInfo, FileControl = FakeDisk.new(), Watch = FakeWatch.new()

test "a write that leaves the size and the time as they were is an edit" {
  var tool = Tool.start("write a; ln a b")
  Watch.emit(tool.watch_of(""), :written, false, 0, "a")
  expect tool.ask() == "edited a, edited b"
}

test "such a write through a name that hasn't been looked at yet is an edit of the others" {
  var tool = Tool.start("write a")
  shell.run("ln a b")
  Watch.emit(tool.watch_of(""), :written, false, 0, "b")
  expect tool.ask() == "added b, edited a"
}

test "a write to a file that's swapped out and back is an edit" {
  var tool = Tool.start("write a; write b")
  shell.run("swap a b")
  Watch.emit(tool.watch_of(""), :written, false, 0, "b")
  shell.run("swap a b")
  expect tool.ask() == "edited a, edited b"
}

test "a write to a file that's swapped with a new one and back is an edit" {
  var tool = Tool.start("write a")
  shell.run("write b; swap a b")
  Watch.emit(tool.watch_of(""), :written, false, 0, "b")
  shell.run("swap a b")
  expect tool.ask() == "added b, edited a"
}

test "setting a folder's time, which Linux reports as a write, is no change" {
  var tool = Tool.start("mkdir d; chmod {each("755", "000")} d")
  Watch.emit(tool.watch_of(""), :written, true, 0, "d")
  expect tool.ask() == "" and tool.tracker.picture.journal.records == 0
}

test "a file that's still open has its new size" {
  var tool = Tool.start("write log")
  log = io.open_to_write("tree/log")
  _ = tool.ask()
  log.add("more")
  expect tool.ask() == "edited log" and tool.listing["log"].size == log.size()
}

test "a file that's changed through a new name is looked at under its old one too" {
  var tool = Tool.start("write a")
  shell.run("ln a b; chmod 600 b")

  // The fake disk may report these under the old name, but Linux reports only the new one.
  tool.miss_events()
  Watch.emit(tool.watch_of(""), :created, false, 0, "b")
  expect tool.ask() == "added b, edited a"
}

test "a file that has had several names is looked at for every question" {
  var tool = Tool.start("write a; ln a b")
  shell.run("rm b")
  expect tool.ask() == "removed b"
  shell.run("write a")
  tool.miss_events()  // As if it was written through b, which has no events.
  expect tool.ask() == "edited a"
}

test "a new file isn't looked at for every question once its writer has closed it" {
  var tool = Tool.start("write old; ln old older")
  shell.run("rm old; rm older")
  log = io.open_to_write("tree/log")
  if each(true, false) { _ = tool.ask() }
  shell.run("mv log done")
  _ = take log
  _ = tool.ask()
  tool.tracker.mark_unreported()
  expect tool.tracker.marks.is_empty()
}

test "files that were never closed are forgotten once they're gone, even if nobody asks" {
  var tool = Tool.start("")
  for script in ["write ../outside/a; ln ../outside/a a", "rm a"] {
    shell.run(script)
    tool.keep_up()
    expect tool.tracker.unreported.unclosed.size == tool.tracker.picture.journal.nodes.size
  }
}

type LinkChange = link | rename | write | close
type LinkSteps = List<Step<LinkChange>> where it.size <= 16

test "a file is edited just if it was written or closed through any of its names" (
  steps: LinkSteps,
) {
  var tool = Tool.start("write a"), newest = "a", was_written = false
  for number, step in ending_in_a_question(steps) {
    match step {
      :change(:link | :rename) => {
        verb = if step is :change(:link) or newest == "a" { "ln" } else { "mv" }
        shell.run("{verb} {newest} {number}")
        newest = "{number}"
      }
      :change(:write | :close) => {
        // It leaves the size and the time as they were.
        kind: unix.ChangeKind = if step is :change(:write) { :written } else { :closed_after_write }
        Watch.emit(tool.watch_of(""), kind, false, 0, newest)
        was_written = true
      }
      :turn(:ask) => expect tool.ask().contains("edited a") == replace(edit was_written, false)
      :turn(turn) => tool.take_turn(turn)
    }
  }
}

type FileName = a | b | c
type FileChange = close(FileName) | rm(FileName) | two(PairVerb, FileName, FileName)
type CloseSteps = List<Step<FileChange>> where it.size <= 12

test "a file that a writer has closed is copied under each name that it has" (steps: CloseSteps) {
  var tool = Tool.start("write a; write b; write c; ln a a2; ln b b2; ln c c2"), closed = Set<Int>()
  for step in ending_in_a_question(steps) {
    match step {
      :change(:close(file)) => if shell.walk().get(file.name) is some(details) {
        Watch.emit(tool.watch_of(""), :closed_after_write, false, 0, file.name)
        closed.add(details.inode)
      }
      :change(:rm(file)) => shell.run("rm {file.name}")
      :change(:two(verb, first, second)) => shell.run("{verb.name} {first.name} {second.name}")
      :turn(:ask) => {
        answer = tool.ask().split_text(", ").map(part => "{part}")
        for path, details in shell.walk() {
          is_copied = answer.has("edited {path}") or answer.has("added {path}")
          expect is_copied or not closed.has(details.inode)
        }

        closed.clear()
      }
      :turn(turn) => tool.take_turn(turn)
    }
  }
}
