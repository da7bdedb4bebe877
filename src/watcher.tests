import file_details
import io
import json
import system { Disks, FakeDisk, FakeLog }
import unix { FakeWatch, Watch }
import ./client_model { summary }
import ./shell

with Fs, Disk, Disks, FileInfo, FileControl = FakeDisk.new(),
  Watch = FakeWatch.new(),
  Log = FakeLog.new()

fn started(setup: Str = "", journal_limit: Size = 100) -> Watcher {
  shell.set_up(setup)
  Watcher.start(Options { root: "tree", state: "state", journal_limit })
}

fn Watcher.ask(edit self, question: Question) -> Answer {
  json.decode<Answer>(@answer(Request { question }))
}

fn Watcher.bookmark(edit self) -> Text {
  :bookmark(given) = @ask(:bookmark) else panic("there's no bookmark")
  given.bookmark
}

// Returns the changes in a few words, or the reason for a rescan.
fn Watcher.since(edit self, bookmark: Str) -> Text {
  match @ask(:changes(bookmark)) {
    :changes(changed) => summary(changed.changes.value)
    :rescan(refusal) => refusal.reason
    else => panic("it's neither changes nor a rescan")
  }
}

test "each bookmark gets its own changes, as often as it's asked about" {
  var watcher = started()
  first = watcher.bookmark()
  shell.run("write a")
  second = watcher.bookmark()
  shell.run("mv a b")
  expect watcher.since(first) == "added b"
  expect watcher.since(second) == "moved a b" and watcher.since(second) == "moved a b"
}

test "a bookmark that has been trimmed gets a rescan, and a later one still works" {
  var watcher = started(journal_limit: 2)
  first = watcher.bookmark()
  shell.run("write a; write b")
  second = watcher.bookmark()
  expect watcher.since(first) == "added a, added b"
  shell.run("write c")
  expect watcher.since(first) == trimmed_bookmark and watcher.since(second) == "added c"
}

test "a bookmark that wasn't given gets a rescan" {
  earlier_run = {
    var earlier = started()
    earlier.bookmark()
  }

  var watcher = started()
  given = watcher.bookmark()
  bookmark = each(earlier_run, "", "nonsense", "{given}1", "{given}{"9".repeat(30)}", "{given}x")
  expect watcher.since(bookmark) == unknown_bookmark
}

test "after lost events, old bookmarks get a rescan and new ones work" {
  var watcher = started()
  before = watcher.bookmark()
  Watch.emit(-1, :events_lost, false, 0, "")
  if each(true, false) { expect watcher.since(before) == unknown_bookmark }

  after = watcher.bookmark()
  shell.run("write a")
  expect watcher.since(before) == unknown_bookmark and watcher.since(after) == "added a"
  expect Log.lines.size == 1 and Log.lines[0].contains("overflowed")
}

test "a long stop in the wait for a marker costs no bookmark" {
  var watcher = started()
  bookmark = watcher.bookmark()
  shell.run("write a")
  Watch.read.answer_next(:timed_out)  // Its time is up before it has looked.
  expect watcher.since(bookmark) == "added a"
}

test "while a folder can't be watched, nothing is answered" {
  var watcher = started()
  bookmark = watcher.bookmark()
  Fs.max_watches = 2
  shell.run("mkdir d; write a")
  expect watcher.since(bookmark) == unknown_bookmark
  expect watcher.ask(:list) is :error(refusal) and refusal.reason.contains("max_user_watches")

  shell.run("rm d")
  expect watcher.ask(:list) is :listing(listed) and listed.entries.size == 1
}

test "whichever call of the disk fails, the answer is whole or it's a rescan" {
  var watcher = started("mkdir d; write d/a")
  bookmark = watcher.bookmark()
  shell.run("mv d e; write e/a; mkdir f; write f/b")
  call = each(0..=80)
  Fs.failing_calls = [call]
  answer = watcher.since(bookmark)
  expect answer is "moved d e, added f, added f/b, edited e/a" or answer == unknown_bookmark
  if call == 80 { expect not Fs.failing_calls.is_empty() }  // So no call was left out.
}

test "between questions, new folders are watched and those that left are let go" {
  var watcher = started("mkdir old; write a")
  bookmark = watcher.bookmark()
  for script in ["mkdir d; mv old ../outside/old", "mv a d/a"] {
    _ = tasks.sleep(1s)
    shell.run(script)
    watcher.wait()
    watcher.keep_up()
  }

  expect Watch.remove.calls.size == 1
  expect watcher.since(bookmark) == "removed old, moved a d/a, added d"
}

test "folders that were replaced between questions don't fill the journal" {
  var watcher = started("mkdir d", journal_limit: 3)
  bookmark = watcher.bookmark()
  for _ in 0..5 {
    shell.run("mkdir new; mv new d")
    watcher.wait()
    watcher.keep_up()
  }

  expect watcher.since(bookmark) == "edited d"
}

test "if the tree's path comes to lead above the state folder, no marker is written there" {
  shell.set_up("")
  io.make_folders("outside/state")
  file_details.make_symlink("tree", "link")
  var watcher = Watcher.start(Options { root: "link", state: "outside/state", journal_limit: 9 })
  bookmark = watcher.bookmark()
  io.remove("link")
  file_details.make_symlink("outside", "link")
  expect watcher.since(bookmark) == unknown_bookmark
  expect watcher.ask(:list) is :error(refusal) and refusal.reason.contains("inside the tree")
  expect Log.lines.size == 1 and Log.lines[0].contains("inside the tree")
}

test "a folder that's moved into an excluded one is let go, even if nothing else happens" {
  shell.set_up("mkdir skip; mkdir d; mkdir d/e; write d/f")
  patterns = Patterns.of(["skip/"])
  var watcher = Watcher.start(Options { root: "tree", state: "state", journal_limit: 9, patterns })
  bookmark = watcher.bookmark()
  shell.run("mv d skip/d")
  for _ in 0..2 {
    watcher.wait()
    watcher.keep_up()
  }

  expect Watch.remove.calls.size == 2
  shell.run("mv skip/d back")
  expect watcher.since(bookmark)
    == "removed d, removed d/e, removed d/f, added back, added back/e, added back/f"
}

type Turn { file: Digit, since: Digit, is_narrow: Bool, is_list: Bool, is_recheck: Bool }
type Digit = Int where 0 <= it <= 3
type Turns = List<Turn> where it.size <= 6

// Returns each answer in a few words: its bookmark or its reason, and what an ordinary turn is
// told.
fn answers_in(turns: Turns, under: Subfolder?) -> List<Text> {
  shell.run("rm d; rm 0; rm 1")
  var watcher = started("mkdir d", journal_limit: 2), answers = List<Text>()
  session = watcher.bookmark().trim_suffix("-0")
  for turn in turns {
    shell.run("write {["0", "1", "d/2", "d/3"][turn.file]}")
    line = watcher.answer(Request {
      question: if turn.is_list { :list } else { :changes("{session}-{turn.since}") },
      is_recheck: turn.is_recheck,
      under: if turn.is_narrow { under } else { none },
    })

    (bookmark, told) = match json.decode<Answer>(line) {
      :listing(listed) => (listed.bookmark, listed.entries.map(entry => entry.path).join(", "))
      :changes(changed) => (changed.bookmark, summary(changed.changes.value))
      :rescan(refusal) => (refusal.reason, "")
      else => panic("it's no answer to that question")
    }

    answers.push("{bookmark.trim_prefix(session)} {if turn.is_narrow { "" } else { told }}")
  }

  answers
}

test "asking about one folder changes no bookmark, no rescan and nobody else's answer" (
  turns: Turns,
) {
  expect answers_in(turns, Subfolder.read("d")) == answers_in(turns, none)
}

// Returns an answer about one folder in a few words.
fn Watcher.ask_under(edit self, path: Str, question: Question) -> Text {
  match json.decode<Answer>(@answer(Request { question, under: Subfolder.read(path) })) {
    :listing(listed) => listed.entries.map(entry => entry.path).join(", ")
    :changes(changed) => summary(changed.changes.value)
    :rescan(refusal) => "rescan: {refusal.reason}"
    :error(refusal) => "error: {refusal.reason}"
    :bookmark(_) => panic("it's no answer to that question")
  }
}

test "a question about a folder that can't be read is refused, until it can" {
  var watcher = started("mkdir docs; write docs/a; mkdir docs/sub; write docs/sub/b; write top")
  first = watcher.bookmark()
  shell.run("chmod {each("000", "300", "600")} docs")
  for path in ["docs", "docs/sub", "docs/missing"] {
    rescan = watcher.ask_under(path, :changes(first))
    expect rescan.starts_with("rescan") and rescan.contains("unreadable")
    expect not rescan.contains("docs")
    expect watcher.ask_under(path, :list) == rescan.replace("rescan: ", "error: ")
  }

  for path in ["missing", "doc", "docs2", "top/a"] { expect watcher.ask_under(path, :list) == "" }
  expect watcher.since(first)
    == "removed docs, removed docs/a, removed docs/sub, removed docs/sub/b, added docs"

  second = watcher.bookmark()
  shell.run("chmod 755 docs")
  expect watcher.ask_under("docs", :changes(first)) == "edited docs/a, edited docs/sub/b"
  expect watcher.ask_under("docs", :changes(second))
    == "added docs/a, added docs/sub, added docs/sub/b"
}
