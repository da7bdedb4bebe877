import system { Disks, FakeDisk }
import unix { FakeWatch }

with Fs, Disk, Disks, FileInfo, FileControl = FakeDisk.new(), Watch = FakeWatch.new()

fn watched_tree() -> Feed {
  io.make_folders("tree")
  io.make_folders("state")
  feed = Feed.open(StateFolder { path: "state", tree: "tree" })
  _ = feed.watch("tree")
  feed
}

test "a sync brings every earlier event, and leaves no marker behind" {
  var feed = watched_tree()
  io.make_folders("tree/a")
  io.make_folders("tree/b")
  feed.sync()
  expect feed.take_events().map(event => event.name.utf8_lossy()) == ["a", "b"]
  expect io.list_names("state").is_empty()

  feed.sync()
  expect feed.take_events().is_empty()
}

test "a sync reads on past other events" {
  var feed = watched_tree()
  Watch.read.answer_next(:ok([Change { id: 9, kind: :created, name: "marker-other".bytes }]))
  feed.sync()
  expect Watch.read.calls.size == 2
}

test "lost events are a gap, whether or not the marker's is among them" {
  lost = Change { id: -1, kind: :events_lost }
  var feed = watched_tree()
  Watch.read.answer_next(:ok([lost]))
  expect feed.sync() fails Gap.overflow
  expect feed.take_events() fails Gap.overflow
}

test "a marker that never comes through is a gap" {
  var feed = watched_tree()
  io.remove("state")
  io.make_folders("state")
  expect feed.sync() fails Gap.no_marker
}

test "running out of watches is a gap" {
  Fs.max_watches = 1
  expect watched_tree() fails Gap.no_watches
}

test "a marker that an earlier watcher left is removed" {
  Fs.files["state/marker-0123456789abcdef"] = []
  _ = watched_tree()
  expect io.list_names("state").is_empty()
}

test "a backlog that keeps growing is a gap" {
  var feed = watched_tree()
  feed.backlog = List.filled(max_backlog + 1, Change { id: 9, kind: :written })
  expect feed.sync() fails Gap.overflow
}

test "the user's own writes in the state folder don't fill the backlog" {
  var feed = watched_tree()
  feed.backlog = List.filled(max_backlog, Change { id: 9, kind: :written })
  Watch.read.answer_next(:ok([Change { id: feed.state_watch, kind: :written, name: "log".bytes }]))
  feed.sync()
  expect feed.take_events().size == max_backlog
}

test "a loss that's forgiven is remembered, and a sync still waits for a marker" {
  var feed = watched_tree()
  feed.is_forgiving = true
  Watch.read.answer_next(:ok([Change { id: -1, kind: :events_lost }]))
  io.make_folders("tree/a")
  feed.sync()
  expect feed.take_events().map(event => event.kind) == [:events_lost, :created]
  expect feed.stop_forgiving() and feed.stop_forgiving()

  Watch.read.answer_next(:ok([Change { id: -1, kind: :events_lost }]))
  expect feed.sync() fails Gap.overflow
}

test "a feed that has lost nothing has nothing to make up for" {
  var feed = watched_tree()
  feed.is_forgiving = true
  feed.sync()
  _ = feed.take_events()
  expect not feed.stop_forgiving()
}
