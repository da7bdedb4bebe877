// Fakes that come between the tracker and the fake disk, to change the tree or hold up its events
// at the worst moment.
import file_details
import sim
import system { Disks, FakeDisk }
import unix { Change, FakeWatch, FileInfo, Metadata, Watch }
import ../shell
import ./histories { Command }

with Fs, Disk, Disks, FileInfo, FileControl = FakeDisk.new(), Watch = FakeWatch.new()

// Runs one of its scripts, the last first, after each read of the events. It may also swap two
// names on either side of each new watch, so that the watch lands on the wrong folder.
pub data Meddler { scripts: List<Text>, swaps: List<Bool> = [] }

pub fn Meddler.of(commands: [Command], swaps: [Bool]) -> Meddler {
  Meddler { scripts: commands.map(command => command.script()), swaps: copy swaps }
}

fn swap_a_and_b() { shell.run_without_waiting("swap a b") }

pub Meddler is Watch {
  forward open, add_tree, remove, close

  fn add(edit self, watcher: unix.Watcher, path: Path) -> Watch.add {
    if @swaps.pop() == true { swap_a_and_b() }
    added = Watch.add(watcher, path)
    if @swaps.pop() == true { swap_a_and_b() }
    added
  }

  fn read(edit self, watcher: unix.Watcher) -> Watch.read {
    events = Watch.read(watcher)
    if @scripts.pop() is some(script) { shell.run(script) }
    events
  }
}

pub type Twist = swap_a_and_b | close_or_open_a

fn close_or_open_a() {
  {
    found = file_details.metadata("tree/a", false) else return
    if found.kind is :folder { file_details.chmod("tree/a", found.mode ^ 0o100) }
  } catch e {
    panic("{e}")
  }
}

// Changes the tree around some of the looks at the disk, so that no two looks need agree.
pub data Shuffler { twist: Twist, turns: List<Bool> }

fn Shuffler.take_turn(edit self) {
  if @turns.pop() != true { return }
  match @twist {
    :swap_a_and_b => swap_a_and_b()
    :close_or_open_a => close_or_open_a()
  }
}

pub Shuffler is FileInfo {
  forward id_of, open_parent, read_folder, read_names, read_link_in, disk_space, get_attribute
  forward read_attributes, check_access, has_writer_in, real_path_of, take_cause, forget_causes
  forward are_new_files_private

  fn stat(edit self, at: system.At, follow: Bool) -> FileInfo.stat {
    @take_turn()
    outcome = FileInfo.stat(at, follow)
    @take_turn()
    outcome
  }

  fn stat_of(edit self, file: system.OpenFile) -> FileInfo.stat_of {
    @take_turn()
    FileInfo.stat_of(file)
  }
}

// A moment in the tracker's look at a folder, whose path is given. It checks access, sets a watch,
// and then confirms that the path still leads to that folder.
pub type Cue =
  | before_access(Text)
  | after_access(Text)
  | before_watch(Text)
  | after_watch(Text)
  | after_confirming(Text)

// Stages one race: it waits for each cue in turn, and runs its script then. So a race whose script
// is left over wasn't reached.
pub data Race { left: List<(Cue, Text)> }

fn Race.reach(edit self, cue: Cue) {
  if @left.first()?.0 == cue { shell.run_without_waiting(@left.remove(0).1) }
}

fn below_tree(path: Path) -> Text { "{path}".trim_prefix("tree/") }

pub Race is Watch {
  forward open, add_tree, remove, read, close

  fn add(edit self, watcher: unix.Watcher, path: Path) -> Watch.add {
    @reach(:before_watch(below_tree(path)))
    added = Watch.add(watcher, path)
    @reach(:after_watch(below_tree(path)))
    added
  }
}

pub Race is FileInfo {
  forward id_of, open_parent, read_folder, read_names, read_link_in, disk_space, get_attribute
  forward read_attributes, stat_of, has_writer_in, real_path_of, take_cause, forget_causes
  forward are_new_files_private

  fn check_access(edit self, path: Path, access: unix.Access) -> FileInfo.check_access {
    if access is :read { @reach(:before_access(below_tree(path))) }
    outcome = FileInfo.check_access(path, access)
    if outcome is :failed(_) or access is :execute { @reach(:after_access(below_tree(path))) }
    outcome
  }

  fn stat(edit self, at: system.At, follow: Bool) -> FileInfo.stat {
    outcome = FileInfo.stat(at, follow)
    if at is :path(path) { @reach(:after_confirming(below_tree(path))) }
    outcome
  }
}

// Keeps the tree from ever being calm, with a new file that can't be looked at. It also keeps some
// paths out of reach for a number of rounds, and runs a script in the first.
pub data Storm { hidden: List<Text>, rounds: Int, script: Text = "" }

pub Storm is Watch {
  forward open, add, add_tree, remove, close

  fn read(edit self, watcher: unix.Watcher) -> Watch.read {
    events = Watch.read(watcher)
    Fs.denied = []
    shell.run("{replace(edit @script, "")}; write noise")
    @rounds -= 1
    Fs.denied = ["tree/noise"] + if @rounds >= 0 { @hidden } else { [] }
    events
  }
}

// The process may be stopped for an hour just before each read, which then has no time left.
pub data Stopper { stops: List<Bool> }

pub Stopper is Watch {
  forward open, add, add_tree, remove, close

  fn read(edit self, watcher: unix.Watcher) -> Watch.read {
    if @stops.pop() != true { return Watch.read(watcher) }
    sim.block_core(1h)
    :timed_out
  }
}

// Loses all that one of the reads would have brought, as if the tracker had paused for too long.
pub data Overflow { reads_before: Int }

pub Overflow is Watch {
  forward open, add, add_tree, remove, close

  fn read(edit self, watcher: unix.Watcher) -> Watch.read {
    events = Watch.read(watcher)
    @reads_before -= 1
    if @reads_before == -1 { :ok([lost_events]) } else { events }
  }
}

// Writers that fill the system's queue while the tracker looks at or lists `patience` entries.
pub data Writers { patience: Int, entries: Int = 0 }

pub Writers is FileInfo {
  forward id_of, open_parent, stat_of, read_link_in, disk_space, get_attribute
  forward read_attributes, check_access, has_writer_in, real_path_of, take_cause, forget_causes
  forward are_new_files_private

  fn stat(edit self, at: system.At, follow: Bool) -> FileInfo.stat {
    @entries += 1
    FileInfo.stat(at, follow)
  }

  fn read_folder(edit self, folder: system.OpenFile) -> FileInfo.read_folder {
    outcome = FileInfo.read_folder(folder)
    if outcome is :ok(listed) { @entries += listed.size }
    outcome
  }

  fn read_names(edit self, folder: system.OpenFile, start: Bool) -> FileInfo.read_names {
    outcome = FileInfo.read_names(folder, start)
    if outcome is :ok(listed) { @entries += listed.size }
    outcome
  }
}

pub Writers is Watch {
  forward open, add, add_tree, remove, close

  fn read(edit self, watcher: unix.Watcher) -> Watch.read {
    if replace(edit @entries, 0) > @patience { return :ok([lost_events]) }
    Watch.read(watcher)
  }
}

pub const lost_events = Change { id: -1, kind: :events_lost }

// A program that writes in one folder for as long as that's watched. Each read takes 10 ms.
pub data Flood { watch: Int, is_heard: Bool = true, reads_heard: Int = 0 }

pub Flood is Watch {
  forward open, add, add_tree, close

  fn remove(edit self, watcher: unix.Watcher, id: Int) -> Watch.remove {
    if id == @watch { @is_heard = false }
    Watch.remove(watcher, id)
  }

  fn read(edit self, watcher: unix.Watcher) -> Watch.read {
    sim.block_core(10ms)
    outcome = Watch.read(watcher)
    :ok(events) = outcome else return outcome
    if not @is_heard { return outcome }
    @reads_heard += 1
    :ok([Change { id: @watch, kind: :written, name: "log".bytes }] + events)
  }
}

// Gives the folder "tree/d" the inode and the watch of another, as a bind mount would.
pub data BindMount { source: Path, source_inode: Int, covered_inode: Int }

pub fn BindMount.of(source: Path) -> BindMount {
  shell.set_mount_table("2 1 8:1 / /here/tree/d rw - ext4 disk rw\n")
  BindMount { source, source_inode: inode_at(source), covered_inode: inode_at("tree/d") }
}

fn inode_at(path: Path) -> Int {
  file_details.metadata(path, false)?.inode else panic("it exists")
}

fn BindMount.disguise(self, found: Metadata) -> Metadata {
  Metadata {
    ..found,
    inode: if found.inode == @covered_inode { @source_inode } else { found.inode },
  }
}

pub BindMount is FileInfo {
  forward id_of, open_parent, read_folder, read_names, read_link_in, disk_space, get_attribute
  forward read_attributes, check_access, has_writer_in, real_path_of, take_cause, forget_causes
  forward are_new_files_private

  fn stat(edit self, at: system.At, follow: Bool) -> FileInfo.stat {
    outcome = FileInfo.stat(at, follow)
    if outcome is :ok(found) { :ok(@disguise(found)) } else { outcome }
  }

  fn stat_of(edit self, file: system.OpenFile) -> FileInfo.stat_of {
    outcome = FileInfo.stat_of(file)
    if outcome is :ok(found) { :ok(@disguise(found)) } else { outcome }
  }
}

pub BindMount is Watch {
  forward open, add_tree, remove, read, close

  fn add(edit self, watcher: unix.Watcher, path: Path) -> Watch.add {
    Watch.add(watcher, if "{path}".ends_with("/d") { @source } else { path })
  }
}
