// Looks at what's on the disk, which others may be changing all the while.
import codec
import file_details
import io
import system
import unix { Entry, FileInfo, Metadata }
import ./feed { Feed }
import ./nodes { Details, Kind }

// Linux takes 4,095, but `Path.inside` adds two that its text doesn't show.
const max_path_bytes = 4093

pub type Sighting =
  | nothing                             // or an excluded entry
  | leaf(details: Details, links: Int)  // anything that has no entries of its own
  | folder(details: Details, watch: Int, opened: io.Folder)
  | unsteady            // it changed while it was being looked at
  | astray(watch: Int)  // the same, but a watch had been set, which may be on any folder

// Whether a failure can come from someone moving, removing or closing off a folder on the way. When
// `subfolder` meets a link, it looks once more, and may find a folder (`:busy`) or a socket
// (`:not_file`) there by then.
fn is_race(e: io.Error) -> Bool {
  e.reason is :missing | :not_folder | :link | :denied | :busy | :not_file
}

// A path may also become invalid, if a link that loops takes a folder's place, or be too long.
fn is_race_or_bad_path(e: io.Error) -> Bool { is_race(e) or e.reason is :invalid }

// Returns the most bytes that a folder's path below `root` can have.
//
// If `root` has a link or `..` in it, the runtime may give Linux a longer spelling of it. So this
// tries paths, of names that nobody can have made, until one isn't refused for its length.
pub fn room_below(root: Path) -> Int {
  names = "{codec.hex(Random.bytes(8))}/".repeat(max_path_bytes)
  var room = max_path_bytes - size_in_bytes("{inside(root, "n")}") + 1
  while room > 0 {
    tried = inside(root, "{names.first_bytes(room - 1)}n")
    if FileInfo.check_access(tried, :read) is not :failed(:invalid) { break }
    room -= 1
  }

  room
}

pub fn inside(root: Path, path: Str) -> Path {
  root.inside(path) else panic("a path is made of names from the system")
}

pub fn size_in_bytes(path: Str) -> Int { system.raw_name_bytes(path).size }

// Opens the folder at `path` below `root`, or `root` itself if the path is empty. Returns none if
// that isn't the folder that `expected` describes.
pub fn open_folder(root: Path, path: Str, expected: Details) -> io.Folder? {
  {
    opened = open_below(root, path)
    if describe_folder(opened).is_same_inode(expected) { opened } else { none }
  } catch e {
    if not is_race(e) { fail e }
    none
  }
}

fn open_below(root: Path, path: Str) -> io.Folder {
  top = io.Folder.open_to_read(root)
  if path.is_empty() { top } else { top.subfolder(path) }
}

pub fn describe_folder(folder: io.Folder) -> Details {
  details_of(file_details.metadata_of(folder), :folder)
}

// Looks at one name in an open folder, without following a link. If it's a folder, this starts
// watching it. `full_path` is another way to the same name, since a watch can't be set by a handle.
// It's none if it's too long, which makes a folder unreadable. `is_excluded` is told whether the
// entry is a folder.
pub fn look(
  events: Feed,
  parent: io.Folder,
  name: Str,
  full_path: Path?,
  is_excluded: pure fn(Bool) -> Bool,
) -> Sighting {
  claim if is_excluded(true) { Feed.watch never called }

  {
    found = file_details.metadata_in(parent, name) else return :nothing
    if is_excluded(found.kind is :folder) { return :nothing }
    if found.kind is not :folder { return :leaf(details_of(found, kind_of(found)), found.links) }
    path = full_path else return :leaf(details_of(found, :unreadable_folder), 1)
    if is_denied(path, :read) or is_denied(path, :execute) {
      details = details_of(found, :unreadable_folder)
      return if is_at(details, path) { :leaf(details, 1) } else { :unsteady }
    }

    look_at_folder(events, parent, name, path)
  } catch io.Error(e) {
    if not is_race_or_bad_path(e) { fail e }
    :unsteady
  }
}

// Any other failure will come up again when the folder is opened.
fn is_denied(path: Path, access: unix.Access) -> Bool {
  FileInfo.check_access(path, access) is :failed(:denied)
}

fn look_at_folder(events: Feed, parent: io.Folder, name: Str, path: Path) -> Sighting {
  opened = parent.subfolder(name)
  details = describe_folder(opened)
  watch = events.watch(path)
  if not is_at(details, path) { return :astray(watch) }
  :folder(details, watch, opened)
}

// Returns false if it stopped early, since `visit` returned false, or the folder has been removed
// or closed off since it was opened.
pub fn for_each_entry<E>(folder: io.Folder, visit: fn(Entry) -> Bool fails E) -> Bool {
  for_each_batch(folder, (edit entries) => {
    entries.sort_by(entry => entry.name[..])
    entries.all(entry => visit(entry))
  })
}

// Reads a few names at a time, since a huge folder takes long enough for the system's queue of
// events to overflow.
fn for_each_batch<E>(folder: io.Folder, visit: fn(edit List<Entry>) -> Bool fails E) -> Bool {
  var is_start = true
  loop {
    match take FileInfo.read_names(folder.handle, replace(edit is_start, false)) {
      :ok(entries) => {
        if entries.is_empty() { return true }
        var batch = entries
        if not visit(edit batch) { return false }
      }
      :failed(reason) => {
        e = folder.error("", reason)
        if is_race(e) { return false }
        fail e
      }
    }
  }
}

// Whether the listing of its folder shows that the entry at a path below `root` isn't a folder.
// Unlike a look, this doesn't touch what's mounted there, which may be dead.
pub fn is_listed_as_leaf(root: Path, names: [Text]) -> Bool {
  name = system.raw_name_bytes(names[names.size - 1])
  parent = names[..names.size - 1].join("/")
  {
    var is_leaf = false
    _ = for_each_batch(open_below(root, parent), (edit entries) => {
      is_leaf = entries.any(entry => entry.name == name and entry.kind is not :folder | :unknown)
      not is_leaf
    })

    is_leaf
  } catch e {
    if not is_race_or_bad_path(e) { fail e }
    false
  }
}

fn is_at(details: Details, path: Path) -> Bool {
  there = file_details.metadata(path, false) catch e {
    if not is_race_or_bad_path(e) { fail e }
    none
  }

  found = there else return false
  details.device == found.device and details.inode == found.inode
}

fn kind_of(found: Metadata) -> Kind {
  match found.kind {
    :file => :file
    :folder => :folder
    :link => :link
    :pipe => :pipe
    :socket => :socket
    :char_device | :block_device => :device
    :unknown => panic("only a folder's listing leaves a kind unknown")
  }
}

fn details_of(found: Metadata, kind: Kind) -> Details {
  is_folder = found.kind is :folder
  Details {
    kind,
    size: if is_folder { none } else { found.size },
    modified: if is_folder { none } else { found.modified },
    mode: found.mode,
    user: found.user,
    group: found.group,
    device: found.device,
    inode: found.inode,
  }
}
