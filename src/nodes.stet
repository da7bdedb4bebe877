// What's known about one entry of the watched tree.
import system

// Stands for one entry for as long as it's followed, through any renames. Unlike an inode number,
// it's never used again.
pub type Id = distinct Int

// The top of the tree. It has no Node, and isn't listed.
pub const top = Id(0)

pub type Name = Text where not it.is_empty() and not it.has('/')

// A name in a folder. The folder is given by its Id, so moving a folder changes only its own place,
// however much is inside it.
pub data Place { folder: Id, name: Name }

// An unreadable folder is one that this user may not look into, so nothing is listed inside it.
pub type Kind = file | folder | unreadable_folder | link | pipe | socket | device

pub fn Kind.has_contents(self) -> Bool { self is not :folder | :unreadable_folder }

// What a listing says about an entry.
pub data Details {
  kind: Kind,
  // A folder has no size or time. They change with each name in it, so a file that came and went
  // would show up as an edit of its folder.
  size: Int? = none,
  modified: system.FileTime? = none,
  mode: Int = 0,
  user: Int = 0,
  group: Int = 0,
  device: Int = 0,
  inode: Int = 0,
}

// This alone doesn't identify an entry. A file may have several names, and a new file may be given
// the number of one that was removed.
pub data Inode { device: Int, number: Int }

pub fn Details.inode_key(self) -> Inode { Inode { device: @device, number: @inode } }

pub fn Details.is_same_inode(self, other: Details) -> Bool {
  @kind == other.kind and @inode_key() == other.inode_key()
}

// `writes` goes up whenever the contents may have changed, since a write can leave the size and the
// time as they were.
pub data Node { place: Place, details: Details, writes: Int = 0 }

pub type Entries = Map<Id, Node>

pub spec fn is_folder(entries: Entries, id: Id) -> Bool {
  id == top or (entries.get(id) is some(node) and node.details.kind is :folder)
}
