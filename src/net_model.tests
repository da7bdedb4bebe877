// What the net effect is, written from SPEC.md and NOTES.md. It knows only how the tree was and how
// it is, by path, and nothing of what happened in between.
import ./nodes { Details }

// `identity` stays with an entry when it moves, and no other entry ever has it.
pub data Item { identity: Int, details: Details, writes: Int = 0 }

pub type Snapshot = Map<Text, Item>

fn path_with(snapshot: Snapshot, identity: Int) -> Text? {
  snapshot.keys().first_where(path => snapshot[path].identity == identity)
}

// Returns the earlier path of the entry that's now at `path`, or of the removed one that it stands
// in for.
fn origin(before: Snapshot, after: Snapshot, path: Str) -> Text? {
  item = after[path]
  if path_with(before, item.identity) is some(own) { return own }
  earlier = try path_if_unmoved(before, after, path)
  other = try before.get(earlier)
  is_gone = path_with(after, other.identity) is none
  if is_gone and other.details.kind == item.details.kind { earlier } else { none }
}

// Returns where the entry at `path` would have been, if it had only gone along with its folder.
fn path_if_unmoved(before: Snapshot, after: Snapshot, path: Str) -> Text? {
  (folder, some(name)) = path.cut_last('/') else return path
  "{try origin(before, after, folder)}/{name}"
}

fn is_edit(was: Item, now: Item) -> Bool {
  if was.details != now.details { return true }
  if was.identity == now.identity {
    was.writes != now.writes
  } else {
    now.details.kind is not :folder
  }
}

// Returns the one right answer, in the words of `client_model.summary`.
pub fn net_effect(before: Snapshot, after: Snapshot) -> Text {
  var removed = Set.of(before.keys()), moves = List<(Text, Text)>()
  var added = List<Text>(), edited = List<Text>()
  for path in after.keys().sorted() {
    from = origin(before, after, path) else {
      added.push("added {path}")
      continue
    }

    removed.swap_remove(from)
    if path_if_unmoved(before, after, path) != from { moves.push((from, path)) }
    if is_edit(before[from], after[path]) { edited.push("edited {path}") }
  }

  parts = removed.keys().sorted().map(path => "removed {path}")
    + moves.sorted().map(((from, to)) => "moved {from} {to}")
    + added
    + edited
  parts.join(", ")
}
