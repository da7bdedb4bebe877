// What a tool does with an answer, written from README.md.
import ./changes { Changes, Entry }
import ./nodes { Details }

pub type Listing = Map<Text, Details>

pub fn by_path(entries: [Entry]) -> Listing {
  listing = Map.of(entries, entry => (entry.path, entry.details.value))
  expect listing.size == entries.size
  listing
}

// Returns where the innermost move that covers a path takes it.
pub fn destination(path: Str, answer: Changes) -> Text {
  covering = answer.moved.filter(move => "{path}/".starts_with("{move.from}/"))
  move = covering.max_by(move => move.from.size) else return path
  "{move.to}{path[move.from.size..]}"
}

// It also checks that each change makes sense: nothing lands on a path that's taken, and only what
// exists is removed, moved or edited.
pub fn apply(listing: Listing, answer: Changes) -> Listing {
  expect answer.removed.all(path => listing.has(path))
  expect answer.moved.all(move => listing.has(move.from) and not answer.removed.has(move.from))

  var next = Listing()
  for path, details in listing {
    if answer.removed.has(path) { continue }
    expect next.put(destination(path, answer), details) is none
  }

  for entry in answer.edited { expect next.put(entry.path, entry.details.value) is not none }
  for entry in answer.added { expect next.put(entry.path, entry.details.value) is none }
  next
}

// An answer in a few words, such as "moved a b, edited b".
pub fn summary(answer: Changes) -> Text {
  parts = answer.removed.map(path => "removed {path}")
    + answer.moved.map(move => "moved {move.from} {move.to}")
    + answer.added.map(entry => "added {entry.path}")
    + answer.edited.map(entry => "edited {entry.path}")
  parts.join(", ")
}
