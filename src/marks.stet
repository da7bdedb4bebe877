// The names that have to be looked at on the disk, because an event said that they changed.
//
// Time is counted in rounds. Each sync with the system's events begins a new one.
import ./nodes { Id, Inode, Place }

pub data Mark {
  // When the oldest change that it stands for was heard of. An answer waits for the marks that are
  // as old as its question, and not for later ones, or a busy tree would never get one.
  round: Int,
  // When the disk first disagreed with the events about what has this name.
  doubted_in: Int? = none,
  // Where the entry came from, if it was moved here while another may have had this name.
  came_from: Place? = none,
  // The file that had this name then, if it was known.
  displaced: Inode? = none,
  // Whether the name is new, and no writer has closed it yet.
  is_unclosed: Bool = false,
  // Whether it was written to before the picture had an entry for it.
  was_written: Bool = false,
}

// The disk runs ahead of the events, so if they disagree, the event that explains it is probably
// still in the queue. Believing the disk at once would turn a rename into a removal. It's believed
// only once a sync has brought no such event.
pub fn Mark.believes_disk(self, round: Int) -> Bool { @doubted_in is some(then) and then < round }

pub type Marks { by_folder: Map<Id, Map<Text, Mark>> = Map() }

pub fn Marks.new() -> Marks { Marks {} }

pub fn Marks.has(self, place: Place) -> Bool {
  @by_folder.get(place.folder) is some(names) and names.has(place.name)
}

// Marks a place. If it's marked already, it keeps its doubt, the older of the two rounds, and what
// either says of writers.
pub fn Marks.add(edit self, place: Place, mark: Mark) {
  edit had = @by_folder.get_or_insert(place.folder, Map()).get_or_insert(place.name, mark)
  had.round = min(had.round, mark.round)
  had.is_unclosed = had.is_unclosed or mark.is_unclosed
  had.was_written = had.was_written or mark.was_written
}

// Notes that a writer has closed the file at a marked place.
pub fn Marks.note_closed(edit self, place: Place) {
  @by_folder[place.folder][place.name].is_unclosed = false
}

// Unmarks a place, and returns its mark.
pub fn Marks.remove(edit self, place: Place) -> Mark? {
  edit names = @by_folder.get(place.folder) else return none
  removed = names.swap_remove(place.name)
  if names.is_empty() { @by_folder.swap_remove(place.folder) }
  removed
}

// Unmarks all of a folder's names, and returns them.
pub fn Marks.take_folder(edit self, folder: Id) -> Map<Text, Mark> {
  @by_folder.swap_remove(folder) else Map()
}

// Unmarks the names from one position in a folder's marks up to another, and returns them. The
// marks before `start` keep their positions.
pub fn Marks.take_between(edit self, folder: Id, start: Size, end: Size) -> Map<Text, Mark> {
  count = @count_in(folder)
  if start == 0 and end >= count { return @take_folder(folder) }
  var taken = Map<Text, Mark>()
  for at in reverse start..min(end, count) {
    edit names = @by_folder[folder]
    name = copy names.key_at(at)
    mark = names.swap_remove(name) else panic("it was just read")
    taken.put(name, mark)
  }

  taken
}

pub fn Marks.count_in(self, folder: Id) -> Size { @by_folder.get(folder)?.size else 0 }

pub fn Marks.is_empty(self) -> Bool { @by_folder.is_empty() }

pub fn Marks.folders(self) -> List<Id> { @by_folder.keys() }

// Returns the round of a folder's oldest mark.
pub fn Marks.oldest_in(self, folder: Id) -> Int? {
  names = try @by_folder.get(folder)
  names.map((_, mark) => mark.round).min()
}

test "a place that's marked twice keeps the older round, and its doubt" {
  var marks = Marks.new()
  place = Place { folder: nodes.top, name: "a" }
  marks.add(place, Mark { round: 3, doubted_in: 4 })
  marks.add(place, Mark { round: 5 })
  expect marks.oldest_in(nodes.top) == 3

  mark = marks.take_folder(nodes.top)["a"]
  expect not mark.believes_disk(4) and mark.believes_disk(5)
  expect marks.folders().is_empty()
}

test "batches from the end take each mark once, though each is put back" {
  var marks = Marks.new(), taken = List<Text>()
  for name in ["a", "b", "c", "d", "e"] {
    marks.add(Place { folder: nodes.top, name }, Mark { round: 0 })
  }

  for (start, end) in [(3, 5), (1, 3), (0, 1)] {
    for name, mark in marks.take_between(nodes.top, start, end) {
      marks.add(Place { folder: nodes.top, name }, mark)
      taken.push(name)
    }
  }

  expect taken.sorted() == ["a", "b", "c", "d", "e"]
}
