// Listings and changes of what's inside one folder.
part of changes

pub fn listing_under(picture: Tree, folder: Subfolder) -> List<Entry> {
  require picture.is_settled()

  now = picture.journal.nodes
  var entries = List<Entry>()
  for id in picture.reach(picture.inside(top), id => folder.overlaps(path_to(now, id))) {
    entry = entry_in(now, id)
    if folder.holds(entry.path) { entries.push(entry) }
  }

  entries.sort_by(entry => entry.path[..])
  entries
}
