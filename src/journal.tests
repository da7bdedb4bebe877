import ./nodes { Details, Place }

fn file(name: Str) -> Node {
  Node { place: Place { folder: nodes.top, name }, details: Details { kind: :file } }
}

test "five renames take one record" {
  var journal = Journal.new(10)
  journal.set(Id(1), file("a"))
  bookmark = journal.bookmark()
  for name in ["b", "c", "d", "e", "f"] { journal.set(Id(1), file(name)) }
  expect journal.records == 1
  expect journal.since(bookmark) is some(earlier)
    and earlier.size == 1
    and earlier[Id(1)] == file("a")
}

test "files that come and go take no room" {
  var journal = Journal.new(1)
  bookmark = journal.bookmark()
  for number in 1..=100 {
    journal.set(Id(number), file("temporary"))
    journal.set(Id(number), none)
  }

  expect journal.since(bookmark) is some(earlier) and earlier.is_empty()
  expect journal.bookmark() == bookmark
}

test "a full journal drops its oldest bookmark, and keeps the rest" {
  var journal = Journal.new(2), bookmarks = List<Int>()
  for number in 1..=3 {
    bookmarks.push(journal.bookmark())
    journal.set(Id(number), file("{number}"))
  }

  expect bookmarks.map(bookmark => journal.since(bookmark)?.size else -1) == [-1, 2, 1]
}

test "more changes than fit drop every bookmark, and a new one works" {
  var journal = Journal.new(2)
  first = journal.bookmark()
  for number in 1..=5 { journal.set(Id(number), file("{number}")) }
  expect journal.since(first) is none and journal.records == 0

  second = journal.bookmark()
  journal.set(Id(1), none)
  expect journal.since(first) is none and journal.since(second)?.size == 1
}

type Few = Int where 1 <= it <= 3
type Step = put(id: Few, name: Few) | remove(id: Few) | bookmark

test "a journal agrees with a full copy of the entries at each bookmark" (
  limit: Few,
  steps: List<Step>,
) {
  var journal = Journal.new(limit), now = Map<Id, Node>(), copies = List<(Int, Map<Id, Node>)>()
  for step in steps {
    match step {
      :put(id, name) => {
        journal.set(Id(id), file("{name}"))
        now[Id(id)] = file("{name}")
      }
      :remove(id) => {
        journal.set(Id(id), none)
        now.swap_remove(Id(id))
      }
      :bookmark => copies.push((journal.bookmark(), now))
    }

    expect journal.nodes == now and journal.records <= limit
    for (bookmark, then) in copies {
      earlier = journal.since(bookmark) else continue
      for number in 1..=3 {
        id = Id(number)
        expect earlier.has(id) == (then.get(id) != now.get(id))
        if earlier.has(id) { expect earlier[id] == then.get(id) }
      }
    }
  }
}
