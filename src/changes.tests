import ./client_model { apply, by_path, summary }
import ./net_model { Item, Snapshot }

fn find(picture: Tree, path: Str) -> Id? { picture.at(try place_of(picture, path)) }

// Returns none if there's no folder for the path to be in.
fn place_of(picture: Tree, path: Str) -> Place? {
  (above, some(name)) = path.cut_last('/') else return Place { folder: nodes.top, name: path }
  folder = try find(picture, above)
  if picture.node(folder).details.kind is not :folder { return none }
  Place { folder, name }
}

// Runs commands such as "mkdir d; mv a d/a", and skips those that make no sense.
fn run(edit picture: Tree, script: Str) {
  for command in script.split(';') {
    match command.words().list() {
      ["mkdir", path] => make(edit picture, path, :folder)
      ["new", path] => make(edit picture, path, :file)
      ["write", path] => if find(picture, path) is some(id) { picture.note_write(id) }
      ["rm", path] => if find(picture, path) is some(id) { _ = picture.remove(id) }
      ["chmod", path] => if find(picture, path) is some(id) {
        details = picture.node(id).details
        picture.update(id, Details { ..details, mode: 1 - details.mode })
      }
      ["save", path] => replace_with_new(edit picture, path)
      ["bookmark"] => _ = picture.bookmark()
      ["mv", from, to] => move(edit picture, from, to)
      else => expect command.is_blank()
    }
  }
}

fn make(edit picture: Tree, path: Str, kind: nodes.Kind) {
  place = place_of(picture, path) else return
  if picture.at(place) is none { _ = picture.add(place, Details { kind }) }
}

// Puts a copy in an entry's place, with copies of all that was inside it.
fn replace_with_new(edit picture: Tree, path: Str) {
  id = find(picture, path) else return
  originals = snapshot(picture).filter((other, _) => "{other}/".starts_with("{path}/"))
  _ = picture.remove(id)
  for inside in originals.keys().sorted() {
    make(edit picture, inside, originals[inside].details.kind)
  }
}

fn move(edit picture: Tree, from: Str, to: Str) {
  id = find(picture, from) else return
  place = place_of(picture, to) else return
  if "{to}/".starts_with("{from}/") { return }
  picture.detach(id)
  if picture.at(place) is some(other) { _ = picture.remove(other) }
  expect picture.attach(id, place)
}

// Walks down from the top by name, so it shares nothing with the way that answers get their paths.
fn snapshot(picture: Tree) -> Snapshot {
  var found = Snapshot(), left: List<(Id, Text)> = [(nodes.top, "")]
  while left.pop() is some((folder, prefix)) {
    for id, node in picture.journal.nodes {
      if node.place.folder != folder { continue }
      path = "{prefix}{node.place.name}"
      found[path] = Item { identity: Int(id), details: node.details, writes: node.writes }
      left.push((id, "{path}/"))
    }
  }

  found
}

// Returns the answer for what `script` did, having checked that it leads to the current listing,
// and that it's the net effect.
fn net_effect(setup: Str, script: Str) -> Text {
  var picture = Tree.new(1000)
  run(edit picture, setup)
  bookmark = picture.bookmark()
  before = by_path(listing(picture))
  earlier = snapshot(picture)
  run(edit picture, script)
  answer = since(picture, bookmark) else panic("the journal has room")
  expect apply(before, answer) == by_path(listing(picture))
  expect summary(answer) == net_model.net_effect(earlier, snapshot(picture))
  summary(answer)
}

test net_effect {
  "new a", "mv a b; mv b c; mv c d; mv d e; mv e f"       => "moved a f"
  "new a", "mv a b; mv b a"                               => ""
  "new a", "chmod a; chmod a"                             => ""
  "", "new a; write a; mv a b; rm b"                      => ""
  "", "new a; write a; mv a b"                            => "added b"
  "new a", "write a; mv a b; write b"                     => "moved a b, edited b"
  "new a", "write a; mv a b; rm b"                        => "removed a"
  "new a; new b", "mv a b"                                => "removed b, moved a b"
  "new a; new b", "mv a t; mv b a; mv t b"                => "moved a b, moved b a"
  "new a", "new t; mv t a"                                => "edited a"
  "new a", "mv a backup; new a; rm backup"                => "edited a"
  "new a", "rm a; mkdir a"                                => "removed a, added a"
  "mkdir d; new d/a; new d/b", "mv d e"                   => "moved d e"
  "mkdir d; new d/a", "rm d"                              => "removed d, removed d/a"
  "mkdir d; new d/a", "mv d e; rm e/a; new e/a"           => "moved d e, edited e/a"
  "mkdir d; new d/a", "mv d/a a; rm d; mkdir d; mv a d/a" => ""
  "mkdir d; new d/a", "mv d e; mkdir d; mv e/a d/a"       => "moved d e, moved d/a d/a, added d"
  "mkdir d; mkdir d/e; new d/e/a", "save d"               => "edited d/e/a"
  "new a", "mv a b; bookmark; new c; bookmark; mv b c"    => "moved a c"
  "mkdir d; mkdir d/e", "mv d/e e; mv d e/d"              => "moved d e/d, moved d/e e"
}

table Spot | path: Str {
  a        | "a"
  b        | "b"
  a_a      | "a/a"
  a_b      | "a/b"
  b_a      | "b/a"
  a_a_a    | "a/a/a"
  a_dot    | "a.a"  // It sorts between a and what's inside a.
}

type Verb = mkdir | new | write | rm | chmod | save
type Step = one(Verb, Spot) | move(Spot, Spot) | bookmark

fn script_of(steps: [Step]) -> Text {
  commands = steps.map(step => match step {
    :one(verb, spot) => "{verb.name} {spot.path}"
    :move(from, to) => "mv {from.path} {to.path}"
    :bookmark => "bookmark"
  })

  commands.join(";")
}

test "an answer is the net effect, and applying it gives the current listing" (
  before: List<Step>,
  after: List<Step>,
) {
  setup = "mkdir a; mkdir b; mkdir a/a; new a/b; new a/a/a; {script_of(before)}"
  _ = net_effect(setup, script_of(after))
}

// What's inside a folder, as a tree of its own.
fn contents(whole: Snapshot, path: Str) -> Snapshot {
  var inside = Snapshot()
  for other, item in whole {
    if other.strip_prefix("{path}/") is some(rest) { inside[rest] = item }
  }

  inside
}

fn checked_listing(picture: Tree, path: Str, folder: Subfolder) -> client_model.Listing {
  listed = listing_under(picture, folder)
  expect listed == listing(picture).filter(entry => entry.path.starts_with("{path}/"))
  by_path(listed)
}

// Like `net_effect`, for the folder at `path`.
fn net_effect_under(path: Str, setup: Str, script: Str) -> Text {
  folder = Subfolder.read(path) else panic("it's a path")
  var picture = Tree.new(1000)
  run(edit picture, setup)
  bookmark = picture.bookmark()
  before = checked_listing(picture, path, folder)
  earlier = contents(snapshot(picture), path)
  run(edit picture, script)
  answer = since_under(picture, bookmark, folder) else panic("the journal has room")
  expect apply(before, answer) == checked_listing(picture, path, folder)
  expect summary(answer).replace(" {path}/", " ")
    == net_model.net_effect(earlier, contents(snapshot(picture), path))
  summary(answer)
}

fn under_d(script: Str) -> Text {
  net_effect_under("d", "mkdir d; new d/a; mkdir d/s; new d/s/b; mkdir o; new o/a; new f", script)
}

test under_d {
  "write f; mv o p; chmod d"                => ""
  "mv d/s d/t; write d/t/b"                 => "moved d/s d/t, edited d/t/b"
  "mv d/s s"                                => "removed d/s, removed d/s/b"
  "mv o d/o"                                => "added d/o, added d/o/a"
  "mv d/s s; mv s/b d/b"                    => "removed d/s, moved d/s/b d/b"
  "mv d/a o/b; mv o d/o"                    => "moved d/a d/o/b, added d/o, added d/o/a"
  "mv f d/a"                                => "edited d/a"
  "mv d/a a; new d/a"                       => "edited d/a"
  "mv d/s s; bookmark; write s/b; mv s d/s" => "edited d/s/b"
  "mv d e"                                  => "removed d/a, removed d/s, removed d/s/b"
  "mv d e; mv o d"                          => "removed d/s, removed d/s/b, edited d/a"
  "mv d e; mkdir d; mv e/a d/a; mv e/s d/s" => ""
  "mv d e; mv e/s d"                        => "removed d/a, removed d/s, moved d/s/b d/b"
  "rm d/s; mv d e; mkdir d; mv e d/e"       => "removed d/s, removed d/s/b, moved d/a d/e/a, added d/e"
}

test "a move above the folder empties or fills it" {
  setup = "mkdir a; mkdir a/b; mkdir a/b/c; new a/b/c/f; new a/g"
  expect net_effect_under("a/b/c", setup, "mv a x") == "removed a/b/c/f"
  expect net_effect_under("x/b/c", setup, "mv a x") == "added x/b/c/f"
  expect net_effect_under("a/a/b", setup, "mv a x; mkdir a; mv x a/a")
    == "added a/a/b/c, added a/a/b/c/f"
}

test "an answer about one folder is the net effect there, and leads to its current listing" (
  under: Spot,
  before: List<Step>,
  after: List<Step>,
) {
  setup = "mkdir a; mkdir b; mkdir a/a; mkdir a/a/a; new a/a/a/a; new a/b; mkdir b/a; new b/a/a"
  _ = net_effect_under(under.path, "{setup}; {script_of(before)}", script_of(after))
}
