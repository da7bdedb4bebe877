import sim

fn Tree.make(edit self, folder: Id, name: Str, kind: nodes.Kind) -> Id {
  @add(Place { folder, name }, Details { kind })
}

test "moving a folder moves what's inside it, and takes one record" {
  var tree = Tree.new(10)
  folder = tree.make(top, "a", :folder)
  file = tree.make(folder, "f", :file)
  _ = tree.bookmark()

  tree.detach(folder)
  expect tree.path(file) is none and tree.at(Place { folder: top, name: "a" }) is none
  expect tree.attach(folder, Place { folder: top, name: "b" })
  expect tree.path(file) == "b/f" and tree.journal.records == 1
}

test "a folder can't be put inside itself" {
  var tree = Tree.new(10)
  outer = tree.make(top, "a", :folder)
  inner = tree.make(outer, "b", :folder)
  tree.detach(outer)
  expect not tree.attach(outer, Place { folder: inner, name: "c" })
  expect not tree.attach(outer, Place { folder: outer, name: "c" })
}

test "removing a folder removes what's inside it" {
  var tree = Tree.new(10)
  outer = tree.make(top, "a", :folder)
  inner = tree.make(outer, "b", :folder)
  _ = tree.make(inner, "f", :file)
  expect tree.remove(outer) == [outer, inner] and tree.journal.nodes.is_empty()
}

test "an entry that's on the move outlives the folder that it left" {
  var tree = Tree.new(10)
  folder = tree.make(top, "a", :folder)
  file = tree.make(folder, "f", :file)
  tree.detach(file)
  _ = tree.remove(folder)
  expect tree.path(file) is none
  expect tree.attach(file, Place { folder: top, name: "g" }) and tree.path(file) == "g"
}

test "giving up on a detached entry leaves the one that took its name" {
  var tree = Tree.new(10)
  first = tree.make(top, "a", :file)
  tree.detach(first)
  second = tree.make(top, "a", :file)
  _ = tree.remove(first)
  expect not tree.has(first) and tree.at(Place { folder: top, name: "a" }) == second
}

test "an inode's names follow additions and removals" {
  var tree = Tree.new(10)
  inode = Details { kind: :file }.inode_key()
  var ids = ["a", "b", "c"].map(name => tree.make(top, name, :file))
  while ids.pop() is some(last) {
    _ = tree.remove(last)
    expect tree.names_of(inode).sorted() == ids
  }
}

// Where a build's short-lived entries are, and what else they share with the ones that stay.
type Build { in_new_folder: Bool, are_links: Bool, are_renamed: Bool, kept: Kept }
type Kept = Int where 1 <= it <= 4

fn Tree.run_build(edit self, build: Build, number: Int, short_lived: Int) {
  folder = if build.in_new_folder { @make(top, "{number}", :folder) } else { top }
  ids = List.filled_by(build.kept + short_lived, file => {
    inode = 1000 * number + if build.are_links { 0 } else { file }
    @add(Place { folder, name: "{number}-{file}" }, Details { kind: :file, inode })
  })

  for id in ids[build.kept..] {
    if build.are_renamed {
      @detach(id)
      expect @attach(id, Place { folder: top, name: "trash" })
    }

    _ = @remove(id)
  }

  _ = @bookmark()
}

// A copy of a Map has all of its spare room too.
fn Tree.memory(self) -> Int {
  var copies = List<Tree>()
  sim.bytes_allocated(() => copies.push(self))
}

// The first build isn't counted, since the room that it took is used again.
fn growth_per_build(build: Build, short_lived: Int) -> Int {
  var tree = Tree.new(1000)
  tree.run_build(build, 0, short_lived)
  before = tree.memory()
  for number in 1..=5 { tree.run_build(build, number, short_lived) }
  (tree.memory() - before) / 5
}

test "entries that come and go leave no memory behind that builds up" (build: Build) {
  expect growth_per_build(build, 300) <= growth_per_build(build, 0) + 256
}
