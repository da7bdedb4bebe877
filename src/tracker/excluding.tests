// Excluded entries stay out of the picture, however they or their folders move.
import system { Disks, FakeDisk }
import unix { FakeWatch, FileInfo, Watch }
import ../changes
import ../exclusion_model { Rules }
import ../net_model
import ../shell
import ./fakes { Meddler, Storm }
import ./histories {
  Commands, Observer, PlainCommands, Policy, Room, Spot, Steps, deep_tree, patterns_for, quiet_tree,
  script_of, some_tree,
}

with Fs, Disk, Disks, FileInfo, FileControl = FakeDisk.new(), Watch = FakeWatch.new()

// The answer has to be the same whether or not the tracker gets a turn after each command.
fn effect_excluding(patterns: Str, setup: Str, script: Str) -> Text {
  var tool = Tool.excluding(patterns, setup)
  keeps_up = each(false, true)
  for command in script.split(';') {
    shell.run(command)
    if keeps_up { tool.keep_up() }
  }

  answer = tool.ask()
  tool.expect_exact()
  expect tool.recheck() == ""
  answer
}

test effect_excluding {
  "*.o", "write a.o", "write a.o; write b.o; chmod 600 a.o; mv b.o c.o; rm a.o" => ""
  "*.o", "", "mkdir d; write d/a.o; write d/a.c"                      => "added d, added d/a.c"
  "*.tmp", "write a", "write a.tmp; mv a.tmp a"                       => "edited a"
  "*.tmp", "write a", "write a.tmp; swap a a.tmp"                     => "edited a"
  "*.tmp", "write a", "write a.tmp; swap a.tmp a"                     => "edited a"
  "*.tmp", "write a", "mv a a.tmp; open a.tmp; mv a.tmp a"            => "edited a"
  "*.tmp", "write a", "mv a a.tmp; mv a.tmp b"                        => "removed a, added b"
  "*.tmp", "write a; ln a a.tmp", "write a.tmp"                       => "edited a"
  "old/", "mkdir d; write d/f", "mv d old; write old/g"               => "removed d, removed d/f"
  "old/", "mkdir d; write d/f", "mv d old; open old/f; mv old d"      => "edited d/f"
  "old/ *.o", "mkdir old; write old/f; write old/f.o", "mv old new"   => "added new, added new/f"
  "old/", "mkdir old; write a; write old/b", "mv a old/a; mv old/b b" => "removed a, added b"
  "old/", "mkdir old; write a", "mv a old/a; open old/a; mv old/a a"  => "edited a"
  "old/", "mkdir old", "chmod 000 old"                                => ""
  "out/", "write out", "rm out; mkdir out; write out/f"               => "removed out"
  "out/", "mkdir out", "rm out; write out"                            => "added out"
  "out/", "write out", "write out; mv out a; mkdir out"               => "moved out a, edited a"
  "out/", "write out; mkdir d", "swap d out"                          => "removed d, moved out d"
  "* !*/ !*.c", "", "mkdir d; write d/a.c; write d/a.h; write e"      => "added d, added d/a.c"
}

test "an excluded folder isn't looked at, watched or listed, even by a recheck" {
  shell.set_up("mkdir build; mkdir build/d; write build/d/f")
  Fs.denied = ["tree/build"]  // A look would never come to an end.
  var tracker = Tracker.start("tree", "state", 1000, Patterns.of([each("build", "build/")]))
  expect tracker.catch_up(0s) is some(bookmark)
    and tracker.recheck(0s)
    and tracker.catch_up(0s) == bookmark
  expect Watch.add.calls.all(call => not "{call.args.path}".contains("build"))
}

test "an entry is excluded even if the listing doesn't give its kind" {
  shell.set_up("mkdir out; write a.o; write keep")
  names = ["out", "a.o", "keep"].map(name => unix.Entry { name: copy name.bytes, kind: :unknown })
  FileInfo.read_names.answer_next(:ok(names))
  FileInfo.read_names.answer_next(:ok([]))
  var tracker = Tracker.start("tree", "state", 1000, Patterns.of(["out/", "keep/", "*.o"]))
  expect tracker.catch_up(1s) is not none
  expect changes.listing(tracker.picture).map(entry => entry.path) == ["keep"]
}

test "nothing that happens inside an excluded folder is heard of, or changes the bookmark" (
  commands: Commands,
  was_included: Bool,
) {
  var tool = Tool.excluding("/src/gen/", "mkdir src; mkdir src/gen; mkdir src/gen/a; write src/f")
  if was_included {
    for script in ["mv src lib", "mv lib src"] {
      shell.run(script)
      _ = tool.ask()
    }
  }

  bookmark = tool.bookmark
  for command in commands { shell.run(command.script_in("src/gen/a")) }
  tool.tracker.events.sync()
  expect tool.tracker.events.take_events().all(event => event.name.is_empty())
  expect tool.recheck() == "" and tool.bookmark == bookmark
}

test "a watch that lands on an excluded folder is removed" {
  var tool = Tool.excluding("/b/", "mkdir b")
  shell.run("mkdir a")
  tool.tracker.next_round()
  tool.look_amid(swaps_around_watch("a"))
  tool.expect_exact_at_rest()
}

fn effect_of_moving(patterns: Str, script: Str) -> Text {
  effect_excluding(patterns, "mkdir lib; write lib/a; mkdir lib/gen; write lib/gen/x", script)
}

test effect_of_moving {
  "/src/gen/", "mv lib src"                              => "removed lib/gen, removed lib/gen/x, moved lib src"
  "/lib/gen/", "mv lib src"                              => "moved lib src, added src/gen, added src/gen/x"
  "/lib/gen/ /src/gen/", "mv lib src"                    => "moved lib src"
  "/src/gen/", "mv lib src; open src/gen/x; mv src lib"  => "edited lib/gen/x"
  "/src/gen/", "mv lib src; mv src/gen/x b"              => "removed lib/gen, removed lib/gen/x, moved lib src, added b"
  "/lib/gen/", "mv lib src; write src/gen/y; mv src lib" => ""
  "src/**/x", "mv lib src"                               => "removed lib/gen/x, moved lib src"
  "x !src/**/x", "mv lib src"                            => "moved lib src, added src/gen/x"
  "/new/*/a /lib/gen/x", "mkdir new; mv lib new/lib"     => "removed lib/a, moved lib new/lib, added new, added new/lib/gen/x"
}

test "what a move has brought in is followed from then on" {
  var tool = Tool.excluding("/src/gen/", "mkdir src; mkdir src/gen; write src/gen/x")
  shell.run("mv src pkg")
  _ = tool.ask()
  shell.run("write pkg/gen/x")
  expect tool.ask() == "edited pkg/gen/x"
}

test "a move that can't change what's excluded lists no folder" {
  var tool = Tool.excluding("*.o build/ /src/gen/", "mkdir lib; mkdir lib/gen")
  listings = FileInfo.read_names.calls.size
  shell.run("mv lib pkg")
  expect tool.ask() == "moved lib pkg" and FileInfo.read_names.calls.size == listings
}

test "an answer waits until a folder that has moved can be listed" {
  var tool = Tool.excluding("/lib/a", "mkdir lib; write lib/a")
  shell.run("mv lib src")
  for _ in 0..=calm_rounds { FileInfo.read_names.answer_next(:failed(:denied)) }
  expect tool.tracker.catch_up(0s) is none
  expect tool.ask() == "moved lib src, added src/a"
}

test "a listing is a walk's that skips what's excluded, however the tracker lags" (
  policy: Policy?,
  rules: Rules,
  has_links: Bool,
  steps: Steps,
) {
  var tool = Tool.start(quiet_tree(has_links), patterns: patterns_for(policy, rules))
  tool.expect_exact_through(steps)
}

test "what's excluded can change during a question or a recheck, near the limit on depth" (
  policy: Policy?,
  rules: Rules,
  room: Room,
  is_recheck: Bool,
  before: Commands,
  during: Commands,
  swaps: List<Bool>,
  batch: Batch,
) {
  var tool = Tool.start(deep_tree, room.bytes, patterns_for(policy, rules))
  shell.run(script_of(before))
  if is_recheck { tool.miss_events() }
  with Watch = Meddler.of(during, swaps) {
    _ = if is_recheck { tool.recheck(batch) } else { tool.ask() }
  }

  // Even an answer that was made amid changes has nothing that's excluded.
  expect tool.listing.all((path, details) => {
    not exclusion_model.is_excluded(tool.patterns, path, not details.kind.has_contents())
  })

  tool.expect_exact_at_rest()
}

test "what a move brought in before a question is in its answer, however busy the tree is" (
  policy: Policy,
  before: Commands,
  hidden: Spot,
  rounds: HiddenRounds,
) {
  var tool = Tool.excluding(policy.patterns, some_tree)
  shell.run(script_of(before))
  with Watch = Storm { hidden: ["tree/{hidden.path}"], rounds } { _ = tool.ask() }
  Fs.denied = []
  shell.run("rm noise")
  tool.expect_exact()
}

test "a tracker that keeps up gives exactly the net effect on what's included" (
  policy: Policy?,
  rules: Rules,
  commands: PlainCommands,
) {
  var tool = Tool.start(some_tree, patterns: patterns_for(policy, rules))
  var observer = Observer { patterns: tool.patterns }
  before = observer.look()
  for command in commands {
    shell.run(command.script())
    _ = observer.look()
    tool.keep_up()
    _ = tasks.sleep(departure_grace)
    tool.tracker.keep_up()
  }

  expect tool.ask() == net_model.net_effect(before, observer.look())
}
