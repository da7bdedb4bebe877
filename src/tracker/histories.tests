// Small trees, and the commands, patterns and limits that the tracker's tests generate for them.
import ../exclusion_model { Rules }
import ../net_model { Item, Snapshot }
import ../shell

pub const some_tree = "mkdir a; mkdir b; mkdir a/a; write a/b; write a/a/a; write b/a"
pub const linked_tree = "{some_tree}; ln a/b c; ln b/a ../outside/a"
pub const deep_tree = "{some_tree}; mkdir a/a/d; mkdir a/a/d/d; mkdir b/ddd; write b/ddd/f"

// A tree with some entries that no command names, so no answer may.
pub fn quiet_tree(has_links: Bool) -> Text {
  untouched = "write quiet; mkdir quiet.d; write quiet.d/quiet"
  "{if has_links { linked_tree } else { some_tree }}; {untouched}"
}

pub table Spot | path: Str {
  a            | "a"
  b            | "b"
  c            | "c"
  a_a          | "a/a"
  a_b          | "a/b"
  b_a          | "b/a"
  c_a          | "c/a"
  a_a_a        | "a/a/a"
  outside      | "../outside/a"
}

pub type Verb = mkdir | write | save | rm
pub type PairVerb = mv | swap
pub type Command = one(Verb, Spot) | chmod(is_open: Bool, Spot) | two(PairVerb, Spot, Spot)
pub type Commands = List<Command> where it.size <= 24

pub fn Command.script(self) -> Text {
  match self {
    :one(verb, spot) => "{verb.name} {spot.path}"
    :chmod(is_open, spot) => "chmod {if is_open { "700" } else { "600" }} {spot.path}"
    :two(verb, first, second) => "{verb.name} {first.path} {second.path}"
  }
}

pub fn Command.script_in(self, folder: Str) -> Text {
  words = @script().words().map(word => Text(word))
  first_path = if self is :chmod(_, _) { 2 } else { 1 }
  (words[..first_path] + words[first_path..].map(path => "{folder}/{path}")).join(" ")
}

pub fn script_of(commands: [Command]) -> Text {
  commands.map(command => command.script()).join("; ")
}

// The tracker reads its events and looks at the disk at any point among the changes.
pub type Turn = read_events | look | keep_up | ask
pub type Step<Change> = change(Change) | turn(Turn)
pub type Steps = List<Step<Command>> where it.size <= 48

pub fn ending_in_a_question<Change: Copy>(steps: [Step<Change>]) -> List<Step<Change>> {
  steps + [Step<Change>.turn(:ask)]
}

// Tells the entries on the disk apart, if it's shown the disk after each command. An inode's number
// may be used again, but not by the command that frees it.
pub data Observer { latest: Snapshot = Map(), count: Int = 0, patterns: List<Text> = [] }

pub fn Observer.look(edit self) -> Snapshot {
  known = Map.of(@latest.values(), item => (item.details.inode, item.identity))
  @latest.clear()
  for path, details in shell.walk(patterns: @patterns) {
    @count += 1
    @latest[path] = Item { identity: known.get(details.inode) else @count, details }
  }

  @latest
}

// NOTES.md allows more than the net effect after a swap, and for a folder that can't be read.
pub type PlainCommand = one(Verb, Spot) | mv(Spot, Spot)
pub type PlainCommands = List<PlainCommand> where it.size <= 16

pub fn PlainCommand.script(self) -> Text {
  match self {
    :one(verb, spot) => Command.one(verb, spot).script()
    // What leaves the tree is let go, so it's never brought back.
    :mv(from, to) => "mv {from.path} {if to is :outside { "../outside/b" } else { to.path }}"
  }
}

// The paths here have odd sizes. The fake refuses a watch exactly at the limit, though Linux takes
// it, so test/deep.py tries that.
pub table Room | bytes: Int {
  one_level    | 2
  two_levels   | 4
  three_levels | 6
}

// Most generated rules exclude nearly everything, so these are tried too. Under each, many of the
// commands' moves change what's excluded.
pub table Policy | patterns: Str {
  one_path       | "/a/a"
  one_folder     | "/b/a/ /c/b"
  by_kind        | "b/ !/b"
  files_only     | "a !a/"
  below_one      | "b/**/a"
  taken_back     | "*/a !/a/a/ !c/**/a"
  pairs          | "**/a/a c/"
}

pub fn patterns_for(policy: Policy?, rules: Rules) -> List<Text> {
  chosen = policy else return exclusion_model.spell(rules)
  chosen.patterns.words().map(word => Text(word))
}
