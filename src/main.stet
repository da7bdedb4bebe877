// since watch TREE --state DIR [--journal-limit N] [--exclude PATTERN]... [--exclude-from FILE]
// since bookmark | list | changes BOOKMARK --state DIR [--recheck] [--timeout SECONDS]
// list and changes also take [--under PATH]
import cli
import io
import system
import ./client
import ./patterns { Patterns }
import ./protocol { Question, Request }
import ./service
import ./state_folder { StateFolder }
import ./subfolder { Subfolder }
import ./tracker { Tracker }
import ./tree { Tree }
import ./watcher

const wrong_path: LogLine =
  "--under has to be a path below the tree, with no leading / and no part that's empty, . or .."

// No other code changes a file.
claim never uses files except [
  files.read,
  StateFolder.lock,
  StateFolder.write_marker,
  StateFolder.remove_old_markers,
]

// No other code gives a bookmark, so there's none until the first walk has been finished.
claim never uses Tree.bookmark except [Tracker.catch_up]

// Tells what has changed in a folder tree since a bookmark. Each answer is a line of JSON, and the
// exit code is 3 if it's a demand to rescan.
data Since {
  state: cli.File,  // the watcher's own folder, apart from the tree
  command: Command,
}

type Command =
  | watch(tree: cli.File, Watch)          // watch a tree, and answer the other commands
  | bookmark(Ask)                         // get a bookmark
  | list(Ask, Narrow)                     // get a bookmark, and the listing at it
  | changes(bookmark: Text, Ask, Narrow)  // get the net changes since a bookmark, and a new one

data Watch {
  journal_limit: Size = 1_000_000,  // the most changed entries to remember
  exclude: List<cli.AnyText>,  // leave out what matches, or with a leading ! take it back in
  exclude_from: OneFile,  // a file with a pattern on each line, which come before the others
}

data Ask {
  recheck: Bool,  // first compare the whole tree with the disk, for what Linux doesn't report
  timeout: Seconds = 600,  // how long to wait for the whole answer
}

type Seconds = Int where it >= 1

data Narrow {
  under: OnePath,  // only what's inside this one folder of the tree, such as docs/sub
}

// A plain option would let a second value silently take the first one's place, so these are lists.
// List each option of such a type in `single_options`, or its help will say that it can be
// repeated.
type OneFile = List<cli.File> where it.size <= 1, "can only be given once"
type OnePath = List<cli.AnyText> where it.size <= 1, "can only be given once"

const single_options = ["--exclude-from", "--under"]

fn Narrow.path(self) -> Text? { @under.first()?.text() }

Since is cli.Cli { state as "-s --state DIR", command as "COMMAND" }

Watch is cli.Cli {
  journal_limit as "--journal-limit N",
  exclude as "--exclude PATTERN",
  exclude_from as "--exclude-from FILE"
}

Ask is cli.Cli { timeout as "--timeout SECONDS" }
Narrow is cli.Cli { under as "--under PATH" }

fn main() -> u8 {
  Since { state, command } = cli.read<Since>("since", prints_help: false) catch e {
    return if e.reason is :help { print_help(e.help) } else { cli.report(e) }
  }

  match command {
    :watch(tree, options) => watch(tree.path(), state.path(), options)
    :bookmark(options) => ask(state.path(), :bookmark, options)
    :list(options, narrow) => ask(state.path(), :list, options, narrow.path())
    :changes(bookmark, options, narrow) =>
      ask(state.path(), :changes(bookmark), options, narrow.path())
  }
}

// std/cli says that any list can be repeated, even one that's there to refuse a second value.
fn print_help(lines: [LogLine]) -> u8 {
  for line in lines {
    text = line.unquoted()
    is_single = text.words().first() is some(option) and single_options.has(option)
    Console.print(if is_single { text.replace("(can be repeated)", "(only once)") } else { text })
  }

  0
}

fn watch(root: Path, state: Path, options: Watch) -> u8 {
  texts = pattern_texts(options) catch e { return io.report(1, "since: {e}") }
  patterns = Patterns.of(texts) catch e { return io.report(2, "since: {e}") }
  service.run(watcher.Options {
    root,
    state,
    journal_limit: options.journal_limit,
    patterns,
  }) catch e {
    return io.report(1, "since: {e}")
  }

  0
}

fn pattern_texts(options: Watch) -> List<Text> {
  var texts = List<Text>()
  for file in options.exclude_from {
    contents = io.reader(file.path()).read_all()  // It may be a pipe.
    for line in contents.split('\n') {
      if not line.is_empty() and not line.starts_with("#") {
        texts.push(system.decode_file_name(line))
      }
    }
  }

  texts + options.exclude.map(pattern => pattern.text())
}

fn ask(state: Path, question: Question, options: Ask, under: Text? = none) -> u8 {
  var request = Request { question, is_recheck: options.recheck }
  if under is some(path) {
    request.under = Subfolder.read(path) else return cli.report(cli.invalid("since", wrong_path))
  }

  reply = client.ask(state, request, Duration.from_seconds(options.timeout))
  io.write_stdout(reply.line) catch e { return io.report(1, "since: the answer was lost: {e}") }
  reply.exit_code
}
