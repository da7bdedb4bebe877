// since watch TREE --state DIR [--journal-limit N]
// since bookmark | list | changes BOOKMARK --state DIR [--recheck] [--timeout SECONDS]
import cli
import io
import ./client
import ./protocol { Question, Request }
import ./service
import ./state_folder { StateFolder }
import ./watcher

// No other code changes a file.
claim never uses files except [
  files.read,
  StateFolder.lock,
  StateFolder.write_marker,
  StateFolder.remove_old_markers,
]

// Tells what has changed in a folder tree since a bookmark. Each answer is a line of JSON, and the
// exit code is 3 if it's a demand to rescan.
data Since {
  state: cli.File,  // the watcher's own folder, apart from the tree
  command: Command,
}

type Command =
  | watch(tree: cli.File, Watch)  // watch a tree, and answer the other commands
  | bookmark(Ask)                 // get a bookmark
  | list(Ask)                     // get a bookmark, and the listing at it
  | changes(bookmark: Text, Ask)  // get the net changes since a bookmark, and a new one

data Watch {
  journal_limit: Size = 1_000_000,  // the most changed entries to remember
}

data Ask {
  recheck: Bool,  // first compare the whole tree with the disk, for what Linux doesn't report
  timeout: Seconds = 600,  // how long to wait for the whole answer
}

type Seconds = Int where it >= 1

Since is cli.Cli { state as "-s --state DIR", command as "COMMAND" }
Watch is cli.Cli { journal_limit as "--journal-limit N" }
Ask is cli.Cli { timeout as "--timeout SECONDS" }

fn main() -> u8 {
  Since { state, command } = cli.read<Since>("since") catch e { return cli.report(e) }
  match command {
    :watch(tree, Watch { journal_limit }) => {
      options = watcher.Options { root: tree.path(), state: state.path(), journal_limit }
      service.run(options) catch e { return io.report(1, "since: {e}") }
      0
    }
    :bookmark(options) => ask(state.path(), :bookmark, options)
    :list(options) => ask(state.path(), :list, options)
    :changes(bookmark, options) => ask(state.path(), :changes(bookmark), options)
  }
}

fn ask(state: Path, question: Question, options: Ask) -> u8 {
  request = Request { question, is_recheck: options.recheck }
  reply = client.ask(state, request, Duration.from_seconds(options.timeout))
  io.write_stdout(reply.line) catch e { return io.report(1, "since: the answer was lost: {e}") }
  reply.exit_code
}
