// These tests run the real main, as a watcher and as its clients, on a simulated machine.
import json
import net
import tasks
import server/scenarios {
  CommandResult, HostProcess, becomes_true, main_host, remove_file, run_command, start_command,
  write_file,
}
import ./client_model { summary }
import ./protocol { Answer }

fn with_tree(scene: fn()) {
  scenarios.run(
    main,
    autostart: false,
    files: [("tree/a", "1"), ("tree/d/b", "22"), ("/proc/self/mountinfo", "")],
    scene,
  )
}

fn start_watcher(options: Str = "") -> HostProcess {
  process = start_command("watch tree --state state {options}")
  expect becomes_true(5s, () => process.stderr().contains("watching"))
  process
}

fn answer_to(command: Str, exit_code: Int = 0) -> Answer {
  result = run_command("{command} --state state")
  expect result.exit_code == exit_code and result.stderr == ""
  json.decode<Answer>(result.stdout)
}

fn new_bookmark() -> Text {
  :bookmark(given) = answer_to("bookmark") else panic("there's no bookmark")
  given.bookmark
}

fn changes_since(bookmark: Str) -> Text {
  :changes(changed) = answer_to("changes {bookmark}") else panic("there are no changes")
  summary(changed.changes.value)
}

test "a listing, and then the changes since it" with scenarios {
  with_tree(() => {
    _ = start_watcher()
    :listing(listed) = answer_to("list") else panic("there's no listing")
    expect listed.entries.map(entry => entry.path) == ["a", "d", "d/b"]

    remove_file("tree/a")
    write_file("tree/c", "333")
    write_file("tree/d/b", "4444")
    expect changes_since(listed.bookmark) == "removed a, added c, edited d/b"
  })
}

test "clients that ask at the same time each get their own earlier changes" with scenarios {
  with_tree(() => {
    _ = start_watcher()
    tasks.each_index(
      4,
      client => for turn in 0..3 {
        bookmark = new_bookmark()
        write_file("tree/{client}-{turn}", "")
        expect changes_since(bookmark).contains("added {client}-{turn}")
      },
    )
  })
}

test "a bookmark gets a rescan once its watcher has gone, and from the next one" with scenarios {
  with_tree(() => {
    first = start_watcher()
    bookmark = new_bookmark()
    first.signal(:kill)
    _ = first.wait_for_exit(1s)
    expect answer_to("changes {bookmark}", exit_code: 3) is :rescan(_)
    expect answer_to("list", exit_code: 1) is :error(_)

    _ = start_watcher()
    expect changes_since(new_bookmark()) == ""
    expect answer_to("changes {bookmark}", exit_code: 3) is :rescan(_)
  })
}

test "the journal keeps to the limit that it's given" with scenarios {
  with_tree(() => {
    _ = start_watcher("--journal-limit 1")
    bookmark = new_bookmark()
    write_file("tree/x", "")
    expect changes_since(bookmark) == "added x"
    write_file("tree/y", "")
    expect answer_to("changes {bookmark}", exit_code: 3) is :rescan(_)
  })
}

test "any question can have the tree rechecked, and every bookmark gains by it" with scenarios {
  with_tree(() => {
    _ = start_watcher()
    bookmark = new_bookmark()
    main_host().edit_disk(disk => { disk.files["tree/d/b"] = [] })  // This isn't reported.
    expect changes_since(bookmark) == ""
    _ = answer_to("{each("bookmark", "list", "changes {bookmark}")} --recheck")
    expect changes_since(bookmark) == "edited d/b"
    expect run_command("watch tree --recheck --state state").exit_code == 2
  })
}

test "a question to a stopped watcher is refused after ten minutes" with scenarios {
  with_tree(() => {
    watching = start_watcher()
    bookmark = new_bookmark()
    watching.signal(:stop)
    write_file("tree/c", "")
    asking = start_command("changes {bookmark} --state state")
    expect asking.wait_for_exit(599s) is none and asking.wait_for_exit(2s) == 3
    expect asking.stdout().contains("timed out")

    watching.signal(:cont)
    expect changes_since(bookmark) == "added c"
  })
}

test "a question that timed out before it was read leaves no trace" with scenarios {
  with_tree(() => {
    watching = start_watcher("--journal-limit 1")
    bookmark = new_bookmark()
    watching.signal(:stop)
    write_file("tree/c", "")
    main_host().edit_disk(disk => { disk.files["tree/d/b"] = [] })  // A recheck would find this.
    question = "{each("bookmark", "list", "changes {bookmark}")} {each("", "--recheck")}"
    expect run_command("{question} --timeout 1 --state state").stdout.contains("timed out")

    watching.signal(:cont)
    _ = tasks.sleep(1s)
    write_file("tree/c", "333")
    expect changes_since(bookmark) == "added c"
  })
}

type Pause = Int where 0 <= it <= 3  // in units of 0.7 s
type Pauses = List<Pause> where it.size <= 4

const slow_answer = "\{\"answer\":\"bookmark\",\"bookmark\":\"b\"\}\n"

// Sends a byte of its answer after each pause, then perhaps the rest, and never hangs up.
fn slow_watcher(pauses: Pauses, finishes: Bool) -> u8 {
  {
    listener = net.listen_at("state/socket")
    :ok(client) = listener.next_client() else return 1
    for at, pause in pauses {
      _ = tasks.sleep(700ms * pause)
      client.add(slow_answer.bytes[at..at + 1])
    }

    if finishes { client.add(slow_answer.bytes[pauses.size..]) }
    _ = tasks.sleep(forever)
  } catch _ {
    return 1  // The client has gone.
  }

  0
}

test "a question ends in time, with all of its answer or none" (pauses: Pauses, finishes: Bool)
    with scenarios {
  scenarios.run(
    main,
    autostart: false,
    files: [("state/lock", "")],
    other_programs: _ => slow_watcher(pauses, finishes),
    () => {
      _ = start_command("", program: "slow")
      _ = tasks.sleep(100ms)
      asking = start_command("bookmark --timeout 2 --state state")
      exit_code = asking.wait_for_exit(2.2s)
      if finishes and 700ms * pauses.sum() < 2s {
        expect exit_code == 0 and asking.stdout() == slow_answer
      } else {
        expect exit_code == 1
          and json.decode<Answer>(asking.stdout()) is :error(refusal)
          and refusal.reason.contains("timed out")
      }
    },
  )
}

test "a timeout is a whole number of seconds, from 1 up" with scenarios {
  with_tree(() => {
    _ = start_watcher()
    for wrong in ["0", "-1", "soon", "1.5", "1s"] {
      expect run_command("list --timeout {wrong} --state state").exit_code == 2
    }

    expect run_command("watch tree --timeout 1 --state other").exit_code == 2
    expect answer_to("bookmark --timeout {each(1, Int.max_value())}") is :bookmark(_)
  })
}

test "a watcher that can't start says why" with scenarios {
  with_tree(() => {
    _ = start_watcher()
    (arguments, message) = each(
      ("tree --state state", "another watcher is using"),
      ("tree --state tree/d/state", "can't be inside the tree"),
      ("tree/d --state tree", "can't be inside the state folder"),
      ("missing --state other", "no such file or folder"),
      ("tree/a --state other", "folder"),
    )

    result = run_command("watch {arguments}")
    expect result.exit_code == 1 and result.stderr.contains(message)
    expect run_command("watch tree --state other --journal-limit -1").exit_code == 2
  })
}

fn listed_paths(options: Str = "") -> List<Text> {
  :listing(listed) = answer_to("list {options}") else panic("there's no listing")
  listed.entries.map(entry => entry.path)
}

test "patterns count in their order, after those of a file that's read once" with scenarios {
  with_tree(() => {
    for name in ["#a", "a.o", "keep.o", "-x"] { write_file("tree/{name}", "") }
    write_file("rules", "#a\n\n*.o\n/d")
    _ = start_watcher(
      "--exclude !keep.o --exclude !a --exclude-from rules --exclude a --exclude -x"
    )
    expect listed_paths() == ["#a", "keep.o"]
    write_file("rules", "")
    expect listed_paths("--recheck") == ["#a", "keep.o"]

    // They outlast a walk after the watcher has lost track.
    bookmark = new_bookmark()
    write_file("/proc/self/mountinfo", "2 1 8:1 / /here/tree rw - ext4 disk rw\n")
    expect answer_to("changes {bookmark}", exit_code: 3) is :rescan(_)
    expect listed_paths() == ["#a", "keep.o"]
  })
}

test "a watcher doesn't start with patterns that it can't use" with scenarios {
  with_tree(() => {
    write_file("rules", "*.o\n*.[ch]\n")
    write_file("fine", "*.o\n")
    (arguments, exit_code, message) = each(
      ("--exclude=", 2, "''"),
      ("--exclude a --exclude a//b", 2, "'a//b'"),
      ("--exclude-from rules", 2, "'*.[ch]'"),
      ("--exclude-from fine --exclude-from fine", 2, "once"),
      ("--exclude-from missing", 1, "missing"),
      ("--exclude-from tree", 1, "folder"),
    )

    result = run_command("watch tree --state state {arguments}")
    expect result.exit_code == exit_code and result.stderr.contains(message)
    expect scenarios.read_file("state/lock") is none
    expect run_command("list --exclude a --state state").exit_code == 2
  })
}

test "a listing can be of one folder, even straight after the watcher lost track" with scenarios {
  with_tree(() => {
    for path in ["d/e/f", "d2/g", "-x/h"] { write_file("tree/{path}", "") }
    _ = start_watcher()
    if each(false, true) {
      write_file("/proc/self/mountinfo", "2 1 8:1 / /here/tree rw - ext4 disk rw\n")
    }

    expect listed_paths("--under d {each("", "--recheck")}") == ["d/b", "d/e", "d/e/f"]
    expect listed_paths("--under d/e/") == ["d/e/f"] and listed_paths("--under -x") == ["-x/h"]
    for path in ["a", "a/b", "missing", "d*", "e"] { expect listed_paths("--under {path}") == [] }
  })
}

test "--under takes one path below the tree, and only where there are entries to name"
    with scenarios {
  with_tree(() => {
    _ = start_watcher()
    for command in [
      "list --under=",
      "list --under /d",
      "list --under d/../a",
      "list --under d --under d",
      "changes b --under .",
      "changes b --under d --under a",
      "bookmark --under d",
      "watch tree --under d",
    ] {
      result = run_command("{command} --state state")
      expect result.exit_code == 2 and result.stdout == "" and result.stderr.contains("--under")
    }
  })
}

test "tools that ask about their own folders at once are told only of those" with scenarios {
  with_tree(() => {
    for tool in 0..3 { write_file("tree/{tool}/kept", "") }
    _ = start_watcher()
    start = new_bookmark()
    tasks.each_index(
      3,
      tool => for turn in 0..2 {
        bookmark = new_bookmark()
        write_file("tree/{tool}/{turn}", "")
        expect changes_since("{bookmark} --under {tool}") == "added {tool}/{turn}"
      },
    )

    expect changes_since(start)
      == "added 0/0, added 0/1, added 1/0, added 1/1, added 2/0, added 2/1"
  })
}

test "the help says that just --exclude can be repeated" with scenarios {
  with_tree(() => {
    (command, expected) = each(("watch", "--exclude"), ("list", ""), ("changes", ""))
    help = run_command("{command} --help")
    expect help.exit_code == 0 and help.stderr == ""
    repeatable = help.stdout.lines().filter(line => line.contains("can be repeated"))
    expect repeatable.map(line => line.words().first() else "").join(" ") == expected
  })
}

test "the help says which options are given only once" with scenarios {
  with_tree(() => {
    (command, option) =
      each(("watch", "--exclude-from"), ("list", "--under"), ("changes", "--under"))
    help = run_command("{command} --help").stdout
    expect help.lines()
      .any(line => line.words().first() == option and line.ends_with("(only once)"))
  })
}

test "an option that the help says can be repeated isn't refused for that" with scenarios {
  with_tree(() => {
    command = each("watch missing", "bookmark", "list", "changes b")
    for line in run_command("{command} --help").stdout.lines() {
      option = line.words().first_where(word => word.starts_with("--")) else continue
      if line.contains("repeated") {
        expect run_command("{command} {option} 1 {option} 2 --state state").exit_code != 2
      }
    }
  })
}
