// Events become the net effect, however late the tracker reads them.
import file_details
import sim
import system { Disks, FakeDisk }
import unix { FakeWatch, FileInfo, Watch }
import ../net_model
import ../shell
import ./histories { Observer, PlainCommands, Steps, quiet_tree, some_tree }

with Fs, Disk, Disks, FileInfo, FileControl = FakeDisk.new(), Watch = FakeWatch.new()

// The tracker gets no turn while the script runs, so all of its events are out of date.
fn net_effect(setup: Str, script: Str) -> Text {
  var tool = Tool.start(setup)
  shell.run(script)
  answer = tool.ask()
  tool.expect_exact()
  expect tool.ask() == ""
  answer
}

test net_effect {
  "write a", "mv a b; mv b a"                            => ""
  "write a; write b", "mv a t; mv b a; mv t b"           => "moved a b, moved b a"
  "write a", "mv a b; mv b c; mv c d; mv d e; mv e f"    => "moved a f"
  "mkdir d", "write d/a; mv d/a b; rm b"                 => ""
  "write a", "mv a b; write b; mv b c"                   => "moved a c, edited c"
  "write a", "save a"                                    => "edited a"
  "write a", "chmod 600 a"                               => "edited a"
  "mkdir d; write d/a", "write d/a; mv d e; write e/b"   => "moved d e, added e/b, edited e/a"
  "", "mkdir d; mkdir d/e; write d/e/a"                  => "added d, added d/e, added d/e/a"
  "mkdir d; write d/a", "mv d ../outside/d; write ../outside/d/b" => "removed d, removed d/a"
  "mkdir ../outside/d; write ../outside/d/a", "mv ../outside/d d" => "added d, added d/a"
  "mkdir d; write d/a", "mkdir new; mv d new/d"          => "moved d new/d, added new"
  "write a", "mkdir new; mv a new/a"                     => "moved a new/a, added new, edited new/a"
  "write a", "mkdir new; mv a new/a; write new/a"        => "removed a, added new, added new/a"
  "mkdir d; mkdir e; write d/a", "swap d e"              => "moved d e, moved e d"
  "write a; ln a b", "write a; rm a"                     => "removed a, edited b"
  "write a", "ln a b; write b"                           => "added b, edited a"
  "write a; ln a ../outside/a", "write ../outside/a"     => "edited a"
  "write a", "open a"                                    => "edited a"
  "write a; ln a b", "open b"                            => "edited a, edited b"
  "write a; ln a b", "mkdir new; mv a new/a; open new/a" => "moved a new/a, added new, edited b, edited new/a"
  "write a", "open t; rm t"                              => ""
  "write a; ln a b", "chmod 600 b"                       => "edited a, edited b"
}

test "a rename that the disk shows before its event is read is still one move" {
  var tool = Tool.start("write a")
  shell.run("mv a b")
  tool.tracker.next_round()
  shell.run("mv b c")
  _ = tool.tracker.examine_marks()
  _ = tool.tracker.examine_marks()
  expect tool.ask() == "moved a c"
}

test "a new owner is an edit" {
  var tool = Tool.start("write a")
  file_details.chown("tree/a", 1001, 1002)
  expect tool.ask() == "edited a"
  expect tool.listing["a"] is Details { user: 1001, group: 1002, .. }
}

test "a link that's replaced by one with the same inode, size and time is an edit" {
  sim.set_max_delay(0ms)  // So both links are made within one tick of the clock.
  var tool = Tool.start("")
  file_details.make_symlink("a", "tree/link")
  _ = tool.ask()
  before = tool.listing["link"]
  io.remove("tree/link")
  file_details.make_symlink("b", "tree/link")
  expect tool.ask() == "edited link" and tool.listing["link"] == before
}

test "a tracker that keeps up gives exactly the net effect" (commands: PlainCommands) {
  var tool = Tool.start(some_tree), observer = Observer {}
  before = observer.look()
  for command in commands {
    shell.run(command.script())
    _ = observer.look()
    tool.keep_up()
  }

  expect tool.ask() == net_model.net_effect(before, observer.look())
}

test "a tool's listing matches the disk, however the tracker lags" (has_links: Bool, steps: Steps) {
  var tool = Tool.start(quiet_tree(has_links))
  tool.expect_exact_through(steps)
}
