// Puts one question to a running watcher.
import error
import json { Json }
import net { Net }
import tasks
import ./protocol { Request }

table Outcome | exit_code: u8 {
  bookmark    | 0
  listing     | 0
  changes     | 0
  error       | 1
  rescan      | 3
}

data Envelope is Json { answer: Outcome }

pub data Reply { line: List<u8>, exit_code: u8 }

// Returns the watcher's whole answer, or else a refusal. Nothing is passed on until all of it has
// arrived, so a watcher that dies halfway can't leave a tool with part of one.
pub fn ask(state: Path, request: Request, timeout: Duration) -> Reply {
  tasks.limit_waits(timeout, () => exchange(state, request)) catch e {
    why = if e.cause is :timed_out { "it timed out after {timeout.seconds()} s" } else { "{e}" }
    refusal = protocol.refuse(request.question, "no answer from the watcher: {why}")
    whole_reply(refusal.line().into_bytes()) else panic("a refusal is an answer")
  }
}

fn exchange(state: Path, request: Request) -> Reply {
  // If the watcher's queue of clients is full, `connect_at` would give up after 10 s.
  connection = net.connect_within(net.socket_at(protocol.socket_in(state)), 0, forever)
  connection.add(request.line())
  receive(connection) catch e {
    _ = Net.write_some(connection, protocol.withdrawal)  // It fails if the watcher has gone.
    fail e
  }
}

fn receive(connection: net.Conn) -> Reply {
  var received = List<u8>()
  while not received.ends_with("\n") and connection.next() is some(chunk) { received.extend(chunk) }
  whole_reply(received) else fail error.other("it hung up")
}

fn whole_reply(take line: List<u8>) -> Reply? {
  if not line.ends_with("\n") { return none }
  envelope = try json.try_decode<Envelope>(try line.utf8())
  Reply { line, exit_code: envelope.answer.exit_code }
}

test "an answer that's cut off anywhere isn't one" {
  line = protocol.refuse(:changes("b"), "why").line().into_bytes()
  expect whole_reply(line)?.exit_code == 3
  expect whole_reply(line[..each(0..line.size)]) is none
}
