// The watcher's socket. One loop serves every client and follows the tree, so a client that's slow
// to ask or to read holds nobody up.
import conns { Conns }
import error
import net
import sockets { Sockets }
import tasks
import unix { Process }
import ./protocol { Answer, Refusal }
import ./state_folder { StateFolder }
import ./watcher { Options, Watcher }

// No command line can hold a bookmark and a path that make a question this long.
const max_question_bytes = 2 << 20

const limits = conns.Limits {
  max_unsent_bytes: 0,  // A client is sent one answer, which may be of any size.
  max_connections: 256,
  idle_timeout: 10m,
  write_timeout: 10m,
}

type Clients {
  connections: Conns<Int> = Conns<Int>.new(limits),
  unfinished: Map<Int, List<u8>> = Map(),  // what has arrived of each question
  count: Int = 0,
}

// Watches the tree and answers clients, until the process is ended.
pub fn run(options: Options) {
  claim before net.listen_at(_) { StateFolder.lock returned some(_) }

  state = StateFolder { path: options.state, tree: options.root }
  _lock = state.lock() else fail error.other("another watcher is using {options.state}")

  // A client that comes during the first walk waits for it.
  listener = net.listen_at(protocol.socket_in(options.state))
  var watching = Watcher.start(options), clients = Clients {}
  Log.line("since: watching {options.root}")

  while not tasks.is_canceled() {
    tasks.cancel_when_with(
      edit clients.connections,
      () => watching.wait(),
      (edit connections) => connections.wait_and_accept([listener.id()]),
    )

    watching.keep_up()
    while clients.connections.next() is some(event) { clients.handle(event, edit watching) }
  }
}

fn Clients.handle(edit self, take event: conns.Event<Int>, edit watching: Watcher) {
  claim before Conns.add(_, _, _) { may_ask returned true }

  match take event {
    :accepted(connection, _) => {
      @count += 1
      if may_ask(connection) and @connections.add(@count, connection) { @unfinished[@count] = [] }
    }
    :data(client, bytes) => {
      edit received = @unfinished.get(client) else return  // It has had its answer.
      received.extend(bytes)
      if not bytes.has('\n') and received.size <= max_question_bytes { return }
      line = match protocol.request_in(received) {
        some(request) => watching.answer(request)
        none => Answer.error(Refusal { reason: "that isn't a question" }).line()
      }

      _ = @connections.send(client, line)  // It fails only if the client has gone.
      @finish(client)
    }
    :read_closed(client) => @finish(client)
    :closed(client, _) => _ = @unfinished.swap_remove(client)
    :writable(_) => {}
  }
}

fn Clients.finish(edit self, client: Int) {
  if @unfinished.swap_remove(client) is not none { @connections.close(client) }
}

// An answer names files that other users may have no right to see.
fn may_ask(connection: net.Conn) -> Bool {
  claim if result {
    any Sockets.peer_credentials(_) returned :known(peer) {
      peer.user == 0 or any Process.user() returned own { peer.user == own }
    }
  }

  Sockets.peer_credentials(connection) is :known(peer) and is_trusted(peer.user, Process.user())
}

fn is_trusted(user: Int, own_user: Int) -> Bool { user == own_user or user == 0 }

test is_trusted {
  1000, 1000 => true
  0, 1000    => true
  1001, 1000 => false
  1000, 0    => false
}
