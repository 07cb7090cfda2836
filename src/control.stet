// The Unix socket between the crew's commands and the recorder. A caller sends one line of JSON,
// gets one back, and is disconnected.
import conns { Conns }
import error
import json
import net
import sockets { Sockets }
import streams
import system
import tasks
import unix { Process }
import ./desk { Reply, Request }

// Linux allows no longer command line.
const max_request_bytes = 8 << 20

// Longer than the recorder lets an order wait, so that none begins after its caller has given up.
const patience = 30s

// Nothing was sent.
pub data NotRunning { cause: error.Error }

// The recorder may or may not have acted on the request.
pub data NoReply {}

pub fn call(folder: Path, request: Request) -> Reply {
  connection = net.connect_at("{folder}/socket") catch cause { fail NotRunning { cause } }
  var lines = streams.LineReader.new(system.no_limit)
  has_line = tasks.limit_waits(patience, () => {
    connection.add("{json.encode(request)}\n")
    connection.next_line(edit lines)
  }) catch _ {
    fail NoReply {}
  }

  if not has_line { fail NoReply {} }
  json.decode<Reply>(lines.line()) catch _ { fail NoReply {} }
}

pub type Caller = Int

// The recorder's end. It never waits for one caller, so a stuck one can't stop the recording.
pub unique type Switchboard {
  listener: net.Conn,
  callers: Conns<Caller>,
  received: Map<Caller, List<u8>> = Map(),  // For each caller whose request isn't whole yet.
  latest: Caller = 0,
}

// Call this only with the journal locked, since it replaces the socket that an earlier run left.
pub fn Switchboard.open(folder: Path) -> Switchboard {
  limits = conns.Limits {
    max_unsent_bytes: 1 << 20,
    max_connections: 64,
    idle_timeout: 10s,
    write_timeout: patience,
  }

  Switchboard { listener: net.listen_at("{folder}/socket"), callers: Conns<Caller>.new(limits) }
}

// Waits until `next` may have a request, or the time is up.
pub fn Switchboard.wait(edit self, time: Duration) {
  tasks.limit_waits(time, () => @callers.wait_and_accept([@listener.id()]))
}

pub fn Switchboard.next(edit self) -> (Caller, Request)? {
  claim never uses Conns.add except [Switchboard.admit]

  while @callers.next() is some(event) {
    match take event {
      :accepted(connection, _) => @admit(connection)
      :data(caller, bytes) => if @receive(caller, bytes) is some(request) {
        return (caller, request)
      }
      :read_closed(caller) => if @received.has(caller) { @callers.abort(caller) }
      :closed(caller, _) => _ = @received.swap_remove(caller)
      :writable(_) => {}
    }
  }

  none
}

pub fn Switchboard.reply(edit self, caller: Caller, reply: Reply) {
  // A caller who has gone can learn the outcome from `status`.
  _ = @callers.send(caller, "{json.encode(reply)}\n")
  @callers.close(caller)
}

// The kernel says who is calling, so this holds whatever the folder's permissions are.
fn Switchboard.admit(edit self, take connection: net.Conn) {
  claim before Conns.add(_, _, _) {
    last Sockets.peer_credentials returned :known(caller)
      and (caller.user == 0 or Process.user returned caller.user)
  }

  :known(peer) = Sockets.peer_credentials(connection) else return
  if peer.user != Process.user() and peer.user != 0 { return }

  @latest += 1
  if @callers.add(@latest, connection) { @received[@latest] = [] }
}

fn Switchboard.receive(edit self, caller: Caller, bytes: [u8]) -> Request? {
  edit line = try @received.get(caller)
  line.extend(bytes)
  if not bytes.has('\n') and line.size <= max_request_bytes { return none }

  request = if line.utf8() is some(text) { json.try_decode<Request>(text) } else { none }
  _ = @received.swap_remove(caller)
  if request is none {
    @reply(caller, :refused("the recorder doesn't understand that request"))
  }

  request
}
