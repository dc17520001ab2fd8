// One connection to the daemon, as the commands use it.
import net
import streams
import system
import tasks
import ./protocol { Reply, Request }
import ./refusal { Refusal }

// A script may run its first command just after it has put the daemon in the background.
const startup_wait = 5s

pub type Client { socket: net.Conn, lines: streams.LineReader }

// Why a command got no answer that it could use.
pub type RequestError = unreachable(Text) | disconnected | bad_reply | refused(Refusal)

pub fn RequestError.describe(self) -> Text {
  match self {
    :unreachable(why) => "can't reach the daemon: {why}"
    :disconnected => "the daemon closed the connection"
    :bad_reply => "the daemon's reply makes no sense"
    :refused(refusal) => refusal.explanation
  }
}

pub fn connect(path: Path, patience: Duration = startup_wait) -> Client {
  deadline = Clock.monotonic() + patience
  loop {
    socket = net.connect_at(path) catch e {
      if Clock.monotonic() < deadline and tasks.sleep(10ms) is :woke { continue }
      fail RequestError.unreachable("{e}")
    }

    return Client { socket, lines: streams.LineReader.new(system.no_limit) }
  }
}

// Waits for the reply for as long as it takes. It fails if that's a refusal.
pub fn Client.ask(edit self, request: Request) -> Reply {
  // A daemon that has no room may have said so and hung up by now, so it's the read that decides.
  @socket.add(protocol.format_request(request)) catch _ { Net.shutdown(@socket) }
  @read_reply()
}

// Withdraws the request that's waiting, and returns its reply if the daemon had given one.
pub fn Client.give_up(edit self) -> Reply? {
  Net.shutdown(@socket)
  @read_reply() catch _ { none }
}

fn Client.read_reply(edit self) -> Reply {
  has_line = @socket.next_line(edit @lines) catch _ { fail RequestError.disconnected }
  if not has_line { fail RequestError.disconnected }
  reply = protocol.parse_reply(@lines.line()) else fail RequestError.bad_reply
  if reply is :error(refusal) { fail RequestError.refused(refusal) }
  reply
}
