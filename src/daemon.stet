// Serves the Unix socket, with a task for each connection.
import net
import server/listener
import ./protocol { Reply }

// A participant may be silent for as long as it's busy. To drop it would let the clock move.
const options: listener.Options = listener.Options {
  idle_timeout: forever,
  evict_when_full: :never,
  shutdown_timeout: 1s,
}

// Runs until SIGTERM. Returns false if it couldn't listen.
pub fn serve(socket: Path, start: Moment) -> Bool {
  _ = ProcessControl.umask(0o077)  // Only this user can connect to the socket.
  listener.serve(
    net.socket_at(socket),
    0,
    options,
    _ => Console.line("listening on {socket.display()}"),
    connection => handle_connection(edit connection, start),
    (_, _) => {},
  )
}

// A bad line doesn't end the connection, since a participant would leave with it.
fn handle_connection(edit connection: listener.Connection, now: Moment) {
  loop {
    connection.mark_idle()
    reply = answer_next_request(edit connection, now)
    connection.send(protocol.format_reply(reply))
  }
}

fn answer_next_request(edit connection: listener.Connection, now: Moment) -> Reply {
  line = connection.read_line(protocol.max_line_bytes) catch :too_long {
    connection.skip_line()
    return :error(:too_long)
  }

  match protocol.parse_request(line) else return :error(:bad_request) {
    :now => :ok(now)
  }
}
