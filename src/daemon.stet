// Serves the Unix socket, with a task for each connection.
import net
import tasks
import server/listener
import ./findings { Findings }
import ./hub { ClientId, Closer, Effect, Hub, is_killing }
import ./processes { OsProcess }
import ./protocol { Reply, Request }
import ./refusal { Refusal }
import ./room { Room }

part daemon/state, daemon/connections, daemon/replies, daemon/watchers

// A participant may be silent, or leave its replies unread, for as long as it's busy.
const options: listener.Options = listener.Options {
  idle_timeout: forever,
  write_timeout: forever,
  evict_when_full: :never,
  shutdown_timeout: 1s,
  // A line such as `send a HTTP/2` isn't from a browser, which can't reach this socket.
  http: true,
}

// Runs until SIGTERM. Returns false if it couldn't listen.
pub fn serve(socket: Path, take hub: Hub) -> Bool {
  _ = ProcessControl.umask(0o077)  // Only this user can connect to the socket.
  with Shared = State { hub } {
    listener.serve(
      net.socket_at(socket),
      0,
      options,
      _ => Console.line("listening on {socket.display()}"),
      connection => handle_connection(edit connection),
      say_goodbye,
      background: () => add_watchers(0),
    )
  }
}

// A task may read its socket before the others hear of what reached theirs sooner. So before
// anything that could move the time or hand over a message, this lets them see to the hang-ups and
// exits that came first. A sleep of 0s wouldn't do, since it doesn't ask the system for news.
fn catch_up() { _ = tasks.sleep(1us) }
