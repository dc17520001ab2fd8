// pretend: one artificial clock for cooperating test processes.
import cli
import io
import settings
import ./daemon
import ./hub { Hub }
import ./protocol
import ./timeline { Timeline }

// Gives test processes one artificial clock, which jumps ahead only when they're all waiting.
// PRETEND_CLOCK has the path of the daemon's socket.
type Command =
  | serve(Serve)  // run the daemon

data Serve {
  start: Text?,   // the date or time that the clock starts at (default: the real time)
  stopped: Bool,  // keep the clock at its start until a tester moves it
}

Command is cli.Cli
Serve is cli.Cli { start as "--start TIME" }

fn serve(socket: Path, options: Serve) -> u8 {
  start = match options.start {
    none => Clock.now().round_down(1s)
    some(text) => protocol.parse_time(text)
      else return io.report(2, "pretend: --start has to be like 2027-01-31 or 2027-01-31T09:00:00Z")
  }

  if daemon.serve(socket, Hub.new(Timeline.new(start, options.stopped))) { 0 } else { 1 }
}

fn main() -> u8 {
  command = cli.read<Command>("pretend") catch e { return cli.report(e) }
  socket = settings.path("PRETEND_CLOCK")
    else return io.report(2, "pretend: set PRETEND_CLOCK to the path of the daemon's socket")

  match command {
    :serve(options) => serve(socket, options)
  }
}
