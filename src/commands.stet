// The commands that talk to the daemon. Each returns its exit code.
import io
import json
import tasks
import time
import ./client { Client, Failure }
import ./protocol { Reply, Request, When }
import ./status { Status }

// No message came by the deadline, or the clock didn't come to rest in time.
const timed_out_code: u8 = 3

// Connects on behalf of the participant that this command is part of, if there is one.
fn connect_as(socket: Path, participant: Text?) -> Client {
  var daemon = client.connect(socket)
  if participant is some(name) { _ = daemon.ask(:act_as(name)) }
  daemon
}

// Makes a request whose reply isn't worth printing.
pub fn tell(socket: Path, participant: Text?, request: Request) -> u8 {
  var daemon = connect_as(socket, participant)
  _ = daemon.ask(request)
  0
}

pub fn now(socket: Path) -> u8 {
  var daemon = client.connect(socket)
  print_time(daemon.ask(:now))
}

pub fn receive(socket: Path, participant: Text?, until: When?) -> u8 {
  var daemon = connect_as(socket, participant)
  :message(_, message) = daemon.ask(:receive(until)) else return timed_out_code
  Console.print(protocol.format_message(message))
  0
}

// Makes a request that ends when the clock comes to rest. If that takes longer than `timeout` in
// real time, it says who is in the way.
pub fn settle(socket: Path, participant: Text?, request: Request, timeout: Duration) -> u8 {
  var daemon = connect_as(socket, participant)
  deadline = Clock.monotonic() + timeout
  reply = tasks.limit_waits(timeout, () => daemon.ask(request)) catch failure {
    if Clock.monotonic() < deadline { fail failure }
    io.print_error("pretend: the clock didn't come to rest\n{read_status(socket).describe()}")
    return timed_out_code
  }

  print_time(reply)
}

pub fn status(socket: Path, as_json: Bool) -> u8 {
  found = read_status(socket)
  Console.print(if as_json { json.encode(found) } else { found.describe() })
  0
}

fn read_status(socket: Path) -> Status {
  var daemon = client.connect(socket)
  :status(found) = daemon.ask(:status) else fail Failure.bad_reply
  found
}

fn print_time(reply: Reply) -> u8 {
  :ok(moment) = reply else fail Failure.bad_reply
  Console.print(time.format(moment))
  0
}
