// The commands that talk to the daemon. Each returns its exit code.
import io
import json
import tasks
import time
import ./client { Client, RequestError }
import ./identity { Identity }
import ./protocol { Reply, Request, When }
import ./status { Status }

// What the command waited for didn't come in time.
const timed_out_code: u8 = 3

// The name that was waited for didn't end well, or there's a failure that no `wait` has been told.
const failure_code: u8 = 4

// How long a command that has run out of time waits to be told why.
const status_wait = 5s

// Asks on behalf of the participant that this command is part of, if there is one.
fn ask_as(edit daemon: Client, participant: Identity?, request: Request) -> Reply {
  if participant is some(own) { _ = daemon.ask(:act_as(own.name, own.stamp)) }
  daemon.ask(request)
}

// Makes a request whose reply isn't worth printing.
pub fn tell(socket: Path, participant: Identity?, request: Request) -> u8 {
  var daemon = client.connect(socket)
  _ = ask_as(edit daemon, participant, request)
  0
}

pub fn now(socket: Path) -> u8 {
  var daemon = client.connect(socket)
  print_time(daemon.ask(:now))
}

pub fn receive(socket: Path, participant: Identity?, until: When?) -> u8 {
  var daemon = client.connect(socket)
  :message(_, message) =
    ask_as(edit daemon, participant, :receive(until)) else return timed_out_code
  Console.print(protocol.format_message(message))
  0
}

pub fn wait(
  socket: Path,
  participant: Identity?,
  name: Str,
  until: When?,
  timeout: Duration,
) -> u8 {
  var daemon = client.connect(socket)
  reply = ask_within(edit daemon, participant, :wait(name, until), timeout)
  if reply is some(in_time) { return print_outcome(in_time) }

  // The daemon counts its answer as heard, so one that crosses with the timeout is still printed.
  tasks.limit_waits(status_wait, () => {
    if daemon.give_up() is some(late) and late is :ended(_, _) { return print_outcome(late) }
    report_timeout(socket, "{name} didn't end")
  })
}

fn print_outcome(reply: Reply) -> u8 {
  :ended(_, outcome) = reply else return timed_out_code
  Console.print(outcome.describe())
  if outcome.is_success() { 0 } else { failure_code }
}

// Makes a request that ends when the clock comes to rest. If that takes longer than `timeout` in
// real time, it says who is in the way.
pub fn settle(socket: Path, participant: Identity?, request: Request, timeout: Duration) -> u8 {
  var daemon = client.connect(socket)
  reply = ask_within(edit daemon, participant, request, timeout)
    else return report_timeout(socket, "the clock didn't come to rest")
  :failed(moment, count) = reply else return print_time(reply)
  Console.print(time.format(moment))
  io.print_error(
    describe_status(socket)
      else "pretend: {count.with_noun("program", "programs")} failed, and the daemon didn't say which"
  )
  failure_code
}

// Returns none if the reply takes longer than `timeout` in real time.
fn ask_within(
  edit daemon: Client,
  participant: Identity?,
  request: Request,
  timeout: Duration,
) -> Reply? {
  deadline = Clock.monotonic() + timeout
  tasks.limit_waits(timeout, () => ask_as(edit daemon, participant, request)) catch error {
    if Clock.monotonic() < deadline { fail error }
    none
  }
}

fn report_timeout(socket: Path, complaint: Str) -> u8 {
  io.print_error(match describe_status(socket) {
    some(lines) => "pretend: {complaint}\n{lines}"
    none => "pretend: {complaint}, and the daemon didn't say why"
  })

  timed_out_code
}

fn describe_status(socket: Path) -> Text? {
  found = tasks.limit_waits(status_wait, () => read_status(socket)) catch _ { return none }
  found.describe()
}

pub fn status(socket: Path, as_json: Bool) -> u8 {
  found = read_status(socket)
  Console.print(if as_json { json.encode(found) } else { found.describe() })
  0
}

fn read_status(socket: Path) -> Status {
  var daemon = client.connect(socket)
  :status(found) = daemon.ask(:status) else fail RequestError.bad_reply
  found.into_owned()
}

fn print_time(reply: Reply) -> u8 {
  :ok(moment) = reply else fail RequestError.bad_reply
  Console.print(time.format(moment))
  0
}
