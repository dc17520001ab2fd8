// pretend: one artificial clock for cooperating test processes. This is both the daemon and the
// commands that scripts and testers use.
import cli
import io
import settings
import system
import ./client
import ./commands
import ./daemon
import ./hub { Hub }
import ./identity
import ./launch { Program }
import ./protocol { When, parse_name, parse_pid, parse_when }
import ./refusal { Refusal }

// The daemon's claims about signals cover every one that's sent.
claim never uses ProcessControl.signal except [daemon.State.submit]

// Gives test processes one artificial clock, which jumps ahead only when they're all waiting.
// PRETEND_CLOCK is the path of the daemon's socket, and PRETEND_NAME the participant to speak for.
// WHEN is a length such as 90s or 1d12h, a date such as 2027-01-31, or a time in RFC 3339.
type Command =
  | serve(Serve)  // run the daemon
  | run(name: Text, program: cli.Rest)  // run a program, with its arguments, as a participant
  | spawn(name: Text, program: cli.Rest)  // start one in the background, and have its end noted
  | kill(name: Text)  // end a spawned program with SIGKILL, and wait until it has gone
  | now  // print the pretend time
  | sleep(when: Text)  // sleep until then
  | send(name: Text, text: cli.Rest)  // send one line, as one argument, to a participant
  | receive(when: Text?)  // print the next message's sender and text, or exit with 3 by then
  | wait(name: Text, when: Text?, Patience)  // print how that name went, or exit with 3 by then
  | announce(name: Text)  // hold the clock for a child until it joins
  | watch(name: Text, pid: Text)  // have an announced child reported lost if that process ends
  | lost(name: Text)  // report that an announced child will never join
  | leave  // stop being a participant
  | stop(when: Text?)  // stop the clock now, or let it run no further than then
  | step(when: Text?, Patience)  // go to the next wake-up, or to then, and stop there
  | resume  // let the clock run freely
  | settle(Patience)  // wait until everyone is waiting and the clock can go no further
  | status(StatusOptions)  // show who holds the clock, and what the others wait for

data Serve {
  start: Text?,   // the date or time that the clock starts at (default: the real time)
  stopped: Bool,  // keep the clock at its start until a tester moves it
}

data Patience {
  timeout: Timeout?,  // after this much real time, say who holds the clock and exit with 3
}

data StatusOptions {
  json: Bool,  // print it as JSON
}

type Timeout = Duration where it > 0s, "has to be more than zero"

data MissingProgram { verb: Text }

Command is cli.Cli
Serve is cli.Cli { start as "--start TIME" }
Patience is cli.Cli { timeout as "--timeout LENGTH" }
StatusOptions is cli.Cli

fn serve(socket: Path, options: Serve) -> u8 {
  start = match options.start {
    none => Clock.now().round_down(1s)
    some(text) => protocol.parse_time(text)
      else return io.report(2, "pretend: --start has to be like 2027-01-31 or 2027-01-31T09:00:00Z")
  }

  if daemon.serve(socket, Hub.new(start, options.stopped)) { 0 } else { 1 }
}

fn parse_program(verb: Str, words: [Text]) -> Program {
  command = if words.first() == "--" { words[1..] } else { words }
  file = command.first() else fail MissingProgram { verb }
  Program { file, arguments: command[1..] }
}

// The message is never read as an option, even if it's `--help`. A `--` before it is allowed.
fn send(socket: Path, name: Str, words: [Text]) -> u8 {
  argument = match words {
    [text] | ["--", text] => text
    else => return complain(2, "send needs the message after the name, as one argument")
  }

  // An argument's stray bytes come escaped, and would reach the recipient as other characters.
  message = system.raw_name_bytes(argument).into_text() else fail Refusal.bad_message
  commands.tell(socket, identity.inherited(), protocol.new_send(name, message))
}

fn parse_optional_when(text: Text?) -> When? { text.map(given => parse_when(given)) }

fn run(socket: Path, command: Command) -> u8 {
  match command {
    :serve(options) => serve(socket, options)
    :run(name, words) =>
      launch.run_as(socket, parse_name(name), parse_program("run", words.texts()))
    :spawn(name, words) => launch.spawn(
      socket,
      parse_name(name),
      parse_program("spawn", words.texts()),
      identity.inherited(),
    )
    :kill(name) => commands.tell(socket, identity.inherited(), :kill(parse_name(name)))
    :now => commands.now(socket)
    :sleep(when) => commands.tell(socket, identity.inherited(), :sleep(parse_when(when)))
    :send(name, words) => send(socket, name, words.texts())
    :receive(when) => commands.receive(socket, identity.inherited(), parse_optional_when(when))
    :wait(name, when, patience) => commands.wait(
      socket,
      identity.inherited(),
      parse_name(name),
      parse_optional_when(when),
      patience.timeout else forever,
    )
    :announce(name) => commands.tell(socket, identity.inherited(), :announce(parse_name(name)))
    :watch(name, pid) => commands.tell(socket, none, :watch(parse_name(name), parse_pid(pid)))
    :lost(name) => commands.tell(socket, none, :lost(parse_name(name)))
    :leave => commands.tell(socket, identity.inherited(), :leave)
    :stop(when) => commands.tell(socket, none, :stop(parse_optional_when(when) else :after(0s)))
    :step(when, patience) => commands.settle(
      socket,
      identity.inherited(),
      :step(parse_optional_when(when)),
      patience.timeout else forever,
    )
    :resume => commands.tell(socket, none, :resume)
    :settle(patience) =>
      commands.settle(socket, identity.inherited(), :settle, patience.timeout else forever)
    :status(options) => commands.status(socket, options.json)
  }
}

fn complain(exit_code: u8, message: Str) -> u8 {
  io.report(exit_code, "pretend: {system.unquoted_line(message)}")
}

fn main() -> u8 {
  command = cli.read<Command>("pretend") catch e { return cli.report(e) }
  socket = settings.path("PRETEND_CLOCK")
    else return complain(2, "set PRETEND_CLOCK to the path of the daemon's socket")

  run(socket, command) catch e {
    match e {
      Refusal(bad_argument) => complain(2, bad_argument.explanation)
      MissingProgram(missing) => complain(2, "{missing.verb} needs a program after the name")
      client.RequestError(error) => complain(1, error.describe())
    }
  }
}
