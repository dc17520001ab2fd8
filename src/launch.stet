// Runs a program as a participant.
import exec
import io
import net
import sockets
import tasks
import unix
import ./client { RequestError }
import ./commands
import ./identity { Identity }
import ./outcomes { Outcome }
import ./protocol { Stamp }

pub data Program { file: Str, arguments: [Text] }

// Joins, and then turns into the program, so that its pid, signals, terminal and exit code are the
// ones that a shell expects. The daemon sees the participant leave when this process ends.
// It returns only if the program can't be started, with the code that a shell gives for that.
pub fn run_as(socket: Path, name: Str, program: Program) -> u8 {
  var daemon = client.connect(socket)
  stamp = identity.new_stamp()
  _ = daemon.ask(:join(name, stamp))
  _ = daemon.ask(:detach)
  become(name, stamp, program, :inherit)
}

fn become(name: Str, stamp: Stamp, program: Program, input: exec.Stdio) -> u8 {
  options = exec.Start { input, env: identity.variables(name, stamp), passes_inherited_fds: true }

  reason = exec.replace(exec.any_program(program.file, program.arguments), options)
  io.report(
    if reason is :missing { 127 } else { 126 },
    "pretend: can't run {program.file}: {reason}",
  )
}

// Only a parent can learn how a process ended, so `spawn` takes three copies of this program. The
// command starts a keeper, and that starts a starter, which takes the name and turns into the
// program. Each is told its part by the name that it's run under.
const keeper_name = "pretend-keeper"
const starter_name = "pretend-starter"

// How long a keeper keeps trying to report to a daemon that has no room for it.
const report_wait = 5s

pub fn spawn(socket: Path, name: Str, program: Program, parent: Identity?) -> u8 {
  words = ["spawn", name, "--", program.file] + program.arguments
  match Process.program_name() {
    :ok(own_name) if own_name == keeper_name => keep(socket, name, words)
    :ok(own_name) if own_name == starter_name => start(socket, name, program, parent)
    else => start_keeper(words)
  }
}

// The copy outlives this process, so a program carries on if its keeper is killed.
fn start_copy(part: Setting, words: [Text], input: exec.Stdio) -> exec.ChildId? {
  options = exec.Start {
    input,
    output: :inherit,
    error: :inherit,
    passes_inherited_fds: true,
    argv0: part,
  }

  match exec.start_detached(exec.any_program("/proc/self/exe", words), options) {
    :started(child) => return child
    :not_runnable => io.print_error("pretend: can't start a process")
    :failed(reason) => io.print_error("pretend: can't start a process: {reason}")
  }

  none
}

// The starter writes a line on this channel if it gets the name, or else prints why it didn't. The
// channel closes once the program has taken its place.
fn start_keeper(words: [Text]) -> u8 {
  keeper = start_copy(keeper_name, words, :socket_pair) else return 1
  channel = Exec.stream(keeper, :input) else panic("the input is a socket")
  var has_name = false
  while (channel.next() catch _ { none }) is not none { has_name = true }
  if has_name { 0 } else { 1 }
}

fn start(socket: Path, name: Str, program: Program, parent: Identity?) -> u8 {
  stamp = identity.new_stamp()
  _ = commands.tell(socket, parent, :spawn(name, stamp))

  // The command may have been killed by now, and that's no reason to stop.
  if Exec.standard_stream(:input) is :ok(channel) { _ = Net.write(channel, "\n") }
  become(name, stamp, program, :discard)
}

fn keep(socket: Path, name: Str, words: [Text]) -> u8 {
  // It has to outlast a signal that's sent to the whole process group, such as Ctrl-C.
  sockets.ignore_signals([:term, :int, :hup, :quit], () => {
    program = start_copy(starter_name, words, :inherit) else return 1

    // Whoever reads these should see them end as soon as the program has done with them.
    for stream in [exec.Stream.input, :output, :error] {
      if Exec.standard_stream(stream) is :ok(open) { Net.close(open) }
    }

    match exec.wait_for_end(program) {
      :exited(code) => report_outcome(socket, name, :exited(u8(code)))
      :killed(signal) => report_outcome(socket, name, :killed(u8(signal)))
      :gone | :timed_out => 1
    }
  })
}

// If the keeper ends without getting through, the daemon takes the outcome to be unknown.
fn report_outcome(socket: Path, name: Str, outcome: Outcome) -> u8 {
  deadline = Clock.monotonic() + report_wait
  loop {
    {
      var daemon = client.connect(socket, patience: 0s)
      _ = daemon.ask(:report(name, outcome))
    } catch error {
      may_pass = error is :disconnected | :refused(:full | :hidden_process)
      if may_pass and Clock.monotonic() < deadline and tasks.sleep(20ms) is :woke { continue }
      return 1
    }

    return 0
  }
}
