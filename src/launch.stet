// Runs a program as a participant.
import exec
import io
import ./client

// Joins, and then turns into the program, so that its pid, signals, terminal and exit code are the
// ones that a shell expects. The daemon sees the participant leave when this process ends.
// It returns only if the program can't be started, with the code that a shell gives for that.
pub fn run_as(socket: Path, name: Str, program: Str, arguments: [Text]) -> u8 {
  var daemon = client.connect(socket)
  _ = daemon.ask(:join(name))
  _ = daemon.ask(:detach)

  options = exec.Start {
    env: [exec.Variable { name: "PRETEND_NAME", value: name }],
    passes_inherited_fds: true,
  }

  reason = exec.replace(exec.any_program(program, arguments), options)
  io.report(if reason is :missing { 127 } else { 126 }, "pretend: can't run {program}: {reason}")
}
