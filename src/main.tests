// These tests run the commands against the daemon, as processes on a simulated machine.
import net
import shlex
import server/scenarios { CommandResult, run_command, start, start_command }

fn with_daemon(scene: fn()) {
  scenarios.run(main, autostart: false, settings: ["PRETEND_CLOCK=clock.sock"], () => {
    start(["serve", "--start=2027-01-01", "--stopped"])
    scene()
  })
}

// The participant lasts as long as the connection that this returns.
fn join(name: Str) -> net.Conn {
  {
    socket = net.connect_at("clock.sock")
    socket.add("join {name}\n")
    expect socket.next()?.starts_with("ok ") == true
    socket
  } catch e {
    panic("can't join: {e}")
  }
}

fn printed(text: Str) -> CommandResult { CommandResult { stdout: "{text}\n" } }

fn failed(exit_code: Int, message: Str) -> CommandResult {
  CommandResult { exit_code, stderr: "pretend: {message}\n" }
}

test "a script sleeps while a tester steps" with scenarios {
  with_daemon(() => {
    _a = join("a")
    sleep = start_command("PRETEND_NAME=a sleep 30d")
    expect run_command("step 2027-01-15") == printed("2027-01-15T00:00:00.000Z")
    expect run_command("status")
      == printed("2027-01-15T00:00:00.000Z, stopped\n  a: asleep until 2027-01-31T00:00:00.000Z")
    expect run_command("stop 1d") == CommandResult {}
    expect run_command("settle") == printed("2027-01-16T00:00:00.000Z")
    expect sleep.exit_code() is none

    expect run_command("resume") == CommandResult {}
    expect sleep.wait_for_exit(1s) == 0
    expect run_command("now") == printed("2027-01-31T00:00:00.000Z")
  })
}

test "a script receives a message, or exits with 3 at its deadline" with scenarios {
  with_daemon(() => {
    _a = join("a")
    expect run_command("send a -5") == CommandResult {}
    expect run_command("PRETEND_NAME=a send a hello") == CommandResult {}
    expect run_command("PRETEND_NAME=a receive") == printed("- -5")
    expect run_command("PRETEND_NAME=a receive 1h") == printed("a hello")
    expect run_command("PRETEND_NAME=a receive 0s") == CommandResult { exit_code: 3 }
  })
}

// Sends it from a tester and from a participant, with and without a `--` before it.
fn expect_to_arrive(text: Str) {
  with_daemon(() => {
    _a = join("a")
    for (setting, sender) in [("", "-"), ("PRETEND_NAME=a ", "a")] {
      for separator in ["", "-- "] {
        expect run_command("{setting}send a {separator}{shlex.join([text])}") == CommandResult {}
        expect run_command("PRETEND_NAME=a receive") == printed("{sender} {text}")
      }
    }
  })
}

test "any line that a command sends arrives as it is" (text: Text) with scenarios {
  // The first two are refused, and no argument can hold the third.
  expect_to_arrive(text.replace("\n", "").replace("\r", "").replace("\0", ""))
}

test "so does one that means something to the command line or the listener" with scenarios {
  expect_to_arrive(each("", "-", "--", "-h", "--help", "--json", "help", "HTTP/1.1", "HTTP/2"))
}

test "a year is 365 days, even in a leap year" with scenarios {
  with_daemon(() => {
    expect run_command("step 2028-01-01") == printed("2028-01-01T00:00:00.000Z")
    expect run_command("step 1y") == printed("2028-12-31T00:00:00.000Z")
  })
}

test "a step that another tester cuts short still succeeds" with scenarios {
  with_daemon(() => {
    expect run_command("announce k") == CommandResult {}
    step = start_command("step 30d")
    expect step.wait_for_exit(1s) is none and run_command("status").stdout.contains("stops at")
    expect run_command("stop") == CommandResult {} and run_command("lost k") == CommandResult {}
    expect step.wait_for_exit(1s) == 0 and step.stdout() == "2027-01-01T00:00:00.000Z\n"
  })
}

test "a step that takes too long says who holds the clock" with scenarios {
  with_daemon(() => {
    expect run_command("announce child") == CommandResult {}
    result = run_command("step 1d --timeout 10s")
    expect result.exit_code == 3 and result.stdout == ""
    expect result.stderr.contains("2027-01-01T00:00:00.000Z, held by child\n")
    expect run_command("lost child") == CommandResult {}
    expect run_command("settle --timeout 10s") == printed("2027-01-02T00:00:00.000Z")
  })
}

test "a timeout holds even if the daemon never answers" with scenarios {
  command = "{each("", "PRETEND_NAME=a ")}{each("step", "step 1d", "settle")} --timeout 10s"
  with_daemon(() => {
    _frozen = net.listen_at("frozen.sock") catch e { panic("can't listen: {e}") }
    waiting = start_command("PRETEND_CLOCK=frozen.sock {command}")
    expect waiting.wait_for_exit(9s) is none and waiting.wait_for_exit(7s) == 3
    expect waiting.stderr()
      == "pretend: the clock didn't come to rest, and the daemon didn't say why\n"
  })
}

test "a command that is waiting fails if the daemon dies" with scenarios {
  with_daemon(() => {
    daemon = start_command("PRETEND_CLOCK=other.sock serve --stopped")
    expect run_command("PRETEND_CLOCK=other.sock announce a") == CommandResult {}
    step = start_command("PRETEND_CLOCK=other.sock step")
    expect step.wait_for_exit(1m) is none
    daemon.signal(:kill)
    expect step.wait_for_exit(1s) == 1
    expect step.stderr() == "pretend: the daemon closed the connection\n"
  })
}

test "a command that's turned away before it can ask says why" with scenarios {
  with_daemon(() => {
    crowded = net.listen_at("crowded.sock") catch e { panic("can't listen: {e}") }
    command = start_command("PRETEND_CLOCK=crowded.sock PRETEND_NAME=a sleep 1h")
    :ok(socket) = crowded.next_client() else panic("the command didn't connect")
    socket.add("ok 2027-01-01T00:00:00.000Z\n{protocol.format_refusal(:full)}") catch e {
      panic("can't answer: {e}")
    }

    Net.close(socket)
    expect command.wait_for_exit(1s) == 1
    expect command.stderr() == "pretend: {Refusal.full.explanation}\n"
  })
}

test "a refusal exits with 1, and a bad argument with 2" with scenarios {
  with_daemon(() => {
    expect run_command("sleep 1h") == failed(1, "only a participant can do that")
    expect run_command("PRETEND_NAME=a leave") == failed(1, "nobody has that name")
    expect run_command("stop 2026-01-01") == failed(1, "that time has passed")
    expect run_command("PRETEND_CLOCK=missing.sock now").exit_code == 1
    expect run_command("sleep 5") == failed(2, Refusal.bad_time.explanation)
    expect run_command("announce a/b") == failed(2, Refusal.bad_name.explanation)
    expect run_command("send a").exit_code == 2 and run_command("send a two words").exit_code == 2
    expect run_command("serve --start 1h").exit_code == 2
  })
}

test "run and spawn each need a program" with scenarios {
  verb = each("run", "spawn")
  with_daemon(() => {
    for command in ["{verb} a", "{verb} a --"] {
      expect run_command(command) == failed(2, "{verb} needs a program after the name")
    }

    expect run_command("status") == printed("2027-01-01T00:00:00.000Z, stopped")
  })
}

test "a command waits 5 s for the daemon to start" with scenarios {
  with_daemon(() => {
    too_early = start_command("PRETEND_CLOCK=late.sock now")
    scenarios.wait(2s)
    in_time = start_command("PRETEND_CLOCK=late.sock now")
    expect too_early.wait_for_exit(2.5s) is none and too_early.wait_for_exit(1s) == 1

    _daemon = start_command("PRETEND_CLOCK=late.sock serve --start 2030-01-01")
    expect in_time.wait_for_exit(1s) == 0 and in_time.stdout() == "2030-01-01T00:00:00.000Z\n"
  })
}

test "a stop with no time stops the clock where it is" with scenarios {
  with_daemon(() => {
    _a = join("a")
    expect run_command("resume") == CommandResult {} and run_command("stop") == CommandResult {}
    sleep = start_command("PRETEND_NAME=a sleep 1us")
    expect run_command("settle") == printed("2027-01-01T00:00:00.000Z")
    expect sleep.exit_code() is none
  })
}

test "a participant's command can't step or settle, or announce while it's asleep" with scenarios {
  with_daemon(() => {
    _a = join("a")
    for command in ["step", "settle"] {
      expect run_command("PRETEND_NAME=a {command}") == failed(1, Refusal.not_tester.explanation)
    }

    _sleep = start_command("PRETEND_NAME=a sleep 1h")
    expect run_command("settle").exit_code == 0
    expect run_command("PRETEND_NAME=a announce b") == failed(1, Refusal.not_busy.explanation)
  })
}

test "an inherited name is for one holder, and one that's set by hand is for any" with scenarios {
  with_daemon(() => {
    _a = join("a 7")
    for holder in ["a 7", "b 8", "ab 8"] {
      expect run_command("PRETEND_NAME=a PRETEND_AS='{holder}' send a hi") == CommandResult {}
    }

    expect run_command("PRETEND_NAME=a PRETEND_AS='a 8' receive")
      == failed(1, "nobody has that name")
    expect run_command("PRETEND_NAME= PRETEND_AS='a 8' send a hi") == CommandResult {}
  })
}

test "a script that leaves stops holding the clock" with scenarios {
  with_daemon(() => {
    _a = join("a")
    expect run_command("status").stdout
      .starts_with("2027-01-01T00:00:00.000Z, stopped and held by a\n")
    expect run_command("PRETEND_NAME=a leave") == CommandResult {}
    expect run_command("status") == printed("2027-01-01T00:00:00.000Z, stopped")
  })
}

test "a tester's wait prints how a name went, and neither holds nor moves the clock"
    with scenarios {
  with_daemon(() => {
    _a = join("a")
    wait = start_command("wait a")
    sleep = start_command("PRETEND_NAME=a sleep 2d")
    expect run_command("step 1d") == printed("2027-01-02T00:00:00.000Z")
    expect wait.wait_for_exit(1m) is none and sleep.exit_code() is none
    expect run_command("PRETEND_NAME=a leave") == CommandResult {}
    expect wait.wait_for_exit(1s) == 0 and wait.stdout() == "left\n"
    expect run_command("wait a") == printed("left")

    expect run_command("wait nobody") == failed(1, "nobody has that name")
    expect run_command("announce late") == CommandResult {}
    expect run_command("wait late 1d") == failed(1, "only a participant can do that")
    expect run_command("lost late") == CommandResult {}
    expect run_command("settle") == printed("2027-01-02T00:00:00.000Z")
    expect run_command("wait late") == CommandResult { exit_code: 4, stdout: "lost\n" }
  })
}

test "a script waits for another, or exits with 3 at its deadline" with scenarios {
  with_daemon(() => {
    _parent = join("parent")
    _kid = join("kid")
    _sleep = start_command("PRETEND_NAME=kid sleep 2d")
    expect run_command("resume") == CommandResult {}
    expect run_command("PRETEND_NAME=parent wait kid 1d") == CommandResult { exit_code: 3 }
    expect run_command("now") == printed("2027-01-02T00:00:00.000Z")
    expect run_command("PRETEND_NAME=parent wait parent") == failed(1, Refusal.own_name.explanation)

    wait = start_command("PRETEND_NAME=parent wait kid")
    expect wait.wait_for_exit(1m) is none
    expect run_command("status").stdout.ends_with("\n  parent: waiting for kid to end\n")
    expect run_command("PRETEND_NAME=kid leave") == CommandResult {}
    expect wait.wait_for_exit(1s) == 0 and wait.stdout() == "left\n"
    expect run_command("now") == printed("2027-01-03T00:00:00.000Z")
  })
}

test "kill is refused for a name that wasn't spawned, unless that has gone" with scenarios {
  with_daemon(() => {
    _a = join("a")
    expect run_command("announce late") == CommandResult {}
    expect run_command("kill {each("a", "late")}") == failed(1, Refusal.not_spawned.explanation)
    expect run_command("PRETEND_NAME=a kill a") == failed(1, Refusal.kills_itself.explanation)
    expect run_command("kill nobody") == failed(1, Refusal.unknown_name.explanation)
    expect run_command("kill a/b") == failed(2, Refusal.bad_name.explanation)

    expect run_command("lost late") == CommandResult {}
    expect run_command("PRETEND_NAME=a kill late") == CommandResult {}
    expect run_command("wait late") == CommandResult { exit_code: 4, stdout: "lost\n" }

    _sleep = start_command("PRETEND_NAME=a sleep 1h")
    expect run_command("settle").exit_code == 0
    expect run_command("PRETEND_NAME=a kill late") == failed(1, Refusal.not_busy.explanation)
  })
}

test "a wait that takes too long shows the status" with scenarios {
  with_daemon(() => {
    expect run_command("announce child") == CommandResult {}
    result = run_command("wait child --timeout 10s")
    expect result.exit_code == 3 and result.stdout == ""
    expect result.stderr.starts_with(
      "pretend: child didn't end\n2027-01-01T00:00:00.000Z, stopped and held by child\n"
    )
  })
}

test "a wait's timeout holds if the daemon never answers, but drops no answer" with scenarios {
  is_answered = each(false, true)
  with_daemon(() => {
    slow = net.listen_at("slow.sock") catch e { panic("can't listen: {e}") }
    waiting = start_command("PRETEND_CLOCK=slow.sock wait a --timeout 10s")
    expect waiting.wait_for_exit(11s) is none
    if is_answered {
      :ok(socket) = slow.next_client() else panic("the command didn't connect")
      socket.add("ended 2027-01-01T00:00:00.000Z lost\n") catch e { panic("can't answer: {e}") }
      expect waiting.wait_for_exit(1s) == 4 and waiting.stdout() == "lost\n"
    } else {
      expect waiting.wait_for_exit(5s) == 3
      expect waiting.stderr() == "pretend: a didn't end, and the daemon didn't say why\n"
    }
  })
}
