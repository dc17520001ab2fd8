// These tests have a fake machine, on which the peer's pid is 20 and the one that it names is 30.
import fake_net { FakeNet, FakeSockets }
import sockets { Credentials }
import system { FakeDisk, FakeLog }
import unix { FakeMachine, FakeProcess, ProcessInfo, SentSignal }

fn running(start_time: Int?) -> ProcessInfo {
  ProcessInfo { name: "sh", parent: 1, memory: none, start_time }
}

fn machine() -> FakeMachine {
  var fake = FakeMachine.new()
  fake.processes[20] = running(5)
  fake.processes[30] = running(6)
  fake
}

with Network = fake_net.new_fake_network(fake_net.no_faults)
with Net = FakeNet {}, Sockets = FakeSockets {}
with Process, ProcessControl = FakeProcess.new(), Machine = machine()
with Fs, Disk, FileInfo, FileControl = FakeDisk.new()

fn socket_from(pid: Int) -> net.Conn {
  :ok(socket, _) = Sockets.pair() else panic("no sockets")
  Sockets.peer_credentials.answer_next(:known(Credentials { process: pid, user: 0, group: 0 }))
  socket
}

fn set_namespace_pids(pid: Int, pids: Str) {
  Fs.write_file("/proc/{pid}/status", "Name:\tsh\nNSpid:\t{pids}\n")
}

test "the peer is found by its pid and start time, unless it's out of sight" {
  expect peer(socket_from(20)) == :found(OsProcess { pid: 20, start_time: 5 })
  expect peer(socket_from(21)) == :ended
  expect peer(socket_from(0)) == :hidden

  Machine.processes[20] = running(none)
  expect peer(socket_from(20)) == :hidden
}

test "a pid from a peer in this namespace is looked up" {
  set_namespace_pids(20, "20")

  // The child may be in a container, as long as it's named by its pid here.
  set_namespace_pids(30, "30\t1")
  expect named_by_peer(socket_from(20), 30) == :found(OsProcess { pid: 30, start_time: 6 })
  expect named_by_peer(socket_from(20), 31) == :ended
}

test "a pid from a peer in another namespace is never looked up" {
  set_namespace_pids(20, "20\t1")
  set_namespace_pids(30, "30")
  expect named_by_peer(socket_from(each(20, 0)), each(30, 31)) == :hidden
}

test "nor is one from a peer whose namespace can't be read" {
  expect named_by_peer(socket_from(each(20, 21)), each(30, 31)) == :hidden
}

test "a process that can't be looked up isn't taken for ended" {
  set_namespace_pids(20, "20")
  Machine.process.answer_next(:ok(running(5)))
  Machine.process.answer_next(:failed(:denied))
  expect named_by_peer(socket_from(20), 30) == :hidden
}

test "a keeper is a parent that runs the same program" {
  child = OsProcess { pid: 30, start_time: 6 }
  Machine.processes[30] = ProcessInfo { ..running(6), parent: 20 }
  expect keeper_of(child) == OsProcess { pid: 20, start_time: 5 }

  Machine.processes[20] = ProcessInfo { ..running(5), name: "init" }
  expect keeper_of(child) is none

  Machine.processes[30] = ProcessInfo { ..running(6), parent: each(0, 21) }
  expect keeper_of(child) is none
}

test "a watch that can't be set up is tried again, and isn't taken for an exit"
    with Log = FakeLog.new() {
  for _ in 0..3 { ProcessControl.wait_for_exit.answer_next(:failed(:too_many)) }
  ProcessControl.wait_for_exit.answer_next(:exited)
  expect wait_for_end(OsProcess { pid: 30, start_time: 6 })
  expect ProcessControl.wait_for_exit.calls.size == 4
  expect ProcessControl.wait_for_exit.calls.all(call => {
    call.args.pid == 30 and call.args.start_time == 6
  })

  expect Log.lines == ["can't watch process 30 yet, so its end may be noticed late"]
}

test "a watch that's canceled isn't taken for an exit" {
  ProcessControl.wait_for_exit.answer_next(:canceled)
  expect not wait_for_end(OsProcess { pid: 30, start_time: 6 })
}

test "a kill reaches that one process, and not a later one with its pid" {
  ProcessControl.live_pids = [30]
  ProcessControl.start_times[30] = 6
  expect kill(OsProcess { pid: 30, start_time: 5 }) == :already_ended
  expect kill(OsProcess { pid: 31, start_time: 6 }) == :already_ended
  expect ProcessControl.sent_signals.is_empty()

  program = OsProcess { pid: 30, start_time: 6 }
  expect kill(program) == :sent
  expect ProcessControl.sent_signals == [SentSignal { pid: 30, what: :kill, group: false }]
}

test "a process that can't be signaled isn't taken for ended" {
  expect kill(OsProcess { pid: 1, start_time: 0 }) == :failed
  ProcessControl.signal_exact.answer_next(:failed(each(:denied, :too_many)))
  expect kill(OsProcess { pid: 30, start_time: 6 }) == :failed
}
