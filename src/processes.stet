// Finds, watches and kills the real processes behind participants.
import io
import net
import tasks

// A pid can be used again, so it takes the start time as well to name one process.
pub data OsProcess { pid: Pid, start_time: Int }

pub type Pid = Int where it > 0

// A process that's hidden may be running, but the daemon can't see it.
pub type Lookup = found(OsProcess) | ended | hidden

// After a signal that failed, the process may still be running.
pub type SignalResult = sent | already_ended | failed

pub fn Lookup.process(self) -> OsProcess? {
  if self is :found(process) { process } else { none }
}

fn look_up(pid: Pid) -> Lookup {
  match Machine.process(pid) {
    :ok(info) => :found(OsProcess { pid, start_time: info.start_time else return :hidden })
    :failed(:missing) => :ended
    :failed(_) => :hidden
  }
}

// Finds the process that opened a connection. One in another container may be hidden.
pub fn peer(socket: net.Conn) -> Lookup {
  :known(credentials) = Sockets.peer_credentials(socket) else return :hidden
  look_up(Pid.of(credentials.process) else return :hidden)
}

// Finds a process that the peer named. If the peer is in another PID namespace, its number means
// some other process here, or none, and a child that's on its way could be taken for lost.
pub fn named_by_peer(socket: net.Conn, pid: Pid) -> Lookup {
  :found(caller) = peer(socket) else return :hidden
  status = io.read("/proc/{caller.pid}/status") catch _ { return :hidden }
  if is_in_inner_namespace(status.utf8_lossy()) { :hidden } else { look_up(pid) }
}

// Finds the keeper of a process that `spawn` has started. That's its parent, unless the keeper has
// died and another program has adopted it. Such a one would never say how it ended.
pub fn keeper_of(process: OsProcess) -> OsProcess? {
  :ok(child) = Machine.process(process.pid) else return none
  pid = try Pid.of(child.parent)
  :ok(parent) = Machine.process(pid) else return none
  if parent.name == child.name {
    OsProcess { pid, start_time: try parent.start_time }
  } else {
    none
  }
}

// The NSpid line has the process's pid in each namespace, from this one inward.
fn is_in_inner_namespace(status: Str) -> Bool {
  status.lines().any(line => line.starts_with("NSpid:") and line.words().count() > 2)
}

test is_in_inner_namespace {
  "Name:\tsh\nNSpid:\t4021\nNSsid:\t9\n" => false
  "Name:\tsh\nNSpid:\t4021\t7\n"         => true
  "Name:\tsh\n"                          => false
}

// Returns false if the wait was canceled. A watch takes a descriptor, and may have to wait for one.
// To give up would leave a dead process holding the clock for good.
pub fn wait_for_end(process: OsProcess) -> Bool {
  var has_logged = false
  loop {
    match ProcessControl.wait_for_exit(process.pid, process.start_time) {
      :exited => return true
      :canceled | :timed_out => return false
      :failed(_) | :malformed => if not has_logged {
        Log.line("can't watch process {process.pid} yet, so its end may be noticed late")
        has_logged = true
      }
    }

    if tasks.sleep(250ms) is not :woke { return false }
  }
}

// Sends SIGKILL to that very process, and never to a later one with its pid.
pub fn kill(process: OsProcess) -> SignalResult {
  if process.pid == 1 { return :failed }  // The system lets nobody kill that one.
  match ProcessControl.signal_exact(process.pid, process.start_time, :kill) {
    :done => :sent
    :failed(:missing) => :already_ended
    :failed(_) => :failed
  }
}
