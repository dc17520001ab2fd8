// What the daemon learns from the system for one request, since the hub can't look for itself.
import net
import ./processes { Lookup, OsProcess, SignalResult }
import ./protocol { Request }

// Each field is none unless the request is one that needs it.
pub data Findings {
  caller: OsProcess? = none,     // who sent a `join`, a `spawn` or a `report`, if that can be seen
  keeper: OsProcess? = none,     // the keeper of a `spawn`'s caller, if that can be seen
  child: Lookup? = none,         // the process that a `watch` names
  signal: SignalResult? = none,  // what came of signaling a `kill`'s victim, if it has one
}

// Finds all but the `signal`, which is sent as the request is submitted.
pub fn Findings.gather(socket: net.Conn, request: Request) -> Findings {
  match request {
    :join(_, _) | :report(_, _) => Findings { caller: processes.peer(socket).process() }
    :spawn(_, _) => {
      caller = processes.peer(socket).process() else return Findings {}
      Findings { caller, keeper: processes.keeper_of(caller) }
    }
    :watch(_, pid) => Findings { child: processes.named_by_peer(socket, pid) }
    else => Findings {}
  }
}
