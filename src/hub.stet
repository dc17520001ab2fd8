// Ties the connections to the timeline: who speaks for which participant, and who is owed a reply.
// It never waits or touches a socket, and returns what the daemon has to do.
must not panic  // The hub is shared state, so a panic here would end the daemon.

import time
import ./findings { Findings }
import ./outcome_waits { OutcomeWaits, is_same_wait }
import ./outcomes { Outcome }
import ./peak { Peak }
import ./processes { Lookup, OsProcess, SignalResult }
import ./protocol { Reply, Request, Stamp, When, time_of }
import ./refusal { Refusal }
import ./status { Entry, FailureEntry, Status }
import ./timeline {
  Activity, Message, Pace, Place, Timeline, has_wake_up, is_anyone_holding, is_at_rest, unread,
  with_message,
}

part hub/requests, hub/messages, hub/departures, hub/kills, hub/waking, hub/queries

// These are only for claims and proofs.
part hub/request_rules, hub/waking_rules, hub/terms, hub/lemmas

// Stands for one connection.
pub type ClientId = Int

pub type Effect = reply(ClientId, Reply) | watch(OsProcess) | log(LogLine)

// Who ended a connection. The daemon has to close one itself if it has no memory left to serve it.
pub type Closer = peer | daemon

// What a connection is to a participant. One that has never had a role is a tester's.
type Role =
  | owner(name: Text)   // The participant leaves when this connection closes.
  | helper(name: Text)  // It only speaks for the participant, as a script's commands do.
  | former              // Its participant has left.

fn Role.name(self) -> Str? {
  match self {
    :owner(name) | :helper(name) => name
    :former => none
  }
}

// What's known of a participant besides what the timeline needs.
data Details {
  holding_since: MonotonicTime,  // when it last began to hold the clock
  process: OsProcess? = none,    // When this ends, the participant has left or the child is lost.
  stamp: Stamp? = none,
  announced_by: Text? = none,
  is_cut_off: Bool = false,  // The daemon closed the connection that owned it.
  is_killed: Bool = false,   // A `kill` has signaled its process.
}

pub type Hub {
  timeline: Timeline,
  details: Map<Text, Details> = Map(),
  roles: Map<ClientId, Role> = Map(),
  waiters: Map<Text, ClientId> = Map(),  // the connection that's in `sleep`, `receive` or `wait`
  settling: Set<ClientId> = Set(),  // the testers that are waiting for the clock to come to rest
  watched: Set<OsProcess> = Set(),
  keepers: Map<Text, OsProcess> = Map(),  // the parent that reports each spawned program's end
  killers: Map<ClientId, Text> = Map(),   // the name that each unanswered `kill` is for
  outcome_waits: OutcomeWaits = OutcomeWaits.new(),
  details_peak: Peak = Peak.new(),
  keepers_peak: Peak = Peak.new(),
}
  // Each participant has its details.
  claim every name: Text { @details.has(name) == @timeline.participants.has(name) }
  // A participant is waiting exactly when a connection waits for it, and that one speaks for it.
  claim every name: Text {
    @waiters.has(name)
      == (@timeline.activity(name) is some(:sleeping(_) | :receiving(_) | :waiting(_)))
  }
  claim every name, waiter in @waiters { speaks_for(self, waiter, name) }
  claim every name: Text {
    @outcome_waits.participants.has(name) == (@timeline.activity(name) is some(:waiting(_)))
  }
  // Nobody is left waiting to hear of a name that has already gone.
  claim every _, wait in @outcome_waits.participants {
    wait.outcome is not none or @timeline.participants.has(wait.target)
  }
  claim every _, wait in @outcome_waits.testers {
    wait.outcome is not none or @timeline.participants.has(wait.target)
  }
  // An unheard failure keeps its name from everyone else.
  claim every name: Text {
    if @outcome_waits.outcomes.unheard.has(name) { not @timeline.participants.has(name) }
  }
  // A spawned program is tied to a process, and no connection's hang-up makes it leave.
  claim every name: Text {
    if @keepers.has(name) {
      process_of(self, name) is not none and @timeline.activity(name) != :announced
    }
  }
  claim every _, role in @roles {
    if role is :owner(name) { not @keepers.has(name) }
  }
  // While a `kill` waits, its program holds the clock, and nobody can speak for it.
  claim every _, name in @killers { @timeline.activity(name) == :ending }
  // A connection speaks only for a participant that has joined, and is still here.
  claim every _, role in @roles {
    if role is :owner(name) | :helper(name) { has_joined(self, name) }
  }
  // Whoever has joined has a connection or a process whose end makes it leave, so it can't be left
  // holding the clock after its program has gone. If the daemon has cut off one whose process it
  // can't see, there's no telling, and that one stays until a request has it leave.
  claim every name, details in @details {
    if details.process is some(process) {
      @watched.has(process)
    } else {
      not has_joined(self, name) or has_owner(self, name) or is_cut_off(self, name)
    }
  }
  claim every method except [disconnect] {
    every name: Text {
      if is_cut_off(self, name) { is_cut_off(old self, name) }
    }
  }
  claim every method except [submit, handle_request, carry_out, kill] {
    every name: Text {
      if is_killed(self, name) { is_killed(old self, name) }
    }
  }
  // Only the request that takes a name can give it a stamp.
  claim every method except [submit, handle_request, carry_out, join, spawn] {
    every name: Text { gains_no_stamp(old self, self, name) }
  }
  // No request, hang-up or exit sets the time back.
  claim every method { @timeline.now >= old @timeline.now }
  // Nobody loses a place in the round while their wait goes on.
  claim every pub method {
    every name: Text {
      if is_left_over(old self, self, name) { @timeline.round.has(name) }
    }
  }
  // Once a name has gone, the testers that waited for it have been answered, and the time can't
  // move until the participants have.
  claim every pub method {
    every _, wait in @outcome_waits.testers { wait.outcome is none }
  }
  claim every pub method { are_released_waits_due(self) }
  // Each event takes the clock as far as it can go. Testers wait for that, and no longer.
  claim every pub method {
    is_anyone_holding(@timeline) or (is_at_rest(@timeline) and @settling.is_empty())
  }

pub fn Hub.new(start: Moment, is_stopped: Bool = false) -> Hub {
  claim result.timeline.now == start and result.timeline.participants.is_empty()
  claim result.timeline.pace.stop() == if is_stopped { some(start) } else { none }

  Hub { timeline: Timeline.new(start, is_stopped) }
}

fn Hub.is_participant(self, client: ClientId) -> Bool { @roles.get(client)?.name() is not none }

fn Hub.participant(self, client: ClientId) -> Text {
  @roles.get(client)?.name() else fail Refusal.not_joined
}

// For a request that a tester may make too. Returns the busy participant, or none for a tester.
fn Hub.speaker(self, client: ClientId) -> Text? {
  if not @roles.has(client) { return none }
  name = @participant(client)
  @timeline.check_is_busy(name)
  name
}
