// The status, and all else that the daemon asks without changing the hub.
part of hub

fn Hub.status(self) -> Status {
  participants = @timeline.participants.keys().sorted().map(name => @entry(name))
  held_by =
    participants.filter_map(entry => if entry.held_ms is none { none } else { copy entry.name })
  var failures = @outcome_waits.outcomes.unheard.map((name, failure) => {
    FailureEntry { name, at: failure.at, outcome: failure.outcome.describe() }
  })

  failures.sort_by(failure => failure.name[..])
  Status { now: @timeline.now, stop: @timeline.pace.stop(), held_by, participants, failures }
}

fn Hub.entry(self, name: Str) -> Entry {
  proved require @details.has(name)

  participant = @timeline.participants[name]
  details = @details[name]
  wait = @outcome_waits.participants.get(name)
  held_for = Clock.monotonic() - details.holding_since
  Entry {
    name,
    state: match participant.activity {
      :announced => :announced
      :busy | :ending => :busy
      :sleeping(_) => :sleeping
      :receiving(_) => :receiving
      :waiting(_) => :waiting
    },
    waits_for: wait?.target,
    until: if wait is some(asked) { asked.deadline } else { participant.activity.wake_time() },
    held_ms: if participant.activity.holds_clock() { held_for.ms() } else { none },
    pid: if participant.activity is :ending { none } else { details.process?.pid },
    announced_by: details.announced_by,
    unread: participant.inbox.size,
  }
}

// How many bytes of names a status copies at most. A participant's may be in `held_by` too.
pub fn Hub.status_text_bytes(self) -> Int {
  var bytes = 0
  for name, details in @details {
    bytes = bytes.saturating_add(2 * name.size + (details.announced_by?.size else 0))
  }

  for _, wait in @outcome_waits.participants { bytes = bytes.saturating_add(wait.target.size) }
  for name, _ in @outcome_waits.outcomes.unheard { bytes = bytes.saturating_add(name.size) }
  bytes
}

pub fn Hub.has_name(self, name: Str) -> Bool { @details.has(name) }

pub fn Hub.name_count(self) -> Int { @details.size }

pub fn Hub.spawned_count(self) -> Int { @keepers.size }

pub fn Hub.failure_count(self) -> Int { @outcome_waits.outcomes.unheard.size }

pub fn Hub.unread_count(self, name: Str) -> Int {
  @timeline.participants.get(name)?.inbox.size else 0
}

pub fn Hub.watch_count(self) -> Int { @watched.size }

pub fn Hub.is_watching(self, process: OsProcess) -> Bool { @watched.has(process) }

pub fn Hub.is_anyone_ending(self) -> Bool {
  @keepers.any((name, _) => @timeline.activity(name) == :ending)
}

// Says whether this connection's hang-up would take away a participant that holds the clock.
pub fn Hub.owns_busy_participant(self, client: ClientId) -> Bool {
  @roles.get(client) is some(:owner(name)) and @timeline.activity(name) == :busy
}

pub fn Hub.has_busy_participant_in(self, process: OsProcess) -> Bool {
  @details.any((name, details) => {
    details.process == process and @timeline.activity(name) is some(:busy | :ending)
  })
}
