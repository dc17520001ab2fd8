// The rules that hold as soon as a request has been carried out, and still do once the clock has
// moved. `submit` claims each of them. None of this runs.
part of hub

// The client is given one reply, or is owed it. Nobody else gains or loses one.
spec fn owes_one_reply(before: Hub, after: Hub, effects: [Effect], client: ClientId) -> Bool {
  if owed(before, client) == 0 {
    every each: ClientId {
      balance(after, effects, each) == owed(before, each) + if each == client { 1 } else { 0 }
    }
  }
}

// Whoever holds the clock goes on holding it, unless this request lets go for them.
spec fn keeps_holders(
  before: Hub,
  after: Hub,
  effects: [Effect],
  client: ClientId,
  request: Request,
  findings: Findings,
) -> Bool {
  every name: Text {
    if holds_clock(before, name) and not lets_go(before, client, request, findings, name) {
      is_still_holding(before, after, name)
        or (is_join(request, name) and has_arrived(before, after, name))
        or (ends_program(before, client, request, findings, name)
          and has_begun_to_end(before, after, effects, name))
    }
  }
}

// A valid `join`, `announce` or `spawn` is accepted, and its name holds the clock from then on.
spec fn admits_newcomer(
  before: Hub,
  after: Hub,
  effects: [Effect],
  client: ClientId,
  request: Request,
  findings: Findings,
) -> Bool {
  is_accepted = effects.has(:reply(client, :ok(before.timeline.now)))
  if newcomer(before, client, request) is some(name) {
    is_accepted and has_entered(before, after, request, name)
  } else if spawned(before, client, request, findings) is some(name) {
    is_accepted and has_spawned(before, after, name, findings)
  }
}

// A valid `leave`, `lost` or `report` takes its name away, as does a `watch` of a dead child.
spec fn sends_away(
  before: Hub,
  after: Hub,
  client: ClientId,
  request: Request,
  findings: Findings,
) -> Bool {
  every name: Text {
    if is_sent_away(before, client, request, findings, name) {
      not after.timeline.participants.has(name)
    }
  }
}

// A connection keeps its participant until that leaves, and only `detach` gives up owning it. An
// `as` with a stamp gets no participant but the one that has that stamp.
spec fn sets_roles(before: Hub, after: Hub, client: ClientId, request: Request) -> Bool {
  is_joiner_owner = if request is :join(name, _) and newcomer(before, client, request) == name {
    after.roles.get(client) == :owner(name)
  }

  is_joiner_owner and every each: ClientId {
    keeps_role(before, after, each)
      or (each == client and takes_role(before, after, client, request))
  }
}

// A name has the stamp that its present holder gave, and never an earlier holder's.
spec fn sets_stamps(
  before: Hub,
  after: Hub,
  client: ClientId,
  request: Request,
  findings: Findings,
) -> Bool {
  every name: Text {
    if newcomer(before, client, request) == name
        or spawned(before, client, request, findings) == name {
      stamp_of(after, name)
        == if request is :join(_, stamp) | :spawn(_, stamp) { stamp } else { none }
    } else {
      gains_no_stamp(before, after, name)
    }
  }
}

// A participant is tied to the process that joined, and a child to the one that's watched for it.
// Nobody else's process or keeper changes.
spec fn ties_processes(
  before: Hub,
  after: Hub,
  client: ClientId,
  request: Request,
  findings: Findings,
) -> Bool {
  tied = tied_by(before, client, request, findings)
  is_tied = if tied is some(name) { process_of(after, name) == process_to_tie(request, findings) }
  is_tied and every name: Text {
    keeps_process(before, after, name)
      or (tied == name and not after.keepers.has(name))
      or spawned(before, client, request, findings) == name
  }
}

// A message goes to a recipient that's waiting for one, or else to the back of its inbox.
spec fn delivers_message(
  before: Hub,
  after: Hub,
  effects: [Effect],
  client: ClientId,
  request: Request,
) -> Bool {
  if request is :send(_, text) and recipient(before, client, request) is some(to) {
    effects.has(:reply(client, :ok(before.timeline.now)))
      and is_delivered(before, after, effects, to, message_from(before, client, text), :back)
  }
}

// A busy participant's `receive` gets its oldest unread message, if it has any.
spec fn hands_over_oldest(
  before: Hub,
  after: Hub,
  effects: [Effect],
  client: ClientId,
  request: Request,
) -> Bool {
  if reader(before, client, request) is some(name)
      and unread(before.timeline, name).first() is some(oldest) {
    effects.has(:reply(client, :message(before.timeline.now, oldest)))
      and has_read_one(before, after, name)
  }
}

// Nothing else touches the messages of a participant that's still here.
spec fn keeps_other_messages(before: Hub, after: Hub, client: ClientId, request: Request) -> Bool {
  every name: Text {
    keeps_messages(before, after, name)
      or reader(before, client, request) == name
      or recipient(before, client, request) == name
  }
}

// A valid `kill` is done at once if its name has gone, and otherwise waits for that.
spec fn accepts_kill(
  before: Hub,
  after: Hub,
  effects: [Effect],
  client: ClientId,
  request: Request,
  findings: Findings,
) -> Bool {
  if request is :kill(name) and may_kill(before, client, name) {
    if not before.timeline.participants.has(name) {
      effects.has(:reply(client, :ok(before.timeline.now)))
    } else if is_signaled_or_dead(findings) or not has_joined(before, name) {
      after.killers.get(client) == name
    }
  }
}

// Everyone else's `kill` is answered when its name goes, and no sooner.
spec fn keeps_other_kills(before: Hub, after: Hub, effects: [Effect], client: ClientId) -> Bool {
  every each: ClientId {
    each == client or kill_waits_or_is_answered(before, after, effects, each)
  }
}

// A program counts as killed exactly if a valid `kill` has signaled it.
spec fn marks_killed(
  before: Hub,
  after: Hub,
  client: ClientId,
  request: Request,
  findings: Findings,
) -> Bool {
  every name: Text {
    if ends_program(before, client, request, findings, name) {
      is_killed(after, name) == (findings.signal == :sent)
    } else if is_killed(after, name) {
      is_killed(before, name)
    }
  }
}

// A death by `kill` is no failure, so the name is free once its keeper has reported.
spec fn excuses_death_by_kill(
  before: Hub,
  after: Hub,
  request: Request,
  findings: Findings,
) -> Bool {
  if request is :report(name, outcome)
      and is_report(before, request, findings, name)
      and is_due_to_kill(before, name, outcome) {
    is_free(after, name)
  }
}
