// The words that the hub's claims use. None of this runs.
part of hub

spec fn speaks_for(hub: Hub, client: ClientId, name: Str) -> Bool {
  hub.roles.get(client) is some(:owner(its) | :helper(its)) and its == name
}

spec fn has_joined(hub: Hub, name: Str) -> Bool {
  hub.timeline.activity(name) is some(:busy | :sleeping(_) | :receiving(_))
}

spec fn is_unchanged(before: Hub, after: Hub, name: Str) -> Bool {
  after.timeline.participants.get(name) == before.timeline.participants.get(name)
    and after.details.get(name) == before.details.get(name)
    and after.waiters.get(name) == before.waiters.get(name)
}

// Says that only the participant called `name` may have changed, come or gone.
spec fn others_unchanged(before: Hub, after: Hub, name: Str) -> Bool {
  every other: Text { other == name or is_unchanged(before, after, other) }
}

// How many replies a connection is waiting for.
spec fn owed(hub: Hub, client: ClientId) -> Int {
  is_waiter =
    hub.roles.get(client) is some(:owner(name) | :helper(name)) and hub.waiters.get(name) == client
  (if is_waiter { 1 } else { 0 }) + (if hub.settling.has(client) { 1 } else { 0 })
}

spec fn reply_count(effects: [Effect], client: ClientId) -> Int {
  effects.count(effect => effect is :reply(to, _) and to == client)
}

// The replies that a connection has been given or is still owed. Only a request adds to these.
spec fn balance(hub: Hub, effects: [Effect], client: ClientId) -> Int {
  reply_count(effects, client) + owed(hub, client)
}

spec fn is_still_waiting(before: Hub, after: Hub, name: Str) -> Bool {
  after.timeline.activity(name) == before.timeline.activity(name)
    and after.waiters.get(name) == before.waiters.get(name)
}

// Says that a wait until `due` has ended at exactly that time, and that `waiter` was told that
// time. Everyone else is waiting, and any who tie with it have later names.
spec fn has_woken(hub: Hub, effects: [Effect], name: Str, waiter: ClientId, due: Moment?) -> Bool {
  hub.timeline.now == due
    and hub.timeline.activity(name) == :busy
    and effects.has(:reply(waiter, :ok(hub.timeline.now)))
    and every other: Text {
      other == name
        or (not holds_clock(hub, other)
          and if hub.timeline.activity(other)?.wake_time() == due { name <= other })
    }
}

// Says that a participant's wait goes on as it was, or else has ended at its time.
spec fn waits_or_wakes(before: Hub, after: Hub, effects: [Effect], name: Str) -> Bool {
  waiter = before.waiters.get(name) else return false
  is_still_waiting(before, after, name)
    or has_woken(after, effects, name, waiter, before.timeline.activity(name)?.wake_time())
}

spec fn message_from(hub: Hub, client: ClientId, text: Text) -> Message {
  Message {
    sender: if hub.roles.get(client) is some(:owner(name) | :helper(name)) { name } else { none },
    text,
  }
}

// Says that a participant was waiting for a message, and that the connection which waited was given
// this one. The participant now holds the clock.
spec fn has_received(
  before: Hub,
  after: Hub,
  effects: [Effect],
  name: Str,
  message: Message,
) -> Bool {
  before.timeline.activity(name) is some(:receiving(_))
    and after.timeline.activity(name) == :busy
    and before.waiters.get(name) is some(waiter)
    and effects.has(:reply(waiter, :message(before.timeline.now, message)))
}

// Says that a participant is gone, and that any connection that waited for it was told so.
spec fn has_departed(before: Hub, after: Hub, effects: [Effect], name: Str) -> Bool {
  not after.timeline.participants.has(name)
    and if before.waiters.get(name) is some(waiter) {
      effects.has(:reply(waiter, :error(:has_left)))
    }
}

spec fn holds_clock(hub: Hub, name: Str) -> Bool {
  hub.timeline.activity(name) is some(:busy | :announced)
}

spec fn is_still_holding(before: Hub, after: Hub, name: Str) -> Bool {
  after.timeline.activity(name) == before.timeline.activity(name)
    and after.timeline.now == before.timeline.now
}

spec fn has_arrived(before: Hub, after: Hub, name: Str) -> Bool {
  after.timeline.activity(name) == :busy and after.timeline.now == before.timeline.now
}

// The only requests by which a busy participant or an announced child stops holding the clock.
spec fn lets_go(hub: Hub, client: ClientId, request: Request, process: Lookup, name: Str) -> Bool {
  is_child = hub.timeline.activity(name) == :announced
  match request {
    :sleep(_) | :receive(_) | :leave => speaks_for(hub, client, name)
    :lost(child) => is_child and child == name
    :watch(child, _) => is_child and child == name and process is :ended
    else => false
  }
}

// Says that a tester is still waiting if the clock is held, and has been told the time if it isn't.
spec fn waits_or_settles(hub: Hub, effects: [Effect], tester: ClientId) -> Bool {
  if is_anyone_holding(hub.timeline) {
    hub.settling.has(tester)
  } else {
    effects.has(:reply(tester, :ok(hub.timeline.now)))
  }
}

// Says that the clock runs as the testers last said. A plain step ends in a stop where it gets to.
spec fn has_pace(hub: Hub, pace: Pace) -> Bool {
  hub.timeline.pace == pace
    or (pace is :step_once and hub.timeline.pace == :stop_at(hub.timeline.now))
}
