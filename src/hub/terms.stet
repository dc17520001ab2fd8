// The words that the hub's claims use. None of this runs.
part of hub

spec fn speaks_for(hub: Hub, client: ClientId, name: Str) -> Bool {
  hub.roles.get(client) is some(:owner(its) | :helper(its)) and its == name
}

spec fn has_joined(hub: Hub, name: Str) -> Bool {
  hub.timeline.activity(name) is some(:busy | :sleeping(_) | :receiving(_) | :waiting(_))
}

spec fn is_unchanged(before: Hub, after: Hub, name: Str) -> Bool {
  after.timeline.participants.get(name) == before.timeline.participants.get(name)
    and after.details.get(name) == before.details.get(name)
    and after.waiters.get(name) == before.waiters.get(name)
    and after.keepers.get(name) == before.keepers.get(name)
}

// Says that only the participant called `name` may have changed, come or gone.
spec fn others_unchanged(before: Hub, after: Hub, name: Str) -> Bool {
  every other: Text { other == name or is_unchanged(before, after, other) }
}

// How many replies a connection is waiting for.
spec fn owed(hub: Hub, client: ClientId) -> Int {
  is_waiter =
    hub.roles.get(client) is some(:owner(name) | :helper(name)) and hub.waiters.get(name) == client
  (if is_waiter { 1 } else { 0 })
    + (if hub.settling.has(client) { 1 } else { 0 })
    + (if hub.outcome_waits.testers.has(client) { 1 } else { 0 })
    + (if hub.killers.has(client) { 1 } else { 0 })
}

spec fn reply_count(effects: [Effect], client: ClientId) -> Int {
  effects.count(effect => effect is :reply(to, _) and to == client)
}

// The replies that a connection has been given or is still owed. Only a request adds to these.
spec fn balance(hub: Hub, effects: [Effect], client: ClientId) -> Int {
  reply_count(effects, client) + owed(hub, client)
}

spec fn is_still_waiting(before: Hub, after: Hub, name: Str) -> Bool {
  after.timeline.activity(name) == before.timeline.activity(name)
    and after.waiters.get(name) == before.waiters.get(name)
}

// Says that a wait until `due` has ended at exactly that time and in its turn, and that `waiter`
// was told that time, along with an outcome if it waited for a name that has gone.
spec fn has_woken(
  before: Hub,
  after: Hub,
  effects: [Effect],
  name: Str,
  waiter: ClientId,
  due: Moment?,
  has_news: Bool,
) -> Bool {
  after.timeline.now == due
    and after.timeline.activity(name) == :busy
    and has_turn(before, after, name)
    and if has_news {
      is_told_outcome(effects, waiter, after.timeline.now)
    } else {
      effects.has(:reply(waiter, :ok(after.timeline.now)))
    }
}

spec fn is_told_outcome(effects: [Effect], client: ClientId, now: Moment) -> Bool {
  any effect in effects {
    effect is :reply(to, :ended(at, _)) and to == client and at == now
  }
}

// Says that a participant is in `wait` for a name that has gone, in this event or before it.
spec fn is_released(before: Hub, after: Hub, name: Str) -> Bool {
  before.outcome_waits.participants.get(name) is some(wait)
    and (wait.outcome is not none or not after.timeline.participants.has(wait.target))
}

spec fn are_released_waits_due(hub: Hub) -> Bool {
  every name, wait in hub.outcome_waits.participants {
    if wait.outcome is not none { hub.timeline.activity(name) == :waiting(hub.timeline.now) }
  }
}

// Says that each `wait` that goes on is for the same name, and has an outcome once that has gone.
// It keeps the first that it gets.
spec fn keeps_outcome_waits(before: Hub, after: Hub) -> Bool {
  every name, wait in after.outcome_waits.participants {
    if before.outcome_waits.participants.get(name) is some(was) {
      wait.target == was.target
        and (wait.outcome is not none) == is_released(before, after, name)
        and (was.outcome is none or wait.outcome == was.outcome)
    }
  }
}

// Says that everyone else is waiting, and that the rest of a participant's round have later names.
// That's the round from before or, only if none of that one's waits is left, a new one of all who
// are due.
spec fn has_turn(before: Hub, after: Hub, name: Str) -> Bool {
  opaque
  timeline = after.timeline
  every other: Text {
    other == name
      or (not holds_clock(after, other)
        and (not timeline.round.has(other) or name <= other)
        and if before.timeline.round.has(name) {
          timeline.round.has(other) == is_left_over(before, after, other)
        } else {
          not is_left_over(before, after, other)
            and timeline.round.has(other) == (timeline.activity(other)?.wake_time() == timeline.now)
        })
  }
}

// Says that a participant was in the round, and is still waiting.
spec fn is_left_over(before: Hub, after: Hub, name: Str) -> Bool {
  before.timeline.round.has(name) and after.waiters.has(name)
}

// Says that no wait has joined the round, and that only those which ended have left it.
spec fn keeps_round(before: Hub, after: Hub) -> Bool {
  every name: Text {
    after.timeline.round.has(name) == is_left_over(before, after, name)
  }
}

// Says that a participant's wait goes on as it was, or else has ended at its time. That's now for
// one that waited for a name which has gone.
spec fn waits_or_wakes(before: Hub, after: Hub, effects: [Effect], name: Str) -> Bool {
  waiter = before.waiters.get(name) else return false
  wait = before.timeline.activity(name) else return false
  if is_released(before, after, name) {
    is_due_or_woken(before, after, effects, name, waiter)
  } else {
    is_still_waiting(before, after, name)
      or has_woken(before, after, effects, name, waiter, wait.wake_time(), false)
  }
}

spec fn is_due_or_woken(
  before: Hub,
  after: Hub,
  effects: [Effect],
  name: Str,
  waiter: ClientId,
) -> Bool {
  is_waiting_on(after, name, waiter, :waiting(before.timeline.now))
    or has_woken(before, after, effects, name, waiter, before.timeline.now, true)
}

spec fn message_from(hub: Hub, client: ClientId, text: Text) -> Message {
  Message {
    sender: if hub.roles.get(client) is some(:owner(name) | :helper(name)) { name } else { none },
    text,
  }
}

// Says that a participant was waiting for a message, and that the connection which waited was given
// this one. The participant now holds the clock.
spec fn has_received(
  before: Hub,
  after: Hub,
  effects: [Effect],
  name: Str,
  message: Message,
) -> Bool {
  before.timeline.activity(name) is some(:receiving(_))
    and after.timeline.activity(name) == :busy
    and before.waiters.get(name) is some(waiter)
    and effects.has(:reply(waiter, :message(before.timeline.now, message)))
}

// Says that a participant is gone, and that any connection that waited for it was told so.
spec fn has_departed(before: Hub, after: Hub, effects: [Effect], name: Str) -> Bool {
  not after.timeline.participants.has(name) and is_waiter_dismissed(before, effects, name)
}

spec fn is_waiter_dismissed(before: Hub, effects: [Effect], name: Str) -> Bool {
  if before.waiters.get(name) is some(waiter) { effects.has(:reply(waiter, :error(:has_left))) }
}

// Says that a request has ended a wait early: it's a message for it, kills it or has it go.
spec fn cuts_wait_short(
  before: Hub,
  after: Hub,
  effects: [Effect],
  client: ClientId,
  request: Request,
  findings: Findings,
  name: Str,
) -> Bool {
  (request is :send(to, text)
      and to == name
      and has_received(before, after, effects, name, message_from(before, client, text)))
    or (((request is :leave and speaks_for(before, client, name))
        or is_report(before, request, findings, name))
      and has_departed(before, after, effects, name))
    or (ends_program(before, client, request, findings, name)
      and has_begun_to_end(before, after, effects, name))
}

// Says that a name whose process has ended is gone, or else holds the clock for its keeper.
spec fn is_seen_off(before: Hub, after: Hub, effects: [Effect], name: Str) -> Bool {
  is_waiter_dismissed(before, effects, name)
    and if awaits_keeper(before, name) {
      after.timeline.activity(name) == :ending
        and after.timeline.now == before.timeline.now
        and process_of(after, name) == before.keepers.get(name)
        and after.keepers.get(name) == before.keepers.get(name)
    } else {
      not after.timeline.participants.has(name)
    }
}

// Says that a name is a spawned program's, and isn't yet tied to the keeper in its place.
spec fn awaits_keeper(hub: Hub, name: Str) -> Bool {
  hub.keepers.has(name) and hub.keepers.get(name) != process_of(hub, name)
}

spec fn unheard(hub: Hub, name: Str) -> Outcome? {
  hub.outcome_waits.outcomes.unheard.get(name)?.outcome
}

// Says that a failure is unheard, or that some `wait` has just been answered with it.
spec fn is_unheard_or_told(hub: Hub, effects: [Effect], name: Str, outcome: Outcome) -> Bool {
  unheard(hub, name) == outcome or is_told(effects, outcome)
}

spec fn is_told(effects: [Effect], outcome: Outcome) -> Bool {
  any effect in effects { effect is :reply(_, :ended(_, told)) and told == outcome }
}

spec fn keeps_failures(before: Hub, after: Hub) -> Bool {
  every name: Text {
    if unheard(before, name) is some(outcome) { unheard(after, name) == outcome }
  }
}

spec fn adds_no_failure(before: Hub, after: Hub) -> Bool {
  every name: Text {
    unheard(after, name) is none or unheard(before, name) is not none
  }
}

spec fn keeps_or_tells_failures(before: Hub, after: Hub, effects: [Effect]) -> Bool {
  every name: Text {
    if unheard(before, name) is some(outcome) { is_unheard_or_told(after, effects, name, outcome) }
  }
}

// Says that a request is the report of this name's keeper.
spec fn is_report(hub: Hub, request: Request, findings: Findings, name: Str) -> Bool {
  request is :report(its, _)
    and its == name
    and findings.caller is some(caller)
    and hub.keepers.get(name) == caller
}

// Says that a request is a keeper's report of a failure, and not of a death by `kill`.
spec fn reports_failure(hub: Hub, request: Request, findings: Findings) -> Bool {
  request is :report(name, outcome)
    and is_report(hub, request, findings, name)
    and not is_due_to_kill(hub, name, outcome)
    and outcome.is_failure()
}

// Says that a connection may ask to `kill` this name, which may have gone.
spec fn may_kill(hub: Hub, client: ClientId, name: Str) -> Bool {
  may_speak(hub, client)
    and not speaks_for(hub, client, name)
    and if hub.timeline.participants.has(name) {
      hub.keepers.has(name)
    } else {
      hub.outcome_waits.outcomes.get(name) is not none
    }
}

// Says that a request is a valid `kill` of a program that hadn't been heard to end, and that this
// has been signaled or found dead.
spec fn ends_program(
  hub: Hub,
  client: ClientId,
  request: Request,
  findings: Findings,
  name: Str,
) -> Bool {
  request is :kill(its)
    and its == name
    and may_kill(hub, client, name)
    and has_joined(hub, name)
    and is_signaled_or_dead(findings)
}

spec fn is_signaled_or_dead(findings: Findings) -> Bool {
  findings.signal is some(:sent | :already_ended)
}

spec fn has_begun_to_end(before: Hub, after: Hub, effects: [Effect], name: Str) -> Bool {
  after.timeline.activity(name) == :ending
    and after.timeline.now == before.timeline.now
    and is_waiter_dismissed(before, effects, name)
}

spec fn is_killed(hub: Hub, name: Str) -> Bool { hub.details.get(name)?.is_killed == true }

// Says that a `kill` has signaled the program, and that this outcome shows no other cause.
spec fn is_due_to_kill(hub: Hub, name: Str, outcome: Outcome) -> Bool {
  is_killed(hub, name) and outcome is :killed(9) | :unknown
}

pub spec fn is_killing(hub: Hub, client: ClientId) -> Bool { hub.killers.has(client) }

// Says that a `kill` goes on waiting while its name is here, and is told the time when that goes.
spec fn kill_waits_or_is_answered(
  before: Hub,
  after: Hub,
  effects: [Effect],
  killer: ClientId,
) -> Bool {
  if before.killers.get(killer) is some(name) {
    if after.timeline.participants.has(name) {
      after.killers.get(killer) == name
    } else {
      effects.has(:reply(killer, :ok(before.timeline.now)))
    }
  }
}

spec fn holds_clock(hub: Hub, name: Str) -> Bool {
  hub.timeline.activity(name) is some(:busy | :announced | :ending)
}

spec fn is_still_holding(before: Hub, after: Hub, name: Str) -> Bool {
  after.timeline.activity(name) == before.timeline.activity(name)
    and after.timeline.now == before.timeline.now
}

spec fn has_arrived(before: Hub, after: Hub, name: Str) -> Bool {
  after.timeline.activity(name) == :busy and after.timeline.now == before.timeline.now
}

// The only requests by which a name stops holding the clock.
spec fn lets_go(
  hub: Hub,
  client: ClientId,
  request: Request,
  findings: Findings,
  name: Str,
) -> Bool {
  is_child = hub.timeline.activity(name) == :announced
  match request {
    :sleep(when) => speaks_for(hub, client, name) and valid_time(hub, when) is not none
    :receive(_) => reader(hub, client, request) == name and unread(hub.timeline, name).size == 0
    :wait(_, _) => follower(hub, client, request) == name
    :report(_, _) => is_report(hub, request, findings, name)
    :leave => speaks_for(hub, client, name)
    :lost(child) => is_child and child == name
    :watch(child, _) => is_child and child == name and findings.child == :ended
    else => false
  }
}

// Says that a tester is still waiting if the clock is held, and has been told the time if it isn't.
// That's a success only if no failure is unheard.
spec fn waits_or_settles(hub: Hub, effects: [Effect], tester: ClientId) -> Bool {
  if is_anyone_holding(hub.timeline) {
    hub.settling.has(tester)
  } else if hub.outcome_waits.outcomes.unheard.is_empty() {
    effects.has(:reply(tester, :ok(hub.timeline.now)))
  } else {
    effects.has(:reply(tester, :failed(hub.timeline.now, hub.outcome_waits.outcomes.unheard.size)))
  }
}

// Says that the clock runs as the testers last said. A plain step turns into a stop once it has
// moved the time and woken someone, or has found everyone waiting with no time to wake at.
spec fn has_pace(before: Hub, after: Hub, pace: Pace) -> Bool {
  timeline = after.timeline
  if pace is not :step_once { return timeline.pace == pace }
  if timeline.now > before.timeline.now {
    timeline.pace == :stop_at(timeline.now) and is_anyone_holding(timeline)
  } else if is_anyone_holding(timeline) {
    timeline.pace == :step_once
  } else {
    timeline.pace == :stop_at(timeline.now) and not has_wake_up(timeline)
  }
}

// The participant that a connection speaks for, if that's busy.
spec fn busy_speaker(hub: Hub, client: ClientId) -> Text? {
  if hub.roles.get(client) is some(:owner(name) | :helper(name))
      and hub.timeline.activity(name) == :busy {
    name
  } else {
    none
  }
}

// Says that a connection is a tester's or a busy participant's.
spec fn may_speak(hub: Hub, client: ClientId) -> Bool {
  not hub.roles.has(client) or busy_speaker(hub, client) is not none
}

// The time that a request names, unless that has passed or is after the year 9999.
spec fn valid_time(hub: Hub, when: When) -> Moment? {
  at = time_of(when, hub.timeline.now)
  if hub.timeline.now <= at and at.ms() <= time.max_millis { at } else { none }
}

spec fn deadline(hub: Hub, when: When?) -> Moment? { valid_time(hub, try when) }

// Whose message a request asks for, if it's a valid `receive`.
spec fn reader(hub: Hub, client: ClientId, request: Request) -> Text? {
  :receive(when) = request else return none
  if when is none or deadline(hub, when) is not none { busy_speaker(hub, client) } else { none }
}

// What a busy participant begins to do, if a request is its valid `sleep`, or its valid `receive`
// with nothing to read.
spec fn begun_wait(hub: Hub, client: ClientId, request: Request, name: Str) -> Activity? {
  match request {
    :sleep(when) => :sleeping(try valid_time(hub, when))
    :receive(when)
      if reader(hub, client, request) == name and unread(hub.timeline, name).size == 0 =>
        :receiving(deadline(hub, when))
    else => none
  }
}

// Who begins to wait for another, if a request is a participant's valid `wait`.
spec fn follower(hub: Hub, client: ClientId, request: Request) -> Text? {
  :wait(target, when) = request else return none
  is_known =
    hub.timeline.participants.has(target) or hub.outcome_waits.outcomes.get(target) is not none
  is_valid = is_known
    and not speaks_for(hub, client, target)
    and (when is none or deadline(hub, when) is not none)
  if is_valid { busy_speaker(hub, client) } else { none }
}

// Whom a request is for, if it's a valid `send`.
spec fn recipient(hub: Hub, client: ClientId, request: Request) -> Text? {
  :send(to, _) = request else return none
  if may_speak(hub, client) and takes_messages(hub, to) { to } else { none }
}

spec fn takes_messages(hub: Hub, name: Str) -> Bool {
  hub.timeline.activity(name) is not (none | some(:ending))
}

spec fn is_waiting_on(hub: Hub, name: Str, client: ClientId, wait: Activity) -> Bool {
  hub.timeline.activity(name) == wait and hub.waiters.get(name) == client
}

// A wait ends in the call that began it, if everyone else is waiting and its turn comes first.
spec fn has_begun_wait(
  before: Hub,
  after: Hub,
  effects: [Effect],
  name: Str,
  client: ClientId,
  wait: Activity,
) -> Bool {
  is_waiting_on(after, name, client, wait)
    or has_woken(before, after, effects, name, client, wait.wake_time(), false)
}

spec fn has_read_one(before: Hub, after: Hub, name: Str) -> Bool {
  unread(before.timeline, name).size > 0
    and unread(after.timeline, name) == unread(before.timeline, name)[1..]
    and is_still_holding(before, after, name)
}

spec fn is_delivered(
  before: Hub,
  after: Hub,
  effects: [Effect],
  to: Str,
  message: Message,
  place: Place,
) -> Bool {
  if before.timeline.activity(to) is some(:receiving(_)) {
    has_received(before, after, effects, to, message) and unread(after.timeline, to).size == 0
  } else {
    unread(after.timeline, to) == with_message(unread(before.timeline, to), message, place)
  }
}

spec fn keeps_messages(before: Hub, after: Hub, name: Str) -> Bool {
  not after.timeline.participants.has(name)
    or unread(after.timeline, name) == unread(before.timeline, name)
}

spec fn is_tester(hub: Hub, client: ClientId) -> Bool {
  hub.roles.get(client) is none | some(:former)
}

spec fn begins_to_settle(hub: Hub, client: ClientId, request: Request) -> Bool {
  is_tester(hub, client) and match request {
    :settle | :step(none) => true
    :step(some(when)) => valid_time(hub, when) is not none
    else => false
  }
}

spec fn pace_after(hub: Hub, client: ClientId, request: Request) -> Pace {
  if request is :resume { return :free }
  if request is :stop(when) and valid_time(hub, when) is some(at) { return :stop_at(at) }
  if request is :step(to) and begins_to_settle(hub, client, request) {
    return if deadline(hub, to) is some(at) { :step_to(at) } else { :step_once }
  }

  hub.timeline.pace
}

// Whom a request brings in, if it's a valid `join` or `announce`.
spec fn newcomer(hub: Hub, client: ClientId, request: Request) -> Text? {
  match request {
    :join(name, _)
      if is_tester(hub, client)
        and (is_free(hub, name) or hub.timeline.activity(name) == :announced) => name
    :announce(name) if may_speak(hub, client) and is_free(hub, name) => name
    else => none
  }
}

spec fn is_free(hub: Hub, name: Str) -> Bool {
  not hub.timeline.participants.has(name) and not hub.outcome_waits.outcomes.unheard.has(name)
}

// Whom a request brings in, if it's a valid `spawn`.
spec fn spawned(hub: Hub, client: ClientId, request: Request, findings: Findings) -> Text? {
  :spawn(name, _) = request else return none
  is_seen = findings.caller is not none and findings.keeper is not none
  if is_seen and may_speak(hub, client) and is_free(hub, name) { name } else { none }
}

spec fn has_spawned(before: Hub, after: Hub, name: Str, findings: Findings) -> Bool {
  has_arrived(before, after, name)
    and process_of(after, name) == findings.caller
    and after.keepers.get(name) == findings.keeper
}

spec fn has_entered(before: Hub, after: Hub, request: Request, name: Str) -> Bool {
  after.timeline.now == before.timeline.now
    and if request is :join(_, _) {
      after.timeline.activity(name) == :busy
    } else {
      after.timeline.activity(name) == :announced
    }
}

spec fn is_sent_away(
  hub: Hub,
  client: ClientId,
  request: Request,
  findings: Findings,
  name: Str,
) -> Bool {
  lets_go(hub, client, request, findings, name)
    and request is not (:sleep(_) | :receive(_) | :wait(_, _))
}

spec fn has_owner(hub: Hub, name: Str) -> Bool {
  any _, role in hub.roles { role is :owner(its) and its == name }
}

spec fn is_cut_off(hub: Hub, name: Str) -> Bool { hub.details.get(name)?.is_cut_off == true }

spec fn leaves_with(hub: Hub, client: ClientId, closer: Closer, name: Str) -> Bool {
  closer is :peer and hub.roles.get(client) is some(:owner(its)) and its == name
}

// Says that a connection has the role that it had, unless its participant has gone or is ending.
spec fn keeps_role(before: Hub, after: Hub, client: ClientId) -> Bool {
  if before.roles.get(client) is some(:owner(name) | :helper(name))
      and not has_joined(after, name) {
    after.roles.get(client) == :former
  } else {
    after.roles.get(client) == before.roles.get(client)
  }
}

spec fn takes_role(before: Hub, after: Hub, client: ClientId, request: Request) -> Bool {
  match request {
    :join(name, _) =>
      newcomer(before, client, request) == name and after.roles.get(client) == :owner(name)
    :act_as(name, stamp) => is_tester(before, client)
      and (stamp is none or stamp == stamp_of(before, name))
      and after.roles.get(client) == :helper(name)
    :detach =>
      before.roles.get(client) is some(:owner(name)) and after.roles.get(client) == :helper(name)
    else => false
  }
}

spec fn is_join(request: Request, name: Str) -> Bool { request is :join(its, _) and its == name }

spec fn stamp_of(hub: Hub, name: Str) -> Stamp? { hub.details.get(name)?.stamp }

spec fn gains_no_stamp(before: Hub, after: Hub, name: Str) -> Bool {
  stamp_of(after, name) is none or stamp_of(after, name) == stamp_of(before, name)
}

spec fn process_of(hub: Hub, name: Str) -> OsProcess? { hub.details.get(name)?.process }

// That's the child's for a `watch`, and the caller's for a `join`.
spec fn process_to_tie(request: Request, findings: Findings) -> OsProcess? {
  if request is not :watch(_, _) { return findings.caller }
  if findings.child is some(:found(process)) { process } else { none }
}

// Whose process a request sets, if it's a valid `join` or `watch`.
spec fn tied_by(hub: Hub, client: ClientId, request: Request, findings: Findings) -> Text? {
  match request {
    :join(_, _) => newcomer(hub, client, request)
    :watch(child, _)
      if findings.child is some(:found(_)) and hub.timeline.activity(child) == :announced => child
    else => none
  }
}

spec fn keeps_process(before: Hub, after: Hub, name: Str) -> Bool {
  not after.details.has(name)
    or (process_of(after, name) == process_of(before, name)
      and after.keepers.get(name) == before.keepers.get(name))
}

// Says that the daemon is told to watch each process that the hub has begun to count as watched.
spec fn asks_for_watches(before: Hub, after: Hub, effects: [Effect]) -> Bool {
  every each in after.watched { before.watched.has(each) or effects.has(:watch(each)) }
}
