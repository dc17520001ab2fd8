// Ties the connections to the timeline: who speaks for which participant, and who is owed a reply.
// It never waits or touches a socket, and returns what the daemon has to do.
must not panic  // The hub is shared state, so a panic here would end the daemon.

import time
import ./findings { Findings }
import ./outcomes { Outcome }
import ./peak { Peak }
import ./processes { Lookup, OsProcess, SignalResult }
import ./protocol { Reply, Request, Stamp, When, time_of }
import ./refusal { Refusal }
import ./status { Entry, FailureEntry, Status }
import ./timeline {
  Activity, Message, Pace, Place, Timeline, has_wake_up, is_anyone_holding, is_at_rest, unread,
  with_message,
}
import ./outcome_waits { OutcomeWaits, is_same_wait }

part hub_terms

const names_per_batch = 1000

// Stands for one connection.
pub type ClientId = Int

pub type Effect = reply(ClientId, Reply) | watch(OsProcess) | log(LogLine)

// Who ended a connection. The daemon has to close one itself if it has no memory left to serve it.
pub type Closer = peer | daemon

// What a connection is to a participant. One that has never had a role is a tester's.
type Role =
  | owner(name: Text)   // The participant leaves when this connection closes.
  | helper(name: Text)  // It only speaks for the participant, as a script's commands do.
  | former              // Its participant has left.

fn Role.name(self) -> Str? {
  match self {
    :owner(name) | :helper(name) => name
    :former => none
  }
}

// What's known of a participant besides what the timeline needs.
data Details {
  holding_since: MonotonicTime,  // when it last began to hold the clock
  process: OsProcess? = none,    // When this ends, the participant has left or the child is lost.
  stamp: Stamp? = none,
  announced_by: Text? = none,
  is_cut_off: Bool = false,  // The daemon closed the connection that owned it.
  is_killed: Bool = false,   // A `kill` has signaled its process.
}

pub type Hub {
  timeline: Timeline,
  details: Map<Text, Details> = Map(),
  roles: Map<ClientId, Role> = Map(),
  waiters: Map<Text, ClientId> = Map(),  // the connection that's in `sleep`, `receive` or `wait`
  settling: Set<ClientId> = Set(),  // the testers that are waiting for the clock to come to rest
  watched: Set<OsProcess> = Set(),
  keepers: Map<Text, OsProcess> = Map(),  // the parent that reports each spawned program's end
  killers: Map<ClientId, Text> = Map(),   // the name that each unanswered `kill` is for
  outcome_waits: OutcomeWaits = OutcomeWaits.new(),
  details_peak: Peak = Peak.new(),
  keepers_peak: Peak = Peak.new(),
}
  // Each participant has its details.
  claim every name: Text { @details.has(name) == @timeline.participants.has(name) }
  // A participant is waiting exactly when a connection waits for it, and that one speaks for it.
  claim every name: Text {
    @waiters.has(name)
      == (@timeline.activity(name) is some(:sleeping(_) | :receiving(_) | :waiting(_)))
  }
  claim every name, waiter in @waiters { speaks_for(self, waiter, name) }
  claim every name: Text {
    @outcome_waits.participants.has(name) == (@timeline.activity(name) is some(:waiting(_)))
  }
  // Nobody is left waiting to hear of a name that has already gone.
  claim every _, wait in @outcome_waits.participants {
    wait.outcome is not none or @timeline.participants.has(wait.target)
  }
  claim every _, wait in @outcome_waits.testers {
    wait.outcome is not none or @timeline.participants.has(wait.target)
  }
  // An unheard failure keeps its name from everyone else.
  claim every name: Text {
    if @outcome_waits.outcomes.unheard.has(name) { not @timeline.participants.has(name) }
  }
  // A spawned program is tied to a process, and no connection's hang-up makes it leave.
  claim every name: Text {
    if @keepers.has(name) {
      process_of(self, name) is not none and @timeline.activity(name) != :announced
    }
  }
  claim every _, role in @roles {
    if role is :owner(name) { not @keepers.has(name) }
  }
  // While a `kill` waits, its program holds the clock, and nobody can speak for it.
  claim every _, name in @killers { @timeline.activity(name) == :ending }
  // A connection speaks only for a participant that has joined, and is still here.
  claim every _, role in @roles {
    if role is :owner(name) | :helper(name) { has_joined(self, name) }
  }
  // Whoever has joined has a connection or a process whose end makes it leave, so it can't be left
  // holding the clock after its program has gone. If the daemon has cut off one whose process it
  // can't see, there's no telling, and that one stays until a request has it leave.
  claim every name, details in @details {
    if details.process is some(process) {
      @watched.has(process)
    } else {
      not has_joined(self, name) or has_owner(self, name) or details.is_cut_off
    }
  }
  claim every method except [disconnect] {
    every name: Text {
      if is_cut_off(self, name) { is_cut_off(old self, name) }
    }
  }
  claim every method except [submit, carry_out, kill] {
    every name: Text {
      if is_killed(self, name) { is_killed(old self, name) }
    }
  }
  // Only the request that takes a name can give it a stamp.
  claim every method except [submit, carry_out, join, spawn] {
    every name: Text { gains_no_stamp(old self, self, name) }
  }
  // No request, hang-up or exit sets the time back.
  claim every method { @timeline.now >= old @timeline.now }
  // Nobody loses a place in the round while their wait goes on.
  claim every pub method {
    every name: Text {
      if is_left_over(old self, self, name) { @timeline.round.has(name) }
    }
  }
  // Once a name has gone, the testers that waited for it have been answered, and the time can't
  // move until the participants have.
  claim every pub method {
    every _, wait in @outcome_waits.testers { wait.outcome is none }
  }
  claim every pub method { are_released_waits_due(self) }
  // Each event takes the clock as far as it can go. Testers wait for that, and no longer.
  claim every pub method {
    is_anyone_holding(@timeline) or (is_at_rest(@timeline) and @settling.is_empty())
  }

pub fn Hub.new(start: Moment, is_stopped: Bool = false) -> Hub {
  claim result.timeline.now == start and result.timeline.participants.is_empty()
  claim result.timeline.pace.stop() == if is_stopped { some(start) } else { none }

  Hub { timeline: Timeline.new(start, is_stopped) }
}

// Each request gets one reply, now or from a later call. A client sends no other until then.
pub fn Hub.submit(
  edit self,
  client: ClientId,
  request: Request,
  findings: Findings,
) -> List<Effect> {
  claim if owed(old self, client) == 0 {
    every each: ClientId {
      balance(self, result, each) == owed(old self, each) + if each == client { 1 } else { 0 }
    }
  }

  // A wait ends only at its time, unless this request is a message for it, kills it or has it go.
  claim every name, _ in old @waiters {
    waits_or_wakes(old self, self, result, name)
      or (request is :send(to, text)
        and to == name
        and has_received(old self, self, result, name, message_from(old self, client, text)))
      or (((request is :leave and speaks_for(old self, client, name))
          or is_report(old self, request, findings, name))
        and has_departed(old self, self, result, name))
      or (ends_program(old self, client, request, findings, name)
        and has_begun_to_end(old self, self, result, name))
  }

  // Whoever holds the clock goes on holding it, unless this request lets go for them.
  claim every name: Text {
    if holds_clock(old self, name) and not lets_go(old self, client, request, findings, name) {
      is_still_holding(old self, self, name)
        or (is_join(request, name) and has_arrived(old self, self, name))
        or (ends_program(old self, client, request, findings, name)
          and has_begun_to_end(old self, self, result, name))
    }
  }

  claim every tester in old @settling { waits_or_settles(self, result, tester) }

  // A valid `stop`, `step` or `resume` takes effect, and nothing else changes how the clock runs.
  claim has_pace(old self, self, pace_after(old self, client, request))
  claim if begins_to_settle(old self, client, request) { waits_or_settles(self, result, client) }

  // A busy participant's sleep begins, for the time that it asked for.
  claim if request is :sleep(when)
      and busy_speaker(old self, client) is some(name)
      and valid_time(old self, when) is some(until) {
    has_begun_wait(old self, self, result, name, client, :sleeping(until))
  }

  // Its `receive` gets the oldest unread message, or else begins a wait.
  claim if request is :receive(when) and reader(old self, client, request) is some(name) {
    if unread(old @timeline, name).first() is some(oldest) {
      result.has(:reply(client, :message(old @timeline.now, oldest)))
        and has_read_one(old self, self, name)
    } else {
      has_begun_wait(old self, self, result, name, client, :receiving(deadline(old self, when)))
    }
  }

  // Its `wait` begins too, and is due at once if the name has already gone.
  claim if request is :wait(target, when) and follower(old self, client, request) is some(name) {
    (@outcome_waits.participants.get(name)?.target else target) == target
      and if (old @timeline.participants).has(target) {
        has_begun_wait(old self, self, result, name, client, :waiting(deadline(old self, when)))
      } else {
        is_due_or_woken(old self, self, result, name, client)
      }
  }

  claim keeps_outcome_waits(old self, self)

  // A valid `kill` is done at once if its name has gone, and otherwise waits for that.
  claim if request is :kill(name) and may_kill(old self, client, name) {
    if not (old @timeline.participants).has(name) {
      result.has(:reply(client, :ok(old @timeline.now)))
    } else if is_signaled_or_dead(findings) or not has_joined(old self, name) {
      @killers.get(client) == name
    }
  }

  claim every each: ClientId {
    each == client or kill_waits_or_is_answered(old self, self, result, each)
  }

  // A program counts as killed exactly if a valid `kill` has signaled it.
  claim every name: Text {
    if ends_program(old self, client, request, findings, name) {
      is_killed(self, name) == (findings.signal == :sent)
    } else if is_killed(self, name) {
      is_killed(old self, name)
    }
  }

  // A failure that a keeper reports is unheard until a `wait` is answered with it, but a death by
  // `kill` is no failure.
  claim if request is :report(name, outcome) and is_report(old self, request, findings, name) {
    if is_due_to_kill(old self, name, outcome) {
      is_free(self, name)
    } else if outcome.is_failure() {
      is_unheard_or_told(self, result, name, outcome)
    }
  }

  claim keeps_or_tells_failures(old self, self, result)

  // A message goes to a recipient that's waiting for one, or else to the back of its inbox.
  claim if request is :send(_, text) and recipient(old self, client, request) is some(to) {
    result.has(:reply(client, :ok(old @timeline.now)))
      and is_delivered(old self, self, result, to, message_from(old self, client, text), :back)
  }

  // Nothing else touches the messages of a participant that's still here.
  claim every name: Text {
    keeps_messages(old self, self, name)
      or reader(old self, client, request) == name
      or recipient(old self, client, request) == name
  }

  // A valid `join` or `announce` holds the clock from then on, and `leave` and `lost` let it go.
  claim if newcomer(old self, client, request) is some(name) {
    result.has(:reply(client, :ok(old @timeline.now)))
      and has_entered(old self, self, request, name)
  }

  claim every name: Text {
    if is_sent_away(old self, client, request, findings, name) {
      not @timeline.participants.has(name)
    }
  }

  claim if spawned(old self, client, request, findings) is some(name) {
    result.has(:reply(client, :ok(old @timeline.now)))
      and has_spawned(old self, self, name, findings)
  }

  // A connection keeps its participant until that leaves, and only `detach` gives up owning it. An
  // `as` with a stamp gets no participant but the one that has that stamp.
  claim every each: ClientId {
    keeps_role(old self, self, each)
      or (each == client and takes_role(old self, self, client, request))
  }

  claim if request is :join(name, _) and newcomer(old self, client, request) == name {
    @roles.get(client) == :owner(name)
  }

  // A name has the stamp that its present holder gave, and never an earlier holder's.
  claim every name: Text {
    is_stamped_rightly(old self, self, client, request, findings, name)
  }

  // A participant is tied to the process that joined, and a child to the one that's watched for it.
  claim if tied_by(old self, client, request, findings) is some(name) {
    process_of(self, name) == process_to_tie(request, findings)
  }

  claim every name: Text {
    keeps_process(old self, self, name)
      or (tied_by(old self, client, request, findings) == name and not @keepers.has(name))
      or spawned(old self, client, request, findings) == name
  }

  claim every each in @watched { (old @watched).has(each) or result.has(:watch(each)) }

  var effects = List<Effect>()
  reply = @carry_out(client, request, findings, edit effects) catch refusal { Reply.error(refusal) }

  if reply is some(ready) { effects.push(:reply(client, ready)) }
  spec between = self
  @finish(edit effects)
  proof turn_carries_over(old self, between, self)
  proof outcome_waits_carry_over(old self, between, self)
  effects
}

pub fn Hub.disconnect(edit self, client: ClientId, closer: Closer) -> List<Effect> {
  // A program is still running after the daemon has hung up on it, so that can't free the clock.
  claim if closer is :daemon {
    every name: Text {
      @timeline.participants.has(name) == (old @timeline.participants).has(name)
        and if holds_clock(old self, name) { is_still_holding(old self, self, name) }
    }
  }

  claim every each: ClientId {
    balance(self, result, each) == if each == client { 0 } else { owed(old self, each) }
  }

  // A wait is cut short only if this connection was the one that waited, or the owner hung up.
  claim every name, waiter in old @waiters {
    if leaves_with(old self, client, closer, name) {
      waiter == client or has_departed(old self, self, result, name)
    } else if waiter == client {
      @timeline.activity(name) == :busy and @timeline.now == old @timeline.now
    } else {
      waits_or_wakes(old self, self, result, name)
    }
  }

  claim every name: Text {
    if holds_clock(old self, name) and not leaves_with(old self, client, closer, name) {
      is_still_holding(old self, self, name)
    }
  }

  claim every tester in old @settling { tester == client or waits_or_settles(self, result, tester) }
  claim has_pace(old self, self, old @timeline.pace)
  claim every name: Text { keeps_messages(old self, self, name) }
  claim every name: Text {
    if leaves_with(old self, client, closer, name) { not @timeline.participants.has(name) }
  }

  claim every each: ClientId { each == client or keeps_role(old self, self, each) }
  claim every each: ClientId {
    each == client or kill_waits_or_is_answered(old self, self, result, each)
  }

  claim every name: Text { keeps_process(old self, self, name) }
  claim keeps_outcome_waits(old self, self) and keeps_or_tells_failures(old self, self, result)

  var effects = List<Effect>()
  @cancel_request(client)
  spec canceled = self
  if @roles.get(client) is some(:owner(name)) {
    match closer {
      :peer => @remove(copy name, :left, edit effects)
      :daemon => {
        @details[name].is_cut_off = true
        effects.push(:log("{name} was cut off, and stays until it leaves or its process ends"))
      }
    }
  }

  @roles.swap_remove(client)
  spec between = self
  prove every each: ClientId { each == client or keeps_role(old self, self, each) }
  prove every name: Text { keeps_process(old self, self, name) }
  prove every each: ClientId {
    balance(self, effects, each) == if each == client { 0 } else { owed(old self, each) }
  }

  prove every each: ClientId {
    each == client or kill_waits_or_is_answered(old self, self, effects, each)
  }

  prove keeps_outcome_waits(old self, self) by {
    prove keeps_outcome_waits(canceled, self)
    prove every name, _ in @outcome_waits.participants {
      canceled.outcome_waits.participants.has(name)
        and canceled.outcome_waits.participants.get(name)
          == (old @outcome_waits.participants).get(name)
    }
  }

  prove every name, waiter in old @waiters {
    if leaves_with(old self, client, closer, name) {
      waiter == client or has_departed(old self, self, effects, name)
    } else if waiter == client {
      @timeline.activity(name) == :busy
    } else {
      is_still_waiting(old self, self, name)
    }
  }

  @finish(edit effects)
  proof waking_carries_over(old self, between, self, effects)
  proof outcome_waits_carry_over(old self, between, self)
  effects
}

// Gives up whatever a connection is waiting for, with no reply.
fn Hub.cancel_request(edit self, client: ClientId) {
  claim every each: ClientId {
    owed(self, each) == if each == client { 0 } else { owed(old self, each) }
  }

  claim every name: Text {
    if (old @waiters).get(name) == client {
      @timeline.activity(name) == :busy
    } else {
      is_unchanged(old self, self, name)
    }
  }

  claim every name: Text {
    unread(@timeline, name) == unread(old @timeline, name)
      and process_of(self, name) == process_of(old self, name)
  }

  claim every each: ClientId {
    each == client
      or (@settling.has(each) == (old @settling).has(each)
        and @killers.get(each) == (old @killers).get(each))
  }

  claim every name, wait in @outcome_waits.participants {
    (old @outcome_waits.participants).get(name) == wait
  }

  claim @timeline.now == old @timeline.now and @timeline.pace == old @timeline.pace
  claim identical(@roles, old @roles) and identical(@keepers, old @keepers)
  claim keeps_round(old self, self)
    and keeps_outcome_waits(old self, self)
    and keeps_failures(old self, self)

  @settling.swap_remove(client)
  @outcome_waits.cancel_tester(client)
  @killers.swap_remove(client)

  // Whatever started the wait is running again, as a script is after its command was killed.
  if @roles.get(client)?.name() is some(name) and @waiters.get(name) == client {
    @waiters.swap_remove(name)
    @outcome_waits.cancel_participant(name)
    @timeline.cancel_wait(name)
    @details[name].holding_since = Clock.monotonic()
  }
}

// Takes back a message that the daemon couldn't write to this connection. Call it before
// `disconnect`, while it's still known whom the connection spoke for.
pub fn Hub.put_back(edit self, client: ClientId, take message: Message) -> List<Effect> {
  // It's the next that its reader gets, unless that has gone, and nobody else's mail is touched.
  claim every name: Text {
    if speaks_for(old self, client, name) {
      is_delivered(old self, self, result, name, old message, :front)
    } else {
      keeps_messages(old self, self, name)
    }
  }

  claim every name, _ in old @waiters {
    waits_or_wakes(old self, self, result, name)
      or (speaks_for(old self, client, name)
        and has_received(old self, self, result, name, old message))
  }

  claim every name: Text {
    if holds_clock(old self, name) { is_still_holding(old self, self, name) }
  }

  claim every each: ClientId { balance(self, result, each) == owed(old self, each) }
  claim every tester in old @settling { waits_or_settles(self, result, tester) }
  claim has_pace(old self, self, old @timeline.pace)
  claim identical(@roles, old @roles) and identical(@killers, old @killers)
  claim every name: Text { keeps_process(old self, self, name) }
  claim keeps_outcome_waits(old self, self) and keeps_or_tells_failures(old self, self, result)

  var effects = List<Effect>()
  if @roles.get(client)?.name() is some(name) {
    @deliver(copy name, message, :front, edit effects) catch _ {
      panic("whoever has joined takes messages")
    }
  }

  spec between = self
  @finish(edit effects)
  proof waking_carries_over(old self, between, self, effects)
  proof outcome_waits_carry_over(old self, between, self)
  effects
}

// A connection can outlast its process, since a forked child has a copy of it.
pub fn Hub.process_ended(edit self, process: OsProcess) -> List<Effect> {
  claim every each: ClientId { balance(self, result, each) == owed(old self, each) }

  // Exactly those who are tied to the process go, or hold the clock until their keepers report.
  claim every name, details in old @details {
    if details.process == process {
      is_seen_off(old self, self, result, name)
    } else if (old @waiters).has(name) {
      waits_or_wakes(old self, self, result, name)
    } else {
      is_still_holding(old self, self, name)
    }
  }

  claim every tester in old @settling { waits_or_settles(self, result, tester) }
  claim has_pace(old self, self, old @timeline.pace)
  claim every name: Text { keeps_messages(old self, self, name) }
  claim every each: ClientId { keeps_role(old self, self, each) }
  claim not @watched.has(process)
  claim every name: Text {
    keeps_process(old self, self, name) or process_of(old self, name) == process
  }

  claim every each in @watched { (old @watched).has(each) or result.has(:watch(each)) }
  claim keeps_outcome_waits(old self, self) and keeps_or_tells_failures(old self, self, result)

  claim every each: ClientId { kill_waits_or_is_answered(old self, self, result, each) }

  // A program whose keeper ends without a report has failed, unless a `kill` signaled it.
  claim every name, keeper in old @keepers {
    if keeper == process
        and process_of(old self, name) == process
        and not is_killed(old self, name) {
      is_unheard_or_told(self, result, name, :unknown)
    }
  }

  var effects = List<Effect>()
  var batch = List<Text>()
  loop {
    invariant every each in batch {
      process_of(self, each) == process and batch.count(other => other == each) == 1
    }

    invariant every other: Text {
      if process_of(old self, other) == process and process_of(self, other) != process {
        is_seen_off(old self, self, effects, other)
          and keeps_messages(old self, self, other)
          and if (old @keepers).get(other) == process and not is_killed(old self, other) {
            unheard(self, other) == :unknown
          }
      } else {
        is_unchanged(old self, self, other)
      }
    }

    invariant every each: ClientId { keeps_role(old self, self, each) }
    invariant every each: ClientId { kill_waits_or_is_answered(old self, self, effects, each) }
    invariant keeps_round(old self, self)
    invariant keeps_outcome_waits(old self, self) and keeps_failures(old self, self)
    invariant every each in @watched { (old @watched).has(each) or effects.has(:watch(each)) }
    invariant every each: ClientId { balance(self, effects, each) == owed(old self, each) }

    if batch.is_empty() { batch = @some_names_in(process) }
    if batch.is_empty() { break }
    @see_off(batch.remove(0), process, edit effects)
  }

  @watched.swap_remove(process)
  spec between = self
  prove every name, details in old @details {
    if details.process == process {
      is_seen_off(old self, self, effects, name)
    } else {
      is_unchanged(old self, self, name)
    }
  }

  @finish(edit effects)
  proof turn_carries_over(old self, between, self)
  proof outcome_waits_carry_over(old self, between, self)
  effects
}

// A process may have so many names that there's no room to copy them all.
fn Hub.some_names_in(self, process: OsProcess) -> List<Text> {
  claim every name in result {
    process_of(self, name) == process and result.count(other => other == name) == 1
  }

  claim if result.is_empty() {
    every name: Text { process_of(self, name) != process }
  }

  var names = List<Text>()
  for name, details in @details {
    invariant every each in names {
      process_of(self, each) == process
        and not _rest.has(each)
        and names.count(other => other == each) == 1
    }

    if details.process == process { names.push(name) }
    if names.size == names_per_batch { break }
  }

  names
}

// Deals with a name whose process has ended. Only a spawned program's keeper knows how it did, so
// that name holds the clock until the keeper reports or ends too.
fn Hub.see_off(edit self, name: Str, process: OsProcess, edit effects: List<Effect>) {
  proved require process_of(self, name) == process
  claim is_seen_off(old self, self, effects, name) and others_unchanged(old self, self, name)
  claim if (old @keepers).get(name) == process and not is_killed(old self, name) {
    unheard(self, name) == :unknown
  }

  claim every each: ClientId { kill_waits_or_is_answered(old self, self, effects, each) }
  claim every each: ClientId {
    balance(self, effects, each) == balance(old self, old effects, each)
  }

  claim (old effects).is_prefix_of(effects)
  claim every each: ClientId { keeps_role(old self, self, each) }
  claim keeps_round(old self, self)
    and keeps_outcome_waits(old self, self)
    and keeps_failures(old self, self)
  claim every each in @watched { (old @watched).has(each) or effects.has(:watch(each)) }
  claim keeps_messages(old self, self, name)

  if @timeline.activity(name) == :announced {
    @report_lost(name, edit effects) catch _ { panic("an announced child can be reported lost") }
    return
  }

  keeper = @keepers.get(name) else return @remove(name, :left, edit effects)
  if keeper == process {
    return @remove(name, @outcome_of(name, :unknown), edit effects)
  }

  @begin_to_end(name, edit effects)
  @details[name].holding_since = Clock.monotonic()
  @tie_to_process(name, keeper, edit effects)
}

pub fn Hub.watch_count(self) -> Int { @watched.size }

pub fn Hub.is_watching(self, process: OsProcess) -> Bool { @watched.has(process) }

pub fn Hub.is_anyone_ending(self) -> Bool {
  @keepers.any((name, _) => @timeline.activity(name) == :ending)
}

// Says whether this connection's hang-up would take away a participant that holds the clock.
pub fn Hub.owns_busy_participant(self, client: ClientId) -> Bool {
  @roles.get(client) is some(:owner(name)) and @timeline.activity(name) == :busy
}

pub fn Hub.has_busy_participant_in(self, process: OsProcess) -> Bool {
  @details.any((name, details) => {
    details.process == process and @timeline.activity(name) is some(:busy | :ending)
  })
}

// Returns none if the reply has to wait. The claims are `submit`'s, as they stand before `finish`
// lets the clock move.
fn Hub.carry_out(
  edit self,
  client: ClientId,
  request: Request,
  findings: Findings,
  edit effects: List<Effect>,
) -> Reply? {
  claim if owed(old self, client) == 0 {
    every each: ClientId {
      balance(self, effects, each)
        == balance(old self, old effects, each)
          + if each == client and succeeds and result is none { 1 } else { 0 }
    }
  }

  claim every name, _ in old @waiters {
    is_still_waiting(old self, self, name)
      or (request is :send(to, text)
        and to == name
        and has_received(old self, self, effects, name, message_from(old self, client, text)))
      or (((request is :leave and speaks_for(old self, client, name))
          or is_report(old self, request, findings, name))
        and has_departed(old self, self, effects, name))
      or (ends_program(old self, client, request, findings, name)
        and has_begun_to_end(old self, self, effects, name))
  }

  claim every name: Text {
    if holds_clock(old self, name) and not lets_go(old self, client, request, findings, name) {
      is_still_holding(old self, self, name)
        or (is_join(request, name) and has_arrived(old self, self, name))
        or (ends_program(old self, client, request, findings, name)
          and has_begun_to_end(old self, self, effects, name))
    }
  }

  claim every tester in old @settling { @settling.has(tester) }
  claim @timeline.now == old @timeline.now and keeps_round(old self, self)
  claim @timeline.pace == pace_after(old self, client, request)
  claim if begins_to_settle(old self, client, request) { @settling.has(client) }

  claim if request is :sleep(when)
      and busy_speaker(old self, client) is some(name)
      and valid_time(old self, when) is some(until) {
    succeeds and result is none and is_waiting_on(self, name, client, :sleeping(until))
  }

  claim if request is :receive(when) and reader(old self, client, request) is some(name) {
    if unread(old @timeline, name).first() is some(oldest) {
      succeeds and result == :message(@timeline.now, oldest) and has_read_one(old self, self, name)
    } else {
      succeeds
        and result is none
        and is_waiting_on(self, name, client, :receiving(deadline(old self, when)))
    }
  }

  claim if request is :wait(target, when) and follower(old self, client, request) is some(name) {
    succeeds
      and result is none
      and is_waiting_on(self, name, client, :waiting(deadline(old self, when)))
      and @outcome_waits.participants.get(name) is some(wait)
      and wait.target == target
      and (wait.outcome is none) == (old @timeline.participants).has(target)
      and @timeline.participants.has(target) == (old @timeline.participants).has(target)
  }

  claim keeps_outcome_waits(old self, self)
  claim if request is :kill(name) and may_kill(old self, client, name) {
    if not (old @timeline.participants).has(name) {
      succeeds and result == :ok(@timeline.now)
    } else if is_signaled_or_dead(findings) or not has_joined(old self, name) {
      @killers.get(client) == name
    }
  }

  claim every each: ClientId {
    each == client or kill_waits_or_is_answered(old self, self, effects, each)
  }

  claim every name: Text {
    if ends_program(old self, client, request, findings, name) {
      is_killed(self, name) == (findings.signal == :sent)
    } else if is_killed(self, name) {
      is_killed(old self, name)
    }
  }

  claim if request is :report(name, outcome) and is_report(old self, request, findings, name) {
    if is_due_to_kill(old self, name, outcome) {
      is_free(self, name)
    } else if outcome.is_failure() {
      unheard(self, name) == outcome
    }
  }

  claim keeps_failures(old self, self)
  claim if spawned(old self, client, request, findings) is some(name) {
    succeeds and result == :ok(@timeline.now) and has_spawned(old self, self, name, findings)
  }

  claim if request is :send(_, text) and recipient(old self, client, request) is some(to) {
    succeeds
      and result == :ok(@timeline.now)
      and is_delivered(old self, self, effects, to, message_from(old self, client, text), :back)
  }

  claim every name: Text {
    keeps_messages(old self, self, name)
      or reader(old self, client, request) == name
      or recipient(old self, client, request) == name
  }

  claim if newcomer(old self, client, request) is some(name) {
    succeeds and result == :ok(@timeline.now) and has_entered(old self, self, request, name)
  }

  claim every name: Text {
    if is_sent_away(old self, client, request, findings, name) {
      not @timeline.participants.has(name)
    }
  }

  claim every each: ClientId {
    keeps_role(old self, self, each)
      or (each == client and takes_role(old self, self, client, request))
  }

  claim if request is :join(name, _) and newcomer(old self, client, request) == name {
    @roles.get(client) == :owner(name)
  }

  claim every name: Text {
    is_stamped_rightly(old self, self, client, request, findings, name)
  }

  claim if tied_by(old self, client, request, findings) is some(name) {
    process_of(self, name) == process_to_tie(request, findings)
  }

  claim every name: Text {
    keeps_process(old self, self, name)
      or (tied_by(old self, client, request, findings) == name and not @keepers.has(name))
      or spawned(old self, client, request, findings) == name
  }

  claim every each in @watched { (old @watched).has(each) or effects.has(:watch(each)) }

  // There are too many helpers for the prover to look inside them all unasked.
  proof {
    unfold Hub.join
    unfold Hub.spawn
    unfold Hub.kill
    unfold Hub.act_as
    unfold Hub.detach
    unfold Hub.receive
    unfold Hub.wait
    unfold Hub.watch
    unfold Hub.tie_to_process
    unfold Hub.settle
  }

  match request {
    :now => {}
    :join(name, stamp) => {
      @join(client, name, stamp)
      if findings.caller is some(caller) { @tie_to_process(name, caller, edit effects) }
    }
    :act_as(name, stamp) => @act_as(client, name, stamp)
    :detach => @detach(client)
    :leave => @remove(@participant(client), :left, edit effects)
    :sleep(when) => {
      name = @participant(client)
      @timeline.sleep(name, when.resolve(@timeline.now))
      @waiters[name] = client
      return none
    }
    :send(to, text) => @deliver(to, Message { sender: @speaker(client), text }, :back, edit effects)
    :receive(when) => return @receive(client, when)
    :wait(target, when) => {
      @wait(client, target, when)
      return none
    }
    :announce(child) => {
      announced_by = @speaker(client)
      @check_no_failure(child)
      @timeline.announce(child)
      @details[child] = Details { holding_since: Clock.monotonic(), announced_by }
    }
    :watch(child, _) => @watch(child, findings.child, edit effects)
    :lost(child) => @report_lost(child, edit effects)
    :spawn(name, stamp) => @spawn(client, name, stamp, findings, edit effects)
    :report(name, outcome) => {
      caller = findings.caller else fail Refusal.hidden_process
      if @keepers.get(name) != caller { fail Refusal.unknown_name }
      @remove(name, @outcome_of(name, outcome), edit effects)
    }
    :kill(name) => return @kill(client, name, findings.signal, edit effects)
    :stop(when) => @timeline.set_pace(:stop_at(when.resolve(@timeline.now)))
    :step(none) => return @settle(client, :step_once)
    :step(some(when)) => return @settle(client, :step_to(when.resolve(@timeline.now)))
    :resume => @timeline.set_pace(:free)
    :settle => return @settle(client, none)
    :status => return :status(Frozen.of(@status()))
  }

  :ok(@timeline.now)
}

// An unheard failure keeps its name in use.
fn Hub.check_no_failure(self, name: Str) {
  if @outcome_waits.outcomes.unheard.has(name) { fail Refusal.name_taken }
}

fn Hub.join(edit self, client: ClientId, name: Str, stamp: Stamp?) {
  claim every each: ClientId { owed(self, each) == owed(old self, each) }

  if @is_participant(client) { fail Refusal.has_joined }
  @check_no_failure(name)
  @timeline.join(name)
  @details[name] = Details { holding_since: Clock.monotonic(), stamp }
  @roles[client] = :owner(name)
}

// The caller is about to become the program. Its connection gets no role, since that will close.
fn Hub.spawn(
  edit self,
  client: ClientId,
  name: Str,
  stamp: Stamp?,
  findings: Findings,
  edit effects: List<Effect>,
) {
  claim every each: ClientId {
    balance(self, effects, each) == balance(old self, old effects, each)
  }

  _ = @speaker(client)
  @check_no_failure(name)
  if @timeline.participants.has(name) { fail Refusal.name_taken }
  program = findings.caller else fail Refusal.hidden_process
  keeper = findings.keeper else fail Refusal.hidden_process
  @timeline.join(name)
  @details[name] = Details { holding_since: Clock.monotonic(), process: program, stamp }
  @keepers[name] = keeper
  if @watched.add(program) { effects.push(:watch(program)) }
}

// The process to signal before a `kill` is submitted. There's none if that will be refused, or if
// the program has already ended or been killed.
pub fn Hub.victim(self, client: ClientId, name: Str) -> OsProcess? {
  claim result
    == if may_kill(self, client, name) and has_joined(self, name) {
      process_of(self, name)
    } else {
      none
    }

  @check_may_kill(client, name) catch _ { return none }
  if @timeline.activity(name) == :ending { return none }  // Its process may be the keeper by now.
  @details.get(name)?.process
}

fn Hub.check_may_kill(self, client: ClientId, name: Str) {
  claim succeeds == may_kill(self, client, name)

  if @speaker(client) == name { fail Refusal.kills_itself }
  if @timeline.participants.has(name) {
    if not @keepers.has(name) { fail Refusal.not_spawned }
  } else if @outcome_waits.outcomes.get(name) is none {
    fail Refusal.unknown_name
  }
}

// The program counts as ended from here on, so it can neither be woken nor leave. Its name goes as
// any spawned program's does, and only then is the `kill` answered.
fn Hub.kill(
  edit self,
  client: ClientId,
  name: Str,
  signal: SignalResult?,
  edit effects: List<Effect>,
) -> Reply? {
  claim if owed(old self, client) == 0 {
    every each: ClientId {
      balance(self, effects, each)
        == balance(old self, old effects, each)
          + if each == client and succeeds and result is none { 1 } else { 0 }
    }
  }

  @check_may_kill(client, name)
  activity = @timeline.activity(name) else return :ok(@timeline.now)
  if activity is not :ending {
    if signal is none | some(:failed) { fail Refusal.cannot_signal }
    @begin_to_end(name, edit effects)
    @details[name].holding_since = Clock.monotonic()
    @details[name].is_killed = signal == :sent
  }

  @killers[client] = name
  none
}

// A program may fail by itself just as it's signaled, and the `kill` mustn't hide that.
fn Hub.outcome_of(self, name: Str, reported: Outcome) -> Outcome {
  is_killed = @details.get(name)?.is_killed == true
  if is_killed and reported is :killed(9) | :unknown { :left } else { reported }
}

fn Hub.act_as(edit self, client: ClientId, name: Str, stamp: Stamp?) {
  claim every each: ClientId { owed(self, each) == owed(old self, each) }

  if @is_participant(client) { fail Refusal.has_joined }
  activity = @timeline.activity(name) else fail Refusal.unknown_name
  if stamp is not none and stamp != @details[name].stamp { fail Refusal.unknown_name }
  if activity is :announced { fail Refusal.not_arrived }
  if activity is :ending { fail Refusal.unknown_name }
  @roles[client] = :helper(name)
}

fn Hub.detach(edit self, client: ClientId) {
  claim every each: ClientId { owed(self, each) == owed(old self, each) }

  name = @participant(client)
  if @details[name].process is none { fail Refusal.hidden_process }  // Nothing would end it.
  @roles[client] = :helper(name)
}

fn Hub.deliver(
  edit self,
  to: Str,
  take message: Message,
  place: Place,
  edit effects: List<Effect>,
) {
  claim if succeeds and (old self).timeline.activity(to) is some(:receiving(_)) {
    has_received(old self, self, effects, to, old message)
  } else {
    is_still_waiting(old self, self, to)
  }

  claim others_unchanged(old self, self, to)
  claim every each: ClientId {
    balance(self, effects, each) == balance(old self, old effects, each)
  }

  claim succeeds == takes_messages(old self, to)
  claim if fails {
    identical(self, old self)
  } else {
    is_delivered(old self, self, effects, to, old message, place)
  }

  claim every name: Text { keeps_process(old self, self, name) }
  claim keeps_round(old self, self) and identical(@outcome_waits, old @outcome_waits)

  if @timeline.send(to, message, place) {
    oldest = @timeline.receive(to, none) else panic("a message was just sent")
    waiter = @waiters.swap_remove(to) else panic("a waiting participant has a connection")
    @end_wait(to, waiter, :message(@timeline.now, oldest), edit effects)
  }
}

fn Hub.receive(edit self, client: ClientId, when: When?) -> Reply? {
  claim every each: ClientId {
    owed(self, each)
      == owed(old self, each) + if each == client and succeeds and result is none { 1 } else { 0 }
  }

  name = @participant(client)
  until = when.map(given => given.resolve(@timeline.now))
  if @timeline.receive(name, until) is some(message) { return :message(@timeline.now, message) }
  @waiters[name] = client
  none
}

// Even if the name has already gone, the answer is left to `finish`, so it makes no difference
// which came first.
fn Hub.wait(edit self, client: ClientId, target: Str, when: When?) {
  claim if owed(old self, client) == 0 {
    every each: ClientId {
      owed(self, each) == owed(old self, each) + if each == client and succeeds { 1 } else { 0 }
    }
  }

  has_gone = not @timeline.participants.has(target)
  if has_gone and @outcome_waits.outcomes.get(target) is none { fail Refusal.unknown_name }
  if not @is_participant(client) and when is none {
    return @outcome_waits.add_tester(client, target, has_gone)
  }

  name = @participant(client)
  if name == target { fail Refusal.own_name }
  until = when.map(given => given.resolve(@timeline.now))
  @timeline.wait(name, until)
  @outcome_waits.add_participant(name, target, has_gone, until)
  @waiters[name] = client
}

// A quick child may have joined, and even left, before its parent asks for this.
fn Hub.watch(edit self, child: Str, lookup: Lookup?, edit effects: List<Effect>) {
  claim every each: ClientId {
    balance(self, effects, each) == balance(old self, old effects, each)
  }

  if @timeline.activity(child) != :announced { return }
  match lookup {
    some(:found(process)) => @tie_to_process(child, process, edit effects)
    some(:ended) => @report_lost(child, edit effects)
    some(:hidden) | none => fail Refusal.hidden_process
  }
}

fn Hub.tie_to_process(edit self, name: Str, process: OsProcess, edit effects: List<Effect>) {
  proved require @details.has(name)
  claim every each: ClientId {
    balance(self, effects, each) == balance(old self, old effects, each)
  }

  @details[name].process = process
  if @watched.add(process) { effects.push(:watch(process)) }
}

fn Hub.report_lost(edit self, child: Str, edit effects: List<Effect>) {
  claim succeeds == ((old self).timeline.activity(child) == :announced)
  claim if succeeds { not @timeline.participants.has(child) }
  claim others_unchanged(old self, self, child)
  claim every each: ClientId {
    balance(self, effects, each) == balance(old self, old effects, each)
  }

  claim (old effects).is_prefix_of(effects)
  claim identical(@roles, old @roles) and keeps_round(old self, self)
  claim keeps_outcome_waits(old self, self) and keeps_failures(old self, self)

  unread_count = @timeline.participants.get(child)?.inbox.size else fail Refusal.unknown_name
  @timeline.report_lost(child)
  @details.swap_remove(child)
  @details_peak.trim_map(edit @details)
  @outcome_waits.record(child, :lost, @timeline.now)
  effects.push(:log("{child} is lost"))
  log_unread(child, unread_count, edit effects)
}

// Has the client wait until nobody holds the clock and it can go no further.
fn Hub.settle(edit self, client: ClientId, step: Pace?) -> Reply? {
  if @is_participant(client) { fail Refusal.not_tester }
  if step is some(pace) { @timeline.set_pace(pace) }
  @settling.add(client)
  none
}

fn Hub.is_participant(self, client: ClientId) -> Bool { @roles.get(client)?.name() is not none }

fn Hub.participant(self, client: ClientId) -> Text {
  @roles.get(client)?.name() else fail Refusal.not_joined
}

// For a request that a tester may make too. Returns the busy participant, or none for a tester.
fn Hub.speaker(self, client: ClientId) -> Text? {
  if not @roles.has(client) { return none }
  name = @participant(client)
  @timeline.check_is_busy(name)
  name
}

fn log_unread(name: Str, count: Int, edit effects: List<Effect>) {
  if count > 0 {
    effects.push(:log("{name} never read {count} of its messages"))
  }
}

fn Hub.remove(edit self, name: Str, outcome: Outcome, edit effects: List<Effect>) {
  proved require @timeline.activity(name) is not (none | some(:announced))
  claim has_departed(old self, self, effects, name) and others_unchanged(old self, self, name)
  claim every each: ClientId {
    balance(self, effects, each) == balance(old self, old effects, each)
  }

  claim (old effects).is_prefix_of(effects)
  claim every each: ClientId { keeps_role(old self, self, each) }
  claim keeps_round(old self, self)
    and keeps_outcome_waits(old self, self)
    and keeps_failures(old self, self)
  claim unheard(self, name) == if outcome.is_failure() { some(outcome) } else { none }
  claim every each: ClientId { kill_waits_or_is_answered(old self, self, effects, each) }

  log_unread(name, @timeline.participants[name].inbox.size, edit effects)
  @begin_to_end(name, edit effects)
  @answer_killers(name, edit effects)
  @timeline.leave(name)
  @details.swap_remove(name)
  @details_peak.trim_map(edit @details)
  @keepers.swap_remove(name)
  @keepers_peak.trim_map(edit @keepers)
  @outcome_waits.record(name, outcome, @timeline.now)
}

fn Hub.answer_killers(edit self, name: Str, edit effects: List<Effect>) {
  claim identical(self, Hub { ..old self, killers: @killers })
  claim (old effects).is_prefix_of(effects)
  claim every each: ClientId {
    if (old @killers).get(each) == name {
      not @killers.has(each) and effects.has(:reply(each, :ok(@timeline.now)))
    } else {
      @killers.get(each) == (old @killers).get(each)
    }
  }

  claim every each: ClientId {
    balance(self, effects, each) == balance(old self, old effects, each)
  }

  for killer, target in @killers {
    invariant (old effects).is_prefix_of(effects)
    invariant every each: ClientId {
      is_answered = @killers.get(each) == name and not _rest.has(each)
      reply_count(effects, each)
          == reply_count(old effects, each) + (if is_answered { 1 } else { 0 })
        and if is_answered { effects.has(:reply(each, :ok(@timeline.now))) }
    }

    if target == name { effects.push(:reply(killer, :ok(@timeline.now))) }
  }

  @killers.retain((_, target) => target != name)
}

// Its connections lose their roles, so that they can't speak for whoever takes the name next.
fn Hub.begin_to_end(edit self, name: Str, edit effects: List<Effect>) {
  proved require @timeline.activity(name) is not (none | some(:announced))
  claim @timeline.activity(name) == :ending and is_waiter_dismissed(old self, effects, name)
  claim others_unchanged(old self, self, name) and keeps_messages(old self, self, name)
  claim every each: ClientId {
    balance(self, effects, each) == balance(old self, old effects, each)
  }

  claim (old effects).is_prefix_of(effects)
  claim every each: ClientId { keeps_role(old self, self, each) }
  claim keeps_round(old self, self)
    and keeps_outcome_waits(old self, self)
    and keeps_failures(old self, self)

  @timeline.begin_to_end(name)
  @outcome_waits.cancel_participant(name)
  for _, edit role in @roles {
    if role.name() == name { role = :former }
  }

  if @waiters.swap_remove(name) is some(waiter) { effects.push(:reply(waiter, :error(:has_left))) }
}

// Any change may have taken a name away or freed the clock, so each one ends here.
fn Hub.finish(edit self, edit effects: List<Effect>) {
  claim every name: Text {
    if (old @waiters).has(name) {
      waits_or_wakes(old self, self, effects, name)
    } else {
      is_unchanged(old self, self, name)
    }
  }

  claim every each: ClientId {
    balance(self, effects, each) == balance(old self, old effects, each)
  }

  claim (old effects).is_prefix_of(effects)
  claim every name: Text {
    if holds_clock(old self, name) {
      @timeline.now == old @timeline.now
        and every other: Text { @waiters.get(other) == (old @waiters).get(other) }
    }
  }

  claim is_anyone_holding(@timeline) or (is_at_rest(@timeline) and @settling.is_empty())
  claim every tester in old @settling { waits_or_settles(self, effects, tester) }
  claim has_pace(old self, self, old @timeline.pace)
  claim every name: Text { unread(@timeline, name) == unread(old @timeline, name) }
  claim adds_no_failure(old self, self)
  claim identical(@keepers, old @keepers)
    and identical(@killers, old @killers)
    and identical(@roles, old @roles)
    and identical(@watched, old @watched)
  claim every name: Text { keeps_process(old self, self, name) }
  claim every name: Text {
    if is_left_over(old self, self, name) { @timeline.round.has(name) }
  }

  claim keeps_outcome_waits(old self, self) and keeps_or_tells_failures(old self, self, effects)
  claim every name: Text {
    @timeline.participants.has(name) == (old @timeline.participants).has(name)
      and has_joined(self, name) == has_joined(old self, name)
  }

  claim every _, wait in @outcome_waits.testers { wait.outcome is none }
  claim are_released_waits_due(self)

  @release_waits()
  @answer_tester_waits(edit effects)
  spec between = self

  // This step only makes the proof quicker.
  prove every name, waiter in old @waiters {
    is_released(old self, self, name) == is_released(self, self, name)
      and if is_released(old self, self, name) {
        is_waiting_on(self, name, waiter, :waiting(@timeline.now))
      } else {
        is_still_waiting(old self, self, name)
      }
  }

  @move_clock(edit effects)
  proof turn_carries_over(old self, between, self)
}

fn Hub.release_waits(edit self) {
  claim are_released_waits_due(self)
  claim identical(self, Hub { ..old self, timeline: @timeline })
  claim @timeline.pace == old @timeline.pace and @timeline.now == old @timeline.now
  claim identical(@timeline.round, old @timeline.round)
  claim every name: Text { unread(@timeline, name) == unread(old @timeline, name) }
  claim every name: Text {
    @outcome_waits.participants.get(name)?.outcome is not none
      or @timeline.participants.get(name) == (old @timeline.participants).get(name)
  }

  for name, wait in @outcome_waits.participants {
    invariant @timeline.pace == old @timeline.pace and @timeline.now == old @timeline.now
    invariant identical(@timeline.round, old @timeline.round)
    invariant every each: Text { unread(@timeline, each) == unread(old @timeline, each) }
    invariant every each: Text {
      if @outcome_waits.participants.get(each)?.outcome is not none and not _rest.has(each) {
        @timeline.activity(each) == :waiting(@timeline.now)
      } else {
        @timeline.participants.get(each) == (old @timeline.participants).get(each)
      }
    }

    if wait.outcome is not none { @timeline.make_due(name) }
  }
}

fn Hub.answer_tester_waits(edit self, edit effects: List<Effect>) {
  claim every _, wait in @outcome_waits.testers { wait.outcome is none }
  claim identical(self, Hub { ..old self, outcome_waits: @outcome_waits })
  claim every name: Text {
    was = (old @outcome_waits.participants).get(name)
    is_same_wait(was, @outcome_waits.participants.get(name), was?.outcome)
  }

  claim every each: ClientId {
    balance(self, effects, each) == balance(old self, old effects, each)
  }

  claim (old effects).is_prefix_of(effects) and keeps_or_tells_failures(old self, self, effects)
  claim adds_no_failure(old self, self)

  answered = @outcome_waits.testers.filter((_, wait) => wait.outcome is not none)
  for tester, _ in answered {
    invariant every each: ClientId {
      was = (old @outcome_waits.testers).get(each)
      if answered.has(each) and not _rest.has(each) {
        not @outcome_waits.testers.has(each)
      } else {
        is_same_wait(was, @outcome_waits.testers.get(each), was?.outcome)
      }
    }

    invariant every name: Text {
      was = (old @outcome_waits.participants).get(name)
      is_same_wait(was, @outcome_waits.participants.get(name), was?.outcome)
    }

    invariant every each: ClientId {
      balance(self, effects, each) == balance(old self, old effects, each)
    }

    invariant (old effects).is_prefix_of(effects)
      and keeps_or_tells_failures(old self, self, effects)
    invariant adds_no_failure(old self, self)

    outcome = @outcome_waits.answer_tester(tester) else panic("its outcome is known")
    effects.push(:reply(tester, :ended(@timeline.now, outcome)))
  }
}

fn Hub.move_clock(edit self, edit effects: List<Effect>) {
  proved require are_released_waits_due(self)
  proved require every _, wait in @outcome_waits.testers { wait.outcome is none }
  claim every name: Text {
    if (old @waiters).has(name) {
      waits_or_wakes(old self, self, effects, name)
    } else {
      is_unchanged(old self, self, name)
    }
  }

  claim every each: ClientId {
    balance(self, effects, each) == balance(old self, old effects, each)
  }

  claim (old effects).is_prefix_of(effects)
  claim every name: Text {
    if holds_clock(old self, name) {
      @timeline.now == old @timeline.now
        and every other: Text { @waiters.get(other) == (old @waiters).get(other) }
    }
  }

  claim is_anyone_holding(@timeline) or (is_at_rest(@timeline) and @settling.is_empty())
  claim every tester in old @settling { waits_or_settles(self, effects, tester) }
  claim has_pace(old self, self, old @timeline.pace)
  claim every name: Text { unread(@timeline, name) == unread(old @timeline, name) }
  claim adds_no_failure(old self, self)
  claim identical(@keepers, old @keepers)
    and identical(@killers, old @killers)
    and identical(@roles, old @roles)
    and identical(@watched, old @watched)
  claim every name: Text { keeps_process(old self, self, name) }
  claim every name: Text {
    if is_left_over(old self, self, name) { @timeline.round.has(name) }
  }

  claim keeps_outcome_waits(old self, self) and keeps_or_tells_failures(old self, self, effects)
  claim every name: Text {
    @timeline.participants.has(name) == (old @timeline.participants).has(name)
      and has_joined(self, name) == has_joined(old self, name)
  }

  claim every _, wait in @outcome_waits.testers { wait.outcome is none }
  claim are_released_waits_due(self)

  proof unfold Hub.end_wait
  if @timeline.advance() is some(woken) {
    waiter = @waiters.swap_remove(woken) else panic("a waiting participant has a connection")
    reply: Reply = match @outcome_waits.answer_participant(woken) {
      some(outcome) => :ended(@timeline.now, outcome)
      none => :ok(@timeline.now)
    }

    spec told = reply
    @end_wait(woken, waiter, reply, edit effects)
    prove effects.has(:reply(waiter, told))
    prove if told is :ended(_, outcome) {
      is_told(effects, outcome) and is_told_outcome(effects, waiter, @timeline.now)
    }
  }

  if not @settling.is_empty() and not @timeline.is_held() {
    count = @outcome_waits.outcomes.unheard.size
    reply: Reply = if count == 0 { :ok(@timeline.now) } else { :failed(@timeline.now, count) }
    spec before = effects
    for tester in @settling {
      invariant before.is_prefix_of(effects)
      invariant every each in @settling { _rest.has(each) or effects.has(:reply(each, reply)) }

      invariant every each: ClientId {
        reply_count(effects, each)
          == reply_count(before, each)
            + if @settling.has(each) and not _rest.has(each) { 1 } else { 0 }
      }

      effects.push(:reply(tester, reply))
    }

    @settling.clear()
  }
}

fn Hub.end_wait(
  edit self,
  name: Str,
  waiter: ClientId,
  take reply: Reply,
  edit effects: List<Effect>,
) {
  proved require @details.has(name)

  @details[name].holding_since = Clock.monotonic()
  effects.push(:reply(waiter, reply))
}

pub fn Hub.has_name(self, name: Str) -> Bool { @details.has(name) }

pub fn Hub.name_count(self) -> Int { @details.size }

pub fn Hub.spawned_count(self) -> Int { @keepers.size }

pub fn Hub.failure_count(self) -> Int { @outcome_waits.outcomes.unheard.size }

pub fn Hub.unread_count(self, name: Str) -> Int {
  @timeline.participants.get(name)?.inbox.size else 0
}

// How many bytes of names a status copies at most. A participant's may be in `held_by` too.
pub fn Hub.status_text_bytes(self) -> Int {
  var bytes = 0
  for name, details in @details {
    bytes = bytes.saturating_add(2 * name.size + (details.announced_by?.size else 0))
  }

  for _, wait in @outcome_waits.participants { bytes = bytes.saturating_add(wait.target.size) }
  for name, _ in @outcome_waits.outcomes.unheard { bytes = bytes.saturating_add(name.size) }
  bytes
}

fn Hub.status(self) -> Status {
  participants = @timeline.participants.keys().sorted().map(name => @entry(name))
  held_by =
    participants.filter_map(entry => if entry.held_ms is none { none } else { copy entry.name })
  var failures = @outcome_waits.outcomes.unheard.map((name, failure) => {
    FailureEntry { name, at: failure.at, outcome: failure.outcome.describe() }
  })

  failures.sort_by(failure => failure.name[..])
  Status { now: @timeline.now, stop: @timeline.pace.stop(), held_by, participants, failures }
}

fn Hub.entry(self, name: Str) -> Entry {
  proved require @details.has(name)

  participant = @timeline.participants[name]
  details = @details[name]
  wait = @outcome_waits.participants.get(name)
  held_for = Clock.monotonic() - details.holding_since
  Entry {
    name,
    state: match participant.activity {
      :announced => :announced
      :busy | :ending => :busy
      :sleeping(_) => :sleeping
      :receiving(_) => :receiving
      :waiting(_) => :waiting
    },
    waits_for: wait?.target,
    until: if wait is some(asked) { asked.deadline } else { participant.activity.wake_time() },
    held_ms: if participant.activity.holds_clock() { held_for.ms() } else { none },
    pid: if participant.activity is :ending { none } else { details.process?.pid },
    announced_by: details.announced_by,
    unread: participant.inbox.size,
  }
}
