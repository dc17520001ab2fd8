// Deals with connections that close, processes that end and names that go.
part of hub

const names_per_batch = 1000

pub fn Hub.disconnect(edit self, client: ClientId, closer: Closer) -> List<Effect> {
  // A program is still running after the daemon has hung up on it, so that can't free the clock.
  claim if closer is :daemon {
    every name: Text {
      @timeline.participants.has(name) == (old @timeline.participants).has(name)
        and if holds_clock(old self, name) { is_still_holding(old self, self, name) }
    }
  }

  claim every each: ClientId {
    balance(self, result, each) == if each == client { 0 } else { owed(old self, each) }
  }

  // A wait is cut short only if this connection was the one that waited, or the owner hung up.
  claim every name, waiter in old @waiters {
    if leaves_with(old self, client, closer, name) {
      waiter == client or has_departed(old self, self, result, name)
    } else if waiter == client {
      @timeline.activity(name) == :busy and @timeline.now == old @timeline.now
    } else {
      waits_or_wakes(old self, self, result, name)
    }
  }

  claim every name: Text {
    if holds_clock(old self, name) and not leaves_with(old self, client, closer, name) {
      is_still_holding(old self, self, name)
    }
  }

  claim every tester in old @settling { tester == client or waits_or_settles(self, result, tester) }
  claim has_pace(old self, self, old @timeline.pace)
  claim every name: Text { keeps_messages(old self, self, name) }
  claim every name: Text {
    if leaves_with(old self, client, closer, name) { not @timeline.participants.has(name) }
  }

  claim every each: ClientId { each == client or keeps_role(old self, self, each) }
  claim every each: ClientId {
    each == client or kill_waits_or_is_answered(old self, self, result, each)
  }

  claim every name: Text { keeps_process(old self, self, name) }
  claim keeps_outcome_waits(old self, self) and keeps_or_tells_failures(old self, self, result)

  var effects = List<Effect>()
  @cancel_request(client)
  spec canceled = self
  if @roles.get(client) is some(:owner(name)) {
    match closer {
      :peer => @remove(copy name, :left, edit effects)
      :daemon => {
        @details[name].is_cut_off = true
        effects.push(:log("{name} was cut off, and stays until it leaves or its process ends"))
      }
    }
  }

  @roles.swap_remove(client)
  spec between = self
  prove every each: ClientId { each == client or keeps_role(old self, self, each) }
  prove every name: Text { keeps_process(old self, self, name) }
  prove every each: ClientId {
    balance(self, effects, each) == if each == client { 0 } else { owed(old self, each) }
  }

  prove every each: ClientId {
    each == client or kill_waits_or_is_answered(old self, self, effects, each)
  }

  prove keeps_outcome_waits(old self, self) by {
    prove keeps_outcome_waits(canceled, self)
    prove every name, _ in @outcome_waits.participants {
      canceled.outcome_waits.participants.has(name)
        and canceled.outcome_waits.participants.get(name)
          == (old @outcome_waits.participants).get(name)
    }
  }

  prove every name, waiter in old @waiters {
    if leaves_with(old self, client, closer, name) {
      waiter == client or has_departed(old self, self, effects, name)
    } else if waiter == client {
      @timeline.activity(name) == :busy
    } else {
      is_still_waiting(old self, self, name)
    }
  }

  @finish(edit effects)
  proof waking_carries_over(old self, between, self, effects)
  proof outcome_waits_carry_over(old self, between, self)
  effects
}

// Gives up whatever a connection is waiting for, with no reply.
fn Hub.cancel_request(edit self, client: ClientId) {
  claim every each: ClientId {
    owed(self, each) == if each == client { 0 } else { owed(old self, each) }
  }

  claim every name: Text {
    if (old @waiters).get(name) == client {
      @timeline.activity(name) == :busy
    } else {
      is_unchanged(old self, self, name)
    }
  }

  claim every name: Text {
    unread(@timeline, name) == unread(old @timeline, name)
      and process_of(self, name) == process_of(old self, name)
  }

  claim every each: ClientId {
    each == client
      or (@settling.has(each) == (old @settling).has(each)
        and @killers.get(each) == (old @killers).get(each))
  }

  claim every name, wait in @outcome_waits.participants {
    (old @outcome_waits.participants).get(name) == wait
  }

  claim @timeline.now == old @timeline.now and @timeline.pace == old @timeline.pace
  claim identical(@roles, old @roles) and identical(@keepers, old @keepers)
  claim keeps_round(old self, self)
    and keeps_outcome_waits(old self, self)
    and keeps_failures(old self, self)

  @settling.swap_remove(client)
  @outcome_waits.cancel_tester(client)
  @killers.swap_remove(client)

  // Whatever started the wait is running again, as a script is after its command was killed.
  if @roles.get(client)?.name() is some(name) and @waiters.get(name) == client {
    @waiters.swap_remove(name)
    @outcome_waits.cancel_participant(name)
    @timeline.cancel_wait(name)
    @details[name].holding_since = Clock.monotonic()
  }
}

// A connection can outlast its process, since a forked child has a copy of it.
pub fn Hub.process_ended(edit self, process: OsProcess) -> List<Effect> {
  claim every each: ClientId { balance(self, result, each) == owed(old self, each) }

  // Exactly those who are tied to the process go, or hold the clock until their keepers report.
  claim every name, details in old @details {
    if details.process == process {
      is_seen_off(old self, self, result, name)
    } else if (old @waiters).has(name) {
      waits_or_wakes(old self, self, result, name)
    } else {
      is_still_holding(old self, self, name)
    }
  }

  claim every tester in old @settling { waits_or_settles(self, result, tester) }
  claim has_pace(old self, self, old @timeline.pace)
  claim every name: Text { keeps_messages(old self, self, name) }
  claim every each: ClientId { keeps_role(old self, self, each) }
  claim not @watched.has(process)
  claim every name: Text {
    keeps_process(old self, self, name) or process_of(old self, name) == process
  }

  claim asks_for_watches(old self, self, result)
  claim keeps_outcome_waits(old self, self) and keeps_or_tells_failures(old self, self, result)

  claim every each: ClientId { kill_waits_or_is_answered(old self, self, result, each) }

  // A program whose keeper ends without a report has failed, unless a `kill` signaled it.
  claim every name, keeper in old @keepers {
    if keeper == process
        and process_of(old self, name) == process
        and not is_killed(old self, name) {
      is_unheard_or_told(self, result, name, :unknown)
    }
  }

  var effects = List<Effect>()
  var batch = List<Text>()
  loop {
    invariant every each in batch {
      process_of(self, each) == process and batch.count(other => other == each) == 1
    }

    invariant every other: Text {
      if process_of(old self, other) == process and process_of(self, other) != process {
        is_seen_off(old self, self, effects, other)
          and keeps_messages(old self, self, other)
          and if (old @keepers).get(other) == process and not is_killed(old self, other) {
            unheard(self, other) == :unknown
          }
      } else {
        is_unchanged(old self, self, other)
      }
    }

    invariant every each: ClientId { keeps_role(old self, self, each) }
    invariant every each: ClientId { kill_waits_or_is_answered(old self, self, effects, each) }
    invariant keeps_round(old self, self)
    invariant keeps_outcome_waits(old self, self) and keeps_failures(old self, self)
    invariant asks_for_watches(old self, self, effects)
    invariant every each: ClientId { balance(self, effects, each) == owed(old self, each) }

    if batch.is_empty() { batch = @some_names_in(process) }
    if batch.is_empty() { break }
    @see_off(batch.remove(0), process, edit effects)
  }

  @watched.swap_remove(process)
  spec between = self
  prove every name, details in old @details {
    if details.process == process {
      is_seen_off(old self, self, effects, name)
    } else {
      is_unchanged(old self, self, name)
    }
  }

  @finish(edit effects)
  proof turn_carries_over(old self, between, self)
  proof outcome_waits_carry_over(old self, between, self)
  effects
}

// A process may have so many names that there's no room to copy them all.
fn Hub.some_names_in(self, process: OsProcess) -> List<Text> {
  claim every name in result {
    process_of(self, name) == process and result.count(other => other == name) == 1
  }

  claim if result.is_empty() {
    every name: Text { process_of(self, name) != process }
  }

  var names = List<Text>()
  for name, details in @details {
    invariant every each in names {
      process_of(self, each) == process
        and not _rest.has(each)
        and names.count(other => other == each) == 1
    }

    if details.process == process { names.push(name) }
    if names.size == names_per_batch { break }
  }

  names
}

// Deals with a name whose process has ended. Only a spawned program's keeper knows how it did, so
// that name holds the clock until the keeper reports or ends too.
fn Hub.see_off(edit self, name: Str, process: OsProcess, edit effects: List<Effect>) {
  proved require process_of(self, name) == process
  claim is_seen_off(old self, self, effects, name) and others_unchanged(old self, self, name)
  claim if (old @keepers).get(name) == process and not is_killed(old self, name) {
    unheard(self, name) == :unknown
  }

  claim every each: ClientId { kill_waits_or_is_answered(old self, self, effects, each) }
  claim every each: ClientId {
    balance(self, effects, each) == balance(old self, old effects, each)
  }

  claim (old effects).is_prefix_of(effects)
  claim every each: ClientId { keeps_role(old self, self, each) }
  claim keeps_round(old self, self)
    and keeps_outcome_waits(old self, self)
    and keeps_failures(old self, self)
  claim asks_for_watches(old self, self, effects)
  claim keeps_messages(old self, self, name)

  if @timeline.activity(name) == :announced {
    @report_lost(name, edit effects) catch _ { panic("an announced child can be reported lost") }
    return
  }

  keeper = @keepers.get(name) else return @remove(name, :left, edit effects)
  if keeper == process {
    return @remove(name, @outcome_of(name, :unknown), edit effects)
  }

  @begin_to_end(name, edit effects)
  @details[name].holding_since = Clock.monotonic()
  @tie_to_process(name, keeper, edit effects)
}

fn Hub.report_lost(edit self, child: Str, edit effects: List<Effect>) {
  claim succeeds == ((old self).timeline.activity(child) == :announced)
  claim if succeeds { not @timeline.participants.has(child) }
  claim others_unchanged(old self, self, child)
  claim every each: ClientId {
    balance(self, effects, each) == balance(old self, old effects, each)
  }

  claim (old effects).is_prefix_of(effects)
  claim identical(@roles, old @roles) and keeps_round(old self, self)
  claim keeps_outcome_waits(old self, self) and keeps_failures(old self, self)

  unread_count = @timeline.participants.get(child)?.inbox.size else fail Refusal.unknown_name
  @timeline.report_lost(child)
  @details.swap_remove(child)
  @details_peak.trim_map(edit @details)
  @outcome_waits.record(child, :lost, @timeline.now)
  effects.push(:log("{child} is lost"))
  log_unread(child, unread_count, edit effects)
}

fn Hub.remove(edit self, name: Str, outcome: Outcome, edit effects: List<Effect>) {
  proved require @timeline.activity(name) is not (none | some(:announced))
  claim has_departed(old self, self, effects, name) and others_unchanged(old self, self, name)
  claim every each: ClientId {
    balance(self, effects, each) == balance(old self, old effects, each)
  }

  claim (old effects).is_prefix_of(effects)
  claim every each: ClientId { keeps_role(old self, self, each) }
  claim keeps_round(old self, self)
    and keeps_outcome_waits(old self, self)
    and keeps_failures(old self, self)
  claim unheard(self, name) == if outcome.is_failure() { some(outcome) } else { none }
  claim every each: ClientId { kill_waits_or_is_answered(old self, self, effects, each) }

  log_unread(name, @timeline.participants[name].inbox.size, edit effects)
  @begin_to_end(name, edit effects)
  @answer_killers(name, edit effects)
  @timeline.leave(name)
  @details.swap_remove(name)
  @details_peak.trim_map(edit @details)
  @keepers.swap_remove(name)
  @keepers_peak.trim_map(edit @keepers)
  @outcome_waits.record(name, outcome, @timeline.now)
}

// Its connections lose their roles, so that they can't speak for whoever takes the name next.
fn Hub.begin_to_end(edit self, name: Str, edit effects: List<Effect>) {
  proved require @timeline.activity(name) is not (none | some(:announced))
  claim @timeline.activity(name) == :ending and is_waiter_dismissed(old self, effects, name)
  claim others_unchanged(old self, self, name) and keeps_messages(old self, self, name)
  claim every each: ClientId {
    balance(self, effects, each) == balance(old self, old effects, each)
  }

  claim (old effects).is_prefix_of(effects)
  claim every each: ClientId { keeps_role(old self, self, each) }
  claim keeps_round(old self, self)
    and keeps_outcome_waits(old self, self)
    and keeps_failures(old self, self)

  @timeline.begin_to_end(name)
  @outcome_waits.cancel_participant(name)
  for _, edit role in @roles {
    if role.name() == name { role = :former }
  }

  if @waiters.swap_remove(name) is some(waiter) { effects.push(:reply(waiter, :error(:has_left))) }
}

fn log_unread(name: Str, count: Int, edit effects: List<Effect>) {
  if count > 0 {
    effects.push(:log("{name} never read {count} of its messages"))
  }
}
