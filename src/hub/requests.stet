// Takes each request, and carries it out.
part of hub

// Each request gets one reply, now or from a later call. A client sends no other until then.
pub fn Hub.submit(
  edit self,
  client: ClientId,
  request: Request,
  findings: Findings,
) -> List<Effect> {
  // These are spelled out in request_rules.stet, or in terms.stet if other events share them.
  claim owes_one_reply(old self, self, result, client)
  claim keeps_holders(old self, self, result, client, request, findings)
  claim admits_newcomer(old self, self, result, client, request, findings)
  claim sends_away(old self, self, client, request, findings)
  claim sets_roles(old self, self, client, request)
  claim sets_stamps(old self, self, client, request, findings)
  claim ties_processes(old self, self, client, request, findings)
  claim asks_for_watches(old self, self, result)
  claim delivers_message(old self, self, result, client, request)
  claim hands_over_oldest(old self, self, result, client, request)
  claim keeps_other_messages(old self, self, client, request)
  claim accepts_kill(old self, self, result, client, request, findings)
  claim keeps_other_kills(old self, self, result, client)
  claim marks_killed(old self, self, client, request, findings)
  claim excuses_death_by_kill(old self, self, request, findings)
  claim keeps_outcome_waits(old self, self)

  // A wait ends only at its time, unless this request is a message for it, kills it or has it go.
  claim every name, _ in old @waiters {
    waits_or_wakes(old self, self, result, name)
      or cuts_wait_short(old self, self, result, client, request, findings, name)
  }

  // A busy participant's `sleep` or `receive` begins, for the time that it asked for.
  claim if busy_speaker(old self, client) is some(name)
      and begun_wait(old self, client, request, name) is some(wait) {
    has_begun_wait(old self, self, result, name, client, wait)
  }

  // Its `wait` begins too, and is due at once if the name has already gone.
  claim if request is :wait(target, when) and follower(old self, client, request) is some(name) {
    (@outcome_waits.participants.get(name)?.target else target) == target
      and if (old @timeline.participants).has(target) {
        has_begun_wait(old self, self, result, name, client, :waiting(deadline(old self, when)))
      } else {
        is_due_or_woken(old self, self, result, name, client)
      }
  }

  // A valid `stop`, `step` or `resume` takes effect, and nothing else changes how the clock runs.
  claim has_pace(old self, self, pace_after(old self, client, request))

  // A `step` or a `settle` is answered as soon as nobody holds the clock.
  claim every tester in old @settling { waits_or_settles(self, result, tester) }
  claim if begins_to_settle(old self, client, request) { waits_or_settles(self, result, client) }

  // A failure is unheard from its keeper's report until a `wait` is answered with it.
  claim keeps_or_tells_failures(old self, self, result)
  claim if request is :report(name, outcome) and reports_failure(old self, request, findings) {
    is_unheard_or_told(self, result, name, outcome)
  }

  var effects = @handle_request(client, request, findings)
  spec between = self
  @finish(edit effects)
  proof waking_carries_over(old self, between, self, effects)
  proof turn_carries_over(old self, between, self)
  proof outcome_waits_carry_over(old self, between, self)
  effects
}

// Does all of `submit` but moving the clock. The prover can't take both steps at once, or many
// rules as one claim, so it needs `submit`'s first block of claims repeated here, line for line.
fn Hub.handle_request(
  edit self,
  client: ClientId,
  request: Request,
  findings: Findings,
) -> List<Effect> {
  claim owes_one_reply(old self, self, result, client)
  claim keeps_holders(old self, self, result, client, request, findings)
  claim admits_newcomer(old self, self, result, client, request, findings)
  claim sends_away(old self, self, client, request, findings)
  claim sets_roles(old self, self, client, request)
  claim sets_stamps(old self, self, client, request, findings)
  claim ties_processes(old self, self, client, request, findings)
  claim asks_for_watches(old self, self, result)
  claim delivers_message(old self, self, result, client, request)
  claim hands_over_oldest(old self, self, result, client, request)
  claim keeps_other_messages(old self, self, client, request)
  claim accepts_kill(old self, self, result, client, request, findings)
  claim keeps_other_kills(old self, self, result, client)
  claim marks_killed(old self, self, client, request, findings)
  claim excuses_death_by_kill(old self, self, request, findings)
  claim keeps_outcome_waits(old self, self)

  // This is how things stand before anyone is woken.
  claim @timeline.now == old @timeline.now and keeps_round(old self, self)
  claim every name, _ in old @waiters {
    is_still_waiting(old self, self, name)
      or cuts_wait_short(old self, self, result, client, request, findings, name)
  }

  claim if busy_speaker(old self, client) is some(name)
      and begun_wait(old self, client, request, name) is some(wait) {
    is_waiting_on(self, name, client, wait)
  }

  claim if request is :wait(target, when) and follower(old self, client, request) is some(name) {
    is_waiting_on(self, name, client, :waiting(deadline(old self, when)))
      and @outcome_waits.participants.get(name) is some(wait)
      and wait.target == target
      and (wait.outcome is none) == (old @timeline.participants).has(target)
      and @timeline.participants.has(target) == (old @timeline.participants).has(target)
  }

  claim @timeline.pace == pace_after(old self, client, request)
  claim every tester in old @settling { @settling.has(tester) }
  claim if begins_to_settle(old self, client, request) { @settling.has(client) }
  claim keeps_failures(old self, self)
  claim if request is :report(name, outcome) and reports_failure(old self, request, findings) {
    unheard(self, name) == outcome
  }

  // There are too many helpers for the prover to look inside them all unasked.
  proof {
    unfold Hub.carry_out
    unfold Hub.join
    unfold Hub.spawn
    unfold Hub.kill
    unfold Hub.act_as
    unfold Hub.detach
    unfold Hub.receive
    unfold Hub.wait
    unfold Hub.watch
    unfold Hub.tie_to_process
    unfold Hub.settle
  }

  var effects = List<Effect>()
  reply = @carry_out(client, request, findings, edit effects) catch refusal { Reply.error(refusal) }
  if reply is some(ready) { effects.push(:reply(client, ready)) }
  effects
}

// Returns none if the reply has to wait.
fn Hub.carry_out(
  edit self,
  client: ClientId,
  request: Request,
  findings: Findings,
  edit effects: List<Effect>,
) -> Reply? {
  match request {
    :now => {}
    :join(name, stamp) => {
      @join(client, name, stamp)
      if findings.caller is some(caller) { @tie_to_process(name, caller, edit effects) }
    }
    :act_as(name, stamp) => @act_as(client, name, stamp)
    :detach => @detach(client)
    :leave => @remove(@participant(client), :left, edit effects)
    :sleep(when) => {
      name = @participant(client)
      @timeline.sleep(name, when.resolve(@timeline.now))
      @waiters[name] = client
      return none
    }
    :send(to, text) => @deliver(to, Message { sender: @speaker(client), text }, :back, edit effects)
    :receive(when) => return @receive(client, when)
    :wait(target, when) => {
      @wait(client, target, when)
      return none
    }
    :announce(child) => {
      announced_by = @speaker(client)
      @check_no_failure(child)
      @timeline.announce(child)
      @details[child] = Details { holding_since: Clock.monotonic(), announced_by }
    }
    :watch(child, _) => @watch(child, findings.child, edit effects)
    :lost(child) => @report_lost(child, edit effects)
    :spawn(name, stamp) => @spawn(client, name, stamp, findings, edit effects)
    :report(name, outcome) => {
      caller = findings.caller else fail Refusal.hidden_process
      if @keepers.get(name) != caller { fail Refusal.unknown_name }
      @remove(name, @outcome_of(name, outcome), edit effects)
    }
    :kill(name) => return @kill(client, name, findings.signal, edit effects)
    :stop(when) => @timeline.set_pace(:stop_at(when.resolve(@timeline.now)))
    :step(none) => return @settle(client, :step_once)
    :step(some(when)) => return @settle(client, :step_to(when.resolve(@timeline.now)))
    :resume => @timeline.set_pace(:free)
    :settle => return @settle(client, none)
    :status => return :status(Frozen.of(@status()))
  }

  :ok(@timeline.now)
}

fn Hub.join(edit self, client: ClientId, name: Str, stamp: Stamp?) {
  claim every each: ClientId { owed(self, each) == owed(old self, each) }

  if @is_participant(client) { fail Refusal.has_joined }
  @check_no_failure(name)
  @timeline.join(name)
  @details[name] = Details { holding_since: Clock.monotonic(), stamp }
  @roles[client] = :owner(name)
}

// The caller is about to become the program. Its connection gets no role, since that will close.
fn Hub.spawn(
  edit self,
  client: ClientId,
  name: Str,
  stamp: Stamp?,
  findings: Findings,
  edit effects: List<Effect>,
) {
  claim every each: ClientId {
    balance(self, effects, each) == balance(old self, old effects, each)
  }

  _ = @speaker(client)
  @check_no_failure(name)
  if @timeline.participants.has(name) { fail Refusal.name_taken }
  program = findings.caller else fail Refusal.hidden_process
  keeper = findings.keeper else fail Refusal.hidden_process
  @timeline.join(name)
  @details[name] = Details { holding_since: Clock.monotonic(), process: program, stamp }
  @keepers[name] = keeper
  if @watched.add(program) { effects.push(:watch(program)) }
}

// An unheard failure keeps its name in use.
fn Hub.check_no_failure(self, name: Str) {
  if @outcome_waits.outcomes.unheard.has(name) { fail Refusal.name_taken }
}

fn Hub.act_as(edit self, client: ClientId, name: Str, stamp: Stamp?) {
  claim every each: ClientId { owed(self, each) == owed(old self, each) }

  if @is_participant(client) { fail Refusal.has_joined }
  activity = @timeline.activity(name) else fail Refusal.unknown_name
  if stamp is not none and stamp != @details[name].stamp { fail Refusal.unknown_name }
  if activity is :announced { fail Refusal.not_arrived }
  if activity is :ending { fail Refusal.unknown_name }
  @roles[client] = :helper(name)
}

fn Hub.detach(edit self, client: ClientId) {
  claim every each: ClientId { owed(self, each) == owed(old self, each) }

  name = @participant(client)
  if @details[name].process is none { fail Refusal.hidden_process }  // Nothing would end it.
  @roles[client] = :helper(name)
}

// Even if the name has already gone, the answer is left to `finish`, so it makes no difference
// which came first.
fn Hub.wait(edit self, client: ClientId, target: Str, when: When?) {
  claim if owed(old self, client) == 0 {
    every each: ClientId {
      owed(self, each) == owed(old self, each) + if each == client and succeeds { 1 } else { 0 }
    }
  }

  has_gone = not @timeline.participants.has(target)
  if has_gone and @outcome_waits.outcomes.get(target) is none { fail Refusal.unknown_name }
  if not @is_participant(client) and when is none {
    return @outcome_waits.add_tester(client, target, has_gone)
  }

  name = @participant(client)
  if name == target { fail Refusal.own_name }
  until = when.map(given => given.resolve(@timeline.now))
  @timeline.wait(name, until)
  @outcome_waits.add_participant(name, target, has_gone, until)
  @waiters[name] = client
}

// A quick child may have joined, and even left, before its parent asks for this.
fn Hub.watch(edit self, child: Str, lookup: Lookup?, edit effects: List<Effect>) {
  claim every each: ClientId {
    balance(self, effects, each) == balance(old self, old effects, each)
  }

  if @timeline.activity(child) != :announced { return }
  match lookup {
    some(:found(process)) => @tie_to_process(child, process, edit effects)
    some(:ended) => @report_lost(child, edit effects)
    some(:hidden) | none => fail Refusal.hidden_process
  }
}

fn Hub.tie_to_process(edit self, name: Str, process: OsProcess, edit effects: List<Effect>) {
  proved require @details.has(name)
  claim every each: ClientId {
    balance(self, effects, each) == balance(old self, old effects, each)
  }

  @details[name].process = process
  if @watched.add(process) { effects.push(:watch(process)) }
}

// Has the client wait until nobody holds the clock and it can go no further.
fn Hub.settle(edit self, client: ClientId, step: Pace?) -> Reply? {
  if @is_participant(client) { fail Refusal.not_tester }
  if step is some(pace) { @timeline.set_pace(pace) }
  @settling.add(client)
  none
}
