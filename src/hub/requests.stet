// Takes each request, and carries it out.
part of hub

// Each request gets one reply, now or from a later call. A client sends no other until then.
pub fn Hub.submit(
  edit self,
  client: ClientId,
  request: Request,
  findings: Findings,
) -> List<Effect> {
  claim if owed(old self, client) == 0 {
    every each: ClientId {
      balance(self, result, each) == owed(old self, each) + if each == client { 1 } else { 0 }
    }
  }

  // A wait ends only at its time, unless this request is a message for it, kills it or has it go.
  claim every name, _ in old @waiters {
    waits_or_wakes(old self, self, result, name)
      or (request is :send(to, text)
        and to == name
        and has_received(old self, self, result, name, message_from(old self, client, text)))
      or (((request is :leave and speaks_for(old self, client, name))
          or is_report(old self, request, findings, name))
        and has_departed(old self, self, result, name))
      or (ends_program(old self, client, request, findings, name)
        and has_begun_to_end(old self, self, result, name))
  }

  // Whoever holds the clock goes on holding it, unless this request lets go for them.
  claim every name: Text {
    if holds_clock(old self, name) and not lets_go(old self, client, request, findings, name) {
      is_still_holding(old self, self, name)
        or (is_join(request, name) and has_arrived(old self, self, name))
        or (ends_program(old self, client, request, findings, name)
          and has_begun_to_end(old self, self, result, name))
    }
  }

  claim every tester in old @settling { waits_or_settles(self, result, tester) }

  // A valid `stop`, `step` or `resume` takes effect, and nothing else changes how the clock runs.
  claim has_pace(old self, self, pace_after(old self, client, request))
  claim if begins_to_settle(old self, client, request) { waits_or_settles(self, result, client) }

  // A busy participant's sleep begins, for the time that it asked for.
  claim if request is :sleep(when)
      and busy_speaker(old self, client) is some(name)
      and valid_time(old self, when) is some(until) {
    has_begun_wait(old self, self, result, name, client, :sleeping(until))
  }

  // Its `receive` gets the oldest unread message, or else begins a wait.
  claim if request is :receive(when) and reader(old self, client, request) is some(name) {
    if unread(old @timeline, name).first() is some(oldest) {
      result.has(:reply(client, :message(old @timeline.now, oldest)))
        and has_read_one(old self, self, name)
    } else {
      has_begun_wait(old self, self, result, name, client, :receiving(deadline(old self, when)))
    }
  }

  // Its `wait` begins too, and is due at once if the name has already gone.
  claim if request is :wait(target, when) and follower(old self, client, request) is some(name) {
    (@outcome_waits.participants.get(name)?.target else target) == target
      and if (old @timeline.participants).has(target) {
        has_begun_wait(old self, self, result, name, client, :waiting(deadline(old self, when)))
      } else {
        is_due_or_woken(old self, self, result, name, client)
      }
  }

  claim keeps_outcome_waits(old self, self)

  // A valid `kill` is done at once if its name has gone, and otherwise waits for that.
  claim if request is :kill(name) and may_kill(old self, client, name) {
    if not (old @timeline.participants).has(name) {
      result.has(:reply(client, :ok(old @timeline.now)))
    } else if is_signaled_or_dead(findings) or not has_joined(old self, name) {
      @killers.get(client) == name
    }
  }

  claim every each: ClientId {
    each == client or kill_waits_or_is_answered(old self, self, result, each)
  }

  // A program counts as killed exactly if a valid `kill` has signaled it.
  claim every name: Text {
    if ends_program(old self, client, request, findings, name) {
      is_killed(self, name) == (findings.signal == :sent)
    } else if is_killed(self, name) {
      is_killed(old self, name)
    }
  }

  // A failure that a keeper reports is unheard until a `wait` is answered with it, but a death by
  // `kill` is no failure.
  claim if request is :report(name, outcome) and is_report(old self, request, findings, name) {
    if is_due_to_kill(old self, name, outcome) {
      is_free(self, name)
    } else if outcome.is_failure() {
      is_unheard_or_told(self, result, name, outcome)
    }
  }

  claim keeps_or_tells_failures(old self, self, result)

  // A message goes to a recipient that's waiting for one, or else to the back of its inbox.
  claim if request is :send(_, text) and recipient(old self, client, request) is some(to) {
    result.has(:reply(client, :ok(old @timeline.now)))
      and is_delivered(old self, self, result, to, message_from(old self, client, text), :back)
  }

  // Nothing else touches the messages of a participant that's still here.
  claim every name: Text {
    keeps_messages(old self, self, name)
      or reader(old self, client, request) == name
      or recipient(old self, client, request) == name
  }

  // A valid `join` or `announce` holds the clock from then on, and `leave` and `lost` let it go.
  claim if newcomer(old self, client, request) is some(name) {
    result.has(:reply(client, :ok(old @timeline.now)))
      and has_entered(old self, self, request, name)
  }

  claim every name: Text {
    if is_sent_away(old self, client, request, findings, name) {
      not @timeline.participants.has(name)
    }
  }

  claim if spawned(old self, client, request, findings) is some(name) {
    result.has(:reply(client, :ok(old @timeline.now)))
      and has_spawned(old self, self, name, findings)
  }

  // A connection keeps its participant until that leaves, and only `detach` gives up owning it. An
  // `as` with a stamp gets no participant but the one that has that stamp.
  claim every each: ClientId {
    keeps_role(old self, self, each)
      or (each == client and takes_role(old self, self, client, request))
  }

  claim if request is :join(name, _) and newcomer(old self, client, request) == name {
    @roles.get(client) == :owner(name)
  }

  // A name has the stamp that its present holder gave, and never an earlier holder's.
  claim every name: Text {
    is_stamped_rightly(old self, self, client, request, findings, name)
  }

  // A participant is tied to the process that joined, and a child to the one that's watched for it.
  claim if tied_by(old self, client, request, findings) is some(name) {
    process_of(self, name) == process_to_tie(request, findings)
  }

  claim every name: Text {
    keeps_process(old self, self, name)
      or (tied_by(old self, client, request, findings) == name and not @keepers.has(name))
      or spawned(old self, client, request, findings) == name
  }

  claim every each in @watched { (old @watched).has(each) or result.has(:watch(each)) }

  var effects = List<Effect>()
  reply = @carry_out(client, request, findings, edit effects) catch refusal { Reply.error(refusal) }

  if reply is some(ready) { effects.push(:reply(client, ready)) }
  spec between = self
  @finish(edit effects)
  proof turn_carries_over(old self, between, self)
  proof outcome_waits_carry_over(old self, between, self)
  effects
}

// Returns none if the reply has to wait. The claims are `submit`'s, as they stand before `finish`
// lets the clock move.
fn Hub.carry_out(
  edit self,
  client: ClientId,
  request: Request,
  findings: Findings,
  edit effects: List<Effect>,
) -> Reply? {
  claim if owed(old self, client) == 0 {
    every each: ClientId {
      balance(self, effects, each)
        == balance(old self, old effects, each)
          + if each == client and succeeds and result is none { 1 } else { 0 }
    }
  }

  claim every name, _ in old @waiters {
    is_still_waiting(old self, self, name)
      or (request is :send(to, text)
        and to == name
        and has_received(old self, self, effects, name, message_from(old self, client, text)))
      or (((request is :leave and speaks_for(old self, client, name))
          or is_report(old self, request, findings, name))
        and has_departed(old self, self, effects, name))
      or (ends_program(old self, client, request, findings, name)
        and has_begun_to_end(old self, self, effects, name))
  }

  claim every name: Text {
    if holds_clock(old self, name) and not lets_go(old self, client, request, findings, name) {
      is_still_holding(old self, self, name)
        or (is_join(request, name) and has_arrived(old self, self, name))
        or (ends_program(old self, client, request, findings, name)
          and has_begun_to_end(old self, self, effects, name))
    }
  }

  claim every tester in old @settling { @settling.has(tester) }
  claim @timeline.now == old @timeline.now and keeps_round(old self, self)
  claim @timeline.pace == pace_after(old self, client, request)
  claim if begins_to_settle(old self, client, request) { @settling.has(client) }

  claim if request is :sleep(when)
      and busy_speaker(old self, client) is some(name)
      and valid_time(old self, when) is some(until) {
    succeeds and result is none and is_waiting_on(self, name, client, :sleeping(until))
  }

  claim if request is :receive(when) and reader(old self, client, request) is some(name) {
    if unread(old @timeline, name).first() is some(oldest) {
      succeeds and result == :message(@timeline.now, oldest) and has_read_one(old self, self, name)
    } else {
      succeeds
        and result is none
        and is_waiting_on(self, name, client, :receiving(deadline(old self, when)))
    }
  }

  claim if request is :wait(target, when) and follower(old self, client, request) is some(name) {
    succeeds
      and result is none
      and is_waiting_on(self, name, client, :waiting(deadline(old self, when)))
      and @outcome_waits.participants.get(name) is some(wait)
      and wait.target == target
      and (wait.outcome is none) == (old @timeline.participants).has(target)
      and @timeline.participants.has(target) == (old @timeline.participants).has(target)
  }

  claim keeps_outcome_waits(old self, self)
  claim if request is :kill(name) and may_kill(old self, client, name) {
    if not (old @timeline.participants).has(name) {
      succeeds and result == :ok(@timeline.now)
    } else if is_signaled_or_dead(findings) or not has_joined(old self, name) {
      @killers.get(client) == name
    }
  }

  claim every each: ClientId {
    each == client or kill_waits_or_is_answered(old self, self, effects, each)
  }

  claim every name: Text {
    if ends_program(old self, client, request, findings, name) {
      is_killed(self, name) == (findings.signal == :sent)
    } else if is_killed(self, name) {
      is_killed(old self, name)
    }
  }

  claim if request is :report(name, outcome) and is_report(old self, request, findings, name) {
    if is_due_to_kill(old self, name, outcome) {
      is_free(self, name)
    } else if outcome.is_failure() {
      unheard(self, name) == outcome
    }
  }

  claim keeps_failures(old self, self)
  claim if spawned(old self, client, request, findings) is some(name) {
    succeeds and result == :ok(@timeline.now) and has_spawned(old self, self, name, findings)
  }

  claim if request is :send(_, text) and recipient(old self, client, request) is some(to) {
    succeeds
      and result == :ok(@timeline.now)
      and is_delivered(old self, self, effects, to, message_from(old self, client, text), :back)
  }

  claim every name: Text {
    keeps_messages(old self, self, name)
      or reader(old self, client, request) == name
      or recipient(old self, client, request) == name
  }

  claim if newcomer(old self, client, request) is some(name) {
    succeeds and result == :ok(@timeline.now) and has_entered(old self, self, request, name)
  }

  claim every name: Text {
    if is_sent_away(old self, client, request, findings, name) {
      not @timeline.participants.has(name)
    }
  }

  claim every each: ClientId {
    keeps_role(old self, self, each)
      or (each == client and takes_role(old self, self, client, request))
  }

  claim if request is :join(name, _) and newcomer(old self, client, request) == name {
    @roles.get(client) == :owner(name)
  }

  claim every name: Text {
    is_stamped_rightly(old self, self, client, request, findings, name)
  }

  claim if tied_by(old self, client, request, findings) is some(name) {
    process_of(self, name) == process_to_tie(request, findings)
  }

  claim every name: Text {
    keeps_process(old self, self, name)
      or (tied_by(old self, client, request, findings) == name and not @keepers.has(name))
      or spawned(old self, client, request, findings) == name
  }

  claim every each in @watched { (old @watched).has(each) or effects.has(:watch(each)) }

  // There are too many helpers for the prover to look inside them all unasked.
  proof {
    unfold Hub.join
    unfold Hub.spawn
    unfold Hub.kill
    unfold Hub.act_as
    unfold Hub.detach
    unfold Hub.receive
    unfold Hub.wait
    unfold Hub.watch
    unfold Hub.tie_to_process
    unfold Hub.settle
  }

  match request {
    :now => {}
    :join(name, stamp) => {
      @join(client, name, stamp)
      if findings.caller is some(caller) { @tie_to_process(name, caller, edit effects) }
    }
    :act_as(name, stamp) => @act_as(client, name, stamp)
    :detach => @detach(client)
    :leave => @remove(@participant(client), :left, edit effects)
    :sleep(when) => {
      name = @participant(client)
      @timeline.sleep(name, when.resolve(@timeline.now))
      @waiters[name] = client
      return none
    }
    :send(to, text) => @deliver(to, Message { sender: @speaker(client), text }, :back, edit effects)
    :receive(when) => return @receive(client, when)
    :wait(target, when) => {
      @wait(client, target, when)
      return none
    }
    :announce(child) => {
      announced_by = @speaker(client)
      @check_no_failure(child)
      @timeline.announce(child)
      @details[child] = Details { holding_since: Clock.monotonic(), announced_by }
    }
    :watch(child, _) => @watch(child, findings.child, edit effects)
    :lost(child) => @report_lost(child, edit effects)
    :spawn(name, stamp) => @spawn(client, name, stamp, findings, edit effects)
    :report(name, outcome) => {
      caller = findings.caller else fail Refusal.hidden_process
      if @keepers.get(name) != caller { fail Refusal.unknown_name }
      @remove(name, @outcome_of(name, outcome), edit effects)
    }
    :kill(name) => return @kill(client, name, findings.signal, edit effects)
    :stop(when) => @timeline.set_pace(:stop_at(when.resolve(@timeline.now)))
    :step(none) => return @settle(client, :step_once)
    :step(some(when)) => return @settle(client, :step_to(when.resolve(@timeline.now)))
    :resume => @timeline.set_pace(:free)
    :settle => return @settle(client, none)
    :status => return :status(Frozen.of(@status()))
  }

  :ok(@timeline.now)
}

fn Hub.join(edit self, client: ClientId, name: Str, stamp: Stamp?) {
  claim every each: ClientId { owed(self, each) == owed(old self, each) }

  if @is_participant(client) { fail Refusal.has_joined }
  @check_no_failure(name)
  @timeline.join(name)
  @details[name] = Details { holding_since: Clock.monotonic(), stamp }
  @roles[client] = :owner(name)
}

// The caller is about to become the program. Its connection gets no role, since that will close.
fn Hub.spawn(
  edit self,
  client: ClientId,
  name: Str,
  stamp: Stamp?,
  findings: Findings,
  edit effects: List<Effect>,
) {
  claim every each: ClientId {
    balance(self, effects, each) == balance(old self, old effects, each)
  }

  _ = @speaker(client)
  @check_no_failure(name)
  if @timeline.participants.has(name) { fail Refusal.name_taken }
  program = findings.caller else fail Refusal.hidden_process
  keeper = findings.keeper else fail Refusal.hidden_process
  @timeline.join(name)
  @details[name] = Details { holding_since: Clock.monotonic(), process: program, stamp }
  @keepers[name] = keeper
  if @watched.add(program) { effects.push(:watch(program)) }
}

// An unheard failure keeps its name in use.
fn Hub.check_no_failure(self, name: Str) {
  if @outcome_waits.outcomes.unheard.has(name) { fail Refusal.name_taken }
}

fn Hub.act_as(edit self, client: ClientId, name: Str, stamp: Stamp?) {
  claim every each: ClientId { owed(self, each) == owed(old self, each) }

  if @is_participant(client) { fail Refusal.has_joined }
  activity = @timeline.activity(name) else fail Refusal.unknown_name
  if stamp is not none and stamp != @details[name].stamp { fail Refusal.unknown_name }
  if activity is :announced { fail Refusal.not_arrived }
  if activity is :ending { fail Refusal.unknown_name }
  @roles[client] = :helper(name)
}

fn Hub.detach(edit self, client: ClientId) {
  claim every each: ClientId { owed(self, each) == owed(old self, each) }

  name = @participant(client)
  if @details[name].process is none { fail Refusal.hidden_process }  // Nothing would end it.
  @roles[client] = :helper(name)
}

// Even if the name has already gone, the answer is left to `finish`, so it makes no difference
// which came first.
fn Hub.wait(edit self, client: ClientId, target: Str, when: When?) {
  claim if owed(old self, client) == 0 {
    every each: ClientId {
      owed(self, each) == owed(old self, each) + if each == client and succeeds { 1 } else { 0 }
    }
  }

  has_gone = not @timeline.participants.has(target)
  if has_gone and @outcome_waits.outcomes.get(target) is none { fail Refusal.unknown_name }
  if not @is_participant(client) and when is none {
    return @outcome_waits.add_tester(client, target, has_gone)
  }

  name = @participant(client)
  if name == target { fail Refusal.own_name }
  until = when.map(given => given.resolve(@timeline.now))
  @timeline.wait(name, until)
  @outcome_waits.add_participant(name, target, has_gone, until)
  @waiters[name] = client
}

// A quick child may have joined, and even left, before its parent asks for this.
fn Hub.watch(edit self, child: Str, lookup: Lookup?, edit effects: List<Effect>) {
  claim every each: ClientId {
    balance(self, effects, each) == balance(old self, old effects, each)
  }

  if @timeline.activity(child) != :announced { return }
  match lookup {
    some(:found(process)) => @tie_to_process(child, process, edit effects)
    some(:ended) => @report_lost(child, edit effects)
    some(:hidden) | none => fail Refusal.hidden_process
  }
}

fn Hub.tie_to_process(edit self, name: Str, process: OsProcess, edit effects: List<Effect>) {
  proved require @details.has(name)
  claim every each: ClientId {
    balance(self, effects, each) == balance(old self, old effects, each)
  }

  @details[name].process = process
  if @watched.add(process) { effects.push(:watch(process)) }
}

// Has the client wait until nobody holds the clock and it can go no further.
fn Hub.settle(edit self, client: ClientId, step: Pace?) -> Reply? {
  if @is_participant(client) { fail Refusal.not_tester }
  if step is some(pace) { @timeline.set_pace(pace) }
  @settling.add(client)
  none
}
