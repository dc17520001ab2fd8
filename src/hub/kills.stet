// Says whom a `kill` may signal, and answers it once that name has gone.
part of hub

// The process to signal before a `kill` is submitted. There's none if that will be refused, or if
// the program has already ended or been killed.
pub fn Hub.victim(self, client: ClientId, name: Str) -> OsProcess? {
  claim result
    == if may_kill(self, client, name) and has_joined(self, name) {
      process_of(self, name)
    } else {
      none
    }

  @check_may_kill(client, name) catch _ { return none }
  if @timeline.activity(name) == :ending { return none }  // Its process may be the keeper by now.
  @details.get(name)?.process
}

fn Hub.check_may_kill(self, client: ClientId, name: Str) {
  claim succeeds == may_kill(self, client, name)

  if @speaker(client) == name { fail Refusal.kills_itself }
  if @timeline.participants.has(name) {
    if not @keepers.has(name) { fail Refusal.not_spawned }
  } else if @outcome_waits.outcomes.get(name) is none {
    fail Refusal.unknown_name
  }
}

// The program counts as ended from here on, so it can neither be woken nor leave. Its name goes as
// any spawned program's does, and only then is the `kill` answered.
fn Hub.kill(
  edit self,
  client: ClientId,
  name: Str,
  signal: SignalResult?,
  edit effects: List<Effect>,
) -> Reply? {
  claim if owed(old self, client) == 0 {
    every each: ClientId {
      balance(self, effects, each)
        == balance(old self, old effects, each)
          + if each == client and succeeds and result is none { 1 } else { 0 }
    }
  }

  @check_may_kill(client, name)
  activity = @timeline.activity(name) else return :ok(@timeline.now)
  if activity is not :ending {
    if signal is none | some(:failed) { fail Refusal.cannot_signal }
    @begin_to_end(name, edit effects)
    @details[name].holding_since = Clock.monotonic()
    @details[name].is_killed = signal == :sent
  }

  @killers[client] = name
  none
}

// A program may fail by itself just as it's signaled, and the `kill` mustn't hide that.
fn Hub.outcome_of(self, name: Str, reported: Outcome) -> Outcome {
  is_killed = @details.get(name)?.is_killed == true
  if is_killed and reported is :killed(9) | :unknown { :left } else { reported }
}

fn Hub.answer_killers(edit self, name: Str, edit effects: List<Effect>) {
  claim identical(self, Hub { ..old self, killers: @killers })
  claim (old effects).is_prefix_of(effects)
  claim every each: ClientId {
    if (old @killers).get(each) == name {
      not @killers.has(each) and effects.has(:reply(each, :ok(@timeline.now)))
    } else {
      @killers.get(each) == (old @killers).get(each)
    }
  }

  claim every each: ClientId {
    balance(self, effects, each) == balance(old self, old effects, each)
  }

  for killer, target in @killers {
    invariant (old effects).is_prefix_of(effects)
    invariant every each: ClientId {
      is_answered = @killers.get(each) == name and not _rest.has(each)
      reply_count(effects, each)
          == reply_count(old effects, each) + (if is_answered { 1 } else { 0 })
        and if is_answered { effects.has(:reply(each, :ok(@timeline.now))) }
    }

    if target == name { effects.push(:reply(killer, :ok(@timeline.now))) }
  }

  @killers.retain((_, target) => target != name)
}
