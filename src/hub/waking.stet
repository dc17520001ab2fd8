// Ends each event, by moving the clock and answering those whose waits are over.
part of hub

// Any change may have taken a name away or freed the clock, so each one ends here.
fn Hub.finish(edit self, edit effects: List<Effect>) {
  claim wakes_only_on_time(old self, self, effects)
  claim stays_still_if_held(old self, self)
  claim goes_as_far_as_it_can(old self, self, effects)
  claim tells_outcomes(old self, self, effects)
  claim gives_only_owed_replies(old self, self, old effects, effects)
  claim changes_nothing_else(old self, self)

  @release_waits()
  @answer_tester_waits(edit effects)
  spec between = self

  // This step only makes the proof quicker.
  prove every name, waiter in old @waiters {
    is_released(old self, self, name) == is_released(self, self, name)
      and if is_released(old self, self, name) {
        is_waiting_on(self, name, waiter, :waiting(@timeline.now))
      } else {
        is_still_waiting(old self, self, name)
      }
  }

  @move_clock(edit effects)
  proof turn_carries_over(old self, between, self)
}

fn Hub.release_waits(edit self) {
  claim are_released_waits_due(self)
  claim identical(self, Hub { ..old self, timeline: @timeline })
  claim @timeline.pace == old @timeline.pace and @timeline.now == old @timeline.now
  claim identical(@timeline.round, old @timeline.round)
  claim every name: Text { unread(@timeline, name) == unread(old @timeline, name) }
  claim every name: Text {
    @outcome_waits.participants.get(name)?.outcome is not none
      or @timeline.participants.get(name) == (old @timeline.participants).get(name)
  }

  for name, wait in @outcome_waits.participants {
    invariant @timeline.pace == old @timeline.pace and @timeline.now == old @timeline.now
    invariant identical(@timeline.round, old @timeline.round)
    invariant every each: Text { unread(@timeline, each) == unread(old @timeline, each) }
    invariant every each: Text {
      if @outcome_waits.participants.get(each)?.outcome is not none and not _rest.has(each) {
        @timeline.activity(each) == :waiting(@timeline.now)
      } else {
        @timeline.participants.get(each) == (old @timeline.participants).get(each)
      }
    }

    if wait.outcome is not none { @timeline.make_due(name) }
  }
}

fn Hub.answer_tester_waits(edit self, edit effects: List<Effect>) {
  claim every _, wait in @outcome_waits.testers { wait.outcome is none }
  claim identical(self, Hub { ..old self, outcome_waits: @outcome_waits })
  claim every name: Text {
    was = (old @outcome_waits.participants).get(name)
    is_same_wait(was, @outcome_waits.participants.get(name), was?.outcome)
  }

  claim every each: ClientId {
    balance(self, effects, each) == balance(old self, old effects, each)
  }

  claim (old effects).is_prefix_of(effects) and keeps_or_tells_failures(old self, self, effects)
  claim adds_no_failure(old self, self)

  answered = @outcome_waits.testers.filter((_, wait) => wait.outcome is not none)
  for tester, _ in answered {
    invariant every each: ClientId {
      was = (old @outcome_waits.testers).get(each)
      if answered.has(each) and not _rest.has(each) {
        not @outcome_waits.testers.has(each)
      } else {
        is_same_wait(was, @outcome_waits.testers.get(each), was?.outcome)
      }
    }

    invariant every name: Text {
      was = (old @outcome_waits.participants).get(name)
      is_same_wait(was, @outcome_waits.participants.get(name), was?.outcome)
    }

    invariant every each: ClientId {
      balance(self, effects, each) == balance(old self, old effects, each)
    }

    invariant (old effects).is_prefix_of(effects)
      and keeps_or_tells_failures(old self, self, effects)
    invariant adds_no_failure(old self, self)

    outcome = @outcome_waits.answer_tester(tester) else panic("its outcome is known")
    effects.push(:reply(tester, :ended(@timeline.now, outcome)))
  }
}

// Wakes whoever is next, or else answers those who wait for the clock to come to rest. The prover
// can't take all of `finish` at once, so it needs that one's claims repeated here, line for line.
fn Hub.move_clock(edit self, edit effects: List<Effect>) {
  proved require are_released_waits_due(self)
  proved require every _, wait in @outcome_waits.testers { wait.outcome is none }
  claim wakes_only_on_time(old self, self, effects)
  claim stays_still_if_held(old self, self)
  claim goes_as_far_as_it_can(old self, self, effects)
  claim tells_outcomes(old self, self, effects)
  claim gives_only_owed_replies(old self, self, old effects, effects)
  claim changes_nothing_else(old self, self)

  proof unfold Hub.end_wait
  if @timeline.advance() is some(woken) {
    waiter = @waiters.swap_remove(woken) else panic("a waiting participant has a connection")
    reply: Reply = match @outcome_waits.answer_participant(woken) {
      some(outcome) => :ended(@timeline.now, outcome)
      none => :ok(@timeline.now)
    }

    spec told = reply
    @end_wait(woken, waiter, reply, edit effects)
    prove effects.has(:reply(waiter, told))
    prove if told is :ended(_, outcome) {
      is_told(effects, outcome) and is_told_outcome(effects, waiter, @timeline.now)
    }
  }

  if not @settling.is_empty() and not @timeline.is_held() {
    count = @outcome_waits.outcomes.unheard.size
    reply: Reply = if count == 0 { :ok(@timeline.now) } else { :failed(@timeline.now, count) }
    spec before = effects
    for tester in @settling {
      invariant before.is_prefix_of(effects)
      invariant every each in @settling { _rest.has(each) or effects.has(:reply(each, reply)) }

      invariant every each: ClientId {
        reply_count(effects, each)
          == reply_count(before, each)
            + if @settling.has(each) and not _rest.has(each) { 1 } else { 0 }
      }

      effects.push(:reply(tester, reply))
    }

    @settling.clear()
  }
}

fn Hub.end_wait(
  edit self,
  name: Str,
  waiter: ClientId,
  take reply: Reply,
  edit effects: List<Effect>,
) {
  proved require @details.has(name)

  @details[name].holding_since = Clock.monotonic()
  effects.push(:reply(waiter, reply))
}
