// The `wait` requests that are under way: who is waiting for which name to go, and the outcome that
// each is to be told.
import ./outcomes { Failure, Outcome, Outcomes }

// The outcome is kept here from the moment that the target goes, since that name may be taken again
// or forgotten before the `wait` is answered.
pub data Wait {
  target: Text,
  deadline: Moment?,
  outcome: Outcome?,
  is_unheard: Bool,  // That outcome is the target's unheard failure, and not an earlier one.
}

pub type OutcomeWaits {
  pub readonly participants: Map<Text, Wait> = Map(),
  pub readonly testers: Map<Int, Wait> = Map(),  // by connection
  pub readonly outcomes: Outcomes = Outcomes.new(),
}
  claim every _, wait in @participants { is_marked_rightly(wait, @outcomes) }
  claim every _, wait in @testers { is_marked_rightly(wait, @outcomes) }

spec fn is_marked_rightly(wait: Wait, outcomes: Outcomes) -> Bool {
  if wait.is_unheard {
    outcomes.unheard.get(wait.target) is some(failure) and wait.outcome == failure.outcome
  }
}

// Says that a wait is the one that it was, and has this outcome.
pub spec fn is_same_wait(before: Wait?, after: Wait?, outcome: Outcome?) -> Bool {
  after?.target == before?.target and after?.outcome == outcome
}

spec fn is_new_wait(waits: OutcomeWaits, wait: Wait, target: Str, has_gone: Bool) -> Bool {
  wait.target == target and wait.outcome == if has_gone { waits.outcomes.get(target) } else { none }
}

// What a wait is to be told once `name` has gone with this outcome.
spec fn news_for(wait: Wait?, name: Str, outcome: Outcome) -> Outcome? {
  if wait is some(it) and it.outcome is none and it.target == name {
    outcome
  } else {
    wait?.outcome
  }
}

// Says that no failure has come or gone, unless it's the one that this wait was told.
spec fn hears_only(before: OutcomeWaits, after: OutcomeWaits, wait: Wait?, told: Outcome?) -> Bool {
  every name: Text {
    after.outcomes.unheard.get(name) == before.outcomes.unheard.get(name)
      or (wait?.target == name
        and told is some(outcome)
        and before.outcomes.unheard.get(name)?.outcome == outcome
        and not after.outcomes.unheard.has(name))
  }
}

pub fn OutcomeWaits.new() -> OutcomeWaits {
  claim result.participants.is_empty() and result.testers.is_empty()
  claim result.outcomes.unheard.is_empty()

  OutcomeWaits {}
}

pub fn OutcomeWaits.add_participant(
  edit self,
  name: Str,
  target: Str,
  has_gone: Bool,
  deadline: Moment?,
) {
  claim @participants.get(name) is some(wait) and is_new_wait(old self, wait, target, has_gone)
  claim every other: Text {
    other == name or @participants.get(other) == (old @participants).get(other)
  }

  @participants[name] = @new_wait(target, has_gone, deadline)
}

pub fn OutcomeWaits.add_tester(edit self, tester: Int, target: Str, has_gone: Bool) {
  claim @testers.get(tester) is some(wait) and is_new_wait(old self, wait, target, has_gone)
  claim every other: Int {
    other == tester or @testers.get(other) == (old @testers).get(other)
  }

  @testers[tester] = @new_wait(target, has_gone, none)
}

fn OutcomeWaits.new_wait(self, target: Str, has_gone: Bool, deadline: Moment?) -> Wait {
  Wait {
    target,
    deadline,
    outcome: if has_gone { @outcomes.get(target) } else { none },
    is_unheard: has_gone and @outcomes.unheard.has(target),
  }
}

pub fn OutcomeWaits.cancel_participant(edit self, name: Str) { @participants.swap_remove(name) }

pub fn OutcomeWaits.cancel_tester(edit self, tester: Int) { @testers.swap_remove(tester) }

pub fn OutcomeWaits.record(edit self, name: Str, outcome: Outcome, at: Moment) {
  require not @outcomes.unheard.has(name)
  claim every each: Text {
    was = (old @participants).get(each)
    is_same_wait(was, @participants.get(each), news_for(was, name, outcome))
  }

  claim every each: Int {
    was = (old @testers).get(each)
    is_same_wait(was, @testers.get(each), news_for(was, name, outcome))
  }

  claim every each: Text {
    @outcomes.unheard.get(each)
      == if each == name and outcome.is_failure() {
        some(Failure { at, outcome })
      } else {
        (old @outcomes.unheard).get(each)
      }
  }

  @outcomes.record(name, outcome, at)
  take_note(edit @participants, name, outcome)
  take_note(edit @testers, name, outcome)
}

// Only the first of a name's outcomes counts.
fn take_note<K: Key>(edit waits: Map<K, Wait>, name: Str, outcome: Outcome) {
  claim every key: K { waits.has(key) == (old waits).has(key) }
  claim every key, was in old waits {
    waits.get(key)
      == if was.target == name and was.outcome is none {
        Wait { ..was, outcome, is_unheard: outcome.is_failure() }
      } else {
        was
      }
  }

  for _, edit wait in waits {
    if wait.target == name and wait.outcome is none {
      wait.outcome = outcome
      wait.is_unheard = outcome.is_failure()
    }
  }
}

// Ends the participant's `wait`, if it's in one, and returns any outcome that it has to be told.
pub fn OutcomeWaits.answer_participant(edit self, name: Str) -> Outcome? {
  claim result == (old @participants).get(name)?.outcome and not @participants.has(name)
  claim hears_only(old self, self, (old @participants).get(name), result)
  claim every each: Text {
    was = (old @participants).get(each)
    each == name or is_same_wait(was, @participants.get(each), was?.outcome)
  }

  claim every each: Int {
    was = (old @testers).get(each)
    is_same_wait(was, @testers.get(each), was?.outcome)
  }

  @answer(try @participants.swap_remove(name))
}

pub fn OutcomeWaits.answer_tester(edit self, tester: Int) -> Outcome? {
  claim result == (old @testers).get(tester)?.outcome and not @testers.has(tester)
  claim hears_only(old self, self, (old @testers).get(tester), result)
  claim every each: Text {
    was = (old @participants).get(each)
    is_same_wait(was, @participants.get(each), was?.outcome)
  }

  claim every each: Int {
    was = (old @testers).get(each)
    each == tester or is_same_wait(was, @testers.get(each), was?.outcome)
  }

  @answer(try @testers.swap_remove(tester))
}

// Hearing a failure frees its name, so whoever has yet to be told mustn't be taken to hear of the
// next one.
fn OutcomeWaits.answer(edit self, wait: Wait) -> Outcome? {
  proved require is_marked_rightly(wait, @outcomes)

  if wait.is_unheard {
    @outcomes.hear(wait.target)
    for _, edit other in @participants {
      if other.target == wait.target { other.is_unheard = false }
    }

    for _, edit other in @testers {
      if other.target == wait.target { other.is_unheard = false }
    }
  }

  wait.outcome
}
