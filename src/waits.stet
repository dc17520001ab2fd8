// Who is waiting for which name to go, and what each is to be told.
import ./outcomes { Outcome, Outcomes }

// The outcome is kept here from the moment that the target goes, since that name may be taken again
// or forgotten before the `wait` is answered.
pub data Wait {
  target: Text,
  deadline: Moment?,
  outcome: Outcome?,
  is_unheard: Bool,  // That outcome is the target's unheard failure, and not an earlier one.
}

// Only the first of a name's outcomes counts.
fn Wait.take_note(edit self, name: Str, outcome: Outcome) {
  if @target == name and @outcome is none {
    @outcome = outcome
    @is_unheard = outcome.is_failure()
  }
}

pub type Waits {
  pub readonly participants: Map<Text, Wait> = Map(),
  pub readonly testers: Map<Int, Wait> = Map(),  // by connection
  pub readonly outcomes: Outcomes = Outcomes.new(),
}

pub fn Waits.new() -> Waits { Waits {} }

pub fn Waits.add_participant(edit self, name: Str, target: Str, has_gone: Bool, deadline: Moment?) {
  @participants[name] = @new_wait(target, has_gone, deadline)
}

pub fn Waits.add_tester(edit self, tester: Int, target: Str, has_gone: Bool) {
  @testers[tester] = @new_wait(target, has_gone, none)
}

fn Waits.new_wait(self, target: Str, has_gone: Bool, deadline: Moment?) -> Wait {
  Wait {
    target,
    deadline,
    outcome: if has_gone { @outcomes.get(target) } else { none },
    is_unheard: has_gone and @outcomes.unheard.has(target),
  }
}

pub fn Waits.cancel_participant(edit self, name: Str) { @participants.swap_remove(name) }

pub fn Waits.cancel_tester(edit self, tester: Int) { @testers.swap_remove(tester) }

pub fn Waits.record(edit self, name: Str, outcome: Outcome, at: Moment) {
  @outcomes.record(name, outcome, at)
  for _, edit wait in @participants { wait.take_note(name, outcome) }
  for _, edit wait in @testers { wait.take_note(name, outcome) }
}

// Ends the participant's `wait`, if it's in one, and returns any outcome that it has to be told.
pub fn Waits.answer_participant(edit self, name: Str) -> Outcome? {
  @answer(try @participants.swap_remove(name))
}

pub fn Waits.answer_tester(edit self, tester: Int) -> Outcome? {
  @answer(try @testers.swap_remove(tester))
}

// Hearing a failure frees its name, so whoever has yet to be told mustn't be taken to hear of the
// next one.
fn Waits.answer(edit self, wait: Wait) -> Outcome? {
  if wait.is_unheard {
    @outcomes.hear(wait.target)
    for _, edit other in @participants {
      if other.target == wait.target { other.is_unheard = false }
    }

    for _, edit other in @testers {
      if other.target == wait.target { other.is_unheard = false }
    }
  }

  wait.outcome
}
