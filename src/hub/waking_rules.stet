// The rules for the end of each event, which `finish` claims. None of this runs.
part of hub

// A wait goes on, and keeps its place in the round, unless it ends at its time. Nobody else is
// disturbed.
spec fn wakes_only_on_time(before: Hub, after: Hub, effects: [Effect]) -> Bool {
  keeps_places = every name: Text {
    if is_left_over(before, after, name) { after.timeline.round.has(name) }
  }

  keeps_places and every name: Text {
    if before.waiters.has(name) {
      waits_or_wakes(before, after, effects, name)
    } else {
      is_unchanged(before, after, name)
    }
  }
}

spec fn stays_still_if_held(before: Hub, after: Hub) -> Bool {
  every name: Text {
    if holds_clock(before, name) {
      after.timeline.now == before.timeline.now
        and every other: Text { after.waiters.get(other) == before.waiters.get(other) }
    }
  }
}

// The clock runs as the testers said until it's held or at rest, and they wait for no longer.
spec fn goes_as_far_as_it_can(before: Hub, after: Hub, effects: [Effect]) -> Bool {
  has_pace(before, after, before.timeline.pace)
    and (is_anyone_holding(after.timeline)
      or (is_at_rest(after.timeline) and after.settling.is_empty()))
    and every tester in before.settling { waits_or_settles(after, effects, tester) }
}

// A `wait` for a name that has gone is answered if it's a tester's, and is otherwise due now. Only
// such an answer changes the unheard failures.
spec fn tells_outcomes(before: Hub, after: Hub, effects: [Effect]) -> Bool {
  keeps_outcome_waits(before, after)
    and keeps_or_tells_failures(before, after, effects)
    and adds_no_failure(before, after)
    and are_released_waits_due(after)
    and every _, wait in after.outcome_waits.testers { wait.outcome is none }
}

// `earlier` has the effects of the event itself, which all stay.
spec fn gives_only_owed_replies(
  before: Hub,
  after: Hub,
  earlier: [Effect],
  effects: [Effect],
) -> Bool {
  earlier.is_prefix_of(effects) and every each: ClientId {
    balance(after, effects, each) == balance(before, earlier, each)
  }
}

spec fn changes_nothing_else(before: Hub, after: Hub) -> Bool {
  identical(after.keepers, before.keepers)
    and identical(after.killers, before.killers)
    and identical(after.roles, before.roles)
    and identical(after.watched, before.watched)
    and every name: Text {
      after.timeline.participants.has(name) == before.timeline.participants.has(name)
        and has_joined(after, name) == has_joined(before, name)
        and unread(after.timeline, name) == unread(before.timeline, name)
        and keeps_process(before, after, name)
    }
}
