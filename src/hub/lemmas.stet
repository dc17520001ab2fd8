// Each event does its own work and then calls `finish`. These join what's proved of the two steps.
part of hub

// Whoever has the turn once an event has been dealt with also has it by the round from before that.
proof fn turn_carries_over(before: Hub, between: Hub, after: Hub) {
  require keeps_round(before, between)
  require every name, _ in after.waiters { between.waiters.has(name) }
  claim every name, _ in between.waiters {
    if has_turn(between, after, name) { has_turn(before, after, name) }
  }
}

// A wait that an event left alone, and that then goes on or ends at its time, does so overall.
proof fn waking_carries_over(before: Hub, between: Hub, after: Hub, effects: [Effect]) {
  require keeps_round(before, between), keeps_outcome_waits(before, between)
  require between.timeline.now == before.timeline.now
  require every name, _ in after.waiters { between.waiters.has(name) }
  require every name: Text {
    after.timeline.participants.has(name) == between.timeline.participants.has(name)
  }

  require every name, _ in between.waiters { waits_or_wakes(between, after, effects, name) }
  claim every name, _ in before.waiters {
    if is_still_waiting(before, between, name) { waits_or_wakes(before, after, effects, name) }
  }

  turn_carries_over(before, between, after)
}

proof fn outcome_waits_carry_over(before: Hub, between: Hub, after: Hub) {
  require keeps_outcome_waits(before, between), keeps_outcome_waits(between, after)
  require every name, _ in after.outcome_waits.participants {
    between.outcome_waits.participants.has(name)
  }

  require every name: Text {
    after.timeline.participants.has(name) == between.timeline.participants.has(name)
  }

  claim keeps_outcome_waits(before, after)
}
