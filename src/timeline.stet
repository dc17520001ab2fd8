// The pretend time, and the rules for when it moves. This module knows nothing of sockets or
// processes, and only `advance` changes the time.
import ./refusal { Refusal }

pub type Activity = busy | sleeping(until: Moment)

pub fn Activity.holds_clock(self) -> Bool {
  claim result == (self is :busy)

  match self {
    :busy => true
    :sleeping(_) => false
  }
}

pub fn Activity.wake_time(self) -> Moment? {
  match self {
    :busy => none
    :sleeping(until) => until
  }
}

pub data Participant { activity: Activity }

pub data WakeUp { at: Moment, name: Text }

pub type Timeline { pub readonly now: Moment, pub readonly participants: Map<Text, Participant> }
  // Nobody oversleeps.
  claim every _, each in @participants {
    if each.activity is :sleeping(until) { @now <= until }
  }
  claim every method { @now >= old @now }
  claim every method except [advance] { @now == old @now }

// Says that only the participant called `name` may have changed, come or gone.
spec fn others_unchanged(before: Timeline, after: Timeline, name: Str) -> Bool {
  every other: Text {
    other == name or after.participants.get(other) == before.participants.get(other)
  }
}

pub fn Timeline.new(start: Moment) -> Timeline { Timeline { now: start, participants: Map() } }

pub fn Timeline.activity(self, name: Str) -> Activity? { @participants.get(name)?.activity }

pub fn Timeline.is_held(self) -> Bool {
  @participants.any((_, each) => each.activity.holds_clock())
}

pub fn Timeline.join(edit self, name: Str) {
  claim fails == (old @participants).has(name)
  claim if fails { identical(self, old self) } else { @activity(name) == :busy }
  claim others_unchanged(old self, self, name)

  if @participants.has(name) { fail Refusal.name_taken }
  @participants[name] = Participant { activity: :busy }
}

pub fn Timeline.leave(edit self, name: Str) {
  claim not @participants.has(name)
  claim others_unchanged(old self, self, name)

  @participants.swap_remove(name)
}

// A sleep until the present time is a sleep like any other, so it lets those who are busy finish.
pub fn Timeline.sleep(edit self, name: Str, until: Moment) {
  claim succeeds == ((old self).activity(name) == :busy and until >= @now)
  claim if fails { identical(self, old self) } else { @activity(name) == :sleeping(until) }
  claim others_unchanged(old self, self, name)

  edit sleeper = @participants.get(name) else fail Refusal.unknown_name
  if sleeper.activity is not :busy { fail Refusal.not_busy }
  if until < @now { fail Refusal.past }
  sleeper.activity = :sleeping(until)
}

// Makes a waiting participant busy again, without waking it.
pub fn Timeline.cancel_wait(edit self, name: Str) {
  require @participants.has(name)
  claim @activity(name) == :busy
  claim others_unchanged(old self, self, name)

  @participants[name].activity = :busy
}

// Returns the earliest wake-up. Of those that tie, it's the one with the first name.
pub fn Timeline.next_wake_up(self) -> WakeUp? {
  claim if result is some(next) { @activity(next.name)?.wake_time() == next.at }
  claim every name, each in @participants {
    if each.activity.wake_time() is some(at) {
      result is some(next) and (next.at < at or (next.at == at and next.name <= name))
    }
  }

  var first: WakeUp? = none
  for name, each in @participants {
    at = each.activity.wake_time() else continue
    if first is some(next) and (next.at < at or (next.at == at and next.name <= name)) { continue }
    first = WakeUp { at, name }
  }

  first
}

// If everyone is waiting, jumps to the next wake-up and returns who woke. That participant then
// holds the clock, so those who tie take turns.
pub fn Timeline.advance(edit self) -> Text? {
  // Nothing happens while anyone is busy.
  claim every _, each in old @participants {
    if each.activity is :busy { result is none and identical(self, old self) }
  }

  // Whoever wakes had asked for exactly this time, and nobody else is disturbed.
  claim if result is some(woken) {
    (old self).activity(woken) == :sleeping(@now)
      and @activity(woken) == :busy
      and others_unchanged(old self, self, woken)
  }

  claim if result is none { identical(@participants, old @participants) }

  // Ties go in order of name.
  claim if result is some(woken) {
    every name, each in old @participants {
      if each.activity == :sleeping(@now) { woken <= name }
    }
  }

  // The clock doesn't stall: someone is now busy, or nobody has a time to wake at.
  claim (any _, each in @participants { each.activity is :busy })
    or every _, each in @participants { each.activity is not :sleeping(_) }

  if @is_held() { return none }
  next = try @next_wake_up()
  @now = next.at
  @participants[next.name].activity = :busy
  next.name
}
