// The pretend time, and the rules for when it moves. This module knows nothing of sockets or
// processes, and only `advance` changes the time.
import ./peak { Peak }
import ./refusal { Refusal }

pub type Activity =
  | announced  // a child that has yet to join
  | busy
  | ending  // a spawned program that has ended or been killed, whose outcome isn't known yet
  | sleeping(until: Moment)
  | receiving(until: Moment?)  // waiting for a message, perhaps with a deadline
  | waiting(until: Moment?)    // waiting for another name to go, and due at that time if it has one

pub fn Activity.holds_clock(self) -> Bool {
  claim result == (self is :busy | :announced | :ending)

  match self {
    :announced | :busy | :ending => true
    :sleeping(_) | :receiving(_) | :waiting(_) => false
  }
}

pub fn Activity.wake_time(self) -> Moment? {
  claim every at: Moment {
    (result == at) == (self == :sleeping(at) or self == :receiving(at) or self == :waiting(at))
  }

  match self {
    :announced | :busy | :ending => none
    :sleeping(until) => until
    :receiving(deadline) | :waiting(deadline) => deadline
  }
}

// A message with no sender is from a tester.
pub data Message { sender: Text?, text: Text }

// Where a message goes in an inbox. One that never reached its reader goes back to the front.
pub type Place = back | front

pub data Participant {
  activity: Activity,
  inbox: Deque<Message> = Deque(),
  inbox_peak: Peak = Peak.new(),
}

pub data WakeUp { at: Moment, name: Text }

// How far the testers let the clock go. Those who are due at a stop's very time do wake.
pub type Pace =
  | free
  | stop_at(Moment)  // Cuts short a jump that would pass this time.
  | step_to(Moment)  // The same, but goes to this time even with no wake-up to jump to.
  | step_once        // Stops at the next wake-up, which isn't known until everyone is waiting.

pub fn Pace.stop(self) -> Moment? {
  claim every at: Moment {
    (result == at) == (self == :stop_at(at) or self == :step_to(at))
  }

  match self {
    :stop_at(at) | :step_to(at) => at
    :free | :step_once => none
  }
}

pub type Timeline {
  pub readonly now: Moment,
  pub readonly pace: Pace = :free,
  pub readonly participants: Map<Text, Participant>,
  // Ties go in rounds. These were due when the present round began, and are still in that wait.
  pub readonly round: Set<Text> = Set(),
  participants_peak: Peak = Peak.new(),
}
  // The clock is never past a stop.
  claim if @pace.stop() is some(stop) { @now <= stop }
  // Nobody oversleeps.
  claim every _, each in @participants {
    if each.activity.wake_time() is some(at) { @now <= at }
  }
  // Those in the round are due now, so the time can't move until it's over.
  claim every name: Text {
    if @round.has(name) {
      @activity(name) == :sleeping(@now)
        or @activity(name) == :receiving(@now)
        or @activity(name) == :waiting(@now)
    }
  }
  // Nobody is left waiting for a message that has already been sent.
  claim every _, each in @participants {
    if each.activity is :receiving(_) { each.inbox.is_empty() }
  }
  claim every method { @now >= old @now }
  claim every method except [advance] { @now == old @now }
  claim every method except [set_pace, advance] { @pace == old @pace }
  // A wait that begins stays out of the round, and one that's in it stays there until it ends.
  claim every method except [advance] {
    every name: Text {
      @round.has(name) == ((old @round).has(name) and @activity(name) == (old self).activity(name))
    }
  }
  // Messages come only by `send`, and go only by `receive` or with their recipient.
  claim every method except [send, receive, leave, report_lost] {
    every name: Text { unread(self, name) == unread(old self, name) }
  }
  // A child stays announced until it joins or is reported lost.
  claim every method except [join, report_lost] {
    every name: Text {
      if (old self).activity(name) == :announced { @activity(name) == :announced }
    }
  }

pub spec fn unread(timeline: Timeline, name: Str) -> [Message] {
  if timeline.participants.get(name) is some(each) { each.inbox.into_list() } else { [] }
}

pub spec fn with_message(inbox: [Message], message: Message, place: Place) -> [Message] {
  if place is :back { inbox + [message] } else { [message] + inbox }
}

// Says that only the participant called `name` may have changed, come or gone.
spec fn others_unchanged(before: Timeline, after: Timeline, name: Str) -> Bool {
  every other: Text {
    other == name or after.participants.get(other) == before.participants.get(other)
  }
}

pub fn Timeline.new(start: Moment, is_stopped: Bool = false) -> Timeline {
  claim result.now == start and result.participants.is_empty()
  claim if is_stopped { result.pace == :stop_at(start) } else { result.pace == :free }

  Timeline {
    now: start,
    pace: if is_stopped { :stop_at(start) } else { :free },
    participants: Map(),
  }
}

pub fn Timeline.activity(self, name: Str) -> Activity? {
  claim (result is none) == not @participants.has(name)
  claim if @participants.has(name) { result == @participants[name].activity }

  @participants.get(name)?.activity
}

pub fn Timeline.is_held(self) -> Bool {
  claim result == is_anyone_holding(self)

  @participants.any((_, each) => each.activity.holds_clock())
}

pub fn Timeline.announce(edit self, name: Str) {
  claim fails == (old @participants).has(name)
  claim if fails { identical(self, old self) } else { @activity(name) == :announced }
  claim others_unchanged(old self, self, name)

  if @participants.has(name) { fail Refusal.name_taken }
  @participants[name] = Participant { activity: :announced }
}

pub fn Timeline.report_lost(edit self, name: Str) {
  claim succeeds == ((old self).activity(name) == :announced)
  claim if fails { identical(self, old self) } else { not @participants.has(name) }
  claim others_unchanged(old self, self, name)

  activity = @activity(name) else fail Refusal.unknown_name
  if activity is not :announced { fail Refusal.has_arrived }
  @participants.swap_remove(name)
  @participants_peak.trim_map(edit @participants)
}

// The name may be new or announced. A child gets the messages that were sent before it joined.
pub fn Timeline.join(edit self, name: Str) {
  claim succeeds == ((old self).activity(name) is none | some(:announced))
  claim if fails { identical(self, old self) } else { @activity(name) == :busy }
  claim others_unchanged(old self, self, name)

  edit joiner = @participants.get_or_insert(name, Participant { activity: :announced })
  if joiner.activity is not :announced { fail Refusal.name_taken }
  joiner.activity = :busy
}

pub fn Timeline.leave(edit self, name: Str) {
  require @activity(name) != :announced
  claim not @participants.has(name)
  claim others_unchanged(old self, self, name)

  @participants.swap_remove(name)
  @participants_peak.trim_map(edit @participants)
  @round.swap_remove(name)
}

// Ends any wait, and holds the clock until `leave`.
pub fn Timeline.begin_to_end(edit self, name: Str) {
  require @activity(name) is not (none | some(:announced))
  claim @activity(name) == :ending
  claim others_unchanged(old self, self, name)

  @participants[name].activity = :ending
  @round.swap_remove(name)
}

// A sleep until the present time ends in the next round, so it lets those who are due go first.
pub fn Timeline.sleep(edit self, name: Str, until: Moment) {
  claim succeeds == ((old self).activity(name) == :busy and until >= @now)
  claim if fails { identical(self, old self) } else { @activity(name) == :sleeping(until) }
  claim others_unchanged(old self, self, name)

  @check_is_busy(name)
  if until < @now { fail Refusal.past }
  @participants[name].activity = :sleeping(until)
}

// A participant may act only while it's busy.
pub fn Timeline.check_is_busy(self, name: Str) {
  claim succeeds == (@activity(name) == :busy)

  activity = @activity(name) else fail Refusal.unknown_name
  if activity is not :busy { fail Refusal.not_busy }
}

// Returns true if the recipient was waiting for a message. It's then busy, so the clock stays still
// while the message travels. A sleeper sleeps on.
pub fn Timeline.send(edit self, to: Str, take message: Message, place: Place = :back) -> Bool {
  claim succeeds == ((old self).activity(to) is not (none | some(:ending)))
  claim if fails {
    identical(self, old self)
  } else {
    unread(self, to) == with_message(unread(old self, to), old message, place)
      and result == ((old self).activity(to) is some(:receiving(_)))
      and if result { @activity(to) == :busy } else { @activity(to) == (old self).activity(to) }
  }

  claim others_unchanged(old self, self, to)

  edit recipient = @participants.get(to) else fail Refusal.unknown_name
  if recipient.activity is :ending { fail Refusal.unknown_name }
  was_receiving = recipient.activity is :receiving(_)
  match place {
    :back => recipient.inbox.push_back(message)
    :front => recipient.inbox.push_front(message)
  }

  if was_receiving {
    recipient.activity = :busy
    @round.swap_remove(to)
  }

  was_receiving
}

// Returns the oldest unread message. If there's none, the participant starts to wait for one.
pub fn Timeline.receive(edit self, name: Str, until: Moment?) -> Message? {
  claim succeeds == ((old self).activity(name) == :busy and (until else @now) >= @now)
  claim if fails {
    identical(self, old self)
  } else if result is some(message) {
    unread(old self, name) == [message] + unread(self, name) and @activity(name) == :busy
  } else {
    unread(old self, name).size == 0 and @activity(name) == :receiving(until)
  }

  claim others_unchanged(old self, self, name)

  @check_is_busy(name)
  if until is some(deadline) and deadline < @now { fail Refusal.past }
  edit recipient = @participants[name]
  message = recipient.inbox.pop_front()
  recipient.inbox_peak.trim_queue(edit recipient.inbox)
  if message is none { recipient.activity = :receiving(until) }
  message
}

// Begins a wait that no message ends. It lasts until its deadline, or until `make_due`.
pub fn Timeline.wait(edit self, name: Str, until: Moment?) {
  claim succeeds == ((old self).activity(name) == :busy and (until else @now) >= @now)
  claim if fails { identical(self, old self) } else { @activity(name) == :waiting(until) }
  claim others_unchanged(old self, self, name)

  @check_is_busy(name)
  if until is some(deadline) and deadline < @now { fail Refusal.past }
  @participants[name].activity = :waiting(until)
}

// The wait keeps its place if it's in this round, and otherwise goes in the next.
pub fn Timeline.make_due(edit self, name: Str) {
  require @activity(name) is some(:waiting(_))
  claim @activity(name) == :waiting(@now) and identical(@round, old @round)
  claim others_unchanged(old self, self, name)

  @participants[name].activity = :waiting(@now)
}

// Makes a waiting participant busy again, without waking it.
pub fn Timeline.cancel_wait(edit self, name: Str) {
  require @activity(name) is some(:sleeping(_) | :receiving(_) | :waiting(_))
  claim @activity(name) == :busy
  claim others_unchanged(old self, self, name)

  @participants[name].activity = :busy
  @round.swap_remove(name)
}

// Returns the first name that's left in the round.
fn Timeline.next_in_round(self) -> WakeUp? {
  claim if result is some(next) { next.at == @now and @round.has(next.name) }
  claim every name in @round { result is some(next) and next.name <= name }

  var first: Str? = none
  for name in @round {
    if first is some(next) and next <= name { continue }
    first = name
  }

  WakeUp { at: @now, name: try first }
}

// Returns the earliest wake-up. Of those that tie, it's the one with the first name.
pub fn Timeline.next_wake_up(self) -> WakeUp? {
  claim if result is some(next) { @activity(next.name)?.wake_time() == next.at }
  claim every name, each in @participants {
    if each.activity.wake_time() is some(at) {
      result is some(next) and (next.at < at or (next.at == at and next.name <= name))
    }
  }

  var first: WakeUp? = none
  for name, each in @participants {
    at = each.activity.wake_time() else continue
    if first is some(next) and (next.at < at or (next.at == at and next.name <= name)) { continue }
    first = WakeUp { at, name }
  }

  first
}

fn Timeline.due_at(self, at: Moment) -> Set<Text> {
  claim every name: Text { result.has(name) == (@activity(name)?.wake_time() == at) }

  var due = Set<Text>()
  for name, each in @participants {
    if each.activity.wake_time() == at { due.add(name) }
  }

  due
}

pub fn Timeline.set_pace(edit self, pace: Pace) {
  claim succeeds == ((pace.stop() else @now) >= @now)
  claim if fails { identical(self, old self) } else { @pace == pace }
  claim identical(@participants, old @participants)

  if pace.stop() is some(stop) and stop < @now { fail Refusal.past }
  @pace = pace
}

// If everyone is waiting, wakes the next in the round and returns who that is. If the round is
// over, the next begins at the earliest wake-up, unless a stop comes first. Whoever woke then holds
// the clock, so those who tie take turns.
pub fn Timeline.advance(edit self) -> Text? {
  // Nothing happens while anyone is busy, or a child has yet to join.
  claim every _, each in old @participants {
    if each.activity is :busy | :announced | :ending {
      result is none and identical(self, old self)
    }
  }

  // Whoever wakes had asked for exactly this time, and nobody else is disturbed.
  claim if result is some(woken) {
    (old self).activity(woken)?.wake_time() == @now
      and @activity(woken) == :busy
      and others_unchanged(old self, self, woken)
  }

  claim if result is none {
    identical(@participants, old @participants) and identical(@round, old @round)
  }

  // Whoever wakes has the first name in the round, and the others stay in it.
  claim if result is some(woken) {
    is_in_round(old self, @now, woken) and every name: Text {
      @round.has(name) == (name != woken and is_in_round(old self, @now, name))
        and if @round.has(name) { woken <= name }
    }
  }

  // A stop stays in place, and only a step to the next wake-up turns into one.
  claim if old @pace is :step_once {
    @pace == :stop_at(@now) or (@pace == :step_once and @now == old @now)
  } else {
    @pace == old @pace
  }

  // A step to the next wake-up always wakes someone, if everyone is waiting and anyone has a time.
  claim if old @pace is :step_once and not is_anyone_holding(old self) {
    (result is not none) == has_wake_up(old self)
  }

  // Those who were already due don't use up that step, and it can't end while the clock is held.
  claim if old @pace is :step_once {
    (@pace is :step_once) == (@now == old @now and is_anyone_holding(self))
  }

  // The time moves only to a wake-up or a stop.
  claim @now == old @now or result is not none or (old @pace).stop() == @now

  // With nothing to wake for, only a step to a given time moves it.
  claim if not has_wake_up(old self) and old @pace is not :step_to(_) { @now == old @now }

  // The clock doesn't stall. Unless someone now holds it, every wake-up that's left is after a stop
  // that it has reached, and any step is complete.
  claim is_anyone_holding(self) or is_at_rest(self)

  if @is_held() { return none }
  next = @next_in_round() else @next_wake_up()
  if @pace is :step_once {
    if next is none { @pace = :stop_at(@now) }
    if next is some(first) and first.at > @now { @pace = :stop_at(first.at) }
  }

  if next is some(first) and first.at <= (@pace.stop() else first.at) {
    if @round.is_empty() { @round = @due_at(first.at) }
    @now = first.at
    @round.swap_remove(first.name)
    @participants[first.name].activity = :busy
    return first.name
  }

  match @pace {
    :stop_at(stop) => if next is not none { @now = stop }
    :step_to(stop) => @now = stop
    :free | :step_once => {}
  }

  none
}

// Says that a wait is in the round that's under way or, if that's over, in one that begins at `at`.
spec fn is_in_round(timeline: Timeline, at: Moment, name: Str) -> Bool {
  if timeline.round.is_empty() {
    timeline.activity(name)?.wake_time() == at
  } else {
    timeline.round.has(name)
  }
}

pub spec fn is_anyone_holding(timeline: Timeline) -> Bool {
  any _, each in timeline.participants { each.activity is :busy | :announced | :ending }
}

pub spec fn has_wake_up(timeline: Timeline) -> Bool {
  any _, each in timeline.participants { each.activity.wake_time() is not none }
}

pub spec fn is_at_rest(timeline: Timeline) -> Bool {
  now = timeline.now
  pace = timeline.pace
  pace is not :step_once
    and (pace is not :step_to(_) or pace == :step_to(now))
    and every _, each in timeline.participants {
      if each.activity.wake_time() is some(at) { pace.stop() == now and at > now }
    }
}
