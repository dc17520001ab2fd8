// What a tester sees of the clock. It crosses the socket as JSON.
import json { Json }
import time

pub data Status {
  now: Moment,
  stop: Moment?,
  held_by: List<Text>,
  participants: List<Entry>,          // in order of name
  failures: List<FailureEntry> = [],  // those that are unheard, in order of name
}

pub type State = announced | busy | sleeping | receiving | waiting

pub data Entry {
  name: Text,
  state: State,
  waits_for: Text? = none,
  until: Moment? = none,
  held_ms: Int? = none,  // how long it has been holding the clock, in real time
  pid: Int? = none,
  announced_by: Text? = none,
  unread: Int = 0,
}

pub data FailureEntry { name: Text, at: Moment, outcome: Text }

Status is Json { omits_defaults = true }
FailureEntry is Json
Entry is Json { waits_for as "for" }

// Passes `add` what `json.encode` would return, with no more than one participant at a time.
pub fn Status.encode_in_parts<E>(self, add: fn(Str) fails E) {
  add("\{\"now\":{json.encode(@now)},")
  if @stop is some(stop) { add("\"stop\":{json.encode(stop)},") }
  add(`"held_by":`)
  encode_list(@held_by, add)
  add(`,"participants":`)
  encode_list(@participants, add)
  if not @failures.is_empty() {
    add(`,"failures":`)
    encode_list(@failures, add)
  }

  add("}")
}

fn encode_list<T: Json, E>(items: [T], add: fn(Str) fails E) {
  add("[")
  for index, item in items {
    if index > 0 { add(",") }
    add(json.encode(item))
  }

  add("]")
}

pub fn Status.describe(self) -> Text {
  var lines = "{time.format(@now)}, {@describe_clock()}"
  if @stop is some(stop) and stop > @now { lines.add("\nstops at {time.format(stop)}") }
  for entry in @participants { lines.add("\n  {entry.name}: {entry.describe()}") }
  for failure in @failures {
    lines.add("\n  {failure.name}: failed at {time.format(failure.at)}, {failure.outcome}")
  }

  lines
}

fn Status.describe_clock(self) -> Text {
  is_stopped = @stop == @now
  if @held_by.is_empty() {
    return if is_stopped { "stopped" } else { "with no wake-up to jump to" }
  }

  "{if is_stopped { "stopped and " } else { "" }}held by {@held_by.join(", ")}"
}

table describe_state(state: State) -> Str {
  :announced => "yet to join"
  :busy      => "busy"
  :sleeping  => "asleep"
  :receiving => "waiting for a message"
  :waiting   => "waiting"
}

fn Entry.describe(self) -> Text {
  var words: Text = describe_state(@state)
  if @waits_for is some(target) { words.add(" for {target} to end") }
  if @until is some(until) { words.add(" until {time.format(until)}") }
  if @held_ms is some(ms) {
    words.add(" for {time.format_duration(Duration.from_ms(ms))}")
  }

  if @pid is some(pid) { words.add(", pid {pid}") }
  if @announced_by is some(parent) { words.add(", announced by {parent}") }
  if @unread > 0 { words.add(", {@unread} unread") }
  words
}

test "the holders come first, and then a line for each participant and each failure" {
  now = Moment.epoch()
  status = Status {
    now,
    stop: now + 2h,
    held_by: ["a", "b"],
    participants: [
      Entry { name: "a", state: :busy, held_ms: 61_500, pid: 77 },
      Entry { name: "b", state: :announced, held_ms: 20, announced_by: "a", unread: 2 },
      Entry { name: "c", state: :sleeping, until: now + 1h },
      Entry { name: "d", state: :receiving },
      Entry { name: "e", state: :waiting, waits_for: "c" },
      Entry { name: "f", state: :waiting, waits_for: "c", until: now + 1h },
    ],
    failures: [FailureEntry { name: "coach", at: now, outcome: "killed 11" }],
  }

  expect status.describe() == """
    1970-01-01T00:00:00.000Z, held by a, b
    stops at 1970-01-01T02:00:00.000Z
      a: busy for 1m1.5s, pid 77
      b: yet to join for 20ms, announced by a, 2 unread
      c: asleep until 1970-01-01T01:00:00.000Z
      d: waiting for a message
      e: waiting for c to end
      f: waiting for c to end until 1970-01-01T01:00:00.000Z
      coach: failed at 1970-01-01T00:00:00.000Z, killed 11
    """
}
