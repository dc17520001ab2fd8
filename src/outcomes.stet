// How each name went, and how long that's remembered.

const remembered_count = 10_000

pub type Outcome =
  | exited(code: u8)
  | killed(signal: u8)
  | unknown  // A spawned program ended, and its keeper never said how.
  | lost
  | left

pub fn Outcome.describe(self) -> Text {
  match self {
    :exited(code) => "exited {code}"
    :killed(signal) => "killed {signal}"
    :unknown => "unknown"
    :lost => "lost"
    :left => "left"
  }
}

pub fn parse_outcome(words: [Str]) -> Outcome? {
  match words {
    ["exited", code] => :exited(try u8.of(try code.to_int()))
    ["killed", signal] => :killed(try u8.of(try signal.to_int()))
    ["unknown"] => :unknown
    ["lost"] => :lost
    ["left"] => :left
    else => none
  }
}

pub fn Outcome.is_success(self) -> Bool { self is :exited(0) | :left }

// The latest outcome of each name, in two generations, so that the older can be dropped whole.
pub type Outcomes { recent: Map<Text, Outcome> = Map(), older: Map<Text, Outcome> = Map() }

pub fn Outcomes.new() -> Outcomes { Outcomes {} }

pub fn Outcomes.get(self, name: Str) -> Outcome? { @recent.get(name) else @older.get(name) }

pub fn Outcomes.record(edit self, name: Str, outcome: Outcome) {
  claim @get(name) == outcome
  claim every other: Text { other == name or @get(other) == (old self).get(other) }

  @recent[name] = outcome
}

pub fn Outcomes.forget_old(edit self) {
  if @recent.size >= remembered_count { @older = replace(edit @recent, Map()) }
}

test "the latest 10,000 outcomes are remembered, and no more than twice that" {
  var outcomes = Outcomes.new()
  for number in 0..35_000 {
    outcomes.record("p{number}", :left)
    outcomes.forget_old()
    if number >= 9999 { expect outcomes.get("p{number - 9999}") == :left }
    expect outcomes.get("p{number - 20_000}") is none
  }
}

test "a name that goes again and again has its last outcome, and pushes out no other" {
  var outcomes = Outcomes.new()
  outcomes.record("once", :left)
  for _ in 0..25_000 {
    for outcome in [Outcome.left, :lost] {
      outcomes.record("again", outcome)
      outcomes.forget_old()
      expect outcomes.get("again") == outcome and outcomes.get("once") == :left
    }
  }
}
