// How each name went, how long that's remembered, and which failures nobody has heard of.
import sha256
import ./peak { Peak }

const remembered_count = 10_000

pub type Outcome =
  | exited(code: u8)
  | killed(signal: u8)
  | unknown  // A spawned program ended, and its keeper never said how.
  | lost
  | left

pub fn Outcome.describe(self) -> Text {
  match self {
    :exited(code) => "exited {code}"
    :killed(signal) => "killed {signal}"
    :unknown => "unknown"
    :lost => "lost"
    :left => "left"
  }
}

pub fn parse_outcome(words: [Str]) -> Outcome? {
  match words {
    ["exited", code] => :exited(try u8.of(try code.to_int()))
    ["killed", signal] => :killed(try u8.of(try signal.to_int()))
    ["unknown"] => :unknown
    ["lost"] => :lost
    ["left"] => :left
    else => none
  }
}

pub fn Outcome.is_success(self) -> Bool { self is :exited(0) | :left }

// A lost child is neither a success nor a failure.
pub fn Outcome.is_failure(self) -> Bool {
  claim result == (self is :killed(_) | :unknown or (self is :exited(code) and code != 0))

  match self {
    :exited(0) | :lost | :left => false
    :exited(_) | :killed(_) | :unknown => true
  }
}

pub data Failure { at: Moment, outcome: Outcome }

// Stands for a name that has gone. The names themselves would lie scattered over the memory that
// the departed had used, and keep most of that from being used again.
type Digest = [u8; 32]

fn digest(name: Str) -> Digest { sha256.sha256(name) }

// The latest outcome of each name, in two generations, so that the older can be dropped whole.
pub type Outcomes {
  recent: Map<Digest, Outcome> = Map(),
  older: Map<Digest, Outcome> = Map(),
  pub readonly unheard: Map<Text, Failure> = Map(),
  unheard_peak: Peak = Peak.new(),
}

pub fn Outcomes.new() -> Outcomes {
  claim result.unheard.is_empty()

  Outcomes {}
}

pub fn Outcomes.get(self, name: Str) -> Outcome? {
  claim if @unheard.get(name) is some(failure) { result == failure.outcome }

  key = digest(name)
  @unheard.get(name)?.outcome else @recent.get(key) else @older.get(key)
}

pub fn Outcomes.record(edit self, name: Str, outcome: Outcome, at: Moment) {
  require not @unheard.has(name)
  claim @get(name) == outcome
  claim @unheard.get(name)
    == if outcome.is_failure() { some(Failure { at, outcome }) } else { none }
  claim every other: Text {
    other == name or @unheard.get(other) == (old @unheard).get(other)
  }

  if @recent.size >= remembered_count { @older = replace(edit @recent, Map()) }
  @recent[digest(name)] = outcome
  if outcome.is_failure() { @unheard[name] = Failure { at, outcome } }
}

// Marks the name's failure as heard, which frees the name. It's then remembered only as long as any
// other outcome, so an old one is forgotten at once.
pub fn Outcomes.hear(edit self, name: Str) {
  claim not @unheard.has(name)
  claim every other: Text {
    other == name or @unheard.get(other) == (old @unheard).get(other)
  }

  @unheard.swap_remove(name)
  @unheard_peak.trim_map(edit @unheard)
}
