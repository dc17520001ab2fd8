import random

fn at(seconds: u32) -> Moment { Moment.from_seconds(seconds) }

fn with_members(names: [Str]) -> Timeline {
  var timeline = Timeline.new(at(100))
  for name in names { timeline.join(name) }
  timeline
}

test "the clock jumps only once everyone is waiting" {
  var timeline = with_members(["a", "b"])
  timeline.sleep("a", at(300))
  expect timeline.advance() is none and timeline.now == at(100)

  timeline.sleep("b", at(200))
  expect timeline.advance() == "b" and timeline.now == at(200)
  expect timeline.advance() is none and timeline.now == at(200)

  timeline.leave("b")
  expect timeline.advance() == "a" and timeline.now == at(300)
}

test "ties wake one at a time by name, whoever joined or slept first" {
  var timeline = with_members(["b", "a2", "a10", "Z"])
  for name in ["a2", "Z", "b", "a10"] { timeline.sleep(name, at(200)) }
  for name in ["Z", "a10", "a2", "b"] {
    expect timeline.advance() == name and timeline.now == at(200)
    expect timeline.advance() is none
    timeline.sleep(name, at(300))
  }
}

test "a sleep can end at the present time, but not before it" {
  var timeline = with_members(["a"])
  expect timeline.sleep("a", at(99)) fails :past
  timeline.sleep("a", at(100))
  expect timeline.sleep("a", at(200)) fails :not_busy
  expect timeline.advance() == "a" and timeline.now == at(100)
}

test "a plain step wakes those who are due, goes to the next wake-up and stops there" {
  var timeline = with_members(["due", "next", "later"])
  timeline.sleep("due", at(100))
  timeline.sleep("next", at(200))
  timeline.sleep("later", at(300))
  timeline.set_pace(:step_once)
  expect timeline.advance() == "due" and timeline.now == at(100)

  timeline.leave("due")
  expect timeline.advance() == "next" and timeline.now == at(200)

  timeline.leave("next")
  expect timeline.advance() is none and timeline.now == at(200)
}

const cast: List<Text> = ["a", "b", "c", "d"]

// What a busy program does to let the clock go. It may first send a message, or kill a wait.
data Move { name: Text, sends_to: Text?, kills: Text?, is_sleep: Bool, length: Duration }

// Half of these are waits for the present time.
fn draw_move(edit rng: random.Rng, name: Str) -> Move {
  Move {
    name,
    sends_to: cast.get(rng.below(4 * cast.size)),
    kills: cast.get(rng.below(4 * cast.size)),
    is_sleep: rng.below(2) == 0,
    length: if rng.below(2) == 0 { 0s } else { 1s * (1 + rng.below(2)) },
  }
}

fn Timeline.busy_names(self) -> List<Text> { cast.filter(name => @activity(name) == :busy) }

fn Timeline.is_due(self, name: Str) -> Bool { @activity(name)?.wake_time() == @now }

fn Timeline.disturb(edit self, move: Move) {
  if move.sends_to is some(to) { _ = @send(to, Message { sender: move.name, text: "" }) }
  if move.kills is some(name) and @activity(name) != :busy { @cancel_wait(name) }
}

fn Timeline.let_go(edit self, move: Move) {
  if move.is_sleep { return @sleep(move.name, @now + move.length) }
  while @receive(move.name, @now + move.length) is not none {}
}

test "no program can keep one that's due waiting for more than a round" (seed: u64) {
  var rng = random.new(seed), timeline = with_members(cast)

  // For each participant, the turns that others may still take before its own.
  var turns_ahead = Map<Text, List<Text>>()
  for _ in 0..200 {
    move = draw_move(edit rng, rng.choice(timeline.busy_names()) else panic("the clock stalled"))
    timeline.disturb(move)
    timeline.let_go(move)

    // A wait for the present time also has to let the round that's under way finish.
    under_way = cast.filter(name => move.length == 0s and timeline.is_due(name))
    turns_ahead[move.name] = under_way + cast.filter(name => name < move.name)
    woken = timeline.advance() else continue
    for name in cast.filter(name => timeline.is_due(name)) {
      turn = turns_ahead[name].find(woken) else panic("{woken} went ahead of {name}")
      _ = turns_ahead[name].remove(turn)
    }
  }
}

test "the order of waking doesn't depend on which busy program asked first" (seed: u64) {
  var rng = random.new(seed), one = with_members(cast), other = with_members(cast)
  for _ in 0..100 {
    first = draw_move(edit rng, rng.choice(one.busy_names()) else panic("the clock stalled"))
    one.disturb(first)
    other.disturb(first)
    var moves = one.busy_names().map(name => draw_move(edit rng, name))
    woken = one.wait_in_order(moves)
    rng.shuffle(edit moves)
    expect other.wait_in_order(moves) == woken and other.now == one.now
  }
}

// Returns who woke. As in the hub, the clock may move after each request.
fn Timeline.wait_in_order(edit self, moves: [Move]) -> List<Text> {
  var woken = List<Text>()
  for move in moves {
    @let_go(move)
    if @advance() is some(name) { woken.push(name) }
  }

  woken
}
