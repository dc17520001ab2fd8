fn at(seconds: u32) -> Moment { Moment.from_seconds(seconds) }

fn with_members(names: [Str]) -> Timeline {
  var timeline = Timeline.new(at(100))
  for name in names { timeline.join(name) }
  timeline
}

test "the clock jumps only once everyone is waiting" {
  var timeline = with_members(["a", "b"])
  timeline.sleep("a", at(300))
  expect timeline.advance() is none and timeline.now == at(100)

  timeline.sleep("b", at(200))
  expect timeline.advance() == "b" and timeline.now == at(200)
  expect timeline.advance() is none and timeline.now == at(200)

  timeline.leave("b")
  expect timeline.advance() == "a" and timeline.now == at(300)
}

test "ties wake one at a time by name, whoever joined or slept first" {
  var timeline = with_members(["b", "a2", "a10", "Z"])
  for name in ["a2", "Z", "b", "a10"] { timeline.sleep(name, at(200)) }
  for name in ["Z", "a10", "a2", "b"] {
    expect timeline.advance() == name and timeline.now == at(200)
    expect timeline.advance() is none
    timeline.sleep(name, at(300))
  }
}

test "a sleep can end at the present time, but not before it" {
  var timeline = with_members(["a"])
  expect timeline.sleep("a", at(99)) fails :past
  timeline.sleep("a", at(100))
  expect timeline.sleep("a", at(200)) fails :not_busy
  expect timeline.advance() == "a" and timeline.now == at(100)
}

test "a plain step wakes those who are due, goes to the next wake-up and stops there" {
  var timeline = with_members(["due", "next", "later"])
  timeline.sleep("due", at(100))
  timeline.sleep("next", at(200))
  timeline.sleep("later", at(300))
  timeline.set_pace(:step_once)
  expect timeline.advance() == "due" and timeline.now == at(100)

  timeline.leave("due")
  expect timeline.advance() == "next" and timeline.now == at(200)

  timeline.leave("next")
  expect timeline.advance() is none and timeline.now == at(200)
}
