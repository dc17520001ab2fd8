test "the latest 10,000 outcomes are remembered, and no more than twice that" {
  var outcomes = Outcomes.new()
  for number in 0..35_000 {
    outcomes.record("p{number}", :left, Moment.epoch())
    outcomes.forget_old()
    if number >= 9999 { expect outcomes.get("p{number - 9999}") == :left }
    expect outcomes.get("p{number - 20_000}") is none
  }
}

test "a name that goes again and again has its last outcome, and pushes out no other" {
  var outcomes = Outcomes.new()
  outcomes.record("once", :left, Moment.epoch())
  for _ in 0..25_000 {
    for outcome in [Outcome.left, :lost] {
      outcomes.record("again", outcome, Moment.epoch())
      outcomes.forget_old()
      expect outcomes.get("again") == outcome and outcomes.get("once") == :left
    }
  }
}

test "no unheard failure is forgotten, and hearing old ones pushes out nothing newer" {
  var outcomes = Outcomes.new()
  for number in 0..=25_000 {
    outcomes.record("p{number}", if number < 25_000 { :killed(9) } else { :left }, Moment.epoch())
    outcomes.forget_old()
  }

  for number in 0..25_000 {
    expect outcomes.unheard.size == 25_000 - number
    outcomes.hear("p{number}")
    outcomes.forget_old()
    expect outcomes.get("p{number}") == :killed(9) and outcomes.get("p25000") == :left
  }
}
