test "the latest 10,000 outcomes are remembered, and no more than twice that" {
  var outcomes = Outcomes.new()
  for number in 0..35_000 {
    outcomes.record("p{number}", :left, Moment.epoch())
    if number >= 9999 { expect outcomes.get("p{number - 9999}") == :left }
    expect outcomes.get("p{number - 20_000}") is none
  }
}

test "a name that goes again and again has its last outcome, and pushes out no other" {
  var outcomes = Outcomes.new()
  outcomes.record("once", :left, Moment.epoch())
  for _ in 0..25_000 {
    for outcome in [Outcome.left, :lost] {
      outcomes.record("again", outcome, Moment.epoch())
      expect outcomes.get("again") == outcome and outcomes.get("once") == :left
    }
  }
}

test "no unheard failure is forgotten, and hearing old ones pushes out nothing newer" {
  var outcomes = Outcomes.new()
  for number in 0..=25_000 {
    outcomes.record("p{number}", if number < 25_000 { :killed(9) } else { :left }, Moment.epoch())
  }

  for number in 0..25_000 {
    expect outcomes.unheard.size == 25_000 - number and outcomes.get("p{number}") == :killed(9)
    outcomes.hear("p{number}")
    expect outcomes.get("p{number}") == :killed(9) or number <= 15_000
    expect outcomes.get("p25000") == :left
  }
}
