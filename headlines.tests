fn new_trial() -> Trial { Trial.new(["Alpha", "Bravo", "Charlie"], 1) }

test "a trial needs two headlines, and none may be blank" {
  expect Trial.new([], 1) fails :too_few_headlines
  expect Trial.new(["Alpha"], 1) fails :too_few_headlines
  expect Trial.new(["Alpha", each("", " \n", "\u{a0}")], 1) fails :blank_headline
}

test "a reader needs an id" {
  var trial = new_trial()
  expect trial.assign("") fails :no_reader
}

test "new readers are shared evenly, and each keeps their headline" {
  var trial = new_trial()
  first = List.filled_by(3000, i => trial.assign("reader {i}"))
  for headline in ["Alpha", "Bravo", "Charlie"] {
    expect 920 < first.count(choice => choice.headline == headline) < 1080
  }

  for i, choice in first {
    again = trial.assign("reader {i}")
    expect again.headline == choice.headline
    expect again.assignment.is_returning and not choice.assignment.is_returning
  }
}
