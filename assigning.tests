import ./tests/helpers { new_trial, shares, show_to_crowd, start }

test "a reader needs an id" {
  var trial = new_trial(["A", "B", "C"])
  expect trial.assign("") fails :no_reader
}

test "new readers are shared evenly, and each keeps their headline" {
  var trial = new_trial(["A", "B", "C"])
  first = List.filled_by(3000, i => trial.assign("reader {i}"))
  for headline in ["A", "B", "C"] {
    expect 920 < first.count(choice => choice.headline == headline) < 1080
  }

  for i, choice in first {
    expect trial.assign("reader {i}") == choice
    _ = trial.record_view(choice.assignment, 1, start)
    again = trial.assign("reader {i}")
    expect again.headline == choice.headline
    expect again.assignment.is_returning and not choice.assignment.is_returning
  }
}

test "no two of many readers are taken for one, though their ids differ only at one end" {
  var trial = new_trial(["A", "B", "C"])
  same = "x".repeat(100)
  for reader in 0..150_000 {
    expect trial.assign("{same}{reader}").assignment.newcomer == 2 * reader + 1
    expect trial.assign("{reader}{same}").assignment.newcomer == 2 * reader + 2
  }
}

test "a reader stays new until a view of theirs is recorded, and only that view weighs" {
  var trial = new_trial(["A", "B", "C"])
  (ann, bob, again) = (trial.assign("ann"), trial.assign("bob"), trial.assign("ann"))
  expect again == ann and not ann.assignment.is_returning
  expect (ann.assignment.newcomer, bob.assignment.newcomer) == (1, 2)

  _ = trial.record_view(ann.assignment, 1, start)
  _ = trial.record_view(again.assignment, 2, start)
  third = trial.assign("ann")
  expect third.assignment.is_returning and third.headline == ann.headline

  _ = trial.review(start + 2m)
  version = ann.assignment.version
  expect trial.standings()[version].counts.views == 2
  expect trial.versions[version].tally.groups
    == Map.of_pairs([(tally.Group { position: 1, round: 0 }, Counts { views: 1 })])
}

test "a rewording makes returning readers of its own version's unseen ones, and of no others" {
  var trial = new_trial(["A", "B", "C"], seed: 4)
  (ann, bob) = (trial.assign("ann").assignment, trial.assign("bob").assignment)
  expect ann.version != bob.version
  trial.reword(ann.version, "Better", start)

  for _ in 0..2 {
    again = trial.assign("ann")
    expect again.headline == "Better"
    expect again.assignment == Assignment { ..ann, revision: 1, is_returning: true, newcomer: 0 }
    expect trial.assign("bob").assignment == bob and not bob.is_returning
  }

  // Bob's view weighs in the round that the rewording ended.
  _ = trial.record_view(trial.assign("bob").assignment, 1, start)
  _ = trial.review(start + 2m)
  expect trial.versions[bob.version].tally.groups.keys() == [tally.Group { position: 1, round: 0 }]
}

test "only a dropped version's readers move, and then they stay put" {
  var trial = new_trial(["A", "B", "C"])
  visits = show_to_crowd(edit trial, "early", [20, 23, 1], start)
  expect trial.review(start + 2m) == Review { dropped: [2], verdict: :running }
  expect trial.standings()[1].share > 0.7

  for first in visits {
    version = first.choice.assignment.version
    now_given = trial.assign(first.reader).assignment.version
    expect if version == 2 { now_given != 2 } else { now_given == version }
    expect trial.assign(first.reader).assignment.version == now_given
  }
}

test "an unseen reader is a returning one once their version is dropped, or there's a verdict" {
  var trial = new_trial(["A", "B", "C"])
  unseen = List.filled_by(30, reader => trial.assign("unseen {reader}").assignment)
  expect unseen.any(first => first.version == 2)
  _ = show_to_crowd(edit trial, "early", [20, 20, 1], start)
  expect trial.review(start + 2m) == Review { dropped: [2], verdict: :running }
  for _ in 0..2 {
    for reader, first in unseen {
      again = trial.assign("unseen {reader}").assignment
      expect if first.version == 2 { again.is_returning } else { again == first }
    }
  }

  expect trial.review(start + 1h).verdict is :draw(_)
  for reader, _ in unseen {
    again = trial.assign("unseen {reader}").assignment
    expect again.is_returning and again.newcomer == 0
  }
}

test "after a draw, returning readers keep their headline and new ones get the leader" {
  var trial = new_trial(["A", "B", "C"])
  visits = show_to_crowd(edit trial, "early", [20, 21, 20], start)
  expect trial.review(start + 1h - 1us).verdict == :running
  expect trial.review(start + 1h) == Review { dropped: [], verdict: :draw(1) }
  expect shares(trial) == [0.0, 1.0, 0.0]

  for number, first in visits {
    expect trial.assign(first.reader).assignment.version == first.choice.assignment.version
    expect trial.assign("late {number}").headline == "B"
  }

  expect trial.readers.count() == visits.size
}
