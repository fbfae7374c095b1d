// Naming the version that a reader last saw, in an alert or on the page.
import /core/tally { Counts }
import /core/views { Assignment }
import /headlines { Choice, Review, Trial }
import ./helpers { new_trial, restarted, shares, show, show_to_crowd, start }

fn returning(trial: Trial, headline: Str, version: Int, revision: Int = 0) -> Choice {
  Choice {
    headline,
    assignment: Assignment { version, revision, is_returning: true, newcomer: 0, trial: trial.id },
  }
}

// Shows "A", "B" and "C" to 3,600 readers, and drops "C". Returns the ids of those who had it.
fn drop_c(edit trial: Trial) -> List<Text> {
  visits = show_to_crowd(edit trial, "early", [100, 100, 0], start)
  expect trial.review(start + 2m) == Review { dropped: [2], verdict: :running }
  visits.filter(visit => visit.choice.headline == "C").map(visit => visit.reader)
}

test "readers get the named version as returning readers, and keep it if it isn't named again" {
  var trial = new_trial(["A", "B", "C"])
  b = returning(trial, "B", 1)
  for reader in 0..3000 { expect trial.assign_from_alert("{reader}", 1) == b }
  for reader in 0..3000 {
    expect trial.assign("{reader}") == b
    expect trial.assign_from_alert("{reader}", 1) == b
  }

  expect shares(trial) == List.filled(3, 1.0 / 3.0)
}

test "their views count in the standings and toward the minimum, but don't weigh" {
  var trial = new_trial(["A", "B"])
  for reader in 0..3000 {
    choice = trial.assign_from_alert("{reader}", reader / 1500)
    _ = show(edit trial, choice.assignment, start, stays: choice.headline == "B")
  }

  expect trial.review(start + 2m) == Review { dropped: [], verdict: :running }
  expect shares(trial) == [0.5, 0.5]
  expect trial.standings().map(standing => standing.counts)
    == [Counts { views: 1500 }, Counts { views: 1500, clicks: 1500, successes: 1500 }]
  expect trial.review(start + 1h) == Review { dropped: [], verdict: :draw(0) }
}

test "a view of a page that was prefetched before a version was named doesn't weigh" {
  var trial = new_trial(["A", "B"])
  prefetched = List.filled_by(3000, reader => trial.assign("{reader}"))
  for reader, first in prefetched {
    version = first.assignment.version
    expect trial.assign_from_alert("{reader}", version) == returning(trial, first.headline, version)
  }

  for first in prefetched {
    _ = show(edit trial, first.assignment, start, stays: first.headline == "B")
  }

  expect trial.review(start + 2m) == Review { dropped: [], verdict: :running }
  expect shares(trial) == [0.5, 0.5]
  expect trial.standings().sum(standing => standing.counts.views) == 3000
}

test "a first view from before a version was named still weighs" {
  var trial = new_trial(["A", "B"])
  for visit in show_to_crowd(edit trial, "early", [0, 100], start, size: 3000) {
    _ = trial.assign_from_alert(visit.reader, 0)
  }

  expect trial.review(start + 2m).verdict == :winner(1)
}

test "a reader gets the named version's present words" {
  var trial = new_trial(["A", "B"])
  expect trial.assign_from_alert("ann", 0) == returning(trial, "A", 0)
  trial.reword(0, "X", start)
  expect trial.assign("ann") == returning(trial, "X", 0, revision: 1)
  expect trial.assign_from_alert("bob", 0) == returning(trial, "X", 0, revision: 1)
}

test "if the named version was dropped, readers are shared among the rest, and then stay put" {
  var trial = new_trial(["A", "B", "C"])
  _ = drop_c(edit trial)
  (a, b) = (returning(trial, "A", 0), returning(trial, "B", 1))
  given = List.filled_by(2000, reader => trial.assign_from_alert("{reader}", 2))
  expect given.all(choice => choice == a or choice == b)
  expect (F64(given.count(choice => choice == a)) / 2000.0 - shares(trial)[0]).abs() < 0.04
  for reader, choice in given {
    expect trial.assign_from_alert("{reader}", 2) == choice
    expect trial.assign("{reader}") == choice
  }
}

test "a named version doesn't move a reader off a headline that's still in the trial, seen or not" {
  var trial = new_trial(["A", "B"])
  first = if each(true, false) { trial.assign("ann") } else { trial.assign_from_alert("ann", 1) }
  if each(true, false) { _ = show(edit trial, first.assignment, start) }
  kept = returning(trial, first.headline, first.assignment.version)
  expect trial.assign_from_alert("ann", 1 - first.assignment.version) == kept
  expect trial.assign("ann") == kept
}

test "a reader whose own version has been dropped gets the named one" {
  var trial = new_trial(["A", "B", "C"])
  for reader in drop_c(edit trial) {
    expect trial.assign_from_alert(reader, 1) == returning(trial, "B", 1)
    expect trial.assign(reader) == returning(trial, "B", 1)
  }
}

test "naming a dropped version doesn't send a reader back to its words, when another takes them" {
  var trial = new_trial(["A", "B", "C"])
  visits = show_to_crowd(edit trial, "early", [0, 100, 100], start, size: 4500)
  expect trial.review(start + 2m) == Review { dropped: [0], verdict: :running }
  readers = visits.filter(visit => visit.choice.headline == "A").map(visit => visit.reader)
  moved_to = readers.map(reader => trial.assign_from_alert(reader, 0).headline)
  expect Set.of(moved_to) == Set.of(["B", "C"])

  trial.reword(1, "A", start + 2m)
  (a, c) = (returning(trial, "A", 1, revision: 1), returning(trial, "C", 2))
  for at, reader in readers {
    expect trial.assign_from_alert(reader, 0) == if moved_to[at] == "C" { c } else { a }
  }

  expect trial.standings()[0].is_dropped
}

test "a version that the trial never had is refused, after an empty id, and changes nothing" {
  var trial = new_trial(["A", "B"])
  _ = trial.assign("unseen")
  before = trial.save(start)
  for version in [2, -1, Int.min_value(), Int.max_value()] {
    expect trial.assign_from_alert("ann", version) fails :unknown_version
    expect trial.assign_from_alert("unseen", version) fails :unknown_version
  }

  expect trial.assign_from_alert("", each(0, 2)) fails :no_reader
  expect trial.save(start) == before
  expect not trial.assign("ann").assignment.is_returning
}

test "after the verdict a named version is ignored, unless the trial never had it" {
  var trial = new_trial(["A", "B"])
  _ = show_to_crowd(edit trial, "early", [0, 0], start, size: 3000)
  _ = trial.assign_from_alert("cy", 1)
  expect trial.review(start + 1h).verdict == :draw(0)

  before = trial.save(start + 1h)
  expect trial.assign_from_alert("bob", 2) fails :unknown_version
  bob = trial.assign_from_alert("bob", 1)
  expect bob.headline == "A" and bob == trial.assign("someone new")
  expect trial.assign_from_alert("cy", 0) == returning(trial, "B", 1)
  expect trial.save(start + 1h) == before
}

test "a restored trial knows whom a version was named for, and who's still new" {
  var trial = new_trial(["A", "B"])
  view = trial.record_view(trial.assign_from_alert("ann", 1).assignment, 1, start)
  bob = trial.assign("bob")
  trial = restarted(trial, start)

  expect trial.assign("ann") == returning(trial, "B", 1)
  expect trial.report(view, :stayed, start) == :recorded
  expect not bob.assignment.is_returning
  expect trial.assign("bob")
    == Choice { ..bob, assignment: Assignment { ..bob.assignment, trial: trial.id } }
  _ = trial.record_view(bob.assignment, 1, start)
  expect trial.assign("bob").assignment.is_returning
}
