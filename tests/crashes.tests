// Restores trials as after a crash.
import /core/settings { Settings }
import /headlines { Review, Trial }
import ./helpers { crashed, new_trial, restarted, shares, show, show_to_crowd, start }

const no_news = Review { dropped: [], verdict: :running }

test "waiting views weigh after any other restore" {
  var trial = new_trial(["A", "B"])
  _ = show_to_crowd(edit trial, "early", [0, 100], start, size: 3000)
  trial = restarted(trial, start)
  expect trial.review(start + 2m) == Review { dropped: [0], verdict: :winner(1) }
}

test "views that were waiting at a crash take reports and are counted, but only later ones weigh" {
  var trial = new_trial(["A", "B"])
  visits = show_to_crowd(edit trial, "early", [0, 100], start, size: 3000)
  trial = crashed(trial, start)
  if each(false, true) { trial = restarted(trial, start) }

  of_a = visits.first_where(visit => visit.choice.headline == "A") else panic("about half are")
  expect trial.report(of_a.view, :stayed, start) == :recorded
  expect trial.review(start + 2m) == no_news
  expect shares(trial) == [0.5, 0.5]
  (a, b) = (trial.standings()[0].counts, trial.standings()[1].counts)
  expect a.views + b.views == 3000 and a.successes == 1 and b.successes == b.views

  for visit in visits {
    choice = trial.assign(visit.reader)
    expect choice.headline == visit.choice.headline and choice.assignment.is_returning
  }

  _ = show_to_crowd(edit trial, "late", [100, 0], start + 2m, size: 3000)
  expect trial.review(start + 4m) == Review { dropped: [1], verdict: :winner(0) }
}

test "views that had been counted before the save still weigh after a crash" {
  var trial = new_trial(["A", "B"])
  visits = show_to_crowd(edit trial, "early", [0, 100], start, size: 3000)
  _ = trial.record_view(trial.assign(visits[0].reader).assignment, 1, start + 3m)
  trial = crashed(trial, start + 3m)
  expect trial.review(start + 3m) == Review { dropped: [0], verdict: :winner(1) }
}

test "a view is still waiting if no call has come since its window passed" {
  var trial = new_trial(["A", "B"])
  _ = show_to_crowd(edit trial, "early", [0, 100], start, size: 3000)
  trial = crashed(trial, start + 3m)
  expect trial.review(start + 3m) == no_news
}

test "a reader who had no view before the save is still new after a crash" {
  var trial = new_trial(["A", "B"])
  ann = trial.assign("ann").assignment
  trial = crashed(trial, start)
  _ = trial.record_view(ann, 1, start)
  _ = trial.review(start + 2m)
  expect trial.versions[ann.version].tally.groups.values().sum(counts => counts.views) == 1
}

test "a trial that crashes in every report window learns nothing, and ends in a draw" {
  var trial = new_trial(["A", "B"], Settings { time_limit: 6m })
  for minutes in [0, 2, 4] {
    now = start + minutes * 1m
    expect trial.review(now) == no_news
    _ = show_to_crowd(edit trial, "at {minutes}", [0, 100], now, size: 3000)
    trial = crashed(trial, now + 1m)
  }

  expect trial.review(start + 6m) == Review { dropped: [], verdict: :draw(0) }
}

test "a reader who's met after a verdict has no number, so a crash that loses it refuses their view" {
  var trial = new_trial(["A", "B"])
  _ = show_to_crowd(edit trial, "early", [0, 100], start, size: 3000)
  save = trial.save(start)
  expect trial.review(start + 2m).verdict == :winner(1)

  before = trial.standings()[1].counts
  bob = trial.assign("bob")
  _ = show(edit trial, bob.assignment, start + 2m, stays: true)
  expect bob.headline == "B" and not bob.assignment.is_returning and bob.assignment.newcomer == 0
  expect trial.assign("bob") == bob
  _ = trial.review(start + 4m)
  after = trial.standings()[1].counts
  expect (after.views, after.successes) == (before.views + 1, before.successes + 1)

  trial = Trial.restore(save, 1, start + 4m, is_after_crash: true)
  expect trial.record_view(bob.assignment, 1, start + 4m) fails :unknown_newcomer
  expect trial.review(start + 4m + 1h).verdict == :draw(0)
  _ = trial.record_view(bob.assignment, 1, start + 4m + 1h)
}

test "a crash that loses a drop gives a reader who was moved their first headline again" {
  var trial = new_trial(["A", "B", "C"])
  visits = show_to_crowd(edit trial, "early", [100, 100, 0], start, size: 4500)
  save = trial.save(start)
  expect trial.review(start + 2m) == Review { dropped: [2], verdict: :running }
  of_c = visits.first_where(visit => visit.choice.headline == "C") else panic("about a third are")
  moved = trial.assign_from_alert(of_c.reader, 2)
  _ = show(edit trial, moved.assignment, start + 2m)
  expect moved.headline is "A" | "B"

  trial = Trial.restore(save, 1, start + 2m, is_after_crash: true)
  again = trial.assign_from_alert(of_c.reader, moved.assignment.version)
  expect again.headline == "C" and again.assignment.is_returning
  expect trial.review(start + 4m) == no_news
}
