import ./tests/helpers { new_trial, shares, show_to_crowd, start }

test "a trial needs two headlines, and none may be blank" {
  expect new_trial([]) fails :too_few_headlines
  expect new_trial(["A"]) fails :too_few_headlines
  expect new_trial(["A", each("", " \n", "\u{a0}")]) fails :blank_headline
}

test "a headline of zero-width characters is blank" {
  invisible = each("\u{200b}", "\u{feff}", " \u{2060}\u{a0}")
  expect new_trial(["A", invisible]) fails :blank_headline
  var trial = new_trial(["A", "B", "C"])
  expect trial.reword(0, invisible, start) fails :blank_headline
  trial.reword(0, "{invisible}Better", start)
}

test "a headline of control characters is blank" {
  invisible = each("\u{0}", "\u{1b} \u{200b}\u{9f}")
  expect new_trial(["A", invisible]) fails :blank_headline
  var trial = new_trial(["A", "B", "C"])
  before = trial.standings()
  expect trial.reword(0, invisible, start) fails :blank_headline
  expect trial.standings() == before
}

test "a headline with anything to see in it is kept exactly as given" {
  headline = each("a\u{0}b", "\u{0} \u{a1}\u{7f}\n")
  var started = new_trial([headline, "B"]), reworded = new_trial(["A", "B", "C"])
  reworded.reword(0, headline, start)
  expect List.filled_by(20, reader => started.assign("{reader}").headline).has(headline)
  expect List.filled_by(20, reader => reworded.assign("{reader}").headline).has(headline)
}

test "other invisible characters aren't blank, and readers get just those" {
  var trial = new_trial(["\u{200e}", "B"])
  trial.reword(1, "\u{ad}", start)
  expect Set.of(List.filled_by(20, reader => trial.assign("{reader}").headline))
    == Set.of(["\u{200e}", "\u{ad}"])
}

test "a trial can't start with two headlines that are the same, character for character" {
  expect new_trial(["A", "B", "A"]) fails :twin_headline
  _ = new_trial(["A", "a", "A ", "\u{e9}", "e\u{301}"])
}

test "twins are the last reason to refuse a trial" {
  expect new_trial([" ", " "]) fails :blank_headline
  expect new_trial(["A", "A", " "]) fails :blank_headline
  expect new_trial(["A", "A"], Settings { time_limit: 0s }) fails :bad_time_limit
}

test "a setting that's out of range is refused by name" {
  nan = 0.0 / 0.0
  (settings, problem) = each(
    (Settings { min_views: 0 }, Problem.bad_min_views),
    (Settings { report_window: 0s }, Problem.bad_report_window),
    (Settings { risk: 0.0 }, Problem.bad_risk),
    (Settings { risk: 1.0 }, Problem.bad_risk),
    (Settings { risk: nan }, Problem.bad_risk),
    (Settings { draw_margin: -0.1 }, Problem.bad_draw_margin),
    (Settings { draw_margin: nan }, Problem.bad_draw_margin),
    (Settings { draw_margin: F64.infinity() }, Problem.bad_draw_margin),
    (Settings { time_limit: 0s }, Problem.bad_time_limit),
  )

  expect find_problem(settings) == problem
  expect new_trial(["A", "B"], settings) fails _
}

test "each seed gives a trial its own view ids" {
  ids = List.filled_by(1000, seed => {
    var trial = new_trial(["A", "B"], seed: u64(seed))
    trial.record_view(trial.assign("ann").assignment, 1, start)
  })

  expect Set.of(ids).size == ids.size
}

test "each seed gives a trial its own id, whichever of its bits differ" {
  shift = each(0, 54)
  ids = List.filled_by(1000, seed => {
    var trial = new_trial(["A", "B"], seed: u64(seed) << shift)
    trial.assign("ann").assignment.trial
  })

  expect Set.of(ids).size == ids.size
}

test "a view and its success are counted together, once its window has passed" {
  var trial = new_trial(["A", "B", "C"])
  assignment = trial.assign("ann").assignment
  stayed = trial.record_view(assignment, 1, start)
  left = trial.record_view(assignment, 1, start)
  late = trial.record_view(assignment, 1, start)
  expect trial.report(stayed, :stayed, start + 30s) == :recorded
  expect trial.report(stayed, :stayed, start + 31s) == :repeated
  expect trial.report(left, :left, start + 2m - 1us) == :recorded
  expect trial.standings()[assignment.version].counts == Counts {}

  expect trial.report(late, :stayed, start + 2m) == :too_late
  expect trial.standings()[assignment.version].counts
    == Counts { views: 3, clicks: 2, successes: 1 }
}

test "a returning reader's views count in the standings" {
  var trial = new_trial(["A", "B", "C"])
  first = trial.assign("ann")
  var view = trial.record_view(first.assignment, 1, start)
  for visit in 1..=2 {
    again = trial.assign("ann")
    expect again.headline == first.headline
    view = trial.record_view(again.assignment, 1, start + visit * 10s)
  }

  expect trial.report(view, :stayed, start + 50s) == :recorded
  expect trial.report(view, :stayed, start + 51s) == :repeated
  _ = trial.review(start + 20s + 2m)
  expect trial.standings()[first.assignment.version].counts
    == Counts { views: 3, clicks: 1, successes: 1 }
}

test "a view of a wording that the trial never had is refused" {
  var trial = new_trial(["A", "B", "C"])
  (version, revision) = each((-1, 0), (3, 0), (0, 1), (0, -1))
  assignment = Assignment { version, revision, is_returning: false, trial: trial.id }
  expect trial.record_view(assignment, 1, start) fails :unknown_version
}

test "a report that was meant for another trial is refused" {
  var trial = new_trial(["A", "B", "C"]), other = new_trial(["Delta", "Echo"], seed: 2)
  _ = trial.record_view(trial.assign("ann").assignment, 1, start)
  view = other.record_view(other.assign("ann").assignment, 1, start)
  expect trial.report(each(view, 0), :stayed, start) fails :unknown_view
}

test "losers are dropped once their views have had time to report back" {
  var trial = new_trial(["A", "B", "C"])
  _ = show_to_crowd(edit trial, "early", [1, 50, 1], start)
  expect trial.review(start + 2m - 1us) == Review { dropped: [], verdict: :running }
  expect trial.review(start + 2m) == Review { dropped: [0, 2], verdict: :winner(1) }
  expect trial.review(start + 3m) == Review { dropped: [], verdict: :winner(1) }
  expect shares(trial) == [0.0, 1.0, 0.0]
  expect trial.assign("{each("early", "new")} {each(0..3)}").headline == "B"
}

test "another trial's assignment is refused before anything else, and changes nothing" {
  var trial = new_trial(["A", "B", "C"]), other = new_trial(["A", "B", "C"], seed: 2)
  own = trial.assign("ann").assignment
  new = other.assign("ann").assignment
  _ = other.record_view(new, 1, start)
  returning = other.assign("ann").assignment
  stray = each(new, returning, Assignment { ..new, version: 3 }, Assignment { ..new, newcomer: 0 })
  expect trial.record_view(stray, 1, start + 1h) fails :other_trial
  expect trial.assign("ann").assignment == own

  _ = show_to_crowd(edit trial, "early", [1, 50, 1], start)
  expect trial.review(start + 2m).verdict == :winner(1)
  expect trial.record_view(stray, 1, start + 2m) fails :other_trial
  expect trial.standings().sum(standing => standing.counts.views) == 3600
  _ = trial.record_view(own, 1, start + 2m)
}

test "a review after every view doesn't stop a trial from learning" {
  var trial = new_trial(["A", "B"]), now = start
  for reader in 0..8000 {
    assignment = trial.assign("{reader}").assignment
    view = trial.record_view(assignment, 1, now)
    if reader % 10 <= assignment.version { _ = trial.report(view, :stayed, now) }
    now += 100ms
    _ = trial.review(now)
  }

  expect trial.review(now).verdict == :winner(1)
}

test "one reader's reloading doesn't sink their headline" {
  var trial = new_trial(["A", "B", "C"])
  for _ in 0..2 { _ = show_to_crowd(edit trial, "early", [20, 20, 20], start) }
  for _ in 0..1000 {
    _ = trial.record_view(trial.assign("ann").assignment, 1, start)
  }

  expect trial.review(start + 2m) == Review { dropped: [], verdict: :running }
}

test "views that are recorded with one assignment are counted, but only the first is compared" {
  var trial = new_trial(["A", "B", "C"])
  for _ in 0..2 { _ = show_to_crowd(edit trial, "early", [20, 20, 20], start) }
  kept = trial.assign("ann").assignment
  for _ in 0..5000 { _ = trial.record_view(kept, 1, start) }

  expect trial.review(start + 2m) == Review { dropped: [], verdict: :running }
  expect trial.standings().sum(standing => standing.counts.views) == 2 * 3600 + 5000
  group = tally.Group { position: 1, round: 0 }
  expect trial.versions.sum(version => version.tally.counts_in(group).views) == 3600 + 1
}

test "a new reader's view is refused if their assignment has lost its number" {
  var trial = new_trial(["A", "B", "C"])
  assignment = trial.assign("ann").assignment
  changed = Assignment { ..assignment, newcomer: each(0, 2, Int.min_value(), Int.max_value()) }
  expect trial.record_view(changed, 1, start) fails :unknown_newcomer
}

test "a returning reader's views count toward their version's minimum" {
  var trial = new_trial(["A", "B"], Settings { min_views: 2000 })
  _ = show_to_crowd(edit trial, "early", [1, 50], start)
  expect trial.review(start + 2m).verdict == :running
  _ = show_to_crowd(edit trial, "early", [0, 0], start + 2m)
  expect trial.review(start + 4m).verdict == :winner(1)
}

test "a trial that nobody saw has no verdict, however long it runs" {
  var trial = new_trial(["A", "B", "C"])
  expect trial.review(start + 1_000_000h) == Review { dropped: [], verdict: :running }
}

test "a time far in the future doesn't stop the trial, or close a view early" {
  var trial = new_trial(["A", "B", "C"])
  _ = show_to_crowd(edit trial, "early", [20, 20, 20], start)
  far = start + Duration.from_ms(Int.max_value())
  trial.reword(0, "Better", far)
  view = trial.record_view(trial.assign("ann").assignment, 1, start)
  expect trial.report(view, :stayed, far) == :recorded
  expect trial.review(far + 1h) == Review { dropped: [], verdict: :running }
}

test "a rewording starts that version's counts again, and its readers get the new words" {
  var trial = new_trial(["A", "B", "C"])
  visits = show_to_crowd(edit trial, "early", [20, 20, 20], start)
  _ = trial.review(start + 2m)
  before = trial.standings()
  trial.reword(1, "Better", start + 2m)
  expect trial.standings().map(standing => standing.counts)
    == [before[0].counts, Counts {}, before[2].counts]

  for first in visits {
    expect trial.assign(first.reader).headline
      == ["A", "Better", "C"][first.choice.assignment.version]
  }
}

test "a new wording starts with the weight that a review would give it, whatever the old one had" {
  var trial = new_trial(["A", "B", "C"])
  _ = show_to_crowd(edit trial, "early", [20, 23, 20], start)
  _ = trial.review(start + 2m)
  version = each(0, 1)
  earned = trial.versions[version].weight
  trial.reword(version, "Better", start + 2m)
  fresh = trial.versions[version].weight
  _ = trial.review(start + 2m)
  expect fresh != earned and fresh == trial.versions[version].weight
  expect fresh == trial.versions[version].earned_weight
}

test "views and reports of an earlier wording don't count for the new one" {
  var trial = new_trial(["A", "B", "C"])
  stale = trial.assign("ann").assignment
  before = trial.record_view(stale, 1, start)
  trial.reword(stale.version, "Better", start)
  after = trial.record_view(stale, 1, start)
  for view in [before, after] { _ = trial.report(view, :stayed, start) }
  _ = trial.record_view(trial.assign("ann").assignment, 1, start)
  _ = trial.review(start + 2m)
  expect trial.standings()[stale.version].counts == Counts { views: 1 }
}

test "words that are reworded away and back are a new wording, to an unseen reader too" {
  var trial = new_trial(["A", "B"])
  first = trial.assign("ann")
  version = first.assignment.version
  for words in ["X", first.headline] { trial.reword(version, words, start) }
  second = trial.assign("ann")
  expect second.headline == first.headline
  expect second.assignment.revision == 2 and second.assignment.is_returning

  view = trial.record_view(first.assignment, 1, start)
  expect trial.report(view, :stayed, start) == :recorded
  _ = trial.record_view(second.assignment, 1, start)
  _ = trial.review(start + 2m)
  expect trial.standings()[version].counts == Counts { views: 1 }
}

test "a rewording gains nothing from being new to readers who had seen the story" {
  var trial = new_trial(["A", "B", "C"])
  _ = show_to_crowd(edit trial, "early", [20, 20, 20], start)
  trial.reword(1, "Other words", start + 2m)
  _ = show_to_crowd(edit trial, "early", [10, 20, 10], start + 2m)
  _ = show_to_crowd(edit trial, "late", [20, 20, 20], start + 2m)
  expect trial.review(start + 4m) == Review { dropped: [], verdict: :running }
}

test "a rewording gains nothing from a rise in interest that comes with it" {
  var trial = new_trial(["A", "B", "C"])
  _ = show_to_crowd(edit trial, "early", [5, 5, 5], start)
  trial.reword(1, "Other words", start)
  _ = show_to_crowd(edit trial, "late", [30, 30, 30], start)
  expect trial.review(start + 2m) == Review { dropped: [], verdict: :running }
}

test "a loser that's reworded in time needs a new minimum of views" {
  var trial = new_trial(["A", "B", "C"])
  _ = show_to_crowd(edit trial, "early", [1, 50, 1], start)
  trial.reword(0, "Better", start + 2m)
  expect trial.review(start + 2h) == Review { dropped: [2], verdict: :running }
}

test "a rewording starts the time limit again" {
  var trial = new_trial(["A", "B", "C"])
  trial.reword(0, "Better", start + 50m)
  _ = show_to_crowd(edit trial, "late", [20, 20, 20], start + 50m)
  expect trial.review(start + 109m).verdict == :running
  expect trial.review(start + 110m).verdict is :draw(_)
}

test "saving the same words again keeps the counts" {
  var trial = new_trial(["A", "B", "C"])
  _ = show_to_crowd(edit trial, "early", [20, 20, 20], start)
  _ = trial.review(start + 2m)
  before = trial.standings()
  trial.reword(0, "A", start + 2m)
  expect trial.standings() == before
}

test "a version can't be reworded into the words of another that's in the trial" {
  var trial = new_trial(["A", "B", "C"])
  _ = show_to_crowd(edit trial, "early", [20, 20, 20], start)
  _ = trial.review(start + 2m)
  _ = trial.record_view(trial.assign("ann").assignment, 1, start + 2m)
  before = trial.standings()
  expect trial.reword(1, each("A", "C"), start + 30m) fails :twin_headline
  trial.reword(1, "B", start + 30m)
  expect trial.standings() == before
  expect trial.review(start + 1h - 1us).verdict == :running
  expect trial.review(start + 1h).verdict is :draw(_)
}

test "words that were dropped or reworded away may be used again" {
  var trial = new_trial(["A", "B", "C"])
  _ = show_to_crowd(edit trial, "early", [1, 20, 20], start)
  expect trial.review(start + 2m) == Review { dropped: [0], verdict: :running }
  trial.reword(1, "A", start + 2m)
  expect trial.reword(2, "A", start + 2m) fails :twin_headline
  trial.reword(2, "B", start + 2m)
  expect trial.standings().map(standing => standing.headline) == ["A", "A", "B"]
}

test "only a version of a running trial can be reworded" {
  var trial = new_trial(["A", "B", "C"])
  _ = show_to_crowd(edit trial, "early", [20, 20, 1], start)
  _ = trial.review(start + 2m)
  words = each("Better", "B")
  expect trial.reword(each(-1, 3), words, start) fails :unknown_version
  expect trial.reword(2, words, start) fails :version_dropped
  expect trial.reword(0, " ", start) fails :blank_headline
  _ = trial.review(start + 1h)
  expect trial.reword(0, words, start) fails :trial_over
}
