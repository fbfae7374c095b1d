// Runs whole trials, with the default settings, on a simulated front page. It's only here that the
// statistics are checked against the truth: which headline really is better.
import random
import /core/judging { Verdict }
import /core/settings { Settings }
import /headlines { Trial }

const views_per_second = 100

// A headline's chances for a new reader, while the story is fresh and at the top of the page, and
// the least time that its readers take to report back.
data Appeal { click: F64, stay: F64, seconds: Int = 10 }

data Outcome { verdict: Verdict, elapsed: Duration, views: List<Int> }

// The story fades, and moves between a good position and a poor one every three minutes. Half of
// the views are by returning readers, who seldom click. A tenth of the reports come twice.
fn run_trial(appeals: [Appeal], seed: u64, time_limit: Duration = 1h) -> Outcome {
  start = Moment.epoch()
  headlines = List.filled_by(appeals.size, version => "Headline {version}")
  var trial = Trial.new(headlines, Settings { time_limit }, seed, start)
  var rng = random.stream(seed, 1), readers = 0, views = List.filled(appeals.size, 0)
  var on_their_way = Map<Int, List<(Int, Bool)>>(), second = 0

  loop {
    now = start + second * 1s
    for (view, stayed) in on_their_way.swap_remove(second) else [] {
      expect trial.report(view, if stayed { :stayed } else { :left }, now) != :too_late
    }

    position = second / 180 % 2
    draw = [1.0, 0.3][position] / (1.0 + F64(second) / 1200.0)
    for _ in 0..views_per_second {
      is_returning = readers > 0 and rng.chance(0.5)
      reader = if is_returning { rng.below(readers) } else { readers }
      if not is_returning { readers += 1 }

      assignment = trial.assign(u64(reader).le_bytes()).assignment
      view = trial.record_view(assignment, position, now)
      views[assignment.version] += 1

      appeal = appeals[assignment.version]
      if not rng.chance(appeal.click * draw * if is_returning { 0.1 } else { 1.0 }) { continue }
      stayed = rng.chance(appeal.stay)
      for _ in 0..if rng.chance(0.1) { 2 } else { 1 } {
        on_their_way.get_or_insert(second + appeal.seconds + rng.below(20), []).push((view, stayed))
      }
    }

    if second % 5 == 0 {
      verdict = trial.review(now).verdict
      if verdict is not :running { return Outcome { verdict, elapsed: now - start, views } }
    }

    second += 1
  }
}

test "real reading beats clickbait within minutes, though it's reported later" {
  set_time_limit(120s)
  clickbait = Appeal { click: 0.2, stay: 0.15 }
  plain = Appeal { click: 0.06, stay: 0.6 }
  good = Appeal { click: 0.1, stay: 0.7, seconds: 95 }
  for seed in 0..20 {
    outcome = run_trial([clickbait, plain, good], u64(seed))
    expect outcome.verdict == :winner(2)
    expect outcome.elapsed <= 10m
  }
}

test "the better headline gets most of the traffic on its way to winning" {
  set_time_limit(120s)
  var views = [0, 0]
  for seed in 0..10 {
    outcome =
      run_trial([Appeal { click: 0.1, stay: 0.5 }, Appeal { click: 0.125, stay: 0.5 }], u64(seed))
    expect outcome.verdict == :winner(1)
    for version in 0..2 { views[version] += outcome.views[version] }
  }

  expect 2 * views[1] > 3 * views[0]
}

test "equally good headlines end in a draw, within the risk of one in twenty" {
  set_time_limit(120s)
  quick = Appeal { click: 0.2, stay: 0.5 }
  slow = Appeal { ..quick, seconds: 95 }
  outcomes = List.filled_by(100, seed => run_trial([quick, slow], u64(seed), time_limit: 15m))
  expect outcomes.count(outcome => outcome.verdict is :winner(_)) <= 5
}

test "a busy story's equal headlines are called a draw well before the time limit" {
  set_time_limit(120s)
  appeal = Appeal { click: 0.6, stay: 0.8 }
  outcome = run_trial([appeal, appeal], 1)
  expect outcome.verdict is :draw(_) and outcome.elapsed < 30m
}
