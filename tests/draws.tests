// Which version a draw goes to, when few new readers or none have seen a rewording.
import /core/judging { Verdict }
import /core/settings { Settings }
import /headlines { Trial }

const start = Moment.epoch()
const reworded_at = start + 5m
const time_limit = reworded_at + 1h

// Each reader has one view, and stays if it's of the headline that's `liked`. Returns what they
// saw.
fn show(edit trial: Trial, crowd: Str, readers: Int, now: Moment, liked: Str = "") -> Set<Text> {
  var seen = Set<Text>()
  for reader in 0..readers {
    choice = trial.assign("{crowd} {reader}")
    view = trial.record_view(choice.assignment, 1, now)
    if choice.headline == liked { _ = trial.report(view, :stayed, now) }
    seen.add(choice.headline)
  }

  seen
}

// Readers see the headlines, some are reworded into "X" and "Y", and the same readers come back.
fn reworded_trial(headlines: [Text], reworded: [Int]) -> Trial {
  var trial = Trial.new(headlines, Settings {}, 1, start)
  _ = show(edit trial, "early", 1500 * headlines.size, start)
  expect trial.review(reworded_at).verdict == :running
  for at, version in reworded { trial.reword(version, ["X", "Y"][at], reworded_at) }
  _ = show(edit trial, "early", 1500 * headlines.size, reworded_at)
  trial
}

fn verdict_of(headlines: [Text], reworded: [Int]) -> Verdict {
  var trial = reworded_trial(headlines, reworded)
  trial.review(time_limit).verdict
}

test "a draw passes over words that no new reader saw" {
  expect verdict_of(["A", "B"], reworded: [0]) == :draw(1)
  expect verdict_of(["A", "B"], reworded: [1]) == :draw(0)
  expect verdict_of(["A", "B", "C"], reworded: [0]) == :draw(1)
}

test "a draw goes to the first listed if neither was reworded, or both were" {
  expect verdict_of(["A", "B"], reworded: []) == :draw(0)
  expect verdict_of(["A", "B"], reworded: [0, 1]) == :draw(0)
}

test "words that a few new readers saw only get a draw by leading" {
  (liked, chosen) = each(("", 1), ("X", 0))
  var trial = reworded_trial(["A", "B"], reworded: [0])
  expect show(edit trial, "late", 10, reworded_at, liked) == Set.of(["X", "B"])
  expect trial.review(time_limit).verdict == :draw(chosen)
}

test "a draw stands through a restart, though views that were waiting have since been counted" {
  var trial = reworded_trial(["A", "B"], reworded: [0, 1])
  for (headline, readers, now) in [("Y", 20, reworded_at), ("X", 100, time_limit)] {
    for reader in 0..readers {
      choice = trial.assign("for {headline} {reader}")
      if choice.headline == headline { _ = trial.record_view(choice.assignment, 1, now) }
    }
  }

  expect trial.review(time_limit).verdict == :draw(1)
  later = time_limit + 2m
  _ = trial.review(later)
  trial = Trial.restore(trial.save(later), 1, later, is_after_crash: each(false, true))
  expect trial.review(later).verdict == :draw(1)
}
