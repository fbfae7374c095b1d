// Which version a draw goes to, when few new readers or none have seen a rewording.
import /core/judging { Verdict }
import /headlines { Trial }
import ./helpers { new_trial, show_to_crowd, start }

const reworded_at = start + 5m
const time_limit = reworded_at + 1h

// Readers see the headlines, some are reworded into "X" and "Y", and the same readers come back.
fn reworded_trial(headlines: [Text], reworded: [Int]) -> Trial {
  (nobody_stays, size) = (List.filled(headlines.size, 0), 1500 * headlines.size)
  var trial = new_trial(headlines)
  _ = show_to_crowd(edit trial, "early", nobody_stays, start, size)
  expect trial.review(reworded_at).verdict == :running
  for at, version in reworded { trial.reword(version, ["X", "Y"][at], reworded_at) }
  _ = show_to_crowd(edit trial, "early", nobody_stays, reworded_at, size)
  trial
}

fn verdict_of(headlines: [Text], reworded: [Int]) -> Verdict {
  var trial = reworded_trial(headlines, reworded)
  trial.review(time_limit).verdict
}

test "a draw passes over words that no new reader saw" {
  expect verdict_of(["A", "B"], reworded: [0]) == :draw(1)
  expect verdict_of(["A", "B"], reworded: [1]) == :draw(0)
  expect verdict_of(["A", "B", "C"], reworded: [0]) == :draw(1)
}

test "a draw goes to the first listed if neither was reworded, or both were" {
  expect verdict_of(["A", "B"], reworded: []) == :draw(0)
  expect verdict_of(["A", "B"], reworded: [0, 1]) == :draw(0)
}

test "words that a few new readers saw only get a draw by leading" {
  (percent_of_x, chosen) = each((0, 1), (100, 0))
  var trial = reworded_trial(["A", "B"], reworded: [0])
  visits = show_to_crowd(edit trial, "late", [percent_of_x, 0], reworded_at, size: 10)
  expect Set.of(visits.map(visit => visit.choice.headline)) == Set.of(["X", "B"])
  expect trial.review(time_limit).verdict == :draw(chosen)
}

test "a draw stands through a restart, though views that were waiting have since been counted" {
  var trial = reworded_trial(["A", "B"], reworded: [0, 1])
  for (headline, readers, now) in [("Y", 20, reworded_at), ("X", 100, time_limit)] {
    for reader in 0..readers {
      choice = trial.assign("for {headline} {reader}")
      if choice.headline == headline { _ = trial.record_view(choice.assignment, 1, now) }
    }
  }

  expect trial.review(time_limit).verdict == :draw(1)
  later = time_limit + 2m
  _ = trial.review(later)
  trial = Trial.restore(trial.save(later), 1, later, is_after_crash: each(false, true))
  expect trial.review(later).verdict == :draw(1)
}
