// Saves and restores trials at chosen points.
import /core/judging { Verdict }
import /core/settings { Settings }
import /core/tally { Counts }
import /core/views { Assignment, Receipt }
import /headlines { Review, Trial }
import ./helpers { new_trial, restarted, start, visit }

fn totals(trial: Trial) -> (Int, Int) {
  counts = trial.standings().map(standing => standing.counts)
  (counts.sum(each => each.views), counts.sum(each => each.successes))
}

test "open views keep the rest of their windows, whatever the clock says at the restore" {
  var trial = new_trial(["A", "B"])
  (ann, bob) = (visit(edit trial, "ann", start), visit(edit trial, "bob", start))
  restored_at = start + 30s + each(3h, -24h)
  trial = Trial.restore(trial.save(start + 30s), 2, restored_at)
  expect trial.report(ann, :stayed, restored_at + 89s) == :recorded
  expect totals(trial) == (0, 0)
  expect trial.report(bob, :stayed, restored_at + 90s) == :too_late
  expect totals(trial) == (2, 1)
}

test "a clock that had stepped back before the save still has to catch up after the restore" {
  var trial = new_trial(["A", "B"])
  ann = visit(edit trial, "ann", start + 60s)
  restored_at = start + 24h
  trial = Trial.restore(trial.save(start), 1, restored_at)
  expect trial.report(ann, :clicked, restored_at + 179s) == :recorded
  expect trial.report(ann, :stayed, restored_at + 180s) == :too_late
}

test "a view whose window passed just before the save is counted by the next call, as ever" {
  var trial = new_trial(["A", "B"])
  ann = visit(edit trial, "ann", start)
  trial = restarted(trial, start + 5m)
  expect totals(trial) == (0, 0)
  expect trial.report(ann, :stayed, start + 5m) == :too_late
  expect totals(trial) == (1, 0)
}

test "the time limit keeps what it had left, and a verdict stands" {
  var trial = new_trial(["A", "B"], Settings { min_views: 1, time_limit: 10m })
  readers = List.filled_by(10, reader => "reader {reader}")
  var reader_of = Map<Text, Text>()
  for reader in readers {
    headline = trial.assign(reader).headline
    if reader_of.has(headline) { continue }
    reader_of[headline] = reader
    _ = visit(edit trial, reader, start)
  }

  later = start + 4m + 24h
  trial = Trial.restore(trial.save(start + 4m), 2, later)
  expect trial.review(later + 359s).verdict == :running
  expect trial.review(later + 360s) == Review { dropped: [], verdict: :draw(0) }

  trial = restarted(trial, later + 360s)
  expect trial.review(later + 360s) == Review { dropped: [], verdict: :draw(0) }
  expect trial.assign(reader_of["B"]).headline == "B"
  expect trial.assign("someone new").headline == "A"
  expect trial.reword(0, "C", later + 360s) fails :trial_over
}

test "an unseen reader is still new after three restarts, and only their first view weighs" {
  var trial = new_trial(["A", "B"]), other = new_trial(["A", "B"], seed: 2)
  earlier = trial.assign("ann")
  for _ in 0..3 { trial = restarted(trial, start) }
  later = trial.assign("ann")
  expect later.headline == earlier.headline and not later.assignment.is_returning

  _ = trial.record_view(earlier.assignment, 1, start)
  _ = trial.record_view(later.assignment, 2, start)
  expect trial.assign("ann").assignment.is_returning
  expect trial.record_view(other.assign("ann").assignment, 1, start) fails :other_trial

  _ = trial.review(start + 2m)
  counted = trial.versions[earlier.assignment.version].tally
  expect counted.total.views == 2
  expect counted.groups
    == Map.of_pairs([(tally.Group { position: 1, round: 0 }, Counts { views: 1 })])
}

test "what happened elsewhere after a save is refused, and never taken for something else" {
  var original = new_trial(["A", "B"])
  ann = original.assign("ann").assignment
  anns_view = original.record_view(ann, 1, start)
  save = original.save(start)

  bob = original.assign("bob").assignment
  bobs_view = original.record_view(bob, 1, start)
  original.reword(ann.version, "X", start)
  anns_x = original.assign("ann").assignment

  var trial = Trial.restore(save, 1, start)
  cy = trial.assign("cy").assignment
  cys_view = trial.record_view(cy, 1, start)
  trial.reword(ann.version, "Y", start)
  for receipt in [Receipt.recorded, :repeated] {
    expect trial.record_view(bob, 1, start) fails :other_trial
    expect trial.record_view(anns_x, 1, start) fails :other_trial
    expect trial.report(bobs_view, :stayed, start) fails :unknown_view
    expect trial.report(anns_view, :stayed, start) == receipt
    trial = restarted(trial, start)
  }

  var second = Trial.restore(save, 2, start)
  dee = second.assign("dee").assignment
  dees_view = second.record_view(dee, 1, start)
  expect second.record_view(cy, 1, start) fails :other_trial
  expect second.report(cys_view, :stayed, start) fails :unknown_view
  expect trial.record_view(dee, 1, start) fails :other_trial
  expect trial.report(dees_view, :stayed, start) fails :unknown_view
}

test "a reader who was met after the save is still refused once the restored trial is over" {
  var original = new_trial(["A", "B"], Settings { min_views: 1 })
  for reader in 0..10 { _ = visit(edit original, "{reader}", start) }
  var trial = restarted(original, start)
  bob = original.assign("bob").assignment
  expect not trial.assign("bob").assignment.is_returning
  expect trial.review(start + 1h).verdict is :draw(_)
  expect trial.record_view(bob, 1, start + 1h) fails :other_trial
}

test "a view with a made-up reader's number, which is taken after the verdict, spoils no save" {
  var trial = new_trial(["A", "B"], Settings { min_views: 1 })
  for reader in 0..10 { _ = visit(edit trial, "{reader}", start) }
  expect trial.review(start + 1h).verdict is :draw(_)
  made_up = Assignment { ..trial.assign("ann").assignment, newcomer: 99 }
  for _ in 0..3 {
    _ = trial.record_view(made_up, 1, start + 1h)
    trial = restarted(trial, start + 1h)
  }
}

test "an assignment from before a restart that has lost a field gets the error that it would have" {
  var trial = new_trial(["A", "B"])
  ann = trial.assign("ann").assignment
  trial = restarted(trial, start)
  expect trial.record_view(Assignment { ..ann, trial: 0 }, 1, start) fails :other_trial
  expect trial.record_view(Assignment { ..ann, newcomer: 0 }, 1, start) fails :unknown_newcomer
  expect trial.record_view(Assignment { ..ann, version: 2 }, 1, start) fails :unknown_version
}

test "a save has no reader's id, and any damage to it is refused" {
  var trial = new_trial(["A", "B"])
  _ = trial.report(visit(edit trial, "ann@example.com", start), :stayed, start)
  trial.reword(0, "C", start + 1m)
  _ = visit(edit trial, "bob", start + 2m)
  save = trial.save(start + 2m)
  expect not save.contains("ann@example.com")
  expect Trial.restore(save, 2, start).standings() == trial.standings()

  expect Trial.restore(save + [0], 2, start) fails :bad_save
  for at, byte in save {
    expect Trial.restore(save[..at], 2, start) fails :bad_save
    var changed = copy save
    for flip in [1, 0x80, 0xff] {
      changed[at] = byte ^ u8(flip)
      expect Trial.restore(changed, 2, start) fails :bad_save
    }
  }
}
