// Saves that were made on purpose, with the right checksum.
import ./tests/helpers { new_trial, restarted, show, start, visit }

const saved_at = start + 3m

// It has a dropped version, a rewording, an earlier run, and open and closed views. The first open
// view is Ann's, who's reader 61. Bob is reader 62, and reader 63 has had no view.
fn busy_save() -> Save {
  var trial = new_trial(["A", "B", "C"], Settings { min_views: 5, risk: 0.9 })
  for reader in 0..60 {
    assignment = trial.assign("{reader}").assignment
    _ = show(edit trial, assignment, start, stays: assignment.version != 2)
  }

  expect trial.review(start + 2m).dropped == [2]
  trial.reword(1, "D", start + 2m)
  trial = restarted(trial, start + 2m)
  for reader in ["ann", "bob", "0"] { _ = visit(edit trial, reader, saved_at) }
  _ = trial.assign("unseen")
  trial.to_save(saved_at)
}

fn forge(save: Save) -> List<u8> { envelope.wrap(bytes.encode(save)) }

// Each case names the rule that it breaks.
type Forgery =
  | risk_is_out_of_range
  | has_no_versions
  | has_twin_headlines
  | dropped_before_minimum
  | last_left_has_not_won
  | winner_has_a_rival
  | draw_before_minimum
  | awaits_unmet_reader
  | rounds_are_out_of_order
  | round_ends_after_last_reader
  | wording_began_after_last_reader
  | rewordings_outnumber_rounds
  | run_id_is_out_of_range
  | run_met_more_readers
  | run_had_later_wording
  | run_had_other_versions
  | run_was_over_before_verdict
  | view_is_of_other_trial
  | view_is_of_reader_met_after_its_run
  | view_is_of_unknown_version
  | view_is_of_unknown_wording
  | view_has_no_given_id
  | view_has_stay_without_click
  | view_is_open_past_window
  | returning_view_weighs
  | unnumbered_view_weighs
  | two_views_of_one_reader_weigh
  | view_weighs_while_still_awaited
  | views_outnumber_ids
  | weighing_views_outnumber_readers
  | successes_outnumber_clicks

fn apply(forgery: Forgery, edit save: Save) {
  match forgery {
    :risk_is_out_of_range => save.settings.risk = 0.0 / 0.0
    :has_no_versions => save.versions.clear()
    :has_twin_headlines => save.versions[1].headline = "A"
    :dropped_before_minimum => save.settings.min_views = 1000
    :last_left_has_not_won => save.versions[0].is_dropped = true
    :winner_has_a_rival => save.verdict = :winner(0)
    :draw_before_minimum => save.verdict = :draw(each(-1, 0, 2, 3))
    :awaits_unmet_reader => save.awaits_view.push(true)
    :rounds_are_out_of_order => save.round_ends.push(0)
    :round_ends_after_last_reader => save.round_ends.push(64)
    :wording_began_after_last_reader => save.versions[1].readers_before = 64
    :rewordings_outnumber_rounds => save.versions[1].revision = 1 << 56
    :run_id_is_out_of_range => save.runs[each(0, 1 << 53)] = save.runs.value_at(0)
    :run_met_more_readers => save.runs.value_at(0).readers = 64
    :run_had_later_wording => save.runs.value_at(0).revisions[0] = 1
    :run_had_other_versions => save.runs.value_at(0).revisions.clear()
    :run_was_over_before_verdict => save.runs.value_at(0).is_over = true
    :view_is_of_other_trial => save.views.open[0].assignment.trial = 1
    :view_is_of_reader_met_after_its_run =>
      save.views.open[0].assignment.trial = save.runs.key_at(0)
    :view_is_of_unknown_version => save.views.open[0].assignment.version = each(-1, 3)
    :view_is_of_unknown_wording => save.views.open[0].assignment.revision = each(-1, 2)
    :view_has_no_given_id => save.views.ids.clear()
    :view_has_stay_without_click => save.views.open[0].stayed = true
    :view_is_open_past_window => save.views.clock += 2m
    :returning_view_weighs => save.views.open[0].assignment.is_returning = true
    :unnumbered_view_weighs => save.views.open[0].assignment.newcomer = 0
    :two_views_of_one_reader_weigh => save.views.open[0].assignment.newcomer = 62
    :view_weighs_while_still_awaited => save.views.open[0].assignment.newcomer = 63
    :views_outnumber_ids => save.versions[0].tally.total.views += 1 << 50
    :weighing_views_outnumber_readers => save.versions[0].tally.groups.value_at(0).views += 40
    :successes_outnumber_clicks => save.versions[0].tally.total.successes += 1
  }
}

test "a save that breaks a rule is refused, though its checksum is right" {
  var save = busy_save()
  _ = Trial.restore(forge(save), 1, saved_at)
  apply(each(Forgery.all), edit save)
  expect Trial.restore(forge(save), 1, saved_at, is_after_crash: each(false, true)) fails :bad_save
}

// Puts a trial through each kind of call, and checks what its readers and editors would see.
fn exercise(edit trial: Trial) {
  for reader in ["0", "1", "ann", "unseen", "new"] {
    choice = trial.assign(reader)
    view = trial.record_view(choice.assignment, 1, saved_at)
    expect 0 < view < 1 << 53 and 0 < choice.assignment.trial < 1 << 53
    expect trial.report(view, :stayed, saved_at) == :recorded
    expect trial.assign(reader).headline == choice.headline
  }

  _ = trial.review(saved_at + 2h)
  trial.reword(0, "E", saved_at + 2h) catch _ {}
  running = trial.standings().filter(standing => not standing.is_dropped)
  expect Set.of(running.map(standing => standing.headline)).size == running.size > 0
  expect running.all(standing => not lineup.is_blank(standing.headline))
  expect running.all(standing => standing.counts.successes <= standing.counts.views)
  expect (running.sum(standing => standing.share) - 1.0).abs() < 1e-9
  _ = Trial.restore(trial.save(saved_at + 2h), 2, saved_at)
}

test "whichever byte is forged, the save is refused or gives a trial that works" {
  set_time_limit(120s)
  contents = bytes.encode(busy_save())
  var taken = 0
  for at, byte in contents {
    for forged in [u8(0), 0x1f, 0x3f, 0x7f, 0xff, byte +% 1, byte -% 1] {
      var changed = copy contents
      changed[at] = forged
      var trial = Trial.restore(envelope.wrap(changed), 1, saved_at) catch :bad_save { continue }
      exercise(edit trial)
      taken += 1
    }
  }

  expect taken > contents.size
}
