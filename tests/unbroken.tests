// Runs a trial that keeps being restarted beside one that never stops. They have to give the same
// answers, and the restarted one has to refuse what its lost runs went on to give. No restore here
// is as after a crash, since that does change answers. crashes.tests and model.tests have those.
import /core/judging { Verdict }
import /core/settings { Settings }
import /core/views { Assignment, Report }
import /headlines { Choice, Trial }

const window = 10s

type Few = Int where 0 <= it <= 2

type Step =
  | visit(u8, Few)  // A reader and a position.
  | unseen_visit(u8)
  | named(u8, Few)      // A reader, and the version that's named.
  | late_view(u8, Few)  // Any assignment so far, and a position.
  | crowd(Few, Few)     // A position, and the only version whose readers stay.
  | report(u8, Report)
  | reword(Few, Few)
  | wait(Few)
  | step_back
  | review
  | restart(u64, i16)      // A seed, and how many minutes the new machine's clock is ahead.
  | lose_calls(u64, Bool)  // A seed, and whether they went to another restore of the save.

// Each pair has the unbroken trial's part first.
type Pair {
  unbroken: Trial,
  trial: Trial,
  now: Moment = Moment.epoch(),
  trials_now: Moment = Moment.epoch(),
  assignments: List<(Assignment, Assignment)> = [],
  views: List<(Int, Int)> = [],
  lost_assignments: List<Assignment> = [],
  lost_views: List<Int> = [],
}

fn Pair.assign(edit self, reader: Str) -> (Assignment, Assignment) {
  @compare(@unbroken.assign(reader), @trial.assign(reader))
}

fn Pair.assign_from_alert(edit self, reader: Str, version: Int) -> (Assignment, Assignment) {
  @compare(@unbroken.assign_from_alert(reader, version), @trial.assign_from_alert(reader, version))
}

fn Pair.compare(edit self, expected: Choice, choice: Choice) -> (Assignment, Assignment) {
  expect choice.headline == expected.headline and 0 < choice.assignment.trial < 1 << 53
  expect choice.assignment == Assignment { ..expected.assignment, trial: choice.assignment.trial }
  @assignments.push((expected.assignment, choice.assignment))
  (expected.assignment, choice.assignment)
}

fn Pair.show(edit self, given: (Assignment, Assignment), position: Int) {
  view = @trial.record_view(given.1, position, @trials_now)
  expect 0 < view < 1 << 53
  @views.push((@unbroken.record_view(given.0, position, @now), view))
}

fn Pair.report(edit self, back: Int, report: Report) {
  (expected, view) = @views.get(@views.size - 1 - back) else return
  expect @trial.report(view, report, @trials_now) == @unbroken.report(expected, report, @now)
}

fn Pair.wait(edit self, time: Duration) {
  @now += time
  @trials_now += time
}

fn reword(edit trial: Trial, version: Int, headline: Str, now: Moment) -> headlines.Problem? {
  trial.reword(version, headline, now) catch problem { return problem }
  none
}

// Saves the trial, makes calls that the unbroken one never gets, and goes back to the save.
fn Pair.lose_calls(edit self, seed: u64, is_in_another_restore: Bool) {
  save = @trial.save(@trials_now)
  var lost = if is_in_another_restore {
    Trial.restore(save, ~seed, @trials_now)
  } else {
    copy @trial
  }

  for version in 0..3 {
    _ = reword(edit lost, version, "lost {version}", @trials_now)
  }

  for reader in 0..8 {
    choice = lost.assign("{reader}")
    @lost_views.push(lost.record_view(choice.assignment, 0, @trials_now))
    if choice.headline.starts_with("lost") { @lost_assignments.push(choice.assignment) }
  }

  newcomer = lost.assign("lost").assignment
  if newcomer.newcomer > 0 { @lost_assignments.push(newcomer) }
  @trial = Trial.restore(save, seed, @trials_now)
}

// Returns the verdict that the steps led to.
fn run(steps: [Step], seed: u64) -> Verdict {
  settings = Settings { min_views: 40, report_window: window, risk: 0.5, time_limit: 30s }
  trial = Trial.new(["0", "1", "2"], settings, seed, Moment.epoch())
  var pair = Pair { unbroken: trial, trial }, verdict = Verdict.running
  for step in steps {
    match step {
      :visit(reader, position) => pair.show(pair.assign("{reader % 8}"), position)
      :unseen_visit(reader) => _ = pair.assign("{reader % 8}")
      :named(reader, version) => _ = pair.assign_from_alert("{reader % 8}", version)
      :late_view(at, position) => if pair.assignments.size > 0 {
        pair.show(pair.assignments[Int(at) % pair.assignments.size], position)
      }
      :crowd(position, best) => for _ in 0..100 {
        given = pair.assign("passer-by {pair.views.size}")
        pair.show(given, position)
        pair.report(0, if given.0.version == best { :stayed } else { :left })
      }
      :report(back, report) => pair.report(back, report)
      :reword(version, words) => {
        expect reword(edit pair.trial, version, "{words + 1}", pair.trials_now)
          == reword(edit pair.unbroken, version, "{words + 1}", pair.now)
      }
      :wait(length) => pair.wait([1us, window - 1us, window][length])
      :step_back => pair.wait(-3s)
      :review => {
        review = pair.trial.review(pair.trials_now)
        expect review == pair.unbroken.review(pair.now)
        verdict = review.verdict
      }
      :restart(new_seed, minutes) => {
        save = pair.trial.save(pair.trials_now)
        pair.trials_now += Int(minutes) * 1m
        pair.trial = Trial.restore(save, new_seed, pair.trials_now)
      }
      :lose_calls(new_seed, is_in_another_restore) =>
        pair.lose_calls(new_seed, is_in_another_restore)
    }

    expect pair.trial.standings() == pair.unbroken.standings()
  }

  for assignment in pair.lost_assignments {
    expect pair.trial.record_view(assignment, 0, pair.trials_now) fails :other_trial
  }

  for view in pair.lost_views {
    expect pair.trial.report(view, :stayed, pair.trials_now) fails :unknown_view
  }

  for back in 0..pair.views.size { pair.report(back, :stayed) }
  for given in copy pair.assignments { pair.show(given, 0) }
  verdict
}

test "restarts change no answer, and what was given after a save is refused" (
  steps: List<Step>,
  seed: u64,
) {
  set_time_limit(120s)
  _ = run(steps, seed)
}

fn with_restarts(steps: [Step]) -> List<Step> {
  steps.flat_map(step => List<Step>() + [step, :restart(1, -90), :lose_calls(1, false)])
}

test "that holds through drops, and past a winner or a draw" {
  after: List<Step> = [
    :review,
    :visit(0, 0),
    :named(1, 2),
    :late_view(9, 1),
    :reword(1, 2),
    :crowd(0, 0),
    :review,
  ]
  expect run(with_restarts([:unseen_visit(0), :crowd(0, 1), :crowd(0, 1), :wait(2)] + after), 1)
    == :winner(1)
  level: List<Step> = [:crowd(0, 0), :crowd(0, 1), :crowd(0, 2), :wait(2), :wait(2), :wait(2)]
  expect run(with_restarts(level + after), 1) is :draw(_)
}
