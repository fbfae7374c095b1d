// Runs generated calls against a trial, and against a plain log of everything that happened. The
// log doesn't judge who's better, so it takes the trial's drops and checks that they were allowed.
import /core/judging { Verdict }
import /core/settings { Settings }
import /core/tally { Counts }
import /core/views { Assignment, Receipt, Report }
import /headlines { Choice, Trial }

const min_views = 40
const window = 10s

type Few = Int where 0 <= it <= 2
type Named = Int where -1 <= it <= 3

type Step =
  | visit(Few, Few)     // A reader and a position.
  | prefetch(Few)       // A reader is assigned, and doesn't see the story yet.
  | named(Few, Named)   // The same, with a version named for them.
  | late_view(u8, Few)  // A page that was prefetched, and a position.
  | crowd(Few, Few)     // A position, and the only version whose readers stay.
  | stray(Few, Bool)    // A reader of another trial, and whether it has recorded their view.
  | report(u8, Report)
  | reword(Few)
  | wait(Few)
  | step_back
  | review
  | restart(Bool)  // Whether it's after a crash.

data LoggedView {
  id: Int,
  headline: Text,
  position: Int,
  shown_at: Moment,
  weighs: Bool,
  reports: List<Report>,
}

data Page { reader: Text, choice: Choice }

type Model {
  now: Moment = Moment.epoch(),
  latest: Moment = Moment.epoch(),  // The latest time that the trial was told.
  // No wording is used twice, so each names one version and revision.
  headlines: List<Text> = ["a", "b", "c"],
  dropped: Set<Int> = Set(),
  readers: Map<Text, Int> = Map(),
  first_choices: Map<Text, Choice> = Map(),
  seen_by: Set<Text> = Set(),  // On the page, or in an alert.
  prefetched: List<Page> = [],
  views: List<LoggedView> = [],
  verdict: Verdict = :running,
}

fn Model.tell_time(edit self) -> Moment {
  @latest = max(@latest, @now)
  @now
}

fn Model.closed_views(self, version: Int) -> List<LoggedView> {
  @views.filter(view => view.headline == @headlines[version] and view.shown_at + window <= @latest)
}

fn Model.counts(self, version: Int) -> Counts {
  closed = @closed_views(version)
  Counts {
    views: closed.size,
    clicks: closed.count(view => not view.reports.is_empty()),
    successes: closed.count(view => view.reports.has(:stayed)),
  }
}

// Whether a reader who has been assigned has yet to see the story, and still has their first words.
fn Model.is_still_new(self, reader: Str) -> Bool {
  first = @first_choices.get(reader) else panic("they've been assigned")
  version = first.assignment.version
  @verdict is :running
    and not @seen_by.has(reader)
    and not @dropped.has(version)
    and @headlines[version] == first.headline
}

fn Model.assign(edit self, edit trial: Trial, reader: Str) -> Page {
  @check(trial.assign(reader), trial, reader)
}

fn Model.assign_from_alert(edit self, edit trial: Trial, reader: Str, named: Int) -> Page? {
  if not 0 <= named < @headlines.size {
    expect trial.assign_from_alert(reader, named) fails :unknown_version
    return none
  }

  var unnamed = copy trial
  choice = trial.assign_from_alert(reader, named)
  if @verdict is not :running {
    expect choice == unnamed.assign(reader)
  } else {
    has_own = @readers.get(reader) is some(last) and not @dropped.has(last)
    expect has_own or @dropped.has(named) or choice.assignment.version == named
    @seen_by.add(reader)
    if not @first_choices.has(reader) { @first_choices[reader] = choice }
  }

  @check(choice, trial, reader)
}

// Checks what a reader was given, and logs it.
fn Model.check(edit self, choice: Choice, trial: Trial, reader: Str) -> Page {
  version = choice.assignment.version
  expect choice.headline == @headlines[version] and not @dropped.has(version)
  if @readers.get(reader) is some(last) { expect version == last or @dropped.has(last) }
  if @first_choices.get(reader) is some(first) {
    again = Choice { ..first, assignment: Assignment { ..first.assignment, trial: trial.id } }
    expect if @is_still_new(reader) { choice == again } else { choice.assignment.newcomer == 0 }
    expect choice.assignment.is_returning == not @is_still_new(reader)
  } else {
    expect not choice.assignment.is_returning
    if @verdict is :running {
      @first_choices[reader] = choice
      expect choice.assignment.newcomer == @first_choices.size
    }
  }

  @readers[reader] = version
  Page { reader, choice }
}

fn Model.show(edit self, edit trial: Trial, page: Page, position: Int) {
  Page { reader, choice } = page
  id = trial.record_view(choice.assignment, position, @tell_time())
  expect @views.all(view => view.id != id)
  @views.push(LoggedView {
    id,
    headline: choice.headline,
    position,
    shown_at: @latest,
    weighs: @verdict is :running and @is_still_new(reader),
    reports: [],
  })

  @seen_by.add(reader)
}

// Returns the reader's version.
fn Model.visit(edit self, edit trial: Trial, reader: Str, position: Int) -> Int {
  page = @assign(edit trial, reader)
  @show(edit trial, page, position)
  page.choice.assignment.version
}

fn Model.report(edit self, edit trial: Trial, index: Int, report: Report) {
  receipt = trial.report(@views[index].id, report, @tell_time())
  edit view = @views[index]
  if view.shown_at + window <= @latest {
    expect receipt == :too_late
    return
  }

  is_news = view.reports.is_empty() or (report == :stayed and not view.reports.has(:stayed))
  expect receipt == if is_news { :recorded } else { :repeated }
  view.reports.push(report)
}

fn Model.reword(edit self, edit trial: Trial, version: Int) {
  headline = @headlines[version] + "!"
  if @dropped.has(version) {
    expect trial.reword(version, headline, @now) fails :version_dropped
  } else if @verdict is not :running {
    expect trial.reword(version, headline, @now) fails :trial_over
  } else {
    trial.reword(version, headline, @tell_time())
    @headlines[version] = headline
  }
}

fn Model.views_that_weigh(self, version: Int) -> Int {
  @closed_views(version).count(view => view.weighs)
}

// The version that a draw should go to, given the weights that the trial says they've earned.
fn Model.draw_for(self, earned: [Int]) -> Int? {
  left = [0, 1, 2].filter(version => not @dropped.has(version))
  level = left.filter(version => left.all(rival => earned[rival] <= earned[version]))
  level.first_where(version => {
    is_reworded = @headlines[version].ends_with("!")
    not (is_reworded and level.any(rival => @views_that_weigh(rival) > @views_that_weigh(version)))
  })
}

fn Model.review(edit self, edit trial: Trial) {
  review = trial.review(@tell_time())
  for loser in review.dropped {
    expect not @dropped.has(loser) and @counts(loser).views >= min_views
    positions = Set.of(@closed_views(loser).map(view => view.position))
    expect [0, 1, 2].any(rival => {
      rival != loser
        and @closed_views(rival)
          .any(view => positions.has(view.position) and view.reports.has(:stayed))
    })

    @dropped.add(loser)
  }

  expect (review.verdict is :winner(_)) == (@dropped.size == 2)
  if review.verdict is :winner(version) | :draw(version) { expect not @dropped.has(version) }
  if @verdict is not :running {
    expect review.verdict == @verdict and review.dropped.is_empty()
  } else if review.verdict is :draw(version) {
    expect version == @draw_for(trial.versions.map(each => Int(each.earned_weight)))
  }

  @verdict = review.verdict
}

fn Model.restart(edit self, edit trial: Trial, seed: u64, is_after_crash: Bool) {
  trial = Trial.restore(trial.save(@now), seed, @now, is_after_crash)
  for edit view in @views {
    is_waiting = view.shown_at + window > @latest
    if is_after_crash and is_waiting { view.weighs = false }
  }
}

// Returns the verdict that the steps led to.
fn run(steps: [Step], seed: u64) -> Verdict {
  settings = Settings { min_views, report_window: window, risk: 0.5, time_limit: 30s }
  var model = Model {}, trial = Trial.new(model.headlines, settings, seed, model.now)
  var other = Trial.new(model.headlines, settings, seed +% 1, model.now)
  for step in steps {
    match step {
      :visit(reader, position) => _ = model.visit(edit trial, "regular {reader}", position)
      :prefetch(reader) => model.prefetched.push(model.assign(edit trial, "regular {reader}"))
      :named(reader, named) => {
        page = model.assign_from_alert(edit trial, "regular {reader}", named)
        if page is some(given) { model.prefetched.push(given) }
      }
      :late_view(page, position) => if model.prefetched.size > 0 {
        model.show(edit trial, model.prefetched[Int(page) % model.prefetched.size], position)
      }
      :crowd(position, best) => for _ in 0..100 {
        version = model.visit(edit trial, "passer-by {model.views.size}", position)
        model.report(
          edit trial,
          model.views.size - 1,
          if version == best { :stayed } else { :left },
        )
      }
      :stray(reader, is_seen) => {
        assignment = other.assign("regular {reader}").assignment
        if is_seen { _ = other.record_view(assignment, 0, model.now) }
        expect trial.record_view(assignment, 0, model.now) fails :other_trial
      }
      :report(back, report) => if back < model.views.size {
        model.report(edit trial, model.views.size - 1 - back, report)
      }
      :reword(version) => model.reword(edit trial, version)
      :wait(length) => model.now += [1us, window - 1us, window][length]
      :step_back => model.now -= 3s
      :review => model.review(edit trial)
      :restart(is_after_crash) => model.restart(edit trial, seed, is_after_crash)
    }

    for version, standing in trial.standings() {
      expect standing.counts == model.counts(version)
      expect standing.is_dropped == model.dropped.has(version)
      if not standing.is_dropped {
        expect trial.versions[version].tally.groups.values().sum(counts => counts.views)
          == model.views_that_weigh(version)
      }
    }

    expect (trial.standings().sum(standing => standing.share) - 1.0).abs() < 1e-9
  }

  model.verdict
}

test "a trial agrees with a plain log" (steps: List<Step>, seed: u64) {
  set_time_limit(120s)
  _ = run(steps, seed)
}

test "the log's checks are reached by a winner and by a draw" {
  expect run([:crowd(0, 1), :crowd(0, 1), :wait(2), :review, :visit(0, 0), :reword(1)], 1)
    == :winner(1)
  expect run([:crowd(0, 0), :crowd(0, 1), :crowd(0, 2), :wait(2), :wait(2), :wait(2), :review], 1)
    is :draw(_)
}

test "the log's checks are reached by a draw that passes over a rewording" {
  level: List<Step> = [:crowd(0, 0), :crowd(1, 1), :crowd(2, 2), :restart(true), :reword(0)]
  untried: List<Step> = [:crowd(0, 0), :crowd(0, 0), :restart(true), :visit(0, 0), :visit(1, 1)]
  expect run(level + untried + [:wait(2), :wait(2), :wait(2), :review], 1) is :draw(1 | 2)
}
