// Runs a trial between the headlines that editors wrote for one story.
import bytes { Bytes }
import random
import siphash
import ./core/draws
import ./core/envelope
import ./core/judging { Verdict }
import ./core/lineup { SavedVersion, Version, is_in_trial }
import ./core/readers { Reader, Readers, has_one_weighing_view_each, is_ticked_off }
import ./core/rounds { Rounds }
import ./core/runs { Run }
import ./core/settings { Settings }
import ./core/spans
import ./core/tally { Counts, is_count_of }
import ./core/views { Assignment, OpenViews, Receipt, Report, SavedViews, View }

part assigning, saving

// A panic would cost the page service its trial.
must only panic explicitly

pub type Problem =
  | too_few_headlines
  | blank_headline
  | bad_min_views
  | bad_report_window
  | bad_risk
  | bad_draw_margin
  | bad_time_limit
  | no_reader
  | unknown_version
  | unknown_view
  | version_dropped
  | trial_over
  | unknown_newcomer
  | twin_headline
  | other_trial
  | bad_save

// The headline to show a reader.
pub data Choice { headline: Text, assignment: Assignment }

// How a version is doing.
pub data Standing {
  headline: Text,
  is_dropped: Bool,
  // Its share of new readers, from 0 to 1.
  share: F64,
  // The views of this wording that have had time to report back, in all positions.
  counts: Counts,
}

// `dropped` has the versions that this review dropped, so each is announced once.
pub data Review { dropped: List<Int>, verdict: Verdict }

pub type Trial {
  // This run's id, and by theirs, the runs whose saves it carries on from.
  pub readonly id: Int,
  earlier_runs: Map<Int, Run> = Map(),
  settings: Settings,
  pub readonly versions: List<Version>,
  views: OpenViews,
  pub readonly readers: Readers = Readers(),
  pub readonly rounds: Rounds = Rounds(),
  // What readers' ids are hashed with. Two readers with the same hash just share a version.
  hash_key: [u8; 16],
  rng: random.Rng,
  // How far the caller's clock is ahead of the trial's, which stood still until it was restored.
  clock_offset: Duration = 0s,
  deadline: Moment,
  verdict: Verdict = :running,
}
  // Versions. One is always left, and none is blank or has a twin.
  claim @versions.any(version => not version.is_dropped)
  claim every version in @versions { lineup.has_words(version.headline) }
  claim lineup.has_no_twins(@versions)
  // No version is dropped before its minimum number of views have had time to report back.
  claim every version in @versions {
    if version.is_dropped { version.tally.total.views >= @settings.min_views }
  }
  // A dropped version never comes back, and only an editor changes a headline.
  claim every method {
    @versions.size == old @versions.size and every index, was in old @versions {
      if was.is_dropped { @versions[index].is_dropped }
    }
  }
  claim every method except [reword] {
    every index, was in old @versions {
      @versions[index].headline == was.headline and @versions[index].revision == was.revision
    }
  }

  // Readers. None is forgotten or given another number, and only an assignment meets one.
  claim every method { @readers.remembers(old @readers) }
  claim every pub method except [assign, assign_from_alert] {
    identical(@readers.versions, old @readers.versions)
  }
  // A returning reader keeps their version for as long as it stays in the trial.
  claim every method {
    @hash_key == old @hash_key and every key: u64 {
      if (old self).kept_version(key) is some(version) and is_in_trial(@versions, version) {
        @kept_version(key) == version
      }
    }
  }
  // No reader has two views that weigh, however their assignments are used.
  claim has_one_weighing_view_each(@views.history(), @readers.awaits_view)
  claim every pub method except [assign, assign_from_alert, record_view] {
    @readers.awaits_same(old @readers)
  }
  // A wording's `readers_before` tells who was first assigned before it began.
  claim every version in @versions { version.readers_before <= @readers.count() }
  claim every method {
    every index, was in old @versions {
      @versions[index].readers_before
        == if @versions[index].revision == was.revision {
          was.readers_before
        } else {
          @readers.count()
        }
    }
  }

  // Rounds. Traffic only shifts in a review, or when a new wording starts afresh.
  claim every method except [review, reword] {
    every index, was in old @versions { @versions[index].weight == was.weight }
  }
  // Whatever changes a weight or a wording ends the round, just after the latest reader.
  claim every end in @rounds.ends { end <= @readers.count() }
  claim every method {
    @rounds.ends == old @rounds.ends + [(old @readers).count()]
      or (@rounds.ends == old @rounds.ends and lineup.is_same_raffle(old @versions, @versions))
  }
  // A reader stays in the round that they were assigned in, however late their view is.
  claim every method {
    every newcomer in 1..=(old @readers).count() {
      @rounds.round_of(newcomer) == (old self).rounds.round_of(newcomer)
    }
  }

  // Views. They and their successes only come from the page service.
  claim every method except [record_view] {
    every id: Int { @views.has_given(id) == (old self).views.has_given(id) }
  }
  claim every method except [record_view, report] { @views.history() == (old self).views.history() }
  // A view is counted by the first call whose time is past its window.
  claim lineup.is_counted(@versions, @views)
  claim @views.has_none_due()
  claim @views.window == @settings.report_window
  // Each view earns at most one success.
  claim every version in @versions { version.tally.total.successes <= version.tally.total.views }
  // A wording keeps the counts that a restore carried over, for as long as it lasts.
  claim every method {
    every index, was in old @versions {
      @versions[index].revision != was.revision
        or identical(@versions[index].tally.carried, was.tally.carried)
    }
  }

  // The verdict. It fits the versions, and the last one left is the winner at once.
  claim judging.is_sound(@verdict, @versions, @settings)
  claim @verdict is not :running
    or every index, _ in @versions { not judging.is_last_left(@versions, index) }
  // Only a review drops a version or gives a verdict, and only a rewording moves the deadline.
  claim every method except [review] {
    @verdict == old @verdict
      and every index, was in old @versions { @versions[index].is_dropped == was.is_dropped }
  }
  claim every method except [reword] { @deadline == old @deadline }
  // A verdict is never taken back.
  claim every method { old @verdict == :running or @verdict == old @verdict }

  // Settings and ids. The settings are valid, and neither they nor the clock's offset change.
  claim find_problem(@settings) is none
  claim every method {
    identical(@settings, old @settings) and @clock_offset == old @clock_offset
  }
  // The id is exact as a JavaScript number, and no view is of another trial's assignment.
  claim 0 < @id < 1 << 53 and not @earlier_runs.has(@id)
  claim every method {
    @id == old @id and identical(@earlier_runs, old @earlier_runs)
  }
  claim every view in @views.history() { @is_own(view.assignment) }

  // Saves. These are the rest of what a restore checks, so that it never refuses a real save.
  claim @versions.size >= 2 and every version in @versions { version.revision <= @rounds.ends.size }
  claim every id, run in @earlier_runs {
    0 < id < 1 << 53 and run.is_no_further_than(@readers.count(), @versions, @is_over())
  }
  claim every view in @views.history() { not @is_ahead(view.assignment) }
  claim lineup.counted_views_in(@versions) + @views.open.size <= @views.ids_given()
  claim lineup.weighing_views_in(@versions) + @views.open_weighing_views() <= @readers.ticked_off()

pub spec fn Trial.latest_view_weighs(self) -> Bool {
  @views.history().last() is some(view) and view.weighs
}

pub spec fn Trial.has_had_view(self, id: Int) -> Bool { @views.has_given(id) }

// Whether this view will go into the counts that versions are compared by, or has since the latest
// restore.
pub spec fn Trial.weighs(self, id: Int) -> Bool {
  any view in @views.history() { view.id == id and view.weighs }
}

pub spec fn Trial.has_numbered(self, assignment: Assignment) -> Bool {
  assignment.is_returning or @is_over() or 1 <= assignment.newcomer <= @readers.count()
}

pub spec fn Trial.is_over(self) -> Bool { @verdict is not :running }

// Whether an assignment is from this run, or means the same here as in the earlier one that gave
// it.
pub fn Trial.is_own(self, assignment: Assignment) -> Bool {
  assignment.trial == @id
    or (@earlier_runs.get(assignment.trial) is some(run) and run.covers(assignment))
}

// The trial's own time, when its caller's clock says `now`.
pub fn Trial.time_at(self, now: Moment) -> Moment { now - @clock_offset }

export fn default_settings() -> Settings { Settings {} }

// Begins a trial. Versions are numbered from 0, in the order of `headlines`. The same seed and the
// same calls give the same trial.
export fn Trial.new(headlines: [Text], settings: Settings, seed: u64, now: Moment) -> Trial
    fails Problem {
  claim fails
    == (headlines.size < 2
      or not headlines.all(headline => lineup.has_words(headline))
      or find_problem(settings) is not none
      or not headlines.all_distinct(headline => headline))
  claim if succeeds {
    result.versions.map(version => version.headline) == headlines
      and identical(result.settings, settings)
      and result.views.clock == now
      and result.clock_offset == 0s
      and result.views.history().size == 0
      and (every id: Int { not result.views.has_given(id) })
      and result.earlier_runs.is_empty()
      and result.readers.count() == 0
      and result.versions.all(version => not version.is_dropped and lineup.is_fresh(version))
      and result.verdict == :running
      and result.deadline == now + settings.time_limit
  }

  if headlines.size < 2 { fail :too_few_headlines }
  if headlines.any(lineup.is_blank) { fail :blank_headline }
  if find_problem(settings) is some(problem) { fail problem }
  if Set.of(headlines).size < headlines.size { fail :twin_headline }

  var rng = random.new(seed), hash_key = [u8(0); 16]
  hash_key.copy_from(rng.bytes(16))

  // No reader's id is empty, so this is nobody's hash. Browsers see it, so it isn't one of the
  // trial's random numbers.
  id = 1 + Int(siphash.siphash(hash_key, "") >> 12)

  // View ids start at random, so that a report that was meant for another trial is refused. They're
  // never 0, and stay small enough for JavaScript's numbers.
  views = OpenViews(settings.report_window, 1 + rng.below(1 << 52), now)
  Trial {
    id,
    settings,
    versions: headlines.map(headline => Version { headline }),
    views,
    hash_key,
    rng,
    deadline: now + settings.time_limit,
  }
}

fn find_problem(settings: Settings) -> Problem? {
  if settings.min_views < 1 { return :bad_min_views }
  if settings.report_window <= 0s { return :bad_report_window }
  if not 0.0 < settings.risk < 1.0 { return :bad_risk }
  if not 0.0 <= settings.draw_margin < F64.infinity() { return :bad_draw_margin }
  if settings.time_limit <= 0s { return :bad_time_limit }
  none
}

// Records that a reader saw their headline, and returns the id to report on that view by.
// If an assignment is used for several views, all but the first count as a returning reader's.
// `position` is any number that names the story's place on the page.
export fn Trial.record_view(edit self, assignment: Assignment, position: Int, now: Moment) -> Int
    fails Problem {
  spec is_new = not assignment.is_returning and not (old self).is_over()

  claim fails
    == not (@is_own(assignment)
      and lineup.is_known(old @versions, assignment)
      and (old self).has_numbered(assignment))
  claim if not @is_own(assignment) { fails :other_trial }
  claim @views.clock
    == if succeeds { max(old @views.clock, @time_at(now)) } else { old @views.clock }
  claim @views.history()
    == if succeeds {
      (old self).views.history() + [
        View {
          id: result,
          assignment,
          weighs: is_new and (old @readers).is_awaiting(assignment.newcomer),
          round: (old self).rounds.round_of(assignment.newcomer),
          position,
          shown_at: @views.clock,
        },
      ]
    } else {
      (old self).views.history()
    }

  // No other view has had its id, even before a restore.
  claim if succeeds {
    0 < result < 1 << 53 and not (old self).views.has_given(result)
  }

  claim every id: Int {
    @views.has_given(id) == ((old self).views.has_given(id) or (succeeds and id == result))
  }

  claim if fails { identical(self, old self) }
  claim if succeeds and is_new {
    @readers.awaits_all_but(old @readers, assignment.newcomer)
  } else {
    @readers.awaits_same(old @readers)
  }

  if not @is_own(assignment) { fail :other_trial }
  if not lineup.is_known(@versions, assignment) { fail :unknown_version }
  var weighs = false
  if not assignment.is_returning and @verdict is :running {
    // To carry on would leave a page service that loses the number with trials that never learn.
    if not @readers.has_number(assignment.newcomer) { fail :unknown_newcomer }
    weighs = @readers.tick_off(assignment.newcomer)
  }

  @advance(now)
  @views.add(assignment, weighs, @rounds.round_of(assignment.newcomer), position)
}

// Records what a view's reader did. Reports may come in any order, and more than once.
export fn Trial.report(edit self, view: Int, report: Report, now: Moment) -> Receipt fails Problem {
  claim @views.clock == max(old @views.clock, @time_at(now))

  // A report on any view that was recorded is taken, unless that view's window has passed.
  claim fails == not (old self).views.has_given(view)
  claim if succeeds and not (old self).views.history().any(was => was.id == view) {
    result == :too_late
  }

  claim every was in (old self).views.history() {
    if was.id == view {
      succeeds
        and result
          == if @views.clock - was.shown_at >= @settings.report_window {
            :too_late
          } else if was.stayed or (was.clicked and report != :stayed) {
            :repeated
          } else {
            :recorded
          }
    }
  }

  // No other view changes, and only a report that its reader stayed makes this one a success.
  claim @views.history().size == (old self).views.history().size
  claim every i, was in (old self).views.history() {
    @views.history()[i]
      == if was.id == view and succeeds and result != :too_late {
        View { ..was, clicked: true, stayed: was.stayed or report == :stayed }
      } else {
        was
      }
  }

  @advance(now)
  @views.report(view, report) else fail :unknown_view
}

// Changes a version's headline, and starts its counts and the time limit again. Its readers get the
// new wording: moving them would leave it with a fresher audience than its rivals have.
export fn Trial.reword(edit self, version: Int, headline: Str, now: Moment) fails Problem {
  claim fails
    == old (not is_in_trial(@versions, version)
      or not lineup.has_words(headline)
      or @verdict is not :running
      or (headline != @versions[version].headline and lineup.is_running(@versions, headline)))
  claim every other, was in old @versions {
    other == version
      or (@versions[other].headline == was.headline and @versions[other].revision == was.revision)
  }

  claim if fails or headline == old @versions[version].headline {
    identical(self, old self)
  } else {
    @versions[version].headline == headline
      and @versions[version].revision == old @versions[version].revision + 1
      and lineup.is_fresh(@versions[version])
      and @views.clock == max(old @views.clock, @time_at(now))
      and @deadline == @views.clock + @settings.time_limit
  }

  if not 0 <= version < @versions.size { fail :unknown_version }
  if @versions[version].is_dropped { fail :version_dropped }
  if @verdict is not :running { fail :trial_over }
  if lineup.is_blank(headline) { fail :blank_headline }

  // An editor who saves twice shouldn't lose the counts.
  if headline == @versions[version].headline { return }

  // If one of two twins were dropped, its readers could be moved off words that are still running.
  if @versions.any(rival => not rival.is_dropped and rival.headline == headline) {
    fail :twin_headline
  }

  @advance(now)
  revision = Size.of(@versions[version].revision + 1) else panic("nobody rewords 2^56 times")
  @versions[version] = Version { headline, revision, readers_before: @readers.count() }
  @rounds.end_after(@readers.count())
  @deadline = @views.clock + @settings.time_limit
}

// Drops any losers, shifts traffic and looks for a verdict. Call it every few seconds. Calling it
// more often doesn't make a wrong verdict likelier than the settings allow.
export fn Trial.review(edit self, now: Moment) -> Review {
  claim result.verdict == @verdict
  claim @views.clock == max(old @views.clock, @time_at(now))

  // Each drop is announced, once.
  claim every i, index in result.dropped { not result.dropped[..i].has(index) }
  claim every index: Int {
    result.dropped.has(index)
      == (is_in_trial(old @versions, index) and not is_in_trial(@versions, index))
  }

  // A version only loses to a rival that was still in the trial, and that it's clearly behind.
  claim every index in result.dropped {
    any other, rival in @versions {
      other != index
        and is_in_trial(old @versions, other)
        and judging.is_behind(@versions[index], rival, @settings)
        and judging.is_shown_worse(@versions[index], rival, @versions.size - 1, @settings)
    }
  }

  // A trial ends just when all that are left have had their minimum, and either its time is up or
  // they're shown to be close, as one alone always is.
  claim (old self).is_over()
    or @is_over()
      == (judging.all_had_minimum(@versions, @settings)
        and (@views.clock >= @deadline or judging.are_shown_close(@versions, @settings)))

  claim if not (old self).is_over() and @verdict is :draw(chosen) {
    draws.gets_draw(@versions, chosen)
  }

  // Readers aren't sent to an untried rewording, when words that were tried have done as well.
  claim if not (old self).is_over() and @verdict is :draw(chosen) {
    @versions[chosen].revision == 0
      or lineup.is_tried(@versions[chosen])
      or every rival in @versions {
        rival.is_dropped
          or rival.earned_weight < @versions[chosen].earned_weight
          or not lineup.is_tried(rival)
      }
  }

  // No loser is left in the trial.
  claim (old self).is_over() or judging.has_no_loser(@versions, @settings)

  @advance(now)
  if @verdict is not :running { return Review { dropped: [], verdict: @verdict } }

  dropped = judging.drop_losers(edit @versions, @settings)
  if judging.shift_traffic(edit @versions) { @rounds.end_after(@readers.count()) }
  @verdict = judging.verdict(@versions, @settings, is_out_of_time: @views.clock >= @deadline)
  Review { dropped, verdict: @verdict }
}

fn Trial.advance(edit self, now: Moment) {
  claim @views.clock == max(old @views.clock, @time_at(now))

  @views.advance(@time_at(now))
  lineup.count_closed_views(edit @versions, edit @views)
}

// Returns how each version was doing at the latest view, report, rewording or review.
export fn Trial.standings(self) -> List<Standing> {
  claim result.size == @versions.size
  claim every index, version in @versions {
    result[index].headline == version.headline
      and result[index].is_dropped == version.is_dropped
      and result[index].counts == version.tally.total
      and identical(result[index].share, @chance_of(index))
  }

  claim every standing in result {
    standing.counts.successes <= standing.counts.clicks <= standing.counts.views
  }

  // The counts are of all of this wording's views whose windows have passed, and of no others.
  claim every index, version in @versions {
    since_restore = lineup.views_of(@views.due(), index, version.revision)
    is_count_of(result[index].counts, version.tally.carried.total, since_restore)
  }

  List.filled_by(@versions.size, index => {
    version = @versions[index]
    Standing {
      headline: version.headline,
      is_dropped: version.is_dropped,
      share: @share_of(index),
      counts: version.tally.total,
    }
  })
}

// The chance that a new reader gets this version.
pub spec fn Trial.chance_of(self, index: Int) -> F64 {
  if @verdict is :winner(chosen) | :draw(chosen) {
    return if index == chosen { 1.0 } else { 0.0 }
  }

  if not is_in_trial(@versions, index) { return 0.0 }
  F64(@versions[index].weight) / F64(lineup.tickets_of(@versions))
}

// While a trial runs, each version in it has some chance of a new reader, and at least a fifth of
// any other's, give or take rounding.
pub proof fn keeps_a_fifth(trial: Trial, index: Int, other: Int) {
  require not trial.is_over(), is_in_trial(trial.versions, index)

  claim trial.chance_of(index) > 0.0
  claim 5.0 * trial.chance_of(index) >= trial.chance_of(other) * (1.0 - 1e-12)

  tickets = lineup.tickets_of(trial.versions)
  prove 200 <= tickets <= 1000 * trial.versions.size
}

fn Trial.share_of(self, index: Int) -> F64 {
  require 0 <= index < @versions.size

  if @verdict is :winner(chosen) | :draw(chosen) {
    return if index == chosen { 1.0 } else { 0.0 }
  }

  if @versions[index].is_dropped { return 0.0 }
  F64(@versions[index].weight) / F64(lineup.total_weight(@versions))
}
