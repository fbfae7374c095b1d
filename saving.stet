// Carries a trial across a restart.
part of headlines

// Later releases have to go on reading this, and the types in it. saved/ has their layout.
data Save is Bytes {
  // The trial's time, which may be later than any that a call has given it.
  saved_at: Moment,
  // Every run so far, by its id, including the one that was saved.
  runs: Map<Int, Run>,
  settings: Settings,
  versions: List<SavedVersion>,
  views: SavedViews,
  // These two are the columns of `Readers`.
  readers: Map<u64, Int>,
  awaits_view: List<Bool>,
  round_ends: List<Int>,
  hash_key: [u8; 16],
  rng_state: (u64, u64, u64, u64),
  deadline: Moment,
  verdict: Verdict,
}

// Returns the trial as bytes, which have no reader's id but should be kept private.
export fn Trial.save(self, now: Moment) -> List<u8> { envelope.wrap(@to_save(now).encode()) }

fn Save.encode(self) -> List<u8> {
  claim identical(bytes.try_decode<Save>(result), self)

  proof maps_go_by_entries()
  bytes.encode(self)
}

// Whether a trial is in the same state as another was. Only its ids and its clock's offset differ,
// and after a crash, none of its open views weighs.
pub spec fn Trial.carries_on_from(self, was: Trial, is_after_crash: Bool) -> Bool {
  identical(@settings, was.settings)
    and lineup.are_alike(@versions, was.versions)
    and @views.clock == was.views.clock
    and @views.closed.size == 0
    and @views.open.size == was.views.open.size
    and (every i, view in was.views.open.items() {
      @views.open.items()[i] == View { ..view, weighs: view.weighs and not is_after_crash }
    })
    and (every id: Int { @views.has_given(id) == was.views.has_given(id) })
    and identical(@readers, was.readers)
    and @rounds.ends == was.rounds.ends
    and @hash_key == was.hash_key
    and identical(@rng, was.rng)
    and @deadline == was.deadline
    and @verdict == was.verdict
}

// A restore gives no view a weight that it didn't have.
pub proof fn weighs_as_before(trial: Trial, was: Trial, is_after_crash: Bool) {
  require trial.carries_on_from(was, is_after_crash)

  claim every id: Int {
    if trial.weighs(id) { was.weighs(id) and not is_after_crash }
  }
}

// Whether this is the id of the present run, or of one that it carries on from.
pub spec fn Trial.has_had_id(self, id: Int) -> Bool { id == @id or @earlier_runs.has(id) }

// These two hold of any real trial. It would need centuries to have so many views, and a generator
// only refuses a state of all zeros, which it never reaches.
pub spec fn Trial.is_realistic(self) -> Bool {
  @views.ids_given() <= 1 << 52 and random.Rng.from_stand_in(@rng.stand_in()) is not none
}

// Whether an assignment has a new reader's number or a wording that the trial has yet to give.
pub spec fn Trial.is_ahead(self, assignment: Assignment) -> Bool {
  not (@is_over() or assignment.is_returning or assignment.newcomer <= @readers.count())
    or (0 <= assignment.version < @versions.size
      and assignment.revision > @versions[assignment.version].revision)
}

spec fn Trial.is_saved_as(self, save: Save) -> Bool {
  identical(@settings, save.settings)
    and lineup.are_saved_as(@versions, save.versions)
    and @views.is_saved_as(save.views)
    and identical(@readers.versions, save.readers)
    and @readers.awaits_view == save.awaits_view
    and @rounds.ends == save.round_ends
    and @hash_key == save.hash_key
    and @rng.stand_in() == save.rng_state
    and @deadline == save.deadline
    and @verdict == save.verdict
}

fn Trial.to_save(self, now: Moment) -> Save {
  claim @is_saved_as(result) and result.saved_at == @time_at(now)
  claim every id: Int { result.runs.has(id) == @has_had_id(id) }
  claim result.is_sound(@versions)
  claim if @is_realistic() { result.views.is_sound(@settings.report_window) }
  claim every assignment: Assignment {
    (result.runs.get(assignment.trial) is some(run) and run.covers(assignment))
      == if assignment.trial == @id { not @is_ahead(assignment) } else { @is_own(assignment) }
  }

  var all_runs = copy @earlier_runs
  all_runs[@id] = Run {
    readers: @readers.count(),
    revisions: @versions.map(version => version.revision),
    is_over: @verdict is not :running,
  }

  Save {
    saved_at: @time_at(now),
    runs: all_runs,
    settings: @settings,
    versions: @versions.map(version => version.save()),
    views: @views.save(),
    readers: copy @readers.versions,
    awaits_view: copy @readers.awaits_view,
    round_ends: copy @rounds.ends,
    hash_key: @hash_key,
    rng_state: @rng.stand_in(),
    deadline: @deadline,
    verdict: @verdict,
  }
}

// Makes a trial that carries on from a save, as if no time had passed since. The seed only chooses
// its new ids: two restores of the same save with the same seed aren't told apart.
// `is_after_crash` says that the save wasn't the trial's last act, so reports may have been lost.
export fn Trial.restore(saved: [u8], seed: u64, now: Moment, is_after_crash: Bool = false) -> Trial
    fails Problem {
  claim if fails or envelope.unwrap(saved) is none { fails :bad_save }
  claim if succeeds and is_after_crash {
    every id: Int { not result.weighs(id) }
  }

  contents = envelope.unwrap(saved) else fail :bad_save
  save = bytes.try_decode<Save>(contents) else fail :bad_save

  // A test may use one seed throughout, so the ids depend on the save too.
  var ids = random.new(seed ^ siphash.siphash(save.hash_key, contents))
  var trial = Trial.from_save(save, edit ids, now) else fail :bad_save

  // The headline whose stays are slower to come would have lost more of them.
  if is_after_crash { trial.views.keep_open_from_weighing() }
  trial
}

fn Trial.from_save(take save: Save, edit ids: random.Rng, now: Moment) -> Trial? {
  claim if result is some(trial) {
    trial.is_saved_as(old save)
      and identical(trial.earlier_runs, old save.runs)
      and trial.clock_offset == now - old save.saved_at
      and trial.views.closed.size == 0
      and trial.versions.all(version => version.tally.is_just_restored())
  }

  // It's never refused if a trial made it.
  claim every was: Trial {
    if was.is_realistic()
        and was.is_saved_as(old save)
        and (old save).is_sound(was.versions)
        and (old save).views.is_sound(was.settings.report_window) {
      result is not none
    }
  }

  versions = try lineup.restore(save.versions)
  prove every was: Trial {
    if was.is_saved_as(save) and save.is_sound(was.versions) { save.is_sound(versions) }
  } by {
    if was.is_saved_as(save) and save.is_sound(was.versions) {
      judged_alike(save, was.versions, versions)
    }
  }

  if not save.keeps_rules(versions) { return none }

  Trial {
    id: runs.draw_id(save.runs, edit ids),
    earlier_runs: take save.runs,
    settings: save.settings,
    versions,
    views: try OpenViews.restore(take save.views, save.settings.report_window, edit ids),
    readers: try Readers.restore(take save.readers, take save.awaits_view),
    rounds: try Rounds.restore(take save.round_ends),
    hash_key: save.hash_key,
    rng: try random.Rng.from_stand_in(save.rng_state),
    clock_offset: now - save.saved_at,
    deadline: save.deadline,
    verdict: save.verdict,
  }
}

// Whether the parts of a save agree with each other. `versions` are its own, once restored.
fn Save.keeps_rules(self, versions: [Version]) -> Bool {
  claim result == @is_sound(versions)

  find_problem(@settings) is none
    and judging.could_have_reached(@verdict, versions, @settings)
    and @has_sound_readers()
    and @has_sound_runs(versions)
    and @has_sound_views()
    and @has_sound_counts(versions)
}

spec fn Save.is_sound(self, versions: [Version]) -> Bool {
  find_problem(@settings) is none
    and judging.is_reachable(@verdict, versions, @settings)
    and @has_sound_readers()
    and @has_sound_runs(versions)
    and @views.open.all(view => @has_given(view.assignment))
    and has_one_weighing_view_each(@views.open, @awaits_view)
    and versions.all(version => version.revision <= @round_ends.size)
    and spans.is_ordered(@views.ids)
    and lineup.counted_views_in(versions) + @views.open.size <= spans.size_of(@views.ids)
    and lineup.weighing_views_in(versions) + @views.open.count(view => view.weighs)
      <= @awaits_view.count(awaits => not awaits)
}

proof fn judged_alike(save: Save, versions: [Version], others: [Version]) {
  require lineup.are_alike(versions, others), save.is_sound(versions)

  claim save.is_sound(others)

  lineup.totals_agree(versions, others)
}

// Nothing names a reader whom the trial hasn't met.
fn Save.has_sound_readers(self) -> Bool {
  @round_ends.all(end => end <= @readers.size)
    and @versions.all(version => version.readers_before <= @readers.size)
}

// No run has given a reader's number or a wording that the trial has yet to give.
fn Save.has_sound_runs(self, versions: [Version]) -> Bool {
  @runs.all(
    (id, run) => 0 < id < 1 << 53
      and run.is_no_further_than(@readers.size, versions, @verdict is not :running)
  )
}

// Each open view is of one of the trial's assignments, and no reader could have two that weigh.
fn Save.has_sound_views(self) -> Bool {
  claim result
    == (@views.open.all(view => @has_given(view.assignment))
      and has_one_weighing_view_each(@views.open, @awaits_view))

  var newcomers = Set<Int>()
  for at, view in @views.open {
    invariant every number: Int {
      newcomers.has(number)
        == @views.open[..at].any(done => done.weighs and done.assignment.newcomer == number)
    }

    if not @has_given(view.assignment) { return false }
    if not view.weighs { continue }
    Assignment { is_returning, newcomer, .. } = view.assignment
    if is_returning or not is_ticked_off(@awaits_view, newcomer) { return false }
    if not newcomers.add(newcomer) { return false }
  }

  true
}

fn Save.has_given(self, assignment: Assignment) -> Bool {
  run = @runs.get(assignment.trial) else return false
  version = @versions.get(assignment.version) else return false
  run.covers(assignment) and 0 <= assignment.revision <= version.revision
}

// Every view had an id, every one that weighs a reader, and every rewording ended a round. That
// also keeps the counts far too small to overflow.
fn Save.has_sound_counts(self, versions: [Version]) -> Bool {
  ids = spans.count(@views.ids) else return false
  seen_by = @awaits_view.count(awaits => not awaits)
  open_weighing_views = @views.open.count(view => view.weighs)
  versions.all(version => version.revision <= @round_ends.size)
    and lineup.has_at_most(versions, ids - @views.open.size, seen_by - open_weighing_views)
}
