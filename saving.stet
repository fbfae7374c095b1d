// Carries a trial across a restart.
part of headlines

// Later releases have to go on reading this, and the types in it. saved/ has their layout.
data Save is Bytes {
  // The trial's time, which may be later than any that a call has given it.
  saved_at: Moment,
  // Every run so far, by its id, including the one that was saved.
  runs: Map<Int, Run>,
  settings: Settings,
  versions: List<SavedVersion>,
  views: SavedViews,
  readers: Map<u64, Int>,
  awaits_view: List<Bool>,
  round_ends: List<Int>,
  hash_key: [u8; 16],
  rng: random.Rng,
  deadline: Moment,
  verdict: Verdict,
}

// Returns the trial as bytes, which have no reader's id but should be kept private.
export fn Trial.save(self, now: Moment) -> List<u8> { envelope.wrap(bytes.encode(@to_save(now))) }

fn Trial.to_save(self, now: Moment) -> Save {
  var all_runs = copy @earlier_runs
  all_runs[@id] = Run {
    readers: @readers.size,
    revisions: @versions.map(version => version.revision),
  }

  Save {
    saved_at: @time_at(now),
    runs: all_runs,
    settings: @settings,
    versions: @versions.map(version => version.save()),
    views: @views.save(),
    readers: @readers,
    awaits_view: @awaits_view,
    round_ends: @rounds.ends,
    hash_key: @hash_key,
    rng: @rng,
    deadline: @deadline,
    verdict: @verdict,
  }
}

// Makes a trial that carries on from a save, as if no time had passed since. The seed only chooses
// its new ids: two restores of the same save with the same seed aren't told apart.
export fn Trial.restore(saved: [u8], seed: u64, now: Moment) -> Trial fails Problem {
  contents = envelope.unwrap(saved) else fail :bad_save
  save = bytes.try_decode<Save>(contents) else fail :bad_save

  // A test may use one seed throughout, so the ids depend on the save too.
  var ids = random.new(seed ^ siphash.siphash(save.hash_key, contents))
  Trial.from_save(save, edit ids, now) else fail :bad_save
}

fn Trial.from_save(take save: Save, edit ids: random.Rng, now: Moment) -> Trial? {
  Trial {
    id: runs.draw_id(save.runs, edit ids),
    earlier_runs: take save.runs,
    settings: save.settings,
    versions: try lineup.restore(save.versions),
    views: try OpenViews.restore(take save.views, save.settings.report_window, edit ids),
    readers: take save.readers,
    awaits_view: take save.awaits_view,
    rounds: try Rounds.restore(take save.round_ends),
    hash_key: save.hash_key,
    rng: save.rng,
    clock_offset: now - save.saved_at,
    deadline: save.deadline,
    verdict: save.verdict,
  }
}
