// Saves that were made on purpose, with the right checksum.
const saved_at = Moment.epoch() + 3m

// It has a dropped version, a rewording, an earlier run, an unseen reader, and open and closed
// views.
fn busy_save() -> Save {
  begun = Moment.epoch()
  var trial = Trial.new(["A", "B", "C"], Settings { min_views: 5, risk: 0.9 }, 1, begun)
  for reader in 0..60 {
    assignment = trial.assign("{reader}").assignment
    view = trial.record_view(assignment, 1, begun)
    if assignment.version != 2 { _ = trial.report(view, :stayed, begun) }
  }

  expect trial.review(begun + 2m).dropped == [2]
  trial.reword(1, "D", begun + 2m)
  trial = Trial.restore(trial.save(begun + 2m), 1, begun + 2m)
  for reader in ["ann", "bob", "0"] {
    _ = trial.record_view(trial.assign(reader).assignment, 1, saved_at)
  }

  _ = trial.assign("unseen")
  trial.to_save(saved_at)
}

fn forge(save: Save) -> List<u8> { envelope.wrap(bytes.encode(save)) }

test "a save that breaks a rule is refused, though its checksum is right" {
  var save = busy_save()
  _ = Trial.restore(forge(save), 1, saved_at)

  match each(0..28) {
    0 => save.settings.risk = 0.0 / 0.0
    1 => save.settings.min_views = 1000
    2 => save.versions[1].headline = "A"
    3 => save.versions[0].is_dropped = true
    4 => save.versions.clear()
    5 => save.verdict = :winner(0)
    6 => save.verdict = :draw(each(-1, 0, 2, 3))
    7 => save.awaits_view.push(true)
    8 => save.round_ends.push(each(0, 64))
    9 => save.versions[1].readers_before = 64
    10 => save.runs[each(0, 1 << 53)] = save.runs.value_at(0)
    11 => save.runs.value_at(0).readers = 64
    12 => save.runs.value_at(0).revisions[0] = 1
    13 => save.runs.value_at(0).revisions.clear()
    14 => save.views.open[0].assignment.trial = 1
    15 => save.views.open[0].assignment.trial = save.runs.key_at(0)
    16 => save.views.open[0].assignment.version = each(-1, 3)
    17 => save.views.open[0].assignment.revision = each(-1, 2)
    18 => save.views.open[0].assignment.is_returning = true
    19 => save.views.open[0].assignment.newcomer = each(0, 62, 63)
    20 => save.views.open[0].stayed = true
    21 => save.versions[1].revision = 1 << 56
    22 => save.versions[0].tally.total.views += 1 << 50
    23 => save.versions[0].tally.groups.value_at(0).views += 40
    24 => save.versions[0].tally.total.successes += 1
    25 => save.views.ids.clear()
    26 => save.runs.value_at(0).is_over = true
    else => save.views.clock += 2m
  }

  expect Trial.restore(forge(save), 1, saved_at, is_after_crash: each(false, true)) fails :bad_save
}

// Puts a trial through each kind of call, and checks what its readers and editors would see.
fn exercise(edit trial: Trial) {
  for reader in ["0", "1", "ann", "unseen", "new"] {
    choice = trial.assign(reader)
    view = trial.record_view(choice.assignment, 1, saved_at)
    expect 0 < view < 1 << 53 and 0 < choice.assignment.trial < 1 << 53
    expect trial.report(view, :stayed, saved_at) == :recorded
    expect trial.assign(reader).headline == choice.headline
  }

  _ = trial.review(saved_at + 2h)
  trial.reword(0, "E", saved_at + 2h) catch _ {}
  running = trial.standings().filter(standing => not standing.is_dropped)
  expect Set.of(running.map(standing => standing.headline)).size == running.size > 0
  expect running.all(standing => not lineup.is_blank(standing.headline))
  expect running.all(standing => standing.counts.successes <= standing.counts.views)
  expect (running.sum(standing => standing.share) - 1.0).abs() < 1e-9
  _ = Trial.restore(trial.save(saved_at + 2h), 2, saved_at)
}

test "whichever byte is forged, the save is refused or gives a trial that works" {
  set_time_limit(120s)
  contents = bytes.encode(busy_save())
  var taken = 0
  for at, byte in contents {
    for forged in [u8(0), 0x1f, 0x3f, 0x7f, 0xff, byte +% 1, byte -% 1] {
      var changed = copy contents
      changed[at] = forged
      var trial = Trial.restore(envelope.wrap(changed), 1, saved_at) catch :bad_save { continue }
      exercise(edit trial)
      taken += 1
    }
  }

  expect taken > contents.size
}
