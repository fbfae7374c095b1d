// This file is only here for its proofs, which are about whole runs of calls.
import ./core/lineup { is_in_trial, is_known, is_running, is_same_raffle }
import ./core/views { Assignment, Report }
import ./headlines { Choice, Problem, Trial, weighs_as_before }

pub type Call =
  | assign(List<u8>)
  | assign_from_alert(List<u8>, Int)
  | record_view(Assignment, Int, Moment)
  | report(Int, Report, Moment)
  | reword(Int, Text, Moment)
  | review(Moment)
  | restart(Moment, u64, Moment, Bool)

// Saves a trial, and puts a restored one in its place.
pub fn restart(edit trial: Trial, saved_at: Moment, seed: u64, now: Moment, is_after_crash: Bool)
    fails Problem {
  claim if (old trial).is_realistic() { succeeds }
  claim if fails { identical(trial, old trial) }
  claim if succeeds { trial.carries_on_from(old trial, is_after_crash) }
  claim every id: Int {
    trial.has_had_view(id) == (old trial).has_had_view(id)
      and if trial.weighs(id) { (old trial).weighs(id) and (fails or not is_after_crash) }
  }

  // So each reader is known as they were.
  claim every reader: List<u8> { trial.key_of(reader) == (old trial).key_of(reader) }
  claim every key: u64 {
    trial.kept_version(key) == (old trial).kept_version(key)
      and trial.readers.has_met(key) == (old trial).readers.has_met(key)
      and trial.readers.number_of(key) == (old trial).readers.number_of(key)
      and trial.is_still_new(key) == (old trial).is_still_new(key)
  }

  // No time passes, whatever the clocks say.
  claim if succeeds { trial.time_at(now) == (old trial).time_at(saved_at) }

  // Its id is new.
  claim if succeeds {
    not (old trial).has_had_id(trial.id) and every id: Int {
      trial.has_had_id(id) == (id == trial.id or (old trial).has_had_id(id))
    }
  }

  // It takes what the saved trial had given, and nothing that has since got ahead of the save.
  claim if succeeds {
    every assignment: Assignment {
      trial.is_own(assignment)
        == if assignment.trial == old trial.id {
          not (old trial).is_ahead(assignment)
        } else {
          assignment.trial == trial.id or (old trial).is_own(assignment)
        }
    }
  }

  trial = Trial.restore(trial.save(saved_at), seed, now, is_after_crash)
  proof weighs_as_before(trial, old trial, is_after_crash)
}

// Assigns a reader, and names the version that they last saw, if there is one.
fn visit(edit trial: Trial, reader: [u8], named: Int?) -> Choice {
  if named is some(version) {
    trial.assign_from_alert(reader, version)
  } else {
    trial.assign(reader)
  }
}

// Whether the trial has had the named version, if there is one.
fn can_name(trial: Trial, named: Int?) -> Bool {
  version = named else return true
  0 <= version < trial.versions.size
}

// Whatever happens between a reader's two visits, and whichever versions are named, they get the
// same headline if their version was neither dropped nor reworded. So they do if their words have
// stayed in the trial throughout, whichever version has had them.
pub fn sees_same_headline(
  edit trial: Trial,
  reader: [u8],
  named: Int?,
  between: [Call],
  next_named: Int?,
) -> ProofOnly<Bool> {
  require not reader.is_empty(), can_name(trial, named), can_name(trial, next_named)

  claim succeeds and result

  first = visit(edit trial, reader, named)
  Assignment { version, revision, .. } = first.assignment
  spec key = trial.key_of(reader)
  spec var have_words_stayed = true
  for call in between {
    invariant trial.key_of(reader) == key and can_name(trial, next_named)
    invariant trial.versions[version].revision >= revision
    invariant have_words_stayed or has_left(trial, first.assignment)
    invariant if have_words_stayed {
      is_in_trial(trial.versions, version)
        and trial.kept_version(key) == version
        and trial.versions[version].headline == first.headline
    }

    make(edit trial, call) catch _ {}  // A call that's refused mustn't break the rule either.
    spec have_words_stayed = have_words_stayed and is_running(trial.versions, first.headline)
  }

  second = visit(edit trial, reader, next_named)
  proof_only(
    second.headline == first.headline
      or (has_left(trial, first.assignment) and not have_words_stayed)
  )
}

// Whatever happens between a reader's two visits, a running trial only takes them for new at the
// second if it gives them the very same assignment, but for the id that a restart changes.
pub fn is_new_only_once(edit trial: Trial, reader: [u8], between: [Call]) -> ProofOnly<Bool> {
  require not reader.is_empty()

  claim succeeds and result

  first = trial.assign(reader).assignment
  spec key = trial.key_of(reader)
  spec number = trial.readers.number_of(key)
  for call in between {
    invariant trial.is_over()
      or (trial.readers.has_met(key) and trial.readers.number_of(key) == number)
    invariant trial.key_of(reader) == key
    invariant is_known(trial.versions, first)
    invariant if trial.is_still_new(key) {
      not first.is_returning
        and not has_left(trial, first)
        and trial.kept_version(key) == first.version
    }

    make(edit trial, call) catch _ {}
  }

  second = trial.assign(reader).assignment
  proof_only(
    trial.is_over() or second.is_returning or second == Assignment { ..first, trial: trial.id }
  )
}

// Whatever happens after a new reader's visit, they get the same assignment again, until a view of
// theirs is recorded, a version is named for them, their wording leaves the trial or the trial
// ends.
pub fn stays_new_until_seen(edit trial: Trial, reader: [u8], between: [Call]) -> ProofOnly<Bool> {
  require not reader.is_empty()

  claim succeeds and result

  first = trial.assign(reader).assignment
  spec key = trial.key_of(reader)
  spec var was_named = false
  for at, call in between {
    invariant trial.key_of(reader) == key
    invariant is_known(trial.versions, first)
    invariant first.is_returning
      or is_viewed_in(between[..at], first)
      or was_named
      or has_left(trial, first)
      or trial.is_over()
      or (trial.is_still_new(key)
        and trial.readers.number_of(key) == first.newcomer
        and trial.kept_version(key) == first.version)

    spec was_named = was_named or names_version_for(call, trial, key)
    make(edit trial, call) catch _ {}
  }

  second = trial.assign(reader).assignment
  proof_only(
    second == Assignment { ..first, trial: trial.id }
      or first.is_returning
      or is_viewed_in(between, first)
      or was_named
      or has_left(trial, first)
      or trial.is_over()
  )
}

// Whatever happens after a version is named for a running trial's reader, they're a returning one.
pub fn stays_returning(
  edit trial: Trial,
  reader: [u8],
  version: Int,
  between: [Call],
  next_named: Int?,
) -> Bool {
  require not reader.is_empty(), can_name(trial, version), can_name(trial, next_named)

  claim succeeds and (result or (old trial).is_over())

  _ = trial.assign_from_alert(reader, version)
  spec key = trial.key_of(reader)
  for call in between {
    invariant trial.key_of(reader) == key
    invariant (old trial).is_over()
      or (trial.readers.has_met(key)
        and not trial.readers.is_awaiting(trial.readers.number_of(key)))

    make(edit trial, call) catch _ {}
  }

  visit(edit trial, reader, next_named).assignment.is_returning
}

// However often a reader is assigned, and whichever of those assignments their views are recorded
// with, no view but their first weighs, and not even that once a version is named for them.
pub fn weighs_only_first(
  edit trial: Trial,
  reader: [u8],
  named: Int?,
  calls: [Call],
) -> ProofOnly<Bool> {
  require not reader.is_empty(), can_name(trial, named)

  claim succeeds and result

  spec key = trial.key_of(reader)
  var given: List<Assignment> = [visit(edit trial, reader, named).assignment]
  var has_seen_story = named is not none
  spec number = trial.readers.number_of(key)
  spec var has_weighed_later = false
  for call in calls {
    invariant trial.key_of(reader) == key
    invariant not has_weighed_later
    invariant trial.is_over()
      or (trial.readers.has_met(key) and trial.readers.number_of(key) == number)
    invariant trial.is_over() or not (has_seen_story and trial.readers.is_awaiting(number))
    invariant trial.is_over() or every assignment in given {
      if assignment.is_returning {
        not trial.readers.is_awaiting(number)
      } else {
        assignment.newcomer == number
      }
    }

    match call {
      :assign(id) if id == reader => given.push(trial.assign(reader).assignment)
      :assign_from_alert(id, version) if id == reader and can_name(trial, version) => {
        given.push(trial.assign_from_alert(reader, version).assignment)
        has_seen_story = true
      }
      :record_view(assignment, position, now) if given.has(assignment) => {
        _ = trial.record_view(assignment, position, now) catch _ { continue }
        spec has_weighed_later =
          has_weighed_later or (has_seen_story and trial.latest_view_weighs())
        has_seen_story = true
      }
      else => make(edit trial, call) catch _ {}
    }
  }

  proof_only(not has_weighed_later)
}

spec fn is_viewed_in(calls: [Call], given: Assignment) -> Bool {
  any call in calls {
    call is :record_view(assignment, _, _) and assignment.newcomer == given.newcomer
  }
}

// Whether this call names a version for the reader with this key, and isn't refused.
spec fn names_version_for(call: Call, trial: Trial, key: u64) -> Bool {
  call is :assign_from_alert(reader, version)
    and trial.key_of(reader) == key
    and not reader.is_empty()
    and can_name(trial, version)
}

// Whether the wording has been dropped or reworded.
spec fn has_left(trial: Trial, given: Assignment) -> Bool {
  not is_in_trial(trial.versions, given.version)
    or trial.versions[given.version].revision != given.revision
}

// Whatever happens between two readers' first visits, the second is in a later round, unless both
// were shared out by the same weights, among the same wordings.
pub fn had_same_odds(
  edit trial: Trial,
  reader: [u8],
  between: [Call],
  other: [u8],
) -> ProofOnly<Bool> {
  require not reader.is_empty(), not other.is_empty()

  claim succeeds and result

  first = trial.assign(reader).assignment.newcomer
  spec raffle = trial.versions
  for call in between {
    invariant first <= trial.readers.count()
    invariant is_same_raffle(raffle, trial.versions)
      or (trial.rounds.ends.last() is some(end) and first <= end)

    make(edit trial, call) catch _ {}
  }

  spec is_first_visit = not trial.readers.has_met(trial.key_of(other))
  second = trial.assign(other).assignment.newcomer
  proof_only(
    not is_first_visit
      or second == 0
      or trial.rounds.round_of(first) < trial.rounds.round_of(second)
      or is_same_raffle(raffle, trial.versions)
  )
}

// However long after an assignment its view comes, it's taken, and so is a prompt report on it.
pub fn takes_view(
  edit trial: Trial,
  reader: [u8],
  named: Int?,
  between: [Call],
  position: Int,
  now: Moment,
) -> Bool {
  require not reader.is_empty(), can_name(trial, named)

  claim succeeds and result

  assignment = visit(edit trial, reader, named).assignment
  for call in between {
    invariant is_known(trial.versions, assignment) and trial.has_numbered(assignment)
    invariant trial.is_own(assignment) and not trial.is_ahead(assignment)

    make(edit trial, call) catch _ {}
  }

  view = trial.record_view(assignment, position, now)
  trial.report(view, :stayed, now) == :recorded
}

// A trial is saved, and runs on to give a new reader's number or a wording. Whatever a restored one
// goes on to do, it refuses that assignment.
pub fn refuses_lost_assignment(
  edit trial: Trial,
  lost: Assignment,
  seed: u64,
  is_after_crash: Bool,
  calls: [Call],
  now: Moment,
) -> ProofOnly<Bool> {
  claim result

  spec is_lost = lost.trial == trial.id and trial.is_ahead(lost)
  restart(edit trial, now, seed, now, is_after_crash) catch _ {
    return proof_only(not trial.is_realistic())
  }

  for call in calls {
    invariant if is_lost { trial.has_had_id(lost.trial) and not trial.is_own(lost) }

    make(edit trial, call) catch _ {}
  }

  _ = trial.record_view(lost, 1, now) catch problem {
    return proof_only(not is_lost or problem == :other_trial)
  }

  proof_only(not is_lost)
}

// A trial is restored after a crash. Whatever calls and restarts follow, no view from before the
// save is added to the counts that versions are compared by.
pub fn never_weighs_waiting_view(
  edit trial: Trial,
  view: Int,
  saved_at: Moment,
  seed: u64,
  now: Moment,
  calls: [Call],
) -> ProofOnly<Bool> {
  claim result

  spec is_from_before = trial.has_had_view(view)
  restart(edit trial, saved_at, seed, now, is_after_crash: true) catch _ {
    return proof_only(not trial.is_realistic())
  }

  for call in calls {
    invariant if is_from_before { trial.has_had_view(view) and not trial.weighs(view) }

    make(edit trial, call) catch _ {}
  }

  proof_only(not (is_from_before and trial.weighs(view)))
}

// Makes any one call. Its claims say what every call leaves alone, so that a proof above can carry
// a fact around its loop without going through each kind of call.
fn make(edit trial: Trial, call: Call) {
  // For most of them: a reader keeps their key, no version goes, and a verdict stands.
  claim every reader: List<u8> { trial.key_of(reader) == (old trial).key_of(reader) }
  claim trial.versions.size == old trial.versions.size
  claim if (old trial).is_over() { trial.is_over() }

  // For `sees_same_headline`: words that are still running belong to the version that had them,
  // and a reader keeps their version while it's in the trial.
  claim every index, was in old trial.versions {
    if not was.is_dropped and is_running(trial.versions, was.headline) {
      is_in_trial(trial.versions, index) and trial.versions[index].headline == was.headline
    }
  }

  claim every key: u64 {
    if (old trial).kept_version(key) is some(version) and is_in_trial(trial.versions, version) {
      trial.kept_version(key) == version
    }
  }

  // For the proofs about who's new: a reader keeps their number, is never awaited again once
  // they're ticked off, and is only still new if they were before, with the same wording.
  claim every key: u64 {
    if (old trial).readers.has_met(key) {
      trial.readers.has_met(key)
        and trial.readers.number_of(key) == (old trial).readers.number_of(key)
    }
  }

  claim every newcomer in 1..=(old trial).readers.count() {
    if trial.readers.is_awaiting(newcomer) { (old trial).readers.is_awaiting(newcomer) }
  }

  claim every key: u64 {
    if (old trial).readers.has_met(key) and trial.is_still_new(key) {
      (old trial).is_still_new(key)
        and (old trial).kept_version(key) is some(version)
        and trial.kept_version(key) == version
        and trial.versions[version].revision == (old trial).versions[version].revision
    }
  }

  // For `had_same_odds`: the odds only change when a round ends, just after the latest reader.
  claim (trial.rounds.ends == old trial.rounds.ends
      and is_same_raffle(old trial.versions, trial.versions))
    or trial.rounds.ends == old trial.rounds.ends + [(old trial).readers.count()]
  claim trial.readers.count() >= (old trial).readers.count()

  // For `never_weighs_waiting_view`: a view that doesn't weigh never comes to.
  claim every id: Int {
    if (old trial).has_had_view(id) and not (old trial).weighs(id) {
      trial.has_had_view(id) and not trial.weighs(id)
    }
  }

  match call {
    :assign(reader) => _ = trial.assign(reader)
    :assign_from_alert(reader, version) => _ = trial.assign_from_alert(reader, version)
    :record_view(assignment, position, now) => _ = trial.record_view(assignment, position, now)
    :report(view, report, now) => _ = trial.report(view, report, now)
    :reword(version, headline, now) => trial.reword(version, headline, now)
    :review(now) => _ = trial.review(now)
    :restart(saved_at, seed, now, is_after_crash) => {
      restart(edit trial, saved_at, seed, now, is_after_crash)
    }
  }
}
