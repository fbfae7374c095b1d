// The versions of a story's headline, and how new readers are shared among them.
import random
import ./tally { SavedTally, Tally }
import ./views { Assignment, OpenViews, View }

pub const max_weight = 1000

// A version keeps a fifth of the greatest weight however badly it's doing, so that one with an
// unlucky start can still catch up.
pub const min_weight = max_weight / 5

pub type Weight = Int where min_weight <= it <= max_weight

const even_weight = (min_weight + max_weight) / 2

pub data Version {
  headline: Text,
  revision: Size = 0,
  // How many readers the trial had met when this wording began.
  readers_before: Size = 0,
  is_dropped: Bool = false,
  // Its share of new readers, relative to the other versions that are still in the trial.
  weight: Weight = even_weight,
  // The weight that it deserved at the latest review, and gets when traffic next shifts.
  earned_weight: Weight = even_weight,
  tally: Tally = Tally(),
}

// Whether a headline has any character but whitespace, zero-width ones and control characters.
pub spec fn has_words(headline: Str) -> Bool {
  any char in headline.chars.remaining() {
    code = Int(char)
    not (is_blank_char(code) or code <= 0x1f or 0x7f <= code <= 0x9f)
  }
}

pub fn is_blank(headline: Str) -> Bool {
  claim result == not has_words(headline)

  headline.chars.all(char => {
    char.is_space()
      or char is '\u{200b}'..='\u{200d}' | '\u{2060}' | '\u{feff}'
      or char is '\u{0}'..='\u{1f}' | '\u{7f}'..='\u{9f}'
  })
}

// Whether a version has no credit or blame yet.
pub spec fn is_fresh(version: Version) -> Bool {
  version.tally.total.views == 0
    and version.tally.carried.groups.is_empty()
    and version.weight == even_weight
    and version.earned_weight == even_weight
}

// Whether any view of a version's present words has weighed.
pub spec fn is_tried(version: Version) -> Bool { tally.weighing_views_in(version.tally.groups) > 0 }

pub fn is_in_trial(versions: [Version], index: Int) -> Bool {
  0 <= index < versions.size and not versions[index].is_dropped
}

// Whether a version that's still in the trial has these words.
pub spec fn is_running(versions: [Version], headline: Str) -> Bool {
  any version in versions { not version.is_dropped and version.headline == headline }
}

// No two versions that are still in the trial have the same words.
pub spec fn has_no_twins(versions: [Version]) -> Bool {
  every index, version in versions {
    every other, rival in versions {
      other == index or version.is_dropped or rival.is_dropped or version.headline != rival.headline
    }
  }
}

// New readers are shared by a raffle, in which each version has a run of tickets.
pub spec fn tickets_of(versions: [Version]) -> Int {
  versions.sum(version => if version.is_dropped { 0 } else { Int(version.weight) })
}

pub spec fn holds_ticket(versions: [Version], index: Int, ticket: Int) -> Bool {
  is_in_trial(versions, index)
    and 0 <= ticket - tickets_of(versions[..index]) < versions[index].weight
}

// Each version has the same wording and weight. A drop doesn't change the odds among the rest.
pub spec fn is_same_raffle(before: [Version], after: [Version]) -> Bool {
  after.size == before.size and every index, was in before {
    after[index].revision == was.revision and after[index].weight == was.weight
  }
}

pub fn total_weight(versions: [Version]) -> Int {
  claim result == tickets_of(versions)

  versions.sum(version => if version.is_dropped { 0 } else { Int(version.weight) })
}

// Picks one of the versions that are still in the trial at random, by weight.
pub fn pick(versions: [Version], edit rng: random.Rng) -> Int {
  proved require versions.any(version => not version.is_dropped)

  claim is_in_trial(versions, result)
  claim last random.Rng.below(_, tickets) returned number
    and tickets == tickets_of(versions)
    and holds_ticket(versions, result, number)

  drawn = rng.below(total_weight(versions))
  var ticket = drawn
  for index, version in versions {
    invariant ticket == drawn - tickets_of(versions[..index]) and ticket >= 0

    if version.is_dropped { continue }
    if ticket < version.weight { return index }
    ticket -= version.weight
  }

  panic("the ticket is less than the total weight")
}

// Whether the assignment names a wording that this trial has had.
pub fn is_known(versions: [Version], assignment: Assignment) -> Bool {
  0 <= assignment.version < versions.size
    and 0 <= assignment.revision <= versions[assignment.version].revision
}

pub spec fn views_of(views: [View], version: Int, revision: Int) -> [View] {
  views.filter(view => view.assignment.version == version and view.assignment.revision == revision)
}

// Each version's counts are of exactly the closed views of its present wording.
pub spec fn is_counted(versions: [Version], views: OpenViews) -> Bool {
  (every view in views.closed { is_known(versions, view.assignment) })
    and (every view in views.open.items() { is_known(versions, view.assignment) })
    and every index, version in versions {
      version.tally.counted == views_of(views.closed, index, version.revision)
    }
}

pub spec fn counted_views_in(versions: [Version]) -> Int {
  versions.sum(version => version.tally.total.views)
}

pub spec fn weighing_views_in(versions: [Version]) -> Int {
  versions.sum(version => tally.weighing_views_in(version.tally.groups))
}

// Only the counts differ, and they've only grown.
pub spec fn only_counts_grew(before: [Version], after: [Version]) -> Bool {
  after.size == before.size and every index, was in before {
    identical(after[index], Version { ..was, tally: after[index].tally })
      and after[index].tally.total.views >= was.tally.total.views
      and identical(after[index].tally.carried, was.tally.carried)
  }
}

// Counts the views whose report windows have passed. A view and its success are counted together,
// so that a version doesn't look worse for having more reports still on their way.
pub fn count_closed_views(edit versions: [Version], edit views: OpenViews) {
  proved require is_counted(versions, views)

  claim is_counted(versions, views)
  claim only_counts_grew(old versions, versions)
  claim views.has_none_due() and views.history() == (old views).history()
  claim counted_views_in(versions) + views.open.size
    <= counted_views_in(old versions) + old views.open.size
  claim weighing_views_in(versions) + views.open_weighing_views()
    <= weighing_views_in(old versions) + (old views).open_weighing_views()

  while views.close_next() is some(view) {
    invariant is_counted(versions, views)
    invariant counted_views_in(versions) + views.open.size
      <= counted_views_in(old versions) + old views.open.size
    invariant weighing_views_in(versions) + views.open_weighing_views()
      <= weighing_views_in(old versions) + (old views).open_weighing_views()

    edit version = versions[view.assignment.version]
    if version.revision == view.assignment.revision { version.tally.add(view) }
  }
}

pub data SavedVersion {
  headline: Text,
  revision: Size,
  readers_before: Size,
  is_dropped: Bool,
  weight: Weight,
  earned_weight: Weight,
  tally: SavedTally,
}

pub fn Version.save(self) -> SavedVersion {
  Version { headline, revision, readers_before, is_dropped, weight, earned_weight, tally } = self
  SavedVersion {
    headline,
    revision,
    readers_before,
    is_dropped,
    weight,
    earned_weight,
    tally: tally.save(),
  }
}

// The versions are the same, but for when their views were counted.
pub spec fn are_alike(versions: [Version], others: [Version]) -> Bool {
  others.size == versions.size and every index, version in versions {
    identical(others[index], Version { ..version, tally: others[index].tally })
      and others[index].tally.total == version.tally.total
      and identical(others[index].tally.groups, version.tally.groups)
  }
}

pub spec fn are_saved_as(versions: [Version], saved: [SavedVersion]) -> Bool {
  saved.size == versions.size and every index, version in versions {
    kept = saved[index]
    kept.headline == version.headline
      and kept.revision == version.revision
      and kept.readers_before == version.readers_before
      and kept.is_dropped == version.is_dropped
      and kept.weight == version.weight
      and kept.earned_weight == version.earned_weight
      and kept.tally.total == version.tally.total
      and identical(kept.tally.groups, version.tally.groups)
  }
}

// Returns none if a headline is blank or has a twin, or its counts are impossible.
pub fn restore(saved: [SavedVersion]) -> List<Version>? {
  claim if result is some(versions) {
    are_saved_as(versions, saved) and has_no_twins(versions) and every version in versions {
      has_words(version.headline) and version.tally.is_just_restored()
    }
  }

  // What a trial saved is never refused.
  claim every was: List<Version> {
    if are_saved_as(was, saved)
        and has_no_twins(was)
        and was.all(version => has_words(version.headline)) {
      result is not none
    }
  }

  var versions = List<Version>(), running = Set<Text>()
  for at, version in saved {
    invariant are_saved_as(versions, saved[..at]) and has_no_twins(versions)
    invariant every words: Text { running.has(words) == is_running(versions, words) }
    invariant every done in versions { has_words(done.headline) and done.tally.is_just_restored() }

    SavedVersion { headline, revision, readers_before, is_dropped, weight, earned_weight, .. } =
      version
    if is_blank(headline) { return none }
    if not is_dropped and not running.add(headline) { return none }
    tally = try Tally.restore(version.tally)
    versions.push(Version {
      headline,
      revision,
      readers_before,
      is_dropped,
      weight,
      earned_weight,
      tally,
    })
  }

  versions
}

// Versions that have the same counts have the same totals.
pub proof fn totals_agree(versions: [Version], others: [Version]) {
  require others.size == versions.size
  require every index, version in versions {
    others[index].tally.total == version.tally.total
      and identical(others[index].tally.groups, version.tally.groups)
  }

  claim counted_views_in(versions) == counted_views_in(others)
    and weighing_views_in(versions) == weighing_views_in(others)

  if versions.size > 0 {
    totals_agree(versions[..versions.size - 1], others[..others.size - 1])
  }
}

// Whether the versions have counted no more than so many views, and so many that weigh.
pub fn has_at_most(versions: [Version], views: Int, weighing_views: Int) -> Bool {
  claim result
    == (counted_views_in(versions) <= views and weighing_views_in(versions) <= weighing_views)

  var views_left = views, weighing_views_left = weighing_views
  if views < 0 or weighing_views < 0 { return false }
  for at, version in versions {
    invariant 0 <= views_left == views - counted_views_in(versions[..at])
    invariant 0 <= weighing_views_left == weighing_views - weighing_views_in(versions[..at])

    weighing = version.tally.weighing_views()
    if version.tally.total.views > views_left or weighing > weighing_views_left { return false }
    views_left -= version.tally.total.views
    weighing_views_left -= Int(weighing)
  }

  true
}
