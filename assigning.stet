// Chooses which version a reader gets, and whether they're a new reader or a returning one.
part of headlines

pub fn Trial.key_of(self, reader: [u8]) -> u64 { siphash.siphash(@hash_key, reader) }

// The version that a reader is bound to get, or none if one has yet to be picked for them.
pub spec fn Trial.kept_version(self, key: u64) -> Int? {
  if @readers.versions.get(key) is some(version) and is_in_trial(@versions, version) {
    return version
  }

  if @verdict is :winner(version) | :draw(version) { version } else { none }
}

// Whether a running trial awaits this reader's first view, of the wording that they were first
// given.
pub spec fn Trial.is_still_new(self, key: u64) -> Bool {
  version = @readers.versions.get(key) else return false
  not @is_over()
    and @readers.is_awaiting(@readers.number_of(key))
    and is_in_trial(@versions, version)
    and @readers.number_of(key) > @versions[version].readers_before
}

// Chooses the headline for a reader, who is known by any id that's the same on each visit. A new
// reader gets the same assignment until a view of theirs is recorded, unless a version is named
// for them, theirs is reworded or dropped, or the trial ends.
export fn Trial.assign(edit self, reader: [u8]) -> Choice fails Problem {
  claim fails == reader.is_empty()
  claim if succeeds { is_in_trial(@versions, result.assignment.version) }
  claim if succeeds {
    result.headline == @versions[result.assignment.version].headline
      and result.assignment.revision == @versions[result.assignment.version].revision
      and result.assignment.trial == @id
  }

  claim @views.clock == old @views.clock
  claim if succeeds { @kept_version(@key_of(reader)) == result.assignment.version }

  // A reader is new on their first visit, and for as long as their first view is awaited.
  claim if succeeds {
    result.assignment.is_returning
      == ((old @readers).has_met(@key_of(reader)) and not (old self).is_still_new(@key_of(reader)))
  }

  claim if succeeds and @verdict is :running { @readers.has_met(@key_of(reader)) }
  claim every key: u64 {
    key == @key_of(reader) or @readers.has_met(key) == (old @readers).has_met(key)
  }

  // A reader who has no version to keep gets the one whose ticket is drawn.
  claim if succeeds and (old self).kept_version(@key_of(reader)) is none {
    last random.Rng.below(_, tickets) returned ticket
      and tickets == lineup.tickets_of(@versions)
      and lineup.holds_ticket(@versions, result.assignment.version, ticket)
  }

  // Only a running trial's new reader is given their number, and it's one that nobody else has had.
  claim if succeeds {
    result.assignment.newcomer
      == if result.assignment.is_returning { 0 } else { @readers.number_of(@key_of(reader)) }
  }

  claim if fails {
    identical(self, old self)
  } else if result.assignment.is_returning {
    @readers.awaits_all_but(old @readers, @readers.number_of(@key_of(reader)))
  } else if (old @readers).has_met(@key_of(reader)) or @is_over() {
    identical(self, old self)
  } else {
    @readers.has_one_more(old @readers, is_awaited: true)
      and result.assignment.newcomer == @readers.count()
  }

  // Every reader who had no id would be taken for the same one, and go to one version.
  if reader.is_empty() { fail :no_reader }

  key = @key_of(reader)
  known = @readers.find(key) else return @assign_unmet(key, named: none)
  if @is_new(known) {
    @choice(known.version, is_returning: false, newcomer: known.number)
  } else {
    @assign_returning(known, named: none)
  }
}

// Chooses the headline for a reader who last saw `version`, in an alert or on the page. They get
// that version, unless they already have one that's still in the trial, and are a returning reader
// from now on. Once there's a verdict, they're assigned like anyone else.
//
// The page service names a version on every return visit, and not just after an alert. This keeps
// the name of the Go method that calls it.
export fn Trial.assign_from_alert(edit self, reader: [u8], version: Int) -> Choice fails Problem {
  claim if reader.is_empty() {
    fails :no_reader
  } else if 0 <= version < @versions.size {
    succeeds
  } else {
    fails :unknown_version
  }

  claim if fails { identical(self, old self) }
  claim if succeeds {
    is_in_trial(@versions, result.assignment.version)
      and result.headline == @versions[result.assignment.version].headline
      and result.assignment.revision == @versions[result.assignment.version].revision
      and result.assignment.trial == @id
      and result.assignment.newcomer == 0
      and @kept_version(@key_of(reader)) == result.assignment.version
  }

  // A version that the reader is bound to get comes first, then the named one, and then the raffle.
  claim if succeeds {
    if (old self).kept_version(@key_of(reader)) is some(kept) {
      result.assignment.version == kept
    } else if is_in_trial(@versions, version) {
      result.assignment.version == version
    } else {
      last random.Rng.below(_, tickets) returned ticket
        and tickets == lineup.tickets_of(@versions)
        and lineup.holds_ticket(@versions, result.assignment.version, ticket)
    }
  }

  // A running trial remembers them, and no longer awaits a first view of theirs.
  claim if succeeds {
    result.assignment.is_returning == (not @is_over() or (old @readers).has_met(@key_of(reader)))
      and @readers.has_met(@key_of(reader)) == result.assignment.is_returning
      and not @readers.is_awaiting(@readers.number_of(@key_of(reader)))
      and if (old @readers).has_met(@key_of(reader)) {
        @readers.awaits_all_but(old @readers, @readers.number_of(@key_of(reader)))
      } else if @is_over() {
        @readers.awaits_same(old @readers)
      } else {
        @readers.has_one_more(old @readers, is_awaited: false)
      }
  }

  claim every key: u64 {
    key == @key_of(reader) or @readers.has_met(key) == (old @readers).has_met(key)
  }

  claim @views.clock == old @views.clock

  if reader.is_empty() { fail :no_reader }
  if not 0 <= version < @versions.size { fail :unknown_version }

  key = @key_of(reader)
  known = @readers.find(key) else return @assign_unmet(key, named: version)
  @assign_returning(known, named: version)
}

// Whether a reader who has been met has yet to have a view, and still has their first words.
fn Trial.is_new(self, reader: Reader) -> Bool {
  reader.is_awaited
    and @verdict is :running
    and is_in_trial(@versions, reader.version)
    and reader.number > @versions[reader.version].readers_before
}

// If a version is named for them, they've already seen the story, and so are never a new reader.
fn Trial.assign_unmet(edit self, key: u64, named: Int?) -> Choice {
  proved require not @readers.has_met(key)

  // The answer can't change once the trial is over, so there's no need to remember more readers.
  if @verdict is :winner(chosen) | :draw(chosen) { return @choice(chosen, is_returning: false) }

  version = named_or_drawn(@versions, named, edit @rng)
  is_returning = named is not none
  number = @readers.add(key, version, is_awaited: not is_returning)
  @choice(version, is_returning, newcomer: if is_returning { 0 } else { number })
}

fn Trial.assign_returning(edit self, reader: Reader, named: Int?) -> Choice {
  proved require @readers.find(reader.key) == reader

  // Even if they've had no view, they mustn't pass for a new reader of their next words.
  _ = @readers.tick_off(reader.number)
  if is_in_trial(@versions, reader.version) { return @choice(reader.version, is_returning: true) }
  if @verdict is :winner(chosen) | :draw(chosen) { return @choice(chosen, is_returning: true) }

  version = named_or_drawn(@versions, named, edit @rng)
  @readers.move(reader.key, version)
  @choice(version, is_returning: true)
}

// The version for a reader who has none to keep.
fn named_or_drawn(versions: [Version], named: Int?, edit rng: random.Rng) -> Int {
  proved require versions.any(version => not version.is_dropped)

  if named is some(version) and is_in_trial(versions, version) { return version }
  lineup.pick(versions, edit rng)
}

fn Trial.choice(self, version: Int, is_returning: Bool, newcomer: Int = 0) -> Choice {
  require 0 <= version < @versions.size

  Version { headline, revision, .. } = @versions[version]
  Choice {
    headline,
    assignment: Assignment { version, revision, is_returning, newcomer, trial: @id },
  }
}
