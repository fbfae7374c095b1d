// Decides which versions to drop, how to share new readers, and when a trial is over.
import ./evidence { compare, share_a_position }
import ./lineup { Version, Weight, is_in_trial, max_weight, min_weight }
import ./settings { Settings }

pub type Verdict = running | winner(Int)

// Whether a version is still in the trial, and has had enough views to be judged or to judge by.
fn is_contender(version: Version, settings: Settings) -> Bool {
  not version.is_dropped and version.tally.total.views >= settings.min_views
}

// Any of a version's rivals could beat it by luck, so they share the risk.
fn risk_per_rival(versions: [Version], settings: Settings) -> F64 {
  settings.risk / F64(versions.size - 1)
}

fn is_beaten(versions: [Version], index: Int, settings: Settings) -> Bool {
  claim if result {
    any other, rival in versions {
      other != index
        and not rival.is_dropped
        and share_a_position(versions[index].tally, rival.tally)
    }
  }

  if not is_contender(versions[index], settings) { return false }

  risk = risk_per_rival(versions, settings)
  for other, rival in versions {
    if other == index or not is_contender(rival, settings) { continue }
    if compare(versions[index].tally, rival.tally).shows_worse(risk) { return true }
  }

  false
}

// Drops each version that a rival has beaten, and returns their numbers. They go one at a time,
// since versions that met in different positions can beat each other in a circle.
pub fn drop_losers(edit versions: [Version], settings: Settings) -> List<Int> {
  proved require versions.any(version => not version.is_dropped)

  claim versions.any(version => not version.is_dropped)
  claim only_dropped(old versions, versions, result, settings)

  var dropped = List<Int>()
  for index in 0..versions.size {
    invariant versions.any(version => not version.is_dropped)
    invariant only_dropped(old versions, versions, dropped, settings)

    if is_beaten(versions, index, settings) {
      versions[index].is_dropped = true
      dropped.push(index)
    }
  }

  dropped
}

// All that changed is that those versions were dropped, and each had had its minimum of views and
// had met a rival in the same position.
pub spec fn only_dropped(
  before: [Version],
  after: [Version],
  dropped: [Int],
  settings: Settings,
) -> Bool {
  after.size == before.size
    and (every index, was in before {
      identical(after[index], Version { ..was, is_dropped: was.is_dropped or dropped.has(index) })
    })
    and every index in dropped {
      is_in_trial(before, index)
        and before[index].tally.total.views >= settings.min_views
        and any other, rival in before {
          other != index and share_a_position(before[index].tally, rival.tally)
        }
    }
}

// Weights each version by its chance of being better than its strongest rival.
pub fn shift_traffic(edit versions: [Version]) {
  claim every index, was in old versions {
    identical(versions[index], Version { ..was, weight: versions[index].weight })
  }

  for index in 0..versions.size {
    if not versions[index].is_dropped { versions[index].weight = earned_weight(versions, index) }
  }
}

fn earned_weight(versions: [Version], index: Int) -> Weight {
  var chance = 1.0
  for other, rival in versions {
    if other == index or rival.is_dropped { continue }
    chance = min(chance, compare(versions[index].tally, rival.tally).chance_of_better())
  }

  weight = F64(min_weight) + chance * F64(max_weight - min_weight)
  weight.round().to_int(min_weight, max_weight) else panic("a chance is from 0 to 1")
}

pub fn verdict(versions: [Version]) -> Verdict {
  claim if result is :winner(winner) {
    every index: Int { is_in_trial(versions, index) == (index == winner) }
  }

  first = versions.find_where(version => not version.is_dropped) else panic("one is always left")
  if versions[first + 1..].all(version => version.is_dropped) { :winner(first) } else { :running }
}
