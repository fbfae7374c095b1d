// The versions of a story's headline, and how new readers are shared among them.
import random

const max_weight = 1000

// A version keeps a fifth of the greatest weight however badly it's doing, so that one with an
// unlucky start can still catch up.
const min_weight = max_weight / 5

pub type Weight = Int where min_weight <= it <= max_weight

pub data Version {
  headline: Text,
  revision: Size = 0,
  is_dropped: Bool = false,
  // Its share of new readers, relative to the other versions that are still in the trial.
  weight: Weight = (min_weight + max_weight) / 2,
}

pub fn is_in_trial(versions: [Version], index: Int) -> Bool {
  0 <= index < versions.size and not versions[index].is_dropped
}

pub fn total_weight(versions: [Version]) -> Int {
  versions.sum(version => if version.is_dropped { 0 } else { Int(version.weight) })
}

// Picks one of the versions that are still in the trial at random, by weight.
pub fn pick(versions: [Version], edit rng: random.Rng) -> Int {
  require versions.any(version => not version.is_dropped)

  claim is_in_trial(versions, result)

  var ticket = rng.below(total_weight(versions))
  for index, version in versions {
    if version.is_dropped { continue }
    if ticket < version.weight { return index }
    ticket -= version.weight
  }

  panic("the ticket is less than the total weight")
}
