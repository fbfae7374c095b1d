// Decides which versions to drop, how to share new readers, and when a trial is over.
import ./draws { fits_draw, gets_draw }
import ./evidence { compare, is_ever_behind, lead_over, share_a_group }
import ./lineup { Version, Weight, is_in_trial, max_weight, min_weight }
import ./settings { Settings }

// A winner or a draw holds the version that new readers get from then on.
pub type Verdict = running | winner(Int) | draw(Int)

// Each shift of traffic ends a round, and readers are only compared within one. So traffic waits
// until some version's chance of being the better one has moved by a tenth.
const least_shift = (max_weight - min_weight) / 10

// Whether a version is still in the trial, and has had enough views to be judged or to judge by.
fn is_contender(version: Version, settings: Settings) -> Bool {
  not version.is_dropped and version.tally.total.views >= settings.min_views
}

// Any of a version's rivals could beat it by luck, so they share the risk.
fn risk_per_rival(versions: [Version], settings: Settings) -> F64 {
  settings.risk / F64(versions.size - 1)
}

// Each rewording of either version gives luck another try, and the tries have to share the risk.
// The first gets most of it, since many trials have no other. The rest get an eighth, a 24th, a
// 48th and so on, which add up to the last quarter.
pub fn share_of_risk(rewordings: Int) -> F64 {
  if rewordings == 0 { 0.75 } else { 0.25 / (F64(rewordings) * (F64(rewordings) + 1.0)) }
}

// This is only here for its proof, that all of a pair's wordings together are given no more than
// the whole risk. The limit is because floats round.
pub fn risk_shared_out(rewordings: Int) -> F64 {
  require 0 <= rewordings <= 1_000_000

  claim result <= 1.0

  var total = share_of_risk(0)
  for next in 1..rewordings + 1 {
    invariant (total - (1.0 - 0.25 / F64(next))).abs() <= F64(next) * 4e-15

    total += share_of_risk(next)
  }

  total
}

// Whether the evidence against a version has cleared the bar for this pair of wordings.
pub spec fn is_shown_worse(
  version: Version,
  rival: Version,
  rivals: Int,
  settings: Settings,
) -> Bool {
  risk = settings.risk / F64(rivals) * share_of_risk(version.revision + rival.revision)
  version.tally.total.views >= settings.min_views
    and rival.tally.total.views >= settings.min_views
    and compare(version.tally, rival.tally).shows_worse(risk)
}

// What must be true of any loser, wherever the bar is set: both it and its rival have had their
// minimum, they've met, and it's behind, both in all and in at least one position and round.
pub spec fn is_behind(version: Version, rival: Version, settings: Settings) -> Bool {
  version.tally.total.views >= settings.min_views
    and rival.tally.total.views >= settings.min_views
    and share_a_group(version.tally, rival.tally)
    and lead_over(version.tally, rival.tally, version.tally.groups.keys()) < 0.0
    and is_ever_behind(version.tally, rival.tally)
}

fn is_beaten(versions: [Version], index: Int, settings: Settings) -> Bool {
  require 0 <= index < versions.size

  claim result
    == (is_in_trial(versions, index) and any other, rival in versions {
      other != index
        and not rival.is_dropped
        and is_shown_worse(versions[index], rival, versions.size - 1, settings)
    })

  claim if result {
    any other, rival in versions {
      other != index
        and not rival.is_dropped
        and is_behind(versions[index], rival, settings)
        and is_shown_worse(versions[index], rival, versions.size - 1, settings)
    }
  }

  if not is_contender(versions[index], settings) { return false }

  for other, rival in versions {
    if other == index or not is_contender(rival, settings) { continue }
    rewordings = versions[index].revision + rival.revision
    risk = risk_per_rival(versions, settings) * share_of_risk(rewordings)
    if compare(versions[index].tally, rival.tally).shows_worse(risk) { return true }
  }

  false
}

// Drops each version that a rival has beaten, and returns their numbers. They go one at a time,
// since versions that met in different positions can beat each other in a circle.
pub fn drop_losers(edit versions: [Version], settings: Settings) -> List<Int> {
  proved require versions.any(version => not version.is_dropped)

  claim versions.any(version => not version.is_dropped)
  claim only_dropped(old versions, versions, result, settings)
  claim every i, index in result { not result[..i].has(index) }
  claim has_no_loser(versions, settings)

  // Whoever beat the last loser is left, so a winner never has to wait for its minimum.
  claim result.is_empty() or versions.any(version => is_contender(version, settings))

  var dropped = List<Int>()
  for index in 0..versions.size {
    invariant only_dropped(old versions, versions, dropped, settings)
    invariant every done in 0..index {
      every other, rival in versions {
        other == done
          or versions[done].is_dropped
          or rival.is_dropped
          or not is_shown_worse(versions[done], rival, versions.size - 1, settings)
      }
    }

    if is_beaten(versions, index, settings) {
      versions[index].is_dropped = true
      dropped.push(index)
    }
  }

  dropped
}

// No version that's still in the trial has been shown to be worse than another that is.
pub spec fn has_no_loser(versions: [Version], settings: Settings) -> Bool {
  every index, version in versions {
    every other, rival in versions {
      other == index
        or version.is_dropped
        or rival.is_dropped
        or not is_shown_worse(version, rival, versions.size - 1, settings)
    }
  }
}

// All that changed is that those versions were dropped, and each had lost to a rival in the trial.
pub spec fn only_dropped(
  before: [Version],
  after: [Version],
  dropped: [Int],
  settings: Settings,
) -> Bool {
  after.size == before.size
    and (every index, was in before {
      identical(after[index], Version { ..was, is_dropped: was.is_dropped or dropped.has(index) })
    })
    and every index in dropped {
      is_in_trial(before, index) and any other, rival in before {
        other != index
          and not rival.is_dropped
          and is_behind(before[index], rival, settings)
          and is_shown_worse(before[index], rival, before.size - 1, settings)
      }
    }
}

// Gives each version the weight that it has earned, if that's enough of a change to shift traffic.
// Returns whether it was.
pub fn shift_traffic(edit versions: [Version]) -> Bool {
  claim every index, was in old versions {
    earned_weight = versions[index].earned_weight
    weight = if result { earned_weight } else { was.weight }
    identical(versions[index], Version { ..was, weight, earned_weight })
  }

  for index in 0..versions.size {
    if not versions[index].is_dropped {
      versions[index].earned_weight = weight_earned_by(versions, index)
    }
  }

  is_due = versions.any(version => (version.earned_weight - version.weight).abs() >= least_shift)
  if is_due {
    for edit version in versions { version.weight = version.earned_weight }
  }

  is_due
}

// A version earns traffic by its chance of being better than its strongest rival.
fn weight_earned_by(versions: [Version], index: Int) -> Weight {
  require 0 <= index < versions.size

  var chance = 1.0
  for other, rival in versions {
    if other == index or rival.is_dropped { continue }
    chance = min(chance, compare(versions[index].tally, rival.tally).chance_of_better())
  }

  weight = F64(min_weight) + chance * F64(max_weight - min_weight)
  weight.round().to_int(min_weight, max_weight) else panic("a chance is from 0 to 1")
}

pub spec fn all_had_minimum(versions: [Version], settings: Settings) -> Bool {
  every version in versions {
    version.is_dropped or version.tally.total.views >= settings.min_views
  }
}

// Whether two versions have been shown to be within the draw margin, or either is out of the trial.
spec fn is_settled(versions: [Version], index: Int, other: Int, settings: Settings) -> Bool {
  version = versions.get(index) else return true
  rival = versions.get(other) else return true
  risk = settings.risk / F64(versions.size - 1)
  version.is_dropped
    or rival.is_dropped
    or compare(version.tally, rival.tally).shows_close(risk, settings.draw_margin)
}

pub spec fn are_shown_close(versions: [Version], settings: Settings) -> Bool {
  every index in 0..versions.size {
    every other in 0..index { is_settled(versions, index, other, settings) }
  }
}

pub spec fn is_last_left(versions: [Version], last: Int) -> Bool {
  every index: Int { is_in_trial(versions, index) == (index == last) }
}

// What a verdict says about the versions.
pub spec fn is_sound(verdict: Verdict, versions: [Version], settings: Settings) -> Bool {
  match verdict {
    :running => true
    :draw(leader) => all_had_minimum(versions, settings)
      and fits_draw(versions, leader)
      and has_rival(versions, leader)
    :winner(winner) => all_had_minimum(versions, settings) and is_last_left(versions, winner)
  }
}

pub fn verdict(versions: [Version], settings: Settings, is_out_of_time: Bool) -> Verdict {
  claim is_sound(result, versions, settings)
  claim if result is :draw(chosen) { gets_draw(versions, chosen) }
  claim (result is not :running)
    == (all_had_minimum(versions, settings)
      and (is_out_of_time or are_shown_close(versions, settings)))

  // A draw takes new readers away from all but one version, so it waits for the minimum as well.
  if is_any_short_of_minimum(versions, settings) { return :running }

  leader = draws.choose(versions) else panic("one is always left")
  if not has_rival(versions, leader) { return :winner(leader) }
  if is_out_of_time or are_all_close(versions, settings) { :draw(leader) } else { :running }
}

fn is_any_short_of_minimum(versions: [Version], settings: Settings) -> Bool {
  versions.any(version => not version.is_dropped and not is_contender(version, settings))
}

fn has_rival(versions: [Version], index: Int) -> Bool {
  any other, rival in versions { other != index and not rival.is_dropped }
}

fn are_all_close(versions: [Version], settings: Settings) -> Bool {
  claim result == are_shown_close(versions, settings)

  risk = risk_per_rival(versions, settings)
  for index, version in versions {
    invariant every done in 0..index {
      every other in 0..done { is_settled(versions, done, other, settings) }
    }

    for other, rival in versions[..index] {
      invariant every done in 0..other { is_settled(versions, index, done, settings) }

      if version.is_dropped or rival.is_dropped { continue }
      if not compare(version.tally, rival.tally).shows_close(risk, settings.draw_margin) {
        prove not is_settled(versions, index, other, settings)
        return false
      }
    }
  }

  true
}

// Whether reviews could have left a trial with these drops and this verdict.
pub spec fn is_reachable(reached: Verdict, versions: [Version], settings: Settings) -> Bool {
  versions.size >= 2
    and versions.any(version => not version.is_dropped)
    and (every version in versions {
      not version.is_dropped or version.tally.total.views >= settings.min_views
    })
    and is_sound(reached, versions, settings)
    and (reached is not :running
      or every index, _ in versions { not is_last_left(versions, index) })
}

// Checks a save's verdict. It doesn't ask whether a draw was due: versions that were shown to be
// close may not look it once later views are counted, and any trial can run out of time.
pub fn could_have_reached(reached: Verdict, versions: [Version], settings: Settings) -> Bool {
  claim result == is_reachable(reached, versions, settings)

  first_left = versions.find_where(version => not version.is_dropped) else return false
  versions.size >= 2
    and versions.all(
      version => not version.is_dropped or version.tally.total.views >= settings.min_views
    )
    and match reached {
      :running => has_rival(versions, first_left)
      :winner(winner) => not is_any_short_of_minimum(versions, settings)
        and winner == first_left
        and not has_rival(versions, winner)
      :draw(chosen) => not is_any_short_of_minimum(versions, settings)
        and has_rival(versions, chosen)
        and draws.could_have_chosen(versions, chosen)
    }
}
