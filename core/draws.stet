// Which version a draw goes to. A review chooses it by the whole rule, and a restore checks a saved
// one by the part of that rule which stays true afterward.
import ./lineup { Version, is_in_trial }
import ./tally { weighing_views_in }

// It's in the trial, and no version there has earned a greater weight.
spec fn is_in_lead(versions: [Version], index: Int) -> Bool {
  is_in_trial(versions, index) and every version in versions {
    version.is_dropped or version.earned_weight <= versions[index].earned_weight
  }
}

// It has been reworded, and its present words have had fewer views that weigh than a leader's. So
// it may only be level for want of evidence.
spec fn is_passed_over(versions: [Version], index: Int) -> Bool {
  version = versions.get(index) else return false
  version.revision > 0 and any other, rival in versions {
    is_in_lead(versions, other)
      and weighing_views_in(rival.tally.groups) > weighing_views_in(version.tally.groups)
  }
}

// The whole rule: it's the first listed of the leaders that aren't passed over.
pub spec fn gets_draw(versions: [Version], chosen: Int) -> Bool {
  is_in_lead(versions, chosen)
    and not is_passed_over(versions, chosen)
    and every index in 0..chosen {
      not is_in_lead(versions, index) or is_passed_over(versions, index)
    }
}

// Returns the version that a draw would go to now, or none if they've all been dropped.
pub fn choose(versions: [Version]) -> Int? {
  claim (result is none) == versions.all(version => version.is_dropped)
  claim if result is some(chosen) { gets_draw(versions, chosen) }

  // These are the leaders' weight, and the most views that weigh that any leader has had.
  var lead = 0, most_views = i128(0)
  for at, version in versions {
    invariant every done in versions[..at] {
      done.is_dropped
        or done.earned_weight < lead
        or (done.earned_weight == lead and weighing_views_in(done.tally.groups) <= most_views)
    }

    invariant lead == 0 or any done in versions[..at] {
      not done.is_dropped
        and done.earned_weight == lead
        and weighing_views_in(done.tally.groups) == most_views
    }

    if version.is_dropped or version.earned_weight < lead { continue }
    views = version.tally.weighing_views()
    most_views = if version.earned_weight > lead { views } else { max(most_views, views) }
    lead = version.earned_weight
  }

  versions.find_where(version => {
    is_leader = not version.is_dropped and version.earned_weight == lead
    is_leader and (version.revision == 0 or version.tally.weighing_views() == most_views)
  })
}

// The part that stays true: it's a leader, and only rewordings were passed over for it. Their views
// are left out, since those that were waiting are still counted after a draw, and an earlier
// release's draw didn't go by views at all.
pub spec fn fits_draw(versions: [Version], chosen: Int) -> Bool {
  is_in_lead(versions, chosen) and every index in 0..chosen {
    not is_in_lead(versions, index) or versions[index].revision > 0
  }
}

// Checks the version that a save says got a draw.
pub fn could_have_chosen(versions: [Version], chosen: Int) -> Bool {
  claim result == fits_draw(versions, chosen)

  if not is_in_trial(versions, chosen) { return false }
  lead = versions[chosen].earned_weight
  versions.all(version => version.is_dropped or version.earned_weight <= lead)
    and versions[..chosen].all(
      version => version.is_dropped or version.earned_weight < lead or version.revision > 0
    )
}
