// Compares one version with another, by the Cochran-Mantel-Haenszel test: each group of views is
// a small trial of its own, and only those trials' results are added up.
import ./tally { Counts, Group, Tally }

// `surplus` is how many more successes the first version had than it would expect if the two were
// equally good, and `variance` is that number's variance. Their ratio estimates the logarithm of
// the first version's odds of success over the second's.
pub data Evidence { surplus: F64 = 0.0, variance: F64 = 0.0 }

// We expect two headlines' log odds to differ by about a quarter, and this is one over its square.
// It tunes how soon a difference of that size is found, and not how often we're wrong.
const prior_variance = 16.0

// Whether both were shown to new readers in the same position, and in the same round.
pub spec fn share_a_group(first: Tally, second: Tally) -> Bool {
  any group: Group {
    first.counts_in(group).views > 0 and second.counts_in(group).views > 0
  }
}

// Whether there's a position and round in which the first had the lower rate of success.
pub spec fn is_ever_behind(first: Tally, second: Tally) -> Bool {
  any group: Group { lead(first.counts_in(group), second.counts_in(group)) < 0 }
}

// The difference between two rates of success, times both numbers of views.
spec fn lead(ours: Counts, theirs: Counts) -> Int {
  ours.successes * theirs.views - theirs.successes * ours.views
}

// How far the first is ahead, adding up each of these groups that both were shown in.
pub spec fn lead_over(first: Tally, second: Tally, groups: [Group]) -> F64 {
  group = groups.last() else return 0.0
  earlier = lead_over(first, second, groups[..groups.size - 1])
  (ours, theirs) = (first.counts_in(group), second.counts_in(group))
  if ours.views == 0 or theirs.views == 0 { return earlier }
  earlier + F64(lead(ours, theirs)) / F64(ours.views + theirs.views)
}

pub fn compare(first: Tally, second: Tally) -> Evidence {
  claim identical(result.surplus, lead_over(first, second, first.groups.keys()))
  claim result.surplus >= 0.0 or is_ever_behind(first, second)
  claim share_a_group(first, second) or identical(result, Evidence {})

  // Counts are only ever set against those of the same group.
  claim before Evidence.add(_, ours, theirs) {
    any group: Group {
      ours == first.counts_in(group) and theirs == second.counts_in(group)
    }
  }

  var evidence = Evidence {}
  for group, _ in first.groups {
    ours = first.counts_in(group)
    theirs = second.counts_in(group)
    if ours.views > 0 and theirs.views > 0 { evidence.add(ours, theirs) }
  }

  evidence
}

fn Evidence.add(edit self, ours: Counts, theirs: Counts) {
  require ours.views > 0, theirs.views > 0

  claim if old @surplus >= 0.0 and lead(ours, theirs) >= 0 { @surplus >= 0.0 }

  views = F64(ours.views + theirs.views)
  successes = F64(ours.successes + theirs.successes)
  share = F64(ours.views) / views

  // This is `ours.successes - share * successes`, written so that rounding can't change its sign.
  ahead_by = Int.of(i128(ours.successes) * theirs.views - i128(theirs.successes) * ours.views)
    else panic("no round has billions of new readers")
  prove views >= 1.0
  prove if ahead_by >= 0 { 0.0 <= F64(ahead_by) <= 1e19 }
  @surplus += F64(ahead_by) / views
  @variance += share * (1.0 - share) * successes * (views - successes) / (views - 1.0)
}

// Luck takes the surplus further than this from its true value with a chance of about `risk`, over
// the whole trial, however often we look. (It's Robbins's normal mixture boundary. A fixed number
// of standard deviations would be crossed by luck sooner or later.)
fn Evidence.reach_of_luck(self, risk: F64) -> F64 {
  spread = @variance + prior_variance
  (spread * ((spread / prior_variance).ln() - 2.0 * risk.ln())).sqrt()
}

// Whether the first version has been shown to be worse than the second.
pub fn Evidence.shows_worse(self, risk: F64) -> Bool {
  claim if result { @surplus < 0.0 }

  @surplus < 0.0 and -@surplus > @reach_of_luck(risk)
}

// Whether neither version's odds of success can be better than the other's by `margin`, a fraction.
pub fn Evidence.shows_close(self, risk: F64, margin: F64) -> Bool {
  @surplus.abs() + @reach_of_luck(risk) < @variance * (1.0 + margin).ln()
}

// Roughly the chance that the first version is the better one.
pub fn Evidence.chance_of_better(self) -> F64 {
  deviations = @surplus / (@variance + prior_variance).sqrt()
  1.0 / (1.0 + (-1.702 * deviations).exp())  // This is within 0.01 of the normal distribution.
}
