// Weighs one version against another, by the Cochran-Mantel-Haenszel test: each group of views is
// a small trial of its own, and only those trials' results are added up.
import ./tally { Counts, Group, Tally }

// `surplus` is how many more successes the first version had than it would expect if the two were
// equally good, and `variance` is that number's variance. Their ratio estimates the logarithm of
// the first version's odds of success over the second's.
pub data Evidence { surplus: F64 = 0.0, variance: F64 = 0.0 }

// We expect two headlines' log odds to differ by about a quarter, and this is one over its square.
// It tunes how soon a difference of that size is found, and not how often we're wrong.
const prior_variance = 16.0

// Whether both were shown to new readers in the same position.
pub spec fn share_a_position(first: Tally, second: Tally) -> Bool {
  any ours in first.counted {
    any theirs in second.counted {
      ours.position == theirs.position and ours.is_first and theirs.is_first
    }
  }
}

pub fn compare(first: Tally, second: Tally) -> Evidence {
  claim share_a_position(first, second) or identical(result, Evidence {})

  // Counts are only ever set against those of the same group.
  claim before Evidence.add(_, ours, theirs) {
    any group: Group {
      ours == first.counts_in(group) and theirs == second.counts_in(group)
    }
  }

  var evidence = Evidence {}
  for group, _ in first.groups {
    ours = first.counts_in(group)
    theirs = second.counts_in(group)
    if ours.views > 0 and theirs.views > 0 { evidence.add(ours, theirs) }
  }

  evidence
}

fn Evidence.add(edit self, ours: Counts, theirs: Counts) {
  views = F64(ours.views + theirs.views)
  successes = F64(ours.successes + theirs.successes)
  share = F64(ours.views) / views
  @surplus += F64(ours.successes) - share * successes
  @variance += share * (1.0 - share) * successes * (views - successes) / (views - 1.0)
}

// Luck takes the surplus further than this from its true value with a chance of about `risk`, over
// the whole trial, however often we look. (It's Robbins's normal mixture boundary. A fixed number
// of standard deviations would be crossed by luck sooner or later.)
fn Evidence.reach_of_luck(self, risk: F64) -> F64 {
  spread = @variance + prior_variance
  (spread * ((spread / prior_variance).ln() - 2.0 * risk.ln())).sqrt()
}

// Whether the first version has been shown to be worse than the second.
pub fn Evidence.shows_worse(self, risk: F64) -> Bool {
  claim if identical(self, Evidence {}) { not result }

  @surplus < 0.0 and -@surplus > @reach_of_luck(risk)
}

// Whether neither version's odds of success can be better than the other's by `margin`, a fraction.
pub fn Evidence.shows_close(self, risk: F64, margin: F64) -> Bool {
  @surplus.abs() + @reach_of_luck(risk) < @variance * (1.0 + margin).ln()
}

// Roughly the chance that the first version is the better one.
pub fn Evidence.chance_of_better(self) -> F64 {
  deviations = @surplus / (@variance + prior_variance).sqrt()
  1.0 / (1.0 + (-1.702 * deviations).exp())  // This is within 0.01 of the normal distribution.
}
