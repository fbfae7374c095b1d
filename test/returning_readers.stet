// Runs 200 whole trials of each case, on a front page whose readers keep coming back. It's a script
// so that it's built optimized, since it plays hundreds of millions of views.
import cores
import random
import ./checks { Checks }
import ./front_page { Crash, Page, Rewording }
import ./outcomes { Outcome, median_seconds, run_trials, seeds, winners, wins }

const reworded_at = 600  // This is in seconds.

// These pages name no version, or an alert's just once, which is less than README.md asks. That
// leaves the trial to recognize returning readers by itself, and that's what is checked here.
fn page_of(chances: [F64]) -> Page { Page { chances, naming: :nothing } }

fn reworded(page: Page, chance: F64) -> Page {
  Page { ..page, rewordings: [Rewording { second: reworded_at, version: 1, chance }] }
}

// Draws a page whose headlines and rewordings are all equally good, so any winner is a wrong one.
fn draw_equal_page(seed: u64) -> Page {
  var rng = random.stream(seed, 2), rewordings = List<Rewording>(), second = 0
  chance = 0.02 + 0.06 * rng.float()
  for _ in 0..rng.between(0, 30) {
    second += rng.between(1, 1200)
    rewordings.push(Rewording { second, version: rng.below(2), chance })
  }

  Page {
    ..page_of([chance, chance]),
    fading: rng.float(),
    chance_of_return: 0.5 * rng.float(),
    rewordings,
    reloads_per_second: rng.below(3),
  }
}

// A trial that ended before the rewording was won by the earlier words.
fn wins_of_rewording(outcomes: [Outcome]) -> Int {
  wins(outcomes.filter(outcome => outcome.seconds >= reworded_at), 1)
}

fn main() -> u8 {
  var checks = Checks()
  equal = page_of([0.04, 0.04])

  worse_words = run_trials(reworded(equal, 0.036))
  checks.at_most(5, wins_of_rewording(worse_words), "a worse rewording, its wins")
  equal_words = run_trials(reworded(equal, 0.04))
  checks.at_most(16, winners(equal_words), "an equal rewording, winners")

  checks.at_most(16, winners(run_trials(equal)), "equal headlines, winners")
  slow_fading = run_trials(Page { ..equal, fading: 0.8 })
  checks.at_most(16, winners(slow_fading), "equal headlines that fade slowly, winners")

  poor_third = run_trials(page_of([0.04, 0.04, 0.02]))
  checks.at_most(16, winners(poor_third), "a poor third headline, winners")
  checks.at_most(0, wins(poor_third, 2), "a poor third headline, its wins")

  reloader = run_trials(Page { ..equal, reloads_per_second: 10 })
  checks.at_most(16, winners(reloader), "a reader who keeps reloading, winners")

  kept = run_trials(Page { ..equal, keeps_assignments: true })
  checks.at_most(16, winners(kept), "assignments that are kept and used again, winners")

  better = run_trials(page_of([0.04, 0.06]))
  checks.at_least(195, wins(better, 1), "a better headline, its wins")
  checks.at_most(6 * 60, median_seconds(better), "a better headline, median seconds")

  better_words = run_trials(reworded(equal, 0.06))
  checks.at_least(185, wins_of_rewording(better_words), "a better rewording, its wins")
  checks.at_most(18 * 60, median_seconds(better_words), "a better rewording, median seconds")

  prefetched = Page { ..equal, is_prefetched: true }
  checks.at_most(16, winners(run_trials(prefetched)), "prefetches, equal headlines, winners")
  better_prefetched = run_trials(Page { ..prefetched, chances: [0.04, 0.06] })
  checks.at_least(195, wins(better_prefetched, 1), "prefetches, a better headline, its wins")
  checks.at_most(6 * 60, median_seconds(better_prefetched), "prefetches, median seconds")

  unseen = Page { ..equal, unseen_share: 0.6 }
  checks.at_most(16, winners(run_trials(unseen)), "unseen visits, equal headlines, winners")
  worse_unseen = run_trials(reworded(unseen, 0.036))
  checks.at_most(5, wins_of_rewording(worse_unseen), "unseen visits, a worse rewording, its wins")
  better_unseen = run_trials(Page { ..unseen, chances: [0.04, 0.06] })
  checks.at_least(195, wins(better_unseen, 1), "unseen visits, a better headline, its wins")
  checks.at_most(570, median_seconds(better_unseen), "unseen visits, median seconds")

  // These come too often for a trial to learn anything if it's told of them.
  crashes = List.filled_by(60, i => Crash { saved_at: 100 + 120 * i, lost_time: 20 })
  crashing = Page { ..equal, crashes, admits_crashes: false }
  checks.at_most(16, winners(run_trials(crashing)), "crashes, equal headlines, winners")
  better_crashing = run_trials(Page { ..crashing, chances: [0.04, 0.06] })
  checks.at_least(195, wins(better_crashing, 1), "crashes, a better headline, its wins")
  checks.at_most(510, median_seconds(better_crashing), "crashes, median seconds")

  alerted = Page { ..equal, alerted_share: 0.3, naming: :alerts_once }
  checks.at_most(16, winners(run_trials(alerted)), "an alert, equal headlines, winners")
  better_alerted = run_trials(Page { ..alerted, chances: [0.06, 0.04] })
  checks.at_least(195, wins(better_alerted, 0), "an alert, a better headline, its wins")
  checks.at_most(570, median_seconds(better_alerted), "an alert, median seconds")

  // This shows that the page does mislead a trial that isn't told of the alert.
  unnamed = run_trials(Page { ..alerted, naming: :nothing })
  checks.at_least(150, wins(unnamed, 1), "an alert that isn't named, the other headline's wins")

  rewordings =
    List.filled_by(12, i => Rewording { second: 600 * (i + 1), version: 1, chance: 0.04 })
  restless_editor = run_trials(Page { ..equal, chance_of_return: 0.0, rewordings })
  checks.at_most(16, winners(restless_editor), "twelve equal rewordings, winners")

  drawn = cores.map(seeds(), seed => draw_equal_page(seed).run_trial(seed))
  checks.at_most(16, winners(drawn), "drawn pages of equal headlines, winners")

  checks.exit_code()
}
