// Runs 200 whole trials of each case, in which a crash loses what came after a save.
import ./checks { Checks }
import ./front_page { Crash, Page }
import ./outcomes { median_seconds, run_trials, winners, wins }

fn check_lost_alert(edit checks: Checks) {
  crash = Crash { saved_at: 60, rush: 500, is_rush_alerted: true }
  equal = Page { chances: [0.04, 0.04], crashes: [crash] }
  checks.at_most(16, winners(run_trials(equal)), "a lost alert, equal headlines, winners")
  better = run_trials(Page { ..equal, chances: [0.06, 0.04] })
  checks.at_least(195, wins(better, 0), "a lost alert, a better headline, its wins")
  checks.at_most(10 * 60, median_seconds(better), "a lost alert, median seconds")

  // This shows that the page does mislead a trial whose page service doesn't follow the rule.
  unnamed = run_trials(Page { ..equal, naming: :alerts_once })
  checks.at_least(180, wins(unnamed, 1), "a lost alert that's named once, the other's wins")
  better_unnamed = run_trials(Page { ..equal, chances: [0.06, 0.04], naming: :alerts_once })
  checks.at_most(194, wins(better_unnamed, 0), "a lost alert that's named once, the better's wins")
  checks.at_least(10 * 60, median_seconds(better_unnamed), "the same, median seconds")
}

fn check_lost_rush(edit checks: Checks) {
  crash = Crash { saved_at: 300, rush: 2000 }
  equal = Page { chances: [0.04, 0.04], crashes: [crash] }
  checks.at_most(16, winners(run_trials(equal)), "a lost rush, equal headlines, winners")
  better = run_trials(Page { ..equal, chances: [0.05, 0.04] })
  checks.at_least(190, wins(better, 0), "a lost rush, a better headline, its wins")
  checks.at_most(25 * 60, median_seconds(better), "a lost rush, median seconds")

  unnamed = run_trials(Page { ..equal, naming: :alerts_once })
  checks.at_least(50, winners(unnamed), "a lost rush that isn't named, winners")
  better_unnamed = run_trials(Page { ..equal, chances: [0.05, 0.04], naming: :alerts_once })
  checks.at_most(189, wins(better_unnamed, 0), "a lost rush that isn't named, the better's wins")
  checks.at_least(25 * 60, median_seconds(better_unnamed), "the same, median seconds")
}

fn check_lost_stays(edit checks: Checks) {
  equal = Page {
    chances: [0.04, 0.04],
    new_readers_per_second: 500,
    stay_delays: [15, 25],
    time_limit: 10m,
    chance_of_return: 0.0,
    crashes: [Crash { saved_at: 60 }],
  }

  checks.at_most(16, winners(run_trials(equal)), "lost stays, equal headlines, winners")
  better = run_trials(Page { ..equal, chances: [0.04, 0.05] })
  checks.at_least(195, wins(better, 1), "lost stays, a better headline, its wins")

  // This shows that the page does mislead a trial that isn't told of the crash.
  untold = run_trials(Page { ..equal, admits_crashes: false })
  checks.at_least(120, wins(untold, 0), "lost stays, restored as usual, the quicker one's wins")
}

fn main() -> u8 {
  var checks = Checks()
  check_lost_alert(edit checks)
  check_lost_rush(edit checks)
  check_lost_stays(edit checks)
  checks.exit_code()
}
