// Runs 200 whole trials of each case, on a page whose audience changes while the versions' shares
// do. Every reader is new, and is as likely to read one headline as another that's just as good.
import random
import /core/settings { Settings }
import /core/views { Assignment }
import /headlines { Trial }
import ./checks { Checks }
import ./outcomes { Outcome, Simulation, run_trials, trials, winners, wins }

const longest_delay = 300  // This and a Page's times are in seconds.

data Page {
  readers_per_second: Int,
  chances: List<F64> = [0.04, 0.04],
  // The share of readers who only see the story some time after their page was built, as in a
  // background tab. They're a quarter as likely to read it.
  late_share: F64 = 0.0,
  // When the news breaks, which makes everyone three times as likely to read.
  surges_at: Int? = none,
  // When the second headline is reworded, into one that's just as good.
  reworded_at: Int? = none,
  time_limit: Duration = 15m,
}

data Reader { assignment: Assignment, keenness: F64 }

Page is Simulation {
  fn run_trial(self, seed: u64) -> Outcome { play(self, seed) }
}

fn play(page: Page, seed: u64) -> Outcome {
  start = Moment.epoch()
  var trial = Trial.new(["Alpha", "Bravo"], Settings { time_limit: page.time_limit }, seed, start)
  var rng = random.stream(seed, 1), next_id = u64(0), second = 0, interest = 1.0
  var waiting = Map<Int, List<Reader>>()  // By when they'll see the story.

  loop {
    now = start + second * 1s
    if second == page.surges_at { interest = 3.0 }
    if second == page.reworded_at { trial.reword(1, "Other words", now) }

    for _ in 0..page.readers_per_second {
      assignment = trial.assign(next_id.le_bytes()).assignment
      next_id += 1
      (delay, keenness) = if rng.chance(page.late_share) {
        (rng.between(1, longest_delay), 0.25)
      } else {
        (0, 1.0)
      }

      waiting.get_or_insert(second + delay, []).push(Reader { assignment, keenness })
    }

    for reader in waiting.swap_remove(second) else [] {
      view = trial.record_view(reader.assignment, 1, now)
      chance = page.chances[reader.assignment.version] * reader.keenness * interest
      if rng.chance(chance) { _ = trial.report(view, :stayed, now) }
    }

    if second % 5 == 0 {
      verdict = trial.review(now).verdict
      if verdict is not :running { return Outcome { verdict, seconds: second } }
    }

    second += 1
  }
}

fn main() -> u8 {
  var checks = Checks()
  allowed = trials / 20

  late = Page { readers_per_second: 500, late_share: 0.4 }
  checks.at_most(allowed, winners(run_trials(late)), "late views, winners")
  late_words = Page { ..late, readers_per_second: 100, reworded_at: 300 }
  checks.at_most(allowed, winners(run_trials(late_words)), "late views and a rewording, winners")

  surge = Page { readers_per_second: 500, surges_at: 150 }
  checks.at_most(allowed, winners(run_trials(surge)), "a surge, winners")
  surge_words = Page { ..surge, readers_per_second: 100, reworded_at: 150 }
  checks.at_most(allowed, winners(run_trials(surge_words)), "a surge and a rewording, winners")

  better = Page { ..late, readers_per_second: 25, chances: [0.04, 0.06] }
  checks.at_least(185, wins(run_trials(better), 1), "a better headline, its wins in 15 minutes")
  unhurried = Page { ..better, time_limit: 1h }
  checks.at_least(195, wins(run_trials(unhurried), 1), "a better headline, its wins")

  checks.exit_code()
}
