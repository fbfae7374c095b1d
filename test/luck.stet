// Gives luck every chance to name a winner among equally good headlines. The
// trials have no minimum to speak of, never end in a draw and are reviewed every few views, and
// their versions are reworded in turn.
import cores
import random
import /core/settings { Settings }
import /headlines { Trial }
import ./checks { Checks }

pub data Case {
  risk_percent: Int,
  versions: Int = 2,
  // Every wording's chance of success. A half gives the most evidence for each view.
  chance: F64 = 0.5,
  rewordings: Int = 7,
  views_between_rewordings: Int = 4000,
  trials: Int = 1000,
}

// Returns how many versions were dropped.
fn run_trial(case: Case, seed: u64) -> Int {
  risk = F64(case.risk_percent) / 100.0
  settings = Settings { min_views: 1, report_window: 1us, risk, draw_margin: 0.0 }
  var now = Moment.epoch(), rng = random.stream(seed, 1), reader = u64(0), drops = 0
  headlines = List.filled_by(case.versions, version => "Headline {version}")
  var trial = Trial.new(headlines, settings, seed, now)

  for round in 0..=case.rewordings {
    version = round % case.versions
    if round > 0 and not trial.versions[version].is_dropped {
      trial.reword(version, "Wording {round}", now)
    }

    var next_review = 0
    for shown in 0..case.views_between_rewordings {
      view = trial.record_view(trial.assign(reader.le_bytes()).assignment, 1, now)
      reader += 1
      if rng.chance(case.chance) { _ = trial.report(view, :stayed, now) }
      if shown < next_review { continue }

      // One more view matters less and less, so the reviews can thin out.
      next_review += case.versions * case.versions + shown / 500
      now += 1us
      drops += trial.review(now).dropped.size
      if drops == case.versions - 1 { return drops }
    }

    now += 1m
  }

  drops
}

// Checks each case against its risk, and returns the script's exit code.
pub fn check_risks(cases: [Case]) -> u8 {
  var checks = Checks()
  for case in cases {
    seeds = List.filled_by(case.trials, seed => u64(seed))
    drops = cores.map(seeds, seed => run_trial(case, seed))
    allowed = case.trials * case.risk_percent / 100
    checks.at_most(allowed, drops.count(count => count == case.versions - 1), "{case}, winners")

    // Many equal versions seldom leave a winner, so it's their drops that show a bar set too low.
    // Either of two could lose by luck, which leaves each version half of the risk.
    if case.versions > 2 {
      checks.at_most(allowed * case.versions / 2, drops.sum(), "{case}, drops")
    }
  }

  checks.exit_code()
}
