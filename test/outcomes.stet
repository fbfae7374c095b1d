// Runs a simulated page's trial with each of many seeds, and sums up how they ended.
import cores
import /core/judging { Verdict }
import /headlines { Problem }

pub const trials = 200

pub data Outcome { verdict: Verdict, seconds: Int }

pub trait Simulation { run_trial(self, seed: u64) -> Outcome fails Problem }

pub fn seeds() -> List<u64> { List.filled_by(trials, seed => u64(seed)) }

pub fn run_trials<Page: Simulation>(page: Page) -> List<Outcome> {
  cores.map(seeds(), seed => page.run_trial(seed))
}

pub fn winners(outcomes: [Outcome]) -> Int {
  outcomes.count(outcome => outcome.verdict is :winner(_))
}

pub fn wins(outcomes: [Outcome], version: Int) -> Int {
  outcomes.count(outcome => outcome.verdict == :winner(version))
}

pub fn median_seconds(outcomes: [Outcome]) -> Int {
  outcomes.map(outcome => outcome.seconds).sorted()[outcomes.size / 2]
}
