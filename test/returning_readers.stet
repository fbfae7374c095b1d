// Runs 200 whole trials of each case, on a front page whose readers keep coming back. It's a script
// so that it's built optimized, since it plays hundreds of millions of views.
import cores
import random
import /core/judging { Verdict }
import /core/settings { Settings }
import /core/views { Assignment }
import /headlines { Trial }
import ./checks { Checks }

const trials = 200
const new_readers_per_second = 25
const longest_absence = 360  // This and the next four are in seconds.
const report_delay = 30
const reworded_at = 600
const between_crashes = 120
const lost_in_crash = 20

data Rewording { second: Int, version: Int, chance: F64 }

data Page {
  // Each headline's chance of being read by someone who sees its words for the first time.
  chances: List<F64>,
  // What's left of that chance each time that the same reader sees the same words again.
  fading: F64 = 0.5,
  chance_of_return: F64 = 0.75,
  rewordings: List<Rewording> = [],
  // How often one more reader, who never clicks, loads the page.
  reloads_per_second: Int = 0,
  // Whether the page service keeps each reader's first assignment, and uses it for all their views.
  keeps_assignments: Bool = false,
  // Whether each reader is assigned once more, with no view, just before their first visit.
  is_prefetched: Bool = false,
  // The share of visits that are assigned, but never scroll to the story.
  unseen_share: F64 = 0.0,
  // Whether the trial keeps crashing, and is at once restored from a slightly earlier save.
  crashes: Bool = false,
  // The share of new readers who have seen the first headline once, in an alert.
  alerted_share: F64 = 0.0,
  // Whether the page service names that version at their first visit.
  names_alerts: Bool = true,
}

fn Page.reworded_into(self, chance: F64) -> Page {
  Page { ..self, rewordings: [Rewording { second: reworded_at, version: 1, chance }] }
}

// `words` is the version and revision that they last saw, and `chance` is for their next sight.
data Reader {
  id: u64,
  words: (Int, Int)? = none,
  chance: F64 = 0.0,
  has_read: Bool = false,
  kept: Assignment? = none,
  // The version to name at their next visit.
  alert: Int? = none,
}

data Outcome { verdict: Verdict, seconds: Int }

fn run_trial(page: Page, seed: u64) -> Outcome {
  start = Moment.epoch()
  headlines = List.filled_by(page.chances.size, version => "Headline {version}")
  var trial = Trial.new(headlines, Settings {}, seed, start)
  var rng = random.stream(seed, 1), chances = copy page.chances, next_id = u64(0), second = 0
  var visitors = Map<Int, List<Reader>>(), stays = Map<Int, List<Int>>()  // By when they're due.
  var save = List<u8>()

  loop {
    now = start + second * 1s
    if page.crashes and second > 0 {
      if (second + lost_in_crash) % between_crashes == 0 { save = trial.save(now) }
      if second % between_crashes == 0 { trial = Trial.restore(save, seed, now) }
    }

    for view in stays.swap_remove(second) else [] {
      _ = trial.report(view, :stayed, now) catch problem {
        if not (page.crashes and problem == :unknown_view) { fail problem }
      }
    }

    if page.rewordings.first_where(rewording => rewording.second == second) is some(rewording) {
      trial.reword(rewording.version, "Reworded at {second}", now)
      chances[rewording.version] = rewording.chance
    }

    for _ in 0..page.reloads_per_second {
      _ = trial.record_view(trial.assign("reloader").assignment, 1, now)
    }

    var readers = visitors.swap_remove(second) else []
    for _ in 0..new_readers_per_second {
      if page.is_prefetched { _ = trial.assign(next_id.le_bytes()) }
      var reader = Reader { id: next_id }
      if page.alerted_share > 0.0 and rng.chance(page.alerted_share) {
        reader.words = (0, 0)
        reader.chance = page.chances[0]
        if page.names_alerts { reader.alert = 0 }
      }

      readers.push(reader)
      next_id += 1
    }

    for edit reader in readers {
      assignment = if reader.alert.take() is some(version) {
        trial.assign_from_alert(reader.id.le_bytes(), version).assignment
      } else {
        reader.kept else trial.assign(reader.id.le_bytes()).assignment
      }

      if page.keeps_assignments { reader.kept = assignment }
      is_unseen = page.unseen_share > 0.0 and rng.chance(page.unseen_share)
      if not is_unseen {
        view = trial.record_view(assignment, 1, now)
        words = (assignment.version, assignment.revision)
        reader.chance = if reader.words == words {
          reader.chance * page.fading
        } else {
          chances[words.0]
        }

        reader.words = words
        if not reader.has_read and rng.chance(reader.chance) {
          reader.has_read = true
          stays.get_or_insert(second + report_delay, []).push(view)
        }
      }

      if rng.chance(page.chance_of_return) {
        visitors.get_or_insert(second + rng.between(1, longest_absence), []).push(reader)
      }
    }

    if second % 5 == 0 {
      verdict = trial.review(now).verdict
      if verdict is not :running { return Outcome { verdict, seconds: second } }
    }

    second += 1
  }
}

fn seeds() -> List<u64> { List.filled_by(trials, seed => u64(seed)) }

fn run_trials(page: Page) -> List<Outcome> { cores.map(seeds(), seed => run_trial(page, seed)) }

// Draws a page whose headlines and rewordings are all equally good, so any winner is a wrong one.
fn draw_level_page(seed: u64) -> Page {
  var rng = random.stream(seed, 2), rewordings = List<Rewording>(), second = 0
  chance = 0.02 + 0.06 * rng.float()
  for _ in 0..rng.between(0, 30) {
    second += rng.between(1, 1200)
    rewordings.push(Rewording { second, version: rng.below(2), chance })
  }

  Page {
    chances: [chance, chance],
    fading: rng.float(),
    chance_of_return: 0.5 * rng.float(),
    rewordings,
    reloads_per_second: rng.below(3),
  }
}

fn winners(outcomes: [Outcome]) -> Int { outcomes.count(outcome => outcome.verdict is :winner(_)) }

fn wins(outcomes: [Outcome], version: Int) -> Int {
  outcomes.count(outcome => outcome.verdict == :winner(version))
}

// A trial that ended before the rewording was won by the earlier words.
fn wins_of_rewording(outcomes: [Outcome]) -> Int {
  wins(outcomes.filter(outcome => outcome.seconds >= reworded_at), 1)
}

fn median_seconds(outcomes: [Outcome]) -> Int {
  outcomes.map(outcome => outcome.seconds).sorted()[outcomes.size / 2]
}

fn main() -> u8 {
  var checks = Checks()
  equal = Page { chances: [0.04, 0.04] }

  worse_words = run_trials(equal.reworded_into(0.036))
  checks.at_most(5, wins_of_rewording(worse_words), "a worse rewording, its wins")
  equal_words = run_trials(equal.reworded_into(0.04))
  checks.at_most(16, winners(equal_words), "an equal rewording, winners")

  checks.at_most(16, winners(run_trials(equal)), "equal headlines, winners")
  slow_fading = run_trials(Page { ..equal, fading: 0.8 })
  checks.at_most(16, winners(slow_fading), "equal headlines that fade slowly, winners")

  poor_third = run_trials(Page { chances: [0.04, 0.04, 0.02] })
  checks.at_most(16, winners(poor_third), "a poor third headline, winners")
  checks.at_most(0, wins(poor_third, 2), "a poor third headline, its wins")

  reloader = run_trials(Page { ..equal, reloads_per_second: 10 })
  checks.at_most(16, winners(reloader), "a reader who keeps reloading, winners")

  kept = run_trials(Page { ..equal, keeps_assignments: true })
  checks.at_most(16, winners(kept), "assignments that are kept and used again, winners")

  better = run_trials(Page { chances: [0.04, 0.06] })
  checks.at_least(195, wins(better, 1), "a better headline, its wins")
  checks.at_most(6 * 60, median_seconds(better), "a better headline, median seconds")

  better_words = run_trials(equal.reworded_into(0.06))
  checks.at_least(185, wins_of_rewording(better_words), "a better rewording, its wins")
  checks.at_most(18 * 60, median_seconds(better_words), "a better rewording, median seconds")

  prefetched = Page { ..equal, is_prefetched: true }
  checks.at_most(16, winners(run_trials(prefetched)), "prefetches, equal headlines, winners")
  better_prefetched = run_trials(Page { ..prefetched, chances: [0.04, 0.06] })
  checks.at_least(195, wins(better_prefetched, 1), "prefetches, a better headline, its wins")
  checks.at_most(6 * 60, median_seconds(better_prefetched), "prefetches, median seconds")

  unseen = Page { ..equal, unseen_share: 0.6 }
  checks.at_most(16, winners(run_trials(unseen)), "unseen visits, equal headlines, winners")
  worse_unseen = run_trials(unseen.reworded_into(0.036))
  checks.at_most(5, wins_of_rewording(worse_unseen), "unseen visits, a worse rewording, its wins")
  better_unseen = run_trials(Page { ..unseen, chances: [0.04, 0.06] })
  checks.at_least(195, wins(better_unseen, 1), "unseen visits, a better headline, its wins")
  checks.at_most(570, median_seconds(better_unseen), "unseen visits, median seconds")

  crashing = Page { ..equal, crashes: true }
  checks.at_most(16, winners(run_trials(crashing)), "crashes, equal headlines, winners")
  better_crashing = run_trials(Page { ..crashing, chances: [0.04, 0.06] })
  checks.at_least(195, wins(better_crashing, 1), "crashes, a better headline, its wins")
  checks.at_most(510, median_seconds(better_crashing), "crashes, median seconds")

  alerted = Page { ..equal, alerted_share: 0.3 }
  checks.at_most(16, winners(run_trials(alerted)), "an alert, equal headlines, winners")
  better_alerted = run_trials(Page { ..alerted, chances: [0.06, 0.04] })
  checks.at_least(195, wins(better_alerted, 0), "an alert, a better headline, its wins")
  checks.at_most(570, median_seconds(better_alerted), "an alert, median seconds")

  // This shows that the page does mislead a trial that isn't told of the alert.
  unnamed = run_trials(Page { ..alerted, names_alerts: false })
  checks.at_least(150, wins(unnamed, 1), "an alert that isn't named, the other headline's wins")

  rewordings =
    List.filled_by(12, i => Rewording { second: 600 * (i + 1), version: 1, chance: 0.04 })
  restless_editor = run_trials(Page { ..equal, chance_of_return: 0.0, rewordings })
  checks.at_most(16, winners(restless_editor), "twelve equal rewordings, winners")

  level = cores.map(seeds(), seed => run_trial(draw_level_page(seed), seed))
  checks.at_most(16, winners(level), "drawn pages of equal headlines, winners")

  checks.exit_code()
}
