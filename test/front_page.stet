// Plays whole trials on a front page whose readers keep coming back.
import random
import /core/settings { Settings }
import /core/views { Assignment }
import /headlines { Trial }
import ./outcomes { Outcome, Simulation }

const longest_absence = 360  // This and the other Ints that are times are in seconds.

pub data Rewording { second: Int, version: Int, chance: F64 }

// The trial crashes a while after it's saved, and is at once restored from that save.
pub data Crash {
  saved_at: Int,
  lost_time: Int = 30,
  // How many more new readers come in each lost second, and whether they're from the alert.
  rush: Int = 0,
  is_rush_alerted: Bool = false,
}

// Which versions the page service names. README.md asks for the one that the reader last saw.
pub type Naming = nothing | alerts_once | last_seen

pub data Page {
  // Each headline's chance of being read by someone who sees its words for the first time.
  chances: List<F64>,
  new_readers_per_second: Int = 25,
  // How long after a view of each version its stay is reported.
  stay_delays: List<Int> = [30, 30, 30],
  time_limit: Duration = 1h,
  // What's left of that chance each time that the same reader sees the same words again.
  fading: F64 = 0.5,
  chance_of_return: F64 = 0.75,
  rewordings: List<Rewording> = [],
  // How often one more reader, who never clicks, loads the page.
  reloads_per_second: Int = 0,
  // Whether the page service keeps each reader's first assignment, and uses it for all their views.
  keeps_assignments: Bool = false,
  // Whether each reader is assigned once more, with no view, just before their first visit.
  is_prefetched: Bool = false,
  // The share of visits that are assigned, but never scroll to the story.
  unseen_share: F64 = 0.0,
  crashes: List<Crash> = [],
  // Whether the page service says, when it restores the trial, that it's after a crash.
  admits_crashes: Bool = true,
  // The share of new readers who have seen the first headline once, in an alert.
  alerted_share: F64 = 0.0,
  naming: Naming = :alerts_once,
}

// `words` is the version and revision that they last saw, and `chance` is for their next sight.
data Reader {
  id: u64,
  words: (Int, Int)? = none,
  chance: F64 = 0.0,
  has_read: Bool = false,
  kept: Assignment? = none,
  // The version to name at their next visit.
  named: Int? = none,
}

// A reader who has seen the first headline once, in an alert.
fn Page.alerted_reader(self, id: u64) -> Reader {
  Reader {
    id,
    words: (0, 0),
    chance: @chances[0],
    named: if @naming is :nothing { none } else { 0 },
  }
}

pub Page is Simulation {
  fn run_trial(self, seed: u64) -> Outcome { play(self, seed) }
}

fn play(page: Page, seed: u64) -> Outcome {
  start = Moment.epoch()
  headlines = List.filled_by(page.chances.size, version => "Headline {version}")
  var trial = Trial.new(headlines, Settings { time_limit: page.time_limit }, seed, start)
  var rng = random.stream(seed, 1), chances = copy page.chances, next_id = u64(0), second = 0
  var visitors = Map<Int, List<Reader>>(), stays = Map<Int, List<Int>>()  // By when they're due.
  var save = List<u8>(), next_crash = 0

  loop {
    now = start + second * 1s
    if page.crashes.get(next_crash) is some(crash) {
      if second == crash.saved_at { save = trial.save(now) }
      if second == crash.saved_at + crash.lost_time {
        trial = Trial.restore(save, seed, now, is_after_crash: page.admits_crashes)
        next_crash += 1
      }
    }

    // There's one if this second will be lost.
    lost_in = page.crashes[next_crash..].first_where(crash => second >= crash.saved_at)

    for view in stays.swap_remove(second) else [] {
      _ = trial.report(view, :stayed, now) catch problem {
        if not (next_crash > 0 and problem == :unknown_view) { fail problem }
      }
    }

    if page.rewordings.first_where(rewording => rewording.second == second) is some(rewording) {
      trial.reword(rewording.version, "Reworded at {second}", now)
      chances[rewording.version] = rewording.chance
    }

    for _ in 0..page.reloads_per_second {
      _ = trial.record_view(trial.assign("reloader").assignment, 1, now)
    }

    var readers = visitors.swap_remove(second) else []
    for _ in 0..page.new_readers_per_second {
      if page.is_prefetched { _ = trial.assign(next_id.le_bytes()) }
      is_alerted = page.alerted_share > 0.0 and rng.chance(page.alerted_share)
      readers.push(if is_alerted { page.alerted_reader(next_id) } else { Reader { id: next_id } })
      next_id += 1
    }

    if lost_in is some(crash) {
      for _ in 0..crash.rush {
        readers.push(
          if crash.is_rush_alerted { page.alerted_reader(next_id) } else { Reader { id: next_id } }
        )
        next_id += 1
      }
    }

    for edit reader in readers {
      assignment = if reader.named is some(version) {
        trial.assign_from_alert(reader.id.le_bytes(), version).assignment
      } else {
        reader.kept else trial.assign(reader.id.le_bytes()).assignment
      }

      if page.naming is :alerts_once { reader.named = none }
      if page.keeps_assignments { reader.kept = assignment }
      is_unseen = page.unseen_share > 0.0 and rng.chance(page.unseen_share)
      if not is_unseen {
        view = trial.record_view(assignment, 1, now)
        words = (assignment.version, assignment.revision)
        reader.chance = if reader.words == words {
          reader.chance * page.fading
        } else {
          chances[words.0]
        }

        reader.words = words
        if page.naming is :last_seen { reader.named = assignment.version }
        if not reader.has_read and rng.chance(reader.chance) {
          reader.has_read = true
          stays.get_or_insert(second + page.stay_delays[assignment.version], []).push(view)
        }
      }

      if rng.chance(page.chance_of_return) {
        visitors.get_or_insert(second + rng.between(1, longest_absence), []).push(reader)
      }
    }

    if second % 5 == 0 {
      verdict = trial.review(now).verdict
      if verdict is not :running and lost_in is none { return Outcome { verdict, seconds: second } }
    }

    second += 1
  }
}
