// Plays whole trials on a front page whose readers keep coming back.
import random
import /core/settings { Settings }
import /core/views { Assignment }
import /headlines { Trial }
import ./outcomes { Outcome, Simulation }

const longest_absence = 360  // This and the other Ints that are times are in seconds.

pub data Rewording { second: Int, version: Int, chance: F64 }

// The trial crashes a while after it's saved, and is at once restored from that save.
pub data Crash {
  saved_at: Int,
  lost_time: Int = 30,
  // How many more new readers come in each lost second, and whether they're from the alert.
  rush: Int = 0,
  is_rush_alerted: Bool = false,
}

// Which versions the page service names. README.md asks for the one that the reader last saw, on
// every visit. The other two are for page services that do less.
pub type Naming = nothing | alerts_once | last_seen

pub data Page {
  // Each headline's chance of being read by someone who sees its words for the first time.
  chances: List<F64>,
  new_readers_per_second: Int = 25,
  // How long after a view of each version its stay is reported.
  stay_delays: List<Int> = [30, 30, 30],
  time_limit: Duration = 1h,
  // What's left of that chance each time that the same reader sees the same words again.
  fading: F64 = 0.5,
  chance_of_return: F64 = 0.75,
  rewordings: List<Rewording> = [],
  // How often one more reader, who never clicks, loads the page.
  reloads_per_second: Int = 0,
  // Whether the page service keeps each reader's first assignment, and uses it for all their views.
  // A version that's named comes before that.
  keeps_assignments: Bool = false,
  // Whether each reader is assigned once more, with no view, just before their first visit.
  is_prefetched: Bool = false,
  // The share of visits that are assigned, but never scroll to the story.
  unseen_share: F64 = 0.0,
  crashes: List<Crash> = [],
  // Whether the page service says, when it restores the trial, that it's after a crash.
  admits_crashes: Bool = true,
  // The share of new readers who have seen the first headline once, in an alert.
  alerted_share: F64 = 0.0,
  naming: Naming = :last_seen,
}

// `words` is the version and revision that they last saw, and `chance` is for their next sight.
data Reader {
  id: u64,
  words: (Int, Int)? = none,
  chance: F64 = 0.0,
  has_read: Bool = false,
  kept: Assignment? = none,
  // The version to name at their next visit.
  named: Int? = none,
}

// One trial on a page, partway through.
type Play {
  page: Page,
  seed: u64,
  trial: Trial,
  rng: random.Rng,
  // The page's chances, as rewordings have left them.
  chances: List<F64>,
  second: Int = 0,
  next_id: u64 = 0,
  // The readers who will come back and the views whose readers stayed, by when they're due.
  visitors: Map<Int, List<Reader>> = Map(),
  stays: Map<Int, List<Int>> = Map(),
  save: List<u8> = [],
  crashes_so_far: Int = 0,
}

pub Page is Simulation {
  fn run_trial(self, seed: u64) -> Outcome {
    var play = Play(self, seed)
    loop {
      play.save_or_crash()
      play.report_stays()
      play.reword()
      play.reload()
      for reader in play.arrivals() { play.visit(reader) }
      if play.review() is some(outcome) { return outcome }
      play.second += 1
    }
  }
}

fn Play.new(page: Page, seed: u64) -> Play {
  headlines = List.filled_by(page.chances.size, version => "Headline {version}")
  trial = Trial.new(headlines, Settings { time_limit: page.time_limit }, seed, Moment.epoch())
  Play { page, seed, trial, rng: random.stream(seed, 1), chances: page.chances }
}

fn Play.now(self) -> Moment { Moment.epoch() + @second * 1s }

fn Play.save_or_crash(edit self) {
  crash = @page.crashes.get(@crashes_so_far) else return
  if @second == crash.saved_at { @save = @trial.save(@now()) }
  if @second == crash.saved_at + crash.lost_time {
    @trial = Trial.restore(@save, @seed, @now(), is_after_crash: @page.admits_crashes)
    @crashes_so_far += 1
  }
}

// The crash that will lose this second, if there is one.
fn Play.coming_crash(self) -> Crash? {
  @page.crashes[@crashes_so_far..].first_where(crash => @second >= crash.saved_at)
}

fn Play.report_stays(edit self) {
  for view in @stays.swap_remove(@second) else [] {
    _ = @trial.report(view, :stayed, @now()) catch problem {
      was_lost = @crashes_so_far > 0 and problem == :unknown_view
      if not was_lost { fail problem }
    }
  }
}

fn Play.reword(edit self) {
  rewording = @page.rewordings.first_where(rewording => rewording.second == @second) else return
  @trial.reword(rewording.version, "Reworded at {@second}", @now())
  @chances[rewording.version] = rewording.chance
}

fn Play.reload(edit self) {
  for _ in 0..@page.reloads_per_second {
    _ = @trial.record_view(@trial.assign("reloader").assignment, 1, @now())
  }
}

// Those who come back in this second, and then the new readers and any rush.
fn Play.arrivals(edit self) -> List<Reader> {
  var readers = @visitors.swap_remove(@second) else []
  for _ in 0..@page.new_readers_per_second {
    if @page.is_prefetched { _ = @trial.assign(@next_id.le_bytes()) }
    is_alerted = @page.alerted_share > 0.0 and @rng.chance(@page.alerted_share)
    readers.push(@new_reader(is_alerted))
  }

  if @coming_crash() is some(crash) {
    for _ in 0..crash.rush { readers.push(@new_reader(crash.is_rush_alerted)) }
  }

  readers
}

// One who's alerted has seen the first headline once, in an alert.
fn Play.new_reader(edit self, is_alerted: Bool) -> Reader {
  id = @next_id
  @next_id += 1
  if not is_alerted { return Reader { id } }
  Reader {
    id,
    words: (0, 0),
    chance: @page.chances[0],
    named: if @page.naming is :nothing { none } else { 0 },
  }
}

fn Play.visit(edit self, take reader: Reader) {
  assignment = @assign(edit reader)
  is_unseen = @page.unseen_share > 0.0 and @rng.chance(@page.unseen_share)
  if not is_unseen { @show(edit reader, assignment) }
  if @rng.chance(@page.chance_of_return) {
    @visitors.get_or_insert(@second + @rng.between(1, longest_absence), []).push(reader)
  }
}

fn Play.assign(edit self, edit reader: Reader) -> Assignment {
  assignment = if reader.named is some(version) {
    @trial.assign_from_alert(reader.id.le_bytes(), version).assignment
  } else {
    reader.kept else @trial.assign(reader.id.le_bytes()).assignment
  }

  if @page.naming is :alerts_once { reader.named = none }
  if @page.keeps_assignments { reader.kept = assignment }
  assignment
}

// The reader sees their headline, and may stay to read the story if they haven't already.
fn Play.show(edit self, edit reader: Reader, assignment: Assignment) {
  view = @trial.record_view(assignment, 1, @now())
  Assignment { version, revision, .. } = assignment
  has_seen_words = reader.words == (version, revision)
  reader.chance = if has_seen_words { reader.chance * @page.fading } else { @chances[version] }
  reader.words = (version, revision)
  if @page.naming is :last_seen { reader.named = version }
  if not reader.has_read and @rng.chance(reader.chance) {
    reader.has_read = true
    @stays.get_or_insert(@second + @page.stay_delays[version], []).push(view)
  }
}

// Reviews the trial every five seconds, and returns any verdict that a crash won't lose.
fn Play.review(edit self) -> Outcome? {
  if @second % 5 != 0 { return none }
  verdict = @trial.review(@now()).verdict
  if verdict is :running or @coming_crash() is not none { return none }
  Outcome { verdict, seconds: @second }
}
