// What the tests of whole trials share.
import /core/settings { Settings }
import /core/views { Assignment }
import /headlines { Choice, Trial }

pub const start = Moment.epoch()

pub data Visit { reader: Text, choice: Choice, view: Int }

pub fn new_trial(headlines: [Text], settings: Settings = Settings {}, seed: u64 = 1) -> Trial {
  Trial.new(headlines, settings, seed, start)
}

// These two use the seed that most trials begin with, as a test of the page service might.
pub fn restarted(trial: Trial, now: Moment) -> Trial { Trial.restore(trial.save(now), 1, now) }

pub fn crashed(trial: Trial, now: Moment) -> Trial {
  Trial.restore(trial.save(now), 1, now, is_after_crash: true)
}

pub fn shares(trial: Trial) -> List<F64> { trial.standings().map(standing => standing.share) }

// Records a view, and at once any stay. Returns the view's id.
pub fn show(
  edit trial: Trial,
  assignment: Assignment,
  now: Moment,
  stays: Bool = false,
  position: Int = 1,
) -> Int {
  view = trial.record_view(assignment, position, now)
  if stays { _ = trial.report(view, :stayed, now) }
  view
}

// Assigns a reader and records their view. Returns its id.
pub fn visit(edit trial: Trial, reader: Str, now: Moment) -> Int {
  show(edit trial, trial.assign(reader).assignment, now)
}

// Gives each of a crowd one view, and the given percentage of each version's readers stay. A
// reader's id is `name` and their number, so a name that's used again brings the same crowd back.
pub fn show_to_crowd(
  edit trial: Trial,
  name: Str,
  percents: [Int],
  now: Moment,
  size: Int = 3600,
) -> List<Visit> {
  var shown = List.filled(percents.size, 0)
  List.filled_by(size, number => {
    reader = "{name} {number}"
    choice = trial.assign(reader)
    version = choice.assignment.version
    view = show(edit trial, choice.assignment, now, stays: shown[version] % 100 < percents[version])
    shown[version] += 1
    Visit { reader, choice, view }
  })
}
