// Runs a trial beside a control that only hears of each new reader's first visit. Whoever comes
// back or has a version named, and whatever they do, the two have to make the same decisions.
import /core/judging { Verdict }
import /core/settings { Settings }
import /core/views { Assignment }
import /headlines { Trial }
import ./helpers { new_trial, shares, show, start }

const window = 10s

type Few = Int where 0 <= it <= 2

// Who stays: nobody, or the readers of one version.
type Taste = Few?

type Step =
  | newcomers(Few, Taste)  // A crowd of new readers, in a position.
  | everyone_returns(Few, Taste)
  | reloads(u8, Few, Taste)       // One earlier reader, many times over.
  | kept_assignments(Few, Taste)  // Every reader again, recorded with their first assignment.
  | alert(Few, Few, Taste)        // A crowd that saw this version in an alert.
  | reword(Few)
  | review

type Pair { trial: Trial, control: Trial, now: Moment, readers: List<Assignment> = [] }

fn Pair.visit(edit self, reader: Int, position: Int, taste: Taste) {
  assignment = @trial.assign("{reader}").assignment
  _ = show(edit @trial, assignment, @now, stays: taste == assignment.version, position)
  if reader < @readers.size { return }

  // The control has to meet the reader too, but it may pick another version, so that's ignored.
  @readers.push(assignment)
  _ = @control.assign("{reader}")
  _ = show(edit @control, assignment, @now, stays: taste == assignment.version, position)
}

// The control only takes a number for them, so that it has the same ones for later readers.
fn Pair.come_from_alert(edit self, version: Int, position: Int, taste: Taste) {
  reader = "{@readers.size}"
  assignment = @trial.assign_from_alert(reader, version).assignment
  _ = show(edit @trial, assignment, @now, stays: taste == assignment.version, position)
  @readers.push(assignment)
  _ = @control.assign(reader)
}

// Returns the verdict that the steps led to.
fn run(steps: [Step], seed: u64) -> Verdict {
  // Returning views do count toward the minimum, so neither it nor the time limit plays a part.
  settings = Settings { min_views: 1, report_window: window, risk: 0.5, time_limit: 1_000_000h }
  trial = new_trial(["a", "b", "c"], settings, seed)
  var pair = Pair { trial, control: trial, now: start }, verdict = Verdict.running
  for index, step in steps {
    match step {
      :newcomers(position, taste) => for _ in 0..60 {
        pair.visit(pair.readers.size, position, taste)
      }
      :everyone_returns(position, taste) => for reader in 0..pair.readers.size {
        pair.visit(reader, position, taste)
      }
      :reloads(reader, position, taste) => if pair.readers.size > 0 {
        for _ in 0..60 { pair.visit(Int(reader) % pair.readers.size, position, taste) }
      }
      :kept_assignments(position, taste) => for assignment in pair.readers {
        _ = show(
          edit pair.trial,
          assignment,
          pair.now,
          stays: taste == assignment.version,
          position,
        )
      }
      :alert(version, position, taste) => for _ in 0..60 {
        pair.come_from_alert(version, position, taste)
      }
      :reword(version) => if not pair.trial.versions[version].is_dropped {
        pair.trial.reword(version, "wording {index}", pair.now)
        pair.control.reword(version, "wording {index}", pair.now)
      }
      :review => {
        pair.now += window
        review = pair.trial.review(pair.now)
        expect review == pair.control.review(pair.now)
        expect shares(pair.trial) == shares(pair.control)
        verdict = review.verdict
        if verdict is not :running { break }
      }
    }
  }

  verdict
}

test "returning readers change no drop, share or verdict" (steps: List<Step>, seed: u64) {
  set_time_limit(120s)
  _ = run(steps + [:review], seed)
}

test "new readers choose the winner, though returning ones prefer another" {
  expect run([:newcomers(0, 1), :newcomers(0, 1), :everyone_returns(0, 2), :review], 1)
    == :winner(1)
}
