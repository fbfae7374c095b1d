// Runs a page service that does as README.md says, through drawn visits, alerts, saves and crashes.
// Whatever is lost, the trial has to know who has seen the story, and who hasn't.
import /core/settings { Settings }
import /headlines { Choice, Trial }

const now = Moment.epoch()

type Few = Int where 0 <= it <= 2

type Step =
  | visit(Few)
  | unseen_visit(Few)
  | alert(Few, Few)  // A reader sees a version in an alert.
  | save
  | crash

type Reader {
  // The version that they last saw, which the page service names at every visit.
  cookie: Int? = none,
  // The headline that they last saw, if that was on the page.
  on_page: Text? = none,
}

fn Reader.assign(self, edit trial: Trial, id: Str) -> Choice {
  if @cookie is some(version) { trial.assign_from_alert(id, version) } else { trial.assign(id) }
}

fn Reader.visit(edit self, edit trial: Trial, id: Str) {
  choice = @assign(edit trial, id)
  _ = trial.record_view(choice.assignment, 1, now)
  expect choice.assignment.is_returning == (@cookie is not none)
  expect @on_page is none or @on_page == choice.headline
  @cookie = choice.assignment.version
  @on_page = choice.headline
}

fn Reader.see_alert(edit self, version: Int) {
  @cookie = version
  @on_page = none
}

test "no crash makes a reader new again, or changes their headline" (steps: List<Step>, seed: u64) {
  var trial = Trial.new(["A", "B", "C"], Settings {}, seed, now)
  var save = trial.save(now), readers = List.filled(3, Reader {})
  for at, step in steps {
    match step {
      :visit(id) => readers[id].visit(edit trial, "{id}")
      :unseen_visit(id) => _ = readers[id].assign(edit trial, "{id}")
      :alert(id, version) => readers[id].see_alert(version)
      :save => save = trial.save(now)
      :crash => trial = Trial.restore(save, u64(at), now, is_after_crash: true)
    }
  }
}
