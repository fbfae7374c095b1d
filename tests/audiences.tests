// Runs trials whose readers pay no heed to the headline. Crowds differ as much as they can, and see
// the story at any time after they're assigned, but none of that may make a version lose.
import /core/settings { Settings }
import /core/views { Assignment }
import /headlines { Trial }
import ./helpers { new_trial, show, start }

const window = 1s
const crowd_size = 1500

// Luck still shifts traffic, but at this risk it never drops a version.
const risk = 1e-9

type Few = Int where 0 <= it <= 2

// How many of each two readers stay.
table Mood | stays: Int {
  bored    | 0
  mixed    | 1
  keen     | 2
}

type Step =
  | prompt_crowd(Mood)
  | late_crowd(Mood)  // It's assigned now, and sees the story at the next `catch_up`.
  | catch_up
  | reword(Few)
  | review
  | next_minute

data Reader { assignment: Assignment, stays: Bool }

type Page { trial: Trial, now: Moment, next_id: Int = 0, waiting: List<Reader> = [] }

fn Page.assign_crowd(edit self, mood: Mood) -> List<Reader> {
  List.filled_by(crowd_size, index => {
    @next_id += 1
    Reader { assignment: @trial.assign("{@next_id}").assignment, stays: index % 2 < mood.stays }
  })
}

fn Page.show(edit self, readers: [Reader]) {
  for reader in readers { _ = show(edit @trial, reader.assignment, @now, reader.stays) }
}

test "no version loses if readers ignore the headline" (steps: List<Step>, seed: u64) {
  set_time_limit(120s)
  settings = Settings {
    min_views: 1,
    report_window: window,
    risk,
    draw_margin: 0.0,
    time_limit: 1_000_000h,
  }

  var page = Page { trial: new_trial(["a", "b", "c"], settings, seed), now: start }
  for index, step in steps + [:catch_up, :review] {
    match step {
      :prompt_crowd(mood) => page.show(page.assign_crowd(mood))
      :late_crowd(mood) => page.waiting += page.assign_crowd(mood)
      :catch_up => page.show(replace(edit page.waiting, []))
      :reword(version) => page.trial.reword(version, "wording {index}", page.now)
      :review => {
        page.now += window
        expect page.trial.review(page.now).dropped == []
      }
      :next_minute => page.now += 1m
    }
  }
}
