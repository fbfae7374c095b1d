import ./views { Assignment }

const start = Moment.epoch()

fn view(position: Int, elapsed: Duration, is_returning: Bool = false) -> View {
  assignment = Assignment { version: 0, revision: 0, is_returning }
  View {
    id: 0,
    assignment,
    is_first: not is_returning,
    round: 0,
    position,
    shown_at: start + elapsed,
  }
}

test "first views are grouped by position and round, and a returning one is only in the total" {
  var tally = Tally()
  tally.add(View { ..view(1, 0s), clicked: true, stayed: true })
  tally.add(View { ..view(1, 59s), clicked: true })
  tally.add(view(1, 60s))
  tally.add(view(2, 0s))
  tally.add(View { ..view(1, 0s), round: 1 })
  tally.add(view(1, 0s, is_returning: true))

  first = Group { position: 1, round: 0 }
  expect tally.counts_in(first) == Counts { views: 3, clicks: 2, successes: 1 }
  expect tally.groups.size == 3
  expect tally.total == Counts { views: 6, clicks: 2, successes: 1 }
}
