import ./views { Assignment }

fn view(position: Int, is_returning: Bool = false) -> View {
  assignment = Assignment { version: 0, revision: 0, is_returning }
  View { id: 0, assignment, weighs: not is_returning, round: 0, position, shown_at: Moment.epoch() }
}

test "views that weigh are grouped by position and round, and any other is only in the total" {
  var tally = Tally()
  tally.add(View { ..view(1), clicked: true, stayed: true })
  tally.add(View { ..view(1), clicked: true })
  tally.add(view(1))
  tally.add(view(2))
  tally.add(View { ..view(1), round: 1 })
  tally.add(view(1, is_returning: true))

  first = Group { position: 1, round: 0 }
  expect tally.counts_in(first) == Counts { views: 3, clicks: 2, successes: 1 }
  expect tally.groups.size == 3
  expect tally.total == Counts { views: 6, clicks: 2, successes: 1 }
}
