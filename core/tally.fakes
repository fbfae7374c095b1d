import ./views { Assignment, View }

// Builds a tally from rows of a position, a number of views and how many of those succeeded.
pub fn tally_of(rows: [(Int, Int, Int)]) -> Tally {
  assignment = Assignment { version: 0, revision: 0, is_returning: false }
  var tally = Tally()
  for (position, views, successes) in rows {
    for id in 0..views {
      stayed = id < successes
      tally.add(View {
        id,
        assignment,
        weighs: true,
        round: 0,
        position,
        shown_at: Moment.epoch(),
        clicked: stayed,
        stayed,
      })
    }
  }

  tally
}
