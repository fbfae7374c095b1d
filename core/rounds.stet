// A round is a run of new readers who were all shared out by the same weights, among the same
// wordings. So it's only luck that tells one version's readers in a round from another's. Grouping
// by the time of a view wouldn't do: a version that has just gained traffic would have fewer of the
// readers who were slow to see the story, or who came before the news broke.

// `ends` has the number of the last newcomer in each round that's over.
pub type Rounds { pub readonly ends: List<Int> = [] }
  claim @ends.is_sorted()

pub fn Rounds.new() -> Rounds { Rounds {} }

pub fn Rounds.restore(take ends: List<Int>) -> Rounds? {
  if ends.is_sorted() { Rounds { ends } } else { none }
}

// Rounds are numbered from 0.
pub fn Rounds.round_of(self, newcomer: Int) -> Int {
  claim 0 <= result <= @ends.size
  claim every round, end in @ends { (round < result) == (end < newcomer) }

  @ends.partition_point(end => end < newcomer)
}

pub fn Rounds.end_after(edit self, newcomer: Int) {
  proved require every end in @ends { end <= newcomer }

  claim @ends == old @ends + [newcomer]

  @ends.push(newcomer)
}
