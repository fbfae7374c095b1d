// Counts one wording's closed views, and groups those that can fairly be compared with another's.
import ./views { View }

pub data Counts { views: Size = 0, clicks: Size = 0, successes: Size = 0 }

// Views that weigh and had the same chance of success, apart from their headline. A story draws
// more readers at the top of the page, and its audience changes from one round to the next.
// Shifting traffic gives each version its own mix of both, so plain totals would mislead.
pub data Group { position: Int, round: Int }

pub data SavedTally { total: Counts = Counts {}, groups: Map<Group, Counts> = Map() }

pub type Tally {
  pub readonly total: Counts = Counts {},
  pub readonly groups: Map<Group, Counts> = Map(),
  // What had been counted by the latest restore, and the views that have been since.
  pub readonly carried: ProofOnly<SavedTally> = proof_only(SavedTally {}),
  pub readonly counted: ProofOnly<List<View>> = proof_only([]),
}
  claim is_count_of(@total, @carried.total, @counted)
  // A group has the views that weigh from its own position and round, and no others.
  claim every group: Group {
    carried = @carried.groups.get(group) else Counts {}
    @counts_in(group).views == carried.views + @counted.count(view => is_in(view, group))
      and @counts_in(group).successes
        == carried.successes + @counted.count(view => is_in(view, group) and view.stayed)
  }
  claim @total.is_possible() and every _, counts in @groups { counts.is_possible() }

// Each view is counted once. It's one click if its reader clicked, and one success if they stayed.
pub spec fn is_count_of(counts: Counts, carried: Counts, views: [View]) -> Bool {
  counts.views == carried.views + views.size
    and counts.clicks == carried.clicks + views.count(view => view.clicked)
    and counts.successes == carried.successes + views.count(view => view.stayed)
}

pub fn Counts.is_possible(self) -> Bool { @successes <= @clicks <= @views }

spec fn is_in(view: View, group: Group) -> Bool {
  view.position == group.position and view.round == group.round and view.weighs
}

pub spec fn weighing_views_in(groups: Map<Group, Counts>) -> Int {
  groups.values().sum(counts => counts.views)
}

pub fn Tally.new() -> Tally { Tally {} }

pub fn Tally.counts_in(self, group: Group) -> Counts { @groups.get(group) else Counts {} }

// How many of the counted views weigh.
pub fn Tally.weighing_views(self) -> i128 {
  claim result == weighing_views_in(@groups)

  @groups.values().sum(counts => i128(counts.views))
}

pub fn Tally.add(edit self, view: View) {
  proved require view.clicked or not view.stayed

  claim @counted == old @counted + [view]
  claim weighing_views_in(@groups)
    == weighing_views_in(old @groups) + if view.weighs { 1 } else { 0 }

  @total.add(view)
  @counted = proof_only(@counted + [view])

  // What a returning reader does depends on which words they've passed over and how often, and one
  // reader can return without limit. So no group of their views is a fair test of a headline.
  if not view.weighs { return }

  group = Group { position: view.position, round: view.round }
  @groups.get_or_insert(group, Counts {}).add(view)
}

pub fn Tally.save(self) -> SavedTally { SavedTally { total: @total, groups: @groups } }

pub spec fn Tally.is_just_restored(self) -> Bool {
  @counted.size == 0 and @carried.total == @total and identical(@carried.groups, @groups)
}

// Returns none if there are more successes than clicks, or more clicks than views.
pub fn Tally.restore(saved: SavedTally) -> Tally? {
  SavedTally { total, groups } = saved
  if not (total.is_possible() and groups.all((_, counts) => counts.is_possible())) { return none }
  Tally { total, groups, carried: proof_only(saved) }
}

fn Counts.add(edit self, view: View) {
  @views += 1
  if view.clicked { @clicks += 1 }
  if view.stayed { @successes += 1 }
}
