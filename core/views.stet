// Holds each view open while its reports come in, and gives it up once they've had time to.
import bytes { Bytes }
import random
import ./packing { PackedViews }
import ./spans { Span, id_limit }

// What the page service learned about a view. A reader who left or stayed must have clicked, so
// it doesn't matter if the click's own report is late or lost.
pub type Report = clicked | left | stayed

// A report is `repeated` if it says nothing new, and `too_late` once its view's window has closed.
pub type Receipt = recorded | repeated | too_late

// What a reader was given to look at.
pub data Assignment {
  // The headline's place in the list that the trial began with.
  version: Int,
  // How many times that headline had been reworded.
  revision: Int,
  // Whether the reader had seen the story, or had first been given a wording that has since left
  // the trial. If so, their view is counted, but plays no part in comparing versions.
  is_returning: Bool,
  // A running trial numbers its readers from 1, so that it can tell a new one's first view from any
  // more that are recorded with the same number. In other assignments it's 0.
  newcomer: Int = 0,
  // The id that the trial had when it gave it, which changes at each restore. It's never 0.
  trial: Int = 0,
}

pub data View {
  id: Int,
  assignment: Assignment,
  // Whether it's used to compare versions. Only a new reader's first view is, and not even that if
  // it was open at a crash.
  weighs: Bool,
  // For a view that weighs, the round in which its reader was first assigned.
  round: Int,
  position: Int,
  shown_at: Moment,
  clicked: Bool = false,
  stayed: Bool = false,
}

// Saves keep the name that the field had in the first release.
pub View is Bytes { weighs as "is_first" }

// Views close in the order that they were shown, so a closed one takes no memory: any id that was
// given and isn't open is closed.
pub type OpenViews {
  pub readonly window: Duration,
  // The latest time that any call has given.
  pub readonly clock: Moment,
  // The ids that were given before the latest restore, and those of them that were open then,
  // oldest first.
  earlier_ids: List<Span> = [],
  carried_ids: Set<Int> = Set(),
  // The ids since then are consecutive, and stop short of `end_id`.
  pub readonly first_id: Size,
  pub readonly next_id: Size,
  end_id: Size = id_limit,
  pub readonly open: Deque<View> = Deque(),
  // Every view that has closed since the trial began or was restored, as it was when it did.
  pub readonly closed: ProofOnly<List<View>> = proof_only([]),
}
  // No id is given twice.
  claim 0 < @first_id <= @next_id <= @end_id <= id_limit
  claim spans.is_ordered(@earlier_ids) and spans.is_clear_of(@earlier_ids, @first_id, @end_id)
  claim every id in @carried_ids.keys() { spans.holds(@earlier_ids, id) }
  // A reader who stayed has clicked.
  claim every view in @closed { view.clicked or not view.stayed }
  claim every view in @open.items() { view.clicked or not view.stayed }
  // Every view is either open or closed, and none closes twice.
  claim @closed.size + @open.size == @carried_ids.size + @next_id - @first_id
  claim every i, view in @closed { view.id == @id_at(i) }
  claim every i, view in @open.items() { view.id == @id_at(@closed.size + i) }
  // The oldest open view is the first to be due.
  claim every i, view in @open.items() {
    view.shown_at <= @clock
      and every later in @open.items()[i..] { view.shown_at <= later.shown_at }
  }
  // No view closes before it has had time to report back.
  claim every view in @closed { @clock - view.shown_at >= @window }

// Every view so far, oldest first, but for those that had closed before the latest restore.
pub spec fn OpenViews.history(self) -> [View] { @closed + @open.items() }

spec fn OpenViews.id_at(self, i: Int) -> Int {
  if 0 <= i < @carried_ids.size {
    @carried_ids.keys()[i]
  } else {
    @first_id + i - @carried_ids.size
  }
}

// Whether any view has had this id, even before a restore.
pub spec fn OpenViews.has_given(self, id: Int) -> Bool {
  @first_id <= id < @next_id or spans.holds(@earlier_ids, id)
}

pub spec fn OpenViews.ids_given(self) -> Int { spans.size_of(@earlier_ids) + @next_id - @first_id }

pub spec fn OpenViews.open_weighing_views(self) -> Int { @open.items().count(view => view.weighs) }

pub spec fn OpenViews.has_none_due(self) -> Bool {
  every view in @open.items() { @clock - view.shown_at < @window }
}

// The views that have had their whole window.
pub spec fn OpenViews.due(self) -> [View] {
  claim if @has_none_due() { result == @closed }

  @history().filter(view => @clock - view.shown_at >= @window)
}

pub fn OpenViews.new(window: Duration, first_id: Size, now: Moment) -> OpenViews {
  require 0 < first_id < id_limit

  OpenViews { window, clock: now, first_id, next_id: first_id }
}

// A time that's earlier than one already given counts as that later one, so that a clock that
// steps back can't reopen a view or shorten a new one's window.
pub fn OpenViews.advance(edit self, now: Moment) { @clock = max(@clock, now) }

// Opens a view at the current time, and returns its id.
pub fn OpenViews.add(
  edit self,
  assignment: Assignment,
  weighs: Bool,
  round: Int,
  position: Int,
) -> Int {
  claim @open.items()
    == old @open.items()
      + [View { id: result, assignment, weighs, round, position, shown_at: @clock }]
  claim not (old self).has_given(result) and 0 < result < id_limit
  claim every id: Int { @has_given(id) == ((old self).has_given(id) or id == result) }

  id = @next_id
  if id == @end_id { panic("a trial has more ids than it could ever use") }
  @open.push_back(View { id, assignment, weighs, round, position, shown_at: @clock })
  @next_id += 1
  id
}

// Returns none if no view was given this id.
pub fn OpenViews.report(edit self, id: Int, report: Report) -> Receipt? {
  claim (result is none) == not @has_given(id)
  claim (result == :too_late) == (@has_given(id) and not old @open.items().any(was => was.id == id))

  claim every was in @closed { was.id != id or result == :too_late }
  claim every was in old @open.items() {
    is_known = was.stayed or (was.clicked and report != :stayed)
    was.id != id or result == if is_known { Receipt.repeated } else { :recorded }
  }

  // Only the view that's named changes, and only a report that its reader stayed makes it a
  // success.
  claim @open.size == old @open.size and @open_weighing_views() == (old self).open_weighing_views()
  claim every i, was in old @open.items() {
    @open.items()[i]
      == if was.id == id {
        View { ..was, clicked: true, stayed: was.stayed or report == :stayed }
      } else {
        was
      }
  }

  from_end = @count_from(id) else return if spans.has(@earlier_ids, id) { :too_late } else { none }
  edit view = @open.get(@open.size - from_end) else return :too_late

  is_news = match report {
    :clicked | :left => not view.clicked
    :stayed => not view.stayed
  }

  view.clicked = true
  if report is :stayed { view.stayed = true }
  if is_news { :recorded } else { :repeated }
}

// Counts this view and all later ones. Returns none if it isn't in the history.
fn OpenViews.count_from(self, id: Int) -> Int? {
  if @first_id <= id < @next_id { return @next_id - id }
  place = try @carried_ids.position(id)
  @carried_ids.size - place + @next_id - @first_id
}

// Closes and returns the oldest view, if its window has passed.
pub fn OpenViews.close_next(edit self) -> View? {
  claim @closed == if result is some(view) { old @closed + [view] } else { old @closed }
  claim @history() == (old self).history()
  claim (result is none) == (old self).has_none_due()

  oldest = try @open.first()
  if @clock - oldest.shown_at < @window { return none }
  @closed = proof_only(@closed + [oldest])
  @open.pop_front()
}

// The views that are open now will still take reports and be counted, but never be compared.
pub fn OpenViews.keep_open_from_weighing(edit self) {
  claim @open.size == old @open.size and @open_weighing_views() == 0
  claim every i, was in old @open.items() { @open.items()[i] == View { ..was, weighs: false } }

  for at in 0..@open.size {
    invariant @open.size == old @open.size and every i, was in old @open.items() {
      @open.items()[i] == View { ..was, weighs: was.weighs and i >= at }
    }

    @open[at].weighs = false
  }
}

pub data SavedViews { clock: Moment, ids: List<Span>, open: List<View> }

pub SavedViews is StandIn {
  fn stand_in(self) -> (Moment, List<Span>, PackedViews) { (@clock, @ids, packing.pack(@open)) }

  fn from_stand_in(take written: (Moment, List<Span>, PackedViews)) -> SavedViews? {
    (clock, ids, packed) = take written
    SavedViews { clock, ids, open: try packed.unpack() }
  }
}

pub spec fn OpenViews.is_saved_as(self, saved: SavedViews) -> Bool {
  saved.clock == @clock
    and saved.open == @open.items()
    and spans.size_of(saved.ids) == @ids_given()
    and every id: Int { spans.holds(saved.ids, id) == @has_given(id) }
}

pub spec fn SavedViews.is_sound(self, window: Duration) -> Bool {
  spans.is_ordered(@ids) and spans.size_of(@ids) <= id_limit / 2 and every i, view in @open {
    (view.clicked or not view.stayed)
      and view.shown_at <= @clock
      and @clock - view.shown_at < window
      and spans.holds(@ids, view.id)
      and every j, earlier in @open {
        j >= i or (earlier.shown_at <= view.shown_at and earlier.id != view.id)
      }
  }
}

pub fn OpenViews.save(self) -> SavedViews {
  claim @is_saved_as(result) and spans.is_ordered(result.ids)
  claim if @has_none_due() and @ids_given() <= id_limit / 2 { result.is_sound(@window) }

  var ids = copy @earlier_ids
  if @next_id > @first_id {
    spans.add(edit ids, Span { first: @first_id, end: @next_id })
  }

  SavedViews { clock: @clock, ids, open: @open.map(view => view) }
}

// Returns none if no trial could have had these views. `rng` chooses the ids of new ones.
pub fn OpenViews.restore(
  take saved: SavedViews,
  window: Duration,
  edit rng: random.Rng,
) -> OpenViews? {
  claim if result is some(views) {
    views.window == window
      and views.closed.size == 0
      and views.has_none_due()
      and views.is_saved_as(old saved)
  }

  claim if (old saved).is_sound(window) { result is not none }

  SavedViews { clock, ids, open } = take saved

  // A trial would need centuries to use half of its ids, and the rest leave room to carry on.
  used = try spans.count(ids)
  if used > id_limit / 2 { return none }

  var carried_ids = Set<Int>()
  for i, view in open {
    if view.stayed and not view.clicked { return none }
    if view.shown_at > clock or clock - view.shown_at >= window { return none }
    if i > 0 and view.shown_at < open[i - 1].shown_at { return none }
    if not spans.has(ids, view.id) or not carried_ids.add(view.id) { return none }
  }

  unused = spans.draw_unused(ids, edit rng)
  OpenViews {
    window,
    clock,
    earlier_ids: ids,
    carried_ids,
    first_id: unused.first,
    next_id: unused.first,
    end_id: unused.end,
    open: Deque.of(open),
  }
}
