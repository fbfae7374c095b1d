// Writes a view in three or four bytes. A busy page has hundreds of thousands open, and apart from
// their ids, readers and times, they come in only a few kinds.
import ./views { Assignment, View }

// A kind is a view with no reader's number or time, whose id is less its place in the list.
pub data PackedViews { kinds: List<View>, steps: List<Step> }

// How a view's reader's number and time differ from those of the one before.
pub data Step { kind: Size, readers: Int, time: Duration }

// Only the differences are kept, so they wrap to cover any numbers.
fn kind_of(view: View, place: Int) -> View {
  View {
    ..view,
    id: view.id -% place,
    assignment: Assignment { ..view.assignment, newcomer: 0 },
    shown_at: Moment.epoch(),
  }
}

fn marks_before(views: [View], place: Int) -> (Int, Moment) {
  require place >= 0

  view = views.get(place - 1) else return (0, Moment.epoch())
  (view.assignment.newcomer, view.shown_at)
}

pub spec fn PackedViews.holds(self, views: [View]) -> Bool {
  @steps.size == views.size and every place, view in views {
    (newcomer, shown_at) = marks_before(views, place)
    @kinds.get(@steps[place].kind) == kind_of(view, place)
      and @steps[place].readers == view.assignment.newcomer -% newcomer
      and @steps[place].time == view.shown_at - shown_at
  }
}

pub fn pack(views: [View]) -> PackedViews {
  claim result.holds(views)

  var packed = PackedViews { kinds: [], steps: [] }, numbers = Map<View, Size>()
  for place, view in views {
    invariant packed.holds(views[..place])
    invariant every kind, number in numbers { packed.kinds.get(number) == kind }

    kind = kind_of(view, place)
    number = numbers.get_or_insert(kind, packed.kinds.size)
    if number == packed.kinds.size { packed.kinds.push(kind) }
    (newcomer, shown_at) = marks_before(views, place)
    packed.steps.push(Step {
      kind: number,
      readers: view.assignment.newcomer -% newcomer,
      time: view.shown_at - shown_at,
    })
  }

  packed
}

// Returns none if a step names a kind that isn't there.
pub fn PackedViews.unpack(self) -> List<View>? {
  claim every was: List<View> {
    if @holds(was) { result == was }
  }

  var views = List<View>()
  for place, step in @steps {
    invariant every was: List<View> {
      if @holds(was) { views == was[..place] }
    }

    kind = try @kinds.get(step.kind)
    (newcomer, shown_at) = marks_before(views, place)
    views.push(View {
      ..kind,
      id: kind.id +% place,
      assignment: Assignment { ..kind.assignment, newcomer: newcomer +% step.readers },
      shown_at: shown_at + step.time,
    })
  }

  views
}
