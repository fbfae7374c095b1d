const start = Moment.epoch()
const assignment = Assignment { version: 0, revision: 0, is_returning: false }

fn OpenViews.close_at(edit self, elapsed: Duration) -> View? {
  @advance(start + elapsed)
  @close_next()
}

test "a view stays open for its whole window, and then closes once" {
  var views = OpenViews(1m, 7, start)
  id = views.add(assignment, true, 0, 3)
  expect views.close_at(1m - 1us) is none
  expect views.report(id, :stayed) == :recorded

  expected = View {
    id,
    assignment,
    weighs: true,
    round: 0,
    position: 3,
    shown_at: start,
    clicked: true,
    stayed: true,
  }

  expect views.close_at(1m) == expected
  expect views.close_next() is none
  expect views.report(id, :stayed) == :too_late
}

test "reports may come in any order, and any number of times" (reports: List<Report>) {
  var views = OpenViews(1m, 7, start)
  id = views.add(assignment, true, 0, 0)
  for i, report in reports {
    is_news = i == 0 or (report == :stayed and not reports[..i].has(:stayed))
    expect views.report(id, report) == if is_news { :recorded } else { :repeated }
  }

  view = views.close_at(1m) else panic("the view is due")
  expect view.clicked == (reports.size > 0)
  expect view.stayed == reports.has(:stayed)
}

test "a report finds its view after earlier ones have closed" {
  var views = OpenViews(1m, 7, start)
  _ = views.add(assignment, true, 0, 0)
  views.advance(start + 30s)
  second = views.add(assignment, true, 0, 0)
  _ = views.add(assignment, true, 0, 0)
  expect views.close_at(1m)?.id == 7
  expect views.report(second, :stayed) == :recorded
  expect views.close_at(90s)?.stayed == true
  expect views.close_next()?.stayed == false
}

test "an id that was never given is unknown" {
  var views = OpenViews(1m, 7, start)
  _ = views.add(assignment, true, 0, 0)
  expect views.report(each(Int.min_value(), 0, 6, 8, Int.max_value()), :stayed) is none
}

test "a clock that steps back doesn't shorten a window" {
  var views = OpenViews(1m, 7, start + 10m)
  views.advance(start)
  _ = views.add(assignment, true, 0, 0)
  expect views.close_at(10m + 59s) is none
  expect views.close_at(11m) is not none
}

fn restored(saved: SavedViews, seed: u64) -> OpenViews? {
  var rng = random.new(seed)
  OpenViews.restore(saved, 1m, edit rng)
}

test "reports find open and closed views from before any number of restores" (seed: u64) {
  var views = OpenViews(1m, 7, start), ids = List<Int>()
  for round in 0..8 {
    views.advance(start + round * 20s)
    while views.close_next() is some(view) { expect view.stayed }
    ids += [views.add(assignment, true, 0, 0), views.add(assignment, true, 0, 0)]
    views = restored(views.save(), seed +% u64(round)) else panic("it was just saved")
    for i, id in ids {
      expect views.report(id, :stayed) == match round - i / 2 {
        0 => Receipt.recorded
        1 | 2 => :repeated
        else => :too_late
      }
    }
  }

  expect Set.of(ids).size == ids.size
}

test "a view that was added elsewhere after the save is unknown" {
  var original = OpenViews(1m, 7, start)
  _ = original.add(assignment, true, 0, 0)
  var first = restored(original.save(), 1) else panic("it was just saved")
  var second = restored(original.save(), 2) else panic("it was just saved")
  elsewhere = [original.add(assignment, true, 0, 0), second.add(assignment, true, 0, 0)]
  for _ in 0..100 { _ = first.add(assignment, true, 0, 0) }
  for id in elsewhere { expect first.report(id, :stayed) is none }
}

test "saved views that no trial could have had are refused" {
  var views = OpenViews(1m, 7, start)
  _ = views.add(assignment, true, 0, 0)
  views.advance(start + 30s)
  _ = views.add(assignment, true, 0, 0)
  var saved = views.save()
  expect restored(saved, 1) is not none

  match each(0..8) {
    0 => saved.open[0].stayed = true
    1 => saved.open[1].shown_at = start + 31s
    2 => saved.open[1].shown_at = start - 1s
    3 => saved.clock = start + 1m
    4 => saved.open[1].id = 7
    5 => saved.open[1].id = 9
    6 => saved.ids.push(Span { first: 8, end: 10 })
    else => saved.ids.push(Span { first: 10, end: id_limit })
  }

  expect restored(saved, 1) is none
}
