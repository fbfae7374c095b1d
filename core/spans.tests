test "spans that touch are in order, and those that overlap or go back aren't" {
  middle = Span { first: 10, end: 20 }
  expect count([]) == 0
  expect count([middle, Span { first: 20, end: 23 }]) == 13
  expect count([middle, Span { first: each(1, 10, 19), end: 23 }]) is none
  expect count([middle, Span { first: 1, end: 5 }]) is none
}

test "an id is found in whichever span has it" {
  var spans = List<Span>()
  for first in [20, 5, 30, 22] { add(edit spans, Span { first, end: first + 2 }) }
  expect List.filled_by(40, id => id).filter(id => has(spans, id)) == [5, 6, 20, 21, 22, 23, 30, 31]
  expect not has(spans, each(Int.min_value(), Int.max_value()))
}

test "there's room for billions of views, even if half of all ids are used" (seed: u64) {
  size = id_limit / 2000
  spans = List.filled_by(1000, at => Span { first: (2 * at + 1) * size, end: (2 * at + 2) * size })
  var rng = random.new(seed)
  unused = draw_unused(spans, edit rng)
  expect spans.all(span => span.end <= unused.first or unused.end <= span.first)
  expect unused.end - unused.first > 1_000_000_000_000
}
