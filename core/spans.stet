// Keeps track of the view ids that a trial has used. Between restarts they're consecutive. Each
// restore moves to a new place at random, since the trial that was saved may have run on, and the
// same save may be restored elsewhere too.
import random

// Ids stay below this, so that they're exact as JavaScript's numbers.
pub const id_limit = 1 << 53

pub data Span { first: Int, end: Int } where 0 < first < end <= id_limit

pub spec fn holds(spans: [Span], id: Int) -> Bool {
  any span in spans { span.first <= id < span.end }
}

pub spec fn is_ordered(spans: [Span]) -> Bool {
  every j, later in spans {
    every i, span in spans { i >= j or span.end <= later.first }
  }
}

pub spec fn is_clear_of(spans: [Span], first: Int, end: Int) -> Bool {
  every span in spans { span.end <= first or end <= span.first }
}

pub spec fn size_of(spans: [Span]) -> Int { spans.sum(span => span.end - span.first) }

// Returns how many ids the spans have, or none if they're out of order or overlap.
pub fn count(spans: [Span]) -> Int? {
  claim (result is not none) == is_ordered(spans)
  claim if result is some(ids) { ids == size_of(spans) }

  var ids = 0, end = 0
  for span in spans {
    if span.first < end { return none }
    ids += span.end - span.first
    end = span.end
  }

  ids
}

pub fn has(spans: [Span], id: Int) -> Bool {
  proved require is_ordered(spans)

  claim result == holds(spans, id)

  spans.get(find(spans, id)) is some(span) and span.first <= id
}

pub fn add(edit spans: List<Span>, span: Span) {
  proved require is_ordered(spans), is_clear_of(spans, span.first, span.end)

  claim is_ordered(spans)
  claim size_of(spans) == size_of(old spans) + span.end - span.first
  claim every id: Int {
    holds(spans, id) == (holds(old spans, id) or span.first <= id < span.end)
  }

  spans.insert(find(spans, span.first), span)
}

// Draws a long stretch of ids that none of the spans has. At most half of all ids are used, and a
// quarter are too close to the next span, so at least one draw in four is taken.
pub fn draw_unused(spans: [Span], edit rng: random.Rng) -> Span {
  proved require is_ordered(spans), size_of(spans) <= id_limit / 2

  claim is_clear_of(spans, result.first, result.end)

  loop {
    first = 1 + rng.below(id_limit - 1)
    end = spans.get(find(spans, first))?.first else id_limit
    if end - first > id_limit / 4 / (spans.size + 1) { return Span { first, end } }
  }
}

// Returns the place of the first span that ends after this id.
fn find(spans: [Span], id: Int) -> Int {
  proved require is_ordered(spans)

  claim 0 <= result <= spans.size
  claim every at, span in spans { (at < result) == (span.end <= id) }

  spans.partition_point(span => span.end <= id)
}
