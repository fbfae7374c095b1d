// The readers whom a trial has met. Each is known by a key, which is a hash of their id, so that
// ids aren't kept and a long one costs nothing. They're numbered from 1 in the order that they
// came.
//
// The trial awaits a new reader's first view, since that's the only one that can weigh. A reader is
// ticked off, for good, when they have that view or are assigned as a returning reader.
import ./views { Assignment, View }

// One row of the table. `version` is the one that they were last given.
pub data Reader { key: u64, number: Int, version: Int, is_awaited: Bool }

// The table is kept as two columns, as a save has it, so that being awaited takes only a byte.
pub type Readers {
  pub readonly versions: Map<u64, Int> = Map(),
  pub readonly awaits_view: List<Bool> = [],
}
  claim @awaits_view.size == @versions.size

pub fn Readers.new() -> Readers { Readers {} }

pub fn Readers.restore(take versions: Map<u64, Int>, take awaits_view: List<Bool>) -> Readers? {
  if awaits_view.size == versions.size { Readers { versions, awaits_view } } else { none }
}

// How many there are, which is also the latest one's number.
pub fn Readers.count(self) -> Size { @versions.size }

pub fn Readers.has_number(self, number: Int) -> Bool { 1 <= number <= @count() }

pub fn Readers.find(self, key: u64) -> Reader? {
  row = try @versions.position(key)
  Reader { key, number: row + 1, version: @versions.value_at(row), is_awaited: @awaits_view[row] }
}

// Returns their number.
pub fn Readers.add(edit self, key: u64, version: Int, is_awaited: Bool) -> Int {
  proved require not @has_met(key)

  @versions[key] = version
  @awaits_view.push(is_awaited)
  @count()
}

pub fn Readers.move(edit self, key: u64, version: Int) {
  proved require @has_met(key)

  @versions[key] = version
}

// Returns whether they were awaited until now.
pub fn Readers.tick_off(edit self, number: Int) -> Bool {
  require @has_number(number)

  replace(edit @awaits_view[number - 1], false)
}

// Whether a save's column has a reader with this number, who has been ticked off.
pub fn is_ticked_off(awaits_view: [Bool], number: Int) -> Bool {
  1 <= number <= awaits_view.size and not awaits_view[number - 1]
}

pub spec fn Readers.has_met(self, key: u64) -> Bool { @versions.has(key) }

// A reader's number, or 0 if the trial hasn't met them.
pub spec fn Readers.number_of(self, key: u64) -> Int {
  if @versions.position(key) is some(row) { row + 1 } else { 0 }
}

pub spec fn Readers.is_awaiting(self, number: Int) -> Bool {
  1 <= number <= @awaits_view.size and @awaits_view[number - 1]
}

pub spec fn Readers.ticked_off(self) -> Int { @awaits_view.count(awaits => not awaits) }

// No reader has been forgotten, or given another number.
pub spec fn Readers.remembers(self, was: Readers) -> Bool {
  every key: u64 {
    if was.has_met(key) { @number_of(key) == was.number_of(key) }
  }
}

// These three say who's awaited now, given who was before. First, the same readers are.
pub spec fn Readers.awaits_same(self, was: Readers) -> Bool { @awaits_view == was.awaits_view }

// The same are, but for the one with this number.
pub spec fn Readers.awaits_all_but(self, was: Readers, number: Int) -> Bool {
  1 <= number <= was.awaits_view.size
    and @awaits_view == was.awaits_view.with_item_at(number - 1, false)
}

// The same are, and there's one more reader, who may be.
pub spec fn Readers.has_one_more(self, was: Readers, is_awaited: Bool) -> Bool {
  @awaits_view == was.awaits_view + [is_awaited]
}

// Each view that weighs is of a new reader who has been ticked off, and no two are of the same one.
pub spec fn has_one_weighing_view_each(views: [View], awaits_view: [Bool]) -> Bool {
  every i, view in views {
    Assignment { is_returning, newcomer, .. } = view.assignment
    if view.weighs {
      not is_returning
        and 1 <= newcomer <= awaits_view.size
        and not awaits_view[newcomer - 1]
        and every j, other in views {
          if other.weighs and other.assignment.newcomer == newcomer { j == i }
        }
    }
  }
}
