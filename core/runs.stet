// A run is a trial's life from its start or a restore, and has an id of its own. A run can go on
// after it's saved, and give readers' numbers and wordings that mean something else to a trial
// that's restored from that save.
import random
import ./lineup { Version }
import ./spans { id_limit }
import ./views { Assignment }

// How far a run had got by the time of its save. One that was over went on to number nobody.
pub data Run { readers: Size, revisions: List<Size>, is_over: Bool }

// Whether the assignment has no reader's number or wording that came after the save.
pub fn Run.covers(self, assignment: Assignment) -> Bool {
  if not (@is_over or assignment.is_returning or assignment.newcomer <= @readers) { return false }
  revision = @revisions.get(assignment.version) else return true
  assignment.revision <= revision
}

// Whether a trial with these readers and versions has got at least as far as this run had.
pub fn Run.is_no_further_than(self, readers: Int, versions: [Version], is_over: Bool) -> Bool {
  @readers <= readers
    and (is_over or not @is_over)
    and @revisions.size == versions.size
    and every index, version in versions { @revisions[index] <= version.revision }
}

pub fn draw_id(earlier: Map<Int, Run>, edit rng: random.Rng) -> Int {
  claim 0 < result < id_limit and not earlier.has(result)

  loop {
    id = 1 + rng.below(id_limit - 1)
    if not earlier.has(id) { return id }
  }
}
