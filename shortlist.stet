// The boards that might be ready, so that listing those doesn't read the whole history.

import ./checks { LastChecks }
import ./history { Board }
import ./positions { Positions }
import ./setup { Source }

pub type Shortlist {
  // A board is here from when it's made until it ships, is found defective or is set aside.
  candidates: Positions = Positions.new(),
  // A released board may wait for ever, as when its reel ended in a defect, and such boards would
  // pile up. So it's set aside, under a source that has had no good check since it.
  set_aside: Map<Source, Set<Size>> = Map(),
}

pub fn Shortlist.new() -> Shortlist { Shortlist {} }

// Returns the candidates, in production order.
pub fn Shortlist.list(self) -> List<Size> { @candidates.list() }

pub fn Shortlist.add(edit self, position: Size) { @candidates.add(position) }

pub fn Shortlist.remove(edit self, position: Size) { @candidates.remove(position) }

// Sets aside a board that hasn't shipped, if it can't be ready without another good check.
// Otherwise it's a candidate.
pub fn Shortlist.reconsider(edit self, boards: [Board], checks: LastChecks, position: Size) {
  status = boards[position].status
  if status is :defective { return }
  if status is not :good and checks.unchecked_source(boards, position) is some(source) {
    @candidates.remove(position)
    @set_aside.get_or_insert(source, Set()).add(position)
  } else {
    @candidates.add(position)
  }
}

// Reconsiders the boards that were set aside under this good board's sources.
pub fn Shortlist.note_good(edit self, boards: [Board], checks: LastChecks, position: Size) {
  if @set_aside.is_empty() { return }
  for source in boards[position].setup.sources {
    waiting = @set_aside.swap_remove(source) else continue
    for at in waiting { @reconsider(boards, checks, at) }
  }
}
