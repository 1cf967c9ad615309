// The boards that might be ready, so that listing those doesn't read the whole history.

import ./checks { LastChecks }
import ./history { Board, has_no_good_check, is_changed_at }
import ./positions { Positions, is_ascending }
import ./setup { Source }

pub type Shortlist {
  // A board is here from when it's made until it ships, is written off or is set aside.
  candidates: Positions = Positions.new(),
  // A board may wait for ever, as when its reel ended in a defect or a loss, and such boards would
  // pile up. So it's set aside, under a source that has had no good check since it.
  set_aside: Map<Source, Set<Size>> = Map(),
}

spec fn Shortlist.waits_for(self, source: Source, at: Size) -> Bool {
  @set_aside.get(source) is some(waiting) and waiting.has(at)
}

// The board at `at` is a candidate, or is set aside.
pub spec fn Shortlist.tracks(self, at: Size) -> Bool {
  opaque
  @candidates.includes(at) or any source: Source { @waits_for(source, at) }
}

// Neither the board at `at` nor any later one from this source of its has been found good.
pub spec fn lacks_check(boards: [Board], source: Source, at: Size) -> Bool {
  at < boards.size
    and boards[at].setup.sources.has(source)
    and has_no_good_check(boards, source, at, boards.size)
}

// It only knows of boards in the history, and those that are set aside still can't be ready.
pub spec fn Shortlist.matches(self, boards: [Board]) -> Bool {
  opaque
  (every at: Size {
    if @candidates.includes(at) { at < boards.size }
  })
    and every source: Source {
      every at: Size {
        if @waits_for(source, at) { lacks_check(boards, source, at) }
      }
    }
}

pub proof fn shortlist_stays(shortlist: Shortlist, before: [Board], after: [Board]) {
  require shortlist.matches(before) and before.size <= after.size
  require every at, board in after {
    if at < before.size { identical(board.setup, before[at].setup) }
  }

  require every at, board in after {
    if board.status is :good { at < before.size and before[at].status is :good }
  }

  claim shortlist.matches(after)
}

pub fn Shortlist.new() -> Shortlist {
  claim result.matches([])

  Shortlist {}
}

// Returns the candidates, in production order.
pub fn Shortlist.list(self, boards: [Board]) -> List<Size> {
  proved require @matches(boards)
  claim is_ascending(result) and every at in result { at < boards.size }
  claim every at: Size {
    if @tracks(at) and not result.has(at) {
      any source: Source { lacks_check(boards, source, at) }
    }
  }

  @candidates.list()
}

pub fn Shortlist.add(edit self, boards: [Board], position: Size) {
  proved require @matches(boards) and position < boards.size
  claim @matches(boards) and @tracks(position)
  claim every at: Size {
    if (old self).tracks(at) { @tracks(at) }
  }

  @candidates.add(position)
}

pub fn Shortlist.remove(edit self, boards: [Board], position: Size) {
  proved require @matches(boards)
  claim @matches(boards)
  claim every at: Size {
    if (old self).tracks(at) and at != position { @tracks(at) }
  }

  @candidates.remove(position)
}

// Sets aside a board that hasn't shipped, if it can't be ready without another good check.
// Otherwise it's a candidate.
pub fn Shortlist.reconsider(edit self, boards: [Board], checks: LastChecks, position: Size) {
  proved require position < boards.size and checks.match_history(boards)
  claim if (old self).matches(boards) { @matches(boards) }
  claim boards[position].is_written_off() or @tracks(position)
  claim every at: Size {
    if (old self).tracks(at) { @tracks(at) }
  }

  claim every at: Size {
    if @candidates.includes(at) { (old @candidates).includes(at) or at == position }
  }

  claim every source: Source {
    every at: Size {
      if @waits_for(source, at) {
        (old self).waits_for(source, at) or lacks_check(boards, source, at)
      }
    }
  }

  if boards[position].is_written_off() { return }
  status = boards[position].status
  if status is not :good and checks.unchecked_source(boards, position) is some(source) {
    @candidates.remove(position)
    @set_aside.get_or_insert(source, Set()).add(position)
  } else {
    @candidates.add(position)
  }
}

// Reconsiders the boards that were set aside under one source.
fn Shortlist.wake(edit self, boards: [Board], checks: LastChecks, source: Source) {
  proved require checks.match_history(boards)
  proved require every at: Size {
    if @waits_for(source, at) or @candidates.includes(at) { at < boards.size }
  }

  claim every at: Size {
    if @candidates.includes(at) { at < boards.size }
  }

  claim every at, board in boards {
    if (old self).tracks(at) and not board.is_written_off() { @tracks(at) }
  }

  claim every other: Source {
    every at: Size {
      if @waits_for(other, at) {
        (other != source and (old self).waits_for(other, at)) or lacks_check(boards, other, at)
      }
    }
  }

  waiting = @set_aside.swap_remove(source) else return
  for position in waiting {
    invariant every at: Size {
      if @candidates.includes(at) { at < boards.size }
    }

    invariant every at, board in boards {
      if (old self).tracks(at) and not board.is_written_off() { @tracks(at) or _rest.has(at) }
    }

    invariant every other: Source {
      every at: Size {
        if @waits_for(other, at) {
          (other != source and (old self).waits_for(other, at)) or lacks_check(boards, other, at)
        }
      }
    }

    @reconsider(boards, checks, position)
  }
}

// Reconsiders the boards that were set aside under this good board's sources.
pub fn Shortlist.note_good(
  edit self,
  before: ProofOnly<List<Board>>,
  boards: [Board],
  checks: LastChecks,
  position: Size,
) {
  proved require @matches(before) and is_changed_at(before, boards, position, :good)
  proved require checks.match_history(boards)
  claim @matches(boards)
  claim every at, board in boards {
    if (old self).tracks(at) and not board.is_written_off() { @tracks(at) }
  }

  if @set_aside.is_empty() { return }
  sources = boards[position].setup.sources
  for source in sources {
    invariant every other: Source {
      every at: Size {
        if @waits_for(other, at) {
          at < boards.size and (_rest.has(other) or lacks_check(boards, other, at))
        }
      }
    }

    @wake(boards, checks, source)
  }
}
