// The boards that might be ready, so that listing those doesn't read the whole history.
// The map at the top of clearance.stet shows where this fits.

import ./history { Board, is_from }
import ./ledger { Ledger }
import ./limits { Limits }
import ./positions { Positions, is_ascending }
import ./setup { Source }

pub type Shortlist {
  // A board is here once it's out of doubt, until it ships, is written off or is set aside.
  candidates: Positions = Positions.new(),
  // Boards may wait for ever behind one that's in doubt, and would pile up. So each is set aside,
  // under a source whose limit keeps it waiting.
  set_aside: Map<Source, Positions> = Map(),
}

spec fn Shortlist.waits_for(self, source: Source, at: Size) -> Bool {
  @set_aside.get(source) is some(waiting) and waiting.includes(at)
}

// The board at `at` is a candidate, or is set aside and hasn't been found good.
pub spec fn Shortlist.tracks(self, boards: [Board], at: Size) -> Bool {
  @candidates.includes(at)
    or (at < boards.size
      and boards[at].status is not :good
      and any source: Source { @waits_for(source, at) })
}

// It only knows of boards in the history, and a limit still stops each one that's set aside, unless
// that's under one of the `pending` sources, whose limits may have moved.
pub spec fn Shortlist.matches(self, boards: [Board], limits: Limits, pending: [Source]) -> Bool {
  (every at: Size {
    if @candidates.includes(at) { at < boards.size }
  })
    and every source: Source {
      every at: Size {
        if @waits_for(source, at) {
          is_from(boards, source, at) and (limits.stops(source, at) or pending.has(source))
        }
      }
    }
}

// The board at `at` hasn't shipped, and is neither written off nor in doubt.
pub spec fn may_ship(ledger: Ledger, doubts: Positions, at: Size) -> Bool {
  at < ledger.boards.size
    and not ledger.stock.shipped.has(at)
    and not ledger.boards[at].is_written_off()
    and not doubts.includes(at)
}

pub fn Shortlist.new() -> Shortlist {
  claim every limits: Limits { result.matches([], limits, pending: []) }

  Shortlist {}
}

// Returns the candidates, in production order.
pub fn Shortlist.list(self, boards: [Board], limits: Limits) -> List<Size> {
  proved require @matches(boards, limits, pending: [])
  claim is_ascending(result) and every at in result { at < boards.size }
  claim every at, board in boards {
    if @tracks(boards, at) and not result.has(at) {
      board.status is not :good and any source in board.setup.sources { limits.stops(source, at) }
    }
  }

  @candidates.list()
}

pub fn Shortlist.remove(edit self, position: Size) { @candidates.remove(position) }

// Makes a board a candidate or sets it aside, unless it has shipped, is written off or is in doubt.
fn Shortlist.refile_board(
  edit self,
  ledger: Ledger,
  doubts: Positions,
  limits: Limits,
  position: Size,
) {
  proved require position < ledger.boards.size and @matches(ledger.boards, limits, pending: [])
  claim @matches(ledger.boards, limits, pending: [])
  claim every at: Size {
    if may_ship(ledger, doubts, at) and (at == position or (old self).tracks(ledger.boards, at)) {
      @tracks(ledger.boards, at)
    }
  }

  board = ledger.boards[position]
  if ledger.stock.has_shipped(position) or board.is_written_off() or doubts.has(position) {
    @candidates.remove(position)
  } else if board.status is not :good
      and limits.blocking_source(ledger.boards, position) is some(source) {
    @candidates.remove(position)
    @set_aside.get_or_insert(source, Positions.new()).add(position)
  } else {
    @candidates.add(position)
  }
}

// Removes and returns the boards that were set aside under a source, and are now within its limit.
fn Shortlist.take_freed(edit self, limits: Limits, source: Source) -> List<Size> {
  claim identical(@candidates, old @candidates)
  claim every at: Size {
    result.has(at) == ((old self).waits_for(source, at) and not limits.stops(source, at))
  }

  claim every other: Source {
    every at: Size {
      @waits_for(other, at)
        == ((old self).waits_for(other, at) and (other != source or limits.stops(source, at)))
    }
  }

  var waiting = @set_aside.swap_remove(source) else return []
  limit = limits.of(source) else return waiting.list()
  freed = waiting.list_before(limit)
  waiting.remove_all(Positions.of(freed))
  @set_aside[source] = waiting
  freed
}

// Refiles the boards that a result or a release affected, and those that the limits of the
// `moved` sources no longer keep waiting.
pub fn Shortlist.refile(
  edit self,
  ledger: Ledger,
  doubts: Positions,
  limits: Limits,
  affected: [Size],
  moved: [Source],
) {
  proved require @matches(ledger.boards, limits, pending: moved)
    and every at in affected { at < ledger.boards.size }
  claim @matches(ledger.boards, limits, pending: [])
  claim every at: Size {
    if may_ship(ledger, doubts, at) and (affected.has(at) or (old self).tracks(ledger.boards, at)) {
      @tracks(ledger.boards, at)
    }
  }

  var to_refile = copy affected
  for done, source in moved {
    invariant @matches(ledger.boards, limits, pending: moved[done..])
    invariant every at in to_refile { at < ledger.boards.size }

    // A board that's no longer set aside will be refiled, so none is lost.
    invariant every at: Size {
      if affected.has(at) or (old self).tracks(ledger.boards, at) {
        to_refile.has(at) or @tracks(ledger.boards, at)
      }
    }

    to_refile.extend(@take_freed(limits, source))
  }

  for done, position in to_refile {
    invariant every at: Size {
      if may_ship(ledger, doubts, at)
          and (affected.has(at) or (old self).tracks(ledger.boards, at)) {
        to_refile[done..].has(at) or @tracks(ledger.boards, at)
      }
    }

    @refile_board(ledger, doubts, limits, position)
  }
}
