// Where a board in doubt stops each machine and reel from clearing others. With these at hand, a
// board's standing takes one lookup for each of its sources, however many boards are in doubt.
// The map at the top of clearance.stet shows where this fits.

import ./last_checks { find_last_checks, is_last_check }
import ./history { Board, has_no_good_check, is_from }
import ./ledger { Ledger }
import ./positions { Positions }
import ./setup { Source }
import ./standing { clears, is_in_doubt }

// The positions of a source's first board in doubt, and of its last good check before that one. It
// clears no board from that check on.
data Limit { check: Size, doubt: Size }

// A source only needs a limit if one of its good checks comes after a board in doubt. So on a quiet
// line whose results come in order, a machine that shares no reel has none.
pub type Limits { of_source: Map<Source, Limit> = Map() }

// This source has a limit, and the position `at` isn't before it.
pub spec fn Limits.stops(self, source: Source, at: Size) -> Bool {
  @of_source.get(source) is some(limit) and limit.check <= at
}

spec fn Limit.is_true(self, boards: [Board], doubts: Positions, source: Source) -> Bool {
  doubts.includes(@doubt)
    and is_from(boards, source, @doubt)
    and is_last_check(boards, source, @check, @doubt)
}

// This source clears nothing by a good check that comes after the position `at`.
spec fn Limits.covers(self, boards: [Board], source: Source, at: Size) -> Bool {
  (@of_source.get(source) is some(limit) and limit.doubt <= at)
    or has_no_good_check(boards, source, at + 1, boards.size)
}

// Each limit is true and each board in doubt is covered, but for news of the `pending` boards.
pub spec fn Limits.matches(self, boards: [Board], doubts: Positions, pending: [Size]) -> Bool {
  opaque
  (every source: Source {
    if @of_source.get(source) is some(limit) {
      limit.is_true(boards, doubts, source) or any at in pending {
        is_from(boards, source, at) and not doubts.includes(at) and limit.check <= at <= limit.doubt
      }
    }
  })
    and every source: Source {
      every at: Size {
        if doubts.includes(at) and is_from(boards, source, at) {
          @covers(boards, source, at) or pending.has(at)
        }
      }
    }
}

// Apart from the `affected` boards, the same ones are good and in doubt, and none that's in doubt
// has had a source's first good check since it.
pub proof fn limits_stay(
  limits: Limits,
  before: [Board],
  doubts_before: Positions,
  after: [Board],
  doubts: Positions,
  affected: [Size],
) {
  require limits.matches(before, doubts_before, pending: []) and before.size <= after.size
  require every at, board in before { identical(after[at].setup, board.setup) }
  require every at, board in before {
    if (board.status is :good) != (after[at].status is :good)
        or (doubts_before.includes(at) and not doubts.includes(at)) {
      affected.has(at) and not doubts.includes(at)
    }
  }

  require every source: Source {
    every at: Size {
      if doubts.includes(at) and is_from(after, source, at) and not affected.has(at) {
        has_no_good_check(after, source, at + 1, after.size)
          or (doubts_before.includes(at)
            and not has_no_good_check(before, source, at + 1, before.size))
      }
    }
  }

  claim limits.matches(after, doubts, pending: affected)
}

// A source clears a board just when it has had a good check since, and its limit doesn't stop it.
pub proof fn limit_shows_what_clears(
  limits: Limits,
  ledger: Ledger,
  doubts: Positions,
  source: Source,
  at: Size,
) {
  require limits.matches(ledger.boards, doubts, pending: [])
  require every other: Size { doubts.includes(other) == is_in_doubt(ledger, other) }
  claim clears(ledger, source, at)
    == (not limits.stops(source, at)
      and not has_no_good_check(ledger.boards, source, at + 1, ledger.boards.size))
}

pub fn Limits.new() -> Limits {
  claim every doubts: Positions { result.matches([], doubts, pending: []) }

  Limits {}
}

// Returns the position from which a source clears no board, if it has a limit.
pub fn Limits.of(self, source: Source) -> Size? {
  claim every at: Size {
    @stops(source, at) == (result is some(limit) and limit <= at)
  }

  @of_source.get(source)?.check
}

// Returns a source whose limit keeps this board waiting, if there is one.
pub fn Limits.blocking_source(self, boards: [Board], position: Size) -> Source? {
  proved require position < boards.size
  claim if result is some(source) {
    is_from(boards, source, position) and @stops(source, position)
  } else {
    every source in boards[position].setup.sources { not @stops(source, position) }
  }

  for source in boards[position].setup.sources {
    if @of(source) is some(limit) and limit <= position { return source }
  }

  none
}

// Gives the limits that a board in doubt sets to those of these sources that need one.
fn Limits.set(edit self, ledger: Ledger, sources: Set<Source>, doubt: Size) {
  proved require doubt < ledger.boards.size
  claim terminates
  claim every source: Source {
    if sources.has(source)
        and not has_no_good_check(ledger.boards, source, doubt + 1, ledger.boards.size) {
      @of_source.get(source) is some(limit)
        and limit.doubt == doubt
        and is_last_check(ledger.boards, source, limit.check, doubt)
    } else {
      @of_source.get(source) == (old @of_source).get(source)
    }
  }

  var found = Map<Source, Size>()
  checked_since =
    sources.filter(source => ledger.last_checks.has_any_after(ledger.boards, source, doubt))
  find_last_checks(edit found, ledger.boards, ledger.usage, checked_since, doubt)
  for source, check in found { @of_source[source] = Limit { check, doubt } }
}

// This source's limit is true, and covers its boards in doubt from the position `from` on.
spec fn Limits.is_right_from(
  self,
  boards: [Board],
  doubts: Positions,
  source: Source,
  from: Size,
) -> Bool {
  (if @of_source.get(source) is some(limit) { limit.is_true(boards, doubts, source) })
    and every at: Size {
      if from <= at and doubts.includes(at) and is_from(boards, source, at) {
        @covers(boards, source, at)
      }
    }
}

// Finds these sources' limits again, from their first boards in doubt at `from` or later.
fn Limits.find_from(
  edit self,
  ledger: Ledger,
  doubts: Positions,
  sources: Set<Source>,
  from: Size,
) {
  proved require from <= ledger.boards.size
  claim terminates
  claim every source: Source {
    if sources.has(source) {
      @is_right_from(ledger.boards, doubts, source, from)
    } else {
      @of_source.get(source) == (old @of_source).get(source)
    }
  }

  for forgotten in sources {
    invariant every source: Source {
      if sources.has(source) and not _rest.has(source) {
        not @of_source.has(source)
      } else {
        @of_source.get(source) == (old @of_source).get(source)
      }
    }

    @of_source.swap_remove(forgotten)
  }

  var followed = copy sources, position = from
  while ledger.usage.step_forward(followed, position, ledger.boards.size) is some(next) {
    invariant from <= position <= ledger.boards.size
    invariant every source: Source {
      if followed.has(source) {
        sources.has(source) and not @of_source.has(source) and every at: Size {
          if from <= at < position and doubts.includes(at) {
            not is_from(ledger.boards, source, at)
          }
        }
      } else if sources.has(source) {
        @is_right_from(ledger.boards, doubts, source, from)
      } else {
        @of_source.get(source) == (old @of_source).get(source)
      }
    }

    if doubts.has(next) {
      reached = followed.filter(source => ledger.boards[next].setup.sources.has(source))
      followed.remove_all(reached)
      @set(ledger, reached, next)
    }

    position = next + 1
  }
}

// Returns whether news of the board at `position` may move the limit of this source of its.
fn Limits.may_move(self, ledger: Ledger, source: Source, position: Size, is_doubt: Bool) -> Bool {
  limit = @of_source.get(source)
    else return is_doubt and ledger.last_checks.has_any_after(ledger.boards, source, position)
  if is_doubt { position < limit.doubt } else { limit.check <= position <= limit.doubt }
}

// Moves the limits that news of one board bears on, and returns their sources.
fn Limits.move_for_board(
  edit self,
  ledger: Ledger,
  doubts: Positions,
  position: Size,
  rest: ProofOnly<List<Size>>,
) -> Set<Source> {
  proved require position < ledger.boards.size
  proved require @matches(ledger.boards, doubts, pending: [position] + rest)
  claim terminates
  claim @matches(ledger.boards, doubts, pending: rest)
  claim every source: Source {
    result.has(source) or @of_source.get(source) == (old @of_source).get(source)
  }

  is_doubt = doubts.has(position)
  sources = ledger.boards[position].setup.sources
  moving = sources.filter(source => @may_move(ledger, source, position, is_doubt))
  @find_from(ledger, doubts, moving, position)
  moving
}

// Moves the limits for each board that a result or a release affected. Returns the sources whose
// limits may have moved.
pub fn Limits.move_for(
  edit self,
  ledger: Ledger,
  doubts: Positions,
  affected: [Size],
) -> List<Source> {
  proved require @matches(ledger.boards, doubts, pending: affected)
    and every at in affected { at < ledger.boards.size }
  claim terminates
  claim @matches(ledger.boards, doubts, pending: [])
  claim every source: Source {
    every at: Size {
      result.has(source) or @stops(source, at) == (old self).stops(source, at)
    }
  }

  var moved = Set<Source>()
  for done, position in affected {
    // Only the boards that are still to come are pending.
    invariant @matches(ledger.boards, doubts, pending: affected[done..])
    invariant every source: Source {
      moved.has(source) or @of_source.get(source) == (old @of_source).get(source)
    }

    moved.add_all(@move_for_board(ledger, doubts, position, proof_only(affected[done + 1..])))
  }

  moved.into_list()
}
