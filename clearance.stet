// Which boards are in doubt, and which they keep waiting. This is the map of that code.
//
// The rules are `is_in_doubt`, `clears` and `is_cleared` in standing.stet, and `standing_of` in
// sampler/shipping.stet. They read only the ledger's boards, open holds and shipments. They're spec
// functions, which never run, since each answer would take the whole history to work out.
//
// All of these are kept only for speed, and each is worked out from those above it:
// - The last checks (last_checks.stet, kept in the ledger) are each source's newest good board.
// - The doubts (here) are the boards in doubt.
// - The limits (limits.stet) are where each source stops clearing boards, because of its first
//   board in doubt. A passed board is cleared if it isn't in doubt and no limit stops it.
// - The shortlist (shortlist.stet) has the boards that are out of doubt and may yet ship. Each is a
//   candidate for the ready list, or is set aside under a source whose limit stops it.
//
// A `matches` says that one of them agrees with what it's worked out from. Sampler and Ledger claim
// that of each, so none can be out of date after a call.
//
// A result flows down that list:
// 1. `Ledger.record_result` sets the board's status, and updates the last checks.
// 2. The boards that it affects are the board itself and, for a good result, those that
//    `awaiting_check` found beforehand. For a defect, `note_defect` adds those that are newly held.
//    A release starts here, with the boards that it frees.
// 3. `Clearance.reassess` puts each affected board into or out of the doubts.
// 4. `Limits.move_for` moves the limits of their sources.
// 5. `Shortlist.refile` files them again, along with any that those limits had set aside.
//
// A new board only joins the doubts, and a shipped one only leaves the shortlist.

import ./history { Board, has_no_good_check, is_changed_at, is_from, is_suspect, is_unchecked }
import ./ledger { Ledger }
import ./limits { Limits, limit_shows_what_clears, limits_stay }
import ./positions { Positions, is_ascending }
import ./setup { Source }
import ./shortlist { Shortlist, may_ship }
import ./standing { clears, is_cleared, is_in_doubt }

pub type Clearance {
  doubts: Positions = Positions.new(),
  limits: Limits = Limits.new(),
  shortlist: Shortlist = Shortlist.new(),
}

// Each part is up to date, and no board that could be ready is missing from the shortlist.
pub spec fn Clearance.matches(self, ledger: Ledger) -> Bool {
  opaque
  (every at: Size { @doubts.includes(at) == is_in_doubt(ledger, at) })
    and @limits.matches(ledger.boards, @doubts, pending: [])
    and @shortlist.matches(ledger.boards, @limits, pending: [])
    and every at: Size {
      if may_ship(ledger, @doubts, at) { @shortlist.tracks(ledger.boards, at) }
    }
}

// A board that needs a last-off check is in doubt already, so fetching it changes nothing here.
pub proof fn clearance_stays(clearance: Clearance, before: Ledger, after: Ledger, fetched: Size) {
  require clearance.matches(before) and is_in_doubt(before, fetched)
  require is_changed_at(before.boards, after.boards, fetched, :on_bench)
  require identical(after.stock, before.stock)
  claim clearance.matches(after)

  prove every at: Size { is_in_doubt(after, at) == is_in_doubt(before, at) }

  limits_stay(clearance.limits, before.boards, clearance.doubts, after.boards, clearance.doubts, [])
}

proof fn clearance_shows_what_clears(clearance: Clearance, ledger: Ledger) {
  require clearance.matches(ledger)
  claim every source: Source {
    every at: Size {
      clears(ledger, source, at)
        == (not clearance.limits.stops(source, at)
          and not has_no_good_check(ledger.boards, source, at + 1, ledger.boards.size))
    }
  } by {
    limit_shows_what_clears(clearance.limits, ledger, clearance.doubts, source, at)
  }
}

pub fn Clearance.new() -> Clearance {
  claim every ledger: Ledger {
    if ledger.boards.is_empty() { result.matches(ledger) }
  }

  Clearance {}
}

// Returns whether a board that passed is in doubt, or is behind one that is.
pub fn Clearance.keeps_waiting(self, ledger: Ledger, position: Size) -> Bool {
  spec boards = ledger.boards

  proved require @matches(ledger) and position < boards.size and boards[position].status is :passed
  proved require not ledger.stock.shipped.has(position)
  proved require not ledger.stock.is_under_hold(boards, position)
  claim result == not is_cleared(ledger, position)

  proof clearance_shows_what_clears(self, ledger)
  @doubts.has(position) or @limits.blocking_source(ledger.boards, position) is not none
}

// Returns the boards in doubt, in production order.
pub fn Clearance.list_doubts(self, ledger: Ledger) -> List<Size> {
  proved require @matches(ledger)
  claim is_ascending(result)
  claim every at: Size { result.has(at) == is_in_doubt(ledger, at) }

  @doubts.list()
}

// Returns the boards that might be ready, in production order.
pub fn Clearance.list_candidates(self, ledger: Ledger) -> List<Size> {
  proved require @matches(ledger)
  claim is_ascending(result) and every at in result { at < ledger.boards.size }
  claim every at, board in ledger.boards {
    if is_cleared(ledger, at) and not ledger.stock.shipped.has(at) and not board.is_written_off() {
      result.has(at)
    }
  }

  proof clearance_shows_what_clears(self, ledger)
  @shortlist.list(ledger.boards, @limits)
}

// The boards at `at` and `later` are both from this source, which has had no good check since the
// first.
pub spec fn awaits_check(boards: [Board], source: Source, at: Int, later: Int) -> Bool {
  at < later
    and is_from(boards, source, at)
    and is_from(boards, source, later)
    and has_no_good_check(boards, source, at + 1, boards.size)
}

// Returns the earlier boards in doubt that lack a good check from a source of the one at
// `position`. Each of its sources is followed back to its newest good check.
pub fn Clearance.awaiting_check(self, ledger: Ledger, position: Size) -> List<Size> {
  proved require position < ledger.boards.size and @matches(ledger)
  claim terminates
  claim every earlier in result { earlier < position }
  claim every source: Source {
    every earlier: Size {
      if is_in_doubt(ledger, earlier) and awaits_check(ledger.boards, source, earlier, position) {
        result.has(earlier)
      }
    }
  }

  boards = ledger.boards
  origin = boards[position].setup
  var followed = copy origin.sources
  followed.retain(source => not ledger.last_checks.has_any_after(boards, source, position))
  reach = ledger.usage.reach_of(followed, origin.machine)

  var awaiting = List<Size>(), at = position
  while ledger.usage.step_back(followed, at) is some(next) {
    invariant at <= position and every earlier in awaiting { earlier < position }
    invariant every source in followed {
      every board in boards {
        if board.setup.sources.has(source) { reach.covers(source, board.setup.machine) }
      }
    }

    invariant every source: Source {
      every earlier: Size {
        if @doubts.includes(earlier) and awaits_check(boards, source, earlier, position) {
          awaiting.has(earlier) or (earlier < at and followed.has(source))
        }
      }
    }

    at = next
    board = boards[at]
    if not reach.includes(board.setup.value) { continue }
    if board.status is :good {
      followed.retain(source => not board.setup.sources.has(source))
    } else if @doubts.has(at) and followed.has_any(board.setup.sources) {
      awaiting.push(at)
    }
  }

  // With the oldest first, a source's limit only has to move once.
  awaiting.reverse()
  awaiting
}

// A new board is in doubt, since no good check comes after it.
pub fn Clearance.note_board(edit self, before: ProofOnly<Ledger>, ledger: Ledger) {
  spec newest = before.boards.size

  proved require @matches(before) and identical(ledger.stock, before.stock)
  proved require ledger.boards.size == newest + 1 and is_unchecked(ledger.boards, newest)
  proved require identical(ledger.boards[..newest], before.boards)
  claim @matches(ledger)

  @doubts.add(ledger.boards.size - 1)
  prove is_in_doubt(ledger, newest)
  prove every at in 0..newest { is_in_doubt(ledger, at) == is_in_doubt(before, at) }

  proof limits_stay(@limits, before.boards, old @doubts, ledger.boards, @doubts, [])
}

pub fn Clearance.note_shipped(
  edit self,
  before: ProofOnly<Ledger>,
  ledger: Ledger,
  position: Size,
) {
  proved require @matches(before) and not is_in_doubt(before, position)
  proved require identical(ledger.boards, before.boards)
  proved require identical(ledger.stock.holds, before.stock.holds)
  proved require every at: Size {
    ledger.stock.shipped.has(at) == (before.stock.shipped.has(at) or at == position)
  }

  claim @matches(ledger)

  @shortlist.remove(position)
}

// No board was made or shipped. Only the `affected` ones have a new result, have gone into or out
// of doubt, or are in doubt and have had a source's first good check since them.
pub spec fn affects_only(before: Ledger, after: Ledger, affected: [Size]) -> Bool {
  after.boards.size == before.boards.size
    and identical(after.stock.shipped, before.stock.shipped)
    and (every at in affected { at < after.boards.size })
    and (every at, board in after.boards {
      identical(board.setup, before.boards[at].setup)
        and (board.status == before.boards[at].status
          or (affected.has(at) and not is_unchecked(after.boards, at)))
    })
    and (every at: Size {
      affected.has(at) or is_in_doubt(after, at) == is_in_doubt(before, at)
    })
    and every source: Source {
      every at: Size {
        if is_in_doubt(before, at)
            and is_from(before.boards, source, at)
            and has_no_good_check(before.boards, source, at + 1, before.boards.size) {
          affected.has(at) or has_no_good_check(after.boards, source, at + 1, after.boards.size)
        }
      }
    }
}

// Catches up with a result or a release, given the boards that it affected.
pub fn Clearance.reassess(edit self, before: ProofOnly<Ledger>, ledger: Ledger, affected: [Size]) {
  proved require @matches(before) and affects_only(before, ledger, affected)
  claim terminates
  claim @matches(ledger)

  for done, position in affected {
    invariant every at: Size {
      affected[done..].has(at) or @doubts.includes(at) == is_in_doubt(ledger, at)
    }

    if is_doubtful(ledger, position) { @doubts.add(position) } else { @doubts.remove(position) }
  }

  proof limits_stay(@limits, before.boards, old @doubts, ledger.boards, @doubts, affected)
  moved = @limits.move_for(ledger, @doubts, affected)
  @shortlist.refile(ledger, @doubts, @limits, affected, moved)
}

// Catches up with a defect, whose hold has been opened on these suspects. It can repeat a great
// many boards that were in doubt already, and those aren't affected.
pub fn Clearance.note_defect(
  edit self,
  before: ProofOnly<Ledger>,
  ledger: Ledger,
  defect: Size,
  suspects: [Size],
) {
  spec boards = ledger.boards

  proved require @matches(before) and is_changed_at(before.boards, boards, defect, :defective)
  proved require identical(ledger.stock.shipped, before.stock.shipped)
  proved require every at: Size { suspects.has(at) == is_suspect(boards, defect, at) }
  proved require every at: Size {
    ledger.stock.is_under_hold(boards, at)
      == (is_unchecked(boards, at)
        and (before.stock.is_under_hold(before.boards, at) or suspects.has(at)))
  }

  claim terminates
  claim @matches(ledger)

  var affected = suspects.filter(at => {
    not (@doubts.has(at) or ledger.stock.has_shipped(at) or ledger.boards[at].has_result())
  })

  affected.push(defect)
  prove every at: Size {
    if suspects.has(at) and is_in_doubt(ledger, at) { affected.has(at) or is_in_doubt(before, at) }
  }

  // If the defect overruled a good check, each board that relied on it is a suspect.
  prove every source: Source {
    every at: Size {
      if is_from(boards, source, at) and has_no_good_check(boards, source, at + 1, boards.size) {
        has_no_good_check(before.boards, source, at + 1, boards.size)
          or suspects.has(at)
          or boards[at].status is :good
      }
    }
  }

  // So no other board goes into or out of doubt.
  prove every at: Size {
    affected.has(at) or is_in_doubt(ledger, at) == is_in_doubt(before, at)
  }

  @reassess(before, ledger, affected)
}

fn is_doubtful(ledger: Ledger, position: Size) -> Bool {
  proved require position < ledger.boards.size
  claim result == is_in_doubt(ledger, position)

  board = ledger.boards[position]
  if ledger.stock.has_shipped(position) or board.has_result() { return false }
  ledger.stock.is_held(ledger.boards, position)
    or board.status is :on_bench
    or not ledger.last_checks.has_all_after(ledger.boards, position)
}
