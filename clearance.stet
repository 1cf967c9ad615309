// Which boards are in doubt, and which they keep waiting. It's kept up to date at each report, so
// that no answer has to be worked out from the whole history.

import ./checks { LastChecks }
import ./history {
  Board, has_no_good_check, is_changed_at, is_from, is_recorded, is_suspect, is_unchecked,
}
import ./limits { Limits, limit_shows_clearance, limits_stay }
import ./positions { Positions, is_ascending }
import ./setup { Source }
import ./shortlist { Shortlist, may_ship }
import ./standing { clears, is_cleared, is_in_doubt }
import ./stock { Stock }
import ./usage { Usage, longest_break }

// The limits are worked out from the boards in doubt, and the shortlist from both.
pub type Clearance {
  doubts: Positions = Positions.new(),
  limits: Limits = Limits.new(),
  shortlist: Shortlist = Shortlist.new(),
}

// Each part is up to date, and no board that could be ready is missing from the shortlist.
pub spec fn Clearance.matches(self, boards: [Board], stock: Stock) -> Bool {
  opaque
  (every at: Size { @doubts.includes(at) == is_in_doubt(boards, stock, at) })
    and @limits.match_but(boards, @doubts, [])
    and @shortlist.matches_but(boards, @limits, [])
    and every at: Size {
      if may_ship(boards, stock, @doubts, at) { @shortlist.tracks(boards, at) }
    }
}

// A board that needs a last-off check is in doubt already, so fetching it changes nothing here.
pub proof fn clearance_stays(
  clearance: Clearance,
  before: [Board],
  after: [Board],
  stock: Stock,
  fetched: Size,
) {
  require clearance.matches(before, stock) and is_changed_at(before, after, fetched, :on_bench)
  require is_in_doubt(before, stock, fetched)
  claim clearance.matches(after, stock)

  prove every at: Size {
    is_in_doubt(after, stock, at) == is_in_doubt(before, stock, at)
  }

  limits_stay(clearance.limits, before, clearance.doubts, after, clearance.doubts, [])
}

proof fn limits_show_clearance(clearance: Clearance, boards: [Board], stock: Stock) {
  require clearance.matches(boards, stock)
  claim every source: Source {
    every at: Size {
      clears(boards, stock, source, at)
        == (not clearance.limits.stop(source, at)
          and not has_no_good_check(boards, source, at + 1, boards.size))
    }
  } by {
    limit_shows_clearance(clearance.limits, boards, stock, clearance.doubts, source, at)
  }
}

pub fn Clearance.new() -> Clearance {
  claim every stock: Stock { result.matches([], stock) }

  Clearance {}
}

// Returns whether a board that passed is in doubt, or is behind one that is.
pub fn Clearance.keeps_waiting(self, boards: [Board], stock: Stock, position: Size) -> Bool {
  proved require @matches(boards, stock)
    and position < boards.size
    and boards[position].status is :passed
  proved require not stock.shipped.has(position) and not stock.is_under_hold(boards, position)
  claim result == not is_cleared(boards, stock, position)

  proof limits_show_clearance(self, boards, stock)
  @doubts.has(position) or @limits.blocking_source(boards, position) is not none
}

// Returns the boards in doubt, in production order.
pub fn Clearance.list_doubts(self, boards: [Board], stock: Stock) -> List<Size> {
  proved require @matches(boards, stock)
  claim is_ascending(result)
  claim every at: Size { result.has(at) == is_in_doubt(boards, stock, at) }

  @doubts.list()
}

// Returns the boards that might be ready, in production order.
pub fn Clearance.list_candidates(self, boards: [Board], stock: Stock) -> List<Size> {
  proved require @matches(boards, stock)
  claim is_ascending(result) and every at in result { at < boards.size }
  claim every at, board in boards {
    if is_cleared(boards, stock, at) and not stock.shipped.has(at) and not board.is_written_off() {
      result.has(at)
    }
  }

  proof limits_show_clearance(self, boards, stock)
  @shortlist.list(boards, @limits)
}

// The boards at `at` and `later` are both from this source, which has had no good check since the
// first.
pub spec fn awaits_check(boards: [Board], source: Source, at: Int, later: Int) -> Bool {
  at < later
    and is_from(boards, source, at)
    and is_from(boards, source, later)
    and has_no_good_check(boards, source, at + 1, boards.size)
}

// Returns the earlier boards in doubt that lack a good check from a source of the one at
// `position`. Like a defect's trace, it skips the history in which none of those was in use.
pub fn Clearance.awaiting_check(
  self,
  boards: [Board],
  stock: Stock,
  usage: Usage,
  checks: LastChecks,
  position: Size,
) -> List<Size> {
  proved require position < boards.size and is_recorded(boards, usage)
  proved require @matches(boards, stock) and checks.match_history(boards)
  claim terminates
  claim every earlier in result { earlier < position }
  claim every source: Source {
    every earlier: Size {
      if is_in_doubt(boards, stock, earlier) and awaits_check(boards, source, earlier, position) {
        result.has(earlier)
      }
    }
  }

  origin = boards[position].setup
  var followed = copy origin.sources
  followed.retain(source => not checks.has_any_after(boards, source, position))

  // Most of a busy line's boards are from other machines, and can only have these few sources.
  shared = followed.filter(source => usage.only_machine(source) is none)

  var awaiting = List<Size>(), at = position
  while at > 0 and not followed.is_empty() {
    invariant at <= position and every earlier in awaiting { earlier < position }
    invariant every source in followed {
      shared.has(source) or usage.only_machine(source) == origin.machine
    }

    invariant every source: Source {
      every earlier: Size {
        if @doubts.includes(earlier) and awaits_check(boards, source, earlier, position) {
          awaiting.has(earlier) or (earlier < at and followed.has(source))
        }
      }
    }

    at -= 1
    made_with = boards[at].setup
    prove if @doubts.includes(at) { boards[at].status is not :good }
    prove every source in followed {
      if made_with.sources.has(source) { made_with.machine == origin.machine or shared.has(source) }
    }

    if made_with.machine == origin.machine or shared.any(source => made_with.sources.has(source)) {
      if boards[at].status is :good {
        followed.retain(source => not made_with.sources.has(source))
      } else if @doubts.has(at) and followed.has_any(made_with.sources) {
        awaiting.push(at)
      }
    }

    prove every source in followed {
      if made_with.sources.has(source) and @doubts.includes(at) { awaiting.has(at) }
    }

    spec reached = at
    if at % longest_break == 0 { at = usage.skip_back(followed, at) }
    prove every source in followed {
      every skipped in at..reached { not is_from(boards, source, skipped) }
    }
  }

  // With the oldest first, a source's limit only has to move once.
  awaiting.reverse()
  awaiting
}

// A new board is in doubt, since no good check comes after it.
pub fn Clearance.note_board(
  edit self,
  before: ProofOnly<List<Board>>,
  boards: [Board],
  stock: Stock,
) {
  proved require @matches(before, stock)
    and stock.matches(before)
    and boards.size == before.size + 1
  proved require identical(boards[..before.size], before) and not boards[before.size].has_result()
  claim @matches(boards, stock)

  @doubts.add(boards.size - 1)
  prove is_in_doubt(boards, stock, before.size)
  prove every at in 0..before.size {
    is_in_doubt(boards, stock, at) == is_in_doubt(before, stock, at)
  }

  proof limits_stay(@limits, before, old @doubts, boards, @doubts, [])
}

pub fn Clearance.note_shipped(
  edit self,
  boards: [Board],
  before: ProofOnly<Stock>,
  stock: Stock,
  position: Size,
) {
  proved require @matches(boards, before) and not is_in_doubt(boards, before, position)
  proved require identical(stock.holds, before.holds)
  proved require every at: Size {
    stock.shipped.has(at) == (before.shipped.has(at) or at == position)
  }

  claim @matches(boards, stock)

  @shortlist.remove(position)
}

// No board was made or shipped. Only the `affected` ones have a new result, have gone into or out
// of doubt, or are in doubt and have had a source's first good check since them.
pub spec fn affects_only(
  before: [Board],
  stock_before: Stock,
  after: [Board],
  stock: Stock,
  affected: [Size],
) -> Bool {
  after.size == before.size
    and identical(stock.shipped, stock_before.shipped)
    and (every at in affected { at < after.size })
    and (every at, board in after {
      identical(board.setup, before[at].setup)
        and (board.status == before[at].status
          or (affected.has(at) and not is_unchecked(after, at)))
    })
    and (every at: Size {
      affected.has(at) or is_in_doubt(after, stock, at) == is_in_doubt(before, stock_before, at)
    })
    and every source: Source {
      every at: Size {
        if is_in_doubt(before, stock_before, at)
            and is_from(before, source, at)
            and has_no_good_check(before, source, at + 1, before.size) {
          affected.has(at) or has_no_good_check(after, source, at + 1, after.size)
        }
      }
    }
}

// Catches up with a result or a release, given the boards that it affected.
pub fn Clearance.update(
  edit self,
  before: ProofOnly<List<Board>>,
  stock_before: ProofOnly<Stock>,
  boards: [Board],
  stock: Stock,
  usage: Usage,
  checks: LastChecks,
  affected: [Size],
) {
  proved require @matches(before, stock_before)
  proved require affects_only(before, stock_before, boards, stock, affected)
  proved require stock.matches(boards)
    and is_recorded(boards, usage)
    and checks.match_history(boards)
  claim terminates
  claim @matches(boards, stock)

  for done, position in affected {
    invariant every at: Size {
      affected[done..].has(at) or @doubts.includes(at) == is_in_doubt(boards, stock, at)
    }

    if is_doubtful(boards, stock, checks, position) {
      @doubts.add(position)
    } else {
      @doubts.remove(position)
    }
  }

  proof limits_stay(@limits, before, old @doubts, boards, @doubts, affected)
  moved = @limits.update(boards, usage, checks, @doubts, affected)
  @shortlist.update(boards, stock, @doubts, @limits, affected, moved)
}

// Catches up with a defect, whose hold has been opened on these suspects. It can repeat a great
// many boards that were in doubt already, and those aren't affected.
pub fn Clearance.note_defect(
  edit self,
  before: ProofOnly<List<Board>>,
  stock_before: ProofOnly<Stock>,
  boards: [Board],
  stock: Stock,
  usage: Usage,
  checks: LastChecks,
  defect: Size,
  suspects: [Size],
) {
  proved require @matches(before, stock_before)
    and is_changed_at(before, boards, defect, :defective)
  proved require stock.matches(boards) and identical(stock.shipped, stock_before.shipped)
  proved require is_recorded(boards, usage) and checks.match_history(boards)
  proved require every at: Size { suspects.has(at) == is_suspect(boards, defect, at) }
  proved require every at: Size {
    stock.is_under_hold(boards, at)
      == (is_unchecked(boards, at) and (stock_before.is_under_hold(before, at) or suspects.has(at)))
  }

  claim terminates
  claim @matches(boards, stock)

  var affected =
    suspects.filter(at => not (@doubts.has(at) or stock.has_shipped(at) or boards[at].has_result()))
  affected.push(defect)
  prove every at: Size {
    if suspects.has(at) and is_in_doubt(boards, stock, at) {
      affected.has(at) or is_in_doubt(before, stock_before, at)
    }
  }

  // If the defect overruled a good check, each board that relied on it is a suspect.
  prove every source: Source {
    every at: Size {
      if is_from(boards, source, at) and has_no_good_check(boards, source, at + 1, boards.size) {
        has_no_good_check(before, source, at + 1, before.size)
          or suspects.has(at)
          or boards[at].status is :good
      }
    }
  }

  // So no other board goes into or out of doubt.
  prove every at: Size {
    affected.has(at) or is_in_doubt(boards, stock, at) == is_in_doubt(before, stock_before, at)
  }

  @update(before, stock_before, boards, stock, usage, checks, affected)
}

fn is_doubtful(boards: [Board], stock: Stock, checks: LastChecks, position: Size) -> Bool {
  proved require position < boards.size and stock.matches(boards) and checks.match_history(boards)
  claim result == is_in_doubt(boards, stock, position)

  if stock.has_shipped(position) or boards[position].has_result() { return false }
  stock.is_held(boards, position)
    or boards[position].status is :on_bench
    or not checks.has_all_after(boards, position)
}
