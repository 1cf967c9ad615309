// What it means for a board to be ready, in the terms of the rules, and why a ready one is safe.
// The map at the top of clearance.stet shows where this fits.

import ./history {
  Board, has_no_good_check, is_from, is_suspect, is_unchecked, needs_last_off_check,
}
import ./ledger { Ledger }
import ./setup { Source }

// The board at `at` hasn't shipped and has no result. It's held, is on the bench, or has a source
// with no later board found good.
pub spec fn is_in_doubt(ledger: Ledger, at: Size) -> Bool {
  is_unchecked(ledger.boards, at)
    and not ledger.stock.shipped.has(at)
    and (ledger.stock.is_under_hold(ledger.boards, at)
      or ledger.boards[at].status is :on_bench
      or any source in ledger.boards[at].setup.sources {
        has_no_good_check(ledger.boards, source, at + 1, ledger.boards.size)
      })
}

// A later board from `source` was found good, and none from it before that one is in doubt.
pub spec fn clears(ledger: Ledger, source: Source, at: Size) -> Bool {
  any check, board in ledger.boards {
    at < check
      and board.status is :good
      and is_from(ledger.boards, source, check)
      and every earlier: Size {
        if earlier < check and is_in_doubt(ledger, earlier) {
          not is_from(ledger.boards, source, earlier)
        }
      }
  }
}

// The board at `at` was found good, or each of its sources clears it.
pub spec fn is_cleared(ledger: Ledger, at: Size) -> Bool {
  at < ledger.boards.size
    and (ledger.boards[at].status is :good
      or every source in ledger.boards[at].setup.sources { clears(ledger, source, at) })
}

// A defect on a board that's in doubt, or that isn't made yet, wouldn't name one that's cleared.
// `later` is the history when that defect comes. It may have any new boards and results, so long as
// no good check has been overruled.
pub proof fn cleared_board_is_safe(ledger: Ledger, at: Size, later: [Board], defect: Size) {
  require is_cleared(ledger, at)
  require defect >= ledger.boards.size or is_in_doubt(ledger, defect)
  require ledger.boards.size <= later.size and every position, board in ledger.boards {
    identical(later[position].setup, board.setup)
      and if board.status is :good { later[position].status is :good }
  }

  claim not is_suspect(later, defect, at)
}

// A board that's cleared can't be fetched to the bench.
pub proof fn cleared_board_is_not_last_off(ledger: Ledger, at: Size) {
  require is_cleared(ledger, at)
  claim not needs_last_off_check(ledger.boards, ledger.boards[at].setup.machine, at)
}
