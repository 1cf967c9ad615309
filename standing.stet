// What it means for a board to be ready, in the terms of the rules, and why a ready one is safe.

import ./history {
  Board, has_no_good_check, is_from, is_suspect, is_unchecked, needs_last_off_check,
}
import ./setup { Source }
import ./stock { Stock }

// The board at `at` hasn't shipped and has no result. It's held, is on the bench, or has a source
// with no later board found good.
pub spec fn is_in_doubt(boards: [Board], stock: Stock, at: Size) -> Bool {
  is_unchecked(boards, at)
    and not stock.shipped.has(at)
    and (stock.is_under_hold(boards, at)
      or boards[at].status is :on_bench
      or any source in boards[at].setup.sources {
        has_no_good_check(boards, source, at + 1, boards.size)
      })
}

// A later board from `source` was found good, and none from it before that one is in doubt.
pub spec fn clears(boards: [Board], stock: Stock, source: Source, at: Size) -> Bool {
  any check, board in boards {
    at < check
      and board.status is :good
      and is_from(boards, source, check)
      and every earlier: Size {
        if earlier < check and is_in_doubt(boards, stock, earlier) {
          not is_from(boards, source, earlier)
        }
      }
  }
}

// The board at `at` was found good, or each of its sources clears it.
pub spec fn is_cleared(boards: [Board], stock: Stock, at: Size) -> Bool {
  at < boards.size
    and (boards[at].status is :good
      or every source in boards[at].setup.sources { clears(boards, stock, source, at) })
}

// A defect on a board that's in doubt, or that isn't made yet, wouldn't name one that's cleared.
// `later` is the history when that defect comes. It may have any new boards and results, so long as
// no good check has been overruled.
pub proof fn cleared_board_is_safe(
  boards: [Board],
  stock: Stock,
  at: Size,
  later: [Board],
  defect: Size,
) {
  require is_cleared(boards, stock, at)
  require defect >= boards.size or is_in_doubt(boards, stock, defect)
  require boards.size <= later.size and every position, board in boards {
    identical(later[position].setup, board.setup)
      and if board.status is :good { later[position].status is :good }
  }

  claim not is_suspect(later, defect, at)
}

// A board that's cleared can't be fetched to the bench.
pub proof fn cleared_board_is_not_last_off(boards: [Board], stock: Stock, at: Size) {
  require is_cleared(boards, stock, at)
  claim not needs_last_off_check(boards, boards[at].setup.machine, at)
}
