// The record of the line: each board with its status, the open holds and the shipments. It knows
// boards by their positions, and decides nothing about sampling or about which of them can ship.

import ./last_checks { LastChecks, last_checks_stay }
import ./history { Board, BoardId, Status, is_changed_at, is_recorded, is_suspect, is_unchecked }
import ./positions { is_ascending }
import ./setup { Setup }
import ./stock { Stock, stock_stays }
import ./trace { trace_suspects }
import ./usage { Usage }

pub type Ledger {
  pub readonly boards: List<Board> = [],
  pub readonly stock: Stock = Stock.new(),
  // The rest could be worked out from the boards, and are kept for speed. This has the positions of
  // the ones that are on the bench, held or not.
  pub readonly bench: Set<Size> = Set(),
  pub readonly usage: Usage = Usage.new(),
  pub readonly last_checks: LastChecks = LastChecks.new(),
}
  // A trace can't skip a board that was made with a source that it's following.
  claim is_recorded(@boards, @usage) and @usage.ends_by(@boards.size)

  // What's kept for speed is never out of date.
  claim @bench.size == @boards.count(board => board.status is :on_bench)
  claim every at: Size {
    @bench.has(at) == (at < @boards.size and @boards[at].status is :on_bench)
  }
  claim @last_checks.matches(@boards) and @stock.matches(@boards)

// Nothing has changed but the holds and the shipments, which sampling never reads.
pub spec fn Ledger.is_same_but_for_stock(self, before: Ledger) -> Bool {
  identical(@boards, before.boards)
    and identical(@bench, before.bench)
    and identical(@usage, before.usage)
    and identical(@last_checks, before.last_checks)
}

pub fn Ledger.new() -> Ledger {
  claim result.boards.is_empty() and result.bench.is_empty() and result.stock.holds.is_empty()
  claim every at: Size { not result.stock.shipped.has(at) }

  Ledger {}
}

// Records the newest board, which goes to the bench unless it passes.
pub fn Ledger.add_board(edit self, id: BoardId, setup: Frozen<Setup>, passes: Bool) {
  claim identical(@stock, old @stock)

  status: Status = if passes { :passed } else { :on_bench }
  if not passes { @bench.add(@boards.size) }
  @boards.push(Board { id, setup, status, was_sampled: proof_only(not passes) })
  @usage.add(setup.value, @boards.size)
  proof stock_stays(@stock, old @boards, @boards)
  proof last_checks_stay(@last_checks, old @boards, @boards)
}

// Gives a board that passed a place on the bench.
pub fn Ledger.fetch(edit self, position: Size) {
  proved require position < @boards.size and @boards[position].status is :passed
  claim is_changed_at(old @boards, @boards, position, :on_bench) and identical(@stock, old @stock)
  claim @bench.size == old @bench.size + 1

  @boards[position].status = :on_bench
  @bench.add(position)
  proof stock_stays(@stock, old @boards, @boards)
  proof last_checks_stay(@last_checks, old @boards, @boards)
}

// Does what every result has in common. The board gets its new status, gives up any place on the
// bench and comes out from under its holds. Only a defect can overrule an earlier result.
pub fn Ledger.record_result(edit self, position: Size, status: Status) {
  proved require position < @boards.size and status is :good | :defective | :lost
  proved require is_unchecked(@boards, position)
    or (status is :defective and @boards[position].status is not :defective)
  claim terminates
  claim is_changed_at(old @boards, @boards, position, status)
  claim @bench.size == old @bench.size - if (old @bench).has(position) { 1 } else { 0 }
  claim identical(@stock.holds, old @stock.holds) and identical(@stock.shipped, old @stock.shipped)
  claim not @stock.holds.has(position)

  was_good = @boards[position].status is :good
  @boards[position].status = status
  @bench.swap_remove(position)

  before: ProofOnly<List<Board>> = proof_only(old @boards)
  @stock.note_result(before, @boards, position)
  if status is :good {
    @last_checks.note_good(before, @boards, position)
  } else if was_good {
    @last_checks.note_overruled(before, @boards, @usage, position)
  } else {
    proof last_checks_stay(@last_checks, before, @boards)
  }
}

// Opens a defective board's hold, and returns the boards that it names, in production order.
pub fn Ledger.open_hold(edit self, defect: Size) -> List<Size> {
  proved require defect < @boards.size and @boards[defect].status is :defective
  proved require not @stock.holds.has(defect)
  claim terminates
  claim is_ascending(result)
    and every at: Size { result.has(at) == is_suspect(@boards, defect, at) }
  claim @stock.holds.has(defect) and @stock.has_same_holds_but(old @stock, defect)
  claim every at: Size {
    @stock.lists(defect, at) == (result.has(at) and is_unchecked(@boards, at))
  }

  claim @is_same_but_for_stock(old self) and identical(@stock.shipped, old @stock.shipped)

  suspects = trace_suspects(@boards, @usage, defect)
  @stock.open_hold(@boards, defect, suspects)
  suspects
}

// Closes a hold, and returns the boards that it leaves under none. Returns none if it wasn't open.
pub fn Ledger.release(edit self, defect: Size) -> List<Size>? { @stock.release(@boards, defect) }

pub fn Ledger.ship(edit self, position: Size) {
  proved require position < @boards.size and not @stock.is_under_hold(@boards, position)

  @stock.ship(@boards, position)
}
